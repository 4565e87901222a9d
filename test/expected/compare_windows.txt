Yards from best to worst, and then going alone, on 200 nights (seed 1)

Yard       Driver    Leaves       Stranded  Home late  Avg home  Latest (night)  Load      Late  Avg arrival  Points
Hamamatsu  Sato      19:10 (-50)      1.5%       1.5%     04:07  39:06 (164)     parcels   0.5%        03:50    1461
           Watanabe  19:10 (-50)      0.5%       0.5%     03:50  39:53 (106)     medicine  5.5%        04:07

Kakegawa   Sato      19:35 (-25)        0%         0%     03:53  05:45 (74)      parcels   3.5%        05:19    1630
           Watanabe  19:10 (-50)      3.0%       3.5%     05:19  39:53 (106)     medicine  2.0%        03:53

Okazaki    Sato      19:10 (-50)     83.5%      83.5%     37:24  40:31 (74)      parcels   0.5%        03:44   13522
           Watanabe  19:35 (-25)        0%       0.5%     03:44  07:23 (106)     medicine  100%        37:24

Shimizu    Sato      20:50 (+50)        0%         0%     03:36  04:35 (73)      parcels   100%        39:54   15733
           Watanabe  19:10 (-50)      100%       100%     39:54  40:58 (129)     medicine    0%        03:36

(alone)    Sato      20:00            100%       100%     45:50  48:21 (106)     parcels   2.0%        04:42   14570

(alone)    Watanabe  19:35 (-25)      100%       100%     45:18  46:33 (176)     medicine  2.0%        03:56   14584
