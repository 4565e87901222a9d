Yards from best to worst, and then going alone, on 200 nights (seed 1)

Yard       Driver    Stranded  Home late  Avg home  Latest (night)  Load       Late  Avg arrival  Points
Hamamatsu  Sato          2.5%       4.0%     05:11  40:18 (59)      parcels    2.0%        04:50    2121
           Watanabe      1.0%       2.0%     04:50  41:26 (36)      medicine  49.0%        05:11

Kakegawa   Sato            0%       1.0%     04:41  08:50 (36)      parcels   29.5%        06:24    3076
           Watanabe      5.5%      29.5%     06:24  42:19 (36)      medicine  17.0%        04:41

Okazaki    Sato         85.5%      99.0%     38:30  41:45 (36)      parcels    2.5%        04:42   14302
           Watanabe      0.5%       2.5%     04:42  39:57 (36)      medicine   100%        38:30

Shimizu    Sato            0%       0.5%     04:29  08:40 (36)      parcels    100%        40:47   15831
           Watanabe      100%       100%     40:47  44:37 (36)      medicine   6.0%        04:29

(alone)    Sato          100%       100%     45:50  48:21 (106)     parcels    2.0%        04:42   14570

(alone)    Watanabe      100%       100%     45:48  58:55 (36)      medicine  16.5%        04:27   14713
