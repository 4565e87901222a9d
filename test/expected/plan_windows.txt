4 relays and 0 drivers alone, from 1,640 trips tried on 200 nights (seed 1)

Yard       Driver     Leaves       Stranded  Home late  Avg home  Latest (night)  Load      Late  Avg arrival  Points
Hamamatsu  Sato       19:00 (-60)      1.5%       1.5%     03:56  38:56 (164)     parcels   0.5%        03:39    1411
           Watanabe   19:00 (-60)      0.5%       0.5%     03:39  39:53 (106)     medicine  3.0%        03:56

Hamamatsu  Suzuki     20:30 (-60)        0%       0.5%     04:46  08:41 (36)      tires     4.5%        06:08    1729
           Ito        20:00 (-60)      3.5%       4.5%     06:08  42:13 (36)      sake      2.0%        04:46

Shimizu    Takahashi  22:00              0%         0%     04:18  05:11 (73)      paper       0%        04:57     796
           Yamamoto   22:00              0%         0%     04:57  05:50 (161)     engines     0%        04:18

Kakegawa   Tanaka     17:30 (-60)     25.0%      25.0%     06:39  38:19 (73)      melons    1.5%        03:34    4659
           Nakamura   19:30            0.5%       0.5%     03:34  39:09 (106)     tea       2.5%        03:04

8595 points in all, against 11930 at the usual times
