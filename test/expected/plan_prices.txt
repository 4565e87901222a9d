4 relays and 0 drivers alone, from 72 trips tried on 500 nights (seed 1)

Yard       Driver     Stranded  Home late  Avg home  Latest (night)  Load       Late  Avg arrival  Points
Kakegawa   Sato             0%       1.0%     04:39  08:50 (36)      parcels   28.2%        06:21    4359
           Watanabe       5.2%      28.2%     06:21  42:24 (465)     medicine  15.4%        04:39

Hamamatsu  Suzuki           0%       1.2%     05:44  08:41 (36)      tires     15.2%        07:27    2540
           Ito            7.2%      15.2%     07:27  44:23 (241)     sake       5.4%        05:44

Shimizu    Takahashi        0%         0%     04:19  06:32 (389)     paper        0%        04:56     797
           Yamamoto         0%         0%     04:56  05:55 (330)     engines    0.2%        04:19

Kakegawa   Tanaka        40.2%      40.2%     08:35  40:17 (239)     melons     3.0%        03:52    7053
           Nakamura       0.8%       1.4%     03:52  39:39 (239)     tea       32.8%        03:55
