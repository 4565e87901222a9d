4 relays and 0 drivers alone, from 72 trips tried on 100 nights (seed 1)

Yard       Driver     Stranded  Home late  Avg home  Latest (night)  Load       Late  Avg arrival  Points
Hamamatsu  Sato           3.0%       5.0%     05:17  40:18 (59)      parcels    2.0%        04:51    2239
           Watanabe       1.0%       2.0%     04:51  41:26 (36)      medicine  52.0%        05:17

Hamamatsu  Suzuki           0%       1.0%     05:45  08:41 (36)      tires     13.0%        07:21    2306
           Ito            6.0%      13.0%     07:21  42:13 (36)      sake       4.0%        05:45

Shimizu    Takahashi        0%         0%     04:19  05:11 (73)      paper        0%        04:57     796
           Yamamoto         0%         0%     04:57  05:48 (97)      engines      0%        04:19

Kakegawa   Tanaka        35.0%      35.0%     08:05  39:39 (74)      melons     1.0%        03:48    6183
           Nakamura         0%         0%     03:48  04:59 (74)      tea       31.0%        03:55
