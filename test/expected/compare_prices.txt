Yards from best to worst, and then going alone, on 500 nights (seed 1)

Yard       Driver    Stranded  Home late  Avg home  Latest (night)  Load       Late  Avg arrival  Points
Kakegawa   Sato            0%       1.0%     04:39  08:50 (36)      parcels   28.2%        06:21    4359
           Watanabe      5.2%      28.2%     06:21  42:24 (465)     medicine  15.4%        04:39

Hamamatsu  Sato          1.8%       4.2%     05:04  40:18 (59)      parcels    1.8%        04:51    5872
           Watanabe      1.4%       1.8%     04:51  42:42 (206)     medicine  42.8%        05:04

Shimizu    Sato            0%       0.6%     04:28  08:40 (36)      parcels    100%        40:45   16251
           Watanabe      100%       100%     40:45  44:42 (465)     medicine   4.8%        04:28

Okazaki    Sato         87.0%      99.6%     38:36  41:45 (36)      parcels    2.0%        04:43   23487
           Watanabe      0.8%       2.0%     04:43  42:42 (206)     medicine   100%        38:36

(alone)    Sato          100%       100%     45:48  48:21 (106)     parcels    1.0%        04:34   14558

(alone)    Watanabe      100%       100%     45:47  58:55 (36)      medicine  14.2%        04:26   15967
