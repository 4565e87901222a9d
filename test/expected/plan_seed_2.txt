4 relays and 0 drivers alone, from 72 trips tried on 3,000 nights (seed 2)

Yard       Driver     Stranded  Home late  Avg home  Latest (night)  Load       Late  Avg arrival  Points
Hamamatsu  Sato           1.9%       4.4%     05:03  43:52 (442)     parcels    2.0%        04:50    2025
           Watanabe       1.4%       2.0%     04:50  43:51 (442)     medicine  41.3%        05:03

Hamamatsu  Suzuki         0.3%       1.1%     05:45  44:18 (108)     tires     13.2%        07:18    2333
           Ito            5.7%      13.2%     07:18  44:59 (108)     sake       5.6%        05:45

Shimizu    Takahashi        0%         0%     04:20  06:43 (2226)    paper      0.3%        04:57     804
           Yamamoto         0%      <0.1%     04:57  06:31 (2227)    engines    0.3%        04:20

Kakegawa   Tanaka        40.0%      40.0%     08:31  42:33 (1876)    melons     3.4%        03:54    7049
           Nakamura       1.0%       1.8%     03:54  42:05 (1653)    tea       32.0%        03:53
