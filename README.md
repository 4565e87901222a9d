# relay: where drivers swap trailers

In relay trucking, two drivers meet halfway, trade trailers and each go home. `relay` tries every pairing of a depot's loads, at every yard, on thousands of nights of traffic. It proposes a plan, with each driver's chance of being stranded and each load's chance of being late.

    stet build -o tmp/relay
    tmp/relay plan examples/tomei.json

```text
4 relays and 0 drivers alone, from 72 trips tried on 10,000 nights (seed 1)

Yard       Driver     Stranded  Home late  Avg home  Latest (night)  Load       Late  Avg arrival  Points
Hamamatsu  Sato           1.9%       4.9%     05:04  43:53 (7606)    parcels    2.4%        04:53    2113
           Watanabe       1.8%       2.4%     04:53  44:01 (7606)    medicine  42.2%        05:04

Hamamatsu  Suzuki         0.2%       1.2%     05:46  44:54 (2429)    tires     13.9%        07:23    2437
           Ito            6.4%      13.9%     07:23  45:37 (2794)    sake       6.6%        05:46

Shimizu    Takahashi        0%         0%     04:20  06:42 (6740)    paper      0.2%        04:57     802
           Yamamoto         0%      <0.1%     04:57  06:31 (6053)    engines    0.3%        04:20

Kakegawa   Tanaka        39.6%      39.6%     08:29  43:14 (8583)    melons     3.6%        03:55    7022
           Nakamura       1.1%       2.2%     03:55  42:29 (8946)    tea       32.3%        03:54
```

Each row has a driver, and the load that the driver sets out with. *Stranded* means having to rest between shifts away from home. A driver with no useful partner goes all the way and back alone. The percentages are shares of the nights played, so 0% means that it wasn't seen, and not that it can't happen. The example's road times and jams are made up.

To see how every yard does for one pair, and then what happened on Sato's worst night:

    tmp/relay compare examples/tomei.json parcels medicine
    tmp/relay replay examples/tomei.json parcels medicine Hamamatsu --night 7606

`--seed N` draws other nights. `plan` and `compare` also take `--nights N`, and `--plain` to use the plain version. `replay` with one load tells of its driver going alone. The exit code is 1 for a mistake in the depot's file, 2 for a bad command line or a file that can't be read, and 3 if a report couldn't be written. A closed pipe ends it quietly, with 141.

## Choosing when drivers leave
A load may have a `window`, such as `["19:00", "21:00"]`, and `leaves` is then its usual time. `plan` chooses pairs, yards and times together. [examples/windows.json](examples/windows.json) is the same depot, where each driver can leave up to an hour early or late, in steps of 30 minutes:

    tmp/relay plan examples/windows.json

```text
4 relays and 0 drivers alone, from 1,640 trips tried on 10,000 nights (seed 1)

Yard       Driver     Leaves       Stranded  Home late  Avg home  Latest (night)  Load      Late  Avg arrival  Points
Hamamatsu  Sato       19:00 (-60)      1.0%       1.1%     03:49  42:34 (9235)    parcels   1.5%        03:43    1473
           Watanabe   19:00 (-60)      1.5%       1.5%     03:43  42:35 (9235)    medicine  2.3%        03:49

Hamamatsu  Suzuki     20:30 (-60)      0.2%       0.6%     04:46  44:01 (7606)    tires     7.4%        06:27    2237
           Ito        20:00 (-60)      7.1%       7.4%     06:27  44:49 (7606)    sake      1.2%        04:46

Shimizu    Takahashi  22:00              0%         0%     04:20  06:42 (6740)    paper     0.2%        04:57     802
           Yamamoto   22:00              0%      <0.1%     04:57  06:31 (6053)    engines   0.3%        04:20

Kakegawa   Tanaka     17:30 (-60)     23.6%      23.6%     06:02  39:22 (8517)    melons    1.6%        03:07    4497
           Nakamura   19:00 (-30)      0.9%       1.2%     03:07  41:47 (9308)    tea       0.6%        02:47

9009 points in all, against 12374 at the usual times
```

One time serves for all nights. The shift and the minutes away from home start then, while `due`, `home_by` and the traffic stay where they are. Among plans with the fewest points, the one that moves drivers by the fewest minutes in all wins. Each combination of times counts as a trip tried. The last number is the total of the best plan with nobody moved, whose pairs may differ.

`compare` shows each yard at its own best times. `replay` uses the usual times, unless `--leaves` gives one for each load, in the order that they're named. Any minute of a window will do:

    tmp/relay compare examples/windows.json parcels medicine
    tmp/relay replay examples/windows.json parcels medicine Hamamatsu --leaves 19:00,19:00 --night 9235

## The depot's file
It's JSON, like [examples/tomei.json](examples/tomei.json), and lengths of time are in minutes. A night runs from noon to noon, so `05:30` is the next morning. After that the hours run on: `43:53` is 19:53 on the next day.

| Field | What it holds |
|-|-|
| `limits` | The most `driving_before_break` and `driving_per_shift`, the longest `shift` with its breaks and waits, and the length of a `break` and of the `rest` between shifts. |
| `roads` | Two-way roads between places where a truck can stop. Each takes `minutes`, plus up to `spread` more, drawn each night for each direction. Trucks follow the route that's quickest on empty roads. |
| `yards` | Each `place` where drivers can meet, and how long a `swap` takes there. |
| `jams` | Optional. A jam happens on `percent` of nights, on the roads `along` a list of places, in that direction or `both_ways`. When it `starts`, how long it `lasts` and its `delay` on each road are drawn evenly between two bounds. It delays every truck that enters while it lasts, though never past its end, so a long delay closes the road. Where jams overlap, the worst counts. |
| `outbound`, `inbound` | The loads. A relay pairs one of each. A `driver` `leaves` with the `load` `from` home, and should be `home_by` a time. The load is `due` at `to`. After a swap, each driver delivers the other's load, and drives home from there. |
| `load_late` | Optional. A load's own points for a night on which it's late, from 0 to 1,000,000, in place of the depot's `load_late`. Use it when one load's lateness matters more or less than the others': in the example, `"load_late": 10000` on the medicine sends it by way of Kakegawa, where it's late on 15% of nights and not 42%. At 0 its lateness costs nothing, but `Late` still shows it. |
| `window`, `window_step` | Optional. A load's `window` has to hold `leaves`, and end before both `due` and `home_by`. Its choices are `leaves`, and every time a whole number of steps from it that's within the window, ends included. There can be up to 25. The depot has one `window_step`, of 1 to 6,000 minutes, and 15 by default. |
| `penalties` | Optional. The plan is the one with the fewest points on an average night. A driver's minute away from home costs 1, and by default `stranded` costs 10,000, `home_late` 3,000 and `load_late` 1,000, for a load with no price of its own. `moved` costs 30 for each hour between a driver's chosen and usual times. That's charged by the minute and rounded up for each driver, so 45 minutes cost 23. |

A driver only leaves a stop if the next one is within every limit, so breaks fall at the last reachable stop. Drivers are taken to know how long the next road will take and when the partner will arrive, and a stop on the road is a whole break or a whole rest. The first driver at a yard waits for the other, and a wait that's as long as a break counts as one. [NOTES.md](NOTES.md) has the finer rules.

## Warnings
A warning is one line on standard error that begins `relay: warning:`. All three commands give them, though not for a file that's refused, and they never change the report or the exit code.

**A place that may be misspelled.** Any end of a road makes a place, so a road to "Simizu" doesn't reach Shimizu, and goes unused. One warning names every place that's on only one road, and is neither a yard nor any load's `from` or `to`. A customer with no load tonight may be among them. It misses a misspelling that's on two or more roads, one that's also in a yard or a load, and one that happens to be another place's name.

**A road that needs a stop.** A driver doesn't enter a road whose end is out of reach, so a small delay can close a long road for as long as the jam lasts. There's a warning when a road's `minutes` and `spread` and one jam's longest `delay` come to more than a rested driver may drive, which is the least of `driving_before_break`, `driving_per_shift` and `shift`. It names the jam and the road, and says to add a stop along it. Each such jam and road gets one, even if it's jammed both ways. There's none if that delay is longer than the road's `minutes`, which is taken to be a closure. A road that's too long even without a jam is refused.

## Speed
Each of 64 SIMD lanes plays one night, in 16-bit minutes. A trip that runs for weeks, and so might not fit in them, is played by the plain version.

On all but the smallest depots, `plan` searches, and doesn't play every relay to the end. It puts a floor under each one's points, plays the promising ones on the worst nights first, and drops a relay once its floor shows that it can't affect the plan (src/search.stet). Nothing is estimated: the plan and its figures are those that playing everything gives, as `--plain` does, even where plans tie. The count of trips tried includes those that were dropped.

These times are for 10,000 nights with 40 jams and 10 yards, on a processor with AVX-512. With only AVX2, the third takes twice as long.

| Depot | Relays | 4 cores | 1 core | Memory |
|-|-:|-:|-:|-:|
| examples/tomei.json | 64 | 0.002 s | 0.003 s | 3 MB |
| `test/large_depot.py 10` | 1,000 | 0.01 s | 0.02 s | 4 MB |
| `test/trunk_depot.py 150` | 225,000 | 0.10 s | 0.27 s | 16 MB |
| `test/trunk_depot.py 300` | 900,000 | 0.25 s | 0.76 s | 35 MB |
| `test/large_depot.py 100` | 100,000 | 0.22 s | 0.71 s | 21 MB |
| `test/trunk_depot.py 150`, with 5 choices a load | 5,625,000 | 1.1 s | 3.5 s | 99 MB |
| `test/large_depot.py 150`, with 5 choices a load | 5,625,000 | 7 s | 23 s | 340 MB |
| The same as a long haul, by `test/lengthen.py` | 5,625,000 | 7 s | 23 s | 240 MB |

Fewer relays can be dropped where many are nearly as good as each other, or where drivers pass their own homes on the way to deliver, as in `large_depot.py`. `--plain`, which also keeps each driver's diary, takes 7 s on the second.

The windows in the last three come from `test/add_windows.py 30`. The long haul has each road doubled and each deadline 16 hours later, so most drivers rest away from home. Other long hauls of that size have taken 5 to 15 s. Relays grow with the square of the number of choices, and so does memory: with 25 choices a load, the first of the three takes 11 s and 1 GB.

Very high prices for being late also leave fewer relays to drop. On the first of those three depots, giving a tenth of the loads a `load_late` of 10,000 (`test/add_prices.py 10000`) takes no longer, and 1,000,000 takes twice as long. With every load at 1,000,000 it takes about five times as long, as it does if the depot sets that price.

Every command keeps a route between each two places that the loads and yards name, and the depots above have 40 or fewer. If each of 600 loads has two ends of its own, `plan` takes 1.5 s and 320 MB, and twice as many take four times that.

## What's proved, and what's tested
The proofs start from the depot as it's been read, and end at each trip's totals and points, before anything is printed. They don't rule out a panic, and most are only about runs that finish.

**On all but the smallest depots, `plan` uses a search that is only tested.** The search drops relays, and adds up the others' figures from batches of nights. So what's proved below of totals and points holds for `compare` and `plan --plain`, but is only tested for a plan that was searched for. `plan` searches once there are more than 16 trips to try for each load, counting a load once for each time that it can leave. Four loads each way with ten yards are enough, and so is examples/windows.json.

**Proved of every trip on every night,** as the plain version tells it (src/plain.stet):
- At every minute, each trailer is with exactly one driver or in one yard, and nobody hauls two at once. It only changes hands between a yard and a driver who is there at that minute, and it ends where it's bound.
- Each driver's diary passes an inspection that adds up the hours for itself (src/diary.stet). It skips no minute and no road, each road takes its true time in that night's traffic, no driving or shift limit is passed, only a whole break or rest counts as one, and it ends at home.
- Nobody is held at a stop for ever, and a trip ends soon enough for its points to fit in 32 bits.
- Leaving later never gets a truck through a jam sooner.

**Proved of the SIMD version,** which is what `plan` and `compare` run:
- Each lane has exactly the plain version's traffic, its times of delivery and of getting home, and its strandings. So no 16-bit sum wraps into one of those. Both versions are tied to one model in exact arithmetic (src/model.stet).
- A trip's totals count each night once. They and its points are the plain version's, on any number of cores, even for a trip that's too long for 16 bits.
- Competing plans face identical traffic. A depot's loads, yards, limits and penalties have no effect on it.
- The floors that the search is given are never above a relay's true points (src/rough.stet and src/floor.stet), and its batches hold each night once.

**Proved of windows,** once the file's been read:
- `plan` and `compare` only send a driver out at one of that load's choices of time.
- A trip's totals depend on its loads' ends and times, its yard, the roads, the limits and the traffic, and not on windows or usual times (src/rewrite.stet). That a file with the times written in is read to the same roads and routes is only tested.
- A trip's points include those for moving, rounded up for each driver.
- When `plan` doesn't search, it tries every possible trip, at every combination of times. That `compare` and the search leave none out is only tested.

**Proved of prices for being late,** once the JSON's been parsed:
- Each load has its own price if the file gives one, and otherwise the depot's, at every time that it can leave.
- A trip's points charge each of its loads' prices for just the nights on which that load is late, whichever driver delivers it. The depot's price has no other effect on them.
- No price changes a given trip's times or chances (src/rewrite.stet).

It's also proved that choosing the pairs makes up no trip and changes no trip's figures, and that a count of nights is rounded to 0% or 100% only if it's none or all of them.

**Checked on every run,** which stops if a check fails:
- The plan has every load, and so its driver, exactly once.
- No other plan of the trips that were played out has fewer points. It's proved that the check is enough.
- A relay that's played out never had a floor above its points.
- A route's roads join up, from its start to its end.
- A rested driver could drive each road that the plain version comes to, once its jams have cleared. The proof that nobody is held for ever rests on this.

**Only tested:**
- The search finds the plan with the fewest points, and gives each trip its true figures, for drivers who go alone too. On generated depots, its plan is the one that playing every trip gives (src/search.tests).
- Where plans tie, the search picks the same one as `--plain` (src/search.tests and src/assignment.tests).
- A driver doesn't stop while the next stop is in reach, or end a shift while more breaks would bring it in reach.
- Ordinary trips fit in the lanes, and floors are high enough to be of use. Those only affect the speed.
- The count of trips tried.
- That no plan with as few points moves fewer minutes (src/planner.tests).
- Which yard and times win a tie, that `compare` shows each yard's best, the total at the usual times, and that widening a window never makes a plan worse. On generated depots, `plan` and `compare` match writing each time into the file by hand (src/by_hand.tests).
- That giving every load one price prints the same as giving it to the depot (src/prices.tests).
- Which warnings are given, and that they leave the report and the exit code as they were (src/main.tests).
- Reading the depot's file and `--leaves`, which windows and prices are refused, that no driver, load, jam or place is named twice or in two ways, which roads a jam is on, that routes are the quickest, how often jams are drawn, and printing.
