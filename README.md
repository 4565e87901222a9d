# relay: where drivers swap trailers

In relay trucking, two drivers meet halfway, trade trailers and each go home. `relay` helps a dispatcher decide who should meet whom, and where. It tries a depot's pairings and yards against thousands of nights of traffic, and proposes a plan. The plan shows each driver's chance of being stranded, and each load's chance of being late.

## Making a plan
Build the program, and give it a depot's file. The example's road times and jams are made up.

    stet build -o tmp/relay
    tmp/relay plan examples/tomei.json

```text
4 relays and 0 drivers alone, from 72 trips tried on 10,000 nights (seed 1)

Yard       Driver     Stranded  Home late  Avg home  Latest (night)  Load       Late  Avg arrival  Points
Hamamatsu  Sato           1.9%       4.9%     05:04  43:53 (7606)    parcels    2.4%        04:53    2113
           Watanabe       1.8%       2.4%     04:53  44:01 (7606)    medicine  42.2%        05:04

Hamamatsu  Suzuki         0.2%       1.2%     05:46  44:54 (2429)    tires     13.9%        07:23    2437
           Ito            6.4%      13.9%     07:23  45:37 (2794)    sake       6.6%        05:46

Shimizu    Takahashi        0%         0%     04:20  06:42 (6740)    paper      0.2%        04:57     802
           Yamamoto         0%      <0.1%     04:57  06:31 (6053)    engines    0.3%        04:20

Kakegawa   Tanaka        39.6%      39.6%     08:29  43:14 (8583)    melons     3.6%        03:55    7022
           Nakamura       1.1%       2.2%     03:55  42:29 (8946)    tea       32.3%        03:54
```

Each row has a driver, and the load that the driver sets out with. A driver with no useful partner goes all the way and back alone.

- A driver is *stranded* who has to rest between two shifts away from home.
- A percentage is a share of the nights played. So 0% means that it wasn't seen, and not that it can't happen.
- A night runs from noon to noon, so `05:04` is the next morning. After that the hours run on, and `43:53` is 19:53 on the next day.
- *Points* measure what goes wrong on an average night. The plan is the one with the fewest.

`compare` shows how every yard does for one pair. `replay` tells the story of one night, such as Sato's worst. Give it a single load to see that driver go alone.

    tmp/relay compare examples/tomei.json parcels medicine
    tmp/relay replay examples/tomei.json parcels medicine Hamamatsu --night 7606

`--seed N` draws other nights. `plan` and `compare` also take `--nights N`, and `--plain`, which gets the same answers from the *plain version*, a slow and simple way to play each night.

The exit code is 1 for a mistake in the depot's file, 2 for a bad command line or a file that can't be read, and 3 if the report couldn't be written. A closed pipe ends it quietly, with 141.

## Describing your depot
The file is JSON, and it's easiest to start from a copy of [examples/tomei.json](examples/tomei.json). Lengths of time are in minutes.

| Field | What it holds |
|-|-|
| `limits` | The depot's driving and rest limits |
| `roads` | Two-way roads between places where a truck can stop |
| `yards` | Each `place` where drivers can meet, and how long a `swap` takes there |
| `outbound`, `inbound` | The loads. A relay pairs one of each |
| `jams` | Patterns of delay (optional) |
| `penalties` | What each mishap costs (optional) |
| `window_step` | The minutes between a load's choices of time (optional) |

**Limits.** `driving_before_break` and `driving_per_shift` limit the driving. `shift` is the longest that a shift can be, with its breaks and waits. `break` is the length of a break, and `rest` is that of the rest between shifts.

A driver only leaves a stop if the next one is within every limit, so breaks fall at the last reachable stop. Drivers are taken to know how long the next road will take, and when the partner will arrive. The first driver at a yard waits for the other, and a wait that's as long as a break counts as one. [NOTES.md](NOTES.md) has the finer rules.

**Roads.** A road takes its `minutes`, plus up to `spread` more, which is drawn each night for each direction. Trucks follow the route that's quickest on empty roads.

**Loads.** A `driver` `leaves` with the `load` `from` home, and should be `home_by` a time. The load is `due` at `to`. After a swap, each driver delivers the other's load, and drives home from there.

**Jams.** A jam happens on `percent` of nights, on the roads `along` a list of places, in that direction or `both_ways`. When it `starts`, how long it `lasts` and its `delay` on each road are drawn evenly between two bounds. It delays every truck that enters while it lasts, though never past its end, so a long delay closes the road. Where jams overlap, the worst counts.

**Penalties.** Each minute that a driver is away from home costs 1 point. By default, `stranded` costs 10,000, `home_late` 3,000 and `load_late` 1,000.

A load can have its own `load_late`, from 0 to 1,000,000, which takes the place of the depot's. In the example, `"load_late": 10000` on the medicine sends it by way of Kakegawa, where it's late on 15% of nights and not 42%. At 0 a load's lateness costs nothing, but the report still shows it.

## Choosing when drivers leave
Give a load a `window`, such as `["19:00", "21:00"]`, and `plan` chooses its time along with the pairs and yards. `leaves` is then its usual time. In [examples/windows.json](examples/windows.json), each driver can leave up to an hour early or late:

    tmp/relay plan examples/windows.json

```text
4 relays and 0 drivers alone, from 1,640 trips tried on 10,000 nights (seed 1)

Yard       Driver     Leaves       Stranded  Home late  Avg home  Latest (night)  Load      Late  Avg arrival  Points
Hamamatsu  Sato       19:00 (-60)      1.0%       1.1%     03:49  42:34 (9235)    parcels   1.5%        03:43    1473
           Watanabe   19:00 (-60)      1.5%       1.5%     03:43  42:35 (9235)    medicine  2.3%        03:49

Hamamatsu  Suzuki     20:30 (-60)      0.2%       0.6%     04:46  44:01 (7606)    tires     7.4%        06:27    2237
           Ito        20:00 (-60)      7.1%       7.4%     06:27  44:49 (7606)    sake      1.2%        04:46

Shimizu    Takahashi  22:00              0%         0%     04:20  06:42 (6740)    paper     0.2%        04:57     802
           Yamamoto   22:00              0%      <0.1%     04:57  06:31 (6053)    engines   0.3%        04:20

Kakegawa   Tanaka     17:30 (-60)     23.6%      23.6%     06:02  39:22 (8517)    melons    1.6%        03:07    4497
           Nakamura   19:00 (-30)      0.9%       1.2%     03:07  41:47 (9308)    tea       0.6%        02:47

9009 points in all, against 12374 at the usual times
```

The last number is the total of the best plan with nobody moved, whose pairs may differ. Each combination of times counts as a trip tried.

- A window has to hold `leaves`, and end before both `due` and `home_by`.
- A load's choices are `leaves`, and every time a whole number of steps from it that's within the window, ends included. It can have up to 25. `window_step` is from 1 to 6,000 minutes, and 15 by default.
- One time serves for all nights. The shift and the minutes away from home start then, while `due`, `home_by` and the traffic stay where they are.
- The penalty `moved` is for each hour between a driver's chosen and usual times, and is 30 by default. It's charged by the minute and rounded up for each driver, so 45 minutes cost 23.
- Among plans with the fewest points, the one that moves drivers by the fewest minutes wins.

`compare` shows each yard at its own best times. `replay` uses the usual times, unless `--leaves` gives one for each load, in the order that they're named. Any minute of a window will do.

    tmp/relay replay examples/windows.json parcels medicine Hamamatsu --leaves 19:00,19:00 --night 9235

## Warnings
A warning is one line on standard error that begins `relay: warning:`. All three commands give them, though not for a file that's refused. They never change the report or the exit code.

**A place may be misspelled.** Any end of a road makes a place, so a road to "Simizu" doesn't reach Shimizu, and goes unused. One warning names every place that's on only one road, and is neither a yard nor any load's `from` or `to`. A customer with no load tonight may be among them. It misses a misspelling that's on two or more roads, one that's also in a yard or a load, and one that happens to be another place's name.

**A road needs a stop.** A driver doesn't enter a road whose end is out of reach, so a small delay can close a long road for as long as the jam lasts. A rested driver may drive for the least of `driving_before_break`, `driving_per_shift` and `shift`. There's a warning when a road's `minutes` and `spread` and one jam's longest `delay` come to more than that. It names the jam and the road, and says to add a stop along it.

Each such jam and road gets one warning, even if it's jammed both ways. There's none if the delay is longer than the road's `minutes`, which is taken to be a closure. A road that's too long even without a jam is refused.

## What may surprise you
- **A very high price can strand a driver on every night.** A `load_late` of 1,000,000 on the example's medicine does that to Watanabe.
- **The order of the roads decides between equally quick routes.** If one of them is jammed, that can decide a stranding.
- **Noon splits the day.** A jam at `12:00` misses a driver who left at 11:00, unless it's written `36:00`.
- **A shorter closure can strand a driver where a longer one doesn't.** A stop on the road is a whole break or a whole rest, and a wait as long as a rest still counts toward the shift.
- **Wide windows and very high prices are slow.** On 4 cores, `test/large_depot.py 150` with 25 choices a load has taken 92 s, and needs nearly 4 GB. `test/trunk_depot.py 150`, with five choices and each `due` three hours later, took 1.5 s, but 13 s with the depot's `load_late` at 1,000,000.

## Speed
These times are for 10,000 nights with 40 jams and 10 yards, on a processor with AVX-512. With only AVX2, the third takes twice as long. The windows in the last three come from `test/add_windows.py 30`.

| Depot | Relays | 4 cores | 1 core | Memory |
|-|-:|-:|-:|-:|
| examples/tomei.json | 64 | 0.002 s | 0.003 s | 3 MB |
| `test/large_depot.py 10` | 1,000 | 0.01 s | 0.02 s | 4 MB |
| `test/trunk_depot.py 150` | 225,000 | 0.10 s | 0.27 s | 16 MB |
| `test/trunk_depot.py 300` | 900,000 | 0.25 s | 0.76 s | 35 MB |
| `test/large_depot.py 100` | 100,000 | 0.22 s | 0.71 s | 22 MB |
| `test/trunk_depot.py 150`, with 5 choices a load | 5,625,000 | 1.1 s | 3.5 s | 99 MB |
| `test/large_depot.py 150`, with 5 choices a load | 5,625,000 | 7 s | 23 s | 380 MB |
| The same as a long haul, by `test/lengthen.py` | 5,625,000 | 7 s | 23 s | 250 MB |

- The long haul has each road doubled and each deadline 16 hours later, so most drivers rest away from home. Other long hauls of that size have taken 5 to 15 s.
- Relays and memory grow with the square of the number of choices. With 25 choices a load, `test/trunk_depot.py 150` takes 11 s and 1 GB.
- Memory also grows with the square of the number of places that loads and yards name. If each of 600 loads has two ends of its own, `plan` takes 1.5 s and 320 MB.
- `--plain` takes 7 s on the second depot in the table.

`plan` is quick for two reasons. It plays 64 nights at once, one in each SIMD lane. And on all but the smallest depots it searches, and doesn't play every relay to the end. It puts a *floor* under each relay's points, and drops a relay once its floor shows that it can't affect the plan (src/search.stet). That helps least where many relays are nearly as good as each other. Nothing is estimated, and the count of trips tried includes those that were dropped.

## What's proved, and what's only tested
The proofs start from the depot as it's been read, and end at each trip's totals and points, before anything is printed. They don't rule out a panic, and most are only about runs that finish. `stet prove --thorough` checks them, and `stet test --thorough --scripts` runs the tests.

**The search is only tested.** So what's proved of totals and points holds for `compare` and `plan --plain`, but not for a plan that was searched for. `plan` searches once there are more than 16 trips to try for each load, counting a load once for each time that it can leave. Four loads each way with ten yards are enough, and so is examples/windows.json.

### Proved
These hold for every trip on every night, as the plain version tells it (src/plain.stet):
- At every minute, each trailer is with exactly one driver or in one yard, and nobody hauls two at once. A trailer only changes hands between a yard and a driver who is there, and it ends where it's bound.
- No driver passes a driving or shift limit, and only a whole break or rest counts as one. Each driver's night skips no minute and no road, gives each road its true time, and ends at home.
- Nobody is held at a stop for ever, and a trip's points fit in 32 bits.
- Leaving later never gets a truck through a jam sooner.

These hold for the SIMD version, which `plan` and `compare` run:
- Each lane has exactly the plain version's traffic, times of delivery and of getting home, and strandings.
- A trip's totals count each night once. They and its points are the plain version's on any number of cores, even for a trip that's too long for the 16-bit lanes.
- Competing plans face identical traffic. A depot's loads, yards, limits and penalties have no effect on it.
- The floors that the search is given are never above a relay's true points, and its batches hold each night once.

These hold for windows and prices:
- `plan` and `compare` only send a driver out at one of that load's choices of time.
- When `plan` doesn't search, it tries every possible trip, at every combination of times.
- Windows, usual times and prices never change the times or chances of a given trip.
- Each load has its own price for being late if the file gives one, and otherwise the depot's.
- A trip's points charge each load's price for just the nights on which that load is late, whichever driver delivers it. They include the points for moving, rounded up for each driver.

It's also proved that choosing the pairs makes up no trip and changes no trip's figures, and that a chance is rounded to 0% or 100% only if it's none or all of the nights.

### Checked on every run
The program stops if one of these fails.
- The plan has every load, and so its driver, exactly once.
- No other plan of the trips that were played out has fewer points. It's proved that this check is enough.
- A relay that's played out never had a floor above its points.
- A route's roads join up, from its start to its end.
- A rested driver could drive each road that the plain version comes to, once its jams have cleared. The proof that nobody is held for ever rests on this.

### Only tested
- The search gives the very plan and figures that playing every trip gives, even where plans tie (src/search.tests). The count of trips tried is right.
- No plan with as few points moves fewer minutes, and the right yard and times win a tie (src/planner.tests).
- `plan` and `compare` leave no time out, and match writing each time into the file by hand. The total at the usual times is right, and widening a window never makes a plan worse (src/by_hand.tests).
- Giving every load one price prints the same as giving it to the depot (src/prices.tests).
- A driver doesn't stop while the next stop is in reach, or end a shift while more breaks would bring it in reach (src/audit.tests).
- The right warnings are given, and they leave the report and the exit code alone (src/commands/warnings.tests).
- The depot's file and `--leaves` are read correctly, and bad windows, bad prices and repeated names are refused.
- Routes are the quickest, jams fall on the right roads as often as the file says, and reports are printed correctly.
- Ordinary trips fit in the lanes, and floors are high enough to be of use. Those only affect the speed.
