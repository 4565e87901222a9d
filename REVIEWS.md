# Reviews

## 2027-01-09, at 00a7418
**No bug found:** no wrong answer and no panic.

### What was tried
- About 21,000 small depots, on roads with no loops, with windows, prices, twin loads, closures and harsh limits, against a separate Python model that tries every plan. Every figure of `plan` and `compare` matched, as did the yards and times that win ties, the line of totals, and `replay` of a worst night.
- About 15,000 depots of 3 to 14 loads each way, on 1 to 4 cores, against `--plain`, and one on 270,001 nights. On a quarter of them, one price for every load against that price for the depot. The output was the same each time.
- The edges of prices, windows, `--leaves`, `--nights` and `--seed`; no loads or no yards; Japanese and odd names; a byte order mark and Shift-JIS; a file that's cut short, doubled or piped in; repeated keys; and a full disk.
- Speed with 150 loads each way and 10,000 nights, under extreme prices and penalties, and with identical loads. With five choices a load, the slowest took 54 s. This machine was up to twice as slow as README's table.

### For the owner to decide
README.md, NOTES.md or an earlier closing note owns up to each of these, but they could hurt a user.

1. **High prices aren't "about as quick", as their ticket asks.** Take `test/trunk_depot.py 150` with `test/add_windows.py 30`, and make each `due` three hours later. `plan` takes 2 s. With `"load_late": 1000000` on every second load it takes 11 s, and with that price for the whole depot 23 s. README's worst figure, for the original deadlines, is five times as long.
2. **A high price can strand a driver on every night.** In examples/tomei.json, give the medicine `"load_late": 1000000`. It's then late on 6% of nights, and not the 15% at a price of 10,000. But Watanabe is stranded on 100% of nights, the melons are late on 100%, and the tea on 97%. The table shows it, but README's advice on prices doesn't warn of it.
3. **A misspelled end of a road makes a new place, with no warning.** Add a road from Tsukuba to Shimizu, of 120 minutes with a spread of 10, to that example, and Tanaka is stranded on 0.3% of nights. Spell it "Simizu", and the road goes unused, so it's 39.6%.
4. **The order of the roads can decide a stranding.** With roads A-B, B-D, A-C and C-D of 60 minutes each, and B to D closed from 20:00 for 12 hours, a driver who leaves A for D at 20:00 is stranded on every night. List the roads through C first, and it's none.
5. **Noon splits the day, with no warning.** Loads that leave at 11:30 and 12:00 are 23½ hours apart, so pairing them strands a driver. A jam at `12:00` misses a driver who left at 11:00, unless it's written `36:00`.
6. **A plan can move a driver for no gain.** Take roads A-B and B-C of 200 minutes, a yard at B with a swap of 15, and `"moved": 0`. Loads leave A for C at 20:00 and 21:00, and C for A at 20:00 and 20:30, all with a window of 20:00 to 21:00 and deadlines of 09:00. `plan` moves one by 30 minutes, for "1780 points in all, against 1780 at the usual times".
7. **Wide windows can take minutes and gigabytes.** `test/large_depot.py 150` with `test/add_windows.py 180`, which gives 25 choices a load, took 3 minutes and 5.4 GB. README only has that figure for the easier depot, at 17 s and 1.1 GB.
8. **Two rules for stops overstate strandings.** The windows ticket settled these rules, so they're only here to show the cost.
   - With a shift of 420 minutes, 400 of driving and one road of 200, a jam of 5 minutes at the turn brings a 9-hour rest. Waiting it out would get the driver home in the shift.
   - With the example's limits, a driver who drives 200 minutes and waits 550 for a partner has stood still for longer than a rest. The driver still hitches up, and then rests for 540 more.

## 2027-01-09, at 09e5623
A second review, which looked where the first didn't. **Two bugs found.** No panic, and no wrong time or chance for a file that spells each name one way.

### Bugs
1. **A space inside a name makes a second driver or place, with no warning.** Japanese names are commonly typed both with and without one.
   - *Input:* `sed 's/"Sato"/"佐藤 健"/; s/"Suzuki"/"佐藤健"/' examples/tomei.json > two.json`, and then `plan two.json`.
   - *Right answer:* exit 1, saying that the driver is listed twice, as it does for "佐藤 健" with one space and with two. NOTES.md says that names that differ only in stray spaces are one name, and that each driver has one load.
   - *What it did:* exit 0, with a plan in which that driver leaves Tokyo at 20:00 with the parcels, and Yokohama at 21:30 with the tires.
   - *Places too:* rename Shimizu to "清水PA" throughout the example, and add a road from Tsukuba to it, of 120 minutes with a spread of 10. Tanaka is stranded on 0.4% of nights. Spell that road's end "清水PA ", and the file is rightly refused. Spell it "清水 PA", or use "Shi mizu" in the original, and the road goes unused, so `plan` says about 40%.
2. **A long-haul depot with windows takes minutes, at the size that's meant to take seconds.**
   - *Input:* `test/large_depot.py 150` with `test/add_windows.py 30`. Double each road's `minutes`, which makes about 14 hours from end to end, and make each `due` and `home_by` 16 hours later. Then run `plan`. Most of its drivers have to rest away from home.
   - *Right answer:* the windows ticket (595f580) says that 150 loads each way, 10 yards and five choices a load "should take seconds on 10,000 nights, not minutes".
   - *What it did:* 127 s and 1.1 GB on 4 cores, or 150 s and 1.6 GB with the original deadlines. It takes 5 s without the windows. Before the roads are doubled it takes 21 s, where README has 11 s, so README's machine may need about half of these times.

### What was tried
- About 37,000 small depots on maps with loops, against a separate Python model: each line of 149,000 replays, with any seed, night and `--leaves`, and each plan's figures and total. They had jams that double back or overlap, swaps of 0, and times up to 99:59. All matched. Maps with equally quick routes were left out.
- About 28,000 depots of 50 to 91 loads, many lopsided and full of ties, on 1 to 20 nights with `STET_CORES` from 1 to 256, against `--plain`. The output was the same each time. So it was for three depots under valgrind, which offers no AVX-512.
- Names that look like options, odd numbers and times, nulls, deep nesting, and `compare` on a billion nights.
- Speed with 2,000 loads each way (22 s), 1,500 against one, 100 yards, 20,000 unused roads, a break of one minute, frequent closures, and shorter and longer hauls. Besides bug 2, only a grid of 10,000 places with 2,000 jams and five choices a load took over a minute.

### For the owner to decide
These follow NOTES.md's rules for stops, but could mislead. They use the example's limits, a jam on every night from 20:00, and drivers who leave at 20:00.

1. **A small delay can close a road all night.** Take roads A-B and B-C of 230 minutes, a yard at B, and loads from A to C and from C to A. Roadworks from A to B last 480 minutes and delay a truck by 15. That makes 245 minutes, against 240 before a break, so the driver waits at A for eight hours, and both drivers are stranded on every night. A road that's too long by its `spread` is refused with "add a stop along it", but one that's too long by a jam gets no such hint.
2. **A shorter closure can strand a driver where a longer one doesn't.** A lone driver has one road of 100 minutes. Closed for 750 minutes, the driver rests at home, and is never stranded. Closed for 660, the driver waits at home for 540 minutes, which is as long as a rest but counts toward the shift, and is stranded on every night.
