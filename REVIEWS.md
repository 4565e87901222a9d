# Reviews

## 2027-01-09, at 00a7418
**No bug found:** no wrong answer and no panic.

### What was tried
- About 21,000 small depots, on roads with no loops, with windows, prices, twin loads, closures and harsh limits, against a separate Python model that tries every plan. Every figure of `plan` and `compare` matched, as did the yards and times that win ties, the line of totals, and `replay` of a worst night.
- About 15,000 depots of 3 to 14 loads each way, on 1 to 4 cores, against `--plain`, and one on 270,001 nights. On a quarter of them, one price for every load against that price for the depot. The output was the same each time.
- The edges of prices, windows, `--leaves`, `--nights` and `--seed`; no loads or no yards; Japanese and odd names; a byte order mark and Shift-JIS; a file that's cut short, doubled or piped in; repeated keys; and a full disk.
- Speed with 150 loads each way and 10,000 nights, under extreme prices and penalties, and with identical loads. With five choices a load, the slowest took 54 s. This machine was up to twice as slow as README's table.

### For the owner to decide
README.md, NOTES.md or an earlier closing note owns up to each of these, but they could hurt a user.

1. **High prices aren't "about as quick", as their ticket asks.** Take `test/trunk_depot.py 150` with `test/add_windows.py 30`, and make each `due` three hours later. `plan` takes 2 s. With `"load_late": 1000000` on every second load it takes 11 s, and with that price for the whole depot 23 s. README's worst figure, for the original deadlines, is five times as long.
2. **A high price can strand a driver on every night.** In examples/tomei.json, give the medicine `"load_late": 1000000`. It's then late on 6% of nights, and not the 15% at a price of 10,000. But Watanabe is stranded on 100% of nights, the melons are late on 100%, and the tea on 97%. The table shows it, but README's advice on prices doesn't warn of it.
3. **A misspelled end of a road makes a new place, with no warning.** Add a road from Tsukuba to Shimizu, of 120 minutes with a spread of 10, to that example, and Tanaka is stranded on 0.3% of nights. Spell it "Simizu", and the road goes unused, so it's 39.6%.
4. **The order of the roads can decide a stranding.** With roads A-B, B-D, A-C and C-D of 60 minutes each, and B to D closed from 20:00 for 12 hours, a driver who leaves A for D at 20:00 is stranded on every night. List the roads through C first, and it's none.
5. **Noon splits the day, with no warning.** Loads that leave at 11:30 and 12:00 are 23½ hours apart, so pairing them strands a driver. A jam at `12:00` misses a driver who left at 11:00, unless it's written `36:00`.
6. **A plan can move a driver for no gain.** Take roads A-B and B-C of 200 minutes, a yard at B with a swap of 15, and `"moved": 0`. Loads leave A for C at 20:00 and 21:00, and C for A at 20:00 and 20:30, all with a window of 20:00 to 21:00 and deadlines of 09:00. `plan` moves one by 30 minutes, for "1780 points in all, against 1780 at the usual times".
7. **Wide windows can take minutes and gigabytes.** `test/large_depot.py 150` with `test/add_windows.py 180`, which gives 25 choices a load, took 3 minutes and 5.4 GB. README only has that figure for the easier depot, at 17 s and 1.1 GB.
8. **Two rules for stops overstate strandings.** The windows ticket settled these rules, so they're only here to show the cost.
   - With a shift of 420 minutes, 400 of driving and one road of 200, a jam of 5 minutes at the turn brings a 9-hour rest. Waiting it out would get the driver home in the shift.
   - With the example's limits, a driver who drives 200 minutes and waits 550 for a partner has stood still for longer than a rest. The driver still hitches up, and then rests for 540 more.
