# Notes

## Open questions
None.

## Rules that must always hold
1. Every trailer is with exactly one driver, or in one yard, at every minute.
2. A driver who reaches a limit stops, even if the load becomes late.
3. Competing plans face identical traffic.
4. All times match the plain version exactly.
5. Every load is in the plan exactly once, and so is its driver.
6. A risk is never shown as 0% if it happened on any night.
7. The plan is the one that playing every trip on every night would give, ties included. So a floor is never above the true points.
8. No other choice of pairs, yards and times has fewer points, so widening a window never makes the total worse.
9. `plan` and `compare` only ever send a driver out at one of that load's choices.
10. A trip's times and chances are exactly those that come of writing its chosen times into the file as `leaves`, with no windows.
11. A load's price for being late is charged only for that load's lateness, whichever driver delivers it.
12. Giving every load the same price gives the same output as setting that price for the depot.
13. A price never changes a given trip's times or chances.
14. No file is accepted that spells one driver, load, jam or place in two ways. Names are one name if they differ only in case, in full or half width, in how an accent is typed, or in spaces or invisible characters, wherever those fall.
15. A warning never changes the report or the exit code.

## Other rules
These are the rules that neither SPEC.md nor README.md gives.

### Driving
- A driver sets out fully rested, with the trailer hitched.
- A driver who can't reach the next stop takes a break if the road might still fit in the shift after it. Otherwise the shift ends at once, even if the jam would clear in five minutes.
- A driver enters a jammed road on arriving, or at the end of a break or rest, if the next stop is then in reach, even if waiting longer would save driving time. Time in a jam is driving.
- Arriving on the very minute of `due` or `home_by` is on time.

### Swapping
- Dropping or delivering a trailer takes no time. Hitching the partner's takes the yard's `swap`, which counts toward the shift, but as neither driving nor a break.
- A driver never gives up on a partner. If the wait and the swap won't fit in the shift, the rest starts on arrival, and lasts at least until the partner's trailer is there.
- A yard has room for any number of trailers. Two loads can't meet in a yard where either is bound.

### Traffic
- A jam happens at most once in a night, and doesn't come back on the next evening for a driver who is still out.
- Renaming a place or a jam draws new traffic for it.

### Ties
- Points are rounded to a whole number before they're compared, and a relay that only ties with going alone isn't proposed. Where a pair's trips tie, or a lone driver's, the fewest minutes moved wins, then the yard listed first, then the earlier outbound time, then the earlier inbound time. Where whole plans tie in both points and minutes moved, any will do, so long as `--plain` gives the same one.

### The depot's file
- Each place can have one yard, each driver one load, and each pair of places one road. Roads have to connect all the yards and the loads' ends.
- A load's `load_late` has to be a whole number, and `null` is refused. To use the depot's, leave it out.
- Lengths of time go up to 6,000 minutes, and penalties up to 1,000,000 points. A route has at most 50,000 roads, and a run at most a billion nights.

### What's printed
- A name is printed as it's written.
- A window that gives only one choice still brings the `Leaves` column and the line of totals.
- Warnings come as soon as the file is accepted, so they're given even if the command line then names a load that isn't there.
- The warning of a road that needs a stop is given even if the jam is too short to cause its longest `delay`, or its `percent` is 0.
