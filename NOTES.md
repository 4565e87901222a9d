# Notes

## Open questions
None.

## Rules that must always hold
1. Every trailer is with exactly one driver, or in one yard, at every minute.
2. A driver who reaches a limit stops, even if the load becomes late.
3. Competing plans face identical traffic.
4. All times match the plain version exactly.
5. Every load is in the plan exactly once, and so is its driver.
6. A risk is never shown as 0% if it happened on any night.
7. The plan is the one that playing every trip on every night would give, ties included. So a floor is never above the true points.
8. No other choice of pairs, yards and times has fewer points, so widening a window never makes the total worse.
9. `plan` and `compare` only ever send a driver out at one of that load's choices.
10. A trip's times and chances are exactly those that come of writing its chosen times into the file as `leaves`, with no windows.
11. A load's price for being late is charged only for that load's lateness, whichever driver delivers it.
12. Giving every load the same price gives the same output as setting that price for the depot.
13. A price never changes a given trip's times or chances.
14. No file is accepted that names one driver, load, jam or place in two ways that differ only in spaces.
15. A warning never changes the report or the exit code.

## Other rules
- A driver is stranded who takes the rest between two shifts anywhere but at home. Getting home after `home_by` is counted separately.
- At each stop, a driver knows exactly how long the next road will take and when the partner will arrive. So nobody is caught between stops by a limit, and a road that's too long for a rested driver is refused.
- The depot's penalties and the loads' own prices say which plan is best. The default ones put the drivers first, but a load's price may outweigh them.
- A load's own `load_late` takes the place of the depot's, even at 0. To use the depot's, leave it out: `null` is refused, like any other value that isn't a whole number from 0 to 1,000,000.
- A break is taken in one piece, and can't be split.
- A stop on the road is a whole break or a whole rest. So a driver whose shift has no room for a break is stranded, even if the jam would clear in five minutes.
- A load's choices are `leaves`, and every time a whole number of steps from it that's within its window, ends included. A window has to hold `leaves`, end before both `due` and `home_by`, and give at most 25 choices. `replay` takes any minute of it.
- A shift and the minutes away from home start at the chosen time, with the trailer hitched and the driver fully rested. That time is the same on every night, and `due`, `home_by` and the traffic don't move with it.
- Moving a driver is charged by the minute, rounded up for each driver, and is part of the trip's points.
- Dropping or delivering a trailer takes no time. Hitching the partner's takes the yard's `swap`, which counts toward the shift, but as neither driving nor a break.
- A driver who can't reach the next stop takes a break if the road might still fit in the shift after it, and otherwise ends the shift at once.
- A driver enters a jammed road on arriving, or at the end of a break or rest, if the next stop is then in reach, even if waiting longer would save driving time. Time in a jam is driving.
- A jam happens at most once in a night, and doesn't come back on the next evening for a driver who is still out.
- Trucks never go around a jam. Where two routes are equally quick, the order of the roads in the file decides.
- A driver never gives up on a partner. If the wait and the swap won't fit in the shift, the rest starts on arrival, and lasts at least until the partner's trailer is there. A wait that does fit counts toward the shift, however long it is.
- Arriving on the very minute of `due` or `home_by` is on time.
- A yard has room for any number of trailers. Two loads can't meet in a yard where either is bound.
- Each place can have one yard, each driver one load, and each pair of places one road. Roads have to connect all the yards and the loads' ends.
- Names that differ only in case, in full or half width, in how an accent is typed, or in spaces or invisible characters, wherever those fall, are one name. It has to be spelled the same way each time, and is printed as it's written.
- Warnings come as soon as the file is accepted, so they're given even if the command line then names a load that isn't there.
- The warning of a road that needs a stop goes by a jam's longest `delay` alone, even if the jam is too short to delay a truck that long, or its `percent` is 0.
- Points are rounded to a whole number before plans are compared. Among a pair's trips that tie, or a lone driver's, the fewest minutes moved in all wins, then the yard listed first, then the earlier outbound time, then the earlier inbound time. A relay that only ties with going alone isn't proposed.
- Among whole plans with the fewest points, the fewest minutes moved in all wins, even where their pairs differ. Where plans tie in both, any will do, so long as `--plain` gives the same one.
- A window that gives only one choice still brings the `Leaves` column and the line of totals.
- Renaming a place or a jam draws new traffic for it.
- Lengths of time go up to 6,000 minutes, and penalties up to 1,000,000 points. A route has at most 50,000 roads, and a run at most a billion nights.
