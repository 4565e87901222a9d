# Notes

## Open questions
- **What is "stranded"?** Here it means taking the rest between two shifts anywhere but at home. Getting home after `home_by` is counted separately.
- **What does a driver know about the road ahead?** Here, at each stop, exactly how long the next road will take and when the partner will arrive. So nobody is caught between stops by a limit, and a road that's too long for a rested driver is refused. A real driver knows less, and would stop earlier.
- **Which pairings are best?** The spec wants both drivers home on time, but doesn't say what a late load is worth. The depot can set penalties, and the default ones put the drivers first.
- **May a break be split,** as Japan's rules allow? Here it has to be taken in one piece, which errs toward more stopping.
- **May a driver wait out a jam for less than a break?** Here a stop on the road is a whole break or a whole rest. So a driver whose shift has no room for a break is stranded, even if the jam would clear in five minutes. The alternative is to leave on the first minute that the next stop is in reach, which can also use up more driving time in the jam.

## Rules that must always hold
1. Every trailer is with exactly one driver, or in one yard, at every minute.
2. A driver who reaches a limit stops, even if the load becomes late.
3. Competing plans face identical traffic.
4. All times match the plain version exactly.
5. Every load is in the plan exactly once, and so is its driver.
6. A risk is never shown as 0% if it happened on any night.
7. The plan is the one that playing every trip on every night would give, ties included. So a floor is never above the true points.
8. No other plan has fewer points.

## Other rules
- A shift starts at `leaves`, with the trailer hitched and the driver fully rested. Nobody leaves later to shorten a wait.
- Dropping or delivering a trailer takes no time. Hitching the partner's takes the yard's `swap`, which counts toward the shift, but as neither driving nor a break.
- A driver who can't reach the next stop takes a break if the road might still fit in the shift after it, and otherwise ends the shift at once.
- A driver enters a jammed road on arriving, or at the end of a break or rest, if the next stop is then in reach, even if waiting longer would save driving time. Time in a jam is driving.
- A jam happens at most once in a night, and doesn't come back on the next evening for a driver who is still out.
- Trucks never go around a jam. Where two routes are equally quick, the order of the roads in the file decides.
- A driver never gives up on a partner. If the wait and the swap won't fit in the shift, the rest starts on arrival, and lasts at least until the partner's trailer is there. A wait that does fit counts toward the shift, however long it is.
- Arriving on the very minute of `due` or `home_by` is on time.
- A yard has room for any number of trailers. Two loads can't meet in a yard where either is bound.
- Each place can have one yard, each driver one load, and each pair of places one road. Roads have to connect all the yards and the loads' ends.
- Names that differ only in case, in full or half width, in how an accent is typed, or in stray spaces or invisible characters are one name. It has to be spelled the same way each time.
- Points are rounded to a whole number before plans are compared. Of two yards that tie, the one listed first wins, and a relay that only ties with going alone isn't proposed.
- Renaming a place or a jam draws new traffic for it.
- Lengths of time go up to 6,000 minutes, and penalties up to 1,000,000 points. A route has at most 50,000 roads, and a run at most a billion nights.
