# Notes

## Open questions
- **What is "stranded"?** Here it means taking the rest between two shifts anywhere but at home. Getting home after `home_by` is counted separately.
- **What does a driver know about the road ahead?** Here, at each stop, exactly how long the next road will take and when the partner will arrive. So nobody is caught between stops by a limit, and a road that's too long for a rested driver is refused. A real driver knows less, and would stop earlier.
- **Which pairings are best?** The spec wants both drivers home on time, but doesn't say what a late load is worth. The depot can set penalties, and the default ones put the drivers first.
- **May a break be split,** as Japan's rules allow? Here it has to be taken in one piece, which errs toward more stopping.

## Rules that must always hold
1. Every trailer is with exactly one driver, or in one yard, at every minute.
2. A driver who reaches a limit stops, even if the load becomes late.
3. Competing plans face identical traffic.
4. All times match the plain version exactly.
5. Every load is in the plan exactly once, and so is its driver.
6. A risk is never shown as 0% if it happened on any night.
