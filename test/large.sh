#!/bin/sh
# Runs the built program at full size. An optimized build uses the real vector instructions here.
set -eu
here=$(dirname "$0")

# The two versions print the same plan for 1,000 relays on 5,000 nights, though only the plain one
# plays them all.
python3 "$here/large_depot.py" 10 > medium.json
"$PROGRAM" plan medium.json --nights 5000 > lanes
"$PROGRAM" plan medium.json --nights 5000 --plain > plain
diff plain lanes

# They also agree on every yard of a pair, good or bad, and so does a run on one core.
"$PROGRAM" compare medium.json out3 in7 --plain > plain
STET_CORES=1 "$PROGRAM" compare medium.json out3 in7 > lanes
diff plain lanes

# With short shifts and long rests, everyone is stranded, and some trips outlast the 16-bit lanes.
sed 's/"shift": 780, "rest": 540/"shift": 150, "rest": 6000/' medium.json > harsh.json
"$PROGRAM" compare harsh.json out3 in7 --nights 1000 --plain > plain
"$PROGRAM" compare harsh.json out3 in7 --nights 1000 > lanes
diff plain lanes
grep -qE ' [4-9][0-9]{2}:[0-9]{2} ' lanes
"$PROGRAM" plan harsh.json --nights 300 --plain > plain
"$PROGRAM" plan harsh.json --nights 300 > lanes
diff plain lanes

# 200 loads make 100,000 relays. Each driver is in the plan once.
python3 "$here/large_depot.py" 100 > large.json
"$PROGRAM" plan large.json --nights 2000 > plan
grep -q 'from 100,200 trips tried on 2,000 nights' plan
grep -oE '(out|in)[0-9]+-driver' plan > drivers
test "$(wc -l < drivers)" -eq 200
test "$(sort -u drivers | wc -l)" -eq 200

# The load that the speed is tuned on. The checksum is of the plan that came from playing every trip
# on every night, so it also pins how ties between plans are broken.
python3 "$here/trunk_depot.py" 150 > trunk.json
"$PROGRAM" plan trunk.json > plan
grep -q 'from 225,300 trips tried on 10,000 nights' plan
test "$(cksum < plan)" = "3491445335 30337"

# The number of cores changes how the nights are shared out, and nothing else.
STET_CORES=3 "$PROGRAM" plan trunk.json > three_cores
diff plan three_cores

# The longest routes that a depot may have are planned, and longer ones are refused.
python3 "$here/star_depot.py" 50000 > star.json
"$PROGRAM" plan star.json --nights 1 --plain > plain
"$PROGRAM" plan star.json --nights 1 > lanes
diff plain lanes
python3 "$here/star_depot.py" 60000 > star.json
code=0
"$PROGRAM" plan star.json --nights 1 2> err || code=$?
test "$code $(cat err)" = \
  "1 relay: the route from C30000 to A30000 has more than 50,000 roads: join some of them"

# With windows, the search still gives the plain version's plan, and its total at the usual times.
python3 "$here/add_windows.py" 30 < medium.json > windows.json
"$PROGRAM" plan windows.json --nights 300 --plain > plain
"$PROGRAM" plan windows.json --nights 300 > lanes
diff plain lanes

# Five choices for each of 300 loads. This checksum too came from playing every trip on every night,
# which takes minutes.
python3 "$here/add_windows.py" 30 < trunk.json > windows.json
timeout 60 "$PROGRAM" plan windows.json > plan
grep -q 'from 5,626,500 trips tried on 10,000 nights' plan
test "$(cksum < plan)" = "3249983262 34309"

# A tenth of the loads have the highest price for being late. This checksum also came from playing
# every trip on every night.
python3 "$here/add_prices.py" 1000000 < trunk.json > prices.json
"$PROGRAM" plan prices.json > plan
test "$(cksum < plan)" = "2253619487 30337"

# On a long haul, most drivers rest away from home. The search still gives the plain version's plan.
python3 "$here/add_windows.py" 30 < medium.json | python3 "$here/lengthen.py" > long.json
"$PROGRAM" plan long.json --nights 300 --plain > plain
"$PROGRAM" plan long.json --nights 300 > lanes
diff plain lanes

# The same with 150 loads each way, which is the last depot in the README's table of speeds.
python3 "$here/large_depot.py" 150 | python3 "$here/add_windows.py" 30 \
  | python3 "$here/lengthen.py" > long.json
timeout 100 "$PROGRAM" plan long.json > plan
test "$(tail -n 1 plan)" = "3134052 points in all, against 3236273 at the usual times"
