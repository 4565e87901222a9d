#!/bin/sh
# Runs the built program at full size. An optimized build uses the real vector instructions here.
# Run it by `stet test --thorough --scripts`, since a development build misses its time limits.
set -eu
here=$(dirname "$0")

# Checks that a command prints the same with --plain, and leaves what it printed in the file lanes.
expect_same_as_plain() {
  "$PROGRAM" "$@" --plain > plain
  "$PROGRAM" "$@" > lanes
  diff plain lanes
}

# The two versions print the same plan for 1,000 relays on 5,000 nights, though only the plain one
# plays them all.
python3 "$here/large_depot.py" 10 > medium.json
expect_same_as_plain plan medium.json --nights 5000

# They also agree on every yard of a pair, good or bad, and so does a run on one core.
(
  export STET_CORES=1
  expect_same_as_plain compare medium.json out3 in7
)

# With short shifts and long rests, everyone is stranded, and some trips outlast the 16-bit lanes.
sed 's/"shift": 780, "rest": 540/"shift": 150, "rest": 6000/' medium.json > medium_harsh.json
expect_same_as_plain compare medium_harsh.json out3 in7 --nights 1000
grep -qE ' [4-9][0-9]{2}:[0-9]{2} ' lanes
expect_same_as_plain plan medium_harsh.json --nights 300

# With windows, the search still gives the plain version's plan, and its total at the usual times.
python3 "$here/add_windows.py" 30 < medium.json > medium_windows.json
expect_same_as_plain plan medium_windows.json --nights 300

# It also does on a long haul, where most drivers rest away from home.
python3 "$here/lengthen.py" < medium_windows.json > medium_long_haul.json
expect_same_as_plain plan medium_long_haul.json --nights 300

# The longest routes that a depot may have are planned, and longer ones are refused.
python3 "$here/star_depot.py" 50000 > longest_routes.json
expect_same_as_plain plan longest_routes.json --nights 1
python3 "$here/star_depot.py" 60000 > too_long_routes.json
code=0
"$PROGRAM" plan too_long_routes.json --nights 1 2> err || code=$?
test "$code $(cat err)" = \
  "1 relay: the route from C30000 to A30000 has more than 50,000 roads: join some of them"

# 200 loads make 100,000 relays. Each driver is in the plan once.
python3 "$here/large_depot.py" 100 > large.json
"$PROGRAM" plan large.json --nights 2000 > large.plan
grep -q 'from 100,200 trips tried on 2,000 nights' large.plan
grep -oE '(out|in)[0-9]+-driver' large.plan > drivers
test "$(wc -l < drivers)" -eq 200
test "$(sort -u drivers | wc -l)" -eq 200

# The depot that the speed is tuned on. Each checksum below is of the plan that came from playing
# every trip on every night, which can take minutes. So it also pins how ties are broken.
python3 "$here/trunk_depot.py" 150 > trunk.json
"$PROGRAM" plan trunk.json > trunk.plan
grep -q 'from 225,300 trips tried on 10,000 nights' trunk.plan
test "$(cksum < trunk.plan)" = "3491445335 30337"

# The number of cores changes how the nights are shared out, and nothing else.
STET_CORES=3 "$PROGRAM" plan trunk.json > trunk_three_cores.plan
diff trunk.plan trunk_three_cores.plan

# Five choices for each of its 300 loads.
python3 "$here/add_windows.py" 30 < trunk.json > trunk_windows.json
timeout 60 "$PROGRAM" plan trunk_windows.json > trunk_windows.plan
grep -q 'from 5,626,500 trips tried on 10,000 nights' trunk_windows.plan
test "$(cksum < trunk_windows.plan)" = "3249983262 34309"

# A tenth of its loads have the highest price for being late.
python3 "$here/add_prices.py" 1000000 < trunk.json > trunk_prices.json
"$PROGRAM" plan trunk_prices.json > trunk_prices.plan
test "$(cksum < trunk_prices.plan)" = "2253619487 30337"

# A long haul with 150 loads each way, which is the last depot in the README's table of speeds.
python3 "$here/large_depot.py" 150 | python3 "$here/add_windows.py" 30 \
  | python3 "$here/lengthen.py" > long_haul.json
timeout 100 "$PROGRAM" plan long_haul.json > long_haul.plan
test "$(tail -n 1 long_haul.plan)" = "3134052 points in all, against 3236273 at the usual times"
