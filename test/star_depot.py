"""Prints a depot whose trips are as long as they can be, for the given number of roads in a route.

Three arms of half that many roads meet at a hub. Both loads go from the end of one arm to the end
of another, and the yards are at the end of the third. Every road takes a whole shift and a rest.
"""
import json
import sys

arm_roads = int(sys.argv[1]) // 2
longest = 6000


def place(arm, distance):
    return f"{arm}{distance}" if distance > 0 else "hub"


def load(name):
    return {
        "load": name,
        "driver": f"{name}-driver",
        "from": place("A", arm_roads),
        "to": place("B", arm_roads),
        "leaves": "99:00",
        "due": "99:59",
        "home_by": "99:59",
    }


json.dump({
    "limits": dict.fromkeys(
        ["driving_before_break", "break", "driving_per_shift", "shift", "rest"], longest
    ),
    "roads": [
        {"from": place(arm, i), "to": place(arm, i + 1), "minutes": longest}
        for arm in "ABC"
        for i in range(arm_roads)
    ],
    # That's enough relays for `plan` to search among them.
    "yards": [{"place": place("C", arm_roads - i), "swap": longest} for i in range(31)],
    "outbound": [load("out")],
    "inbound": [load("in")],
    "penalties": dict.fromkeys(["stranded", "home_late", "load_late"], 1_000_000),
}, sys.stdout)
