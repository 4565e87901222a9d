"""Prints a depot with 41 stops in a row, 10 yards, 40 jams and the given number of loads each way."""
import json
import random
import sys

loads_each_way = int(sys.argv[1])
rng = random.Random(1)


def clock(minute):
    return "%02d:%02d" % divmod(minute, 60)


def jam(number):
    first = rng.randrange(38)
    start = rng.randrange(18 * 60, 26 * 60)
    return {
        "name": f"jam{number}",
        "along": [f"P{first + i}" for i in range(rng.randint(2, 4))],
        "both_ways": rng.random() < 0.5,
        "percent": rng.choice([1, 2, 5, 10, 30]),
        "starts": [clock(start), clock(start + 180)],
        "lasts": [30, 240],
        "delay": [5, rng.choice([10, 20, 90])],
    }


def load(name, homes, ends):
    leaves = rng.randrange(19 * 60, 23 * 60)
    return {
        "load": name,
        "driver": f"{name}-driver",
        "from": f"P{rng.choice(homes)}",
        "to": f"P{rng.choice(ends)}",
        "leaves": clock(leaves),
        "due": clock(leaves + 620),
        "home_by": clock(leaves + 650),
    }


east, west = range(0, 6), range(35, 41)
json.dump({
    "limits": {
        "driving_before_break": 240, "break": 30, "driving_per_shift": 540, "shift": 780, "rest": 540,
    },
    "roads": [
        {"from": f"P{i}", "to": f"P{i + 1}", "minutes": rng.randint(8, 14), "spread": 2}
        for i in range(40)
    ],
    "yards": [{"place": f"P{i}", "swap": rng.randint(10, 25)} for i in range(15, 25)],
    "jams": [jam(i) for i in range(40)],
    "outbound": [load(f"out{i}", east, west) for i in range(loads_each_way)],
    "inbound": [load(f"in{i}", west, east) for i in range(loads_each_way)],
}, sys.stdout)
