"""Prints a depot like the one that the speed is tuned on. Takes the loads each way, and a seed.

A trunk of 30 roads runs from Tokyo to Osaka, with 10 yards near its middle. Near either end are 15
places, each on a side road of its own. The 40 jams range from rare closures to common short delays.
"""
import json
import random
import sys

loads_each_way = int(sys.argv[1])
rng = random.Random(int(sys.argv[2]) if len(sys.argv) > 2 else 1)

trunk = ["Tokyo"] + [f"T{i}" for i in range(1, 30)] + ["Osaka"]
east = [f"East{i}" for i in range(15)]
west = [f"West{i}" for i in range(15)]

# The percent of nights, how long it lasts and its delay.
jam_kinds = [
    ((0.3, 2), [180, 420], [120, 420]),
    ((2, 8), [60, 200], [30, 100]),
    ((8, 25), [60, 180], [10, 30]),
    ((25, 50), [60, 300], [3, 12]),
]


def clock(minute):
    return "%02d:%02d" % divmod(minute, 60)


def road(one, other, least, most):
    minutes = rng.randint(least, most)
    return {"from": one, "to": other, "minutes": minutes, "spread": minutes // 5}


def jam(number):
    percents, lasts, delay = jam_kinds[number % len(jam_kinds)]
    roads = rng.randint(1, 3)
    first = rng.randrange(len(trunk) - roads)
    start = rng.randrange(18 * 60, 25 * 60)
    return {
        "name": f"jam{number}",
        "along": trunk[first:first + roads + 1][::rng.choice([1, -1])],
        "both_ways": rng.random() < 0.5,
        "percent": round(rng.uniform(*percents), 1),
        "starts": [clock(start), clock(start + rng.randint(60, 240))],
        "lasts": lasts,
        "delay": delay,
    }


def load(name, homes, ends):
    leaves = rng.randint(19 * 60, 23 * 60)
    return {
        "load": name,
        "driver": f"{name}-driver",
        "from": rng.choice(homes),
        "to": rng.choice(ends),
        "leaves": clock(leaves),
        "due": clock(leaves + rng.randint(540, 630)),
        "home_by": clock(leaves + rng.randint(600, 690)),
    }


json.dump({
    "limits": {
        "driving_before_break": 240, "break": 30, "driving_per_shift": 540, "shift": 780, "rest": 540,
    },
    "roads": [road(trunk[i], trunk[i + 1], 9, 15) for i in range(30)]
    + [road(place, rng.choice(trunk[:3]), 10, 40) for place in east]
    + [road(place, rng.choice(trunk[-3:]), 10, 40) for place in west],
    "yards": [{"place": place, "swap": rng.randint(10, 25)} for place in trunk[10:20]],
    "jams": [jam(i) for i in range(40)],
    "outbound": [load(f"out{i}", east, west) for i in range(loads_each_way)],
    "inbound": [load(f"in{i}", west, east) for i in range(loads_each_way)],
}, sys.stdout)
