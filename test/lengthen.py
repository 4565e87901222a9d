"""Doubles each road of the depot on standard input, and makes each deadline 16 hours later."""
import json
import sys

depot = json.load(sys.stdin)
for road in depot["roads"]:
    road["minutes"] *= 2
for load in depot["outbound"] + depot["inbound"]:
    for deadline in ("due", "home_by"):
        hour, minute = load[deadline].split(":")
        load[deadline] = f"{int(hour) + 16}:{minute}"
json.dump(depot, sys.stdout)
