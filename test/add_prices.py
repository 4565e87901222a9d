"""Gives every tenth load of the depot on standard input that price of its own for being late."""
import json
import sys

depot = json.load(sys.stdin)
for load in (depot["outbound"] + depot["inbound"])[::10]:
    load["load_late"] = int(sys.argv[1])
json.dump(depot, sys.stdout)
