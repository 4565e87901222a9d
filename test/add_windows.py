"""Gives each load of the depot on standard input a window, of that many minutes either side."""
import json
import sys

minutes = int(sys.argv[1])
depot = json.load(sys.stdin)
for load in depot["outbound"] + depot["inbound"]:
    hour, minute = map(int, load["leaves"].split(":"))
    leaves = hour * 60 + minute
    load["window"] = ["%02d:%02d" % divmod(leaves + move, 60) for move in (-minutes, minutes)]
json.dump(depot, sys.stdout)
