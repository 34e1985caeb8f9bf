#!/usr/bin/env python3
"""Fails unless work and memory grow in step with the market, for each shape in large.stet.

It uses the counts of `stet eval --cost`, which don't depend on how fast or busy the machine is.
They include making the market.
"""
import json
import subprocess
import sys

# Sizes are in ranking entries. Both are powers of two, so that lists and maps are equally full.
SMALL, LARGE = 1024, 65536

# How much more each entry may cost in the large market. Its longer names cost a little more, while
# a cost that grew with the square of the size would be 64 times as much.
MAX_GROWTH = 1.3

# This catches a cost that's in step but wasteful. The costliest shapes take about 1,900 and 1,300.
MAX_PER_ENTRY = {"work": 3000, "peak_bytes": 2000}


def evaluate(line):
    command = ["stet", "eval", "test/large.stet", "--cost", "--json", line]
    report = json.loads(subprocess.run(command, stdout=subprocess.PIPE).stdout)
    [case] = report["lines"][0]["cases"]
    if case["ending"] != "finished":
        sys.exit(f"{line} didn't finish: {case}")
    return case


def cost_per_entry(shape, size):
    case = evaluate(f"ends_rightly(:{shape}, {size})")
    if case["results"] != ["true"]:
        sys.exit(f"{shape} has the wrong outcome at size {size}: {case}")
    return {measure: case[measure] / size for measure in MAX_PER_ENTRY}


too_costly = []
for shape in evaluate("Shape.all")["results"][0].strip("[]").split(", "):
    small, large = cost_per_entry(shape, SMALL), cost_per_entry(shape, LARGE)
    for measure, ceiling in MAX_PER_ENTRY.items():
        print(f"{shape}: {measure} per entry goes from {small[measure]:.0f} to {large[measure]:.0f}")
        if not 0 < large[measure] <= min(small[measure] * MAX_GROWTH, ceiling):
            too_costly.append(f"{shape} ({measure})")

# 999 people lose an item to someone whose name takes 10 KB.
peak = evaluate('reassign_with_long_name(:one_wanted_item, 1000, "person 0", 10000)')["peak_bytes"]
if peak > 1000 * MAX_PER_ENTRY["peak_bytes"]:
    too_costly.append(f"a long name ({peak} bytes)")

if too_costly:
    sys.exit("Too costly: " + ", ".join(too_costly))
