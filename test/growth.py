#!/usr/bin/env python3
"""Fails unless work and memory grow in step with the market, for each shape in large.stet.

A market can grow by having more entries, or longer names. Both are measured by the counts of
`stet eval --cost`, which don't depend on how fast or busy the machine is. They include making the
market.
"""
import json
import subprocess
import sys

# Sizes are in ranking entries. Both are powers of two, so that lists and maps are equally full.
SMALL, LARGE = 1024, 65536

# How much more each entry may cost in the large market. Its longer names cost a little more, while
# a cost that grew with the square of the size would be 64 times as much.
MAX_GROWTH = 1.3

# This catches a cost that's in step but wasteful. The costliest shapes take about 2,000 and 1,200.
MAX_PER_ENTRY = {"work": 3000, "peak_bytes": 2000}

# One name at a time is made this many bytes longer. Every shape has these names at the small size.
PADDING = 100_000
NAMES = ["person 0", "person 1", "person 31", "office 0", "office 1", "office 31"]

# What each byte that this adds to the market may cost. It allows a few copies of a name, but not
# one for each person or ranking entry.
MAX_PER_BYTE = {"work": 12, "peak_bytes": 12}


def evaluate(line):
    command = ["stet", "eval", "test/large.stet", "--cost", "--json", line]
    report = json.loads(subprocess.run(command, stdout=subprocess.PIPE).stdout)
    cases = report["lines"][0]["cases"]
    for case in cases:
        if case["ending"] != "finished":
            sys.exit(f"{line} didn't finish: {case}")
    return cases


def cost_per_entry(shape, size):
    [case] = evaluate(f"ends_rightly(:{shape}, {size})")
    if case["results"] != ["true"]:
        sys.exit(f"{shape} has the wrong outcome at size {size}: {case}")
    return {measure: case[measure] / size for measure in MAX_PER_ENTRY}


def cost_per_byte(shape, name):
    line = f'reassign_with_long_name(:{shape}, {SMALL}, "{name}", each(0, {PADDING}))'
    short, long = evaluate(line)
    added = int(long["results"][0])
    return {measure: (long[measure] - short[measure]) / added for measure in MAX_PER_BYTE}


too_costly = []
for shape in evaluate("Shape.all")[0]["results"][0].strip("[]").split(", "):
    small, large = cost_per_entry(shape, SMALL), cost_per_entry(shape, LARGE)
    for measure, ceiling in MAX_PER_ENTRY.items():
        print(f"{shape}: {measure} per entry goes from {small[measure]:.0f} to {large[measure]:.0f}")
        if not 0 < large[measure] <= min(small[measure] * MAX_GROWTH, ceiling):
            too_costly.append(f"{shape} ({measure})")

    for name in NAMES:
        for measure, cost in cost_per_byte(shape, name).items():
            print(f"{shape}: {measure} per byte of {name} is {cost:.1f}")
            if not 0 < cost <= MAX_PER_BYTE[measure]:
                too_costly.append(f"{shape} with a long {name} ({measure})")

# 999 people lose an item to someone whose name takes 10 KB.
[case] = evaluate('reassign_with_long_name(:one_wanted_item, 1000, "person 0", 10000)')
if case["peak_bytes"] > 1000 * MAX_PER_ENTRY["peak_bytes"]:
    too_costly.append(f"a long name ({case['peak_bytes']} bytes)")

two, billion = evaluate("free_after_two(each(2, 1_000_000_000))")
for measure in MAX_PER_ENTRY:
    print(f"{measure} is {two[measure]} with two places, and {billion[measure]} with a billion")
    if not 0 < billion[measure] <= two[measure]:
        too_costly.append(f"a billion places ({measure})")

if too_costly:
    sys.exit("Too costly: " + ", ".join(too_costly))
