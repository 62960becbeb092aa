#!/usr/bin/env python3
"""A map whose zones differ greatly in size, or lie far apart, should take as long as an even one."""
import itertools
import json
import random

from harness import assert_within, box, run, write_boxes, write_counts, write_zones

BLOCKS = 240  # along each side, and each is 10 wide
SLACK = 5  # how many times as long as the even map a run may take


def run_within(even_seconds, arguments):
    result = run(arguments)
    assert_within(SLACK * even_seconds, result)
    return result


size = 10 * BLOCKS
blocks = [(x, y) for x in range(0, size, 10) for y in range(0, size, 10)]
write_boxes("blocks", [(x, y, x + 10, y + 10) for x, y in blocks])

# Each town is four blocks, give or take a sliver. One zone has all of the land between them.
towns = [(x, y) for x in range(10, size, 40) for y in range(10, size, 40)]
for path, width in [("wide", 21), ("narrow", 19)]:
    outlines = [box(x, y, x + width, y + 20) for x, y in towns]
    write_zones(path, [[[box(0, 0, size, size), *outlines]], *([[town]] for town in outlines)])

rng = random.Random(1)
slivers = [(x + across, y + 3, 2) for x, y in towns for across in [19.5, 20.5]]
write_counts("full", [(x + 5, y + 5, 20) for x, y in blocks] + slivers)
write_counts("patchy", [(x + 5, y + 5, rng.choice([0, 20])) for x, y in blocks] + slivers)
write_counts("bare", [(x + 15, y + 5, 20) for x, y in towns] + slivers)

even_check = run("check blocks blocks full -t 10").seconds
assert run_within(even_check, "check wide blocks full -t 2").returncode == 0
result = run_within(even_check, "check wide blocks full -t 10")
assert result.returncode == 1 and f"Flagged ({len(towns):,})" in result.stdout

# A zone that has only the people of a sliver can't pass if it's kept.
has_tiny_zones = {("wide", "patchy", "first")} | set(
    itertools.product(["wide", "narrow"], ["patchy", "bare"], ["second"])
)

# The large zone is on each side of a subtraction, and is merged or is kept.
for path, counts in itertools.product(["wide", "narrow"], ["full", "patchy", "bare"]):
    assert run_within(even_check, f"check blocks {path} {counts} -t 10").returncode == 1
    for kept in ["first", "second"]:
        result = run_within(even_check, f"check {path} blocks {counts} -t 10 --keep {kept}")
        assert result.returncode == (3 if (path, counts, kept) in has_tiny_zones else 1)

# The large zone's outline has a hole for each town. A release has more to do than a check.
assert run_within(2 * even_check, "release wide blocks full -t 2 --out out").returncode == 0
with open("out/first.geojson") as file:
    assert len(json.load(file)["features"][0]["geometry"]["coordinates"]) == 1 + len(towns)

# Rounding puts the teeth of this comb, one for each block, all on one line.
teeth = [5 + at / 10**6 for at in range(len(blocks))]
comb = [corner for x in teeth for corner in [[x, 5], [x, 9], [x + 1e-7, 9], [x + 1e-7, 5]]]
write_zones("comb", [[[[[0, 0], [0, 5], *comb, [10, 5], [10, 0]]]]])
write_counts("one", [(1, 1, 20)])
result = run_within(2 * even_check, "release comb blocks one -t 2 --decimals 0 --out combed")
assert result.returncode == 0

# Each has about as much land as the square, in a far larger box. Beside that box, only one set
# has gaps.
spread_out = {
    "isles": ([[box(0, 0, 1000, 500)], [box(12000, 12000, 13000, 12500)]], 2 * 1001 * 501),
    "coast": ([[[[0, 0], [80, 0], [12580, 12500], [12500, 12500]]]], 81 * 12501),
    "atoll": ([[box(0, 0, 12500, 12500), box(20, 20, 12480, 12480)]], 12501**2 - 12459**2),
}
write_boxes("square", [(0, 0, 1000, 1000)])
write_boxes("box", [(0, 0, 13000, 12500)])
even_invent = run("invent square square --spacing 1").seconds
for path, (parts, points) in spread_out.items():
    write_zones(path, [parts])
    for sets in [f"{path} {path}", f"{path} box", f"box {path}"]:
        # Each column has gaps to cross, which the square's don't, and that doubles the time.
        result = run_within(2 * even_invent, f"invent {sets} --spacing 1")
        assert result.stdout.count("\n") == 1 + points
