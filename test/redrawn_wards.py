#!/usr/bin/env python3
"""Runs a large map whose wards are redrawn within districts, with slivers between the districts.

No ward fits inside another, so only whole districts can be subtracted.
"""
import itertools
import os
import random
import re

from harness import assert_within, run, write_boxes, write_counts

DISTRICTS = 24  # along each side
WARDS = int(os.environ.get("WARDS", 8))  # along a district's side, and each is 10 wide
SIZE = 10 * WARDS
SLACK = 15  # how many times as long as the map with no slivers a run may take
rng = random.Random(1)
districts = list(itertools.product(range(0, DISTRICTS * SIZE, SIZE), repeat=2))
wards = list(itertools.product(range(0, DISTRICTS * SIZE, 10), repeat=2))
quarters = list(itertools.product([2.5, 7.5], repeat=2))


def write_map(share, ways, threshold):
    """Moves a short stretch of a share of the districts' borders one of these ways, by 1."""
    east, north, rows = {}, {}, []
    for x, y in districts:
        if x > 0 and rng.random() < share:
            east[x, y + 5] = way = rng.choice(ways)
            rows.append((x + way / 2, y + 8, rng.randint(1, 4)))
        if y > 0 and rng.random() < share:
            north[x + 5, y] = way = rng.choice(ways)
            rows.append((x + 8, y + way / 2, rng.randint(1, 4)))
    slivers = len(rows)

    spans = list(itertools.pairwise([0, *range(5, SIZE, 10), SIZE]))
    boxes = []
    for (x, y), across, up in itertools.product(districts, spans, spans):
        w, e, s, n = x + across[0], x + across[1], y + up[0], y + up[1]
        across = [side + east.get((side, s), 0) for side in (w, e)]
        up = [side + north.get((w, side), 0) for side in (s, n)]
        boxes.append((across[0], up[0], across[1], up[1]))
    write_boxes("new", boxes)

    for (x, y), (dx, dy) in itertools.product(wards, quarters):
        rows.append((x + dx, y + dy, rng.randint(threshold, 3 * threshold)))
    write_counts("counts", rows)
    return slivers


write_boxes("old", [(x, y, x + 10, y + 10) for x, y in wards])
write_map(0, [], 10)
plain = run("check old new counts -t 10")
assert plain.returncode == 0

# Where the slivers all go one way, each remainder is a staircase of them, right across the map.
for share, ways, threshold in [(0.4, [1, -1], 10), (0.6, [1, -1], 1000), (1, [1], 1000)]:
    slivers = write_map(share, ways, threshold)
    for keep in ["", "--keep first"]:
        result = run(f"check old new counts -t {threshold} {keep}")
        assert_within(SLACK * plain.seconds, result)
        assert result.returncode == 1
        assert len(re.findall(r"(?m)^  \d", result.stdout)) > 200

        # Each merge is of wards beside a sliver, and none is wasted.
        merges = re.findall(r"(?m)^  \[.*", result.stdout)
        assert sum(merge.count(" + ") for merge in merges) <= slivers
