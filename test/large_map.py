#!/usr/bin/env python3
"""Runs each command on a large map of blocks, under tracts and under a shifted copy of itself."""
import filecmp
import functools
import os
import random

import harness
from harness import write_counts, write_zones

BLOCKS = int(os.environ.get("BLOCKS", 200))  # along each side
TRACT = int(os.environ.get("TRACT", 5))  # blocks along a tract's side
BLOCK_DEGREES = 0.001
rng = random.Random(1)
run = functools.partial(harness.run, timeout=60)


def corner(i, j):
    return [-122.5 + i * BLOCK_DEGREES, 37.5 + j * BLOCK_DEGREES]


def is_inland(i, j):
    return 0 < i < BLOCKS and 0 < j < BLOCKS


def write_squares(path, size, lattice):
    zones, names = [], []
    for i in range(0, BLOCKS, size):
        for j in range(0, BLOCKS, size):
            ring = [(i + k, j) for k in range(size)] + [(i + size, j + k) for k in range(size)]
            ring += [(2 * i + size - x, 2 * j + size - y) for x, y in ring] + [(i, j)]
            zones.append([[[lattice[at] for at in ring]]])
            names.append(f"{i}/{j}")
    write_zones(path, zones, names)


def jittered(at, point, chance):
    if not is_inland(*at) or rng.random() >= chance:
        return point
    return [n + rng.uniform(-0.15, 0.15) * BLOCK_DEGREES for n in point]


square = {(i, j): corner(i, j) for i in range(BLOCKS + 1) for j in range(BLOCKS + 1)}
blocks = {at: jittered(at, point, 1) for at, point in square.items()}
write_squares("blocks", 1, blocks)
write_squares("tracts", TRACT, {at: jittered(at, point, 0.05) for at, point in blocks.items()})

invented = run(f"invent tracts blocks --spacing {BLOCK_DEGREES / 4} --most 2")
rows = [row.split(",") for row in invented.stdout.splitlines()[1:]]
assert invented.returncode == 0 and len(rows) == (4 * BLOCKS + 1) ** 2
people = sum(int(count) for _, _, count in rows)
with open("counts", "w") as file:
    file.write(invented.stdout)

for options in ["-t 10", "-t 5 --keep first", "-t 2000"]:
    result = run(f"check tracts blocks counts {options}")
    assert result.returncode == 1, result.returncode
    assert f"{people:,} people at {len(rows):,} points" in result.stdout
    assert result.stdout.endswith("With these merges, every check passes.\n")
    print(*(line for line in result.stdout.splitlines() if line.endswith("):")))

# The board pairs up all of the blocks, and the suggestions merge them further.
with open("pairs", "w") as file:
    file.write("set,zone,merged\n")
    for i in range(BLOCKS):
        file.writelines(f"second,{i}/{j},{i}/{j // 2} pair\n" for j in range(BLOCKS))

for at, (threshold, merges) in enumerate([(10, ""), (2000, "--merges pairs")]):
    release = f"release tracts blocks counts -t {threshold}"
    out, again = f"out{at}", f"again{at}"
    assert run(f"{release} {merges} --out {out}").returncode == 0
    released = f"{out}/first.geojson {out}/second.geojson"
    result = run(f"check {released} counts -t {threshold}")
    assert result.returncode == 0 and f"{people:,} people" in result.stdout
    assert run(f"{release} --merges {out}/merges.csv --out {again}").returncode == 0
    assert len(filecmp.cmpfiles(out, again, os.listdir(out), shallow=False)[0]) == 5

# Rounding to 12 places moves nobody, and rounding to 4 moves many.
release = "release tracts blocks counts -t 10 --out rounded --decimals"
result = run(f"{release} 4")
assert result.returncode == 2 and result.stdout == "" and not os.path.exists("rounded")
assert run(f"{release} 12").returncode == 0
same, different, _ = filecmp.cmpfiles("out0", "rounded", os.listdir("out0"), shallow=False)
assert len(same) == 3 and sorted(different) == ["first.geojson", "second.geojson"]
assert run("check rounded/first.geojson rounded/second.geojson counts -t 10").returncode == 0

# No zone fits in any other here, so merging for a high threshold or a few people goes a long way.
shift = 0.3 * BLOCK_DEGREES
shifted = {at: [n + shift * is_inland(*at) for n in point] for at, point in square.items()}
write_squares("shifted", 1, shifted)
write_counts("sparse", rng.sample(rows, 200))

for options, expected in [("counts -t 50000", 1), ("sparse -t 10", 1), ("sparse -t 1000", 3)]:
    assert run(f"check blocks shifted {options}").returncode == expected
