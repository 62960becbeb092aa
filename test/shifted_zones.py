#!/usr/bin/env python3
"""Runs grids of squares against copies that are slightly out of line, with people in the slivers."""
import hashlib
import os
import random

from harness import assert_within, run, write_boxes, write_counts


def write_map(side, east=1, north=1, share=0.7, seed=1):
    """The second set is moved 1, 0 or -1 each way, and a share of the slivers have people."""
    rng = random.Random(seed)
    cells = [(x, y) for x in range(0, 10 * side, 10) for y in range(0, 10 * side, 10)]
    for path, shift in [("first", 0), ("second", 1)]:
        corners = [(x + shift * east, y + shift * north) for x, y in cells]
        write_boxes(path, [(x, y, x + 10, y + 10) for x, y in corners])

    rows = []
    for x, y in cells:
        rows.append((x + 5, y + 5, 2000))
        if x and east and rng.random() < share:
            rows.append((x + east / 2, y + 5, rng.randint(1, 3)))
        if y and north and rng.random() < share:
            rows.append((x + 5, y + north / 2, rng.randint(1, 3)))
    write_counts("counts", rows)


def check(options):
    return run(f"check first second counts {options}", timeout=300)


# Nothing is flagged at a threshold of 1.
write_map(200)
plain = check("-t 1")
assert plain.returncode == 0

for side, threshold, digest in [
    (100, 100, "1cbc68b02058af6d"),
    (200, 10, "4dae9fce458f7f72"),
    (200, 50, "03b84490bb813f16"),
]:
    write_map(side)
    result = check(f"-t {threshold}")
    assert result.returncode == 1
    assert hashlib.sha256(result.stdout.encode()).hexdigest()[:16] == digest
    assert_within(25 * plain.seconds, result)

# However the sets are out of line, a check takes long only if its report is long.
rng = random.Random(1)
for seed in range(int(os.environ.get("MAPS", 10))):
    east, north = rng.choice([-1, 1]), rng.choice([-1, -1, 0, 1, 1])
    share = rng.choice([0.3, 0.5, 0.7, 0.9, 1])
    print(f"moved by ({east}, {north}), with people in {share:.0%} of the slivers")
    write_map(80, east, north, share, seed)
    keep = rng.choice(["", "--keep first", "--keep second"])
    result = check(f"-t {rng.choice([20, 50, 100, 1000])} {keep}")
    assert result.returncode == 1
    assert_within(plain.seconds * (3 + len(result.stdout) / 4e6), result)
