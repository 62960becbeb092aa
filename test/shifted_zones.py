#!/usr/bin/env python3
"""Runs grids of squares against copies that are slightly out of line, with people in the slivers.

Runs are compared by the processor time that they use, so a slow or busy machine doesn't matter.
"""
import hashlib
import json
import os
import random
import resource
import subprocess


def write_map(side, east=1, north=1, share=0.7, seed=1):
    """The second set is moved 1, 0 or -1 each way, and a share of the slivers have people."""
    rng = random.Random(seed)
    cells = [(x, y) for x in range(0, 10 * side, 10) for y in range(0, 10 * side, 10)]
    for path, shift in [("first", 0), ("second", 1)]:
        corners = [(x + shift * east, y + shift * north) for x, y in cells]
        rings = [[[x, y], [x + 10, y], [x + 10, y + 10], [x, y + 10]] for x, y in corners]
        zones = [{"geometry": {"type": "Polygon", "coordinates": [ring]}} for ring in rings]
        with open(path, "w") as file:
            file.write(json.dumps({"type": "FeatureCollection", "features": zones}))

    with open("counts", "w") as file:
        file.write("x,y,count\n")
        for x, y in cells:
            file.write(f"{x + 5},{y + 5},2000\n")
            if x and east and rng.random() < share:
                file.write(f"{x + east / 2},{y + 5},{rng.randint(1, 3)}\n")
            if y and north and rng.random() < share:
                file.write(f"{x + 5},{y + north / 2},{rng.randint(1, 3)}\n")


def run(options):
    before = resource.getrusage(resource.RUSAGE_CHILDREN).ru_utime
    command = [os.environ["PROGRAM"], "check", "first", "second", "counts", *options.split()]
    result = subprocess.run(command, capture_output=True, timeout=300)
    seconds = resource.getrusage(resource.RUSAGE_CHILDREN).ru_utime - before
    print(f"{options}: {seconds:.1f} s, {len(result.stdout) / 1e6:.0f} MB", flush=True)
    return result, seconds


# Nothing is flagged at a threshold of 1.
write_map(200)
result, plain_seconds = run("-t 1")
assert result.returncode == 0

for side, threshold, digest in [
    (100, 100, "1cbc68b02058af6d"),
    (200, 10, "4dae9fce458f7f72"),
    (200, 50, "03b84490bb813f16"),
]:
    write_map(side)
    result, seconds = run(f"-t {threshold}")
    assert result.returncode == 1 and hashlib.sha256(result.stdout).hexdigest()[:16] == digest
    assert seconds <= 25 * plain_seconds, f"{seconds / plain_seconds:.0f} times as long"

# However the sets are out of line, a check takes long only if its report is long.
rng = random.Random(1)
for seed in range(int(os.environ.get("MAPS", 10))):
    east, north = rng.choice([-1, 1]), rng.choice([-1, -1, 0, 1, 1])
    share = rng.choice([0.3, 0.5, 0.7, 0.9, 1])
    print(f"moved by ({east}, {north}), with people in {share:.0%} of the slivers")
    write_map(80, east, north, share, seed)
    keep = rng.choice(["", "--keep first", "--keep second"])
    result, seconds = run(f"-t {rng.choice([20, 50, 100, 1000])} {keep}")
    assert result.returncode == 1
    allowed = plain_seconds * (3 + len(result.stdout) / 4e6)
    assert seconds <= allowed, f"{seconds / allowed:.1f} times as long as is allowed"
