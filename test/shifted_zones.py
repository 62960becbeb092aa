#!/usr/bin/env python3
"""Runs grids of squares against copies that are slightly out of line, with people in the slivers.

Runs are compared by the processor time that they use, so a slow or busy machine doesn't matter.
"""
import hashlib
import json
import os
import random
import resource
import subprocess


def write_map(side):
    rng = random.Random(1)
    cells = [(x, y) for x in range(0, 10 * side, 10) for y in range(0, 10 * side, 10)]
    for path, shift in [("first", 0), ("second", 1)]:
        corners = [(x + shift, y + shift) for x, y in cells]
        rings = [[[x, y], [x + 10, y], [x + 10, y + 10], [x, y + 10]] for x, y in corners]
        zones = [{"geometry": {"type": "Polygon", "coordinates": [ring]}} for ring in rings]
        with open(path, "w") as file:
            file.write(json.dumps({"type": "FeatureCollection", "features": zones}))

    with open("counts", "w") as file:
        file.write("x,y,count\n")
        for x, y in cells:
            file.write(f"{x + 5},{y + 5},2000\n")
            if x and rng.random() < 0.7:
                file.write(f"{x + 0.5},{y + 5},{rng.randint(1, 3)}\n")
            if y and rng.random() < 0.7:
                file.write(f"{x + 5},{y + 0.5},{rng.randint(1, 3)}\n")


def run(options):
    before = resource.getrusage(resource.RUSAGE_CHILDREN).ru_utime
    command = [os.environ["PROGRAM"], "check", "first", "second", "counts", *options.split()]
    result = subprocess.run(command, capture_output=True, timeout=300)
    seconds = resource.getrusage(resource.RUSAGE_CHILDREN).ru_utime - before
    print(f"{options}: {seconds:.1f} s, {len(result.stdout) / 1e6:.0f} MB", flush=True)
    return result, seconds


# Nothing is flagged at a threshold of 1.
write_map(200)
result, plain_seconds = run("-t 1")
assert result.returncode == 0

for side, threshold, digest in [
    (100, 100, "1cbc68b02058af6d"),
    (200, 10, "4dae9fce458f7f72"),
    (200, 50, "03b84490bb813f16"),
]:
    write_map(side)
    result, seconds = run(f"-t {threshold}")
    assert result.returncode == 1 and hashlib.sha256(result.stdout).hexdigest()[:16] == digest
    assert seconds <= 25 * plain_seconds, f"{seconds / plain_seconds:.0f} times as long"
