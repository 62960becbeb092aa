"""What the timing scripts share: writing the input files, and running the built program.

Runs are compared by the processor time that they use, so a slow or busy machine doesn't matter.
"""
import json
import os
import resource
import subprocess


def box(west, south, east, north):
    return [[west, south], [east, south], [east, north], [west, north]]


def write_zones(path, zones, names=None):
    """Each zone is a list of polygons, and each polygon is a shell and then its holes."""
    features = []
    for at, polygons in enumerate(zones):
        if len(polygons) == 1:
            geometry = {"type": "Polygon", "coordinates": polygons[0]}
        else:
            geometry = {"type": "MultiPolygon", "coordinates": polygons}
        features.append({"id": names[at], "geometry": geometry} if names else {"geometry": geometry})
    with open(path, "w") as file:
        file.write(json.dumps({"type": "FeatureCollection", "features": features}))


def write_boxes(path, boxes):
    write_zones(path, [[[box(*sides)]] for sides in boxes])


def write_counts(path, rows):
    with open(path, "w") as file:
        file.write("x,y,count\n")
        file.writelines(f"{x},{y},{people}\n" for x, y, people in rows)


def run(arguments, timeout=120):
    """Gives the finished process, with its processor time as `seconds`."""
    before = resource.getrusage(resource.RUSAGE_CHILDREN).ru_utime
    command = [os.environ["PROGRAM"], *arguments.split()]
    result = subprocess.run(command, stdout=subprocess.PIPE, timeout=timeout)
    result.seconds = resource.getrusage(resource.RUSAGE_CHILDREN).ru_utime - before
    result.stdout = result.stdout.decode()
    print(f"{arguments}: {result.seconds:.1f} s, {len(result.stdout) / 1e6:.0f} MB", flush=True)
    return result


def assert_within(allowed_seconds, result):
    ratio = result.seconds / allowed_seconds
    assert ratio <= 1, f"{ratio:.1f} times as long as is allowed"
