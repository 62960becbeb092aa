#!/usr/bin/env python3
"""Compares the built program with a model that clips triangles, in exact fractions.

The two sets are drawn on one crooked lattice. Some of the second set's corners are moved, by a lot
or by less than a float can tell, and some of its cells are cut along the other diagonal.
"""
import collections
import csv
import functools
import itertools
import json
import math
import os
import random
import re
import shutil
import subprocess
from fractions import Fraction

CELLS = 5
PLACES = 20
SIDES = ["first", "second"]


def cross(a, b, c):
    return (b[0] - a[0]) * (c[1] - a[1]) - (b[1] - a[1]) * (c[0] - a[0])


def edges(ring):
    return list(zip(ring, ring[1:] + ring[:1]))


def area(ring):
    return sum(cross((0, 0), a, b) for a, b in edges(ring))


def clip(ring, triangle):
    for a, b in edges(triangle):
        kept = []
        for p, q in edges(ring):
            side_p, side_q = cross(a, b, p), cross(a, b, q)
            if side_p >= 0:
                kept.append(p)
            if side_p * side_q < 0:
                part = Fraction(side_p) / (side_p - side_q)
                kept.append((p[0] + part * (q[0] - p[0]), p[1] + part * (q[1] - p[1])))
        ring = kept
    return ring


def decimal(units):
    return f"{units}e-{PLACES}"


def draw_zones(rng, lattice, rises, seed_count):
    """Gives each zone's name and triangles. A few cells are lakes, which are in no zone."""
    seeds = [(rng.uniform(0, CELLS), rng.uniform(0, CELLS)) for _ in range(seed_count)]
    zones = {}
    for (i, j), is_rising in rises.items():
        if rng.random() < 0.04:
            continue
        a, b, c, d = lattice[i, j], lattice[i + 1, j], lattice[i + 1, j + 1], lattice[i, j + 1]
        for triangle in ([a, b, c], [a, c, d]) if is_rising else ([a, b, d], [b, c, d]):
            x, y = i + rng.random(), j + rng.random()
            nearest = min(seeds, key=lambda seed: (seed[0] - x) ** 2 + (seed[1] - y) ** 2)
            zones.setdefault(f"z{seeds.index(nearest)}", []).append(triangle)
    return zones


def outline(triangles):
    sides = {edge for triangle in triangles for edge in edges(triangle)}
    return {(a, b) for a, b in sides if (b, a) not in sides}


def write_zones(rng, path, zones):
    features = []
    for name, triangles in zones.items():
        left, rings = sorted(outline(triangles)), []
        while left:
            ring = list(left.pop())
            while ring[-1] != ring[0]:
                ring.append(left.pop([a for a, _ in left].index(ring[-1]))[1])
            rings.append(ring)
        rings.sort(key=area, reverse=True)
        shells = [[ring] for ring in rings if area(ring) > 0]
        shells[0] += [ring for ring in rings if area(ring) < 0]
        way = rng.choice([1, -1])
        parts = [[[list(map(decimal, p)) for p in ring[::way]] for ring in part] for part in shells]
        features.append({"id": name, "geometry": {"type": "MultiPolygon", "coordinates": parts}})
    text = json.dumps({"type": "FeatureCollection", "features": features})
    with open(path, "w") as file:
        file.write(re.sub(r'"(-?\d+e-\d+)"', r"\1", text))


def zone_at(zones, point):
    for name, triangles in zones.items():
        if any(all(cross(a, b, point) > 0 for a, b in edges(t)) for t in triangles):
            return name


@functools.cache
def shared_area(a, b):
    return area(clip(list(a), list(b)))


def covers_of(inner, outer):
    """The outer zones that each inner zone overlaps, unless it sticks out of them all."""
    covers = {}
    for name, triangles in inner.items():
        shared = {
            other: sum(shared_area(tuple(t), tuple(u)) for t in triangles for u in parts)
            for other, parts in outer.items()
        }
        if sum(shared.values()) == sum(map(area, triangles)):
            covers[name] = frozenset(other for other in shared if shared[other] > 0)
    return covers


def subtractions(sets, points):
    """Each zone's covering group, with all that fits inside it and the people who are left."""
    found = set()
    for side, outer, inner in zip(SIDES, sets, sets[::-1]):
        covers = covers_of(inner, outer)
        homes = [(zone_at(outer, point), zone_at(inner, point), n) for point, n in points]
        for group in covers.values():
            inside = frozenset(name for name in covers if covers[name] <= group)
            left = sum(n for a, b, n in homes if a in group and b not in inside)
            found.add((side, group, inside, left))
    return found


def risky(sets, points, checked, threshold):
    alone = set()
    for side, zones in zip(SIDES, sets):
        homes = [(zone_at(zones, point), n) for point, n in points]
        for name in zones:
            people = sum(n for home, n in homes if home == name)
            alone.add((side, frozenset([name]), frozenset(), people))
    return {found for found in checked | alone if 0 < found[3] < threshold}


def risky_groups(pieces, threshold):
    """Tries every group of zones that have people, less the zones whose people all live in it."""
    for at, side in enumerate(SIDES):
        people, homes = [collections.Counter(), collections.Counter()], {}
        for piece, n in pieces.items():
            people[0][piece[at]] += n
            people[1][piece[1 - at]] += n
            homes.setdefault(piece[1 - at], set()).add(piece[at])
        groups = [(frozenset(), 0)]
        for name, n in people[0].items():
            groups += [(group | {name}, total + n) for group, total in groups]
        for group, total in groups:
            inside = [name for name in homes if homes[name] <= group]
            left = total - sum(people[1][name] for name in inside)
            if 0 < left < threshold:
                yield side, group, frozenset(inside), left


def further(sets, points, listed, threshold):
    """The lines that follow those of the covers and the small zones, in their order."""
    pieces = collections.Counter()
    for point, n in points:
        if n:
            pieces[tuple(zone_at(zones, point) for zones in sets)] += n

    def holds(found, piece):
        at = SIDES.index(found[0])
        return piece[at] in found[1] and piece[1 - at] not in found[2]

    lines, every = [], list(risky_groups(pieces, threshold))
    for piece in itertools.product(*sets):
        if piece in pieces and not any(holds(found, piece) for found in [*listed, *lines]):
            holding = [found for found in every if holds(found, piece)]
            lines += sorted(holding, key=lambda f: (f[3], len(f[1]) + len(f[2]), f[0]))[:1]
    return lines


def section(report, title):
    match = re.search(rf"^{title}.*:\n((  .*\n)*)", report, re.MULTILINE)
    return match[1].splitlines() if match else []


def read_subtractions(report, title):
    found = []
    for line in section(report, title):
        sums = re.findall(r"\[(\w+): (.*?)\]", line) + [(None, "")]
        outer, inner = (frozenset(re.findall(r"z\d+", names)) for _, names in sums[:2])
        found.append((sums[0][0], outer, inner, int(line.split()[0])))
    return found


def check_list(report, title, sets, points, threshold, members):
    """Checks the lines under a title, where `members` has the parts of each merged zone."""
    first = risky(sets, points, subtractions(sets, points), threshold)
    more = further(sets, points, first, threshold)

    def unmerged(found):
        side, outer, inner, left = found
        other = SIDES[1 - SIDES.index(side)]
        outer = frozenset(part for name in outer for part in members[side, name])
        inner = frozenset(part for name in inner for part in members[other, name])
        return side, outer, inner, left

    def sticks_out(side, outer, inner, _):
        covers = covers_of(sets[1 - SIDES.index(side)], sets[SIDES.index(side)])
        return not all(name in covers and covers[name] <= outer for name in inner)

    shown = read_subtractions(report, title)
    assert set(shown[: len(first)]) == set(map(unmerged, first))
    assert shown[len(first) :] == list(map(unmerged, more))
    caveats = [line.endswith(", ignoring empty land") for line in section(report, title)]
    assert caveats == [False] * len(first) + [sticks_out(*found) for found in more]
    further_lines.extend(more)
    return shown


def people_in(zones, names, points):
    named = {name: zones[name] for name in names}
    return sum(n for point, n in points if zone_at(named, point))


def check_working(report, sets, points):
    """Each flagged subtraction shows the two counts that would be published."""
    for line in section(report, "Flagged"):
        shown = re.search(r"minus .* \((\d+) - (\d+)\)(?:, ignoring empty land)?$", line)
        assert shown or line.endswith(", with nothing subtracted"), line
        if shown:
            assert list(map(int, shown.groups())) == [
                people_in(sets[SIDES.index(side)], names.split(" + "), points)
                for side, names in re.findall(r"\[(\w+): (.*?)\]", line)
            ], line


def merge(zones, names):
    joined = zones[names[0]]
    waiting = [zones.pop(name) for name in names[1:]]
    while waiting:
        rim = outline(joined)
        beside = [part for part in waiting if any((b, a) in rim for a, b in outline(part))]
        assert beside, f"{names} don't share borders"
        joined += beside[0]
        waiting.remove(beside[0])


def run(command, paths, options):
    arguments = [os.environ["PROGRAM"], command, *paths, "counts", "--all", *options]
    result = subprocess.run(arguments, capture_output=True, text=True)
    assert result.stderr == "", result.stderr
    return result.returncode, re.sub(r"(?<=\d),(?=\d)", "", result.stdout)


def check(rng, sets, options):
    for side, zones in zip(SIDES, sets):
        write_zones(rng, side, zones)
    return run("check", SIDES, options)


def joined(zones, names):
    """Puts the zones that are given one name together, in the place of the earliest."""
    merged = {}
    for name, triangles in zones.items():
        merged.setdefault(names[name], []).extend(triangles)
    return merged


def board_names(rng, zones, merge_count):
    """Each zone's name after a few merges of neighbors."""
    names = {name: name for name in zones}
    owners = {edge: name for name in zones for edge in outline(zones[name])}
    pairs = [(owners[a, b], owners[b, a]) for a, b in sorted(owners) if (b, a) in owners]
    for at, (a, b) in enumerate(rng.sample(pairs, min(merge_count, len(pairs)))):
        merging = {names[a], names[b]}
        names = {name: f"m{at}" if now in merging else now for name, now in names.items()}
    return names


def merge_rows(names_by_set):
    return [
        [side, name, now]
        for side, names in zip(SIDES, names_by_set)
        for name, now in names.items()
        if now != name
    ]


def stretches(triangles):
    """The outline of each stretch of land."""
    found = []
    for triangle in triangles:
        facing = {(b, a) for a, b in edges(triangle)}
        beside = [part for part in found if facing & outline(part)]
        found = [part for part in found if part not in beside] + [sum(beside, [triangle])]
    return sorted(sorted(outline(part)) for part in found)


def check_land(geometry, triangles):
    polygons = geometry["coordinates"]
    if geometry["type"] == "Polygon":
        polygons = [polygons]
    assert geometry["type"] == ("Polygon" if len(polygons) == 1 else "MultiPolygon")

    outlines = []
    for polygon in polygons:
        rings = [[tuple(n * 10**PLACES for n in corner) for corner in ring] for ring in polygon]
        for at, ring in enumerate(rings):
            assert ring[0] == ring[-1] and len(set(ring)) == len(ring) - 1
            assert (area(ring) > 0) == (at == 0)
        outlines.append(sorted(edge for ring in rings for edge in edges(ring[:-1])))
    assert sorted(outlines) == stretches(triangles)


def take_release():
    files = {}
    for name in os.listdir("out"):
        with open(f"out/{name}") as file:
            files[name] = file.read()
    shutil.rmtree("out")
    return files


def rounded(zones, places):
    step = 10 ** (PLACES - places)

    def nearest(n):
        low = n - n % step
        return min(low, low + step, key=lambda near: (abs(near - n), -abs(near)))

    return {
        name: [[tuple(map(nearest, corner)) for corner in triangle] for triangle in triangles]
        for name, triangles in zones.items()
    }


def home_of(sets, point):
    """A point's two zones: the first land in both sets, turning around it from due east."""

    def touches(triangle):
        return all(cross(a, b, point) >= 0 for a, b in edges(triangle))

    around = [{name: list(filter(touches, zones[name])) for name in zones} for zones in sets]
    corners = {corner for zones in around for ts in zones.values() for t in ts for corner in t}
    ways = {(1, 0)} | {(x - point[0], y - point[1]) for x, y in corners - {point}}
    tiny = Fraction(1, 10 ** (5 * PLACES))
    for x, y in sorted(ways, key=lambda way: math.atan2(way[1], way[0]) % math.tau):
        near = (point[0] + tiny * (x - tiny * y), point[1] + tiny * (y + tiny * x))
        home = [zone_at(zones, near) for zones in around]
        if all(home):
            return home
    return [next((name for name in zones if zones[name]), None) for zones in around]


def try_rounding(places, final, points, options, files):
    """Releases the zones of `files` again with fewer places, which may move nobody."""
    drawn = [rounded(zones, places) for zones in final]
    moved = {
        (side, zone_at(exact, point), line)
        for line, (point, n) in enumerate(points, 2)
        if n
        for side, exact, now in zip(SIDES, final, home_of(drawn, point))
        if zone_at(exact, point) != now
    }
    roundings.add(bool(moved))
    arguments = [*SIDES, "counts", *options, "--decimals", str(places), "--out", "out"]
    command = [os.environ["PROGRAM"], "release", *arguments]
    result = subprocess.run(command, capture_output=True, text=True)
    if moved:
        assert result.returncode == 2 and result.stdout == "" and not os.path.exists("out")
        blamed = re.search(r"the (\w+) set, zone (.*) would lose .* line (\d+)", result.stderr)
        assert (blamed[1], blamed[2], int(blamed[3])) in moved
        return

    assert result.returncode == 0, result.stderr
    assert run("check", [f"out/{side}.geojson" for side in SIDES], options[:2])[0] == 0
    released = take_release()
    assert released.keys() == files.keys()
    assert all(released[name] == files[name] for name in files if name.endswith(".csv"))
    for side, zones in zip(SIDES, drawn):
        features, exact = (
            json.loads(texts[f"{side}.geojson"], parse_float=Fraction)["features"]
            for texts in [released, files]
        )
        assert [zone["properties"] for zone in features] == [zone["properties"] for zone in exact]
        for feature, triangles in zip(features, zones.values()):
            check_land(feature["geometry"], triangles)


def try_release(rng, sets, points, options):
    """Makes some merges as the board, and compares the release with the model's zones."""
    names_by_set = [
        board_names(rng, zones, 0 if side in options else rng.randrange(5))
        for side, zones in zip(SIDES, sets)
    ]
    rows = merge_rows(names_by_set)
    with open("ours", "w") as file:
        csv.writer(file).writerows([["set", "zone", "merged"], *rng.sample(rows, len(rows))])

    code, report = check(rng, list(map(joined, sets, names_by_set)), options)
    assert check(rng, sets, [*options, "--merges", "ours"]) == (code, report)
    released = run("release", SIDES, [*options, "--merges", "ours", "--out", "out"])
    if code == 3:
        assert released == (3, f"{report}\nNothing was released.\n") and not os.path.exists("out")
        return

    for side, listed in re.findall(r"(?m)^  \[(\w+): (.*)\], with", report):
        names = names_by_set[SIDES.index(side)]
        names.update({name: listed for name in names if names[name] in listed.split(" + ")})
    final = list(map(joined, sets, names_by_set))
    first = f"{len(final[0])} zone{'s' * (len(final[0]) > 1)}"
    ending = f"\nReleased {first} in the first set and {len(final[1])} in the second.\n"
    assert released == (0, report + ending)
    assert run("check", [f"out/{side}.geojson" for side in SIDES], options)[0] == 0

    files = take_release()
    assert len(files) == 5
    assert list(csv.reader(files["merges.csv"].splitlines()))[1:] == merge_rows(names_by_set)
    for side, zones in zip(SIDES, final):
        counts = [{"name": name, "count": people_in(zones, [name], points)} for name in zones]
        lines = [f"{zone['name']},{zone['count']}" for zone in counts]
        assert files[f"{side}.csv"].splitlines() == ["name,count", *lines]
        features = json.loads(files[f"{side}.geojson"], parse_float=Fraction)["features"]
        assert [feature["properties"] for feature in features] == counts
        for feature, triangles in zip(features, zones.values()):
            check_land(feature["geometry"], triangles)
            shapes.add(feature["geometry"]["type"])

    with open("ours", "w") as file:
        file.write(files["merges.csv"])
    code, report = run("release", SIDES, [*options, "--merges", "ours", "--out", "out"])
    assert code == 0 and "Flagged" not in report and take_release() == files

    for places in [rng.randrange(3), rng.randrange(3, 16)]:
        try_rounding(places, final, points, [*options, "--merges", "ours"], files)


def try_map(seed, counts):
    rng = random.Random(seed)
    unit = 10**PLACES
    lattice = {
        at: tuple((n - 2) * unit + rng.randrange(unit // 8) for n in at)
        for at in itertools.product(range(CELLS + 1), repeat=2)
    }
    moved = {
        at: tuple(n + rng.choice([0] * 20 + [-1, 1, unit // 8]) for n in corner)
        for at, corner in lattice.items()
    }
    rises = {at: rng.random() < 0.5 for at in itertools.product(range(CELLS), repeat=2)}
    flipped = {at: is_rising != (rng.random() < 0.2) for at, is_rising in rises.items()}
    sets = [draw_zones(rng, lattice, rises, 5), draw_zones(rng, moved, flipped, 16)]
    rng.shuffle(sets)

    grid = itertools.product(range(-2 * unit, 4 * unit, unit * 3 // 10), repeat=2)
    points = [(p, rng.choice(counts)) for p in grid if all(zone_at(z, p) for z in sets)]
    with open("counts", "w") as file:
        file.write("x,y,count\n")
        file.writelines(f"{decimal(x)},{decimal(y)},{n}\n" for (x, y), n in points)

    threshold = rng.choice([2, 5, 15, 30])
    options = ["-t", str(threshold), *rng.choice([[], [], ["--keep", "first"]])]
    try_release(random.Random(seed), sets, points, options)
    code, report = check(rng, sets, options)
    members = {(side, name): [name] for side, zones in zip(SIDES, sets) for name in zones}
    assert set(read_subtractions(report, "Subtractions")) == subtractions(sets, points)
    flagged = check_list(report, "Flagged", sets, points, threshold, members)
    check_working(report, sets, points)

    for line in section(report, "Suggested merges"):
        side, listed, count = re.fullmatch(r"  \[(\w+): (.*)\], with (\d+) \w+", line).groups()
        zones, names = sets[SIDES.index(side)], listed.split(" + ")
        assert side not in options, f"{line} is in the kept set"
        assert people_in(zones, names, points) == int(count), line
        merge(zones, names)
        members[side, names[0]] = names

    remaining = check_list(report, "Still flagged", sets, points, threshold, members)
    assert code == (3 if remaining else 1 if flagged else 0)
    verdicts = {0: ["Every check passes."], 1: ["With these merges, every check passes."], 3: []}
    assert [line for line in report.splitlines() if "passes" in line] == verdicts[code]
    assert check(rng, sets, options)[0] == (3 if remaining else 0)
    return code


codes, further_lines, shapes, roundings = set(), [], set(), set()
for seed in range(int(os.environ.get("MAPS", 30))):
    print("map", seed)
    codes.add(try_map(seed, [0, 1, 1, 2]))
    if seed % 2 == 0:
        codes.add(try_map(seed, [0] * 8 + [1, 1, 30, 30, 30]))  # much empty land, few small zones
assert codes == {0, 1, 3}, f"the maps should reach every outcome, but gave only {codes}"
assert further_lines, "some map should have a sliver that no cover shows"
assert shapes == {"Polygon", "MultiPolygon"}, f"the releases had only {shapes}"
assert roundings == {True, False}, "rounding should move people on some maps, and not on others"
