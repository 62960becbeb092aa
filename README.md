# sliver

Two harmless census tables can expose a few households when a zone of one nearly matches a group of
zones in the other. `sliver` works out exactly which zones fit inside which, subtracts their counts,
flags the small remainders, and suggests neighboring zones to merge until none is left.

## Running it

`stet build` writes the program to tmp/main.

    $ tmp/main check example/wards.geojson example/districts.geojson example/counts.csv -t 10
    3 zones in the first set and 5 in the second, 307 people at 40 points, threshold 10

    Flagged (2):
      3 people in [first: West] minus [second: Ash + Birch] (113 - 110)
      3 people in [second: Cedar] minus [first: Central] (120 - 117)

    Suggested merges (1):
      [second: Ash + Cedar], with 167 people

    With these merges, every check passes.

The report gives the very counts that are at risk, so it's as confidential as the input.

| Option | |
|-|-|
| `-t N`, `--threshold N` | Flag counts that are above 0 and below N. It's required. |
| `--keep first`, `--keep second` | Merge no zones of that set. Use it if the set's table is already published. With both, nothing is merged. |
| `--all` | List every subtraction, safe or not, to show which zones fit inside which. |
| `--name PROPERTY` | Name zones by this property. If it's given twice, the second is for the second set. |

It exits with 0 if every check passes, 1 if they pass only with the merges, 3 if something is still
flagged after them, and 2 if the input can't be used.

With no real counts to hand, `invent` makes some up, from 0 to `--most` at each grid point that's in
both sets. The same `--seed` gives the same counts.

    $ tmp/main invent example/wards.geojson example/districts.geojson --spacing 4 --most 2 > tmp/made-up.csv
    $ tmp/main check example/wards.geojson example/districts.geojson tmp/made-up.csv -t 20 --keep second

## The input

- **Each boundary set** is a GeoJSON FeatureCollection with a Polygon or MultiPolygon for each zone.
  Zones may have holes and gaps between them, but those of one set mustn't overlap.
- **The counts** are CSV with the columns `x`, `y` and `count`. A point that has people must be in
  both sets.
- **Coordinates** are exact decimals on a plane, in the same system in all three files. Nothing is
  rounded or snapped, so a zone that sticks out by a hair isn't inside. If borders that are meant to
  be the same were drawn apart, align them first.

## What's checked, in both directions

- Each zone, minus all the zones of the other set that fit inside it.
- The smallest group of zones that covers a zone of the other set, minus all that fit inside it.
- Each zone's own count.

A pass, with or without merges, doesn't rule out these ways to find a few people:

- Subtracting a zone that sticks out only where nobody lives, as into the sea or a park.
- Other sums of several zones minus several others.
- Using a third table.

The merges are chosen greedily, and needn't be the fewest.

## What's proved

The proofs start from the options and files as they've been read, and take the geometry's answers as given:
which zones overlap, which border lies between which zones, and which zone a point is in. They stop
at the results, before those are put into words.

- Bringing a coordinate to the common scale rounds nothing, and which side of a line a point is on
  is decided exactly.
- Each row of the counts reaches each table once, in the zone that was found for its point. A zone's
  count is the people who live in it, and each table adds up to the file's total.
- A subtraction takes away just the zones that wholly fit, each once. Its remainder is the people
  who really live in what's left.
- Each of the checks above is made, and is flagged if its count is above zero and below the
  threshold. No count outside that range is flagged.
- If every check passes, no subtraction of zones that wholly fit, with a single zone on either
  side, leaves a count in that range. That holds even if it takes away only some of them.
- After merges, the same people are counted, each in the zone that theirs has joined. Merged zones
  overlap, or stick out, just where their parts did. So the three points above hold for them too.
- The suggested merges are just those that were recounted and checked, each with its right count.
  Each is connected by borders between its own zones, and a kept set has none.
- If `check` gets to the end of its report, it exits with 0 just if every check passes, with 1 just
  if they pass only after the merges, and otherwise with 3. If it refuses the input, or writing the
  report fails, it exits with 2.
- The merging ends. It stops at the first round that merges nothing.

## What's checked as it runs

- Every border has a length, so a corner can't make two zones neighbors.
- Indexes and sums are in range. That the program never panics isn't proved.

## What's only tested

- The geometry: which zones overlap, which share a length of border, and which zone a point is in.
  It's compared with plain models on generated maps, and test/against_model.py compares the whole
  program with one that clips triangles in exact fractions.
- That the merging succeeds on connected maps of the same land, unless their total or a zone of the
  kept set is too small. It's tried on generated rows and grids of cells, and so is the rule that
  each merge on such a map adds two counts together.
- Reading the options and the files, handing each set's polygons to the geometry, and that good input
  is accepted and bad input refused.
- Wording the report, with its names, numbers and closing sentence, and `invent`.
- Size and speed: test/large_map.py runs 40,000 zones and 640,000 points. A check of 250,000 zones
  and 4 million points took about 7 seconds and 700 MB. test/uneven_maps.py times one zone around
  thousands of towns, and islands that are far apart.
