# sliver

`sliver` is a command for a review board that plans to publish census counts for two sets of zones on the
same land, such as wards and school districts. Each table may be harmless by itself, and the two together
may still expose a few households.

Suppose that the ward West has 113 people, and the districts Ash and Birch, which lie inside it, have 110
between them. Anyone can subtract, and learn that 3 people live in the sliver of West that's left. What's
left after such a subtraction is called a **remainder**. The board chooses a **threshold**, and a remainder
is **risky** if its count is above 0 and below that threshold. A zone is **small** if its own count is.

`sliver check` finds the risky remainders and the small zones, and suggests neighboring zones to merge until
none is left. `sliver release` makes those merges, and writes the zones and their tables for the public.

## Checking two sets of zones

Run `stet build` in this folder, which writes the program to tmp/main. Then give it the two boundary files,
the counts and a threshold. The files in example/ hold the case above.

    $ tmp/main check example/wards.geojson example/districts.geojson example/counts.csv -t 10
    3 zones in the first set and 5 in the second, 307 people at 40 points, threshold 10

    Flagged (2):
      3 people in [first: West] minus [second: Ash + Birch] (113 - 110)
      3 people in [second: Cedar] minus [first: Central] (120 - 117)

    Suggested merges (1):
      [second: Ash + Cedar], with 167 people

    With these merges, every check passes.

The report finds the same 3 people from both sides, and one merge of two districts hides them. It gives
the very counts that are at risk, so it's as confidential as the input.

| Option | What it does |
|-|-|
| `-t N`, `--threshold N` | Flag counts that are above 0 and below N. It's required. |
| `--keep first`, `--keep second` | Merge no zones of that set. Use it if the set's table is already published. With both, nothing is merged. |
| `--merges FILE` | Make the board's own merges first. The report is as if the boundary files had held those zones. |
| `--all` | Show which zones fit inside which, by listing the subtraction for the smallest group around each zone, safe or not. |
| `--name PROPERTY` | Name zones by this property. If it's given twice, the second is for the second set. |

Only `--keep`, `--name` and `--all` may be repeated. In any command, another option is refused if it's
given twice, even with the same value.

`check` exits with 0 if every check passes, 1 if they pass only with the merges, 3 if something is still
flagged after them, and 2 if the input can't be used.

## Releasing the tables

`release` takes the same options and prints the same report. It makes the board's merges and then the
suggested ones, which are named by their parts, as in `Ash + Cedar`.

    $ tmp/main release example/wards.geojson example/districts.geojson example/counts.csv -t 10 --out tmp/public
    3 zones in the first set and 5 in the second, 307 people at 40 points, threshold 10

    Flagged (2):
      3 people in [first: West] minus [second: Ash + Birch] (113 - 110)
      3 people in [second: Cedar] minus [first: Central] (120 - 117)

    Suggested merges (1):
      [second: Ash + Cedar], with 167 people

    With these merges, every check passes.

    Released 3 zones in the first set and 4 in the second.

If every check then passes, it creates the folder and exits with 0. If something is still flagged, it
says `Nothing was released.` and exits with 3. It exits with 2 if the folder exists, a suggested name
is taken, the input can't be used or rounded as asked, or writing fails. A suggested name is taken only
if two released zones of one set would have it.

| File | What it holds |
|-|-|
| first.csv, second.csv | These give the `name` and `count` of every zone, in order. |
| first.geojson, second.geojson | These give the outline of each zone, with only those two properties, and the input's `crs`. |
| merges.csv | This lists each original zone that was merged. Given as `--merges`, it makes the same five files. |

Names go into all five files unchanged, even one that starts with `=`, which a spreadsheet may run. Names
that differ in any character are different names. Reports and messages show a tab, a line break, another
control character or a direction mark as `�`, so two names can look alike there.

The outlines have exactly the input's coordinates, unless `--decimals N` rounds them to N places, from
0 to 15. Each goes to the nearest, an exact half goes away from zero, and corners that become one point
are written once. The report, the CSV files and the `crs` don't change. Rounding moves borders, so it's
refused, with exit 2 and no report, if:

- A point that has people would count in another released zone, or in none. The counts would then no
  longer be those of the outlines, and `check` might not pass them. One such point is enough.
- `check` would refuse the rounded zones, as when two overlap.
- A zone, an islet or a lake would be left with no area, whatever its shape. A lake is any gap that zones
  surround.

The message names the zone at fault. More places will usually do.

The folder appears whole or not at all. Unfinished files are removed if the program is stopped by Ctrl-C,
SIGTERM or SIGHUP. Any other signal that ends it, such as `kill -9`, SIGQUIT (`Ctrl-\`) or SIGXCPU, can leave
them behind, and so can a crash or a disk that refuses the cleanup. They're then in a private folder
`.partial-tree-of-NAME` beside the release, which the next try removes.

## Trying it without real counts

`invent` makes up counts, from 0 to `--most` at each grid point that's in both sets. The same `--seed` gives
the same counts.

    $ tmp/main invent example/wards.geojson example/districts.geojson --spacing 4 --most 2 > tmp/made-up.csv
    $ tmp/main check example/wards.geojson example/districts.geojson tmp/made-up.csv -t 20 --keep second
    3 zones in the first set and 5 in the second, 279 people at 286 points, threshold 20

    Flagged (2):
      2 people in [first: West] minus [second: Ash + Birch] (119 - 117)
      2 people in [second: Cedar] minus [first: Central] (81 - 79)

    Suggested merges (1):
      [first: West + Central], with 198 people

    With these merges, every check passes.

## The input

- **Each boundary set** is a GeoJSON FeatureCollection with a Polygon or MultiPolygon for each zone.
  Zones may have holes and gaps between them, but those of one set mustn't overlap.
- **The counts** are CSV with the columns `x`, `y` and `count`. A point that has people must be in
  both sets.
- **The board's merges** are CSV with the columns `set` (`first` or `second`), `zone` and `merged`. Rows
  with the same `set` and `merged` make one zone of that name, in the place of its earliest part. It
  needs two parts or more, connected by lengths of border, in a set that isn't kept. They needn't have
  people. No zone may be listed twice, and no two zones of a set may be left with one name.
- **Coordinates** are exact decimals on a plane, in the same system in all three files. Nothing is
  rounded or snapped for the checks, so a zone that sticks out by a hair isn't inside. It's still
  subtracted if nobody lives in that part.

## What's checked, in both directions

Take any group of one set's zones, of any size, touching or not, and subtract the other set's zones
whose people all live in it. What's left is a remainder. It's risky if it's above 0 and below the
threshold. The flagged lines come in this order:

1. Each set's covers are listed, and then its small zones. A cover is the smallest group around a zone of
   the other set, and all the zones whose land fits inside it are subtracted.
2. Each piece that's in a risky remainder, but in no line so far, gets a further line. A piece is the land
   that two zones share, one of each set, and they're taken in file order. The line is the remainder with
   the fewest people that holds the piece, then with the fewest zones, and then with its group in the
   first set. It names no zone where nobody lives. It ends `, ignoring empty land` if a subtracted
   zone's land doesn't all fit in the group.

**A pass, with or without merges, rules out** a small zone, and a risky remainder of any group, even
for someone who knows just which land is empty.

**A pass doesn't rule out** these other ways to learn about people:

- Someone may use a third table, or know from another source how many live somewhere.
- Someone may estimate. If people live on both sides of a mismatch, subtracting gives the difference
  between two counts, or a bound on one, and that isn't flagged however small it is.
- Someone may learn that nobody lives somewhere, since a count of 0 isn't flagged.
- Someone may guess from a release's merges that a part, or a sliver beside it, has few people.
- Other counts may fail where the given ones passed, such as real ones after a check of invented ones.

Merges are suggested until nothing is flagged or no merge helps. Each suggestion has at least two
parts with people, which empty zones may link. A sliver that gaps cut off stays flagged. The merges are
chosen greedily, and needn't be the fewest.

## Limits

- **Two releases of the same counts can be subtracted from each other,** so publish only one. The example's
  release has West at 113, and with `--keep second` it has Ash at 47 and Birch at 63. Each passes, and
  together they give the 3 people away.
- **Two different `crs` members are accepted without a warning.** The coordinates are compared as if they
  were in one system.
- **With households as points, `--decimals 6` is often refused,** because some household would change zones.
  More places are then needed.
- **A report can be huge.** One sliver in a zone around thousands of towns can give a report of over a gigabyte.
- **So can merges.csv,** if a merge has thousands of parts, since each part's row repeats the whole name.

### Time and memory

A check of 250,000 zones and 4 million points took 7 to 9 seconds and 700 MB, and a release took 1 or 2 seconds
more. With `--decimals`, it took 10 to 15 seconds and 900 MB. A map of 230,000 wards with hundreds of slivers
between its districts took 6 seconds, or 9 where each line names tens of thousands of zones.

If both sets have towns in open country, the time grows with the square of the number of towns. A map of
40,000 towns took 32 seconds.

Sets that are slightly out of line are the slowest ordinary maps. With a few people in a sliver beside nearly
every zone, there's a line for most slivers, and at a high threshold each names thousands of zones. These times
are for a grid of squares against a copy that's moved by a tenth of a square each way, with 1 to 3 people in 70%
of the slivers.

| Zones in a set | `-t` | Time | Memory | Report |
|-|-|-|-|-|
| 10,000 | 100 | 4 s | 300 MB | 63 MB |
| 40,000 | 10 | 1 s | 140 MB | 2 MB |
| 40,000 | 50 | 6 s | 460 MB | 90 MB |
| 40,000 | 100 | 60 s | 3.7 GB | 1.1 GB |
| 40,000 | 1,000 | 50 s | 4 GB | 1.2 GB |
| 250,000 | 10 | 9 s | 760 MB | 13 MB |
| 250,000 | 50 | 60 s | 1.3 GB | 165 MB |

So such a check takes seconds while its report is under about 100 MB, and a minute or more beyond a gigabyte.
At a high threshold, twice the zones give about four times the report, and it's all held in memory. With the
zones in no order in their files, the first row took 12 seconds.

## What's proved

The proofs cover the counting, the subtracting and the merging. They don't cover reading the options and
files, or putting the results into the report and the released files. They also trust the geometry to say
which zones overlap, which are neighbors, and which zone a point is in. All of that is only tested. A zone
below may be one that the board merged.

**Counting**

- Putting a coordinate on the scale that the three files share rounds nothing. Which side of a straight
  line a point is on is decided exactly.
- Each row of the counts is counted once in each set, in the zone that was found for its point. A zone's
  count is the people who live in it, and each table adds up to the file's total.

**Flagging**

- Each cover and each zone is flagged if its count is above zero and below the threshold. A cover's
  count is what's left after its subtraction.
- Everyone in a risky remainder, of any group, is in the remainder of a flagged line.
- Every flagged count is the people who really live in what's left. A cover loses exactly the zones
  whose land fits inside it, and a further line's group exactly those whose people all live in it.
  No zone is subtracted twice.
- Every check passes exactly when no zone is small and no group has a risky remainder. Subtracting
  only some of the zones that fit can't then expose anyone either.

**Merging**

- The parts of every merge, suggested or the board's, are connected by borders between themselves.
- Merging erases only the borders inside a merged zone, moves none, and leaves no two zones of a set
  with one name.
- After the suggested merges, the same people are counted, each in the zone that theirs has joined.
  Merged zones overlap, or stick out, just where their parts did. The rules for flagging hold for them too.
- The suggested merges are exactly those that were checked, and each has its right count.
- No merge is suggested in a kept set. The step that makes the board's merges leaves a kept set alone
  too, but that it's told of `--keep` is only tested.
- The merging ends, though nothing is proved about how long it takes.

**Releasing**

- Only counts that pass at the given threshold are handed on to be written. They're those of the zones
  that were checked, with the suggested merges made, and each is the people who live in its zone.
- Rounding runs exactly when `--decimals` is given, and changes no count. It takes a coordinate to the
  nearest, and an exact half away from zero. That every outline is rounded, to the places that were
  asked for, is only tested.
- `release` writes no file if something is still flagged. No other command writes a file at all.

**Exit codes**

- When `check` finishes, it exits with 0 if every check passes, with 1 if they pass only after the merges,
  and otherwise with 3.
- When `release` finishes, it exits with 3 if something is still flagged. It exits with 0 only after the
  step that saves the folder has run and reported no error. That the folder is then there, whole and
  under the name that was asked for, is only tested.
- If either stops with an error, it exits with 2. That bad input or a failed write is noticed as an
  error isn't proved.

## What's checked as it runs

- Every border has a length, so a corner can't make two zones neighbors.
- Each further line's count is above zero and below the threshold, and it holds its piece. Each move
  of the search that clears the other pieces is valid. If either weren't, the program would stop with
  a panic and print no report. For the other lines, the range is proved.
- Before a rounded release is written, its zones are surveyed like the input's, and every point that has
  people is placed again. It's refused unless each is in the same two zones. That this comparison is
  always made, and leaves out no line that has people, is proved.
- Indexes and sums are in range. That the program never panics isn't proved.

## What's only tested

- The geometry, which says which zones overlap, which share a length of border and which zone a point is
  in, is compared with plain models on generated maps. test/against_model.py also compares the whole
  program with one that clips triangles in exact fractions.
- The choice of further lines, their order and their `, ignoring empty land` are compared with models that
  try every group.
- Generated rows and grids of cells show that the merging succeeds on connected maps of the same land,
  unless their total or a zone of the kept set is too small. They also show that each suggestion has two
  parts with people, and that whoever stays flagged would after any merges.
- Tests check that the board's merges are the ones in its file, and give the report that redrawn files would.
- The five files are compared with test/against_model.py's own merged triangles. That covers tracing the
  outlines, pairing each with its name and count, that nothing else is in them, that `check` passes them,
  and that merges.csv makes them again.
- The same model rounds its triangles and works out who would move. That tests that `--decimals` writes only
  the input's coordinates, rounded, and isn't refused without cause.
- A flood fill on generated grids of cells tests that rounding drops no islet or lake.
- A simulated machine tests that a release is whole or missing after a kill, a power loss, a failing disk
  or a second run at the same time.
- Tests cover reading the options and the files, handing each set's polygons to the geometry, and that good
  input is accepted and bad input refused. That includes refusing each option in the help a second value,
  and the place that's given for an overlap or a crossing.
- Generated names that are full of odd characters test that names reach the five files unchanged.
- Examples test `invent`, and the wording of the report, with its names, numbers and closing sentence.
  test/readme.sh runs the commands on this page.
- Four scripts in test/ check the speed. large_map.py runs 40,000 zones and 640,000 points, uneven_maps.py
  has one zone around thousands of towns and islands that are far apart, redrawn_wards.py has hundreds of
  slivers between districts, and shifted_zones.py has sets that are slightly out of line.
