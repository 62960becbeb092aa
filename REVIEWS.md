# Reviews

## 2027-01-07, at afcb83d

Three bugs: one of speed, and two small ones in what's released. I found no wrong count, and no pass
that exposes anyone.

### What I tried

- About 17,000 small random maps against a separate model that tries every group. They had gaps,
  enclaves, zones that touch at corners, and people on borders. Verdicts, released land and counts,
  rule 7 and giving up on merges all agreed. So did about 2,000 releases at `--decimals 0`.
- Odd CSV (a byte-order mark, repeated columns, stray quotes, short rows, the largest total), odd names
  and option values, GeoJSON cut short or given twice, and `invent` piped into `check`.
- Releases that were interrupted, killed, run three at once, aimed at a link, or unable to print.
  Each was whole or missing.
- 108 checks of 40,000 irregular zones, dense and sparse, at thresholds of 10 to 5,000. None took over
  4 seconds. Then shifted grids, and towns in open country, as below.

### Bugs, worst first

**1. Two sets that are slightly out of line take many minutes to check.** The second set is the first,
moved by a tenth of a zone each way, as after a change of datum. Each zone has 2,000 people, and 70% of
the slivers have 1 to 3. This script writes the files, given the number of zones along a side:

```python
import json, random, sys
n = int(sys.argv[1]); rng = random.Random(1)
cells = [(x, y) for x in range(0, 10 * n, 10) for y in range(0, 10 * n, 10)]
for path, d in [("first", 0), ("second", 1)]:
    rings = [[[x+d, y+d], [x+d+10, y+d], [x+d+10, y+d+10], [x+d, y+d+10]] for x, y in cells]
    zones = [{"geometry": {"type": "Polygon", "coordinates": [r]}} for r in rings]
    json.dump({"type": "FeatureCollection", "features": zones}, open(path, "w"))
with open("counts", "w") as out:
    print("x,y,count", file=out)
    for x, y in cells:
        print(f"{x+5},{y+5},2000", file=out)
        if x and rng.random() < 0.7: print(f"{x+.5},{y+5},{rng.randint(1, 3)}", file=out)
        if y and rng.random() < 0.7: print(f"{x+5},{y+.5},{rng.randint(1, 3)}", file=out)
```

`check first second counts -t N` should take seconds. README.md gives 26 at most for 230,000 zones, and
the ticket in 06df578 asks for "seconds, not minutes", also at a threshold of 1,000. With four runs at
a time on four cores, it took:

| Zones in a set | `-t` | Time | Report |
|-|-|-|-|
| 2,500 | 100 | 2 s | 6 MB |
| 10,000 | 100 | 34 s | 63 MB |
| 40,000 | 10 | 2 s | 2 MB |
| 40,000 | 50 | 106 s | 90 MB |
| 40,000 | 100, and 1,000 | stopped after 9 minutes, at 5 GB | nothing printed |

The reports are long, but that alone doesn't explain it: another map's report of 80 MB took 2 seconds.

**2. `--decimals` drops a ring-shaped islet or lake without a word.** The first set has one zone, the
second is the square from (0, 0) to (10, 10), and the counts are the row `1,1,30`. The zone is that
square and an atoll:

    {"type":"MultiPolygon","coordinates":[
      [[[0,0],[10,0],[10,10],[0,10],[0,0]]],
      [[[30,0],[40,0],[40,10],[30,10],[30,0]], [[30.1,0.1],[39.9,0.1],[39.9,9.9],[30.1,9.9],[30.1,0.1]]]]}

`release first second counts -t 5 --decimals 0 --out out` should exit 2. README.md refuses rounding
that leaves an islet or a hole with no area, and NOTES.md says that neither is dropped. It exits 0, and
the zone is released as the square alone. A plain islet that's as thin is refused. A moat vanishes in
the same way: try a hole from 4 to 6 in the square, around an island of the same zone from 4.1 to 5.9.
No count changes.

**3. Some names are changed in the public files.** In example/wards.geojson, change `"West"` to
`"West\u200f"`, and release the example at `-t 10`. That's the invisible right-to-left mark, which is
ordinary in Hebrew and Arabic names. README.md and the last ticket say that names go into the CSV files
unchanged. It exits 0 with no warning, and first.csv and first.geojson have `West�` (U+FFFD), which no
longer matches the board's other tables. Tabs and line breaks are replaced too, so two names that
differ only in those are refused as one. NOTES.md mentions in passing that control characters are
replaced, and a test expects it of a line break, so the owner may prefer to change the promise.

### For the owner to decide

I saw each of these. They follow from the rules, or could be meant.

- **Should a second `--merges` be refused?** `--keep` and `--name` can be given once for each set, but
  `--merges wards.csv --merges districts.csv` ignores the first file, even if it doesn't exist. The
  release passes the checks and exits 0, without those merges. A second `-t` also replaces the first.
- **Should lines be shortened when they name most of the map?** Take `narrow` and `blocks` from
  test/uneven_maps.py (3,600 towns in one rural zone, and 57,600 blocks), with 20 people in each block
  and 2 in a single sliver. At `-t 10`, the same 2 people are flagged in 3,601 lines. The report is
  1.4 GB, and takes 42 seconds and 7 GB. One merge mends it.
- **Is it safe to publish the merges?** A release names the parts of each merged zone. If the public
  has the old outlines, that points to where a few people live. README.md names this gap.
- **Are slivers on both sides of a border safe?** With 1 person on one side and 2 on the other, every
  check passes, and the tables give their difference. README.md names this gap too.
- **Should two different `crs` members be refused?** They're accepted without a warning, and the
  coordinates are compared as if they were in one system.
- **Should noise from a mapping program refuse a whole map?** One corner at `6.123233995736766e-17`,
  with another at 500000, breaks the limit of 37 digits. Neighbors whose shared side is at 10 in one
  and 9.999999999999998 in the other overlap. Both exit 2 and say why, but nothing here can mend them.

## 2027-01-07, a second review, at f389dfd

Three more bugs: one of speed, and two small ones. I too found no wrong count, and no pass that exposes
anyone. The code hasn't changed since the review above, so its bugs stand.

### What I tried

- About 120,000 sets of arbitrary rings, most of them invalid, against exact winding numbers. No bad set
  was accepted. In a rerun of 35,000, each sound set that was refused had edges that cross, as a spike's do.
- 2,400 pairs of the accepted sets, with slanted borders and coordinates of up to 32 digits. `invent`'s
  points, `--all`, people on borders, and the released land and counts all agreed with a separate model.
- 1,000 releases with the board's merges and odd names (quotes, commas, ` + `, spaces at the ends). Each
  merges.csv made the same five files again.
- Odd `--out` paths, a link or files at `.partial-tree-of-NAME`, a limit on file size, `nohup`, and
  signals during the write. Odd numerals, long rows, and the largest threshold.
- The time for 5,400 checks of 1,600 towns in rural zones, and for blocks parted by streets, 230,000 wards
  in shuffled order (32 seconds at most), and outlines with 2.5 million corners a set (40 seconds).
  40,000 long diagonal strips took 36 seconds, and level ones 1.5, but I know of no such real map.

### Bugs, worst first

**1. One sliver takes over a minute when both sets have towns in open country.** The sets are town limits
before and after each town grew a little. Two people live in the land that one town gained, and nobody in
the rest of it. This script writes the files, given the number of towns along a side:

```python
import json, sys
n = int(sys.argv[1])
def box(x, y, w, h): return [[x, y], [x+w, y], [x+w, y+h], [x, y+h]]
towns = [(x, y) for x in range(10, 40 * n, 40) for y in range(10, 40 * n, 40)]
for path, width in [("first", 20), ("second", 21)]:
    rings = [box(x, y, width, 20) for x, y in towns]
    polygons = [[box(0, 0, 40 * n, 40 * n), *rings]] + [[r] for r in rings]
    zones = [{"geometry": {"type": "Polygon", "coordinates": p}} for p in polygons]
    json.dump({"type": "FeatureCollection", "features": zones}, open(path, "w"))
with open("counts", "w") as out:
    print("x,y,count\n30.5,15,2", file=out)
    for x, y in towns: print(f"{x+5},{y+5},500\n{x+25},{y+25},20", file=out)
```

`check first second counts -t 10` should take seconds. The ticket in 06df578 asks for that at README.md's
sizes, and README.md gives 7 to 9 for 250,000 zones. One run at a time, it took:

| Towns | `-t 10` | Its report | `-t 2`, which passes | `-t 2 --all` |
|-|-|-|-|-|
| 3,600 | 0.6 s | 0.3 MB | 0.1 s | 0.4 s |
| 14,400 | 8 s | 1.2 MB | 0.4 s | 4 s |
| 40,000 | 65 s | 3.3 MB | 0.9 s | 32 s |

The time grows with the square of the towns, so only a very large map is hurt. Unlike the slow cases in
the review above, the report is small: no line names more than four zones, and one merge mends it all.

**2. An overlap can be reported at the wrong end of the map.** Give the first set these two polygons:

    [[[0,0],[1000,0],[1000,11],[0,0]]]
    [[[0,10],[1000,10],[1000,20],[0,20],[0,10]]]

They overlap only east of x = 909, so the message should point there. `check` rightly exits 2, but says
`zones #1 and #2 overlap, near (0, 10)`. The two zones are farthest apart there, and someone who goes to
mend a long straight border finds nothing wrong.

**3. `Ctrl-\` leaves unfinished files behind.** Release test/large_map.py's `tracts` and `blocks`, and send
SIGQUIT just after `.partial-tree-of-NAME` appears. Nothing should be left, as after Ctrl-C: README.md says
that only `kill -9`, a crash or a disk can leave files. The folder stayed, with 13 MB in it. It also stays
after SIGXCPU, from a limit on processor time. It's private, and the next try removes it.

### For the owner to decide

I saw each of these. They follow from the rules, or could be meant.

- **Is `--decimals 6` of use if it's refused on ordinary maps?** This is the first open question in
  NOTES.md. I made six counties with test/large_map.py at `BLOCKS=50`, each with 2,500 blocks and 40,401
  points. All six were refused at the ticket's six places, because some point would change zones. Its map
  of 40,000 blocks needed nine places.
- **Should a suggested name be shortened when it has thousands of parts?** merges.csv repeats the whole name
  for each part. Releasing bug 1's files at `-t 1000` wrote a merges.csv of 200 MB for 3,600 towns, and of
  3.4 GB for 14,400, whose outlines are 2 MB a set. Reading that back by `--merges` took 8 GB of memory.
  A grid of 250,000 blocks, with 1 to 4 people in a tenth of them, gave 1.2 GB at that threshold.
- **Should README.md warn against publishing two releases of the same counts?** Release the example at
  `-t 10`, and again with `--keep second`. Both exit 0. One has West at 113, and the other has Ash at 47 and
  Birch at 63, which gives the 3 people away. README.md names this gap only as "a third table".
- **Should a release of invented counts say that they're invented?** With the example's zones and
  `invent --spacing 1`, `release -t 10` merges nothing and exits 0. Nothing in the folder tells it from a
  real release, and the example's own counts expose 3 people on those outlines. README.md names this gap.
