# Reviews

## 2027-01-07, at afcb83d

Three bugs: one of speed, and two small ones in what's released. I found no wrong count, and no pass
that exposes anyone.

### What I tried

- About 17,000 small random maps against a separate model that tries every group. They had gaps,
  enclaves, zones that touch at corners, and people on borders. Verdicts, released land and counts,
  rule 7 and giving up on merges all agreed. So did about 2,000 releases at `--decimals 0`.
- Odd CSV (a byte-order mark, repeated columns, stray quotes, short rows, the largest total), odd names
  and option values, GeoJSON cut short or given twice, and `invent` piped into `check`.
- Releases that were interrupted, killed, run three at once, aimed at a link, or unable to print.
  Each was whole or missing.
- 108 checks of 40,000 irregular zones, dense and sparse, at thresholds of 10 to 5,000. None took over
  4 seconds. Then shifted grids, and towns in open country, as below.

### Bugs, worst first

**1. Two sets that are slightly out of line take many minutes to check.** The second set is the first,
moved by a tenth of a zone each way, as after a change of datum. Each zone has 2,000 people, and 70% of
the slivers have 1 to 3. This script writes the files, given the number of zones along a side:

```python
import json, random, sys
n = int(sys.argv[1]); rng = random.Random(1)
cells = [(x, y) for x in range(0, 10 * n, 10) for y in range(0, 10 * n, 10)]
for path, d in [("first", 0), ("second", 1)]:
    rings = [[[x+d, y+d], [x+d+10, y+d], [x+d+10, y+d+10], [x+d, y+d+10]] for x, y in cells]
    zones = [{"geometry": {"type": "Polygon", "coordinates": [r]}} for r in rings]
    json.dump({"type": "FeatureCollection", "features": zones}, open(path, "w"))
with open("counts", "w") as out:
    print("x,y,count", file=out)
    for x, y in cells:
        print(f"{x+5},{y+5},2000", file=out)
        if x and rng.random() < 0.7: print(f"{x+.5},{y+5},{rng.randint(1, 3)}", file=out)
        if y and rng.random() < 0.7: print(f"{x+5},{y+.5},{rng.randint(1, 3)}", file=out)
```

`check first second counts -t N` should take seconds. README.md gives 26 at most for 230,000 zones, and
the ticket in 06df578 asks for "seconds, not minutes", also at a threshold of 1,000. With four runs at
a time on four cores, it took:

| Zones in a set | `-t` | Time | Report |
|-|-|-|-|
| 2,500 | 100 | 2 s | 6 MB |
| 10,000 | 100 | 34 s | 63 MB |
| 40,000 | 10 | 2 s | 2 MB |
| 40,000 | 50 | 106 s | 90 MB |
| 40,000 | 100, and 1,000 | stopped after 9 minutes, at 5 GB | nothing printed |

The reports are long, but that alone doesn't explain it: another map's report of 80 MB took 2 seconds.

**2. `--decimals` drops a ring-shaped islet or lake without a word.** The first set has one zone, the
second is the square from (0, 0) to (10, 10), and the counts are the row `1,1,30`. The zone is that
square and an atoll:

    {"type":"MultiPolygon","coordinates":[
      [[[0,0],[10,0],[10,10],[0,10],[0,0]]],
      [[[30,0],[40,0],[40,10],[30,10],[30,0]], [[30.1,0.1],[39.9,0.1],[39.9,9.9],[30.1,9.9],[30.1,0.1]]]]}

`release first second counts -t 5 --decimals 0 --out out` should exit 2. README.md refuses rounding
that leaves an islet or a hole with no area, and NOTES.md says that neither is dropped. It exits 0, and
the zone is released as the square alone. A plain islet that's as thin is refused. A moat vanishes in
the same way: try a hole from 4 to 6 in the square, around an island of the same zone from 4.1 to 5.9.
No count changes.

**3. Some names are changed in the public files.** In example/wards.geojson, change `"West"` to
`"West\u200f"`, and release the example at `-t 10`. That's the invisible right-to-left mark, which is
ordinary in Hebrew and Arabic names. README.md and the last ticket say that names go into the CSV files
unchanged. It exits 0 with no warning, and first.csv and first.geojson have `West�` (U+FFFD), which no
longer matches the board's other tables. Tabs and line breaks are replaced too, so two names that
differ only in those are refused as one. NOTES.md mentions in passing that control characters are
replaced, and a test expects it of a line break, so the owner may prefer to change the promise.

### For the owner to decide

I saw each of these. They follow from the rules, or could be meant.

- **Should a second `--merges` be refused?** `--keep` and `--name` can be given once for each set, but
  `--merges wards.csv --merges districts.csv` ignores the first file, even if it doesn't exist. The
  release passes the checks and exits 0, without those merges. A second `-t` also replaces the first.
- **Should lines be shortened when they name most of the map?** Take `narrow` and `blocks` from
  test/uneven_maps.py (3,600 towns in one rural zone, and 57,600 blocks), with 20 people in each block
  and 2 in a single sliver. At `-t 10`, the same 2 people are flagged in 3,601 lines. The report is
  1.4 GB, and takes 42 seconds and 7 GB. One merge mends it.
- **Is it safe to publish the merges?** A release names the parts of each merged zone. If the public
  has the old outlines, that points to where a few people live. README.md names this gap.
- **Are slivers on both sides of a border safe?** With 1 person on one side and 2 on the other, every
  check passes, and the tables give their difference. README.md names this gap too.
- **Should two different `crs` members be refused?** They're accepted without a warning, and the
  coordinates are compared as if they were in one system.
- **Should noise from a mapping program refuse a whole map?** One corner at `6.123233995736766e-17`,
  with another at 500000, breaks the limit of 37 digits. Neighbors whose shared side is at 10 in one
  and 9.999999999999998 in the other overlap. Both exit 2 and say why, but nothing here can mend them.
