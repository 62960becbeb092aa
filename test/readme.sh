#!/bin/sh
# Runs the README's examples, and checks that the first prints what the README shows.
set -eu

project=$(dirname "$0")/..
wards=$project/example/wards.geojson
districts=$project/example/districts.geojson

code=0
"$PROGRAM" check "$wards" "$districts" "$project/example/counts.csv" -t 10 > report || code=$?
[ "$code" = 1 ]
sed -n '/^    3 zones/,/every check passes/s/^    //p' "$project/README.md" > shown
grep . report | diff shown -

"$PROGRAM" release "$wards" "$districts" "$project/example/counts.csv" -t 10 --out public > report
grep -qxF "    $(tail -n 1 report)" "$project/README.md"
"$PROGRAM" check public/first.geojson public/second.geojson "$project/example/counts.csv" -t 10

"$PROGRAM" invent "$wards" "$districts" --spacing 4 --most 2 > made-up.csv
code=0
"$PROGRAM" check "$wards" "$districts" made-up.csv -t 20 --keep second > report || code=$?
[ "$code" = 1 ]
grep -qF '[first: West + Central]' report
