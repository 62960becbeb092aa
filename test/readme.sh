#!/bin/sh
# Runs the README's commands just as they're shown, and checks that they print what it shows.
set -eu

project=$(dirname "$0")/..
mkdir example tmp
cp "$project"/example/* example
ln -s "$PROGRAM" tmp/main

sed -n 's/^    //p' "$project/README.md" > shown
sed -n 's/^\$ //p' shown | while read -r command; do
  echo "\$ $command"
  code=0
  sh -c "$command" || code=$?
  echo "$code" >> codes
done > printed
grep . printed | diff shown -
[ "$(tr -d '\n' < codes)" = 1001 ]

tmp/main check tmp/public/first.geojson tmp/public/second.geojson example/counts.csv -t 10

# The README warns that these two releases give the sliver away.
tmp/main release example/wards.geojson example/districts.geojson example/counts.csv -t 10 --keep second --out kept
grep -qx West,113 tmp/public/first.csv
grep -qx Ash,47 kept/second.csv
grep -qx Birch,63 kept/second.csv
