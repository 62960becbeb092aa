# Notes

## Rules that must always hold
A remainder is what's left of any group of one set's zones, once the other set's zones whose people
all live in that group are subtracted. It's risky if it's above zero and below the threshold.

1. Everyone in a risky remainder is in the remainder of a flagged line. When the report says that every
   check passes, with or without merges, no group of any size has a risky remainder.
2. Every flagged count is above zero, below the threshold, and just the people who live in what's left.
3. The smallest group that covers each zone is always checked. There, a zone is subtracted only if all
   of its land fits, however thin the part that sticks out, and always if it does.
4. Each point that has people counts once in each boundary set, even on a border or a corner, or else
   the input is refused. A point with a count of 0 may lie anywhere.
5. Whoever chose a merge, its parts are in one set, and are connected by lengths of border between
   themselves. A corner isn't enough. At least two parts of a suggested merge have people.
6. The merging ends.
7. A release is written only if it has no small zone and no risky remainder, and it gives no count but
   those of its zones.
8. Each released zone has exactly the people of its parts, so `check` passes the released boundaries
   with the same counts file. It has exactly their land too, except that `--decimals N` rounds each of
   the input's coordinates to N places.
   - Rounding is refused if anyone would change zones, even when the counts would come out the same.
   - It's refused if the rounded zones would break a rule for the input's, including the 37 digits.
   - It's refused if an islet, a lake or a hole would be left with no area. An islet is any stretch of
     one released zone's land. A lake is any gap that's cut off from the open sea, whether one zone
     surrounds it or several. Stretches that meet only at corners are separate. An open strait may close.
   - The rounded land is outlined afresh, so no ring passes through a point twice. A spike that's left
     with no width is dropped, and land that's pinched apart becomes separate polygons of its zone.
9. A release appears whole or not at all, and replaces nothing. The program writes no other file.
10. No value given on the command line is silently replaced by another.
11. No name is changed on its way into a released file. One that has half of a surrogate pair, such as
    `\ud800`, is refused, since UTF-8 can't hold it.

## Other rules
**The input**
- A point on a border counts in the first land that both sets cover, turning counterclockwise from
  due east around it. So it usually goes to the east or the north, and on the map's rim, inward.
- A zone is named by its property `name`, its property `id`, its own `id` or its position (`#3`),
  whichever comes first and isn't blank. Two zones of one set can't have the same name.
- A counts file is refused if it has no points, lists a point twice, or has a count that isn't a
  whole number from 0 up. The counts may add up to 2^56.
- A zone is refused if it or one of its rings has no area, if it crosses or covers itself, or if it has
  a hole outside itself or a spike of no width that crosses a border. Its rings may run either way and
  needn't be closed, and its parts may share a border.
- The place given for an overlap, or for a zone that crosses or covers itself, is on the fault or its
  edge, rounded to the input's finest decimal place. Zeros at the end of a number don't count as places.
  For a ring that crosses itself, it's where it does. If rounding caused the fault, it's on the rounded map.
- Written to the decimal places of the most precise one, each coordinate must fit in 37 digits. The
  input is refused if one doesn't.

**Merges**
- Zones that are small by themselves are merged first. Then the merges that clear the most findings
  are preferred, and among those, the ones whose zones have the fewest people.
- No merge is suggested for a remainder that would keep the same people whatever was merged. One that
  only raises a count is still suggested, even if the count stays flagged.
- The merges file's columns may be in any order or case, and others are ignored. Names are matched
  exactly, spaces and invisible characters included. A merged zone may take the name of any zone that's
  merged away, such as one of its parts.

**The report and the release**
- The same input always gives the same report, and the same release.
- If something is still flagged, `release` exits with 3 and doesn't try to round. But it refuses a
  suggested name that's taken even then, and prints no report.
- The folder that holds FOLDER has to exist. A file or a link named FOLDER counts as existing.
- The report is printed before the release is written, so nothing is released if printing it fails. If
  only the last sync or the `Released` line fails, the exit code is 2 and the whole release stays.
- An outline keeps every corner of its set that lies along it, even on a straight stretch, so that
  neighbors still match. Coordinates are written as plain decimals (`1.50e1` as `15`), without heights.
