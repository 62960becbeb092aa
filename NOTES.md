# Notes

## Open questions
- Is a gap that several zones surround a lake, when it's a hole in none of them? It's taken to be one,
  since the outlines can't tell a lake on a border from a slip in drawing. So `--decimals` is refused if
  it would close such a gap. A strait that's open to the sea may close.

## Rules that must always hold
A remainder is what's left of any group of one set's zones, once the other set's zones whose people
all live in that group are subtracted. It's risky if it's above zero and below the threshold.

1. Everyone in a risky remainder is in the remainder of a flagged line.
2. Every flagged count is above zero, below the threshold, and just the people who live in what's left.
3. When the report says that every check passes, with or without merges, no group of any size has a
   risky remainder.
4. The smallest group that covers each zone is always checked. There, a zone is subtracted only if all
   of its land fits, however thin the part that sticks out, and always if it does.
5. Each point counts once in each boundary set, even on a border or a corner.
6. Whoever chose a merge, its parts are in one set, and are connected by lengths of border between
   themselves. A corner isn't enough.
7. At least two parts of each suggested merge have people. Empty zones may link them. The board's own
   merges needn't have people.
8. The merging ends.
9. A release is written only if it has no small zone and no risky remainder, and it gives no count but
   those of its zones.
10. Each released zone has exactly the land and the people of its parts, so `check` passes the released
    boundaries with the same counts file. `--decimals` rounds the land's corners, but is refused if
    anyone would change zones, even when the counts would come out the same.
11. A release appears whole or not at all, and replaces nothing. The program writes no other file.
12. With `--decimals N`, every released coordinate is one of the input's, rounded to N places. Without
    it, nothing is rounded.
13. No value given on the command line is silently replaced by another.
14. No name is changed on its way into a released file.
15. Rounding never drops a whole islet or lake. It's refused if one, or a hole, is left with no area.

## Other rules
- A zone is flagged by itself if its own count is small.
- A subtraction of only some of the zones that fit isn't listed. If it's small, then so is the full
  remainder or one of the zones, and that's what is flagged.
- People outside one of the sets can't count once in it, so the input is refused. A point with a count
  of 0 may lie anywhere.
- "Invented" counts come from the board, in the same file format, or from `invent`.
- A point on a border counts in the first land that both sets cover, turning counterclockwise from
  due east around it. So it usually goes to the east or the north, and on the map's rim, inward.
- A zone is named by its property `name`, its property `id`, its own `id` or its position (`#3`),
  whichever comes first and isn't blank. Two zones of one set can't have the same name.
- A name that has half of a surrogate pair, such as `\ud800`, is refused, since UTF-8 can't hold it.
- A counts file is refused if it has no points, lists a point twice, or has a count that isn't a
  whole number from 0 up. The counts may add up to 2^56.
- A zone is refused if it has no area, crosses or covers itself, or has a hole outside itself. Its
  rings may run either way and needn't be closed, and its parts may share a border.
- The place given for an overlap, or for a zone that crosses or covers itself, is on the fault or its
  edge, rounded to the input's finest decimal place. Zeros at the end of a number don't count as places.
  For a ring that crosses itself, it's where it does. If rounding caused the fault, it's on the rounded map.
- A ring with no area is refused, and so is a spike of no width that crosses a border.
- Written to the decimal places of the most precise one, each coordinate must fit in 37 digits. The
  input is refused if one doesn't.
- Zones that are small by themselves are merged first. Then the merges that clear the most findings
  are preferred, and among those, the ones whose zones have the fewest people.
- No merge is suggested for a remainder that would keep the same people whatever was merged. One that
  only raises a count is still suggested, even if the count stays flagged.
- The same input always gives the same report, and the same release.
- The merges file's columns may be in any order or case, and others are ignored. Names are matched
  exactly, spaces and invisible characters included.
- A merged zone may take the name of any zone that's merged away, such as one of its parts.
- `release` refuses a suggested name that's taken with no report, even if something is still flagged.
- The folder that holds FOLDER has to exist. A file or a link named FOLDER counts as existing.
- The report is printed before the release is written, so nothing is released if printing it fails. If
  only the last sync or the `Released` line fails, the exit code is 2 and the whole release stays.
- An outline keeps every corner of its set that lies along it, even on a straight stretch, so that
  neighbors still match. Coordinates are written as plain decimals (`1.50e1` as `15`), without heights.
- Rounded outlines are held to the rules for the input's zones, and the 37 digits. A refusal to round
  prints no report. If something is still flagged, nothing is rounded and the exit code is 3.
- An islet is any stretch of one released zone's land, and a lake any stretch that's in no zone and is
  cut off from the open sea. Stretches that meet only at corners are separate.
- Rounded land is outlined afresh, so that no ring passes through a point twice. A spike that's left
  with no width is dropped, and land that's pinched apart becomes separate polygons of its zone.
