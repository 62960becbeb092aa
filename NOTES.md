# Notes

## Open questions
None.

## Rules that must always hold
A remainder is what's left of any group of one set's zones, once the other set's zones whose people
all live in that group are subtracted. It's risky if it's above zero and below the threshold.

1. Everyone in a risky remainder is in the remainder of a flagged line.
2. Every flagged count is above zero, below the threshold, and just the people who live in what's left.
3. When the report says that every check passes, with or without merges, no group of any size has a
   risky remainder.
4. The smallest group that covers each zone is always checked. There, a zone is subtracted only if all
   of its land fits, however thin the part that sticks out, and always if it does.
5. Each point counts once in each boundary set, even on a border or a corner.
6. Only zones of one set that share a length of border are merged. A corner isn't enough.
7. At least two parts of each merged zone have people. Empty zones may link them.
8. The merging ends.

## Other rules
- A zone is flagged by itself if its own count is small.
- A subtraction of only some of the zones that fit isn't listed. If it's small, then so is the full
  remainder or one of the zones, and that's what is flagged.
- People outside one of the sets can't count once in it, so the input is refused. A point with a count
  of 0 may lie anywhere.
- "Invented" counts come from the board, in the same file format, or from `invent`.
- A point on a border counts in the first land that both sets cover, turning counterclockwise from
  due east around it. So it usually goes to the east or the north, and on the map's rim, inward.
- A zone is named by its property `name`, its property `id`, its own `id` or its position (`#3`),
  whichever comes first. Two zones of one set can't have the same name.
- A counts file is refused if it has no points, lists a point twice, or has a count that isn't a
  whole number from 0 up. The counts may add up to 2^56.
- A zone is refused if it has no area, crosses or covers itself, or has a hole outside itself. Its
  rings may run either way and needn't be closed, and its parts may share a border.
- A ring with no area is refused, and so is a spike of no width that crosses a border.
- Written to the decimal places of the most precise one, each coordinate must fit in 37 digits. The
  input is refused if one doesn't.
- Zones that are small by themselves are merged first. Then the merges that clear the most findings
  are preferred, and among those, the ones whose zones have the fewest people.
- No merge is suggested for a remainder that would keep the same people whatever was merged. One that
  only raises a count is still suggested, even if the count stays flagged.
- The same input always gives the same report.
