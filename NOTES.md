# Notes

## Open questions
- **Should a zone be subtracted if it sticks out only where nobody lives?** Taken as no, since the
  spec says "exactly" and "wholly". But such a subtraction still gives the people in a sliver. If Ash
  nearly fills West, and sticks out of it by a millionth into the sea, West minus Ash isn't flagged.
  Suggested merges can leave such a case too, and still pass. The alternative is to go by the
  inhabited land as well, which would flag more and merge more.
- **Does "wholly contained" include a zone that fits inside a group of zones?** Taken as yes. A zone
  can nearly match a group from either side, so the smallest group that covers each zone is checked
  too. Other groups aren't tried. So where a row of three zones nearly matches three others, but their
  inner borders differ, a sliver at its end can pass, though subtracting the sums gives its people.
  The alternative is to search larger groups, whose number grows very quickly.
- **Is a zone flagged if its own count is small?** Taken as yes. It's what is left when nothing is
  subtracted, or when all the zones beside it are subtracted from one that holds them.
- **Is a remainder listed if only some of the zones that fit are subtracted?** Taken as no. If it's
  small, then so is the full remainder or one of the zones, and that's what is flagged.
- **Should merging with empty land count as mending a sliver?** Taken as yes, but only as a last
  resort, where gaps in the map cut it off from other people. The checks then pass, with the same
  counts as before. The alternative is to leave it flagged.
- **What if people live outside one of the sets?** They can't count once in it, so the input is
  refused. A point with a count of 0 may lie anywhere.
- **Who invents the "invented" counts?** Either the board, in the same file format, or `invent`.

## Rules that must always hold
1. Every remainder that is above zero and below the threshold is flagged, and no other is.
2. A zone is subtracted only if all of it fits, however thin the part that sticks out, and always if
   it does.
3. Each point counts once in each boundary set, even on a border or a corner.
4. A remainder is the number of people who really live in the part that's left over.
5. Only zones of one set that share a length of border are merged. A corner isn't enough.
6. When the report says that the checks pass after its merges, they do.
7. The merging ends.

## Other rules
- A point on a border counts in the first land that both sets cover, turning counterclockwise from
  due east around it. So it usually goes to the east or the north, and on the map's rim, inward.
- A zone is named by its property `name`, its property `id`, its own `id` or its position (`#3`),
  whichever comes first. Two zones of one set can't have the same name.
- A counts file is refused if it has no points, lists a point twice, or has a count that isn't a
  whole number from 0 up. The counts may add up to 2^56.
- A zone is refused if it has no area, crosses or covers itself, or has a hole outside itself. Its
  rings may run either way and needn't be closed, and its parts may share a border.
- A ring with no area is refused, and so is a spike of no width that crosses a border.
- Written to the decimal places of the most precise one, each coordinate must fit in 37 digits. The
  input is refused if one doesn't.
- Zones that are small by themselves are merged first. Then the merges that clear the most findings
  are preferred, and among those, the ones whose zones have the fewest people.
- A merge joins people with other people, through empty zones if need be. Merging with empty land
  alone is a last resort.
- The same input always gives the same report.
