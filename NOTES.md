# Notes

## Open questions about the spec
None.

## Rules that must always hold
1. The squared diameter is exact, no two corners are farther apart, and the two that are named are that far apart. In a scan, that goes for every point.
2. The whole part, and so every point of a scan, fits inside each rectangle and between the jaws of the width, and the corners that are named touch them.
3. However the part lies, no direction is thinner than the width, and no rectangle has less area or less perimeter than the one that's returned for it.
4. Rounding never picks a winner, and a tie goes to the earliest edge, or in a scan to the lowest-numbered side.
5. An outline with a dent is never measured, and the refusal names the dent. A convex outline is never refused.
6. The part passes through the slot at the rotations that are reported, and at no others. That includes those at which it touches both walls. Only the ranges' ends are rounded, and even so the first range runs from 0 or below to 0 or above just when the part fits as it lies.
7. No outline or scan within the bounds makes a call overflow, crash or hang.
8. Shuffling a scan's points changes neither the diameter, the width, the least area nor the least perimeter.
9. A scan with a dent deeper than its tolerance is never measured, no other is refused unless it's flat, and rounding never decides which. That's judged each time a scan is made, has points left out or has its tolerance set. A tolerance never changes a measurement.
10. Given as a scan, a convex outline with no corner in the middle of a side gets the same answers as it does as an outline.
11. With points left out, at once or in steps that each pass rule 9, a scan gets the answers that deleting them from the list would give, but with the original numbers. A point that's left out is never named or measured again, whatever tolerances are set and whatever is left out afterwards. The rules above are about the points that remain.

## Other rules
- The direction of travel of an outline or a scan is the sign of its area, and counterclockwise if that's 0. An outline's dent is a turn against it. Of several dents and spikes, the lowest-numbered is named.
- An outline's corner may repeat the one before it, or lie in the middle of a side. Only a corner at which it really turns is named as touching a jaw, or as a dent.
- A run of equal points counts as one and goes by its last number, so a closing copy of point 0 goes by 0. A corner of a wrap that's visited several times goes by the lowest such number.
- A wrap has corners only where it really turns, and they're listed in the direction of travel from the lowest-numbered. `side_end` gives none for any other number.
- An edge of no length is never named. An outline's edge that's only part of a side can be.
- Where a whole side touches a jaw, the lower-numbered of its ends is named.
- Of several farthest pairs, the one with the lowest first corner is named, and then the lowest second.
- Of several pairs that would jam at a range's end, the one that's farthest apart is named.
- A slot's ranges are sorted by their ends, which are at least 0 and less than pi. An exact fit is a range of one angle. An end that's exactly at rotation 0 is exactly 0, and one that's only near 0 or pi stays where it is.
- The allowance in `has` doesn't grow with the angle, so beyond four full turns it can turn away a range's end.
- A dent's contacts are found by going round past the end of the list, and go by the numbers of those visits, which needn't be the numbers that the wrap's corners go by. If they're at one place, its depth is measured from there. Of equally deep dents, the lowest-numbered is named.
- The numbers to leave out may be in any order, repeated or already left out. The first that the scan never had is refused before anything else. Another point at a stray's place stays.
- The padding in place of a stray is a copy of the next point that remains, going round past the end.
- A new tolerance replaces any earlier one, whether it's stricter or looser.
- On a scan of a million points, in any order, each call takes a few seconds at most.
