# Notes

## Open questions about the spec
None.

## Rules that must always hold
1. The squared diameter is exact, no two corners are farther apart, and the two that are named are that far apart. In a scan, that goes for every point.
2. The whole part, and so every point of a scan, fits inside each rectangle and between the jaws of the width, and the corners that are named touch them.
3. However the part lies, no direction is thinner than the width, and no rectangle has less area or less perimeter than the one that's returned for it.
4. Rounding never picks a winner, and a tie goes to the earliest edge, or in a scan to the lowest-numbered side.
5. An outline with a dent is never measured, and the refusal names the dent. A convex outline is never refused.
6. The part passes through the slot at the rotations that are reported, and at no others. That includes those at which it touches both walls, and only the ranges' ends are rounded.
7. No outline or scan within the bounds makes a call overflow, crash or hang.
8. Shuffling a scan's points changes neither the diameter, the width, the least area nor the least perimeter.
9. A scan with a dent deeper than its tolerance is never measured, no other is refused unless it's flat, and rounding never decides which. A tolerance never changes a measurement.
10. Given as a scan, a convex outline with no corner in the middle of a side gets the same answers as it does as an outline.
11. With points left out, a scan gets the answers that deleting them from the list would give, but with the original numbers. A point that's left out is never named or measured again, whatever tolerances are set and whatever is left out afterwards. The rules above are about the points that remain.
12. Leaving points out in several steps measures the same as leaving them out at once, unless rule 9 refuses a step. The tolerance applies each time, so one step may be refused where leaving all out at once passes.
13. Setting a tolerance changes no measurement, and is refused just when the remaining points have a deeper dent.
14. When a slot's answer is a list of ranges, the first runs from 0 or below to 0 or above just when the part fits as it lies.

## Other rules
- A coordinate is within ±1,000,000,000, the largest round bound at which a squared distance fits an Int.
- A slot is two parallel walls, a whole number of units apart. The shape is rotated first and then slides straight through, and may touch both walls. It isn't turned on the way.
- A rotation within 1e-14 radians of a range's end passes, since a float can seldom hold an exact fit. That covers angles of up to four full turns either way. The allowance doesn't grow with the angle, so beyond that `has` can turn away a range's end.
- A corner that doesn't turn isn't a dent. Repeated corners and corners in the middle of a side are accepted, in either direction of travel.
- The direction of travel of an outline or a scan is the sign of its area, and counterclockwise if that's 0. An outline's dent is a turn against it. Of several dents and spikes, the lowest-numbered is named.
- An outline that crosses itself is always refused, and the corner that's named may be a sound one, since the area gives the direction of travel. A loop that never turns the wrong way gets `:winds_more_than_once`, with no corner named.
- Only a corner at which the outline really turns is named as touching a jaw, or as a dent. Of a run of equal corners that's the last, so a closing copy of corner 0 goes by 0.
- An edge of no length is never named. An edge that's only part of a side can be.
- Where a whole side touches a jaw, the lower-numbered of its ends is named.
- Of several farthest pairs, the one with the lowest first corner is named, and then the lowest second.
- Of several pairs that would jam at a range's end, the one that's farthest apart is named.
- A slot's ranges are sorted by their ends, which are at least 0 and less than pi. Where a range starts or ends exactly at rotation 0, that end is exactly 0, so the range comes first. An end that's only near 0 or pi stays where it is.

### Scans
- A scan's points may be in any order, with repeats and inside points. It's measured by its wrap: the smallest convex outline that holds them all, with corners only where it really turns. A scan without three points out of line is refused as flat.
- Every answer, and every rule above for ties and pairs, goes by the scan's own numbers. A run of equal points counts as one and goes by its last number. A corner of the wrap that's visited several times goes by the lowest such number.
- The wrap runs in the scan's direction of travel, and is listed from its lowest-numbered corner. A side goes by the corner where it starts. Asking where any other number's side ends gives none.
- A contact is a point that lies at a corner of the wrap. Any other point's depth is its distance from the endless line through the contacts before and after it in the list, going round past the end, or from their place if they coincide.
- The deepest dent is the deepest such point, and the lowest-numbered on a tie. There's none if no depth is above 0. Its contacts go by the numbers of those visits, which needn't be the numbers that the wrap's corners go by.
- A tolerance is any whole number from 0 up. A scan is refused with its deepest dent if that's deeper, and an equal depth passes. The refusal's text gives the dent's point and depth.
- A million points, in any order, take a few seconds at most.

### Leaving points out of a scan
- Only the numbered points go, and another at the same place stays. The original scan doesn't change.
- The numbers may be in any order, repeated or already left out, and there may be none.
- A number that the scan never had is refused before anything else, and the first in the list is named. Then what remains is refused if it's flat, or has a dent that's deeper than the scan's tolerance.
- The result's `points` is as long as the original's, so an answer's numbers still index it. At a number that's left out, it has a copy of the next remaining point, going round past the end.
- Leaving any number of points out of a million takes a few seconds at most.

### Setting a scan's tolerance
- The new tolerance replaces any earlier one, whether it's stricter or looser. The original scan doesn't change, and keeps its own.
- A refusal has the deepest dent of the remaining points, by the original numbers. An equal depth passes.
- A million points take a few seconds at most.
