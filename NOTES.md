# Notes

## Open questions about the spec
- **How large may a coordinate be?** The spec says only "bounded". We allow ±1,000,000,000, the largest round bound at which a squared distance fits an Int.
- **What is it to pass through a slot?** We take the slot to be two parallel walls, a whole number of units apart. The shape is rotated first and then slides straight through, and may touch both walls. Turning it on the way, as with a sofa in a doorway, isn't considered.
- **Does a rotation pass if rounding can't tell it from a range's end?** We say yes, within 1e-14 radians. An exact fit is a single angle that a float can seldom hold, so otherwise it would pass only by luck. At the largest size, that's an overlap of less than 0.0001 units. It covers angles of up to four full turns either way. Beyond that, `has` can turn away a range's end, so a caller that adds up rotations has to keep them small. The alternative is an allowance that grows with the angle, which would in the end hide a real jam.
- **Is a corner that doesn't turn a dent?** We say no. Repeated corners and corners in the middle of a side are accepted, in either direction of travel, since scans have them and they have only one meaning.
- **Which corner is at fault when an outline crosses itself?** It's always refused, but we take its direction of travel from its area, so a stray point far enough through the opposite side puts the blame on a sound corner. In (0, 0), (100, 0), (100, 10), (50, y), (0, 10), the dent is at corner 3 if y is -5, and at corner 0 if y is -30. The alternative is to go by the outline's total turning, which names corner 3 in both, and differs only for outlines that cross or touch themselves. A small loop that never turns the wrong way gets `:winds_more_than_once`, with no corner named.

## Rules that must always hold
1. The squared diameter is exact, no two corners are farther apart, and the two that are named are that far apart.
2. The whole part fits inside each rectangle and between the jaws of the width, and the corners that are named touch them.
3. However the part lies, no direction is thinner than the width, and no rectangle has less area or less perimeter than the one that's returned for it.
4. Rounding never picks a winner, and a tie goes to the earliest edge.
5. An outline with a dent is never measured, and the refusal names the dent. A convex outline is never refused.
6. The part passes through the slot at the rotations that are reported, and at no others. That includes those at which it touches both walls, and only the ranges' ends are rounded.
7. No outline within the bounds makes a call overflow, crash or hang.

## Other rules
- An outline's direction of travel is the sign of its area, and counterclockwise if that's 0. A dent is a turn against it. Of several dents and spikes, the lowest-numbered is named.
- Only a corner at which the outline really turns is named as a contact or a dent. Of a run of equal corners that's the last, so a closing copy of corner 0 goes by 0.
- An edge of no length is never named. An edge that's only part of a side can be.
- Where a whole side touches a jaw, the lower-numbered of its ends is named.
- Of several farthest pairs, the one with the lowest first corner is named, and then the lowest second.
- Of several pairs that would jam at a range's end, the one that's farthest apart is named.
- A slot's ranges are sorted by their ends, which are at least 0 and less than pi.
