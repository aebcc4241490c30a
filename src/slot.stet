// Finds the rotations at which an outline can slide through a slot.
//
// Two jaws roll through half a turn. For as long as they rest on the same two vertices, their
// distance can rise and then fall, but never the reverse. So every range of rotations has in it one
// at which a side lies along a wall, and whole numbers decide which ranges there are, and which
// ends are at rotation 0. Floats only place the other ends.

part of calipers

import math { pi }

// The distance between a slot's walls.
pub type Gap = Int where it >= 0

pub type Passage =
  | at_any_rotation
  | at_no_rotation
  // There's at least one range. They're in order, and each comes again after half a turn.
  | within(List<RotationRange>)

// Both ends are included. `to.angle` is at least 0 and less than pi, and `from.angle` is no
// greater, so a range that spans the outline's present position starts below 0. An end that's
// exactly at that position is exactly 0.
pub data RotationRange { from: Jam, to: Jam }

// A rotation at which the outline touches both walls, and the two corners that would jam if it
// turned any further. The lower-numbered corner is first.
pub data Jam { angle: F64, corners: (Size, Size) }

// How many radians rounding may put between a range's end and the same rotation as a caller works
// it out. It can't hide a jam, since the shortest within the bounds lasts 7e-10 radians.
const rounding = 1e-14

// Says whether a rotation is in this range, give or take any number of half turns. One that's
// within rounding of an end counts as that end, or an exact fit would only pass by luck.
pub fn RotationRange.has(self, angle: F64) -> Bool {
  (angle - @from.angle + rounding).floor_mod(pi) <= @to.angle - @from.angle + 2.0 * rounding
}

// Returns the rotations that let the outline slide along the y axis between two walls, which it may
// touch. A rotation is in radians, from the x axis toward the y axis.
pub fn Outline.through_slot(self, gap: Gap) -> Passage {
  claim never panics
  claim terminates
  claim result.is_true_of(@corners, gap)

  @wrap.through_slot(gap)
}

// Returns the rotations that let the whole scan through, as `Outline.through_slot` does.
pub fn Scan.through_slot(self, gap: Gap) -> Passage {
  claim never panics
  claim terminates
  claim result.is_true_of(@points, gap)
  claim result.jams_at_corners(@wrap)

  @wrap.through_slot(gap)
}

fn Wrap.through_slot(self, gap: Gap) -> Passage {
  claim result.is_true_of(@points, gap)
  claim result.jams_at_corners(self)

  proof diameter_decides(@points, @diameter(), gap)
  if i128(gap) * gap >= @diameter().squared { return :at_any_rotation }

  (starts, ends) = @range_limits(gap)
  if starts.is_empty() { return :at_no_rotation }

  // Turning the jaws one way is the same as turning the outline the other.
  var ranges = List.filled_by(starts.size, at => match @winding {
    :counterclockwise => range_between(ends[at], starts[at], gap)
    :clockwise => range_between(starts[at], ends[at], gap)
  })

  ranges.sort_by(range => range.to.angle)
  :within(ranges)
}

// What a slot says agrees with the diameter and the width.
pub proof fn slot_agrees_with_calipers(outline: Outline, gap: Gap) {
  spec passage = outline.through_slot(gap)
  spec width = outline.width().squared
  claim (passage is :at_any_rotation) == (gap * gap >= outline.diameter().squared)
  claim (passage is :at_no_rotation) == (gap * gap * width.denominator < width.numerator)

  width_decides(outline.corners, direction_of(outline.width().direction), ratio_of(width), gap)
}

// It says rightly whether every rotation passes, or none. Otherwise its ranges end at corners that
// can jam.
spec fn Passage.is_true_of(self, points: [Point], gap: Int) -> Bool {
  (self is :at_any_rotation) == always_slides_through(points, gap)
    and (self is :at_no_rotation) == never_slides_through(points, gap)
    and if self is :within(ranges) {
      ranges.size > 0 and every range in ranges {
        can_jam(points, range.from.corners, gap) and can_jam(points, range.to.corners, gap)
      }
    } else {
      true
    }
}

spec fn Passage.jams_at_corners(self, wrap: Wrap) -> Bool {
  :within(ranges) = self else return true
  every range in ranges {
    wrap.has_corners(range.from.corners) and wrap.has_corners(range.to.corners)
  }
}

// These are two corners, in order, that are farther apart than the gap.
spec fn can_jam(corners: [Point], pair: (Size, Size), gap: Int) -> Bool {
  pair.0 < pair.1 < corners.size and squared_distance(corners[pair.0], corners[pair.1]) > gap * gap
}

// One end of a range: the last heading in it at which a jaw lies along a side, how many radians the
// jaws can turn beyond that, and the corners that then jam, with the vector between them.
data Limit { heading: Vector, slack: F64, corners: (Size, Size), span: Vector }

// Returns where each range starts and ends, in the direction that the jaws turn.
fn Wrap.range_limits(self, gap: Gap) -> (List<Limit>, List<Limit>) {
  proved require can_matter(gap), not always_slides_through(@points, gap)
  claim result.0.size == result.1.size
  claim result.0.is_empty() == never_slides_through(@points, gap)
  claim @can_all_jam(result.0, gap) and @can_all_jam(result.1, gap)

  var starts = List<Limit>(), ends = List<Limit>()
  var heading = @side_from(0)
  var near: Size = 1, far = @roll_jaw(0, @winding.inward(heading))
  var is_wrapped = false
  spec top = far
  proof half_turn_begins(self, top)
  proof grip_begins(self, top, gap)
  for step in 0..@vertices.size {
    invariant @is_partway(top, step, near, far)
    invariant far != 1 or direction_of(heading) == @side(0).negated()

    // A step adds at most one of each, and there's an end to move if the jaws began inside a range.
    invariant starts.size <= step and ends.size <= step and (ends.size > 0 or not is_wrapped)

    // Each limit names corners that are too far apart.
    invariant @can_all_jam(starts, gap) and @can_all_jam(ends, gap)

    // Each change between fitting and jamming has been noted.
    invariant starts.size + @count_fit(@side(0), 1, top, gap)
      == ends.size + @count_fit(direction_of(heading), near, far, gap)
    invariant @grips(direction_of(heading), near, far)

    // Until the first change, every heading has been like the first. After it, one has fitted.
    invariant if starts.is_empty() and ends.is_empty() {
      @is_alike_until(direction_of(heading), gap)
    } else {
      not never_slides_through(@points, gap)
    }

    proof grip_goes_on(self, direction_of(heading), near, far, gap)
    proof half_turn_goes_on(self, top, step, near, far)
    proof jaw_slides_along_side(self, near, far, gap)
    proof long_span_can_jam(self, near, far, gap)
    span = @vertices[near].to(@vertices[far])
    corners = (min(@turns[near], @turns[far]), max(@turns[near], @turns[far]))

    // The jaws turn until one of them lies along its next side.
    var next = @side_from(near)
    far_side = @side_from(far).negated()
    if @winding.turn(next, far_side) > 0 {
      near = after(near, @vertices.size)
    } else {
      next = far_side
      far = after(far, @vertices.size)
    }

    if jams_between(heading, next, span, gap) {
      if limit_near(heading, span, corners, gap) is some(end) {
        if starts.is_empty() { is_wrapped = true }
        ends.push(end)
      }

      if limit_near(next, span, corners, gap) is some(start) { starts.push(start) }
    }

    heading = next
  }

  proof half_turn_ends(self, top, gap)
  proof if starts.is_empty() { half_turn_is_enough(self, top, gap) }

  // If the jaws began inside a range, they met its end first, and its start half a turn later.
  if is_wrapped {
    end = ends.remove(0)
    ends.push(Limit { ..end, heading: end.heading.negated() })
  }

  (starts, ends)
}

// Returns a number that has the sign of the room to spare, when walls that run in this heading have
// the two ends of a span between them.
fn room(heading: Vector, span: Vector, gap: Gap) -> i128 {
  proved require can_matter(gap)
  claim result == leeway(direction_of(heading), direction_of(span), gap)

  across = i128(heading.cross(span))
  i128(gap) * gap * heading.dot(heading) - across * across
}

// Says whether a span is too wide for the gap at any heading from one to the other.
fn jams_between(from: Vector, to: Vector, span: Vector, gap: Gap) -> Bool {
  proved require can_matter(gap)
  claim result == is_jam(direction_of(from), direction_of(to), direction_of(span), gap)
  claim if result {
    direction_of(span).squared() > gap * gap
  } else {
    leeway(direction_of(from), direction_of(span), gap) >= 0
      and leeway(direction_of(to), direction_of(span), gap) >= 0
  }

  // A span that's no longer than the gap fits at both headings.
  proof short_span_fits(direction_of(from), direction_of(span), gap)
  proof short_span_fits(direction_of(to), direction_of(span), gap)
  passes_broadside = from.dot(span) < 0 and to.dot(span) > 0
  if passes_broadside { return span.dot(span) > gap * gap }
  room(from, span, gap) < 0 or room(to, span, gap) < 0
}

// Returns none if the span doesn't fit at this heading.
fn limit_near(heading: Vector, span: Vector, corners: (Size, Size), gap: Gap) -> Limit? {
  proved require can_matter(gap), direction_of(span).squared() > gap * gap
  claim (result is none) == (leeway(direction_of(heading), direction_of(span), gap) < 0)
  claim if result is some(limit) { limit.corners == corners }

  spare = room(heading, span, gap)
  if spare < 0 { return none }

  // The slack is the angle of (along, across), taken from the angle of (excess, gap). Its sine is
  // rearranged so that no floats are subtracted, which makes it exactly 0 for an exact fit.
  along = F64(heading.dot(span).abs())
  across = F64(heading.cross(span).abs())
  excess = F64(span.dot(span) - gap * gap).sqrt()
  sine = F64(span.dot(span)) * F64(spare) / (along * F64(gap) + across * excess)
  cosine = along * excess + across * F64(gap)
  Limit { heading, slack: sine.atan2(cosine), corners, span }
}

fn range_between(low: Limit, high: Limit, gap: Gap) -> RotationRange {
  // Rounding mustn't decide which side of 0 an end is on. A span that touches both walls as it lies
  // can't be turned back if it slopes up, or forward if it slopes down.
  starts_at_zero = low.span.x.abs() == gap and low.span.x * low.span.y > 0
  ends_at_zero = high.span.x.abs() == gap and high.span.x * high.span.y < 0

  between = F64(low.heading.cross(high.heading).abs()).atan2(F64(low.heading.dot(high.heading)))
  to = if ends_at_zero { 0.0 } else { (upright_rotation(high.heading) + high.slack).floor_mod(pi) }
  from = if starts_at_zero { 0.0 } else { to - (low.slack + between + high.slack) }
  RotationRange {
    from: Jam { angle: from, corners: low.corners },
    to: Jam { angle: to, corners: high.corners },
  }
}

// Returns the rotation, from 0 up to pi, that makes a heading parallel to the y axis.
fn upright_rotation(heading: Vector) -> F64 {
  rightward = if (heading.x, heading.y) > (0, 0) { heading } else { heading.negated() }
  F64(rightward.x).atan2(F64(rightward.y))
}
