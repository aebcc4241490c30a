// Finds the rotations at which an outline can slide through a slot.
//
// Two jaws roll through half a turn. For as long as they rest on the same two vertices, their
// distance can rise and then fall, but never the reverse. So every range of rotations has in it one
// at which a side lies along a wall, and whole numbers decide which ranges there are, and which
// ends are at rotation 0. Floats only place the other ends.

part of calipers

import math { pi }

// The distance between a slot's walls.
pub type Gap = Int where it >= 0

pub type Passage =
  | at_any_rotation
  | at_no_rotation
  // There's at least one range. They're in order, and each comes again after half a turn.
  | within(List<RotationRange>)

// Both ends are included. `to.angle` is at least 0 and less than pi, and `from.angle` is no
// greater, so a range that spans the outline's present position starts below 0. An end that's
// exactly at that position is exactly 0.
pub data RotationRange { from: Jam, to: Jam }

// A rotation at which the outline touches both walls, and the two corners that would jam if it
// turned any further. The lower-numbered corner is first.
pub data Jam { angle: F64, corners: (Size, Size) }

// How many radians rounding may put between a range's end and the same rotation as a caller works
// it out. It can't hide a jam, since the shortest within the bounds lasts 7e-10 radians.
const rounding = 1e-14

// Says whether a rotation is in this range, give or take any number of half turns. One that's
// within rounding of an end counts as that end, or an exact fit would only pass by luck.
pub fn RotationRange.has(self, angle: F64) -> Bool {
  (angle - @from.angle + rounding).floor_mod(pi) <= @to.angle - @from.angle + 2.0 * rounding
}

// Returns the rotations that let the outline slide along the y axis between two walls, which it may
// touch. A rotation is in radians, from the x axis toward the y axis.
pub fn Outline.through_slot(self, gap: Gap) -> Passage {
  claim never panics
  claim terminates
  claim result.is_true_of(@corners, gap)

  @wrap.through_slot(gap)
}

// Returns the rotations that let the whole scan through, as `Outline.through_slot` does.
pub fn Scan.through_slot(self, gap: Gap) -> Passage {
  claim never panics
  claim terminates
  claim result.is_true_of(@points, gap)
  claim result.jams_at_corners(@wrap)

  @wrap.through_slot(gap)
}

fn Wrap.through_slot(self, gap: Gap) -> Passage {
  claim result.is_true_of(@points, gap)
  claim result.jams_at_corners(self)

  proof diameter_decides(@points, @diameter(), gap)
  if i128(gap) * gap >= @diameter().squared { return :at_any_rotation }

  var ranges = @passing_ranges(gap)
  if ranges.is_empty() { return :at_no_rotation }

  ranges.sort_by(range => range.to.angle)
  :within(ranges)
}

// What a slot says agrees with the diameter and the width.
pub proof fn slot_agrees_with_calipers(outline: Outline, gap: Gap) {
  spec passage = outline.through_slot(gap)
  spec width = outline.width().squared
  claim (passage is :at_any_rotation) == (gap * gap >= outline.diameter().squared)
  claim (passage is :at_no_rotation) == (gap * gap * width.denominator < width.numerator)

  width_decides(outline.corners, direction_of(outline.width().direction), ratio_of(width), gap)
}

// Two parallel jaws that run in this heading, and the vertices that they rest on.
data Grip { heading: Vector, near: Size, far: Size }

// Turns the jaws until one of them lies along its next side, and moves it to that side's end.
inline fn Wrap.turn_jaws(self, grip: Grip) -> Grip {
  near_side = @side_from(grip.near)
  far_side = @side_from(grip.far).negated()
  if @winding.turn(near_side, far_side) > 0 {
    Grip { ..grip, heading: near_side, near: after(grip.near, @vertices.size) }
  } else {
    Grip { ..grip, heading: far_side, far: after(grip.far, @vertices.size) }
  }
}

// Returns the ranges that the jaws go through in half a turn. Each runs from one jam to the next.
fn Wrap.passing_ranges(self, gap: Gap) -> List<RotationRange> {
  proved require can_matter(gap), not always_slides_through(@points, gap)
  claim result.is_empty() == never_slides_through(@points, gap)
  claim @can_all_jam(result, gap)

  top = @roll_jaw(0, @winding.inward(@side_from(0)))
  var grip = Grip { heading: @side_from(0), near: 1, far: top }
  var ranges = List<RotationRange>()

  // The start of the range that the jaws have entered, and the end of any that they began in.
  var last_start: Limit? = none, first_end: Limit? = none
  spec first_grip = grip
  proof half_turn_begins(self, top)
  proof grip_begins(self, top, gap)
  for step in 0..@vertices.size {
    invariant @is_partway(top, step, grip.near, grip.far) and ranges.size <= step
    invariant grip.far != 1 or direction_of(grip.heading) == @side(0).negated()
    invariant @grips(direction_of(grip.heading), grip.near, grip.far)

    // Each limit names corners that are too far apart.
    invariant @can_all_jam(ranges, gap)
    invariant if last_start is some(start) { @can_jam_at(start.corners, gap) }
    invariant if first_end is some(end) { @can_jam_at(end.corners, gap) and ranges.size < step }

    // Until the first limit, every heading has been like the first. After it, one has fitted, and
    // each change between fitting and jamming has been noted.
    invariant if ranges.is_empty() and last_start is none and first_end is none {
      @is_alike_until(direction_of(grip.heading), gap)
        and @has_room(grip, gap) == @has_room(first_grip, gap)
    } else {
      not never_slides_through(@points, gap)
        and (last_start is not none) == @has_room(grip, gap)
        and (first_end is not none) == @has_room(first_grip, gap)
    }

    Grip { heading, near, far } = grip
    proof grip_goes_on(self, direction_of(heading), near, far, gap)
    proof half_turn_goes_on(self, top, step, near, far)
    proof jaw_slides_along_side(self, near, far, gap)
    proof long_span_can_jam(self, near, far, gap)
    span = @vertices[near].to(@vertices[far])
    grip = @turn_jaws(grip)
    prove direction_of(span) == @span(near, far)
    prove direction_of(grip.heading) == @next_heading(near, far)
    prove @has_room(grip, gap) == (leeway(direction_of(grip.heading), direction_of(span), gap) >= 0)
    if not has_limit_between(heading, grip.heading, span, gap) { continue }

    corners = (min(@turns[near], @turns[far]), max(@turns[near], @turns[far]))
    if limit_near(heading, span, corners, gap) is some(end) {
      if last_start is some(start) {
        ranges.push(range_between(start, end, @winding))
      } else {
        first_end = end
      }
    }

    last_start = limit_near(grip.heading, span, corners, gap)
  }

  proof half_turn_ends(self, top, gap)
  proof if ranges.is_empty() and last_start is none { half_turn_is_enough(self, top, gap) }

  // The jaws finish in a range just when they began in one. It's the same one, half a turn later.
  prove (last_start is none) == (first_end is none)
  if last_start is some(start) and first_end is some(end) {
    ranges.push(range_between(start, Limit { ..end, heading: end.heading.negated() }, @winding))
  }

  ranges
}

// Returns a number that has the sign of the room to spare, when walls that run in this heading have
// the two ends of a span between them.
fn room(heading: Vector, span: Vector, gap: Gap) -> i128 {
  proved require can_matter(gap)
  claim result == leeway(direction_of(heading), direction_of(span), gap)

  across = i128(heading.cross(span))
  i128(gap) * gap * heading.dot(heading) - across * across
}

// Says whether a range starts or ends while the walls turn around a span from one heading to the
// other.
fn has_limit_between(from: Vector, to: Vector, span: Vector, gap: Gap) -> Bool {
  proved require can_matter(gap)

  spec fits_before = leeway(direction_of(from), direction_of(span), gap) >= 0
  spec fits_after = leeway(direction_of(to), direction_of(span), gap) >= 0
  claim result == not is_uneventful(direction_of(from), direction_of(to), direction_of(span), gap)
  claim if result {
    direction_of(span).squared() > gap * gap and (fits_before or fits_after)
  } else {
    fits_before == fits_after
  }

  // A span that's no longer than the gap fits at both headings.
  proof short_span_fits(direction_of(from), direction_of(span), gap)
  proof short_span_fits(direction_of(to), direction_of(span), gap)
  if span.dot(span) <= gap * gap { return false }

  fits = room(from, span, gap) >= 0
  if fits != (room(to, span, gap) >= 0) { return true }

  // One that fits at both can still jam on the way, as it passes broadside.
  fits and from.dot(span) < 0 and to.dot(span) > 0
}

// One end of a range.
data Limit {
  // The last heading in the range at which a jaw lies along a side.
  heading: Vector,

  // How many radians the jaws can turn beyond that, and the corners that then jam.
  slack: F64,
  corners: (Size, Size),

  // They jam at exactly rotation 0, which the rounded slack can't show.
  is_at_zero: Bool,
}

// Returns none if the span doesn't fit at this heading.
fn limit_near(heading: Vector, span: Vector, corners: (Size, Size), gap: Gap) -> Limit? {
  proved require can_matter(gap), direction_of(span).squared() > gap * gap
  claim (result is none) == (leeway(direction_of(heading), direction_of(span), gap) < 0)
  claim if result is some(limit) { limit.corners == corners }

  spare = room(heading, span, gap)
  if spare < 0 { return none }

  // The slack is the angle of (along, across), taken from the angle of (excess, gap). Its sine is
  // rearranged so that no floats are subtracted, which makes it exactly 0 for an exact fit.
  along = F64(heading.dot(span).abs())
  across = F64(heading.cross(span).abs())
  excess = F64(span.dot(span) - gap * gap).sqrt()
  sine = F64(span.dot(span)) * F64(spare) / (along * F64(gap) + across * excess)
  cosine = along * excess + across * F64(gap)
  Limit {
    heading,
    slack: sine.atan2(cosine),
    corners,
    is_at_zero: jams_at_zero(heading, span, gap),
  }
}

// Says whether a span that fits at this heading jams just as the walls come to run along the y
// axis. It touches both walls once on each side of broadside, so that has to be on the same side.
fn jams_at_zero(heading: Vector, span: Vector, gap: Gap) -> Bool {
  span.x.abs() == gap and lean(heading, span) == lean(Vector { x: 0, y: 1 }, span)
}

// Returns 1 if a span leans to the left of walls that run in this heading, and -1 if to the right.
fn lean(heading: Vector, span: Vector) -> Int {
  heading.cross(span).sign() * heading.dot(span).sign()
}

// Returns the rotations between the limit where the jaws enter a range and that where they leave.
fn range_between(start: Limit, end: Limit, winding: Winding) -> RotationRange {
  // Turning the jaws one way is the same as turning the outline the other.
  (low, high) = match winding {
    :counterclockwise => (end, start)
    :clockwise => (start, end)
  }

  between = F64(low.heading.cross(high.heading).abs()).atan2(F64(low.heading.dot(high.heading)))
  to = high.jam_near((upright_rotation(high.heading) + high.slack).floor_mod(pi))
  from = low.jam_near(to.angle - (low.slack + between + high.slack))
  RotationRange { from, to }
}

// Rounding mustn't decide which side of 0 an end is on.
fn Limit.jam_near(self, rounded_angle: F64) -> Jam {
  Jam { angle: if @is_at_zero { 0.0 } else { rounded_angle }, corners: @corners }
}

// Returns the rotation, from 0 up to pi, that makes a heading parallel to the y axis.
fn upright_rotation(heading: Vector) -> F64 {
  rightward = if (heading.x, heading.y) > (0, 0) { heading } else { heading.negated() }
  F64(rightward.x).atan2(F64(rightward.y))
}
