// Why the slot's jaws end their half turn in each other's places, so that every range that starts
// also ends.

part of calipers

// A wider gap lets every outline through, and its square could overflow.
spec fn can_matter(gap: Int) -> Bool { gap * gap < 8 * max_coordinate * max_coordinate }

// It's negative if a span is too wide for walls that run in this heading.
spec fn leeway(heading: Direction, span: Direction, gap: Int) -> Int {
  across = sweep(:counterclockwise, heading, span)
  gap * gap * heading.squared() - across * across
}

spec fn is_jam(from: Direction, to: Direction, span: Direction, gap: Int) -> Bool {
  if from.dot(span) < 0 and to.dot(span) > 0 {
    span.squared() > gap * gap
  } else {
    leeway(from, span, gap) < 0 or leeway(to, span, gap) < 0
  }
}

proof fn short_span_fits(heading: Direction, span: Direction, gap: Int) {
  claim if span.squared() <= gap * gap { leeway(heading, span, gap) >= 0 }

  prove leeway(heading, span, gap)
    == (gap * gap - span.squared()) * heading.squared() + heading.dot(span) * heading.dot(span)
}

spec fn can_all_jam(corners: [Point], limits: [Limit], gap: Int) -> Bool {
  every limit in limits { can_jam(corners, limit.corners, gap) }
}

spec fn Outline.side(self, at: Int) -> Direction { departure(@vertices, at) }

spec fn Outline.span(self, near: Int, far: Int) -> Direction {
  aim(@vertices[near], @vertices[far])
}

proof fn long_span_can_jam(outline: Outline, near: Int, far: Int, gap: Int) {
  require 0 <= near < outline.vertices.size, 0 <= far < outline.vertices.size

  spec a = outline.turns[near]
  spec b = outline.turns[far]
  claim if outline.span(near, far).squared() > gap * gap {
    can_jam(outline.corners, (min(a, b), max(a, b)), gap)
  }
}

// It's 1 if these two vertices fit between walls that run in this heading, and otherwise 0.
spec fn Outline.count_fit(self, heading: Direction, near: Int, far: Int, gap: Int) -> Int {
  if leeway(heading, @span(near, far), gap) >= 0 { 1 } else { 0 }
}

// Moving a jaw to the other end of the side that it lies along doesn't change the room.
proof fn jaw_slides_along_side(outline: Outline, near: Int, far: Int, gap: Int) {
  require 0 <= near < outline.vertices.size, 0 <= far < outline.vertices.size

  spec count = outline.vertices.size
  claim leeway(outline.side(near), outline.span(successor(near, count), far), gap)
    == leeway(outline.side(near), outline.span(near, far), gap)
  claim leeway(outline.side(far).negated(), outline.span(near, successor(far, count)), gap)
    == leeway(outline.side(far).negated(), outline.span(near, far), gap)
}

// How far one side climbs away from the line of another.
spec fn Outline.rise(self, base: Int, side: Int) -> Int {
  sweep(@winding, @side(base), @side(side))
}

proof fn sides_turn_inward(outline: Outline, at: Int) {
  require 0 <= at < outline.vertices.size
  claim outline.rise(predecessor(at, outline.vertices.size), at) > 0

  previous = predecessor(at, outline.vertices.size)
  prove outline.side(previous) == aim(outline.vertices[previous], outline.vertices[at])
  prove outline.side(at) == aim(outline.vertices[at], outline.vertex_after(at))
}

proof fn rise_is_level(outline: Outline, base: Int, side: Int) {
  require 0 <= base < outline.vertices.size, 0 <= side < outline.vertices.size
  claim outline.rise(base, side)
    == level(outline.vertex_after(side), outline.into_side(base))
      - level(outline.vertices[side], outline.into_side(base))
}

// Once the sides stop climbing away from a base, they fall all the way back to it.
proof fn keeps_falling(outline: Outline, base: Int, from: Int, to: Int) {
  require 0 <= base < from <= to < outline.vertices.size, outline.rise(base, from) <= 0
  require base > 0 or to < outline.vertices.size - 1
  decreases to
  claim outline.rise(base, successor(to, outline.vertices.size)) < 0

  if to > from { keeps_falling(outline, base, from, to - 1) }
  next = successor(to, outline.vertices.size)
  if next == 0 {
    // The last side falls to vertex 0, which comes before the base.
    triple_is_ordered(outline.vertices, outline.winding, 0, base, base + 1)
  } else {
    triple_is_ordered(outline.vertices, outline.winding, base, base + 1, next)
  }

  has_no_valley(outline, base, to)
}

proof fn has_no_valley(outline: Outline, base: Int, side: Int) {
  require 0 <= base < outline.vertices.size, 0 <= side < outline.vertices.size
  require outline.rise(base, side) <= 0
  require depth(
    outline.winding,
    outline.vertices[base],
    outline.vertex_after(base),
    outline.vertex_after(side),
  ) > 0
  claim outline.rise(base, successor(side, outline.vertices.size)) < 0

  next = successor(side, outline.vertices.size)
  outward = outline.into_side(base).negated()
  rise_is_level(outline, base, side)
  rise_is_level(outline, base, next)
  if outline.rise(base, next) >= 0 {
    summit_is_outermost(outline, next, outward)
    is_within_reach(outline.corners, outline.turns[base], outward)
    depth_is_level(outline, base, outline.vertices[next], outline.vertices[base])
  }
}

// The sides climb away from side 0 until they reach this vertex.
spec fn Outline.is_top(self, top: Int) -> Bool {
  2 <= top < @vertices.size and @rise(0, top - 1) > 0 and @rise(0, top) <= 0
}

// With one of them moving at each step, the near jaw goes from vertex 1 to the top, and the far one
// from the top to vertex 1, where it arrives last.
spec fn Outline.is_partway(self, top: Int, step: Int, near: Int, far: Int) -> Bool {
  far_steps = if far >= top { far - top } else { far + @vertices.size - top }
  1 <= near <= top
    and (top <= far < @vertices.size or far == 0 or (far == 1 and near == top))
    and step == near - 1 + far_steps
}

proof fn half_turn_begins(outline: Outline, top: Int) {
  require outline.is_first_summit(top, outline.into_side(0))
  claim outline.is_top(top)

  count = outline.vertices.size
  rise_is_level(outline, 0, top)
  rise_is_level(outline, 0, predecessor(top, count))
  sides_turn_inward(outline, 0)
}

proof fn half_turn_goes_on(outline: Outline, top: Int, step: Int, near: Int, far: Int) {
  require outline.is_top(top),
    outline.is_partway(top, step, near, far),
    step < outline.vertices.size

  spec count = outline.vertices.size
  claim if sweep(outline.winding, outline.side(near), outline.side(far).negated()) > 0 {
    outline.is_partway(top, step + 1, successor(near, count), far)
  } else {
    outline.is_partway(top, step + 1, near, successor(far, count))
  }

  prove outline.rise(near, 0) == -outline.rise(0, near)
  if near == top {
    // The near jaw waits at the top.
    if far > top and outline.rise(top, far) < 0 { keeps_falling(outline, top, far, count - 1) }
  } else if near < top - 1 and outline.rise(0, near) <= 0 {
    // The far jaw waits at vertex 0.
    keeps_falling(outline, 0, near, top - 2)
  }
}

proof fn half_turn_ends(outline: Outline, top: Int, gap: Int) {
  require outline.is_top(top)
  claim leeway(outline.side(0).negated(), outline.span(top, 1), gap)
    == leeway(outline.side(0), outline.span(1, top), gap)
}
