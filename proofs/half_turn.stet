// Why the slot's jaws end their half turn in each other's places, so that every range that starts
// also ends.

part of calipers

// A wider gap lets every outline through, and its square could overflow.
spec fn can_matter(gap: Int) -> Bool { gap * gap < 8 * max_coordinate * max_coordinate }

// It's negative if a span is too wide for walls that run in this heading.
spec fn leeway(heading: Direction, span: Direction, gap: Int) -> Int {
  across = sweep(:counterclockwise, heading, span)
  gap * gap * heading.squared() - across * across
}

spec fn is_jam(from: Direction, to: Direction, span: Direction, gap: Int) -> Bool {
  if from.dot(span) < 0 and to.dot(span) > 0 {
    span.squared() > gap * gap
  } else {
    leeway(from, span, gap) < 0 or leeway(to, span, gap) < 0
  }
}

proof fn short_span_fits(heading: Direction, span: Direction, gap: Int) {
  claim if span.squared() <= gap * gap { leeway(heading, span, gap) >= 0 }

  prove leeway(heading, span, gap)
    == (gap * gap - span.squared()) * heading.squared() + heading.dot(span) * heading.dot(span)
}

spec fn Wrap.can_jam_at(self, pair: (Size, Size), gap: Int) -> Bool {
  can_jam(@points, pair, gap) and @has_corners(pair)
}

spec fn Wrap.can_all_jam(self, ranges: [RotationRange], gap: Int) -> Bool {
  every range in ranges {
    @can_jam_at(range.from.corners, gap) and @can_jam_at(range.to.corners, gap)
  }
}

spec fn Wrap.span(self, near: Int, far: Int) -> Direction { aim(@vertices[near], @vertices[far]) }

proof fn long_span_can_jam(wrap: Wrap, near: Int, far: Int, gap: Int) {
  require 0 <= near < wrap.vertices.size, 0 <= far < wrap.vertices.size

  spec a = wrap.turns[near]
  spec b = wrap.turns[far]
  claim if wrap.span(near, far).squared() > gap * gap {
    wrap.can_jam_at((min(a, b), max(a, b)), gap)
  }
}

// The two vertices that are gripped fit between walls that run in the jaws' heading.
spec fn Wrap.has_room(self, grip: Grip, gap: Int) -> Bool {
  leeway(direction_of(grip.heading), @span(grip.near, grip.far), gap) >= 0
}

// Moving a jaw to the other end of the side that it lies along doesn't change the room.
proof fn jaw_slides_along_side(wrap: Wrap, near: Int, far: Int, gap: Int) {
  require 0 <= near < wrap.vertices.size, 0 <= far < wrap.vertices.size

  spec count = wrap.vertices.size
  claim leeway(wrap.side(near), wrap.span(successor(near, count), far), gap)
    == leeway(wrap.side(near), wrap.span(near, far), gap)
  claim leeway(wrap.side(far).negated(), wrap.span(near, successor(far, count)), gap)
    == leeway(wrap.side(far).negated(), wrap.span(near, far), gap)
}

// How far one side climbs away from the line of another.
spec fn Wrap.rise(self, base: Int, side: Int) -> Int { sweep(@winding, @side(base), @side(side)) }

proof fn sides_turn_inward(wrap: Wrap, at: Int) {
  require 0 <= at < wrap.vertices.size
  claim wrap.rise(predecessor(at, wrap.vertices.size), at) > 0
}

proof fn rise_is_level(wrap: Wrap, base: Int, side: Int) {
  require 0 <= base < wrap.vertices.size, 0 <= side < wrap.vertices.size
  claim wrap.rise(base, side)
    == level(wrap.vertex_after(side), wrap.into_side(base))
      - level(wrap.vertices[side], wrap.into_side(base))
}

// Once the sides stop climbing away from a base, they fall all the way back to it.
proof fn keeps_falling(wrap: Wrap, base: Int, from: Int, to: Int) {
  require 0 <= base < from <= to < wrap.vertices.size, wrap.rise(base, from) <= 0
  require base > 0 or to < wrap.vertices.size - 1
  decreases to
  claim wrap.rise(base, successor(to, wrap.vertices.size)) < 0

  if to > from { keeps_falling(wrap, base, from, to - 1) }
  next = successor(to, wrap.vertices.size)
  if next == 0 {
    // The last side falls to vertex 0, which comes before the base.
    triple_is_ordered(wrap.vertices, wrap.winding, 0, base, base + 1)
  } else {
    triple_is_ordered(wrap.vertices, wrap.winding, base, base + 1, next)
  }

  has_no_valley(wrap, base, to)
}

proof fn has_no_valley(wrap: Wrap, base: Int, side: Int) {
  require 0 <= base < wrap.vertices.size, 0 <= side < wrap.vertices.size
  require wrap.rise(base, side) <= 0
  require twice_area(
    wrap.winding,
    wrap.vertices[base],
    wrap.vertex_after(base),
    wrap.vertex_after(side),
  ) > 0
  claim wrap.rise(base, successor(side, wrap.vertices.size)) < 0

  next = successor(side, wrap.vertices.size)
  outward = wrap.into_side(base).negated()
  rise_is_level(wrap, base, side)
  if wrap.rise(base, next) >= 0 {
    summit_is_outermost(wrap, next, outward)
    is_within_reach(wrap.points, wrap.turns[base], outward)
    area_is_level(wrap, base, wrap.vertices[next], wrap.vertices[base])
  }
}

// The sides climb away from side 0 until they reach this vertex.
spec fn Wrap.is_top(self, top: Int) -> Bool {
  2 <= top < @vertices.size and @rise(0, top - 1) > 0 and @rise(0, top) <= 0
}

// With one of them moving at each step, the near jaw goes from vertex 1 to the top, and the far one
// from the top to vertex 1, where it arrives last.
spec fn Wrap.is_partway(self, top: Int, step: Int, near: Int, far: Int) -> Bool {
  far_steps = if far >= top { far - top } else { far + @vertices.size - top }
  1 <= near <= top
    and (top <= far < @vertices.size or far == 0 or (far == 1 and near == top))
    and step == near - 1 + far_steps
}

proof fn half_turn_begins(wrap: Wrap, top: Int) {
  require wrap.is_first_summit(top, wrap.into_side(0))
  claim wrap.is_top(top)

  count = wrap.vertices.size
  rise_is_level(wrap, 0, top)
  rise_is_level(wrap, 0, predecessor(top, count))
  sides_turn_inward(wrap, 0)
}

proof fn half_turn_goes_on(wrap: Wrap, top: Int, step: Int, near: Int, far: Int) {
  require wrap.is_top(top), wrap.is_partway(top, step, near, far), step < wrap.vertices.size

  spec count = wrap.vertices.size
  claim if sweep(wrap.winding, wrap.side(near), wrap.side(far).negated()) > 0 {
    wrap.is_partway(top, step + 1, successor(near, count), far)
  } else {
    wrap.is_partway(top, step + 1, near, successor(far, count))
  }

  prove wrap.rise(near, 0) == -wrap.rise(0, near)
  if near == top {
    // The near jaw waits at the top.
    if far > top and wrap.rise(top, far) < 0 { keeps_falling(wrap, top, far, count - 1) }
  } else if near < top - 1 and wrap.rise(0, near) <= 0 {
    // The far jaw waits at vertex 0.
    keeps_falling(wrap, 0, near, top - 2)
  }
}

proof fn half_turn_ends(wrap: Wrap, top: Int, gap: Int) {
  require wrap.is_top(top)
  claim leeway(wrap.side(0).negated(), wrap.span(top, 1), gap)
    == leeway(wrap.side(0), wrap.span(1, top), gap)
}
