// Why a farthest pair of corners is always the start of a side and the vertex that's opposite it.

part of calipers

// The start of this side is within a squared distance of whatever is opposite it.
spec fn Wrap.is_covered(self, side: Int, limit: Int) -> Bool {
  0 <= side < @vertices.size and every at in 0..@vertices.size {
    if @is_first_summit(at, @into_side(side)) {
      squared_distance(@vertices[side], @vertices[at]) <= limit
    }
  }
}

proof fn rising_ends_meet(
  winding: Winding,
  toward: Direction,
  a: Point,
  b: Point,
  c: Point,
  d: Point,
) {
  require level(a, toward) < level(b, toward), level(c, toward) < level(d, toward)
  require level(b, toward) == level(d, toward)
  require twice_area(winding, a, b, d) >= 0, twice_area(winding, c, d, b) >= 0
  claim b == d

  aside = toward.x * (d.y - b.y) - toward.y * (d.x - b.x)
  signs_match(
    toward.squared(),
    twice_area(:counterclockwise, a, b, d),
    level(b, toward) - level(a, toward),
    aside,
  )
  signs_match(
    toward.squared(),
    -twice_area(:counterclockwise, c, d, b),
    level(d, toward) - level(c, toward),
    aside,
  )
}

proof fn first_summit_is_unique(wrap: Wrap, toward: Direction, at: Int, other: Int) {
  require wrap.is_first_summit(at, toward), wrap.is_first_summit(other, toward)
  claim wrap.vertices[at] == wrap.vertices[other]

  summit_is_outermost(wrap, at, toward)
  summit_is_outermost(wrap, other, toward)
  rising_ends_meet(
    wrap.winding,
    toward,
    wrap.vertex_before(at),
    wrap.vertices[at],
    wrap.vertex_before(other),
    wrap.vertices[other],
  )
}

proof fn opposite_covers(wrap: Wrap, side: Int, opposite: Int, limit: Int) {
  require 0 <= side < wrap.vertices.size, wrap.is_first_summit(opposite, wrap.into_side(side))
  require squared_distance(wrap.vertices[side], wrap.vertices[opposite]) <= limit
  claim wrap.is_covered(side, limit)

  prove every at in 0..wrap.vertices.size {
    if wrap.is_first_summit(at, wrap.into_side(side)) {
      wrap.vertices[at] == wrap.vertices[opposite]
    }
  } by {
    first_summit_is_unique(wrap, wrap.into_side(side), at, opposite)
  }
}

// Another point that's at least as far along the line from a through b is farther from a.
proof fn beyond_is_farther(a: Point, b: Point, other: Point) {
  claim if other != b and level(other, aim(a, b)) >= level(b, aim(a, b)) {
    squared_distance(a, other) > squared_distance(a, b)
  }
}

// Neither neighbor of a vertex is farther from the point.
spec fn Wrap.is_far_end(self, at: Int, point: Point) -> Bool {
  0 <= at < @vertices.size
    and squared_distance(point, @vertex_before(at)) <= squared_distance(point, @vertices[at])
    and squared_distance(point, @vertex_after(at)) <= squared_distance(point, @vertices[at])
}

proof fn climbs_to_far_end(
  winding: Winding,
  toward: Direction,
  start: Point,
  end: Point,
  a: Point,
  b: Point,
  c: Point,
) {
  require twice_area(winding, a, b, c) > 0, level(start, toward) < level(end, toward)
  require level(a, toward) < level(b, toward), level(c, toward) < level(b, toward)
  require twice_area(winding, start, end, c) <= twice_area(winding, start, end, b)
  claim twice_area(winding, start, end, a) < twice_area(winding, start, end, b)

  prove (twice_area(winding, start, end, b) - twice_area(winding, start, end, a))
      * (level(b, toward) - level(c, toward))
    == twice_area(winding, a, b, c) * (level(end, toward) - level(start, toward))
      + (twice_area(winding, start, end, b) - twice_area(winding, start, end, c))
        * (level(b, toward) - level(a, toward))
}

proof fn far_end_is_opposite(wrap: Wrap, side: Int, at: Int) {
  require 0 <= side < wrap.vertices.size,
    wrap.is_far_end(at, wrap.vertices[side]),
    wrap.is_far_end(side, wrap.vertices[at])
  require level(wrap.vertex_after(at), wrap.into_side(side))
    <= level(wrap.vertices[at], wrap.into_side(side))
  claim wrap.is_first_summit(at, wrap.into_side(side))

  start = wrap.vertices[side]
  far = wrap.vertices[at]
  area_is_level(wrap, side, far, wrap.vertex_after(at))
  beyond_is_farther(start, far, wrap.vertex_before(at))
  beyond_is_farther(start, far, wrap.vertex_after(at))
  beyond_is_farther(far, start, wrap.vertex_after(side))
  climbs_to_far_end(
    wrap.winding,
    aim(start, far),
    start,
    wrap.vertex_after(side),
    wrap.vertex_before(at),
    far,
    wrap.vertex_after(at),
  )
}

// Moves either end of the pair to a neighbor for as long as that lengthens it.
proof fn vertices_are_covered(wrap: Wrap, limit: Int, a: Int, b: Int) {
  require every side in 0..wrap.vertices.size { wrap.is_covered(side, limit) }
  require 0 <= a < wrap.vertices.size, 0 <= b < wrap.vertices.size
  decreases 8 * max_coordinate * max_coordinate
    - squared_distance(wrap.vertices[a], wrap.vertices[b])
  claim squared_distance(wrap.vertices[a], wrap.vertices[b]) <= limit

  count = wrap.vertices.size
  start = wrap.vertices[a]
  end = wrap.vertices[b]
  if squared_distance(start, wrap.vertex_before(b)) > squared_distance(start, end) {
    vertices_are_covered(wrap, limit, a, predecessor(b, count))
  } else if squared_distance(start, wrap.vertex_after(b)) > squared_distance(start, end) {
    vertices_are_covered(wrap, limit, a, successor(b, count))
  } else if squared_distance(end, wrap.vertex_before(a)) > squared_distance(end, start) {
    vertices_are_covered(wrap, limit, b, predecessor(a, count))
  } else if squared_distance(end, wrap.vertex_after(a)) > squared_distance(end, start) {
    vertices_are_covered(wrap, limit, b, successor(a, count))
  } else if level(wrap.vertex_after(b), wrap.into_side(a)) <= level(end, wrap.into_side(a)) {
    // As the jaws turn, the side that starts at a is the first to lie along one.
    far_end_is_opposite(wrap, a, b)
  } else {
    far_end_is_opposite(wrap, b, a)
  }
}

spec fn Wrap.vertex_beyond(self, from: Point, to: Point) -> Int {
  peak(@vertices, aim(from, to), @vertices.size)
}

proof fn some_vertex_is_as_far(wrap: Wrap, from: Point, corner: Int) {
  require 0 <= corner < wrap.points.size
  claim squared_distance(from, wrap.points[corner])
    <= squared_distance(from, wrap.vertices[wrap.vertex_beyond(from, wrap.points[corner])])

  to = wrap.points[corner]
  summit_is_outermost(wrap, wrap.vertex_beyond(from, to), aim(from, to))
  beyond_is_farther(from, to, wrap.vertices[wrap.vertex_beyond(from, to)])
}

proof fn corners_are_covered(wrap: Wrap, limit: Int) {
  require every side in 0..wrap.vertices.size { wrap.is_covered(side, limit) }
  claim every a in 0..wrap.points.size {
    every b in 0..wrap.points.size { squared_distance(wrap.points[a], wrap.points[b]) <= limit }
  } by {
    some_vertex_is_as_far(wrap, wrap.points[a], b)
    past_b = wrap.vertex_beyond(wrap.points[a], wrap.points[b])
    some_vertex_is_as_far(wrap, wrap.vertices[past_b], a)
    vertices_are_covered(
      wrap,
      limit,
      past_b,
      wrap.vertex_beyond(wrap.vertices[past_b], wrap.points[a]),
    )
  }
}
