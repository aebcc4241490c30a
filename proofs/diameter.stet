// Why a farthest pair of corners is always the start of a side and the vertex that's opposite it.

part of calipers

spec fn Outline.into_side(self, side: Int) -> Direction {
  x = @vertex_after(side).x - @vertices[side].x
  y = @vertex_after(side).y - @vertices[side].y
  if @winding is :counterclockwise { Direction { x: -y, y: x } } else { Direction { x: y, y: -x } }
}

// The start of this side is within a squared distance of whatever is opposite it.
spec fn Outline.is_covered(self, side: Int, limit: Int) -> Bool {
  0 <= side < @vertices.size and every at in 0..@vertices.size {
    if @is_first_summit(at, @into_side(side)) {
      squared_distance(@vertices[side], @vertices[at]) <= limit
    }
  }
}

proof fn signs_match(scale: Int, value: Int, other_scale: Int, other: Int) {
  require scale > 0, other_scale > 0, scale * value == other_scale * other
  claim value.sign() == other.sign()
}

proof fn rising_ends_meet(
  winding: Winding,
  toward: Direction,
  a: Point,
  b: Point,
  c: Point,
  d: Point,
) {
  require level(a, toward) < level(b, toward), level(c, toward) < level(d, toward)
  require level(b, toward) == level(d, toward)
  require depth(winding, a, b, d) >= 0, depth(winding, c, d, b) >= 0
  claim b == d

  aside = toward.x * (d.y - b.y) - toward.y * (d.x - b.x)
  signs_match(
    toward.squared(),
    depth(:counterclockwise, a, b, d),
    level(b, toward) - level(a, toward),
    aside,
  )
  signs_match(
    toward.squared(),
    -depth(:counterclockwise, c, d, b),
    level(d, toward) - level(c, toward),
    aside,
  )
}

proof fn first_summit_is_unique(outline: Outline, toward: Direction, at: Int, other: Int) {
  require outline.is_first_summit(at, toward), outline.is_first_summit(other, toward)
  claim outline.vertices[at] == outline.vertices[other]

  summit_is_outermost(outline, at, toward)
  summit_is_outermost(outline, other, toward)
  rising_ends_meet(
    outline.winding,
    toward,
    outline.vertex_before(at),
    outline.vertices[at],
    outline.vertex_before(other),
    outline.vertices[other],
  )
}

proof fn opposite_covers(outline: Outline, side: Int, opposite: Int, limit: Int) {
  require 0 <= side < outline.vertices.size,
    outline.is_first_summit(opposite, outline.into_side(side))
  require squared_distance(outline.vertices[side], outline.vertices[opposite]) <= limit
  claim outline.is_covered(side, limit)

  prove every at in 0..outline.vertices.size {
    if outline.is_first_summit(at, outline.into_side(side)) {
      outline.vertices[at] == outline.vertices[opposite]
    }
  } by {
    first_summit_is_unique(outline, outline.into_side(side), at, opposite)
  }
}

// Another point that's at least as far along the line from a through b is farther from a.
proof fn beyond_is_farther(a: Point, b: Point, other: Point) {
  claim if other != b and level(other, aim(a, b)) >= level(b, aim(a, b)) {
    squared_distance(a, other) > squared_distance(a, b)
  }
}

// Neither neighbor of a vertex is farther from the point.
spec fn Outline.is_far_end(self, at: Int, point: Point) -> Bool {
  0 <= at < @vertices.size
    and squared_distance(point, @vertex_before(at)) <= squared_distance(point, @vertices[at])
    and squared_distance(point, @vertex_after(at)) <= squared_distance(point, @vertices[at])
}

proof fn climbs_to_far_end(
  winding: Winding,
  toward: Direction,
  start: Point,
  end: Point,
  a: Point,
  b: Point,
  c: Point,
) {
  require depth(winding, a, b, c) > 0, level(start, toward) < level(end, toward)
  require level(a, toward) < level(b, toward), level(c, toward) < level(b, toward)
  require depth(winding, start, end, c) <= depth(winding, start, end, b)
  claim depth(winding, start, end, a) < depth(winding, start, end, b)

  prove (depth(winding, start, end, b) - depth(winding, start, end, a))
      * (level(b, toward) - level(c, toward))
    == depth(winding, a, b, c) * (level(end, toward) - level(start, toward))
      + (depth(winding, start, end, b) - depth(winding, start, end, c))
        * (level(b, toward) - level(a, toward))
}

proof fn depth_is_level(outline: Outline, side: Int, a: Point, b: Point) {
  require 0 <= side < outline.vertices.size
  claim depth(outline.winding, outline.vertices[side], outline.vertex_after(side), a)
      - depth(outline.winding, outline.vertices[side], outline.vertex_after(side), b)
    == level(a, outline.into_side(side)) - level(b, outline.into_side(side))
}

proof fn far_end_is_opposite(outline: Outline, side: Int, at: Int) {
  require 0 <= side < outline.vertices.size,
    outline.is_far_end(at, outline.vertices[side]),
    outline.is_far_end(side, outline.vertices[at])
  require level(outline.vertex_after(at), outline.into_side(side))
    <= level(outline.vertices[at], outline.into_side(side))
  claim outline.is_first_summit(at, outline.into_side(side))

  start = outline.vertices[side]
  far = outline.vertices[at]
  depth_is_level(outline, side, far, outline.vertex_after(at))
  beyond_is_farther(start, far, outline.vertex_before(at))
  beyond_is_farther(start, far, outline.vertex_after(at))
  beyond_is_farther(far, start, outline.vertex_after(side))
  climbs_to_far_end(
    outline.winding,
    aim(start, far),
    start,
    outline.vertex_after(side),
    outline.vertex_before(at),
    far,
    outline.vertex_after(at),
  )
}

// Moves either end of the pair to a neighbor for as long as that lengthens it.
proof fn vertices_are_covered(outline: Outline, limit: Int, a: Int, b: Int) {
  require every side in 0..outline.vertices.size { outline.is_covered(side, limit) }
  require 0 <= a < outline.vertices.size, 0 <= b < outline.vertices.size
  decreases 8 * max_coordinate * max_coordinate
    - squared_distance(outline.vertices[a], outline.vertices[b])
  claim squared_distance(outline.vertices[a], outline.vertices[b]) <= limit

  count = outline.vertices.size
  start = outline.vertices[a]
  end = outline.vertices[b]
  if squared_distance(start, outline.vertex_before(b)) > squared_distance(start, end) {
    vertices_are_covered(outline, limit, a, predecessor(b, count))
  } else if squared_distance(start, outline.vertex_after(b)) > squared_distance(start, end) {
    vertices_are_covered(outline, limit, a, successor(b, count))
  } else if squared_distance(end, outline.vertex_before(a)) > squared_distance(end, start) {
    vertices_are_covered(outline, limit, b, predecessor(a, count))
  } else if squared_distance(end, outline.vertex_after(a)) > squared_distance(end, start) {
    vertices_are_covered(outline, limit, b, successor(a, count))
  } else if level(outline.vertex_after(b), outline.into_side(a))
      <= level(end, outline.into_side(a)) {
    // As the jaws turn, the side that starts at a is the first to lie along one.
    far_end_is_opposite(outline, a, b)
  } else {
    far_end_is_opposite(outline, b, a)
  }
}

spec fn Outline.vertex_beyond(self, from: Point, to: Point) -> Int {
  peak(@vertices, aim(from, to), @vertices.size)
}

proof fn some_vertex_is_as_far(outline: Outline, from: Point, corner: Int) {
  require 0 <= corner < outline.corners.size
  claim squared_distance(from, outline.corners[corner]) <= squared_distance(
    from,
    outline.vertices[outline.vertex_beyond(from, outline.corners[corner])],
  )

  to = outline.corners[corner]
  summit_is_outermost(outline, outline.vertex_beyond(from, to), aim(from, to))
  beyond_is_farther(from, to, outline.vertices[outline.vertex_beyond(from, to)])
}

proof fn corners_are_covered(outline: Outline, limit: Int) {
  require every side in 0..outline.vertices.size { outline.is_covered(side, limit) }
  claim every a in 0..outline.corners.size {
    every b in 0..outline.corners.size {
      squared_distance(outline.corners[a], outline.corners[b]) <= limit
    }
  } by {
    some_vertex_is_as_far(outline, outline.corners[a], b)
    past_b = outline.vertex_beyond(outline.corners[a], outline.corners[b])
    some_vertex_is_as_far(outline, outline.vertices[past_b], a)
    vertices_are_covered(
      outline,
      limit,
      past_b,
      outline.vertex_beyond(outline.vertices[past_b], outline.corners[a]),
    )
  }
}
