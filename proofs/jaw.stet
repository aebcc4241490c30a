// Why a jaw that can't advance to either neighbor has no corner beyond it.

part of calipers

// Neither neighbor of this vertex is farther in the direction.
spec fn Wrap.is_summit(self, at: Int, toward: Direction) -> Bool {
  0 <= at < @vertices.size
    and level(@vertex_before(at), toward) <= level(@vertices[at], toward)
    and level(@vertex_after(at), toward) <= level(@vertices[at], toward)
}

// It's a summit, and isn't the end of a level side.
spec fn Wrap.is_first_summit(self, at: Int, toward: Direction) -> Bool {
  @is_summit(at, toward) and level(@vertex_before(at), toward) < level(@vertices[at], toward)
}

// How much farther a jaw could advance from this vertex.
spec fn Wrap.headroom(self, at: Int, toward: Direction) -> Int {
  claim result >= 0

  if 0 <= at < @vertices.size { reach(@vertices, toward) - level(@vertices[at], toward) } else { 0 }
}

proof fn below_summit(
  winding: Winding,
  toward: Direction,
  a: Point,
  b: Point,
  c: Point,
  point: Point,
) {
  require twice_area(winding, a, b, c) > 0,
    twice_area(winding, a, b, point) >= 0,
    twice_area(winding, b, c, point) >= 0
  require level(a, toward) <= level(b, toward), level(c, toward) <= level(b, toward)
  claim level(point, toward) <= level(b, toward)

  prove twice_area(winding, a, b, c) * (level(b, toward) - level(point, toward))
    == twice_area(winding, b, c, point) * (level(b, toward) - level(a, toward))
      + twice_area(winding, a, b, point) * (level(b, toward) - level(c, toward))
}

proof fn summit_is_outermost(wrap: Wrap, at: Int, toward: Direction) {
  require wrap.is_summit(at, toward)
  claim is_outermost(wrap.points, toward, wrap.vertices[at])

  farthest = wrap.points[peak(wrap.points, toward, wrap.points.size)]
  previous = predecessor(at, wrap.vertices.size)
  below_summit(
    wrap.winding,
    toward,
    wrap.vertices[previous],
    wrap.vertices[at],
    wrap.vertex_after(at),
    farthest,
  )
}

// Both ends of a level side at the top are summits, and its start is the first.
proof fn level_side_has_start(wrap: Wrap, at: Int, toward: Direction) {
  require wrap.is_summit(at, toward), toward.x != 0 or toward.y != 0
  claim wrap.is_first_summit(at, toward)
    or wrap.is_first_summit(predecessor(at, wrap.vertices.size), toward)

  previous = predecessor(at, wrap.vertices.size)
  summit_is_outermost(wrap, at, toward)
  level_points_are_in_line(
    wrap.winding,
    toward,
    wrap.vertex_before(previous),
    wrap.vertices[previous],
    wrap.vertices[at],
  )
}
