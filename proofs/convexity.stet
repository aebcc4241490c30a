// Why the few checks in Outline.new, which each look at neighboring corners, show that no corner is
// outside any edge.

part of calipers

// The vertices: any three of them, in order, make a triangle that has the outline's winding.

spec fn fans_out(vertices: [Point], winding: Winding, count: Int) -> Bool {
  every at in 2..min(count, vertices.size) {
    twice_area(winding, vertices[0], vertices[at - 1], vertices[at]) > 0
      and twice_area(winding, vertices[0], vertices[1], vertices[at]) > 0
  }
}

// Seen from the hub, the four points go by in order, if that's so for all but one of their pairs.
proof fn four_in_order(winding: Winding, hub: Point, a: Point, b: Point, c: Point, d: Point) {
  require twice_area(winding, hub, a, b) > 0, twice_area(winding, hub, b, c) > 0
  require twice_area(winding, hub, c, d) > 0, twice_area(winding, hub, a, d) > 0
  claim (twice_area(winding, hub, a, c) > 0) == (twice_area(winding, hub, b, d) > 0)

  prove twice_area(winding, hub, a, c) * twice_area(winding, hub, b, d)
    == twice_area(winding, hub, a, b) * twice_area(winding, hub, c, d)
      + twice_area(winding, hub, a, d) * twice_area(winding, hub, b, c)
}

proof fn fan_is_ordered(vertices: [Point], winding: Winding, i: Int, j: Int) {
  require fans_out(vertices, winding, vertices.size), 0 < i < j < vertices.size
  decreases j
  claim twice_area(winding, vertices[0], vertices[i], vertices[j]) > 0

  if i > 1 and j > i + 1 {
    fan_is_ordered(vertices, winding, i, j - 1)
    four_in_order(winding, vertices[0], vertices[1], vertices[i], vertices[j - 1], vertices[j])
  }
}

proof fn triple_is_ordered(vertices: [Point], winding: Winding, i: Int, j: Int, k: Int) {
  require fans_out(vertices, winding, vertices.size), 0 <= i < j < k < vertices.size
  require every at in 0..vertices.size { turns_inward(vertices, winding, at) }
  decreases k - i
  claim twice_area(winding, vertices[i], vertices[j], vertices[k]) > 0

  fan_is_ordered(vertices, winding, j, k)
  if i == 0 { return }
  fan_is_ordered(vertices, winding, i, j)
  if k > j + 1 {
    fan_is_ordered(vertices, winding, j, k - 1)
    triple_is_ordered(vertices, winding, i, j, k - 1)
    triple_is_ordered(vertices, winding, j, k - 1, k)
    four_in_order(winding, vertices[j], vertices[k - 1], vertices[k], vertices[0], vertices[i])
  } else if i < j - 1 {
    triple_is_ordered(vertices, winding, i, j - 1, j)
    triple_is_ordered(vertices, winding, j - 1, j, k)
    four_in_order(winding, vertices[j], vertices[k], vertices[0], vertices[i], vertices[j - 1])
  }
}

proof fn vertex_is_inside(vertices: [Point], winding: Winding, side: Int, at: Int) {
  require fans_out(vertices, winding, vertices.size)
  require every each_at in 0..vertices.size { turns_inward(vertices, winding, each_at) }
  require 0 <= side < vertices.size, 0 <= at < vertices.size
  claim twice_area(winding, vertices[side], vertices[successor(side, vertices.size)], vertices[at])
    >= 0

  if side == vertices.size - 1 {
    if 0 < at < side { triple_is_ordered(vertices, winding, 0, at, side) }
  } else if at < side {
    triple_is_ordered(vertices, winding, at, side, side + 1)
  } else if at > side + 1 {
    // The vertex comes after the side.
    triple_is_ordered(vertices, winding, side, side + 1, at)
  }
}

// The other corners: each lies on a side, since all the edges of a side have one heading.

// Going from one point to the other either keeps to this heading, or goes nowhere.
spec fn keeps_to(heading: Vector, from: Point, to: Point) -> Bool {
  heading.x * (to.y - from.y) == heading.y * (to.x - from.x)
    and heading.x * (to.x - from.x) + heading.y * (to.y - from.y) >= 0
}

spec fn edge_keeps_to(heading: Vector, corners: [Point], edge: Int) -> Bool {
  0 <= edge < corners.size
    and keeps_to(heading, corners[edge], corners[successor(edge, corners.size)])
}

// Whether an edge is on the way from one corner to another.
spec fn is_between(edge: Int, from: Int, to: Int) -> Bool {
  if from <= to { from <= edge < to } else { edge >= from or edge < to }
}

spec fn is_straight(corners: [Point], heading: Vector, from: Int, to: Int) -> Bool {
  every edge in 0..corners.size {
    if is_between(edge, from, to) { edge_keeps_to(heading, corners, edge) }
  }
}

spec fn is_side(corners: [Point], from: Int, to: Int) -> Bool {
  0 <= from < corners.size
    and corners[from] != corners[successor(from, corners.size)]
    and is_straight(corners, edge_of(corners, from), from, to)
}

spec fn splits_into_sides(corners: [Point], turns: [Size]) -> Bool {
  are_in_order(turns, corners.size) and every side in 0..turns.size {
    is_side(corners, turns[side], turns[successor(side, turns.size)])
  }
}

proof fn straight_run(corners: [Point], heading: Vector, from: Int, to: Int) {
  require 0 <= from < corners.size, 0 <= to < corners.size, is_straight(corners, heading, from, to)
  decreases if from <= to { to - from } else { to - from + corners.size }
  claim keeps_to(heading, corners[from], corners[to])

  if from != to {
    straight_run(corners, heading, successor(from, corners.size), to)
  }
}

// A step that keeps to a heading crosses any line (x, y) the same way as the heading does.
proof fn crosses_alike(heading: Vector, from: Point, to: Point, x: Int, y: Int) {
  require heading.x != 0 or heading.y != 0, keeps_to(heading, from, to)
  claim from == to
    or ((to.x - from.x) * y - (to.y - from.y) * x).sign() == (heading.x * y - heading.y * x).sign()

  dx = to.x - from.x
  dy = to.y - from.y
  scale = heading.x * heading.x + heading.y * heading.y
  share = heading.x * dx + heading.y * dy

  // The step is a multiple of the heading.
  prove scale * dx == share * heading.x and scale * dy == share * heading.y
  prove from == to or share > 0

  // So its cross product is the same multiple of the heading's.
  prove scale * (dx * y - dy * x) == share * (heading.x * y - heading.y * x)
}

proof fn headings_agree(first: Vector, from: Point, to: Point, a: Point, b: Point) {
  require first.x != 0 or first.y != 0, a != b, keeps_to(first, a, b), keeps_to(first, from, to)
  claim keeps_to(a.to(b), from, to)

  crosses_alike(first, a, b, from.y - to.y, to.x - from.x)
}

spec fn is_last_with_length(corners: [Point], last: Int) -> Bool {
  0 <= last < corners.size
    and corners[last] != corners[successor(last, corners.size)]
    and every later in last + 1..corners.size {
      corners[later] == corners[successor(later, corners.size)]
    }
}

// The edges before the first turn continue the side that starts at the last turn.
proof fn last_side_wraps(corners: [Point], start: Int, last: Int, end: Int) {
  require is_last_with_length(corners, last), 0 <= end <= start < corners.size
  require corners[start] != corners[successor(start, corners.size)]
  require every edge in start..corners.size {
    edge_keeps_to(edge_of(corners, start), corners, edge)
  }

  require every edge in 0..end { edge_keeps_to(edge_of(corners, last), corners, edge) }
  claim is_side(corners, start, end)

  prove every edge in 0..end { edge_keeps_to(edge_of(corners, start), corners, edge) } by {
    headings_agree(
      edge_of(corners, last),
      corners[edge],
      corners[successor(edge, corners.size)],
      corners[start],
      corners[successor(start, corners.size)],
    )
  }
}

spec fn side_of(turns: [Size], edge: Int, from: Int) -> Int {
  decreases max(turns.size - from, 0)

  if from < 0 or from >= turns.size - 1 or turns[from] <= edge < turns[from + 1] {
    from
  } else {
    side_of(turns, edge, from + 1)
  }
}

proof fn side_is_found(turns: [Size], limit: Int, edge: Int, from: Int) {
  require are_in_order(turns, limit), turns.size >= 2, 0 <= from < turns.size
  require edge < turns[0] or edge >= turns[from]
  decreases turns.size - from
  claim 0 <= side_of(turns, edge, from) < turns.size
  claim is_between(
    edge,
    turns[side_of(turns, edge, from)],
    turns[successor(side_of(turns, edge, from), turns.size)],
  )

  if from < turns.size - 1 and not (turns[from] <= edge < turns[from + 1]) {
    side_is_found(turns, limit, edge, from + 1)
  }
}

spec fn lies_along(heading: Vector, start: Point, from: Point, to: Point, end: Point) -> Bool {
  (heading.x != 0 or heading.y != 0)
    and keeps_to(heading, start, from)
    and keeps_to(heading, from, to)
    and keeps_to(heading, from, end)
    and keeps_to(heading, start, end)
}

proof fn edge_lies_along_side(corners: [Point], start: Int, end: Int, edge: Int) {
  require is_side(corners, start, end), 0 <= end < corners.size
  require 0 <= edge < corners.size, is_between(edge, start, end)
  claim lies_along(
    edge_of(corners, start),
    corners[start],
    corners[edge],
    corners[successor(edge, corners.size)],
    corners[end],
  )

  straight_run(corners, edge_of(corners, start), start, edge)
  straight_run(corners, edge_of(corners, start), edge, end)
}

// A point on a side is inside any line that both its ends are.
proof fn stays_inside(
  winding: Winding,
  heading: Vector,
  start: Point,
  from: Point,
  to: Point,
  end: Point,
  a: Point,
  b: Point,
) {
  require lies_along(heading, start, from, to, end)
  require twice_area(winding, a, b, start) >= 0, twice_area(winding, a, b, end) >= 0
  claim twice_area(winding, a, b, from) >= 0

  crosses_alike(heading, start, from, b.x - a.x, b.y - a.y)
  crosses_alike(heading, from, end, b.x - a.x, b.y - a.y)
}

// What's inside a side is inside each of its edges.
proof fn shares_line(
  winding: Winding,
  heading: Vector,
  start: Point,
  from: Point,
  to: Point,
  end: Point,
  point: Point,
) {
  require lies_along(heading, start, from, to, end), start != end
  require twice_area(winding, start, end, point) >= 0
  claim twice_area(winding, from, to, point) >= 0

  crosses_alike(heading, start, end, point.x - start.x, point.y - start.y)
  crosses_alike(heading, from, to, point.x - from.x, point.y - from.y)
}

spec fn are_vertices(corners: [Point], turns: [Size], vertices: [Point]) -> Bool {
  turns.size == vertices.size and every at in 0..turns.size {
    turns[at] < corners.size and vertices[at] == corners[turns[at]]
  }
}

proof fn checks_suffice(corners: [Point], turns: [Size], vertices: [Point], winding: Winding) {
  require splits_into_sides(corners, turns),
    are_vertices(corners, turns, vertices),
    vertices.size >= 3
  require fans_out(vertices, winding, vertices.size)
  require every at in 0..vertices.size { turns_inward(vertices, winding, at) }
  claim encloses(vertices, winding, corners)
  claim encloses(corners, winding, corners)

  count = vertices.size
  prove every line in 0..count {
    every edge in 0..corners.size {
      twice_area(winding, vertices[line], vertices[successor(line, count)], corners[edge]) >= 0
    }
  } by {
    side_is_found(turns, corners.size, edge, 0)
    side = side_of(turns, edge, 0)
    end = successor(side, count)
    edge_lies_along_side(corners, turns[side], turns[end], edge)
    vertex_is_inside(vertices, winding, line, side)

    // The other end of the corner's side is inside the line too.
    vertex_is_inside(vertices, winding, line, end)
    stays_inside(
      winding,
      edge_of(corners, turns[side]),
      vertices[side],
      corners[edge],
      corners[successor(edge, corners.size)],
      vertices[end],
      vertices[line],
      vertices[successor(line, count)],
    )
  }

  prove every edge in 0..corners.size {
    every at in 0..corners.size {
      twice_area(winding, corners[edge], corners[successor(edge, corners.size)], corners[at]) >= 0
    }
  } by {
    side_is_found(turns, corners.size, edge, 0)
    side = side_of(turns, edge, 0)
    end = successor(side, count)

    // The edge is on the same line as its side.
    edge_lies_along_side(corners, turns[side], turns[end], edge)
    shares_line(
      winding,
      edge_of(corners, turns[side]),
      vertices[side],
      corners[edge],
      corners[successor(edge, corners.size)],
      vertices[end],
      corners[at],
    )
  }
}
