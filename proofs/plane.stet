// Facts about directions and points, which any of the other proofs may use.

part of calipers

spec fn inward_of(winding: Winding, heading: Direction) -> Direction {
  if winding is :counterclockwise { heading.left() } else { heading.left().negated() }
}

spec fn is_same_way(a: Direction, b: Direction) -> Bool {
  sweep(:counterclockwise, a, b) == 0 and a.dot(b) > 0
}

proof fn same_way_turns_alike(a: Direction, b: Direction, other: Direction) {
  require is_same_way(a, b)
  claim sweep(:counterclockwise, a, other).sign() == sweep(:counterclockwise, b, other).sign()
  claim a.dot(other).sign() == b.dot(other).sign()

  signs_match(
    a.squared(),
    sweep(:counterclockwise, b, other),
    a.dot(b),
    sweep(:counterclockwise, a, other),
  )
  signs_match(a.squared(), b.dot(other), a.dot(b), a.dot(other))
}

proof fn same_way_is_shared(shared: Direction, a: Direction, b: Direction) {
  require is_same_way(a, shared), is_same_way(shared, b)
  claim is_same_way(a, b)

  same_way_turns_alike(a, shared, b)
}

proof fn square_is_not_parallel(a: Direction, b: Direction) {
  require a.x != 0 or a.y != 0
  claim if sweep(:counterclockwise, a, b) == 0 and a.dot(b) == 0 { b.x == 0 and b.y == 0 }
}

proof fn parallels_are_parallel(heading: Direction, a: Direction, b: Direction) {
  require heading.x != 0 or heading.y != 0
  require sweep(:counterclockwise, heading, a) == 0, sweep(:counterclockwise, heading, b) == 0
  claim sweep(:counterclockwise, a, b) == 0
}

proof fn turns_relate(winding: Winding, a: Direction, b: Direction, c: Direction, d: Direction) {
  claim sweep(winding, a, c) * sweep(winding, b, d)
    == sweep(winding, a, b) * sweep(winding, c, d) + sweep(winding, a, d) * sweep(winding, b, c)
}

proof fn is_within_reach(corners: [Point], corner: Int, toward: Direction) {
  require 0 <= corner < corners.size
  claim level(corners[corner], toward) <= reach(corners, toward)
}

proof fn level_points_are_in_line(
  winding: Winding,
  toward: Direction,
  a: Point,
  b: Point,
  c: Point,
) {
  require toward.x != 0 or toward.y != 0
  claim if level(a, toward) == level(b, toward) and level(b, toward) == level(c, toward) {
    twice_area(winding, a, b, c) == 0
  }

  rise = level(b, toward) - level(a, toward)
  other_rise = level(c, toward) - level(a, toward)
  prove twice_area(:counterclockwise, a, b, c) * toward.x
    == rise * (c.y - a.y) - other_rise * (b.y - a.y)
  prove twice_area(:counterclockwise, a, b, c) * toward.y
    == other_rise * (b.x - a.x) - rise * (c.x - a.x)
}

proof fn all_on_line(points: [Point], origin: Point, line: Direction) {
  require line.x != 0 or line.y != 0
  require every at in 0..points.size {
    sweep(:counterclockwise, line, aim(origin, points[at])) == 0
  }

  claim is_on_one_line(points)

  prove every a in 0..points.size {
    every b in 0..points.size {
      every c in 0..points.size {
        twice_area(:counterclockwise, points[a], points[b], points[c]) == 0
      }
    }
  } by {
    parallels_are_parallel(line, aim(points[a], points[b]), aim(points[a], points[c]))
  }
}

// Twice the area of the triangles from the first vertex to each of the first `count` sides.
spec fn fan_area(vertices: [Point], count: Int) -> Int {
  closing = if 0 <= count < vertices.size { shoelace_term(vertices[count], vertices[0]) } else { 0 }
  shoelace(vertices, count) + closing
}
