// Why the sweep ends with the best rectangle of all those that stand on an edge or a side.

part of calipers

spec fn Jaws.rest_on(self, wrap: Wrap) -> Bool {
  max(@behind, max(@ahead, @opposite)) < wrap.vertices.size
}

// The path has the places of a route's points. It has some length, and no point is outside any of
// its edges.
spec fn Wrap.is_followed_by(self, route: [Int], path: [Point]) -> Bool {
  route.size == path.size
    and (every at in 0..path.size {
      0 <= route[at] < @points.size and path[at] == @points[route[at]]
    })
    and (any at in 0..path.size { has_length(path, at) })
    and encloses(path, @winding, @points)
}

proof fn edge_is_outermost(wrap: Wrap, route: [Int], path: [Point], edge: Int) {
  require wrap.is_followed_by(route, path), 0 <= edge < path.size

  spec outward = inward_of(wrap.winding, departure(path, edge)).negated()
  claim is_outermost(wrap.points, outward, path[edge])
}

proof fn holder_has_measure(goal: Goal, corners: [Point], rectangle: Rectangle) {
  require rectangle.holds(corners)

  spec upward = direction_of(rectangle.along).left()
  claim rectangle.ratio(goal) == measure(goal, corners, upward)
  claim rectangle.ratio(goal) == measure(goal, corners, direction_of(rectangle.inward))
  claim rectangle.ratio(goal).bottom > 0

  measure_is_symmetric(goal, corners, upward)
  prove upward.left() == direction_of(rectangle.along).negated()
  prove upward.left().negated() == direction_of(rectangle.along)
  prove spread(corners, upward) == rectangle.reach_inward
  prove spread(corners, upward.left()) == rectangle.reach_behind + rectangle.reach_ahead
}

proof fn measure_is_defined(goal: Goal, points: [Point], upward: Direction) {
  claim upward.is_zero() or measure(goal, points, upward).bottom > 0
}

proof fn better_stays_best(
  goal: Goal,
  points: [Point],
  route: [Int],
  best: Int,
  value: Ratio,
  next: Int,
) {
  require every at in 0..route.size { 0 <= route[at] < points.size }
  require 0 <= next < route.size, not along_edge(points, route, next).is_zero()
  require is_best_edge(goal, points, route, best, value, next), value.bottom > 0

  spec rival = measure(goal, points, along_edge(points, route, next).left())
  claim if is_no_better(rival, value, route[next] < best) {
    is_best_edge(goal, points, route, best, value, next + 1)
  } else {
    is_best_edge(goal, points, route, route[next], rival, next + 1)
  }

  if is_no_better(rival, value, route[next] < best) { return }
  measure_is_defined(goal, points, along_edge(points, route, next).left())
  prove every at in 0..next {
    along = along_edge(points, route, at)
    along.is_zero()
      or is_no_better(measure(goal, points, along.left()), rival, route[at] < route[next])
  }
}

proof fn triangle_is_bounded(winding: Winding, a: Point, b: Point, c: Point) {
  claim twice_area(winding, a, b, c) <= max_twice_area

  // Twice the area is a sum of three terms, whose rises add up to twice the triangle's height.
  term_is_bounded(a.x, b.y - c.y)

  // This is the second term.
  term_is_bounded(b.x, c.y - a.y)

  // This is the third term.
  term_is_bounded(c.x, a.y - b.y)
}

proof fn term_is_bounded(x: Coordinate, rise: Int) {
  claim max(x * rise, -x * rise) <= max_coordinate * max(rise, -rise)
}
