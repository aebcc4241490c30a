// Why the sweep ends with the best rectangle of all those that stand on an edge or a side.

part of calipers

spec fn Jaws.rest_on(self, wrap: Wrap) -> Bool {
  max(@behind, max(@ahead, @opposite)) < wrap.vertices.size
}

proof fn edge_is_outermost(outline: Outline, edge: Int) {
  require 0 <= edge < outline.corners.size

  spec outward = inward_of(outline.wrap.winding, departure(outline.corners, edge)).negated()
  claim is_outermost(outline.corners, outward, outline.corners[edge])
}

proof fn holder_has_measure(goal: Goal, corners: [Point], rectangle: Rectangle) {
  require rectangle.holds(corners)

  spec upward = direction_of(rectangle.along).left()
  claim rectangle.ratio(goal) == measure(goal, corners, upward)
  claim rectangle.ratio(goal) == measure(goal, corners, direction_of(rectangle.inward))
  claim rectangle.ratio(goal).bottom > 0

  measure_is_symmetric(goal, corners, upward)
  prove upward.left() == direction_of(rectangle.along).negated()
  prove upward.left().negated() == direction_of(rectangle.along)
  prove spread(corners, upward) == rectangle.reach_inward
  prove spread(corners, upward.left()) == rectangle.reach_behind + rectangle.reach_ahead
}

proof fn measure_is_defined(goal: Goal, corners: [Point], edge: Int) {
  require has_length(corners, edge)
  claim measure(goal, corners, across_edge(corners, edge)).bottom > 0
}

proof fn better_stays_best(goal: Goal, corners: [Point], best: Int, value: Ratio, next: Int) {
  require is_best_edge(goal, corners, best, value, next), best < next, has_length(corners, next)

  spec rival = measure(goal, corners, across_edge(corners, next))
  claim if value.is_at_most(rival) {
    is_best_edge(goal, corners, best, value, next + 1)
  } else {
    is_best_edge(goal, corners, next, rival, next + 1)
  }

  measure_is_defined(goal, corners, next)
}

proof fn better_side_stays_best(wrap: Wrap, goal: Goal, best: Int, value: Ratio, next: Int) {
  require 0 <= next < wrap.turns.size, value.bottom > 0
  require is_best_side(goal, wrap.points, wrap.turns, best, value, next)

  spec rival = measure(goal, wrap.points, along_side(wrap.points, wrap.turns, next).left())

  require rival.bottom > 0

  claim if is_no_better(rival, value, wrap.turns[next] < best) {
    is_best_side(goal, wrap.points, wrap.turns, best, value, next + 1)
  } else {
    is_best_side(goal, wrap.points, wrap.turns, wrap.turns[next], rival, next + 1)
  }

  if is_no_better(rival, value, wrap.turns[next] < best) { return }
  prove every at in 0..next {
    is_no_better(
      measure(goal, wrap.points, along_side(wrap.points, wrap.turns, at).left()),
      rival,
      wrap.turns[at] < wrap.turns[next],
    )
  } by {
    measure_is_defined(goal, wrap.vertices, at)
  }
}

proof fn triangle_is_bounded(winding: Winding, a: Point, b: Point, c: Point) {
  claim depth(winding, a, b, c) <= max_twice_area

  // Twice the area is a sum of three terms, whose rises add up to twice the triangle's height.
  term_is_bounded(a.x, b.y - c.y)
  term_is_bounded(b.x, c.y - a.y)

  // This is the third term.
  term_is_bounded(c.x, a.y - b.y)
}

proof fn term_is_bounded(x: Coordinate, rise: Int) {
  claim max(x * rise, -x * rise) <= max_coordinate * max(rise, -rise)
}
