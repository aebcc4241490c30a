// Why the sweep ends with the best rectangle of all those that stand on an edge.

part of calipers

spec fn Outline.out_of_edge(self, edge: Int) -> Direction {
  left = across_edge(@corners, edge)
  if @winding is :counterclockwise { left.negated() } else { left }
}

proof fn edge_is_outermost(outline: Outline, edge: Int, outward: Direction) {
  require 0 <= edge < outline.corners.size, outward == outline.out_of_edge(edge)
  claim is_outermost(outline.corners, outward, outline.corners[edge])

  corners = outline.corners
  farthest = corners[peak(corners, outward, corners.size)]
  prove depth(outline.winding, corners[edge], corners[successor(edge, corners.size)], farthest)
    == level(corners[edge], outward) - level(farthest, outward)
}

proof fn score_is_measure(goal: Goal, corners: [Point], rectangle: Rectangle) {
  require rectangle.fits(corners)
  claim rectangle.ratio(goal) == measure(goal, corners, across_edge(corners, rectangle.edge))
  claim rectangle.ratio(goal).bottom > 0

  upward = across_edge(corners, rectangle.edge)
  prove upward.negated().negated() == upward
  prove upward.left() == direction_of(rectangle.along).negated()
  prove upward.left().negated() == direction_of(rectangle.along)
  prove spread(corners, upward) == spread(corners, direction_of(rectangle.inward))
  prove level(rectangle.origin, direction_of(rectangle.inward).negated())
    == -level(rectangle.origin, direction_of(rectangle.inward))
  prove spread(corners, upward) == rectangle.reach_inward
  prove spread(corners, upward.left()) == rectangle.reach_behind + rectangle.reach_ahead
}

proof fn order_chains(a: Ratio, b: Ratio, c: Ratio) {
  require a.bottom > 0, b.bottom > 0, c.bottom > 0, a.is_at_most(b), b.is_at_most(c)
  claim a.is_at_most(c)
  claim a.equals(c) == (a.equals(b) and b.equals(c))

  prove b.bottom * (c.top * a.bottom - a.top * c.bottom)
    == c.bottom * (b.top * a.bottom - a.top * b.bottom)
      + a.bottom * (c.top * b.bottom - b.top * c.bottom)
}

proof fn measure_is_defined(goal: Goal, corners: [Point], edge: Int) {
  require has_length(corners, edge)
  claim measure(goal, corners, across_edge(corners, edge)).bottom > 0
}

proof fn better_stays_best(goal: Goal, corners: [Point], best: Int, value: Ratio, next: Int) {
  require is_best_edge(goal, corners, best, value, next), best < next, has_length(corners, next)

  spec rival = measure(goal, corners, across_edge(corners, next))
  claim if value.is_at_most(rival) {
    is_best_edge(goal, corners, best, value, next + 1)
  } else {
    is_best_edge(goal, corners, next, rival, next + 1)
  }

  measure_is_defined(goal, corners, next)
  if not value.is_at_most(rival) {
    prove every edge in 0..next {
      if has_length(corners, edge) {
        is_no_better(measure(goal, corners, across_edge(corners, edge)), rival, true)
      }
    } by {
      measure_is_defined(goal, corners, edge)
      order_chains(rival, value, measure(goal, corners, across_edge(corners, edge)))
    }
  }
}

proof fn reduced_is_best(goal: Goal, corners: [Point], best: Int, value: Ratio, reduced: Ratio) {
  require is_best_edge(goal, corners, best, value, corners.size),
    reduced.equals(value),
    reduced.bottom > 0
  claim is_best_edge(goal, corners, best, reduced, corners.size)

  measure_is_defined(goal, corners, best)
  order_chains(reduced, value, measure(goal, corners, across_edge(corners, best)))
  prove every edge in 0..corners.size {
    if has_length(corners, edge) {
      is_no_better(measure(goal, corners, across_edge(corners, edge)), reduced, edge < best)
    }
  } by {
    measure_is_defined(goal, corners, edge)
    order_chains(reduced, value, measure(goal, corners, across_edge(corners, edge)))
  }
}

proof fn triangle_is_bounded(winding: Winding, a: Point, b: Point, c: Point) {
  claim depth(winding, a, b, c) <= max_twice_area

  term_is_bounded(a.x, b.y - c.y)
  term_is_bounded(b.x, c.y - a.y)
  term_is_bounded(c.x, a.y - b.y)
}

proof fn term_is_bounded(x: Coordinate, rise: Int) {
  claim max(x * rise, -x * rise) <= max_coordinate * max(rise, -rise)
}

proof fn product_is_small(a: Vector, b: Vector) {
  claim a.x * b.x + a.y * b.y <= 2 * max_twice_area
}
