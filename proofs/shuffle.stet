// Why the same points have the same measurements, in any order and however often they repeat.

part of calipers

proof fn reach_ignores_order(a: [Point], b: [Point], toward: Direction) {
  require have_same_places(a, b)
  claim reach(a, toward) == reach(b, toward)
}

proof fn measure_ignores_order(goal: Goal, a: [Point], b: [Point], upward: Direction) {
  require have_same_places(a, b)
  claim measure(goal, a, upward) == measure(goal, b, upward)

  reach_ignores_order(a, b, upward)
}

proof fn diameter_is_no_greater(a: Scan, b: Scan) {
  require have_same_places(a.points, b.points)
  claim a.diameter().squared <= b.diameter().squared
}

proof fn width_is_no_greater(a: Scan, b: Scan) {
  require have_same_places(a.points, b.points)
  claim ratio_of(a.width().squared).is_at_most(ratio_of(b.width().squared))

  across = direction_of(b.width().direction)
  prove across.squared() > 0
  measure_ignores_order(:height, a.points, b.points, across)
}

spec fn Rectangle.is_tightest(self, goal: Goal, points: [Point], exact: Fraction) -> Bool {
  @holds(points) and is_least(goal, points, @ratio(goal)) and ratio_of(exact).equals(@ratio(goal))
}

proof fn rectangles_agree(
  goal: Goal,
  a: [Point],
  b: [Point],
  around_a: Rectangle,
  around_b: Rectangle,
  exact_a: Fraction,
  exact_b: Fraction,
) {
  require have_same_places(a, b),
    around_a.is_tightest(goal, a, exact_a),
    around_b.is_tightest(goal, b, exact_b)
  claim exact_a == exact_b

  holder_has_measure(goal, a, around_a)
  holder_has_measure(goal, b, around_b)
  measure_ignores_order(goal, a, b, direction_of(around_a.inward))
  measure_ignores_order(goal, a, b, direction_of(around_b.inward))
  prove around_a.ratio(goal).equals(around_b.ratio(goal))
  equal_ratios_compare_alike(ratio_of(exact_a), around_a.ratio(goal), around_b.ratio(goal))
  equal_ratios_compare_alike(ratio_of(exact_b), around_b.ratio(goal), ratio_of(exact_a))
  fraction.equality_compares_values(exact_a, exact_b)
}

proof fn same_places_measure_alike(a: Scan, b: Scan) {
  require have_same_places(a.points, b.points)
  claim measure_alike(a, b)

  // Each scan has the other's farthest pair, and can be measured in the other's best direction.
  diameter_is_no_greater(a, b)
  diameter_is_no_greater(b, a)
  width_is_no_greater(a, b)
  width_is_no_greater(b, a)
  fraction.equality_compares_values(a.width().squared, b.width().squared)
  rectangles_agree(
    :area,
    a.points,
    b.points,
    a.least_area_rectangle(),
    b.least_area_rectangle(),
    a.least_area_rectangle().area(),
    b.least_area_rectangle().area(),
  )
  rectangles_agree(
    :perimeter,
    a.points,
    b.points,
    a.least_perimeter_rectangle(),
    b.least_perimeter_rectangle(),
    a.least_perimeter_rectangle().squared_half_perimeter(),
    b.least_perimeter_rectangle().squared_half_perimeter(),
  )
}
