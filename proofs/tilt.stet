// Why no tilt beats the best side.
//
// Any direction lies in a wedge that's bounded by two at which a jaw lies along a side, and within
// which no jaw changes corner. Both sides of the rectangle are linear there, so its measure can't
// be less than it is at both bounds.

part of calipers

// This value is no more than the measure at either bound of the wedge.
spec fn Wedge.is_bounded(self, goal: Goal, corners: [Point], value: Ratio) -> Bool {
  value.is_at_most(measure(goal, corners, @from)) and value.is_at_most(measure(goal, corners, @to))
}

spec fn Wrap.is_side_minimum(self, goal: Goal, value: Ratio) -> Bool {
  every side in 0..@vertices.size {
    value.is_at_most(measure(goal, @points, across_edge(@vertices, side)))
  }
}

proof fn measure_is_symmetric(goal: Goal, corners: [Point], upward: Direction) {
  claim measure(goal, corners, upward.negated()) == measure(goal, corners, upward)
  claim goal is :height or measure(goal, corners, upward.left()) == measure(goal, corners, upward)
}

spec fn Wrap.jaw_wedge(self, toward: Direction) -> Wedge { @wedge_at(@first_summit(toward)) }

proof fn one_jaw(wrap: Wrap, goal: Goal, value: Ratio, toward: Direction) {
  require wrap.is_side_minimum(goal, value), toward.x != 0 or toward.y != 0

  spec wedge = wrap.jaw_wedge(toward)
  claim wedge.surrounds(wrap.winding, toward) and is_steady(wrap.points, wedge)
  claim wedge.is_bounded(goal, wrap.points, value)

  level_side_has_start(wrap, peak(wrap.vertices, toward, wrap.vertices.size), toward)
  at = wrap.first_summit(toward)
  previous = predecessor(at, wrap.vertices.size)
  summit_has_wedge(wrap, at, toward)
  measure_is_symmetric(goal, wrap.points, across_edge(wrap.vertices, at))
  measure_is_symmetric(goal, wrap.points, across_edge(wrap.vertices, previous))
}

// Two opposite jaws.

spec fn is_gripped(corners: [Point], wedge: Wedge) -> Bool {
  is_steady(corners, wedge) and is_steady(corners, wedge.negated())
}

spec fn Wrap.grip_wedge(self, toward: Direction) -> Wedge {
  @jaw_wedge(toward).overlap(@winding, @jaw_wedge(toward.negated()).negated())
}

proof fn two_jaws(wrap: Wrap, goal: Goal, value: Ratio, toward: Direction) {
  require wrap.is_side_minimum(goal, value), toward.x != 0 or toward.y != 0

  spec wedge = wrap.grip_wedge(toward)
  claim wedge.surrounds(wrap.winding, toward) and is_gripped(wrap.points, wedge)
  claim wedge.is_bounded(goal, wrap.points, value)

  near = wrap.jaw_wedge(toward)
  far = wrap.jaw_wedge(toward.negated())
  one_jaw(wrap, goal, value, toward)
  one_jaw(wrap, goal, value, toward.negated())
  wedge_rotates(wrap.winding, far, toward.negated())
  prove toward.negated().negated() == toward
  overlap_is_inside(wrap.winding, near, far.negated(), toward)

  // Both jaws are steady in the overlap.
  stays_steady(wrap.points, wrap.winding, near, wedge)
  stays_steady(wrap.points, wrap.winding, far, wedge.negated())
  measure_is_symmetric(goal, wrap.points, far.from)
  measure_is_symmetric(goal, wrap.points, far.to)
}

proof fn spread_blends(
  corners: [Point],
  winding: Winding,
  wedge: Wedge,
  inner: Wedge,
  toward: Direction,
) {
  require is_gripped(corners, wedge), wedge.contains(winding, inner), inner.spans(winding, toward)
  claim sweep(winding, inner.from, inner.to) * spread(corners, toward)
    == inner.blend(winding, toward, spread(corners, inner.from), spread(corners, inner.to))
  claim spread(corners, inner.from) >= 0 and spread(corners, inner.to) >= 0

  stays_steady(corners, winding, wedge.negated(), inner.negated())
  reach_blends(corners, winding, inner, toward)
  reach_blends(corners, winding, inner.negated(), toward.negated())
  is_within_reach(corners, inner.pivot(corners), inner.from.negated())
}

// Each measure is a product of two lengths, which have these values in some direction.
spec data Factors { first: Int, second: Int }

spec fn Factors.over(self, toward: Direction) -> Ratio {
  Ratio { top: @first * @second, bottom: toward.squared() }
}

proof fn mixed_product_is_bounded(value: Ratio, wedge: Wedge, start: Factors, end: Factors) {
  require value.top >= 0, value.bottom > 0
  require start.first >= 0, start.second >= 0, end.first >= 0, end.second >= 0
  require value.is_at_most(start.over(wedge.from)), value.is_at_most(end.over(wedge.to))

  spec dot = wedge.from.x * wedge.to.x + wedge.from.y * wedge.to.y
  claim (start.first * end.second + end.first * start.second) * value.bottom >= 2 * value.top * dot

  cross = sweep(:counterclockwise, wedge.from, wedge.to)
  least_start = value.top * wedge.from.squared()
  least_end = value.top * wedge.to.squared()
  prove least_start * least_end
    == (value.top * dot) * (value.top * dot) + (value.top * cross) * (value.top * cross)
  product_grows(
    least_start,
    least_end,
    start.first * start.second * value.bottom,
    end.first * end.second * value.bottom,
  )
  sum_exceeds_root(
    start.first * end.second * value.bottom,
    end.first * start.second * value.bottom,
    value.top * dot,
  )
}

proof fn product_is_bounded(
  value: Ratio,
  winding: Winding,
  wedge: Wedge,
  toward: Direction,
  start: Factors,
  end: Factors,
  inside: Factors,
) {
  require value.top >= 0, value.bottom > 0, wedge.spans(winding, toward)
  require start.first >= 0, start.second >= 0, end.first >= 0, end.second >= 0
  require value.is_at_most(start.over(wedge.from)), value.is_at_most(end.over(wedge.to))

  spec whole = sweep(winding, wedge.from, wedge.to)

  require whole * inside.first == wedge.blend(winding, toward, start.first, end.first)
  require whole * inside.second == wedge.blend(winding, toward, start.second, end.second)

  claim value.is_at_most(inside.over(toward))

  a = sweep(winding, toward, wedge.to)
  b = sweep(winding, wedge.from, toward)
  dot = wedge.from.x * wedge.to.x + wedge.from.y * wedge.to.y
  mixed_product_is_bounded(value, wedge, start, end)
  blend_is_bounded(
    value,
    whole,
    a,
    b,
    start,
    end,
    inside,
    wedge.from.squared(),
    dot,
    wedge.to.squared(),
    toward.squared(),
  )
}

// The same, with the geometry reduced to numbers.
proof fn blend_is_bounded(
  value: Ratio,
  whole: Int,
  a: Int,
  b: Int,
  start: Factors,
  end: Factors,
  inside: Factors,
  start_squared: Int,
  dot: Int,
  end_squared: Int,
  squared: Int,
) {
  require whole > 0, a >= 0, b >= 0
  require whole * whole * squared == a * a * start_squared + 2 * a * b * dot + b * b * end_squared
  require whole * inside.first == a * start.first + b * end.first
  require whole * inside.second == a * start.second + b * end.second

  spec start_margin = start.first * start.second * value.bottom - value.top * start_squared
  spec end_margin = end.first * end.second * value.bottom - value.top * end_squared
  spec mixed_margin =
    (start.first * end.second + end.first * start.second) * value.bottom - 2 * value.top * dot

  require start_margin >= 0, end_margin >= 0, mixed_margin >= 0

  claim value.top * squared <= inside.first * inside.second * value.bottom

  margin = inside.first * inside.second * value.bottom - value.top * squared
  prove whole * whole * margin == a * a * start_margin + a * b * mixed_margin + b * b * end_margin
}

spec fn factors(goal: Goal, corners: [Point], upward: Direction) -> Factors {
  height = spread(corners, upward)
  base = spread(corners, upward.left())
  match goal {
    :height => Factors { first: height, second: height }
    :area => Factors { first: base, second: height }
    :perimeter => Factors { first: base + height, second: base + height }
  }
}

spec fn Wedge.blends(
  self,
  winding: Winding,
  toward: Direction,
  start: Int,
  end: Int,
  inside: Int,
) -> Bool {
  start >= 0
    and end >= 0
    and sweep(winding, @from, @to) * inside == @blend(winding, toward, start, end)
}

proof fn factors_blend(
  goal: Goal,
  corners: [Point],
  winding: Winding,
  wedge: Wedge,
  upward: Direction,
) {
  require wedge.blends(
    winding,
    upward,
    spread(corners, wedge.from),
    spread(corners, wedge.to),
    spread(corners, upward),
  )
  require goal is :height
    or wedge.left().blends(
      winding,
      upward.left(),
      spread(corners, wedge.from.left()),
      spread(corners, wedge.to.left()),
      spread(corners, upward.left()),
    )

  spec start = factors(goal, corners, wedge.from)
  spec end = factors(goal, corners, wedge.to)
  spec inside = factors(goal, corners, upward)
  claim wedge.blends(winding, upward, start.first, end.first, inside.first)
  claim wedge.blends(winding, upward, start.second, end.second, inside.second)

  prove sweep(winding, wedge.from.left(), upward.left()) == sweep(winding, wedge.from, upward)
}

proof fn tilt_is_no_better(wrap: Wrap, goal: Goal, value: Ratio, upward: Direction) {
  require wrap.is_side_minimum(goal, value), value.top >= 0, value.bottom > 0
  require upward.x != 0 or upward.y != 0
  claim value.is_at_most(measure(goal, wrap.points, upward))

  corners = wrap.points
  winding = wrap.winding
  upright = wrap.grip_wedge(upward)
  two_jaws(wrap, goal, value, upward)

  // The other two jaws matter unless it's only the height that's measured.
  sideways = wrap.grip_wedge(upward.left().negated())
  wedge = if goal is :height { upright } else { upright.overlap(winding, sideways.left()) }
  if goal is not :height {
    two_jaws(wrap, goal, value, upward.left().negated())
    wedge_rotates(winding, sideways, upward.left().negated())
    overlap_is_inside(winding, upright, sideways.left(), upward)
    measure_is_symmetric(goal, corners, sideways.from)

    // The same goes for the wedge's other bound.
    measure_is_symmetric(goal, corners, sideways.to)
    spread_blends(corners, winding, sideways.negated(), wedge.left(), upward.left())
  }

  spread_blends(corners, winding, upright, wedge, upward)
  factors_blend(goal, corners, winding, wedge, upward)
  prove wedge.is_bounded(goal, corners, value)
  product_is_bounded(
    value,
    winding,
    wedge,
    upward,
    factors(goal, corners, wedge.from),
    factors(goal, corners, wedge.to),
    factors(goal, corners, upward),
  )
}

proof fn no_tilt_is_better(wrap: Wrap, goal: Goal, value: Ratio) {
  require wrap.is_side_minimum(goal, value), value.top >= 0, value.bottom > 0
  claim is_least(goal, wrap.points, value)

  prove every upward: Direction {
    if upward.x != 0 or upward.y != 0 { value.is_at_most(measure(goal, wrap.points, upward)) }
  } by {
    tilt_is_no_better(wrap, goal, value, upward)
  }
}

proof fn reach_scales(points: [Point], a: Direction, b: Direction) {
  require is_same_way(a, b), points.size > 0
  claim a.squared() * reach(points, b) == a.dot(b) * reach(points, a)

  from_a = peak(points, a, points.size)
  from_b = peak(points, b, points.size)
  same_way_turns_alike(a, b, aim(points[from_a], points[from_b]))
}

proof fn spread_scales(points: [Point], a: Direction, b: Direction) {
  require is_same_way(a, b), points.size > 0
  claim a.squared() * spread(points, b) == a.dot(b) * spread(points, a)

  // Each of the two jaws scales alike.
  reach_scales(points, a, b)
  reach_scales(points, a.negated(), b.negated())
}

// A measure depends on which way a direction points, and not on its length.
proof fn same_way_measures_alike(
  goal: Goal,
  points: [Point],
  value: Ratio,
  a: Direction,
  b: Direction,
) {
  require is_same_way(a, b), points.size > 0
  claim value.is_at_most(measure(goal, points, a)) == value.is_at_most(measure(goal, points, b))

  scale = a.squared()
  share = a.dot(b)
  spread_scales(points, a, b)
  spread_scales(points, a.left(), b.left())
  prove a.left().squared() == scale and a.left().dot(b.left()) == share
  prove scale * b.squared() == share * share
  prove scale > 0
  ratio_scales(
    value,
    measure(goal, points, a),
    measure(goal, points, b),
    scale * scale,
    share * share,
  )
}

proof fn best_edge_is_least(outline: Outline, goal: Goal, best: Int, value: Ratio) {
  require is_best_edge(goal, outline.corners, outline.route(), best, value, outline.corners.size)
  require value.top >= 0, value.bottom > 0
  claim is_least(goal, outline.corners, value)

  // Each side runs the same way as its first edge.
  wrap = outline.wrap
  prove every side in 0..wrap.vertices.size {
    value.is_at_most(measure(goal, wrap.points, across_edge(wrap.vertices, side)))
  } by {
    side_keeps_heading(outline.corners, wrap.turns, wrap.vertices, side)
    same_way_measures_alike(
      goal,
      outline.corners,
      value,
      across_edge(outline.corners, wrap.turns[side]),
      across_edge(wrap.vertices, side),
    )
  }

  no_tilt_is_better(wrap, goal, value)
}
