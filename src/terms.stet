// The terms that the claims on the public calls are written in. They use none of the code's
// arithmetic, and never run. Terms that only a proof needs are in proofs/.

part of calipers

// Twice the area of a triangle, which is positive if it has this winding. It's also how far c is to
// the inner side of the line from a to b, times that line's length.
spec fn twice_area(winding: Winding, a: Point, b: Point, c: Point) -> Int {
  leftward = (b.x - a.x) * (c.y - a.y) - (b.y - a.y) * (c.x - a.x)
  if winding is :counterclockwise { leftward } else { -leftward }
}

spec fn successor(at: Int, size: Int) -> Int {
  if at == size - 1 { 0 } else { at + 1 }
}

spec fn predecessor(at: Int, size: Int) -> Int {
  if at == 0 { size - 1 } else { at - 1 }
}

// No point is to the outer side of any edge of a closed path.
spec fn encloses(path: [Point], winding: Winding, points: [Point]) -> Bool {
  every edge in 0..path.size {
    every at in 0..points.size {
      twice_area(winding, path[edge], path[successor(edge, path.size)], points[at]) >= 0
    }
  }
}

spec fn turns_inward(path: [Point], winding: Winding, at: Int) -> Bool {
  0 <= at < path.size
    and twice_area(
      winding,
      path[predecessor(at, path.size)],
      path[at],
      path[successor(at, path.size)],
    ) > 0
}

spec fn squared_distance(a: Point, b: Point) -> Int {
  (b.x - a.x) * (b.x - a.x) + (b.y - a.y) * (b.y - a.y)
}

// A vector of any size, so that these come as near as you like to every angle.
spec data Direction { x: Int, y: Int }

spec fn direction_of(vector: Vector) -> Direction { Direction { x: vector.x, y: vector.y } }

spec fn aim(from: Point, to: Point) -> Direction {
  Direction { x: to.x - from.x, y: to.y - from.y }
}

spec fn Direction.is_zero(self) -> Bool { @x == 0 and @y == 0 }

spec fn Direction.negated(self) -> Direction { Direction { x: -@x, y: -@y } }

spec fn Direction.left(self) -> Direction { Direction { x: -@y, y: @x } }

spec fn Direction.squared(self) -> Int { @x * @x + @y * @y }

spec fn Direction.dot(self, other: Direction) -> Int { @x * other.x + @y * other.y }

// It's positive if going from one direction to the other turns the same way as this winding.
spec fn sweep(winding: Winding, from: Direction, to: Direction) -> Int {
  leftward = from.x * to.y - from.y * to.x
  if winding is :counterclockwise { leftward } else { -leftward }
}

// How far a point is in a direction, times that direction's length.
spec fn level(point: Point, toward: Direction) -> Int { point.x * toward.x + point.y * toward.y }

// The position of a point that's farthest in a direction, among the first `count`.
spec fn peak(points: [Point], toward: Direction, count: Int) -> Int {
  claim if 0 < count <= points.size {
    0 <= result < count
      and every at in 0..count { level(points[at], toward) <= level(points[result], toward) }
  }

  if count <= 1 or count > points.size { return 0 }
  earlier = peak(points, toward, count - 1)
  if level(points[count - 1], toward) > level(points[earlier], toward) {
    count - 1
  } else {
    earlier
  }
}

// The greatest level of any point.
spec fn reach(points: [Point], toward: Direction) -> Int {
  if points.size == 0 { 0 } else { level(points[peak(points, toward, points.size)], toward) }
}

// A jaw that's pressed in from this direction touches the point.
spec fn is_outermost(points: [Point], toward: Direction, point: Point) -> Bool {
  level(point, toward) == reach(points, toward)
}

// The distance between two jaws that are pressed in from opposite sides, times the direction's
// length.
spec fn spread(points: [Point], across: Direction) -> Int {
  reach(points, across) + reach(points, across.negated())
}

spec data Ratio { top: Int, bottom: Int }

spec fn ratio_of(exact: Fraction) -> Ratio {
  Ratio { top: exact.numerator, bottom: exact.denominator }
}

spec fn Ratio.is_at_most(self, other: Ratio) -> Bool { @top * other.bottom <= other.top * @bottom }

spec fn Ratio.equals(self, other: Ratio) -> Bool { @top * other.bottom == other.top * @bottom }

// The squared height, the area or the squared half perimeter of the rectangle that just holds some
// points, when its height runs in a given direction.
spec fn measure(goal: Goal, points: [Point], upward: Direction) -> Ratio {
  height = spread(points, upward)
  base = spread(points, upward.left())
  top = match goal {
    :height => height * height
    :area => base * height
    :perimeter => (base + height) * (base + height)
  }

  Ratio { top, bottom: upward.squared() }
}

// No direction at all has a measure below this value.
spec fn is_least(goal: Goal, points: [Point], value: Ratio) -> Bool {
  every upward: Direction {
    if upward.x != 0 or upward.y != 0 { value.is_at_most(measure(goal, points, upward)) }
  }
}

// The points fit between two walls that are this far apart, and run in this direction.
spec fn slides_through(points: [Point], walls: Direction, gap: Int) -> Bool {
  spread(points, walls.left()) * spread(points, walls.left()) <= gap * gap * walls.squared()
}

spec fn always_slides_through(points: [Point], gap: Int) -> Bool {
  every walls: Direction { slides_through(points, walls, gap) }
}

spec fn never_slides_through(points: [Point], gap: Int) -> Bool {
  every walls: Direction {
    if walls.x != 0 or walls.y != 0 { not slides_through(points, walls, gap) }
  }
}

spec fn has_length(corners: [Point], edge: Int) -> Bool {
  0 <= edge < corners.size and corners[edge] != corners[successor(edge, corners.size)]
}

spec fn across_edge(corners: [Point], edge: Int) -> Direction {
  aim(corners[edge], corners[successor(edge, corners.size)]).left()
}

// A route lists the numbers of some points, and has an edge from each to the next. An outline is
// measured on the route through all its corners, and a scan on that through its wrap's.
spec fn Outline.route(self) -> [Int] { range_list(0, @corners.size) }

// The vector along the edge that starts at this position in a route.
spec fn along_edge(points: [Point], route: [Int], at: Int) -> Direction {
  aim(points[route[at]], points[route[successor(at, route.size)]])
}

// An edge of some length starts at this corner, and runs this way.
spec fn is_edge_from(points: [Point], route: [Int], corner: Int, along: Direction) -> Bool {
  not along.is_zero() and any at in 0..route.size {
    route[at] == corner and along_edge(points, route, at) == along
  }
}

// Of a route's first `count` edges, none has a measure below this value, and none that goes by a
// lower number than `best` has an equal one. An edge of no length has no measure.
spec fn is_best_edge(
  goal: Goal,
  points: [Point],
  route: [Int],
  best: Int,
  value: Ratio,
  count: Int,
) -> Bool {
  every at in 0..count {
    along = along_edge(points, route, at)
    along.is_zero() or is_no_better(measure(goal, points, along.left()), value, route[at] < best)
  }
}

spec fn is_no_better(rival: Ratio, value: Ratio, is_earlier: Bool) -> Bool {
  value.is_at_most(rival) and not (is_earlier and value.equals(rival))
}

// No corner is farther in a direction than the named one, which is this far beyond the origin.
spec fn is_stopped_by(
  corners: [Point],
  toward: Direction,
  corner: Int,
  origin: Point,
  distance: Int,
) -> Bool {
  0 <= corner < corners.size
    and is_outermost(corners, toward, corners[corner])
    and level(corners[corner], toward) - level(origin, toward) == distance
}

// These say what it means for each measurement, and for a slot's answer, to be right.

spec fn Diameter.is_between_corners(self, corners: [Point]) -> Bool {
  @first <= @second < corners.size
    and @squared == squared_distance(corners[@first], corners[@second])
}

// It's measured from the best of a route's edges, and its square is the true one.
spec fn Width.is_best_on(self, points: [Point], route: [Int]) -> Bool {
  @fits(points, route)
    and ratio_of(@squared).equals(measure(:height, points, direction_of(@direction)))
    and is_best_edge(:height, points, route, @edge, ratio_of(@squared), route.size)
}

// It holds the points, and its direction is square to the edge that it names.
spec fn Width.fits(self, points: [Point], route: [Int]) -> Bool {
  square = direction_of(@direction).left()
  @holds(points)
    and (is_edge_from(points, route, @edge, square)
      or is_edge_from(points, route, @edge, square.negated()))
}

// No point is beyond the edge's jaw or the opposite one's.
spec fn Width.holds(self, points: [Point]) -> Bool {
  inward = direction_of(@direction)
  @edge < points.size
    and @opposite < points.size
    and is_outermost(points, inward.negated(), points[@edge])
    and is_outermost(points, inward, points[@opposite])
}

// It stands on the best of a route's edges, and its own numbers give its true measure.
spec fn Rectangle.is_best_on(self, goal: Goal, points: [Point], route: [Int]) -> Bool {
  @fits(points, route)
    and @ratio(goal) == measure(goal, points, direction_of(@inward))
    and is_best_edge(goal, points, route, @edge, @ratio(goal), route.size)
}

// It holds the points, and stands on the edge that it names.
spec fn Rectangle.fits(self, points: [Point], route: [Int]) -> Bool {
  @holds(points) and is_edge_from(points, route, @edge, direction_of(@along))
}

// The points that are named for its other three sides are among these corners.
spec fn Rectangle.rests_on(self, corners: [Size]) -> Bool {
  corners.has(@behind) and corners.has(@ahead) and corners.has(@opposite)
}

// No point is outside it, and each of its sides touches the point that's named for it.
spec fn Rectangle.holds(self, points: [Point]) -> Bool {
  along = direction_of(@along)
  inward = direction_of(@inward)
  @edge < points.size
    and @origin == points[@edge]
    and (inward == along.left() or inward == along.left().negated())
    and is_outermost(points, inward.negated(), @origin)
    and is_stopped_by(points, along.negated(), @behind, @origin, @reach_behind)
    and is_stopped_by(points, along, @ahead, @origin, @reach_ahead)
    and is_stopped_by(points, inward, @opposite, @origin, @reach_inward)
}

// What the rectangle's own numbers say that its measure is.
spec fn Rectangle.ratio(self, goal: Goal) -> Ratio {
  base = @reach_behind + @reach_ahead
  top = match goal {
    :height => @reach_inward * @reach_inward
    :area => base * @reach_inward
    :perimeter => (base + @reach_inward) * (base + @reach_inward)
  }

  Ratio { top, bottom: direction_of(@along).squared() }
}

// It says rightly whether every rotation passes, or none. Otherwise its ranges end at corners that
// can jam.
spec fn Passage.is_true_of(self, points: [Point], gap: Int) -> Bool {
  (self is :at_any_rotation) == always_slides_through(points, gap)
    and (self is :at_no_rotation) == never_slides_through(points, gap)
    and if self is :within(ranges) {
      ranges.size > 0 and every range in ranges {
        can_jam(points, range.from.corners, gap) and can_jam(points, range.to.corners, gap)
      }
    } else {
      true
    }
}

spec fn Passage.jams_at_corners(self, wrap: Wrap) -> Bool {
  :within(ranges) = self else return true
  every range in ranges {
    wrap.has_corners(range.from.corners) and wrap.has_corners(range.to.corners)
  }
}

// These are two corners, in order, that are farther apart than the gap.
spec fn can_jam(corners: [Point], pair: (Size, Size), gap: Int) -> Bool {
  pair.0 < pair.1 < corners.size and squared_distance(corners[pair.0], corners[pair.1]) > gap * gap
}

spec fn Wrap.has_corners(self, pair: (Size, Size)) -> Bool {
  @turns.has(pair.0) and @turns.has(pair.1)
}

// These are for saying what's wrong with a path that may not be convex.

spec fn is_on_one_line(points: [Point]) -> Bool {
  every a in points {
    every b in points {
      every c in points { twice_area(:counterclockwise, a, b, c) == 0 }
    }
  }
}

spec fn shoelace_term(from: Point, to: Point) -> Int { from.x * to.y - from.y * to.x }

// What the first `count` edges add to twice a closed path's area.
spec fn shoelace(path: [Point], count: Int) -> Int {
  if count <= 0 or count > path.size { return 0 }
  shoelace(path, count - 1) + shoelace_term(path[count - 1], path[successor(count - 1, path.size)])
}

spec fn direction_of_travel(path: [Point]) -> Winding {
  if shoelace(path, path.size) >= 0 { :counterclockwise } else { :clockwise }
}

// Of the first `count` edges, the last that has some length, or -1 if none has.
spec fn latest_edge(path: [Point], count: Int) -> Int {
  claim result == -1 or (result < count and has_length(path, result))
  claim every later in result + 1..count { not has_length(path, later) }

  if count <= 0 { return -1 }
  if has_length(path, count - 1) { count - 1 } else { latest_edge(path, count - 1) }
}

// The heading in which a path leaves a corner. It's zero if the next corner is a copy.
spec fn departure(path: [Point], corner: Int) -> Direction {
  if not (0 <= corner < path.size) { return Direction { x: 0, y: 0 } }
  aim(path[corner], path[successor(corner, path.size)])
}

// The heading in which a closed path arrives at a corner, from the last point that isn't a copy.
spec fn arrival(path: [Point], corner: Int) -> Direction {
  earlier = latest_edge(path, corner)
  departure(path, if earlier >= 0 { earlier } else { latest_edge(path, path.size) })
}

spec fn bend(path: [Point], winding: Winding, corner: Int) -> Int {
  sweep(winding, arrival(path, corner), departure(path, corner))
}

spec fn is_dent(path: [Point], corner: Int) -> Bool {
  bend(path, direction_of_travel(path), corner) < 0
}

spec fn is_spike(path: [Point], corner: Int) -> Bool {
  bend(path, :counterclockwise, corner) == 0
    and arrival(path, corner).dot(departure(path, corner)) < 0
}

// None of the first `count` corners is a dent or a spike.
spec fn is_sound(path: [Point], count: Int) -> Bool {
  every corner in 0..count { not is_dent(path, corner) and not is_spike(path, corner) }
}

// The path really turns here: this isn't an early copy of a corner, or in the middle of a side.
spec fn is_true_corner(path: [Point], corner: Int) -> Bool {
  opaque

  bend(path, :counterclockwise, corner) != 0 or is_spike(path, corner)
}

spec fn goes_around_once(path: [Point]) -> Bool {
  every later in 0..path.size {
    every earlier in 0..later {
      if is_true_corner(path, earlier) and is_true_corner(path, later) {
        path[earlier] != path[later]
      }
    }
  }
}

// It has an inside, which is on the same side of every edge, and it turns at no point twice.
spec fn is_convex(path: [Point]) -> Bool {
  not is_on_one_line(path)
    and (encloses(path, :counterclockwise, path) or encloses(path, :clockwise, path))
    and goes_around_once(path)
}

// These are for a scan. A run of equal points goes by its last, which starts an edge of some
// length.

// It's the lowest number that any run at its place goes by.
spec fn is_first_visit(points: [Point], at: Int) -> Bool {
  opaque

  has_length(points, at) and every earlier in 0..at {
    not has_length(points, earlier) or points[earlier] != points[at]
  }
}

// These points make a path that holds them all, really turns at each, and has none of them twice.
spec fn is_ring(points: [Point], corners: [Size], winding: Winding) -> Bool {
  count = corners.size
  count >= 3 and (every at in 0..count { corners[at] < points.size }) and every at in 0..count {
    corner = points[corners[at]]
    next = points[corners[successor(at, count)]]
    twice_area(winding, points[corners[predecessor(at, count)]], corner, next) > 0
      and (every other in 0..points.size { twice_area(winding, corner, next, points[other]) >= 0 })
      and every earlier in 0..at { points[corners[earlier]] != corner }
  }
}

// The ring runs in the direction of travel, from its lowest number.
spec fn is_wrap(points: [Point], corners: [Size]) -> Bool {
  is_ring(points, corners, direction_of_travel(points)) and every at in 0..corners.size {
    is_first_visit(points, corners[at]) and corners[0] <= corners[at]
  }
}

// A jaw that's pressed in from this direction touches the place, and no other.
spec fn sticks_out(points: [Point], place: Point, toward: Direction) -> Bool {
  every at in 0..points.size {
    points[at] == place or level(points[at], toward) < level(place, toward)
  }
}

// A run goes by this number, and lies at a corner of the wrap.
spec fn is_contact(points: [Point], at: Int) -> Bool {
  opaque

  claim if result { has_length(points, at) }

  has_length(points, at) and any toward: Direction { sticks_out(points, points[at], toward) }
}

// The last contact that's below a number, or -1 if none is.
spec fn latest_contact(points: [Point], limit: Int) -> Int {
  claim result == -1 or (0 <= result < limit and is_contact(points, result))
  claim every later in result + 1..limit { not is_contact(points, later) }

  if limit <= 0 { return -1 }
  if is_contact(points, limit - 1) { limit - 1 } else { latest_contact(points, limit - 1) }
}

// The first contact from a number on, or -1 if there's none.
spec fn earliest_contact(points: [Point], from: Int) -> Int {
  decreases max(points.size - from, 0)
  claim result == -1 or (from <= result and is_contact(points, result))
  claim every earlier in from..(if result == -1 { points.size } else { result }) {
    not is_contact(points, earlier)
  }

  if from >= points.size { return -1 }
  if is_contact(points, from) { from } else { earliest_contact(points, from + 1) }
}

// The contacts before and after a point, going round past the end.
spec fn contact_before(points: [Point], at: Int) -> Int {
  latest_contact(points, if latest_contact(points, at) >= 0 { at } else { points.size })
}

spec fn contact_after(points: [Point], at: Int) -> Int {
  earliest_contact(points, if earliest_contact(points, at) >= 0 { at } else { 0 })
}

// The squared distance from a point to the line through two others, or to their place.
spec fn offset_from(a: Point, b: Point, point: Point) -> Ratio {
  if a == b { return Ratio { top: squared_distance(a, point), bottom: 1 } }
  across = twice_area(:counterclockwise, a, b, point)
  Ratio { top: across * across, bottom: squared_distance(a, b) }
}

// The squared depth of the run that goes by this number. It's 0 for a contact, or if none does.
spec fn dent_at(points: [Point], at: Int) -> Ratio {
  opaque

  claim result.top >= 0 and result.bottom > 0

  from = contact_before(points, at)
  to = contact_after(points, at)
  if not has_length(points, at) or is_contact(points, at) or from < 0 or to < 0 {
    return Ratio { top: 0, bottom: 1 }
  }

  offset_from(points[from], points[to], points[at])
}

// Of the first `count` points, none is deeper than the dent, and no earlier one is as deep. If
// there's no dent, none has any depth.
spec fn is_deepest(deepest: Dent?, points: [Point], count: Int) -> Bool {
  dent = deepest else return every at in 0..count { dent_at(points, at).top == 0 }
  value = dent_at(points, dent.point)
  dent.point < count
    and value.top > 0
    and ratio_of(dent.squared_depth).equals(value)
    and dent.contacts.0 == contact_before(points, dent.point)
    and dent.contacts.1 == contact_after(points, dent.point)
    and every at in 0..count { is_no_better(value, dent_at(points, at), at < dent.point) }
}

spec fn is_within_tolerance(points: [Point], tolerance: Int) -> Bool {
  every at in 0..points.size {
    dent_at(points, at).is_at_most(Ratio { top: tolerance * tolerance, bottom: 1 })
  }
}

spec fn meets(points: [Point], tolerance: Tolerance?) -> Bool {
  if tolerance is some(limit) { is_within_tolerance(points, limit) } else { true }
}

spec fn have_same_places(a: [Point], b: [Point]) -> Bool {
  (every at in 0..a.size { b.has(a[at]) }) and every at in 0..b.size { a.has(b[at]) }
}

spec fn measure_alike(a: Scan, b: Scan) -> Bool {
  a.diameter().squared == b.diameter().squared
    and a.width().squared == b.width().squared
    and a.least_area_rectangle().area() == b.least_area_rectangle().area()
    and a.least_perimeter_rectangle().squared_half_perimeter()
      == b.least_perimeter_rectangle().squared_half_perimeter()
}

// The rest are for a scan that has points left out.

spec fn Scan.still_has(self, number: Int) -> Bool {
  0 <= number < @points.size and not @is_left_out[number]
}

// Of the first `count` numbers, those that would remain, in order.
spec fn Scan.numbers_without(self, strays: [Int], count: Int) -> [Int] {
  claim every at in 0..result.size { 0 <= result[at] < min(count, @points.size) }
  claim is_rising(result)
  claim if count <= @points.size {
    every at in 0..count { result.has(at) == not (@is_left_out[at] or strays.has(at)) }
  }

  if count <= 0 or count > @points.size { return [] }
  earlier = @numbers_without(strays, count - 1)
  if @is_left_out[count - 1] or strays.has(count - 1) { earlier } else { earlier + [count - 1] }
}

// The list that deleting these points by hand would give, along with those already left out.
spec fn Scan.points_without(self, strays: [Int]) -> [Point] {
  @numbers_without(strays, @points.size).map(number => @points[number])
}

spec fn Scan.remaining_numbers(self) -> [Int] { @numbers_without([], @points.size) }

spec fn Scan.remaining_points(self) -> [Point] { @points_without([]) }

spec fn is_rising(numbers: [Int]) -> Bool {
  every later in 0..numbers.size {
    every at in 0..later { numbers[at] < numbers[later] }
  }
}

// The padded list has these points at these numbers, and at any other a copy of the point after it.
spec fn is_padding(padded: [Point], points: [Point], numbers: [Int]) -> Bool {
  numbers.size == points.size
    and points.size > 0
    and is_rising(numbers)
    and (every at in 0..points.size {
      0 <= numbers[at] < padded.size and padded[numbers[at]] == points[at]
    })
    and every number in 0..padded.size { numbers.has(number) or not has_length(padded, number) }
}

// The number that a point goes by once its list is padded, or -1 if there's no such point.
spec fn padded_number(numbers: [Int], at: Int) -> Int {
  if 0 <= at < numbers.size { numbers[at] } else { -1 }
}

// It's the same dent, or lack of one, with each point going by its entry in `numbers`.
spec fn is_renumbered(renumbered: Dent?, original: Dent?, numbers: [Int]) -> Bool {
  dent = original else return renumbered is none
  renumbered is some(same)
    and same.squared_depth == dent.squared_depth
    and same.point == padded_number(numbers, dent.point)
    and same.contacts.0 == padded_number(numbers, dent.contacts.0)
    and same.contacts.1 == padded_number(numbers, dent.contacts.1)
}
