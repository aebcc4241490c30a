// Why a convex outline passes every check in Outline.new, and no other does.

part of calipers

proof fn fan_goes_around_once(
  corners: [Point],
  turns: [Size],
  vertices: [Point],
  winding: Winding,
) {
  require is_reduced_to(corners, turns, vertices), vertices.size >= 3
  require fans_out(vertices, winding, vertices.size)
  claim goes_around_once(corners)

  prove every j in 0..vertices.size {
    every i in 0..j { vertices[i] != vertices[j] }
  } by {
    if i > 0 { fan_is_ordered(vertices, winding, i, j) }
  }

  prove every later in 0..corners.size {
    every earlier in 0..later {
      if is_true_corner(corners, earlier) and is_true_corner(corners, later) {
        corners[earlier] != corners[later]
      }
    }
  } by {
    if turns.find(earlier) is some(i) and turns.find(later) is some(j) {
      prove vertices[i] != vertices[j]
    }
  }
}

proof fn same_way_same_side(winding: Winding, from: Point, a: Point, b: Point, point: Point) {
  require is_same_way(aim(from, a), aim(from, b))
  claim twice_area(winding, from, a, point).sign() == twice_area(winding, from, b, point).sign()

  same_way_turns_alike(aim(from, a), aim(from, b), aim(from, point))
}

// What's inside a side's first edge is inside the side.
proof fn sides_enclose(corners: [Point], turns: [Size], vertices: [Point], winding: Winding) {
  require splits_into_sides(corners, turns), are_vertices(corners, turns, vertices), turns.size >= 2
  require encloses(corners, winding, corners)
  claim encloses(vertices, winding, corners)

  prove every side in 0..vertices.size {
    every at in 0..corners.size {
      twice_area(winding, vertices[side], vertices[successor(side, vertices.size)], corners[at])
        >= 0
    }
  } by {
    start = turns[side]
    side_keeps_heading(corners, turns, vertices, side)
    same_way_same_side(
      winding,
      corners[start],
      corners[successor(start, corners.size)],
      vertices[successor(side, vertices.size)],
      corners[at],
    )
  }
}

// A point that's inside both edges of a spike is on their line.
proof fn spike_pins_point(winding: Winding, a: Point, b: Point, c: Point, point: Point) {
  require is_same_way(aim(b, a), aim(b, c))
  require twice_area(winding, a, b, point) >= 0, twice_area(winding, b, c, point) >= 0
  claim sweep(:counterclockwise, aim(b, c), aim(b, point)) == 0

  same_way_same_side(winding, b, a, c, point)
}

proof fn spike_is_sharp(corners: [Point], turns: [Size], vertices: [Point], at: Int) {
  require is_reduced_to(corners, turns, vertices), turns.size >= 2, 0 <= at < turns.size
  require vertex_turn(vertices, :counterclockwise, at) == 0
  claim is_same_way(
    departure(vertices, predecessor(at, turns.size)).negated(),
    departure(vertices, at),
  )

  previous = predecessor(at, turns.size)
  leaving = departure(corners, turns[at])
  vertex_turns_as_corner(corners, turns, vertices, at)
  prove is_true_corner(corners, turns[at])
  side_keeps_heading(corners, turns, vertices, previous)
  same_way_turns_alike(departure(corners, turns[previous]), arrival(corners, turns[at]), leaving)
  same_way_turns_alike(departure(corners, turns[previous]), departure(vertices, previous), leaving)
  same_way_turns_alike(leaving, departure(vertices, at), departure(vertices, previous))
}

proof fn convex_turns_inward(
  corners: [Point],
  turns: [Size],
  vertices: [Point],
  winding: Winding,
  at: Int,
) {
  require is_reduced_to(corners, turns, vertices), turns.size >= 2, 0 <= at < turns.size
  require encloses(vertices, winding, corners), not is_on_one_line(corners)
  claim turns_inward(vertices, winding, at)

  previous = predecessor(at, turns.size)
  next = successor(at, turns.size)
  if vertex_turn(vertices, :counterclockwise, at) == 0 {
    spike_is_sharp(corners, turns, vertices, at)
    line = departure(vertices, at)
    prove every corner in 0..corners.size {
      sweep(:counterclockwise, line, aim(vertices[at], corners[corner])) == 0
    } by {
      spike_pins_point(winding, vertices[previous], vertices[at], vertices[next], corners[corner])
    }

    all_on_line(corners, vertices[at], line)
  }
}

proof fn fan_grows(vertices: [Point], winding: Winding, count: Int) {
  require encloses(vertices, winding, vertices), turns_inward(vertices, winding, 1)
  require 2 <= count <= vertices.size, vertices.size >= 3
  decreases count
  claim if winding is :counterclockwise {
    fan_area(vertices, count) > 0
  } else {
    fan_area(vertices, count) < 0
  }

  start = vertices[count - 1]
  end = vertices[successor(count - 1, vertices.size)]

  // Each side adds one triangle.
  prove fan_area(vertices, count)
    == fan_area(vertices, count - 1) + twice_area(:counterclockwise, start, end, vertices[0])
  if count > 2 { fan_grows(vertices, winding, count - 1) }
}

// A vertex is never on the way between two points that are inside both its sides.
proof fn vertex_sticks_out(
  winding: Winding,
  start: Point,
  end: Point,
  a: Point,
  vertex: Point,
  b: Point,
) {
  require twice_area(winding, a, vertex, b) > 0
  require twice_area(winding, a, vertex, start) >= 0, twice_area(winding, a, vertex, end) >= 0
  require twice_area(winding, vertex, b, start) >= 0, twice_area(winding, vertex, b, end) >= 0
  claim not is_same_way(aim(start, vertex), aim(vertex, end))

  if is_same_way(aim(start, vertex), aim(vertex, end)) {
    same_way_turns_alike(aim(start, vertex), aim(vertex, end), aim(a, vertex))
    same_way_turns_alike(aim(start, vertex), aim(vertex, end), aim(vertex, b))
    parallels_are_parallel(aim(start, vertex), aim(a, vertex), aim(vertex, b))
  }
}

spec fn is_strictly_convex(vertices: [Point], winding: Winding) -> Bool {
  encloses(vertices, winding, vertices)
    and every at in 0..vertices.size { turns_inward(vertices, winding, at) }
}

proof fn is_not_between(vertices: [Point], winding: Winding, i: Int, j: Int, k: Int) {
  require is_strictly_convex(vertices, winding)
  require 0 <= i < vertices.size, 0 <= j < vertices.size, 0 <= k < vertices.size
  claim not is_same_way(aim(vertices[i], vertices[j]), aim(vertices[j], vertices[k]))

  previous = predecessor(j, vertices.size)
  if is_same_way(aim(vertices[i], vertices[j]), aim(vertices[j], vertices[k])) {
    vertex_sticks_out(
      winding,
      vertices[i],
      vertices[k],
      vertices[previous],
      vertices[j],
      vertices[successor(j, vertices.size)],
    )
  }
}

proof fn one_is_between(a: Point, b: Point, c: Point) {
  require a != b, b != c, c != a, twice_area(:counterclockwise, a, b, c) == 0
  claim is_same_way(aim(a, b), aim(b, c))
    or is_same_way(aim(b, c), aim(c, a))
    or is_same_way(aim(c, a), aim(a, b))

  square_is_not_parallel(aim(a, b), aim(b, c))
  if is_same_way(aim(b, a), aim(b, c)) { same_way_turns_alike(aim(b, a), aim(b, c), aim(c, a)) }
}

proof fn no_three_in_line(vertices: [Point], winding: Winding, j: Int, k: Int) {
  require is_strictly_convex(vertices, winding), 0 < j < k < vertices.size
  require vertices[0] != vertices[j], vertices[j] != vertices[k], vertices[k] != vertices[0]
  claim twice_area(winding, vertices[0], vertices[j], vertices[k]) != 0

  is_not_between(vertices, winding, 0, j, k)
  is_not_between(vertices, winding, j, k, 0)
  is_not_between(vertices, winding, k, 0, j)
  if twice_area(winding, vertices[0], vertices[j], vertices[k]) == 0 {
    one_is_between(vertices[0], vertices[j], vertices[k])
  }
}

proof fn convex_fans_out(vertices: [Point], winding: Winding) {
  require is_strictly_convex(vertices, winding)
  require every j in 0..vertices.size {
    every i in 0..j { vertices[i] != vertices[j] }
  }

  claim fans_out(vertices, winding, vertices.size)

  prove every at in 2..vertices.size {
    twice_area(winding, vertices[0], vertices[at - 1], vertices[at]) > 0
      and twice_area(winding, vertices[0], vertices[1], vertices[at]) > 0
  } by {
    prove twice_area(
      winding,
      vertices[at - 1],
      vertices[successor(at - 1, vertices.size)],
      vertices[0],
    ) >= 0
    no_three_in_line(vertices, winding, at - 1, at)

    // Nor is the vertex in line with the first side.
    no_three_in_line(vertices, winding, 1, at)
  }
}

proof fn convex_passes_checks(corners: [Point], turns: [Size], vertices: [Point]) {
  require is_reduced_to(corners, turns, vertices), turns.size >= 3, is_convex(corners)
  claim every at in 0..vertices.size { turns_inward(vertices, direction_of_travel(vertices), at) }
  claim fans_out(vertices, direction_of_travel(vertices), vertices.size)

  winding: Winding = if encloses(corners, :clockwise, corners) {
    :clockwise
  } else {
    :counterclockwise
  }

  sides_enclose(corners, turns, vertices, winding)
  prove every at in 0..vertices.size { turns_inward(vertices, winding, at) } by {
    convex_turns_inward(corners, turns, vertices, winding, at)
  }

  fan_grows(vertices, winding, vertices.size)

  // So the area's sign gives the side that the inside is on.
  prove direction_of_travel(vertices) == winding
  prove every j in 0..vertices.size {
    every i in 0..j { vertices[i] != vertices[j] }
  } by {
    prove is_true_corner(corners, turns[i]) and is_true_corner(corners, turns[j])
  }

  convex_fans_out(vertices, winding)
}
