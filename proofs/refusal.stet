// Why what Outline.new finds wrong with the vertices is wrong with the corners that it was given.

part of calipers

// The turns: they're just the true corners.

// These are the true corners among the first `count`.
spec fn are_true_corners(corners: [Point], turns: [Size], count: Int) -> Bool {
  opaque

  (every at in 0..turns.size { is_true_corner(corners, turns[at]) }) and every corner in 0..count {
    if is_true_corner(corners, corner) { turns.has(corner) }
  }
}

spec fn leads_to(corners: [Point], from: Int, to: Int) -> Bool {
  is_same_way(departure(corners, from), arrival(corners, to))
}

spec fn sides_join(corners: [Point], turns: [Size]) -> Bool {
  every side in 0..turns.size {
    leads_to(corners, turns[predecessor(side, turns.size)], turns[side])
  }
}

proof fn heading_finds_turn(corners: [Point], heading: Vector, corner: Int, edge: Vector) {
  require 0 <= corner < corners.size, edge == edge_of(corners, corner)
  require is_same_way(direction_of(heading), arrival(corners, corner))

  spec is_turn = not edge.is_zero() and not edge.has_direction_of(heading)
  claim is_true_corner(corners, corner) == is_turn
  claim is_same_way(
    direction_of(if is_turn { edge } else { heading }),
    arrival(corners, corner + 1),
  )

  leaving = departure(corners, corner)
  same_way_turns_alike(direction_of(heading), arrival(corners, corner), leaving)
  square_is_not_parallel(direction_of(heading), leaving)
}

spec fn is_reduced_to(corners: [Point], turns: [Size], vertices: [Point]) -> Bool {
  splits_into_sides(corners, turns)
    and are_true_corners(corners, turns, corners.size)
    and sides_join(corners, turns)
    and are_vertices(corners, turns, vertices)
}

spec fn vertex_turn(vertices: [Point], winding: Winding, at: Int) -> Int {
  count = vertices.size
  twice_area(
    winding,
    vertices[predecessor(at, count)],
    vertices[at],
    vertices[successor(at, count)],
  )
}

proof fn side_keeps_heading(corners: [Point], turns: [Size], vertices: [Point], side: Int) {
  require splits_into_sides(corners, turns), are_vertices(corners, turns, vertices)
  require turns.size >= 2, 0 <= side < turns.size
  claim is_same_way(departure(corners, turns[side]), departure(vertices, side))

  start = turns[side]
  end = turns[successor(side, turns.size)]
  prove departure(corners, start).squared() > 0
  straight_run(corners, edge_of(corners, start), successor(start, corners.size), end)
}

proof fn vertex_turns_as_corner(corners: [Point], turns: [Size], vertices: [Point], at: Int) {
  require is_reduced_to(corners, turns, vertices), 0 <= at < turns.size
  claim vertex_turn(vertices, :counterclockwise, at).sign()
    == bend(corners, :counterclockwise, turns[at]).sign()

  previous = predecessor(at, turns.size)
  leaving = departure(corners, turns[at])
  same_way_turns_alike(departure(corners, turns[previous]), arrival(corners, turns[at]), leaving)
  if turns.size >= 2 {
    side_keeps_heading(corners, turns, vertices, previous)
    same_way_turns_alike(
      departure(corners, turns[previous]),
      departure(vertices, previous),
      leaving,
    )
    same_way_turns_alike(leaving, departure(vertices, at), departure(vertices, previous))
    prove vertex_turn(vertices, :counterclockwise, at)
      == sweep(:counterclockwise, departure(vertices, previous), departure(vertices, at))
  }
}

// The area: leaving out the corners within a side doesn't change it.

proof fn straight_run_area(corners: [Point], heading: Vector, from: Int, to: Int) {
  require 0 <= from < corners.size, 0 <= to < corners.size, is_straight(corners, heading, from, to)
  require heading.x != 0 or heading.y != 0
  decreases if from <= to { to - from } else { to - from + corners.size }

  spec lap = if from <= to { 0 } else { shoelace(corners, corners.size) }
  claim lap + shoelace(corners, to) - shoelace(corners, from)
    == shoelace_term(corners[from], corners[to])

  if from != to {
    next = successor(from, corners.size)
    straight_run_area(corners, heading, next, to)
    straight_run(corners, heading, next, to)
    parallels_are_parallel(
      direction_of(heading),
      aim(corners[from], corners[next]),
      aim(corners[next], corners[to]),
    )
  }
}

proof fn sides_keep_area(corners: [Point], turns: [Size], vertices: [Point], count: Int) {
  require splits_into_sides(corners, turns), are_vertices(corners, turns, vertices)
  require turns.size >= 2, 0 <= count <= turns.size
  decreases count
  claim shoelace(vertices, count)
    == if count == turns.size {
      shoelace(corners, corners.size)
    } else {
      shoelace(corners, turns[count]) - shoelace(corners, turns[0])
    }

  if count > 0 {
    start = turns[count - 1]
    end = turns[successor(count - 1, turns.size)]
    sides_keep_area(corners, turns, vertices, count - 1)
    straight_run_area(corners, edge_of(corners, start), start, end)
  }
}

// Dents and spikes.

// If the first `count` vertices turn inward, there's no fault before the next.
proof fn sound_up_to(corners: [Point], turns: [Size], vertices: [Point], count: Int, limit: Int) {
  require is_reduced_to(corners, turns, vertices), turns.size >= 2, 0 <= count <= turns.size
  require limit == if count < turns.size { turns[count] } else { corners.size }
  require every at in 0..count { turns_inward(vertices, direction_of_travel(vertices), at) }
  claim is_sound(corners, limit)

  sides_keep_area(corners, turns, vertices, turns.size)
  prove every corner in 0..limit {
    not is_dent(corners, corner) and not is_spike(corners, corner)
  } by {
    if turns.find(corner) is some(at) { vertex_turns_as_corner(corners, turns, vertices, at) }
  }
}

proof fn first_fault_is_named(corners: [Point], turns: [Size], vertices: [Point], at: Int) {
  require is_reduced_to(corners, turns, vertices), turns.size >= 2, 0 <= at < turns.size

  spec winding = direction_of_travel(vertices)

  require every earlier in 0..at { turns_inward(vertices, winding, earlier) }

  claim is_sound(corners, turns[at])
  claim if vertex_turn(vertices, winding, at) < 0 { is_dent(corners, turns[at]) }
  claim if vertex_turn(vertices, winding, at) == 0 { is_spike(corners, turns[at]) }

  sound_up_to(corners, turns, vertices, at, turns[at])
  sides_keep_area(corners, turns, vertices, turns.size)
  vertex_turns_as_corner(corners, turns, vertices, at)
}

// Flat paths.

spec fn never_turns(vertices: [Point]) -> Bool {
  every at in 0..vertices.size { vertex_turn(vertices, :counterclockwise, at) == 0 }
}

// A path that never bends stays on the line by which it arrived at its first corner.
proof fn stays_on_line(corners: [Point], corner: Int) {
  require every at in 0..corners.size { bend(corners, :counterclockwise, at) == 0 }
  require 0 <= corner < corners.size
  decreases corner

  spec line = arrival(corners, 0)
  claim sweep(:counterclockwise, line, arrival(corners, corner)) == 0
  claim sweep(:counterclockwise, line, aim(corners[0], corners[corner])) == 0
  claim line.x != 0 or line.y != 0 or corners[corner] == corners[0]

  if corner > 0 {
    stays_on_line(corners, corner - 1)
    if has_length(corners, corner - 1) {
      parallels_are_parallel(arrival(corners, corner - 1), line, departure(corners, corner - 1))
    }
  }
}

proof fn flat_means_one_line(corners: [Point], turns: [Size], vertices: [Point]) {
  require is_reduced_to(corners, turns, vertices)
  claim never_turns(vertices) == is_on_one_line(corners)

  if never_turns(vertices) {
    prove every corner in 0..corners.size { bend(corners, :counterclockwise, corner) == 0 } by {
      if turns.find(corner) is some(at) { vertex_turns_as_corner(corners, turns, vertices, at) }
    }

    line = arrival(corners, 0)
    prove every corner in 0..corners.size {
      sweep(:counterclockwise, line, aim(corners[0], corners[corner])) == 0
        and (line.x != 0 or line.y != 0 or corners[corner] == corners[0])
    } by {
      stays_on_line(corners, corner)
    }

    if corners.size > 0 and (line.x != 0 or line.y != 0) { all_on_line(corners, corners[0], line) }
  }
}
