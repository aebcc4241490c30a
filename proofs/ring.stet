// Why two half wraps join into a convex polygon, unless the points are all on one line.

part of calipers

// Each half starts where the other ends.
spec fn are_halves(
  points: [Point],
  there: [Size],
  back: [Size],
  winding: Winding,
  toward: Direction,
) -> Bool {
  is_half_wrap(points, there, winding, toward)
    and is_half_wrap(points, back, winding, toward.negated())
    and there[0] == back[back.size - 1]
    and back[0] == there[there.size - 1]
}

// If a path goes straight back at its tip, a point that's inside both links is on their line.
proof fn fold_pins_point(
  winding: Winding,
  toward: Direction,
  a: Point,
  tip: Point,
  b: Point,
  point: Point,
) {
  require level(a, toward) < level(tip, toward), level(b, toward) < level(tip, toward)
  require twice_area(winding, a, tip, b) == 0
  require twice_area(winding, a, tip, point) >= 0, twice_area(winding, tip, b, point) >= 0
  claim sweep(:counterclockwise, aim(tip, a), aim(tip, point)) == 0

  signs_match(
    level(tip, toward) - level(a, toward),
    twice_area(winding, tip, b, point),
    level(tip, toward) - level(b, toward),
    twice_area(winding, tip, a, point),
  )
}

proof fn tip_turns_inward(
  points: [Point],
  there: [Size],
  back: [Size],
  winding: Winding,
  toward: Direction,
) {
  require are_halves(points, there, back, winding, toward)

  spec a = points[there[there.size - 2]]
  spec tip = points[back[0]]
  spec b = points[back[1]]
  claim twice_area(winding, a, tip, b) > 0 or is_on_one_line(points)

  if twice_area(winding, a, tip, b) == 0 {
    prove every at in 0..points.size {
      sweep(:counterclockwise, aim(tip, a), aim(tip, points[at])) == 0
    } by {
      fold_pins_point(winding, toward, a, tip, b, points[at])
    }

    all_on_line(points, tip, aim(tip, a))
  }
}

proof fn halves_are_apart(
  points: [Point],
  there: [Size],
  back: [Size],
  winding: Winding,
  toward: Direction,
  i: Int,
  j: Int,
) {
  require are_halves(points, there, back, winding, toward), 1 <= i < there.size, 1 <= j < back.size
  claim points[there[i]] != points[back[j]]

  if i < there.size - 1 and j < back.size - 1 and points[there[i]] == points[back[j]] {
    // The other half's next link would leave this half's next corner outside.
    corner = points[there[i]]
    ahead = points[there[i + 1]]
    behind = points[back[j + 1]]
    prove twice_area(winding, points[there[i - 1]], corner, behind) >= 0
    prove twice_area(winding, corner, behind, ahead) >= 0
    bend_holds(winding, toward, points[there[i - 1]], corner, ahead, behind)
  }
}

proof fn halves_join(
  points: [Point],
  there: [Size],
  back: [Size],
  ring: [Size],
  winding: Winding,
  toward: Direction,
) {
  require are_halves(points, there, back, winding, toward), ring == there[1..] + back[1..]
  claim (ring.size < 3) == is_on_one_line(points)
  claim ring.size < 3 or is_ring(points, ring, winding)
  claim every at in 0..ring.size { is_first_visit(points, ring[at]) }

  tip_turns_inward(points, there, back, winding, toward)
  tip_turns_inward(points, back, there, winding, toward.negated())
  if ring.size < 3 { return }

  half = if there.size > 2 { there } else { back }
  prove twice_area(winding, points[half[0]], points[half[1]], points[half[2]]) > 0
  prove not is_on_one_line(points)

  count = ring.size
  turn = there.size - 1

  prove every at in 0..count {
    ring[predecessor(at, count)] == if at < turn { there[at] } else { back[at - turn] }
  }

  prove every at in 0..count {
    twice_area(
      winding,
      points[ring[predecessor(at, count)]],
      points[ring[at]],
      points[ring[successor(at, count)]],
    ) > 0
  }

  prove every at in 0..count {
    every other in 0..points.size {
      twice_area(winding, points[ring[at]], points[ring[successor(at, count)]], points[other]) >= 0
    }
  }

  prove every at in 0..count {
    every earlier in 0..at { points[ring[earlier]] != points[ring[at]] }
  } by {
    if earlier < turn <= at {
      halves_are_apart(points, there, back, winding, toward, earlier + 1, at - turn + 1)
    } else if at < turn {
      prove level(points[there[earlier + 1]], toward) < level(points[there[at + 1]], toward)
    } else {
      prove level(points[back[earlier - turn + 1]], toward.negated())
        < level(points[back[at - turn + 1]], toward.negated())
    }
  }
}

spec fn shifted(at: Int, by: Int, count: Int) -> Int {
  if at + by < count { at + by } else { at + by - count }
}

proof fn ring_rotates(
  points: [Point],
  ring: [Size],
  rotated: [Size],
  winding: Winding,
  first: Int,
) {
  require is_ring(points, ring, winding), 0 <= first < ring.size
  require rotated == ring[first..] + ring[..first]
  claim is_ring(points, rotated, winding)

  count = ring.size
  prove every at in 0..count {
    rotated[at] == ring[shifted(at, first, count)]
      and rotated[successor(at, count)] == ring[successor(shifted(at, first, count), count)]
      and rotated[predecessor(at, count)] == ring[predecessor(shifted(at, first, count), count)]
  }
}

proof fn ring_is_convex(points: [Point], ring: [Size], vertices: [Point], winding: Winding) {
  require is_ring(points, ring, winding), are_vertices(points, ring, vertices)
  claim every at in 0..vertices.size { turns_inward(vertices, winding, at) }
  claim encloses(vertices, winding, points) and fans_out(vertices, winding, vertices.size)

  convex_fans_out(vertices, winding)
}
