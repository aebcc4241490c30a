// Why the sorted stops have each of a scan's places once, by the right number.

part of calipers

// A point's level in this direction is its rank, so no two places are level.
spec fn by_rank() -> Direction { Direction { x: 2 * max_coordinate + 1, y: 1 } }

// The way that some stops are sorted.
spec fn trend(points: [Point], stops: [Size]) -> Direction {
  if stops.size >= 2
      and stops[0] < points.size
      and stops[1] < points.size
      and level(points[stops[1]], by_rank()) < level(points[stops[0]], by_rank()) {
    by_rank().negated()
  } else {
    by_rank()
  }
}

// They're first visits, and each is farther in the direction than all those before it.
spec fn climbs(points: [Point], stops: [Size], toward: Direction) -> Bool {
  (every at in 0..stops.size {
    stops[at] < points.size and is_first_visit(points, stops[at])
  })
    and every later in 0..stops.size {
      every at in 0..later {
        level(points[stops[at]], toward) < level(points[stops[later]], toward)
      }
    }
}

spec fn has_place(points: [Point], stops: [Size], place: Point) -> Bool {
  any at in 0..stops.size { stops[at] < points.size and points[stops[at]] == place }
}

spec fn are_stops(points: [Point], stops: [Size], toward: Direction) -> Bool {
  climbs(points, stops, toward) and every at in 0..points.size {
    if has_length(points, at) { has_place(points, stops, points[at]) }
  }
}

// These are the ends of the runs among the first `count` points.
spec fn are_run_ends(points: [Point], stops: [Size], count: Int) -> Bool {
  (every at in 0..stops.size { has_length(points, stops[at]) }) and every at in 0..count {
    if has_length(points, at) { stops.has(at) }
  }
}

// They're in order of rank, and then of number.
spec fn are_ranked(points: [Point], stops: [Size]) -> Bool {
  (every at in 0..stops.size { stops[at] < points.size }) and every later in 0..stops.size {
    every at in 0..later {
      level(points[stops[at]], by_rank()) < level(points[stops[later]], by_rank())
        or (points[stops[at]] == points[stops[later]] and stops[at] <= stops[later])
    }
  }
}

proof fn dedup_so_far(points: [Point], stops: [Size], count: Int) {
  require are_run_ends(points, stops, points.size),
    are_ranked(points, stops),
    0 <= count <= stops.size
  decreases count

  spec kept = stops[..count].deduped_by(stop => points[stop])
  claim climbs(points, kept, by_rank())
  claim count == 0 or points[kept[kept.size - 1]] == points[stops[count - 1]]
  claim every at in 0..count { has_place(points, kept, points[stops[at]]) }

  if count > 0 { dedup_so_far(points, stops, count - 1) }
}

proof fn first_visits_remain(points: [Point], stops: [Size]) {
  require are_run_ends(points, stops, points.size), are_ranked(points, stops)
  claim are_stops(points, stops.deduped_by(stop => points[stop]), by_rank())

  dedup_so_far(points, stops, stops.size)
}

proof fn stops_reverse(points: [Point], stops: [Size], back: [Size]) {
  require are_stops(points, stops, by_rank()), stops.size >= 2, back == stops.reversed()
  claim are_stops(points, back, by_rank().negated())
  claim trend(points, stops) == by_rank() and trend(points, back) == by_rank().negated()
}

// Every run has an end, unless it's the only one.
proof fn run_has_stop(points: [Point], stops: [Size], toward: Direction, at: Int) {
  require are_stops(points, stops, toward), stops.size > 0, 0 <= at < points.size
  decreases if at <= stops[0] { stops[0] - at } else { stops[0] - at + points.size }
  claim has_place(points, stops, points[at])

  if not has_length(points, at) {
    run_has_stop(points, stops, toward, successor(at, points.size))
  }
}

proof fn only_run_stays_put(points: [Point], at: Int) {
  require every edge in 0..points.size { not has_length(points, edge) }
  require 0 <= at < points.size
  decreases at
  claim points[at] == points[0]

  if at > 0 {
    only_run_stays_put(points, at - 1)
    prove not has_length(points, at - 1)
  }
}

proof fn few_stops_are_flat(points: [Point], stops: [Size]) {
  require are_stops(points, stops, by_rank())
  claim if stops.size < 3 { is_on_one_line(points) }

  if stops.size == 0 {
    prove every at in 0..points.size { points[at] == points[0] } by {
      only_run_stays_put(points, at)
    }
  } else if stops.size < 3 {
    prove every at in 0..points.size {
      points[at] == points[stops[0]] or points[at] == points[stops[stops.size - 1]]
    } by {
      run_has_stop(points, stops, by_rank(), at)
    }
  }
}
