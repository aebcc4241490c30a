// The polygon that the jaws roll around, and how it's found for points that are in any order.

part of calipers

// The smallest convex polygon that holds some points. Answers name its vertices by their numbers
// among those points.
type Wrap {
  points: ProofOnly<List<Point>>,

  // The numbers of the points at which it turns, in the direction of travel.
  turns: List<Size>,

  // The places of those points. A side runs from each to the next.
  vertices: List<Point>,
  winding: Winding,
}
  claim @vertices.size >= 3 and are_vertices(@points, @turns, @vertices)
  claim every at in 0..@vertices.size { turns_inward(@vertices, @winding, at) }
  claim encloses(@vertices, @winding, @points)
  claim fans_out(@vertices, @winding, @vertices.size)

// Returns the wrap that runs in the points' direction of travel, from its lowest-numbered corner.
// Returns none if they're all on one line.
fn Wrap.around(points: [Point]) -> Wrap? {
  stops = sorted_stops(points)
  if stops.size < 3 { return none }

  winding = winding_of(points)
  there = half_wrap(points, stops, winding)
  back = half_wrap(points, stops.reversed(), winding)
  var turns = there[1..] + back[1..]
  if turns.size < 3 { return none }

  first = turns.find_min_by(turn => turn) else panic("there are three turns")
  turns.rotate_left(first)
  vertices = turns.map(turn => points[turn])
  Wrap { points: proof_only(points), turns, vertices, winding }
}

// A run of equal points counts as one, and goes by its last number.
fn ends_run(points: [Point], at: Size) -> Bool { points[at] != points[after(at, points.size)] }

// Orders points by x and then y, in one number.
fn rank(point: Point) -> Int { point.x * (2 * max_coordinate + 1) + point.y }

// Returns one number for each place, in order of rank. It's the lowest that ends a run there.
fn sorted_stops(points: [Point]) -> List<Size> {
  var stops = List<Size>()
  for at in 0..points.size {
    if ends_run(points, at) { stops.push(at) }
  }

  // The sort is stable, so the lowest number at each place is the one that's kept.
  stops.sort_by_int(stop => rank(points[stop]))
  stops.dedup_by(stop => points[stop])
  stops
}

// Returns the wrap's corners from the first stop to the last, by Andrew's monotone chain.
fn half_wrap(points: [Point], stops: [Size], winding: Winding) -> List<Size> {
  var chain = List<Size>()
  for stop in stops {
    while chain is [.., a, b]
        and winding.turn(points[a].to(points[b]), points[b].to(points[stop])) <= 0 {
      _ = chain.pop()
    }

    chain.push(stop)
  }

  chain
}
