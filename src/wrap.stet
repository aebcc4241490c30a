// The polygon that the jaws roll around, and how it's found for points that are in any order.

part of calipers

// The smallest convex polygon that holds some points. Answers name its vertices by their numbers
// among those points.
type Wrap {
  points: ProofOnly<List<Point>>,

  // The numbers of the points at which it turns, in the direction of travel.
  turns: List<Size>,

  // The places of those points. A side runs from each to the next.
  vertices: List<Point>,
  winding: Winding,
}
  claim @vertices.size >= 3 and are_vertices(@points, @turns, @vertices)
  claim every at in 0..@vertices.size { turns_inward(@vertices, @winding, at) }
  claim encloses(@vertices, @winding, @points)
  claim fans_out(@vertices, @winding, @vertices.size)

// Returns the wrap that runs in the points' direction of travel, from its lowest-numbered corner.
// Returns none if they're all on one line.
fn Wrap.around(points: [Point]) -> Wrap? {
  claim (result is none) == is_on_one_line(points)
  claim if result is some(wrap) {
    wrap.points == points
      and wrap.winding == direction_of_travel(points)
      and is_wrap(points, wrap.turns)
  }

  stops = sorted_stops(points)
  proof few_stops_are_flat(points, stops)
  if stops.size < 3 { return none }

  winding = winding_of(points)
  stops_back = stops.reversed()
  proof stops_reverse(points, stops, stops_back)
  there = half_wrap(points, stops, winding)
  back = half_wrap(points, stops_back, winding)
  var turns = there[1..] + back[1..]
  proof halves_join(points, there, back, turns, winding, by_rank())
  if turns.size < 3 { return none }

  first = turns.find_min_by(turn => turn) else panic("there are three turns")
  spec joined = turns
  turns.rotate_left(first)
  proof ring_rotates(points, joined, turns, winding, first)
  vertices = turns.map(turn => points[turn])
  proof ring_is_convex(points, turns, vertices, winding)
  Wrap { points: proof_only(points), turns, vertices, winding }
}

// Returns the direction of travel of an outline or a scan. The sign of the area decides, since any
// one corner might be the dent, and most of them can be.
fn winding_of(path: [Point]) -> Winding {
  claim result == direction_of_travel(path)

  var sum: i128 = 0
  for at, point in path {
    invariant sum == fan_area(path, at)

    sum += path[0].to(point).cross(edge_of(path, at))
  }

  if sum < 0 { :clockwise } else { :counterclockwise }
}

// A run of equal points counts as one, and goes by its last number.
fn ends_run(points: [Point], at: Size) -> Bool {
  proved require at < points.size
  claim result == has_length(points, at)

  points[at] != points[after(at, points.size)]
}

// Orders points by x and then y, in one number.
fn rank(point: Point) -> Int { point.x * (2 * max_coordinate + 1) + point.y }

// Returns a stop for each place, in order of rank: the lowest number that ends a run there.
fn sorted_stops(points: [Point]) -> List<Size> {
  claim are_stops(points, result, by_rank())

  var stops = List<Size>()
  for at in 0..points.size {
    invariant are_in_order(stops, at) and are_run_ends(points, stops, at)

    if ends_run(points, at) { stops.push(at) }
  }

  // The sort is stable, so the lowest number at each place is the one that's kept.
  stops.sort_by_int(stop => rank(points[stop]))
  proof first_visits_remain(points, stops)
  stops.dedup_by(stop => points[stop])
  stops
}

// Returns the wrap's corners from the first stop to the last, by Andrew's monotone chain.
fn half_wrap(points: [Point], stops: [Size], winding: Winding) -> List<Size> {
  proved require stops.size >= 2, are_stops(points, stops, trend(points, stops))
  claim is_half_wrap(points, result, winding, trend(points, stops))
  claim result[0] == stops[0] and result[result.size - 1] == stops[stops.size - 1]

  spec toward = trend(points, stops)
  var chain = List<Size>()
  for at, stop in stops {
    invariant is_chain(points, chain, winding, toward)

    // The chain runs from the first stop to the latest, and holds all of those between.
    invariant chain_holds(points, chain, winding, stops, at)
    invariant if at == 0 {
      chain.size == 0
    } else {
      chain.size > 0 and chain[0] == stops[0] and chain[chain.size - 1] == stops[at - 1]
    }

    while chain is [.., a, b]
        and winding.turn(points[a].to(points[b]), points[b].to(points[stop])) <= 0 {
      // A link from the chain's end to this stop would hold every stop that it passes.
      invariant at == 0
        or (chain.size > 0
          and chain[0] == stops[0]
          and bridges(points, chain[chain.size - 1], winding, toward, stops, at))

      proof bridge_lengthens(points, chain, winding, toward, stops, at)
      _ = chain.pop()
    }

    proof chain_grows(points, chain, winding, toward, stops, at)
    chain.push(stop)
  }

  proof chain_is_half_wrap(points, chain, winding, toward, stops)
  chain
}
