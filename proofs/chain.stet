// Why a chain that drops each corner at which it fails to turn inward still holds every stop.

part of calipers

// Seen from a hub, three points' turns are tied together by how far each is in any direction.
proof fn areas_relate(
  winding: Winding,
  toward: Direction,
  hub: Point,
  a: Point,
  b: Point,
  c: Point,
) {
  claim twice_area(winding, hub, a, c) * (level(b, toward) - level(hub, toward))
    == twice_area(winding, hub, a, b) * (level(c, toward) - level(hub, toward))
      + twice_area(winding, hub, b, c) * (level(a, toward) - level(hub, toward))
}

// A link from a that skips b holds what the link to b did, from a onward.
proof fn shortcut_holds(
  winding: Winding,
  toward: Direction,
  a: Point,
  b: Point,
  next: Point,
  point: Point,
) {
  require level(a, toward) < level(b, toward) < level(next, toward)
  require twice_area(winding, a, b, next) <= 0, twice_area(winding, a, b, point) >= 0
  claim if level(a, toward) <= level(point, toward) { twice_area(winding, a, next, point) >= 0 }

  areas_relate(winding, toward, a, next, b, point)
}

// Where a chain turns inward at b, the link after b holds what the link before does, up to b. And
// the link before holds what the link after does, beyond b.
proof fn bend_holds(
  winding: Winding,
  toward: Direction,
  a: Point,
  b: Point,
  c: Point,
  point: Point,
) {
  require level(a, toward) < level(b, toward) < level(c, toward), twice_area(winding, a, b, c) > 0

  spec rise = level(point, toward) - level(b, toward)
  spec first = twice_area(winding, a, b, point)
  spec second = twice_area(winding, b, c, point)
  claim if rise <= 0 and first >= 0 { second >= 0 and (second > 0 or rise == 0) }
  claim if rise > 0 and second >= 0 { first > 0 }

  areas_relate(winding, toward, b, c, a, point)
  turn = twice_area(winding, a, b, c)
  prove twice_area(winding, b, c, a) == turn and twice_area(winding, b, a, point) == -first
}

spec fn is_chain(points: [Point], chain: [Size], winding: Winding, toward: Direction) -> Bool {
  climbs(points, chain, toward) and every at in 2..chain.size {
    twice_area(winding, points[chain[at - 2]], points[chain[at - 1]], points[chain[at]]) > 0
  }
}

// No link of the chain has the point to its outer side.
spec fn is_inside_chain(points: [Point], chain: [Size], winding: Winding, point: Point) -> Bool {
  every link in 1..chain.size {
    chain[link - 1] < points.size
      and chain[link] < points.size
      and twice_area(winding, points[chain[link - 1]], points[chain[link]], point) >= 0
  }
}

spec fn chain_holds(
  points: [Point],
  chain: [Size],
  winding: Winding,
  stops: [Size],
  count: Int,
) -> Bool {
  every at in 0..min(count, stops.size) {
    stops[at] < points.size and is_inside_chain(points, chain, winding, points[stops[at]])
  }
}

// A link from this point to the next stop would hold all the stops that it passes.
spec fn bridges(
  points: [Point],
  from: Size,
  winding: Winding,
  toward: Direction,
  stops: [Size],
  next: Int,
) -> Bool {
  from < points.size
    and 0 <= next < stops.size
    and stops[next] < points.size
    and level(points[from], toward) < level(points[stops[next]], toward)
    and every at in 0..next {
      stops[at] < points.size
        and (level(points[stops[at]], toward) < level(points[from], toward)
          or twice_area(winding, points[from], points[stops[next]], points[stops[at]]) >= 0)
    }
}

proof fn bridge_lengthens(
  points: [Point],
  chain: [Size],
  winding: Winding,
  toward: Direction,
  stops: [Size],
  next: Int,
) {
  require climbs(points, stops, toward), is_chain(points, chain, winding, toward), chain.size >= 2
  require chain_holds(points, chain, winding, stops, next)
  require bridges(points, chain[chain.size - 1], winding, toward, stops, next)

  spec a = points[chain[chain.size - 2]]
  spec b = points[chain[chain.size - 1]]

  require twice_area(winding, a, b, points[stops[next]]) <= 0

  claim bridges(points, chain[chain.size - 2], winding, toward, stops, next)

  prove every at in 0..next {
    level(points[stops[at]], toward) < level(a, toward)
      or twice_area(winding, a, points[stops[next]], points[stops[at]]) >= 0
  } by {
    shortcut_holds(winding, toward, a, b, points[stops[next]], points[stops[at]])
  }
}

// A point that's beyond the chain's end and inside its last link is inside every link.
proof fn is_inside_earlier_link(
  points: [Point],
  chain: [Size],
  winding: Winding,
  toward: Direction,
  point: Point,
  link: Int,
) {
  require is_chain(points, chain, winding, toward), 1 <= link < chain.size
  require level(points[chain[chain.size - 1]], toward) < level(point, toward)
  require twice_area(winding, points[chain[chain.size - 2]], points[chain[chain.size - 1]], point)
    > 0
  decreases chain.size - link
  claim twice_area(winding, points[chain[link - 1]], points[chain[link]], point) > 0

  if link < chain.size - 1 {
    is_inside_earlier_link(points, chain, winding, toward, point, link + 1)
    bend_holds(
      winding,
      toward,
      points[chain[link - 1]],
      points[chain[link]],
      points[chain[link + 1]],
      point,
    )
  }
}

proof fn chain_grows(
  points: [Point],
  chain: [Size],
  winding: Winding,
  toward: Direction,
  stops: [Size],
  next: Int,
) {
  require climbs(points, stops, toward), is_chain(points, chain, winding, toward)
  require chain.size <= next < stops.size, chain_holds(points, chain, winding, stops, next)
  require next == 0
    or (chain.size > 0
      and chain[0] == stops[0]
      and bridges(points, chain[chain.size - 1], winding, toward, stops, next))
  require chain.size < 2
    or twice_area(
      winding,
      points[chain[chain.size - 2]],
      points[chain[chain.size - 1]],
      points[stops[next]],
    ) > 0
  claim is_chain(points, chain + [stops[next]], winding, toward)
  claim chain_holds(points, chain + [stops[next]], winding, stops, next + 1)

  if next == 0 { return }
  point = points[stops[next]]
  end = points[chain[chain.size - 1]]
  prove every link in 1..chain.size {
    twice_area(winding, points[chain[link - 1]], points[chain[link]], point) > 0
  } by {
    is_inside_earlier_link(points, chain, winding, toward, point, link)
  }

  prove every at in 0..next { twice_area(winding, end, point, points[stops[at]]) >= 0 } by {
    if chain.size >= 2 {
      bend_holds(winding, toward, points[chain[chain.size - 2]], end, point, points[stops[at]])
    }
  }
}

spec fn is_half_wrap(points: [Point], chain: [Size], winding: Winding, toward: Direction) -> Bool {
  chain.size >= 2
    and is_chain(points, chain, winding, toward)
    and every at in 0..points.size { is_inside_chain(points, chain, winding, points[at]) }
}

proof fn chain_is_half_wrap(
  points: [Point],
  chain: [Size],
  winding: Winding,
  toward: Direction,
  stops: [Size],
) {
  require are_stops(points, stops, toward), stops.size > 0, chain.size >= 2
  require is_chain(points, chain, winding, toward),
    chain_holds(points, chain, winding, stops, stops.size)
  claim is_half_wrap(points, chain, winding, toward)

  prove every at in 0..points.size { is_inside_chain(points, chain, winding, points[at]) } by {
    run_has_stop(points, stops, toward, at)
  }
}
