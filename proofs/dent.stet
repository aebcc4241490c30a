// Why the dent that's found is the deepest, and why it alone decides whether a tolerance is met.

part of calipers

// Contacts: a place sticks out just when it's a vertex of the wrap.

proof fn two_lines_meet_once(winding: Winding, a: Point, b: Point, c: Point, point: Point) {
  require twice_area(winding, a, b, c) > 0,
    twice_area(winding, a, b, point) == 0,
    twice_area(winding, b, c, point) == 0
  claim point == b
}

proof fn vertex_is_contact(wrap: Wrap, vertex: Int, at: Int) {
  require 0 <= vertex < wrap.vertices.size,
    has_length(wrap.points, at),
    wrap.points[at] == wrap.vertices[vertex]
  claim is_contact(wrap.points, at)

  a = wrap.vertex_before(vertex)
  b = wrap.vertices[vertex]
  c = wrap.vertex_after(vertex)
  toward = inward_of(wrap.winding, aim(a, c)).negated()
  prove every other in 0..wrap.points.size {
    wrap.points[other] == b or level(wrap.points[other], toward) < level(b, toward)
  } by {
    point = wrap.points[other]
    prove level(b, toward) - level(point, toward)
      == twice_area(wrap.winding, a, b, point) + twice_area(wrap.winding, b, c, point)
    if level(point, toward) == level(b, toward) {
      two_lines_meet_once(wrap.winding, a, b, c, point)
    }
  }
}

proof fn contact_is_at_vertex(scan: Scan, at: Int) {
  require 0 <= at < scan.points.size

  spec place = scan.points[at]
  claim is_contact(scan.points, at) == (has_length(scan.points, at) and scan.positions.has(place))

  wrap = scan.wrap
  if has_length(scan.points, at) and scan.positions.get(place) is some(vertex) {
    vertex_is_contact(wrap, vertex, at)
  }

  prove every toward: Direction {
    if sticks_out(scan.points, place, toward) { scan.positions.has(place) }
  } by {
    top = peak(wrap.vertices, toward, wrap.vertices.size)
    summit_is_outermost(wrap, top, toward)
  }
}

// These are the contacts among the first `count` points, in order.
spec fn are_contacts(points: [Point], contacts: [Size], count: Int) -> Bool {
  are_in_order(contacts, count)
    and (every at in 0..contacts.size { is_contact(points, contacts[at]) })
    and every at in 0..count {
      if is_contact(points, at) { contacts.has(at) }
    }
}

spec fn splits_at(contacts: [Size], passed: Int, point: Int) -> Bool {
  0 <= passed <= contacts.size
    and (passed == 0 or contacts[passed - 1] < point)
    and (passed == contacts.size or point <= contacts[passed])
}

proof fn contacts_flank(points: [Point], contacts: [Size], passed: Int, point: Int) {
  require are_contacts(points, contacts, points.size), contacts.size > 0
  require splits_at(contacts, passed, point), 0 <= point < points.size

  spec next = contacts[if passed < contacts.size { passed } else { 0 }]
  claim contact_before(points, point) == contacts[predecessor(passed, contacts.size)]
  claim contact_after(points, point) == next
  claim is_contact(points, point) == (point == next)
}

// Depths.

spec fn depth_so_far(deepest: Dent?, points: [Point]) -> Ratio {
  if deepest is some(dent) { dent_at(points, dent.point) } else { Ratio { top: 0, bottom: 1 } }
}

proof fn deeper_stays_deepest(deepest: Dent?, points: [Point], next: Int) {
  require is_deepest(deepest, points, next), next >= 0

  spec rival = dent_at(points, next)
  claim if rival.is_at_most(depth_so_far(deepest, points)) {
    is_deepest(deepest, points, next + 1)
  } else {
    rival.top > 0
      and every at in 0..next + 1 { is_no_better(rival, dent_at(points, at), at < next) }
  }
}

// Reducing two depths doesn't change how they compare.
proof fn depth_decides(deepest: Dent?, points: [Point], next: Int, squared: Fraction) {
  require is_deepest(deepest, points, next), ratio_of(squared).equals(dent_at(points, next))
  claim dent_at(points, next).is_at_most(depth_so_far(deepest, points))
    == if deepest is some(dent) {
      ratio_of(squared).is_at_most(ratio_of(dent.squared_depth))
    } else {
      squared.numerator == 0
    }
}

proof fn deepest_decides(deepest: Dent?, points: [Point], tolerance: Int) {
  require is_deepest(deepest, points, points.size)

  spec limit = Ratio { top: tolerance * tolerance, bottom: 1 }
  claim is_within_tolerance(points, tolerance)
    == if deepest is some(dent) { ratio_of(dent.squared_depth).is_at_most(limit) } else { true }

  if deepest is some(dent) {
    value = dent_at(points, dent.point)
    equal_ratios_compare_alike(ratio_of(dent.squared_depth), value, limit)
  }
}
