// Finds how far a scan strays from its wrap, to tell noise from a notch.

part of calipers

pub data Dent {
  point: Size,

  // The nearest points before and after it in the list that lie at corners of the wrap. They go by
  // the numbers of those visits, even where the corner goes by an earlier one.
  contacts: (Size, Size),

  // The square of the point's distance from the endless line through its contacts, or from their
  // place if they coincide. It's exact.
  squared_depth: Fraction,
}

pub fn Dent.depth(self) -> F64 { @squared_depth.to_float().sqrt() }

// Returns the deepest dent, or none if no depth is above 0. A tie goes to the lowest number. Depths
// only mean something for points that were traced in order, once around the part.
pub fn Scan.deepest_dent(self) -> Dent? {
  claim never panics
  claim terminates
  claim is_deepest(result, @points, @points.size)
  claim if result is some(dent) {
    @still_has(dent.point) and @still_has(dent.contacts.0) and @still_has(dent.contacts.1)
  }

  contacts = @contacts()
  var deepest: Dent? = none, passed: Size = 0
  for point in 0..@points.size {
    invariant is_deepest(deepest, @points, point)

    // This many contacts are below the point.
    invariant splits_at(contacts, passed, point)

    proof contacts_flank(@points, contacts, passed, point)
    proof deeper_stays_deepest(deepest, @points, point)
    next = contacts[if passed < contacts.size { passed } else { 0 }]
    if point == next {
      passed += 1
    } else if ends_run(@points, point) {
      previous = contacts[before(passed, contacts.size)]
      squared_depth = squared_offset(@points[point], @points[previous], @points[next])
      proof depth_decides(deepest, @points, point, squared_depth)
      if squared_depth.compare(deepest?.squared_depth else Fraction(0)) > 0 {
        deepest = Dent { point, contacts: (previous, next), squared_depth }
      }
    }
  }

  deepest
}

// Returns the number of each visit to a corner of the wrap, in order.
fn Scan.contacts(self) -> List<Size> {
  claim are_contacts(@points, result, @points.size) and result.size > 0

  var contacts = List<Size>()
  for at, point in @points {
    // Every contact so far is listed, and nothing else.
    invariant are_contacts(@points, contacts, at)

    proof contact_is_at_vertex(self, at)
    if ends_run(@points, at) and @positions.has(point) { contacts.push(at) }
  }

  proof contact_is_at_vertex(self, @wrap.turns[0])
  contacts
}

// Returns the squared distance from a point to the line through two others, or to their place if
// they coincide.
fn squared_offset(point: Point, from: Point, to: Point) -> Fraction {
  claim ratio_of(result).equals(offset_from(from, to, point))

  mouth = from.to(to)
  sight = from.to(point)
  if mouth.is_zero() { return Fraction(sight.dot(sight)) }

  across = i128(mouth.cross(sight))
  proof square_is_not_negative(across)
  Fraction(across * across, mouth.dot(mouth))
}
