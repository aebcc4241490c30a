// Finds how far a scan strays from its wrap, to tell noise from a notch.

part of calipers

pub data Dent {
  point: Size,

  // The nearest points before and after it in the list that lie at corners of the wrap. They go by
  // the numbers of those visits, even where the corner goes by an earlier one.
  contacts: (Size, Size),

  // The square of the point's distance from the endless line through its contacts, or from their
  // place if they coincide. It's exact.
  squared_depth: Fraction,
}

pub fn Dent.depth(self) -> F64 { @squared_depth.to_float().sqrt() }

// Returns the deepest dent, or none if no depth is above 0. A tie goes to the lowest number. Depths
// only mean something for points that were traced in order, once around the part.
pub fn Scan.deepest_dent(self) -> Dent? {
  contacts = @contacts()
  var deepest: Dent? = none, passed: Size = 0
  for point in 0..@points.size {
    next = contacts[if passed < contacts.size { passed } else { 0 }]
    if point == next {
      passed += 1
    } else if ends_run(@points, point) {
      previous = contacts[before(passed, contacts.size)]
      squared_depth = squared_offset(@points[point], @points[previous], @points[next])
      if squared_depth.compare(deepest?.squared_depth else Fraction(0)) > 0 {
        deepest = Dent { point, contacts: (previous, next), squared_depth }
      }
    }
  }

  deepest
}

// Returns the number of each visit to a corner of the wrap, in order.
fn Scan.contacts(self) -> List<Size> {
  var contacts = List<Size>()
  for at, point in @points {
    if ends_run(@points, at) and @positions.has(point) { contacts.push(at) }
  }

  contacts
}

// Returns the squared distance from a point to the line through two others, or to their place if
// they coincide.
fn squared_offset(point: Point, from: Point, to: Point) -> Fraction {
  mouth = from.to(to)
  sight = from.to(point)
  if mouth.is_zero() { return Fraction(sight.dot(sight)) }

  across = i128(mouth.cross(sight))
  Fraction(across * across, mouth.dot(mouth))
}
