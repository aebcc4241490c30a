// Takes a scan as it is, and wraps it so that it can be measured.

part of calipers

// Points in any order, and their wrap: the smallest convex outline that holds them all.
pub type Scan {
  // The points by their numbers. In place of one that's left out is padding: a copy of the next
  // that remains. A new scan that's made from this list takes the padding for real points.
  pub readonly points: List<Point>,
  is_left_out: List<Bool>,
  tolerance: Tolerance?,
  wrap: Wrap,

  // For the place of each of the wrap's corners, its position in the wrap.
  positions: Map<Point, Size>,
}
  claim @wrap.points == @points and is_wrap(@points, @wrap.turns)
  claim are_positions(@positions, @wrap.vertices, @wrap.vertices.size)

  // No run goes by the number of a point that's left out.
  claim @is_left_out.size == @points.size and every at in 0..@points.size {
    if @is_left_out[at] { not has_length(@points, at) }
  }

// The depth of the deepest dent that still counts as noise.
pub type Tolerance = Int where it >= 0

pub type ScanRefusal =
  // There aren't three points that are out of line with each other.
  | flat
  // This is the deepest dent, and it's deeper than the tolerance.
  | dent(Dent)

ScanRefusal is Shown {
  fn text(self) -> Text {
    match self {
      :flat => "the scan needs three points that aren't on one line"
      :dent(dent) => "the scan has a dent of depth {dent.depth()} at point {dent.point}"
    }
  }
}

// Takes the points in any order. They may repeat, or lie inside the wrap. A tolerance refuses a
// scan that has a deeper dent, which only means something for points that were traced in order.
pub fn Scan.new(take points: List<Point>, tolerance: Tolerance? = none) -> Scan fails ScanRefusal {
  claim never panics
  claim terminates
  claim if succeeds { result.points == old points }
  claim if succeeds {
    result.tolerance == tolerance and not result.is_left_out.has(true)
  }

  claim (fails :flat) == is_on_one_line(old points)

  // Any other scan is refused just when some point is deeper than the tolerance.
  claim succeeds == (not is_on_one_line(old points) and meets(old points, tolerance))
  claim if fails :dent(dent) { is_deepest(dent, old points, (old points).size) }

  wrap = Wrap.around(points) else fail :flat
  var positions = Map<Point, Size>()
  for at, vertex in wrap.vertices {
    invariant are_positions(positions, wrap.vertices, at)

    positions[vertex] = at
  }

  is_left_out = List.filled(points.size, false)
  scan = Scan { points, is_left_out, tolerance, wrap, positions }
  if tolerance is some(limit) { scan.check_dents(limit) }
  scan
}

// Returns the same scan with this tolerance in place of any earlier one. Points that were left out
// stay out. It's refused with the deepest dent of the rest, if that's deeper than the tolerance.
pub fn Scan.with_tolerance(self, tolerance: Tolerance) -> Scan fails ScanRefusal {
  claim never panics
  claim terminates

  // Nothing changes but the tolerance, so no point comes back.
  claim if succeeds { identical(result, Scan { ..self, tolerance }) }

  // It's refused just as a list of the remaining points would be.
  claim succeeds == is_within_tolerance(@remaining_points(), tolerance)
  claim succeeds or (fails :dent(dent) and @deepest_dent() == dent)

  proof padding_keeps_tolerance(@points, @remaining_points(), @remaining_numbers(), tolerance)
  @check_dents(tolerance)
  Scan { ..self, tolerance }
}

// Fails with the deepest dent if that's deeper than the limit.
fn Scan.check_dents(self, limit: Tolerance) fails ScanRefusal {
  deepest = @deepest_dent()
  proof deepest_decides(deepest, @points, limit)
  if deepest is some(dent) and dent.squared_depth.compare(Fraction(i128(limit) * limit)) > 0 {
    fail :dent(dent)
  }
}

// Returns the numbers of the wrap's corners, in the scan's direction of travel and from the lowest.
pub fn Scan.wrap_corners(self) -> [Size] {
  claim result == @wrap.turns and is_wrap(@points, result)
  claim every corner in result { @still_has(corner) }

  @wrap.turns
}

// Returns the corner where a side of the wrap ends, or none if no side goes by that number.
pub fn Scan.side_end(self, side: Int) -> Size? {
  spec corners = @wrap.turns
  claim (result is none) == every position in 0..corners.size { corners[position] != side }
  claim every position in 0..corners.size {
    if corners[position] == side { result == corners[successor(position, corners.size)] }
  }

  at = try @positions.get(try @points.get(side))
  if @wrap.turns[at] != side { return none }
  @wrap.turns[after(at, @wrap.turns.size)]
}

// Neither the order of a scan's points nor its tolerance changes what it measures.
pub proof fn shuffling_changes_no_measure(a: Scan, b: Scan) {
  require is_permutation(a.points, b.points)
  claim measure_alike(a, b)

  same_places_measure_alike(a, b)
}

// Setting a tolerance changes no part of any answer.
pub proof fn tolerance_changes_no_answer(scan: Scan, tolerance: Tolerance, side: Int, gap: Gap) {
  claim if (scan.with_tolerance(tolerance) catch _ { none }) is some(same) {
    same.wrap_corners() == scan.wrap_corners()
      and same.side_end(side) == scan.side_end(side)
      and same.deepest_dent() == scan.deepest_dent()
      and same.diameter() == scan.diameter()
      and same.width() == scan.width()
      and identical(same.least_area_rectangle(), scan.least_area_rectangle())
      and identical(same.least_perimeter_rectangle(), scan.least_perimeter_rectangle())
      and identical(same.through_slot(gap), scan.through_slot(gap))
  }
}

// The map has the first `count` vertices at their positions, and nothing else.
spec fn are_positions(positions: Map<Point, Size>, vertices: [Point], count: Int) -> Bool {
  count <= vertices.size
    and (every at in 0..count { positions.get(vertices[at]) == at })
    and every place: Point {
      if positions.get(place) is some(at) { at < count and vertices[at] == place }
    }
}
