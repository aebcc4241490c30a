// Takes a scan as it is, and wraps it so that it can be measured.

part of calipers

// Points in any order, and their wrap: the smallest convex outline that holds them all.
pub type Scan {
  pub readonly points: List<Point>,
  wrap: Wrap,

  // For the place of each of the wrap's corners, its position in the wrap.
  positions: Map<Point, Size>,
}

pub type ScanRefusal =
  // There aren't three points that are out of line with each other.
  | flat

ScanRefusal is Shown {
  fn text(self) -> Text {
    match self {
      :flat => "the scan needs three points that aren't on one line"
    }
  }
}

// Takes the points in any order. They may repeat, or lie inside the wrap.
pub fn Scan.new(take points: List<Point>) -> Scan fails ScanRefusal {
  wrap = Wrap.around(points) else fail :flat
  var positions = Map<Point, Size>()
  for at, vertex in wrap.vertices { positions[vertex] = at }
  Scan { points, wrap, positions }
}

// Returns the numbers of the wrap's corners, in the scan's direction of travel and from the lowest.
pub fn Scan.wrap_corners(self) -> [Size] { @wrap.turns }

// Returns the corner where a side of the wrap ends, or none if no side goes by that number.
pub fn Scan.side_end(self, side: Int) -> Size? {
  at = try @positions.get(try @points.get(side))
  if @wrap.turns[at] != side { return none }
  @wrap.turns[after(at, @wrap.turns.size)]
}
