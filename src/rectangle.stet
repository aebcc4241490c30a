// The enclosing rectangles and their sizes. src/tightest.stet finds them.

part of calipers

// Twice the area of the largest triangle.
const max_twice_area = 4 * max_coordinate * max_coordinate

// A rectangle that encloses an outline, and stands on one of its edges. In a scan, the edge is a
// side of the wrap.
pub type Rectangle {
  pub readonly edge: Size,

  // The corners that touch the other three sides, as seen when traveling along the edge. Where a
  // side of the outline touches, the lower-numbered of its ends is named.
  pub readonly behind: Size,
  pub readonly ahead: Size,
  pub readonly opposite: Size,

  // The vector from the edge's start to its end, and the same turned to point into the outline.
  pub readonly along: Vector,
  pub readonly inward: Vector,

  // The edge's start, and how far the rectangle reaches from there in each direction. Those
  // distances are multiplied by the edge's length, which makes them whole numbers.
  origin: Point,
  reach_behind: Int,
  reach_ahead: Int,
  reach_inward: Int,
}
  claim @along.x != 0 or @along.y != 0

  // These bounds keep the squared half perimeter within an i128.
  claim @reach_behind >= 0
    and @reach_ahead >= 0
    and @reach_behind + @reach_ahead <= 2 * max_twice_area
  claim 0 <= @reach_inward <= max_twice_area

// Returns the enclosing rectangle of least area. A tie goes to the earliest edge.
pub fn Outline.least_area_rectangle(self) -> Rectangle {
  claim never panics
  claim terminates
  claim result.is_best_on(:area, @corners, @route())
  claim is_least(:area, @corners, result.ratio(:area))

  @tightest(:area)
}

// Returns the enclosing rectangle of least perimeter. A tie goes to the earliest edge.
pub fn Outline.least_perimeter_rectangle(self) -> Rectangle {
  claim never panics
  claim terminates
  claim result.is_best_on(:perimeter, @corners, @route())
  claim is_least(:perimeter, @corners, result.ratio(:perimeter))

  @tightest(:perimeter)
}

// Returns the enclosing rectangle of least area. A tie goes to the lowest-numbered side.
pub fn Scan.least_area_rectangle(self) -> Rectangle {
  claim never panics
  claim terminates
  claim result.is_best_on(:area, @points, @wrap.turns)
  claim result.rests_on(@wrap.turns)
  claim is_least(:area, @points, result.ratio(:area))

  @tightest(:area)
}

// Returns the enclosing rectangle of least perimeter. A tie goes to the lowest-numbered side.
pub fn Scan.least_perimeter_rectangle(self) -> Rectangle {
  claim never panics
  claim terminates
  claim result.is_best_on(:perimeter, @points, @wrap.turns)
  claim result.rests_on(@wrap.turns)
  claim is_least(:perimeter, @points, result.ratio(:perimeter))

  @tightest(:perimeter)
}

pub fn Rectangle.area(self) -> Fraction {
  claim never panics
  claim terminates
  claim ratio_of(result).equals(@ratio(:area))

  @exact(:area)
}

// The perimeter is seldom a fraction, but this always is.
pub fn Rectangle.squared_half_perimeter(self) -> Fraction {
  claim never panics
  claim terminates
  claim ratio_of(result).equals(@ratio(:perimeter))

  @exact(:perimeter)
}

pub fn Rectangle.perimeter(self) -> F64 { 2.0 * (@base() + @height()) }

// The length of the side that lies along the edge. It may be the shorter side.
pub fn Rectangle.base(self) -> F64 { F64(@scaled_base()) / F64(@squared_edge()).sqrt() }

pub fn Rectangle.height(self) -> F64 { F64(@reach_inward) / F64(@squared_edge()).sqrt() }

// Returns the rectangle's own corners as (x, y), running the same way as the outline. The first two
// are the ends of the base.
pub fn Rectangle.corners(self) -> [(F64, F64); 4] {
  [
    @locate(-@reach_behind, 0),
    @locate(@reach_ahead, 0),
    @locate(@reach_ahead, @reach_inward),
    @locate(-@reach_behind, @reach_inward),
  ]
}

fn Rectangle.locate(self, ahead: Int, inward: Int) -> (F64, F64) {
  scale = i128(@squared_edge())
  x = @origin.x * scale + @along.x * i128(ahead) + @inward.x * i128(inward)
  y = @origin.y * scale + @along.y * i128(ahead) + @inward.y * i128(inward)
  (F64(x) / F64(scale), F64(y) / F64(scale))
}

fn Rectangle.scaled_base(self) -> Int { @reach_behind + @reach_ahead }

fn Rectangle.squared_edge(self) -> Int { @along.dot(@along) }
