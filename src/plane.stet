// Points and vectors with whole coordinates, small enough that their products are exact in an Int.

// A dot or cross product is then at most 8e18, and an Int holds 9.2e18.
pub const max_coordinate = 1_000_000_000

pub type Coordinate = Int where -max_coordinate <= it <= max_coordinate
pub type Offset = Int where -2 * max_coordinate <= it <= 2 * max_coordinate

pub data Point { x: Coordinate, y: Coordinate }
pub data Vector { x: Offset, y: Offset }

// The direction of travel around a shape, when x points right and y points up.
pub type Winding = counterclockwise | clockwise

// Returns none if a coordinate is out of range.
pub fn Point.of(x: Int, y: Int) -> Point? {
  Point { x: try Coordinate.of(x), y: try Coordinate.of(y) }
}

// Returns the vector from this point to the other.
pub fn Point.to(self, other: Point) -> Vector { Vector { x: other.x - @x, y: other.y - @y } }

pub fn Vector.is_zero(self) -> Bool { @x == 0 and @y == 0 }

pub fn Vector.negated(self) -> Vector { Vector { x: -@x, y: -@y } }

// Returns the angle from the x axis toward the y axis, in radians from -pi to pi.
pub fn Vector.angle(self) -> F64 { F64(@y).atan2(F64(@x)) }

pub fn Vector.dot(self, other: Vector) -> Int { @x * other.x + @y * other.y }

// It's positive if the other vector points to the left of this one.
pub fn Vector.cross(self, other: Vector) -> Int { @x * other.y - @y * other.x }

pub fn Vector.has_direction_of(self, other: Vector) -> Bool {
  @cross(other) == 0 and @dot(other) > 0
}

// It's positive if going from one heading to the other turns the same way as this winding.
pub fn Winding.turn(self, from: Vector, to: Vector) -> Int {
  match self {
    :counterclockwise => from.cross(to)
    :clockwise => to.cross(from)
  }
}

// Returns an edge turned by a right angle, so that it points into a shape that has this winding.
pub fn Winding.inward(self, edge: Vector) -> Vector {
  match self {
    :counterclockwise => Vector { x: -edge.y, y: edge.x }
    :clockwise => Vector { x: edge.y, y: -edge.x }
  }
}

// The positions after and before `at`, in a list whose end is joined to its start.
pub fn after(at: Size, size: Size) -> Int {
  if at + 1 < size { at + 1 } else { 0 }
}

pub fn before(at: Size, size: Size) -> Int {
  if at > 0 { at - 1 } else { size - 1 }
}

// Returns the vector from one point of a closed path to the next.
pub fn edge_of(path: [Point], at: Int) -> Vector {
  require 0 <= at < path.size
  claim never panics

  path[at].to(path[after(at, path.size)])
}
