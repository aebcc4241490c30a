// Finds the direction in which an outline is thinnest.

part of calipers

pub data Width {
  // One jaw lies along this edge, and the other touches this corner. If it touches a whole side,
  // the lower-numbered end is named.
  edge: Size,
  opposite: Size,

  // The thinnest direction, which points straight from the edge's jaw to the other one.
  direction: Vector,

  // The square of the distance between the jaws, which is exact.
  squared: Fraction,
}

pub fn Width.length(self) -> F64 { @squared.to_float().sqrt() }

// Returns the least distance between parallel lines that have the outline between them. A tie goes
// to the earliest edge.
pub fn Outline.width(self) -> Width {
  lowest = @tightest(:height)
  Width {
    edge: lowest.edge,
    opposite: lowest.opposite,
    direction: lowest.inward,
    squared: lowest.exact(:height),
  }
}
