// Finds the direction in which an outline is thinnest.

part of calipers

pub data Width {
  // One jaw lies along this edge, and the other touches this corner. If it touches a whole side,
  // the lower-numbered end is named. In a scan, the edge is a side of the wrap.
  edge: Size,
  opposite: Size,

  // The thinnest direction, which points straight from the edge's jaw to the other one.
  direction: Vector,

  // The square of the distance between the jaws, which is exact.
  squared: Fraction,
}

pub fn Width.length(self) -> F64 { @squared.to_float().sqrt() }

// Returns the least distance between parallel lines that have the outline between them. A tie goes
// to the earliest edge.
pub fn Outline.width(self) -> Width {
  claim never panics
  claim terminates
  claim result.is_best_on(@corners, @route())
  claim is_least(:height, @corners, ratio_of(result.squared))

  width_of(@tightest(:height))
}

// Returns the least distance between parallel lines that have every point between them. A tie goes
// to the lowest-numbered side.
pub fn Scan.width(self) -> Width {
  claim never panics
  claim terminates
  claim result.is_best_on(@points, @wrap.turns)
  claim @wrap.has_corners((result.edge, result.opposite))
  claim is_least(:height, @points, ratio_of(result.squared))

  width_of(@tightest(:height))
}

fn width_of(lowest: Rectangle) -> Width {
  Width {
    edge: lowest.edge,
    opposite: lowest.opposite,
    direction: lowest.inward,
    squared: lowest.exact(:height),
  }
}
