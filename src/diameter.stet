// Finds the two corners that are farthest apart.

part of calipers

pub data Diameter {
  // The numbers of the two corners, with the lower one first.
  first: Size,
  second: Size,

  // The square of their distance, which is exact.
  squared: Int,
}

pub fn Diameter.length(self) -> F64 { F64(@squared).sqrt() }

// Returns the farthest pair of corners. Of several, it's the pair with the lowest numbers.
pub fn Outline.diameter(self) -> Diameter {
  claim never panics
  claim terminates
  claim result.is_between_corners(@corners)
  claim every a in @corners {
    every b in @corners { squared_distance(a, b) <= result.squared }
  }

  @wrap.diameter()
}

// Returns the farthest pair of points. Of several, it's the pair with the lowest numbers.
pub fn Scan.diameter(self) -> Diameter {
  claim never panics
  claim terminates
  claim result.is_between_corners(@points)
  claim @wrap.has_corners((result.first, result.second))
  claim every a in @points {
    every b in @points { squared_distance(a, b) <= result.squared }
  }

  @wrap.diameter()
}

fn Wrap.diameter(self) -> Diameter {
  claim result.is_between_corners(@points)
  claim @has_corners((result.first, result.second))
  claim every a in @points {
    every b in @points { squared_distance(a, b) <= result.squared }
  }

  // Two jaws on a farthest pair can turn until one lies along the side that starts at its corner.
  // So it's enough to pair the start of each side with the vertex that's opposite that side.
  var best = @pair(0, 1), opposite: Size = 0
  for vertex in 0..@vertices.size {
    invariant opposite < @vertices.size and best.is_between_corners(@points)
    invariant @has_corners((best.first, best.second))
    invariant every side in 0..vertex { @is_covered(side, best.squared) }

    prove turns_inward(@vertices, @winding, vertex)
    opposite = @roll_jaw(opposite, @winding.inward(@side_from(vertex)))
    candidate = @pair(vertex, opposite)
    if candidate.beats(best) { best = candidate }
    proof opposite_covers(self, vertex, opposite, best.squared)
  }

  proof corners_are_covered(self, best.squared)
  best
}

fn Wrap.pair(self, vertex: Size, other: Size) -> Diameter {
  span = @vertices[vertex].to(@vertices[other])
  Diameter {
    first: min(@turns[vertex], @turns[other]),
    second: max(@turns[vertex], @turns[other]),
    squared: span.dot(span),
  }
}

fn Diameter.beats(self, other: Diameter) -> Bool {
  if @squared != other.squared { return @squared > other.squared }
  (@first, @second) < (other.first, other.second)
}
