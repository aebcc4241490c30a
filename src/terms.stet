// The terms that the claims are written in. They use none of the code's arithmetic, and never run.

part of calipers

// Twice the area of a triangle, which is positive if it has this winding. It's also how far c is to
// the inner side of the line from a to b, times that line's length.
spec fn depth(winding: Winding, a: Point, b: Point, c: Point) -> Int {
  leftward = (b.x - a.x) * (c.y - a.y) - (b.y - a.y) * (c.x - a.x)
  if winding is :counterclockwise { leftward } else { -leftward }
}

spec fn successor(at: Int, size: Int) -> Int {
  if at == size - 1 { 0 } else { at + 1 }
}

spec fn predecessor(at: Int, size: Int) -> Int {
  if at == 0 { size - 1 } else { at - 1 }
}

// No point is to the outer side of any edge of a closed path.
spec fn encloses(path: [Point], winding: Winding, points: [Point]) -> Bool {
  every edge in 0..path.size {
    every at in 0..points.size {
      depth(winding, path[edge], path[successor(edge, path.size)], points[at]) >= 0
    }
  }
}

spec fn turns_inward(path: [Point], winding: Winding, at: Int) -> Bool {
  0 <= at < path.size
    and depth(winding, path[predecessor(at, path.size)], path[at], path[successor(at, path.size)])
      > 0
}
