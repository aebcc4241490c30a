// The terms that the claims are written in. They use none of the code's arithmetic, and never run.

part of calipers

// Twice the area of a triangle, which is positive if it has this winding. It's also how far c is to
// the inner side of the line from a to b, times that line's length.
spec fn depth(winding: Winding, a: Point, b: Point, c: Point) -> Int {
  leftward = (b.x - a.x) * (c.y - a.y) - (b.y - a.y) * (c.x - a.x)
  if winding is :counterclockwise { leftward } else { -leftward }
}

spec fn successor(at: Int, size: Int) -> Int {
  if at == size - 1 { 0 } else { at + 1 }
}

spec fn predecessor(at: Int, size: Int) -> Int {
  if at == 0 { size - 1 } else { at - 1 }
}

// No point is to the outer side of any edge of a closed path.
spec fn encloses(path: [Point], winding: Winding, points: [Point]) -> Bool {
  every edge in 0..path.size {
    every at in 0..points.size {
      depth(winding, path[edge], path[successor(edge, path.size)], points[at]) >= 0
    }
  }
}

spec fn turns_inward(path: [Point], winding: Winding, at: Int) -> Bool {
  0 <= at < path.size
    and depth(winding, path[predecessor(at, path.size)], path[at], path[successor(at, path.size)])
      > 0
}

spec fn squared_distance(a: Point, b: Point) -> Int {
  (b.x - a.x) * (b.x - a.x) + (b.y - a.y) * (b.y - a.y)
}

// A vector of any size, so that these come as near as you like to every angle.
spec data Direction { x: Int, y: Int }

spec fn direction_of(vector: Vector) -> Direction { Direction { x: vector.x, y: vector.y } }

spec fn Direction.squared(self) -> Int { @x * @x + @y * @y }

// How far a point is in a direction, times that direction's length.
spec fn level(point: Point, toward: Direction) -> Int { point.x * toward.x + point.y * toward.y }

// The position of a point that's farthest in a direction, among the first `count`.
spec fn peak(points: [Point], toward: Direction, count: Int) -> Int {
  claim if 0 < count <= points.size {
    0 <= result < count
      and every at in 0..count { level(points[at], toward) <= level(points[result], toward) }
  }

  if count <= 1 or count > points.size { return 0 }
  earlier = peak(points, toward, count - 1)
  if level(points[count - 1], toward) > level(points[earlier], toward) {
    count - 1
  } else {
    earlier
  }
}

// The greatest level of any point.
spec fn reach(points: [Point], toward: Direction) -> Int {
  if points.size == 0 { 0 } else { level(points[peak(points, toward, points.size)], toward) }
}

// A jaw that's pressed in from this direction touches the point.
spec fn is_outermost(points: [Point], toward: Direction, point: Point) -> Bool {
  level(point, toward) == reach(points, toward)
}
