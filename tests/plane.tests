import math { pi }

import calipers { Outline, Vector, max_coordinate }

import ./support/shapes { samples }

test "an angle goes all the way around, from the x axis toward the y axis" {
  scale = each(1, 2 * max_coordinate)
  compass = [(-1, -1), (0, -1), (1, -1), (1, 0), (1, 1), (0, 1), (-1, 1), (-1, 0)]
  for at, (x, y) in compass {
    expect Vector { x: x * scale, y: y * scale }.angle().is_near(F64(at - 3) * pi / 4.0, 1e-15)
  }
}

test "going a vector's length at its angle arrives at its tip" (vector: Vector) {
  (x, y) = (F64(vector.x), F64(vector.y))
  length = x.hypot(y)
  angle = vector.angle()
  expect -pi <= angle <= pi
  expect (length * angle.cos()).is_near(x, 1e-15 * length)
  expect (length * angle.sin()).is_near(y, 1e-15 * length)
}

test "the width's angle leads from its edge to the opposite corner" (seed: u64) {
  for corners in samples(seed) {
    width = Outline(corners).width()
    angle = width.direction.angle()
    span = corners[width.edge].to(corners[width.opposite])
    distance = F64(span.x) * angle.cos() + F64(span.y) * angle.sin()
    expect distance.is_near(width.length(), 1e-15 * F64(span.x.abs() + span.y.abs()))
  }
}

test "a rectangle's angle leads from one end of its base to the other" (seed: u64) {
  for corners in samples(seed) {
    rectangle = Outline(corners).least_area_rectangle()
    angle = rectangle.along.angle()
    [start, end, _, _] = rectangle.corners()
    expect (start.0 + rectangle.base() * angle.cos()).is_near(end.0, 1e-5)
    expect (start.1 + rectangle.base() * angle.sin()).is_near(end.1, 1e-5)
  }
}
