import random

import calipers { Fraction, Outline, Vector, Width, max_coordinate }

import ./support/model { best_edge, bounds_toward, ratio_of, squared_height }
import ./support/shapes { farthest_corner, leftness, numbers_of, outline_of, samples }

test "a right triangle is thinnest across its hypotenuse" {
  width = outline_of([(0, 0), (4, 0), (0, 3)]).width()
  direction = Vector { x: -3, y: -4 }
  expect width == Width { edge: 1, opposite: 0, direction, squared: Fraction(144, 25) }
  expect width.length().is_near(2.4, 1e-15)
}

test "of two parallel edges, the earlier is named" {
  width = outline_of([(0, 0), (0, 2), (9, 2), (9, 0)]).width()
  direction = Vector { x: 0, y: -9 }
  expect width == Width { edge: 1, opposite: 0, direction, squared: Fraction(4) }
}

test "the thinnest sliver still has its exact width" {
  far = max_coordinate
  width = outline_of([(-far, -far), (far, far - 1), (far - 1, far - 2)]).width()
  expect width.squared == Fraction(1, 7_999_999_996_000_000_001)
}

test "the width is the least over all the edges, and no tilt is thinner" (seed: u64) {
  var rng = random.new(seed)
  for corners in samples(seed) {
    width = Outline(corners).width()
    (edge, end, least) = best_edge(corners, numbers_of(corners), squared_height)
    expect width.edge == edge and ratio_of(width.squared).compare(least) == 0
    expect (width.length().powi(2) / least.to_float()).is_near(1.0, 2e-15)

    (from, to) = (corners[edge], corners[end])
    expect width.opposite == farthest_corner(corners, point => leftness(from, to, point).abs())

    Vector { x, y } = width.direction
    expect x * (to.x - from.x) + y * (to.y - from.y) == 0
    expect width.opposite == farthest_corner(corners, point => x * point.x + y * point.y)

    for _ in 0..20 {
      tilted = bounds_toward(corners, rng.below(2000) - 1000, 1 + rng.below(1000))
      expect squared_height(tilted).compare(least) >= 0
    }
  }
}
