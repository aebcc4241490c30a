import calipers { Diameter, Outline, Point, max_coordinate }

import ./support/shapes { is_true_corner, outline_of, samples, squared_distance }

test "a right triangle's diameter is its hypotenuse" {
  diameter = outline_of([(0, 0), (4, 0), (0, 3)]).diameter()
  expect diameter == Diameter { first: 1, second: 2, squared: 25 }
  expect diameter.length() == 5.0
}

test "of two equal diagonals, the one from the lowest corner is named" {
  expected = Diameter { first: 0, second: 2, squared: 8 }
  expect outline_of([(0, 0), (2, 0), (2, 2), (0, 2)]).diameter() == expected
  expect outline_of([(0, 0), (0, 2), (2, 2), (2, 0), (0, 0)]).diameter() == expected
}

test "distances that are the same as floats are still told apart" {
  far = max_coordinate
  diameter = outline_of([(-far, 0), (far, 0), (far, 1)]).diameter()
  expect diameter == Diameter { first: 0, second: 2, squared: 4_000_000_000_000_000_001 }
}

fn plain_diameter(corners: [Point]) -> Diameter {
  var best = Diameter { first: 0, second: 0, squared: 0 }
  for first in 0..corners.size {
    for second in first + 1..corners.size {
      squared = squared_distance(corners[first], corners[second])
      can_be_named = is_true_corner(corners, first) and is_true_corner(corners, second)
      if squared > best.squared and can_be_named { best = Diameter { first, second, squared } }
    }
  }

  best
}

test "the diameter is the largest of all pairs" (seed: u64) {
  for corners in samples(seed) {
    diameter = Outline(corners).diameter()
    expect diameter == plain_diameter(corners)
    expect corners.all(a => corners.all(b => squared_distance(a, b) <= diameter.squared))
    expect (diameter.length().powi(2) / F64(diameter.squared)).is_near(1.0, 1e-15)
  }
}
