import random

import calipers { Fraction, Outline, Point, max_coordinate }

import ./support/model { area, best_edge, bounds_toward, ratio_of, squared_half_perimeter }
import ./support/shapes { farthest_corner, leftness, numbers_of, outline_of, samples }

test "a tilted rectangle is its own tightest rectangle" {
  rectangle = outline_of([(0, 0), (8, 6), (5, 10), (-3, 4)]).least_area_rectangle()
  expect (rectangle.edge, rectangle.behind, rectangle.ahead, rectangle.opposite) == (0, 0, 1, 2)
  expect rectangle.area() == Fraction(50) and rectangle.squared_half_perimeter() == Fraction(225)
  expect (rectangle.base(), rectangle.height(), rectangle.perimeter()) == (10.0, 5.0, 30.0)
  expect rectangle.corners() == [(0.0, 0.0), (8.0, 6.0), (5.0, 10.0), (-3.0, 4.0)]
  expect rectangle.along.angle().is_near(0.75.atan(), 1e-15)
}

test "a clockwise outline's rectangle runs clockwise, and can overhang both ends of its edge" {
  outline = outline_of([(60, 0), (0, 0), (-10, 20), (70, 20)])
  for box in [outline.least_area_rectangle(), outline.least_perimeter_rectangle()] {
    expect (box.edge, box.behind, box.ahead, box.opposite) == (0, 3, 2, 2)
    expect box.area() == Fraction(1600)
    expect box.corners() == [(70.0, 0.0), (-10.0, 0.0), (-10.0, 20.0), (70.0, 20.0)]
  }
}

test "the least area and the least perimeter can be on different edges" {
  outline = outline_of([(4, 0), (0, 3), (0, 0)])
  expect outline.least_area_rectangle().edge == 0
  expect outline.least_perimeter_rectangle().edge == 1
}

test "a tie goes to the earliest edge that has a length, even one that's part of a side" {
  expect outline_of([(1, 0), (2, 0), (2, 2), (0, 2), (0, 0)]).least_area_rectangle().edge == 0
  expect outline_of([(0, 0), (0, 0), (0, 2), (2, 2), (2, 0)]).least_area_rectangle().edge == 1
}

// Every edge of an acute triangle gives twice its area, which floats could round in three ways.
test "an exact tie is seen as one in the largest numbers" {
  corners = [(-999_999_937, -999_999_893), (999_999_883, -899_999_963), (7, 999_999_797)]
  for start in 0..3 {
    expect outline_of(corners[start..] + corners[..start]).least_area_rectangle().edge == 0
  }
}

// The angle at corner 0 is just over a right angle, so only edge 1 gives twice the triangle's area.
test "a win by less than floats can show is still a win" {
  far = max_coordinate
  outline = outline_of([(0, 0), (far, 1), (-1, far - 1)])
  expect outline.least_area_rectangle().edge == 1
  expect outline.least_area_rectangle().area() == Fraction(far * (far - 1) + 1)
}

test "each rectangle is the best of those on all the edges" (seed: u64) {
  for corners in samples(seed) {
    outline = Outline(corners)
    smallest = outline.least_area_rectangle()
    (area_edge, _, least_area) = best_edge(corners, numbers_of(corners), area)
    expect smallest.edge == area_edge and ratio_of(smallest.area()).compare(least_area) == 0

    shortest = outline.least_perimeter_rectangle()
    (perimeter_edge, _, least_half) =
      best_edge(corners, numbers_of(corners), squared_half_perimeter)
    expect shortest.edge == perimeter_edge
    expect ratio_of(shortest.squared_half_perimeter()).compare(least_half) == 0
    expect (shortest.perimeter() / least_half.to_float().sqrt()).is_near(2.0, 1e-14)
  }
}

test "no other tilt gives a better rectangle" (seed: u64) {
  var rng = random.new(seed)
  for corners in samples(seed) {
    outline = Outline(corners)
    least_area = ratio_of(outline.least_area_rectangle().area())
    least_half = ratio_of(outline.least_perimeter_rectangle().squared_half_perimeter())
    for _ in 0..20 {
      tilted = bounds_toward(corners, 1 + rng.below(1000), rng.below(1000))
      expect area(tilted).compare(least_area) >= 0
      expect squared_half_perimeter(tilted).compare(least_half) >= 0
    }
  }
}

test "the named corners are the farthest out, and lie on the sides that are drawn" (seed: u64) {
  for corners in samples(seed) {
    outline = Outline(corners)
    for rectangle in [outline.least_area_rectangle(), outline.least_perimeter_rectangle()] {
      from = corners[rectangle.edge]
      to = corners[(rectangle.edge + 1) % corners.size]
      (x, y) = (to.x - from.x, to.y - from.y)
      expect rectangle.behind == farthest_corner(corners, point => -x * point.x - y * point.y)
      expect rectangle.ahead == farthest_corner(corners, point => x * point.x + y * point.y)
      expect rectangle.opposite
        == farthest_corner(corners, point => leftness(from, to, point).abs())

      drawn = rectangle.corners()
      touching = [rectangle.edge, rectangle.ahead, rectangle.opposite, rectangle.behind]
      sides = [rectangle.base(), rectangle.height()]
      for at, corner in touching {
        (start, end) = (drawn[at], drawn[(at + 1) % 4])
        point = (F64(corners[corner].x), F64(corners[corner].y))
        expect distance(start, end).is_near(sides[at % 2], 1e-5)
        expect (distance(start, point) + distance(point, end)).is_near(sides[at % 2], 1e-5)
      }
    }
  }
}

fn distance(a: (F64, F64), b: (F64, F64)) -> F64 { (a.0 - b.0).hypot(a.1 - b.1) }
