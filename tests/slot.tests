import math { pi }
import random

import calipers { Jam, Outline, Passage, Point, RotationRange, max_coordinate }

import ./model { bounds_on_edge, squared_height }
import ./shapes { outline_of, samples }

fn ranges_of(passage: Passage) -> List<RotationRange> {
  :within(ranges) = passage else panic("expected some ranges")
  ranges
}

test "a plank goes through upright, and can lean until a diagonal jams" {
  [range] = ranges_of(outline_of([(0, 0), (3, 0), (3, 4), (0, 4)]).through_slot(3)) else {
    panic("expected one range")
  }

  expect range.from.angle == 0.0 and range.to.angle == 0.0

  [wider] = ranges_of(outline_of([(0, 0), (7, 0), (7, 24), (0, 24)]).through_slot(15)) else {
    panic("expected one range")
  }

  lean = 0.6.asin() - 0.28.asin()
  expect wider.from.angle.is_near(-lean, 1e-15) and wider.from.corners == (0, 2)
  expect wider.to.angle.is_near(lean, 1e-15) and wider.to.corners == (1, 3)
  expect wider.has(0.0) and wider.has(pi - 0.1) and wider.has(-2.0 * pi) and not wider.has(1.0)
}

test "a square that fits exactly goes through at just two rotations" {
  far = max_coordinate
  square = outline_of([(-far, -far), (far, -far), (far, far), (-far, far)])
  angles = ranges_of(square.through_slot(2 * far)).map(range => (range.from.angle, range.to.angle))
  expect angles == [(0.0, 0.0), (pi / 2.0, pi / 2.0)]
  expect square.through_slot(2 * far - 1) == :at_no_rotation
}

test "a slot as wide as the diameter never jams, and one of no width always does" {
  triangle = outline_of([(0, 0), (4, 0), (0, 3)])
  expect triangle.through_slot(each(5, Int.max_value())) == :at_any_rotation
  expect triangle.through_slot(each(0, 2)) == :at_no_rotation
}

test "a jam by less than floats can show is still a jam" {
  far = max_coordinate
  sliver = outline_of([(-far, 0), (far, 0), (far, 1)])
  [range] = ranges_of(sliver.through_slot(2 * far)) else panic("expected one range")
  expect range.from.corners == (0, 2) and range.to.corners == (0, 2)
  expect range.from.angle.is_near(0.0, 1e-14) and range.to.angle.is_near(pi - 1e-9, 1e-14)
}

fn rotated_x(point: Point, angle: F64) -> F64 {
  F64(point.x) * angle.cos() - F64(point.y) * angle.sin()
}

fn extent(corners: [Point], angle: F64) -> F64 {
  xs = corners.map(point => rotated_x(point, angle)).sorted_by(x => x)
  xs[xs.size - 1] - xs[0]
}

// Returns gaps at and around the width and the diameter, and a few between.
fn telling_gaps(outline: Outline, edit rng: random.Rng) -> List<Int> {
  width = outline.width().length().to_int() else panic("a width is finite")
  diameter = outline.diameter().squared.isqrt()
  between = List.filled_by(3, _ => width + rng.below(diameter - width + 1))
  between + [width, width + 1, diameter, diameter + 1]
}

test "the outline fits at the rotations that are reported, and at no others" (seed: u64) {
  var rng = random.new(seed)
  for corners in samples(seed) {
    outline = Outline(corners)
    for gap in telling_gaps(outline, edit rng) {
      passage = outline.through_slot(gap)
      for _ in 0..20 {
        angle = (rng.float() - 0.5) * 4.0 * pi
        is_allowed = match passage {
          :at_any_rotation => true
          :at_no_rotation => false
          :within(ranges) => ranges.any(range => range.has(angle))
        }

        room = F64(gap) - extent(corners, angle)
        expect if is_allowed { room > -tolerance(corners) } else { room < tolerance(corners) }
      }
    }
  }
}

// How far the floats in these tests may be off, which grows with the coordinates.
fn tolerance(corners: [Point]) -> F64 {
  1e-14 * F64(corners.map(point => point.x.abs() + point.y.abs()).max() else 0)
}

// Random rotations would miss a very short range, but each has an edge along a wall somewhere in
// it.
test "a range is reported just where some edge fits exactly along a wall" (seed: u64) {
  var rng = random.new(seed)
  for corners in samples(seed) {
    outline = Outline(corners)
    for gap in telling_gaps(outline, edit rng) {
      var fitting = List<F64>()
      for edge, from in corners {
        height = squared_height(bounds_on_edge(corners, edge) else continue)
        if height.top.compare(height.bottom.mul_int(gap).mul_int(gap)) > 0 { continue }
        to = corners[(edge + 1) % corners.size]
        fitting.push(F64(to.x - from.x).atan2(F64(to.y - from.y)))
      }

      passage = outline.through_slot(gap)
      expect (passage == :at_no_rotation) == fitting.is_empty()
      if passage is :within(ranges) {
        expect fitting.all(angle => ranges.any(range => nearly_has(range, angle)))
        expect ranges.all(range => fitting.any(angle => nearly_has(range, angle)))
      }
    }
  }
}

fn nearly_has(range: RotationRange, angle: F64) -> Bool {
  any turns in -2..=2 {
    range.from.angle - 1e-14 <= angle + F64(turns) * pi <= range.to.angle + 1e-14
  }
}

test "the ranges are in order and apart, and end where the named corners jam" (seed: u64) {
  var rng = random.new(seed)
  for corners in samples(seed) {
    outline = Outline(corners)
    for gap in telling_gaps(outline, edit rng) {
      :within(ranges) = outline.through_slot(gap) else continue
      var last_end = ranges[ranges.size - 1].to.angle - pi
      for range in ranges {
        expect last_end < range.from.angle <= range.to.angle and 0.0 <= range.to.angle < pi
        expect touches_both_walls(corners, range.from, gap)
        expect touches_both_walls(corners, range.to, gap)
        expect extent(corners, (last_end + range.from.angle) / 2.0) > F64(gap) - tolerance(corners)
        last_end = range.to.angle
      }
    }
  }
}

fn touches_both_walls(corners: [Point], jam: Jam, gap: Int) -> Bool {
  (first, second) = jam.corners
  apart = rotated_x(corners[first], jam.angle) - rotated_x(corners[second], jam.angle)
  first < second
    and apart.abs().is_near(F64(gap), tolerance(corners))
    and extent(corners, jam.angle).is_near(F64(gap), tolerance(corners))
}
