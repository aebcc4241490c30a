import math { pi }
import random

import calipers { Jam, Outline, Passage, Point, RotationRange, Scan, max_coordinate }

import ./support/answers { telling_gaps }
import ./support/model { bounds_on_edge, squared_height }
import ./support/shapes { outline_of, sample_scans, samples, scan_of, squared_distance }

fn ranges_of(passage: Passage) -> List<RotationRange> {
  :within(ranges) = passage else panic("expected some ranges")
  ranges
}

fn allows(passage: Passage, angle: F64) -> Bool {
  match passage {
    :at_any_rotation => true
    :at_no_rotation => false
    :within(ranges) => ranges.any(range => range.has(angle))
  }
}

test "a plank goes through upright, and can lean until a diagonal jams" {
  [range] = ranges_of(outline_of([(0, 0), (3, 0), (3, 4), (0, 4)]).through_slot(3)) else {
    panic("expected one range")
  }

  expect range.from.angle == 0.0 and range.to.angle == 0.0

  [wider] = ranges_of(outline_of([(0, 0), (7, 0), (7, 24), (0, 24)]).through_slot(15)) else {
    panic("expected one range")
  }

  lean = 0.6.asin() - 0.28.asin()
  expect wider.from.angle.is_near(-lean, 1e-15) and wider.from.corners == (0, 2)
  expect wider.to.angle.is_near(lean, 1e-15) and wider.to.corners == (1, 3)
  expect wider.has(0.0) and wider.has(pi - 0.1) and wider.has(-2.0 * pi) and not wider.has(1.0)
}

test "of the pairs that would jam at a range's end, the one that's farthest apart is named" {
  // Corners 0 and 1 touch one wall, and 2 and 3 the other. Turned forward, 3 jams with 0 and
  // with 1.
  [range] = ranges_of(outline_of([(0, 1), (0, 2), (1, 2), (1, 0)]).through_slot(1)) else {
    panic("expected one range")
  }

  expect range.from.corners == (0, 2) and range.to.corners == (1, 3)
}

test "a square that fits exactly goes through at just two rotations" {
  far = max_coordinate
  square = outline_of([(-far, -far), (far, -far), (far, far), (-far, far)])
  angles = ranges_of(square.through_slot(2 * far)).map(range => (range.from.angle, range.to.angle))
  expect angles == [(0.0, 0.0), (pi / 2.0, pi / 2.0)]
  expect square.through_slot(2 * far - 1) == :at_no_rotation
}

test "each of a triangle's three ranges has its own ends and corners" {
  ranges = ranges_of(outline_of([(0, 0), (30, 52), (60, 0)]).through_slot(55))
  expect ranges.map(range => (range.from.corners, range.to.corners))
    == [((0, 2), (1, 2)), ((1, 2), (0, 1)), ((0, 1), (0, 2))]
  expect has_ends_near(ranges[0], 0.4111378623, 0.6351088018, 1e-10)
  expect has_ends_near(ranges[1], 1.4599272076, 1.6816654460, 1e-10)
  expect has_ends_near(ranges[2], 2.5064838518, 2.7304547913, 1e-10)
}

test "a slot as wide as the diameter never jams, and one of no width always does" {
  triangle = outline_of([(0, 0), (4, 0), (0, 3)])
  expect triangle.through_slot(each(5, Int.max_value())) == :at_any_rotation
  expect triangle.through_slot(each(0, 2)) == :at_no_rotation
}

test "a jam by less than floats can show is still a jam" {
  far = max_coordinate
  sliver = outline_of([(-far, 0), (far, 0), (far, 1)])
  [range] = ranges_of(sliver.through_slot(2 * far)) else panic("expected one range")
  expect range.from.corners == (0, 2) and range.to.corners == (0, 2)
  expect range.from.angle.is_near(0.0, 1e-14) and range.to.angle.is_near(pi - 1e-9, 1e-14)
}

test "a tilted plank that fits exactly passes after every half turn, and not just beside it" {
  passage = outline_of([(0, 0), (12, 5), (2, 29), (-10, 24)]).through_slot(13)
  upright = -(5.0 / 12.0).atan() + F64(each(-8..=8)) * pi
  expect allows(passage, upright)
  expect not allows(passage, upright + each(-1e-13, 1e-13))
}

test "an exact fit is a range of one angle, at any size and tilt" (seed: u64) {
  var rng = random.new(seed)

  // The vector (x, y) has a whole length, so the plank has a whole width.
  m = 2 + rng.below(10_000)
  n = 1 + rng.below(m - 1)
  (x, y) = (m * m - n * n, 2 * m * n)
  width = m * m + n * n
  k = 2 + rng.below(max_coordinate / width - 2)
  plank = outline_of([(0, 0), (x, y), (x - k * y, y + k * x), (-k * y, k * x)])
  [range] = ranges_of(plank.through_slot(width)) else panic("expected one range")
  expect range.from.angle == range.to.angle
  expect range.has(-F64(y).atan2(F64(x)))
}

test "a triangle that touches both walls as it lies needn't be turned" {
  expect allows(outline_of([(0, 0), (6, 4), (2, 3)]).through_slot(6), 0.0)
}

const large_triangle: List<(Int, Int)> = [
  (-715969999, 414471000),
  (9581000, -701025000),
  (607343001, 402288000),
]

test "a range that ends at rotation 0 ends at exactly 0, and comes first" {
  gap = 1323313000
  passage = outline_of(large_triangle).through_slot(gap)
  [first, second] = ranges_of(passage) else panic("expected two ranges")
  expect first.to == Jam { angle: 0.0, corners: (0, 2) }
  expect first.from.angle.is_near(-2.0420746883, 1e-10) and first.from.corners == (0, 1)
  expect second.from.angle.is_near(0.0184123572, 1e-10) and second.from.corners == (0, 2)
  expect second.to.angle.is_near(0.8887211374, 1e-10) and second.to.corners == (0, 1)
  expect scan_of(large_triangle).through_slot(gap) == passage
}

test "a scan's only range ends at 0, and not half a turn later" {
  scan = scan_of([
    (174112685, -19786299),
    (-528632686, 520294269),
    (175566907, 152600723),
    (-20944208, 767404582),
    (371096683, 452491995),
  ])

  [range] = ranges_of(scan.through_slot(899729369)) else panic("expected one range")
  expect range.to.angle == 0.0 and range.from.angle.is_near(-2.9911599473, 1e-10)
}

test "a range that starts at rotation 0 starts at exactly 0" {
  expect outline_of([(2, 5), (1, 0), (0, 1)]).through_slot(2) is :within([range])
    and range.from.angle == 0.0
    and range.to.angle.is_near(0.6004526343, 1e-10)
  expect outline_of([(0, 0), (30, 0), (30, 80), (0, 80)]).through_slot(30) is :within([fit])
    and fit.from.angle == 0.0
    and fit.to.angle == 0.0
}

test "an end that's only near 0 or pi stays where it is" {
  far = max_coordinate
  expect outline_of([(10, far), (0, 0), (0, -far)]).through_slot(9) is :within([early])
    and has_ends_near(early, 1e-9, 9e-9, 1e-15)
    and not early.has(0.0)
  expect outline_of([(0, far), (0, 0), (10, -far)]).through_slot(9) is :within([late])
    and has_ends_near(late, pi - 9e-9, pi - 1e-9, 1e-15)
    and not late.has(0.0)
  expect outline_of(large_triangle).through_slot(1323312999) is :within([first, second])
    and has_ends_near(first, 0.0184124393, 0.8887211302, 1e-10)
    and has_ends_near(second, 1.0995179724, 3.1415925715, 1e-10)
}

fn has_ends_near(range: RotationRange, from: F64, to: F64, error: F64) -> Bool {
  range.from.angle.is_near(from, error) and range.to.angle.is_near(to, error)
}

test "what isn't an angle is in no range" {
  passage = outline_of([(0, 0), (4, 0), (0, 3)]).through_slot(4)
  expect not allows(passage, each(F64.nan(), F64.infinity(), -F64.infinity()))
}

fn rotated_x(point: Point, angle: F64) -> F64 {
  F64(point.x) * angle.cos() - F64(point.y) * angle.sin()
}

fn extent(corners: [Point], angle: F64) -> F64 {
  xs = corners.map(point => rotated_x(point, angle)).sorted_by(x => x)
  xs[xs.size - 1] - xs[0]
}

test "the outline fits at the rotations that are reported, and at no others" (seed: u64) {
  var rng = random.new(seed)
  for corners in samples(seed) {
    outline = Outline(corners)
    for gap in telling_gaps(outline.width(), outline.diameter(), seed) {
      passage = outline.through_slot(gap)
      for _ in 0..20 {
        angle = (rng.float() - 0.5) * 4.0 * pi
        is_allowed = allows(passage, angle)
        room = F64(gap) - extent(corners, angle)
        expect if is_allowed { room > -float_error(corners) } else { room < float_error(corners) }
      }
    }
  }
}

// How far the floats in these tests may be off, which grows with the coordinates.
fn float_error(corners: [Point]) -> F64 {
  1e-14 * F64(corners.map(point => point.x.abs() + point.y.abs()).max() else 0)
}

// Random rotations would miss a very short range, but each has an edge along a wall somewhere in
// it.
test "a range is reported just where some edge fits exactly along a wall" (seed: u64) {
  for corners in samples(seed) {
    outline = Outline(corners)
    for gap in telling_gaps(outline.width(), outline.diameter(), seed) {
      var fitting = List<F64>()
      for edge, from in corners {
        to = corners[(edge + 1) % corners.size]
        height = squared_height(bounds_on_edge(corners, from, to) else continue)
        if height.top.compare(height.bottom.mul_int(gap).mul_int(gap)) > 0 { continue }
        fitting.push(F64(to.x - from.x).atan2(F64(to.y - from.y)))
      }

      passage = outline.through_slot(gap)
      expect (passage == :at_no_rotation) == fitting.is_empty()
      if passage is :within(ranges) {
        expect fitting.all(angle => ranges.any(range => nearly_has(range, angle)))
        expect ranges.all(range => fitting.any(angle => nearly_has(range, angle)))
      }
    }
  }
}

fn nearly_has(range: RotationRange, angle: F64) -> Bool {
  any turns in -2..=2 {
    range.from.angle - 1e-14 <= angle + F64(turns) * pi <= range.to.angle + 1e-14
  }
}

test "the ranges are in order and apart, and end where the named corners jam" (seed: u64) {
  for corners in samples(seed) {
    outline = Outline(corners)
    for gap in telling_gaps(outline.width(), outline.diameter(), seed) {
      :within(ranges) = outline.through_slot(gap) else continue
      var last_end = ranges[ranges.size - 1].to.angle - pi
      for range in ranges {
        expect last_end < range.from.angle <= range.to.angle and 0.0 <= range.to.angle < pi
        expect touches_both_walls(corners, range.from, gap)
        expect touches_both_walls(corners, range.to, gap)
        expect widening(corners, range.from) < -0.5 and widening(corners, range.to) > 0.5
        expect extent(corners, (last_end + range.from.angle) / 2.0)
          > F64(gap) - float_error(corners)
        last_end = range.to.angle
      }
    }
  }
}

fn touches_both_walls(corners: [Point], jam: Jam, gap: Int) -> Bool {
  (first, second) = jam.corners
  apart = rotated_x(corners[first], jam.angle) - rotated_x(corners[second], jam.angle)
  first < second
    and apart.abs().is_near(F64(gap), float_error(corners))
    and extent(corners, jam.angle).is_near(F64(gap), float_error(corners))
}

// How fast a jam's corners move apart across the slot as the angle grows, in units per radian. For
// two that touch the walls and are farther apart than the gap, it's at least 1 one way or the
// other.
fn widening(corners: [Point], jam: Jam) -> F64 {
  span = corners[jam.corners.0].to(corners[jam.corners.1])
  across = F64(span.x) * jam.angle.cos() - F64(span.y) * jam.angle.sin()
  along = F64(span.x) * jam.angle.sin() + F64(span.y) * jam.angle.cos()
  if across > 0.0 { -along } else { along }
}

test "a range has both its ends after every half turn, and nothing just past them" (seed: u64) {
  var rng = random.new(seed)
  for corners in samples(seed) {
    outline = Outline(corners)
    for gap in telling_gaps(outline.width(), outline.diameter(), seed) {
      :within(ranges) = outline.through_slot(gap) else continue
      for range in ranges {
        shift = F64(rng.below(17) - 8) * pi
        (from, to) = (range.from.angle + shift, range.to.angle + shift)
        expect range.has(from) and range.has(to)
        expect not range.has(from - 1e-13) and not range.has(to + 1e-13)
      }
    }
  }
}

// At a quarter turn, whole numbers say exactly whether the outline fits.
test "an outline that touches both walls passes, and a unit less stops it" (seed: u64) {
  for corners in samples(seed) {
    outline = Outline(corners)
    for quarter in -4..=4 {
      xs = corners.map(point => if quarter % 2 == 0 { point.x } else { point.y }).sorted()
      gap = xs[xs.size - 1] - xs[0]
      angle = F64(quarter) * pi / 2.0
      expect allows(outline.through_slot(gap), angle)
      expect not allows(outline.through_slot(gap - 1), angle)
    }
  }
}

// Random rotations would miss a very short jam, but in each, some pair of corners is broadside.
test "two corners that are farther apart than the gap never pass broadside" (seed: u64) {
  for corners in samples(seed) {
    outline = Outline(corners)
    for gap in telling_gaps(outline.width(), outline.diameter(), seed) {
      passage = outline.through_slot(gap)
      for at, a in corners {
        for b in corners[..at] {
          if squared_distance(a, b) <= gap * gap { continue }
          expect not allows(passage, -F64(b.y - a.y).atan2(F64(b.x - a.x)))
        }
      }
    }
  }
}

// At rotation 0, whole numbers say whether the part fits, and which way it can't be turned. So this
// reads the ends as a caller would, with no allowance for rounding.
fn expect_exact_at_zero(points: [Point], through_slot: fn(Int) -> Passage) {
  xs = points.map(point => point.x).sorted()
  breadth = xs[xs.size - 1] - xs[0]
  for gap in breadth - 1..=breadth + 1 {
    :within(ranges) = through_slot(gap) else continue
    (from, to) = (ranges[0].from.angle, ranges[0].to.angle)
    expect (from <= 0.0 <= to) == (breadth <= gap)
    expect ranges[1..].all(range => range.from.angle > to)

    // Each runs from a point on the left wall to one on the right. Turning forward jams one that
    // slopes down, and turning back jams one that slopes up.
    spans = points.flat_map(a => points.map(b => a.to(b))).filter(span => span.x == breadth)
    expect (to == 0.0) == (gap == breadth and spans.any(span => span.y < 0))
    expect (from == 0.0) == (gap == breadth and spans.any(span => span.y > 0))
  }
}

// Returns the shape as it is, and stretched as far as it goes along each axis, which brings its
// ranges' ends very near to 0 and pi.
fn stretches(points: [Point]) -> List<List<Point>> {
  scale = max_coordinate / (points.map(point => max(point.x.abs(), point.y.abs())).max() else 1)
  [(1, 1), (scale, 1), (1, scale)].map(((wider, taller)) => {
    points.map(point => Point { x: point.x * wider, y: point.y * taller })
  })
}

test "an outline's first range has rotation 0 just when it fits as it lies" (seed: u64) {
  for corners in samples(seed).flat_map(stretches) {
    outline = Outline(corners)
    expect_exact_at_zero(corners, gap => outline.through_slot(gap))
  }
}

test "a scan's first range has rotation 0 just when it fits as it lies" (seed: u64) {
  for points in sample_scans(seed).flat_map(stretches) {
    scan = Scan(points)
    expect_exact_at_zero(points, gap => scan.through_slot(gap))
  }
}
