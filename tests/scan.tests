import random

import calipers { Diameter, Fraction, Outline, Point, Rectangle, Scan, Vector }

import ./support/answers {
  answers_of, in_degrees, measurements_of, rectangles, telling_gaps, width_facts,
}
import ./support/fixtures
import ./support/model {
  area, best_edge, plain_wrap, ratio_of, squared_half_perimeter, squared_height,
}
import ./support/shapes {
  is_true_corner, leftness, numbers_of, outline_of, sample_scans, samples, scan_of,
  squared_distance,
}

test "a noisy block is measured as the block" {
  scan = scan_of(fixtures.noisy_block)
  expect scan.diameter() == Diameter { first: 0, second: 4, squared: 7300 }
  expect width_facts(scan) == (Fraction(900), 0, 2, 4)
  expect rectangles(scan).all(box => box.edge == 0 and box.area() == Fraction(2400))
  expect in_degrees(scan.through_slot(30)) == ["90.0 to 90.0"]
  expect scan.through_slot(30) is :within([range]) and range.from.angle == range.to.angle
}

test "loose points are measured by their own numbers" {
  scan = scan_of(fixtures.loose_points)
  expect scan.diameter() == Diameter { first: 1, second: 5, squared: 2500 }
  expect width_facts(scan) == (Fraction(576), 5, 1, 3)
  expect rectangles(scan).all(box => box.edge == 1 and box.area() == Fraction(1200))
  expect in_degrees(scan.through_slot(25)) == ["123.6 to 128.7"]
}

test "a tie goes to the lowest number, and not to the first on the way around" {
  scan = scan_of(fixtures.ties_out_of_order)
  expect scan.diameter() == Diameter { first: 0, second: 1, squared: 7300 }
  expect width_facts(scan) == (Fraction(900), 2, 0, 1)
}

test "a clockwise scan's sides run clockwise" {
  expect width_facts(scan_of(fixtures.clockwise_from_dent)) == (Fraction(400), 4, 5, 3)
}

test "an outline is measured from part of a side, and a scan only from a whole one" {
  pairs = [(30, 0), (80, 0), (80, 30), (0, 30), (0, 0)]
  outline = outline_of(pairs)
  width = outline.width()
  expect (width.squared, width.edge, width.opposite) == (Fraction(900), 0, 2)
  for box in [outline.least_area_rectangle(), outline.least_perimeter_rectangle()] {
    expect box.edge == 0 and box.along == Vector { x: 50, y: 0 }
    expect (box.base(), box.height()) == (80.0, 30.0)
  }

  scan = scan_of(pairs)
  expect scan.wrap_corners() == [1, 2, 3, 4] and width_facts(scan) == (Fraction(900), 2, 3, 1)
  for box in rectangles(scan) {
    expect (box.edge, box.base(), box.height()) == (1, 30.0, 80.0)
  }
}

test "the diameter is the largest of all pairs, and names the lowest corners" (seed: u64) {
  for points in sample_scans(seed) {
    corners = plain_wrap(points).sorted()
    longest = points.flat_map(a => points.map(b => squared_distance(a, b))).max()
    pairs = corners.flat_map(first => corners.map(second => {
      Diameter { first, second, squared: squared_distance(points[first], points[second]) }
    }))

    expect Scan(points).diameter() == pairs.first_where(pair => pair.squared == longest)
  }
}

// Returns the lowest-numbered corner of the wrap that no point outscores.
fn farthest(points: [Point], score: fn(Point) -> Int) -> Int? {
  plain_wrap(points).filter(at => points.all(other => score(other) <= score(points[at]))).min()
}

test "the width is the least over the wrap's sides" (seed: u64) {
  for points in sample_scans(seed) {
    width = Scan(points).width()
    (side, end, least) = best_edge(points, plain_wrap(points), squared_height)
    expect width.edge == side and ratio_of(width.squared).compare(least) == 0
    expect width.opposite == farthest(points, p => leftness(points[side], points[end], p).abs())
    expect width.opposite
      == farthest(points, p => width.direction.x * p.x + width.direction.y * p.y)
  }
}

fn expect_stands_on(points: [Point], box: Rectangle, side: Int, end: Int) {
  along = points[side].to(points[end])
  expect box.edge == side and box.along == along
  expect box.ahead == farthest(points, p => along.x * p.x + along.y * p.y)
  expect box.behind == farthest(points, p => -along.x * p.x - along.y * p.y)
  expect box.opposite == farthest(points, p => leftness(points[side], points[end], p).abs())
}

test "each rectangle is the best of those on the wrap's sides" (seed: u64) {
  for points in sample_scans(seed) {
    smallest = Scan(points).least_area_rectangle()
    (area_side, area_end, least_area) = best_edge(points, plain_wrap(points), area)
    expect ratio_of(smallest.area()).compare(least_area) == 0
    expect_stands_on(points, smallest, area_side, area_end)

    shortest = Scan(points).least_perimeter_rectangle()
    (side, end, least_half) = best_edge(points, plain_wrap(points), squared_half_perimeter)
    expect ratio_of(shortest.squared_half_perimeter()).compare(least_half) == 0
    expect_stands_on(points, shortest, side, end)
  }
}

test "a slot passes a scan just as it does its wrap, and the jams go by the scan's numbers" (
  seed: u64,
) {
  for points in sample_scans(seed) {
    scan = Scan(points)
    wrap = plain_wrap(points)
    outline = Outline(wrap.map(at => points[at]))
    for gap in telling_gaps(scan.width(), scan.diameter()) {
      var expected = outline.through_slot(gap)
      if edit expected is :within(ranges) {
        for edit range in ranges {
          range.from.corners = renumbered(range.from.corners, wrap)
          range.to.corners = renumbered(range.to.corners, wrap)
        }
      }

      expect scan.through_slot(gap) == expected
    }
  }
}

fn renumbered(pair: (Size, Size), wrap: [Int]) -> (Size, Size) {
  (min(wrap[pair.0], wrap[pair.1]), max(wrap[pair.0], wrap[pair.1]))
}

fn exact_measures(scan: Scan) -> (Int, Fraction, Fraction, Fraction) {
  (
    scan.diameter().squared,
    scan.width().squared,
    scan.least_area_rectangle().area(),
    scan.least_perimeter_rectangle().squared_half_perimeter(),
  )
}

test "shuffling the points changes no measurement" (seed: u64) {
  var rng = random.new(seed)
  for points in sample_scans(seed) {
    var shuffled = copy points
    rng.shuffle(edit shuffled)
    expect exact_measures(Scan(shuffled)) == exact_measures(Scan(points))
  }
}

test "a convex outline with no corner inside a side gets the same answers as a scan" (seed: u64) {
  for sample in samples(seed) {
    true_corners = numbers_of(sample).filter(at => is_true_corner(sample, at))
    corners = sample.filter(corner => true_corners.any(at => sample[at] == corner))
    expect answers_of(Scan(corners), numbers_of(corners)).measurements
      == measurements_of(Outline(corners))
  }
}
