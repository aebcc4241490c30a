import calipers { Dent, Fraction, Point, Scan, max_coordinate }

import ./support/fixtures
import ./support/model { is_flat, plain_wrap, run_number }
import ./support/shapes { grid_paths, leftness, sample_scans, scan_of, squared_distance }

fn dent(point: Size, contacts: (Size, Size), squared: calipers.Numerator) -> Dent {
  Dent { point, contacts, squared_depth: Fraction(squared) }
}

test "the deepest of a noisy block's dents is found" {
  deepest = scan_of(fixtures.noisy_block).deepest_dent()
  expect deepest == dent(5, (4, 6), 4) and deepest?.depth() == 2.0
}

test "a notch is measured from its mouth, even when its bottom is nearer the far side" {
  expect scan_of(fixtures.two_notches).deepest_dent() == dent(7, (2, 9), 625)
}

test "contacts are found past the end of the list, and a run goes by its last number" {
  expect scan_of(fixtures.clockwise_from_dent).deepest_dent() == dent(1, (6, 3), 64)
  expect scan_of([(0, 0), (9, 0), (0, 9), (2, 3), (0, 0)]).deepest_dent() == dent(3, (2, 0), 4)
  expect scan_of([(2, 3), (0, 0), (9, 0), (0, 9), (2, 3)]).deepest_dent() == dent(0, (3, 1), 4)
}

test "a crack from a corner is measured from that corner, and names both visits" {
  expect scan_of(fixtures.cracked_corner).deepest_dent() == dent(1, (0, 2), 25)
}

test "a tie goes to the lowest number, even in a dent that runs past the end" {
  scan = scan_of([(2, 3), (0, 0), (20, 0), (0, 20), (2, 9)])
  expect scan.deepest_dent() == dent(0, (3, 1), 4)
}

test "a depth is exact where floats can't show it, and at the largest size" {
  squared_depth = Fraction(320032002400080002, 320032002400080001)
  expect scan_of(fixtures.deeper_by_a_hair).deepest_dent()
    == Dent { point: 1, contacts: (0, 2), squared_depth }

  far = max_coordinate
  scan = scan_of([(-far, -far), (far - 1, -far), (far, far), (-far, far), (far, -far)])
  expect scan.deepest_dent()
    == Dent { point: 1, contacts: (0, 2), squared_depth: Fraction((2 * far - 1).pow(2), 2) }
}

test "a point in the middle of a side is no dent" {
  expect scan_of([(0, 0), (20, 0), (40, 0), (0, 30)]).deepest_dent() is none
}

// Walks both ways from every point to find its contacts.
fn plain_dent(points: [Point]) -> Dent? {
  corners = plain_wrap(points).map(at => points[at])
  var dents = List<Dent>()
  for at, point in points {
    if corners.has(point) { continue }

    others = List.filled_by(points.size, step => (at + step) % points.size)
    contacts =
      others.filter(other => corners.has(points[other])).map(other => run_number(points, other))
    (from, to) = (contacts[contacts.size - 1], contacts[0])
    squared_depth = if points[from] == points[to] {
      Fraction(squared_distance(points[from], point))
    } else {
      area = i128(leftness(points[from], points[to], point))
      Fraction(area * area, squared_distance(points[from], points[to]))
    }

    dents.push(Dent { point: run_number(points, at), contacts: (from, to), squared_depth })
  }

  dents.sort_with((a, b) => (b.squared_depth.compare(a.squared_depth), a.point) < (0, b.point))
  dents.first_where(found => found.squared_depth != Fraction(0))
}

test "every short scan on a 3 by 3 grid has the dent that's worked out plainly" {
  set_time_limit(120s)
  for points in grid_paths(5) {
    if not is_flat(points) { expect Scan(points).deepest_dent() == plain_dent(points) }
  }
}

test "a random scan has the dent that's worked out plainly" (seed: u64) {
  for points in sample_scans(seed) { expect Scan(points).deepest_dent() == plain_dent(points) }
}
