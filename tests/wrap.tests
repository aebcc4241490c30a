import calipers { Point, Scan, ScanRefusal }

import ./support/fixtures
import ./support/model { is_flat, plain_wrap }
import ./support/shapes { grid_paths, sample_scans, scan_of }

test "a wrap has corners only where it really turns" {
  expect scan_of(fixtures.noisy_block).wrap_corners() == [0, 2, 4, 6]
  expect scan_of(fixtures.two_notches).wrap_corners() == [0, 1, 2, 9]
  expect scan_of([(0, 0), (20, 0), (40, 0), (0, 30)]).wrap_corners() == [0, 2, 3]
}

test "a corner goes by the end of its run, and by the lowest of several visits" {
  expect scan_of(fixtures.clockwise_from_dent).wrap_corners() == [3, 4, 5, 6]
  expect scan_of(fixtures.loose_points).wrap_corners() == [1, 3, 5]
  expect scan_of(fixtures.cracked_corner).wrap_corners() == [0, 3, 4, 5]
  expect scan_of([(0, 0), (0, 0), (4, 0), (0, 3), (0, 0)]).wrap_corners() == [1, 2, 3]
}

test "a scan with no area is wrapped counterclockwise" {
  expect scan_of(fixtures.ties_out_of_order).wrap_corners() == [0, 3, 1, 2]
}

test "a side ends at the wrap's next corner, and no other number has an end" {
  scan = scan_of(fixtures.loose_points)
  expect scan.side_end(1) == 3 and scan.side_end(3) == 5 and scan.side_end(5) == 1
  expect scan.side_end(each(-1, 0, 2, 6, 8)) is none
}

test "a scan without three points out of line is refused" {
  expect Scan([]) fails :flat
  expect scan_of([(5, 5), (5, 5), (5, 5)]) fails :flat
  expect scan_of([(0, 0), (6, 3), (2, 1), (4, 2)]) fails :flat
  expect "{ScanRefusal.flat}" == "the scan needs three points that aren't on one line"
}

fn expect_plain_wrap(points: [Point]) {
  if is_flat(points) {
    expect Scan(points) fails :flat
    return
  }

  scan = Scan(points)
  wrap = plain_wrap(points)
  expect scan.points == points and scan.wrap_corners() == wrap
  for side in 0..points.size {
    expect scan.side_end(side) == wrap.find(side).map(at => wrap[(at + 1) % wrap.size])
  }
}

test "every short scan on a 3 by 3 grid gets the wrap that's worked out plainly" {
  set_time_limit(120s)
  for points in grid_paths(5) { expect_plain_wrap(points) }
}

test "a random scan gets the wrap that's worked out plainly" (seed: u64) {
  for points in sample_scans(seed) { expect_plain_wrap(points) }
}

test "any points at all get the wrap that's worked out plainly" (points: List<Point>) {
  expect_plain_wrap(points)
}
