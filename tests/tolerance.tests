import calipers { Dent, Fraction, Point, Scan, ScanRefusal, Tolerance }

import ./support/answers { answers_of, width_facts }
import ./support/fixtures
import ./support/shapes { numbers_of, outline_of, points, sample_scans, scan_of }

fn expect_unchanged(scan: [Point], tolerance: Tolerance) {
  numbers = numbers_of(scan)
  expect answers_of(Scan(scan, tolerance), numbers) == answers_of(Scan(scan), numbers)
}

fn expect_refusal(scan: [Point], tolerance: Tolerance) {
  expect Scan(scan, tolerance) fails :dent(dent) and dent == Scan(scan).deepest_dent()
}

test "an equal depth passes, and a deeper one is refused with the deepest dent" {
  expect_unchanged(points(fixtures.noisy_block), 2)
  expect_refusal(points(fixtures.noisy_block), 1)
  expect_unchanged(points(fixtures.two_notches), 25)
  expect_refusal(points(fixtures.two_notches), each(24, 3))
}

test "a dent that's deeper by less than floats can show is still refused" {
  scan = points(fixtures.deeper_by_a_hair)
  expect_refusal(scan, 1)
  expect_unchanged(scan, each(2, 9_000_000_000_000_000_000, Int.max_value()))
}

test "a scan with no dent passes a tolerance of 0" {
  expect_unchanged(points([(0, 0), (20, 0), (40, 0), (0, 30)]), 0)
}

test "a flat scan is refused as flat at any tolerance" {
  tolerance = each(0, 1, Int.max_value())
  expect Scan([], tolerance) fails :flat
  expect Scan(points([(5, 5), (5, 5), (5, 5)]), tolerance) fails :flat
  expect Scan(points([(0, 0), (6, 3), (2, 1), (4, 2)]), tolerance) fails :flat
}

test "a refusal gives the dent's point and depth" {
  expect Scan(points(fixtures.noisy_block), tolerance: 1) fails refusal
    and "{refusal}" == "the scan has a dent of depth 2 at point 5"
  expect Scan(points([(0, 0), (1, 1), (4, 3), (0, 3)]), tolerance: 0) fails refusal
    and "{refusal}" == "the scan has a dent of depth 0.2 at point 1"
}

test "given as an outline, a noisy block is still refused" {
  expect outline_of(fixtures.noisy_block) fails :dent(1)
}

test "doubling back along a side is a spike in an outline, and no dent in a scan" {
  pairs = [(0, 0), (60, 0), (20, 0), (80, 0), (80, 30), (0, 30)]
  expect outline_of(pairs) fails :spike(1)

  scan = Scan(points(pairs), tolerance: 0)
  expect scan.wrap_corners() == [0, 3, 4, 5] and scan.deepest_dent() is none
}

test "the least tolerance that passes is the depth, rounded up" (seed: u64) {
  for scan in sample_scans(seed) {
    squared = Scan(scan).deepest_dent()?.squared_depth else Fraction(0)
    whole = Int(squared.numerator / squared.denominator)
    least = if Fraction(whole.isqrt().pow(2)) == squared {
      whole.isqrt()
    } else {
      whole.isqrt() + 1
    }

    expect_unchanged(scan, least)
    if least > 0 { expect_refusal(scan, least - 1) }
  }
}

test "a point that's left out stays out once a tolerance is set" {
  scan = scan_of(fixtures.specked_block).without([1]).with_tolerance(2)
  expect scan.wrap_corners() == [0, 2, 3, 5] and scan.width().squared == Fraction(900)

  rest = scan.without([2])
  expect rest.wrap_corners() == [0, 3, 5] and width_facts(rest) == (Fraction(57600, 73), 0, 3, 5)
}

test "a tolerance that's refused leaves the scan as it was" {
  scan = scan_of(fixtures.specked_block).without([1])
  expect scan.with_tolerance(1) fails :dent(dent)
    and dent == Dent { point: 4, contacts: (3, 5), squared_depth: Fraction(4) }
  expect scan.width().squared == Fraction(900) and scan.without([2]).wrap_corners() == [0, 3, 5]
}

test "a speck's false dents refuse a tolerance until it's left out" {
  scan = scan_of([(0, 0), (20, 0), (30, -6), (40, 0), (80, 0), (80, 30), (0, 30)])
  expect scan.with_tolerance(4) fails :dent(dent)
    and dent == Dent { point: 3, contacts: (2, 4), squared_depth: Fraction(7200, 317) }
  expect scan.without([2]).with_tolerance(0).wrap_corners() == [0, 4, 5, 6]
}

test "a new tolerance replaces the earlier one, and the original keeps its own" {
  notched = points([(0, 0), (0, 30), (40, 15), (80, 0), (80, 30), (0, 30)])
  notch = Dent { point: 2, contacts: (0, 3), squared_depth: Fraction(225) }
  strict = Scan(notched, tolerance: 14)
  expect strict.with_tolerance(15).without([1]).wrap_corners() == [0, 3, 4, 5]

  for scan in [strict, Scan(notched, 15).with_tolerance(14), Scan(notched).with_tolerance(14)] {
    expect scan.without([1]) fails ScanRefusal.dent(dent) and dent == notch
    expect scan.without([1, 2]).wrap_corners() == [0, 3, 4, 5]
  }
}

test "setting a tolerance goes by the exact depth, even where the refusal's text looks equal" {
  scan = scan_of(fixtures.deeper_by_a_hair)
  expect scan.with_tolerance(1) fails refusal
    and "{refusal}" == "the scan has a dent of depth 1 at point 1"
  expect scan.with_tolerance(1) fails :dent(dent)
    and dent.squared_depth == Fraction(320032002400080002, 320032002400080001)
}

test "leaving out a contact measures an undercut notch from its new mouth" {
  pairs = [(0, 0), (40, 0), (38, 2), (10, 10), (50, 15), (60, 12), (80, 1), (80, 60), (0, 60)]
  scan = Scan(points(pairs), tolerance: 15)
  undercut = Dent { point: 3, contacts: (1, 5), squared_depth: Fraction(9800, 17) }
  expect scan.without([6]) fails ScanRefusal.dent(dent) and dent == undercut
  expect scan.with_tolerance(24) succeeds
  expect scan.with_tolerance(24).without([6]) fails ScanRefusal.dent(dent) and dent == undercut
  expect scan.with_tolerance(25).without([6]).wrap_corners() == [0, 1, 5, 7, 8]
  expect scan.without([3]).without([6]).deepest_dent()
    == Dent { point: 4, contacts: (1, 5), squared_depth: Fraction(2025, 34) }
}
