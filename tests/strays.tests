import calipers { Dent, Diameter, Fraction, NoSuchPoint, Scan, ScanRefusal }

import ./support/answers { in_degrees, rectangles, width_facts }
import ./support/fixtures
import ./support/shapes { points, scan_of }

test "a block without its speck is measured by its own numbers" {
  original = scan_of(fixtures.specked_block)
  scan = original.without([1])
  expect scan.wrap_corners() == [0, 2, 3, 5]
  expect scan.diameter() == Diameter { first: 0, second: 3, squared: 7300 }
  expect width_facts(scan) == (Fraction(900), 0, 2, 3) and scan.side_end(1) is none
  expect rectangles(scan).all(box => box.edge == 0 and box.area() == Fraction(2400))
  expect in_degrees(scan.through_slot(30)) == ["90.0 to 90.0"]
  expect scan.through_slot(30) is :within([range]) and range.from.angle == range.to.angle
  expect scan.deepest_dent() == Dent { point: 4, contacts: (3, 5), squared_depth: Fraction(4) }

  expect original.points == points(fixtures.specked_block)
    and original.wrap_corners() == [0, 1, 2, 3, 5]
  expect width_facts(original) == (Fraction(1225), 3, 5, 1)
}

test "numbers may come in any order, repeat, or be already left out" {
  block = scan_of(fixtures.specked_block)
  for scan in [block.without([3, 1, 3]), block.without([1]).without([3]).without([1]).without([])] {
    expect scan.wrap_corners() == [0, 2, 4, 5] and scan.deepest_dent() is none
    expect scan.diameter() == Diameter { first: 2, second: 5, squared: 7300 }
    expect width_facts(scan) == (Fraction(360000, 401), 4, 5, 0)
  }
}

test "the first number that the scan never had is refused, before anything else" {
  block = scan_of(fixtures.specked_block)
  expect block.without([1, 6, -1]) fails NoSuchPoint { number: 6 }
  expect block.without([0, 1, 2, 3, 4, 5, 9]) fails NoSuchPoint { number: 9 }

  number = each(-1, 6, Int.min_value(), Int.max_value())
  expect block.without([5]).without([5, number, 7]) fails refusal
    and "{refusal}" == "the scan has no point {number}"
}

test "it's refused as flat if no three remaining points are out of line" {
  block = scan_of(fixtures.specked_block)
  expect block.without([1, 3, 4, 5]) fails ScanRefusal.flat
  expect block.without([0, 1, 2, 3, 4, 5]) fails ScanRefusal.flat
  expect scan_of([(0, 0), (1, 1), (2, 2), (0, 5)]).without([3]) fails ScanRefusal.flat
}

test "a speck's false dents go with it" {
  pairs = [(0, 0), (20, 0), (30, -6), (40, 0), (80, 0), (80, 30), (0, 30)]
  original = Scan(points(pairs), tolerance: 5)
  expect original.deepest_dent()
    == Dent { point: 3, contacts: (2, 4), squared_depth: Fraction(7200, 317) }

  scan = original.without([2])
  expect scan.wrap_corners() == [0, 4, 5, 6] and scan.width().squared == Fraction(900)
  expect scan.deepest_dent() is none
}

test "another point at the same place stays" {
  original = scan_of([(0, 0), (40, 0), (40, 0), (0, 30), (0, 0)])
  expect original.wrap_corners() == [0, 2, 3]

  scan = original.without([0, 2])
  expect scan.wrap_corners() == [1, 3, 4]
  expect scan.diameter() == Diameter { first: 1, second: 3, squared: 2500 }
  expect width_facts(scan) == (Fraction(576), 1, 3, 4)
  expect rectangles(scan).map(box => box.edge) == [1, 3]
}

test "the direction of travel is that of the remaining points" {
  original = scan_of([(0, 0), (0, 20), (30, 20), (30, 0), (0, 100)])
  expect original.wrap_corners() == [0, 3, 2, 4]

  scan = original.without([4])
  expect scan.wrap_corners() == [0, 1, 2, 3] and scan.deepest_dent() is none
  expect width_facts(scan) == (Fraction(400), 1, 2, 0)
}

test "a dent that's uncovered is refused by the original's tolerance, at any step" {
  // Point 2 is a stray copy of a far corner, and the notch at point 3 is on the line from there.
  notched = points([(0, 0), (0, 0), (0, 30), (40, 15), (80, 0), (80, 30), (0, 30)])
  notch = Dent { point: 3, contacts: (1, 4), squared_depth: Fraction(225) }
  strict = Scan(notched, tolerance: 14)
  expect strict.without([2]) fails ScanRefusal.dent(dent) and dent == notch
  expect strict.without([0]).without([2]) fails ScanRefusal.dent(dent) and dent == notch
  expect Scan(notched, tolerance: 15).without([2]).deepest_dent() == notch
  expect Scan(notched).without([2]).deepest_dent() == notch

  // Only what remains is judged.
  expect strict.without([2, 3]).deepest_dent() is none
}

test "the list of points is padded with the next that remains, in place of one that's left out" {
  scan = scan_of(fixtures.specked_block).without([0, 1, 5])
  expect scan.points == points([(80, 0), (80, 0), (80, 0), (80, 30), (40, 28), (80, 0)])
}

test "the numbers that an answer gives can be left out as they are" {
  scan = scan_of([(0, 0), (9, 0), (0, 9), (1, 1), (3, 1), (1, 3)])
  expect scan.without(scan.wrap_corners()).wrap_corners() == [3, 4, 5]
  expect scan.without([scan.width().opposite]).wrap_corners() == [1, 2, 3]
}

test "a new scan that's made from a result's points takes the padding for real points" {
  remade = Scan(scan_of(fixtures.specked_block).without([1]).points, tolerance: 2)
  expect remade.without([2]).wrap_corners() == [0, 1, 3, 5]
}
