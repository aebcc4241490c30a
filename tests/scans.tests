// Scans for the tests to measure, ways to read their answers, and a slow model of their wraps
// that's taken from the rules.
import random

import calipers { Fraction, Passage, Point, Rectangle, Scan }

import ./shapes { extreme_corners, leftness, points, random_corners, squared_distance }

pub fn scan_of(pairs: [(Int, Int)]) -> Scan { Scan(points(pairs)) }

// A width's square, its side, that side's end, and the opposite point.
pub fn width_facts(scan: Scan) -> (Fraction, Int, Int?, Int) {
  width = scan.width()
  (width.squared, width.edge, scan.side_end(width.edge), width.opposite)
}

pub fn rectangles(scan: Scan) -> List<Rectangle> {
  [scan.least_area_rectangle(), scan.least_perimeter_rectangle()]
}

pub fn in_degrees(passage: Passage) -> List<Text> {
  :within(ranges) = passage else panic("expected some ranges")
  ranges.map(range => {
    "{range.from.angle.to_degrees().to_fixed(1)} to {range.to.angle.to_degrees().to_fixed(1)}"
  })
}

// Gaps from just under the width to just over the diameter.
pub fn gaps_for(scan: Scan) -> List<Int> {
  width = scan.width().length().to_int() else panic("a width is finite")
  diameter = scan.diameter().squared.isqrt()
  List.filled_by(5, step => width + (diameter - width) * step / 4) + [width + 1, diameter + 1]
}

pub const noisy_block: List<(Int, Int)> = [
  (0, 0),
  (40, 1),
  (80, 0),
  (79, 15),
  (80, 30),
  (40, 28),
  (0, 30),
  (0, 0),
]

pub const loose_points: List<(Int, Int)> = [
  (10, 10),
  (0, 30),
  (20, 0),
  (0, 0),
  (5, 5),
  (40, 0),
  (0, 30),
  (8, 9),
]

pub const ties_out_of_order: List<(Int, Int)> = [(0, 0), (30, 80), (0, 80), (30, 0)]

pub const two_notches: List<(Int, Int)> = [
  (0, 0),
  (80, 0),
  (80, 30),
  (60, 30),
  (60, 26),
  (55, 30),
  (42, 30),
  (40, 5),
  (38, 30),
  (0, 30),
]

pub const clockwise_from_dent: List<(Int, Int)> = [
  (10, 8),
  (10, 8),
  (0, 0),
  (0, 0),
  (0, 20),
  (30, 20),
  (30, 0),
]

pub const deeper_by_a_hair: List<(Int, Int)> = [
  (0, 0),
  (40001, 3),
  (800040001, 40001),
  (0, 1000000),
]

pub const cracked_corner: List<(Int, Int)> = [(0, 0), (3, 4), (0, 0), (20, 0), (20, 20), (0, 20)]

// The extreme outlines, and random scans that aren't flat: some in order, and some shuffled.
pub fn sample_scans(seed: u64) -> List<List<Point>> {
  var rng = random.new(seed)
  extreme_corners() + List.filled_by(20, _ => random_scan(edit rng))
}

// A convex outline with strays put in: copies of its points, and points near or between them.
fn random_scan(edit rng: random.Rng) -> List<Point> {
  var scan = random_corners(edit rng)
  for _ in 0..rng.below(10) {
    a = scan[rng.below(scan.size)]
    b = scan[rng.below(scan.size)]
    stray = match rng.below(3) {
      0 => a
      1 => Point { x: (a.x + b.x) / 2, y: (a.y + b.y) / 2 }
      else => Point.of(a.x + rng.below(3) - 1, a.y + rng.below(3) - 1) else a
    }

    at = rng.below(scan.size + 1)
    for _ in 0..1 + rng.below(5) / 4 { scan.insert(at, stray) }
  }

  if rng.below(2) == 0 { rng.shuffle(edit scan) }
  scan
}

// Every list of up to five points on a 3 by 3 grid.
pub fn grid_scans() -> List<List<Point>> {
  var scans = List<List<Point>>()
  for size in 0..=5 {
    for code in 0..9.pow(size) {
      cells = List.filled_by(size, at => code / 9.pow(at) % 9)
      scans.push(cells.map(cell => Point { x: cell % 3, y: cell / 3 }))
    }
  }

  scans
}

pub fn is_flat(scan: [Point]) -> Bool { scan.all(a => scan.all(b => leftness(scan[0], a, b) == 0)) }

// The number that a point goes by, which is the last of its run.
pub fn run_number(scan: [Point], at: Int) -> Int {
  var last = at
  while scan[(last + 1) % scan.size] == scan[at] { last = (last + 1) % scan.size }
  last
}

// Tries every pair of points as a side, and joins up those that have the whole scan inside them.
pub fn plain_wrap(scan: [Point]) -> List<Int> {
  var area: i128 = 0
  for at in 1..scan.size { area += leftness(scan[0], scan[at - 1], scan[at]) }
  sign = if area < 0 { -1 } else { 1 }

  var ends = Map<Point, Point>()
  for from in scan {
    for to in scan {
      if from != to and scan.all(point => is_inside_side(from, to, sign, point)) { ends[from] = to }
    }
  }

  numbers = List.filled_by(scan.size, at => run_number(scan, at)).sorted()
  var wrap = List<Int>()
  var next = numbers.first_where(number => ends.has(scan[number]))
  while next is some(corner) and not wrap.has(corner) {
    wrap.push(corner)
    next = numbers.first_where(number => ends.get(scan[corner]) == scan[number])
  }

  wrap
}

fn is_inside_side(from: Point, to: Point, sign: Int, point: Point) -> Bool {
  if leftness(from, to, point) != 0 { return leftness(from, to, point).sign() == sign }
  max(squared_distance(from, point), squared_distance(point, to)) <= squared_distance(from, to)
}
