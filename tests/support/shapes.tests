// Outlines and scans for the tests to measure, and plain arithmetic that shares nothing with the
// package.
import calipers { Outline, Point, Scan, max_coordinate }
import random

pub fn points(pairs: [(Int, Int)]) -> List<Point> { pairs.map(((x, y)) => Point { x, y }) }

pub fn outline_of(pairs: [(Int, Int)]) -> Outline { Outline(points(pairs)) }

pub fn scan_of(pairs: [(Int, Int)]) -> Scan { Scan(points(pairs)) }

pub fn numbers_of(points: [Point]) -> List<Int> { List.filled_by(points.size, at => at) }

// Twice the area of a triangle, which is negative if it runs clockwise.
pub fn leftness(a: Point, b: Point, c: Point) -> Int {
  (b.x - a.x) * (c.y - a.y) - (b.y - a.y) * (c.x - a.x)
}

pub fn squared_distance(a: Point, b: Point) -> Int {
  (b.x - a.x) * (b.x - a.x) + (b.y - a.y) * (b.y - a.y)
}

// Returns a convex outline's corners, in either direction and from any start. The grids run from
// tiny ones, which are full of ties, to the largest. Some corners repeat, or lie within a side.
pub fn random_corners(edit rng: random.Rng) -> List<Point> {
  reach = [1, 2, 3, 6, 20, 1000, max_coordinate][rng.below(7)]
  var hull = List<Point>()
  while hull.size < 3 { hull = hull_of(random_cloud(edit rng, reach)) }

  var corners = List<Point>()
  for at, corner in hull {
    corners.push(corner)
    while rng.below(6) == 0 { corners.push(corner) }

    next = hull[(at + 1) % hull.size]
    steps = (next.x - corner.x).gcd(next.y - corner.y)
    for step in 1..min(steps, 4) {
      x = corner.x + (next.x - corner.x) / steps * step
      y = corner.y + (next.y - corner.y) / steps * step
      if rng.below(3) == 0 { corners.push(Point { x, y }) }
    }
  }

  if rng.below(2) == 0 { corners.reverse() }
  start = rng.below(corners.size)
  corners[start..] + corners[..start]
}

// Some clouds are round, to give many corners, and some are symmetric, to give parallel sides.
fn random_cloud(edit rng: random.Rng, reach: Int) -> List<Point> {
  is_round = rng.below(3) == 0
  copies = [1, 1, 2, 4][rng.below(4)]
  var cloud = List<Point>()
  for _ in 0..2 + rng.below(10) {
    var x = rng.below(2 * reach + 1) - reach, y = rng.below(2 * reach + 1) - reach
    if is_round { y = (reach * reach - x * x).isqrt() * y.sign() }
    cloud.extend(points([(x, y), (-x, -y), (-y, x), (y, -x)])[..copies])
  }

  cloud
}

// Andrew's monotone chain.
fn hull_of(cloud: [Point]) -> List<Point> {
  sorted = cloud.sorted_by(point => (point.x, point.y))
  lower_chain(sorted) + lower_chain(sorted.reversed())
}

fn lower_chain(sorted: [Point]) -> List<Point> {
  var chain = List<Point>()
  for point in sorted {
    while chain is [.., a, b] and leftness(a, b, point) <= 0 { _ = chain.pop() }
    chain.push(point)
  }

  _ = chain.pop()
  chain
}

// The outlines that come nearest to overflowing: the whole square, its halves, and slivers of it.
pub fn extreme_corners() -> List<List<Point>> {
  far = max_coordinate
  [
    points([(-far, -far), (far, -far), (far, far), (-far, far)]),
    points([(-far, -far), (far, far), (-far, far)]),
    points([(-far, far), (far, -far), (-far, -far)]),
    points([(-far, -far), (far, far - 1), (far - 1, far - 2)]),
    points([(-far, -far), (far, -far), (far, 1 - far)]),
    points([(0, -far), (far, 0), (0, far), (-far, 0)]),
  ]
}

// Whether a result may name this corner: it's the last of its copies, and isn't within a side.
pub fn is_true_corner(corners: [Point], at: Int) -> Bool {
  leftness(previous_point(corners, at), corners[at], corners[(at + 1) % corners.size]) != 0
}

// Returns the nearest point before a corner that isn't a copy of it.
pub fn previous_point(corners: [Point], at: Int) -> Point {
  earlier = corners[at..] + corners[..at]
  earlier.last_where(point => point != corners[at]) else panic("the outline is a point")
}

// The extreme outlines, and a batch of random ones.
pub fn samples(seed: u64) -> List<List<Point>> {
  var rng = random.new(seed)
  extreme_corners() + List.filled_by(30, _ => random_corners(edit rng))
}

// Returns the lowest-numbered true corner of those that score the most.
pub fn farthest_corner(corners: [Point], score: fn(Point) -> Int) -> Int {
  for at, corner in corners {
    if corners.all(other => score(other) <= score(corner)) and is_true_corner(corners, at) {
      return at
    }
  }

  panic("no true corner is farthest")
}

// The extreme outlines, and random scans that aren't flat: some in order, and some shuffled.
pub fn sample_scans(seed: u64) -> List<List<Point>> {
  var rng = random.new(seed)
  extreme_corners() + List.filled_by(20, _ => random_scan(edit rng))
}

// A convex outline with strays put in: copies of its points, and points near or between them.
fn random_scan(edit rng: random.Rng) -> List<Point> {
  var scan = random_corners(edit rng)
  for _ in 0..rng.below(10) {
    a = scan[rng.below(scan.size)]
    b = scan[rng.below(scan.size)]
    stray = match rng.below(3) {
      0 => a
      1 => Point { x: (a.x + b.x) / 2, y: (a.y + b.y) / 2 }
      else => Point.of(a.x + rng.below(3) - 1, a.y + rng.below(3) - 1) else a
    }

    at = rng.below(scan.size + 1)
    for _ in 0..1 + rng.below(5) / 4 { scan.insert(at, stray) }
  }

  if rng.below(2) == 0 { rng.shuffle(edit scan) }
  scan
}

// Every list of up to this many points on a 3 by 3 grid.
pub fn grid_paths(longest: Size) -> List<List<Point>> {
  var paths = List<List<Point>>()
  for size in 0..=longest {
    for code in 0..9.pow(size) {
      cells = List.filled_by(size, at => code / 9.pow(at) % 9)
      paths.push(cells.map(cell => Point { x: cell % 3, y: cell / 3 }))
    }
  }

  paths
}
