// A slow model of the measurements and of a scan's wrap, that's taken from the rules. It projects
// every corner on a direction, in big integers, and tries every pair of points as a side.
import big { Integer }

import calipers { Fraction, Point }

import ./shapes { leftness, squared_distance }

pub data Ratio { top: Integer, bottom: Integer }

pub fn ratio_of(exact: Fraction) -> Ratio {
  Ratio { top: Integer.from_i128(exact.numerator), bottom: Integer.from_int(exact.denominator) }
}

pub fn Ratio.compare(self, other: Ratio) -> Int {
  @top.mul(other.bottom).compare(other.top.mul(@bottom))
}

pub fn Ratio.to_float(self) -> F64 { @top.divide_to_float(@bottom) else panic("it has no length") }

// The rectangle that encloses some corners and has its base in the direction (x, y). Its sides are
// multiplied by that vector's length.
pub data Bounds { base: Integer, height: Integer, scale: Integer }

pub fn bounds_toward(corners: [Point], x: Int, y: Int) -> Bounds {
  Bounds {
    base: spread(corners.map(point => x * point.x + y * point.y)),
    height: spread(corners.map(point => x * point.y - y * point.x)),
    scale: Integer.from_int(x * x + y * y),
  }
}

fn spread(values: [Int]) -> Integer {
  sorted = values.sorted()
  Integer.from_int(sorted[sorted.size - 1]).sub_int(sorted[0])
}

// Returns none if the edge has no length.
pub fn bounds_on_edge(corners: [Point], from: Point, to: Point) -> Bounds? {
  if from == to { none } else { bounds_toward(corners, to.x - from.x, to.y - from.y) }
}

pub fn squared_height(bounds: Bounds) -> Ratio {
  Ratio { top: bounds.height.pow(2), bottom: bounds.scale }
}

pub fn area(bounds: Bounds) -> Ratio {
  Ratio { top: bounds.base.mul(bounds.height), bottom: bounds.scale }
}

pub fn squared_half_perimeter(bounds: Bounds) -> Ratio {
  Ratio { top: bounds.base.add(bounds.height).pow(2), bottom: bounds.scale }
}

// A route has an edge from each of its numbers to the next. Returns the start and the end of the
// lowest-numbered edge that gives the least measure, and that measure.
pub fn best_edge(points: [Point], route: [Int], measure: fn(Bounds) -> Ratio) -> (Int, Int, Ratio) {
  var scores = List<(Int, Int, Ratio)>()
  for at, edge in route {
    end = route[(at + 1) % route.size]
    bounds = bounds_on_edge(points, points[edge], points[end]) else continue
    scores.push((edge, end, measure(bounds)))
  }

  scores.sort_with((a, b) => (a.2.compare(b.2), a.0) < (0, b.0))
  scores[0]
}

pub fn is_flat(scan: [Point]) -> Bool { scan.all(a => scan.all(b => leftness(scan[0], a, b) == 0)) }

// The number that a point goes by, which is the last of its run.
pub fn run_number(scan: [Point], at: Int) -> Int {
  var last = at
  while scan[(last + 1) % scan.size] == scan[at] { last = (last + 1) % scan.size }
  last
}

// Tries every pair of points as a side, and joins up those that have the whole scan inside them.
pub fn plain_wrap(scan: [Point]) -> List<Int> {
  var area: i128 = 0
  for at in 1..scan.size { area += leftness(scan[0], scan[at - 1], scan[at]) }
  sign = if area < 0 { -1 } else { 1 }

  var ends = Map<Point, Point>()
  for from in scan {
    for to in scan {
      if from != to and scan.all(point => is_inside_side(from, to, sign, point)) { ends[from] = to }
    }
  }

  numbers = List.filled_by(scan.size, at => run_number(scan, at)).sorted()
  var wrap = List<Int>()
  var next = numbers.first_where(number => ends.has(scan[number]))
  while next is some(corner) and not wrap.has(corner) {
    wrap.push(corner)
    next = numbers.first_where(number => ends.get(scan[corner]) == scan[number])
  }

  wrap
}

fn is_inside_side(from: Point, to: Point, sign: Int, point: Point) -> Bool {
  if leftness(from, to, point) != 0 { return leftness(from, to, point).sign() == sign }
  max(squared_distance(from, point), squared_distance(point, to)) <= squared_distance(from, to)
}
