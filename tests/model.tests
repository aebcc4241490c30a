// A slow model of the measurements. It projects every corner on a direction, in big integers.
import big { Integer }

import calipers { Fraction, Point }

pub data Ratio { top: Integer, bottom: Integer }

pub fn ratio_of(exact: Fraction) -> Ratio {
  Ratio { top: Integer.from_i128(exact.numerator), bottom: Integer.from_int(exact.denominator) }
}

pub fn Ratio.compare(self, other: Ratio) -> Int {
  @top.mul(other.bottom).compare(other.top.mul(@bottom))
}

pub fn Ratio.to_float(self) -> F64 { @top.divide_to_float(@bottom) else panic("it has no length") }

// The rectangle that encloses some corners and has its base in the direction (x, y). Its sides are
// multiplied by that vector's length.
pub data Bounds { base: Integer, height: Integer, scale: Integer }

pub fn bounds_toward(corners: [Point], x: Int, y: Int) -> Bounds {
  Bounds {
    base: spread(corners.map(point => x * point.x + y * point.y)),
    height: spread(corners.map(point => x * point.y - y * point.x)),
    scale: Integer.from_int(x * x + y * y),
  }
}

fn spread(values: [Int]) -> Integer {
  sorted = values.sorted()
  Integer.from_int(sorted[sorted.size - 1]).sub_int(sorted[0])
}

// Returns none if the edge has no length.
pub fn bounds_on_edge(corners: [Point], edge: Int) -> Bounds? {
  from = corners[edge]
  to = corners[(edge + 1) % corners.size]
  if from == to { none } else { bounds_toward(corners, to.x - from.x, to.y - from.y) }
}

pub fn squared_height(bounds: Bounds) -> Ratio {
  Ratio { top: bounds.height.pow(2), bottom: bounds.scale }
}

pub fn area(bounds: Bounds) -> Ratio {
  Ratio { top: bounds.base.mul(bounds.height), bottom: bounds.scale }
}

pub fn squared_half_perimeter(bounds: Bounds) -> Ratio {
  Ratio { top: bounds.base.add(bounds.height).pow(2), bottom: bounds.scale }
}

// Returns the earliest of the edges that give the least measure, and that measure.
pub fn best_edge(corners: [Point], measure: fn(Bounds) -> Ratio) -> (Int, Ratio) {
  var scores = List<(Int, Ratio)>()
  for edge in 0..corners.size {
    if bounds_on_edge(corners, edge) is some(bounds) { scores.push((edge, measure(bounds))) }
  }

  scores.sort_with((a, b) => a.1.compare(b.1) < 0)
  scores[0]
}
