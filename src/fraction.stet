// Exact fractions, for measurements that aren't whole numbers.

pub type Numerator = i128 where it >= 0
pub type Denominator = Int where it > 0

// It's always in lowest terms, so `==` compares values.
pub type Fraction { pub readonly numerator: Numerator, pub readonly denominator: Denominator }
  claim is_in_lowest_terms(@numerator, @denominator)

spec fn is_in_lowest_terms(top: Numerator, bottom: Denominator) -> Bool {
  opaque

  every factor: Int {
    if factor > 1 { top % factor != 0 or bottom % factor != 0 }
  }
}

Fraction is Equal

pub Fraction is Shown {
  fn text(self) -> Text {
    if @denominator == 1 { "{@numerator}" } else { "{@numerator}/{@denominator}" }
  }
}

pub fn Fraction.new(numerator: Numerator, denominator: Denominator = 1) -> Fraction {
  claim result.numerator * denominator == numerator * result.denominator

  common = denominator.gcd(Int(numerator % denominator))
  prove numerator
    == (numerator / denominator * (denominator / common) + numerator % denominator / common)
      * common
  prove numerator == numerator / common * common
  prove is_in_lowest_terms(numerator / common, denominator / common) by {
    prove every factor: Int {
      if factor > 1 {
        numerator / common % factor != 0 or denominator / common % factor != 0
      }
    } by {
      no_factor_is_left(numerator, denominator, common, factor)
    }
  }

  Fraction { numerator: numerator / common, denominator: denominator / common }
}

// Returns -1, 0 or 1, as this fraction is less than, equal to or greater than the other.
pub fn Fraction.compare(self, other: Fraction) -> Int {
  claim result == order(@numerator * other.denominator, other.numerator * @denominator)

  compare_ratios(@numerator, @denominator, other.numerator, other.denominator)
}

// Two measurements that are the same number are never told apart.
pub proof fn equality_compares_values(a: Fraction, b: Fraction) {
  claim (a == b) == (a.compare(b) == 0)

  if a.compare(b) == 0 {
    no_terms_are_lower(a, b.numerator, b.denominator)
    no_terms_are_lower(b, a.numerator, a.denominator)
  }
}

pub fn Fraction.to_float(self) -> F64 { F64(@numerator) / F64(@denominator) }

// Compares a / b with c / d in the same way, without the cost of reducing them.
pub fn compare_ratios(a: Numerator, b: Denominator, c: Numerator, d: Denominator) -> Int {
  claim result == order(a * d, c * b)

  left = wide_product(a, d)
  right = wide_product(c, b)
  if left < right { -1 } else if left == right { 0 } else { 1 }
}

spec fn order(a: Int, b: Int) -> Int {
  if a < b { -1 } else if a > b { 1 } else { 0 }
}

const base: i128 = 1 << 63

// A product can take 190 bits, so it's returned as a high and a low digit.
fn wide_product(a: Numerator, b: Denominator) -> (i128, i128) {
  claim result.0 * base + result.1 == a * b and 0 <= result.1 < base

  low = a % base * b
  (a / base * b + low / base, low % base)
}

// A factor that was left in both would make a common divisor that's greater than the greatest.
proof fn no_factor_is_left(top: Numerator, bottom: Denominator, common: Int, factor: Int) {
  require common == bottom.gcd(Int(top % bottom)), factor > 1
  require top == top / common * common, bottom == bottom / common * common
  claim top / common % factor != 0 or bottom / common % factor != 0

  if top / common % factor == 0 and bottom / common % factor == 0 {
    spec greater = factor * common
    spec a = top / common / factor
    spec b = bottom / common / factor
    prove common < greater <= bottom

    // It divides both terms, and so it divides their remainder, and their gcd.
    prove top == a * greater and bottom == b * greater
    division_is_unique(top % bottom, greater, a - top / bottom * b, 0)
    prove common % greater == 0
  }
}

// This is Euclid's algorithm. Lower terms would either divide the fraction's own, or leave
// remainders that are lower still.
proof fn no_terms_are_lower(reduced: Fraction, top: Numerator, bottom: Denominator) {
  require top * reduced.denominator == reduced.numerator * bottom
  claim bottom >= reduced.denominator
  decreases bottom

  if bottom < reduced.denominator {
    spec times = reduced.denominator / bottom
    spec rest = reduced.denominator % bottom
    spec top_rest = reduced.numerator - times * top

    // The remainders have the same ratio.
    prove top_rest * bottom == top * rest
    if rest == 0 {
      division_is_unique(reduced.numerator, times, top, 0)
    } else {
      no_terms_are_lower(reduced, top_rest, rest)
    }
  }
}
