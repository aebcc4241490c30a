// Exact fractions, for measurements that aren't whole numbers.

pub type Numerator = i128 where it >= 0
pub type Denominator = Int where it > 0

// It's always in lowest terms, so `==` compares values.
pub type Fraction { pub readonly numerator: Numerator, pub readonly denominator: Denominator }

Fraction is Equal

pub Fraction is Shown {
  fn text(self) -> Text {
    if @denominator == 1 { "{@numerator}" } else { "{@numerator}/{@denominator}" }
  }
}

pub fn Fraction.new(numerator: Numerator, denominator: Denominator = 1) -> Fraction {
  claim result.numerator * denominator == numerator * result.denominator

  common = denominator.gcd(Int(numerator % denominator))
  prove denominator == denominator / common * common
  prove numerator
    == (numerator / denominator * (denominator / common) + numerator % denominator / common)
      * common
  Fraction { numerator: numerator / common, denominator: denominator / common }
}

// Returns -1, 0 or 1, as this fraction is less than, equal to or greater than the other.
pub fn Fraction.compare(self, other: Fraction) -> Int {
  claim result == order(@numerator * other.denominator, other.numerator * @denominator)

  compare_ratios(@numerator, @denominator, other.numerator, other.denominator)
}

pub fn Fraction.to_float(self) -> F64 { F64(@numerator) / F64(@denominator) }

// Compares a / b with c / d in the same way, without the cost of reducing them.
pub fn compare_ratios(a: Numerator, b: Denominator, c: Numerator, d: Denominator) -> Int {
  claim result == order(a * d, c * b)

  left = wide_product(a, d)
  right = wide_product(c, b)
  if left < right { -1 } else if left == right { 0 } else { 1 }
}

spec fn order(a: Int, b: Int) -> Int {
  if a < b { -1 } else if a > b { 1 } else { 0 }
}

const base: i128 = 1 << 63

// A product can take 190 bits, so it's returned as a high and a low digit.
fn wide_product(a: Numerator, b: Denominator) -> (i128, i128) {
  claim result.0 * base + result.1 == a * b and 0 <= result.1 < base

  low = a % base * b
  (a / base * b + low / base, low % base)
}
