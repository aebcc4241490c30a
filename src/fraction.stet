// Exact fractions, for measurements that aren't whole numbers.

pub type Numerator = i128 where it >= 0
pub type Denominator = Int where it > 0

// It's always in lowest terms, so `==` compares values.
pub type Fraction { pub readonly numerator: Numerator, pub readonly denominator: Denominator }

Fraction is Equal

pub Fraction is Shown {
  fn text(self) -> Text {
    if @denominator == 1 { "{@numerator}" } else { "{@numerator}/{@denominator}" }
  }
}

pub fn Fraction.new(numerator: Numerator, denominator: Denominator = 1) -> Fraction {
  common = denominator.gcd(Int(numerator % denominator))
  Fraction { numerator: numerator / common, denominator: denominator / common }
}

// Returns -1, 0 or 1, as this fraction is less than, equal to or greater than the other.
pub fn Fraction.compare(self, other: Fraction) -> Int {
  compare_ratios(@numerator, @denominator, other.numerator, other.denominator)
}

pub fn Fraction.to_float(self) -> F64 { F64(@numerator) / F64(@denominator) }

// Compares a / b with c / d in the same way, without the cost of reducing them.
pub fn compare_ratios(a: Numerator, b: Denominator, c: Numerator, d: Denominator) -> Int {
  left = wide_product(a, d)
  right = wide_product(c, b)
  if left < right { -1 } else if left == right { 0 } else { 1 }
}

const base: i128 = 1 << 63

// A product can take 190 bits, so it's returned as a high and a low digit.
fn wide_product(a: Numerator, b: Denominator) -> (i128, i128) {
  low = a % base * b
  (a / base * b + low / base, low % base)
}
