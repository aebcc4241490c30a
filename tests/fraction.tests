import big { Integer }

import calipers { Denominator, Fraction, Numerator }

test "a fraction is kept in lowest terms" {
  expect Fraction(6, 4) == Fraction(3, 2) and Fraction(0, 7) == Fraction(0)
  expect "{Fraction(6, 4)}" == "3/2" and "{Fraction(8, 4)}" == "2"
  expect Fraction(6, 4).to_float() == 1.5
}

test "the largest fractions are compared to the last digit" {
  top = i128.max_value()
  bottom = Int.max_value()
  expect Fraction(top - 1, bottom).compare(Fraction(top, bottom)) == -1
  expect Fraction(top, bottom - 1).compare(Fraction(top, bottom)) == 1
  expect Fraction(top, bottom).compare(Fraction(top, bottom)) == 0
}

test "fractions compare as big integers do" (
  a: Numerator,
  b: Denominator,
  c: Numerator,
  d: Denominator,
) {
  expected = Integer.from_i128(a).mul_int(d).compare(Integer.from_i128(c).mul_int(b))
  expect Fraction(a, b).compare(Fraction(c, d)) == expected
  expect (Fraction(a, b) == Fraction(c, d)) == (expected == 0)
}
