// Facts about plain numbers and ratios, which any of the other proofs may use.

part of calipers

spec fn are_in_order(numbers: [Size], limit: Int) -> Bool {
  every j in 0..numbers.size {
    numbers[j] < limit and every i in 0..j { numbers[i] < numbers[j] }
  }
}

proof fn signs_match(scale: Int, value: Int, other_scale: Int, other: Int) {
  require scale > 0, other_scale > 0, scale * value == other_scale * other
  claim value.sign() == other.sign()
}

proof fn square_is_not_negative(value: Int) { claim value * value >= 0 }

proof fn root_is_smaller(a: Int, b: Int) {
  require a * a <= b * b, b >= 0
  claim a <= b
}

proof fn sum_exceeds_root(a: Int, b: Int, root: Int) {
  require a >= 0, b >= 0, a * b >= root * root
  claim a + b >= 2 * root
}

proof fn products_keep_order(excess: Int, a: Int, b: Int, c: Int, d: Int) {
  require excess * a * a <= c * c, excess * b * b <= d * d, a >= 0, b >= 0, c * d >= 0
  claim excess * a * b <= c * d

  if excess > 0 {
    product_grows(excess * a * a, excess * b * b, c * c, d * d)
    root_is_smaller(excess * a * b, c * d)
  }
}

proof fn equal_ratios_compare_alike(a: Ratio, same: Ratio, other: Ratio) {
  require a.bottom > 0, same.bottom > 0, other.bottom > 0, a.equals(same)
  claim a.is_at_most(other) == same.is_at_most(other)
    and other.is_at_most(a) == other.is_at_most(same)
}

proof fn ratio_decides(width: Ratio, other: Ratio, limit: Int) {
  require width.bottom > 0, other.bottom > 0, width.is_at_most(other)
  claim if other.top <= limit * other.bottom { width.top <= limit * width.bottom }
}

proof fn ratio_scales(value: Ratio, a: Ratio, b: Ratio, scale: Int, other_scale: Int) {
  require scale > 0, other_scale > 0
  require scale * b.top == other_scale * a.top, scale * b.bottom == other_scale * a.bottom
  claim value.is_at_most(a) == value.is_at_most(b)
}
