expect "{Ratio(1000, 60)}" == "50/3"
expect "{Ratio(6, 2)}" == "3"
expect "{Ratio(0, 7)}" == "0"
expect Ratio(3, 4).to_float() == 0.75
expect Ratio(Int.max_value(), Int.max_value()) == Ratio(1)
expect Ratio(Int.max_value() - 1, Int.max_value()).to_float() == 1.0

test "ratios are equal exactly when their values are" (a: u8, b: u8, c: u8, d: u8) {
  is_same_value = Int(a) * (Int(d) + 1) == Int(c) * (Int(b) + 1)
  expect (Ratio(a, Int(b) + 1) == Ratio(c, Int(d) + 1)) == is_same_value
}

test "a common factor makes no difference" (numerator: u16, denominator: u16, factor: u16) {
  below = Int(denominator) + 1
  common = Int(factor) + 1
  expect Ratio(numerator * common, below * common) == Ratio(numerator, below)
}

test "a float is as close as rounding allows, and never on the wrong side of 1" (
  numerator: Count,
  denominator: Positive,
) {
  float = Ratio(numerator, denominator).to_float()
  expect (float * F64(denominator) - F64(numerator)).abs() <= F64(numerator) * 4.0 * F64.epsilon()
  expect if numerator < denominator { 0.0 <= float <= 1.0 } else { float >= 1.0 }
}
