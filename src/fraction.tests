fn ratio(above: Int, below: Int) -> Fraction {
  Fraction.from_int(above).mul(Fraction.from_int(below).reciprocal() else panic("it isn't zero"))
}

test "a decimal is read exactly" {
  expect Fraction.parse("0.1") == ratio(1, 10) and Fraction.parse("12.50") == ratio(25, 2)
  expect Fraction.parse("2.1e5")?.to_int() == 210_000 and Fraction.parse("25E-2") == ratio(1, 4)
  expect Fraction.parse(".5e+1") == ratio(5, 1) and Fraction.parse("5.") == ratio(5, 1)
  expect Fraction.parse("0.0e99999999999999999999") == ratio(0, 1)
  expect Fraction.parse("0.{"0".repeat(6000)}3e6000") == ratio(3, 10)
}

test "a number outside a double's range isn't read" {
  expect Fraction.parse(each("1.8e308", "2e-324", "1e99999999999999999999", "1e-99999999999"))
    is none
  expect Fraction.parse("1.7e308")?.to_float() == 1.7e308
  expect Fraction.parse("5e-324")?.to_float() == 5e-324
}

test "arithmetic follows the school rules, and equal values are equal" (
  a: i8,
  b: i8,
  c: i8,
  d: i8,
) {
  if b == 0 or d == 0 { return }
  (first, second) = (ratio(a, b), ratio(c, d))
  expect first.add(second) == ratio(Int(a) * d + Int(c) * b, Int(b) * d)
  expect first.mul(second) == ratio(Int(a) * c, Int(b) * d)
  expect (first == second) == (Int(a) * d == Int(c) * b)
  expect first.add(first.neg()).is_zero() and (first.reciprocal() is none) == (a == 0)
  expect first.to_float() == F64(a) / F64(b)
}

test "a fraction is spelled exactly" {
  expect [ratio(1, 2), ratio(-2, 3), ratio(6, -2)].map(each => each.spelled())
    == ["0.5", "-2/3", "-3"]
  expect Fraction.parse("1e-30")?.spelled() == "1e-30"
  expect Fraction.parse("0.10000000000000000001")?.spelled()
    == "10000000000000000001/100000000000000000000"
}
