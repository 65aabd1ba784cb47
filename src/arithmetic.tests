const first = Arithmetic.exact.next()

// These are the two largest primes below 2^62.
expect first == :remainders((1 << 62) - 57) and first.next() == :remainders((1 << 62) - 87)

fn ratio(above: Int, below: Int) -> Fraction {
  Fraction.from_int(above).mul(Fraction.from_int(below).reciprocal() else Fraction.from_int(1))
}

test "a sum or a product has the remainder that its parts' remainders give" (
  a: Int,
  b: i32,
  c: Int,
  d: i32,
) {
  (left, right) = (ratio(a, b), ratio(c, d))
  (short_left, short_right) = (first.reduced(left), first.reduced(right))
  expect short_left.to_int() is some(whole) and whole >= 0
  expect first.equates(left.add(right), short_left.add(short_right))
  expect first.equates(left.mul(right), short_left.mul(short_right))
  expect not first.equates(left, left.add(ratio(1, d)))
}
