import ./check

test "direct evaluation multiplies every term at every value of its indices" {
  source = check.check("input a, A[3,3]\noutput x[3,3]\nx[i,j] = a * (A[i,k] * A[k,j] + A[i,j])")
  expect direct_multiplications(source) == Integer.from_int(9 + 27)
  expect not is_slow_to_compare(source, 3) and is_slow_to_compare(source, 10_000_000)
}

test "only long values use up the budget" {
  (short, long) = ([Fraction.from_int(7)], [Fraction.from_integer(Integer.from_int(2).pow(64_000))])
  var budget = Budget()
  budget.spend([short[..], short[..]], [1_000_000, 1_000_000, 1_000_000])
  budget.spend([long[..], long[..]], [1500])
  expect budget.spend([long[..], long[..]], [1500]) fails ValuesTooLong {}
}
