import ./check

test "direct evaluation multiplies every term at every value of its indices" {
  source = check.check("input a, A[3,3]\noutput x[3,3]\nx[i,j] = a * (A[i,k] * A[k,j] + A[i,j])")
  expect direct_multiplications(source) == Integer.from_int(9 + 27)
  expect not is_slow_to_compare(source, 3) and is_slow_to_compare(source, 10_000_000)
}

test "repeated squaring is slow to compare, though it takes few multiplications" {
  var lines = "input a0\noutput x\n"
  for n in 0..30 { lines += "a{n + 1} = a{n} * a{n}\n" }
  source = check.check("{lines}x = a30")
  expect is_slow_to_compare(source, 1) and not is_slow_to_compare(source, 0)
}

test "so is a long chain of fractions with many digits" {
  var lines = "input a0\noutput x\n"
  for n in 0..200 { lines += "a{n + 1} = a{n} + 0.5 * a{n}\n" }
  expect not is_slow_to_compare(check.check("{lines}x = a200"), 1)
  expect is_slow_to_compare(check.check("{lines.replace("0.5", "1e-30")}x = a200"), 1)
}
