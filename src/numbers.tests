// How a term's numbers are combined.
import ./helpers { compiled }
import ./problem { Problem }
import ./short_laws { declarations, is_shown_symmetric, scalar_steps, steps_for }

test "the numbers in a term are combined exactly" {
  half = each(
    "0.5 * a",
    "5e-1 * a",
    "0.1 * a * 5",
    "2 * (0.25 * a)",
    "(0.7 - 0.2) * a",
    "-(0 - 0.5) * a",
  )
  expect scalar_steps(half) == ["t1 = 0.5", "x = t1 * a"]
  expect scalar_steps("0.1 * a * 30") == ["x = 3 * a"]
    and scalar_steps("-0.5 * 2 * a") == ["x = - a"]
  expect scalar_steps("2.1e5 * a - 210000 * a") == ["x = 0"]
  expect scalar_steps("1e200 * 1e200 * a * 1e-300") == ["t1 = 1e+100", "x = t1 * a"]
  expect scalar_steps("4e9 * 4e9 * a") == ["t1 = 16000000000000000000", "x = t1 * a"]
}

test "several numbers in a term are combined, and none of them divides" {
  expect scalar_steps(each("a / 4 * 2", "(a / 6) * 3")) == ["t1 = 0.5", "x = a * t1"]
  expect scalar_steps("1 / 2 * a") == ["t1 = 0.5", "x = t1 * a"]
  expect scalar_steps("a / 3 * 6") == ["x = 2 * a"] and scalar_steps("2 / 3 * a")[0] == "t1 = 2/3"
  expect scalar_steps("(2 / 3 * a / b) * c")
    == ["t1 = 2/3", "t3 = t1 * a", "t4 = t3 / b", "x = t4 * c"]
  expect scalar_steps(each("2 * a / b * 3", "(2 * a / b) * 3")) == ["t2 = a / b", "x = 6 * t2"]
}

test "a sum of nothing but numbers is still one number" {
  expect steps_for("output x, y\nx = (1 + 2) * a\ny = abs(a)")[0] == "x = 3 * a"
}

test "dividing a tensor by a number is multiplying by a fraction" {
  half = each("/ 2", "/ 4 * 2", "/ (1 + 1)", "/ (1 / 0.5)", "/ (-2) * (-1)")
  lines = "output x[3]\nx[i] = u[i] {half}"
  expect steps_for(lines) == ["t1 = 0.5", "x[i] = u[i] * t1"]
  report = compiled(declarations + lines)
  expect not report.contains("Divisions") and not report.contains("stand-in")
}

test "numbers that combine to a value outside a double's range are refused" {
  expect scalar_steps(each("1e200 * a * 1e200", "b + 1e-200 * (1e-200 * a)")) fails Problem {
    message: "the numbers in one of this formula's terms come to a value outside a double's range",
    ..,
  }
}

test "a fraction shows the symmetry that a scalar input would" {
  expect is_shown_symmetric("x[i,j] = 0.5 * A[i,j] + 0.25 * A[j,i] * 2")
  expect is_shown_symmetric("W[i,j] = 0.5 * A[i,j] - 0.5 * A[j,i]\nx[i,j] = W[i,k] * W[k,j]")

  // These two fractions round to the same double.
  expect not is_shown_symmetric("x[i,j] = 0.1 * A[i,j] + 0.10000000000000000001 * A[j,i]")
}
