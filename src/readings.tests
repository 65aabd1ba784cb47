// When a scalar sum is added as it's written.
import ./short_laws { is_shown_symmetric, scalar_steps, steps_for }

test "any division or call in the file, but not det, keeps a scalar sum as it's written" {
  lines = "output x\nx = a + b - a + u[k] * u[k]\nspare = "
  expect steps_for(lines + each("a / b", "u[k] / 2 * u[k]", "4 / 2", "abs(a)"))
    == ["t1 = u[k] * u[k]", "x = a + b - a + t1"]
  expect steps_for(lines + each("a", "0.5 * a", "det(A)")) == ["x = b + u[k] * u[k]"]
}

test "a scalar sum is only reused if it rounds the same" {
  (other, calls) = each(("a + b - c", 1), ("b + a - c", 1), ("a - c + b", 2), ("-c + a + b", 2))
  expect scalar_steps("sqrt(a + b - c) * sqrt({other})").count(step => step.contains("sqrt"))
    == calls
}

test "no symmetry depends on the order of a scalar sum, or on terms that cancel" {
  (first, second) = each(
    ("(a - b + c)", "(c + a - b)"),
    ("(a + b + a)", "(2 * a + b)"),
    ("(a + b - b)", "a"),
    ("(a * b + a * b)", "(2 * a * b)"),
    ("(S[k,k] + 1e-30 + a)", "(a + S[m,m] + 1e-30)"),
  )
  form = each(
    "x[i,j] = @ * A[i,j] + # * A[j,i] + S[i,j] / 3",
    "x[i,j] = c / @ * A[i,j] + A[j,i] * c / #",
    "x[i,j] = A[i,j] * sqrt(@) + A[j,i] * sqrt(#)",
    "z = @ * exp(c)\ny = @\nx[i,j] = y * A[i,j] + # * A[j,i]",
    "x[i,j] = (@ * A[p,i] + Q[p,i]) * (# * A[p,j] + Q[p,j]) / c",
  )
  expect is_shown_symmetric(form.replace("@", first).replace("#", second))
}

test "a sum that's kept as it's written doesn't hide a result that equals it" {
  expect is_shown_symmetric(
    "z = c * (a * b + a * b)\ny = 2 * a * b\nx[i,j] = A[i,j] / y + A[j,i] / (2 * a * b)"
  )
}
