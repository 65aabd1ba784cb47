// Which divisions are really done, and how often.
import ./helpers { compiled }
import ./short_laws {
  code_for, declarations, insists_on_floating_point, is_shown_symmetric, scalar_steps, steps_for,
}

test "a scalar is really divided by its term's only number" {
  third = each("a / 3", "a / (1 + 2)", "a / (1 / (1 / 3))", "-a / (-3)", "(-(-a) / 3)")
  expect scalar_steps(third) == ["t2 = a / 3", "x = t2"]
  code = code_for(third)
  expect code.contains("t2 = a / (SCALAR)3;") and code.contains("has to be float")
  expect code.contains("// Divisions:       1\n") and not code.contains("stand-in")
}

test "a dividend is a scalar if it has no free index, apart from those of loose deltas" {
  (value, division) = each(
    ("u[k] * u[k] / b * S[i,j]", "t3 = t2 / b"),
    ("u[k] * delta[k,m] * u[m] / b * S[i,j]", "t3 = t2 / b"),
    ("a * delta[i,j] / b", "t2 = a / b"),
    ("a * delta[i,k] / b * S[k,j]", "t2 = a / b"),
    ("7 * delta[i,j] / b", "t2 = 7 / b"),
    ("S[i,j] * (a / b)", "t2 = a / b"),
    ("S[i,j] * a / b", "t1 = 1 / b"),
    ("u[k] * delta[k,i] / b * u[j]", "t1 = 1 / b"),
    ("S[i,k] / b * S[k,j]", "t1 = 1 / b"),
    ("1 / b * S[i,j]", "t1 = 1 / b"),
  )
  expect steps_for("output x[3,3]\nx[i,j] = {value}").filter(step => step.has('/')) == [division]
}

test "tensors share a divisor's reciprocal, and each different quotient costs one division" {
  lines = """
    output x[3,3], y
    x[i,j] = A[i,j] / (b + S[k,k]) + Q[i,j] / a + c / a * S[i,j] + S[i,j] / (b + S[m,m])
    y = c / a / (b + S[m,m])
    """
  expect steps_for(lines).filter(step => step.has('/'))
    == ["t3 = 1 / t1", "t4 = 1 / a", "t5 = c / a", "t8 = t5 / t1"]
  report = compiled(declarations + lines).lines()
  expect report[1].starts_with("Additions:") and report[4].starts_with("Intermediates:")
  expect report[2..4] == ["Divisions:       4", "Function calls:  0"]
  expect report[5].ends_with("(seed 1), with exact stand-ins for divisions and functions")
}

test "a call on a quotient is worked out once, whether or not that's named" {
  lines =
    each("y = a / b\nx = sqrt(y) * sqrt(a / b)", "z = sqrt(a / b)\ny = a / b\nx = z * sqrt(a / b)")
  expect steps_for("output x\n{lines}").count(step => step.contains("sqrt")) == 1
}

test "each divisor is kept as it's written" {
  expect scalar_steps("a / b / c") == ["t3 = a / b", "t4 = t3 / c", "x = t4"]
  expect scalar_steps("1 / (2 * b)") == ["t1 = 2 * b", "t2 = 1 / t1", "x = t2"]
  expect scalar_steps("1 / (a / b)") == ["t4 = a / b", "t5 = 1 / t4", "x = t5"]
}

test "a divisor that comes to zero is left to run time, and C never divides two integers" {
  expect code_for("a / {each("(1 - 1)", "(0 * b)", "(0)")}").contains(" = a / (SCALAR)0;")
  expect scalar_steps("a / (b - b)") == ["t2 = b - b", "t3 = a / t2", "x = t3"]
  expect code_for("3 / (0 * b + 2)").contains(" = (SCALAR)3 / (SCALAR)2;")
  expect scalar_steps("a / (1 / (1 - 1))").count(step => step.has('/')) == 2
  expect insists_on_floating_point("a / b")
}

test "a division that no output needs isn't done or counted" {
  expect not compiled("{declarations}output x\ny = a / b\nx = a + 0 / c").contains("Divisions")
}

test "no symmetry depends on whether a number divides a scalar or a tensor" {
  expect is_shown_symmetric("x[i,j] = a / 3 * A[i,j] + A[j,i] * a / 3")
  expect is_shown_symmetric("y = a / 3\nx[i,j] = y * A[i,j] + 1 / 3 * A[j,i] * a")
  expect is_shown_symmetric("x[i,j] = A[i,j] * sqrt(a / 2) + A[j,i] * sqrt(0.5 * a)")
}

test "a dividend that was worked out first doesn't hide a result that equals it" {
  expect is_shown_symmetric("z = a * b / c\ny = a * b\nx[i,j] = A[i,j] / y + A[j,i] / (a * b)")
}
