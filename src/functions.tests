// Calls and determinants in formulas.
import ./helpers { compiled }
import ./short_laws { code_for, declarations, is_shown_symmetric, scalar_steps, steps_for }

test "a call is worked out once, whatever its summed indices are called" {
  lines = """
    output x[3,3], y
    x[i,j] = A[i,j] * exp(sqrt(u[k] * u[k]) / a) + Q[i,j] * sqrt(u[m] * u[m])
    y = exp(sqrt(u[n] * u[n]) / a)
    """
  expect steps_for(lines).filter(step => step.has('(')) == ["t2 = sqrt(t1)", "t7 = exp(t6)"]
  expect compiled(declarations + lines).contains("Divisions:       1\nFunction calls:  2\n")
}

test "calls that differ in a function or an argument aren't confused" {
  calls = [
    "pow(a, b)",
    "pow(b, a)",
    "min(a, b)",
    "sqrt(a)",
    "sqrt(-a)",
    "sqrt(a / 2)",
    "1 / sqrt(a)",
    "sqrt(1 / a)",
    "log(A[k,m] * A[k,m])",
    "log(A[k,m] * A[m,k])",
  ]
  (first, second) = (each(calls), each(calls))
  expect is_shown_symmetric("x[i,j] = A[i,j] * {first} + A[j,i] * {second}") == (first == second)
}

test "a guard in an argument is worked out before the call that it protects" {
  expect scalar_steps("log(max(a, 1e-30))")
    == ["t1 = 1e-30", "t2 = max(a, t1)", "t3 = log(t2)", "x = t3"]
  expect scalar_steps("pow(max(0, a), -2/3)")
    == ["t1 = max(0, a)", "t2 = -2/3", "t3 = pow(t1, t2)", "x = t3"]
}

test "calls may nest as deeply as parentheses" {
  expect code_for("{"a / max(1, ".repeat(198)}b{")".repeat(198)}")
    .contains("Function calls:  198\n")
}

test "a determinant is worked out once, and counts only as its arithmetic" {
  (matrix, multiplications) = each(("A", 9), ("S", 9), ("R", 2))
  code = code_for("det({matrix}) + det({matrix}) * a")
  expect code.contains("// Multiplications: {multiplications + 1} ")
  expect ["Divisions", "Function calls", "stand-in", "#include", "has to be float"].all(
    word => not code.contains(word)
  )
}

test "a determinant shows the symmetry that a scalar input would" {
  expect is_shown_symmetric("X[i,j] = det(Q) * A[i,j]\nx[i,j] = X[i,j] + A[j,i] * det(Q)")
  expect not is_shown_symmetric("x[i,j] = det(Q) * A[i,j] + det(S) * A[j,i]")
}
