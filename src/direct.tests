import ./check

// Evaluates the lines with A = [1 2; 3 4] and u = [5 6], and returns the entries of x.
fn x_after(lines: Str) -> Text {
  model = check.check("input A[2,2], u[2]\noutput done\ndone = 1\n{lines}")
  var inputs: List<Dense> = model.tensors.map(_ => [])
  inputs[0] = [1, 2, 3, 4].map(n => Fraction.from_int(n))
  inputs[1] = [5, 6].map(n => Fraction.from_int(n))
  id = model.tensors.find_where(tensor => tensor.name == "x") else panic("no x")
  evaluate(model, inputs).tensors[id].map(value => value.spelled()).join(" ")
}

test "formulas give what was worked out by hand" {
  expect x_after("x[i] = A[i,j] * u[j]") == "17 39"
  expect x_after("x[j] = A[i,j] * u[i]") == "23 34"
  expect x_after("x[j,i] = A[i,j]") == "1 3 2 4"
  expect x_after("x[i,j] = A[i,k] * A[k,j]") == "7 10 15 22"
  expect x_after("x = -A[k,k] + 2 * u[k] * u[k]") == "117"
  expect x_after("x[i,j] = 3 * (A[j,i] - A[k,k] * delta[i,j])") == "-12 9 6 -3"
  expect x_after("t[i] = u[i] + A[i,j] * u[j]\nx = t[i] * u[i]") == "380"
}

test "dividing by a number is exact, and takes just the next factor" {
  expect x_after("x[i] = u[i] / 3 * 2") == "10/3 4"
  expect x_after("x = A[k,k] / (1 + 1/2) / 0.1") == "100/3"
}

test "any other division has a stand-in, which depends only on the divisor's value" {
  expect x_after("x = 1 / A[k,k]") == x_after("x = 1 / (u[k] * u[k] - 56)")
  expect x_after("x = 1 / A[k,k]") != x_after("x = 1 / ({each("-", "2 *", "0.5 *")} A[k,k])")
  expect x_after("x = 1 / (1 - 1)") == x_after("x = 1 / (A[k,k] - 5)")
}

test "each function has its own stand-in, which depends on each argument in order" {
  calls = [
    "1 / A[k,k]", "sqrt(5)", "exp(5)", "log(5)", "abs(5)", "abs(-5)", "abs(1/5)", "pow(5, 2)",
    "pow(2, 5)", "pow(2, 2)", "min(5, 2)", "max(5, 2)",
  ]
  expect Set.of(calls.map(call => x_after("x = {call}"))).size == calls.size
  expect x_after("x = pow(A[k,k], 4 / 2)") == x_after("x = pow(5, 2)")
}

test "a determinant is exact" {
  expect x_after("x = det(A)") == "-2" and x_after("P[i,j] = A[i,j] / 4\nx = det(P)") == "-0.125"
  expect determinant([2, -3, 1, 2, 0, -1, 1, 4, 5].map(n => Fraction.from_int(n)), 3).to_int() == 49
}

test "integers don't overflow" {
  expect x_after("t = 10000000000\nx = t * t * t * A[k,k]") == "5e+30"
}

test "a test array has its declared symmetry, and no more" {
  model = check.check("input C[3,3,3,3] symmetric(ijkl = jikl = klij)\noutput x\nx = 1")
  var rng = random.new(1)
  values = test_inputs(model, edit rng)[0]
  expect Set.of(values).size == 21

  // The declaration implies ijkl = ijlk.
  sizes = [3, 3, 3, 3]
  expect values[shape.offset_of([0, 1, 1, 2], sizes)]
    == values[shape.offset_of([0, 1, 2, 1], sizes)]
}
