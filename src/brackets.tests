// How a product's divisions limit its order and its reuse.
import ./helpers { compiled, multiplications_in }
import ./short_laws { declarations, is_shown_symmetric, scalar_steps, steps_for, vector_steps }

test "the factors before a division are multiplied and divided before they meet any other" {
  expect scalar_steps("a * b / c * a") == ["t2 = a * b", "t3 = t2 / c", "x = t3 * a"]
  expect scalar_steps("a * (b / c)") == ["t2 = b / c", "x = a * t2"]
  expect scalar_steps("a / c / c") == ["t2 = a / c", "t3 = t2 / c", "x = t3"]
}

test "where a term divides sets its cost, but its numbers and deltas go wherever is cheapest" {
  (value, count) = each(
    ("a * S[i,j] / max(sqrt(3/2 * S[k,l] * S[k,l]), 1e-30)", 20),
    ("a * (S[i,j] / b)", 12),
    ("a / b * S[i,j]", 6),
    ("a * S[i,j] * (1 / b)", 7),
    ("a * S[i,j] / 3", 7),
    ("3/2 * S[i,j] / b", 7),
    ("S[i,j] * a / b * 3", 13),
    ("a * delta[i,j] * c / b", 1),
  )
  expect multiplications_in(compiled("{declarations}output x[3,3] symmetric\nx[i,j] = {value}"))
    == count
}

test "a number isn't multiplied by a guard's reciprocal unless that saves work" {
  lines = "input v[1]\noutput x[1]\nx[i] = v[i] / b * 1e20"
  expect steps_for(lines)
    == ["t1 = 1 / b", "t2 = 100000000000000000000", "t3[i] = v[i] * t2", "x[i] = t3[i] * t1"]
  expect steps_for("{lines}{" * c".repeat(10)}")[2] == "t3[i] = v[i] * t1"
}

test "a division in the middle of a product hides none of its symmetry" {
  tangent = """
    output C[3,3,3,3] symmetric(ijkl = jikl = ijlk = klij)
    C[i,j,k,l] = a * S[i,j] / b * S[k,l] / b
    """
  expect multiplications_in(compiled(declarations + tangent)) == 6 + 6 + 21 + 21

  pushed = """
    output s[3,3] symmetric
    t[i,j] = A[i,m] / det(A) * S[m,n] * A[j,n]
    s[i,j] = t[i,k] * t[k,j]
    """
  expect multiplications_in(compiled(declarations + pushed)) == 9 + 9 + 27 + 18 + 18
}

// Products that are equal, but don't divide alike.
const divided_apart: List<(Text, Text)> = [
  ("a / c * b", "a * b / c"),
  ("a / c / b", "a / b / c"),
  ("1 / c * a", "a / c"),
  ("a * b / c", "a * b * (1 / c)"),
  ("a / 0.1 * b", "a * b / 0.1"),
  ("a / 0.1", "10 * a"),
  ("3 * a / c", "a / c * 3"),
  ("a * (b / c)", "b * (a / c)"),
  ("u[k] / c * A[k,m] * u[m]", "u[l] * A[l,n] * (u[n] / c)"),
  ("(u[k] * u[k] / c) * (u[m] * u[m] / c)", "(u[l] * u[n] / c) * (u[l] * u[n] / c)"),
]

test "a product is neither reused for one that divides elsewhere, nor added up with it" {
  (first, second) = each(divided_apart)
  expect not steps_for("output x\ny = {first}\nx = {second}").any(step => step.starts_with("y ="))
  expect vector_steps("{first} * v[i] - {second} * v[i]") != ["x[i] = 0"]
}

test "products that divide alike are reused and added up" {
  (first, second) = each(
    ("a * b / c * a * b", "b * (b * a / c) * a"),
    ("u[k] / c * u[k]", "1 / c * u[k] * u[k]"),
    ("a * u[k] / c * u[k]", "u[m] * (u[m] * a / c)"),
    ("u[k] / 2 * b / c * u[k]", "u[k] * b / c * 0.5 * u[k]"),
    ("u[k] * A[k,m] / c * u[m]", "A[n,k] * u[n] / c * delta[k,m] * u[m]"),
  )
  expect steps_for("output x\ny = {first}\nx = {second}").has("x = y")
  expect vector_steps("{first} * v[i] - {second} * v[i]") == ["x[i] = 0"]
}

test "a quotient that's written twice is worked out once" {
  expect scalar_steps("(u[k] / c) * (u[k] / c)")
    == ["t1 = 1 / c", "t2[k] = u[k] * t1", "x = t2[k] * t2[k]"]
}

test "no symmetry depends on where a product divides" {
  (first, second) = each(divided_apart)
  form = each(
    "x[i,j] = @ * A[i,j] + # * A[j,i]",
    "x[i,j] = @ * A[i,j] + # * A[i,j] + 2 * @ * A[j,i]",
    "x[i,j] = S[i,j] + (@ - #) * A[i,j]",
    "x[i,j] = A[i,j] / (@) + A[j,i] / (#)",
    "x[i,j] = A[i,j] * exp(1 + sqrt(@)) + A[j,i] * exp(1 + sqrt(#))",
    "y = @\nx[i,j] = A[i,j] * sqrt(y) + A[j,i] * sqrt(#)",
    "x[i,j] = (@ * A[p,i] + Q[p,i]) * (# * A[p,j] + Q[p,j])",
  )
  expect is_shown_symmetric(form.replace("@", first).replace("#", second))
}
