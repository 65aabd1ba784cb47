// Whole material laws, with fractions, division and functions. Each one here is also compared with
// direct evaluation.
import ./helpers { attempt, compiled, multiplications_in }
import ./problem { Problem }
import ./random_models

const declarations = "input a, b, c, u[3], A[3,3], Q[3,3], R[2,2], S[3,3] symmetric\n"

fn steps_for(lines: Str) -> List<Text> {
  table = compiled(declarations + lines).cut_text("add  step\n").1 else panic("a report has steps")
  table.lines().map(line => Text(line[28..]))
}

fn scalar_steps(value: Str) -> List<Text> { steps_for("output x\nx = {value}") }

fn vector_steps(value: Str) -> List<Text> { steps_for("input v[3]\noutput x[3]\nx[i] = {value}") }

fn is_shown_symmetric(lines: Str) -> Bool {
  attempt("{declarations}output x[3,3] symmetric\n{lines}") is :printed(_)
}

test "the numbers in a term are combined exactly" {
  half = each(
    "0.5 * a",
    "5e-1 * a",
    "0.1 * a * 5",
    "2 * (0.25 * a)",
    "(0.7 - 0.2) * a",
    "-(0 - 0.5) * a",
  )
  expect scalar_steps(half) == ["t1 = 0.5", "x = t1 * a"]
  expect scalar_steps("0.1 * a * 30") == ["x = 3 * a"]
    and scalar_steps("-0.5 * 2 * a") == ["x = - a"]
  expect scalar_steps("2.1e5 * a - 210000 * a") == ["x = 0"]
  expect scalar_steps("1e200 * 1e200 * a * 1e-300") == ["t1 = 1e+100", "x = t1 * a"]
  expect scalar_steps("4e9 * 4e9 * a") == ["t1 = 16000000000000000000", "x = t1 * a"]
}

test "numbers that combine to a value outside a double's range are refused" {
  expect scalar_steps(each("1e200 * a * 1e200", "b + 1e-200 * (1e-200 * a)")) fails Problem {
    message: "the numbers in one of this formula's terms come to a value outside a double's range",
    ..,
  }
}

test "a fraction shows the symmetry that a scalar input would" {
  expect is_shown_symmetric("x[i,j] = 0.5 * A[i,j] + 0.25 * A[j,i] * 2")
  expect is_shown_symmetric("W[i,j] = 0.5 * A[i,j] - 0.5 * A[j,i]\nx[i,j] = W[i,k] * W[k,j]")

  // These two fractions round to the same double.
  expect not is_shown_symmetric("x[i,j] = 0.1 * A[i,j] + 0.10000000000000000001 * A[j,i]")
}

fn code_for(value: Str) -> Text { compiled("{declarations}output x\nx = {value}", :code) }

fn insists_on_floating_point(value: Str) -> Bool { code_for(value).contains("has to be float") }

test "a fraction is printed as a floating constant, and rules out an integer SCALAR" {
  expect code_for("0.1 * a").contains("  t1 = 0.1;\n")
  expect code_for("1e20 * a").contains("  t1 = 100000000000000000000.0;\n")
  expect insists_on_floating_point("0.5 * a") and not insists_on_floating_point("2.0 * a")
}

test "a number outside a float's normal range rules out a float SCALAR" {
  reason = "? 1 : -1]);  // SCALAR has to be double: 1e-40 is outside a float's normal range.\n"
  expect code_for(each("max(a, 1e-40)", "a / 1e-40", "1e-20 * a / 1e20")).contains(reason)
  expect not code_for("1e-40 * a * 1e20 + b / 1e38").contains("has to be double")
}

test "dividing a tensor by a number is multiplying by a fraction" {
  half = each("/ 2", "/ 4 * 2", "/ (1 + 1)", "/ (1 / 0.5)", "/ (-2) * (-1)")
  lines = "output x[3]\nx[i] = u[i] {half}"
  expect steps_for(lines) == ["t1 = 0.5", "x[i] = u[i] * t1"]
  report = compiled(declarations + lines)
  expect not report.contains("Divisions") and not report.contains("stand-in")
}

test "several numbers in a term are combined, and none of them divides" {
  expect scalar_steps(each("a / 4 * 2", "(a / 6) * 3")) == ["t1 = 0.5", "x = a * t1"]
  expect scalar_steps("1 / 2 * a") == ["t1 = 0.5", "x = t1 * a"]
  expect scalar_steps("a / 3 * 6") == ["x = 2 * a"] and scalar_steps("2 / 3 * a")[0] == "t1 = 2/3"
  expect scalar_steps("(2 / 3 * a / b) * c")
    == ["t1 = 2/3", "t3 = t1 * a", "t4 = t3 / b", "x = t4 * c"]
  expect scalar_steps(each("2 * a / b * 3", "(2 * a / b) * 3")) == ["t2 = a / b", "x = 6 * t2"]
}

test "a scalar is really divided by its term's only number" {
  third = each("a / 3", "a / (1 + 2)", "a / (1 / (1 / 3))", "-a / (-3)", "(-(-a) / 3)")
  expect scalar_steps(third) == ["t2 = a / 3", "x = t2"]
  code = code_for(third)
  expect code.contains("t2 = a / (SCALAR)3;") and code.contains("has to be float")
  expect code.contains("// Divisions:       1\n") and not code.contains("stand-in")
}

test "a number that divides is printed as it's written, whatever its reciprocal is" {
  expect code_for("a / 0.1").contains("t1 = a / (SCALAR)0.1;")
  expect code_for("a / 1e20").contains("t2 = a / (SCALAR)100000000000000000000.0;")
  expect scalar_steps("a / (2 / 3)") == ["t2 = a / (2/3)", "x = t2"]
}

test "a dividend is a scalar if it has no free index, apart from those of loose deltas" {
  (value, division) = each(
    ("u[k] * u[k] / b * S[i,j]", "t3 = t2 / b"),
    ("u[k] * delta[k,m] * u[m] / b * S[i,j]", "t3 = t2 / b"),
    ("a * delta[i,j] / b", "t2 = a / b"),
    ("a * delta[i,k] / b * S[k,j]", "t2 = a / b"),
    ("7 * delta[i,j] / b", "t2 = 7 / b"),
    ("S[i,j] * (a / b)", "t2 = a / b"),
    ("S[i,j] * a / b", "t1 = 1 / b"),
    ("u[k] * delta[k,i] / b * u[j]", "t1 = 1 / b"),
    ("S[i,k] / b * S[k,j]", "t1 = 1 / b"),
    ("1 / b * S[i,j]", "t1 = 1 / b"),
  )
  expect steps_for("output x[3,3]\nx[i,j] = {value}").filter(step => step.has('/')) == [division]
}

test "tensors share a divisor's reciprocal, and each different quotient costs one division" {
  lines = """
    output x[3,3], y
    x[i,j] = A[i,j] / (b + S[k,k]) + Q[i,j] / a + c / a * S[i,j] + S[i,j] / (b + S[m,m])
    y = c / a / (b + S[m,m])
    """
  expect steps_for(lines).filter(step => step.has('/'))
    == ["t3 = 1 / t1", "t4 = 1 / a", "t5 = c / a", "t8 = t5 / t1"]
  report = compiled(declarations + lines).lines()
  expect report[1].starts_with("Additions:") and report[4].starts_with("Intermediates:")
  expect report[2..4] == ["Divisions:       4", "Function calls:  0"]
  expect report[5].ends_with("(seed 1), with exact stand-ins for divisions and functions")
}

test "a call on a quotient is worked out once, whether or not that's named" {
  lines =
    each("y = a / b\nx = sqrt(y) * sqrt(a / b)", "z = sqrt(a / b)\ny = a / b\nx = z * sqrt(a / b)")
  expect steps_for("output x\n{lines}").count(step => step.contains("sqrt")) == 1
}

test "each divisor is kept as it's written" {
  expect scalar_steps("a / b / c") == ["t3 = a / b", "t4 = t3 / c", "x = t4"]
  expect scalar_steps("1 / (2 * b)") == ["t1 = 2 * b", "t2 = 1 / t1", "x = t2"]
  expect scalar_steps("1 / (a / b)") == ["t4 = a / b", "t5 = 1 / t4", "x = t5"]
}

test "a divisor that comes to zero is left to run time, and C never divides two integers" {
  expect code_for("a / {each("(1 - 1)", "(0 * b)", "(0)")}").contains(" = a / (SCALAR)0;")
  expect scalar_steps("a / (b - b)") == ["t2 = b - b", "t3 = a / t2", "x = t3"]
  expect code_for("3 / (0 * b + 2)").contains(" = (SCALAR)3 / (SCALAR)2;")
  expect scalar_steps("a / (1 / (1 - 1))").count(step => step.has('/')) == 2
  expect insists_on_floating_point("a / b")
}

test "a division that no output needs isn't done or counted" {
  expect not compiled("{declarations}output x\ny = a / b\nx = a + 0 / c").contains("Divisions")
}

test "a call is worked out once, whatever its summed indices are called" {
  lines = """
    output x[3,3], y
    x[i,j] = A[i,j] * exp(sqrt(u[k] * u[k]) / a) + Q[i,j] * sqrt(u[m] * u[m])
    y = exp(sqrt(u[n] * u[n]) / a)
    """
  expect steps_for(lines).filter(step => step.has('(')) == ["t2 = sqrt(t1)", "t7 = exp(t6)"]
  expect compiled(declarations + lines).contains("Divisions:       1\nFunction calls:  2\n")
}

test "calls that differ in a function or an argument aren't confused" {
  calls = [
    "pow(a, b)",
    "pow(b, a)",
    "min(a, b)",
    "sqrt(a)",
    "sqrt(-a)",
    "sqrt(a / 2)",
    "1 / sqrt(a)",
    "sqrt(1 / a)",
    "log(A[k,m] * A[k,m])",
    "log(A[k,m] * A[m,k])",
  ]
  (first, second) = (each(calls), each(calls))
  expect is_shown_symmetric("x[i,j] = A[i,j] * {first} + A[j,i] * {second}") == (first == second)
}

test "a guard comes before what it protects" {
  expect scalar_steps("log(max(a, 1e-30))")
    == ["t1 = 1e-30", "t2 = max(a, t1)", "t3 = log(t2)", "x = t3"]
  expect scalar_steps("pow(max(0, a), -2/3)")
    == ["t1 = max(0, a)", "t2 = -2/3", "t3 = pow(t1, t2)", "x = t3"]
}

test "code with a call includes math.h, and no name hides a function that it calls" {
  code = compiled(
    "input exp, log, u[2]\noutput fabs\nfabs = abs(exp(exp) * u[exp] * u[exp]) * log",
    :code,
  )
  expect code.contains("#include <math.h>\n") and code.contains("has to be float")
  expect code.contains("t1 = exp(exp_);") and code.contains("u[exp__] * u[exp__]")
  expect code.contains("t4 = fabs(t2);") and code.contains("*fabs_ = t4 * log;")
  expect code.contains("// Divisions:       0\n// Function calls:  2\n")
  expect not code_for("a / b").contains("#include")
}

test "calls may nest as deeply as parentheses" {
  expect code_for("{"a / max(1, ".repeat(198)}b{")".repeat(198)}")
    .contains("Function calls:  198\n")
}

test "a determinant is worked out once, and counts only as its arithmetic" {
  (matrix, multiplications) = each(("A", 9), ("S", 9), ("R", 2))
  code = code_for("det({matrix}) + det({matrix}) * a")
  expect code.contains("// Multiplications: {multiplications + 1} ")
  expect ["Divisions", "Function calls", "stand-in", "#include", "has to be float"].all(
    word => not code.contains(word)
  )
}

test "a determinant shows the symmetry that a scalar input would" {
  expect is_shown_symmetric("X[i,j] = det(Q) * A[i,j]\nx[i,j] = X[i,j] + A[j,i] * det(Q)")
  expect not is_shown_symmetric("x[i,j] = det(Q) * A[i,j] + det(S) * A[j,i]")
}

test "a random law passes the comparison, unless a symmetry that it was guessed to have is refused" {
  set_time_limit(120s)
  seed = each(0..500)
  guesses_symmetry = seed % 3 == 0
  count = attempt(random_models.source(seed, guesses_symmetry, has_calls: true)).multiplications()
  expect guesses_symmetry or count is not none
}

// Multiplies each formula by one scalar, and each term that's taken off by the other.
fn scaled(model: Str, first: Str, second: Str) -> Text {
  lines = model.lines().map(line => {
    if line.starts_with("input") or line.starts_with("output") { return Text(line) }
    (left, some(right)) = line.cut_text(" = ") else panic("it's a formula")
    "{left} = ({right.replace(" - ", " - {second} * ")}) * {first}"
  })

  "input p, q\n{lines.join("\n")}"
}

test "fractions, reciprocals and calls do as well as scalar inputs in their places" {
  set_time_limit(120s)
  seed = each(0..300)
  model = random_models.source(seed, guesses_symmetry: true)
  (first, second) = [("1 / 7", "(1 / q)"), ("sqrt(p)", "0.1"), ("(1 / p)", "max(p, q)")][seed % 3]

  // A call anywhere in a file keeps the like terms of its scalar sums apart, so both files have
  // one.
  usual = attempt("{scaled(model, "p", "q")}\nspare = abs(p)").multiplications() else return
  expect multiplications_in(compiled(scaled(model, first, second))) <= usual

  // Dividing the factors before it can cost more, but loses no symmetry.
  expect compiled(scaled(model, "1 / p", second)) succeeds
}

test "the factors before a division are multiplied and divided before they meet any other" {
  expect scalar_steps("a * b / c * a") == ["t2 = a * b", "t3 = t2 / c", "x = t3 * a"]
  expect scalar_steps("a * (b / c)") == ["t2 = b / c", "x = a * t2"]
  expect scalar_steps("a / c / c") == ["t2 = a / c", "t3 = t2 / c", "x = t3"]
}

test "where a term divides sets its cost, but its numbers and deltas go wherever is cheapest" {
  (value, count) = each(
    ("a * S[i,j] / max(sqrt(3/2 * S[k,l] * S[k,l]), 1e-30)", 20),
    ("a * (S[i,j] / b)", 12),
    ("a / b * S[i,j]", 6),
    ("a * S[i,j] * (1 / b)", 7),
    ("a * S[i,j] / 3", 7),
    ("3/2 * S[i,j] / b", 7),
    ("S[i,j] * a / b * 3", 13),
    ("a * delta[i,j] * c / b", 1),
  )
  expect multiplications_in(compiled("{declarations}output x[3,3] symmetric\nx[i,j] = {value}"))
    == count
}

test "a number isn't multiplied by a guard's reciprocal unless that saves work" {
  lines = "input v[1]\noutput x[1]\nx[i] = v[i] / b * 1e20"
  expect steps_for(lines)
    == ["t1 = 1 / b", "t2 = 100000000000000000000", "t3[i] = v[i] * t2", "x[i] = t3[i] * t1"]
  expect steps_for("{lines}{" * c".repeat(10)}")[2] == "t3[i] = v[i] * t1"
}

test "a division in the middle of a product hides none of its symmetry" {
  tangent = """
    output C[3,3,3,3] symmetric(ijkl = jikl = ijlk = klij)
    C[i,j,k,l] = a * S[i,j] / b * S[k,l] / b
    """
  expect multiplications_in(compiled(declarations + tangent)) == 6 + 6 + 21 + 21

  pushed = """
    output s[3,3] symmetric
    t[i,j] = A[i,m] / det(A) * S[m,n] * A[j,n]
    s[i,j] = t[i,k] * t[k,j]
    """
  expect multiplications_in(compiled(declarations + pushed)) == 9 + 9 + 27 + 18 + 18
}

// Products that are equal, but don't divide alike.
const divided_apart: List<(Text, Text)> = [
  ("a / c * b", "a * b / c"),
  ("a / c / b", "a / b / c"),
  ("1 / c * a", "a / c"),
  ("a * b / c", "a * b * (1 / c)"),
  ("a / 0.1 * b", "a * b / 0.1"),
  ("a / 0.1", "10 * a"),
  ("3 * a / c", "a / c * 3"),
  ("a * (b / c)", "b * (a / c)"),
  ("u[k] / c * A[k,m] * u[m]", "u[l] * A[l,n] * (u[n] / c)"),
  ("(u[k] * u[k] / c) * (u[m] * u[m] / c)", "(u[l] * u[n] / c) * (u[l] * u[n] / c)"),
]

test "a product is neither reused for one that divides elsewhere, nor added up with it" {
  (first, second) = each(divided_apart)
  expect not steps_for("output x\ny = {first}\nx = {second}").any(step => step.starts_with("y ="))
  expect vector_steps("{first} * v[i] - {second} * v[i]") != ["x[i] = 0"]
}

test "products that divide alike are reused and added up" {
  (first, second) = each(
    ("a * b / c * a * b", "b * (b * a / c) * a"),
    ("u[k] / c * u[k]", "1 / c * u[k] * u[k]"),
    ("a * u[k] / c * u[k]", "u[m] * (u[m] * a / c)"),
    ("u[k] / 2 * b / c * u[k]", "u[k] * b / c * 0.5 * u[k]"),
    ("u[k] * A[k,m] / c * u[m]", "A[n,k] * u[n] / c * delta[k,m] * u[m]"),
  )
  expect steps_for("output x\ny = {first}\nx = {second}").has("x = y")
  expect vector_steps("{first} * v[i] - {second} * v[i]") == ["x[i] = 0"]
}

test "a quotient that's written twice is worked out once" {
  expect scalar_steps("(u[k] / c) * (u[k] / c)")
    == ["t1 = 1 / c", "t2[k] = u[k] * t1", "x = t2[k] * t2[k]"]
}

test "no symmetry depends on where a product divides" {
  (first, second) = each(divided_apart)
  form = each(
    "x[i,j] = @ * A[i,j] + # * A[j,i]",
    "x[i,j] = @ * A[i,j] + # * A[i,j] + 2 * @ * A[j,i]",
    "x[i,j] = S[i,j] + (@ - #) * A[i,j]",
    "x[i,j] = A[i,j] / (@) + A[j,i] / (#)",
    "x[i,j] = A[i,j] * exp(1 + sqrt(@)) + A[j,i] * exp(1 + sqrt(#))",
    "y = @\nx[i,j] = A[i,j] * sqrt(y) + A[j,i] * sqrt(#)",
    "x[i,j] = (@ * A[p,i] + Q[p,i]) * (# * A[p,j] + Q[p,j])",
  )
  expect is_shown_symmetric(form.replace("@", first).replace("#", second))
}

test "nor on whether a number divides a scalar or a tensor" {
  expect is_shown_symmetric("x[i,j] = a / 3 * A[i,j] + A[j,i] * a / 3")
  expect is_shown_symmetric("y = a / 3\nx[i,j] = y * A[i,j] + 1 / 3 * A[j,i] * a")
  expect is_shown_symmetric("x[i,j] = A[i,j] * sqrt(a / 2) + A[j,i] * sqrt(0.5 * a)")
}

test "a dividend that was worked out first doesn't hide a result that equals it" {
  expect is_shown_symmetric("z = a * b / c\ny = a * b\nx[i,j] = A[i,j] / y + A[j,i] / (a * b)")
}

test "any division or call in the file, but not det, keeps a scalar sum as it's written" {
  lines = "output x\nx = a + b - a + u[k] * u[k]\nspare = "
  expect steps_for(lines + each("a / b", "u[k] / 2 * u[k]", "4 / 2", "abs(a)"))
    == ["t1 = u[k] * u[k]", "x = a + b - a + t1"]
  expect steps_for(lines + each("a", "0.5 * a", "det(A)")) == ["x = b + u[k] * u[k]"]
}

test "a scalar sum is only reused if it rounds the same" {
  (other, calls) = each(("a + b - c", 1), ("b + a - c", 1), ("a - c + b", 2), ("-c + a + b", 2))
  expect scalar_steps("sqrt(a + b - c) * sqrt({other})").count(step => step.contains("sqrt"))
    == calls
}

test "a sum of nothing but numbers is still one number" {
  expect steps_for("output x, y\nx = (1 + 2) * a\ny = abs(a)")[0] == "x = 3 * a"
}

test "no symmetry depends on the order of a scalar sum, or on terms that cancel" {
  (first, second) = each(
    ("(a - b + c)", "(c + a - b)"),
    ("(a + b + a)", "(2 * a + b)"),
    ("(a + b - b)", "a"),
    ("(a * b + a * b)", "(2 * a * b)"),
    ("(S[k,k] + 1e-30 + a)", "(a + S[m,m] + 1e-30)"),
  )
  form = each(
    "x[i,j] = @ * A[i,j] + # * A[j,i] + S[i,j] / 3",
    "x[i,j] = c / @ * A[i,j] + A[j,i] * c / #",
    "x[i,j] = A[i,j] * sqrt(@) + A[j,i] * sqrt(#)",
    "z = @ * exp(c)\ny = @\nx[i,j] = y * A[i,j] + # * A[j,i]",
    "x[i,j] = (@ * A[p,i] + Q[p,i]) * (# * A[p,j] + Q[p,j]) / c",
  )
  expect is_shown_symmetric(form.replace("@", first).replace("#", second))
}

test "a sum that's kept as it's written doesn't hide a result that equals it" {
  expect is_shown_symmetric(
    "z = c * (a * b + a * b)\ny = 2 * a * b\nx[i,j] = A[i,j] / y + A[j,i] / (2 * a * b)"
  )
}
