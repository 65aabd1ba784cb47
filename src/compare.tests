import ./check
import ./division { Division }
import ./helpers { attempt, planned }
import ./loops { Statement, Step, Value }
import ./random_models
import ./shears

test "the loops of a random model give the direct formula's integers" {
  seed = each(0..1000)
  model = check.check(random_models.source(seed))
  _ = compare(model, planned(model), 1, seed)
}

test "an output's declared symmetry is refused, or else it holds" {
  seed = each(1000..2000)

  // The comparison fails if entries that share a slot differ.
  _ = attempt(random_models.source(seed, guesses_symmetry: true), trials: 1, seed: seed)
}

fn model_with(lines: Str) -> Model { check.check("input A[2,2]{lines}") }

test "loops for another formula are caught" {
  program = planned(model_with("\noutput x[2,2]\nx[i,j] = A[j,i]"))
  expect compare(model_with("\noutput x[2,2]\nx[i,j] = A[i,j]"), program, 1, 1) fails :values("x")
}

test "a symmetry that doesn't hold is caught, even if the stored entries are right" {
  formula = "\nx[i,j] = A[i,j]"
  program = planned(model_with(" symmetric\noutput x[2,2] symmetric{formula}"))
  expect compare(model_with("\noutput x[2,2]{formula}"), program, 1, 1) fails :values(_)
}

test "an output that's never written is caught" {
  model = model_with("\noutput x\nx = 0")
  program = Program { ..planned(model), steps: List<Step>() }
  expect compare(model, program, 1, 1) fails :values("x")
}

test "an output that the loops leave out of their parameters is caught" {
  model = model_with("\noutput x, y\nx = 1\ny = 2")
  var program = planned(model)
  _ = program.parameters.pop()
  expect compare(model, program, 1, 1) fails :values("y")
}

test "an output of another shape is caught, even if its entries are right" {
  program = planned(model_with("\noutput x[3,3]\nx[i,j] = 0 * delta[i,j]"))
  model = model_with("\noutput x[2,2]\nx[i,j] = 0 * delta[i,j]")
  expect compare(model, program, 1, 1) fails :values("x")
}

test "any one wrong entry of any output is caught" {
  model = model_with("\noutput x[2,2], y[2,2]\nx[i,j] = A[i,j]\ny[i,j] = A[j,i]")
  formula = model.formulas[each(0, 1)]
  free = formula.value.free
  var program = planned(model)
  program.steps[1].body.push(
    :list(
      free,
      [[each(0, 1), each(0, 1)]],
      [:assign(:entry(formula.target, free), :set, [:number(0)])],
    )
  )
  expect compare(model, program, 1, 1) fails :values(name)
    and name == model.tensors[formula.target].name
}

test "a division or a call that the formulas don't do is caught, even if every output is right" {
  model = model_with(", a, b\noutput x\nx = b / max(a, b)")
  var program = planned(model)
  _ = compare(model, program, 1, 1)

  // The first step now starts with a call on a, and then puts the right value in its place.
  edit step = program.steps[0]
  a: Value = :stored(:entry(1, []))
  stray = each(
    Statement.divide(step.target, Division { divisor: :value(a) }),
    Statement.call(step.target, :sqrt, [a]),
  )
  step.body.insert(0, stray)
  expect compare(model, program, 1, 1) fails :stray_call
}

test "loops with another function, other arguments or another fraction are caught" {
  program = planned(model_with(", a, b\noutput x\nx = 0.1 * pow(a, b)"))
  other = each("0.1 * max(a, b)", "0.1 * pow(b, a)", "0.10000000000000000001 * pow(a, b)")
  expect compare(model_with(", a, b\noutput x\nx = {other}"), program, 1, 1) fails :values("x")
}

test "loops that don't halve an input's shears, or don't double an output's, are caught" {
  model =
    model_with(", e[3,3] voigt(engineering)\noutput x[3,3] voigt(engineering)\nx[i,j] = e[i,j]")
  var program = planned(model)
  _ = compare(model, program, 1, 1)

  edit step = program.steps[each(1, 3)]
  step = shears.build(step.target, step.reads[step.reads.size - 1], :number(1), program.arrays)
  expect compare(model, program, 1, 1) fails :values("x")
}

// Squaring b this often makes it too long to keep exact.
fn long_model(lines: Str) -> Model {
  squares = List.filled_by(30, at => "b{at + 1} = b{at} * b{at} + 1\n").join("")
  model_with(", b0\n{squares}{lines}")
}

fn compared(model: Model, other: Model) -> Arithmetic { compare(model, planned(other), 2, 1) }

test "remainders are only compared where exact values grow too long" {
  short = model_with("\noutput x\nx = A[i,j] * A[i,j] / 3")
  long = long_model("output x\nx = b30 / 3")
  expect compared(short, short) == :exact and compared(long, long) is :remainders(_)
}

test "remainders show a wrong entry, a wrong argument or the smallest change in a number" {
  right = "output x[2,2]\nx[i,j] = 0.1 * b30 * A[i,j] / pow(b29, 2)"
  (old_text, new_text) = each(
    ("A[i,j]", "A[j,i]"),
    ("b29", "b28"),
    ("0.1", "0.10000000000000000001"),
    ("2)", "2) + 1e-300 * delta[i,j]"),
  )
  wrong = long_model(right.replace(old_text, new_text))
  expect compared(long_model(right), wrong) fails :values("x")
}

test "a formula may divide by the very prime that would be used" {
  :remainders(prime) = Arithmetic.exact.next() else panic("the next has remainders")
  value = each("b30 / @", "(b30 / @ + b29 / @) * @", "b30 / @ * @", "b30 / (b0 - b0 + @)")
  model = long_model("output x\nx = {value.replace("@", "{prime}.0")}")
  expect compared(model, model) is :remainders(_)
}

test "a random law's loops also agree in remainders" {
  seed = each(0..300)
  model = check.check(random_models.source(seed, has_calls: true))
  var rng = random.new(seed)
  inputs = direct.test_inputs(model, edit rng)
  remainders = Arithmetic.exact.next()
  expect compare_with(model, planned(model), inputs, remainders) == remainders
}
