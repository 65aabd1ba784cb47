import ./check
import ./loops { Step }
import ./plan
import ./random_models
import ./shears

test "the loops of a random model give the direct formula's integers" {
  seed = each(0..1000)
  model = check.check(random_models.source(seed))
  compare(model, plan.plan(model), 1, seed)
}

test "an output's declared symmetry is refused, or else it holds" {
  seed = each(1000..2000)
  model = check.check(random_models.source(seed, guesses_symmetry: true))
  program = plan.plan(model) catch problem {
    expect problem.message.ends_with("can't be shown from the declarations")
    return
  }

  compare(model, program, 1, seed)
}

fn model_with(lines: Str) -> Model { check.check("input A[2,2]{lines}") }

test "loops for another formula are caught" {
  program = plan.plan(model_with("\noutput x[2,2]\nx[i,j] = A[j,i]"))
  expect compare(model_with("\noutput x[2,2]\nx[i,j] = A[i,j]"), program, 1, 1) fails :values("x")
}

test "a symmetry that doesn't hold is caught, even if the stored entries are right" {
  formula = "\nx[i,j] = A[i,j]"
  program = plan.plan(model_with(" symmetric\noutput x[2,2] symmetric{formula}"))
  expect compare(model_with("\noutput x[2,2]{formula}"), program, 1, 1) fails :values(_)
}

test "an output that's never written is caught" {
  model = model_with("\noutput x\nx = 0")
  program = Program { ..plan.plan(model), steps: List<Step>() }
  expect compare(model, program, 1, 1) fails :values("x")
}

test "an output that the loops leave out of their parameters is caught" {
  model = model_with("\noutput x, y\nx = 1\ny = 2")
  var program = plan.plan(model)
  _ = program.parameters.pop()
  expect compare(model, program, 1, 1) fails :values("y")
}

test "an output of another shape is caught, even if its entries are right" {
  program = plan.plan(model_with("\noutput x[3,3]\nx[i,j] = 0 * delta[i,j]"))
  model = model_with("\noutput x[2,2]\nx[i,j] = 0 * delta[i,j]")
  expect compare(model, program, 1, 1) fails :values("x")
}

test "any one wrong entry of any output is caught" {
  model = model_with("\noutput x[2,2], y[2,2]\nx[i,j] = A[i,j]\ny[i,j] = A[j,i]")
  formula = model.formulas[each(0, 1)]
  free = formula.value.free
  var program = plan.plan(model)
  program.steps[1].body.push(
    :list(
      free,
      [[each(0, 1), each(0, 1)]],
      [:assign(:entry(formula.target, free), :set, [:number(0)])],
    )
  )
  expect compare(model, program, 1, 1) fails :values(name)
    and name == model.tensors[formula.target].name
}

test "a division or a call that the formulas don't do is caught, even if every output is right" {
  model = model_with(", a, b\noutput x\nx = b / max(a, b)")
  var program = plan.plan(model)
  compare(model, program, 1, 1)

  // The first step now starts with a call on a, and then puts the right value in its place.
  edit step = program.steps[0]
  step.body.insert(0, :call(step.target, each(:reciprocal, :sqrt), [:stored(:entry(1, []))]))
  expect compare(model, program, 1, 1) fails :stray_call
}

test "loops with another function, other arguments or another fraction are caught" {
  program = plan.plan(model_with(", a, b\noutput x\nx = 0.1 * pow(a, b)"))
  other = each("0.1 * max(a, b)", "0.1 * pow(b, a)", "0.10000000000000000001 * pow(a, b)")
  expect compare(model_with(", a, b\noutput x\nx = {other}"), program, 1, 1) fails :values("x")
}

test "loops that don't halve an input's shears, or don't double an output's, are caught" {
  model =
    model_with(", e[3,3] voigt(engineering)\noutput x[3,3] voigt(engineering)\nx[i,j] = e[i,j]")
  var program = plan.plan(model)
  compare(model, program, 1, 1)

  edit step = program.steps[each(1, 3)]
  step = shears.build(step.target, step.reads[step.reads.size - 1], :number(1), program.arrays)
  expect compare(model, program, 1, 1) fails :values("x")
}
