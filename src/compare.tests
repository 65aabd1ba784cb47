import ./check
import ./loops { Step }
import ./plan
import ./random_models

test "the loops of a random model give the direct formula's integers" {
  seed = each(0..1000)
  model = check.check(random_models.source(seed))
  compare(model, plan.plan(model), 1, seed)
}

test "an output's declared symmetry is refused, or else it holds" {
  seed = each(1000..2000)
  model = check.check(random_models.source(seed, guesses_symmetry: true))
  program = plan.plan(model) catch problem {
    expect problem.message.ends_with("can't be shown from the declarations")
    return
  }

  compare(model, program, 1, seed)
}

fn model_with(lines: Str) -> Model { check.check("input A[2,2]{lines}") }

test "loops for another formula are caught" {
  program = plan.plan(model_with("\noutput x[2,2]\nx[i,j] = A[j,i]"))
  expect compare(model_with("\noutput x[2,2]\nx[i,j] = A[i,j]"), program, 1, 1) fails :values("x")
}

test "a symmetry that doesn't hold is caught, even if the stored entries are right" {
  formula = "\nx[i,j] = A[i,j]"
  program = plan.plan(model_with(" symmetric\noutput x[2,2] symmetric{formula}"))
  expect compare(model_with("\noutput x[2,2]{formula}"), program, 1, 1) fails :values(_)
}

test "an output that's never written is caught" {
  model = model_with("\noutput x\nx = 0")
  program = Program { ..plan.plan(model), steps: List<Step>() }
  expect compare(model, program, 1, 1) fails :values("x")
}
