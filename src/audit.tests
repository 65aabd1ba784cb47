import ./check
import ./fraction { Fraction }
import ./helpers { planned }

// Its arrays are u, x and t, and its steps fill t and then x.
fn sample() -> Program {
  planned(check.check("input u[2]\noutput x[2]\nt = u[k] * u[k]\nx[i] = t * u[i]"))
}

test "a step that's missing, repeated or too early is caught" {
  whole = sample()
  expect passes(whole)
  for kept in ["0", "1", "10", "001", "011"] {
    expect not passes(Program { ..whole, steps: kept.bytes.map(digit => whole.steps[digit - '0']) })
  }
}

fn passes_as_last_step(statement: Statement) -> Bool {
  var program = sample()
  program.steps[1].body = [statement]
  passes(program)
}

test "a call can't read a value before it's filled, or write to another step's array" {
  var program = planned(check.check("input a\noutput x\nx = sqrt(a)"))
  expect passes(program)

  // Its arrays are a, x and the root.
  program.steps[0].body = [
    each(
      Statement.call(2, :sqrt, [:stored(:entry(1, []))]),
      Statement.call(0, :sqrt, [:stored(:entry(0, []))]),
      Statement.constant(0, Fraction.from_int(1)),
    ),
  ]
  expect not passes(program)
}

test "an index that's out of scope or out of range is caught, and so is a stray write" {
  (i, j, wide) =
    (Index { name: "i", size: 2 }, Index { name: "j", size: 2 }, Index { name: "i", size: 3 })
  copy_u: Statement = :assign(:entry(1, [i]), :set, [:stored(:entry(0, [i]))])
  expect passes_as_last_step(:count(i, [copy_u]))
    and passes_as_last_step(:list([i], [[1]], [copy_u]))

  faults: List<Statement> = [
    copy_u,
    :count(wide, [copy_u]),
    :count(i, [:count(wide, [copy_u])]),
    :count(wide, [:assign(:entry(1, [wide]), :set, [:number(0)])]),
    :list([i], [[2]], [copy_u]),
    :count(i, [:if_equal(i, j, [copy_u])]),
    :count(i, [:assign(:entry(0, [i]), :set, [:number(0)])]),
    :count(i, [:assign(:entry(1, [i]), :add, [:number(0)])]),
    :count(i, [:assign(:entry(1, [i]), :set, [:stored(:entry(1, [i]))])]),
  ]
  for fault in faults { expect not passes_as_last_step(fault) }
}
