// Works out the factors that are single values: fractions, calls, divisions and determinants.
part of plan

// Returns an operand that holds the scalar. It has no definition in the history, so symmetry is
// sought just as if it were an input.
fn Planner.work_out(edit self, scalar: Scalar, written: ProofOnly<Factor>) -> Operand {
  // Every division and call is added here, so the loops do none that the formulas don't.
  proved require @calls_as_written(scalar, written)
  claim result.indices.is_empty() and every values: Values {
    if @draft.allows(values) {
      meaning.looked_up(result.source, [], values) == scalar.value(values)
    }
  }

  if @memory.recall_scalar(scalar) is some(known) { return Operand { source: :array(known) } }
  array = @draft.add_scalar(scalar)
  @memory.remember_scalar(array, scalar)
  Operand { source: :array(array) }
}

// A result that names a quotient is a copy of it. Whichever of the two is met first stands for
// both, so that a call on them is only worked out once.
// allow(slow-guard): the proof relies on this check, which only reads a few short lists.
fn Planner.first_to_hold(edit self, quotient: Int) -> Source {
  require @draft.arrays.get(quotient) is some(array) and array.layout.sizes.is_empty()
  claim @draft.equates(:lookup(result, []), :lookup(:array(quotient), []))

  sum = Expression { free: [], products: [alone(Operand { source: :array(quotient) }, [])] }
  proof a_scalar_holds_itself(quotient, @draft.arrays[quotient].layout, sum)
  if @recall(sum, :as_written) is some(known) and known.indices.is_empty() { return known.source }
  @memory.remember(quotient, sum, :as_written)
  :array(quotient)
}

// Returns a number or an array that has the value of a divisor or an argument. Equal sums get the
// same one, so equal calls are the same scalar.
fn Planner.argument(edit self, written: model.Sum, reading: Reading) -> Source {
  claim if succeeds { @gives(result, written) }

  sum = @expression_for(written, reading)
  operand = match sum.products {
    [] => Operand { source: :number(0) }
    [Product { coefficient, operands: [] }] => Operand { source: :number(coefficient) }
    [Product { coefficient: 1, operands: [only] }] if only.indices.is_empty() => only
    else => @evaluate_sum(sum, written, reading)
  }

  if not operand.indices.is_empty() { panic("an argument has no free index") }
  prove @draft.equates(operand.meaning(), sum.meaning())
  prove @gives(operand.source, written)
  if operand.origin == :quotient and operand.source is :array(quotient) {
    return @first_to_hold(quotient)
  }

  operand.source
}

fn Planner.call(edit self, function: Function, written: [model.Sum], reading: Reading) -> Operand {
  claim if succeeds {
    result.indices.is_empty()
      and @translates(factor_meaning(:call(function, written)), result.meaning())
  }

  var arguments = List<Source>()
  for at, sum in written {
    invariant arguments.size == at
      and every done, source in arguments { @gives(source, written[done]) }

    arguments.push(@argument(sum, reading))
  }

  prove every run: Run {
    if @draft.allows(run.arrays) and are_at_home(run, @homes) {
      meaning.argument_values(exactness.arguments_meaning(written), run.tensors)
        == arguments.map(source => meaning.looked_up(source, [], run.arrays))
    }
  } by {
    arguments_agree(written, arguments, run)
  }

  @work_out(:call(function, arguments), proof_only(:call(function, written)))
}

fn Planner.fraction(edit self, number: Fraction, held: [Index]) -> Product {
  claim @translates(:constant(number), result.meaning(held))

  operand = @work_out(:constant(number), proof_only(:fraction(number)))
  alone(Operand { ..operand, origin: :fraction }, held)
}

fn Planner.divisor(edit self, written: Divisor<model.Sum>, reading: Reading) -> Divisor<Source> {
  claim if succeeds {
    @divides_by(result, written) and @gives_reciprocal(result, written)
  }

  match written {
    :number(number) => :number(number)
    :value(sum) => :value(@argument(sum, reading))
  }
}

// `before` has the operands that the reciprocal divides.
fn Planner.reciprocal(
  edit self,
  written: Divisor<model.Sum>,
  before: [Operand],
  held: [Index],
  reading: Reading,
) -> Product {
  claim if succeeds {
    @translates(reciprocal_meaning(written), result.meaning(held))
  }

  if written is :number(divisor) {
    number = division.reciprocal_of(divisor)
    if number.to_whole() is some(whole) { return whole_number(whole, held) }
    return @fraction(number, held)
  }

  operand = @work_out(
    :division(Division { divisor: @divisor(written, reading) }),
    proof_only(:division(Division { divisor: written })),
  )
  alone(Operand { ..operand, origin: :reciprocal(before.count(brackets.keeps_its_place)) }, held)
}

// As written, a scalar is really divided. By value it's multiplied by a reciprocal, as a tensor is,
// so that the two can match. Returns none if the dividend is zero.
fn Planner.quotient(
  edit self,
  dividend: model.Sum,
  divisor: Divisor<model.Sum>,
  held: [Index],
  reading: Reading,
) -> Product? {
  spec written = Factor.division(Division { dividend, divisor })
  claim if succeeds { @translates(factor_meaning(written), or_zero(result, held)) }

  if reading == :by_value {
    var product = try @in_parentheses(dividend, held, reading)
    product.multiply_by(@reciprocal(divisor, product.operands, held, reading), held)
    return product
  }

  above = @argument(dividend, reading)
  if above == :number(0) { return none }
  below = @divisor(divisor, reading)
  operand = @work_out(:division(Division { dividend: above, divisor: below }), proof_only(written))
  alone(Operand { ..operand, origin: :quotient }, held)
}
