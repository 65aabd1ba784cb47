// Why each array that the planner fills holds the value that it stands for.
part of plan

spec fn is_bare(part: Part) -> Bool { part.deltas.is_empty() and not part.is_negative }

spec fn Planner.bears_out(self, sum: Expression, found: Group) -> Bool {
  found.levels.size == sum.free.size and @draft.shows_symmetry(sum, found)
}

proof fn a_scalar_holds_itself(array: Int, storage: Layout, sum: Expression) {
  spec itself = Quantity.lookup(:array(array), [])

  require storage.sizes.is_empty(), sum.free.is_empty(), sum.products.size == 1

  claim every values: Values {
    if fit_slots(values, array, storage)
        and are_equal(itself, sum.products[0].meaning([]), values) {
      are_equal(itself, sum.meaning(), values) and holds(values, array, sum.meaning(), sum.free)
    }
  }
}

proof fn two_operands_multiply(
  operands: [Operand],
  left: Quantity,
  right: Quantity,
  values: Values,
) {
  require operands.size == 2,
    are_equal(operands[0].meaning(), left, values),
    are_equal(operands[1].meaning(), right, values)
  claim every point: Point {
    value(multiplied(operands), point, values) == value(:times(left, right), point, values)
  } by {
    prove value(multiplied(operands[..1]), point, values) == value(left, point, values)
  }
}

proof fn a_pair_is_joined(part: Part, left: [Operand], right: [Operand]) {
  require is_bare(part), part.operands.size == 2
  claim every values: Values {
    if part.summed.joins(left, right, values)
        and are_equal(part.operands[0].meaning(), product_of(left), values)
        and are_equal(part.operands[1].meaning(), product_of(right), values) {
      comes_to(part, product_of(left + right), values)
    }
  } by {
    two_operands_multiply(part.operands, product_of(left), product_of(right), values)
    folding.equal_terms_have_equal_totals(
      part.summed,
      multiplied(part.operands),
      :times(product_of(left), product_of(right)),
      values,
    )
  }
}

proof fn a_part_takes_its_deltas(bare: Part, whole: Part, quantity: Quantity) {
  spec sign = Quantity.number(if whole.is_negative { -1 } else { 1 })

  require is_bare(bare), whole.operands == bare.operands, whole.summed == bare.summed

  claim every values: Values {
    if comes_to(bare, quantity, values) {
      comes_to(whole, :times(sign, :times(multiplied(whole.deltas), quantity)), values)
    }
  }
}

// Each tensor that has a home has the same entries as that array, and both sides have the same
// laws.
spec fn are_at_home(run: Run, homes: Map<Int, Int>) -> Bool {
  run.tensors.laws == run.arrays.laws
    and every tensor, array in homes { run.agrees_on(tensor, array) }
}

// `planned`, on the arrays, has the value that `written` has on the tensors.
spec fn Planner.translates(self, written: Quantity, planned: Quantity) -> Bool {
  every run: Run {
    if @draft.allows(run.arrays) and are_at_home(run, @homes) {
      agree(written, run.tensors, planned, run.arrays)
    }
  }
}

spec fn Planner.expresses(self, sum: Expression, written: model.Sum) -> Bool {
  sum.free == written.free and @translates(terms_meaning(written.terms), sum.meaning())
}

// Whatever the arrays hold, some tensors hold the same, and both readings agree with those.
proof fn readings_are_equal(
  planner: Planner,
  written: Quantity,
  first: Quantity,
  second: Quantity,
) {
  require planner.translates(written, first), planner.translates(written, second)
  claim every values: Values {
    if planner.draft.allows(values) { are_equal(first, second, values) }
  } by {
    run = Run { tensors: values.renumbered(planner.homes.keys(), planner.homes), arrays: values }
    prove every tensor, array in planner.homes { run.agrees_on(tensor, array) } by {
      prove every entry: Entry {
        run.tensors.at(tensor, entry.values) == values.at(array, entry.values)
      } by {
        meaning.renumbering_keeps_entries(
          values,
          planner.homes.keys(),
          planner.homes,
          tensor,
          entry.values,
        )
      }
    }
  }
}

proof fn readings_share_symmetry(
  planner: Planner,
  written: model.Sum,
  by_value: Expression,
  sum: Expression,
  found: Group,
) {
  require planner.expresses(by_value, written), planner.expresses(sum, written)
  require planner.bears_out(by_value, found)
  claim planner.draft.equates(by_value.meaning(), sum.meaning())
  claim planner.bears_out(sum, found)

  readings_are_equal(planner, terms_meaning(written.terms), by_value.meaning(), sum.meaning())
  meaning.equals_have_the_same_symmetry(
    by_value.meaning(),
    sum.meaning(),
    sum.free,
    found.generators,
  )
}

// The loops find the value of this divisor or argument in `source`.
spec fn Planner.gives(self, source: Source, written: model.Sum) -> Bool {
  @translates(terms_meaning(written.terms), :lookup(source, []))
}

// If the scalar is a division or a call, it's the one that's written here, on the same values.
spec fn Planner.calls_as_written(self, scalar: Scalar, written: Factor) -> Bool {
  match scalar {
    :call(function, sources) => written is :call(own, sums)
      and own == function
      and sums.size == sources.size
      and every at, source in sources { @gives(source, sums[at]) }
    :division(planned) => written is :division(own)
      and @divides_by(planned.divisor, own.divisor)
      and match planned.dividend {
        some(source) => own.dividend is some(sum) and @gives(source, sum)
        none => own.dividend is none
      }
    :constant(_) | :determinant(_, _) => true
  }
}

spec fn Planner.divides_by(self, divisor: Divisor<Source>, written: Divisor<model.Sum>) -> Bool {
  match divisor {
    :value(source) => written is :value(sum) and @gives(source, sum)
    :number(number) => written is :number(own) and own == number
  }
}

spec fn Planner.gives_reciprocal(
  self,
  divisor: Divisor<Source>,
  written: Divisor<model.Sum>,
) -> Bool {
  every run: Run {
    if @draft.allows(run.arrays) and are_at_home(run, @homes) {
      every point: Point {
        value(reciprocal_meaning(written), point, run.tensors)
          == scalars.reciprocal_of(divisor, run.arrays)
      }
    }
  }
}

proof fn arguments_agree(written: [model.Sum], sources: [Source], run: Run) {
  require written.size == sources.size
  require every at, source in sources {
    value(terms_meaning(written[at].terms), :origin, run.tensors)
      == meaning.looked_up(source, [], run.arrays)
  }

  claim meaning.argument_values(exactness.arguments_meaning(written), run.tensors)
    == sources.map(source => meaning.looked_up(source, [], run.arrays))

  if not sources.is_empty() {
    arguments_agree(written[..written.size - 1], sources[..sources.size - 1], run)
  }
}

spec fn or_zero(product: Product?, free: [Index]) -> Quantity {
  if product is some(own) { own.meaning(free) } else { :number(0) }
}

proof fn a_zero_factor_makes_zero(
  factors: [Factor],
  is_negative: Bool,
  at: Int,
  point: Point,
  values: Values,
) {
  require 0 <= at < factors.size, value(factor_meaning(factors[at]), point, values) == 0
  claim value(factors_meaning(factors, is_negative), point, values) == 0

  if at < factors.size - 1 {
    a_zero_factor_makes_zero(factors[..factors.size - 1], is_negative, at, point, values)
  }
}

proof fn a_term_vanishes(term: Term, at: Int) {
  require 0 <= at < term.factors.size
  claim every run: Run {
    if agree(factor_meaning(term.factors[at]), run.tensors, :number(0), run.arrays) {
      agree(term_meaning(term), run.tensors, :number(0), run.arrays)
    }
  } by {
    body = factors_meaning(term.factors, term.is_negative)
    prove every point: Point { value(body, point, run.tensors) == 0 } by {
      a_zero_factor_makes_zero(term.factors, term.is_negative, at, point, run.tensors)
    }

    meaning.sums_agree(term.summed, body, run.tensors, :number(0), run.arrays)
    meaning.zeros_add_up_to_zero(term.summed, run.arrays)
  }
}

proof fn a_term_is_summed(term: Term, planned: Quantity) {
  spec body = factors_meaning(term.factors, term.is_negative)
  claim every run: Run {
    if agree(body, run.tensors, planned, run.arrays) {
      agree(term_meaning(term), run.tensors, meaning.summed_over(term.summed, planned), run.arrays)
    }
  } by {
    meaning.sums_agree(term.summed, body, run.tensors, planned, run.arrays)
  }
}

proof fn a_result_agrees(formula: Formula, planned: Quantity, array: Int) {
  spec written = terms_meaning(formula.value.terms)
  claim every run: Run {
    if exactness.obey_formula(run.tensors, formula)
        and agree(written, run.tensors, planned, run.arrays)
        and holds(run.arrays, array, planned, formula.value.free) {
      run.agrees_on(formula.target, array)
    }
  }
}
