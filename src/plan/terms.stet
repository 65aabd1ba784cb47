// Translates a formula's terms into products of arrays, in one reading. Whatever is inside a factor
// is worked out on the way.
part of plan

fn Planner.home_of(self, tensor: Int) -> Int {
  @homes.get(tensor) else panic("a formula only reads inputs and earlier results")
}

// allow(slow-guard): the proof relies on this check, which only reads a few short lists.
fn alone(operand: Operand, held: [Index]) -> Product {
  require operand.indices.all(index => held.has(index))
  claim every values: Values { are_equal(operand.meaning(), result.meaning(held), values) }

  Product { coefficient: 1, operands: [operand] }
}

fn whole_number(number: Int, held: [Index]) -> Product {
  claim every values: Values {
    if succeeds { are_equal(:number(number), result.meaning(held), values) }
  }

  Product { coefficient: algebra.coefficient_of(number), operands: [] }
}

// Returns none if the sum is zero. Parentheses around a sum are worked out first, and those around
// a single term are dropped, so that they don't limit the order.
fn Planner.in_parentheses(
  edit self,
  written: model.Sum,
  held: [Index],
  reading: Reading,
) -> Product? {
  claim if succeeds {
    @translates(terms_meaning(written.terms), or_zero(result, held))
  }

  inner = @expression_for(written, reading)
  match inner.products {
    [] => none
    [only] => {
      algebra.confirm_sums(inner.products, inner.free, [], held)
      proof algebra.one_product(inner.products, held)
      only
    }
    else => alone(Operand { ..@evaluate_sum(inner, written, reading), origin: :parentheses }, held)
  }
}

// Returns none if the factor is a sum that's zero. `held` has all the indices of its term, and
// `before` has the operands that are written before it there.
fn Planner.product_for_factor(
  edit self,
  factor: Factor,
  before: [Operand],
  held: [Index],
  reading: Reading,
) -> Product? {
  claim if succeeds { @translates(factor_meaning(factor), or_zero(result, held)) }

  match factor {
    :number(number) => whole_number(number, held)
    :fraction(number) => @fraction(number, held)
    :tensor(id, indices) => {
      home = @home_of(id)
      alone(Operand { source: :array(home), indices }, held)
    }
    :delta(first, second) =>
      alone(Operand { source: :delta(first.size), indices: [first, second] }, held)
    :group(sum) => @in_parentheses(sum, held, reading)
    :division(Division { dividend: none, divisor }) => @reciprocal(divisor, before, held, reading)
    :division(Division { dividend: some(dividend), divisor }) =>
      @quotient(dividend, divisor, held, reading)
    :call(function, arguments) => alone(@call(function, arguments, reading), held)
    :determinant(id, size) => {
      home = @home_of(id)
      alone(@work_out(:determinant(home, size), proof_only(factor)), held)
    }
  }
}

// Returns none if the term is zero.
fn Planner.product_for(edit self, term: Term, free: [Index], reading: Reading) -> Product? {
  claim if succeeds { @translates(term_meaning(term), or_zero(result, free)) }

  held = free + term.summed
  var product = Product { coefficient: if term.is_negative { -1 } else { 1 }, operands: [] }
  for at, factor in term.factors {
    invariant @translates(
      factors_meaning(term.factors[..at], term.is_negative),
      product.meaning(held),
    )

    other = @product_for_factor(factor, product.operands, held, reading) else {
      proof a_term_vanishes(term, at)
      return none
    }

    product.multiply_by(other, held)
  }

  algebra.confirm_sums([product], held, term.summed, free)
  proof algebra.one_product([product], held)
  proof algebra.one_product([product], free)
  proof a_term_is_summed(term, added([product], held))
  product
}

fn Planner.expression_for(edit self, sum: model.Sum, reading: Reading) -> Expression {
  claim if succeeds { @expresses(result, sum) }

  var products = List<Product>()
  for at, term in sum.terms {
    invariant @translates(terms_meaning(sum.terms[..at]), added(products, sum.free))

    if @product_for(term, sum.free, reading) is some(product) { products.push(product) }
  }

  symmetry.collect(sum.free, products, @draft.symmetries, reading)
}
