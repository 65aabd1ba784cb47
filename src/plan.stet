// Turns a model's formulas into steps that each multiply at most two operands at a time.
part proofs/plan

import ./algebra {
  Expression, Operand, Product, Source, TooLarge, added, multiplied, pair_up, product_of,
}
import ./audit
import ./brackets
import ./division { Division, Divisor }
import ./draft { Draft, comes_to }
import ./exactness {
  Run, factor_meaning, factors_meaning, reciprocal_meaning, term_meaning, terms_meaning,
}
import ./execution { are_left_by, fit_slots }
import ./folding { Summation }
import ./fraction { Fraction }
import ./functions { Function }
import ./group { Group }
import ./history { History }
import ./layout { Layout }
import ./loops { Array, Parameter, Program, Step }
import ./meaning { Point, Quantity, Values, agree, are_equal, holds, is_symmetric, value }
import ./memory { Memory }
import ./model {
  Factor, Formula, Index, Model, Notation, Role, Tensor, Term, Permutation, sizes_of,
}
import ./orbits
import ./order { Tree }
import ./permutation { Entry, moved }
import ./problem { Problem }
import ./readings { Reading, TermOrder }
import ./scalars { Scalar }
import ./shape
import ./signature { are_as_declared }
import ./shears { are_scaled }
import ./steps { Part }
import ./symmetry

type Planner {
  tensors: [Tensor],
  loops_reading: Reading,
  draft: Draft,
  memory: Memory = Memory(),
  history: History,
  // The array that each input and each result so far is read from, by the tensor's id.
  homes: Map<Int, Int> = Map(),
}
  // All that the planner believes about its arrays is true.
  claim every values: Values {
    if @draft.allows(values) { @memory.is_true_of(values) and @history.is_true_of(values) }
  }
  claim every method { @draft.extends(old @draft) }
  claim every method except [define] { identical(@homes, old @homes) }

fn Planner.home_of(self, tensor: Int) -> Int {
  @homes.get(tensor) else panic("a formula only reads inputs and earlier results")
}

fn Planner.recall(self, wanted: Expression, reading: Reading) -> Operand? {
  claim if result is some(operand) { @draft.equates(operand.meaning(), wanted.meaning()) }

  @memory.recall(wanted, reading, @draft.symmetries)
}

// Returns an operand that holds the tree's value.
fn Planner.evaluate(edit self, tree: Tree) -> Operand {
  proved require pair_up(tree.leaves())
  claim @draft.equates(result.meaning(), product_of(tree.leaves()))

  product = algebra.expression_of(tree.operands())
  if tree is :operand(operand) and operand.indices == product.free {
    proof algebra.an_operand_without_a_trace(operand)
    return operand
  }

  if @recall(product, :as_written) is some(known) { return known }

  part = @last_part(tree)
  found = symmetry.infer(product, @draft.symmetries)
  array = @draft.add_array(@draft.temporary_name(), :intermediate, sizes_of(product.free), found)
  @draft.add_sum(array, product, [part], :any_order)
  @memory.remember(array, product, :as_written)
  @draft.read_back(array, product)
}

fn trace_of(operand: Operand) -> Part {
  claim is_bare(result) and every values: Values { comes_to(result, product_of([operand]), values) }

  traced = algebra.summed_indices([operand], algebra.open_indices([operand]))
  Part { operands: [operand], summed: Summation { indices: traced } }
}

fn part_of(operand: Operand) -> Part {
  claim is_bare(result) and every values: Values { comes_to(result, operand.meaning(), values) }

  Part { operands: [operand] }
}

// Works out the tree's branches, and returns the part that joins them.
fn Planner.last_part(edit self, tree: Tree) -> Part {
  proved require pair_up(tree.leaves())
  claim is_bare(result) and @draft.gets_from(result, product_of(tree.leaves()))

  match tree {
    :operand(operand) => trace_of(operand)
    :pair(left, right) => {
      part = Part {
        operands: [@evaluate(left), @evaluate(right)],
        summed: folding.summation(left.operands(), right.operands(), @draft.symmetries),
      }

      proof a_pair_is_joined(part, left.leaves(), right.leaves())
      part
    }
  }
}

// Returns one operand in place of several, if an earlier step worked out their product.
fn Planner.shortened(self, operands: [Operand]) -> List<Operand> {
  claim @draft.equates(product_of(result), product_of(operands))

  if operands.size > 1 and @recall(algebra.expression_of(operands), :as_written) is some(known) {
    if not algebra.has_no_repeats(known.indices) { panic("a product's free indices all differ") }
    proof algebra.an_operand_without_a_trace(known)
    return [known]
  }

  operands
}

// Plans a product for a sum that stores `target_size` values.
fn Planner.multiply(
  edit self,
  operands: [Operand],
  target_size: Int,
  term_order: TermOrder,
) -> Part {
  claim if succeeds {
    is_bare(result) and @draft.gets_from(result, product_of(operands))
  }

  // A term with fewer values than its sum is cheaper to work out first, and then read.
  own_size = order.stored_size(operands, @draft.symmetries) else fail TooLarge.intermediate
  tree = order.choose(operands, min(own_size, target_size), @draft.symmetries)
  if not algebra.are_paired_up(tree.operands()) { panic("no index appears more than twice") }
  proof algebra.any_order_has_the_same_value(tree.leaves(), operands)
  is_stored = own_size < target_size or (term_order == :left_to_right and tree.ends_with_sum())
  if is_stored { part_of(@evaluate(tree)) } else { @last_part(tree) }
}

fn Planner.part_for(
  edit self,
  product: Product,
  free: [Index],
  target_size: Int,
  term_order: TermOrder,
) -> Part {
  claim if succeeds { @draft.gets_from(result, product.meaning(free)) }

  (deltas, operands) = product.split(free)
  bare = @multiply(@shortened(operands), target_size, term_order)
  spec before = bare
  part = Part { ..bare, deltas, is_negative: product.coefficient < 0 }
  proof a_part_takes_its_deltas(before, part, product_of(operands))
  part
}

fn Planner.fill(edit self, array: Int, sum: Expression) {
  proved require @draft.may_store(array, sum)
  claim if succeeds { @draft.has_stored(array, sum) }

  size = @draft.arrays[array].layout.slot_count()
  term_order = @loops_reading.term_order(sum.free, sum.products)
  var parts = List<Part>()
  for at, product in sum.products {
    invariant @draft.gets_from_all(parts, added(sum.products[..at], sum.free))

    parts.push(@part_for(product, sum.free, size, term_order))
  }

  @draft.add_sum(array, sum, parts, term_order)
  @memory.remember(array, sum, :as_written)
}

// Works a sum out into a new array, and returns its id.
fn Planner.store(edit self, name: Str, sum: Expression, symmetric_under: Group) -> Int {
  proved require @bears_out(sum, symmetric_under)
  claim if succeeds { @draft.has_stored(result, sum) }

  sizes = sizes_of(sum.free)
  if model.checked_entry_count(sizes) is none { fail TooLarge.intermediate }
  array = @draft.add_array(name, :intermediate, sizes, symmetric_under)
  @fill(array, sum)
  array
}

// Lets the search for later symmetries see what the array holds. Only results and what was read by
// value are listed here, so no symmetry depends on how the loops do a sum.
fn Planner.list_by_value(edit self, array: Int, by_value: Expression) {
  proved require @draft.has_stored(array, by_value)

  @memory.remember(array, by_value, :by_value)
  @history.add(array, by_value, @draft.symmetries)
}

fn Planner.store_by_value(edit self, name: Str, by_value: Expression) -> Int {
  claim if succeeds { @draft.has_stored(result, by_value) }

  found = @history.symmetry_of(by_value, @draft.symmetries)
  array = @store(name, by_value, found)
  @list_by_value(array, by_value)
  array
}

fn Planner.store_as_written(edit self, name: Str, sum: Expression, written: model.Sum) -> Int {
  proved require @expresses(sum, written)
  claim if succeeds { @draft.has_stored(result, sum) }

  // A scalar has no symmetry to look for.
  if sum.free.is_empty() { return @store(name, sum, Group(0, [])) }

  by_value = @expression_for(written, :by_value)
  found = @history.symmetry_of(by_value, @draft.symmetries)
  proof readings_share_symmetry(self, written, by_value, sum, found)
  @store(name, sum, found)
}

// Returns an operand that holds a sum in parentheses, a divisor or an argument.
fn Planner.evaluate_sum(
  edit self,
  sum: Expression,
  written: model.Sum,
  reading: Reading,
) -> Operand {
  proved require @expresses(sum, written)
  claim if succeeds { @draft.equates(result.meaning(), sum.meaning()) }

  if @recall(sum, reading) is some(known) { return known }
  name = @draft.temporary_name()
  array = match reading {
    :by_value => @store_by_value(name, sum)
    :as_written => @store_as_written(name, sum, written)
  }

  @draft.read_back(array, sum)
}

// allow(slow-guard): the proof relies on this check, which only reads a few short lists.
fn alone(operand: Operand, held: [Index]) -> Product {
  require operand.indices.all(index => held.has(index))
  claim every values: Values { are_equal(operand.meaning(), result.meaning(held), values) }

  Product { coefficient: 1, operands: [operand] }
}

// Returns none if the sum is zero. Parentheses around a sum are worked out first, and those around
// a single term are dropped, so that they don't limit the order.
fn Planner.in_parentheses(
  edit self,
  written: model.Sum,
  held: [Index],
  reading: Reading,
) -> Product? {
  claim if succeeds {
    @translates(terms_meaning(written.terms), or_zero(result, held))
  }

  inner = @expression_for(written, reading)
  match inner.products {
    [] => none
    [only] => {
      algebra.confirm_sums(inner.products, inner.free, [], held)
      proof algebra.one_product(inner.products, held)
      only
    }
    else => alone(Operand { ..@evaluate_sum(inner, written, reading), origin: :parentheses }, held)
  }
}

// Returns an operand that holds the scalar. It has no definition in the history, so symmetry is
// sought just as if it were an input.
fn Planner.work_out(edit self, scalar: Scalar, written: ProofOnly<Factor>) -> Operand {
  // Every division and call is added here, so the loops do none that the formulas don't.
  proved require @calls_as_written(scalar, written)
  claim result.indices.is_empty() and every values: Values {
    if @draft.allows(values) {
      meaning.looked_up(result.source, [], values) == scalar.value(values)
    }
  }

  if @memory.recall_scalar(scalar) is some(known) { return Operand { source: :array(known) } }
  array = @draft.add_scalar(scalar)
  @memory.remember_scalar(array, scalar)
  Operand { source: :array(array) }
}

// A result that names a quotient is a copy of it. Whichever of the two is met first stands for
// both, so that a call on them is only worked out once.
// allow(slow-guard): the proof relies on this check, which only reads a few short lists.
fn Planner.first_to_hold(edit self, quotient: Int) -> Source {
  require @draft.arrays.get(quotient) is some(array) and array.layout.sizes.is_empty()
  claim @draft.equates(:lookup(result, []), :lookup(:array(quotient), []))

  sum = Expression { free: [], products: [alone(Operand { source: :array(quotient) }, [])] }
  proof a_scalar_holds_itself(quotient, @draft.arrays[quotient].layout, sum)
  if @recall(sum, :as_written) is some(known) and known.indices.is_empty() { return known.source }
  @memory.remember(quotient, sum, :as_written)
  :array(quotient)
}

// Returns a number or an array that has the value of a divisor or an argument. Equal sums get the
// same one, so equal calls are the same scalar.
fn Planner.argument(edit self, written: model.Sum, reading: Reading) -> Source {
  claim if succeeds { @gives(result, written) }

  sum = @expression_for(written, reading)
  operand = match sum.products {
    [] => Operand { source: :number(0) }
    [Product { coefficient, operands: [] }] => Operand { source: :number(coefficient) }
    [Product { coefficient: 1, operands: [only] }] if only.indices.is_empty() => only
    else => @evaluate_sum(sum, written, reading)
  }

  if not operand.indices.is_empty() { panic("an argument has no free index") }
  prove @draft.equates(operand.meaning(), sum.meaning())
  prove @gives(operand.source, written)
  if operand.origin == :quotient and operand.source is :array(quotient) {
    return @first_to_hold(quotient)
  }

  operand.source
}

fn Planner.call(edit self, function: Function, written: [model.Sum], reading: Reading) -> Operand {
  claim if succeeds {
    result.indices.is_empty()
      and @translates(factor_meaning(:call(function, written)), result.meaning())
  }

  var arguments = List<Source>()
  for at, sum in written {
    invariant arguments.size == at
      and every done, source in arguments { @gives(source, written[done]) }

    arguments.push(@argument(sum, reading))
  }

  prove every run: Run {
    if @draft.allows(run.arrays) and are_at_home(run, @homes) {
      meaning.argument_values(exactness.arguments_meaning(written), run.tensors)
        == arguments.map(source => meaning.looked_up(source, [], run.arrays))
    }
  } by {
    arguments_agree(written, arguments, run)
  }

  @work_out(:call(function, arguments), proof_only(:call(function, written)))
}

fn whole_number(number: Int, held: [Index]) -> Product {
  claim every values: Values {
    if succeeds { are_equal(:number(number), result.meaning(held), values) }
  }

  proof algebra.nothing_to_sum([], held)
  Product { coefficient: algebra.coefficient_of(number), operands: [] }
}

fn Planner.fraction(edit self, number: Fraction, held: [Index]) -> Product {
  claim @translates(:constant(number), result.meaning(held))

  operand = @work_out(:constant(number), proof_only(:fraction(number)))
  alone(Operand { ..operand, origin: :fraction }, held)
}

fn Planner.divisor(edit self, written: Divisor<model.Sum>, reading: Reading) -> Divisor<Source> {
  claim if succeeds {
    @divides_by(result, written) and @gives_reciprocal(result, written)
  }

  match written {
    :number(number) => :number(number)
    :value(sum) => :value(@argument(sum, reading))
  }
}

// `before` has the operands that the reciprocal divides.
fn Planner.reciprocal(
  edit self,
  written: Divisor<model.Sum>,
  before: [Operand],
  held: [Index],
  reading: Reading,
) -> Product {
  claim if succeeds {
    @translates(reciprocal_meaning(written), result.meaning(held))
  }

  if written is :number(divisor) {
    number = division.reciprocal_of(divisor)
    if number.to_whole() is some(whole) { return whole_number(whole, held) }
    return @fraction(number, held)
  }

  operand = @work_out(
    :division(Division { divisor: @divisor(written, reading) }),
    proof_only(:division(Division { divisor: written })),
  )
  alone(Operand { ..operand, origin: :reciprocal(before.count(brackets.keeps_its_place)) }, held)
}

// As written, a scalar is really divided. By value it's multiplied by a reciprocal, as a tensor is,
// so that the two can match. Returns none if the dividend is zero.
fn Planner.quotient(
  edit self,
  dividend: model.Sum,
  divisor: Divisor<model.Sum>,
  held: [Index],
  reading: Reading,
) -> Product? {
  spec written = Factor.division(Division { dividend, divisor })
  claim if succeeds { @translates(factor_meaning(written), or_zero(result, held)) }

  if reading == :by_value {
    var product = try @in_parentheses(dividend, held, reading)
    product.multiply_by(@reciprocal(divisor, product.operands, held, reading), held)
    return product
  }

  above = @argument(dividend, reading)
  if above == :number(0) { return none }
  below = @divisor(divisor, reading)
  operand = @work_out(:division(Division { dividend: above, divisor: below }), proof_only(written))
  alone(Operand { ..operand, origin: :quotient }, held)
}

// Returns none if the factor is a sum that's zero. `held` has all the indices of its term, and
// `before` has the operands that are written before it there.
fn Planner.product_for_factor(
  edit self,
  factor: Factor,
  before: [Operand],
  held: [Index],
  reading: Reading,
) -> Product? {
  claim if succeeds { @translates(factor_meaning(factor), or_zero(result, held)) }

  match factor {
    :number(number) => whole_number(number, held)
    :fraction(number) => @fraction(number, held)
    :tensor(id, indices) => {
      home = @home_of(id)
      alone(Operand { source: :array(home), indices }, held)
    }
    :delta(first, second) =>
      alone(Operand { source: :delta(first.size), indices: [first, second] }, held)
    :group(sum) => @in_parentheses(sum, held, reading)
    :division(Division { dividend: none, divisor }) => @reciprocal(divisor, before, held, reading)
    :division(Division { dividend: some(dividend), divisor }) =>
      @quotient(dividend, divisor, held, reading)
    :call(function, arguments) => alone(@call(function, arguments, reading), held)
    :determinant(id, size) => {
      home = @home_of(id)
      alone(@work_out(:determinant(home, size), proof_only(factor)), held)
    }
  }
}

// Returns none if the term is zero.
fn Planner.product_for(edit self, term: Term, free: [Index], reading: Reading) -> Product? {
  claim if succeeds { @translates(term_meaning(term), or_zero(result, free)) }

  held = free + term.summed
  var product = Product { coefficient: if term.is_negative { -1 } else { 1 }, operands: [] }
  for at, factor in term.factors {
    invariant @translates(
      factors_meaning(term.factors[..at], term.is_negative),
      product.meaning(held),
    )

    other = @product_for_factor(factor, product.operands, held, reading) else {
      proof a_term_vanishes(term, at)
      return none
    }

    product.multiply_by(other, held)
  }

  algebra.confirm_sums([product], held, term.summed, free)
  proof algebra.one_product([product], held)
  proof algebra.one_product([product], free)
  proof a_term_is_summed(term, added([product], held))
  product
}

fn Planner.expression_for(edit self, sum: model.Sum, reading: Reading) -> Expression {
  claim if succeeds { @expresses(result, sum) }

  var products = List<Product>()
  for at, term in sum.terms {
    invariant @translates(terms_meaning(sum.terms[..at]), added(products, sum.free))

    if @product_for(term, sum.free, reading) is some(product) { products.push(product) }
  }

  symmetry.collect(sum.free, products, @draft.symmetries, reading)
}

fn unshown_symmetry(name: Str, formula: Formula, order: [Int]) -> Problem {
  names = formula.value.free.map(index => index.name)
  equation = "{name}[{names.join(",")}] = {name}[{group.rearranged(names, order).join(",")}]"
  message = "{name} is declared symmetric, but {equation} can't be shown from the declarations"
  Problem { at: formula.at, message }
}

// Works a sum out into an output, and returns the array that later formulas should read it from.
fn Planner.fill_output(edit self, output: Int, sum: Expression, found: Group) -> Int {
  proved require @bears_out(sum, found) and @draft.may_store(output, sum)
  claim if succeeds {
    @draft.has_stored(output, sum) and @draft.has_stored(result, sum)
  }

  if found.generators.all(generator => @draft.symmetries[output].has(generator)) {
    @fill(output, sum)
    return output
  }

  // The caller expects the declared layout, so an output with more symmetry is copied into that.
  name = @draft.temporary_name()
  packed = @store(name, sum, found)
  operand = @draft.read_back(packed, sum)
  @draft.add_sum(output, sum, [part_of(operand)], :any_order)
  packed
}

// Returns the array that formulas should read an input from, with its shears halved if they're
// passed doubled.
fn Planner.read_input(edit self, input: Parameter) -> Int {
  proved require @tensors.get(input.tensor)?.role == Role.input
  claim every run: Run {
    if @draft.allows(run.arrays) and run.passes(input, @tensors) {
      run.agrees_on(input.tensor, result)
    }
  }

  if @tensors[input.tensor].notation != :engineering { return input.array }
  half = @work_out(:constant(shears.half), proof_only(:fraction(shears.half)))
  plain =
    @draft.add_array(@draft.temporary_name(), :intermediate, [3, 3], @draft.symmetries[input.array])
  @draft.scale_shears(plain, input.array, half.source)
  plain
}

// Like `fill_output`, for a `voigt(engineering)` one.
fn Planner.fill_doubled_output(edit self, output: Int, sum: Expression, found: Group) -> Int {
  proved require @bears_out(sum, found)
  claim if succeeds { @draft.has_stored(result, sum) }
  claim every values: Values {
    if succeeds and @draft.allows(values) { are_scaled(values, output, values, result, 2) }
  }

  name = @draft.temporary_name()
  plain = @store(name, sum, found)
  @draft.scale_shears(output, plain, :number(2))
  plain
}

// Refuses an output whose declared symmetry isn't among those that its formula was found to have.
fn Planner.demand_symmetry(self, formula: Formula, output: Int, sum: Expression, found: Group) {
  proved require @bears_out(sum, found)
  claim if succeeds { @draft.may_store(output, sum) }

  declared = @draft.symmetries[output].generators
  if declared.first_where(order => not found.has(order)) is some(unshown) {
    fail unshown_symmetry(@draft.arrays[output].name, formula, unshown)
  }

  proof meaning.what_follows_changes_nothing(sum.meaning(), sum.free, found.generators, declared)
}

// `output` is the array that the caller passes for the result, unless that's an intermediate.
fn Planner.define(edit self, formula: Formula, output: Int?) {
  require @tensors[formula.target].role != :input
  claim if succeeds {
    every id: Int {
      @homes.has(id) == (id == formula.target or (old @homes).has(id))
    }
  }

  claim every run: Run {
    if succeeds
        and @draft.allows(run.arrays)
        and are_at_home(run, old @homes)
        and exactness.obey_formula(run.tensors, formula) {
      are_at_home(run, @homes)
        and if output is some(array) {
          run.passes(Parameter { tensor: formula.target, array }, @tensors)
        } else {
          true
        }
    }
  }

  by_value = @expression_for(formula.value, :by_value)
  sum = match @loops_reading {
    :by_value => copy by_value
    :as_written => @expression_for(formula.value, :as_written)
  }

  found = @history.symmetry_of(by_value, @draft.symmetries)
  proof readings_share_symmetry(self, formula.value, by_value, sum, found)
  home = if output is some(array) {
    @demand_symmetry(formula, array, sum, found)
    is_doubled = @tensors[formula.target].notation == :engineering
    if is_doubled {
      @fill_doubled_output(array, sum, found)
    } else {
      @fill_output(array, sum, found)
    }
  } else {
    @store(@tensors[formula.target].name, sum, found)
  }

  @list_by_value(home, by_value)
  proof a_result_agrees(formula, sum.meaning(), home)
  proof a_result_agrees(formula, sum.meaning(), output else home)
  @homes[formula.target] = home
}

// Leaves out the steps that no output depends on.
fn needed_steps(whole: Program) -> List<Step> {
  claim every step in result { whole.steps.has(step) }

  var is_needed = whole.arrays.map(array => array.role == :output)
  for step in reverse whole.steps {
    if is_needed[step.target] {
      for id in step.reads { is_needed[id] = true }
    }
  }

  whole.steps.filter(step => is_needed[step.target])
}

fn too_large(what: TooLarge, formula: Formula) -> Problem {
  message = match what {
    :coefficient => "a coefficient in this formula doesn't fit in 64 bits"
    :intermediate => "this formula needs an intermediate with more entries than a C int can count"
  }

  Problem { at: formula.at, message }
}

fn plan_every_formula(source: Model, loops_reading: Reading) -> Program fails Problem {
  claim if succeeds {
    are_as_declared(result.parameters, source.tensors, result.arrays)
  }

  // The loops give the formulas' integers, for all inputs that have their declared symmetries.
  claim if succeeds { exactness.is_exact(result, source) }

  var draft = Draft(source.tensors)
  parameters = signature.add_parameters(edit draft, source.tensors)
  var planner = Planner {
    tensors: source.tensors,
    loops_reading,
    draft,
    history: History(source.formulas),
  }

  var array_of = Map<Int, Int>()
  var homes = Map<Int, Int>()
  for at, parameter in parameters {
    invariant every done in parameters[..at] { array_of.get(done.tensor) == done.array }
    invariant every id, _ in homes { source.tensors.get(id)?.role == Role.input }
    invariant every run: Run {
      if planner.draft.allows(run.arrays) and run.has_same_inputs(parameters, source) {
        are_at_home(run, homes)
      }
    }

    array_of[parameter.tensor] = parameter.array
    if source.tensors[parameter.tensor].role == :input {
      homes[parameter.tensor] = planner.read_input(parameter)
    }
  }

  planner.homes = homes
  for formula in source.formulas {
    invariant every run: Run {
      if planner.draft.allows(run.arrays)
          and exactness.obey(run.tensors, source.formulas)
          and run.has_same_inputs(parameters, source) {
        are_at_home(run, planner.homes) and every each in parameters {
          not planner.homes.has(each.tensor) or run.passes(each, source.tensors)
        }
      }
    }

    planner.define(formula, array_of.get(formula.target)) catch TooLarge(what) {
      fail too_large(what, formula)
    }
  }

  if not parameters.all(parameter => planner.homes.has(parameter.tensor)) {
    panic("each output has a formula")
  }

  Program { arrays: planner.draft.arrays, parameters, steps: planner.draft.steps }
}

pub fn plan(source: Model, loops_reading: Reading) -> Program fails Problem {
  claim if succeeds {
    are_as_declared(result.parameters, source.tensors, result.arrays)
  }

  claim never uses steps.build except [Draft.add_sum]
  claim never uses scalars.build except [Planner.work_out]
  claim never uses shears.build except [Draft.scale_shears]

  // This is an exact program, less some steps whose results the others never read.
  claim if succeeds {
    any plan_every_formula returned whole {
      exactness.is_exact(whole, source)
        and audit.passes(whole)
        and audit.passes(result)
        and result.arrays == whole.arrays
        and result.parameters == whole.parameters
        and every step in result.steps { whole.steps.has(step) }
    }
  }

  var program = plan_every_formula(source, loops_reading)
  if not audit.passes(program) { panic("the loops failed their audit") }
  program.steps = needed_steps(program)
  if not audit.passes(program) { panic("a step that's needed was left out") }
  program
}
