// Turns a model's formulas into steps that each multiply at most two operands at a time.
import ./algebra { Expression, Operand, Product, TooLarge }
import ./expansion
import ./folding { Summation }
import ./group { Group }
import ./layout { Layout }
import ./loops { Array, Parameter, Program, Step }
import ./model { Formula, Index, Model, Role, Tensor, sizes_of }
import ./order { Tree }
import ./problem { Problem }
import ./steps { Part }
import ./symmetry

type Known { array: Int, value: Expression }

// A sum, all the symmetry that it was found to have, and its form in terms of the inputs.
type Analysis { value: Expression, symmetry: Group, expanded: Expression? }

type Planner {
  tensors: [Tensor],
  // The array that each tensor is read from, by the tensor's id.
  homes: Map<Int, Int> = Map(),
  arrays: List<Array> = [],
  symmetries: List<Group> = [],
  steps: List<Step> = [],
  // What has been worked out so far, by the arrays that it reads.
  known: Map<List<Int>, List<Known>> = Map(),
  expansions: Map<Int, Expression> = Map(),
  temporaries: Int = 0,
}
  claim every method { (old @arrays).is_prefix_of(@arrays) }

fn Planner.add_array(
  edit self,
  name: Str,
  role: Role,
  sizes: [Int],
  take symmetric_under: Group,
) -> Int {
  @arrays.push(Array { name, role, layout: Layout(sizes, symmetric_under) })
  @symmetries.push(symmetric_under)
  @arrays.size - 1
}

fn Planner.temporary_name(edit self) -> Text {
  loop {
    @temporaries += 1
    name = "t{@temporaries}"
    if not @tensors.any(tensor => tensor.name == name) { return name }
  }
}

fn Planner.home_of(self, tensor: Int) -> Int {
  @homes.get(tensor) else panic("a formula only reads inputs and earlier results")
}

// Returns an operand that already holds this value, if an earlier step worked it out.
fn Planner.recall(self, value: Expression) -> Operand? {
  for known in try @known.get(value.arrays_read()) {
    indices = symmetry.find_renaming(known.value, value, @symmetries) else continue
    return Operand { source: :array(known.array), indices }
  }

  none
}

fn Planner.add_step(edit self, array: Int, value: Expression, parts: [Part]) {
  @steps.push(steps.build(array, value.free, parts, @arrays))
  @known.get_or_insert(value.arrays_read(), []).push(Known { array, value })
}

// Returns an operand that holds the tree's value.
fn Planner.evaluate(edit self, tree: Tree) -> Operand {
  value = algebra.expression_of(tree.operands())
  if tree is :operand(operand) and operand.indices == value.free { return operand }
  if @recall(value) is some(known) { return known }

  part = @last_part(tree)
  found = symmetry.infer(value, @symmetries)
  array = @add_array(@temporary_name(), :intermediate, sizes_of(value.free), found)
  @add_step(array, value, [part])
  Operand { source: :array(array), indices: value.free }
}

// Works out the tree's branches, and returns the part that joins them.
fn Planner.last_part(edit self, tree: Tree) -> Part {
  match tree {
    :operand(operand) => {
      open = algebra.open_indices([operand])
      traced = Set.of(operand.indices.filter(index => not open.has(index)))
      Part { operands: [operand], summed: Summation { indices: traced.keys() } }
    }
    :pair(left, right) => Part {
      operands: [@evaluate(left), @evaluate(right)],
      summed: folding.summation(left.operands(), right.operands(), @symmetries),
    }
  }
}

// Plans one term of a sum that stores `target_size` values.
fn Planner.part_for(edit self, product: Product, target_size: Int) -> Part {
  deltas = product.operands.filter(operand => operand.source is :delta(_))
  var operands = product.operands.filter(operand => operand.source is not :delta(_))
  if product.coefficient.abs() != 1 or operands.is_empty() {
    operands.insert(0, Operand { source: :number(product.coefficient.abs()) })
  }

  if operands.size > 1 and @recall(algebra.expression_of(operands)) is some(known) {
    operands = [known]
  }

  // A term with fewer values than its sum is cheaper to work out first, and then read.
  own_size = order.stored_size(operands, @symmetries) else fail TooLarge.intermediate
  tree = order.choose(operands, min(own_size, target_size), @symmetries)
  part = if own_size < target_size {
    Part { operands: [@evaluate(tree)] }
  } else {
    @last_part(tree)
  }

  Part { ..part, deltas, is_negative: product.coefficient < 0 }
}

fn Planner.analyze(self, value: Expression) -> Analysis {
  as_written = symmetry.infer(value, @symmetries)
  expanded = expansion.expand(value, @expansions, @symmetries)
    else return Analysis { value, symmetry: as_written, expanded: none }
  generators = as_written.generators + symmetry.infer(expanded, @symmetries).generators
  Analysis { value, symmetry: Group(value.free.size, generators), expanded }
}

fn Planner.fill(edit self, array: Int, sum: Analysis) {
  size = @arrays[array].layout.slot_count()
  parts = sum.value.products.map(product => @part_for(product, size))
  @add_step(array, sum.value, parts)
  if sum.expanded is some(expanded) { @expansions[array] = expanded }
}

// Works a sum out into a new array, and returns its id.
fn Planner.store(edit self, name: Str, sum: Analysis) -> Int {
  sizes = sizes_of(sum.value.free)
  if model.checked_entry_count(sizes) is none { fail TooLarge.intermediate }
  array = @add_array(name, :intermediate, sizes, sum.symmetry)
  @fill(array, sum)
  array
}

fn Planner.evaluate_sum(edit self, value: Expression) -> Operand {
  if @recall(value) is some(known) { return known }
  Operand { source: :array(@store(@temporary_name(), @analyze(value))), indices: value.free }
}

// Returns none if the term is zero. Parentheses around a sum are worked out first, and those around
// a single term are dropped, so that they don't limit the order.
fn Planner.product_for(edit self, term: model.Term, free: [Index]) -> Product? {
  held = free + term.summed
  var product = Product { coefficient: if term.is_negative { -1 } else { 1 }, operands: [] }
  for factor in term.factors {
    match factor {
      :number(number) => {
        product.multiply_by(
          Product { coefficient: algebra.coefficient_of(number), operands: [] },
          held,
        )
      }
      :tensor(id, indices) =>
        product.operands.push(Operand { source: :array(@home_of(id)), indices })
      :delta(first, second) => {
        product.operands.push(Operand { source: :delta(first.size), indices: [first, second] })
      }
      :group(sum) => {
        inner = @expression_for(sum)
        match inner.products {
          [] => return none
          [only] => product.multiply_by(only, held)
          else => product.operands.push(@evaluate_sum(inner))
        }
      }
    }
  }

  product
}

fn Planner.expression_for(edit self, sum: model.Sum) -> Expression {
  products = sum.terms.filter_map(term => @product_for(term, sum.free))
  symmetry.collect(sum.free, products, @symmetries)
}

fn unshown_symmetry(name: Str, formula: Formula, order: [Int]) -> Problem {
  names = formula.value.free.map(index => index.name)
  equation = "{name}[{names.join(",")}] = {name}[{group.rearranged(names, order).join(",")}]"
  message = "{name} is declared symmetric, but {equation} can't be shown from the declarations"
  Problem { at: formula.at, message }
}

fn Planner.define(edit self, formula: Formula) {
  tensor = @tensors[formula.target]
  sum = @analyze(@expression_for(formula.value))
  if tensor.role == :intermediate {
    @homes[formula.target] = @store(tensor.name, sum)
    return
  }

  if tensor.symmetries.first_where(declared => not sum.symmetry.has(declared)) is some(unshown) {
    fail unshown_symmetry(tensor.name, formula, unshown)
  }

  output = @home_of(formula.target)
  if sum.symmetry.generators.all(generator => @symmetries[output].has(generator)) {
    return @fill(output, sum)
  }

  // The caller expects the declared layout, so an output with more symmetry is copied into that.
  packed = @store(@temporary_name(), sum)
  @homes[formula.target] = packed
  part = Part { operands: [Operand { source: :array(packed), indices: sum.value.free }] }
  @steps.push(steps.build(output, sum.value.free, [part], @arrays))
}

// Leaves out the steps that no output depends on.
fn Planner.needed_steps(self) -> List<Step> {
  var is_needed = @arrays.map(array => array.role == :output)
  for step in reverse @steps {
    if is_needed[step.target] {
      for id in step.reads { is_needed[id] = true }
    }
  }

  @steps.filter(step => is_needed[step.target])
}

// Two entries share a slot exactly when the tensor's declaration makes them equal.
spec fn is_stored_as_declared(parameter: Parameter, tensors: [Tensor], arrays: [Array]) -> Bool {
  tensors.get(parameter.tensor) is some(tensor)
    and arrays.get(parameter.array) is some(array)
    and array.layout.sizes == tensor.sizes
    and layout.stores_once(array.layout, tensor.symmetries)
}

fn Planner.add_parameter(edit self, tensor: Tensor) -> Int {
  claim @arrays.get(result) is some(array)
    and array.layout.sizes == tensor.sizes
    and layout.stores_once(array.layout, tensor.symmetries)

  declared = Group(tensor.sizes.size, tensor.symmetries)
  spec kept = declared.generators
  array = @add_array(tensor.name, tensor.role, tensor.sizes, declared)
  proof layout.spare_symmetries_change_nothing(@arrays[array].layout, kept, tensor.symmetries)
  array
}

pub fn plan(source: Model) -> Program fails Problem {
  claim if succeeds {
    result.parameters.map(parameter => parameter.tensor)
      == range_list(0, source.tensors.size).filter(id => source.tensors[id].role != :intermediate)
  }

  claim if succeeds {
    every parameter in result.parameters {
      is_stored_as_declared(parameter, source.tensors, result.arrays)
    }
  }

  var planner = Planner { tensors: source.tensors }, parameters = List<Parameter>()
  for id, tensor in source.tensors {
    if tensor.role == :intermediate { continue }
    array = planner.add_parameter(tensor)
    planner.homes[id] = array
    parameters.push(Parameter { tensor: id, array })
  }

  for formula in source.formulas {
    planner.define(formula) catch TooLarge(what) {
      message = match what {
        :coefficient => "a coefficient in this formula doesn't fit in 64 bits"
        :intermediate =>
          "this formula needs an intermediate with more entries than a C int can count"
      }

      fail Problem { at: formula.at, message }
    }
  }

  Program { arrays: planner.arrays, parameters, steps: planner.needed_steps() }
}
