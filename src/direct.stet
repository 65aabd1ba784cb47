// Evaluates formulas just as they're written, in exact fractions or their remainders, and with
// every tensor stored in full. This is the reference for the loops, so it must use nothing of the
// planner's. A call, or a division that's left to run time, gets its stand-in.
import random
import ./arithmetic { Arithmetic, PrimeDividesDenominator }
import ./division { Division }
import ./effort { Budget, ValuesTooLong }
import ./fraction { Fraction }
import ./functions { Call, Callee }
import ./model { Factor, Index, Model, Sum, Tensor, Term, sizes_of }
import ./shape

// Every entry of a tensor, by its offset.
pub type Dense = List<Fraction>

// A wrong formula of degree d agrees with the right one on at most d in two billion draws.
const largest_test_value = 1_000_000_000

// Returns random entries that have the tensor's declared symmetry.
fn test_array(tensor: Tensor, edit rng: random.Rng) -> Dense {
  var values: List<Int?> = List.filled(shape.entry_count(tensor.sizes), none)
  for start in 0..values.size {
    if values[start] is not none { continue }
    value = rng.between(-largest_test_value, largest_test_value)
    var equals: List<Int> = [start]
    while equals.pop() is some(offset) {
      if values[offset] is not none { continue }
      values[offset] = value
      entry = shape.entry_at(offset, tensor.sizes)
      for order in tensor.symmetries {
        equals.push(shape.offset_of(order.map(from => entry[from]), tensor.sizes))
      }
    }
  }

  values.map(value => Fraction.from_int(value else panic("every entry was filled")))
}

// Returns an array for each tensor. Only the inputs' have entries.
pub fn test_inputs(model: Model, edit rng: random.Rng) -> List<Dense> {
  model.tensors.map(tensor => if tensor.role == :input { test_array(tensor, edit rng) } else { [] })
}

// The entries of a factor or a sum, and whether it's written with nothing but numbers.
type Value { entries: Dense, is_just_numbers: Bool = false }

// A factor's value, and where its indices are among the term's.
type Operand { value: Value, positions: List<Int>, sizes: List<Int> }

fn identity_matrix(size: Int) -> Dense {
  List.filled_by(
    size * size,
    offset => Fraction.from_int(if offset / size == offset % size { 1 } else { 0 }),
  )
}

// Adds up a product for each way to give every row a column of its own.
fn determinant(entries: Dense, size: Int) -> Fraction {
  var total = Fraction.from_int(0), columns = List.filled(size, 0)
  loop {
    var product = Fraction.from_int(1)
    for row, column in columns {
      product = product.mul(entries[row * size + column])
      for earlier in columns[..row] {
        product = product.mul(Fraction.from_int((column - earlier).sign()))
      }
    }

    total = total.add(product)
    if not shape.advance(edit columns, List.filled(size, size)) { return total }
  }
}

// Each tensor's entries, each call or division that got a stand-in, and the arithmetic they're in.
pub data Evaluation { tensors: List<Dense>, calls: Set<Call>, arithmetic: Arithmetic }

type Evaluator {
  tensors: List<Dense>,
  arithmetic: Arithmetic,
  calls: Set<Call> = Set(),
  budget: Budget = Budget(),
}

fn Evaluator.reduced(self, take values: Dense) -> Dense {
  for edit value in values { value = @arithmetic.reduced(value) }
  values
}

fn Evaluator.stand_in(edit self, callee: Callee, take arguments: Dense) -> Value {
  call = Call { callee, arguments: @reduced(arguments) }
  @calls.add(call)
  Value { entries: [call.stand_in()] }
}

// Dividing by nothing but numbers is exact, unless they come to 0. Any other division is left to
// run time, so it gets a stand-in, as it does in the loops.
fn Evaluator.reciprocal(edit self, sum: Sum) -> Value {
  divisor = @sum(sum)
  if divisor.is_just_numbers and divisor.entries[0].reciprocal() is some(exact) {
    if not @arithmetic.can_hold(exact) { fail PrimeDividesDenominator {} }
    return Value { entries: [exact], is_just_numbers: true }
  }

  @stand_in(:reciprocal, divisor.entries)
}

fn Evaluator.factor(edit self, factor: Factor) -> Value {
  match factor {
    :number(number) => Value { entries: [Fraction.from_int(number)], is_just_numbers: true }
    :fraction(number) => Value { entries: [number], is_just_numbers: true }
    :tensor(id, _) => Value { entries: @tensors[id] }
    :delta(index, _) => Value { entries: identity_matrix(index.size) }
    :group(sum) => @sum(sum)
    :call(function, arguments) => {
      given = arguments.map(argument => copy @sum(argument).entries[0])
      @stand_in(:function(function), given)
    }
    :division(Division { dividend: none, divisor: :value(divisor) }) => @reciprocal(divisor)
    :division(_) => panic("direct evaluation takes the model as it was checked")
    :determinant(id, size) => Value { entries: [determinant(@tensors[id], size)] }
  }
}

fn Evaluator.operands_of(edit self, term: Term, indices: [Index]) -> List<Operand> {
  term.factors.map(factor => {
    positions = factor.indices().map(index => indices.find(index) else panic("a stray index"))
    Operand { value: @factor(factor), positions, sizes: sizes_of(factor.indices()) }
  })
}

fn Evaluator.sum(edit self, sum: Sum) -> Value {
  free_sizes = sizes_of(sum.free)
  var totals = List.filled(shape.entry_count(free_sizes), Fraction.from_int(0))
  var is_just_numbers = true
  for term in sum.terms {
    indices = copy sum.free + term.summed
    sizes = sizes_of(indices)
    operands = @operands_of(term, indices)
    if not operands.all(operand => operand.value.is_just_numbers) { is_just_numbers = false }
    if @arithmetic == :exact {
      @budget.spend(operands.map(each => each.value.entries[..]), sizes)
    }

    var point = List.filled(indices.size, 0)
    loop {
      var product = Fraction.from_int(if term.is_negative { -1 } else { 1 })
      for operand in operands {
        entry = operand.positions.map(position => point[position])
        product = product.mul(operand.value.entries[shape.offset_of(entry, operand.sizes)])
      }

      edit total = totals[shape.offset_of(point[..sum.free.size], free_sizes)]
      total = total.add(product)
      if not shape.advance(edit point, sizes) { break }
    }
  }

  Value { entries: totals, is_just_numbers }
}

fn evaluate_in(arithmetic: Arithmetic, model: Model, inputs: [Dense]) -> Evaluation {
  claim if succeeds { result.arithmetic == arithmetic }

  var evaluator = Evaluator { tensors: inputs, arithmetic }
  for formula in model.formulas {
    values = evaluator.sum(formula.value).entries
    evaluator.tensors[formula.target] = evaluator.reduced(values)
  }

  Evaluation { tensors: evaluator.tensors, calls: evaluator.calls, arithmetic }
}

// Takes what `test_inputs` returns, and fills in the other tensors. It starts in the arithmetic
// `first`, and starts again in the next one if that can't be used.
pub fn evaluate(model: Model, inputs: [Dense], first: Arithmetic = :exact) -> Evaluation {
  claim if result.arithmetic == :exact { first == :exact }

  var arithmetic = first
  loop {
    return evaluate_in(arithmetic, model, inputs) catch e {
      match e {
        ValuesTooLong(_) | PrimeDividesDenominator(_) => arithmetic = arithmetic.next()
      }

      continue
    }
  }
}
