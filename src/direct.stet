// Evaluates formulas just as they're written, in exact fractions and with every tensor stored in
// full. This is the reference for the loops, so it must use nothing of the planner's. A call, or a
// division that's left to run time, gets its stand-in.
import random
import ./fraction { Fraction }
import ./functions { Call, Function }
import ./model { Index, Model, Sum, Tensor, Term, sizes_of }
import ./shape

// Every entry of a tensor, by its offset.
pub type Dense = List<Fraction>

// A wrong formula of degree d agrees with the right one on at most d in two billion draws.
const largest_test_value = 1_000_000_000

// Returns random entries that have the tensor's declared symmetry.
fn test_array(tensor: Tensor, edit rng: random.Rng) -> Dense {
  var values: List<Int?> = List.filled(shape.entry_count(tensor.sizes), none)
  for start in 0..values.size {
    if values[start] is not none { continue }
    value = rng.between(-largest_test_value, largest_test_value)
    var equals: List<Int> = [start]
    while equals.pop() is some(offset) {
      if values[offset] is not none { continue }
      values[offset] = value
      entry = shape.entry_at(offset, tensor.sizes)
      for order in tensor.symmetries {
        equals.push(shape.offset_of(order.map(from => entry[from]), tensor.sizes))
      }
    }
  }

  values.map(value => Fraction.from_int(value else panic("every entry was filled")))
}

// Returns an array for each tensor. Only the inputs' have entries.
pub fn test_inputs(model: Model, edit rng: random.Rng) -> List<Dense> {
  model.tensors.map(tensor => if tensor.role == :input { test_array(tensor, edit rng) } else { [] })
}

// A factor's entries, and where its indices are among the term's.
type Operand { values: Dense, positions: List<Int>, sizes: List<Int> }

fn identity_matrix(size: Int) -> Dense {
  List.filled_by(
    size * size,
    offset => Fraction.from_int(if offset / size == offset % size { 1 } else { 0 }),
  )
}

// Adds up a product for each way to give every row a column of its own.
fn determinant(entries: Dense, size: Int) -> Fraction {
  var total = Fraction.from_int(0), columns = List.filled(size, 0)
  loop {
    var product = Fraction.from_int(1)
    for row, column in columns {
      product = product.mul(entries[row * size + column])
      for earlier in columns[..row] {
        product = product.mul(Fraction.from_int((column - earlier).sign()))
      }
    }

    total = total.add(product)
    if not shape.advance(edit columns, List.filled(size, size)) { return total }
  }
}

// Each tensor's entries, and each call or division that got a stand-in.
pub data Evaluation { tensors: List<Dense>, calls: Set<Call> }

// `lookups` counts the factors so far that weren't just numbers.
type Evaluator { tensors: List<Dense>, calls: Set<Call> = Set(), lookups: Int = 0 }

fn Evaluator.looked_up(edit self, take values: Dense) -> Dense {
  @lookups += 1
  values
}

fn Evaluator.call(edit self, function: Function, arguments: [Sum]) -> Dense {
  lookups = @lookups
  call = Call { function, arguments: arguments.map(argument => copy @sum(argument)[0]) }
  divides_by_number = function == :reciprocal and @lookups == lookups
  if divides_by_number and call.arguments[0].reciprocal() is some(exact) { return [exact] }
  @calls.add(call)
  @looked_up([call.stand_in()])
}

fn Evaluator.operands_of(edit self, term: Term, indices: [Index]) -> List<Operand> {
  term.factors.map(factor => {
    values: Dense = match factor {
      :number(number) => [Fraction.from_int(number)]
      :fraction(number) => [number]
      :tensor(id, _) => @looked_up(copy @tensors[id])
      :delta(index, _) => @looked_up(identity_matrix(index.size))
      :group(sum) => @sum(sum)
      :call(function, arguments) => @call(function, arguments)
      :determinant(id, size) => @looked_up([determinant(@tensors[id], size)])
    }

    positions = factor.indices().map(index => indices.find(index) else panic("a stray index"))
    Operand { values, positions, sizes: sizes_of(factor.indices()) }
  })
}

fn Evaluator.sum(edit self, sum: Sum) -> Dense {
  free_sizes = sizes_of(sum.free)
  var totals = List.filled(shape.entry_count(free_sizes), Fraction.from_int(0))
  for term in sum.terms {
    indices = copy sum.free + term.summed
    sizes = sizes_of(indices)
    operands = @operands_of(term, indices)
    var point = List.filled(indices.size, 0)
    loop {
      var product = Fraction.from_int(if term.is_negative { -1 } else { 1 })
      for operand in operands {
        entry = operand.positions.map(position => point[position])
        product = product.mul(operand.values[shape.offset_of(entry, operand.sizes)])
      }

      edit total = totals[shape.offset_of(point[..sum.free.size], free_sizes)]
      total = total.add(product)
      if not shape.advance(edit point, sizes) { break }
    }
  }

  totals
}

// Takes what `test_inputs` returns, and fills in the other tensors.
pub fn evaluate(model: Model, inputs: [Dense]) -> Evaluation {
  var evaluator = Evaluator { tensors: inputs }
  for formula in model.formulas {
    evaluator.tensors[formula.target] = evaluator.sum(formula.value)
  }

  Evaluation { tensors: evaluator.tensors, calls: evaluator.calls }
}
