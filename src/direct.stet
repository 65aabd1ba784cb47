// Evaluates formulas just as they're written, in exact fractions and with every tensor stored in
// full. This is the reference for the loops, so it must use nothing of the planner's. A call, or a
// division that's left to run time, gets its stand-in. If the values grow too long, it starts again
// with their remainders.
import big { Nat }
import random
import ./arithmetic { Arithmetic }
import ./fraction { Fraction }
import ./functions { Call, Function }
import ./model { Index, Model, Sum, Tensor, Term, sizes_of }
import ./shape

// Every entry of a tensor, by its offset.
pub type Dense = List<Fraction>

// A wrong formula of degree d agrees with the right one on at most d in two billion draws.
const largest_test_value = 1_000_000_000

// Returns random entries that have the tensor's declared symmetry.
fn test_array(tensor: Tensor, edit rng: random.Rng) -> Dense {
  var values: List<Int?> = List.filled(shape.entry_count(tensor.sizes), none)
  for start in 0..values.size {
    if values[start] is not none { continue }
    value = rng.between(-largest_test_value, largest_test_value)
    var equals: List<Int> = [start]
    while equals.pop() is some(offset) {
      if values[offset] is not none { continue }
      values[offset] = value
      entry = shape.entry_at(offset, tensor.sizes)
      for order in tensor.symmetries {
        equals.push(shape.offset_of(order.map(from => entry[from]), tensor.sizes))
      }
    }
  }

  values.map(value => Fraction.from_int(value else panic("every entry was filled")))
}

// Returns an array for each tensor. Only the inputs' have entries.
pub fn test_inputs(model: Model, edit rng: random.Rng) -> List<Dense> {
  model.tensors.map(tensor => if tensor.role == :input { test_array(tensor, edit rng) } else { [] })
}

// A factor's entries, and where its indices are among the term's.
type Operand { values: Dense, positions: List<Int>, sizes: List<Int> }

fn identity_matrix(size: Int) -> Dense {
  List.filled_by(
    size * size,
    offset => Fraction.from_int(if offset / size == offset % size { 1 } else { 0 }),
  )
}

// Adds up a product for each way to give every row a column of its own.
fn determinant(entries: Dense, size: Int) -> Fraction {
  var total = Fraction.from_int(0), columns = List.filled(size, 0)
  loop {
    var product = Fraction.from_int(1)
    for row, column in columns {
      product = product.mul(entries[row * size + column])
      for earlier in columns[..row] {
        product = product.mul(Fraction.from_int((column - earlier).sign()))
      }
    }

    total = total.add(product)
    if not shape.advance(edit columns, List.filled(size, size)) { return total }
  }
}

// Each tensor's entries, each call or division that got a stand-in, and the arithmetic they're in.
pub data Evaluation { tensors: List<Dense>, calls: Set<Call>, arithmetic: Arithmetic }

type Evaluator {
  tensors: List<Dense>,
  arithmetic: Arithmetic,
  calls: Set<Call> = Set(),
  // The factors so far that weren't just numbers.
  lookups: Int = 0,
  // The work so far on long values, in multiplications of one word by another.
  long_work: F64 = 0.0,
}

// The values are too long to keep exact, or else a divisor is a multiple of the prime.
type NeedsOtherArithmetic {}

// Values are long from this many words of 64 bits, and too long once they've taken this much work,
// which is up to about a second.
const long_value = 32.0
const most_long_work = 2e9

// Keeping a fraction in its lowest terms is about this much slower than multiplying.
const cost_of_cancelling = 10.0

fn words_in(number: Nat) -> F64 { F64(number.bit_length()) / 64.0 }

// Counts the work for a term, before it's done.
fn Evaluator.spend(edit self, operands: [Operand], sizes: [Int]) {
  if @arithmetic != :exact { return }
  var length = 0.0, denominators = 0.0, work = 0.0
  for operand in operands {
    own = operand.values.map(value => words_in(value.numerator.magnitude)).max() else 0.0
    below = operand.values.map(value => words_in(value.denominator().magnitude)).max() else 0.0
    work += length * (own + below)
    length += own + below
    denominators += below
  }

  if length < long_value { return }
  work += cost_of_cancelling * length * denominators
  for size in sizes { work *= F64(size) }
  @long_work += work
  if @long_work > most_long_work { fail NeedsOtherArithmetic {} }
}

fn Evaluator.reduced(self, take values: Dense) -> Dense {
  for edit value in values { value = @arithmetic.reduced(value) }
  values
}

fn Evaluator.looked_up(edit self, take values: Dense) -> Dense {
  @lookups += 1
  values
}

fn Evaluator.call(edit self, function: Function, arguments: [Sum]) -> Dense {
  lookups = @lookups
  given = arguments.map(argument => copy @sum(argument)[0])
  divides_by_number = function == :reciprocal and @lookups == lookups
  if divides_by_number and given[0].reciprocal() is some(exact) {
    if not @arithmetic.can_hold(exact) { fail NeedsOtherArithmetic {} }
    return [exact]
  }

  call = Call { function, arguments: @reduced(given) }
  @calls.add(call)
  @looked_up([call.stand_in()])
}

fn Evaluator.operands_of(edit self, term: Term, indices: [Index]) -> List<Operand> {
  term.factors.map(factor => {
    values: Dense = match factor {
      :number(number) => [Fraction.from_int(number)]
      :fraction(number) => [number]
      :tensor(id, _) => @looked_up(copy @tensors[id])
      :delta(index, _) => @looked_up(identity_matrix(index.size))
      :group(sum) => @sum(sum)
      :call(function, arguments) => @call(function, arguments)
      :determinant(id, size) => @looked_up([determinant(@tensors[id], size)])
    }

    positions = factor.indices().map(index => indices.find(index) else panic("a stray index"))
    Operand { values, positions, sizes: sizes_of(factor.indices()) }
  })
}

fn Evaluator.sum(edit self, sum: Sum) -> Dense {
  free_sizes = sizes_of(sum.free)
  var totals = List.filled(shape.entry_count(free_sizes), Fraction.from_int(0))
  for term in sum.terms {
    indices = copy sum.free + term.summed
    sizes = sizes_of(indices)
    operands = @operands_of(term, indices)
    @spend(operands, sizes)
    var point = List.filled(indices.size, 0)
    loop {
      var product = Fraction.from_int(if term.is_negative { -1 } else { 1 })
      for operand in operands {
        entry = operand.positions.map(position => point[position])
        product = product.mul(operand.values[shape.offset_of(entry, operand.sizes)])
      }

      edit total = totals[shape.offset_of(point[..sum.free.size], free_sizes)]
      total = total.add(product)
      if not shape.advance(edit point, sizes) { break }
    }
  }

  totals
}

fn evaluate_in(arithmetic: Arithmetic, model: Model, inputs: [Dense]) -> Evaluation {
  claim if succeeds { result.arithmetic == arithmetic }

  var evaluator = Evaluator { tensors: inputs, arithmetic }
  for formula in model.formulas {
    values = evaluator.sum(formula.value)
    evaluator.tensors[formula.target] = evaluator.reduced(values)
  }

  Evaluation { tensors: evaluator.tensors, calls: evaluator.calls, arithmetic }
}

// Takes what `test_inputs` returns, and fills in the other tensors. It tries `first` first.
pub fn evaluate(model: Model, inputs: [Dense], first: Arithmetic = :exact) -> Evaluation {
  claim if result.arithmetic == :exact { first == :exact }

  var arithmetic = first
  loop {
    return evaluate_in(arithmetic, model, inputs) catch NeedsOtherArithmetic(_) {
      arithmetic = arithmetic.next()
      continue
    }
  }
}
