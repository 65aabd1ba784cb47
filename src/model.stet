// A formula file that has passed its checks.
import ./division { Division }
import ./fraction { Fraction }
import ./functions { Function }

// The emitted C counts a tensor's entries in an int.
pub const max_entries = 2_147_483_647

// A rearrangement of a tensor's indices: position n takes the index at position `it[n]`.
pub type Permutation = List<Int>

pub type Role = input | output | intermediate

// How the caller holds a tensor.
pub type Notation =
  | by_rows      // with the last index changing fastest
  | voigt        // as xx, yy, zz, xy, yz, zx
  | engineering  // the same, with the shears doubled

// `symmetries` are the rearrangements that were declared to leave the tensor as it is.
pub data Tensor {
  name: Text,
  role: Role,
  sizes: List<Int>,
  symmetries: List<Permutation> = [],
  notation: Notation = :by_rows,
}

// Within a term, including its parentheses, a name stands for just one index.
pub data Index { name: Text, size: Int }

pub type Factor =
  | number(Int)
  | fraction(Fraction)
  | tensor(id: Int, indices: List<Index>)
  | delta(Index, Index)
  | group(Sum)
  | call(Function, arguments: List<Sum>)
  | division(Division<Sum>)
  | determinant(id: Int, size: Int)

pub data Term { is_negative: Bool, factors: List<Factor>, summed: List<Index> }
pub data Sum { free: List<Index>, terms: List<Term> }

// `value.free` is in the order of the left side. `at` is where the formula starts in the file.
pub data Formula { target: Int, value: Sum, at: Size }

// A tensor's id is its position in `tensors`. A formula only reads inputs and earlier results.
pub data Model { tensors: List<Tensor> = [], formulas: List<Formula> = [] }

pub fn Factor.indices(self) -> List<Index> {
  match self {
    :number(_) | :fraction(_) | :call(_, _) | :division(_) | :determinant(_, _) => []
    :tensor(_, indices) => indices
    :delta(first, second) => [first, second]
    :group(sum) => sum.free
  }
}

// The sums directly inside a factor.
pub fn Factor.sums(self) -> List<read Sum> {
  match self {
    :number(_) | :fraction(_) | :tensor(_, _) | :delta(_, _) | :determinant(_, _) => []
    :group(sum) => [sum]
    :call(_, arguments) => List.filled_by(arguments.size, at => arguments[at])
    :division(division) => division.operands()
  }
}

pub fn Factor.divides_at_run_time(self) -> Bool {
  self is :division(Division { divisor: :value(_), .. })
}

// Looks at every depth.
pub fn Sum.has_factor(self, is_wanted: fn(Factor) -> Bool) -> Bool {
  @terms.any(term => term.factors.any(factor => {
    is_wanted(factor) or factor.sums().any(inner => inner.has_factor(is_wanted))
  }))
}

// `det` doesn't count as a call. Once the numbers are combined, nor does dividing by one count.
pub fn Model.divides_or_calls(self) -> Bool {
  @formulas.any(formula => {
    formula.value.has_factor(factor => factor is :call(_, _) or factor.divides_at_run_time())
  })
}

pub fn sizes_of(indices: [Index]) -> List<Int> { indices.map(index => index.size) }

pub spec fn volume(sizes: [Int]) -> Int {
  last = sizes.last() else return 1
  volume(sizes[..sizes.size - 1]) * last
}

// Returns none if a tensor of these sizes would have more than `max_entries` entries.
pub fn checked_entry_count(sizes: [Int]) -> Int? {
  claim if result is some(count) { count == volume(sizes) }

  var count = 1
  for size in sizes {
    count = try count.checked_mul(size)
    if count > max_entries { return none }
  }

  count
}
