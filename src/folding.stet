// Shortens a sum whose terms are equal by symmetry. In C[i,j,k,l] * e[k,l], the terms for k,l and
// for l,k are equal, so one of them is worked out and counted twice.
part proofs/folding

import ./algebra { Expression, Operand, Product, added, open_in, open_indices, product_of }
import ./evidence { have_symmetries }
import ./group { Group }
import ./layout { Packing, Slot }
import ./meaning { Point, Quantity, Values, sizes_in, summed_over, value }
import ./model { Index, Permutation, sizes_of, volume }
import ./orbits
import ./shape { nth_entry }
import ./symmetry

// Values of the summed indices, each of which stands for `weight` equal terms.
pub data Batch { weight: Int, rows: List<List<Int>> }

// Without batches, the sum runs over every value of its indices.
pub data Summation { indices: List<Index> = [], batches: List<Batch>? = none }

// A batch's terms are added up first, so its weight costs just one multiplication.
pub fn Summation.multiplications(self) -> Int {
  batches = @batches else return shape.entry_count(sizes_of(@indices))
  batches.sum(batch => batch.rows.size + if batch.weight == 1 { 0 } else { 1 })
}

pub spec fn Batch.total(
  self,
  indices: [Index],
  body: Quantity,
  point: Point,
  values: Values,
) -> Int {
  @weight * @rows.sum(row => value(body, point.set_all(indices, row), values))
}

pub spec fn Summation.total(self, body: Quantity, point: Point, values: Values) -> Int {
  batches = @batches else return value(summed_over(@indices, body), point, values)
  batches.sum(batch => batch.total(@indices, body, point, values))
}

// It comes to the same as adding up every term.
pub spec fn Summation.adds_up(self, body: Quantity, values: Values) -> Bool {
  every point: Point {
    @total(body, point, values) == value(summed_over(@indices, body), point, values)
  }
}

// Applied to the product of the two sides' values, it gives the value of the whole.
pub spec fn Summation.joins(self, left: [Operand], right: [Operand], values: Values) -> Bool {
  opaque
  every point: Point {
    @total(:times(product_of(left), product_of(right)), point, values)
      == value(product_of(left + right), point, values)
  }
}

fn batches_of(slots: [Slot]) -> List<Batch> {
  claim are_batches_of(result, slots)

  Set.of(slots.map(slot => slot.copies)).keys().map(weight => {
    Batch { weight, rows: slots.filter(slot => slot.copies == weight).map(slot => slot.first) }
  })
}

// The sum of a term over its free indices, folded if that saves anything.
// allow(slow-guard): the proof relies on this check, which only reads a few short lists.
fn sum_of(term: Expression, held: [Index], arrays: [Group]) -> Summation {
  require algebra.has_no_repeats(term.free)
  spec body = added(term.products, term.free + held)
  claim result.indices == term.free
  claim every values: Values {
    if have_symmetries(values, arrays) { result.adds_up(body, values) }
  }

  plain = Summation { indices: term.free }
  equal_under = symmetry.infer(term, arrays, held)
  if equal_under.is_trivial() { return plain }

  packing = layout.pack(sizes_of(plain.indices), equal_under)
  folded = Summation { indices: term.free, batches: batches_of(packing.slots) }
  prove every values: Values {
    if have_symmetries(values, arrays) { folded.adds_up(body, values) }
  } by {
    a_fold_adds_up(folded, packing, equal_under.generators, body, values)
  }

  if folded.multiplications() < plain.multiplications() { folded } else { plain }
}

// The sum that joins the product of `left` to the product of `right`.
pub fn summation(left: [Operand], right: [Operand], arrays: [Group]) -> Summation {
  claim every values: Values {
    if algebra.pair_up(left + right) and have_symmetries(values, arrays) {
      result.joins(left, right, values)
    }
  }

  theirs = open_indices(right)
  shared = open_indices(left).filter(index => theirs.has(index))
  if shared.size < 2 {
    plain = Summation { indices: shared }
    proof a_sum_joins(
      plain,
      left,
      right,
      algebra.contraction(left + right, plain.indices + open_in(left + right)),
    )
    return plain
  }

  operands = left + right
  held = open_indices(operands)
  term = Expression { free: shared, products: [Product { coefficient: 1, operands }] }
  sum = sum_of(term, held, arrays)
  proof a_sum_joins(sum, left, right, added(term.products, term.free + held))
  proof algebra.one_plain_product(term.products, term.free + held)
  sum
}
