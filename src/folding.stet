// Shortens a sum whose terms are equal by symmetry. In C[i,j,k,l] * e[k,l], the terms for k,l and
// for l,k are equal, so one of them is worked out and counted twice.
import ./algebra { Expression, Operand, Product, open_indices }
import ./group { Group }
import ./layout
import ./model { Index, sizes_of }
import ./shape
import ./symmetry

// Values of the summed indices, each of which stands for `weight` equal terms.
pub data Batch { weight: Int, rows: List<List<Int>> }

// Without batches, the sum runs over every value of its indices.
pub data Summation { indices: List<Index> = [], batches: List<Batch>? = none }

// A batch's terms are added up first, so its weight costs just one multiplication.
pub fn Summation.multiplications(self) -> Int {
  batches = @batches else return shape.entry_count(sizes_of(@indices))
  batches.sum(batch => batch.rows.size + if batch.weight == 1 { 0 } else { 1 })
}

// The sum that joins the product of `left` to the product of `right`.
pub fn summation(left: [Operand], right: [Operand], arrays: [Group]) -> Summation {
  theirs = open_indices(right)
  plain = Summation { indices: open_indices(left).filter(index => theirs.has(index)) }
  if plain.indices.size < 2 { return plain }

  operands = left + right
  term = Expression { free: plain.indices, products: [Product { coefficient: 1, operands }] }
  equal_under = symmetry.infer(term, arrays, held: open_indices(operands))
  if equal_under.is_trivial() { return plain }

  var rows_by_weight = Map<Int, List<List<Int>>>()
  for slot in layout.pack(sizes_of(plain.indices), equal_under).slots {
    rows_by_weight.get_or_insert(slot.copies, []).push(slot.first)
  }

  folded = Summation {
    ..plain,
    batches: rows_by_weight.map((weight, rows) => Batch { weight, rows }),
  }

  if folded.multiplications() < plain.multiplications() { folded } else { plain }
}
