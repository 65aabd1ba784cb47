// Writes the step that copies a symmetric 3 by 3 array and scales its shears. That's all that ever
// touches a `voigt(engineering)` input or output, so the other steps see nothing doubled.
part proofs/shears

import ./algebra { Operand, Source }
import ./execution { State, after_all, after_one, is_result_of }
import ./fraction { Fraction }
import ./loops { Array, Place, Statement, Step, Value }
import ./meaning { Point, Values, looked_up }
import ./model { Index }
import ./permutation { Entry }
import ./scalars
import ./shape
import ./steps

pub const half: Fraction = Fraction.from_int(2).reciprocal() else panic("2 isn't zero")

// The target has the source's diagonal, and `factor` times each of its other entries.
pub spec fn are_scaled(
  mine: Values,
  target: Int,
  theirs: Values,
  source: Int,
  factor: Int,
) -> Bool {
  opaque
  every entry: Entry {
    own = theirs.at(source, entry.values)
    is_shear = entry.values is [row, column] and row != column
    mine.at(target, entry.values) == if is_shear { factor * own } else { own }
  }
}

const i = Index { name: "i", size: 3 }
const j = Index { name: "j", size: 3 }
const diagonal: List<List<Int>> = [[0, 0], [1, 1], [2, 2]]
const above_diagonal: List<List<Int>> = [[0, 1], [1, 2], [0, 2]]

// A loop that copies these entries, times the factor if there is one.
fn copy_entries(rows: [List<Int>], target: Int, source: Int, factor: Source?) -> Statement {
  proved require every row in rows { shape.is_entry(row, [3, 3]) }
  claim every values: Values {
    copies(result, rows, target, source, scale_of(factor, values), values)
  } by {
    a_list_copies(result, rows, target, source, scale_of(factor, values), values)
  }

  entry: Value = :stored(:entry(source, [i, j]))
  factors: List<Value> = if factor is some(own) { [scalars.as_value(own), entry] } else { [entry] }
  :list([i, j], rows, [:assign(:entry(target, [i, j]), :set, factors)])
}

pub fn build(target: Int, source: Int, factor: Source, arrays: [Array]) -> Step {
  claim every values: Values {
    if is_result_of(values, result)
        and is_symmetric_matrix(values, target)
        and is_symmetric_matrix(values, source) {
      are_scaled(values, target, values, source, looked_up(factor, [], values))
    }
  } by {
    six_entries_give_the_rest(result, target, source, looked_up(factor, [], values), values)
  }

  body: List<Statement> = [
    copy_entries(diagonal, target, source, none),
    copy_entries(above_diagonal, target, source, factor),
  ]

  scale = Operand { source: factor }
  formula = "{arrays[target].name}[i,j] = {arrays[source].name}[i,j]"
    + ", times {steps.spelled(scale, arrays)} off the diagonal"
  Step { target, reads: algebra.arrays_in([scale]) + [source], formula, body }
}
