// Writes the step that copies a symmetric 3 by 3 array and scales its shears. That's all that ever
// touches a `voigt(engineering)` input or output, so the other steps see nothing doubled.
import ./algebra { Operand, Source }
import ./fraction { Fraction }
import ./loops { Array, Place, Statement, Step, Value }
import ./model { Index }
import ./scalars
import ./steps

pub const half: Fraction = Fraction.from_int(2).reciprocal() else panic("2 isn't zero")

const i = Index { name: "i", size: 3 }
const j = Index { name: "j", size: 3 }

pub fn build(target: Int, source: Int, factor: Source, arrays: [Array]) -> Step {
  place: Place = :entry(target, [i, j])
  entry: Value = :stored(:entry(source, [i, j]))
  body: List<Statement> = [
    :list([i, j], [[0, 0], [1, 1], [2, 2]], [:assign(place, :set, [entry])]),
    :list(
      [i, j],
      [[0, 1], [1, 2], [0, 2]],
      [:assign(place, :set, [scalars.as_value(factor), entry])],
    ),
  ]

  scale = Operand { source: factor }
  formula = "{arrays[target].name}[i,j] = {arrays[source].name}[i,j]"
    + ", times {steps.spelled(scale, arrays)} off the diagonal"
  Step { target, reads: algebra.arrays_in([scale]) + [source], formula, body }
}
