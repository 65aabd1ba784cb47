// Writes the step for a scalar that isn't a sum of products. Once it's worked out, the planner
// treats it like an input.
import ./execution { is_result_of }
import ./fraction { Fraction }
import ./loops { Array, Step }
import ./meaning { Values }

pub type Scalar = constant(Fraction)

pub spec fn Scalar.value(self, values: Values) -> Int {
  match self {
    :constant(number) => values.laws.constant(number)
  }
}

pub fn build(target: Int, scalar: Scalar, arrays: [Array]) -> Step {
  claim every values: Values {
    is_result_of(values, result) == (values.at(target, []) == scalar.value(values))
  }

  name = arrays[target].name
  match scalar {
    :constant(number) => Step {
      target,
      reads: [],
      formula: "{name} = {number.spelled()}",
      body: [:constant(target, number)],
    }
  }
}
