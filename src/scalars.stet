// Writes the step for a scalar that isn't a sum of products. Once it's worked out, the planner
// treats it like an input.
import ./algebra { Operand, Source }
import ./execution { is_result_of }
import ./fraction { Fraction }
import ./functions { Function }
import ./loops { Array, Step, Value }
import ./meaning { Values, looked_up }
import ./steps

pub type Scalar = constant(Fraction) | call(Function, arguments: List<Source>)

pub spec fn Scalar.value(self, values: Values) -> Int {
  match self {
    :constant(number) => values.laws.constant(number)
    :call(function, arguments) =>
      values.laws.result(function, arguments.map(source => looked_up(source, [], values)))
  }
}

fn as_value(source: Source) -> Value {
  match source {
    :array(id) => :stored(:entry(id, []))
    :number(number) => :number(number)
    :delta(_) => panic("a delta isn't a scalar")
  }
}

pub fn build(target: Int, scalar: Scalar, arrays: [Array]) -> Step {
  claim every values: Values {
    is_result_of(values, result) == (values.at(target, []) == scalar.value(values))
  }

  name = arrays[target].name
  match scalar {
    :constant(number) => Step {
      target,
      reads: [],
      formula: "{name} = {number.spelled()}",
      body: [:constant(target, number)],
    }
    :call(function, arguments) => {
      operands = arguments.map(source => Operand { source })
      Step {
        target,
        reads: algebra.arrays_in(operands),
        formula: "{name} = {function.spelled(operands.map(operand => steps.spelled(operand, arrays)))}",
        body: [:call(target, function, arguments.map(as_value))],
      }
    }
  }
}
