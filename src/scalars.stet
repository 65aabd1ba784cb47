// Writes the step for a scalar that isn't a sum of products. Once it's worked out, the planner
// treats it like an input.
import ./algebra { Operand, Source }
import ./execution { is_result_of }
import ./fraction { Fraction }
import ./functions { Function }
import ./loops { Array, Place, Statement, Step, Value }
import ./meaning { Values, looked_up }
import ./model { Index }
import ./steps

pub type Scalar =
  | constant(Fraction)
  | call(Function, arguments: List<Source>)
  | determinant(array: Int, size: Int)

pub spec fn Scalar.value(self, values: Values) -> Int {
  match self {
    :constant(number) => values.laws.constant(number)
    :call(function, arguments) =>
      values.laws.result(function, arguments.map(source => looked_up(source, [], values)))
    :determinant(array, size) => values.determinant(array, size)
  }
}

fn as_value(source: Source) -> Value {
  match source {
    :array(id) => :stored(:entry(id, []))
    :number(number) => :number(number)
    :delta(_) => panic("a delta isn't a scalar")
  }
}

const total: Place = :register(:total)
const subtotal: Place = :register(:subtotal)

fn entry(matrix: Int, row: Index, column: Index) -> Value { :stored(:entry(matrix, [row, column])) }

// Leaves in `subtotal` the determinant of rows j and k, and these two columns.
fn minor(matrix: Int, j: Index, k: Index, left: Index, right: Index) -> List<Statement> {
  [
    :assign(subtotal, :set, [entry(matrix, j, left), entry(matrix, k, right)]),
    :assign(subtotal, :subtract, [entry(matrix, j, right), entry(matrix, k, left)]),
  ]
}

// Expands along the first row. The loop has one turn, which gives the indices 0, 1 and 2 their
// names.
fn determinant(target: Int, matrix: Int, size: Int) -> Statement {
  (i, j, k) = (Index { name: "i", size }, Index { name: "j", size }, Index { name: "k", size })
  place: Place = :entry(target, [])
  if size == 2 {
    return :list(
      [i, j],
      [[0, 1]],
      minor(matrix, i, j, i, j) + [:assign(place, :set, [:stored(subtotal)])],
    )
  }

  var body = minor(matrix, j, k, j, k)
  body.push(:assign(total, :set, [entry(matrix, i, i), :stored(subtotal)]))
  body += minor(matrix, j, k, i, k)
  body.push(:assign(total, :subtract, [entry(matrix, i, j), :stored(subtotal)]))
  body += minor(matrix, j, k, i, j)
  body.push(:assign(total, :add, [entry(matrix, i, k), :stored(subtotal)]))
  body.push(:assign(place, :set, [:stored(total)]))
  :list([i, j, k], [[0, 1, 2]], body)
}

pub fn build(target: Int, scalar: Scalar, arrays: [Array]) -> Step {
  claim every values: Values {
    is_result_of(values, result) == (values.at(target, []) == scalar.value(values))
  }

  name = arrays[target].name
  match scalar {
    :constant(number) => Step {
      target,
      reads: [],
      formula: "{name} = {number.spelled()}",
      body: [:constant(target, number)],
    }
    :call(function, arguments) => {
      operands = arguments.map(source => Operand { source })
      Step {
        target,
        reads: algebra.arrays_in(operands),
        formula: "{name} = {function.spelled(operands.map(operand => steps.spelled(operand, arrays)))}",
        body: [:call(target, function, arguments.map(as_value))],
      }
    }
    :determinant(matrix, size) => Step {
      target,
      reads: [matrix],
      formula: "{name} = det({arrays[matrix].name})",
      body: [determinant(target, matrix, size)],
    }
  }
}
