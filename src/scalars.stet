// Writes the step for a scalar that isn't a sum of products. Once it's worked out, the planner
// treats it like an input.
part proofs/scalars

import ./algebra { Operand, Source }
import ./division { Division, Divisor }
import ./execution { State, after_all, after_one, is_result_of }
import ./fraction { Fraction }
import ./functions { Function }
import ./loops { Array, Operator, Place, Statement, Step, Value }
import ./meaning { Point, Values, looked_up }
import ./model { Index }
import ./steps

pub type Scalar =
  | constant(Fraction)
  | call(Function, arguments: List<Source>)
  | division(Division<Source>)
  | determinant(array: Int, size: Int)

pub spec fn reciprocal_of(divisor: Divisor<Source>, values: Values) -> Int {
  match divisor {
    :value(source) => values.laws.result(:reciprocal, [looked_up(source, [], values)])
    :number(number) => meaning.value(meaning.reciprocal_of_number(number), :origin, values)
  }
}

pub spec fn Scalar.value(self, values: Values) -> Int {
  match self {
    :constant(number) => values.laws.constant(number)
    :call(function, arguments) => values.laws.result(
      :function(function),
      arguments.map(source => looked_up(source, [], values)),
    )
    :division(Division { dividend, divisor }) =>
      looked_up(dividend else :number(1), [], values) * reciprocal_of(divisor, values)
    :determinant(array, size) => values.determinant(array, size)
  }
}

pub fn as_value(source: Source) -> Value {
  match source {
    :array(id) => :stored(:entry(id, []))
    :number(number) => :number(number)
    :delta(_) => panic("a delta isn't a scalar")
  }
}

const total: Place = :register(:total)
const subtotal: Place = :register(:subtotal)

fn entry(matrix: Int, row: Index, column: Index) -> Value { :stored(:entry(matrix, [row, column])) }

// These determinants are loops of one turn, which gives the indices 0, 1 and 2 their names.
fn determinant_of_two(target: Int, matrix: Int) -> Statement {
  claim every values: Values { sets(result, target, values.determinant(matrix, 2), values) }

  (m, n) = (Index { name: "m", size: 2 }, Index { name: "n", size: 2 })
  :list(
    [m, n],
    [[0, 1]],
    [
      :assign(total, :set, [entry(matrix, m, m), entry(matrix, n, n)]),
      :assign(total, :subtract, [entry(matrix, m, n), entry(matrix, n, m)]),
      :assign(:entry(target, []), :set, [:stored(total)]),
    ],
  )
}

const i = Index { name: "i", size: 3 }
const j = Index { name: "j", size: 3 }
const k = Index { name: "k", size: 3 }

// Puts into the total an entry of the first row, times the minor of the other two columns.
fn cofactor_term(
  matrix: Int,
  operator: Operator,
  column: Index,
  left: Index,
  right: Index,
) -> List<Statement> {
  claim is_cofactor_term(result, matrix, operator, column, left, right)

  [
    :assign(subtotal, :set, [entry(matrix, j, left), entry(matrix, k, right)]),
    :assign(subtotal, :subtract, [entry(matrix, j, right), entry(matrix, k, left)]),
    :assign(total, operator, [entry(matrix, i, column), :stored(subtotal)]),
  ]
}

fn determinant_of_three(target: Int, matrix: Int) -> Statement {
  claim every values: Values { sets(result, target, values.determinant(matrix, 3), values) }

  first = cofactor_term(matrix, :set, i, j, k)
  second = cofactor_term(matrix, :subtract, j, i, k)
  third = cofactor_term(matrix, :add, k, i, j)
  proof cofactors_add_up(first, second, third, matrix)
  terms = first + second + third
  spec before = terms
  turn: Statement =
    :list([i, j, k], [[0, 1, 2]], terms + [:assign(:entry(target, []), :set, [:stored(total)])])
  prove every values: Values { sets(turn, target, values.determinant(matrix, 3), values) } by {
    one_turn_stores_its_total(turn, before, target, values.determinant(matrix, 3), values)
  }

  turn
}

fn Scalar.statement(self, target: Int) -> Statement {
  claim every values: Values { sets(result, target, @value(values), values) }

  match self {
    :constant(number) => :constant(target, number)
    :call(function, arguments) => :call(target, function, arguments.map(as_value))
    :division(Division { dividend, divisor }) => :divide(target, Division {
      dividend: dividend.map(as_value),
      divisor: match divisor {
        :value(source) => :value(as_value(source))
        :number(number) => :number(number)
      },
    })
    :determinant(matrix, 2) => determinant_of_two(target, matrix)
    :determinant(matrix, _) => determinant_of_three(target, matrix)
  }
}

fn arrays_among(sources: [Source]) -> List<Int> {
  algebra.arrays_in(sources.map(source => Operand { source }))
}

fn Scalar.reads(self) -> List<Int> {
  match self {
    :constant(_) => []
    :call(_, arguments) => arrays_among(arguments)
    :division(division) => division.operands().flat_map(source => arrays_among([source]))
    :determinant(matrix, _) => [matrix]
  }
}

fn name_of(source: Source, arrays: [Array]) -> Text { steps.spelled(Operand { source }, arrays) }

fn spelled_divisor(divisor: Divisor<Source>, arrays: [Array]) -> Text {
  match divisor {
    :value(source) => name_of(source, arrays)
    :number(number) => {
      digits = number.spelled()
      if digits.has('/') { "({digits})" } else { digits }
    }
  }
}

fn Scalar.spelled(self, arrays: [Array]) -> Text {
  match self {
    :constant(number) => number.spelled()
    :call(function, arguments) =>
      "{function.name}({arguments.map(source => name_of(source, arrays)).join(", ")})"
    :division(Division { dividend, divisor }) =>
      "{name_of(dividend else :number(1), arrays)} / {spelled_divisor(divisor, arrays)}"
    :determinant(matrix, _) => "det({arrays[matrix].name})"
  }
}

pub fn build(target: Int, scalar: Scalar, arrays: [Array]) -> Step {
  claim every values: Values {
    is_result_of(values, result) == (values.at(target, []) == scalar.value(values))
  } by {
    start = State { total: 0, subtotal: 0, stores_match: true }
    prove after_all(result.body, :origin, values, start).stores_match
      == (values.at(target, []) == scalar.value(values))
  }

  formula = "{arrays[target].name} = {scalar.spelled(arrays)}"
  Step { target, reads: scalar.reads(), formula, body: [scalar.statement(target)] }
}
