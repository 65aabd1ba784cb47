// What the statements for a scalar do.
part of scalars

// The statement stores this number in the target, and stores nothing else.
spec fn sets(statement: Statement, target: Int, number: Int, values: Values) -> Bool {
  every state: State {
    after_one(statement, :origin, values, state).stores_match
      == (state.stores_match and values.at(target, []) == number)
  }
}

spec fn entry_at(matrix: Int, row: Index, column: Index, point: Point, values: Values) -> Int {
  values.at(matrix, [point.at(row), point.at(column)])
}

spec fn is_cofactor_term(
  body: [Statement],
  matrix: Int,
  operator: Operator,
  column: Index,
  left: Index,
  right: Index,
) -> Bool {
  every values: Values {
    every point: Point {
      every state: State {
        after = after_all(body, point, values, state)
        minor = entry_at(matrix, j, left, point, values) * entry_at(matrix, k, right, point, values)
          - entry_at(matrix, j, right, point, values) * entry_at(matrix, k, left, point, values)
        amount = entry_at(matrix, i, column, point, values) * minor
        after.stores_match == state.stores_match
          and after.total == match operator {
            :set => amount
            :add => state.total + amount
            :subtract => state.total - amount
          }
      }
    }
  }
}

spec fn only_turn() -> Point { Point.origin.set_all([i, j, k], [0, 1, 2]) }

// In the loop's turn, these statements leave this number in the total, and store nothing.
spec fn come_to(terms: [Statement], number: Int, values: Values) -> Bool {
  every state: State {
    after = after_all(terms, only_turn(), values, state)
    after.stores_match == state.stores_match and after.total == number
  }
}

proof fn cofactors_add_up(
  first: [Statement],
  second: [Statement],
  third: [Statement],
  matrix: Int,
) {
  require is_cofactor_term(first, matrix, :set, i, j, k)
  require is_cofactor_term(second, matrix, :subtract, j, i, k)
  require is_cofactor_term(third, matrix, :add, k, i, j)
  claim every values: Values {
    come_to(first + second + third, values.determinant(matrix, 3), values)
  } by {
    prove only_turn().at(i) == 0 and only_turn().at(j) == 1 and only_turn().at(k) == 2
    steps.bodies_join(first, second, only_turn(), values)
    steps.bodies_join(first + second, third, only_turn(), values)
  }
}

proof fn one_turn_stores_its_total(
  turn: Statement,
  terms: [Statement],
  target: Int,
  number: Int,
  values: Values,
) {
  require come_to(terms, number, values)
  require turn is :list(indices, [row], body)
    and indices == [i, j, k]
    and row == [0, 1, 2]
    and body == terms + [:assign(:entry(target, []), :set, [:stored(total)])]
  claim sets(turn, target, number, values)
}
