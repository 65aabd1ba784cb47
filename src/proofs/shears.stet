// Why six assignments scale all the shears of a symmetric matrix.
part of shears

pub spec fn is_symmetric_matrix(values: Values, array: Int) -> Bool {
  opaque
  (every entry: Entry {
    shape.is_entry(entry.values, [3, 3]) or values.at(array, entry.values) == 0
  })
    and values.at(array, [1, 0]) == values.at(array, [0, 1])
    and values.at(array, [2, 1]) == values.at(array, [1, 2])
    and values.at(array, [2, 0]) == values.at(array, [0, 2])
}

spec fn scale_of(factor: Source?, values: Values) -> Int {
  if factor is some(own) { looked_up(own, [], values) } else { 1 }
}

// The statement stores `scale` times each of these entries of the source.
spec fn copies(
  statement: Statement,
  rows: [List<Int>],
  target: Int,
  source: Int,
  scale: Int,
  values: Values,
) -> Bool {
  every state: State {
    if after_one(statement, :origin, values, state).stores_match {
      state.stores_match
        and every row in rows { values.at(target, row) == scale * values.at(source, row) }
    }
  }
}

spec fn is_copied(point: Point, target: Int, source: Int, scale: Int, values: Values) -> Bool {
  values.at(target, point.entry([i, j])) == scale * values.at(source, point.entry([i, j]))
}

proof fn a_list_copies(
  statement: Statement,
  rows: [List<Int>],
  target: Int,
  source: Int,
  scale: Int,
  values: Values,
) {
  require every row in rows { shape.is_entry(row, [3, 3]) }
  require statement is :list(indices, own, body)
    and indices == [i, j]
    and own == rows
    and every point: Point {
      steps.stores(body, is_copied(point, target, source, scale, values), point, values)
    }

  claim copies(statement, rows, target, source, scale, values)

  if statement is :list(indices, own, body) {
    turns = own.map(row => Point.origin.set_all(indices, row))
    steps.turns_store(body, turns, point => is_copied(point, target, source, scale, values), values)
    prove every at, row in rows { turns[at].entry([i, j]) == row }
  }
}

proof fn six_entries_give_the_rest(
  step: Step,
  target: Int,
  source: Int,
  scale: Int,
  values: Values,
) {
  require step.body is [first, second]
    and copies(first, diagonal, target, source, 1, values)
    and copies(second, above_diagonal, target, source, scale, values)
  require is_result_of(values, step)
  require is_symmetric_matrix(values, target), is_symmetric_matrix(values, source)
  claim are_scaled(values, target, values, source, scale)

  prove every state: State {
    after_all(step.body, :origin, values, state)
      == after_one(step.body[1], :origin, values, after_one(step.body[0], :origin, values, state))
  }

  prove every row in diagonal { values.at(target, row) == values.at(source, row) }
  prove every row in above_diagonal { values.at(target, row) == scale * values.at(source, row) }
  prove every row in 0..3 {
    every column in 0..3 {
      own = values.at(source, [row, column])
      values.at(target, [row, column]) == if row == column { own } else { scale * own }
    }
  }
}
