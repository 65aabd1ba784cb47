// What each piece of a step's loops does.
part of steps

spec fn is_added(before: State, after: State, register: Register, amount: Int) -> Bool {
  after.stores_match == before.stores_match and match register {
    :total => after.total == before.total + amount
    :subtotal => after.total == before.total and after.subtotal == before.subtotal + amount
  }
}

spec fn adds(
  body: [Statement],
  register: Register,
  amount: Int,
  point: Point,
  values: Values,
) -> Bool {
  every state: State {
    is_added(state, after_all(body, point, values, state), register, amount)
  }
}

// What these statements store matches `values` exactly if `is_right`.
pub spec fn stores(body: [Statement], is_right: Bool, point: Point, values: Values) -> Bool {
  every state: State {
    after_all(body, point, values, state).stores_match == (state.stores_match and is_right)
  }
}

spec fn multiply_to(factors: [Value], quantity: Quantity) -> Bool {
  every values: Values {
    every point: Point {
      every state: State {
        execution.product(factors, point, values, state) == value(quantity, point, values)
      }
    }
  }
}

spec fn sign_of(operator: Operator) -> Int {
  if operator == :subtract { -1 } else { 1 }
}

spec fn stands_for(factor: Value, operand: Operand) -> Bool {
  match factor {
    :number(number) => operand.source == :number(number)
    :stored(place) =>
      place is :entry(id, indices) and operand.source == :array(id) and operand.indices == indices
  }
}

proof fn factors_stand_for_operands(factors: [Value], operands: [Operand]) {
  require factors.size == operands.size,
    every at, factor in factors { stands_for(factor, operands[at]) }
  claim multiply_to(factors, multiplied(operands))

  if not factors.is_empty() {
    factors_stand_for_operands(factors[..factors.size - 1], operands[..factors.size - 1])
  }
}

pub proof fn bodies_join(first: [Statement], second: [Statement], point: Point, values: Values) {
  claim every state: State {
    after_all(first + second, point, values, state)
      == after_all(second, point, values, after_all(first, point, values, state))
  }

  if not second.is_empty() { bodies_join(first, second[..second.size - 1], point, values) }
}

// It's one statement, which adds the quantity to the register or takes it off.
spec fn is_update(
  body: [Statement],
  register: Register,
  operator: Operator,
  term: Quantity,
) -> Bool {
  body is [:assign(place, own, factors)]
    and place == :register(register)
    and own == operator
    and own != :set
    and multiply_to(factors, term)
}

proof fn terms_add_up(
  body: [Statement],
  register: Register,
  operator: Operator,
  term: Quantity,
  turns: [Point],
  values: Values,
) {
  spec amount = sign_of(operator) * turns.sum(turn => value(term, turn, values))

  require every turn in turns {
    adds(body, register, sign_of(operator) * value(term, turn, values), turn, values)
  }

  claim every state: State {
    is_added(state, after_turns(body, turns, values, state), register, amount)
  }
}

spec fn is_nest(loops: [Statement], indices: [Index], body: [Statement]) -> Bool {
  if indices.is_empty() { return loops == body }
  loops is [:count(index, inner)] and index == indices[0] and is_nest(inner, indices[1..], body)
}

proof fn a_nest_adds(
  nest: [Statement],
  indices: [Index],
  body: [Statement],
  operator: Operator,
  term: Quantity,
  point: Point,
  values: Values,
) {
  require is_nest(nest, indices, body), is_update(body, :total, operator, term)
  decreases indices.size
  claim adds(
    nest,
    :total,
    sign_of(operator) * value(summed_over(indices, term), point, values),
    point,
    values,
  )

  if not indices.is_empty() and nest is [:count(index, inner)] {
    rest = summed_over(indices[1..], term)
    turns = range_list(0, index.size).map(n => point.set(index, n))
    prove every turn in turns {
      adds(inner, :total, sign_of(operator) * value(rest, turn, values), turn, values)
    } by {
      a_nest_adds(inner, indices[1..], body, operator, term, turn, values)
    }

    terms_add_up(inner, :total, operator, rest, turns, values)
  }
}

spec fn is_list(
  statement: Statement,
  indices: [Index],
  batch: Batch,
  register: Register,
  operator: Operator,
  term: Quantity,
) -> Bool {
  statement is :list(own, rows, body)
    and own == indices
    and rows == batch.rows
    and is_update(body, register, operator, term)
}

proof fn a_list_adds(
  statement: Statement,
  indices: [Index],
  batch: Batch,
  register: Register,
  operator: Operator,
  term: Quantity,
  point: Point,
  values: Values,
) {
  spec amount = batch.rows.sum(row => value(term, point.set_all(indices, row), values))

  require is_list(statement, indices, batch, register, operator, term)

  claim every state: State {
    is_added(
      state,
      after_one(statement, point, values, state),
      register,
      sign_of(operator) * amount,
    )
  }

  if statement is :list(_, rows, body) {
    turns = rows.map(row => point.set_all(indices, row))

    terms_add_up(body, register, operator, term, turns, values)
  }
}

spec fn is_batch(
  body: [Statement],
  indices: [Index],
  batch: Batch,
  operator: Operator,
  term: Quantity,
) -> Bool {
  match body {
    [list] => batch.weight == 1 and is_list(list, indices, batch, :total, operator, term)
    [clear, list, scale] => clear == :assign(subtotal, :set, [:number(0)])
      and is_list(list, indices, batch, :subtotal, :add, term)
      and scale == :assign(total, operator, [:number(batch.weight), :stored(subtotal)])
    else => false
  }
}

proof fn a_batch_adds(
  body: [Statement],
  indices: [Index],
  batch: Batch,
  operator: Operator,
  term: Quantity,
  point: Point,
  values: Values,
) {
  spec amount = sign_of(operator) * batch.total(indices, term, point, values)

  require is_batch(body, indices, batch, operator, term), operator != :set

  claim adds(body, :total, amount, point, values)

  if body is [clear, list, scale] {
    a_list_adds(list, indices, batch, :subtotal, :add, term, point, values)
    prove every state: State {
      is_added(state, after_all(body, point, values, state), :total, amount)
    }
  } else {
    a_list_adds(body[0], indices, batch, :total, operator, term, point, values)
  }
}

proof fn additions_join(
  first: [Statement],
  mine: Int,
  second: [Statement],
  theirs: Int,
  point: Point,
  values: Values,
) {
  require adds(first, :total, mine, point, values), adds(second, :total, theirs, point, values)
  claim adds(first + second, :total, mine + theirs, point, values)

  bodies_join(first, second, point, values)
}

spec fn adds_batches(
  body: [Statement],
  batches: [Batch],
  indices: [Index],
  operator: Operator,
  term: Quantity,
) -> Bool {
  every values: Values {
    every point: Point {
      adds(
        body,
        :total,
        sign_of(operator) * batches.sum(batch => batch.total(indices, term, point, values)),
        point,
        values,
      )
    }
  }
}

proof fn one_more_batch(
  body: [Statement],
  more: [Statement],
  done: [Batch],
  batch: Batch,
  indices: [Index],
  operator: Operator,
  term: Quantity,
) {
  require adds_batches(body, done, indices, operator, term),
    is_batch(more, indices, batch, operator, term),
    operator != :set
  claim adds_batches(body + more, done + [batch], indices, operator, term)

  sign = sign_of(operator)
  prove every values: Values {
    every point: Point {
      adds(
        body + more,
        :total,
        sign * (done + [batch]).sum(each => each.total(indices, term, point, values)),
        point,
        values,
      )
    }
  } by {
    a_batch_adds(more, indices, batch, operator, term, point, values)
    earlier = done.sum(each => each.total(indices, term, point, values))
    additions_join(
      body,
      sign * earlier,
      more,
      sign * batch.total(indices, term, point, values),
      point,
      values,
    )
  }
}

// It adds the part to the total, if just these deltas are counted.
spec fn adds_part(body: [Statement], part: Part, deltas: [Operand]) -> Bool {
  every values: Values {
    every point: Point {
      adds(
        body,
        :total,
        value(multiplied(deltas), point, values) * part.signed_sum(point, values),
        point,
        values,
      )
    }
  }
}

proof fn a_nest_adds_its_part(
  nest: [Statement],
  body: [Statement],
  part: Part,
  operator: Operator,
) {
  require part.summed.batches is none,
    operator == if part.is_negative { Operator.subtract } else { Operator.add }
  require is_nest(nest, part.summed.indices, body),
    is_update(body, :total, operator, multiplied(part.operands))
  claim adds_part(nest, part, [])

  prove every values: Values {
    every point: Point {
      adds(nest, :total, part.signed_sum(point, values), point, values)
    }
  } by {
    a_nest_adds(nest, part.summed.indices, body, operator, multiplied(part.operands), point, values)
  }
}

spec fn adds_parts(body: [Statement], parts: [Part]) -> Bool {
  every values: Values {
    every point: Point {
      adds(body, :total, total_of(parts, point, values), point, values)
    }
  }
}

proof fn one_more_part(body: [Statement], more: [Statement], done: [Part], part: Part) {
  require adds_parts(body, done), adds_part(more, part, part.deltas)
  claim adds_parts(body + more, done + [part])

  prove every values: Values {
    every point: Point {
      adds(body + more, :total, total_of(done + [part], point, values), point, values)
    }
  } by {
    additions_join(
      body,
      total_of(done, point, values),
      more,
      part.total(point, values),
      point,
      values,
    )
  }
}

proof fn a_total_is_stored(
  body: [Statement],
  target: Place,
  start: [Value],
  additions: [Statement],
  first: Quantity,
  rest: Int,
  point: Point,
  values: Values,
) {
  spec is_right = target is :entry(array, free)
    and values.at(array, point.entry(free)) == value(first, point, values) + rest

  require target is :entry(_, _),
    multiply_to(start, first),
    adds(additions, :total, rest, point, values)
  require if additions.is_empty() {
    body == [:assign(target, :set, start)]
  } else {
    body
      == [Statement.assign(total, :set, start)]
        + additions
        + [Statement.assign(target, :set, [:stored(total)])]
  }

  claim stores(body, is_right, point, values)

  if not additions.is_empty() {
    opening = [Statement.assign(total, :set, start)]
    bodies_join(opening, additions, point, values)
  }
}

pub proof fn turns_store(
  body: [Statement],
  turns: [Point],
  is_right: fn(Point) -> Bool,
  values: Values,
) {
  require every turn in turns { stores(body, is_right(turn), turn, values) }
  claim every state: State {
    after_turns(body, turns, values, state).stores_match
      == (state.stores_match and every turn in turns { is_right(turn) })
  }

  if not turns.is_empty() { turns_store(body, turns[..turns.size - 1], is_right, values) }
}

spec fn is_right_throughout(point: Point, indices: [Index], is_right: fn(Point) -> Bool) -> Bool {
  if indices.is_empty() { return is_right(point) }
  every n in 0..indices[0].size {
    is_right_throughout(point.set(indices[0], n), indices[1..], is_right)
  }
}

proof fn a_nest_stores(
  nest: [Statement],
  indices: [Index],
  body: [Statement],
  is_right: fn(Point) -> Bool,
  point: Point,
  values: Values,
) {
  require is_nest(nest, indices, body),
    every turn: Point { stores(body, is_right(turn), turn, values) }
  decreases indices.size
  claim stores(nest, is_right_throughout(point, indices, is_right), point, values)

  if not indices.is_empty() and nest is [:count(index, inner)] {
    rest = indices[1..]
    turns = range_list(0, index.size).map(n => point.set(index, n))
    prove every turn in turns {
      stores(inner, is_right_throughout(turn, rest, is_right), turn, values)
    } by {
      a_nest_stores(inner, rest, body, is_right, turn, values)
    }

    turns_store(inner, turns, turn => is_right_throughout(turn, rest, is_right), values)
  }
}

proof fn a_nest_reaches_every_entry(
  point: Point,
  indices: [Index],
  entry: [Int],
  is_right: fn(Point) -> Bool,
) {
  require is_entry(entry, sizes_in(indices)), is_right_throughout(point, indices, is_right)
  decreases indices.size
  claim is_right(point.set_all(indices, entry))

  if not indices.is_empty() {
    a_nest_reaches_every_entry(point.set(indices[0], entry[0]), indices[1..], entry[1..], is_right)
  }
}

proof fn a_nest_reaches_only_entries(point: Point, indices: [Index], is_right: fn(Point) -> Bool) {
  require every entry: Entry {
    if is_entry(entry.values, sizes_in(indices)) { is_right(point.set_all(indices, entry.values)) }
  }

  decreases indices.size
  claim is_right_throughout(point, indices, is_right)

  if not indices.is_empty() {
    prove every n in 0..indices[0].size {
      is_right_throughout(point.set(indices[0], n), indices[1..], is_right)
    } by {
      prove every rest: Entry {
        if is_entry(rest.values, sizes_in(indices[1..])) {
          is_right(point.set(indices[0], n).set_all(indices[1..], rest.values))
        }
      } by {
        whole = Entry { values: [n] + rest.values }
        prove is_entry(whole.values, sizes_in(indices)) and whole.values[1..] == rest.values
      }

      a_nest_reaches_only_entries(point.set(indices[0], n), indices[1..], is_right)
    }
  }
}

proof fn a_step_stores_its_parts(
  step: Step,
  each_entry: [Statement],
  storage: Layout,
  free: [Index],
  parts: [Part],
  values: Values,
) {
  require storage.sizes == sizes_in(free)
  require every point: Point {
    stores(each_entry, is_right_at(point, step.target, free, parts, values), point, values)
  }

  require match storage.packing {
    some(packing) => step.body is [:list(indices, rows, body)]
      and indices == free
      and body == each_entry
      and rows == packing.slots.map(slot => slot.first)
    none => is_nest(step.body, free, each_entry)
  }

  claim is_result_of(values, step) == has_totals(values, step.target, storage, free, parts)

  (origin, target) = (Point.origin, step.target)
  if storage.packing is some(packing) {
    turns = packing.slots.map(slot => slot.first).map(row => origin.set_all(free, row))
    turns_store(each_entry, turns, point => is_right_at(point, target, free, parts, values), values)
  } else {
    a_nest_stores(
      step.body,
      free,
      each_entry,
      point => is_right_at(point, target, free, parts, values),
      origin,
      values,
    )
    if has_totals(values, target, storage, free, parts) {
      a_nest_reaches_only_entries(
        origin,
        free,
        point => is_right_at(point, target, free, parts, values),
      )
    }

    if is_right_throughout(origin, free, point => is_right_at(point, target, free, parts, values)) {
      prove every entry: Entry {
        if layout.is_stored(storage, entry) {
          is_right_at(origin.set_all(free, entry.values), target, free, parts, values)
        }
      } by {
        a_nest_reaches_every_entry(
          origin,
          free,
          entry.values,
          point => is_right_at(point, target, free, parts, values),
        )
      }
    }
  }

  prove after_all(step.body, origin, values, State {
    total: 0,
    subtotal: 0,
    stores_match: true,
  }).stores_match == has_totals(values, target, storage, free, parts)
}
