// Writes the loops for one step, which adds up some parts for each stored entry of its target.
part proofs/steps

import ./algebra { Operand, multiplied }
import ./execution { State, after_all, after_one, after_turns, is_result_of }
import ./folding { Batch, Summation }
import ./layout { Layout }
import ./loops { Array, Operator, Place, Register, Statement, Step, Value }
import ./meaning { Point, Quantity, Values, sizes_in, summed_over, value }
import ./model { Index }
import ./permutation { Entry }
import ./readings { TermOrder }
import ./shape { is_entry }

// The product of one or two operands, added up over `summed`. It only counts toward the entries
// where both indices of each delta are equal.
pub data Part {
  operands: List<Operand>,
  summed: Summation = Summation {},
  deltas: List<Operand> = [],
  is_negative: Bool = false,
}

spec fn Part.signed_sum(self, point: Point, values: Values) -> Int {
  sum = @summed.total(multiplied(@operands), point, values)
  if @is_negative { -sum } else { sum }
}

pub spec fn Part.total(self, point: Point, values: Values) -> Int {
  value(multiplied(@deltas), point, values) * @signed_sum(point, values)
}

pub spec fn total_of(parts: [Part], point: Point, values: Values) -> Int {
  parts.sum(part => part.total(point, values))
}

spec fn is_right_at(
  point: Point,
  target: Int,
  free: [Index],
  parts: [Part],
  values: Values,
) -> Bool {
  values.at(target, point.entry(free)) == total_of(parts, point, values)
}

// Each stored entry of the target is the total of the parts there.
pub spec fn has_totals(
  values: Values,
  target: Int,
  storage: Layout,
  free: [Index],
  parts: [Part],
) -> Bool {
  every entry: Entry {
    if layout.is_stored(storage, entry) {
      is_right_at(Point.origin.set_all(free, entry.values), target, free, parts, values)
    }
  }
}

const total: Place = :register(:total)
const subtotal: Place = :register(:subtotal)

fn Part.factors(self) -> List<Value> {
  claim multiply_to(result, multiplied(@operands)) by {
    factors_stand_for_operands(result, @operands)
  }

  @operands.map(operand => match operand.source {
    :array(id) => Value.stored(:entry(id, operand.indices))
    :number(number) => Value.number(number)
    :delta(_) => panic("a delta is never multiplied")
  })
}

// Whether the part can be a total's first value, which saves adding it to zero.
fn Part.can_start(self) -> Bool {
  @summed == Summation {} and @deltas.is_empty() and not @is_negative
}

fn over_all(indices: [Index], take body: List<Statement>) -> List<Statement> {
  claim is_nest(result, indices, body)

  for index in reverse indices { body = [:count(index, body)] }

  body
}

fn Part.add_batch(self, batch: Batch, operator: Operator) -> List<Statement> {
  claim if operator != :set {
    is_batch(result, @summed.indices, batch, operator, multiplied(@operands))
  }

  indices = @summed.indices
  if batch.weight == 1 {
    return [:list(indices, batch.rows, [:assign(total, operator, @factors())])]
  }

  [
    :assign(subtotal, :set, [:number(0)]),
    :list(indices, batch.rows, [:assign(subtotal, :add, @factors())]),
    :assign(total, operator, [:number(batch.weight), :stored(subtotal)]),
  ]
}

fn Part.add_sum(self) -> List<Statement> {
  claim adds_part(result, self, [])

  operator: Operator = if @is_negative { :subtract } else { :add }
  batches = @summed.batches else {
    update: List<Statement> = [:assign(total, operator, @factors())]
    spec inner = update
    nest = over_all(@summed.indices, update)
    proof a_nest_adds_its_part(nest, inner, self, operator)
    return nest
  }

  spec term = multiplied(@operands)
  var body = List<Statement>()
  for at, batch in batches {
    more = @add_batch(batch, operator)
    proof one_more_batch(body, more, batches[..at], batch, @summed.indices, operator, term)
    body += more
  }

  body
}

fn Part.add_to_total(self) -> List<Statement> {
  claim adds_part(result, self, @deltas)

  var body = @add_sum()
  for at, delta in @deltas {
    invariant adds_part(body, self, @deltas[..at])

    Operand { source: :delta(_), indices: [first, second], .. } =
      delta else panic("only a delta is a condition")
    body = [:if_equal(first, second, body)]
  }

  body
}

// Stores the product of `first`, plus the other parts.
fn store_total(target: Int, free: [Index], first: Part, others: [Part]) -> List<Statement> {
  claim every values: Values {
    every point: Point {
      sum = value(multiplied(first.operands), point, values) + total_of(others, point, values)
      stores(result, values.at(target, point.entry(free)) == sum, point, values)
    }
  }

  var additions = List<Statement>()
  for at, part in others {
    more = part.add_to_total()
    proof one_more_part(additions, more, others[..at], part)
    additions += more
  }

  place: Place = :entry(target, free)
  start = first.factors()
  spec (factors, middle, term) = (start, additions, multiplied(first.operands))
  var body = List<Statement>()
  if additions.is_empty() {
    body.push(:assign(place, :set, start))
  } else {
    body.push(:assign(total, :set, start))
    body += additions
    body.push(:assign(place, :set, [:stored(total)]))
  }

  prove every values: Values {
    every point: Point {
      sum = value(term, point, values) + total_of(others, point, values)
      stores(body, values.at(target, point.entry(free)) == sum, point, values)
    }
  } by {
    a_total_is_stored(
      body,
      :entry(target, free),
      factors,
      middle,
      term,
      total_of(others, point, values),
      point,
      values,
    )
  }

  body
}

fn entry_statements(
  target: Int,
  free: [Index],
  parts: [Part],
  term_order: TermOrder,
) -> List<Statement> {
  claim every values: Values {
    every point: Point {
      stores(result, is_right_at(point, target, free, parts, values), point, values)
    }
  }

  var others = copy parts
  first = if parts.find_where(part => part.can_start()) is some(at)
      and term_order.may_start_at(at) {
    others.remove(at)
  } else {
    Part { operands: [Operand { source: :number(0) }] }
  }

  prove every values: Values {
    every point: Point {
      total_of(parts, point, values)
        == value(multiplied(first.operands), point, values) + total_of(others, point, values)
    }
  }

  store_total(target, free, first, others)
}

pub fn spelled(operand: Operand, arrays: [Array]) -> Text {
  name = match operand.source {
    :array(id) => arrays[id].name
    :number(number) => "{number}"
    :delta(_) => "delta"
  }

  if operand.indices.is_empty() { return name }
  "{name}[{operand.indices.map(index => index.name).join(",")}]"
}

fn formula_text(target: Operand, parts: [Part], arrays: [Array]) -> Text {
  var text = "{spelled(target, arrays)} ="
  for at, part in parts {
    text += if part.is_negative { " - " } else if at > 0 { " + " } else { " " }
    text += (part.operands + part.deltas).map(operand => spelled(operand, arrays)).join(" * ")
  }

  if parts.is_empty() { text + " 0" } else { text }
}

// allow(slow-guard): the proof relies on this check, which only reads a few short lists.
pub fn build(
  target: Int,
  free: [Index],
  parts: [Part],
  term_order: TermOrder,
  arrays: [Array],
) -> Step {
  require arrays.get(target)?.layout.sizes == model.sizes_of(free)
  claim result.target == target

  // The loops store the parts' total in each slot of the target, and store nothing else.
  claim every values: Values {
    is_result_of(values, result) == has_totals(values, target, arrays[target].layout, free, parts)
  }

  each_entry = entry_statements(target, free, parts, term_order)
  spec inner = each_entry
  body: List<Statement> = match arrays[target].layout.packing {
    some(packing) => [:list(free, packing.slots.map(slot => slot.first), each_entry)]
    none => over_all(free, each_entry)
  }

  formula = formula_text(Operand { source: :array(target), indices: free }, parts, arrays)
  reads = algebra.arrays_in(parts.flat_map(part => part.operands))
  step = Step { target, reads, formula, body }
  prove every values: Values {
    is_result_of(values, step) == has_totals(values, target, arrays[target].layout, free, parts)
  } by {
    a_step_stores_its_parts(step, inner, arrays[target].layout, free, parts, values)
  }

  step
}
