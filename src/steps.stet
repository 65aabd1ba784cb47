// Writes the loops for one step, which adds up some parts for each stored entry of its target.
import ./algebra { Operand }
import ./folding { Batch, Summation }
import ./loops { Array, Operator, Place, Statement, Step, Value }
import ./model { Index }

// The product of one or two operands, added up over `summed`. It only counts toward the entries
// where both indices of each delta are equal.
pub data Part {
  operands: List<Operand>,
  summed: Summation = Summation {},
  deltas: List<Operand> = [],
  is_negative: Bool = false,
}

const total: Place = :register(:total)
const subtotal: Place = :register(:subtotal)

fn Part.factors(self) -> List<Value> {
  @operands.map(operand => match operand.source {
    :array(id) => Value.stored(:entry(id, operand.indices))
    :number(number) => Value.number(number)
    :delta(_) => panic("a delta is never multiplied")
  })
}

// Whether the part can be a total's first value, which saves adding it to zero.
fn Part.can_start(self) -> Bool {
  @summed.indices.is_empty() and @deltas.is_empty() and not @is_negative
}

fn over_all(indices: [Index], take body: List<Statement>) -> List<Statement> {
  for index in reverse indices { body = [:count(index, body)] }
  body
}

fn Part.add_batch(self, batch: Batch, operator: Operator) -> List<Statement> {
  indices = @summed.indices
  if batch.weight == 1 {
    return [:list(indices, batch.rows, [:assign(total, operator, @factors())])]
  }

  [
    :assign(subtotal, :set, [:number(0)]),
    :list(indices, batch.rows, [:assign(subtotal, :add, @factors())]),
    :assign(total, operator, [:number(batch.weight), :stored(subtotal)]),
  ]
}

fn Part.add_to_total(self) -> List<Statement> {
  operator: Operator = if @is_negative { :subtract } else { :add }
  var body = match @summed.batches {
    some(batches) => batches.flat_map(batch => @add_batch(batch, operator))
    none => over_all(@summed.indices, [:assign(total, operator, @factors())])
  }

  for delta in @deltas { body = [:if_equal(delta.indices[0], delta.indices[1], body)] }
  body
}

fn entry_statements(target: Place, parts: [Part]) -> List<Statement> {
  starter = parts.find_where(part => part.can_start())
  start: List<Value> = if starter is some(at) { parts[at].factors() } else { [:number(0)] }
  var additions = List<Statement>()
  for at, part in parts {
    if starter != at { additions += part.add_to_total() }
  }

  if additions.is_empty() { return [:assign(target, :set, start)] }

  var body: List<Statement> = [:assign(total, :set, start)]
  body += additions
  body.push(:assign(target, :set, [:stored(total)]))
  body
}

fn spelled(operand: Operand, arrays: [Array]) -> Text {
  name = match operand.source {
    :array(id) => arrays[id].name
    :number(number) => "{number}"
    :delta(_) => "delta"
  }

  if operand.indices.is_empty() { return name }
  "{name}[{operand.indices.map(index => index.name).join(",")}]"
}

fn formula_text(target: Operand, parts: [Part], arrays: [Array]) -> Text {
  var text = "{spelled(target, arrays)} ="
  for at, part in parts {
    text += if part.is_negative { " - " } else if at > 0 { " + " } else { " " }
    text += (part.operands + part.deltas).map(operand => spelled(operand, arrays)).join(" * ")
  }

  if parts.is_empty() { text + " 0" } else { text }
}

pub fn build(target: Int, free: [Index], parts: [Part], arrays: [Array]) -> Step {
  each_entry = entry_statements(:entry(target, free), parts)
  body: List<Statement> = match arrays[target].layout.packing {
    some(packing) => [:list(free, packing.slots.map(slot => slot.first), each_entry)]
    none => over_all(free, each_entry)
  }

  formula = formula_text(Operand { source: :array(target), indices: free }, parts, arrays)
  reads = algebra.arrays_in(parts.flat_map(part => part.operands))
  Step { target, reads, formula, body }
}
