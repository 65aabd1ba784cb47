// Works a sum out into an array. Symmetry is only ever sought by value, so a tensor that's stored
// as written is read both ways.
part of plan

fn Planner.fill(edit self, array: Int, sum: Expression) {
  proved require @draft.may_store(array, sum)
  claim if succeeds { @draft.has_stored(array, sum) }

  size = @draft.arrays[array].layout.slot_count()
  term_order = @loops_reading.term_order(sum.free, sum.products)
  var parts = List<Part>()
  for at, product in sum.products {
    invariant @draft.gets_from_all(parts, added(sum.products[..at], sum.free))

    parts.push(@part_for(product, sum.free, size, term_order))
  }

  @draft.add_sum(array, sum, parts, term_order)
  @memory.remember(array, sum, :as_written)
}

// Works a sum out into a new array, and returns its id.
fn Planner.store(edit self, name: Str, sum: Expression, symmetric_under: Group) -> Int {
  proved require @bears_out(sum, symmetric_under)
  claim if succeeds { @draft.has_stored(result, sum) }

  sizes = sizes_of(sum.free)
  if model.checked_entry_count(sizes) is none { fail TooLarge.intermediate }
  array = @draft.add_array(name, :intermediate, sizes, symmetric_under)
  @fill(array, sum)
  array
}

// Lets the search for later symmetries see what the array holds. Only results and what was read by
// value are listed here, so no symmetry depends on how the loops do a sum.
fn Planner.list_by_value(edit self, array: Int, by_value: Expression) {
  proved require @draft.has_stored(array, by_value)

  @memory.remember(array, by_value, :by_value)
  @history.add(array, by_value, @draft.symmetries)
}

fn Planner.store_by_value(edit self, name: Str, by_value: Expression) -> Int {
  claim if succeeds { @draft.has_stored(result, by_value) }

  found = @history.symmetry_of(by_value, @draft.symmetries)
  array = @store(name, by_value, found)
  @list_by_value(array, by_value)
  array
}

fn Planner.store_as_written(edit self, name: Str, sum: Expression, written: model.Sum) -> Int {
  proved require @expresses(sum, written)
  claim if succeeds { @draft.has_stored(result, sum) }

  // A scalar has no symmetry to look for.
  if sum.free.is_empty() { return @store(name, sum, Group(0, [])) }

  by_value = @expression_for(written, :by_value)
  found = @history.symmetry_of(by_value, @draft.symmetries)
  proof readings_share_symmetry(self, written, by_value, sum, found)
  @store(name, sum, found)
}

// Returns an operand that holds a sum in parentheses, a divisor or an argument.
fn Planner.evaluate_sum(
  edit self,
  sum: Expression,
  written: model.Sum,
  reading: Reading,
) -> Operand {
  proved require @expresses(sum, written)
  claim if succeeds { @draft.equates(result.meaning(), sum.meaning()) }

  if @recall(sum, reading) is some(known) { return known }
  name = @draft.temporary_name()
  array = match reading {
    :by_value => @store_by_value(name, sum)
    :as_written => @store_as_written(name, sum, written)
  }

  @draft.read_back(array, sum)
}
