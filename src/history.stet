// Finds the symmetry of a sum that earlier results hide. Multiplying all of those out soon takes
// too many terms, so it's also tried as if the file were shorter, with some of them as inputs.
import ./algebra { Expression }
import ./evidence { have_symmetries }
import ./expansion { Use }
import ./group { Group }
import ./meaning { Values, are_equal, holds, is_symmetric }
import ./model { Formula, Permutation }
import ./probe { Probe }
import ./symmetry

// Which results to multiply out. The rest are kept whole, like inputs.
type View =
  // Those from position `cut` on, but with `keeps_symmetric` none that has a symmetry.
  | shortened(cut: Int, keeps_symmetric: Bool)
  | only(arrays: List<Int>)

// Picking the results that a symmetry needs takes time that's quadratic in their number.
const max_needed = 24

// A sum, and its uses of earlier results.
type Definition { position: Int, value: Expression, results: List<Use> }

// An array's definition, with some earlier results multiplied out.
type Form { array: Int, value: Expression }

// A form to put in place of one kind of use of its array.
data Part { form: Int, is_spelled_out: Bool }

// Forms are made when they're first needed, and are referred to by their positions in `forms`. An
// array has none in a view where it's too large to multiply out, and is then kept whole.
pub type History {
  probe: Probe,
  definitions: Map<Int, Definition> = Map(),
  forms: List<Form> = [],
  by_view: Map<(Int, View), Int?> = Map(),
  // Most views give a definition the same forms to put in, so they can share its form too.
  by_parts: Map<(Int, List<Part>), Int?> = Map(),
}

pub fn History.new(formulas: [Formula]) -> History {
  claim every values: Values { result.is_true_of(values) }

  History { probe: Probe(formulas) }
}

// Each array holds the value of its definition, and of each of its forms.
pub spec fn History.is_true_of(self, values: Values) -> Bool {
  (every array, each in @definitions {
    holds(values, array, each.value.meaning(), each.value.free)
  })
    and every form in @forms {
      holds(values, form.array, form.value.meaning(), form.value.free)
    }
}

spec fn History.follows_from(self, before: History, arrays: [Group]) -> Bool {
  every values: Values {
    if before.is_true_of(values) and have_symmetries(values, arrays) { @is_true_of(values) }
  }
}

fn History.next_definition(self, value: Expression) -> Definition {
  claim result.value == value

  operands = value.products.flat_map(product => product.operands)
  results = Set.of(operands.filter_map(expansion.use_of)).filter(use => @definitions.has(use.array))
  Definition { position: @definitions.size, value, results: results.keys() }
}

pub fn History.add(edit self, array: Int, sum: Expression, arrays: [Group]) {
  claim every values: Values {
    if (old self).is_true_of(values) and holds(values, array, sum.meaning(), sum.free) {
      @is_true_of(values)
    }
  }

  @definitions[array] = @next_definition(sum)
  @probe.add(array, sum, arrays)
}

// The results that these symmetries depend on. From the latest to the earliest, each is left out if
// the probe still allows the symmetries with random values in its place.
fn History.needed_for(
  self,
  definition: Definition,
  orders: [Permutation],
  arrays: [Group],
) -> List<Int> {
  var needed = List<Int>(), undecided = definition.results.map(use => use.array)
  while needed.size < max_needed {
    latest = copy undecided.max_by(id => @definitions[id].position) else break
    undecided.retain(id => id != latest)
    var trial = @probe.with_only(undecided)
    for id in reverse needed { trial.add(id, @definitions[id].value, arrays) }
    if trial.allowed(orders, definition.value, arrays) is some(left) and left.size < orders.size {
      needed.push(latest)
      undecided += @definitions[latest].results.map(use => use.array)
    }
  }

  needed
}

// The probe's pick is usually enough. It also makes up for a weakness of the other views: more is
// known here than in a shortened file, so a result can just fit where that file would keep it
// whole, and then make a later formula too large. After it come the whole file, and then each cut
// from the nearest, first with the symmetric results kept whole and then without.
fn view_for(attempt: Int, needed: [Int], cuts: Int) -> View {
  match attempt {
    0 => :only(needed)
    1 => :shortened(0, false)
    else => :shortened(cuts - 1 - (attempt - 2) % cuts, attempt - 2 < cuts)
  }
}

fn History.opens(self, view: View, use: Use, arrays: [Group]) -> Bool {
  match view {
    :only(picked) => picked.has(use.array)
    // Parentheses are never an input, even if the planner reads them from a result above the cut.
    :shortened(_, _) if use.is_spelled_out => true
    :shortened(cut, keeps_symmetric) => @definitions[use.array].position >= cut
      and (not keeps_symmetric or arrays[use.array].is_trivial())
  }
}

// Puts these forms in place of their arrays. Returns none if that's too large.
fn History.multiply_out(self, sum: Expression, parts: [Part], arrays: [Group]) -> Expression? {
  claim if result is some(expanded) { expanded.free == sum.free }
  claim every values: Values {
    if result is some(expanded) and @is_true_of(values) and have_symmetries(values, arrays) {
      are_equal(expanded.meaning(), sum.meaning(), values)
    }
  }

  var expansions = Map<Use, Expression>()
  for part in parts {
    invariant every values: Values {
      if @is_true_of(values) { expansion.all_hold(values, expansions) }
    }

    form = @forms[part.form]
    expansions[Use { array: form.array, is_spelled_out: part.is_spelled_out }] = form.value
  }

  expansion.expand(sum, expansions, arrays)
}

fn History.form_from(edit self, array: Int, parts: List<Part>, arrays: [Group]) -> Int? {
  claim @follows_from(old self, arrays)

  if @by_parts.get((array, parts)) is some(made) { return made }
  var form: Int? = none
  sum = @definitions[array].value
  if @multiply_out(sum, parts, arrays) is some(value) {
    form = @forms.size
    @forms.push(Form { array, value })
  }

  @by_parts[(array, parts)] = form
  form
}

fn History.parts_made(self, uses: [Use], view: View) -> List<Part> {
  uses.filter_map(use => {
    @by_view[(use.array, view)].map(form => Part { form, is_spelled_out: use.is_spelled_out })
  })
}

// The forms that a view puts into this definition. A chain of results can be too long to recurse
// on.
fn History.parts_for(edit self, definition: Definition, view: View, arrays: [Group]) -> List<Part> {
  claim @follows_from(old self, arrays)

  wanted = definition.results.filter(use => @opens(view, use, arrays))
  var pending = wanted.map(use => use.array)
  while pending.pop() is some(array) {
    invariant @follows_from(old self, arrays)

    if @by_view.has((array, view)) { continue }
    uses = @definitions[array].results.filter(use => @opens(view, use, arrays))
    if uses.first_where(use => not @by_view.has((use.array, view))) is some(missing) {
      pending += [array, missing.array]
    } else {
      @by_view[(array, view)] = @form_from(array, @parts_made(uses, view), arrays)
    }
  }

  @parts_made(wanted, view)
}

// All the symmetry that the sum has as it's written, or in any view.
pub fn History.symmetry_of(edit self, sum: Expression, arrays: [Group]) -> Group {
  claim result.levels.size == sum.free.size
  claim every values: Values {
    if (old self).is_true_of(values) and have_symmetries(values, arrays) {
      @is_true_of(values) and is_symmetric(sum.meaning(), sum.free, result.generators, values)
    }
  }

  var found = symmetry.infer(sum, arrays)

  // Most results have no more, and it would take every view to find that out.
  possible = @probe.possible_symmetries(sum, found, arrays)
  if possible.is_empty() { return found }

  definition = @next_definition(sum)
  needed = @needed_for(definition, possible, arrays)
  cuts = @definitions.size + 1
  var tried = Set<List<Part>>()
  for attempt in 0..2 + 2 * cuts {
    parts = @parts_for(definition, view_for(attempt, needed, cuts), arrays)
    if not tried.add(parts) { continue }
    expanded = @multiply_out(sum, parts, arrays) else continue
    hidden = symmetry.infer(expanded, arrays).generators
    proof meaning.equals_have_the_same_symmetry(expanded.meaning(), sum.meaning(), sum.free, hidden)
    found = Group(sum.free.size, found.generators + hidden)
    if possible.all(order => found.has(order)) { break }

    // In terms of the inputs alone, a sum shows all that any view could.
    if not expanded.arrays_read().any(array => @definitions.has(array)) { break }
  }

  found
}
