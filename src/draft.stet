// The program that the planner has written so far. Its arrays and steps can only be added to, and
// each new step comes with a claim about what its array then holds.
part proofs/draft

import ./algebra { Expression, Operand, Source }
import ./evidence
import ./execution { are_left_by, fit_slots }
import ./group { Group }
import ./layout { Layout }
import ./loops { Array, Step }
import ./meaning { Point, Quantity, Values, are_equal, holds, is_symmetric, value }
import ./model { Index, Notation, Permutation, Role, Tensor }
import ./orbits
import ./permutation { Entry, moved }
import ./readings { TermOrder }
import ./scalars { Scalar }
import ./shape
import ./shears { are_scaled }
import ./steps { Part }

// An array's id is its position in `arrays` and in `symmetries`.
pub type Draft {
  pub readonly arrays: List<Array> = [],
  pub readonly symmetries: List<Group> = [],
  pub readonly steps: List<Step> = [],
  // A temporary mustn't have the name of one of these.
  tensors: [Tensor],
  temporaries: Int = 0,
}
  claim @arrays.size == @symmetries.size
  claim every id, array in @arrays { layout.is_made_for(array.layout, @symmetries[id].generators) }
  // Each array has the symmetry that it's stored with.
  claim every values: Values {
    if are_left_by(values, @arrays, @steps) { evidence.have_symmetries(values, @symmetries) }
  }
  claim every method { @extends(old self) }

pub fn Draft.new(tensors: [Tensor]) -> Draft { Draft { tensors } }

// Whether the steps so far could leave these values in the arrays, for some inputs.
pub spec fn Draft.allows(self, values: Values) -> Bool { are_left_by(values, @arrays, @steps) }

pub spec fn Draft.extends(self, before: Draft) -> Bool {
  before.arrays.is_prefix_of(@arrays)
    and before.symmetries.is_prefix_of(@symmetries)
    and every values: Values {
      if @allows(values) { before.allows(values) }
    }
}

// The steps so far make these two equal, whatever the inputs are.
pub spec fn Draft.equates(self, first: Quantity, second: Quantity) -> Bool {
  every values: Values {
    if @allows(values) { are_equal(first, second, values) }
  }
}

pub spec fn Draft.shows_symmetry(self, sum: Expression, symmetric_under: Group) -> Bool {
  every values: Values {
    if @allows(values) {
      is_symmetric(sum.meaning(), sum.free, symmetric_under.generators, values)
    }
  }
}

pub spec fn Draft.may_store(self, array: Int, sum: Expression) -> Bool {
  @symmetries.get(array) is some(symmetric_under) and @shows_symmetry(sum, symmetric_under)
}

pub spec fn Draft.has_stored(self, array: Int, sum: Expression) -> Bool {
  every values: Values {
    if @allows(values) { holds(values, array, sum.meaning(), sum.free) }
  }
}

pub fn Draft.add_array(
  edit self,
  name: Str,
  role: Role,
  sizes: [Int],
  take symmetric_under: Group,
  notation: Notation = :by_rows,
) -> Int {
  claim @symmetries.get(result) == symmetric_under
  claim @arrays.get(result) is some(array)
    and array.layout.sizes == sizes
    and layout.stores_once(array.layout, symmetric_under.generators)
    and layout.is_in(array.layout, notation)

  storage = Layout(sizes, symmetric_under, notation)
  proof slots_give_symmetry(@arrays.size, storage, symmetric_under)
  @arrays.push(Array { name, role, layout: storage })
  @symmetries.push(symmetric_under)
  @arrays.size - 1
}

pub fn Draft.temporary_name(edit self) -> Text {
  loop {
    @temporaries += 1
    name = "t{@temporaries}"
    if not @tensors.any(tensor => tensor.name == name) { return name }
  }
}

// Every step for a sum is added here. So an array is only ever filled with a value that has all the
// array's symmetry, whatever the inputs are.
// allow(slow-guard): the proof relies on this check, which only reads a few short lists.
pub fn Draft.add_sum(edit self, array: Int, sum: Expression, parts: [Part], term_order: TermOrder) {
  require algebra.has_no_repeats(sum.free)
  proved require @may_store(array, sum) and @gets_from_all(parts, sum.meaning())
  claim @has_stored(array, sum)

  @steps.push(steps.build(array, sum.free, parts, term_order, @arrays))
  prove every values: Values {
    if are_left_by(values, @arrays, @steps) { holds(values, array, sum.meaning(), sum.free) }
  } by {
    stored_entries_give_the_rest(
      values,
      array,
      @arrays[array].layout,
      @symmetries[array].generators,
      sum.meaning(),
      sum.free,
      parts,
    )
  }
}

pub fn Draft.read_back(self, array: Int, sum: Expression) -> Operand {
  proved require @has_stored(array, sum)
  claim @equates(result.meaning(), sum.meaning()) by { an_array_reads_back(array, sum) }

  Operand { source: :array(array), indices: sum.free }
}

// Works a scalar out into a new array, and returns its id.
pub fn Draft.add_scalar(edit self, scalar: Scalar) -> Int {
  claim every values: Values {
    if @allows(values) { values.at(result, []) == scalar.value(values) }
  }

  array = @add_array(@temporary_name(), :intermediate, [], Group(0, []))
  @steps.push(scalars.build(array, scalar, @arrays))
  array
}

fn Draft.is_symmetric_matrix(self, array: Int) -> Bool {
  @arrays[array].layout.sizes is [3, 3] and @symmetries[array].generators is [[1, 0]]
}

// allow(slow-guard): the proof relies on this check, which only reads a few short lists.
pub fn Draft.scale_shears(edit self, target: Int, source: Int, factor: Source) {
  require @is_symmetric_matrix(target) and @is_symmetric_matrix(source)
  claim every values: Values {
    if @allows(values) {
      are_scaled(values, target, values, source, meaning.looked_up(factor, [], values))
    }
  }

  proof slots_give_a_symmetric_matrix(target, @arrays[target].layout, @symmetries[target])
  proof slots_give_a_symmetric_matrix(source, @arrays[source].layout, @symmetries[source])
  @steps.push(shears.build(target, source, factor, @arrays))
}
