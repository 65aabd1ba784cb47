// Checks the matches that the search finds. The search isn't proved, but a match that passes here
// is proved to hold for all arrays that have their symmetries.
part proofs/evidence

import ./algebra {
  Expression, Operand, Product, added, contraction, multiplied, summed_in, uses_of,
}
import ./group { Group, is_rearrangement, rearranged }
import ./meaning { Point, Quantity, Values, are_alike, summed_over, value }
import ./model { Index, Permutation, sizes_of }
import ./permutation { is_order, moved }

// The operand on the right that one on the left stands for, once its indices are put in this order.
pub data Pairing { other: Int, order: Permutation }

// The product on the right that one on the left equals, and a pairing for each of its operands.
pub data Match { other: Int, pairings: List<Pairing> }

// `arrays` has the symmetry of each array, by its id.
pub spec fn have_symmetries(values: Values, arrays: [Group]) -> Bool {
  every id, symmetry in arrays { has_symmetry(values, id, symmetry) }
}

pub spec fn has_symmetry(values: Values, array: Int, symmetry: Group) -> Bool {
  opaque
  permutation.is_symmetric(
    entry => values.at(array, entry),
    symmetry.generators,
    symmetry.levels.size,
  )
}

// Returns the operand with its indices in this order, or none if that isn't one of its symmetries.
fn turned(operand: Operand, order: [Int], arrays: [Group]) -> Operand? {
  claim if result is some(other) { is_turn_of(other, operand, arrays) }

  rank = operand.indices.size
  if not is_rearrangement(order, rank) { return none }
  is_symmetry = match operand.source {
    :array(id) => arrays[id].levels.size == rank and arrays[id].has(order)
    :delta(_) | :number(_) => true
  }

  if not is_symmetry { return none }
  other = Operand { source: operand.source, indices: rearranged(operand.indices, order) }
  proof a_symmetry_makes_a_turn(operand, order, other, arrays)
  other
}

// Whether `right` is `left` with each index in `mine` replaced by its partner in `theirs`.
fn renames(left: [Operand], mine: [Index], right: [Operand], theirs: [Index]) -> Bool {
  claim if result { is_renaming(left, mine, right, theirs) }

  left.size == right.size and every at, operand in left {
    operand.source == right[at].source
      and operand.indices.size == right[at].indices.size
      and every position, index in operand.indices {
        mine.find(index) is some(number) and theirs.get(number) == right[at].indices[position]
      }
  }
}

// Whether the two only differ in the names of their indices. `aligned` may repeat an index.
pub fn differ_in_names(left: [Operand], free: [Index], right: [Operand], aligned: [Index]) -> Bool {
  claim every values: Values {
    if result {
      are_alike(contraction(left, free), free, contraction(right, aligned), aligned, values)
    }
  }

  mine = algebra.summed_indices(left, free)
  theirs = algebra.summed_indices(right, aligned)
  if free.size != aligned.size or sizes_of(mine) != sizes_of(theirs) { return false }
  if not renames(left, free + mine, right, aligned + theirs) { return false }

  proof names_do_not_matter(left, free, right, aligned)
  true
}

// `aligned` has the index on the right that each of the left's free ones stands for.
pub fn shows_products_alike(
  left: [Operand],
  free: [Index],
  right: [Operand],
  aligned: [Index],
  pairings: [Pairing],
  arrays: [Group],
) -> Bool {
  claim every values: Values {
    if result and have_symmetries(values, arrays) {
      are_alike(contraction(left, free), free, contraction(right, aligned), aligned, values)
    }
  }

  others = pairings.map(pairing => pairing.other)
  if not is_rearrangement(others, right.size) { return false }
  var lined_up = List<Operand>()
  for at, pairing in pairings {
    invariant lined_up.size == at

    operand = turned(right[pairing.other], pairing.order, arrays) else return false
    lined_up.push(operand)
  }

  proof lining_up_changes_nothing(lined_up, right, others, aligned, arrays)
  differ_in_names(left, free, lined_up, aligned)
}

pub fn shows_alike(
  left: Expression,
  right: Expression,
  aligned: [Index],
  matches: [Match],
  arrays: [Group],
) -> Bool {
  claim if result { sizes_of(left.free) == sizes_of(aligned) }
  claim every values: Values {
    if result and have_symmetries(values, arrays) {
      are_alike(left.meaning(), left.free, right.meaning(), aligned, values)
    }
  }

  others = matches.map(found => found.other)
  if matches.size != left.products.size or not is_rearrangement(others, right.products.size) {
    return false
  }

  if sizes_of(left.free) != sizes_of(aligned) { return false }
  if not (aligned.all(index => right.free.has(index))
      and right.free.all(index => aligned.has(index))) {
    return false
  }

  for at, mine in left.products {
    theirs = right.products[others[at]]
    if mine.coefficient != theirs.coefficient { return false }
    pairings = matches[at].pairings
    if not shows_products_alike(
      mine.operands, left.free, theirs.operands, aligned, pairings, arrays,
    ) {
      return false
    }
  }

  proof twins_add_up_alike(left, right, aligned, others, arrays)
  true
}
