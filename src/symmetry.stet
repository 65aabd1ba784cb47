// Works out what follows from the operands' symmetries: which terms are alike, and which
// rearrangements of its free indices leave an expression as it is.
part proofs/symmetry

import ./algebra { Coefficient, Expression, Product, added, contraction }
import ./brackets
import ./evidence { Match, have_symmetries }
import ./group { Group }
import ./matching { Label, Labels, Network }
import ./meaning {
  Point, Quantity, Values, are_alike, are_equal, entry_of, is_unchanged, sizes_in, value,
}
import ./model { Index, Permutation }
import ./orbits
import ./permutation { Entry, moved }
import ./readings { Reading }
import ./shape

type Term { position: Int, coefficient: Coefficient, network: Network }

fn terms_of(products: [Product], free: [Index]) -> List<Term> {
  List.filled_by(products.size, position => {
    product = products[position]
    Term { position, coefficient: product.coefficient, network: Network(product.operands, free) }
  })
}

fn open_labels(indices: [Index]) -> List<Label> { indices.map(index => Label.open(index.size)) }

// Pins the open labels one at a time, until the sides match exactly. Returns the position on the
// right that each free index on the left stands for.
fn complete(left: [Term], right: [Term], labels: Labels, arrays: [Group]) -> Permutation? {
  may_match = matching.pairs_off(left, right, (mine, theirs) => {
    mine.coefficient == theirs.coefficient
      and mine.network.find_match(theirs.network, labels, arrays) is not none
  })

  if not may_match { return none }
  position = labels.left.find_where(label => label is :open(_)) else return labels.left.map(
    label => labels.right.find(label) else panic("labels are pinned in pairs")
  )

  for other in 0..labels.right.size {
    if pinned(copy labels, position, other) is some(next)
        and complete(left, right, next, arrays) is some(order) {
      return order
    }
  }

  none
}

fn pinned(take labels: Labels, position: Int, other: Int) -> Labels? {
  if labels.left[position] != labels.right[other] { return none }
  labels.left[position] = :pinned(position)
  labels.right[other] = :pinned(position)
  labels
}

fn exact_labels(count: Int) -> Labels {
  same = List.filled_by(count, position => Label.pinned(position))
  Labels { left: same, right: same }
}

// Has a match that the search found checked. `aligned` has the index on the right that each free
// index on the left stands for.
fn confirm(left: Expression, right: Expression, aligned: [Index], arrays: [Group]) {
  claim left.free.map(index => index.size) == aligned.map(index => index.size)
  claim every values: Values {
    if have_symmetries(values, arrays) {
      are_alike(left.meaning(), left.free, right.meaning(), aligned, values)
    }
  }

  matches = matches_between(
    terms_of(left.products, left.free),
    terms_of(right.products, aligned),
    exact_labels(aligned.size),
    arrays,
  )
  if not evidence.shows_alike(left, right, aligned, matches, arrays) {
    panic("a match failed its check")
  }
}

fn matches_between(left: [Term], right: [Term], labels: Labels, arrays: [Group]) -> List<Match> {
  var matches = List<Match>()
  _ = matching.pairs_off(left, right, (mine, theirs) => {
    if mine.coefficient != theirs.coefficient { return false }
    pairings = mine.network.find_match(theirs.network, labels, arrays) else return false
    matches.push(Match { other: theirs.position, pairings })
    true
  })

  matches
}

// Adds `product` to `like`. The pairings show that they only differ in their coefficients.
fn merge(
  edit like: Product,
  product: Product,
  pairings: [evidence.Pairing],
  free: [Index],
  arrays: [Group],
) {
  claim every values: Values {
    if succeeds and have_symmetries(values, arrays) {
      are_equal(like.meaning(free), :plus((old like).meaning(free), product.meaning(free)), values)
    }
  }

  if not evidence.shows_products_alike(
    like.operands, free, product.operands, free, pairings, arrays,
  ) {
    panic("a match failed its check")
  }

  like.coefficient = algebra.coefficient_of(like.coefficient.checked_add(product.coefficient))
}

pub fn are_like_terms(first: Product, second: Product, free: [Index], arrays: [Group]) -> Bool {
  (left, right) = (Network(first.operands, free), Network(second.operands, free))
  left.find_match(right, exact_labels(free.size), arrays) is not none
}

fn find_like(
  network: Network,
  others: [Network],
  labels: Labels,
  arrays: [Group],
  will_do: fn(Int) -> Bool,
) -> Match? {
  for other, candidate in others {
    pairings = candidate.find_match(network, labels, arrays) else continue
    if will_do(other) { return Match { other, pairings } }
  }

  none
}

// Adds up the products that are alike in this reading, and drops those that come to zero.
pub fn collect(
  free: [Index],
  products: [Product],
  arrays: [Group],
  reading: Reading = :by_value,
) -> Expression {
  claim if succeeds { result.free == free }
  claim every values: Values {
    if succeeds and have_symmetries(values, arrays) {
      are_equal(result.meaning(), added(products, free), values)
    }
  }

  labels = exact_labels(free.size)

  // A sum of nothing but numbers is one number, whatever its order.
  keeps_terms = reading.term_order(free, products) == :left_to_right
    and products.any(product => not product.operands.is_empty())
  var kept = List<Product>(), networks = List<Network>()
  for done, written in products {
    invariant every values: Values {
      if have_symmetries(values, arrays) {
        are_equal(added(kept, free), added(products[..done], free), values)
      }
    }

    spec before = kept
    product = algebra.contract_deltas(written, free)
    spec term = product.meaning(free)
    network = Network(product.operands, free)
    found = find_like(network, networks, labels, arrays, other => {
      reading == :by_value
        or (not keeps_terms and brackets.divides_like(kept[other], product, free, arrays))
    })

    if found is some(like) {
      merge(edit kept[like.other], product, like.pairings, free, arrays)
      proof a_sum_grows_with_its_term(before, kept, like.other, term, free)
    } else {
      kept.push(product)
      networks.push(network)
    }
  }

  proof zeros_add_nothing(kept, free)
  Expression { free, products: kept.filter(product => product.coefficient != 0) }
}

// allow(slow-guard): the proof relies on this check, which only reads a few short lists.
fn confirm_symmetry(expression: Expression, held: [Index], order: [Int], arrays: [Group]) {
  require algebra.has_no_repeats(expression.free + held)
  proved require permutation.is_order(order, expression.free.size)
  spec quantity = added(expression.products, expression.free + held)
  claim every values: Values {
    if have_symmetries(values, arrays) { is_unchanged(quantity, expression.free, order, values) }
  }

  whole = Expression { free: expression.free + held, products: expression.products }
  aligned = group.rearranged(expression.free, order) + held
  confirm(whole, whole, aligned, arrays)
  prove every values: Values {
    if have_symmetries(values, arrays) { is_unchanged(quantity, expression.free, order, values) }
  } by {
    a_match_with_itself_is_a_symmetry(quantity, expression.free, held, order, aligned, values)
  }
}

// The rearrangements of the free indices that leave the expression as it is. The indices in `held`
// are neither summed nor moved.
pub fn infer(expression: Expression, arrays: [Group], held: [Index] = []) -> Group {
  spec quantity = added(expression.products, expression.free + held)
  claim result.levels.size == expression.free.size
  claim every values: Values {
    if have_symmetries(values, arrays) {
      meaning.is_symmetric(quantity, expression.free, result.generators, values)
    }
  }

  found = search(expression, arrays, held)
  for order in found.generators { confirm_symmetry(expression, held, order, arrays) }

  found
}

// Like `infer`, but unchecked, so it's only for weighing costs.
pub fn search(expression: Expression, arrays: [Group], held: [Index] = []) -> Group {
  claim result.levels.size == expression.free.size

  rank = expression.free.size
  var symmetry = Group(rank, [])
  if rank < 2 { return symmetry }

  // For each position and each index that could move there, one symmetry that keeps the earlier
  // positions is enough to generate them all.
  free = expression.free + held
  terms = terms_of(expression.products, free)
  for position in reverse 0..rank {
    var start = open_labels(free)
    for at in 0..start.size {
      if at < position or at >= rank { start[at] = :pinned(at) }
    }

    for other in position + 1..rank {
      if symmetry.levels[position].any(member => member[position] == other) { continue }
      labels = pinned(Labels { left: copy start, right: copy start }, position, other) else continue
      order = complete(terms, terms, labels, arrays) else continue
      symmetry = Group(rank, symmetry.generators + [order[..rank]])
    }
  }

  symmetry
}

// If `wanted` is `known` with its free indices renamed, returns the indices to read `known` at.
pub fn find_renaming(
  known: Expression,
  wanted: Expression,
  reading: Reading,
  arrays: [Group],
) -> List<Index>? {
  claim if result is some(aligned) {
    known.free.map(index => index.size) == aligned.map(index => index.size)
  }

  claim every values: Values {
    if result is some(aligned) and have_symmetries(values, arrays) {
      are_alike(known.meaning(), known.free, wanted.meaning(), aligned, values)
    }
  }

  aligned = group.rearranged(wanted.free, try reading.search_renaming(known, wanted, arrays))
  confirm(known, wanted, aligned, arrays)
  aligned
}

// This is unchecked, so by itself it's only for weighing costs.
pub fn search_renaming(known: Expression, wanted: Expression, arrays: [Group]) -> Permutation? {
  if known.free.size != wanted.free.size { return none }
  labels = Labels { left: open_labels(known.free), right: open_labels(wanted.free) }
  left = terms_of(known.products, known.free)
  complete(left, terms_of(wanted.products, wanted.free), labels, arrays)
}
