// Works out what follows from the operands' symmetries: which terms are alike, and which
// rearrangements of its free indices leave an expression as it is.
import ./algebra { Coefficient, Expression, Product }
import ./evidence { Match, have_symmetries }
import ./group { Group }
import ./matching { Label, Labels, Network }
import ./meaning { Values, are_alike }
import ./model { Index, Permutation }

type Term { position: Int, coefficient: Coefficient, network: Network }

fn terms_of(products: [Product], free: [Index]) -> List<Term> {
  List.filled_by(products.size, position => {
    product = products[position]
    Term { position, coefficient: product.coefficient, network: Network(product.operands, free) }
  })
}

fn open_labels(indices: [Index]) -> List<Label> { indices.map(index => Label.open(index.size)) }

// Pins the open labels one at a time, until the sides match exactly. Returns the position on the
// right that each free index on the left stands for.
fn complete(left: [Term], right: [Term], labels: Labels, arrays: [Group]) -> Permutation? {
  may_match = matching.pairs_off(left, right, (mine, theirs) => {
    mine.coefficient == theirs.coefficient
      and mine.network.find_match(theirs.network, labels, arrays) is not none
  })

  if not may_match { return none }
  position = labels.left.find_where(label => label is :open(_)) else return labels.left.map(
    label => labels.right.find(label) else panic("labels are pinned in pairs")
  )

  for other in 0..labels.right.size {
    if pinned(copy labels, position, other) is some(next)
        and complete(left, right, next, arrays) is some(order) {
      return order
    }
  }

  none
}

fn pinned(take labels: Labels, position: Int, other: Int) -> Labels? {
  if labels.left[position] != labels.right[other] { return none }
  labels.left[position] = :pinned(position)
  labels.right[other] = :pinned(position)
  labels
}

fn exact_labels(count: Int) -> Labels {
  same = List.filled_by(count, position => Label.pinned(position))
  Labels { left: same, right: same }
}

// Has a match that the search found checked. `aligned` has the index on the right that each free
// index on the left stands for.
fn confirm(left: Expression, right: Expression, aligned: [Index], arrays: [Group]) {
  claim left.free.map(index => index.size) == aligned.map(index => index.size)
  claim every values: Values {
    if have_symmetries(values, arrays) {
      are_alike(left.meaning(), left.free, right.meaning(), aligned, values)
    }
  }

  matches = matches_between(
    terms_of(left.products, left.free),
    terms_of(right.products, aligned),
    exact_labels(aligned.size),
    arrays,
  )
  if not evidence.shows_alike(left, right, aligned, matches, arrays) {
    panic("a match failed its check")
  }
}

fn matches_between(left: [Term], right: [Term], labels: Labels, arrays: [Group]) -> List<Match> {
  var matches = List<Match>()
  _ = matching.pairs_off(left, right, (mine, theirs) => {
    if mine.coefficient != theirs.coefficient { return false }
    pairings = mine.network.find_match(theirs.network, labels, arrays) else return false
    matches.push(Match { other: theirs.position, pairings })
    true
  })

  matches
}

// Adds up the products that are alike, and drops those that cancel.
pub fn collect(free: [Index], products: [Product], arrays: [Group]) -> Expression {
  labels = exact_labels(free.size)
  var kept = List<Product>(), networks = List<Network>()
  for written in products {
    product = algebra.contract_deltas(written, free)
    network = Network(product.operands, free)
    if networks.find_where(other => other.find_match(network, labels, arrays) is not none)
        is some(at) {
      kept[at].coefficient =
        algebra.coefficient_of(kept[at].coefficient.checked_add(product.coefficient))
    } else {
      kept.push(product)
      networks.push(network)
    }
  }

  Expression { free, products: kept.filter(product => product.coefficient != 0) }
}

// The rearrangements of the free indices that leave the expression as it is. The indices in `held`
// are neither summed nor moved.
pub fn infer(expression: Expression, arrays: [Group], held: [Index] = []) -> Group {
  rank = expression.free.size
  var symmetry = Group(rank, [])
  if rank < 2 { return symmetry }

  // For each position and each index that could move there, one symmetry that keeps the earlier
  // positions is enough to generate them all.
  free = expression.free + held
  terms = terms_of(expression.products, free)
  for position in reverse 0..rank {
    var start = open_labels(free)
    for at in 0..start.size {
      if at < position or at >= rank { start[at] = :pinned(at) }
    }

    for other in position + 1..rank {
      if symmetry.levels[position].any(member => member[position] == other) { continue }
      labels = pinned(Labels { left: copy start, right: copy start }, position, other) else continue
      order = complete(terms, terms, labels, arrays) else continue
      symmetry = Group(rank, symmetry.generators + [order[..rank]])
    }
  }

  symmetry
}

// If `wanted` is `known` with its free indices renamed, returns the indices to read `known` at.
pub fn find_renaming(known: Expression, wanted: Expression, arrays: [Group]) -> List<Index>? {
  claim if result is some(aligned) {
    known.free.map(index => index.size) == aligned.map(index => index.size)
  }

  claim every values: Values {
    if result is some(aligned) and have_symmetries(values, arrays) {
      are_alike(known.meaning(), known.free, wanted.meaning(), aligned, values)
    }
  }

  if known.free.size != wanted.free.size { return none }
  labels = Labels { left: open_labels(known.free), right: open_labels(wanted.free) }
  left = terms_of(known.products, known.free)
  order = try complete(left, terms_of(wanted.products, wanted.free), labels, arrays)
  aligned = group.rearranged(wanted.free, order)
  confirm(known, wanted, aligned, arrays)
  aligned
}
