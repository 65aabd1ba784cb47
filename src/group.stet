// All the rearrangements of a tensor's indices that leave it as it is.
part proofs/group

import ./model { Permutation }
import ./permutation { follows, is_order, moved, undone }

// A group can have rank! members, so it's kept as a stabilizer chain. `levels[n]` has members that
// keep the positions before n, one for each index that they can bring to position n. Every member
// is a product of one from each level, in just one way.
pub type Group {
  pub readonly generators: List<Permutation>,
  pub readonly levels: List<List<Permutation>>,
}
  claim every order in @generators { is_order(order, @levels.size) }
  claim is_chain(@levels, @generators)

spec fn fits_level(order: [Int], position: Int, rank: Int) -> Bool {
  is_order(order, rank) and every at in 0..rank { at >= position or order[at] == at }
}

// Each order belongs on its level, and follows from the given ones.
spec fn is_chain(levels: [List<Permutation>], given: [Permutation]) -> Bool {
  every position, level in levels {
    every order in level {
      fits_level(order, position, levels.size) and follows(order, given, levels.size)
    }
  }
}

pub fn identity(rank: Int) -> Permutation {
  claim result == range_list(0, rank)

  List.filled_by(rank, at => at)
}

pub fn rearranged<T: Copy>(items: [T], order: [Int]) -> List<T> { order.map(from => items[from]) }

// Each exchange of two indices that have the same size.
pub fn swaps(sizes: [Int]) -> List<Permutation> {
  var orders = List<Permutation>()
  for second, size in sizes {
    for first in 0..second {
      if sizes[first] != size { continue }
      var order = identity(sizes.size)
      order.swap(first, second)
      orders.push(order)
    }
  }

  orders
}

pub fn is_rearrangement(order: [Int], rank: Int) -> Bool {
  claim result == is_order(order, rank)

  order.size == rank and every at, from in order { 0 <= from < rank and not order[..at].has(from) }
}

fn inverse(order: [Int]) -> Permutation {
  proved require is_order(order, order.size)
  claim result == undone(order)

  proof permutation.inverse_is_order(order, order.size)
  var back = List.filled(order.size, 0)
  for at, from in order { back[from] = at }

  back
}

// One order and then another.
fn product(first: [Int], second: [Int], given: ProofOnly<List<Permutation>>) -> Permutation {
  spec rank = first.size
  proved require is_order(first, rank) and is_order(second, rank)
  claim is_order(result, rank) and every at in 0..rank { result[at] == first[second[at]] }
  claim if follows(first, given, rank) and follows(second, given, rank) {
    follows(result, given, rank)
  }

  both = rearranged(first, second)
  proof if follows(first, given, rank) and follows(second, given, rank) {
    permutation.product_follows(first, second, given, rank)
  }

  both
}

// What's left of `order` once `step` has been taken.
fn quotient(order: [Int], step: [Int], given: ProofOnly<List<Permutation>>) -> Permutation {
  spec rank = order.size
  proved require is_order(order, rank) and is_order(step, rank) and follows(step, given, rank)
  claim is_order(result, rank)
  claim every at in 0..rank {
    if order[at] == step[at] { result[at] == at }
  }

  claim follows(result, given, rank) == follows(order, given, rank)

  proof permutation.inverse_is_order(step, rank)
  proof permutation.inverse_follows(step, given, rank)
  rest = product(inverse(step), order, given)
  prove moved(step, rest) == order
  proof if follows(rest, given, rank) { permutation.product_follows(step, rest, given, rank) }
  rest
}

// Divides by a member of each level in turn, which leaves the identity if `order` is a member.
fn is_member(
  levels: [List<Permutation>],
  order: [Int],
  given: ProofOnly<List<Permutation>>,
) -> Bool {
  proved require is_chain(levels, given) and is_order(order, levels.size)
  claim if result { follows(order, given, levels.size) }

  var rest = copy order
  for position, level in levels {
    invariant fits_level(rest, position, levels.size)

    // Dividing by a member never leads into the group, or out of it.
    invariant follows(rest, given, levels.size) == follows(order, given, levels.size)

    step = level.first_where(member => member[position] == rest[position]) else return false
    rest = quotient(rest, step, given)
  }

  proof permutation.given_orders_follow(given, levels.size)
  true
}

// Knuth's form of the Schreier-Sims algorithm, from "Efficient representation of perm groups".
// `given` has the generators of the top level.
type Builder {
  generators: List<List<Permutation>>,
  levels: List<List<Permutation>>,
  given: List<Permutation> = [],
}
  claim @generators.size == @levels.size
  claim is_chain(@generators, @given) and is_chain(@levels, @given)

fn Builder.add_generator(edit self, position: Int, order: Permutation) {
  proved require fits_level(order, position, @levels.size) and follows(order, @given, @levels.size)
  claim @given == old @given and @levels.size == old @levels.size

  if is_member(@levels, order, proof_only(@given)) { return }
  @generators[position].push(order)
  for member in copy @levels[position] {
    @add_member(position, product(order, member, proof_only(@given)))
  }
}

fn Builder.add_member(edit self, position: Int, order: Permutation) {
  proved require fits_level(order, position, @levels.size) and follows(order, @given, @levels.size)
  claim @given == old @given and @levels.size == old @levels.size

  if @levels[position].first_where(member => member[position] == order[position]) is some(known) {
    return @add_generator(position + 1, quotient(order, known, proof_only(@given)))
  }

  @levels[position].push(order)
  for generator in copy @generators[position] {
    @add_member(position, product(generator, order, proof_only(@given)))
  }
}

fn Builder.give(edit self, order: Permutation) {
  proved require is_order(order, @levels.size)
  claim @levels.size == old @levels.size and follows(order, @given, @levels.size)
  claim @given == old @given or @given == old @given + [order]

  if is_member(@levels, order, proof_only(@given)) { return }
  spec before = @given
  @given.push(order)
  proof chain_survives(@levels, before, @given)
  proof permutation.given_orders_follow(@given, @levels.size)
  @add_generator(0, order)
}

// allow(slow-guard): the proof relies on this check, which only reads a few short lists.
pub fn Group.new(rank: Int, generators: [Permutation]) -> Group {
  require generators.all(order => is_rearrangement(order, rank))

  // It adds no generator of its own, and only drops those that follow from the rest.
  claim result.levels.size == rank
  claim every order in result.generators { generators.has(order) }
  claim every order in generators { follows(order, result.generators, rank) }

  proof permutation.given_orders_follow([], rank)
  var builder = Builder {
    generators: List.filled_by(rank, _ => List<Permutation>()),
    levels: List.filled_by(rank, _ => [identity(rank)]),
  }

  for at, order in generators {
    spec before = builder.given
    builder.give(order)
    proof permutation.given_orders_follow(builder.given, rank)
    prove every done in 0..at { follows(generators[done], builder.given, rank) } by {
      permutation.follows_in_turn(generators[done], before, builder.given, rank)
    }
  }

  Group { generators: builder.given, levels: builder.levels }
}

// allow(slow-guard): the proof relies on this check, which only reads a few short lists.
pub fn Group.has(self, order: [Int]) -> Bool {
  require is_rearrangement(order, @levels.size)
  claim if result { follows(order, @generators, @levels.size) }

  is_member(@levels, order, proof_only(@generators))
}

pub fn Group.is_trivial(self) -> Bool { @generators.is_empty() }

// Returns none if there are more members than an Int holds.
pub fn Group.size(self) -> Int? {
  var size = 1
  for level in @levels { size = try size.checked_mul(level.size) }
  size
}

fn Group.members_from(self, position: Int, so_far: Permutation) -> List<Permutation> {
  level = @levels.get(position) else return [so_far]
  level.flat_map(step => @members_from(position + 1, rearranged(so_far, step)))
}

pub fn Group.members(self) -> List<Permutation> { @members_from(0, identity(@levels.size)) }
