// All the rearrangements of a tensor's indices that leave it as it is.
import ./model { Permutation }

// A group can have rank! members, so it's kept as a stabilizer chain. `levels[n]` has members that
// keep the positions before n, one for each index that they can bring to position n. Every member
// is a product of one from each level, in just one way.
pub type Group {
  pub readonly generators: List<Permutation>,
  pub readonly levels: List<List<Permutation>>,
}

pub fn identity(rank: Int) -> Permutation { List.filled_by(rank, at => at) }

pub fn rearranged<T: Copy>(items: [T], order: [Int]) -> List<T> { order.map(from => items[from]) }

fn inverse(order: [Int]) -> Permutation {
  var undone = List.filled(order.size, 0)
  for at, from in order { undone[from] = at }
  undone
}

// Divides by a member of each level in turn, which leaves the identity if `order` is a member.
fn is_member(levels: [List<Permutation>], order: [Int]) -> Bool {
  var rest = copy order
  for position, level in levels {
    step = level.first_where(member => member[position] == rest[position]) else return false
    rest = rearranged(inverse(step), rest)
  }

  true
}

// Knuth's form of the Schreier-Sims algorithm, from "Efficient representation of perm groups".
type Builder { generators: List<List<Permutation>>, levels: List<List<Permutation>> }

fn Builder.add_generator(edit self, position: Int, order: Permutation) {
  if is_member(@levels, order) { return }
  @generators[position].push(order)
  for member in copy @levels[position] { @add_member(position, rearranged(order, member)) }
}

fn Builder.add_member(edit self, position: Int, order: Permutation) {
  if @levels[position].first_where(member => member[position] == order[position]) is some(known) {
    return @add_generator(position + 1, rearranged(inverse(known), order))
  }

  @levels[position].push(order)
  for generator in copy @generators[position] {
    @add_member(position, rearranged(generator, order))
  }
}

pub fn Group.new(rank: Int, generators: [Permutation]) -> Group {
  var builder = Builder {
    generators: List.filled_by(rank, _ => List<Permutation>()),
    levels: List.filled_by(rank, _ => [identity(rank)]),
  }

  for order in generators { builder.add_generator(0, order) }
  Group { generators: builder.generators.first() else [], levels: builder.levels }
}

pub fn Group.has(self, order: [Int]) -> Bool { is_member(@levels, order) }

pub fn Group.is_trivial(self) -> Bool { @generators.is_empty() }

// Returns none if there are more members than an Int holds.
pub fn Group.size(self) -> Int? {
  var size = 1
  for level in @levels { size = try size.checked_mul(level.size) }
  size
}

fn Group.members_from(self, position: Int, so_far: Permutation) -> List<Permutation> {
  level = @levels.get(position) else return [so_far]
  level.flat_map(step => @members_from(position + 1, rearranged(so_far, step)))
}

pub fn Group.members(self) -> List<Permutation> { @members_from(0, identity(@levels.size)) }
