// Decides whether two products are the same apart from the order of their operands, the names of
// their summed indices, and the known symmetries of each operand. Those are the only facts that it
// uses, so a match holds for all inputs.
import ./algebra { Operand, Source }
import ./evidence { Pairing }
import ./group { Group, rearranged }
import ./model { Index, Permutation }

type Port = free(position: Int) | summed(number: Int)
type Node { operand: Int, source: Source, ports: List<Port> }

// A product as a graph. A component holds nodes that are joined by summed indices, and each node
// after its first shares one with an earlier node, so that a wrong guess fails early.
pub type Network { components: List<List<Node>>, summed_count: Int }

pub fn Network.new(operands: [Operand], free: [Index]) -> Network {
  // Rare operands with few indices come first, since a search has the fewest guesses for those.
  namesakes = operands.map(operand => operands.count(other => other.source == operand.source))
  var waiting =
    group.identity(operands.size).sorted_by(at => (namesakes[at], operands[at].indices.size))
  var summed = List<Index>()
  var components = List<List<Node>>()
  while not waiting.is_empty() {
    joined = waiting.find_where(at => operands[at].indices.any(index => summed.has(index)))
    if joined is none { components.push([]) }
    number = waiting.remove(joined else 0)
    operand = operands[number]
    ports: List<Port> = operand.indices.map(index => {
      if free.find(index) is some(position) { return Port.free(position) }
      summed.push_unique(index)
      Port.summed(summed.find(index) else panic("it was just added"))
    })

    components[components.size - 1].push(Node { operand: number, source: operand.source, ports })
  }

  Network { components, summed_count: summed.size }
}

// Splits a product into the pieces that no index joins.
pub fn pieces(operands: [Operand]) -> List<List<Operand>> {
  Network(operands, []).components.map(nodes => nodes.map(node => operands[node.operand]))
}

// A free index can only stand for one on the other side that has the same label. Once the labels
// on each side all differ, a match is exact. Until then, it only says that there may be one.
pub type Label = pinned(Int) | open(size: Int)
pub data Labels { left: List<Label>, right: List<Label> }

const delta_symmetry = Group(2, [[1, 0]])
const number_symmetry = Group(0, [])

fn symmetry_of(source: Source, arrays: [Group]) -> read Group {
  match source {
    :array(id) => arrays[id]
    :delta(_) => delta_symmetry
    :number(_) => number_symmetry
  }
}

// All that decides whether a search can be finished: the nodes on the right that are taken, and the
// partners of the summed indices in the nodes on the left that are still to be paired.
data Remainder { is_taken: List<Bool>, partners: List<Int?> }

// The state of a backtracking search that pairs the nodes of two components.
type Search {
  left: [Node],
  right: [Node],
  labels: read Labels,
  arrays: [Group],
  is_taken: List<Bool>,
  // The summed index on the right that each one on the left has been paired with.
  partners: List<Int?>,
  // Symmetric nodes can be paired in many ways that leave the same remainder. Trying it again after
  // each would take time that's exponential in the length of a chain.
  dead_ends: Set<Remainder> = Set(),
  attempts: Int = 0,
  // Once the search has succeeded, this has each operand on the left and what it's paired with.
  found: List<(Int, Pairing)> = [],
}

fn Search.remainder(self, node: Int) -> Remainder {
  var partners = List<Int?>()
  for later in @left[node..] {
    for port in later.ports {
      if port is :summed(number) { partners.push(@partners[number]) }
    }
  }

  Remainder { is_taken: @is_taken, partners }
}

fn Search.pair_nodes_from(edit self, node: Int) -> Bool {
  if node == @left.size { return true }
  if not @dead_ends.is_empty() and @dead_ends.has(@remainder(node)) { return false }
  @attempts += 1
  attempts = @attempts
  for other in 0..@right.size {
    if @is_taken[other] or @right[other].source != @left[node].source { continue }
    @is_taken[other] = true
    if @pair_ports_from(0, node, other, group.identity(@left[node].ports.size)) { return true }
    @is_taken[other] = false
  }

  // A remainder that failed at its first node is as quick to try again, and there can be millions.
  if @attempts > attempts { @dead_ends.add(@remainder(node)) }
  false
}

// Tries each symmetry of the right node that agrees with `order` before `position`.
fn Search.pair_ports_from(
  edit self,
  position: Int,
  node: Int,
  other: Int,
  order: Permutation,
) -> Bool {
  if position == order.size {
    if not @pair_nodes_from(node + 1) { return false }
    @found.push((@left[node].operand, Pairing { other: @right[other].operand, order }))
    return true
  }

  arrays = @arrays
  for step in symmetry_of(@left[node].source, arrays).levels[position] {
    var newly_paired: Int? = none
    match (@left[node].ports[position], @right[other].ports[order[step[position]]]) {
      (:free(mine), :free(theirs)) if @labels.left[mine] == @labels.right[theirs] => {}
      (:summed(mine), :summed(theirs)) if @partners[mine] == theirs => {}
      (:summed(mine), :summed(theirs)) if @partners[mine] is none and not @partners.has(theirs) => {
        @partners[mine] = theirs
        newly_paired = mine
      }
      else => continue
    }

    if @pair_ports_from(position + 1, node, other, rearranged(order, step)) { return true }
    if newly_paired is some(mine) { @partners[mine] = none }
  }

  false
}

// Gives each left item a right one of its own. Taking the first that fits loses nothing, as long
// as `fits` is an equivalence.
pub fn pairs_off<T>(left: [T], right: [T], fits: fn(T, T) -> Bool) -> Bool {
  if left.size != right.size { return false }
  var unpaired = group.identity(right.size)
  for item in left {
    at = unpaired.find_where(other => fits(item, right[other])) else return false
    _ = unpaired.remove(at)
  }

  true
}

// `arrays` has the symmetry of each array, by its id. Returns a pairing for each operand.
pub fn Network.find_match(self, other: Network, labels: Labels, arrays: [Group]) -> List<Pairing>? {
  var found = List<(Int, Pairing)>()
  is_match = pairs_off(@components, other.components, (left, right) => {
    if left.size != right.size { return false }
    is_taken = List.filled(right.size, false)
    var search = Search {
      left,
      right,
      labels,
      arrays,
      is_taken,
      partners: List.filled(@summed_count, none),
    }

    if not search.pair_nodes_from(0) { return false }
    found.append(take search.found)
    true
  })

  if not is_match { return none }
  found.sort_by(each => each.0)
  found.map(each => each.1)
}
