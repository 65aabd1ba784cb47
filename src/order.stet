// Chooses the order in which a product's operands are multiplied, two at a time, among those that
// keep its brackets.
import ./algebra { Operand, TooLarge, open_indices }
import ./brackets
import ./folding
import ./group { Group }
import ./layout
import ./matching
import ./model { Index, sizes_of }
import ./readings { Reading }
import ./symmetry

// Every order is weighed for a product of up to this many operands, which takes 3^n steps.
const short_product = 10

pub type Tree = operand(Operand) | pair(Tree, Tree)

pub spec fn Tree.leaves(self) -> [Operand] {
  match self {
    :operand(operand) => [operand]
    :pair(left, right) => left.leaves() + right.leaves()
  }
}

pub fn Tree.operands(self) -> List<Operand> {
  claim result == @leaves()

  match self {
    :operand(operand) => [operand]
    :pair(left, right) => left.operands() + right.operands()
  }
}

// Whether its last step sums over an index.
pub fn Tree.ends_with_sum(self) -> Bool {
  match self {
    :operand(operand) => open_indices([operand]).size < operand.indices.size
    :pair(left, right) => {
      theirs = open_indices(right.operands())
      open_indices(left.operands()).any(index => theirs.has(index))
    }
  }
}

// A reciprocal goes after its dividend, so that each branch's operands still show their brackets.
fn paired(left: Tree, right: Tree) -> Tree {
  if brackets.awaits_dividend(left.operands()) { :pair(right, left) } else { :pair(left, right) }
}

// How many values the product of these operands stores, or none if it's too large to store.
pub fn stored_size(operands: [Operand], arrays: [Group]) -> Int? {
  _ = try model.checked_entry_count(sizes_of(open_indices(operands)))

  // Unconnected pieces can have millions of symmetries together, so each is counted alone. Twins
  // can trade places, so k of them with n values each store (n + k - 1) choose k.
  pieces = matching.pieces(operands)
  var count = 1
  for at, piece in pieces {
    product = algebra.expression_of(piece)
    values = layout.slot_count(sizes_of(product.free), symmetry.search(product, arrays))
    twins = pieces[..at].count(earlier => are_twins(earlier, piece, :by_value, arrays))
    count = count * (values + twins) / (twins + 1)
  }

  count
}

// Whether two products are the same array, which then only has to be worked out once.
fn are_twins(left: [Operand], right: [Operand], reading: Reading, arrays: [Group]) -> Bool {
  (first, second) = (algebra.expression_of(left), algebra.expression_of(right))
  first.arrays_read() == second.arrays_read()
    and reading.search_renaming(first, second, arrays) is not none
}

// A large number times a guard's reciprocal can overflow, so that's only done if it saves work.
pub data Choice { tree: Tree, multiplications: i128 = 0, scaled_reciprocals: Int = 0 }

fn Choice.is_as_good_as(self, multiplications: i128, scaled_reciprocals: Int) -> Bool {
  (@multiplications, @scaled_reciprocals) <= (multiplications, scaled_reciprocals)
}

// A subset of the operands is a bit mask.
fn members(count: Int, subset: Int) -> List<Int> {
  group.identity(count).filter(at => ((subset >> at) & 1) == 1)
}

// Finds the cheapest order for each subset from those of its parts. The last step works out
// `result_size` entries.
pub fn cheapest(operands: [Operand], result_size: Int, arrays: [Group]) -> Choice {
  whole = (1 << operands.size) - 1
  positions = List.filled_by(whole + 1, subset => members(operands.size, subset))
  subsets = positions.map(own => own.map(at => operands[at]))
  kept = brackets.of(operands)
  scopes = positions.map(own => brackets.scope_of(own, operands, kept))
  var best: List<Choice?> = List.filled(whole + 1, none)
  for subset in 1..=whole {
    size = if subset == whole {
      result_size
    } else {
      stored_size(subsets[subset], arrays) else continue
    }

    if subsets[subset] is [only] {
      best[subset] = Choice { tree: :operand(only) }
      continue
    }

    is_scaled_reciprocal = brackets.awaits_dividend(subsets[subset])

    // The left part is the smaller mask, so that each split is tried once.
    for part in 1..subset {
      rest = subset - part
      if (part & subset) != part or part > rest { continue }
      (some(left), some(right)) = (best[part], best[rest]) else continue
      if not scopes[part].may_meet(scopes[rest]) { continue }
      scaled = left.scaled_reciprocals + right.scaled_reciprocals + Int(is_scaled_reciprocal)
      var branches = left.multiplications
      if right.multiplications != branches
          or not are_twins(subsets[part], subsets[rest], :as_written, arrays) {
        branches += right.multiplications
      }

      if best[subset] is some(known) and known.is_as_good_as(branches + size, scaled) { continue }

      per_entry = folding.summation(subsets[part], subsets[rest], arrays).multiplications()
      multiplications = branches + i128(size) * per_entry
      if best[subset] is some(known) and known.is_as_good_as(multiplications, scaled) { continue }
      best[subset] = Choice {
        tree: paired(left.tree, right.tree),
        multiplications,
        scaled_reciprocals: scaled,
      }
    }
  }

  best[whole] else fail TooLarge.intermediate
}

fn rough_size(indices: [Index]) -> F64 {
  var size = 1.0
  for index in indices { size *= F64(index.size) }
  size
}

type Part { tree: Tree, open: List<Index>, positions: List<Int> }

fn left_open(left: Part, right: Part) -> List<Index> {
  left.open.filter(index => not right.open.has(index))
    + right.open.filter(index => not left.open.has(index))
}

// Keeps joining the two parts whose result frees the most room, or in a tie is smallest. It ignores
// symmetry.
fn greedy(operands: [Operand]) -> Tree {
  kept = brackets.of(operands)
  var parts = List.filled_by(operands.size, at => {
    Part { tree: :operand(operands[at]), open: open_indices([operands[at]]), positions: [at] }
  })

  while parts.size > 1 {
    scopes = parts.map(part => brackets.scope_of(part.positions, operands, kept))
    awaits = parts.map(part => brackets.awaits_dividend(part.positions.map(at => operands[at])))
    pairs = group.identity(parts.size)
      .flat_map(second => List.filled_by(second, first => (first, second)))
      .filter(((a, b)) => scopes[a].may_meet(scopes[b]))
    (first, second) = pairs.min_by(((a, b)) => {
      size = rough_size(left_open(parts[a], parts[b]))
      is_scaled_reciprocal = (awaits[a] or awaits[b]) and scopes[a] != scopes[b]
      (size - rough_size(parts[a].open) - rough_size(parts[b].open), size, is_scaled_reciprocal)
    }) else panic("two parts make a pair")

    right = parts.remove(second)
    open = left_open(parts[first], right)
    if model.checked_entry_count(sizes_of(open)) is none { fail TooLarge.intermediate }
    positions = parts[first].positions + right.positions
    parts[first] = Part { tree: paired(parts[first].tree, right.tree), open, positions }
  }

  parts[0].tree
}

fn is_reordering(first: [Operand], second: [Operand]) -> Bool {
  claim result == is_permutation(first, second)

  (first + second).all(
    operand => first.count(each => each == operand) == second.count(each => each == operand)
  )
}

pub fn choose(operands: [Operand], result_size: Int, arrays: [Group]) -> Tree {
  require not operands.is_empty()
  claim if succeeds { is_permutation(result.leaves(), operands) }

  tree = if operands.size > short_product {
    greedy(operands)
  } else {
    cheapest(operands, result_size, arrays).tree
  }

  if not is_reordering(tree.operands(), operands) { panic("an order uses each operand once") }
  tree
}
