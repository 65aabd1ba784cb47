import random
import ./helpers { compiled, multiplications_in }
import ./products
import ./samples { arrays, operands }

fn cheapest_for(product: [Operand]) -> i128 {
  cheapest(product, stored_size(product, arrays) else panic("it's small"), arrays).multiplications
}

test "a product's cost is what was worked out by hand" {
  expect cheapest_for(operands("Aij Qjk uk")) == 9 + 9
  expect cheapest_for(operands("Aki Akj")) == 6 * 3
  expect cheapest_for(operands("Qia Aab Qjb")) == 27 + 27
  expect cheapest_for(operands("Qia Sab Qjb")) == 27 + 18
  expect cheapest_for(operands("Akk ui")) == 3
  expect cheapest_for(operands("Cijkl Skl")) == 6 * 7
  expect cheapest_for(operands("Aia Aab Abc Acj")) == 27 + 27

  // One index at a time, the results store 54, 36, 54 and 21 values.
  expect cheapest_for(operands("Qia Qjb Qkc Qld Cabcd")) == 3 * (54 + 36 + 54 + 21)
}

type Joined { operands: List<Operand>, cost: Int }

// Tries every sequence of steps that joins two parts.
fn fewest_by_trial(parts: [Joined]) -> Int {
  var costs = List<Int>()
  for second, right in parts {
    for first, left in parts[..second] {
      both = left.operands + right.operands
      size = stored_size(both, arrays) else panic("it's small")
      step = size * folding.summation(left.operands, right.operands, arrays).multiplications()
      saved = if are_twins(left.operands, right.operands, :as_written, arrays) {
        right.cost
      } else {
        0
      }

      var rest = copy parts
      _ = rest.remove(second)
      rest[first] = Joined { operands: both, cost: left.cost + right.cost - saved + step }
      costs.push(fewest_by_trial(rest))
    }
  }

  costs.min() else parts[0].cost
}

test "no order takes fewer multiplications than the chosen one" (seed: Int) {
  var rng = random.new(seed)
  kinds = [("A", 2), ("S", 2), ("S", 2), ("u", 1), ("Y", 3), ("C", 4)]
  chosen = List.filled_by(rng.between(1, 5), _ => kinds[rng.below(kinds.size)])
  uses = chosen.sum(kind => kind.1)
  summed = max(uses / 2 - rng.below(3), 0)
  var letters = List.filled_by(uses, at => Char(u8(Int('a') + at % (uses - summed))))
  rng.shuffle(edit letters)
  words = chosen.map(((name, rank)) => {
    name + letters.split_off(letters.size - rank).map(letter => "{letter}").join("")
  })

  product = operands(words.join(" "))
  expect cheapest_for(product)
    == fewest_by_trial(product.map(operand => Joined { operands: [operand], cost: 0 }))
}

test "a long chain that ends in a vector never makes a matrix" {
  var tree = choose(operands("Aab Abc Acd Ade Aef Afg Agh Ahi Aij Ajk Akl ul"), 3, arrays)
  expect tree.operands().size == 12
  while tree is :pair(left, right) {
    expect left is :operand(_) and open_indices(right.operands()).size == 1
    tree = copy right
  }
}

test "the printed count is the fewest that any order takes, for up to 10 factors" {
  set_time_limit(120s)
  product = products.network(factors: each(1..=10), seed: each(0..30))
  expect multiplications_in(compiled(product.source(), :code, trials: 0))
    == product.fewest_multiplications()
}

test "the printed count is the fewest that its divisions allow, for up to 10 factors" {
  set_time_limit(120s)
  product = products.divided_network(factors: each(2..=10), seed: each(0..30))
  expect multiplications_in(compiled(product.source(), :code, trials: 0))
    == product.fewest_multiplications()
}

test "equal halves are only counted once if they divide alike" {
  (value, count) = each(
    ("(a * A[i,k] / g) * (A[k,j] * a / g)", 9 + 9 + 27),
    ("(a * A[i,k] / g) * (a / g * A[k,j])", 9 + 9 + 9 + 27),
    ("(a * u[i] / g) * (u[j] / g * a) * b", 3 + 3 + 3 + 1 + 3 + 6),
  )
  source = "input a, b, g, u[3], A[3,3]\noutput x[3,3]\nx[i,j] = {value}"
  expect multiplications_in(compiled(source, :code, trials: 0)) == count
}

// The length of the shortest addition chain for each exponent from 1.
const chain_steps = [0, 1, 2, 2, 3, 3, 4, 3, 4, 4]

test "a power of a matrix takes as many products as its shortest addition chain" {
  exponent = each(1..=10)
  (declared, values) = each(("", 9), (" symmetric", 6))
  chain = List.filled_by(exponent, at => "A[i{at},i{at + 1}]").join(" * ")
  source = "input A[3,3]{declared}\noutput x[3,3]{declared}\nx[i0,i{exponent}] = {chain}"
  expect multiplications_in(compiled(source, :code, trials: 0))
    == chain_steps[exponent - 1] * values * 3
}

test "the tenth power of a fully symmetric rank-4 tensor is ordered in time" {
  chain = List.filled_by(10, at => "C[a{at},b{at},a{at + 1},b{at + 1}]").join(" * ")
  source = """
    input C[3,3,3,3] symmetric
    output x[3,3,3,3] symmetric(ijkl = jikl = klij)
    x[a0,b0,a10,b10] = {chain}
    """
  expect multiplications_in(compiled(source, :code, trials: 0)) == 4 * 21 * 7
}

// A symmetry of a rank-4 tensor, what's left of it in a power, and for sizes 2 and 3, the values
// that a power stores and the multiplications that each of them takes.
const rank_4_powers: List<(Text, Text, List<(Int, Int)>)> = [
  ("", "", [(16, 4), (81, 9)]),
  ("symmetric(ijkl = klij)", "symmetric(ijkl = klij)", [(10, 4), (45, 9)]),
  ("symmetric(ijkl = jikl = ijlk)", "symmetric(ijkl = jikl = ijlk)", [(9, 4), (36, 7)]),
  ("symmetric(ijkl = jikl = klij)", "symmetric(ijkl = jikl = klij)", [(6, 4), (21, 7)]),
  ("symmetric", "symmetric(ijkl = jikl = klij)", [(6, 4), (21, 7)]),
]

test "a power of a rank-4 tensor of any symmetry takes its shortest addition chain, in time" {
  (declared, kept, costs) = rank_4_powers[each(0..rank_4_powers.size)]
  size = each(2, 3)
  exponent = each(1..=10)
  (values, per_value) = costs[size - 2]
  sizes = List.filled(4, "{size}").join(",")
  chain = List.filled_by(exponent, at => "C[a{at},b{at},a{at + 1},b{at + 1}]").join(" * ")
  source = """
    input C[{sizes}] {declared}
    output x[{sizes}] {kept}
    x[a0,b0,a{exponent},b{exponent}] = {chain}
    """
  expect multiplications_in(compiled(source, :code, trials: 0))
    == chain_steps[exponent - 1] * values * per_value
}

// Some of these are the same array, written in another way.
const sample_pieces: List<Text> = [
  "ua", "Aaa", "Sab", "Aab", "dxy", "Yabc", "Cabcc", "ua ua", "Aab ub", "Aba ub", "Sab ub",
  "Sba ub", "Aca Acb", "Aac Acb", "Sac Scb", "Sac Tcb", "Tac Scb", "Cabcd Scd",
]

test "the size that's weighed for a product is the size that it's stored in" (seed: Int) {
  var rng = random.new(seed)
  few = List.filled_by(3, _ => sample_pieces[rng.below(sample_pieces.size)])
  var product = List<Operand>()
  for copy_number in 0..rng.between(1, 4) {
    piece = operands(few[rng.below(few.size)]).map(operand => {
      indices =
        operand.indices.map(index => Index { name: "{index.name}{copy_number}", size: index.size })
      Operand { source: operand.source, indices }
    })

    if open_indices(product + piece).size <= 7 { product += piece }
  }

  rng.shuffle(edit product)
  whole = algebra.expression_of(product)
  expect stored_size(product, arrays)
    == layout.pack(sizes_of(whole.free), symmetry.infer(whole, arrays)).slots.size
}
