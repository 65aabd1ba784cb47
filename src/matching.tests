import random
import ./check
import ./helpers { planned }
import ./samples

fn multiplications(source: Str) -> Int { planned(check.check(source)).operations().multiplications }

test "two results that took twelve steps each are told apart in time" {
  var source = """
    input H[3,3,3,3,3,3] symmetric(ijklmn = jiklmn = ikjlmn = lmnijk)
    input e0[3,3,3] symmetric, f0[3,3,3] symmetric
    output x[3,3,3]

    """
  for n in 0..12 {
    for name in ["e", "f"] {
      source += "{name}{n + 1}[i,j,k] = H[i,j,k,l,m,n] * {name}{n}[l,m,n]\n"
    }
  }

  expect multiplications("{source}x[i,j,k] = e12[i,j,k] + f12[i,j,k]") == 24 * 10 * 12
}

// Tensors with an even rank and a symmetry that leaves several ways to pair their first half.
const links: List<(Int, Text)> = [
  (4, "symmetric"),
  (4, "symmetric(ijkl = jikl = klij)"),
  (4, "symmetric(ijkl = jilk)"),
  (6, "symmetric"),
  (6, "symmetric(ijklmn = jkilmn = lmnijk)"),
  (6, "symmetric(ijklmn = jiklmn = ikjlmn = lmnijk)"),
]

// A chain of L's from a to z, with a G at one place. Its factors are written in any order.
fn chain(rank: Int, length: Int, place: Int, edit rng: random.Rng) -> Text {
  joints = List.filled_by(length + 1, at => {
    List.filled_by(rank / 2, strand => "i{at}_{strand}").join(",")
  })

  var factors = List.filled_by(length, at => {
    "{if at == place { "G" } else { "L" }}[{joints[at]},{joints[at + 1]}]"
  })

  factors += ["a[{joints[0]}]", "z[{joints[length]}]"]
  rng.shuffle(edit factors)
  factors.join(" * ")
}

test "two long chains cancel exactly when they're the same, and that's decided in time" {
  set_time_limit(120s)
  (rank, symmetry) = links[each(0..links.size)]
  var rng = random.new(each(0..8))
  length = rng.between(30, 40)
  first = rng.below(length)
  second = each(first, (first + 1) % length)
  (whole, half) = (List.filled(rank, "2").join(","), List.filled(rank / 2, "2").join(","))
  source = """
    input L[{whole}] {symmetry}, G[{whole}] {symmetry}, a[{half}] symmetric, z[{half}] symmetric
    output x
    x = {chain(rank, length, first, edit rng)} - {chain(rank, length, second, edit rng)}
    """
  expect (multiplications(source) == 0) == (first == second)
}

// One symmetric tensor many times over leaves the most wrong guesses to back out of.
test "a product matches itself with its factors reordered and their symmetries applied" {
  (name, array) = each(("Y", 7), ("C", 5), ("M", 6))
  members = samples.arrays[array].members()
  rank = members[0].size
  var rng = random.new(each(0..200))
  count = 2 * rng.between(2, 4)
  var letters = List.filled_by(count * rank, at => "{Char(u8(Int('a') + at / 2))}")
  rng.shuffle(edit letters)
  words = List.filled_by(count, at => name + letters[at * rank..(at + 1) * rank].join(""))
  product = samples.operands(words.join(" "))
  var rewritten = product.map(operand => {
    indices = rearranged(operand.indices, members[rng.below(members.size)])
    Operand { source: operand.source, indices }
  })

  rng.shuffle(edit rewritten)
  labels = Labels { left: [], right: [] }
  expect Network(product, []).find_match(Network(rewritten, []), labels, samples.arrays) is not none
}
