// Shortening a file, by declaring some of its results as inputs, never shows a symmetry that's
// missed in the whole file.
import random
import ./check
import ./group { Group }
import ./helpers { planned }
import ./layout { Layout }
import ./model { Model, Permutation }
import ./shape

// Each of these is a few formulas that build on earlier results. A and B stand for any matrices, S
// for a symmetric one, W for a spin and C for a rank-4 tensor. The results are named X, Y and Z,
// and the first letter says which kind Z is.
const passages: List<Text> = [
  "A Z[i,j] = A[i,k] * B[k,j] + B[j,i] + a * A[i,j]",
  "A Z[i,j] = delta[i,j] + a * W[i,j] + W[i,k] * W[k,j] + A[i,k] * B[k,l] * A[l,j]",
  "A Z[i,j] = W[i,k] * S[k,j] + S[i,k] * W[k,j]",
  "A X[i,j] = A[i,k] * S[k,j]; Z[i,j] = X[i,k] * A[k,j]",
  "W Z[i,j] = a * (A[i,j] - A[j,i])",
  "W Z[i,j] = A[i,j] - A[j,i]",
  "S Z[i,j] = S[i,j] + A[i,j] + A[j,i] + B[k,k] * delta[i,j]",
  "S Z[i,j] = S[i,j] + W[i,k] * S[k,j] - S[i,k] * W[k,j]",
  "S X[i,j] = A[i,k] * S[k,j]; Z[i,j] = X[i,k] * A[j,k]",
  "S X[i,j] = S[i,k] * S[k,j]; Z[i,j] = X[i,k] * S[k,j]",
  "S X[i,j] = A[i,k] * S[k,j]; Y[i,j] = B[i,k] * X[k,l] * A[j,l]; Z[i,j] = Y[i,k] * B[j,k]",
  "S X[i,j] = W[i,k] * S[k,j]; Y[i,j] = X[i,j] - S[i,k] * W[k,j]; Z[i,j] = Y[i,j] + S[i,j]",
  "S X[i,j] = A[i,j] - A[j,i]; Y[i,j] = B[i,k] * B[k,j] + A[i,j];"
    + "Z[i,j] = Y[i,k] * (A[k,l] - A[l,k]) * (A[l,m] - A[m,l]) * Y[j,m]",
  "S X[i,j,k,l] = A[i,m] * C[m,j,k,l]; Z[i,j] = X[i,m,k,l] * A[j,m] * B[k,l]",
  "C X[i,j,k,l] = A[i,m] * A[j,n] * C[m,n,k,l]; Z[i,j,k,l] = X[i,j,m,n] * A[k,m] * A[l,n]",
  "C X[i,j,k,l] = S[i,j] * A[k,l]; Z[i,j,k,l] = C[i,j,k,l] + X[i,j,k,l] + X[i,j,l,k]",
]

// Most passages use the latest results, so that the work soon can't be multiplied out in full.
fn long_model(seed: Int) -> Text {
  var rng = random.new(seed)
  var source = """
    input a, F[3,3], G[3,3], E[3,3] symmetric, H[3,3,3,3] symmetric(ijkl = jikl = klij)
    output out
    out = a
    V[i,j] = G[i,j] - G[j,i]

    """
  var latest = Map<Text, Text>.of_pairs([("A", "F"), ("S", "E"), ("W", "V"), ("C", "H")])
  var matrices: List<Text> = ["F", "G"]
  for number in 0..8 {
    passage = passages[rng.below(passages.size)]
    var lines = passage[2..].replace("B[", "{matrices[rng.below(matrices.size)]}[")
    for kind, name in latest { lines = lines.replace("{kind}[", "{name}[") }
    for result in ["X", "Y", "Z"] { lines = lines.replace("{result}[", "{result}{number}[") }
    source += "{lines.replace(";", "\n")}\n"
    latest[passage[..1]] = "Z{number}"
    if passage[0] != 'C' { matrices.push("Z{number}") }
  }

  source
}

// The rearrangements that leave every entry in its slot.
fn symmetries_of(storage: Layout) -> List<Permutation> {
  Group(storage.sizes.size, group.swaps(storage.sizes))
    .members()
    .filter(order => every offset in 0..shape.entry_count(storage.sizes) {
      entry = group.rearranged(shape.entry_at(offset, storage.sizes), order)
      storage.slot_at(shape.offset_of(entry, storage.sizes)) == storage.slot_at(offset)
    })
}

// The symmetries that each named intermediate is stored with, by its id.
type Symmetries = Map<Int, List<Permutation>>

fn found_in(source: Model) -> Symmetries {
  var found = Map<Int, List<Permutation>>()
  for array in planned(source).arrays {
    id = source.tensors.find_where(tensor => tensor.name == array.name) else continue
    if array.role == :intermediate { found[id] = symmetries_of(array.layout) }
  }

  found
}

// Declares the results that `is_input` picks as inputs, each with its known symmetry.
fn shortened(take source: Model, known: Symmetries, is_input: fn(Int) -> Bool) -> Model {
  for id, symmetries in known {
    if not is_input(id) { continue }
    source.tensors[id].role = :input
    source.tensors[id].symmetries = symmetries
    source.formulas.retain(formula => formula.target != id)
  }

  source
}

fn expect_no_more_in(short: Model, known: Symmetries) {
  for id, shown in found_in(short) { expect shown.all(order => known.get(id)?.has(order) == true) }
}

test "a symmetry that's found below any cut is found in the whole file" {
  set_time_limit(120s)
  whole = check.check(long_model(each(0..30)))
  known = found_in(whole)
  for cut in known.keys() {
    expect_no_more_in(shortened(whole, known, id => id < cut), known)
  }
}

test "a symmetry that's found with the earlier symmetric results as inputs is found in the whole file" {
  set_time_limit(120s)
  seed = each(0..30)
  var rng = random.new(seed)
  whole = check.check(long_model(seed))
  known = found_in(whole)
  for last in known.keys() {
    for cut in [0, rng.below(last)] {
      var short = shortened(whole, known, id => id < cut or (id < last and known[id].size > 1))
      short.formulas.retain(formula => formula.target <= last)
      expect_no_more_in(short, known)
    }
  }
}
