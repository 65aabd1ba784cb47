import big { Integer }
import random
import ./c_runner
import ./direct
import ./helpers { attempt, compiled, count_in }
import ./model { Model, Tensor }
import ./random_models
import ./shape

const sample = """
  input a, F[2,2], C[2,2,2,2] symmetric(ijkl = jikl = klij)  # note
  output x[2,2] symmetric
  E[i,j] = F[k,i] * F[k,j] - delta[i,j]
  x[i,j] = -2 * C[i,j,k,l] * (E[k,l] + a * delta[k,l])
  """

test "a file with any one character changed is rejected, or compiles to loops that agree" {
  at = each(0..sample.size)
  for other in ["", "i", "k", "0", "1", "3", "-", "*", "(", ",", "\n", "E", "é"] {
    source = "{sample[..at]}{other}{sample[at + 1..]}"
    request = Request { form: :code, function_name: "f", trials: 1, seed: at }
    printed = compile(source, request) catch Problem(problem) { problem.describe("f", source) }
    expect printed.starts_with("f:") or printed.contains("equal to direct evaluation on 1 set")
  }
}

test "a formula that's too large to evaluate directly is refused, unless that's skipped" {
  source = "input v[50000]\noutput x\nx = {each("(v[i] * v[j])", "delta[i,j]")} * v[i] * v[j]"
  request = Request { form: :report, function_name: "f", trials: 1, seed: 1 }
  expect compile(source, request) fails Problem {
    message: "this formula is too large to evaluate directly. --trials 0 skips the comparison",
    ..,
  }

  expect compile(source, Request { ..request, trials: 0 }).contains("Comparison:      skipped")
}

// The offset of the entry in each slot, going by a tensor's part of the heading.
fn listed_offsets(description: Str, sizes: [Int]) -> List<Int> {
  if not description.has('(') {
    return List.filled_by(shape.entry_count(sizes), offset => offset)
  }

  description.words().filter(word => word.starts_with("(")).map(word => {
    entry =
      word[1..word.size - 1].split(',').map(digits => digits.to_int() else panic("not a number"))
    shape.offset_of(entry, sizes)
  })
}

// Uses what's printed as its reader would: lays the arrays out by the heading, and runs the C.
fn expect_c_to_agree(source: Str, seed: Int) {
  text = compiled(source, :code, trials: 0)
  descriptions = text.replace("\n//          (", " (")
    .lines()
    .filter(line => line.starts_with("// input ") or line.starts_with("// output "))

  formulas = check.check(source)
  var rng = random.new(seed)
  entries = direct.evaluate(formulas, direct.test_inputs(formulas, edit rng)).tensors
  all_inputs = Model { tensors: formulas.tensors.map(tensor => Tensor { ..tensor, role: :input }) }
  samples = direct.test_inputs(all_inputs, edit rng)

  var arguments = List<List<Integer?>>(), expected = List<List<Integer?>>()
  for id, tensor in formulas.tensors {
    if tensor.role == :intermediate { continue }
    offsets = listed_offsets(descriptions[arguments.size], tensor.sizes)

    // Each different value of an array that has just the declared symmetry is stored once.
    different = Set.of(samples[id].map(value => value.spelled())).keys()
    expect offsets.map(offset => samples[id][offset].spelled()).sorted() == different.sorted()

    values = offsets.map(offset => some(entries[id][offset].numerator))
    arguments.push(if tensor.role == :input { values } else { List.filled(values.size, none) })
    expected.push(values)
  }

  run = c_runner.call(text, edit arguments)
  expect arguments == expected
  expect count_in(text, "Multiplications") == run.multiplications
  expect count_in(text, "Additions") == run.additions
}

test "a random model's C gives the formula's integers and the printed counts" (seed: Int) {
  set_time_limit(120s)
  expect_c_to_agree(random_models.source(seed, largest_size: 5), seed)
}

test "an output that's declared symmetric is refused, or its C gives the integers and the counts" {
  seed = each(0..400)
  source = random_models.source(seed, guesses_symmetry: true, largest_size: 4)
  if attempt(source, trials: 0) is :printed(_) { expect_c_to_agree(source, seed) }
}

const examples = embed "../examples/"

// Those in laws/ don't give integers, so test/emitted_laws.py runs their C.
test "each example's C gives the formula's integers and the printed counts" {
  (name, source) = examples[each(0..examples.size)]
  if name.starts_with("laws/") { return }
  expect_c_to_agree(source.utf8_lossy(), each(0..3))
}

test "the C of determinants gives the formula's integers and the printed counts" {
  source = """
    input i[3,3], total[2,2] symmetric
    output k[3,3] symmetric, x
    k[m,n] = i[m,p] * i[n,p] * det(total)
    P[m,n] = i[m,n] + k[m,n]
    x = det(k) - det(P) * det(i)
    """
  expect_c_to_agree(source, each(0..3))
}

test "C with long tables, large numbers and names that clash gives the integers and the counts" {
  source = """
    input int, total, subtotal[12,12] symmetric, slot1[12,7], n1[7,1,11], entries2[11], spare[2]
    output for[12,12] symmetric, total_, f[12,1]
    t1[n1,n2] = slot1[n1,int] * slot1[n2,int]
    for[i,t1] = 72057594037927936 * int * t1[i,t1] - total * delta[i,t1]
    total_ = subtotal[total,n1] * for[total,n1]
    f[f,n2] = -total_ * slot1[f,j] * n1[j,n2,k] * entries2[k] * total_
    """
  expect_c_to_agree(source, each(0..3))
}
