// Inputs and outputs that are passed as the solver holds them.
import big { Integer }
import random
import ./c_runner
import ./helpers { attempt, compiled }
import ./problem { Problem }
import ./random_models

fn verdict(source: Str) -> Text {
  _ = compiled(source) catch Problem(problem) { return problem.message }
  "accepted"
}

// Runs the printed C, whose inputs have to come before its outputs.
fn expect_results(source: Str, inputs: [List<Int>], outputs: [List<Int>]) {
  expected = (inputs + outputs).map(values => values.map(value => some(Integer.from_int(value))))
  var arguments = copy expected[..inputs.size]
  for values in outputs { arguments.push(List.filled(values.size, none)) }
  _ = c_runner.call(compiled(source, :code), edit arguments)
  expect arguments == expected
}

const forms: List<Text> = ["voigt", "voigt(engineering)"]

const rotation = """
  input Q[3,3], s0[3,3] voigt, back[3,3] symmetric
  output s[3,3] voigt
  s[i,j] = Q[i,a] * s0[a,b] * Q[j,b] - back[i,j]
  """

test "a voigt tensor is listed and passed in the solver's order, beside a symmetric one" {
  expect compiled(rotation) == """
    Multiplications: 45 (direct evaluation takes 162)
    Additions:       51
    Intermediates:   9 values
    Comparison:      equal to direct evaluation on 3 sets of whole-number arrays (seed 1)

    input  Q[3,3]: 9 values, last index fastest
    input  s0[3,3]: 6 values, in this order
             (0,0) (1,1) (2,2) (0,1) (1,2) (0,2)
    input  back[3,3]: 6 values, in this order
             (0,0) (0,1) (0,2) (1,1) (1,2) (2,2)
    output s[3,3]: 6 values, in this order
             (0,0) (1,1) (2,2) (0,1) (1,2) (0,2)

      stored multiply      add  step
           9       27       27  t1[a,j] = s0[a,b] * Q[j,b]
           6       18       24  s[i,j] = Q[i,a] * t1[a,j] - back[i,j]

    """
  expect_results(
    rotation,
    inputs: [[0, -1, 0, 1, 0, 0, 0, 0, 1], [10, 20, 30, 40, 50, 60], [1, 2, 3, 4, 5, 6]],
    outputs: [[19, 6, 24, -42, 55, -53]],
  )
}

test "a voigt output's symmetry has to be shown" {
  expect verdict("input L[3,3]\noutput s[3,3] {each(forms)}\ns[i,j] = L[i,j]")
    == "s is declared symmetric, but s[i,j] = s[j,i] can't be shown from the declarations"
}

test "only a 3 by 3 tensor can be voigt" {
  sizes = each("", "[3]", "[6]", "[2,2]", "[3,2]", "[6,6]", "[3,3,3]", "[3,3,3,3]")
  expect verdict("{each("input", "output")} s{sizes} {each(forms)}")
    == "s has to be 3 by 3 to be declared voigt"
}

test "only the word engineering can be in the parentheses" {
  inside = each("doubled", "", "Engineering", "engineering2", "symmetric", "2", "ij = ji")
  expect verdict("input e[3,3] voigt({inside})\noutput p\np = e[i,i]") == "expected `engineering`"
  expect verdict("input e[3,3] voigt(engineering{each("", " strain)", ", doubled)")}")
    == "expected `)` after `engineering`"
}

const elastic: Str = embed "../examples/laws/elastic.tensor"

test "code that reads an engineering input halves it once, and rules out an integer SCALAR" {
  code = compiled(elastic, :code)
  expect code.contains(
    "e[3,3]: 6 values, in this order\n//          (0,0) (1,1) (2,2) 2*(0,1) 2*(1,2) 2*(0,2)\n"
  )
  expect code.count("off the diagonal") == 1 and code.count(" = 0.5;") == 1
  expect code.contains("has to be float")

  // Halving takes no division. These two are the law's own, by 3 and by 2.
  expect code.contains("// Divisions:       2\n")
}

test "an engineering input that isn't read costs nothing" {
  code = compiled("input a, e[3,3] voigt(engineering)\noutput x\np = e[i,i]\nx = a", :code)
  expect code.contains("// Multiplications: 0 ") and code.contains("(void)e;")
  expect not code.contains("has to be float")
}

test "halving and doubling are steps, and are counted" {
  source =
    "input e[3,3] voigt(engineering)\noutput x[3,3] voigt(engineering)\nx[i,j] = e[i,k] * e[k,j]"
  expect compiled(source) == """
    Multiplications: 24 (direct evaluation takes 27)
    Additions:       18
    Intermediates:   13 values
    Comparison:      equal to direct evaluation on 3 sets of whole-number arrays (seed 1)

    input  e[3,3]: 6 values, in this order
             (0,0) (1,1) (2,2) 2*(0,1) 2*(1,2) 2*(0,2)
    output x[3,3]: 6 values, in this order
             (0,0) (1,1) (2,2) 2*(0,1) 2*(1,2) 2*(0,2)

      stored multiply      add  step
           1        0        0  t1 = 0.5
           6        3        0  t2[i,j] = e[i,j], times t1 off the diagonal
           6       18       18  t3[i,j] = t2[i,k] * t2[k,j]
           6        3        0  x[i,j] = t3[i,j], times 2 off the diagonal

    """
}

test "a formula that reads an engineering output, or repeats its work, sees nothing doubled" {
  source = """
    input L[3,3]
    output rate[3,3] voigt(engineering), again[3,3] voigt, same[3,3] symmetric, square
    rate[i,j] = L[i,j] + L[j,i]
    again[i,j] = (L[i,j] + L[j,i])
    same[i,j] = rate[j,i]
    square = rate[i,j] * rate[i,j]
    """
  expect_results(source, inputs: [[1, 2, 3, 4, 5, 6, 7, 8, 9]], outputs: [
    [2, 10, 18, 12, 28, 20],
    [2, 10, 18, 6, 14, 10],
    [2, 6, 10, 10, 14, 18],
    [1092],
  ])
}

test "voigt and engineering are still names" {
  source = """
    input engineering[3,3] voigt, a[3,3]
    voigt = a[i,i]
    output p
    p = voigt + engineering[i,i]
    """
  expect compiled(source) == """
    Multiplications: 0 (direct evaluation takes 0)
    Additions:       6
    Intermediates:   1 value
    Comparison:      equal to direct evaluation on 3 sets of whole-number arrays (seed 1)

    input  engineering[3,3]: 6 values, in this order
             (0,0) (1,1) (2,2) (0,1) (1,2) (0,2)
    input  a[3,3]: 9 values, last index fastest
    output p

      stored multiply      add  step
           1        0        3  voigt = a[i,i]
           1        0        3  p = voigt + engineering[i,i]

    """
}

test "a tensor or an index called voigt compiles as it would by any other name" {
  source = each(
    "input a[3,3]\noutput @[3,3]\n@[i,j] = a[i,j]",
    "input a[3,3]\noutput @[3,3]\n  @ # note\n  [i,j] = a[i,j]",
    "output @\ninput a[3,3]\n@\n= a[@,@]",
    "input a[3,3],\n  @\noutput x[3,3]\n@2 = @\nx[i,j] = @2 * a[i,j]",
    "output @[3,3] voigt\n@[i,j] = delta[i,j]",
  )
  expect compiled(source.replace("@", "voigt"), :code)
    == compiled(source.replace("@", "reuss"), :code).replace("reuss", "voigt")
}

test "voigt may be on a later line than its tensor, as symmetric may" {
  expect compiled(rotation.replace(" voigt", " # note\n  voigt")) == compiled(rotation)
}

// A random model in three dimensions, with an @ for the word after each symmetric matrix.
fn random_template(seed: Int) -> Text {
  // An odd seed gives every index the size 2.
  source = random_models.source(2 * seed + 1, guesses_symmetry: true, has_calls: seed % 4 == 0)
  lines = source.lines().map(line => {
    wider = line.replace("[2", "[3").replace(",2", ",3")
    (start, symmetry) = wider.cut_text(" symmetric")
    if symmetry is not none and start.ends_with("[3,3]") { "{start} @" } else { Text(start) }
  })

  lines.join("\n")
}

fn report_or_refusal(source: Str) -> Text {
  match attempt(source, trials: 1) {
    :printed(text) | :unshown_symmetry(text) => text
  }
}

test "apart from the order that it lists, voigt gives a random model the report that symmetric does" {
  set_time_limit(120s)
  template = random_template(each(0..200))
  expect report_or_refusal(template.replace("@", "voigt"))
    == report_or_refusal(template.replace("@", "symmetric"))
      .replace("(0,0) (0,1) (0,2) (1,1) (1,2) (2,2)", "(0,0) (1,1) (2,2) (0,1) (1,2) (0,2)")
}

test "a random mix of the three kinds only adds three multiplications to halve or double a tensor" {
  set_time_limit(120s)
  seed = each(200..400)
  template = random_template(seed)
  kinds = forms + ["symmetric"]
  var rng = random.new(seed)
  lines = template.lines().map(line => line.replace("@", kinds[rng.below(3)]))
  mixed = attempt(lines.join("\n"), trials: 1)
  usual = attempt(template.replace("@", "symmetric"), trials: 1)
  scalings = if mixed is :printed(report) { report.count("off the diagonal") } else { 0 }
  expect mixed.multiplications() == usual.multiplications().map(count => count + 3 * scalings)
}
