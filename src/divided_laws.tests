// Whether the loops divide where the formulas do. Each side is boiled down to an outline, which
// says what's divided by what. It leaves out indices, numbers, deltas and any other order.
import random
import ./check
import ./compare
import ./division { Division }
import ./helpers { planned }
import ./loops { Program, Statement, Value }
import ./model { Model, Sum, Term }

// The factors of a product, sorted, such as ["[a b] 1/(g)", "c"].
type Outline = List<Text>

fn outline_of_sum(terms: [Outline]) -> Outline {
  different = Set.of(terms.filter(term => not term.is_empty())).keys().sorted()
  if different.size < 2 { return different.flat_map(term => term) }
  ["({different.map(term => term.join(" ")).join(" + ")})"]
}

fn outline_of_call(name: Str, arguments: [Outline]) -> Outline {
  inside = arguments.map(argument => argument.join(" ")).join(", ")
  if inside.is_empty() { return [] }
  ["{name}({inside})"]
}

// These laws only write f as (1 / f), which divides no other factor.
fn divides(factor: Outline) -> Bool {
  factor is [only] and only.starts_with("1/") and only != "1/(f)"
}

fn times(before: Outline, factor: Outline) -> Outline {
  if divides(factor) and not before.is_empty() { return ["[{before.join(" ")}] {factor[0]}"] }
  (before + factor).sorted()
}

fn written_term(term: Term, tensors: [Outline]) -> Outline {
  var product: Outline = []
  for factor in term.factors {
    product = times(product, match factor {
      :number(_) | :fraction(_) | :delta(_, _) => []
      :tensor(id, _) => tensors[id]
      :group(sum) => written_sum(sum, tensors)
      :call(function, sums) =>
        outline_of_call(function.name, sums.map(sum => written_sum(sum, tensors)))
      :division(Division { dividend: none, divisor: :value(sum) }) =>
        outline_of_call("1/", [written_sum(sum, tensors)])
      :division(_) => panic("a checked formula only has reciprocals")
      :determinant(_, _) => panic("these laws have no determinant")
    })
  }

  product
}

fn written_sum(sum: Sum, tensors: [Outline]) -> Outline {
  outline_of_sum(sum.terms.map(term => written_term(term, tensors)))
}

fn written_outlines(source: Model) -> List<Outline> {
  var tensors: List<Outline> = source.tensors.map(tensor => [tensor.name])
  for formula in source.formulas {
    tensors[formula.target] = written_sum(formula.value, tensors)
  }

  tensors
}

fn outlines_of(values: [Value], arrays: [Outline]) -> List<Outline> {
  values.map(value => if value is :stored(:entry(id, _)) { arrays[id] } else { [] })
}

fn computed_terms(body: [Statement], arrays: [Outline]) -> List<Outline> {
  var terms = List<Outline>()
  for statement in body {
    match statement {
      :count(_, inner) | :list(_, _, inner) | :if_equal(_, _, inner) =>
        terms += computed_terms(inner, arrays)
      :constant(_, _) => {}
      :call(_, function, values) =>
        terms.push(outline_of_call(function.name, outlines_of(values, arrays)))
      :divide(_, Division { dividend, divisor }) => {
        above = outlines_of([dividend else :number(1)], arrays)[0]
        terms.push(match divisor {
          :number(_) => above
          :value(value) => times(above, outline_of_call("1/", outlines_of([value], arrays)))
        })
      }
      :assign(_, _, values) => {
        var product: Outline = []
        for factor in outlines_of(values, arrays).sorted_by(divides) {
          product = times(product, factor)
        }

        terms.push(product)
      }
    }
  }

  terms
}

fn computed_outlines(program: Program) -> List<Outline> {
  var arrays: List<Outline> = program.arrays.map(array => [array.name])
  for step in program.steps {
    arrays[step.target] = outline_of_sum(computed_terms(step.body, arrays))
  }

  arrays
}

// Each factor comes with its operator.
const scalars: List<Text> = [" * a", " * b", " * S[@,@]", " * (a + b)", " * sqrt(a)", " * (1 / f)"]
const divisors: List<Text> = [" / g", " / g", " / a", " / max(g, 1e-30)"]
const literals: List<Text> = [" * 3", " / 7", " * 0.5"]

fn can_be_divided(factor: Str) -> Bool {
  not (divisors.has(factor) or literals.has(factor) or factor.starts_with(" * delta"))
}

// A chain of matrices from i to j, and some scalars, divisors and numbers.
fn drawn_factors(most: Int, edit rng: random.Rng) -> List<Text> {
  links = rng.between(1, most)
  var factors = List.filled_by(links, at => {
    name = ["A", "S", "delta"][rng.below(if at == 0 { 2 } else { 3 })]
    " * {name}[k{at},k{at + 1}]".replace("k0", "i").replace("k{links}", "j")
  })

  for (choices, fewest) in [(scalars, 0), (divisors, 1), (literals, 0)] {
    for _ in 0..rng.between(fewest, most) {
      factors.push(choices[rng.below(choices.size)].replace("@", "m{factors.size}"))
    }
  }

  factors
}

// The factors in any order, with some parentheses.
fn arranged(take factors: List<Text>, edit rng: random.Rng) -> Text {
  rng.shuffle(edit factors)
  first = factors.find_where(can_be_divided) else panic("a chain has a matrix")
  if factors[..first].find_where(factor => divisors.has(factor)) is some(at) {
    factors.swap(at, first)
  }

  for _ in 0..rng.below(4) {
    start = rng.below(factors.size)
    if not can_be_divided(factors[start]) { continue }
    end = rng.between(start + 1, factors.size)
    factors[start] = " * (1{factors[start..end].join("")})"
    factors.remove_range(start + 1, end)
  }

  "1{factors.join("")}"
}

const forms: List<Text> = [
  "x[i,j] = @",
  "x[i,j] = @ + @ + @",
  "y[i,j] = @\nx[i,j] = @",
  "y[i,j] = @ + A[i,j]\nx[i,j] = b * (@ + A[i,j]) / g",
  "y = sqrt(@ * A[i,j])\nx[p,q] = A[p,q] * sqrt(@ * A[i,j]) + S[p,q] / (@ * A[i,j])",
]

// Every @ in a form gets the same factors, so the products only differ in where they divide.
fn law(form: Str, seed: Int) -> Text {
  var rng = random.new(seed)
  factors = drawn_factors(if seed % 4 == 0 { 6 } else { 2 }, edit rng)
  var text = "input a, b, f, g, A[2,2], S[2,2] symmetric\noutput x[2,2]\n"
  for at, piece in form.split('@').list() {
    if at > 0 { text += arranged(factors, edit rng) }
    text += piece
  }

  text
}

test "the loops divide where the formulas do, no sooner and no later" {
  set_time_limit(120s)
  source = check.check(law(each(forms), each(0..100)))
  program = planned(source)
  (written, computed) = (written_outlines(source), computed_outlines(program))
  for parameter in program.parameters {
    expect computed[parameter.array] == written[parameter.tensor]
  }

  _ = compare.compare(source, program, trials: 1, seed: 1)
}
