// How much work it is to evaluate a model directly.
import big { Integer }
import ./model { Model, Sum }

// What it takes to work out every entry with each term multiplied from left to right.
fn multiplications(sum: Sum) -> Integer {
  var total = Integer.from_int(0)
  for term in sum.terms {
    var count = Integer.from_int(term.factors.size - 1)
    for index in copy sum.free + term.summed { count = count.mul_int(index.size) }
    total = total.add(count)
    for factor in term.factors {
      // Written out, a determinant is two products of two entries, or six of three.
      if factor is :determinant(_, size) {
        total = total.add_int(if size == 2 { 2 } else { 12 })
      }

      for inner in factor.sums() { total = total.add(multiplications(inner)) }
    }
  }

  total
}

pub fn direct_multiplications(source: Model) -> Integer {
  var total = Integer.from_int(0)
  for formula in source.formulas { total = total.add(multiplications(formula.value)) }
  total
}

// Keeping fractions in their lowest terms is slow, so a bit of a denominator counts as two inputs.
const cost_of_a_bit = 2.0

// The most inputs, fractions and stand-ins that are multiplied together, which sets how long the
// exact values get.
fn degree(sum: Sum, tensors: [F64]) -> F64 {
  var highest = 0.0
  for term in sum.terms {
    var own = 0.0
    for factor in term.factors {
      match factor {
        :tensor(id, _) => own += tensors[id]
        :determinant(id, size) => own += F64(size) * tensors[id]
        :group(inner) => own += degree(inner, tensors)
        :call(_, _) => own += 1.0
        :fraction(number) =>
          own += 1.0 + cost_of_a_bit * F64(number.denominator().magnitude.bit_length())
        :number(_) | :delta(_, _) => {}
      }
    }

    highest = max(highest, own)
  }

  highest
}

// Past either of these, a comparison takes more than a few seconds.
const many_multiplications = 50_000_000
const high_degree = 20_000.0

pub fn is_slow_to_compare(source: Model, trials: Int) -> Bool {
  var degrees = source.tensors.map(_ => 1.0)
  for formula in source.formulas { degrees[formula.target] = degree(formula.value, degrees) }
  work = direct_multiplications(source).mul_int(trials)
  work.compare(Integer.from_int(many_multiplications)) > 0
    or (trials > 0 and degrees.any(each => each > high_degree))
}

// Direct evaluation stores each factor in full, even a delta or parentheses that the loops never
// do.
pub fn is_too_large_to_compare(sum: Sum) -> Bool {
  sum.terms.any(term => term.factors.any(factor => {
    model.checked_entry_count(model.sizes_of(factor.indices())) is none
      or factor.sums().any(is_too_large_to_compare)
  }))
}
