// How much work it is to evaluate a model directly.
import big { Integer }
import ./model { Model, Sum }

// What it takes to work out every entry with each term multiplied from left to right.
fn multiplications(sum: Sum) -> Integer {
  var total = Integer.from_int(0)
  for term in sum.terms {
    var count = Integer.from_int(term.factors.size - 1)
    for index in copy sum.free + term.summed { count = count.mul_int(index.size) }
    total = total.add(count)
    for factor in term.factors {
      // Written out, a determinant is two products of two entries, or six of three.
      if factor is :determinant(_, size) {
        total = total.add_int(if size == 2 { 2 } else { 12 })
      }

      for inner in factor.sums() { total = total.add(multiplications(inner)) }
    }
  }

  total
}

pub fn direct_multiplications(source: Model) -> Integer {
  var total = Integer.from_int(0)
  for formula in source.formulas { total = total.add(multiplications(formula.value)) }
  total
}

// Past this, a comparison takes more than a few seconds.
const many_multiplications = 50_000_000

pub fn is_slow_to_compare(source: Model, trials: Int) -> Bool {
  work = direct_multiplications(source).mul_int(trials)
  work.compare(Integer.from_int(many_multiplications)) > 0
}

// Direct evaluation stores each factor in full, even a delta or parentheses that the loops never
// do.
pub fn is_too_large_to_compare(sum: Sum) -> Bool {
  sum.terms.any(term => term.factors.any(factor => {
    model.checked_entry_count(model.sizes_of(factor.indices())) is none
      or factor.sums().any(is_too_large_to_compare)
  }))
}
