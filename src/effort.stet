// How much work it is to evaluate a model directly.
import big { Integer, Nat }
import ./division { Division }
import ./fraction { Fraction }
import ./model { Model, Sum }

// What it takes to work out every entry with each term multiplied from left to right.
fn multiplications(sum: Sum) -> Integer {
  var total = Integer.from_int(0)
  for term in sum.terms {
    var count = Integer.from_int(term.factors.size - 1)
    for index in copy sum.free + term.summed { count = count.mul_int(index.size) }
    total = total.add(count)
    for factor in term.factors {
      // Written out, a determinant is two products of two entries, or six of three.
      if factor is :determinant(_, size) {
        total = total.add_int(if size == 2 { 2 } else { 12 })
      }

      if factor is :division(Division { dividend: some(_), .. }) { total = total.add_int(1) }
      for inner in factor.sums() { total = total.add(multiplications(inner)) }
    }
  }

  total
}

pub fn direct_multiplications(source: Model) -> Integer {
  var total = Integer.from_int(0)
  for formula in source.formulas { total = total.add(multiplications(formula.value)) }
  total
}

// Past this, a comparison takes more than a few seconds.
const many_multiplications = 50_000_000

pub fn is_slow_to_compare(source: Model, trials: Int) -> Bool {
  work = direct_multiplications(source).mul_int(trials)
  work.compare(Integer.from_int(many_multiplications)) > 0
}

// Direct evaluation stores each factor in full, even a delta or parentheses that the loops never
// do.
pub fn is_too_large_to_compare(sum: Sum) -> Bool {
  sum.terms.any(term => term.factors.any(factor => {
    model.checked_entry_count(model.sizes_of(factor.indices())) is none
      or factor.sums().any(is_too_large_to_compare)
  }))
}

// What one trial has spent on long exact values, in multiplications of one word by another. It's
// counted and not timed, so that the same file and seed always print the same.
pub type Budget { spent: F64 }

pub data ValuesTooLong {}

pub fn Budget.new() -> Budget { Budget { spent: 0.0 } }

// Values are long from this many words of 64 bits, and too long once they've taken this much work,
// which is up to about a second.
const long_value = 32.0
const most_long_work = 2e9

// Keeping a fraction in its lowest terms is about this much slower than multiplying.
const cost_of_cancelling = 10.0

fn words_in(number: Nat) -> F64 { F64(number.bit_length()) / 64.0 }

// Counts the work for a term before it's done, from each factor's entries and each index's size.
pub fn Budget.spend(edit self, factors: [[Fraction]], sizes: [Int]) {
  var length = 0.0, denominators = 0.0, work = 0.0
  for entries in factors {
    own = entries.map(value => words_in(value.numerator.magnitude)).max() else 0.0
    below = entries.map(value => words_in(value.denominator().magnitude)).max() else 0.0
    work += length * (own + below)
    length += own + below
    denominators += below
  }

  if length < long_value { return }
  work += cost_of_cancelling * length * denominators
  for size in sizes { work *= F64(size) }
  @spent += work
  if @spent > most_long_work { fail ValuesTooLong {} }
}
