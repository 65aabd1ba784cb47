// Combines the numbers in each term exactly, before the loops are planned. That leaves a term with
// a whole coefficient, or with one fraction, which the planner treats like a scalar input.
// Each division of a scalar is then marked out.
import ./division { Division }
import ./fraction { Fraction }
import ./model { Factor, Formula, Model, Sum, Term }
import ./problem { Problem }
import ./quotients

type OutOfRange {}

const one = Fraction.from_int(1)

// Where a number was written. `path` has a position in the term, then one in the parentheses there,
// and so on.
data Place { path: List<Int>, is_divisor: Bool = false }

// The product of `count` numbers and a sign, and where it goes: in place of the first number
// that isn't 1, unless a later one is past a division.
data Numbers { value: Fraction = one, count: Int = 0, place: Place? = none }

// A term as its numbers times the rest.
type Split { numbers: Numbers, rest: Term }

fn as_factor(number: Fraction) -> Factor {
  if number.to_whole() is some(whole) { return :number(whole) }
  if number.to_float() is none { fail OutOfRange {} }
  :fraction(number)
}

// Returns none unless the terms are all just numbers.
fn total_of(terms: [Split]) -> Fraction? {
  var total = Fraction.from_int(0)
  for term in terms {
    if not term.rest.factors.is_empty() { return none }
    total = total.add(term.numbers.value)
  }

  total
}

fn with_number(take term: Term, take number: Factor, path: [Int]) -> Term {
  at = path[0]
  if path.size == 1 {
    term.factors.insert(at, number)
  } else {
    :group(inner) = edit term.factors[at] else panic("a path only leads into parentheses")
    inner.terms = [with_number(inner.terms.remove(0), number, path[1..])]
  }

  term
}

// Only a number that's alone is still a divisor.
fn Split.joined(self) -> Term {
  Numbers { value, count, place } = @numbers
  first = place else Place { path: [0] }
  term = Term { ..@rest, is_negative: value.numerator.negative }
  var number = as_factor(value.abs())
  if first.is_divisor and count == 1 {
    number = :division(Division { divisor: :number(division.reciprocal_of(value.abs())) })
  }

  with_number(term, number, first.path)
}

fn joined(sum: Sum, terms: [Split]) -> Sum {
  total = total_of(terms)
    else return Sum { free: sum.free, terms: terms.map(term => term.joined()) }
  Sum {
    free: sum.free,
    terms: [Term { is_negative: false, factors: [as_factor(total)], summed: [] }],
  }
}

fn one_number(take value: Fraction, is_divisor: Bool = false) -> Numbers {
  place: Place? = if value.abs() == one { none } else { Place { path: [], is_divisor } }
  Numbers { value, count: 1, place }
}

// Returns the factor's numbers, and what's left of it.
fn split_factor(factor: Factor) -> (Numbers, Factor?) {
  match factor {
    :number(number) => (one_number(Fraction.from_int(number)), none)
    :fraction(number) => (one_number(number), none)
    :tensor(_, _) | :delta(_, _) | :determinant(_, _) => (Numbers {}, factor)
    :group(sum) => {
      terms = sum.terms.map(split_term)
      if total_of(terms) is some(total) { return (one_number(total), none) }
      [only] = terms else return (Numbers {}, :group(joined(sum, terms)))
      (only.numbers, :group(Sum { free: sum.free, terms: [only.rest] }))
    }
    :division(Division { dividend: none, divisor: :value(divisor) }) => {
      terms = divisor.terms.map(split_term)
      if total_of(terms)?.reciprocal() is some(number) {
        return (one_number(number, is_divisor: true), none)
      }

      (Numbers {}, :division(Division { divisor: :value(joined(divisor, terms)) }))
    }
    :division(_) => panic("numbers are only combined once")
    :call(function, arguments) => (Numbers {}, :call(function, arguments.map(combined)))
  }
}

// A number is never moved to before a division, where it could overflow with a guard's reciprocal.
fn stands_until(place: Place?, factors: [Factor]) -> Bool {
  place is some(earlier) and not factors[earlier.path[0]..].any(factor => {
    factor.divides_at_run_time()
      or (factor is :group(sum) and sum.has_factor(inner => inner.divides_at_run_time()))
  })
}

fn split_term(term: Term) -> Split {
  var numbers = Numbers { value: Fraction.from_int(if term.is_negative { -1 } else { 1 }) }
  var factors = List<Factor>()
  for factor in term.factors {
    (own, rest) = split_factor(factor)
    if own.place is some(place) and not stands_until(numbers.place, factors) {
      numbers.place = Place { ..place, path: [factors.size] + place.path }
    }

    numbers.value = numbers.value.mul(own.value)
    numbers.count += own.count
    if rest is some(other) { factors.push(other) }
  }

  Split { numbers, rest: Term { is_negative: false, factors, summed: term.summed } }
}

fn combined(sum: Sum) -> Sum { joined(sum, sum.terms.map(split_term)) }

// Whether it has just whole numbers, and no division or call. The planner combines those itself.
fn is_plain(sum: Sum) -> Bool {
  sum.terms.all(term => term.factors.all(factor => match factor {
    :number(_) | :tensor(_, _) | :delta(_, _) | :determinant(_, _) => true
    :fraction(_) | :call(_, _) | :division(_) => false
    :group(inner) => is_plain(inner)
  }))
}

pub fn combine(source: Model) -> Model fails Problem {
  // A formula with no fraction, division or call reaches the planner just as it was checked.
  claim if succeeds {
    result.tensors == source.tensors
      and result.formulas.size == source.formulas.size
      and every at, formula in source.formulas {
        not is_plain(formula.value) or result.formulas[at] == formula
      }
  }

  formulas = source.formulas.map(formula => {
    if is_plain(formula.value) { return formula }
    value = combined(formula.value) catch OutOfRange(_) {
      message =
        "the numbers in one of this formula's terms come to a value outside a double's range"
      fail Problem { at: formula.at, message }
    }

    Formula { ..formula, value: quotients.marked(value) }
  })

  Model { tensors: source.tensors, formulas }
}
