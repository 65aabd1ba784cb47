// Combines the numbers in each term exactly, before the loops are planned. That has two halves.
//
// First a term is split into the product of its numbers and the rest. Its numbers include those in
// parentheses around a single term, and any sum or divisor that's nothing but numbers.
//
// Then that product is put back as one factor: a whole coefficient, or a fraction, which the
// planner treats like a scalar input. A divisor that was the term's only number stays a divisor.
//
// Where it's put back matters, because whatever is before a division is part of the dividend. It
// takes the place of the first number, unless a later one is past a run-time division. So 2*a*3/g
// becomes 6*a/g, but 2*a/g*3 becomes a/g*6. A number that's moved to before a division could
// overflow with the reciprocal of a tiny guard.
import ./division { Division }
import ./fraction { Fraction }
import ./model { Factor, Formula, Index, Model, Sum, Term }
import ./problem { Problem }
import ./quotients

type OutOfRange {}

const one = Fraction.from_int(1)

// Where a number was written. `path` has a position among the term's other factors, then one in the
// parentheses there, and so on.
data Place { path: List<Int>, is_divisor: Bool = false }

// The product of `count` numbers and a sign, and where to put it back. A 1 has no say in that.
data Numbers { value: Fraction = one, count: Int = 0, place: Place? = none }

// A term as its numbers times the rest.
type Split { numbers: Numbers, rest: Term }

// Returns none unless the terms are all just numbers.
fn total_of(terms: [Split]) -> Fraction? {
  var total = Fraction.from_int(0)
  for term in terms {
    if not term.rest.factors.is_empty() { return none }
    total = total.add(term.numbers.value)
  }

  total
}

fn one_number(take value: Fraction, is_divisor: Bool = false) -> Numbers {
  place: Place? = if value.abs() == one { none } else { Place { path: [], is_divisor } }
  Numbers { value, count: 1, place }
}

// Returns the factor's numbers, and what's left of it.
fn split_factor(factor: Factor) -> (Numbers, Factor?) {
  match factor {
    :number(number) => (one_number(Fraction.from_int(number)), none)
    :fraction(number) => (one_number(number), none)
    :tensor(_, _) | :delta(_, _) | :determinant(_, _) => (Numbers {}, factor)
    :group(sum) => {
      terms = sum.terms.map(split_term)
      if total_of(terms) is some(total) { return (one_number(total), none) }
      [only] = terms else return (Numbers {}, :group(restored_sum(sum.free, terms)))
      (only.numbers, :group(Sum { free: sum.free, terms: [only.rest] }))
    }
    :division(Division { dividend: none, divisor: :value(divisor) }) => {
      terms = divisor.terms.map(split_term)
      if total_of(terms)?.reciprocal() is some(number) {
        return (one_number(number, is_divisor: true), none)
      }

      (Numbers {}, :division(Division { divisor: :value(restored_sum(divisor.free, terms)) }))
    }
    :division(_) => panic("numbers are only combined once")
    :call(function, arguments) => (Numbers {}, :call(function, arguments.map(combined)))
  }
}

fn has_run_time_division(factors: [Factor]) -> Bool {
  factors.any(factor => {
    factor.divides_at_run_time()
      or (factor is :group(sum) and sum.has_factor(inner => inner.divides_at_run_time()))
  })
}

fn split_term(term: Term) -> Split {
  var numbers = Numbers { value: Fraction.from_int(if term.is_negative { -1 } else { 1 }) }
  var factors = List<Factor>()
  for factor in term.factors {
    (own, rest) = split_factor(factor)
    if own.place is some(place) {
      keeps_place =
        numbers.place is some(earlier) and not has_run_time_division(factors[earlier.path[0]..])
      if not keeps_place {
        numbers.place = Place { ..place, path: [factors.size] + place.path }
      }
    }

    numbers.value = numbers.value.mul(own.value)
    numbers.count += own.count
    if rest is some(other) { factors.push(other) }
  }

  Split { numbers, rest: Term { is_negative: false, factors, summed: term.summed } }
}

fn as_factor(number: Fraction) -> Factor {
  if number.to_whole() is some(whole) { return :number(whole) }
  if number.to_float() is none { fail OutOfRange {} }
  :fraction(number)
}

fn with_number(take term: Term, take number: Factor, path: [Int]) -> Term {
  at = path[0]
  if path.size == 1 {
    term.factors.insert(at, number)
  } else {
    :group(inner) = edit term.factors[at] else panic("a path only leads into parentheses")
    inner.terms = [with_number(inner.terms.remove(0), number, path[1..])]
  }

  term
}

fn restored_term(split: Split) -> Term {
  Numbers { value, count, .. } = split.numbers
  place = split.numbers.place else Place { path: [0] }

  // This also checks the range of a divisor's reciprocal, which is what a tensor is multiplied by.
  var number = as_factor(value.abs())
  if place.is_divisor and count == 1 {
    number = :division(Division { divisor: :number(division.reciprocal_of(value.abs())) })
  }

  with_number(Term { ..split.rest, is_negative: value.numerator.negative }, number, place.path)
}

// A sum of nothing but numbers becomes one number.
fn restored_sum(free: [Index], terms: [Split]) -> Sum {
  total = total_of(terms) else return Sum { free, terms: terms.map(restored_term) }
  Sum { free, terms: [Term { is_negative: false, factors: [as_factor(total)], summed: [] }] }
}

fn combined(sum: Sum) -> Sum { restored_sum(sum.free, sum.terms.map(split_term)) }

// Whether it has just whole numbers, and no division or call. The planner combines those itself.
fn is_plain(sum: Sum) -> Bool {
  sum.terms.all(term => term.factors.all(factor => match factor {
    :number(_) | :tensor(_, _) | :delta(_, _) | :determinant(_, _) => true
    :fraction(_) | :call(_, _) | :division(_) => false
    :group(inner) => is_plain(inner)
  }))
}

// Also marks out the scalars' quotients, which depend on where the numbers end up.
pub fn combine(source: Model) -> Model fails Problem {
  // A formula with no fraction, division or call reaches the planner just as it was checked.
  claim if succeeds {
    result.tensors == source.tensors
      and result.formulas.size == source.formulas.size
      and every at, formula in source.formulas {
        not is_plain(formula.value) or result.formulas[at] == formula
      }
  }

  formulas = source.formulas.map(formula => {
    if is_plain(formula.value) { return formula }
    value = combined(formula.value) catch OutOfRange(_) {
      message =
        "the numbers in one of this formula's terms come to a value outside a double's range"
      fail Problem { at: formula.at, message }
    }

    Formula { ..formula, value: quotients.marked(value) }
  })

  Model { tensors: source.tensors, formulas }
}
