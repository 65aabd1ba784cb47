// Combines the numbers in each term exactly, before the loops are planned. That leaves a term with
// a whole coefficient, or with one fraction, which the planner treats like a scalar input.
import ./fraction { Fraction }
import ./functions { Function }
import ./model { Factor, Formula, Model, Sum, Term }
import ./problem { Problem }

type OutOfRange {}

// A term as a number times the rest. The number goes back where the first of its parts was written.
type Split { number: Fraction, rest: Term, place: Int }

fn as_factor(number: Fraction) -> Factor {
  if number.to_int() is some(whole)
      and number.abs().to_int() is some(size)
      and Size.of(size) is not none {
    return :number(whole)
  }

  if number.to_float() is none { fail OutOfRange {} }
  :fraction(number)
}

// Returns none unless the terms are all just numbers.
fn total_of(terms: [Split]) -> Fraction? {
  var total = Fraction.from_int(0)
  for term in terms {
    if not term.rest.factors.is_empty() { return none }
    total = total.add(term.number)
  }

  total
}

fn Split.joined(self) -> Term {
  var term = Term { ..@rest, is_negative: @number.numerator.negative }
  term.factors.insert(@place, as_factor(@number.abs()))
  term
}

fn joined(sum: Sum, terms: [Split]) -> Sum {
  total = total_of(terms)
    else return Sum { free: sum.free, terms: terms.map(term => term.joined()) }
  Sum {
    free: sum.free,
    terms: [Term { is_negative: false, factors: [as_factor(total)], summed: [] }],
  }
}

// Returns the factor's number, and what's left of it.
fn split_factor(factor: Factor) -> (Fraction, Factor?) {
  one = Fraction.from_int(1)
  match factor {
    :number(number) => (Fraction.from_int(number), none)
    :fraction(number) => (number, none)
    :tensor(_, _) | :delta(_, _) | :determinant(_, _) => (one, factor)
    :group(sum) => {
      terms = sum.terms.map(split_term)
      if total_of(terms) is some(total) { return (total, none) }
      [only] = terms else return (one, :group(joined(sum, terms)))
      (only.number, :group(Sum { free: sum.free, terms: [only.rest] }))
    }
    :call(:reciprocal, [divisor]) => {
      terms = divisor.terms.map(split_term)
      if total_of(terms)?.reciprocal() is some(number) { return (number, none) }
      (one, :call(:reciprocal, [joined(divisor, terms)]))
    }
    :call(function, arguments) => (one, :call(function, arguments.map(combined)))
  }
}

fn split_term(term: Term) -> Split {
  var number = Fraction.from_int(if term.is_negative { -1 } else { 1 })
  var factors = List<Factor>(), place: Int? = none
  for factor in term.factors {
    (own, rest) = split_factor(factor)
    if place is none and own.to_int() != 1 { place = factors.size }
    number = number.mul(own)
    if rest is some(other) { factors.push(other) }
  }

  Split {
    number,
    rest: Term { is_negative: false, factors, summed: term.summed },
    place: place else 0,
  }
}

fn combined(sum: Sum) -> Sum { joined(sum, sum.terms.map(split_term)) }

// Whether it has just whole numbers, and no division or call. The planner combines those itself.
fn is_plain(sum: Sum) -> Bool {
  sum.terms.all(term => term.factors.all(factor => match factor {
    :number(_) | :tensor(_, _) | :delta(_, _) | :determinant(_, _) => true
    :fraction(_) | :call(_, _) => false
    :group(inner) => is_plain(inner)
  }))
}

pub fn combine(source: Model) -> Model fails Problem {
  // A formula with no fraction, division or call reaches the planner just as it was checked.
  claim if succeeds {
    result.tensors == source.tensors
      and result.formulas.size == source.formulas.size
      and every at, formula in source.formulas {
        not is_plain(formula.value) or result.formulas[at] == formula
      }
  }

  formulas = source.formulas.map(formula => {
    if is_plain(formula.value) { return formula }
    value = combined(formula.value) catch OutOfRange(_) {
      message =
        "the numbers in one of this formula's terms come to a value outside a double's range"
      fail Problem { at: formula.at, message }
    }

    Formula { ..formula, value }
  })

  may_have_guards = source.formulas.any(formula => formula.value.has_call(Function.all))
  Model { tensors: source.tensors, formulas, may_have_guards }
}
