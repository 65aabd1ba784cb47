// Gives a division its dividend if that's a scalar, so that the loops really divide it. Any other
// dividend is multiplied by a reciprocal that its entries share.
import ./division { Division }
import ./model { Factor, Index, Sum, Term }

fn uses_in(factors: [Factor]) -> List<Index> { factors.flat_map(factor => factor.indices()) }

// Returns the factors that are divided, and the deltas that no index joins to those.
fn dividend_and_deltas(factors: [Factor]) -> (List<Factor>, List<Factor>) {
  var dividend = factors.filter(factor => factor is not :delta(_, _) | :number(1))
  var deltas = factors.filter(factor => factor is :delta(_, _))
  loop {
    uses = uses_in(dividend)
    joined = deltas.find_where(delta => delta.indices().any(index => uses.has(index)))
      else return (dividend, deltas)
    dividend.push(deltas.remove(joined))
  }
}

// `before` is the part of a term that comes before a division. Takes the dividend out of it, or
// returns none unless that's a scalar other than the number 1.
fn take_dividend(edit before: Term) -> Term? {
  (factors, deltas) = dividend_and_deltas(before.factors)
  uses = uses_in(factors)
  if factors.is_empty() or uses.any(use => uses.count(other => other == use) == 1) { return none }

  summed = before.summed.filter(index => uses.has(index))
  before.factors = deltas
  before.summed.retain(index => not uses.has(index))
  Term { is_negative: false, factors, summed }
}

fn as_sum(take scalar: Term) -> Sum { Sum { free: [], terms: [scalar] } }

// This goes from left to right, so a quotient can be part of the next dividend.
fn with_run_time_quotients(take written: Term) -> Term {
  var term = Term { is_negative: written.is_negative, factors: [], summed: written.summed }
  for factor in take written.factors {
    if factor is :division(Division { divisor: :value(divisor), .. })
        and take_dividend(edit term) is some(dividend) {
      term.factors.push(:division(Division {
        dividend: as_sum(dividend),
        divisor: :value(divisor),
      }))
    } else {
      term.factors.push(factor)
    }
  }

  term
}

fn marked_factor(factor: Factor) -> Factor {
  match factor {
    :group(sum) => :group(marked(sum))
    :call(function, arguments) => :call(function, arguments.map(marked))
    :division(Division { dividend: none, divisor: :value(sum) }) =>
      :division(Division { divisor: :value(marked(sum)) })
    :number(_) | :fraction(_) | :tensor(_, _) | :delta(_, _) | :determinant(_, _) | :division(_) =>
      factor
  }
}

// At most one number divides a term. It takes its dividend first, with any other divisions in it.
fn marked_term(written: Term) -> Term {
  var term = Term { ..written, factors: written.factors.map(marked_factor) }
  if term.factors.find_where(factor => factor is :division(Division { divisor: :number(_), .. }))
      is some(at) {
    var after = term.factors.split_off(at)
    if take_dividend(edit term) is some(dividend) and edit after[0] is :division(by_number) {
      by_number.dividend = as_sum(with_run_time_quotients(dividend))
    }

    term.factors += after
  }

  with_run_time_quotients(term)
}

// Takes a sum whose numbers have been combined.
pub fn marked(sum: Sum) -> Sum { Sum { free: sum.free, terms: sum.terms.map(marked_term) } }
