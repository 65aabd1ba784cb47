// Marks out the divisions whose dividend is a scalar, which the loops really do. Any other dividend
// is multiplied by a reciprocal that its entries share.
import ./model { Factor, Index, Sum, Term }

fn in_parentheses(take term: Term) -> Factor { :group(Sum { free: [], terms: [term] }) }

fn uses_in(factors: [Factor]) -> List<Index> { factors.flat_map(factor => factor.indices()) }

// Returns the factors that are divided, and the deltas that no index joins to those.
fn dividend_and_deltas(factors: [Factor]) -> (List<Factor>, List<Factor>) {
  var dividend = factors.filter(factor => factor is not :delta(_, _) | :number(1))
  var deltas = factors.filter(factor => factor is :delta(_, _))
  loop {
    uses = uses_in(dividend)
    joined = deltas.find_where(delta => delta.indices().any(index => uses.has(index)))
      else return (dividend, deltas)
    dividend.push(deltas.remove(joined))
  }
}

// The factor at `divisor` is a reciprocal. Puts a quotient in place of it and its dividend, or
// returns none unless that's a scalar other than the number 1.
pub fn with_quotient(term: Term, divisor: Int) -> Term? {
  (factors, deltas) = dividend_and_deltas(term.factors[..divisor])
  uses = uses_in(factors)
  if factors.is_empty() or uses.any(use => uses.count(other => other == use) == 1) { return none }

  summed = term.summed.filter(index => uses.has(index))
  dividend = in_parentheses(Term { is_negative: false, factors, summed })
  quotient = in_parentheses(Term {
    is_negative: false,
    factors: [dividend, term.factors[divisor]],
    summed: [],
    is_quotient: true,
  })

  Term {
    is_negative: term.is_negative,
    factors: deltas + [quotient] + term.factors[divisor + 1..],
    summed: term.summed.filter(index => not uses.has(index)),
  }
}

fn marked_factor(factor: Factor) -> Factor {
  match factor {
    :number(_) | :fraction(_) | :tensor(_, _) | :delta(_, _) | :determinant(_, _) => factor
    :group(sum) => :group(marked(sum))
    :call(function, arguments) => :call(function, arguments.map(marked))
  }
}

fn marked_term(written: Term) -> Term {
  var term = Term { ..written, factors: written.factors.map(marked_factor) }
  for left in reverse 1..=written.factors.size {
    at = term.factors.size - left
    if term.factors[at] is :call(:reciprocal, _) and with_quotient(term, at) is some(divided) {
      term = divided
    }
  }

  term
}

// Marks out the quotients whose divisors are left to run time.
pub fn marked(sum: Sum) -> Sum { Sum { free: sum.free, terms: sum.terms.map(marked_term) } }
