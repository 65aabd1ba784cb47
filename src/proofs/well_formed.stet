// What a term or a formula can put up with, and still obey the rules.
part of well_formed

// Neither the order of the free indices nor a later declaration matters to a term.
pub proof fn term_still_obeys(
  term: Term,
  free: [Index],
  reordered: [Index],
  tensors: [Tensor],
  more: [Tensor],
) {
  require term_obeys_rules(term, free, tensors), tensors.is_prefix_of(more)
  require every index in free { reordered.has(index) }
  require every index in reordered { free.has(index) }
  claim term_obeys_rules(term, reordered, more)

  prove every factor in term.factors { factor_obeys_rules(factor, more) } by {
    factor_still_obeys(factor, tensors, more)
  }
}

proof fn factor_still_obeys(factor: Factor, tensors: [Tensor], more: [Tensor]) {
  require factor_obeys_rules(factor, tensors), tensors.is_prefix_of(more)
  claim factor_obeys_rules(factor, more)

  if factor is :group(sum) {
    prove every term in sum.terms { term_obeys_rules(term, sum.free, more) } by {
      term_still_obeys(term, sum.free, sum.free, tensors, more)
    }
  }
}

pub proof fn formula_still_obeys(formula: Formula, tensors: [Tensor], more: [Tensor]) {
  require formula_obeys_rules(formula, tensors), tensors.is_prefix_of(more)
  claim formula_obeys_rules(formula, more)

  left = formula.value.free
  prove every term in formula.value.terms { term_obeys_rules(term, left, more) } by {
    term_still_obeys(term, left, left, tensors, more)
  }
}
