// What it means for a model to obey the rules of index notation. This is only for claims, and isn't
// compiled.
part proofs/well_formed

import ./division { Division }
import ./model { Factor, Formula, Index, Model, Sum, Tensor, Term }

pub spec fn model_obeys_rules(source: Model) -> Bool {
  every formula in source.formulas { formula_obeys_rules(formula, source.tensors) }
}

// The left side repeats no index, and has its tensor's sizes. Each term has just its indices free.
pub spec fn formula_obeys_rules(formula: Formula, tensors: [Tensor]) -> Bool {
  left = formula.value.free
  left.all_distinct(index => index.name)
    and has_declared_sizes(left, formula.target, tensors)
    and every term in formula.value.terms { term_obeys_rules(term, left, tensors) }
}

pub spec fn term_obeys_rules(term: Term, free: [Index], tensors: [Tensor]) -> Bool {
  has_just_these_free(uses_in(term), free)
    and sums_the_rest(uses_in(term), free, term.summed)
    and every factor in term.factors { factor_obeys_rules(factor, tensors) }
}

pub spec fn factor_obeys_rules(factor: Factor, tensors: [Tensor]) -> Bool {
  match factor {
    :number(_) | :fraction(_) => true
    :tensor(id, indices) => has_declared_sizes(indices, id, tensors)
    :delta(first, second) => first.size == second.size
    :group(sum) => every term in sum.terms { term_obeys_rules(term, sum.free, tensors) }
    :call(_, arguments) => every argument in arguments { is_scalar(argument, tensors) }
    :division(Division { dividend: none, divisor: :value(sum) }) => is_scalar(sum, tensors)
    :division(_) => false
    :determinant(id, size) => 2 <= size <= 3 and tensors.get(id)?.sizes == [size, size]
  }
}

pub spec fn is_scalar(sum: Sum, tensors: [Tensor]) -> Bool {
  sum.free.is_empty() and every term in sum.terms { term_obeys_rules(term, sum.free, tensors) }
}

// A free index is used once and any other twice, and a name has the same size in each use.
pub spec fn has_just_these_free(uses: [Index], free: [Index]) -> Bool {
  (every index in free { uses.has(index) })
    and (every use in uses {
      uses.count_of(use) == if free.has(use) { 1 } else { 2 }
    })
    and every a in uses {
      every b in uses { a.name != b.name or a.size == b.size }
    }
}

pub spec fn sums_the_rest(uses: [Index], free: [Index], summed: [Index]) -> Bool {
  summed.all_distinct(index => index)
    and (every index in summed { uses.has(index) })
    and every use in uses { summed.has(use) != free.has(use) }
}

pub spec fn has_declared_sizes(indices: [Index], id: Int, tensors: [Tensor]) -> Bool {
  tensors.get(id) is some(tensor) and indices.map(index => index.size) == tensor.sizes
}

pub spec fn uses_in(term: Term) -> [Index] { term.factors.flat_map(factor => indices_of(factor)) }

pub spec fn indices_of(factor: Factor) -> [Index] {
  match factor {
    :number(_) | :fraction(_) | :call(_, _) | :division(_) | :determinant(_, _) => []
    :tensor(_, indices) => indices
    :delta(first, second) => [first, second]
    :group(sum) => sum.free
  }
}
