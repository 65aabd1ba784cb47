// The index rules for a formula as it's written, which lead from the checks to the model's rules.
part of check

// The uses of indices that the rest of a term can see.
spec fn shown_by(factor: syntax.Factor) -> [Name] {
  match factor {
    :number(_) | :fraction(_) | :call(_, _) | :divisor(_) | :determinant(_) => []
    :reference(reference) => reference.indices
    :group(terms) => if terms.is_empty() { [] } else { once_in(shown_in(terms[0])) }
  }
}

spec fn shown_in(term: syntax.Term) -> [Name] { term.factors.flat_map(factor => shown_by(factor)) }

spec fn free_in(terms: [syntax.Term]) -> [Name] {
  if terms.is_empty() { [] } else { once_in(shown_in(terms[0])) }
}

spec fn sized(name: Name, sizes: Extents) -> Index {
  Index { name: name.text, size: sizes.get(name.at)?.size else 0 }
}

spec fn all_sized(names: [Name], sizes: Extents) -> [Index] {
  names.map(name => sized(name, sizes))
}

spec fn namesakes_agree(firsts: [Name], seconds: [Name], sizes: Extents) -> Bool {
  every first in firsts {
    every second in seconds {
      first.text != second.text or sized(first, sizes) == sized(second, sizes)
    }
  }
}

spec fn are_the_same(firsts: [Name], seconds: [Name], sizes: Extents) -> Bool {
  opaque
  (every index in all_sized(firsts, sizes) { all_sized(seconds, sizes).has(index) })
    and every index in all_sized(seconds, sizes) { all_sized(firsts, sizes).has(index) }
}

spec fn pair_up(uses: [Name], sizes: Extents) -> Bool {
  namesakes_agree(uses, uses, sizes) and every use in uses { times_used(uses, use.text) <= 2 }
}

spec fn reference_fits(
  reference: syntax.Reference,
  sizes: Extents,
  ids: Map<Text, Int>,
  tensors: [Tensor],
) -> Bool {
  used = all_sized(reference.indices, sizes)
  if reference.name.text == delta { return used.size == 2 and used[0].size == used[1].size }
  ids.get(reference.name.text) is some(id) and has_declared_sizes(used, id, tensors)
}

spec fn factor_fits(
  factor: syntax.Factor,
  sizes: Extents,
  ids: Map<Text, Int>,
  tensors: [Tensor],
) -> Bool {
  match factor {
    :number(_) | :fraction(_) | :determinant(_) => true
    :reference(reference) => reference_fits(reference, sizes, ids, tensors)
    :group(terms) => sum_fits(terms, sizes, ids, tensors)
    :call(_, arguments) => every terms in arguments { scalar_fits(terms, sizes, ids, tensors) }
    :divisor(terms) => scalar_fits(terms, sizes, ids, tensors)
  }
}

spec fn scalar_fits(
  terms: [syntax.Term],
  sizes: Extents,
  ids: Map<Text, Int>,
  tensors: [Tensor],
) -> Bool {
  sum_fits(terms, sizes, ids, tensors) and free_in(terms).is_empty()
}

spec fn term_fits(
  term: syntax.Term,
  sizes: Extents,
  ids: Map<Text, Int>,
  tensors: [Tensor],
) -> Bool {
  pair_up(shown_in(term), sizes)
    and every factor in term.factors { factor_fits(factor, sizes, ids, tensors) }
}

spec fn sum_fits(
  terms: [syntax.Term],
  sizes: Extents,
  ids: Map<Text, Int>,
  tensors: [Tensor],
) -> Bool {
  every term in terms {
    term_fits(term, sizes, ids, tensors)
      and are_the_same(free_in(terms), once_in(shown_in(term)), sizes)
  }
}

// Where a name has one size, counting names is the same as counting indices.
proof fn names_count_as_indices(names: [Name], sizes: Extents) {
  spec uses = all_sized(names, sizes)

  require pair_up(names, sizes)

  claim uses.filter(use => uses.count_of(use) == 1) == all_sized(once_in(names), sizes)
  claim well_formed.has_just_these_free(uses, all_sized(once_in(names), sizes))

  prove every name in names {
    uses.count_of(sized(name, sizes)) == times_used(names, name.text)
  }
}
