// Why a match that passes its check is a true equation.
part of evidence

// The two use the same indices, and always have the same value.
spec fn is_turn_of(other: Operand, operand: Operand, arrays: [Group]) -> Bool {
  opaque
  (every index: Index { other.indices.has(index) == operand.indices.has(index) })
    and every values: Values {
      if have_symmetries(values, arrays) {
        meaning.are_equal(other.meaning(), operand.meaning(), values)
      }
    }
}

proof fn a_symmetry_makes_a_turn(operand: Operand, order: [Int], other: Operand, arrays: [Group]) {
  require is_order(order, operand.indices.size),
    other.source == operand.source,
    other.indices.size == order.size
  require every at, from in order { other.indices[at] == operand.indices[from] }
  require if operand.source is :array(id) {
    arrays.get(id) is some(symmetry)
      and symmetry.levels.size == order.size
      and permutation.follows(order, symmetry.generators, order.size)
  }

  claim is_turn_of(other, operand, arrays)

  permutation.rearranging_loses_nothing(operand.indices, order, other.indices)
  prove every values: Values {
    every point: Point {
      if have_symmetries(values, arrays) {
        value(other.meaning(), point, values) == value(operand.meaning(), point, values)
      }
    }
  } by {
    entry = point.entry(operand.indices)
    prove point.entry(other.indices) == moved(entry, order)
    if operand.source is :array(id) {
      permutation.what_follows_holds(
        each => values.at(id, each),
        order,
        arrays[id].generators,
        entry,
      )
    }
  }
}

proof fn lining_up_changes_nothing(
  lined_up: [Operand],
  right: [Operand],
  others: [Int],
  free: [Index],
  arrays: [Group],
) {
  require is_order(others, right.size), lined_up.size == right.size
  require every at, other in others { is_turn_of(lined_up[at], right[other], arrays) }
  claim every values: Values {
    if have_symmetries(values, arrays) {
      meaning.are_equal(contraction(lined_up, free), contraction(right, free), values)
    }
  }

  reordered = others.map(other => right[other])
  permutation.rearranging_loses_nothing(right, others, reordered)
  algebra.order_does_not_matter(reordered, right, free)
  prove every values: Values {
    if have_symmetries(values, arrays) {
      meaning.are_equal(contraction(lined_up, free), contraction(reordered, free), values)
    }
  } by {
    turns_change_nothing(lined_up, reordered, free, arrays, values)
  }
}

proof fn turns_change_nothing(
  left: [Operand],
  right: [Operand],
  free: [Index],
  arrays: [Group],
  values: Values,
) {
  require left.size == right.size, have_symmetries(values, arrays)
  require every at in 0..left.size { is_turn_of(left[at], right[at], arrays) }
  claim meaning.are_equal(contraction(left, free), contraction(right, free), values)

  prove every point: Point {
    value(multiplied(left), point, values) == value(multiplied(right), point, values)
  } by {
    algebra.equal_operands_multiply_alike(left, point, right, point, values)
  }

  same_uses(left, right)
  algebra.equal_products_contract_alike(left, free, right, free, values)
}

proof fn same_uses(left: [Operand], right: [Operand]) {
  require left.size == right.size
  require every at in 0..left.size {
    every index: Index { left[at].indices.has(index) == right[at].indices.has(index) }
  }

  claim every index: Index { uses_of(left).has(index) == uses_of(right).has(index) }

  if not left.is_empty() { same_uses(left[..left.size - 1], right[..left.size - 1]) }
}

spec fn is_renaming(left: [Operand], mine: [Index], right: [Operand], theirs: [Index]) -> Bool {
  left.size == right.size and every at, operand in left {
    operand.source == right[at].source
      and operand.indices.size == right[at].indices.size
      and every position, index in operand.indices {
        any number, each in mine {
          each == index and theirs.get(number) == right[at].indices[position]
        }
      }
  }
}

// Summing two quantities that are alike over a pair of their indices leaves them alike in the rest.
proof fn sums_stay_alike(
  left: Quantity,
  free: [Index],
  mine: [Index],
  right: Quantity,
  aligned: [Index],
  theirs: [Index],
  values: Values,
) {
  require free.size == aligned.size, mine.size == theirs.size
  require meaning.are_distinct(mine), meaning.are_distinct(theirs)
  require every at, index in mine {
    index.size == theirs[at].size and not free.has(index) and not aligned.has(theirs[at])
  }

  require are_alike(left, free + mine, right, aligned + theirs, values)
  decreases mine.size
  claim are_alike(summed_over(mine, left), free, summed_over(theirs, right), aligned, values)

  if not mine.is_empty() {
    sums_stay_alike(
      left,
      free + [mine[0]],
      mine[1..],
      right,
      aligned + [theirs[0]],
      theirs[1..],
      values,
    )
    one_sum_stays_alike(
      summed_over(mine[1..], left),
      free,
      mine[0],
      summed_over(theirs[1..], right),
      aligned,
      theirs[0],
      values,
    )
  }
}

proof fn one_sum_stays_alike(
  left: Quantity,
  free: [Index],
  mine: Index,
  right: Quantity,
  aligned: [Index],
  theirs: Index,
  values: Values,
) {
  require mine.size == theirs.size, not free.has(mine), not aligned.has(theirs)
  require are_alike(left, free + [mine], right, aligned + [theirs], values)
  claim are_alike(:sum(mine, left), free, :sum(theirs, right), aligned, values)

  prove every a: Point {
    every b: Point {
      if a.entry(free) == b.entry(aligned) {
        value(:sum(mine, left), a, values) == value(:sum(theirs, right), b, values)
      }
    }
  } by {
    prove every n in 0..mine.size {
      value(left, a.set(mine, n), values) == value(right, b.set(theirs, n), values)
    } by {
      prove a.set(mine, n).entry(free + [mine]) == a.entry(free) + [n]
      prove b.set(theirs, n).entry(aligned + [theirs]) == b.entry(aligned) + [n]
    }
  }
}

proof fn names_do_not_matter(left: [Operand], free: [Index], right: [Operand], aligned: [Index]) {
  spec mine = summed_in(uses_of(left), free)
  spec theirs = summed_in(uses_of(right), aligned)

  require free.size == aligned.size,
    mine.map(index => index.size) == theirs.map(index => index.size)
  require is_renaming(left, free + mine, right, aligned + theirs)

  claim every values: Values {
    are_alike(contraction(left, free), free, contraction(right, aligned), aligned, values)
  } by {
    prove every a: Point {
      every b: Point {
        if a.entry(free + mine) == b.entry(aligned + theirs) {
          value(multiplied(left), a, values) == value(multiplied(right), b, values)
        }
      }
    } by {
      renamed_operands_are_equal(left, free + mine, a, right, aligned + theirs, b, values)
    }

    sums_stay_alike(multiplied(left), free, mine, multiplied(right), aligned, theirs, values)
  }
}

proof fn renamed_operands_are_equal(
  left: [Operand],
  mine: [Index],
  a: Point,
  right: [Operand],
  theirs: [Index],
  b: Point,
  values: Values,
) {
  require is_renaming(left, mine, right, theirs), a.entry(mine) == b.entry(theirs)
  claim value(multiplied(left), a, values) == value(multiplied(right), b, values)

  algebra.equal_operands_multiply_alike(left, a, right, b, values)
}

spec fn are_twins(
  left: Product,
  free: [Index],
  right: Product,
  aligned: [Index],
  arrays: [Group],
) -> Bool {
  opaque
  left.coefficient == right.coefficient and every values: Values {
    if have_symmetries(values, arrays) {
      are_alike(
        contraction(left.operands, free),
        free,
        contraction(right.operands, aligned),
        aligned,
        values,
      )
    }
  }
}

proof fn twins_add_up_alike(
  left: Expression,
  right: Expression,
  aligned: [Index],
  others: [Int],
  arrays: [Group],
) {
  require is_order(others, right.products.size), left.products.size == others.size
  require every index: Index { aligned.has(index) == right.free.has(index) }
  require every at, other in others {
    are_twins(left.products[at], left.free, right.products[other], aligned, arrays)
  }

  claim every values: Values {
    if have_symmetries(values, arrays) {
      are_alike(left.meaning(), left.free, right.meaning(), aligned, values)
    }
  } by {
    reordered = others.map(other => right.products[other])
    permutation.rearranging_loses_nothing(right.products, others, reordered)
    algebra.alike_products_add_up_alike(left.products, left.free, reordered, aligned, values)
    algebra.terms_commute(reordered, right.products, aligned, values)
    algebra.sum_takes_in_sums(right.products, aligned, [], right.free, values)
  }
}
