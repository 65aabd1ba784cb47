// Why products can be reordered, joined and rid of their deltas without changing their values.
part of algebra

pub proof fn product_depends_on_its_uses(operands: [Operand]) {
  claim every index: Index {
    depends_on(multiplied(operands), index) == uses_of(operands).has(index)
  }

  if not operands.is_empty() { product_depends_on_its_uses(operands[..operands.size - 1]) }
}

pub proof fn products_join(left: [Operand], right: [Operand], point: Point, values: Values) {
  claim value(multiplied(left + right), point, values)
    == value(multiplied(left), point, values) * value(multiplied(right), point, values)

  if not right.is_empty() { products_join(left, right[..right.size - 1], point, values) }
}

proof fn any_operand_can_be_last(operands: [Operand], at: Int, point: Point, values: Values) {
  require 0 <= at < operands.size
  claim value(multiplied(operands), point, values)
    == value(multiplied(operands.without(at)), point, values)
      * value(operands[at].meaning(), point, values)

  products_join(operands[..at + 1], operands[at + 1..], point, values)
  products_join(operands[..at], operands[at + 1..], point, values)
}

pub proof fn operands_commute(first: [Operand], second: [Operand], point: Point, values: Values) {
  require is_permutation(first, second)
  claim value(multiplied(first), point, values) == value(multiplied(second), point, values)

  if first.last() is some(last) {
    at = second.find(last) else 0
    any_operand_can_be_last(second, at, point, values)
    operands_commute(first[..first.size - 1], second.without(at), point, values)
  }
}

pub proof fn equal_operands_multiply_alike(
  left: [Operand],
  a: Point,
  right: [Operand],
  b: Point,
  values: Values,
) {
  require left.size == right.size
  require every at in 0..left.size {
    value(left[at].meaning(), a, values) == value(right[at].meaning(), b, values)
  }

  claim value(multiplied(left), a, values) == value(multiplied(right), b, values)

  if not left.is_empty() {
    equal_operands_multiply_alike(left[..left.size - 1], a, right[..left.size - 1], b, values)
  }
}

spec fn is_renamed(before: [Operand], after: [Operand], from: Index, to: Index) -> Bool {
  before.size == after.size and every at, operand in before {
    after[at].source == operand.source
      and after[at].indices == operand.indices.map(index => if index == from { to } else { index })
  }
}

proof fn uses_are_renamed(before: [Operand], after: [Operand], from: Index, to: Index) {
  require is_renamed(before, after, from, to)
  claim uses_of(after) == uses_of(before).map(index => if index == from { to } else { index })

  if not before.is_empty() {
    uses_are_renamed(before[..before.size - 1], after[..before.size - 1], from, to)
  }
}

spec fn is_delta_of(operand: Operand, kept: Index, summed: Index) -> Bool {
  operand.source is :delta(_)
    and (operand.indices == [kept, summed] or operand.indices == [summed, kept])
    and kept.size == summed.size
    and kept.size > 0
}

proof fn a_delta_picks_a_term(
  before: [Operand],
  at: Int,
  after: [Operand],
  kept: Index,
  summed: Index,
  n: Int,
  point: Point,
  values: Values,
) {
  require 0 <= at < before.size, is_delta_of(before[at], kept, summed), 0 <= n < summed.size
  require is_renamed(before.without(at), after, summed, kept), not uses_of(after).has(summed)
  claim value(multiplied(before), point.set(summed, n), values)
    == if kept == summed or n == point.at(kept) {
      value(multiplied(after), point, values)
    } else {
      0
    }

  (inside, rest) = (point.set(summed, n), before.without(at))
  any_operand_can_be_last(before, at, inside, values)
  if inside.at(kept) == n {
    prove every each in 0..after.size {
      inside.entry(rest[each].indices) == inside.entry(after[each].indices)
    }

    equal_operands_multiply_alike(rest, inside, after, inside, values)
    product_depends_on_its_uses(after)
    meaning.other_indices_are_ignored(multiplied(after), inside, point, values)
  }
}

proof fn a_delta_is_summed_away(
  before: [Operand],
  at: Int,
  after: [Operand],
  kept: Index,
  summed: Index,
  point: Point,
  values: Values,
) {
  require 0 <= at < before.size, is_delta_of(before[at], kept, summed)
  require is_renamed(before.without(at), after, summed, kept), not uses_of(after).has(summed)
  claim value(:sum(summed, multiplied(before)), point, values)
    == (if kept == summed { summed.size } else { 1 }) * value(multiplied(after), point, values)

  prove every n in 0..summed.size {
    value(multiplied(before), point.set(summed, n), values)
      == if kept == summed or n == point.at(kept) {
        value(multiplied(after), point, values)
      } else {
        0
      }
  } by {
    a_delta_picks_a_term(before, at, after, kept, summed, n, point, values)
  }

  if kept != summed {
    sum_differs_at(
      range_list(0, summed.size),
      point.at(kept),
      n => value(multiplied(before), point.set(summed, n), values),
      _ => 0,
    )
  }
}

proof fn a_delta_contracts(
  before: Product,
  at: Int,
  after: Product,
  kept: Index,
  summed: Index,
  free: [Index],
  values: Values,
) {
  spec terms = if kept == summed { summed.size } else { 1 }

  require 0 <= at < before.operands.size, is_delta_of(before.operands[at], kept, summed)
  require is_renamed(before.operands.without(at), after.operands, summed, kept)
  require not free.has(summed), not uses_of(after.operands).has(summed)
  require kept == summed or free.has(kept) or uses_of(after.operands).has(kept)
  require after.coefficient == before.coefficient * terms

  claim are_equal(before.meaning(free), after.meaning(free), values)

  (all, rest) = (before.operands, after.operands)
  others = summed_in(uses_of(rest), free)
  scaled: Quantity = :times(:number(terms), multiplied(rest))
  one_sum_is_gone(all, at, rest, kept, summed, free)
  meaning.sums_go_in_any_order(
    summed_in(uses_of(all), free),
    others + [summed],
    multiplied(all),
    values,
  )
  meaning.sums_nest(others, [summed], multiplied(all))
  prove summed_over([summed], multiplied(all)) == :sum(summed, multiplied(all))
  prove every point: Point {
    value(:sum(summed, multiplied(all)), point, values) == value(scaled, point, values)
  } by {
    a_delta_is_summed_away(all, at, rest, kept, summed, point, values)
  }

  meaning.sums_agree(others, :sum(summed, multiplied(all)), values, scaled, values)
  prove every point: Point {
    value(contraction(all, free), point, values)
      == terms * value(contraction(rest, free), point, values)
  } by {
    meaning.a_factor_leaves_the_sum(others, :number(terms), multiplied(rest), point, values)
  }
}

proof fn one_sum_is_gone(
  before: [Operand],
  at: Int,
  after: [Operand],
  kept: Index,
  summed: Index,
  free: [Index],
) {
  require 0 <= at < before.size, is_delta_of(before[at], kept, summed)
  require is_renamed(before.without(at), after, summed, kept)
  require kept == summed or free.has(kept) or uses_of(after).has(kept)
  claim every index: Index {
    free.has(index) or uses_of(before).has(index) == (index == summed or uses_of(after).has(index))
  }

  uses_are_renamed(before.without(at), after, summed, kept)
  prove before == before[..at] + [before[at]] + before[at + 1..]
}

// Of the indices that are used, `held` has those in `free` and those in `summed`.
pub spec fn is_held_apart(uses: [Index], held: [Index], summed: [Index], free: [Index]) -> Bool {
  are_distinct(summed)
    and (every index in summed { uses.has(index) and not free.has(index) })
    and every index in uses { held.has(index) == (free.has(index) or summed.has(index)) }
}

pub proof fn contraction_takes_in_sums(
  operands: [Operand],
  held: [Index],
  summed: [Index],
  free: [Index],
  values: Values,
) {
  require is_held_apart(uses_of(operands), held, summed, free)
  claim are_equal(
    summed_over(summed, contraction(operands, held)),
    contraction(operands, free),
    values,
  )

  inner = summed_in(uses_of(operands), held)
  meaning.sums_nest(summed, inner, multiplied(operands))
  meaning.sums_go_in_any_order(
    summed + inner,
    summed_in(uses_of(operands), free),
    multiplied(operands),
    values,
  )
}

proof fn product_takes_in_sums(
  product: Product,
  held: [Index],
  summed: [Index],
  free: [Index],
  values: Values,
) {
  require is_held_apart(uses_of(product.operands), held, summed, free)
  claim are_equal(summed_over(summed, product.meaning(held)), product.meaning(free), values)

  contraction_takes_in_sums(product.operands, held, summed, free, values)
  prove every point: Point {
    value(summed_over(summed, product.meaning(held)), point, values)
      == value(product.meaning(free), point, values)
  } by {
    meaning.a_factor_leaves_the_sum(
      summed,
      :number(product.coefficient),
      contraction(product.operands, held),
      point,
      values,
    )
  }
}

pub proof fn sum_takes_in_sums(
  products: [Product],
  held: [Index],
  summed: [Index],
  free: [Index],
  values: Values,
) {
  require every product in products { is_held_apart(uses_of(product.operands), held, summed, free) }
  claim are_equal(summed_over(summed, added(products, held)), added(products, free), values)

  if products.last() is some(last) {
    earlier = products[..products.size - 1]
    sum_takes_in_sums(earlier, held, summed, free, values)
    product_takes_in_sums(last, held, summed, free, values)
    meaning.terms_are_summed_apart(summed, added(earlier, held), last.meaning(held), values)
  } else {
    meaning.zeros_add_up_to_zero(summed, values)
  }
}

pub proof fn equal_products_contract_alike(
  left: [Operand],
  mine: [Index],
  right: [Operand],
  theirs: [Index],
  values: Values,
) {
  require are_equal(multiplied(left), multiplied(right), values)
  require every index: Index {
    summed_in(uses_of(left), mine).has(index) == summed_in(uses_of(right), theirs).has(index)
  }

  claim are_equal(contraction(left, mine), contraction(right, theirs), values)

  summed = summed_in(uses_of(left), mine)
  meaning.sums_agree(summed, multiplied(left), values, multiplied(right), values)
  meaning.sums_go_in_any_order(summed, summed_in(uses_of(right), theirs), multiplied(right), values)
}

pub proof fn order_does_not_matter(first: [Operand], second: [Operand], free: [Index]) {
  require is_permutation(first, second)
  claim every values: Values {
    are_equal(contraction(first, free), contraction(second, free), values)
  } by {
    prove every point: Point {
      value(multiplied(first), point, values) == value(multiplied(second), point, values)
    } by {
      operands_commute(first, second, point, values)
    }

    permutation_has_same_items(first, second)
    equal_products_contract_alike(first, free, second, free, values)
  }
}

pub proof fn terms_add_up(products: [Product], free: [Index], point: Point, values: Values) {
  claim value(added(products, free), point, values)
    == products.sum(product => value(product.meaning(free), point, values))

  if not products.is_empty() {
    terms_add_up(products[..products.size - 1], free, point, values)
  }
}

pub proof fn terms_commute(first: [Product], second: [Product], free: [Index], values: Values) {
  require is_permutation(first, second)
  claim every point: Point {
    value(added(first, free), point, values) == value(added(second, free), point, values)
  } by {
    terms_add_up(first, free, point, values)
  }
}

pub proof fn alike_products_add_up_alike(
  left: [Product],
  free: [Index],
  right: [Product],
  aligned: [Index],
  values: Values,
) {
  require left.size == right.size
  require every at, product in left {
    product.coefficient == right[at].coefficient
      and meaning.are_alike(
        contraction(product.operands, free),
        free,
        contraction(right[at].operands, aligned),
        aligned,
        values,
      )
  }

  claim meaning.are_alike(added(left, free), free, added(right, aligned), aligned, values)

  if not left.is_empty() {
    alike_products_add_up_alike(
      left[..left.size - 1],
      free,
      right[..left.size - 1],
      aligned,
      values,
    )
  }
}

proof fn contractions_multiply(left: [Operand], right: [Operand], free: [Index], values: Values) {
  require every index in uses_of(right) { free.has(index) or not uses_of(left).has(index) }
  claim are_equal(
    contraction(left + right, free),
    :times(contraction(left, free), contraction(right, free)),
    values,
  )

  (mine, theirs) = (summed_in(uses_of(left), free), summed_in(uses_of(right), free))
  both: Quantity = :times(multiplied(left), multiplied(right))
  prove uses_of(left + right) == uses_of(left) + uses_of(right)
  meaning.sums_go_in_any_order(
    summed_in(uses_of(left + right), free),
    mine + theirs,
    multiplied(left + right),
    values,
  )
  prove every point: Point {
    value(multiplied(left + right), point, values) == value(both, point, values)
  } by {
    products_join(left, right, point, values)
  }

  meaning.sums_agree(mine + theirs, multiplied(left + right), values, both, values)
  product_depends_on_its_uses(left)
  product_depends_on_its_uses(right)
  meaning.sums_multiply(mine, multiplied(left), theirs, multiplied(right), values)
}

pub proof fn nothing_to_sum(operands: [Operand], free: [Index]) {
  require every operand in operands {
    every index in operand.indices { free.has(index) }
  }

  claim contraction(operands, free) == multiplied(operands)
}

pub proof fn sums_join(first: [Product], second: [Product], free: [Index]) {
  claim every values: Values {
    are_equal(added(first + second, free), :plus(added(first, free), added(second, free)), values)
  }

  if not second.is_empty() { sums_join(first, second[..second.size - 1], free) }
}

pub proof fn a_coefficient_leaves_the_sums(product: Product, free: [Index], body: Quantity) {
  spec summed = summed_in(uses_of(product.operands), free)
  spec scaled = Quantity.times(:number(product.coefficient), multiplied(product.operands))
  claim every values: Values {
    if are_equal(body, scaled, values) {
      are_equal(summed_over(summed, body), product.meaning(free), values)
    }
  } by {
    meaning.sums_agree(summed, body, values, scaled, values)
    prove every point: Point {
      value(summed_over(summed, scaled), point, values)
        == value(product.meaning(free), point, values)
    } by {
      meaning.a_factor_leaves_the_sum(
        summed,
        :number(product.coefficient),
        multiplied(product.operands),
        point,
        values,
      )
    }
  }
}

pub spec fn is_product_of(whole: Product, left: Product, right: Product, free: [Index]) -> Bool {
  opaque
  every values: Values {
    are_equal(whole.meaning(free), :times(left.meaning(free), right.meaning(free)), values)
  }
}

pub proof fn products_distribute(
  products: [Product],
  start: Product,
  choices: [Product],
  free: [Index],
) {
  require products.size == choices.size
  require every at, choice in choices { is_product_of(products[at], start, choice, free) }
  claim every values: Values {
    are_equal(added(products, free), :times(start.meaning(free), added(choices, free)), values)
  }

  if not choices.is_empty() {
    last = choices.size - 1
    products_distribute(products[..last], start, choices[..last], free)
    unfold is_product_of(products[last], start, choices[last], free)
    meaning.a_factor_distributes(
      start.meaning(free),
      added(choices[..last], free),
      choices[last].meaning(free),
    )
  }
}

pub proof fn one_plain_product(products: [Product], free: [Index]) {
  require products.size == 1, products[0].coefficient == 1
  claim every values: Values {
    are_equal(added(products, free), contraction(products[0].operands, free), values)
  }
}

pub spec fn shared_by(left: [Operand], right: [Operand]) -> [Index] {
  open_in(left).filter(index => open_in(right).has(index))
}

// Each side can do its own sums first, which leaves those over the indices that they share.
pub proof fn a_product_splits(left: [Operand], right: [Operand], values: Values) {
  spec shared = shared_by(left, right)
  spec held = shared + open_in(left + right)

  require pair_up(left + right)

  claim are_equal(
    contraction(left + right, held),
    :times(product_of(left), product_of(right)),
    values,
  )
  claim are_equal(
    summed_over(shared, contraction(left + right, held)),
    product_of(left + right),
    values,
  )

  the_sides_keep_apart(left, right)
  contractions_multiply(left, right, held, values)
  contraction_takes_in_sums(left, held, [], open_in(left), values)
  contraction_takes_in_sums(right, held, [], open_in(right), values)
  contraction_takes_in_sums(left + right, held, shared, open_in(left + right), values)
}

proof fn the_sides_keep_apart(left: [Operand], right: [Operand]) {
  spec shared = shared_by(left, right)
  spec held = shared + open_in(left + right)

  require pair_up(left + right)

  claim every index in uses_of(right) { held.has(index) or not uses_of(left).has(index) }
  claim is_held_apart(uses_of(left), held, [], open_in(left))
  claim is_held_apart(uses_of(right), held, [], open_in(right))
  claim is_held_apart(uses_of(left + right), held, shared, open_in(left + right))

  prove every index: Index {
    uses_of(left + right).count_of(index)
      == uses_of(left).count_of(index) + uses_of(right).count_of(index)
  }
}

proof fn singles_are_distinct(uses: [Index], is_kept: fn(Index) -> Bool) {
  require every use in uses {
    if is_kept(use) { uses.count_of(use) <= 1 }
  }

  claim are_distinct(uses.filter(is_kept))

  if not uses.is_empty() { singles_are_distinct(uses[..uses.size - 1], is_kept) }
}

proof fn free_operands_stand_apart(
  front: [Operand],
  rest: [Operand],
  free: [Index],
  values: Values,
) {
  require every operand in front {
    every index in operand.indices { free.has(index) }
  }

  claim are_equal(
    contraction(front + rest, free),
    :times(multiplied(front), contraction(rest, free)),
    values,
  )

  nothing_to_sum(front, free)
  contractions_multiply(front, rest, free, values)
}

proof fn a_product_is_split(
  product: Product,
  free: [Index],
  deltas: [Operand],
  operands: [Operand],
  values: Values,
) {
  spec rest = product.operands.filter(operand => operand.source is not :delta(_))
  spec number = Operand { source: :number(product.coefficient.abs()) }
  spec sign = Quantity.number(if product.coefficient < 0 { -1 } else { 1 })
  spec whole = Quantity.times(sign, :times(multiplied(deltas), product_of(operands)))

  require deltas == product.operands.filter(operand => operand.source is :delta(_))
  require operands == [number] + rest or (operands == rest and product.coefficient.abs() == 1)
  require every delta in deltas {
    every index in delta.indices { free.has(index) }
  }

  require is_held_apart(uses_of(operands), free, [], open_in(operands))

  claim are_equal(product.meaning(free), whole, values)

  order_does_not_matter(deltas + rest, product.operands, free)
  free_operands_stand_apart(deltas, rest, free, values)
  free_operands_stand_apart([number], rest, free, values)
  contraction_takes_in_sums(operands, free, [], open_in(operands), values)
  prove every point: Point {
    value(product.meaning(free), point, values) == value(whole, point, values)
  } by {
    others = value(contraction(rest, free), point, values)
    prove value(product_of(operands), point, values) == product.coefficient.abs() * others
    prove value(contraction(product.operands, free), point, values)
      == value(multiplied(deltas), point, values) * others
  }
}

proof fn uses_are_counted_by_operand(operands: [Operand], index: Index) {
  claim uses_of(operands).count_of(index)
    == operands.sum(operand => operand.indices.count_of(index))

  if not operands.is_empty() {
    uses_are_counted_by_operand(operands[..operands.size - 1], index)
  }
}

pub proof fn any_order_has_the_same_value(first: [Operand], second: [Operand]) {
  require is_permutation(first, second)
  claim every values: Values { are_equal(product_of(first), product_of(second), values) } by {
    prove every index: Index {
      uses_of(first).count_of(index) == uses_of(second).count_of(index)
    } by {
      uses_are_counted_by_operand(first, index)
    }

    order_does_not_matter(first, second, open_in(first))
    contraction_takes_in_sums(second, open_in(first), [], open_in(second), values)
  }
}

pub proof fn an_operand_without_a_trace(operand: Operand) {
  require are_distinct(operand.indices)
  claim every values: Values { are_equal(operand.meaning(), product_of([operand]), values) }

  nothing_to_sum([operand], open_in([operand]))
}

pub proof fn only_free_indices_matter(products: [Product], free: [Index]) {
  claim every index: Index {
    if depends_on(added(products, free), index) { free.has(index) }
  }

  if products.last() is some(last) {
    only_free_indices_matter(products[..products.size - 1], free)
    product_depends_on_its_uses(last.operands)
    meaning.sums_hide_their_indices(
      summed_in(uses_of(last.operands), free),
      multiplied(last.operands),
    )
  }
}

pub proof fn one_product(products: [Product], free: [Index]) {
  require products.size == 1
  claim every values: Values {
    are_equal(added(products, free), products[0].meaning(free), values)
  }
}
