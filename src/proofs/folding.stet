// Why a sum can be folded.
part of folding

proof fn blocks_add_up(blocks: Int, size: Int, term: fn(Int) -> Int, block: fn(Int) -> Int) {
  require blocks >= 0, size > 0
  require every b in 0..blocks { block(b) == range_list(0, size).sum(n => term(b * size + n)) }
  claim range_list(0, blocks * size).sum(term) == range_list(0, blocks).sum(block)

  if blocks > 0 {
    blocks_add_up(blocks - 1, size, term, block)
    a_block_is_added((blocks - 1) * size, size, term)
  }
}

proof fn a_block_is_added(start: Int, size: Int, term: fn(Int) -> Int) {
  require start >= 0, size >= 0
  claim range_list(0, start + size).sum(term)
    == range_list(0, start).sum(term) + range_list(0, size).sum(n => term(start + n))

  if size > 0 { a_block_is_added(start, size - 1, term) }
}

spec fn nth_term(
  offset: Int,
  body: Quantity,
  indices: [Index],
  point: Point,
  values: Values,
) -> Int {
  opaque
  value(body, point.set_all(indices, nth_entry(offset, sizes_in(indices))), values)
}

proof fn the_last_index_is_fastest(
  block: Int,
  n: Int,
  body: Quantity,
  front: [Index],
  last: Index,
  point: Point,
  values: Values,
) {
  spec outer = point.set_all(front, nth_entry(block, sizes_in(front)))

  require block >= 0, 0 <= n < last.size, not front.has(last)

  claim nth_term(block * last.size + n, body, front + [last], point, values)
    == value(body, outer.set(last, n), values)

  entry = nth_entry(block, sizes_in(front))
  prove sizes_in(front + [last]) == sizes_in(front) + [last.size]
  the_last_is_set_too(point, front, entry, last, n)
}

proof fn the_last_is_set_too(point: Point, front: [Index], entry: [Int], last: Index, n: Int) {
  require front.size == entry.size
  claim point.set_all(front + [last], entry + [n]) == point.set_all(front, entry).set(last, n)

  if not front.is_empty() {
    the_last_is_set_too(point.set(front[0], entry[0]), front[1..], entry[1..], last, n)
  }
}

proof fn a_sum_has_a_term_for_each_offset(
  body: Quantity,
  indices: [Index],
  point: Point,
  values: Values,
) {
  spec count = volume(sizes_in(indices))

  require meaning.are_distinct(indices), shape.are_sizes(sizes_in(indices))
  decreases indices.size

  claim count > 0
  claim value(summed_over(indices, body), point, values)
    == range_list(0, count).sum(offset => nth_term(offset, body, indices, point, values))

  if indices.last() is some(last) {
    front = indices[..indices.size - 1]
    inner = Quantity.sum(last, body)
    meaning.sums_nest(front, [last], body)
    a_sum_has_a_term_for_each_offset(inner, front, point, values)
    prove every block in 0..volume(sizes_in(front)) {
      nth_term(block, inner, front, point, values) == range_list(0, last.size)
        .sum(n => nth_term(block * last.size + n, body, indices, point, values))
    } by {
      an_inner_sum_is_a_block(block, body, front, last, point, values)
    }

    blocks_add_up(
      volume(sizes_in(front)),
      last.size,
      offset => nth_term(offset, body, indices, point, values),
      block => nth_term(block, inner, front, point, values),
    )
  }
}

proof fn an_inner_sum_is_a_block(
  block: Int,
  body: Quantity,
  front: [Index],
  last: Index,
  point: Point,
  values: Values,
) {
  require block >= 0, not front.has(last)
  claim nth_term(block, :sum(last, body), front, point, values) == range_list(0, last.size)
    .sum(n => nth_term(block * last.size + n, body, front + [last], point, values))

  outer = point.set_all(front, nth_entry(block, sizes_in(front)))
  prove every n in 0..last.size {
    nth_term(block * last.size + n, body, front + [last], point, values)
      == value(body, outer.set(last, n), values)
  } by {
    the_last_index_is_fastest(block, n, body, front, last, point, values)
  }
}

// Each number adds its own term as many times as it occurs.
proof fn repeats_add_up(numbers: [Int], limit: Int, term: fn(Int) -> Int) {
  require every number in numbers { 0 <= number < limit }
  claim numbers.sum(term) == range_list(0, limit).sum(n => numbers.count_of(n) * term(n))

  if numbers.last() is some(last) {
    earlier = numbers[..numbers.size - 1]
    repeats_add_up(earlier, limit, term)
    sum_differs_at(
      range_list(0, limit),
      last,
      n => numbers.count_of(n) * term(n),
      n => earlier.count_of(n) * term(n),
    )
  }
}

proof fn a_sum_has_a_term_for_each_slot(
  packing: Packing,
  orders: [Permutation],
  body: Quantity,
  indices: [Index],
  point: Point,
  values: Values,
) {
  require meaning.are_distinct(indices), orbits.fit(orders, sizes_in(indices))
  require layout.stands_for_all(packing, orders, sizes_in(indices))
  require meaning.is_symmetric(body, indices, orders, values)
  claim value(summed_over(indices, body), point, values) == packing.slots.sum(
    slot => slot.copies * value(body, point.set_all(indices, slot.first), values)
  )

  (slots, slot_at) = (packing.slots, packing.slot_at)
  terms = slots.map(slot => value(body, point.set_all(indices, slot.first), values))
  a_sum_has_a_term_for_each_offset(body, indices, point, values)
  prove every offset, number in slot_at {
    nth_term(offset, body, indices, point, values) == terms[number]
  } by {
    unfold nth_term(offset, body, indices, point, values)
    shape.each_offset_has_an_entry(offset, sizes_in(indices))
    meaning.equated_entries_are_equal(
      body,
      indices,
      orders,
      slots[number].first,
      nth_entry(offset, sizes_in(indices)),
      point,
      values,
    )
  }

  prove value(summed_over(indices, body), point, values)
    == slot_at.sum(number => terms.get(number) else 0)
  repeats_add_up(slot_at, slots.size, number => terms.get(number) else 0)
  prove every n, slot in slots {
    slot_at.count_of(n) * (terms.get(n) else 0)
      == slot.copies * value(body, point.set_all(indices, slot.first), values)
  }
}

spec fn rows_with(weight: Int, slots: [Slot]) -> [List<Int>] {
  slots.filter(slot => slot.copies == weight).map(slot => slot.first)
}

spec fn are_batches_of(batches: [Batch], slots: [Slot]) -> Bool {
  batches.all_distinct(batch => batch.weight)
    and (every slot in slots {
      any batch in batches { batch.weight == slot.copies }
    })
    and every batch in batches { batch.rows == rows_with(batch.weight, slots) }
}

proof fn each_slot_is_in_one_batch(batches: [Batch], slots: [Slot], term: fn([Int]) -> Int) {
  require batches.all_distinct(batch => batch.weight)
  require every slot in slots {
    any batch in batches { batch.weight == slot.copies }
  }

  claim batches.sum(batch => batch.weight * rows_with(batch.weight, slots).sum(row => term(row)))
    == slots.sum(slot => slot.copies * term(slot.first))

  if slots.last() is some(last) {
    earlier = slots[..slots.size - 1]
    each_slot_is_in_one_batch(batches, earlier, term)
    prove every batch in batches {
      rows_with(batch.weight, slots)
        == rows_with(batch.weight, earlier)
          + if batch.weight == last.copies { [last.first] } else { [] }
    }

    sum_differs_at(
      batches,
      batches.find_where(batch => batch.weight == last.copies) else 0,
      batch => batch.weight * rows_with(batch.weight, slots).sum(row => term(row)),
      batch => batch.weight * rows_with(batch.weight, earlier).sum(row => term(row)),
    )
  }
}

proof fn a_fold_adds_up(
  folded: Summation,
  packing: Packing,
  orders: [Permutation],
  body: Quantity,
  values: Values,
) {
  spec indices = folded.indices

  require meaning.are_distinct(indices), orbits.fit(orders, sizes_in(indices))
  require layout.stands_for_all(packing, orders, sizes_in(indices))
  require folded.batches is some(batches) and are_batches_of(batches, packing.slots)
  require meaning.is_symmetric(body, indices, orders, values)

  claim every point: Point {
    folded.total(body, point, values) == value(summed_over(indices, body), point, values)
  } by {
    a_sum_has_a_term_for_each_slot(packing, orders, body, indices, point, values)
    each_slot_is_in_one_batch(
      folded.batches else [],
      packing.slots,
      row => value(body, point.set_all(indices, row), values),
    )
  }
}

pub proof fn equal_terms_have_equal_totals(
  sum: Summation,
  first: Quantity,
  second: Quantity,
  values: Values,
) {
  require meaning.are_equal(first, second, values)
  claim every point: Point {
    sum.total(first, point, values) == sum.total(second, point, values)
  } by {
    meaning.sums_agree(sum.indices, first, values, second, values)
  }
}

proof fn a_sum_joins(sum: Summation, left: [Operand], right: [Operand], body: Quantity) {
  spec term = algebra.contraction(left + right, sum.indices + open_in(left + right))

  require sum.indices == algebra.shared_by(left, right)

  claim every values: Values {
    if algebra.pair_up(left + right)
        and sum.adds_up(body, values)
        and meaning.are_equal(body, term, values) {
      sum.joins(left, right, values)
    }
  } by {
    algebra.a_product_splits(left, right, values)
    meaning.sums_agree(sum.indices, body, values, term, values)
    equal_terms_have_equal_totals(sum, body, :times(product_of(left), product_of(right)), values)
  }
}
