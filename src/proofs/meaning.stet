// The laws of finite sums.
part of meaning

pub proof fn other_indices_are_ignored(quantity: Quantity, a: Point, b: Point, values: Values) {
  require every index: Index {
    if depends_on(quantity, index) { a.at(index) == b.at(index) }
  }

  claim value(quantity, a, values) == value(quantity, b, values)

  match quantity {
    :number(_) | :constant(_) | :call(_, _) | :determinant(_, _) | :lookup(_, _) => {}
    :plus(left, right) | :times(left, right) => {
      other_indices_are_ignored(left, a, b, values)
      other_indices_are_ignored(right, a, b, values)
    }
    :sum(own, body) => {
      prove every n in 0..own.size {
        value(body, a.set(own, n), values) == value(body, b.set(own, n), values)
      } by {
        other_indices_are_ignored(body, a.set(own, n), b.set(own, n), values)
      }
    }
  }
}

pub proof fn sums_hide_their_indices(indices: [Index], body: Quantity) {
  claim every index: Index {
    depends_on(summed_over(indices, body), index)
      == (depends_on(body, index) and not indices.has(index))
  }

  if not indices.is_empty() { sums_hide_their_indices(indices[1..], body) }
}

proof fn one_sum_agrees(
  index: Index,
  first: Quantity,
  mine: Values,
  second: Quantity,
  theirs: Values,
) {
  require agree(first, mine, second, theirs)
  claim agree(:sum(index, first), mine, :sum(index, second), theirs)
}

pub proof fn sums_agree(
  indices: [Index],
  first: Quantity,
  mine: Values,
  second: Quantity,
  theirs: Values,
) {
  require agree(first, mine, second, theirs)
  claim agree(summed_over(indices, first), mine, summed_over(indices, second), theirs)

  if not indices.is_empty() {
    rest = indices[1..]
    sums_agree(rest, first, mine, second, theirs)
  }
}

pub proof fn sums_nest(outer: [Index], inner: [Index], body: Quantity) {
  claim summed_over(outer + inner, body) == summed_over(outer, summed_over(inner, body))

  if not outer.is_empty() { sums_nest(outer[1..], inner, body) }
}

proof fn two_sums_swap(i: Index, j: Index, body: Quantity, point: Point, values: Values) {
  require i != j
  claim value(:sum(i, :sum(j, body)), point, values) == value(:sum(j, :sum(i, body)), point, values)

  prove every m in 0..i.size {
    every n in 0..j.size {
      value(body, point.set(i, m).set(j, n), values)
        == value(body, point.set(j, n).set(i, m), values)
    }
  } by {
    other_indices_are_ignored(body, point.set(i, m).set(j, n), point.set(j, n).set(i, m), values)
  }

  sum_by_rows_or_columns(
    range_list(0, i.size),
    range_list(0, j.size),
    (m, n) => value(body, point.set(i, m).set(j, n), values),
    m => value(:sum(j, body), point.set(i, m), values),
    n => value(:sum(i, body), point.set(j, n), values),
  )
}

proof fn any_sum_can_be_outermost(indices: [Index], at: Int, body: Quantity, values: Values) {
  require 0 <= at < indices.size
  claim are_equal(
    summed_over(indices, body),
    :sum(indices[at], summed_over(indices.without(at), body)),
    values,
  )

  (first, chosen, rest) = (indices[0], indices[at], indices[1..])
  if at > 0 {
    inner = summed_over(rest.without(at - 1), body)
    any_sum_can_be_outermost(rest, at - 1, body, values)
    one_sum_agrees(first, summed_over(rest, body), values, :sum(chosen, inner), values)
    prove summed_over(indices.without(at), body) == :sum(first, inner)
    prove every point: Point {
      value(:sum(first, :sum(chosen, inner)), point, values)
        == value(:sum(chosen, :sum(first, inner)), point, values)
    } by {
      if first != chosen { two_sums_swap(first, chosen, inner, point, values) }
    }
  }
}

pub proof fn sums_go_in_any_order(first: [Index], second: [Index], body: Quantity, values: Values) {
  require are_distinct(first), are_distinct(second)
  require every index: Index { first.has(index) == second.has(index) }
  claim are_equal(summed_over(first, body), summed_over(second, body), values)

  if not first.is_empty() {
    prove second.has(first[0])
    at = second.find(first[0]) else 0
    any_sum_can_be_outermost(second, at, body, values)
    sums_go_in_any_order(first[1..], second.without(at), body, values)
  }
}

proof fn one_sum_scales(
  index: Index,
  scaled: Quantity,
  scale: Int,
  body: Quantity,
  point: Point,
  values: Values,
) {
  require every n in 0..index.size {
    value(scaled, point.set(index, n), values) == scale * value(body, point.set(index, n), values)
  }

  claim value(:sum(index, scaled), point, values) == scale * value(:sum(index, body), point, values)

  sum_scaled(
    range_list(0, index.size),
    scale,
    n => value(body, point.set(index, n), values),
    n => value(scaled, point.set(index, n), values),
  )
}

pub proof fn a_factor_leaves_the_sum(
  indices: [Index],
  factor: Quantity,
  body: Quantity,
  point: Point,
  values: Values,
) {
  require every index in indices { not depends_on(factor, index) }
  claim value(summed_over(indices, :times(factor, body)), point, values)
    == value(factor, point, values) * value(summed_over(indices, body), point, values)

  if indices.first() is some(first) {
    prove every n in 0..first.size {
      value(summed_over(indices[1..], :times(factor, body)), point.set(first, n), values)
        == value(factor, point, values)
          * value(summed_over(indices[1..], body), point.set(first, n), values)
    } by {
      a_factor_leaves_the_sum(indices[1..], factor, body, point.set(first, n), values)
      other_indices_are_ignored(factor, point, point.set(first, n), values)
    }

    one_sum_scales(
      first,
      summed_over(indices[1..], :times(factor, body)),
      value(factor, point, values),
      summed_over(indices[1..], body),
      point,
      values,
    )
  }
}

pub proof fn terms_are_summed_apart(
  indices: [Index],
  left: Quantity,
  right: Quantity,
  values: Values,
) {
  claim are_equal(
    summed_over(indices, :plus(left, right)),
    :plus(summed_over(indices, left), summed_over(indices, right)),
    values,
  )

  if not indices.is_empty() { terms_are_summed_apart(indices[1..], left, right, values) }
}

pub proof fn sums_multiply(
  mine: [Index],
  left: Quantity,
  theirs: [Index],
  right: Quantity,
  values: Values,
) {
  require every index in mine { not depends_on(right, index) }
  require every index in theirs { not depends_on(left, index) }
  claim are_equal(
    summed_over(mine + theirs, :times(left, right)),
    :times(summed_over(mine, left), summed_over(theirs, right)),
    values,
  )

  (inner, second) = (summed_over(theirs, :times(left, right)), summed_over(theirs, right))
  sums_nest(mine, theirs, :times(left, right))
  prove every point: Point {
    value(inner, point, values) == value(:times(second, left), point, values)
  } by {
    a_factor_leaves_the_sum(theirs, left, right, point, values)
  }

  sums_agree(mine, inner, values, :times(second, left), values)
  sums_hide_their_indices(theirs, right)
  prove every point: Point {
    value(summed_over(mine, :times(second, left)), point, values)
      == value(:times(summed_over(mine, left), second), point, values)
  } by {
    a_factor_leaves_the_sum(mine, second, left, point, values)
  }
}

pub proof fn zeros_add_up_to_zero(indices: [Index], values: Values) {
  claim are_equal(summed_over(indices, :number(0)), :number(0), values)

  if not indices.is_empty() { zeros_add_up_to_zero(indices[1..], values) }
}

pub proof fn setting_sets_just_those(base: Point, indices: [Index], entry: [Int]) {
  require are_distinct(indices), is_entry(entry, sizes_in(indices))
  claim base.set_all(indices, entry).entry(indices) == entry
  claim every index: Index {
    indices.has(index) or base.set_all(indices, entry).at(index) == base.at(index)
  }

  if not indices.is_empty() {
    setting_sets_just_those(base.set(indices[0], entry[0]), indices[1..], entry[1..])
  }
}

pub proof fn an_array_stands_in(
  array: Int,
  quantity: Quantity,
  free: [Index],
  wanted: Quantity,
  aligned: [Index],
  values: Values,
) {
  require holds(values, array, quantity, free), sizes_in(free) == sizes_in(aligned)
  require are_alike(quantity, free, wanted, aligned, values)
  claim every point: Point {
    value(:lookup(:array(array), aligned), point, values) == value(wanted, point, values)
  } by {
    entry = Entry { values: point.entry(aligned) }
    setting_sets_just_those(:origin, free, entry.values)
  }
}

pub proof fn a_factor_distributes(factor: Quantity, left: Quantity, right: Quantity) {
  claim every values: Values {
    are_equal(
      :times(factor, :plus(left, right)),
      :plus(:times(factor, left), :times(factor, right)),
      values,
    )
  }
}

pub proof fn equated_entries_are_equal(
  quantity: Quantity,
  indices: [Index],
  orders: [Permutation],
  first: [Int],
  second: [Int],
  base: Point,
  values: Values,
) {
  require permutation.are_orders(orders, indices.size),
    is_symmetric(quantity, indices, orders, values)
  require first.size == indices.size, orbits.are_equated(first, second, orders)
  claim entry_of(quantity, indices, first, base, values)
    == entry_of(quantity, indices, second, base, values)

  prove every order: Entry {
    if permutation.follows(order.values, orders, first.size) {
      entry_of(quantity, indices, moved(first, order.values), base, values)
        == entry_of(quantity, indices, first, base, values)
    }
  } by {
    permutation.what_follows_holds(
      each => entry_of(quantity, indices, each, base, values),
      order.values,
      orders,
      first,
    )
  }
}

pub proof fn equals_have_the_same_symmetry(
  first: Quantity,
  second: Quantity,
  free: [Index],
  orders: [Permutation],
) {
  claim every values: Values {
    if are_equal(first, second, values) and is_symmetric(first, free, orders, values) {
      is_symmetric(second, free, orders, values)
    }
  }
}

pub proof fn what_follows_changes_nothing(
  quantity: Quantity,
  indices: [Index],
  given: [Permutation],
  orders: [Permutation],
) {
  require permutation.are_orders(given, indices.size)
  require every order in orders { permutation.follows(order, given, indices.size) }
  claim every values: Values {
    if is_symmetric(quantity, indices, given, values) {
      is_symmetric(quantity, indices, orders, values)
    }
  } by {
    prove every order in orders { is_unchanged(quantity, indices, order, values) } by {
      one_that_follows_changes_nothing(quantity, indices, given, order, values)
    }
  }
}

proof fn one_that_follows_changes_nothing(
  quantity: Quantity,
  indices: [Index],
  given: [Permutation],
  order: [Int],
  values: Values,
) {
  require permutation.are_orders(given, indices.size),
    is_symmetric(quantity, indices, given, values)
  require permutation.follows(order, given, indices.size)
  claim is_unchanged(quantity, indices, order, values)

  prove every base: Point {
    every entry: Entry {
      if entry.values.size == indices.size {
        entry_of(quantity, indices, moved(entry.values, order), base, values)
          == entry_of(quantity, indices, entry.values, base, values)
      }
    }
  } by {
    permutation.what_follows_holds(
      each => entry_of(quantity, indices, each, base, values),
      order,
      given,
      entry.values,
    )
  }
}

// For each of these ids, the contents of the array that `sources` gives it.
pub spec fn Values.renumbered(self, ids: [Int], sources: Map<Int, Int>) -> Values {
  claim result.laws == @laws

  id = ids.last() else return Values { cells: [], laws: @laws }
  earlier = @renumbered(ids[..ids.size - 1], sources)
  Values { cells: earlier.cells + copied(@cells, sources.get(id) else 0, id), laws: @laws }
}

spec fn copied(cells: [Cell], from: Int, to: Int) -> [Cell] {
  cells.map(cell => Cell {
    array: to,
    entry: cell.entry,
    value: if cell.array == from { cell.value } else { 0 },
  })
}

pub proof fn renumbering_keeps_entries(
  values: Values,
  ids: [Int],
  sources: Map<Int, Int>,
  id: Int,
  entry: [Int],
) {
  require ids.all_distinct(each => each)
  claim values.renumbered(ids, sources).at(id, entry)
    == if ids.has(id) { values.at(sources.get(id) else 0, entry) } else { 0 }

  if ids.last() is some(last) {
    renumbering_keeps_entries(values, ids[..ids.size - 1], sources, id, entry)
  }
}
