// Why like terms can be added up, and why a match with itself is a symmetry.
part of symmetry

proof fn a_sum_grows_with_its_term(
  before: [Product],
  after: [Product],
  at: Int,
  extra: Quantity,
  free: [Index],
) {
  require 0 <= at < before.size,
    after.size == before.size,
    after == before.with_item_at(at, after[at])
  claim every values: Values {
    if are_equal(after[at].meaning(free), :plus(before[at].meaning(free), extra), values) {
      are_equal(added(after, free), :plus(added(before, free), extra), values)
    }
  } by {
    prove every point: Point {
      value(added(after, free), point, values)
        == value(added(before, free), point, values) + value(extra, point, values)
    }
  }
}

proof fn zeros_add_nothing(products: [Product], free: [Index]) {
  claim every values: Values {
    are_equal(
      added(products.filter(product => product.coefficient != 0), free),
      added(products, free),
      values,
    )
  }

  if not products.is_empty() { zeros_add_nothing(products[..products.size - 1], free) }
}

proof fn a_match_with_itself_is_a_symmetry(
  quantity: Quantity,
  free: [Index],
  held: [Index],
  order: [Int],
  aligned: [Index],
  values: Values,
) {
  require permutation.is_order(order, free.size), meaning.are_distinct(free + held)
  require aligned == order.map(from => free[from]) + held,
    sizes_in(free + held) == sizes_in(aligned)
  require are_alike(quantity, free + held, quantity, aligned, values)
  claim is_unchanged(quantity, free, order, values)

  prove every base: Point {
    every entry: Entry {
      if entry.values.size == free.size {
        entry_of(quantity, free, moved(entry.values, order), base, values)
          == entry_of(quantity, free, entry.values, base, values)
      }
    }
  } by {
    orbits.entries_move_to_entries(entry.values, order, sizes_in(free))
    if shape.is_entry(entry.values, sizes_in(free)) {
      moved_entries_line_up(base, entry.values, free, held, order)
    }
  }
}

proof fn moved_entries_line_up(
  base: Point,
  entry: [Int],
  free: [Index],
  held: [Index],
  order: [Int],
) {
  spec a = base.set_all(free, moved(entry, order))
  spec b = base.set_all(free, entry)

  require permutation.is_order(order, free.size), meaning.are_distinct(free + held)
  require shape.is_entry(entry, sizes_in(free)), shape.is_entry(moved(entry, order), sizes_in(free))

  claim a.entry(free + held) == b.entry(order.map(from => free[from]) + held)

  meaning.setting_sets_just_those(base, free, entry)
  meaning.setting_sets_just_those(base, free, moved(entry, order))
  prove a.entry(held) == b.entry(held)
}
