// Why an array has its symmetry, and holds the value of the step that fills it.
part of draft

proof fn slots_give_symmetry(array: Int, storage: Layout, symmetric_under: Group) {
  spec orders = symmetric_under.generators

  require layout.is_made_for(storage, orders), symmetric_under.levels.size == storage.sizes.size

  claim every values: Values {
    if fit_slots(values, array, storage) { evidence.has_symmetry(values, array, symmetric_under) }
  } by {
    prove every entry: Entry {
      every order in orders {
        if entry.values.size == storage.sizes.size {
          values.at(array, moved(entry.values, order)) == values.at(array, entry.values)
        }
      }
    } by {
      a_move_keeps_the_value(values, array, storage, orders, order, entry, Entry {
        values: moved(entry.values, order),
      })
    }
  }
}

proof fn a_move_keeps_the_value(
  values: Values,
  array: Int,
  storage: Layout,
  orders: [Permutation],
  order: Permutation,
  entry: Entry,
  other: Entry,
) {
  require layout.is_made_for(storage, orders), fit_slots(values, array, storage), orders.has(order)
  require entry.values.size == storage.sizes.size, other.values == moved(entry.values, order)
  claim values.at(array, other.values) == values.at(array, entry.values)

  orbits.entries_move_to_entries(entry.values, order, storage.sizes)
  if shape.is_entry(entry.values, storage.sizes) {
    permutation.given_orders_follow(orders, storage.sizes.size)
    equated_entries_hold_the_same(values, array, storage, orders, entry.values, other.values)
  }
}

proof fn equated_entries_hold_the_same(
  values: Values,
  array: Int,
  storage: Layout,
  orders: [Permutation],
  first: [Int],
  second: [Int],
) {
  require layout.is_made_for(storage, orders), fit_slots(values, array, storage)
  require shape.is_entry(first, storage.sizes), shape.is_entry(second, storage.sizes)
  require orbits.are_equated(first, second, orders)
  claim values.at(array, first) == values.at(array, second)

  shape.each_entry_has_an_offset(first, storage.sizes)
  shape.each_entry_has_an_offset(second, storage.sizes)
}

// Working out one entry for each slot is enough, if the value has the slots' symmetry.
proof fn stored_entries_give_the_rest(
  values: Values,
  array: Int,
  storage: Layout,
  orders: [Permutation],
  quantity: Quantity,
  free: [Index],
  parts: [Part],
) {
  require layout.is_made_for(storage, orders), fit_slots(values, array, storage)
  require storage.sizes == meaning.sizes_in(free), meaning.are_distinct(free)
  require is_symmetric(quantity, free, orders, values), add_up_to(parts, quantity, values)
  require steps.has_totals(values, array, storage, free, parts)
  claim holds(values, array, quantity, free)

  prove every entry: Entry {
    values.at(array, entry.values)
      == meaning.entry_of(quantity, free, entry.values, :origin, values)
  } by {
    if shape.is_entry(entry.values, storage.sizes) and storage.packing is some(packing) {
      shape.each_entry_has_an_offset(entry.values, storage.sizes)
      first = Entry {
        values: packing.slots[
          packing.slot_at[shape.position_of(entry.values, storage.sizes)]
        ].first,
      }

      prove values.at(array, first.values)
          == meaning.entry_of(quantity, free, first.values, :origin, values) by {
        meaning.setting_sets_just_those(:origin, free, first.values)
      }

      equated_entries_hold_the_same(values, array, storage, orders, first.values, entry.values)
      meaning.equated_entries_are_equal(
        quantity, free, orders, first.values, entry.values, :origin, values,
      )
    } else if shape.is_entry(entry.values, storage.sizes) {
      meaning.setting_sets_just_those(:origin, free, entry.values)
    }
  }
}

spec fn add_up_to(parts: [Part], quantity: Quantity, values: Values) -> Bool {
  every point: Point {
    steps.total_of(parts, point, values) == value(quantity, point, values)
  }
}

pub spec fn comes_to(part: Part, quantity: Quantity, values: Values) -> Bool {
  every point: Point { part.total(point, values) == value(quantity, point, values) }
}

pub spec fn Draft.gets_from(self, part: Part, quantity: Quantity) -> Bool {
  every values: Values {
    if @allows(values) { comes_to(part, quantity, values) }
  }
}

pub spec fn Draft.gets_from_all(self, parts: [Part], quantity: Quantity) -> Bool {
  every values: Values {
    if @allows(values) { add_up_to(parts, quantity, values) }
  }
}

proof fn slots_give_a_symmetric_matrix(array: Int, storage: Layout, symmetric_under: Group) {
  require storage.sizes is [3, 3], symmetric_under.generators is [[1, 0]]
  claim every values: Values {
    if fit_slots(values, array, storage) and evidence.has_symmetry(values, array, symmetric_under) {
      shears.is_symmetric_matrix(values, array)
    }
  }
}

proof fn an_array_reads_back(array: Int, sum: Expression) {
  claim every values: Values {
    if holds(values, array, sum.meaning(), sum.free) {
      are_equal(:lookup(:array(array), sum.free), sum.meaning(), values)
    }
  } by {
    algebra.only_free_indices_matter(sum.products, sum.free)
    prove every a: Point {
      every b: Point {
        if a.entry(sum.free) == b.entry(sum.free) {
          value(sum.meaning(), a, values) == value(sum.meaning(), b, values)
        }
      }
    } by {
      meaning.other_indices_are_ignored(sum.meaning(), a, b, values)
    }

    meaning.an_array_stands_in(array, sum.meaning(), sum.free, sum.meaning(), sum.free, values)
  }
}
