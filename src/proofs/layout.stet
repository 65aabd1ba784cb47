// Why a layout stores equal entries once, and keeps all others apart.
part of layout

proof fn slots_are_exact(
  layout: Layout,
  slot_at: [Int],
  first_in: fn(Int) -> [Int],
  orders: [Permutation],
) {
  require fit(orders, layout.sizes), slot_at.size == volume(layout.sizes)
  require never_rises(slot_at, orders, layout.sizes)
  require every offset, number in slot_at {
    slot_number(layout, offset) == number
      and first_in(number).size == layout.sizes.size
      and are_equated(first_in(number), nth_entry(offset, layout.sizes), orders)
  }

  claim stores_once(layout, orders)

  sizes = layout.sizes
  prove every a in 0..slot_at.size {
    every b in 0..slot_at.size {
      (slot_at[a] == slot_at[b]) == are_equated(nth_entry(a, sizes), nth_entry(b, sizes), orders)
    }
  } by {
    shape.each_offset_has_an_entry(a, sizes)
    shape.each_offset_has_an_entry(b, sizes)
    if slot_at[a] == slot_at[b] {
      orbits.equated_through(first_in(slot_at[a]), nth_entry(a, sizes), nth_entry(b, sizes), orders)
    } else {
      orbits.equated_entries_share(slot_at, nth_entry(a, sizes), nth_entry(b, sizes), orders, sizes)
    }
  }
}

proof fn nothing_is_shared(layout: Layout, orders: [Permutation]) {
  require layout.packing is none, orders.is_empty(), shape.are_sizes(layout.sizes)
  claim stores_once(layout, orders)

  prove every offset in 0..volume(layout.sizes) {
    are_equated(nth_entry(offset, layout.sizes), nth_entry(offset, layout.sizes), orders)
  } by {
    orbits.equated_with_itself(nth_entry(offset, layout.sizes), orders)
  }

  if volume(layout.sizes) > 0 {
    slots_are_exact(
      layout,
      range_list(0, volume(layout.sizes)),
      offset => nth_entry(offset, layout.sizes),
      orders,
    )
  }
}

pub proof fn spare_symmetries_change_nothing(
  layout: Layout,
  kept: [Permutation],
  all: [Permutation],
) {
  require stores_once(layout, kept), every order in kept { all.has(order) }
  require every order in all { permutation.follows(order, kept, layout.sizes.size) }
  claim stores_once(layout, all)

  sizes = layout.sizes
  permutation.given_orders_follow(all, sizes.size)
  prove every a in 0..volume(sizes) {
    every b in 0..volume(sizes) {
      are_equated(nth_entry(a, sizes), nth_entry(b, sizes), kept)
        == are_equated(nth_entry(a, sizes), nth_entry(b, sizes), all)
    }
  } by {
    orbits.equated_by_others(nth_entry(a, sizes), nth_entry(b, sizes), kept, all)
  }
}

proof fn voigt_order_is_a_packing(packing: Packing, orders: [Permutation], sizes: [Int]) {
  require packing == voigt_packing, orders is [[1, 0]], sizes is [3, 3]
  claim stands_for_all(packing, orders, sizes) and never_rises(packing.slot_at, orders, sizes)

  permutation.given_orders_follow(orders, 2)
  prove volume(sizes) == 9
  prove describe(packing.slots, packing.slot_at, sizes)
  prove every offset in 0..9 {
    are_equated(packing.slots[packing.slot_at[offset]].first, nth_entry(offset, sizes), orders)
      and image(offset, orders[0], sizes) == 3 * (offset % 3) + offset / 3
  } by {
    prove nth_entry(offset, sizes) == [offset / 3, offset % 3]
    first = packing.slots[packing.slot_at[offset]].first
    orbits.equated_with_itself(first, orders)
    orbits.equated_after_move(first, first, orders[0], orders)
    prove nth_entry(offset, sizes) == first or nth_entry(offset, sizes) == moved(first, orders[0])
  }
}
