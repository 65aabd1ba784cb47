// Why entries that the symmetries make equal end up in one slot.
part of orbits

pub proof fn equated_with_itself(entry: [Int], orders: [Permutation]) {
  claim are_equated(entry, entry, orders)

  permutation.given_orders_follow(orders, entry.size)
}

pub proof fn equated_after_move(first: [Int], second: [Int], next: [Int], orders: [Permutation]) {
  require are_orders(orders, first.size), are_equated(first, second, orders)
  require follows(next, orders, first.size)
  claim are_equated(first, moved(second, next), orders)

  prove every order: Entry {
    if follows(order.values, orders, first.size) and moved(first, order.values) == second {
      are_equated(first, moved(second, next), orders)
    }
  } by {
    permutation.what_follows_is_order(order.values, orders, first.size)
    permutation.moves_combine(first, order.values, next)
    permutation.product_follows(order.values, next, orders, first.size)
  }
}

pub proof fn equated_through(middle: [Int], first: [Int], second: [Int], orders: [Permutation]) {
  require are_orders(orders, middle.size)
  require are_equated(middle, first, orders), are_equated(middle, second, orders)
  claim are_equated(first, second, orders)

  rank = middle.size
  prove every order: Entry {
    if follows(order.values, orders, rank) and moved(middle, order.values) == first {
      first.size == rank and are_equated(first, middle, orders)
    }
  } by {
    permutation.what_follows_is_order(order.values, orders, rank)
    permutation.moves_undo(middle, order.values)
    permutation.inverse_follows(order.values, orders, rank)
  }

  prove every order: Entry {
    if follows(order.values, orders, rank) and moved(middle, order.values) == second {
      are_equated(first, second, orders)
    }
  } by {
    equated_after_move(first, middle, order.values, orders)
  }
}

pub proof fn equated_by_others(
  first: [Int],
  second: [Int],
  orders: [Permutation],
  others: [Permutation],
) {
  require every order in orders { follows(order, others, first.size) }
  claim if are_equated(first, second, orders) { are_equated(first, second, others) }

  prove every order: Entry {
    if follows(order.values, orders, first.size) and moved(first, order.values) == second {
      are_equated(first, second, others)
    }
  } by {
    permutation.follows_in_turn(order.values, orders, others, first.size)
  }
}

pub proof fn entries_move_to_entries(entry: [Int], order: [Int], sizes: [Int]) {
  require is_order(order, sizes.size), moved(sizes, order) == sizes, entry.size == sizes.size
  claim is_entry(moved(entry, order), sizes) == is_entry(entry, sizes)

  permutation.inverse_is_order(order, sizes.size)
}

pub proof fn image_leads_back(offset: Int, order: [Int], sizes: [Int]) {
  require are_sizes(sizes), is_order(order, sizes.size), moved(sizes, order) == sizes
  require 0 <= offset < volume(sizes)
  claim 0 <= image(offset, order, sizes) < volume(sizes)
  claim image(image(offset, order, sizes), undone(order), sizes) == offset

  entry = nth_entry(offset, sizes)
  shape.each_offset_has_an_entry(offset, sizes)
  shape.each_entry_has_an_offset(moved(entry, order), sizes)
  permutation.moves_undo(entry, order)
}

// A move only shuffles the numbers, so if none goes up then none goes down.
proof fn none_goes_down(numbers: [Int], order: [Int], at: Int) {
  require is_order(order, numbers.size), 0 <= at < numbers.size
  require every each in 0..numbers.size { numbers[order[each]] <= numbers[each] }
  claim numbers[order[at]] == numbers[at]

  shuffled = moved(numbers, order)
  permutation.rearranging_loses_nothing(numbers, order, shuffled)
  prove shuffled.sum() == numbers.sum()
}

proof fn a_move_keeps_the_slot(
  slot_at: [Int],
  entry: [Int],
  number: Int,
  orders: [Permutation],
  sizes: [Int],
) {
  require fit(orders, sizes), slot_at.size == volume(sizes), never_rises(slot_at, orders, sizes)
  require entry.size == sizes.size, 0 <= number < orders.size
  claim slot_in(slot_at, moved(entry, orders[number]), sizes) == slot_in(slot_at, entry, sizes)

  order = orders[number]
  entries_move_to_entries(entry, order, sizes)
  if is_entry(entry, sizes) {
    images = range_list(0, slot_at.size).map(offset => image(offset, order, sizes))
    prove every offset in 0..slot_at.size {
      0 <= images[offset] < slot_at.size and image(images[offset], undone(order), sizes) == offset
    } by {
      image_leads_back(offset, order, sizes)
    }

    shape.each_entry_has_an_offset(entry, sizes)
    none_goes_down(slot_at, images, position_of(entry, sizes))
  }
}

pub proof fn equated_entries_share(
  slot_at: [Int],
  first: [Int],
  second: [Int],
  orders: [Permutation],
  sizes: [Int],
) {
  require fit(orders, sizes), slot_at.size == volume(sizes), never_rises(slot_at, orders, sizes)
  require first.size == sizes.size, are_equated(first, second, orders)
  claim slot_in(slot_at, first, sizes) == slot_in(slot_at, second, sizes)

  prove every entry: Entry {
    every number in 0..orders.size {
      if entry.values.size == sizes.size {
        slot_in(slot_at, moved(entry.values, orders[number]), sizes)
          == slot_in(slot_at, entry.values, sizes)
      }
    }
  } by {
    a_move_keeps_the_slot(slot_at, entry.values, number, orders, sizes)
  }

  prove every order: Entry {
    if follows(order.values, orders, first.size) {
      slot_in(slot_at, moved(first, order.values), sizes) == slot_in(slot_at, first, sizes)
    }
  } by {
    permutation.what_follows_holds(
      entry => slot_in(slot_at, entry, sizes),
      order.values,
      orders,
      first,
    )
  }
}
