// Which entries of a tensor its symmetries make equal. This is only for claims, and isn't compiled.
part proofs/orbits

import ./model { Permutation, volume }
import ./permutation { Entry, are_orders, follows, is_order, moved, undone }
import ./shape { are_sizes, is_entry, nth_entry, position_of }

// Each order only exchanges indices of the same size.
pub spec fn fit(orders: [Permutation], sizes: [Int]) -> Bool {
  are_sizes(sizes)
    and are_orders(orders, sizes.size)
    and every order in orders { moved(sizes, order) == sizes }
}

// Whether the symmetries, alone or combined, turn one entry into the other.
pub spec fn are_equated(first: [Int], second: [Int], orders: [Permutation]) -> Bool {
  opaque
  any order: Entry {
    follows(order.values, orders, first.size) and moved(first, order.values) == second
  }
}

// The offset that an order moves an entry to.
pub spec fn image(offset: Int, order: [Int], sizes: [Int]) -> Int {
  opaque
  position_of(moved(nth_entry(offset, sizes), order), sizes)
}

// No symmetry moves an entry to a later slot.
pub spec fn never_rises(slot_at: [Int], orders: [Permutation], sizes: [Int]) -> Bool {
  every offset, slot in slot_at {
    every order in orders {
      slot_at.get(image(offset, order, sizes)) is some(other) and other <= slot
    }
  }
}

pub spec fn slot_in(slot_at: [Int], entry: [Int], sizes: [Int]) -> Int {
  if is_entry(entry, sizes) { slot_at.get(position_of(entry, sizes)) else -1 } else { -1 }
}
