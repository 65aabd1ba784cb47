// Where each entry of a tensor is stored. Entries that a symmetry makes equal share a slot.
part proofs/layout

import ./group { Group, rearranged }
import ./model { Notation, Permutation, volume }
import ./orbits { are_equated, fit, image, never_rises }
import ./permutation { moved }
import ./shape { is_entry, nth_entry, position_of }

// `first` is the earliest of the entries that share a slot, and `copies` is how many do.
pub data Slot { first: List<Int>, copies: Int }

// `slot_at` has a slot's number for each entry's offset.
pub data Packing { slots: List<Slot>, slot_at: List<Int> }

// A tensor with no symmetry needs no tables, since an entry's offset is its slot. With
// `doubles_shears`, a slot that's off the diagonal holds twice the tensor's entry.
pub data Layout { sizes: List<Int>, packing: Packing?, doubles_shears: Bool = false }

// Two entries share a slot exactly when the symmetries make them equal.
pub spec fn stores_once(layout: Layout, orders: [Permutation]) -> Bool {
  opaque
  every a in 0..volume(layout.sizes) {
    every b in 0..volume(layout.sizes) {
      (slot_number(layout, a) == slot_number(layout, b))
        == are_equated(nth_entry(a, layout.sizes), nth_entry(b, layout.sizes), orders)
    }
  }
}

pub spec fn slot_number(layout: Layout, offset: Int) -> Int {
  if layout.packing is some(packing) { packing.slot_at.get(offset) else -1 } else { offset }
}

// Whether this is the entry that the loops work out for its slot.
pub spec fn is_stored(layout: Layout, entry: permutation.Entry) -> Bool {
  packing = layout.packing else return is_entry(entry.values, layout.sizes)
  any slot in packing.slots { slot.first == entry.values }
}

// Each slot names an entry that's stored in it, and counts all that are.
spec fn describe(slots: [Slot], slot_at: [Int], sizes: [Int]) -> Bool {
  every number, slot in slots {
    is_entry(slot.first, sizes)
      and slot_at.get(position_of(slot.first, sizes)) == number
      and slot.copies == slot_at.count_of(number)
  }
}

// Every entry is equal to the one that its slot names.
pub spec fn stands_for_all(packing: Packing, orders: [Permutation], sizes: [Int]) -> Bool {
  packing.slot_at.size == volume(sizes)
    and describe(packing.slots, packing.slot_at, sizes)
    and every offset, number in packing.slot_at {
      packing.slots.get(number) is some(slot)
        and are_equated(slot.first, nth_entry(offset, sizes), orders)
    }
}

const unplaced = -1

// Where each symmetry moves this entry has been placed, and in no later slot.
spec fn is_settled(offset: Int, order: [Int], slot_at: [Int], sizes: [Int]) -> Bool {
  slot_at.get(offset) is some(own)
    and slot_at.get(image(offset, order, sizes)) is some(other)
    and 0 <= other <= own
}

// Puts `first` in slot `number`, with each entry that's equal to it, and returns how many that is.
fn fill_slot(
  edit slot_at: [Int],
  number: Int,
  first: [Int],
  sizes: [Int],
  orders: [Permutation],
) -> Int {
  proved require fit(orders, sizes) and is_entry(first, sizes) and slot_at.size == volume(sizes)
  proved require number >= 0 and every slot in slot_at { unplaced <= slot < number }
  proved require slot_at.get(position_of(first, sizes)) == unplaced
  claim result == slot_at.count_of(number) and slot_at.get(position_of(first, sizes)) == number
  claim every earlier in 0..number { slot_at.count_of(earlier) == (old slot_at).count_of(earlier) }
  claim every offset, slot in slot_at {
    slot == (old slot_at)[offset] or (slot == number and (old slot_at)[offset] == unplaced)
  }

  claim every offset, slot in slot_at {
    if slot == number {
      are_equated(first, nth_entry(offset, sizes), orders)
        and every order in orders { is_settled(offset, order, slot_at, sizes) }
    }
  }

  proof permutation.given_orders_follow(orders, sizes.size)
  var waiting: List<List<Int>> = [first], copies = 0
  while waiting.pop() is some(entry) {
    invariant slot_at.get(position_of(first, sizes)) == number or waiting.has(first)

    invariant every offset, slot in slot_at {
      slot == (old slot_at)[offset] or (slot == number and (old slot_at)[offset] == unplaced)
    }

    invariant every each in waiting { is_entry(each, sizes) and are_equated(first, each, orders) }
    invariant every offset, slot in slot_at {
      if slot == number { are_equated(first, nth_entry(offset, sizes), orders) }
    }

    invariant every offset, slot in slot_at {
      every order in orders {
        slot != number
          or is_settled(offset, order, slot_at, sizes)
          or waiting.has(moved(nth_entry(offset, sizes), order))
      }
    }

    proof shape.each_entry_has_an_offset(entry, sizes)
    offset = shape.offset_of(entry, sizes)
    if slot_at[offset] != unplaced { continue }
    slot_at[offset] = number
    copies += 1
    waiting += neighbors(entry, orders)
    prove every order in orders {
      is_entry(moved(entry, order), sizes) and are_equated(first, moved(entry, order), orders)
    } by {
      orbits.entries_move_to_entries(entry, order, sizes)
      orbits.equated_after_move(first, entry, order, orders)
    }
  }

  copies
}

fn neighbors(entry: [Int], orders: [Permutation]) -> List<List<Int>> {
  proved require permutation.are_orders(orders, entry.size)
  claim result.size == orders.size
    and every at, order in orders { result[at] == moved(entry, order) }

  orders.map(order => rearranged(entry, order))
}

pub fn can_pack(sizes: [Int], symmetry: Group) -> Bool {
  claim if result { fit(symmetry.generators, sizes) }

  sizes.size == symmetry.levels.size
    and sizes.all(size => size > 0)
    and symmetry.generators.all(order => rearranged(sizes, order) == sizes)
}

// Numbers the slots in the order of their first entries.
// allow(slow-guard): the proof relies on this check, which only reads a few short lists.
pub fn pack(sizes: [Int], symmetry: Group) -> Packing {
  require can_pack(sizes, symmetry)
  claim stands_for_all(result, symmetry.generators, sizes)
  claim never_rises(result.slot_at, symmetry.generators, sizes)

  var slots = List<Slot>(), slot_at = List.filled(shape.entry_count(sizes), unplaced)
  for start in 0..slot_at.size {
    invariant every offset, number in slot_at {
      if number == unplaced {
        offset >= start
      } else {
        slots.get(number) is some(slot)
          and are_equated(slot.first, nth_entry(offset, sizes), symmetry.generators)
          and every order in symmetry.generators { is_settled(offset, order, slot_at, sizes) }
      }
    }

    if slot_at[start] != unplaced { continue }
    proof shape.each_offset_has_an_entry(start, sizes)
    first = shape.entry_at(start, sizes)
    copies = fill_slot(edit slot_at, slots.size, first, sizes, symmetry.generators)
    slots.push(Slot { first, copies })
  }

  Packing { slots, slot_at }
}

// The solver's order: xx, yy, zz, xy, yz, zx. Textbooks have yz, zx, xy for the last three.
const voigt_packing = Packing {
  slots: [
    Slot { first: [0, 0], copies: 1 },
    Slot { first: [1, 1], copies: 1 },
    Slot { first: [2, 2], copies: 1 },
    Slot { first: [0, 1], copies: 2 },
    Slot { first: [1, 2], copies: 2 },
    Slot { first: [0, 2], copies: 2 },
  ],
  slot_at: [0, 3, 5, 3, 1, 4, 5, 4, 2],
}

// The layout doubles just what the notation does, and a Voigt one has the solver's order.
pub spec fn is_in(layout: Layout, notation: Notation) -> Bool {
  opaque
  layout.doubles_shears == (notation == :engineering)
    and (notation == :by_rows
      or (layout.packing is some(packing)
        and packing.slots.map(slot => slot.first)
          is [[0, 0], [1, 1], [2, 2], [0, 1], [1, 2], [0, 2]]
        and describe(packing.slots, packing.slot_at, layout.sizes)))
}

// All that the planner relies on in a layout.
pub spec fn is_made_for(layout: Layout, orders: [Permutation]) -> Bool {
  opaque
  fit(orders, layout.sizes)
    and stores_once(layout, orders)
    and if layout.packing is some(packing) {
      stands_for_all(packing, orders, layout.sizes)
    } else {
      true
    }
}

// allow(slow-guard): the proof relies on this check, which only reads a few short lists.
pub fn Layout.new(sizes: [Int], symmetry: Group, notation: Notation = :by_rows) -> Layout {
  require can_pack(sizes, symmetry)
  require notation == :by_rows or (sizes is [3, 3] and symmetry.generators is [[1, 0]])
  claim result.sizes == sizes and stores_once(result, symmetry.generators)
  claim is_made_for(result, symmetry.generators) and is_in(result, notation)

  if symmetry.is_trivial() {
    plain = Layout { sizes, packing: none }
    proof nothing_is_shared(plain, symmetry.generators)
    return plain
  }

  packing = if notation == :by_rows { pack(sizes, symmetry) } else { voigt_packing }
  proof if notation != :by_rows {
    voigt_order_is_a_packing(packing, symmetry.generators, sizes)
  }

  spec firsts = packing.slots.map(slot => slot.first)
  spec slot_at = packing.slot_at
  packed = Layout { sizes, packing, doubles_shears: notation == :engineering }
  proof slots_are_exact(packed, slot_at, number => firsts.get(number) else [], symmetry.generators)
  packed
}

pub fn Layout.slot_count(self) -> Int { @packing?.slots.size else shape.entry_count(@sizes) }

pub fn Layout.slot_at(self, offset: Int) -> Int {
  if @packing is some(packing) { packing.slot_at[offset] } else { offset }
}

// Only a 3 by 3 tensor has doubled shears.
pub fn Layout.is_doubled(self, offset: Int) -> Bool { @doubles_shears and offset / 3 != offset % 3 }

// An entry is unchanged by `order` if its indices are equal all around each cycle.
fn unchanged_entries(sizes: [Int], order: [Int]) -> Int {
  var count = 1
  for start, size in sizes {
    var at = order[start]
    while at > start { at = order[at] }
    if at == start { count *= size }
  }

  count
}

// Returns how many slots a layout would have. Where there are fewer symmetries than entries, it
// counts them by Burnside's lemma, and builds no tables.
pub fn slot_count(sizes: [Int], symmetry: Group) -> Int {
  if symmetry.size() is some(members) and members <= shape.entry_count(sizes) {
    return symmetry.members().sum(order => unchanged_entries(sizes, order)) / members
  }

  pack(sizes, symmetry).slots.size
}
