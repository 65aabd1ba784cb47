// Where each entry of a tensor is stored. Entries that a symmetry makes equal share a slot.
import ./group { Group, rearranged }
import ./shape

// `first` is the earliest of the entries that share a slot, and `copies` is how many do.
pub data Slot { first: List<Int>, copies: Int }

// `slot_at` has a slot's number for each entry's offset.
pub data Packing { slots: List<Slot>, slot_at: List<Int> }

// A tensor with no symmetry needs no tables, since an entry's offset is its slot.
pub data Layout { sizes: List<Int>, packing: Packing? }

// Numbers the slots in the order of their first entries.
pub fn pack(sizes: [Int], symmetry: Group) -> Packing {
  unplaced = -1
  var slots = List<Slot>(), slot_at = List.filled(shape.entry_count(sizes), unplaced)
  for start in 0..slot_at.size {
    if slot_at[start] != unplaced { continue }
    var slot = Slot { first: shape.entry_at(start, sizes), copies: 0 }
    var waiting: List<List<Int>> = [slot.first]
    while waiting.pop() is some(entry) {
      offset = shape.offset_of(entry, sizes)
      if slot_at[offset] != unplaced { continue }
      slot_at[offset] = slots.size
      slot.copies += 1
      for order in symmetry.generators { waiting.push(rearranged(entry, order)) }
    }

    slots.push(slot)
  }

  Packing { slots, slot_at }
}

pub fn Layout.new(sizes: [Int], symmetry: Group) -> Layout {
  Layout { sizes, packing: if symmetry.is_trivial() { none } else { pack(sizes, symmetry) } }
}

pub fn Layout.slot_count(self) -> Int { @packing?.slots.size else shape.entry_count(@sizes) }

pub fn Layout.slot_at(self, offset: Int) -> Int {
  if @packing is some(packing) { packing.slot_at[offset] } else { offset }
}

// An entry is unchanged by `order` if its indices are equal all around each cycle.
fn unchanged_entries(sizes: [Int], order: [Int]) -> Int {
  var count = 1
  for start, size in sizes {
    var at = order[start]
    while at > start { at = order[at] }
    if at == start { count *= size }
  }

  count
}

// Returns how many slots a layout would have. Where there are fewer symmetries than entries, it
// counts them by Burnside's lemma, and builds no tables.
pub fn slot_count(sizes: [Int], symmetry: Group) -> Int {
  if symmetry.size() is some(members) and members <= shape.entry_count(sizes) {
    return symmetry.members().sum(order => unchanged_entries(sizes, order)) / members
  }

  pack(sizes, symmetry).slots.size
}
