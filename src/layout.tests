import random

test "the usual tensors take the usual room" {
  expect Layout([3, 3], Group(2, [[1, 0]])).packing?.slot_at == [0, 1, 2, 1, 3, 4, 2, 4, 5]
  expect slot_count([3, 3, 3, 3], Group(4, [[1, 0, 2, 3], [0, 1, 3, 2]])) == 36
  expect slot_count([3, 3, 3, 3], Group(4, [[1, 0, 2, 3], [2, 3, 0, 1]])) == 21
  expect slot_count([3, 3, 3, 3], Group(4, [[1, 0, 2, 3], [1, 2, 3, 0]])) == 15
  expect slot_count([3, 2, 3], Group(3, [[2, 1, 0]])) == 12
  expect slot_count([], Group(0, [])) == 1
}

test "two entries share a slot exactly when a symmetry turns one into the other" (seed: Int) {
  var rng = random.new(seed)
  rank = rng.between(1, 4)
  sizes = List.filled(rank, rng.between(1, 3))
  symmetry = Group(rank, List.filled_by(rng.below(3), _ => {
    var order = group.identity(rank)
    rng.shuffle(edit order)
    order
  }))

  layout = Layout(sizes, symmetry)
  expect layout.slot_count() == slot_count(sizes, symmetry)
  offsets = group.identity(shape.entry_count(sizes))
  for offset in offsets {
    entry = shape.entry_at(offset, sizes)
    images = symmetry.members().map(order => shape.offset_of(rearranged(entry, order), sizes))
    sharers = offsets.filter(other => layout.slot_at(other) == layout.slot_at(offset))
    expect Set.of(sharers) == Set.of(images)
    if layout.packing is some(packing) {
      slot = Slot { first: shape.entry_at(sharers[0], sizes), copies: sharers.size }
      expect packing.slots[layout.slot_at(offset)] == slot
    }
  }
}
