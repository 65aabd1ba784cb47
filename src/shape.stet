// The entries of a tensor. An entry is one value for each index, and its offset is its position
// when all entries are listed with the last index changing fastest.
part proofs/shape

import ./model { volume }

pub spec fn are_sizes(sizes: [Int]) -> Bool {
  every size in sizes { size > 0 }
}

pub spec fn is_entry(entry: [Int], sizes: [Int]) -> Bool {
  entry.size == sizes.size and every at, size in sizes { 0 <= entry[at] < size }
}

pub spec fn position_of(entry: [Int], sizes: [Int]) -> Int {
  if sizes.is_empty() or entry.size != sizes.size { return 0 }
  last = sizes.size - 1
  position_of(entry[..last], sizes[..last]) * sizes[last] + entry[last]
}

pub spec fn nth_entry(offset: Int, sizes: [Int]) -> [Int] {
  claim result.size == sizes.size

  last = sizes.last() else return []
  size = max(last, 1)
  nth_entry(offset / size, sizes[..sizes.size - 1]) + [offset % size]
}

// The checker and the planner refuse any tensor that's too large for this.
pub fn entry_count(sizes: [Int]) -> Int {
  claim result == volume(sizes)

  model.checked_entry_count(sizes) else panic("a tensor has too many entries")
}

pub fn offset_of(entry: [Int], sizes: [Int]) -> Int {
  claim if entry.size == sizes.size { result == position_of(entry, sizes) }

  var offset = 0
  for at, size in sizes { offset = offset * size + entry[at] }

  offset
}

pub fn entry_at(offset: Int, sizes: [Int]) -> List<Int> {
  claim if are_sizes(sizes) { result == nth_entry(offset, sizes) }

  var entry = List.filled(sizes.size, 0), rest = offset
  for at, size in reverse sizes {
    invariant if are_sizes(sizes) {
      nth_entry(rest, sizes[..at]) + entry[at..] == nth_entry(offset, sizes)
    }

    entry[at] = rest % size
    rest /= size
  }

  entry
}

// Moves to the next entry. After the last one, it goes back to the first and returns false.
pub fn advance(edit entry: [Int], sizes: [Int]) -> Bool {
  for at, size in reverse sizes {
    entry[at] += 1
    if entry[at] < size { return true }
    entry[at] = 0
  }

  false
}

test "entries come in the order of their offsets" (sizes: List<Int>) {
  small = sizes.first_items(4).map(size => size.floor_mod(4) + 1)
  var entry = List.filled(small.size, 0)
  for offset in 0..entry_count(small) {
    expect offset_of(entry, small) == offset and entry_at(offset, small) == entry
    expect advance(edit entry, small) == (offset + 1 < entry_count(small))
  }
}
