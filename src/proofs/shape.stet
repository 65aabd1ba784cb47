// Why entries and offsets correspond one to one.
part of shape

pub proof fn each_entry_has_an_offset(entry: [Int], sizes: [Int]) {
  require is_entry(entry, sizes)
  claim 0 <= position_of(entry, sizes) < volume(sizes)
  claim nth_entry(position_of(entry, sizes), sizes) == entry

  if not sizes.is_empty() {
    each_entry_has_an_offset(entry[..sizes.size - 1], sizes[..sizes.size - 1])
  }
}

pub proof fn each_offset_has_an_entry(offset: Int, sizes: [Int]) {
  require are_sizes(sizes), 0 <= offset < volume(sizes)
  claim is_entry(nth_entry(offset, sizes), sizes)
  claim position_of(nth_entry(offset, sizes), sizes) == offset

  if sizes.last() is some(size) {
    each_offset_has_an_entry(offset / size, sizes[..sizes.size - 1])
  }
}
