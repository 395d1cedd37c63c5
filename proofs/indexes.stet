// Ties a copy's moves, which are listed in row-major order, to the indexes of its records.

part of strided

spec fn View.record_has(self, index: [Int], byte: Int) -> Bool {
  @address(index) <= byte < @address(index) + @record_size
}

// A copy changes no byte that's outside all of the destination's records.
pub proof fn copy_spares_other_bytes(
  to: View,
  before: [u8],
  after: [u8],
  from: View,
  source: [u8],
  byte: Int,
) {
  require to.holds_copy(before, after, from, source), 0 <= byte < before.size
  require every n in 0..count(to.axes()) { not to.record_has(nth_index(to.axes(), n), byte) }
  claim after[byte] == before[byte]

  prove every n, move in to.moves_from(from) { move.to != byte } by {
    move_is_in_record(to, from, n)
  }
}

// Each byte of a record arrives at the same index, unless a later record of the destination has it.
pub proof fn copy_keeps_indexes(
  to: View,
  before: [u8],
  after: [u8],
  from: View,
  source: [u8],
  index: [Int],
  byte: Int,
) {
  spec at = to.address(index) + byte

  require to.matches(from), to.holds_copy(before, after, from, source)
  require is_index(to.axes(), index), 0 <= byte < to.record_size, 0 <= at < after.size
  require every n in place_of(to.axes(), index) + 1..count(to.axes()) {
    not to.record_has(nth_index(to.axes(), n), at)
  }

  claim after[at] == source.get(from.address(index) + byte)

  last_move_is_own(to, from, index, byte)
}

proof fn every_index_has_a_place(axes: [Axis], other: [Axis], index: [Int]) {
  spec place = place_of(axes, index)

  require is_index(axes, index), same_shape(axes, other)

  claim 0 <= place < count(axes) and nth_index(other, place) == index

  if axes.size > 0 {
    last = axes.size - 1
    every_index_has_a_place(axes[..last], other[..last], index[..last])
  }
}

proof fn move_is_in_record(to: View, from: View, n: Int) {
  require 0 <= n < to.moves_from(from).size
  claim n / to.record_size < count(to.axes())
  claim to.record_has(nth_index(to.axes(), n / to.record_size), to.moves_from(from)[n].to)
}

proof fn last_move_is_own(to: View, from: View, index: [Int], byte: Int) {
  spec at = to.address(index) + byte
  spec place = place_of(to.axes(), index)

  require to.matches(from), is_index(to.axes(), index), 0 <= byte < to.record_size
  require every n in place + 1..count(to.axes()) { not to.record_has(nth_index(to.axes(), n), at) }

  claim moves.source_of(to.moves_from(from), at) == from.address(index) + byte

  (all, own) = (to.moves_from(from), place * to.record_size + byte)
  every_index_has_a_place(to.axes(), to.axes(), index)
  every_index_has_a_place(to.axes(), from.axes(), index)
  prove 0 <= own < all.size and own / to.record_size == place and own % to.record_size == byte
  prove all[own] == Move { to: at, from: from.address(index) + byte }
  prove every n in own + 1..all.size { all[n].to != at } by {
    move_is_in_record(to, from, n)
    prove n / to.record_size > place or (n / to.record_size == place and n % to.record_size != byte)
  }

  moves.last_move_wins(all, own)
}
