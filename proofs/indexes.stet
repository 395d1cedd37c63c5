// Ties a copy's moves, which are listed in row-major order, to the indexes of its records.

part of strided

proof fn every_index_has_a_place(axes: [Axis], other: [Axis], index: [Int]) {
  spec place = place_of(axes, index)

  require is_index(axes, index), same_shape(axes, other)

  claim 0 <= place < count(axes) and nth_index(other, place) == index

  if axes.size > 0 {
    last = axes.size - 1
    every_index_has_a_place(axes[..last], other[..last], index[..last])
  }
}

proof fn move_is_in_record(to: View, from: View, n: Int) {
  require 0 <= n < to.moves_from(from).size
  claim n / to.record_size < count(to.axes())
  claim to.record_has(nth_index(to.axes(), n / to.record_size), to.moves_from(from)[n].to)
}

proof fn last_move_is_own(to: View, from: View, index: [Int], byte: Int) {
  spec at = to.address(index) + byte
  spec place = place_of(to.axes(), index)

  require to.matches(from), is_index(to.axes(), index), 0 <= byte < to.record_size
  require every n in place + 1..count(to.axes()) { not to.record_has(nth_index(to.axes(), n), at) }

  claim moves.source_of(to.moves_from(from), at) == from.address(index) + byte

  (all, own) = (to.moves_from(from), place * to.record_size + byte)
  every_index_has_a_place(to.axes(), to.axes(), index)
  every_index_has_a_place(to.axes(), from.axes(), index)
  prove 0 <= own < all.size and own / to.record_size == place and own % to.record_size == byte
  prove all[own] == Move { to: at, from: from.address(index) + byte }
  prove every n in own + 1..all.size { all[n].to != at } by {
    move_is_in_record(to, from, n)
    prove n / to.record_size > place or (n / to.record_size == place and n % to.record_size != byte)
  }

  moves.last_move_wins(all, own)
}
