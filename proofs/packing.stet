// Why a copy into a packed buffer and then out of it is a copy between the other two views.

part of strided

// Records in row-major order follow one another.
proof fn row_major_distance(record_size: Int, axes: [Axis], n: Int) {
  require is_row_major(record_size, axes), 0 <= n < count(axes)
  claim order.nth_distance(axes, n) == n * record_size
  decreases axes.size

  if axes.last() is some(last) {
    outer = axes[..axes.size - 1]

    row_major_distance(record_size * last.length, outer, n / last.length)
  }
}

proof fn packed_bytes_follow(packed: View) {
  require packed.is_packed()
  claim every n in 0..packed.byte_count() {
    nth_byte(packed.axes(), packed.record_size, n) == n
  } by {
    row_major_distance(packed.record_size, packed.axes(), n / packed.record_size)
  }
}

proof fn copy_packs(packed: View, blank: [u8], records: [u8], from: View, source: [u8]) {
  require packed.is_packed(), packed.matches(from), records.size >= from.byte_count()
  require packed.holds_copy(blank, records, from, source)
  claim from.is_packed_in(records, source)

  all = packed.moves_from(from)
  shapes.count_of_same_shape(packed.axes(), from.axes())
  packed_bytes_follow(packed)
  prove all.size == from.byte_count() and every n, move in all { move.to == n }
  prove every n in 0..all.size { records[n] == source.get(all[n].from) } by {
    prove moves.source_of(all, n) == all[n].from
  }
}

proof fn copy_unpacks(
  to: View,
  before: [u8],
  after: [u8],
  packed: View,
  records: [u8],
  from: View,
) {
  require packed.is_packed(),
    to.matches(packed),
    to.matches(from),
    from.is_packed_in(records, before)
  require to.holds_copy(before, after, packed, records)
  claim to.holds_copy(before, after, from, before)

  shapes.count_of_same_shape(to.axes(), from.axes())
  shapes.count_of_same_shape(to.axes(), packed.axes())
  packed_bytes_follow(packed)
  moves.copied_from_elsewhere(
    to.moves_from(packed),
    records,
    to.moves_from(from),
    before,
    before,
    after,
  )
}

proof fn copied_through(
  to: View,
  before: [u8],
  after: [u8],
  packed: View,
  blank: [u8],
  records: [u8],
  from: View,
) {
  spec are_both_right = packed.holds_copy(blank, records, from, before)
    and to.holds_copy(before, after, packed, records)

  require packed.is_packed(),
    to.matches(packed),
    to.matches(from),
    records.size >= from.byte_count()

  claim if are_both_right { to.holds_copy(before, after, from, before) }

  if are_both_right {
    copy_packs(packed, blank, records, from, before)
    copy_unpacks(to, before, after, packed, records, from)
  }
}
