// Plain copies for the scripts to compare with.
import strided { View }

pub fn array(record_size: Int, shape: [Int]) -> View {
  var size = record_size
  for length in shape { size *= length }
  View.packed(size, record_size, shape)
}

pub fn noise(size: Size) -> List<u8> {
  List.filled_by(size, i => u8.wrap((u64(i) *% 0x9e37_79b9_7f4a_7c15) >> 56))
}

// Lists where each record starts, in row-major order.
fn starts(view: View) -> List<Int> {
  var all: List<Int> = [view.offset]
  strides = view.strides()
  for axis, length in view.shape() {
    var longer = List<Int>()
    for start in all {
      for i in 0..length { longer.push(start + i * strides[axis]) }
    }

    all = longer
  }

  all
}

// Lists the records in row-major order, one byte at a time.
pub fn plain_pack(view: View, buffer: [u8]) -> List<u8> {
  var records = List<u8>()
  for start in starts(view) {
    for byte in 0..view.record_size { records.push(buffer[start + byte]) }
  }

  records
}

// Copies from another buffer and then from the same one, where the views may overlap.
pub fn is_pair_copied_right(to: View, from: View) -> Bool {
  source = noise(max(to.buffer_size, from.buffer_size))
  records = plain_pack(from, source)
  var expected = copy source
  for i, start in starts(to) {
    for byte in 0..to.record_size { expected[start + byte] = records[i * to.record_size + byte] }
  }

  var apart = copy source, within = copy source
  to.copy_from(edit apart, from, source)
  to.copy_within(edit within, from)
  apart == expected and within == expected
}
