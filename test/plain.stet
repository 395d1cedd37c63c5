// Plain versions of the calls, for the scripts and tests to compare with.
import strided { Source, View }

pub fn array(record_size: Int, shape: [Int]) -> View {
  var size = record_size
  for length in shape { size *= length }
  View.packed(size, record_size, shape)
}

pub fn noise(size: Size) -> List<u8> {
  List.filled_by(size, i => u8.wrap((u64(i) *% 0x9e37_79b9_7f4a_7c15) >> 56))
}

// Lists where each record starts, in row-major order.
pub fn starts(view: View) -> List<Int> {
  var all: List<Int> = [view.offset]
  strides = view.strides()
  for axis, length in view.shape() {
    var longer = List<Int>()
    for start in all {
      for i in 0..length { longer.push(start + i * strides[axis]) }
    }

    all = longer
  }

  all
}

// Lists the records in row-major order, one byte at a time.
pub fn plain_pack(view: View, buffer: [u8]) -> List<u8> {
  var records = List<u8>()
  for start in starts(view) {
    for byte in 0..view.record_size { records.push(buffer[start + byte]) }
  }

  records
}

// Returns the buffer as it is once the records have been written to it, one byte at a time.
fn plainly_written(view: View, take buffer: List<u8>, records: [u8]) -> List<u8> {
  for i, start in starts(view) {
    for byte in 0..view.record_size { buffer[start + byte] = records[i * view.record_size + byte] }
  }

  buffer
}

// Copies from another buffer and then from the same one, where the views may overlap.
pub fn is_pair_copied_right(to: View, from: View) -> Bool {
  source = noise(max(to.buffer_size, from.buffer_size))
  records = plain_pack(from, source)

  // Every byte of the other buffer differs, or a record that keeps its offset could be skipped.
  var apart = source.map(byte => ~byte), within = copy source
  expected_apart = plainly_written(to, apart, records)
  to.copy_from(edit apart, from, source)
  to.copy_within(edit within, from)
  apart == expected_apart and within == plainly_written(to, source, records)
}

// An operation whose result for a record depends on each of its bytes and its source's, and on how
// often and in what order it's applied. `from` may be empty.
pub fn mix(edit batch: [u8], record_size: Int, from: [u8]) {
  require batch.size > 0, batch.size % record_size == 0, from.size % (batch.size / record_size) == 0

  from_size = from.size / (batch.size / record_size)
  for i in 0..batch.size / record_size {
    var hash: u8 = 1
    for byte in from[i * from_size..][..from_size] { hash = hash *% 31 +% byte }
    for edit byte in batch[i * record_size..][..record_size] { byte = byte *% 5 +% hash }
  }
}

fn opened(source: Source, own: [u8]) -> (View, [u8]) {
  match source {
    :from(view, bytes) => (view, bytes)
    :within(view) => (view, own)
  }
}

// Packs every view, mixes in two sources, of which any missing are empty, and writes the outcome.
pub fn plainly_transformed(to: View, buffer: [u8], sources: [Source]) -> List<u8> {
  var records = plain_pack(to, buffer)
  for source in sources {
    (view, bytes) = opened(source, buffer)
    mix(edit records, to.record_size, plain_pack(view, bytes))
  }

  for _ in sources.size..2 { mix(edit records, to.record_size, []) }
  plainly_written(to, buffer, records)
}

// Packs the destination, mixes in each position of the axis in turn, and writes the outcome.
pub fn plainly_folded(to: View, buffer: [u8], source: Source, axis: Int) -> List<u8> {
  (view, bytes) = opened(source, buffer)
  var records = plain_pack(to, buffer)
  for position in 0..view.shape()[axis] {
    mix(edit records, to.record_size, plain_pack(view.pick(axis, position), bytes))
  }

  plainly_written(to, buffer, records)
}
