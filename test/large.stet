// Checks copies that are too large for the other tests, since some of the engine only runs at
// scale.
import strided { View }

fn array(record_size: Int, shape: [Int]) -> View {
  var size = record_size
  for length in shape { size *= length }
  View.packed(size, record_size, shape)
}

fn noise(size: Size) -> List<u8> {
  List.filled_by(size, i => u8.wrap((u64(i) *% 0x9e37_79b9_7f4a_7c15) >> 56))
}

// Lists the records in row-major order, one byte at a time.
fn plain_pack(view: View, buffer: [u8]) -> List<u8> {
  var starts: List<Int> = [view.offset]
  strides = view.strides()
  for axis, length in view.shape() {
    var longer = List<Int>()
    for start in starts {
      for i in 0..length { longer.push(start + i * strides[axis]) }
    }

    starts = longer
  }

  var records = List<u8>()
  for start in starts {
    for byte in 0..view.record_size { records.push(buffer[start + byte]) }
  }

  records
}

fn is_copied_right(from: View) -> Bool {
  var buffer = noise(from.buffer_size)
  expected = plain_pack(from, buffer)
  if from.pack(buffer) != expected { return false }
  array(from.record_size, from.shape()).copy_within(edit buffer, from)
  buffer == expected
}

fn main() -> u8 {
  var views = List<View>()
  for size in [1, 2, 3, 4, 8, 16, 40] {
    image = array(size, [1501, 1500 / size + 7])
    views.extend([image.transpose(), image.flip(1).transpose(), image.flip(0).transpose()])
  }

  for size in [1, 2, 4] {
    views.push(array(size, [300, 1001]).flip(1))
    for colors in 2..=4 {
      views.push(array(size, [colors, 200, 1001]).permute([1, 2, 0]))
      views.push(array(size, [200, 1001, colors]).permute([2, 0, 1]))
    }
  }

  views.push(array(4, [37, 130, 141]).permute([2, 0, 1]).flip(1))
  views.push(array(4, List.filled(20, 2)).transpose())
  views.push(array(2, List.filled(13, 3)).transpose())
  for view in views {
    if not is_copied_right(view) {
      Log.line("wrong bytes for shape {view.shape()} and strides {view.strides()}")
      return 1
    }
  }

  0
}
