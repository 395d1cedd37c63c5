// Checks copies that are too large for the other tests, since some of the engine only runs at
// scale.
import strided { Field, View }
import ./plain { array, is_pair_copied_right, noise, plain_pack }

fn is_copied_right(from: View) -> Bool {
  var buffer = noise(from.buffer_size)
  expected = plain_pack(from, buffer)
  if from.pack(buffer) != expected { return false }
  array(from.record_size, from.shape()).copy_within(edit buffer, from)
  buffer == expected
}

// The jobs of bench/load.stet, at its sizes, as a destination and a source.
fn pairs() -> List<(View, View)> {
  var all = List<(View, View)>()
  for size in [3, 4] {
    frame = array(size, [2160, 3840])
    colors = frame.split_records(1).slice(2, 0, 3)
    all.extend([(frame, frame.flip(0)), (frame, frame.flip(1)), (colors, colors.flip(2))])
    for (down, right) in [(16, 0), (0, 16), (1, 1), (700, 5)] {
      one = frame.slice(0, down, 2160).slice(1, right, 3840)
      other = frame.slice(0, 0, 2160 - down).slice(1, 0, 3840 - right)
      all.extend([(one, other), (other, one)])
    }
  }

  // These aren't in the load. They have too few slabs to share out.
  for frames in [array(2, [3, 2160, 3840]), array(2, [12, 540, 3840])] {
    all.extend([(frames, frames.flip(0)), (frames, frames.flip(0).flip(2))])
  }

  all.push((array(4, [3, 1000, 2000]), array(4, [3, 2000, 1000]).swap_axes(1, 2)))
  rgba = array(4, [2160, 3840])
  alpha = rgba.field(Field { offset: 3, size: 1 })
  all.push((rgba.field(Field { offset: 0, size: 3 }), array(3, [2160, 3840])))
  all.extend([(alpha, array(1, [2160, 3840])), (alpha, array(1, []).broadcast([2160, 3840]))])
  (matrix, volume) = (array(8, [3000, 3000]), array(8, [200, 200, 200]))
  all.extend([(matrix, matrix.transpose()), (volume, volume.transpose())])
  for axis in 0..3 { all.push((volume.pick(axis, 0), volume.pick(axis, 198))) }
  for size in [4, 12] {
    field = array(32, [2_000_000]).field(Field { offset: 16, size })
    all.extend([(field, array(size, [2_000_000])), (array(size, [2_000_000]), field)])
  }

  (sound, channels) = (array(2, [4_000_000, 6]), array(2, [6, 4_000_000]).transpose())
  all + [(sound, channels), (channels, sound)]
}

fn main() -> u8 {
  var views = List<View>()
  for size in [1, 2, 3, 4, 8, 16, 40] {
    image = array(size, [1501, 1500 / size + 7])
    views.extend([image.transpose(), image.flip(1).transpose(), image.flip(0).transpose()])
  }

  for size in [1, 2, 4] {
    views.push(array(size, [300, 1001]).flip(1))
    for colors in 2..=4 {
      views.push(array(size, [colors, 200, 1001]).permute([1, 2, 0]))
      views.push(array(size, [200, 1001, colors]).permute([2, 0, 1]))
    }
  }

  views.push(array(4, [37, 130, 141]).permute([2, 0, 1]).flip(1))
  views.push(array(4, List.filled(20, 2)).transpose())
  views.push(array(2, List.filled(13, 3)).transpose())
  for view in views {
    if not is_copied_right(view) {
      Log.line("wrong bytes for shape {view.shape()} and strides {view.strides()}")
      return 1
    }
  }

  for (to, from) in pairs() {
    if not is_pair_copied_right(to, from) {
      Log.line(
        "wrong bytes for shape {to.shape()}, from strides {from.strides()} to {to.strides()}"
      )
      return 1
    }
  }

  0
}
