import random
import strided { Field, View }
import ../test/plain { array }
import ./model { indexes, listed }
import ./samples { any_view, noise, small_shape }

const huge = Int.max_value()
const too_long = (1 << 56) + 1

fn records(view: View, buffer: [u8]) -> List<Text> {
  indexes(view.shape()).map(index => view.get(buffer, index).utf8_lossy())
}

test "the last axis becomes one record, and the others keep their strides" {
  pixels = array(1, [2, 2, 3]).join_records()
  expect pixels.shape() == [2, 2] and pixels.record_size == 3 and pixels.strides() == [6, 3]
  expect pixels.get("abcdefghijkl", [1, 0]) == "ghi".bytes
  expect pixels.transpose().pack("abcdefghijkl") == "abcghidefjkl".bytes
}

test "the other axes may be flipped or picked" {
  column = array(1, [2, 2, 3]).flip(0).pick(1, 1).join_records()
  expect column.shape() == [2] and records(column, "abcdefghijkl") == ["jkl", "def"]
}

test "part of the last axis joins, and a copy into it leaves the rest alone" {
  var buffer = copy "rgbaRGBA".bytes
  colors = array(1, [2, 4]).slice(1, 0, 3).join_records()
  expect records(colors, buffer) == ["rgb", "RGB"]
  colors.copy_from(edit buffer, array(3, [2]), "123456")
  expect buffer == "123a456A".bytes
}

test "a transform meets each joined pixel as one record" {
  var grey: List<u8> = [0, 0]
  pixels = array(1, [1, 2, 3]).join_records()
  array(1, [1, 2])
    .transform_with(edit grey, :from(pixels, [10, 20, 30, 40, 50, 60]), (edit means, colors) => {
      for i in 0..means.size {
        means[i] = u8(colors[3 * i..][..3].sum(byte => Int(byte)) / 3)
      }
    })

  expect grey == [20, 50]
}

test "joining ends at one record with no axes" {
  whole = array(1, [2, 3]).join_records().join_records()
  expect whole.rank() == 0 and records(whole, "abcdef") == ["abcdef"]
  expect whole.join_records() fails :bad_axis(0)
}

test "a last axis of length 1 simply goes" {
  pairs = array(2, [3, 1]).join_records()
  expect pairs.shape() == [3] and records(pairs, "abcdef") == ["ab", "cd", "ef"]
}

test "a view with no records joins, unless its last axis is empty" {
  expect array(4, [0, 3]).join_records() == array(12, [0])
  expect array(4, [each(3, 0), 0]).join_records() fails :bad_record_size(0)

  // There are no records to be out of place.
  empty = array(1, [2, 5, 3]).flip(2).slice(0, 0, 0).join_records()
  expect empty.shape() == [0, 5] and empty.strides() == [0, 3] and empty.record_size == 3
}

test "flipped records that were cut are joined again" {
  joined = array(4, [2]).flip(0).split_records(2).join_records()
  expect joined.shape() == [2] and records(joined, "a1b2c3d4") == ["c3d4", "a1b2"]
}

test "records that don't lie side by side in order need a copy" {
  // The buffer has room on both sides, so a record of the wrong bytes would fit.
  grid = View.packed(100, 2, [3, 4], offset: 40)
  expect grid.flip(1).join_records() fails :needs_copy
  expect grid.slice(1, 0, 4, step: 2).join_records() fails :needs_copy
  expect grid.transpose().join_records() fails :needs_copy
  expect grid.repeat(2, 3).join_records() fails :needs_copy
  expect grid.field(Field { offset: 0, size: 1 }).join_records() fails :needs_copy
  expect View(100, 2, 0, [3], [1]).join_records() fails :needs_copy

  // These would reach past the end of the buffer.
  expect array(1, [3]).flip(0).join_records() fails :needs_copy
  expect array(1, []).repeat(0, 2).join_records() fails :needs_copy
}

test "a size that no record may have is refused, even if it would wrap around" {
  rows = each(0, 2)
  expect View(4, 1, 0, [rows, too_long], [0, 0]).join_records() fails :bad_record_size(too_long)
  expect View(4, 4, 0, [rows, each((1 << 62) + 1, huge)], [0, 0])
    .join_records() fails :bad_record_size(huge)
}

test "the largest record can be joined" {
  expect array(4, [1 << 54]).join_records() == array(1 << 56, [])

  var buffer = List<u8>()
  empty = View.packed(0, 4, [0, 1 << 54]).join_records()
  expect empty.record_size == 1 << 56 and empty.pack(buffer).is_empty()
  empty.copy_from(edit buffer, empty, "")
  empty.copy_within(edit buffer, empty)
  empty.transform_with(edit buffer, :within(empty), (edit _, _) => panic("it ran"))
  expect empty.walk(buffer, _ => panic("it ran")) == :finished
}

test "a view with more records than can be counted joins" {
  expect array(1, [3]).broadcast([huge, huge, 3]).join_records()
    == array(3, []).broadcast([huge, huge])
}

test "a join agrees with the model, and keeps the bytes in order" (seed: u64) {
  var rng = random.new(seed)
  for _ in 0..10 {
    shape = small_shape(edit rng)
    size = 1 + rng.below(4)
    view = any_view(edit rng, size, shape)
    buffer = noise(edit rng, view.buffer_size)
    if listed(view).join_records() is some(joined) {
      expect listed(view.join_records()) == joined
      expect view.join_records().pack(buffer) == listed(view).read(buffer)
    } else {
      expect view.join_records() fails _
    }
  }
}

test "joining undoes cutting" (seed: u64) {
  var rng = random.new(seed)
  for _ in 0..10 {
    shape = small_shape(edit rng)
    (size, pieces) = (1 + rng.below(4), 1 + rng.below(4))
    view = any_view(edit rng, size * pieces, shape)
    expect view.split_records(size).join_records() == view
  }
}
