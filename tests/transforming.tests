import strided { View }
import ../test/plain { array }
import ./samples { add }

test "two sources are matched by index, whatever their layouts and record sizes" {
  var buffer = List.filled(12, u8(0))
  array(2, [2, 3])
    .transform_with_both(
      edit buffer,
      :from(array(1, [2, 3]), [1, 2, 3, 4, 5, 6]),
      :from(array(1, [3, 2]).transpose(), [10, 20, 30, 40, 50, 60]),
      (edit products, left, right) => {
        for i in 0..left.size { products.store_le16(2 * i, u16(left[i]) * right[i]) }
      },
    )

  expect buffer.load_le16s(n => n) == [10, 60, 150, 80, 200, 360]
}

test "a shifted source is read as it was before the call" {
  var buffer: List<u8> = [1, 4, 9, 16, 25]
  all = array(1, [5])
  all.slice(0, 1, 5).transform_with(edit buffer, :within(all.slice(0, 0, 4)), (edit to, from) => {
    for i, byte in from { to[i] -= byte }
  })

  expect buffer == [1, 3, 5, 7, 9]
}

test "a matrix can have its own transpose added to it" {
  var buffer: List<u8> = [1, 2, 3, 4, 5, 6, 7, 8, 9]
  matrix = array(1, [3, 3])
  matrix.transform_with(edit buffer, :within(matrix.transpose()), add)
  expect buffer == [2, 6, 10, 6, 10, 14, 10, 14, 18]
}

test "two sources in the destination's buffer are both read as they were before the call" {
  var buffer: List<u8> = [1, 2, 3, 4]
  all = array(1, [4])
  (flipped, first) = (all.flip(0), all.pick(0, 0).repeat(0, 4))
  all.transform_with_both(edit buffer, :within(flipped), :within(first), (edit to, tens, ones) => {
    for i in 0..to.size { to[i] = 10 * tens[i] + ones[i] }
  })

  expect buffer == [41, 31, 21, 11]
}

test "a buffer that's its own lookup table is read as it was before the call" {
  var buffer = List.filled_by(4096, i => u8((i + 1) % 256))
  tables = array(4096, []).broadcast([4096])
  array(1, [4096]).transform_with(edit buffer, :within(tables), (edit pixels, from) => {
    for i in 0..pixels.size { pixels[i] = from[4096 * i + Int(pixels[i])] }
  })

  expect buffer == List.filled_by(4096, i => u8((i + 2) % 256))
}

test "with no source, only the destination's records change" {
  var buffer = copy "a1b2c3d4".bytes
  array(2, [4]).slice(0, 0, 4, step: 2).transform(edit buffer, (edit batch) => {
    for at in 0..batch.size by 2 { batch[at] = batch[at].upper_ascii() }
  })

  expect buffer == "A1b2C3d4".bytes
}

test "where the destination repeats, each record starts from the old bytes and the last wins" {
  var buffer: List<u8> = [100]
  array(1, []).repeat(0, 3).transform_with(edit buffer, :from(array(1, [3]), [1, 2, 3]), add)
  expect buffer == [103]
}

test "where the destination's records overlap, each starts from the old bytes and the last wins" {
  windows = View(3, 2, 0, [2], [1])
  (to, expected) = each((windows, [11, 12, 23][..]), (windows.flip(0), [11, 22, 23][..]))
  var buffer: List<u8> = [1, 2, 3]
  to.transform(edit buffer, (edit batch) => {
    for at in 0..batch.size by 2 {
      batch[at] += 10
      batch[at + 1] += 20
    }
  })

  expect buffer.map(byte => Int(byte)) == expected
}

test "a destination may repeat more records than can be counted" {
  var buffer: List<u8> = [100]
  huge = array(1, []).broadcast([1 << 40, Int.max_value()])
  huge.transform_with(edit buffer, :within(huge), add)
  expect buffer == [200]
}

test "with no records, the operation never runs" {
  var buffer: List<u8> = [7]
  empty = array(1, [3, 0])
  empty.transform_with(edit buffer, :within(empty), (edit _, _) => panic("it ran"))
  expect buffer == [7]
}

test "a source of another shape is refused until it's broadcast" {
  var buffer = List.filled(6, u8(10))
  (to, row) = (array(1, [2, 3]), array(1, [3]))
  expect to.transform_with(
    edit buffer,
    :from(row, [1, 2, 3]),
    (edit _, _) => panic("it ran"),
  ) fails :wrong_shape([3], [2, 3])
  expect buffer == [10, 10, 10, 10, 10, 10]
  to.transform_with(edit buffer, :from(row.broadcast([2, 3]), [1, 2, 3]), add)
  expect buffer == [11, 12, 13, 11, 12, 13]
}

test "a short buffer is refused before anything runs or changes" {
  var buffer = copy "abcdef".bytes
  (grid, longer) = (array(1, [2, 3]), View.packed(7, 1, [2, 3]))
  expect longer.transform(edit buffer, (edit _) => panic("it ran")) fails :outside_buffer
  expect grid.transform_with_both(
    edit buffer,
    :from(grid, "123456"),
    each(:from(grid, "12345"), :within(longer)),
    (edit _, _, _) => panic("it ran"),
  ) fails :outside_buffer
  expect buffer == "abcdef".bytes
}
