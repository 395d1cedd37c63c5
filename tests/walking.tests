import random
import strided { View }
import ./model { listed }
import ./samples { any_view, noise, small_shape }

fn batches(view: View, buffer: [u8]) -> List<List<u8>> {
  var all = List<List<u8>>()
  walked = view.walk(buffer, batch => {
    all.push(batch)
    :go_on
  })

  expect walked == :finished
  all
}

test "a walk gives a transposed view in row-major order" {
  expect batches(View.packed(6, 1, [2, 3]).transpose(), "abcdef").flatten() == "adbecf".bytes
}

test "a walk gives large records that overlap, from the last to the first" {
  buffer = List.filled_by(2050, i => u8(i % 251))
  joined = batches(View(2050, 2048, 0, [3], [1]).flip(0), buffer).flatten()
  expect joined.size == 6144
  expect [joined[0], joined[2048], joined[4096]] == [2, 1, 0]
  expect [joined[2047], joined[4095], joined[6143]] == [41, 40, 39]
}

test "a view with no records gives no batch" {
  expect batches(View.packed(6, 1, [0, 3]), "abcdef").is_empty()
}

test "the batches are whole records, and join to the view's" (seed: u64) {
  var rng = random.new(seed)
  shape = small_shape(edit rng)
  size = 1 + rng.below(5)
  view = any_view(edit rng, size, shape)
  buffer = noise(edit rng, view.buffer_size)
  all = batches(view, buffer)
  expect all.all(batch => batch.size > 0 and batch.size % size == 0)
  expect all.flatten() == listed(view).read(buffer)
}

test "a walk stops when it's asked to, even at its last batch or with too many records to count" {
  shape = List.filled(each(0, 2, 1000), each(1 << 40, Int.max_value()))
  var calls = 0
  walked = View.packed(1, 1, []).broadcast(shape).walk("x", batch => {
    expect batch.first() == 'x' and batch.last() == 'x'
    calls += 1
    :stop
  })

  expect walked == :stopped and calls == 1
}

type Full {}

test "a walk ends with its operation's failure" {
  expect View.packed(2, 1, [2]).walk("ab", _ => fail Full {}) fails Full {}
}

test "a short buffer is refused before the operation runs" {
  view = View.packed(6, 1, [each(0, 1, 2), 3])
  expect view.walk("abcde", _ => panic("it ran")) fails :outside_buffer
}
