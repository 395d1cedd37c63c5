// Times common copies. Its argument is the side of the square arrays, which is 4096 by default.
import strided { Field, View }

data Case { name: Text, to: View, from: View }

fn array(record_size: Int, shape: [Int]) -> View {
  var size = record_size
  for length in shape { size *= length }
  View.packed(size, record_size, shape)
}

fn packing(name: Str, from: View) -> Case {
  Case { name, to: array(from.record_size, from.shape()), from }
}

fn between_buffers(side: Int) -> List<Case> {
  var cases = [packing("packed, 4 B", array(4, [side, side]))].list()
  for size in [1, 2, 3, 4, 8, 16] {
    cases.push(packing("transpose, {size} B", array(size, [side, side]).transpose()))
  }

  for size in [1, 3, 4] {
    cases.push(packing("mirror, {size} B", array(size, [side, side]).flip(1)))
  }

  bits = List.filled((side * side).bit_width() - 1, 2)
  cases + [
    packing("quarter turn, 4 B", array(4, [side, side]).flip(1).transpose()),
    packing("crop, 4 B", array(4, [side, side]).slice(1, 1, side - 1)),
    packing("every other column, 1 B", array(1, [side, side * 2]).slice(1, 0, side * 2, step: 2)),
    packing("field, 4 B of 24", array(24, [side, side]).field(Field { offset: 8, size: 4 })),
    packing("repeat a column, 4 B", array(4, [side]).repeat(1, side)),
    packing("repeat a pixel, 3 B", array(3, []).broadcast([side, side])),
    packing("pixels to 3 planes, 1 B", array(1, [side, side, 3]).permute([2, 0, 1])),
    packing("3 planes to pixels, 1 B", array(1, [3, side, side]).permute([1, 2, 0])),
    packing("RGB to BGR, 1 B", array(1, [side, side, 3]).flip(2)),
    packing("3 x 3 transposes, 4 B", array(4, [side * side / 9, 3, 3]).swap_axes(1, 2)),
    packing("reverse 3 axes, 4 B", array(4, [side / 16, 256, side / 16]).transpose()),
    packing("reverse axes of 2, 4 B", array(4, bits).transpose()),
    packing("one 4 x 4 transpose, 4 B", array(4, [4, 4]).transpose()),
  ]
}

fn within_a_buffer(side: Int) -> List<Case> {
  grid = array(4, [side, side])
  pairs = array(4, [side, side, 2])
  [
    Case {
      name: "in place: scroll, 4 B",
      to: grid.slice(1, 1, side),
      from: grid.slice(1, 0, side - 1),
    },
    Case { name: "in place: field to field, 4 B", to: pairs.pick(2, 1), from: pairs.pick(2, 0) },
    Case { name: "in place: transpose, 4 B", to: grid, from: grid.transpose() },
  ]
}

fn noise(size: Size) -> List<u8> { List.filled_by(size, i => u8.wrap(i ^ (i >> 9))) }

// Prints the best of five rounds, each of which copies a few megabytes or more.
fn report<E>(case: Case, work: fn() fails E) {
  bytes = case.to.count() * case.to.record_size
  calls = (4 << 20).ceil_div(bytes)
  var best = F64.infinity()
  for _ in 0..5 {
    start = Clock.monotonic()
    for _ in 0..calls { work() }
    best = min(best, (Clock.monotonic() - start).float_seconds() / F64(calls))
  }

  speed = (F64(bytes) / best / 1e9).to_fixed(2)
  Console.print(
    "{case.name.pad_end(30)} {(best * 1e6).to_fixed(2).pad_start(10)} us {speed.pad_start(7)} GB/s"
  )
}

fn main() -> u8 {
  side = (if Env.args().first() is some(text) { text.to_int() } else { 4096 }) else 0
  if side < 16 {
    Log.line("the side must be a number, and at least 16")
    return 2
  }

  for case in between_buffers(side) {
    source = noise(case.from.buffer_size)
    var buffer = noise(case.to.buffer_size)
    report(case, () => case.to.copy_from(edit buffer, case.from, source))
  }

  for case in within_a_buffer(side) {
    var buffer = noise(case.to.buffer_size)
    report(case, () => case.to.copy_within(edit buffer, case.from))
  }

  0
}
