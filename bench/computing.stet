// Times walks, transforms and folds over 4096 x 4096 floats, beside the old way to add them.
import strided { Field, View }

const side = 4096

simd fn add(edit totals: [u8], more: [u8]) {
  require more.size == totals.size

  for i in 0..totals.size / 4 {
    totals.store_le32(4 * i, (float_at(totals, i) + float_at(more, i)).bits())
  }
}

simd fn sum(edit totals: [u8], left: [u8], right: [u8]) {
  require left.size == totals.size, right.size == totals.size

  for i in 0..totals.size / 4 {
    totals.store_le32(4 * i, (float_at(left, i) + float_at(right, i)).bits())
  }
}

inline fn float_at(bytes: [u8], i: Int) -> F32 { F32.from_bits(bytes.load_le32(4 * i)) }

// Prints the best of nine rounds.
fn report<E>(name: Str, work: fn() fails E) {
  var best = F64.infinity()
  for _ in 0..9 {
    start = Clock.monotonic()
    work()
    best = min(best, (Clock.monotonic() - start).float_seconds())
  }

  Console.print("{name.pad_end(40)} {(best * 1e3).to_fixed(1).pad_start(7)} ms")
}

fn main() {
  size = 4 * side * side
  matrix = View.packed(size, 4, [side, side])
  (turned, row) = (matrix.transpose(), matrix.pick(0, 0))
  (left, right) = (List.filled(size, u8(0x3f)), List.filled(size, u8(0x40)))
  var out = List.filled(size, u8(0x41))
  report("sum, one transposed, packing first", () => sum(edit out, left, turned.pack(right)))
  report("sum, one transposed", () => {
    matrix.transform_with_both(edit out, :from(matrix, left), :from(turned, right), sum)
  })

  report("sum, neither transposed", () => {
    matrix.transform_with_both(edit out, :from(matrix, left), :from(matrix, right), sum)
  })

  report("add its own transpose", () => matrix.transform_with(edit out, :within(turned), add))
  for axis in 0..2 {
    report("fold along axis {axis}", () => row.fold(edit out, :from(matrix, left), axis, add))
  }

  flat = matrix.reshape([side * side])
  report("fold into one value", () => row.pick(0, 0).fold(edit out, :from(flat, left), 0, add))
  report("walk, transposed", () => { _ = turned.walk(right, _ => :go_on) })

  var particles = List.filled(24 * 4_000_000, u8(0x3f))
  records = View.packed(particles.size, 24, [4_000_000])
  (x, speed) =
    (records.field(Field { offset: 0, size: 4 }), records.field(Field { offset: 12, size: 4 }))
  report(
    "add a field, in 4 million of 24 B",
    () => x.transform_with(edit particles, :within(speed), add),
  )

  small = View.packed(64, 4, [4, 4])
  report("add a 4 x 4 transpose, 1000 times", () => {
    for _ in 0..1000 {
      small.transform_with(edit out, :from(small.transpose(), left), add)
    }
  })
}
