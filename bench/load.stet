// A numerical program's mix of views and copies. Its argument is the number of rounds, which is 5
// by default. It prints the best time of each job, and a checksum of all that the jobs wrote.
import strided { Field, View }

const height = 2160
const width = 3840
const small_jobs = 500_000

data Array { view: View, bytes: List<u8> }

fn array(record_size: Int, shape: [Int]) -> Array {
  var size = record_size
  for length in shape { size *= length }
  var bytes = List.filled(size, u8(0))
  for at in 0..size - 7 by 8 { bytes.store_le64(at, scrambled(u64(at + size))) }
  Array { view: View.packed(size, record_size, shape), bytes }
}

fn scrambled(number: u64) -> u64 {
  mixed = number *% 0x9e37_79b9_7f4a_7c15
  (mixed ^ (mixed >> 29)) *% 0xbf58_476d_1ce4_e5b9
}

// Copies to the start of the array's buffer, in row-major order.
fn Array.fill(edit self, from: View, from_buffer: [u8]) {
  View.packed(@bytes.size, from.record_size, from.shape()).copy_from(edit @bytes, from, from_buffer)
}

type Report { best: Map<Text, Duration> = Map(), total: Duration = 0s, checksum: u64 = 0 }

// Times a job that writes to an array. The first round also adds that array to the checksum.
fn Report.time<E>(edit self, name: Str, edit out: Array, job: fn(edit Array) fails E) {
  start = Clock.monotonic()
  job(edit out)
  taken = Clock.monotonic() - start
  @total += taken
  if @best.get(name) is some(best) {
    @best[name] = min(best, taken)
    return
  }

  @best[name] = taken
  for at in 0..out.bytes.size - 7 by 8 {
    @checksum = @checksum.rotate_left(5) +% out.bytes.load_le64(at)
  }
}

fn frames(edit report: Report, edit frame: Array, edit out: Array) {
  (view, size) = (frame.view, frame.view.record_size)
  report.time("{size} B frame: crop", edit out, (edit to) => {
    to.fill(view.slice(0, 100, height - 100).slice(1, 100, width - 100), frame.bytes)
  })

  report.time("{size} B frame: halve", edit out, (edit to) => {
    to.fill(view.slice(0, 0, height, step: 2).slice(1, 0, width, step: 2), frame.bytes)
  })

  report.time("{size} B frame: mirror", edit out, (edit to) => to.fill(view.flip(1), frame.bytes))
  report.time("{size} B frame: quarter turn", edit out, (edit to) => {
    to.fill(view.flip(0).transpose(), frame.bytes)
  })

  report.time("{size} B frame: RGB to BGR", edit out, (edit to) => {
    from = view.split_records(1).slice(2, 0, 3).flip(2)
    to.view.split_records(1).slice(2, 0, 3).copy_from(edit to.bytes, from, frame.bytes)
  })

  report.time("{size} B frame: split", edit out, (edit to) => {
    to.fill(view.split_records(1).permute([2, 0, 1]), frame.bytes)
  })

  report.time("{size} B frame: join", edit frame, (edit to) => {
    to.fill(View.packed(out.bytes.size, 1, [size, height, width]).permute([1, 2, 0]), out.bytes)
  })

  report.time("{size} B frame: scroll up", edit frame, (edit to) => {
    view.slice(0, 0, height - 16).copy_within(edit to.bytes, view.slice(0, 16, height))
  })

  report.time("{size} B frame: scroll right", edit frame, (edit to) => {
    view.slice(1, 16, width).copy_within(edit to.bytes, view.slice(1, 0, width - 16))
  })

  report.time("{size} B frame: flip in place", edit frame, (edit to) => {
    view.copy_within(edit to.bytes, view.flip(0))
  })

  report.time("{size} B frame: mirror in place", edit frame, (edit to) => {
    view.copy_within(edit to.bytes, view.flip(1))
  })
}

fn colors(edit report: Report, edit rgb: Array, edit rgba: Array, alpha: Array) {
  color = rgba.view.field(Field { offset: 0, size: 3 })
  opacity = rgba.view.field(Field { offset: 3, size: 1 })
  report.time("RGB to RGBA", edit rgba, (edit to) => {
    color.copy_from(edit to.bytes, rgb.view, rgb.bytes)
  })

  report.time("constant alpha", edit rgba, (edit to) => {
    opacity.copy_from(edit to.bytes, View.packed(1, 1, []).broadcast([height, width]), [255])
  })

  report.time("alpha plane", edit rgba, (edit to) => {
    opacity.copy_from(edit to.bytes, alpha.view, alpha.bytes)
  })

  report.time("RGBA to RGB", edit rgb, (edit to) => to.fill(color, rgba.bytes))
}

fn tensors(edit report: Report, edit tensor: Array, edit out: Array) {
  [batch, channels, rows, columns] = tensor.view.shape() else panic("a tensor has four axes")
  last = tensor.view.permute([0, 2, 3, 1])
  report.time("{channels} channels: to last", edit out, (edit to) => to.fill(last, tensor.bytes))
  report.time("{channels} channels: to first", edit tensor, (edit to) => {
    to.fill(View.packed(out.bytes.size, 4, last.shape()).permute([0, 3, 1, 2]), out.bytes)
  })

  report.time("{channels} channels: reshape", edit out, (edit to) => {
    match last.reshape_or_copy(tensor.bytes, [batch, rows * columns * channels]) {
      :shared(_) => panic("these strides can't be merged")
      :copied(flat, records) => to.fill(flat.pick(0, batch - 1), records)
    }
  })
}

fn numbers(edit report: Report, edit matrix: Array, edit volume: Array, edit out: Array) {
  report.time("matrix: transpose", edit out, (edit to) => {
    to.fill(matrix.view.transpose(), matrix.bytes)
  })

  report.time("volume: transpose", edit out, (edit to) => {
    to.fill(volume.view.transpose(), volume.bytes)
  })

  report.time("matrix: transpose in place", edit matrix, (edit to) => {
    to.view.copy_within(edit to.bytes, to.view.transpose())
  })

  report.time("volume: faces", edit volume, (edit to) => {
    for axis in 0..3 {
      to.view.pick(axis, 0).copy_within(edit to.bytes, to.view.pick(axis, 198))
      to.view.pick(axis, 199).copy_within(edit to.bytes, to.view.pick(axis, 1))
    }
  })
}

fn audio(edit report: Report, edit sound: Array, edit out: Array) {
  shape = sound.view.shape()
  report.time("{shape[1]} channel audio: split", edit out, (edit to) => {
    to.fill(sound.view.transpose(), sound.bytes)
  })

  report.time("{shape[1]} channel audio: join", edit sound, (edit to) => {
    to.fill(View.packed(out.bytes.size, 2, shape.reversed()).transpose(), out.bytes)
  })
}

fn fields(edit report: Report, edit records: Array, edit out: Array) {
  for field in [Field { offset: 16, size: 4 }, Field { offset: 4, size: 12 }] {
    view = records.view.field(field)
    report.time("{field.size} B field: gather", edit out, (edit to) => to.fill(view, records.bytes))
    report.time("{field.size} B field: write back", edit records, (edit to) => {
      view.copy_from(
        edit to.bytes,
        View.packed(out.bytes.size, field.size, view.shape()),
        out.bytes,
      )
    })
  }
}

// Picks a position below the limit for one axis of one job.
inline fn spot(job: Int, axis: Int, limit: u32) -> Int {
  Int(scrambled(u64(job) *% 3 +% u64(axis)).mul_high(u64(limit)))
}

fn blocks(edit report: Report, from: Array) {
  (size, shape) = (from.view.record_size, from.view.shape())
  (rows, columns) = (u32(shape[0] - 7), u32(shape[1] - 7))
  var out = array(size, [8, 8])
  report.time("8 x 8 blocks of {size} B", edit out, (edit to) => {
    for job in 0..small_jobs {
      (y, x) = (spot(job, 0, rows), spot(job, 1, columns))
      block = from.view.slice(0, y, y + 8).slice(1, x, x + 8)
      to.view.copy_from(edit to.bytes, block, from.bytes)
    }
  })
}

// Packs each block of a frame in turn, as a codec would.
fn sweep(edit report: Report, frame: Array) {
  var out = array(frame.view.record_size, [8, 8])
  report.time("8 x 8 blocks, packed in order", edit out, (edit to) => {
    for job in 0..small_jobs {
      (y, x) = (job / (width / 8) * 8 % height, job % (width / 8) * 8)
      block = frame.view.slice(0, y, y + 8).slice(1, x, x + 8).pack(frame.bytes)
      to.bytes[job % 64] ^= block[job % 64]
    }
  })
}

fn patches(edit report: Report, volume: Array) {
  var out = array(8, [3, 3, 3])
  report.time("3 x 3 x 3 patches", edit out, (edit to) => {
    for job in 0..small_jobs {
      (z, y, x) = (spot(job, 0, 198), spot(job, 1, 198), spot(job, 2, 198))
      patch = volume.view.slice(0, z, z + 3).slice(1, y, y + 3).slice(2, x, x + 3)
      to.view.copy_from(edit to.bytes, patch, volume.bytes)
    }
  })
}

fn single_records(edit report: Report, matrix: Array, edit volume: Array) {
  report.time("get and set", edit volume, (edit to) => {
    for job in 0..small_jobs {
      record = matrix.view.get(matrix.bytes, [spot(job, 0, 3000), spot(job, 1, 3000)])
      to.view.set(edit to.bytes, [spot(job, 0, 200), spot(job, 1, 200), spot(job, 2, 200)], record)
    }
  })
}

fn main() -> u8 {
  rounds = (if Env.args().first() is some(text) { text.to_int() } else { 5 }) else 0
  if rounds < 1 {
    Log.line("the number of rounds must be at least 1")
    return 2
  }

  var rgb = array(3, [height, width]), rgba = array(4, [height, width])
  var rgb_out = array(3, [height, width]), rgba_out = array(4, [height, width])
  alpha = array(1, [height, width])
  var features = array(4, [32, 64, 56, 56]), images = array(4, [64, 3, 224, 224])
  var matrix = array(8, [3000, 3000]), volume = array(8, [200, 200, 200])
  var stereo = array(2, [4_000_000, 2]), surround = array(2, [4_000_000, 6])
  var records = array(32, [2_000_000]), out = array(8, [3000, 3000])
  var report = Report {}
  for _ in 0..rounds {
    frames(edit report, edit rgb, edit rgb_out)
    frames(edit report, edit rgba, edit rgba_out)
    colors(edit report, edit rgb, edit rgba, alpha)
    tensors(edit report, edit features, edit out)
    tensors(edit report, edit images, edit out)
    numbers(edit report, edit matrix, edit volume, edit out)
    audio(edit report, edit stereo, edit out)
    audio(edit report, edit surround, edit out)
    fields(edit report, edit records, edit out)
    blocks(edit report, rgb)
    blocks(edit report, rgba)
    blocks(edit report, matrix)
    sweep(edit report, rgba)
    patches(edit report, volume)
    single_records(edit report, matrix, edit volume)
  }

  for name, best in report.best { Console.print("{name.pad_end(32)} {in_ms(best)}") }
  Console.print("{"an average round".pad_end(32)} {in_ms(report.total / rounds)}")
  Console.print("checksum {report.checksum}")
  0
}

fn in_ms(time: Duration) -> Text { "{(time.float_seconds() * 1e3).to_fixed(2).pad_start(8)} ms" }
