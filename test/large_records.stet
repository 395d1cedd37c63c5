// Checks the bytes and the times of jobs with large records, on four cores and then on one. The
// times are the processor's, so that other work on the machine counts for little.
import cores
import strided
import unix { Process }
import ./plain { array }

const kb = 1024
const rows = 1080
const columns = 1920

// That's about 100 ms for a frame on four cores. Copying a table of 8 KB would take longer.
const nanoseconds_per_record = 200

// A time that's over its limit is taken again, up to this many times in all.
const rounds = 8

type Failure = wrong_bytes(Text) | too_slow(Text, Duration, Duration)

Failure is Shown {
  fn text(self) -> Text {
    match self {
      :wrong_bytes(job) => "{job} gave the wrong bytes"
      :too_slow(job, time, limit) => "{job} took {time}, and the limit is {limit}"
    }
  }
}

fn processor_time() -> Duration {
  :ok(user, system, _) = Process.resource_usage() else panic("the processor time isn't known")
  1us * (user + system)
}

// Returns how long the work takes to turn one buffer into the other.
fn timed(
  job: Str,
  before: [u8],
  after: [u8],
  work: fn(edit [u8]) fails strided.Problem,
) -> Duration {
  var buffer = copy before
  start = processor_time()
  work(edit buffer)
  time = processor_time() - start
  if buffer != after { fail Failure.wrong_bytes(job) }
  time
}

fn check_frame(job: Str, before: [u8], after: [u8], work: fn(edit [u8]) fails strided.Problem) {
  limit = 1us * (before.size * nanoseconds_per_record / 1000)
  for round in 1..=rounds {
    time = timed(job, before, after, work)
    if time <= limit { return }
    if round == rounds { fail Failure.too_slow(job, time, limit) }
  }
}

fn look_up(edit pixels: [u8], tables: [u8]) {
  size = tables.size / pixels.size
  for i in 0..pixels.size { pixels[i] = tables[i * size + Int(pixels[i])] }
}

fn check_one_table(size: Size) {
  lookup = List.filled_by(size, i => u8((7 * i + 3) % 251))
  before = List.filled_by(rows * columns, n => u8(n % 256))
  after = before.map(pixel => u8((7 * Int(pixel) + 3) % 251))
  (frame, tables) = (array(1, [rows, columns]), array(size, []).broadcast([rows, columns]))
  check_frame("a table of {size} bytes", before, after, (edit pixels) => {
    frame.transform_with(edit pixels, :from(tables, lookup), look_up)
  })
}

fn check_three_tables(size: Size) {
  lookup = List.filled_by(3 * size, at => u8((at % size + 100 * (at / size)) % 256))
  (frame, tables) = (array(1, [rows, columns, 3]), array(size, [3]).broadcast([rows, columns, 3]))
  before = every_pixel([10, 20, 30])
  check_frame(
    "three tables of {size} bytes",
    before,
    every_pixel([10, 120, 230]),
    (edit pixels) => {
      frame.transform_with(edit pixels, :from(tables, lookup), look_up)
    },
  )

  check_frame(
    "three flipped tables of {size} bytes",
    before,
    every_pixel([210, 120, 30]),
    (edit pixels) => {
      frame.transform_with(edit pixels, :from(tables.flip(2), lookup), look_up)
    },
  )
}

fn every_pixel(color: [u8]) -> List<u8> { List.filled_by(rows * columns * 3, n => color[n % 3]) }

// Counts 2^24 values below 2048 into one record of eight-byte counts.
fn histogram_time(size: Size, values: [u8]) -> Duration {
  zeros = List.filled(size, u8(0))
  var counted = copy zeros
  for value in 0..2048 { counted.store_le64(8 * value, 8192) }
  timed("a histogram of {size} bytes", zeros, counted, (edit histogram) => {
    array(size, [])
      .fold(edit histogram, :from(array(2, [1 << 24]), values), 0, (edit counts, more) => {
        for i in 0..more.size / 2 {
          at = i * size + 8 * Int(more.load_le16(2 * i))
          counts.store_le64(at, counts.load_le64(at) + 1)
        }
      })
  })
}

// The two sizes take turns, so that a busy machine slows them alike.
fn check_histogram(size: Size, values: [u8]) {
  for round in 1..=rounds {
    limit = histogram_time(16 * kb, values) * 3 / 2
    time = histogram_time(size, values)
    if time <= limit { return }
    if round == rounds {
      fail Failure.too_slow("a histogram of {size} bytes", time, limit)
    }
  }
}

fn main() {
  var values = List<u8>()
  for n in 0..(1 << 24) { values.put_le16(u16(n % 2048)) }
  for core_count in [4, 1] {
    cores.at_most(core_count)
    for size in [256, kb - 1, kb, 4 * kb, 64 * kb, 256 * kb, 512 * kb, 4096 * kb] {
      check_one_table(size)
      check_three_tables(size)
    }

    for size in [256 * kb, 512 * kb, 1024 * kb] { check_histogram(size, values) }
  }
}
