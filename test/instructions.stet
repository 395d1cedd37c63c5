// Checks jobs whose operation gets one record at a time: their bytes, and the instructions that
// they take for each record. Valgrind counts those, so a busy machine makes no difference.
import cores
import exec { any_argument }
import io
import settings
import strided { Field }
import ./plain { array }

const many = 1 << 24
const rows = 1080
const columns = 1920
const table_size = 1 << 16

// Each limit is what the job took at commit fd3b045, on x86-64.
table Job            | records: Int   | most_instructions: Int {
  histogram          | many           | 26
  large_histogram    | many           | 26
  byte_histogram     | many           | 30
  total              | many           | 24
  lookup             | rows * columns | 30
  backward_histogram | many           | 26
  field_histogram    | many           | 30
  row_totals         | many           | 19
  turned_lookup      | rows * columns | 30
  lookup_of_a_source | rows * columns | 43
}

// A job's source, and its destination before and after one call.
data Bytes { source: List<u8>, before: List<u8>, after: List<u8> }

fn Job.bytes(self) -> Bytes {
  match self {
    :histogram | :backward_histogram =>
      counted(two_byte_values(), 16 << 10, List.filled(2048, 8192))
    :large_histogram => counted(two_byte_values(), 512 << 10, List.filled(2048, 8192))
    :byte_histogram => counted(one_byte_values(), 2048, List.filled(256, 65_536))
    :total => counted(one_byte_values(), 8, [2_139_095_040])
    :field_histogram => counted(two_byte_values(), 2048, List.filled(256, 65_536))
    :row_totals => counted(one_byte_values(), 16, [1_069_547_520, 1_069_547_520])
    :lookup | :turned_lookup | :lookup_of_a_source => looked_up()
  }
}

fn two_byte_values() -> List<u8> {
  var values = List<u8>()
  for k in 0..many { values.put_le16(u16(k % 2048)) }
  values
}

fn one_byte_values() -> List<u8> { List.filled_by(many, k => u8(7 * k % 256)) }

// The destination is all zeros, and then begins with these counts.
fn counted(take source: List<u8>, size: Size, counts: [Int]) -> Bytes {
  before = List.filled(size, u8(0))
  var after = copy before
  for i, count in counts { after.store_le64(8 * i, u64(count)) }
  Bytes { source, before, after }
}

fn looked_up() -> Bytes {
  source = List.filled_by(table_size, i => u8((7 * i + 3) % 251))
  before = List.filled_by(rows * columns, n => u8(n % 256))
  after = before.map(pixel => source[pixel])
  if [after[0], after[1], after[2], after[255]] != [3, 10, 17, 31] { panic("the table is wrong") }
  Bytes { source, before, after }
}

fn Job.run(self, edit buffer: [u8], source: [u8]) {
  (one_value, bytes, pairs) = (array(buffer.size, []), array(1, [many]), array(2, [many]))
  frame = array(1, [rows, columns])
  tables = array(table_size, []).broadcast([rows, columns])
  match self {
    :histogram | :large_histogram => {
      one_value.fold(edit buffer, :from(pairs, source), 0, count_two_bytes)
    }
    :byte_histogram => one_value.fold(edit buffer, :from(bytes, source), 0, count_bytes)
    :total => one_value.fold(edit buffer, :from(bytes, source), 0, add_bytes)
    :lookup => frame.transform_with(edit buffer, :from(tables, source), look_up)
    :backward_histogram => {
      one_value.fold(edit buffer, :from(pairs.flip(0), source), 0, count_two_bytes)
    }
    :field_histogram => {
      low_bytes = pairs.field(Field { offset: 0, size: 1 })
      one_value.fold(edit buffer, :from(low_bytes, source), 0, count_bytes)
    }
    :row_totals => {
      array(8, [2]).fold(edit buffer, :from(bytes.reshape([2, many / 2]), source), 1, add_bytes)
    }
    :turned_lookup => {
      turned = frame.flip(0).transpose()
      turned.transform_with(edit buffer, :from(tables.transpose(), source), look_up)
    }
    :lookup_of_a_source => {
      frame.transform_with_both(edit buffer, :within(frame), :from(tables, source), look_up_other)
    }
  }
}

fn count_two_bytes(edit counts: [u8], values: [u8]) {
  size = counts.size / (values.size / 2)
  for i in 0..values.size / 2 {
    at = i * size + 8 * Int(values.load_le16(2 * i))
    counts.store_le64(at, counts.load_le64(at) +% 1)
  }
}

fn count_bytes(edit counts: [u8], values: [u8]) {
  for i, value in values {
    at = i * 2048 + 8 * Int(value)
    counts.store_le64(at, counts.load_le64(at) + 1)
  }
}

fn add_bytes(edit totals: [u8], values: [u8]) {
  for i, value in values { totals.store_le64(8 * i, totals.load_le64(8 * i) + value) }
}

fn look_up(edit pixels: [u8], tables: [u8]) {
  for i, edit pixel in pixels { pixel = tables[i * table_size + Int(pixel)] }
}

fn look_up_other(edit results: [u8], pixels: [u8], tables: [u8]) {
  for i, edit byte in results { byte = tables[i * table_size + Int(pixels[i])] }
}

// Returns whether the destination is then as one call should leave it.
fn Job.is_right_after(self, calls: Int) -> Bool {
  Bytes { source, before, after } = @bytes()
  var buffer = copy before
  for _ in 0..calls { @run(edit buffer, source) }
  buffer == after
}

// Has this script's optimized build make so many calls on one core, and counts all that it runs.
fn Job.instructions_with(self, calls: Int) -> Int {
  run = exec.run("""
    valgrind --tool=cachegrind --cache-sim=no --cachegrind-out-file=/dev/stdout
    tmp/instructions {any_argument(@name)} {calls}
    """)

  report = run.output_if_ok() else panic("valgrind failed")
  report.cut_bytes("summary:").1?.trim().to_int() else panic("valgrind gave no count")
}

fn main() -> u8 {
  if Env.args() is [name, calls] {
    cores.at_most(1)
    job = Job.from_name(name) else panic("there's no such job")
    _ = job.is_right_after(calls.to_int() else panic("that's no number of calls"))
    return 0
  }

  if Job.all.first_where(job => not job.is_right_after(1)) is some(job) {
    Log.line("{job.name} gave the wrong bytes")
    return 1
  }

  exec.check_exists("valgrind") catch _ {
    if settings.path("SKIP_FILE") is some(file) { io.save(file, "valgrind isn't installed") }
    return 0
  }

  // A script is run as a development build, which takes several times as many instructions.
  _ = exec.output("stet build test/instructions.stet -o tmp/instructions")
  var code: u8 = 0
  for job in Job.all {
    count = (job.instructions_with(1) - job.instructions_with(0)) / job.records
    Log.line("{job.name} takes {count} instructions a record, and may take {job.most_instructions}")
    if count > job.most_instructions { code = 1 }
  }

  code
}
