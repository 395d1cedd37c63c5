// Checks large walks, transforms and folds on real threads: their bytes on one core and on four,
// and how far they raise the process's peak memory.
import cores
import strided { Field, Source, View }
import ./plain { array, mix, noise, plain_pack, plainly_folded, plainly_transformed }
import ./processes { check_each_alone, peak_growth }

// A megabyte on each core, and room for what the threads and the allocator keep.
const little = 8 << 20

type Input = own(View) | other(View)
type Call = walk | transform(Input, Input) | fold(Input, Int)

// A call on a view, and the most that it may add to the peak.
data Job { name: Text, view: View, call: Call, limit: Int = little }

fn Input.view(self) -> View {
  match self {
    :own(view) | :other(view) => view
  }
}

fn Input.source(self, other: [u8]) -> Source {
  match self {
    :own(view) => :within(view)
    :other(view) => :from(view, other)
  }
}

fn jobs() -> List<Job> {
  (matrix, row, records) = (array(4, [4096, 4096]), array(4, [4096]), array(24, [4_000_000]))
  turned = matrix.transpose()
  x = records.field(Field { offset: 0, size: 4 })
  speed = records.field(Field { offset: 12, size: 4 })
  (vectors, planes) = (array(4, [1_000_000, 2, 3]).flip(0), array(8, [3, 1500, 1500]))
  (low, middle, high) = (planes.pick(0, 0), planes.pick(0, 1), planes.pick(0, 2))
  (position, velocity) = (vectors.pick(1, 1), vectors.pick(1, 0))
  windows = View(1_000_007, 4, 0, [1_000_000, 4], [1, 1])
  blocks = array(3 << 20, [2, 12]).field(Field { offset: 1, size: 1 << 20 })
  pixels = array(1, [2160, 3840, 4]).slice(2, 0, 3).join_records()
  rows = matrix.join_records()
  lines = array(32_772, [400])
  tables = lines.field(Field { offset: 0, size: 32_768 }).repeat(1, 4)
  long_windows = View(1 << 20, 4096, 0, [3, 60, 50], [2048, 4096, 7])
  [
    Job { name: "a sum", view: matrix, call: :transform(:other(matrix), :other(turned)) },
    Job { name: "a fold down", view: row, call: :fold(:other(matrix), 0) },
    Job { name: "a fold across", view: row, call: :fold(:other(matrix), 1) },
    Job { name: "a walk", view: turned, call: :walk, limit: little / 4 },
    Job { name: "two fields", view: x, call: :transform(:own(speed), :own(x)) },
    Job {
      name: "two split fields",
      view: position,
      call: :transform(:own(velocity), :own(position)),
    },
    Job { name: "ranges apart", view: middle, call: :transform(:own(low.transpose()), :own(high)) },
    Job { name: "a fold apart", view: high, call: :fold(:own(planes.slice(0, 0, 2)), 0) },
    Job { name: "a fold into one value", view: array(8, []), call: :fold(:other(x), 0) },
    Job {
      name: "overlapping records",
      view: windows,
      call: :transform(:own(windows.flip(0)), :other(windows)),
    },
    Job {
      name: "its own transpose and first column",
      view: low,
      call: :transform(:own(low.transpose()), :own(low.pick(1, 0).repeat(1, 1500))),
      limit: little + 8 * 1500 * 1500,
    },
    Job {
      name: "large records",
      view: blocks,
      call: :transform(:own(blocks), :other(blocks.flip(1))),
      limit: 2 * little,
    },
    Job {
      name: "joined pixels",
      view: array(1, [2160, 3840]),
      call: :transform(:other(pixels), :other(pixels.flip(1))),
    },
    Job { name: "joined rows", view: rows, call: :transform(:own(rows), :other(rows.flip(0))) },
    Job {
      name: "a table beside each row",
      view: lines.field(Field { offset: 32_768, size: 4 }).split_records(1),
      call: :transform(:own(tables), :other(tables.flip(0))),
    },
    Job {
      name: "a fold of long windows",
      view: array(4, [3, 50]),
      call: :fold(:other(long_windows), 1),
    },
  ]
}

fn Job.buffer_size(self) -> Size {
  max(@view.buffer_size, match @call {
    :walk => 0
    :transform(first, second) => max(first.view().buffer_size, second.view().buffer_size)
    :fold(from, _) => from.view().buffer_size
  })
}

// A walk reads `other`, and writes its batches to the buffer one after another.
fn Job.run(self, edit buffer: [u8], other: [u8]) {
  size = @view.record_size
  match @call {
    :walk => {
      var done = 0
      _ = @view.walk(other, batch => {
        buffer[done..][..batch.size].copy_from(batch)
        done += batch.size
        :go_on
      })
    }
    :transform(first, second) => {
      @view.transform_with_both(
        edit buffer,
        first.source(other),
        second.source(other),
        (edit batch, a, b) => {
          mix(edit batch, size, a)
          mix(edit batch, size, b)
        },
      )
    }
    :fold(from, axis) => {
      @view.fold(edit buffer, from.source(other), axis, (edit batch, a) => mix(edit batch, size, a))
    }
  }
}

fn Job.expected(self, buffer: [u8], other: [u8]) -> List<u8> {
  match @call {
    :walk => plain_pack(@view, other)
    :transform(a, b) => plainly_transformed(@view, buffer, [a.source(other), b.source(other)])
    :fold(from, axis) => plainly_folded(@view, buffer, from.source(other), axis)
  }
}

fn Job.fault(self, core_count: Int) -> Text? {
  cores.at_most(core_count)
  before = noise(@buffer_size())
  other = before.map(byte => ~byte)
  var buffer = copy before
  growth = peak_growth(() => @run(edit buffer, other))
  if growth >= @limit { return "on {core_count} cores, {@name} took {growth} bytes" }
  if buffer == @expected(before, other) { return none }
  "on {core_count} cores, {@name} gave the wrong bytes"
}

fn main() -> u8 {
  runs = jobs().flat_map(job => [(job, 1), (job, 4)].list())
  check_each_alone(runs.size, number => {
    (job, core_count) = runs[number]
    job.fault(core_count)
  })
}
