// Checks how far large copies within a buffer raise the process's peak memory.
import cores
import strided { View }
import ./plain { array }
import ./processes { check_each_alone, peak_growth }

const most_cores = 4
const buffer_size = 100 << 20

// Half a megabyte on each core, and room for what the threads and the allocator keep.
const little = 8 << 20

// A copy, and the most that it may add to the peak.
data Job { name: Text, to: View, from: View, limit: Int = little }

// Every way of flipping some of an array's axes.
fn flips(view: View) -> List<Job> {
  var all = List<Job>()
  for chosen in 1..(1 << view.rank()) {
    var from = view
    for axis in 0..view.rank() {
      if (chosen >> axis) % 2 == 1 { from = from.flip(axis) }
    }

    all.push(Job { name: "a flip", to: view, from })
  }

  all
}

fn jobs() -> List<Job> {
  var all = List<Job>()
  for view in [
    array(2, [3, 2160, 3840]),
    array(2, [12, 540, 3840]),
    array(4, [20, 3, 400_000]),
    array(1, [2, 2, 2, 12_000_001]),
    array(3, [5000, 6000]).slice(1, 7, 5990, step: 2).transpose(),
    array(1 << 25, [3]),
  ] {
    all.append(flips(view))
  }

  (frame, matrix) = (array(4, [5000, 5000]), array(8, [3000, 3000]))
  (rows, blocks) = (array(4, [15, 500, 500]), array(400_000, [15, 15]))
  (bottom_up, mirrored) = (matrix.flip(0), matrix.flip(1))
  all.extend([
    Job { name: "a copy apart", to: frame.slice(0, 0, 2500), from: frame.slice(0, 2500, 5000) },
    Job { name: "a scroll right", to: frame.slice(1, 9, 5000), from: frame.slice(1, 0, 4991) },
    Job { name: "a long scroll", to: frame.slice(0, 0, 4000), from: frame.slice(0, 1000, 5000) },
    Job { name: "a transpose", to: matrix, from: matrix.transpose() },
    Job { name: "a transpose of a bottom-up matrix", to: bottom_up, from: bottom_up.transpose() },
    Job { name: "a transpose of a mirrored matrix", to: mirrored, from: mirrored.transpose() },
    Job { name: "a transpose of large records", to: blocks, from: blocks.transpose() },
    Job { name: "a few rows, each transposed", to: rows, from: rows.swap_axes(1, 2) },
  ])

  (planes, turned) = (array(4, [12, 1000, 2000]), array(4, [12, 2000, 1000]).swap_axes(1, 2))
  (low, high) = (frame.slice(0, 0, 4706), frame.slice(0, 294, 5000))
  all + [
    Job { name: "a few large rows", to: planes, from: turned, limit: little + 8_000_000 },
    Job { name: "a short scroll", to: low, from: high, limit: little + 4706 * 20_000 / 4 },
  ]
}

fn Job.fault(self) -> Text? {
  cores.at_most(most_cores)
  var buffer = List.filled(buffer_size, u8(1))
  growth = peak_growth(() => @to.copy_within(edit buffer, @from))
  if growth <= @limit { return none }
  "{@name} of shape {@to.shape()}, from strides {@from.strides()}, took {growth} bytes"
}

fn main() -> u8 {
  all = jobs()
  check_each_alone(all.size, number => all[number].fault())
}
