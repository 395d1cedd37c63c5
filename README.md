# strided
This package lets you treat one buffer of bytes as a many-dimensional array of records, such as an image or a matrix. You can slice, flip, transpose, repeat or reshape that array without moving any bytes. You can then copy from one arrangement to another, or run your own operation over it.

Each arrangement is a *view*. It has an offset, and for each axis a length and a *stride*, which is the step in bytes. A view holds no bytes, so you pass the buffer to the calls that read or write.

## Getting started
Add the package with `stet add DIR local/strided`, where DIR is this folder. This program looks at twelve bytes as two rows of three records, reads one field of them by columns, and then mirrors each row.

```stet
import local/strided { Field, View }

fn main() {
  var buffer = copy "a1b2c3d4e5f6".bytes
  grid = View.packed(buffer.size, record_size: 2, shape: [2, 3])
  letters = grid.field(Field { offset: 0, size: 1 })
  Console.print(letters.transpose().pack(buffer).utf8_lossy())  // adbecf

  grid.copy_within(edit buffer, grid.flip(1))  // The views may overlap.
  Console.print(buffer.utf8_lossy())  // c3b2a1f6e5d4
}
```

There's a longer example in demo/main.stet, which `stet run demo/main.stet` runs.

## Views and copies
Axes and positions count from 0. A call that's given one out of range fails with a `Problem`, and never wraps it or cuts it to fit.

| To make a view | |
|-|-|
| `View.packed(buffer_size, record_size, shape, offset = 0)` | Records side by side in row-major order, as in C. |
| `View(buffer_size, record_size, offset, shape, strides)` | Any strides, including negative ones and 0. |
| `slice(axis, start, stop, step = 1)` | Keeps a range of one axis. To step backward, flip it first. |
| `pick(axis, position)` | Keeps one position, and drops the axis. |
| `flip(axis)` | Reverses one axis. |
| `transpose()`, `swap_axes(a, b)`, `permute(order)` | Reorder the axes. |
| `repeat(axis, times)`, `broadcast(shape)` | Repeat the view along a new axis, or to fill a shape by NumPy's rule. |
| `field(Field { offset, size })` | Selects part of every record. |
| `split_records(size)` | Cuts each record into smaller ones, along a new last axis. |
| `join_records()` | Joins the records along the last axis into one, which undoes `split_records`. Fails with `:needs_copy` unless they lie side by side, in order. |
| `reshape(shape)` | Keeps the records in row-major order, or fails with `:needs_copy`. |

| To use one | |
|-|-|
| `shape()`, `strides()`, `rank()`, `count()`, `is_empty()`, `offset_of(index)` | Describe it, as do the fields `offset`, `record_size` and `buffer_size`. |
| `get(buffer, index)`, `set(edit buffer, index, record)` | Read or write one record's bytes. |
| `to.copy_from(edit buffer, from, from_buffer)` | Copies from a view of another buffer, with the same shape and record size. |
| `to.copy_within(edit buffer, from)` | Copies from a view of the same buffer, as if through a temporary one. |
| `pack(buffer)` | Returns the records in a new buffer, in row-major order. |
| `reshape_or_copy(buffer, shape)` | Returns `:shared(view)` if strides can do it, and otherwise `:copied(view, new_buffer)`. |

## Running your own operation
Your operation gets *batches*, which are one or more whole records side by side, as plain bytes. The package chooses their sizes, and never runs the operation if there are no records.

| To compute | Your operation |
|-|-|
| `walk(buffer, visit)` | Gets the records in row-major order, a batch at a time, and returns `:go_on` or `:stop`. The walk returns `:finished` or `:stopped`, or passes on your failure. |
| `to.transform(edit buffer, operation)` | Edits a batch of the destination, which holds its records from before the call. |
| `to.transform_with(edit buffer, source, operation)`, `to.transform_with_both(edit buffer, first, second, operation)` | Also gets each source's records for the same indexes. A source has the destination's shape, and any record size. |
| `to.fold(edit buffer, source, axis, operation)` | Edits a batch of running values, and gets one source record for each. The destination has the source's shape less that axis, and holds the starting values. Each value meets its records from position 0 upward. |

A source is `:from(view, other_buffer)`, or `:within(view)` if it's in the destination's buffer, where the two may overlap in any way. The result is as if every view had been packed first. The operation of a transform or a fold must treat each record alone, since batches may run in any order and on several cores.

```stet
import local/strided { View }

fn add(edit totals: [u8], more: [u8]) {
  for i, byte in more { totals[i] += byte }
}

fn show(bytes: [u8]) { Console.print("{bytes.map(byte => Int(byte))}") }

fn main() {
  var buffer: List<u8> = [1, 2, 3, 4, 5, 6, 7, 8, 9]
  matrix = View.packed(buffer.size, record_size: 1, shape: [3, 3])

  // Transform: add the matrix's own transpose to it.
  matrix.transform_with(edit buffer, :within(matrix.transpose()), add)
  show(buffer)  // [2, 6, 10, 6, 10, 14, 10, 14, 18]

  // Fold: add up each row.
  var sums: List<u8> = [0, 0, 0]
  View.packed(sums.size, record_size: 1, shape: [3]).fold(edit sums, :from(matrix, buffer), 1, add)
  show(sums)  // [18, 30, 42]

  // Walk: look for a 14, and stop at the batch that has one.
  walked = matrix.walk(buffer, batch => if batch.has(14) { :stop } else { :go_on })
  Console.print(walked.name)  // stopped
}
```

If your operation needs a whole pixel or row at once, call `join_records` first. If that needs a copy, `pack` the view and join a `View.packed` of the new buffer.

## What's proved
Stet's compiler proves these for every input. The claims stand at the top of each call's code.

- **No view reaches outside its buffer,** however it was made. `get` and `set` read and write exactly the record at their index.
- **The calls that make a view accept just the valid requests, and give just the records that you asked for,** in that order. None of them panics, given a valid `buffer_size`.
- **`reshape` and `join_records` only ask for a copy if no view at all would do,** and `reshape_or_copy` only makes one then. Joining undoes `split_records`.
- **A copy, a transform or a fold accepts just the valid requests,** and changes no byte when it refuses one. A walk refuses a short buffer.
- **A copy gives the right bytes if it has at most 16,383 records and is under a megabyte,** so a 128 × 128 image is already too large for this proof. Each record arrives at its own index, unless a later one overwrites it, and no other byte changes. Overlapping views give the same bytes as going through a temporary buffer, and `pack` gives the records in row-major order.
- **At any size, the loops that are planned for a copy** describe the right result, and stay inside both buffers.
- **`packs_within`, below, accepts a view exactly when its packed bytes are within your limit.** It never panics or allocates.

## What's only tested
The proofs about copies, walks, transforms and folds only cover calls that return. These things are tested instead, mostly on random views against plain models, with buffers of up to 100 MB.

- **The bytes of a larger copy** are only tested, even on one core.
- **What a walk, a transform or a fold gives your operation, and the bytes that it leaves,** are only tested. Two steps are proved: cutting a tile from a view, and the check that a source needn't be saved first.
- **That these calls end and never panic** is only tested. Their indexes are checked at run time, so a bug would panic and couldn't reach outside a buffer.
- **Which `Problem` a refusal gives** is only tested, except for `:needs_copy` and the kinds that `join_records` gives.
- **The limits on memory** below are only tested, and so are the speed of jobs with large records and the instructions that a histogram, a total or a lookup takes for each record.

## Limits
- A view knows only its buffer's size, so nothing stops you from passing another buffer that's long enough.
- A `buffer_size` below 0 or above 2^56 is the caller's mistake, and panics. Check one that you read from a file.
- Where a destination's own records overlap, the last in row-major order wins, in a copy, a transform or a fold. Along an axis with a stride of 0, only the last position is computed. Every other record is written, so the time follows their number and not the buffer's size.
- Repeating or overlapping records can give a view more than an Int can count. It can still be sliced, read and walked, but `count`, `reshape` and `pack` fail with `:too_large`.
- `pack` and `reshape_or_copy` try to allocate any size that a list could have, and running out of memory ends the program. If your shapes come from outside, make this check before either call. The count alone isn't enough, since records may be large and may overlap.

```stet
fn packs_within(view: View, limit: Int) -> Bool {
  records = view.count() catch _ { return false }
  records <= limit.floor_div(view.record_size)  // Multiplying could overflow.
}
```

## Memory
When the package has to *save* a view, it copies either the records or the range of bytes that they lie in, whichever is smaller. A view is *cut* if it could have been cut from a packed array and repeats no records.

`copy_within` saves nothing if the views lie in separate ranges. It may save any other source, except in these copies between cut views:
- If one view is the other shifted, it saves at most about a quarter of it, and only on several cores.
- If the copy is a megabyte or more, and flips any axes, transposes a square matrix or rearranges the records within each row, it uses about half a megabyte on each core. Except in a flip, it uses one row if that's more. A row is one position of the axis with the longest stride. For a quarter turn, transpose and then flip.

A walk adds about a megabyte at most, or a few records if they're larger. So does a transform or a fold on each core, if the destination is cut and each source is in another buffer or a separate range. A transform's source may also be the destination itself, or another field of its records. Otherwise each view may be saved once.

## Speed
A copy reorders and merges its loops to move long stretches at once, and uses vector instructions for common patterns. A view of up to four axes is sliced without allocating. There are measurements in [bench/README.md](bench/README.md).

- Most copies, transforms and folds of about a megabyte or more run on several cores, with the same result, so a program that uses the package has threads. Set `STET_CORES=1` to keep it on one. A transform or a fold stays on one if its destination's records overlap or its axes interleave, and so does a fold with very few running values.
- Records of a kilobyte or more that repeat or overlap aren't copied for each index, so a broadcast lookup table is a cheap source. Your operation often gets them one to a batch. A walk does the same from two kilobytes. A transform may still copy them if they're in the destination's buffer, and at most twice the size of its records.
- A fold copies each running value out and back once, so a large one adds nothing for each source record.

## Working on the package
The public calls are in strided.stet, rearranging.stet, copying.stet and computing.stet. The code in engine/ carries out copies, as [its README](engine/README.md) explains, and the code in compute/ carries out the other calls. The lemmas are in proofs/ and engine/proofs/. To check a change, run `stet prove --thorough` and `stet test --thorough --scripts`.

Tests are in three places, because Stet runs them in different ways:
- A .tests file beside a module can call that module's private functions.
- The files in tests/ use only the public calls. They run in Stet's sandbox, and share their model and their random views.
- The programs in test/ are *scripts*, which Stet only looks for in that folder. They're built and run for real, so they can check large arrays, threads, peak memory and times. One counts instructions with valgrind, and skips that if it isn't installed. A script can't import a .tests file, so the helpers that both kinds use are in test/plain.stet.
