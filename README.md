# strided
Views of many-dimensional arrays of records over one byte buffer. You can slice, flip, transpose, repeat and reshape a view, or select one field of every record, and get another view of the same bytes. You can then copy between views, or run your own operation over them.

A view is an offset, plus a length and a stride in bytes for each axis. It holds no bytes, so any number of views can describe one buffer, and you pass that buffer to the calls that read or write.

Add the package with `stet add DIR local/strided`, where DIR is this folder.

```stet
import local/strided { Field, View }

fn main() {
  var buffer = copy "a1b2c3d4e5f6".bytes
  grid = View.packed(buffer.size, record_size: 2, shape: [2, 3])
  letters = grid.field(Field { offset: 0, size: 1 })
  Console.print(letters.transpose().pack(buffer).utf8_lossy())  // adbecf

  grid.copy_within(edit buffer, grid.flip(1))  // The views may overlap.
  Console.print(buffer.utf8_lossy())  // c3b2a1f6e5d4
}
```
demo/main.stet shows more. Build it with `stet build demo/main.stet -o tmp/demo`.

## Calls
Axes and positions count from 0. One that's out of range fails with a `Problem`, and is never wrapped or cut to fit.

| To make a view | |
|-|-|
| `View.packed(buffer_size, record_size, shape, offset = 0)` | Records side by side in row-major order, as in C. |
| `View(buffer_size, record_size, offset, shape, strides)` | Any strides, including negative ones and 0. |
| `slice(axis, start, stop, step = 1)` | Keeps a range of one axis. To step backward, flip it first. |
| `pick(axis, position)` | Keeps one position, and drops the axis. |
| `flip(axis)` | Reverses one axis. |
| `transpose()`, `swap_axes(a, b)`, `permute(order)` | Reorder the axes. |
| `repeat(axis, times)`, `broadcast(shape)` | Repeat the view along a new axis, or to fill a shape by NumPy's rule. |
| `field(Field { offset, size })` | Selects part of every record. |
| `split_records(size)` | Cuts each record into smaller ones, along a new last axis. |
| `join_records()` | Joins the records along the last axis into one, which undoes `split_records`. Fails with `:needs_copy` unless they lie side by side, in order. |
| `reshape(shape)` | Keeps the records in row-major order, or fails with `:needs_copy`. |

| To use one | |
|-|-|
| `shape()`, `strides()`, `rank()`, `count()`, `is_empty()`, `offset_of(index)` | Describe it, as do the fields `offset`, `record_size` and `buffer_size`. |
| `get(buffer, index)`, `set(edit buffer, index, record)` | Read or write one record's bytes. |
| `to.copy_from(edit buffer, from, from_buffer)` | Copies from a view of another buffer, with the same shape and record size. |
| `to.copy_within(edit buffer, from)` | Copies from a view of the same buffer, as if through a temporary one. |
| `pack(buffer)` | Returns the records in a new buffer, in row-major order. |
| `reshape_or_copy(buffer, shape)` | Returns `:shared(view)` if strides can do it, and otherwise `:copied(view, new_buffer)`. |

A view knows only its buffer's size, so nothing stops you from passing another buffer that's long enough.

## Computing
These calls run your operation on *batches*, which are one or more whole records side by side, as plain bytes. The package chooses their sizes. With no records, your operation never runs.

| To compute | Your operation |
|-|-|
| `walk(buffer, visit)` | Gets the records in row-major order, a batch at a time, and returns `:go_on` or `:stop`. The walk returns `:finished` or `:stopped`, or passes on your failure. |
| `to.transform(edit buffer, operation)` | Edits a batch of the destination, which holds its records from before the call. |
| `to.transform_with(edit buffer, source, operation)`, `to.transform_with_both(edit buffer, first, second, operation)` | Also gets each source's records for the same indexes. A source has the destination's shape, and any record size. |
| `to.fold(edit buffer, source, axis, operation)` | Edits a batch of running values, and gets one source record for each. The destination has the source's shape less that axis, and holds the starting values. Each value meets its records from position 0 upward. |

A source is `:from(view, other_buffer)`, or `:within(view)` if it's in the destination's buffer, where they may overlap in any way. The result is as if every view had been packed first. The operation of a transform or a fold must treat each record alone, since batches may run in any order and on several cores.

```stet
import local/strided { View }

fn add(edit totals: [u8], more: [u8]) {
  for i, byte in more { totals[i] += byte }
}

fn show(bytes: [u8]) { Console.print("{bytes.map(byte => Int(byte))}") }

fn main() {
  var buffer: List<u8> = [1, 2, 3, 4, 5, 6, 7, 8, 9]
  matrix = View.packed(buffer.size, record_size: 1, shape: [3, 3])

  // Transform: add the matrix's own transpose to it.
  matrix.transform_with(edit buffer, :within(matrix.transpose()), add)
  show(buffer)  // [2, 6, 10, 6, 10, 14, 10, 14, 18]

  // Fold: add up each row.
  var sums: List<u8> = [0, 0, 0]
  View.packed(sums.size, record_size: 1, shape: [3]).fold(edit sums, :from(matrix, buffer), 1, add)
  show(sums)  // [18, 30, 42]

  // Walk: look for a 14, and stop at the batch that has one.
  walked = matrix.walk(buffer, batch => if batch.has(14) { :stop } else { :go_on })
  Console.print(walked.name)  // stopped
}
```

If your operation needs a whole pixel, vector or row, join it into one record first. Where the last axis is flipped, repeated or has gaps, `pack` the view and join a `View.packed` of the new buffer.

```stet
import local/strided { View }

fn main() {
  image: List<u8> = [10, 20, 30, 40, 50, 60]
  pixels = View.packed(image.size, record_size: 1, shape: [1, 2, 3]).join_records()

  var grey: List<u8> = [0, 0]
  View.packed(grey.size, record_size: 1, shape: pixels.shape())
    .transform_with(edit grey, :from(pixels, image), (edit means, colors) => {
      for i in 0..means.size { means[i] = u8(colors[3 * i..][..3].sum(byte => Int(byte)) / 3) }
    })

  Console.print("{grey.map(byte => Int(byte))}")  // [20, 50]
}
```

**Memory.** A walk adds about a megabyte at most, or a few records if they're larger. So does a transform or a fold on each core, if the destination could have been cut from a packed array and repeats no records, and each source is in another buffer or a separate range. A transform's source may also be the destination itself, or another field of its records. Otherwise each view may be saved once: its records or the range that they lie in, whichever is smaller.

## Limits
- **Where a destination's own records overlap, the last in row-major order wins,** in a copy, a transform or a fold. Each record is written unless its axis has a stride of 0, so the time follows the number of records and not the buffer's size.
- **`pack` and `reshape_or_copy` have no limit of their own.** They try to allocate any size that a list could have, and running out of memory ends the program. If your shapes come from outside, make the check below first.
- **`reshape` refuses more records than an Int can count,** with `:too_large`, as `count` and `pack` do. Only repeating or overlapping records can make that many, and such a view can still be sliced, read and walked.
- **A `buffer_size` below 0 or above 2^56 is the caller's mistake,** and panics. Check one that you read from a file.

This check accepts a view just when its packed bytes are within your limit. Make it before `pack`, or before a `reshape_or_copy`, whose copy has the same bytes. The count alone isn't enough, since records may be large and may overlap.

```stet
fn packs_within(view: View, limit: Int) -> Bool {
  records = view.count() catch _ { return false }
  records <= limit.floor_div(view.record_size)  // Multiplying could overflow.
}
```

## Speed
A copy sorts its loops to follow the destination, merges those that adjoin, and moves each unbroken stretch at once. Transposes go by tiles, and common patterns use vector instructions.
- **Small copies** aren't planned, and a view of up to four axes is sliced without allocating. `slice`, `pick`, `flip`, `get`, `set`, `pack` and `copy_from` are inlined, so an 8 × 8 block that's in the cache is sliced and copied in about 10 ns. One at a random place in a large frame takes about 80 ns, mostly waiting for memory.
- **Most copies of about a megabyte or more run on several cores,** with the same result. Set `STET_CORES=1` to keep a program on one. Those that shuffle small records are fastest with AVX-512, and take up to five times as long with AVX2.
- **`copy_within` needs no temporary copy of its source** if the views lie in separate ranges. Nor does it for these copies, if both views could have been cut from packed arrays and neither repeats its records. Any other may save the source's records or the range that they lie in, whichever is smaller.
  - One view is the other shifted. On several cores it saves the edges of their parts, which is at most about a quarter of it.
  - It's a megabyte or more, and flips any axes, transposes a square matrix, or rearranges the records within each row. Those use about half a megabyte on each core, or except for a flip, one row if that's more. A row here is one position of the axis with the longest stride. A quarter turn isn't one of these, but you can transpose and then flip.

These are GB/s on a shared Xeon with four cores and AVX-512, where runs can differ by 2x. To repeat them, build bench/main.stet as the demo is built, and pass it the side. bench/load.stet times a whole program's mix of jobs.

| Copy | 256 × 256 | 4096 × 4096 |
|-|-:|-:|
| Packed to packed | 35 | 26 |
| Transpose, 1-byte records | 16 | 14 |
| Transpose, 4-byte records | 16 | 9 |
| Transpose, 3-byte records | 17 | 16 |
| Transpose in place, 4-byte records | 11 | 9 |
| Mirror each row, 4-byte records | 34 | 25 |
| RGB to BGR | 2.4 | 29 |
| Three planes to RGB pixels | 31 | 28 |
| A 4-byte field of 24-byte records | 8 | 7 |
| As many 4-byte records, reversing 16 or 24 axes of length 2 | 3.2 | 0.4 |

A walk, a transform or a fold goes by tiles that fit in the cache, and packs a tile only where it has to. Most large transforms and folds run on several cores, but not if the destination's records overlap or its axes interleave, or if a fold has very few running values. A call takes about a microsecond to start.
- **Records of a kilobyte or more that repeat or overlap aren't copied for each index,** so a broadcast lookup table or long sliding windows make a cheap source. Your operation reads them where they lie, or where they were saved, often one to a batch. A walk does the same from two kilobytes. A transform may still copy them if they're in the destination's buffer, and at most twice the size of its records.
- **A fold copies each running value out and back once,** and its size adds nothing for each source record. Counting 16 million values into one histogram takes about 50 ms, whether that's 16 KB or 1 MB.

These are milliseconds for 4096 × 4096 floats, from bench/computing.stet.

| Computation | Four cores | One core |
|-|-:|-:|
| Add two matrices, one transposed, by packing it first | 36 | 58 |
| The same, by a transform | 14 | 43 |
| Add a matrix's own transpose to it | 38 | 52 |
| Fold along axis 0 | 5 | 10 |
| Fold along axis 1 | 5 | 21 |
| Fold into one value, which calls the operation for each record | 93 | 93 |
| Walk, transposed | 22 | 24 |

## What's proved
**Views**
- No view reaches outside its buffer, however it was made. `get` and `set` read and write exactly the record at their index.
- If a view has any records, `View(…)` accepts it exactly when it fits, and keeps the offset and every stride that's ever taken. `View.packed` accepts it exactly when it fits too, and gives it row-major strides.
- `slice`, `pick`, `flip`, `transpose`, `swap_axes`, `permute`, `repeat`, `broadcast`, `field` and `split_records` accept just the valid requests, and give exactly the records that were asked for.
- `reshape` refuses a shape with a negative length or the wrong number of records, and a view with more records than an Int can count. Otherwise it gives that shape with the same records in the same order, or asks for a copy. It only asks if no view at all would do.
- `join_records` refuses a view with no axes as a bad axis, and a size of 0 or above 2^56 as a bad record size. Otherwise it gives a view without the last axis, whose records are the old ones joined in order, or asks for a copy. It too only asks if no view at all would do.
- Joining undoes cutting: whenever `split_records` accepts a view, `join_records` accepts the result and gives that view back.
- None of those calls panics, whatever numbers it's given, as long as `buffer_size` is a `Size`.
- `shape()` and `strides()` report the view's own lengths and strides.

**Copies.** These are about calls that return, since a copy isn't proved never to panic.
- `copy_from` and `copy_within` accept just the valid requests, and change nothing when they refuse one.
- `pack` and `reshape_or_copy` accept just the valid requests too, unless the new buffer would be too long for a list. `reshape_or_copy` also refuses more records than an Int can count, and it copies only if no view would do.
- `packs_within`, the check above, accepts a view exactly when the buffer that `pack` or `reshape_or_copy` would make of it is within the limit. It never panics or allocates, for any view and any limit. A test checks that this page shows the code that's proved, which is in proofs/advice.stet.
- **A copy gives the right bytes if it has at most 16,383 records and is under a megabyte.** So a 128 × 128 image is already too large for this proof. Each record arrives at its own index, the later one wins where the destination's records overlap, and no other byte changes. `copy_within` gives the same bytes as going through a temporary buffer, however the views overlap, and `pack` and `reshape_or_copy` give the records in row-major order.
- At any size, a copy's *plan*, which is its loops once they're sorted, reversed and merged, describes the same result as a plain copy and stays inside both buffers. A plan that's marked `is_disjoint` writes no byte twice.
- Making a plan never panics, and nor does the shortcut that copies a few records without one. The loops that a core runs over its part of a plan always end, and so do the recursions that divide a plan.

**Walks, transforms and folds.** These are about calls that return, too. The results themselves are only tested.
- A transform or a fold accepts just the valid requests. One that's refused, or that has no records, changes no byte and doesn't start computing.
- A walk refuses a short buffer, and starts only if the buffer is long enough and there are records.
- These calls work on one block of a view at a time, called a *tile*. A tile has just the records of its block, and stays inside the buffer. That the tiles cover each record once is only tested.
- A source in the destination's buffer is saved first, unless a check finds that there's no need. When it finds that, it's right: writing one record of the destination can't change the source's record at another index. Acting on the check, and saving a source, are only tested.

The claims are in strided.stet, rearranging.stet, copying.stet, computing.stet and compute/. engine/moves.stet says what they mean by a copy, and the two proofs/ folders have the lemmas.

## What's only tested
- **The bytes of a larger copy.** That's one of 16,384 records or more, or of a megabyte or more, even on one core. The proofs also leave out the code that only such copies reach: engine/streams.stet, shuffles.stet and flips.stet, and most of engine.stet, shifts.stet and in_place.stet. The tests in engine/ put small copies through that code, and compare them with plain ones. On real threads, test/large.stet checks copies of up to 72 MB, and test/generated.stet checks 600 random ones.
- **That a copy as a whole never panics,** however small it is. Its indexes and arithmetic are checked at run time, as is the rule that each wave of a long shift lies apart from its source. So a bug there would panic, and couldn't reach outside a buffer.
- **That a copy on several cores ends as a whole.**
- **Which `Problem` a refusal gives, and the numbers in it.** Only `:needs_copy` and the kinds that `join_records` gives are proved.
- **The limits on the memory of `copy_within`.** tests/memory.tests counts the bytes that it allocates, and test/memory.stet checks the peak of large copies, allowing 8 MB for four cores and their threads.
- **What a walk, a transform or a fold gives your operation, and the bytes that it leaves.** computing.tests cuts small random views into tiles and cores' parts, and compares the outcome with packing first. On real threads, test/generated.stet checks about 450 large random calls, and test/computing.stet checks 16 on one core and on four.
- **That walks, transforms and folds end, never panic and keep to their limits on memory.** computing.tests checks what's saved, and test/computing.stet checks the peak.
- **The speed of jobs with large records.** computing.tests checks that those which repeat aren't copied, and that a fold's tiles stay long. test/large_records.stet times lookups in tables of up to 4 MB, and histograms of up to 1 MB.

The tests in tests/ also compare the calls with a plain model that lists every record.
