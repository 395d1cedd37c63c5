# strided
Views of many-dimensional arrays of records over one byte buffer. You can slice, flip, transpose, repeat and reshape a view, or select one field of every record, and get another view of the same bytes.

A view is an offset, plus a length and a stride in bytes for each axis. It holds no bytes, so any number of views can describe one buffer, and you pass that buffer to the calls that read or write.

Add the package with `stet add DIR local/strided`, where DIR is this folder.

```stet
import local/strided { Field, View }

fn main() {
  var buffer = copy "a1b2c3d4e5f6".bytes
  grid = View.packed(buffer.size, record_size: 2, shape: [2, 3])
  letters = grid.field(Field { offset: 0, size: 1 })
  Console.print(letters.transpose().pack(buffer).utf8_lossy())  // adbecf

  grid.copy_within(edit buffer, grid.flip(1))  // The views may overlap.
  Console.print(buffer.utf8_lossy())  // c3b2a1f6e5d4
}
```
demo/main.stet shows more. Build it with `stet build demo/main.stet -o tmp/demo`.

## Calls
Axes and positions count from 0. One that's out of range fails with a `Problem`, and is never wrapped or cut to fit.

| To make a view | |
|-|-|
| `View.packed(buffer_size, record_size, shape, offset = 0)` | Records side by side in row-major order, as in C. |
| `View(buffer_size, record_size, offset, shape, strides)` | Any strides, including negative ones and 0. |
| `slice(axis, start, stop, step = 1)` | Keeps a range of one axis. To step backward, flip it first. |
| `pick(axis, position)` | Keeps one position, and drops the axis. |
| `flip(axis)` | Reverses one axis. |
| `transpose()`, `swap_axes(a, b)`, `permute(order)` | Reorder the axes. |
| `repeat(axis, times)`, `broadcast(shape)` | Repeat the view along a new axis, or to fill a shape by NumPy's rule. |
| `field(Field { offset, size })` | Selects part of every record. |
| `split_records(size)` | Cuts each record into smaller ones, along a new last axis. |
| `reshape(shape)` | Keeps the records in row-major order, or fails with `:needs_copy`. |

| To use one | |
|-|-|
| `shape()`, `strides()`, `rank()`, `count()`, `is_empty()`, `offset_of(index)` | Describe it, as do the fields `offset`, `record_size` and `buffer_size`. |
| `get(buffer, index)`, `set(edit buffer, index, record)` | Read or write one record's bytes. |
| `to.copy_from(edit buffer, from, from_buffer)` | Copies from a view of another buffer, with the same shape and record size. |
| `to.copy_within(edit buffer, from)` | Copies from a view of the same buffer, as if through a temporary one. |
| `pack(buffer)` | Returns the records in a new buffer, in row-major order. |
| `reshape_or_copy(buffer, shape)` | Returns `:shared(view)` if strides can do it, and otherwise `:copied(view, new_buffer)`. |

A view knows only its buffer's size, so nothing stops you from passing another buffer that's long enough.

## Speed
A copy sorts its loops to follow the destination, merges those that adjoin, and moves each unbroken stretch at once. Transposes go by tiles, and common patterns use vector instructions.
- **Small copies** aren't planned, and a view of up to four axes is sliced without allocating. `slice`, `pick`, `flip`, `get`, `set`, `pack` and `copy_from` are inlined, so an 8 × 8 block that's in the cache is sliced and copied in about 10 ns. One at a random place in a large frame takes about 80 ns, mostly waiting for memory.
- **Copies of about a megabyte or more run on several cores,** with the same result. Set `STET_CORES=1` to keep a program on one. Those that shuffle small records are fastest with AVX-512, and take up to five times as long with AVX2.
- **`copy_within` needs no temporary copy of its source** if the views lie in separate ranges, or if one is the other shifted and its records don't overlap. Nor does it for a large flip, a mirror or other change within each row, or the transpose of a square matrix. Those use about half a megabyte on each core, or one row if that's more. A shift on several cores saves the edges of their parts, which is at most about a quarter of it.

These are GB/s on a shared Xeon with four cores and AVX-512, where runs can differ by 2x. To repeat them, build bench/main.stet as the demo is built, and pass it the side. bench/load.stet times a whole program's mix of jobs.

| Copy | 256 × 256 | 4096 × 4096 |
|-|-:|-:|
| Packed to packed | 35 | 26 |
| Transpose, 1-byte records | 16 | 14 |
| Transpose, 4-byte records | 16 | 9 |
| Transpose, 3-byte records | 17 | 16 |
| Transpose in place, 4-byte records | 11 | 9 |
| Mirror each row, 4-byte records | 34 | 25 |
| RGB to BGR | 2.4 | 29 |
| Three planes to RGB pixels | 31 | 28 |
| A 4-byte field of 24-byte records | 8 | 7 |
| As many 4-byte records, reversing 16 or 24 axes of length 2 | 3.2 | 0.4 |

## What's proved
- No view reaches outside its buffer, however it was made. `get` and `set` read and write exactly the record at their index.
- If a view has any records, `View(…)` accepts it exactly when it fits, and keeps the offset and every stride that's ever taken.
- `slice`, `pick`, `flip`, `transpose`, `swap_axes`, `permute`, `repeat`, `field` and `split_records` accept every valid request, and give exactly the records that were asked for. So does `broadcast` when it succeeds.
- A reshape that succeeds has the shape that you asked for, and the same records in the same order.
- None of those calls panics, whatever numbers it's given, as long as `buffer_size` is a `Size`.
- A copy that's refused changes nothing.

## What's only tested
These are compared with a plain model that lists every record (tests/model.tests). The tests in engine/ put small copies through the code for large ones, and test/large.stet checks copies of up to 72 MB on real threads.
- A copy moves the right bytes and changes no others, and one between overlapping views gives the same bytes as going through a temporary buffer. That its loops stay inside the buffers is checked at run time.
- A reshape asks for a copy only when no strides would do.
- `pack` and `reshape_or_copy` give the right bytes, `View.packed` chooses row-major strides, and `broadcast` accepts just the shapes that it should.
