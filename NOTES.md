# Notes

## Open questions
None.

## Rules that always hold
1. No view ever reaches outside its buffer, whatever numbers I pass.
2. Slicing, flipping, reordering, repeating, selecting a field or joining records shows me just the records that I asked for, in the order that I asked for.
3. A reshape keeps every record in order without copying, or tells me that a copy is needed.
4. I'm told that a copy is needed only when no strides could give me that shape.
5. A copy puts each record at the same index of the destination, and changes no other byte. One that's refused changes nothing.
6. A copy between overlapping views gives the same bytes as copying through a temporary buffer.
7. In a walk, a transform or a fold, my operation meets just the records that I asked for, matched by index, and in the promised order, whatever the strides or the number of cores.
8. A transform or a fold reads everything as it was before the call, however the views overlap, and changes no byte outside the destination's records. One that's refused changes nothing, and never runs my operation.
9. Joining undoes cutting. If I cut any view's records into smaller ones and then join them, I get back the same shape, record size and records.
10. A view that passes the README's check packs to no more bytes than my limit, and one that fails it would have needed more.
11. However large the records are, and however they repeat, my operation meets just those that I asked for, as they were before the call, matched by index and in the promised order.

## Other rules
- An axis of length 0 or 1 always has a stride of 0. A view that's made with no records accepts any offset and strides, and sets them to 0.
- A record or a field has at least one byte. Records have no types, alignment or byte order.
- There's no limit on the number of axes.
- A join drops the last axis, and the others keep their lengths and strides. Each new record is the old ones along that axis, from position 0 upward. Where they don't lie side by side, in order, it fails with `:needs_copy`. A view with no records, or whose last axis has a length of 1, never needs a copy to be joined.
- A join reports `:bad_axis(0)` for a view with no axes, then `:bad_record_size` for a new size of 0 or above 2^56, even with no records, and only then `:needs_copy`. A size that an Int can't hold is reported as the largest Int.
- Repeating can give a view more records than an Int can count. It can still be sliced, read and walked, but `count`, `reshape` and `pack` fail with `:too_large`. `pack` also fails that way if no list could hold its bytes, and otherwise tries to allocate them.
- `reshape` needs every length. There's no -1 for one to be worked out.
- A copy never broadcasts by itself. Call `broadcast` on its source.
- A buffer may be longer than its view's `buffer_size`. A shorter one fails with `:outside_buffer`, even if the view's records would fit.
- The temporary buffers that `copy_within` allocates never add up to more than the range of bytes that its source lies in. Its lists of loops and its tables take a little more.
- A large copy usually shares its work between cores, so a program that uses the package has threads. It stays on one core if its destination's own records overlap or its axes interleave, as with strides of 3 and 2, and so may a copy of just a few rows.
- Where a destination's own records overlap, the last in row-major order wins, in a copy, a transform or a fold.
- A `buffer_size` below 0 or above 2^56 is the caller's mistake, and panics.
- A batch has one or more whole records, and may have just one if they're large. With no records, an operation never runs.
- A walk gives its batches one at a time in row-major order, even if the records can't be counted. It counts as stopped whenever the operation asks to stop, even at the last batch. If the operation fails, the walk ends with that failure.
- A transform or a fold never broadcasts by itself, and its views' record sizes may differ. Along an axis where the destination has a stride of 0, only the last position is computed.
- Each running value of a fold meets its source records once each, from position 0 upward.
- A transform or a fold reports a short buffer first, then a bad axis, and then `:wrong_shape`, with the source's whole shape and the destination's.
- A walk adds about a megabyte at most, or a few records if they're larger. So does a transform or a fold on each core, if its destination could have been cut from a packed array and repeats no records, and each source is in another buffer or a separate range. A transform's source may also be the destination, or another field of its records. Otherwise each view may be saved once: its records or its range, whichever is smaller.
