# Notes

## Open questions
None.

## Rules that always hold
1. No view ever reaches outside its buffer, whatever numbers I pass.
2. Slicing, flipping, reordering, repeating, selecting a field or joining records shows me just the records that I asked for, in the order that I asked for.
3. A reshape keeps every record in order without copying, or tells me that a copy is needed. It tells me that only when no strides could give me that shape.
4. A copy puts each record at the same index of the destination, and changes no other byte. Where the views overlap, it gives the same bytes as copying through a temporary buffer. One that's refused changes nothing.
5. In a walk, a transform or a fold, my operation meets just the records that I asked for, as they were before the call, matched by index and in the promised order. That holds however large the records are, however they repeat or overlap, and whatever the strides or the number of cores.
6. A transform or a fold changes no byte outside the destination's records. One that's refused changes nothing, and never runs my operation.
7. Joining undoes cutting. If I cut any view's records into smaller ones and then join them, I get back the same shape, record size and records.
8. A view that passes the README's check packs to no more bytes than my limit, and one that fails it would have needed more.

## Other rules
- An axis of length 0 or 1 always has a stride of 0. A view that's made with no records accepts any offset and strides, and sets them to 0.
- A record or a field has at least one byte. Records have no types, alignment or byte order.
- There's no limit on the number of axes.
- A join keeps the lengths and strides of the other axes. A view with no records, or whose last axis has a length of 1, never needs a copy to be joined.
- A join reports `:bad_axis(0)` for a view with no axes, then `:bad_record_size` for a new size of 0 or above 2^56, even with no records, and only then `:needs_copy`. A size that an Int can't hold is reported as the largest Int.
- `pack` fails with `:too_large` if no list could hold its bytes.
- `reshape` needs every length. There's no -1 for one to be worked out.
- A copy, a transform or a fold never broadcasts by itself. Call `broadcast` on its source.
- A buffer that's shorter than its view's `buffer_size` fails with `:outside_buffer`, even if the view's records would fit.
- The temporary buffers that `copy_within` allocates never add up to more than the range of bytes that its source lies in. Its lists of loops and its tables take a little more.
- A large copy stays on one core if its destination's own records overlap or its axes interleave, as with strides of 3 and 2, and so may a copy of just a few rows.
- A walk gives its batches one at a time. It counts as stopped whenever the operation asks to stop, even at the last batch.
- A transform or a fold reports a short buffer first, then a bad axis, and then `:wrong_shape`, with the source's whole shape and the destination's.
