# Notes

## Open questions
- **What should a copy do when the destination's own records overlap,** as a repeated view's do? SPEC.md doesn't say. For now it acts as if the records were written in row-major order, so the last one wins. Each record is written unless its axis has a stride of 0, so the time follows the number of records and not the buffer's size: 33 axes of length 2 and stride 1 cover 34 bytes, and take about 20 s. The other choice would be to refuse it.
- **Should `pack` and `reshape_or_copy` take a limit on what they allocate?** For now they try any size that a list could have, so packing one byte that's repeated 2^44 times ends the whole program, out of memory. A caller whose shapes come from outside has to check `count()` first. The other choice would be a limit, past which they fail with `:too_large`.
- **Should `reshape` answer for a view with more records than an Int can count?** SPEC.md says that it either succeeds or asks for a copy. For now it fails with `:too_large`, even for the view's own shape. The other choice would be to compare the shapes without counting.
- **Should a `buffer_size` below 0 or above 2^56 fail with a `Problem`?** For now it's a `Size`, so the caller panics. A real buffer's size always fits, but one that's read from a file may not.

## Rules that always hold
1. No view ever reaches outside its buffer, whatever numbers I pass.
2. Slicing, flipping, reordering, repeating or selecting a field shows me just the records that I asked for, in the order that I asked for.
3. A reshape keeps every record in order without copying, or tells me that a copy is needed.
4. I'm told that a copy is needed only when no strides could give me that shape.
5. A copy puts each record at the same index of the destination, and changes no other byte. One that's refused changes nothing.
6. A copy between overlapping views gives the same bytes as copying through a temporary buffer.

## Other rules
- An axis of length 0 or 1 always has a stride of 0. A view that's made with no records accepts any offset and strides, and sets them to 0.
- A record or a field has at least one byte. Records have no types, alignment or byte order.
- There's no limit on the number of axes.
- Repeating can give a view more records than an Int can count. It can still be sliced and read, but `count`, `reshape` and `pack` fail with `:too_large`. `pack` also fails that way if no list could hold its bytes, and otherwise tries to allocate them.
- `reshape` needs every length. There's no -1 for one to be worked out.
- A copy never broadcasts by itself. Call `broadcast` on its source.
- A buffer may be longer than its view's `buffer_size`. A shorter one fails with `:outside_buffer`, even if the view's records would fit.
- The temporary buffers that `copy_within` allocates never add up to more than the range of bytes that its source lies in. Its lists of loops and its tables take a little more.
- A large copy usually shares its work between cores, so a program that uses the package has threads. It stays on one core if its destination's own records overlap or its axes interleave, as with strides of 3 and 2, and so may a copy of just a few rows.
