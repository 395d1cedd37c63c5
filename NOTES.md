# Notes

## Open questions
- **What should a copy do when the destination's own records overlap,** as a repeated view's do? SPEC.md doesn't say. For now it acts as if the records were written in row-major order, so the last one wins. The other choice would be to refuse it.

## Rules that always hold
1. No view ever reaches outside its buffer, whatever numbers I pass.
2. Slicing, flipping, reordering, repeating or selecting a field shows me just the records that I asked for, in the order that I asked for.
3. A reshape keeps every record in order without copying, or tells me that a copy is needed.
4. I'm told that a copy is needed only when no strides could give me that shape.
5. A copy puts each record at the same index of the destination, and changes no other byte. One that's refused changes nothing.
6. A copy between overlapping views gives the same bytes as copying through a temporary buffer.
