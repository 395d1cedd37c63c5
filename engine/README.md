# The engine
This folder carries out copies, once ../copying.stet has checked them. Each list below is in the order that things are tried, and the first that accepts a copy makes it.

A *plan* is a copy's loops, once they're sorted, reversed and merged. It's *disjoint* if its steps show that it writes no byte twice, and *large* if it's disjoint and about a megabyte or more passes through the cache. A *block* is its innermost two loops, and a *slab* is the bytes of one step of its outer loop.

## Between two buffers
`copy_from` and `pack` start here.

1. **unplanned.stet** copies a few records without making a plan.
2. **engine.stet** takes every other copy. It shares a large plan between cores, and gives each part, or the whole of a smaller plan, to serial.stet.

## Within one buffer
`copy_within` starts here.

1. Up to 512 bytes go out to the stack and back, as two copies between buffers.
2. **engine.stet** takes views that lie in separate ranges, as if those were two buffers.
3. **shifts.stet** takes a disjoint plan in which every byte moves the same distance. in_place.stet chooses between this step and the next two.
4. **flips.stet** takes a large flip, unless it has many small slabs.
5. **in_place.stet** takes a large plan whose slabs each read only themselves, or each read the one that's as far from the other end, or that transposes a square matrix.
6. Any other copy saves its source, and is then a copy between buffers.

## On one core
**serial.stet** runs a plan, and also the copies that pack a tile for ../compute. A plan that isn't disjoint has to keep its order, so it goes straight to the last step.

1. **streams.stet** takes part of a large plan whose moves are wide.
2. **large_transposes.stet** takes part of a large transpose of 3, 4, 8 or 16-byte records, and cuts its own tiles. It takes smaller transposes of 3-byte records too.
3. **shuffles.stet** takes part of a large plan whose small records lie close together in both buffers.
4. **listed.stet** takes a plan that has many loops and no long inner one. Before this step, **tiles.stet** cuts the plan into tiles that fit in the cache, if that's worth it. The remaining steps are tried for each block.
5. **block_transposes.stet** takes a block that transposes 1, 2, 4 or 8-byte records.
6. **rows.stet** takes a block whose rows mirror, thin out, repeat or interleave their source.
7. **by_record.stet** takes any block, in order and a record at a time. It also moves the blocks of a shift.

## What they share
| File | What it has |
|-|-|
| plan.stet | Makes a plan, and finds the ranges that it reads and writes. |
| dividing.stet | Divides a plan between cores. |
| slabs.stet | Finds a plan's slabs, and sends it through a temporary buffer. |
| positions.stet | Steps through the positions of a plan's loops. |
| block.stet | Describes a block. |
| lanes.stet | Transposes a square in vector registers, for both kinds of transpose. |
| moves.stet | Says what the claims mean by a copy. The lemmas are in proofs/. |
| helpers.tests | Has the helpers of this folder's tests, and no tests of its own. |
