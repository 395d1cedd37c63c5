# Reviews

## 2027-01-07, at 988388b
**No bug found.**

### What I tried
All of it ran in programs that add the package as a user would, on four cores with AVX-512. I didn't try the code for other processors.
- **Wrong bytes.** I compared copies, joins, transforms, folds and walks with plain versions, for about 10,000 random pairs of views of a megabyte or more, and 360,000 smaller pairs. They had records of 1 to 800,000 bytes, up to 22 axes, gaps, flips, repeats, shifts, and destinations whose records overlap or interleave. Sources were in the same buffer and in another. None differed or panicked, and none took over 250 ms.
- **Memory.** 2,500 random flips, shifts and square transposes in place, and transforms, folds and walks, each over a 64 MB array in its own process. None added more than 8 MB to the peak, beyond the quarter that a shift may save.
- **Edges.** Views with more records than an Int can count, 20,000 axes, empty views with huge lengths, and joins to sizes of 2^56 and one more. Joins of a last axis that's flipped, stepped, repeated or a sliding window. An operation that panics in a large transform. README.md's three examples.

### For the owner to decide
These are as README.md or NOTES.md describes them, but could hurt a user. The first four were settled in the ticket on computing, so only the advice in the first is new.
- **`pack` can end the program, and checking `count()` isn't enough to prevent it,** though README.md advises just that. `View(2 << 20, 1, 0, [1 << 20, 1 << 20], [1, 1]).join_records()` is about a million sliding windows over 2 MB. Its `count()` is 1,048,576, and packing it runs out of memory. The number to check is the count times `record_size`.
- **A destination whose records overlap can take very long.** Copying into 30 axes of length 2 and stride 1, which cover 31 bytes, took 7 s, and each further axis doubles the work.
- **A `buffer_size` of -1 panics,** where other bad numbers fail with a `Problem`.
- **`reshape` refuses a view with more records than an Int can count,** even for its own shape.
- **A view accepts the wrong buffer if it's long enough,** and reads that one without warning.
- **`join_records` fails with `:needs_copy`** for a last axis that's flipped, stepped or repeated. That's still the open question in NOTES.md. I'd keep it, since the other choice gives bytes that weren't asked for.

README.md doesn't mention one cost: a fold into one large record is slower for each source record. A histogram of 16 million values took 0.11 s with a running value of 16 KB, and 0.9 s with one of 512 KB or more. A walk counted them in 0.02 s.

## 2027-01-07, at fc62848
**No bug found.** This second review looked where the one above didn't.

### What I tried
All but the project's own benchmarks ran in programs that add the package as a user would.
- **Without AVX-512.** I compared copies, packs, transforms, folds and walks with plain versions in a build for AVX2, on about 4,000 random pairs of views of a megabyte or more and 245,000 smaller pairs, with `STET_CORES` at 1, 2, 3, 64 or unset. None differed or panicked. In the benchmarks, AVX2 took at most 4.3 times as long, within README.md's five.
- **Buffers over 4 GB.** Transposes, flips, shifts, color planes and records of 2.4 GB, in copies, transforms, folds and a walk over 4.9 GB. Every sampled byte was right. In place, only the quarter turn raised the peak memory, as README.md says.
- **Several callers at once.** 1,250 large random pairs from four threads, from a parallel loop and from isolated tasks, and a large copy inside a transform's own operation. All were right. A task's CPU limit stops a fold of 2^50 passes on time.
- **Slow layouts.** I timed 19,000 random calls on 4 to 12 MB of records, with steps, gaps, repeats and sliding windows. The worst took 27 ns for each record, or each 16 bytes of a longer one.
- **Ending a walk early.** Stopping or failing at each batch of four large walks ended it there, and a stopped walk had seen the right bytes.
- **Shipping.** `stet prove deps` and `stet release` pass in a user's project, and that release was right on 21,500 more pairs.

I didn't run it on ARM, on x86 without AVX2, or as JavaScript or Wasm. It builds for Wasm.

### For the owner to decide
The list above still stands, and README.md still advises checking only `count()` before `pack`. One more cost isn't in README.md: **a large record that's broadcast as a source is copied again for every index.** Looking up 262,144 bytes in a table passed that way took 1 ms with a table of 256 bytes, and 480 ms with one of 256 KB. An operation that captures its table avoids the copies.
