# Benchmarks
These were measured on a shared Xeon with four cores and AVX-512, where runs can differ by 2x. To repeat one, build it, as in `stet build bench/main.stet -o tmp/bench`. load.stet times a whole program's mix of jobs.

## Copies
These are GB/s, from main.stet, which takes the side as its argument.

| Copy | 256 × 256 | 4096 × 4096 |
|-|-:|-:|
| Packed to packed | 35 | 26 |
| Transpose, 1-byte records | 16 | 14 |
| Transpose, 4-byte records | 16 | 9 |
| Transpose, 3-byte records | 17 | 16 |
| Transpose in place, 4-byte records | 11 | 9 |
| Mirror each row, 4-byte records | 34 | 25 |
| RGB to BGR | 2.4 | 29 |
| Three planes to RGB pixels | 31 | 28 |
| A 4-byte field of 24-byte records | 8 | 7 |
| As many 4-byte records, reversing 16 or 24 axes of length 2 | 3.2 | 0.4 |

An 8 × 8 block that's in the cache is sliced and copied in about 10 ns. One at a random place in a large frame takes about 80 ns, mostly waiting for memory. Large copies that shuffle small records are fastest with AVX-512, and take up to five times as long with AVX2.

## Walks, transforms and folds
These are milliseconds for 4096 × 4096 floats, from computing.stet.

| Computation | Four cores | One core |
|-|-:|-:|
| Add two matrices, one transposed, by packing it first | 36 | 58 |
| The same, by a transform | 14 | 43 |
| Add a matrix's own transpose to it | 38 | 52 |
| Fold along axis 0 | 5 | 10 |
| Fold along axis 1 | 5 | 21 |
| Fold into one value, which calls the operation for each record | 93 | 93 |
| Walk, transposed | 22 | 24 |

A call takes about a microsecond to start. Counting 16 million values into one histogram takes about 20 ms, whether that's 16 KB or 1 MB.
