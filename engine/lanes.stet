// Transposes squares of records that are held in vectors.
//
// Each of n vectors of `size` bytes holds one or more lanes of n records, so the same lane of them
// all is a square.

// Interleaving the first half of the lines with the second, log2(n) times, transposes them.
pub inline fn transpose<size, width, n>(edit lines: [[u8; size]; n]) {
  spec lane = n * width
  claim every i in 0..n {
    every k in 0..size {
      lines[i][k] == (old lines)[k % lane / width][k / lane * lane + i * width + k % width]
    }
  }

  spec var ways = 1
  for round in 0..u32(n).trailing_zeros() {
    invariant ways == 1 << round and is_mixed<size, width, n>(lines, old lines, ways)

    var mixed = [[u8(0); size]; n]
    for i in 0..n / 2 {
      invariant every j in 0..2 * i {
        every k in 0..size { mixed[j][k] == mixed_byte<size, width, n>(lines, 2, j, k) }
      }

      mixed[2 * i] = interleave<size, width, n, 0>(lines[i], lines[n / 2 + i])
      mixed[2 * i + 1] = interleave<size, width, n, n / 2>(lines[i], lines[n / 2 + i])
    }

    prove every i in 0..n {
      every k in 0..size {
        mixed[i][k] == mixed_byte<size, width, n>(old lines, 2 * ways, i, k)
      }
    } by {
      ways_double<size, width, n>(ways, i, k)
    }

    spec ways *= 2
    lines = copy mixed
  }
}

// Takes records from a and b in turn, from record `first` of each lane on. It's one instruction.
inline fn interleave<size, width, n, first>(a: [u8; size], b: [u8; size]) -> [u8; size] {
  lane = n * width
  var mixed = [u8(0); size]
  for k in 0..size {
    source = k / lane * lane + (first + k % lane / (2 * width)) * width + k % width
    mixed[k] = if k / width % 2 == 0 { a[source] } else { b[source] }
  }

  mixed
}

// Whether each line has records from so many of the first lines in turn.
spec fn is_mixed<size, width, n>(
  lines: [[u8; size]; n],
  first: [[u8; size]; n],
  ways: Int,
) -> Bool {
  ways >= 1 and every i in 0..n {
    every k in 0..size { lines[i][k] == mixed_byte<size, width, n>(first, ways, i, k) }
  }
}

spec fn mixed_byte<size, width, n>(lines: [[u8; size]; n], ways: Int, i: Int, k: Int) -> u8? {
  require ways >= 1

  (line, byte) = origin<width, n>(ways, i, k)
  (try lines.get(line)).get(byte)
}

// The line and the byte that byte k of line i then came from.
spec fn origin<width, n>(ways: Int, i: Int, k: Int) -> (Int, Int) {
  opaque

  require ways >= 1

  lane = n * width
  (line, record) = record_origin(n, ways, i, k % lane / width)
  (line, k / lane * lane + record * width + k % width)
}

spec fn record_origin(n: Int, ways: Int, line: Int, record: Int) -> (Int, Int) {
  opaque

  require ways >= 1

  (record % ways * (n / ways) + line / ways, line % ways * (n / ways) + record / ways)
}

proof fn ways_double<size, width, n>(ways: Int, i: Int, k: Int) {
  require ways is 1 | 2 | 4 | 8, ways < n, 0 <= i < n, 0 <= k < size

  spec last = origin<width, n>(2, i, k)
  claim 0 <= last.0 < n and 0 <= last.1 < size
  claim origin<width, n>(ways, last.0, last.1) == origin<width, n>(2 * ways, i, k)

  lane = n * width
  record_ways_double<n>(ways, i, k % lane / width)
}

proof fn record_ways_double<n>(ways: Int, line: Int, record: Int) {
  require ways is 1 | 2 | 4 | 8, ways < n, 0 <= line < n, 0 <= record < n

  spec last = record_origin(n, 2, line, record)
  claim 0 <= last.0 < n and 0 <= last.1 < n
  claim record_origin(n, ways, last.0, last.1) == record_origin(n, 2 * ways, line, record) by {
    cases record
  }
}
