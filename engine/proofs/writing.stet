// What a buffer holds once some moves have been made.

part of moves

pub proof fn copied_in_turn(
  a: [Move],
  b: [Move],
  source: [u8],
  before: [u8],
  between: [u8],
  after: [u8],
) {
  require is_copied(a, source, before, between), is_copied(b, source, between, after)
  claim is_copied(a + b, source, before, after)
}

// Whether one run of bytes has been copied, and nothing else has changed.
pub spec fn is_run_copied(at: Move, width: Int, source: [u8], before: [u8], after: [u8]) -> Bool {
  after.size == before.size and every byte in 0..after.size {
    after[byte]
      == if at.to <= byte < at.to + width {
        source.get(at.from + byte - at.to)
      } else {
        before.get(byte)
      }
  }
}

pub proof fn run_is_copied(at: Move, width: Int, source: [u8], before: [u8], after: [u8]) {
  require is_run_copied(at, width, source, before, after)

  spec run = line(at, bytes_of(width))
  claim is_copied(run, source, before, after)

  prove every byte in 0..after.size { after[byte] == byte_after(run, source, before, byte) } by {
    if at.to <= byte < at.to + width { prove run[byte - at.to].to == byte }
  }
}

pub proof fn one_more_run(
  done: [Move],
  at: Move,
  width: Int,
  source: [u8],
  before: [u8],
  between: [u8],
  after: [u8],
) {
  require is_copied(along(done, bytes_of(width)), source, before, between)
  require is_run_copied(at, width, source, between, after)
  claim is_copied(along(done + [at], bytes_of(width)), source, before, after)

  run_is_copied(at, width, source, between, after)
  copied_in_turn(
    along(done, bytes_of(width)),
    line(at, bytes_of(width)),
    source,
    before,
    between,
    after,
  )
}

// The positions of two loops that come before a row and a column.
pub spec fn grid_before(start: Move, rows: Sweep, columns: Sweep, row: Int, column: Int) -> [Move] {
  opaque

  along(line(start, Sweep { ..rows, length: row }), columns)
    + line(stepped(start, rows, row), Sweep { ..columns, length: column })
}

pub proof fn grid_ends(start: Move, rows: Sweep, columns: Sweep, inner: Sweep) {
  spec all = grid_before(start, rows, columns, rows.length, 0)
  claim grid_before(start, rows, columns, 0, 0).is_empty()
  claim all == spread([start], [rows, columns])
  claim along(all, inner) == spread([start], [rows, columns, inner])
}

pub proof fn next_column(start: Move, rows: Sweep, columns: Sweep, row: Int, column: Int) {
  require column >= 0

  spec first = stepped(start, rows, row)
  claim grid_before(start, rows, columns, row, column + 1)
    == grid_before(start, rows, columns, row, column) + [stepped(first, columns, column)]
}

pub proof fn next_row(start: Move, rows: Sweep, columns: Sweep, row: Int) {
  require row >= 0
  claim grid_before(start, rows, columns, row + 1, 0)
    == grid_before(start, rows, columns, row, columns.length)
}

proof fn source_in_shifted(all: [Move], base: Move, byte: Int) {
  claim if source_of(all, byte - base.to) is some(from) {
    source_of(shifted(all, base), byte) == from + base.from
  } else {
    source_of(shifted(all, base), byte) is none
  }

  if all.size > 0 { source_in_shifted(all[..all.size - 1], base, byte) }
}

// A copy between parts of two buffers is one between the whole buffers.
pub proof fn copied_in_parts(all: [Move], parts: Extent, source: [u8], before: [u8], after: [u8]) {
  spec base = Move { to: parts.to_start, from: parts.from_start }

  require after.size == before.size, parts.fits(before.size, source.size)
  require base.to <= parts.to_end,
    base.from <= parts.from_end,
    every move in all { parts.has(plus(move, base)) }
  require is_copied(
    all,
    source[base.from..parts.from_end],
    before[base.to..parts.to_end],
    after[base.to..parts.to_end],
  )
  require after[..base.to] == before[..base.to], after[parts.to_end..] == before[parts.to_end..]

  claim is_copied(shifted(all, base), source, before, after)

  prove every byte in 0..after.size {
    after[byte] == byte_after(shifted(all, base), source, before, byte)
  } by {
    source_in_shifted(all, base, byte)
  }
}

// The same for parts that begin with the first move.
pub proof fn copied_in_slices(
  start: Move,
  sweeps: [Sweep],
  source: [u8],
  before: [u8],
  after: [u8],
) {
  spec zero = Move { to: 0, from: 0 }
  spec all = spread([zero], sweeps)

  require 0 <= start.to <= before.size, after.size == before.size, 0 <= start.from <= source.size
  require is_copied(all, source[start.from..], before[start.to..], after[start.to..])
  require after[..start.to] == before[..start.to],
    extent_of(zero, sweeps).fits(before.size - start.to, source.size - start.from)

  claim is_copied(spread([start], sweeps), source, before, after)

  moves_are_in_extent(zero, sweeps)
  spread_shifted([zero], sweeps, start)
  copied_in_parts(
    all,
    Extent {
      to_start: start.to,
      to_end: before.size,
      from_start: start.from,
      from_end: source.size,
    },
    source,
    before,
    after,
  )
}

// Whether two lists of moves write the same values to the same bytes.
spec fn bring_same_values(a: [Move], a_source: [u8], b: [Move], b_source: [u8]) -> Bool {
  a.size == b.size and every n in 0..a.size {
    a[n].to == b[n].to and a_source.get(a[n].from) == b_source.get(b[n].from)
  }
}

proof fn same_byte_after(
  a: [Move],
  a_source: [u8],
  b: [Move],
  b_source: [u8],
  before: [u8],
  byte: Int,
) {
  require bring_same_values(a, a_source, b, b_source)
  claim byte_after(a, a_source, before, byte) == byte_after(b, b_source, before, byte)

  if a.size > 0 {
    same_byte_after(a[..a.size - 1], a_source, b[..b.size - 1], b_source, before, byte)
  }
}

pub proof fn copied_from_elsewhere(
  a: [Move],
  a_source: [u8],
  b: [Move],
  b_source: [u8],
  before: [u8],
  after: [u8],
) {
  require bring_same_values(a, a_source, b, b_source), is_copied(a, a_source, before, after)
  claim is_copied(b, b_source, before, after)

  prove every byte in 0..after.size { after[byte] == byte_after(b, b_source, before, byte) } by {
    same_byte_after(a, a_source, b, b_source, before, byte)
  }
}
