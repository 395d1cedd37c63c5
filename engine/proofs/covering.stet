// Covering a copy with pieces that are written in any order, and may overlap.

part of moves

pub proof fn copied_is_written(all: [Move], source: [u8], before: [u8], after: [u8]) {
  require is_copied(all, source, before, after)
  claim is_written(all, source, before, after)
}

// If no byte is written twice, there's only one way to write them.
pub proof fn written_is_copied(all: [Move], source: [u8], before: [u8], after: [u8]) {
  require is_written(all, source, before, after), is_rising(all)
  claim is_copied(all, source, before, after)
}

pub proof fn written_in_any_order(a: [Move], b: [Move], source: [u8], before: [u8], after: [u8]) {
  require is_written(a, source, before, after), same_moves(a, b)
  claim is_written(b, source, before, after)
}

// The moves at positions first..stop of a loop.
pub spec fn stretch(start: Move, sweep: Sweep, first: Int, stop: Int, inner: [Sweep]) -> [Move] {
  spread(line(stepped(start, sweep, first), Sweep { ..sweep, length: stop - first }), inner)
}

pub proof fn nothing_is_written(inner: [Sweep], source: [u8], before: [u8]) {
  claim is_written(spread([], inner), source, before, before) and spread([], inner).is_empty()
}

proof fn stretch_in_two(start: Move, sweep: Sweep, at: Int, stop: Int, inner: [Sweep]) {
  require 0 <= at <= stop
  claim stretch(start, sweep, 0, stop, inner)
    == stretch(start, sweep, 0, at, inner) + stretch(start, sweep, at, stop, inner)

  line_in_two(start, Sweep { ..sweep, length: stop }, at)
  spread_joined(
    line(start, Sweep { ..sweep, length: at }),
    line(stepped(start, sweep, at), Sweep { ..sweep, length: stop - at }),
    inner,
  )
}

// A stretch that starts among the positions that are done adds to them.
pub proof fn written_further(
  start: Move,
  sweep: Sweep,
  inner: [Sweep],
  done: Int,
  first: Int,
  stop: Int,
  source: [u8],
  before: [u8],
  between: [u8],
  after: [u8],
) {
  require 0 <= first <= done <= stop
  require is_written(stretch(start, sweep, 0, done, inner), source, before, between)
  require is_written(stretch(start, sweep, first, stop, inner), source, between, after)
  claim is_written(stretch(start, sweep, 0, stop, inner), source, before, after)

  (a, b) = (stretch(start, sweep, 0, done, inner), stretch(start, sweep, first, stop, inner))
  all = stretch(start, sweep, 0, stop, inner)
  prove is_among(a, all) by { stretch_in_two(start, sweep, done, stop, inner) }
  prove is_among(stretch(start, sweep, 0, first, inner), a) by {
    stretch_in_two(start, sweep, first, done, inner)
  }
}

// Whether records that are `step` apart have been put side by side, and nothing else has changed.
pub spec fn is_gathered(
  at: Move,
  records: Int,
  width: Int,
  step: Int,
  source: [u8],
  before: [u8],
  after: [u8],
) -> Bool {
  width >= 1 and after.size == before.size and every byte in 0..after.size {
    after[byte]
      == if at.to <= byte < at.to + records * width {
        source.get(at.from + (byte - at.to) / width * step + (byte - at.to) % width)
      } else {
        before.get(byte)
      }
  }
}

pub proof fn gathered_is_written(
  at: Move,
  columns: Sweep,
  source: [u8],
  before: [u8],
  after: [u8],
) {
  spec width = columns.to_step
  spec all = spread([at], [columns, bytes_of(width)])

  require columns.length >= 0,
    is_gathered(at, columns.length, width, columns.from_step, source, before, after)

  claim is_written(all, source, before, after)

  along_size(line(at, columns), bytes_of(width))
  prove every n, move in all {
    move.to == at.to + n and move.from == at.from + n / width * columns.from_step + n % width
  } by {
    nth_along(line(at, columns), bytes_of(width), n)
  }

  unbroken_is_written(all, at.to, source, before, after)
}

pub proof fn unbroken_is_written(all: [Move], start: Int, source: [u8], before: [u8], after: [u8]) {
  require after.size == before.size, every n, move in all { move.to == start + n }
  require every byte in 0..after.size {
    after[byte]
      == if start <= byte < start + all.size {
        source.get(all[byte - start].from)
      } else {
        before.get(byte)
      }
  }

  claim is_written(all, source, before, after)
}

pub proof fn one_more_stop(
  done: [Move],
  at: Move,
  inner: [Sweep],
  source: [u8],
  before: [u8],
  between: [u8],
  after: [u8],
) {
  require is_written(spread(done, inner), source, before, between)
  require is_written(spread([at], inner), source, between, after)
  claim is_written(spread(done + [at], inner), source, before, after)

  spread_joined(done, [at], inner)
}
