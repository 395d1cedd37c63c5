// How the vector loops cover a block, by rows or by squares.

part of block

spec fn Block.row(self) -> [Sweep] { [sweep_of(@columns), bytes_of(@width)] }

// Whether the first rows have been written, and nothing else has changed.
pub spec fn Block.has_rows(self, rows: Int, source: [u8], before: [u8], after: [u8]) -> Bool {
  opaque

  is_written(stretch(@start(), sweep_of(@rows), 0, rows, @row()), source, before, after)
}

pub proof fn one_more_row(
  block: Block,
  row: Int,
  source: [u8],
  before: [u8],
  between: [u8],
  after: [u8],
) {
  spec rows = sweep_of(block.rows)
  spec at = stepped(block.start(), rows, row)

  require row >= 0,
    block.columns.to_step == block.width,
    block.has_rows(row, source, before, between)
  require is_gathered(
    at, block.columns.length, block.width, block.columns.from_step, source, between, after,
  )

  claim block.has_rows(row + 1, source, before, after)

  row_is_added(block.start(), rows, sweep_of(block.columns), row, source, before, between, after)
}

proof fn row_is_added(
  start: Move,
  rows: Sweep,
  columns: Sweep,
  row: Int,
  source: [u8],
  before: [u8],
  between: [u8],
  after: [u8],
) {
  spec inner = [columns, bytes_of(columns.to_step)]
  spec at = stepped(start, rows, row)

  require row >= 0,
    columns.length >= 0,
    is_written(stretch(start, rows, 0, row, inner), source, before, between)
  require is_gathered(
    at, columns.length, columns.to_step, columns.from_step, source, between, after,
  )

  claim is_written(stretch(start, rows, 0, row + 1, inner), source, before, after)

  moves.gathered_is_written(at, columns, source, between, after)
  moves.written_further(start, rows, inner, row, row, row + 1, source, before, between, after)
}

// Where the nth byte comes from, if a record is taken from each row in turn.
pub spec fn Block.interleaved_from(self, n: Int, width: Int, rows: Int) -> Int {
  require width >= 1, rows >= 1

  @from_start + n / width / rows * width + n / width % rows * @rows.from_step + n % width
}

pub proof fn interleaved_is_written(
  block: Block,
  width: Int,
  rows: Int,
  source: [u8],
  before: [u8],
  after: [u8],
) {
  spec start = block.to_start

  require block.width == width, block.rows.length == rows, block.rows.to_step == width
  require block.columns.to_step == rows * width, block.columns.from_step == width
  require after.size == before.size,
    every byte in 0..after.size {
      after[byte]
        == if start <= byte < start + block.columns.length * rows * width {
          source.get(block.interleaved_from(byte - start, width, rows))
        } else {
          before.get(byte)
        }
    }

  claim is_written(block.moves(), source, before, after)

  (down, across) = (sweep_of(block.rows), sweep_of(block.columns))
  tops = moves.line(block.start(), across)
  records = moves.along(tops, down)
  all = moves.along(records, bytes_of(width))
  moves.along_size(tops, down)
  prove every n, move in all {
    move.to == start + n and move.from == block.interleaved_from(n, width, rows)
  } by {
    moves.nth_along(records, bytes_of(width), n)
    moves.nth_along(tops, down, n / width)
    prove n / width / rows * (rows * width) + n / width % rows * width == n / width * width
  }

  moves.swapping_keeps_moves(block.start(), across, down, bytes_of(width))
  moves.written_in_any_order(all, block.moves(), source, before, after)
}

// Some rows of a block, which are written a few columns at a time.
pub spec data Strip { start: Move, rows: Sweep, columns: Sweep }

pub spec fn Block.strip(self, row: Int, height: Int) -> Strip {
  Strip {
    start: stepped(@start(), sweep_of(@rows), row),
    rows: Sweep { ..sweep_of(@rows), length: height },
    columns: sweep_of(@columns),
  }
}

pub spec fn Strip.square(self, column: Int, length: Int) -> Strip {
  Strip { ..self, start: stepped(@start, @columns, column), columns: Sweep { ..@columns, length } }
}

spec fn Strip.record(self) -> Sweep { bytes_of(@columns.to_step) }

pub spec fn Strip.has_rows(self, rows: Int, source: [u8], before: [u8], after: [u8]) -> Bool {
  opaque

  is_written(stretch(@start, @rows, 0, rows, [@columns, @record()]), source, before, after)
}

pub spec fn Strip.has_columns(self, columns: Int, source: [u8], before: [u8], after: [u8]) -> Bool {
  opaque

  is_written(stretch(@start, @columns, 0, columns, [@rows, @record()]), source, before, after)
}

pub proof fn strip_begins(strip: Strip, source: [u8], before: [u8]) {
  claim strip.has_rows(0, source, before, before) and strip.has_columns(0, source, before, before)
}

pub proof fn one_more_line(
  square: Strip,
  row: Int,
  source: [u8],
  before: [u8],
  between: [u8],
  after: [u8],
) {
  spec at = stepped(square.start, square.rows, row)
  spec columns = square.columns

  require row >= 0, columns.length >= 0, square.has_rows(row, source, before, between)
  require is_gathered(
    at, columns.length, columns.to_step, columns.from_step, source, between, after,
  )

  claim square.has_rows(row + 1, source, before, after)

  row_is_added(square.start, square.rows, columns, row, source, before, between, after)
}

pub proof fn one_more_square(
  strip: Strip,
  done: Int,
  column: Int,
  length: Int,
  source: [u8],
  before: [u8],
  between: [u8],
  after: [u8],
) {
  spec square = strip.square(column, length)

  require 0 <= column <= done <= column + length, strip.has_columns(done, source, before, between)
  require square.has_rows(strip.rows.length, source, between, after)

  claim strip.has_columns(column + length, source, before, after)

  inner = [strip.rows, strip.record()]
  by_rows = spread([square.start], [strip.rows, square.columns, strip.record()])
  by_columns = spread([square.start], [square.columns, strip.rows, strip.record()])
  moves.swapping_keeps_moves(square.start, strip.rows, square.columns, strip.record())
  moves.written_in_any_order(by_rows, by_columns, source, between, after)
  moves.written_further(
    strip.start,
    strip.columns,
    inner,
    done,
    column,
    column + length,
    source,
    before,
    between,
    after,
  )
}

pub proof fn one_more_strip(
  block: Block,
  done: Int,
  row: Int,
  height: Int,
  source: [u8],
  before: [u8],
  between: [u8],
  after: [u8],
) {
  spec strip = block.strip(row, height)

  require 0 <= row <= done <= row + height, block.columns.to_step == block.width
  require block.has_rows(done, source, before, between)
  require strip.has_columns(block.columns.length, source, between, after)

  claim block.has_rows(row + height, source, before, after)

  rows = sweep_of(block.rows)
  by_rows = spread([strip.start], [strip.rows, strip.columns, strip.record()])
  by_columns = spread([strip.start], [strip.columns, strip.rows, strip.record()])
  moves.swapping_keeps_moves(strip.start, strip.columns, strip.rows, strip.record())
  moves.written_in_any_order(by_columns, by_rows, source, between, after)
  moves.written_further(
    block.start(),
    rows,
    block.row(),
    done,
    row,
    row + height,
    source,
    before,
    between,
    after,
  )
}

pub proof fn reversed_rows_agree(block: Block, other: Block) {
  spec rows = sweep_of(block.rows)

  require other.start() == stepped(block.start(), rows, rows.length - 1)
  require other.sweeps() == block.sweeps().with_item_at(0, moves.reversed(rows))

  claim same_moves(block.moves(), other.moves())

  moves.reversing_keeps_moves(block.start(), block.sweeps(), 0)
}
