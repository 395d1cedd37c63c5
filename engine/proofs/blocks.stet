// How the vector loops cover a block, by rows or by squares.

part of block

spec fn Block.row(self) -> [Sweep] { [sweep_of(@columns), bytes_of(@width)] }

// Whether the first rows have been written, and nothing else has changed.
pub spec fn Block.has_rows(self, rows: Int, source: [u8], before: [u8], after: [u8]) -> Bool {
  opaque

  is_written(stretch(@start(), sweep_of(@rows), 0, rows, @row()), source, before, after)
}

pub proof fn no_rows(block: Block, source: [u8], before: [u8]) {
  claim block.has_rows(0, source, before, before)

  moves.stretch_ends(block.start(), sweep_of(block.rows), block.row(), source, before)
}

pub proof fn all_rows(block: Block, source: [u8], before: [u8], after: [u8]) {
  require block.has_rows(block.rows.length, source, before, after)
  claim is_written(block.moves(), source, before, after)

  moves.stretch_ends(block.start(), sweep_of(block.rows), block.row(), source, before)
}

pub proof fn one_more_row(
  block: Block,
  row: Int,
  source: [u8],
  before: [u8],
  between: [u8],
  after: [u8],
) {
  spec rows = sweep_of(block.rows)
  spec at = stepped(block.start(), rows, row)

  require row >= 0,
    block.columns.to_step == block.width,
    block.has_rows(row, source, before, between)
  require is_gathered(
    at, block.columns.length, block.width, block.columns.from_step, source, between, after,
  )

  claim block.has_rows(row + 1, source, before, after)

  row_is_added(block.start(), rows, sweep_of(block.columns), row, source, before, between, after)
}

proof fn row_is_added(
  start: Move,
  rows: Sweep,
  columns: Sweep,
  row: Int,
  source: [u8],
  before: [u8],
  between: [u8],
  after: [u8],
) {
  spec inner = [columns, bytes_of(columns.to_step)]
  spec at = stepped(start, rows, row)

  require row >= 0,
    columns.length >= 0,
    is_written(stretch(start, rows, 0, row, inner), source, before, between)
  require is_gathered(
    at, columns.length, columns.to_step, columns.from_step, source, between, after,
  )

  claim is_written(stretch(start, rows, 0, row + 1, inner), source, before, after)

  moves.gathered_is_written(at, columns, source, between, after)
  prove moves.line(at, Sweep { ..rows, length: 1 }) == [at]
  moves.written_further(start, rows, inner, row, row, row + 1, source, before, between, after)
}

// Where the nth byte comes from, if a record is taken from each row in turn.
pub spec fn Block.interleaved_from(self, n: Int, width: Int, rows: Int) -> Int {
  require width >= 1, rows >= 1

  @from_start + n / width / rows * width + n / width % rows * @rows.from_step + n % width
}

pub proof fn interleaved_is_written(
  block: Block,
  width: Int,
  rows: Int,
  source: [u8],
  before: [u8],
  after: [u8],
) {
  spec start = block.to_start

  require block.width == width, block.rows.length == rows, block.rows.to_step == width
  require block.columns.to_step == rows * width, block.columns.from_step == width
  require after.size == before.size,
    every byte in 0..after.size {
      after[byte]
        == if start <= byte < start + block.columns.length * rows * width {
          source.get(block.interleaved_from(byte - start, width, rows))
        } else {
          before.get(byte)
        }
    }

  claim is_written(block.moves(), source, before, after)

  (down, across) = (sweep_of(block.rows), sweep_of(block.columns))
  tops = moves.line(block.start(), across)
  records = moves.along(tops, down)
  all = moves.along(records, bytes_of(width))
  moves.along_size(tops, down)
  moves.along_size(records, bytes_of(width))
  prove every n, move in all {
    move.to == start + n and move.from == block.interleaved_from(n, width, rows)
  } by {
    moves.nth_along(records, bytes_of(width), n)
    moves.nth_along(tops, down, n / width)
    prove n / width / rows * (rows * width) + n / width % rows * width == n / width * width
  }

  moves.unbroken_is_written(all, start, source, before, after)
  prove moves.along([block.start()], across) == tops
  prove all == spread([block.start()], [across, down, bytes_of(width)])
  moves.swapping_keeps_moves(block.start(), across, down, bytes_of(width))
  moves.written_in_any_order(all, block.moves(), source, before, after)
}
