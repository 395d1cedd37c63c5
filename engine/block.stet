// The innermost two loops of a copy, which run together.

part proofs/blocks

import ./moves {
  Move, Sweep, bytes_of, is_gathered, is_written, same_moves, spread, stepped, stretch,
}
import ./plan { Count, Loop, cache_line, sweep_of }

// Moves `width` bytes at each position of the two loops.
pub data Block { to_start: Size, from_start: Size, width: Count, rows: Loop, columns: Loop }
  where rows.hop == 1 and columns.hop == 1

pub spec fn Block.start(self) -> Move { Move { to: @to_start, from: @from_start } }

pub spec fn Block.sweeps(self) -> [Sweep] {
  [sweep_of(@rows), sweep_of(@columns), bytes_of(@width)]
}

pub spec fn Block.records(self) -> [Move] {
  spread([@start()], [sweep_of(@rows), sweep_of(@columns)])
}

pub spec fn Block.moves(self) -> [Move] { spread([@start()], @sweeps()) }

pub proof fn inside_if_extent_fits(block: Block, to_size: Size, from_size: Size) {
  require block.width >= 1, moves.extent_of(block.start(), block.sweeps()).fits(to_size, from_size)

  spec (rows, columns) = (sweep_of(block.rows), sweep_of(block.columns))
  claim moves.to_back(rows) + moves.to_back(columns) <= block.to_start
  claim block.to_start + moves.to_ahead(rows) + moves.to_ahead(columns) + block.width <= to_size
  claim moves.from_back(rows) + moves.from_back(columns) <= block.from_start
  claim block.from_start + moves.from_ahead(rows) + moves.from_ahead(columns) + block.width
    <= from_size
}

// Whether all four corners are inside each buffer. A function that requires this is checked once,
// and then needs no check for each move.
pub inline fn Block.is_inside(self, to_size: Size, from_size: Size) -> Bool {
  (rows, columns) = (@rows.length - 1, @columns.length - 1)
  corners_fit(@to_start, rows * @rows.to_step, columns * @columns.to_step, to_size - @width)
    and corners_fit(
      @from_start,
      rows * @rows.from_step,
      columns * @columns.from_step,
      from_size - @width,
    )
}

inline fn corners_fit(start: Int, down: Int, across: Int, last: Int) -> Bool {
  start + min(down, 0) + min(across, 0) >= 0 and start + max(down, 0) + max(across, 0) <= last
}

pub inline fn Block.to_at(self, row: Int, column: Int) -> Int {
  @to_start + row * @rows.to_step + column * @columns.to_step
}

pub inline fn Block.from_at(self, row: Int, column: Int) -> Int {
  @from_start + row * @rows.from_step + column * @columns.from_step
}

// The same moves, starting from the last row.
pub fn Block.with_rows_reversed(self) -> Block {
  claim same_moves(result.moves(), @moves())

  last = @rows.length - 1
  rows = Loop { ..@rows, to_step: -@rows.to_step, from_step: -@rows.from_step }
  reversed = Block { ..self, to_start: @to_at(last, 0), from_start: @from_at(last, 0), rows }
  proof reversed_rows_agree(self, reversed)
  reversed
}

// Whether each row is unbroken in the destination, and has this step in the source.
pub spec fn Block.is_gather(self, width: Int, step: Int) -> Bool {
  @width == width and @columns.to_step == width and @columns.from_step == step
}

// Whether each row is unbroken in the destination, and each column in the source.
pub fn Block.is_transpose(self) -> Bool {
  @columns.to_step == @width and @rows.from_step.abs() == @width
}

// Asks for all the cache lines of a transpose at once. Its runs are too short and too far apart for
// the processor to guess them, so it would otherwise wait for them a few at a time.
pub fn Block.prefetch(self, to: [u8], from: [u8]) {
  lowest_row = if @rows.from_step < 0 { @rows.length - 1 } else { 0 }
  for column in 0..@columns.length {
    prefetch_run(from, @from_at(lowest_row, column), @rows.length * @width)
  }

  for row in 0..@rows.length { prefetch_run(to, @to_at(row, 0), @columns.length * @width) }
}

inline fn prefetch_run(buffer: [u8], start: Int, size: Int) {
  for at in start..start + size by cache_line { buffer.prefetch(at) }
  buffer.prefetch(start + size - 1)
}
