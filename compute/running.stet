// Carries out a job on one core, a tile at a time. Each tile is read before it's written.

part of strided

// The room for a packed tile of the destination and of each source, which is used again and again.
data Scratch { values: List<u8> = [], first: List<u8> = [], second: List<u8> = [] }

fn Job.run(self, edit buffer: [u8], grain: Size, operation: pure fn(edit [u8], [u8], [u8])) {
  access = @access()
  var at = Cursor(@shape(), @tiling(access, grain)), scratch = Scratch {}
  loop {
    if access.to is :either and at.batches(@to) is some(batches) {
      @edit_in_place(edit at, batches, edit buffer, edit scratch, operation)
    } else {
      @edit_copy(edit at, edit buffer, edit scratch, operation)
    }

    if not at.next_tile() { return }
  }
}

// Makes a transform's one pass over a tile, whose batches are in the destination's buffer.
inline fn Job.edit_in_place(
  self,
  edit at: Cursor,
  batches: Batches,
  edit buffer: [u8],
  edit scratch: Scratch,
  operation: pure fn(edit [u8], [u8], [u8]),
) {
  first = at.load_apart(@sources.get(0), buffer, edit scratch.first)
  second = at.load_apart(@sources.get(1), buffer, edit scratch.second)
  run_tile(
    edit at,
    batches,
    edit buffer,
    first.tile(scratch.first),
    second.tile(scratch.second),
    operation,
  )
}

// Packs a tile's old records, makes every pass over them, and writes them to the destination.
inline fn Job.edit_copy(
  self,
  edit at: Cursor,
  edit buffer: [u8],
  edit scratch: Scratch,
  operation: pure fn(edit [u8], [u8], [u8]),
) {
  batches = at.pack(@before.view(), @before.bytes(buffer), edit scratch.values)
  loop {
    first = at.load(@sources.get(0), buffer, edit scratch.first)
    second = at.load(@sources.get(1), buffer, edit scratch.second)
    run_tile(
      edit at,
      batches,
      edit scratch.values,
      first.tile(scratch.first),
      second.tile(scratch.second),
      operation,
    )
    if not at.next_passes() { break }
  }

  // allow(slow-guard): it only looks at the tile's axes.
  at.tile(@to).unpack_from(edit buffer, scratch.values, at.tiling.is_large)
}

// Runs the operation on each line of a tile.
inline fn run_tile(
  edit at: Cursor,
  batches: Batches,
  edit bytes: [u8],
  first: SourceTile?,
  second: SourceTile?,
  operation: pure fn(edit [u8], [u8], [u8]),
) {
  length = at.side(at.tiling.batch_axis)
  (first_bytes, second_bytes) = (first?.bytes else [], second?.bytes else [])
  loop {
    lines = Lines {
      to: batches.line(at.line),
      first: line_of(first, at),
      second: line_of(second, at),
    }

    run_line(length, lines, edit bytes, first_bytes, second_bytes, operation)
    if not at.next_line() { return }
  }
}

// The same line of the destination and of each source.
data Lines { to: Line, first: Line, second: Line }

// The operation gets an empty batch for a source that's left out.
inline fn line_of(source: SourceTile?, at: Cursor) -> Line {
  source?.batches.line(at.line) else Line { first: 0, step: 0, size: 0 }
}

// Runs the operation on each batch of a line. The arms all do the same, but each gets a copy of the
// loop and the operation, in which the numbers that it matched are constants. A batch may be just
// one record, and this spares it work that would cost as much as the operation's own, such as
// starting a loop. test/instructions.stet counts the difference.
inline fn run_line(
  length: Int,
  lines: Lines,
  edit bytes: [u8],
  first: [u8],
  second: [u8],
  operation: pure fn(edit [u8], [u8], [u8]),
) {
  require lines.to.size >= 1

  match (lines.to.step, lines.to.size, lines.first.size) {
    // A fold, whose running values stay put, of one byte at a time, two, or any other number.
    (0, _, 1) => run_batches(length, lines, edit bytes, first, second, operation)
    (0, _, 2) => run_batches(length, lines, edit bytes, first, second, operation)
    (0, _, _) => run_batches(length, lines, edit bytes, first, second, operation)
    // One byte at a time is edited, as in a lookup.
    (_, 1, _) => run_batches(length, lines, edit bytes, first, second, operation)
    else => run_batches(length, lines, edit bytes, first, second, operation)
  }
}

inline fn run_batches(
  length: Int,
  lines: Lines,
  edit bytes: [u8],
  first: [u8],
  second: [u8],
  operation: pure fn(edit [u8], [u8], [u8]),
) {
  for i in 0..length {
    operation(
      edit bytes[lines.to.start(i)..][..lines.to.size],
      first[lines.first.start(i)..][..lines.first.size],
      second[lines.second.start(i)..][..lines.second.size],
    )
  }
}
