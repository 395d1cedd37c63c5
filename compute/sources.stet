// Where an operation's records are read from, and when they have to be saved first.

part of strided

fn Source.view(self) -> View {
  match self {
    :from(view, _) | :within(view) => view
  }
}

// The buffer that the view is of, where `own` is the destination's.
fn Source.bytes(self, own: [u8]) -> [u8] {
  match self {
    :from(_, bytes) => bytes
    :within(_) => own
  }
}

fn Source.with_view(self, view: View) -> Source {
  match self {
    :from(_, bytes) => :from(view, bytes)
    :within(_) => :within(view)
  }
}

// The first byte of the lowest record, and the one after the highest.
fn View.range(self) -> (Int, Int) {
  claim result.0 == @offset - @axes().sum(back)
  claim result.1 == @offset + @axes().sum(ahead) + @record_size

  (before, after) = @axis_list.reach() else panic("a view reaches outside its buffer")
  (@offset - before, @offset + after + @record_size)
}

// Whether two of the view's own records may share a byte, by the test that a copy makes of its
// destination. A copy and a job first drop the axes along which their destination only repeats, but
// a source's are still there, and count as overlapping.
fn View.may_overlap_itself(self) -> Bool {
  require not @is_empty()

  var loops = List<Loop>()
  for i in 0..@rank() {
    invariant every pass in loops { pass.length >= 2 }
    invariant loops.map(sweep_of).sum(moves.span)
      == @axes()[..i].sum(back) + @axes()[..i].sum(ahead)

    Axis { length, stride } = @axis_list.at(i)
    if length == 1 { continue }
    if stride == 0 { return true }
    loops.push(Loop { length, to_step: stride, from_step: 0 })
  }

  not writes_nest(loops, @record_size)
}

// Whether writing a record of this view can't change the record of `from` at any other index.
// That's so if they lie apart, or if they take the same steps and each step clears all that's
// inside it, as two fields of one array do. It only sees that if the strides run from the longest
// to the shortest. Unlike may_overlap_itself, it's about two views, whose records may differ in
// offset and size.
fn View.spares(self, from: View) -> Bool {
  require from.rank() == @rank()
  claim if result {
    every written: List<Int> {
      every index: List<Int> {
        if is_index(@axes(), written) and is_index(from.axes(), index) and index != written {
          @address(written) + @record_size <= from.address(index)
            or from.address(index) + from.record_size <= @address(written)
        }
      }
    }
  }

  proof if keeps_apart(self, @axes(), from, from.axes()) { all_records_are_apart(self, from) }
  var (to_start, to_end) = @range()
  var (from_start, from_end) = from.range()
  for i in 0..@rank() {
    invariant to_start == @low(@axes()[i..]) and to_end == @high(@axes()[i..])
    invariant from_start == from.low(from.axes()[i..]) and from_end == from.high(from.axes()[i..])
    invariant if keeps_apart(self, @axes()[i..], from, from.axes()[i..]) {
      keeps_apart(self, @axes(), from, from.axes())
    }

    if to_end <= from_start or from_end <= to_start { return true }
    axis = @axis_list.at(i)
    if axis != from.axis_list.at(i) or axis.stride < 0 { return false }

    // Narrow both ranges to the first position of this axis.
    to_end -= (axis.length - 1) * axis.stride
    from_end -= (axis.length - 1) * axis.stride
    if axis.length > 1 and max(to_end, from_end) - min(to_start, from_start) > axis.stride {
      return false
    }
  }

  true
}

// A view's records as they once were, in a buffer of their own.
data Saved { view: View, bytes: List<u8> }

fn Source.or_saved(self, saved: Saved?) -> Source {
  if saved is some(kept) { :from(kept.view, kept.bytes) } else { self }
}

// Saves the records or the range that they lie in, whichever is smaller. Along an axis that only
// repeats them, they're saved once.
fn View.save(self, buffer: [u8]) -> Saved {
  (start, end) = @range()
  sides = @axis_list.list().map(axis => if axis.stride == 0 { 1 } else { Int(axis.length) })
  distinct = @tile(List.filled(@rank(), 0), sides)
  if distinct.side_by_side() is some(packed) and packed.buffer_size < end - start {
    return (Saved { view: packed.broadcast(@shape()), bytes: distinct.pack(buffer) }) catch _ {
      panic("a view that was checked can't be packed")
    }
  }

  Saved { view: @rebased(start, end), bytes: buffer[start..end] }
}

// The same records, in a slice of the buffer.
fn View.rebased(self, start: Int, end: Int) -> View {
  require start <= @range().0, @range().1 <= end

  View { ..self, buffer_size: end - start, offset: @offset - start }
}
