// The calls that move records from one view to another.

part of strided

// A copy of up to this many bytes within a buffer goes through the stack, and needs no plan.
const small_temporary = 512

// Copies each record of `from` to the same index of this view, where the two have different
// buffers. They must have the same shape and record size. If this view's own records overlap, the
// later ones in row-major order win.
pub inline fn View.copy_from(self, edit buffer: [u8], from: View, from_buffer: [u8]) fails Problem {
  claim succeeds == @can_copy(buffer, from, from_buffer)
  claim if fails { buffer == old buffer }
  claim if succeeds and @is_too_small_to_share() {
    @holds_copy(old buffer, buffer, from, from_buffer)
  }

  @check_buffer(buffer)
  from.check_buffer(from_buffer)
  if @record_size == from.record_size
      and unplanned.try_rows(@record_size, @layout(), edit buffer, from.layout(), from_buffer) {
    return
  }

  @copy_any(edit buffer, from, from_buffer)
}

fn View.copy_any(self, edit buffer: [u8], from: View, from_buffer: [u8]) fails Problem {
  proved require buffer.size >= @buffer_size, from_buffer.size >= from.buffer_size
  claim succeeds == @matches(from)
  claim if fails { buffer == old buffer }
  claim if succeeds and @is_too_small_to_share() {
    @holds_copy(old buffer, buffer, from, from_buffer)
  }

  @check_source(from)
  if unplanned.try_copy(@record_size, @layout(), edit buffer, from.layout(), from_buffer) { return }
  if not @is_empty() { engine.run(@plan_from(from), edit buffer, from_buffer) }
}

// Like copy_from, for two views of one buffer. They may overlap in any way, and the result is as if
// all of `from` had been read before anything was written.
pub fn View.copy_within(self, edit buffer: [u8], from: View) fails Problem {
  claim succeeds == @can_copy(buffer, from, buffer)
  claim if fails { buffer == old buffer }
  claim if succeeds and @is_too_small_to_share() {
    @holds_copy(old buffer, buffer, from, old buffer)
  }

  @check_buffer(buffer)
  from.check_buffer(buffer)
  @check_source(from)
  if @is_empty() { return }
  packed = from.side_by_side()
  proof if packed is some(temporary) { shapes.count_of_same_shape(@axes(), temporary.axes()) }
  if packed is some(temporary) and temporary.buffer_size <= small_temporary {
    var records = [u8(0); small_temporary]
    spec blank = records
    temporary.copy_from(edit records, from, buffer)
    @copy_from(edit buffer, temporary, records)
    proof copied_through(self, old buffer, buffer, temporary, blank, records, from)
    return
  }

  plan = @plan_from(from)
  if engine.try_apart(plan, edit buffer) or in_place.try_run(plan, edit buffer) { return }
  (from_start, from_end) = plan.from_range()
  if packed is some(temporary) and temporary.buffer_size < from_end - from_start {
    // The temporary buffer holds the records or the range that they lie in, whichever is smaller.
    var records = List.filled(temporary.buffer_size, u8(0))
    spec blank = records
    engine.run(temporary.plan_from(from), edit records, buffer)
    engine.run(@plan_from(temporary), edit buffer, records)
    proof copied_through(self, old buffer, buffer, temporary, blank, records, from)
  } else {
    saved = copy buffer[from_start..from_end]
    from_saved = plan.rebased(0, from_start)
    spec part = from_saved
    engine.run(from_saved, edit buffer, saved)
    proof if @is_too_small_to_share() {
      parts = moves.Extent { to_start: 0, to_end: buffer.size, from_start, from_end }
      ran_in_parts(plan, part, parts, old buffer, old buffer, buffer)
    }
  }
}

// Copies the records into a new buffer, one after another in row-major order.
pub inline fn View.pack(self, buffer: [u8]) -> List<u8> fails Problem {
  claim succeeds == (buffer.size >= @buffer_size and @byte_count() <= Size.max_items())
  claim if succeeds { result.size == @byte_count() }
  claim if succeeds and @is_too_small_to_share() { @is_packed_in(result, buffer) }

  @check_buffer(buffer)
  packed = @side_by_side() else fail :too_large
  var records = List.filled(packed.buffer_size, u8(0))
  spec blank = records
  packed.copy_from(edit records, self, buffer)
  proof shapes.count_of_same_shape(@axes(), packed.axes())
  proof if @is_too_small_to_share() { copy_packs(packed, blank, records, self, buffer) }
  records
}

// A reshaped view is either of the same buffer, or of a new one that comes with it.
pub type Reshaped = shared(View) | copied(View, List<u8>)

// Reshapes the view, and copies its records only if no strides can give that shape.
pub fn View.reshape_or_copy(self, buffer: [u8], shape: [Int]) -> Reshaped fails Problem {
  spec is_valid = buffer.size >= @buffer_size
    and every length in shape { length >= 0 }
    and product(shape) == count(@axes()) <= Int.max_value()

  // It accepts just the valid requests, except for one that needs a copy which no list could hold.
  claim if succeeds { is_valid }
  claim if fails and is_valid {
    @byte_count() > Size.max_items()
      and every other: View { not (other.has_shape(shape) and other.has_records_of(self)) }
  }

  claim if succeeds and result is :shared(view) {
    view.has_same_sizes(self) and view.has_shape(shape) and view.has_records_of(self)
  }

  claim if succeeds and result is :copied(view, records) {
    view.has_shape(shape)
      and view.record_size == @record_size
      and view.is_packed()
      and view.buffer_size == records.size
      and records.size == @byte_count()
      and (not @is_too_small_to_share() or @is_packed_in(records, buffer))
      and every other: View { not (other.has_shape(shape) and other.has_records_of(self)) }
  }

  @check_buffer(buffer)
  view = @reshape(shape) catch :needs_copy {
    records = @pack(buffer)
    return :copied(View.packed(records.size, @record_size, shape), records)
  }

  :shared(view)
}

// The same shape in row-major order, in a buffer that it fills, or none if no list is that long.
inline fn View.side_by_side(self) -> View? {
  claim never panics
  claim (result is none) == (@byte_count() > Size.max_items())
  claim if result is some(packed) {
    packed.record_size == @record_size
      and same_shape(packed.axes(), @axes())
      and packed.is_packed()
      and packed.buffer_size == @byte_count()
  }

  (axis_list, buffer_size) = try @axis_list.packed(@record_size)
  View { buffer_size, record_size: @record_size, offset: 0, axis_list }
}

inline fn View.layout(self) -> Layout { Layout { start: @offset, axes: @axis_list } }

fn View.check_source(self, from: View) fails Problem {
  claim never panics
  claim succeeds == @matches(from)

  if from.record_size != @record_size { fail :bad_record_size(from.record_size) }
  var is_same_shape = from.rank() == @rank()
  for i in 0..@rank() {
    invariant is_same_shape
      == (from.rank() == @rank() and same_shape(@axes()[..i], from.axes()[..i]))

    is_same_shape = is_same_shape and @axis_list.at(i).length == from.axis_list.at(i).length
  }

  if not is_same_shape { fail :wrong_shape(from.shape(), @shape()) }
}

fn View.plan_from(self, from: View) -> Plan {
  proved require @matches(from), has_records(@axes())
  claim never panics
  claim same_effect(result.moves(), @moves_from(from))
  claim if @is_too_small_to_share() { result.is_for_one_core(default_grain) }
  claim result.is_sound() and result.extent().fits(@buffer_size, from.buffer_size)

  Plan(@record_size, @offset, @axis_list, from.offset, from.axis_list)
}

spec fn View.matches(self, from: View) -> Bool {
  @record_size == from.record_size and same_shape(@axes(), from.axes())
}

// Each byte of this view in row-major order, with the byte of `from` that belongs there.
spec fn View.moves_from(self, from: View) -> [Move] {
  plain_moves(@record_size, Move { to: @offset, from: from.offset }, @axes(), from.axes())
}

spec fn View.can_copy(self, buffer: [u8], from: View, from_buffer: [u8]) -> Bool {
  buffer.size >= @buffer_size and from_buffer.size >= from.buffer_size and @matches(from)
}

// Whether the buffer has changed just as if each record of `from` had been copied in turn.
spec fn View.holds_copy(self, before: [u8], after: [u8], from: View, source: [u8]) -> Bool {
  is_copied(@moves_from(from), source, before, after)
}

// Whether `records` begins with the view's records, in row-major order.
spec fn View.is_packed_in(self, records: [u8], buffer: [u8]) -> Bool {
  records.size >= @byte_count() and every n in 0..@byte_count() {
    records[n] == buffer.get(@offset + nth_byte(@axes(), @record_size, n))
  }
}

spec fn View.is_packed(self) -> Bool {
  @offset == 0 and (@is_empty() or is_row_major(@record_size, @axes()))
}

spec fn View.byte_count(self) -> Int { count(@axes()) * @record_size }

// A copy of at most 16,383 records that's under a megabyte runs on one core. The number of records
// matters because each may use a cache line. The bytes of larger copies are only tested.
spec fn View.is_too_small_to_share(self) -> Bool {
  count(@axes()) <= 16_383 and @byte_count() < 1 << 20
}
