// The calls that move records from one view to another.

part of strided

// Copies each record of `from` to the same index of this view, where the two have different
// buffers. They must have the same shape and record size. If this view's own records overlap, the
// later ones in row-major order win.
pub fn View.copy_from(self, edit buffer: [u8], from: View, from_buffer: [u8]) fails Problem {
  claim if fails { buffer == old buffer }

  @check_buffer(buffer)
  from.check_buffer(from_buffer)
  @check_source(from)
  if not @is_empty() { engine.run(@plan_from(from), edit buffer, from_buffer) }
}

fn View.check_source(self, from: View) fails Problem {
  if from.record_size != @record_size { fail :bad_record_size(from.record_size) }
  var is_same_shape = from.rank() == @rank()
  for i, axis in @axes {
    is_same_shape = is_same_shape and axis.length == from.axes[i].length
  }

  if not is_same_shape { fail :wrong_shape(from.shape(), @shape()) }
}

fn View.plan_from(self, from: View) -> Plan {
  Plan(@record_size, @offset, @axes, from.offset, from.axes)
}
