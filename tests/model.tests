// A plain model of a view, which knows nothing of strides. It lists where every record starts, in
// row-major order, and each operation looks up the records of its result one at a time.

import strided { View }

pub data Model { shape: List<Int>, record_size: Int, starts: List<Int> }

pub fn product(shape: [Int]) -> Int {
  var total = 1
  for length in shape { total *= length }
  total
}

// Lists every index of a shape, in row-major order.
pub fn indexes(shape: [Int]) -> List<List<Int>> {
  var all: List<List<Int>> = [[]]
  for length in shape {
    all = all.flat_map(index => List.filled_by(length, i => index + [i]))
  }

  all
}

pub fn numbers_below(limit: Int) -> List<Int> { List.filled_by(limit, i => Int(i)) }

pub fn changed(take numbers: List<Int>, at: Int, number: Int) -> List<Int> {
  numbers[at] = number
  numbers
}

pub fn inserted(numbers: [Int], at: Int, number: Int) -> List<Int> {
  numbers[..at] + [number] + numbers[at..]
}

pub fn removed(numbers: [Int], at: Int) -> List<Int> { numbers[..at] + numbers[at + 1..] }

pub fn Model.packed(record_size: Int, shape: [Int]) -> Model {
  Model { shape, record_size, starts: List.filled_by(product(shape), i => i * record_size) }
}

pub fn Model.start(self, index: [Int]) -> Int {
  var position = 0
  for axis, length in @shape { position = position * length + index[axis] }
  @starts[position]
}

// Makes a model of another shape, given the index here that each of its records comes from.
fn Model.gather(self, shape: [Int], source: fn(List<Int>) -> List<Int>) -> Model {
  Model { ..self, shape, starts: indexes(shape).map(index => @start(source(index))) }
}

pub fn Model.slice(self, axis: Int, start: Int, stop: Int, step: Int) -> Model? {
  length = try @shape.get(axis)
  if start < 0 or stop < start or stop > length or step < 1 { return none }
  var kept = List<Int>()
  for position in start..stop {
    if (position - start) % step == 0 { kept.push(position) }
  }

  @gather(changed(@shape, axis, kept.size), index => changed(index, axis, kept[index[axis]]))
}

pub fn Model.flip(self, axis: Int) -> Model? {
  length = try @shape.get(axis)
  @gather(@shape, index => changed(index, axis, length - 1 - index[axis]))
}

pub fn Model.pick(self, axis: Int, position: Int) -> Model? {
  length = try @shape.get(axis)
  if position < 0 or position >= length { return none }
  @gather(removed(@shape, axis), index => inserted(index, axis, position))
}

pub fn Model.permute(self, order: [Int]) -> Model? {
  rank = @shape.size
  if order.size != rank or numbers_below(rank).any(axis => not order.has(axis)) { return none }
  @gather(order.map(axis => @shape[axis]), index => {
    var source = List.filled(rank, 0)
    for at, axis in order { source[axis] = index[at] }
    source
  })
}

pub fn Model.swap_axes(self, first: Int, second: Int) -> Model? {
  var order = numbers_below(@shape.size)
  if not order.has(first) or not order.has(second) { return none }
  order.swap(first, second)
  @permute(order)
}

pub fn Model.transpose(self) -> Model { @gather(@shape.reversed(), index => index.reversed()) }

pub fn Model.repeat(self, axis: Int, times: Int) -> Model? {
  if axis < 0 or axis > @shape.size or times < 0 { return none }
  @gather(inserted(@shape, axis, times), index => removed(index, axis))
}

pub fn Model.broadcast(self, shape: [Int]) -> Model? {
  if shape.size < @shape.size or shape.any(length => length < 0) { return none }
  axes = numbers_below(@shape.size)
  last = shape.last_items(@shape.size)
  if axes.any(axis => @shape[axis] != 1 and @shape[axis] != last[axis]) { return none }
  @gather(shape, index => {
    axes.map(axis => if @shape[axis] == 1 { 0 } else { index.last_items(@shape.size)[axis] })
  })
}

pub fn Model.field(self, offset: Int, size: Int) -> Model? {
  if offset < 0 or size < 1 or offset + size > @record_size { return none }
  Model { ..self, record_size: size, starts: @starts.map(start => start + offset) }
}

pub fn Model.split_records(self, size: Int) -> Model? {
  if size < 1 or @record_size % size != 0 { return none }
  pieces = @record_size / size
  starts = @starts.flat_map(start => List.filled_by(pieces, i => start + i * size))
  Model { shape: @shape + [pieces], record_size: size, starts }
}

// Returns none unless each record along the last axis starts where the one before it ends.
pub fn Model.join_records(self) -> Model? {
  pieces = try @shape.last()
  if pieces == 0 { return none }
  var starts = List<Int>()
  for row in @starts.chunks(pieces) {
    for i in 1..pieces {
      if row[i] != row[i - 1] + @record_size { return none }
    }

    starts.push(row[0])
  }

  Model { shape: removed(@shape, @shape.size - 1), record_size: @record_size * pieces, starts }
}

// Returns none if the shape has another number of records, or if no strides describe the result.
// The only strides that could are the distances from the first record to its neighbors.
pub fn Model.reshape(self, shape: [Int]) -> Model? {
  if product(shape) != @starts.size { return none }
  reshaped = Model { ..self, shape }
  first = @starts.first() else return reshaped
  axes = numbers_below(shape.size)
  strides =
    axes.map(axis => if shape[axis] == 1 { 0 } else { @starts[product(shape[axis + 1..])] - first })
  strided = indexes(shape).map(index => first + axes.sum(axis => index[axis] * strides[axis]))
  if strided == @starts { reshaped } else { none }
}

pub fn listed(view: View) -> Model {
  starts = indexes(view.shape()).map(index => Int(view.offset_of(index)))
  Model { shape: view.shape(), record_size: view.record_size, starts }
}

// Returns the records one after another.
pub fn Model.read(self, buffer: [u8]) -> List<u8> {
  var records = List<u8>()
  for start in @starts { records.extend(buffer[start..start + @record_size]) }
  records
}

// Returns the buffer as it is once the records have been written to it, one after another.
pub fn Model.written(self, take buffer: List<u8>, records: [u8]) -> List<u8> {
  for i, start in @starts {
    for byte in 0..@record_size { buffer[start + byte] = records[i * @record_size + byte] }
  }

  buffer
}
