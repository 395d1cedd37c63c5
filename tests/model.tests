// A plain model of a view, which knows nothing of strides. It lists where every record starts, in
// row-major order, and each operation looks up the records of its result one at a time.

pub data Model { shape: List<Int>, record_size: Int, starts: List<Int> }

pub fn product(shape: [Int]) -> Int {
  var total = 1
  for length in shape { total *= length }
  total
}

// Lists every index of a shape, in row-major order.
pub fn indexes(shape: [Int]) -> List<List<Int>> {
  var all: List<List<Int>> = [[]]
  for length in shape {
    all = all.flat_map(index => List.filled_by(length, i => index + [i]))
  }

  all
}

pub fn numbers_below(limit: Int) -> List<Int> { List.filled_by(limit, i => Int(i)) }

pub fn changed(take numbers: List<Int>, at: Int, number: Int) -> List<Int> {
  numbers[at] = number
  numbers
}

pub fn inserted(numbers: [Int], at: Int, number: Int) -> List<Int> {
  numbers[..at] + [number] + numbers[at..]
}

pub fn removed(numbers: [Int], at: Int) -> List<Int> { numbers[..at] + numbers[at + 1..] }

pub fn Model.packed(record_size: Int, shape: [Int]) -> Model {
  Model { shape, record_size, starts: List.filled_by(product(shape), i => i * record_size) }
}

pub fn Model.start(self, index: [Int]) -> Int {
  var position = 0
  for axis, length in @shape { position = position * length + index[axis] }
  @starts[position]
}

// Makes a model of another shape, given the index here that each of its records comes from.
fn Model.gather(self, shape: [Int], source: fn(List<Int>) -> List<Int>) -> Model {
  Model { ..self, shape, starts: indexes(shape).map(index => @start(source(index))) }
}

pub fn Model.slice(self, axis: Int, start: Int, stop: Int, step: Int) -> Model? {
  length = try @shape.get(axis)
  if start < 0 or stop < start or stop > length or step < 1 { return none }
  var kept = List<Int>()
  for position in start..stop {
    if (position - start) % step == 0 { kept.push(position) }
  }

  @gather(changed(@shape, axis, kept.size), index => changed(index, axis, kept[index[axis]]))
}

pub fn Model.flip(self, axis: Int) -> Model? {
  length = try @shape.get(axis)
  @gather(@shape, index => changed(index, axis, length - 1 - index[axis]))
}

pub fn Model.pick(self, axis: Int, position: Int) -> Model? {
  length = try @shape.get(axis)
  if position < 0 or position >= length { return none }
  @gather(removed(@shape, axis), index => inserted(index, axis, position))
}

pub fn Model.permute(self, order: [Int]) -> Model? {
  rank = @shape.size
  if order.size != rank or numbers_below(rank).any(axis => not order.has(axis)) { return none }
  @gather(order.map(axis => @shape[axis]), index => {
    var source = List.filled(rank, 0)
    for at, axis in order { source[axis] = index[at] }
    source
  })
}

pub fn Model.swap_axes(self, first: Int, second: Int) -> Model? {
  var order = numbers_below(@shape.size)
  if not order.has(first) or not order.has(second) { return none }
  order.swap(first, second)
  @permute(order)
}

pub fn Model.transpose(self) -> Model { @gather(@shape.reversed(), index => index.reversed()) }
