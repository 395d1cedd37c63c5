import ../axes { Axis }

fn axes_of(shape: [Int], strides: [Int]) -> AxisList {
  AxisList.filled_by(shape.size, i => Axis(shape[i], strides[i]))
}

fn planned(record_size: Int, shape: [Int], to: [Int], from: [Int]) -> Plan {
  Plan(record_size, 1000, axes_of(shape, to), 1000, axes_of(shape, from))
}

test "views that are packed in the same way take one move, however they're turned" {
  plan = planned(4, [3, 1, 5, 2], [4, 0, -24, 12], [4, 0, -24, 12])
  expect plan == Plan { to_start: 904, from_start: 904, width: 120, loops: [], is_disjoint: true }
}

test "a crop is copied a whole row at a time" {
  plan = planned(1, [3, 10, 4], [1, 3, 30], [1, 3, 99])
  expect plan.width == 30 and plan.loops == [Loop { length: 4, to_step: 30, from_step: 99 }]
}

test "the axes around a field become one loop" {
  plan = planned(4, [5, 6], [24, 4], [96, 16])
  expect plan.width == 4 and plan.loops == [Loop { length: 30, to_step: 4, from_step: 16 }]
}

test "the innermost loop has the destination's smallest step" {
  expect planned(1, [5, 6], [1, 5], [6, 1]).loops.map(pass => pass.to_step) == [5, 1]
}

test "loops keep their order if the destination overlaps itself" {
  plan = planned(1, [5, 6], [1, -4], [6, 1])
  expect not plan.is_disjoint and plan.loops.map(pass => pass.to_step) == [1, -4]
}
