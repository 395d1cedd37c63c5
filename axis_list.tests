fn numbered(size: Size) -> List<Axis> { List.filled_by(size, i => Axis(i + 2, i + 10)) }

test "a list holds its axes whether or not they fit in its fields" {
  axes = numbered(each(0..=7))
  expect AxisList.of(axes).list() == axes
  for i in 0..axes.size {
    var changed = copy axes
    changed[i] = Axis(99, -1)
    expect AxisList.of(axes).with_axis(i, Axis(99, -1)) == AxisList.of(changed)
  }
}
