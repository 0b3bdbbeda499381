test "an axis ends on round numbers, and is never shorter than it's asked to be" {
  expect Axis.covering([120, -2_340], 500).ticks() == [-2_500, -2_000, -1_500, -1_000, -500, 0, 500]
  expect Axis.covering([0], 500).ticks() == [-500, -400, -300, -200, -100, 0]
  expect Axis.covering([30], 100).ticks() == [0, 20, 40, 60, 80, 100]
  expect Axis.up_to(4_500).ticks() == [0, 1_000, 2_000, 3_000, 4_000]
}

test "every value is on its axis, which has a handful of ticks" (given: List<i32>) {
  values = given.map(value => Int(value))
  axis = Axis.covering(values, 100)
  expect values.all(value => 0.0 <= axis.percent(value) <= 100.0)
  expect axis.ticks().has(0) and 3 <= axis.ticks().size <= 8
}
