const start = time.Date { year: 2024, month: 2, day: 27 }

fn flows_with(hold: Volume, readings: Readings) -> List<Volume> {
  Estimator { usual: [10, 20, 30, 0, 0, 0, 0, 0, 0, 0, 0, 0], hold }.flows(start, readings)
}

test "a missing day takes its month's usual flow" {
  expect flows_with(0, [none, 5, none, none, 6]) == [20, 5, 20, 30, 6]
}

test "a reading is held for so many days, and an estimate never is" {
  expect flows_with(2, [4, 5, none, none, none, none, 0, none, 6]) == [4, 5, 5, 5, 30, 30, 0, 0, 6]
  expect flows_with(Int.max_value(), [none, none, 5, none, 6]) == [20, 20, 5, 5, 6]
}
