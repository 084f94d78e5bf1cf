const alder_2024 = "gauges/alder/2024.csv"

test "only river.txt and the gauges' files are inputs" {
  expect input_at("river.txt") == :river
  expect input_at("gauges") == :all_gauges
  expect input_at(each("gauges/alder", alder_2024, "gauges/alder/X.CSV")) == :gauge("alder")
  expect input_at(each("gauges/alder/.a.csv", "gauges/alder/old/a.csv", "gauges2", "a.csv")) is none
}

test "a gauge is due once it has settled, however busy another one is" {
  start = Clock.monotonic()
  var schedule = Schedule.new()
  expect schedule.time_to_next(start) == forever
  schedule.note(alder_2024, :removed, start)
  schedule.note(alder_2024, :moved_here, start + 100ms)
  schedule.note("gauges/birch/2024.csv", :moved_here, start + 300ms)
  expect schedule.take_due_gauges(start + 300ms).is_empty()
  expect schedule.time_to_next(start + 300ms) == 50ms
  expect schedule.take_due_gauges(start + 350ms).keys() == ["alder"]
  expect not schedule.has(:gauge("alder")) and schedule.has(:gauge("birch"))
}

test "a gauge waits while any of its files is unclosed" {
  start = Clock.monotonic()
  var schedule = Schedule.new()
  schedule.note(alder_2024, :written, start)
  schedule.note("gauges/alder/2023.csv", :closed_after_write, start)
  schedule.add(:gauge("alder"), start)
  expect schedule.time_to_next(start) == longest_pause

  (path, event) = each((alder_2024, unix.ChangeKind.closed_after_write), ("gauges/alder", :removed))
  schedule.note(path, event, start + 5s)
  expect schedule.time_to_next(start + 5s) == settling_time
}

test "lost events make everything due" {
  start = Clock.monotonic()
  var schedule = Schedule.new()
  schedule.note("", :events_lost, start)
  expect schedule.take_due(:river, start + 1s) and schedule.take_due(:all_gauges, start + 1s)
}
