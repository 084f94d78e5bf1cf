// Decides from the kernel's file events which inputs to read again, and when.
import unix
import ./inputs

// No event is seen for a gauge's file in accepted/, so it's only due when it has been added.
pub type Input = river | all_gauges | gauge(Text) | accepted_file

// An input is read once it has been left alone this long, so that the steps of one delivery, such
// as removing a file and copying in another, count as one change.
pub const settling_time = 250ms

// A write isn't always followed by a close, so one holds its input back for only this long.
pub const longest_pause = 1m

pub type Schedule {
  due: Map<Input, MonotonicTime> = Map(),
  // When each file that hasn't been closed yet was last written to. The kernel won't say whether
  // another user's file is open, so for those this is the only sign of an unfinished upload.
  unclosed: Map<Text, MonotonicTime> = Map(),
}

pub fn Schedule.new() -> Schedule { Schedule {} }

// The input that a path in the basin's folder is part of.
fn input_at(path: Str) -> Input? {
  if path == inputs.river_path { return :river }
  if path == inputs.gauges_path { return :all_gauges }
  (gauge, file) = (try path.strip_prefix("{inputs.gauges_path}/")).cut('/')
  if file is some(name) and (name.has('/') or not inputs.is_gauge_file(name)) { return none }
  :gauge(gauge)
}

pub fn Schedule.note(edit self, path: Str, event: unix.ChangeKind, now: MonotonicTime) {
  if event is :events_lost {
    for input in [Input.river, Input.all_gauges] { @due[input] = now + settling_time }
    return
  }

  input = input_at(path) else return
  match event {
    :written => @unclosed[path] = now
    :closed_after_write | :removed | :moved_away | :moved_here =>
      @unclosed.retain((file, _) => file != path and not file.starts_with("{path}/"))
    :created | :metadata_changed | :unreadable | :events_lost | :watch_ended => {}
  }

  var time = now + settling_time
  @unclosed.retain((_, written) => written + longest_pause > now)
  for file, written in @unclosed {
    if input_at(file) == input { time = max(time, written + longest_pause) }
  }

  @due[input] = time
}

// Has the input read at this time, unless it's already waiting for a delivery to finish.
pub fn Schedule.add(edit self, input: Input, time: MonotonicTime) {
  if not @due.has(input) { @due[input] = time }
}

pub fn Schedule.has(self, input: Input) -> Bool { @due.has(input) }

// Whether the input has changed, and hasn't been left alone for long enough yet.
pub fn Schedule.is_settling(self, input: Input, now: MonotonicTime) -> Bool {
  @due.get(input) is some(time) and time > now
}

pub fn Schedule.time_to_next(self, now: MonotonicTime) -> Duration {
  next = @due.values().min() else return forever
  max(next - now, 0s)
}

// Returns whether it's time to read the input, and if so takes it off the schedule.
pub fn Schedule.take_due(edit self, input: Input, now: MonotonicTime) -> Bool {
  time = @due.get(input) else return false
  time <= now and @due.swap_remove(input) is not none
}

pub fn Schedule.take_due_gauges(edit self, now: MonotonicTime) -> Set<Text> {
  var names = Set<Text>()
  for input in @due.keys() {
    if input is :gauge(name) and @take_due(input, now) { names.add(name) }
  }

  names
}
