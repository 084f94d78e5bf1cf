// Readings that have been accepted for a gauge, and the CSV table that they're kept in.
import time
import ./gauge_files { GaugeFile }
import ./gauge_rules as rules { Given }
import ./reservoir { Volume }

// These days are counted from the first date that there is, so they don't move with the start.
pub const first_date = time.Date { year: 0, month: 1, day: 1 }
pub type Day = Int where 0 <= it <= 3_652_424

pub fn day_of(date: time.Date) -> Day {
  claim date_of(result) == date

  time.days_between(first_date, date)
}

// The flow is none if the day is missing. Its estimate isn't kept, since river.txt can change that.
pub data KeptDay { day: Day, flow: Volume? }

pub spec fn is_in_order(readings: [KeptDay]) -> Bool {
  every i in 0..readings.size {
    every j in 0..i { readings[j].day < readings[i].day }
  }
}

// The days before the river's start are kept, to be compared again if it moves back. So there's a
// gap wherever the start has skipped days that had no readings.
pub type Accepted { pub readonly readings: List<KeptDay> = [] }
  claim is_in_order(@readings)

pub fn Accepted.new() -> Accepted { Accepted {} }

// Each day from `start` to the last that's kept. A missing day is `some(none)`, and one that isn't
// kept is none.
pub fn Accepted.since(self, start: time.Date) -> List<Volume??> {
  claim @gives(start, result)

  first = day_of(start)
  var flows = List<Volume??>()
  for KeptDay { day, flow } in @readings {
    if day < first { continue }
    flows.grow_to(day - first, none)
    flows.push(some(flow))
  }

  flows
}

pub spec fn Accepted.has_day(self, day: Int) -> Bool {
  any reading in @readings { reading.day == day }
}

pub spec fn Accepted.gives(self, start: time.Date, flows: [Volume??]) -> Bool {
  first = day_of(start)
  (every reading in @readings {
    reading.day < first
      or (reading.day - first < flows.size and flows[reading.day - first] == some(reading.flow))
  })
    and (every at, flow in flows { flow is none or @has_day(first + at) })
    and (flows.size == 0 or flows[flows.size - 1] is not none)
}

pub fn Accepted.before(self, start: time.Date) -> Accepted {
  claim result.readings == @readings.filter(reading => reading.day < day_of(start))

  first = day_of(start)
  Accepted { readings: @readings.filter(reading => reading.day < first) }
}

// Replaces the readings from the start on.
pub fn Accepted.revised(self, start: time.Date, flows: [Volume?]) -> Accepted {
  claim result.revises(self, start, flows)

  first = day_of(start)
  var readings = @before(start).readings
  for day, flow in flows { readings.push(KeptDay { day: first + day, flow }) }
  Accepted { readings }
}

// It has all of the earlier readings before `start`, and then just these flows.
pub spec fn Accepted.revises(self, earlier: Accepted, start: time.Date, flows: [Volume?]) -> Bool {
  kept = earlier.readings.filter(reading => reading.day < day_of(start))
  @readings.size == kept.size + flows.size
    and @readings[..kept.size] == kept
    and every at, flow in flows {
      @readings[kept.size + at].day == day_of(start) + at and @readings[kept.size + at].flow == flow
    }
}

// The withdrawn days once the first `count` days from the start are given. Those are left out, and
// any later ones of the gauge's `flows` are withdrawn too.
pub fn Accepted.withdrawn_after(self, start: time.Date, flows: [Volume?], count: Size) -> Accepted {
  claim result.remembers(self, start, flows, count)

  first = day_of(start)
  gone = List.filled_by(max(flows.size - count, 0), at => {
    KeptDay { day: first + count + at, flow: flows[count + at] }
  })

  later = @readings.filter(reading => reading.day >= first + max(count, flows.size))
  Accepted { readings: @before(start).readings + gone + later }
}

// It has the last flow of every day but the first `count` from the start, and nothing else.
pub spec fn Accepted.remembers(
  self,
  earlier: Accepted,
  start: time.Date,
  flows: [Volume?],
  count: Int,
) -> Bool {
  every reading: KeptDay {
    day = reading.day - day_of(start)
    @readings.has(reading)
      == if 0 <= day < count {
        false
      } else if 0 <= day < flows.size {
        reading.flow == flows[day]
      } else {
        earlier.readings.has(reading)
      }
  }
}

// The most withdrawn missing days in a row that are remembered. A longer run is likely to come from
// a mistyped year, and would have each new day's reading logged as a correction until that year.
const longest_run = 300

// Every day from `first` to `last` is kept, as missing.
spec fn Accepted.is_missing_on(self, first: Int, last: Int) -> Bool {
  every day in first..=last {
    any reading in @readings { reading.day == day and reading.flow is none }
  }
}

// The day is one of more than 300 missing ones in a row.
pub spec fn Accepted.is_in_long_run(self, day: Int) -> Bool {
  any first: Day {
    any last: Day {
      first <= day <= last and last - first + 1 > 300 and @is_missing_on(first, last)
    }
  }
}

// It has just those of the days that aren't in such a run.
pub spec fn Accepted.forgets_long_runs(self, all: Accepted) -> Bool {
  every reading: KeptDay {
    @readings.has(reading) == (all.readings.has(reading) and not all.is_in_long_run(reading.day))
  }
}

pub fn Accepted.without_long_runs(self) -> Accepted {
  claim result.forgets_long_runs(self)

  var readings = List<KeptDay>(), first = 0
  for at in 0..@readings.size {
    invariant every kept in readings {
      @readings[..first].has(kept) and not @is_in_long_run(kept.day)
    }

    invariant every done in @readings[..first] { readings.has(done) or @is_in_long_run(done.day) }

    end = at + 1
    if not @is_break(end) { continue }
    proof run_is_whole(self, first, end)
    if end - first <= longest_run { readings.extend(@readings[first..end]) }
    first = end
  }

  Accepted { readings }
}

// No run of missing days carries on into this position from the one before.
fn Accepted.is_break(self, at: Int) -> Bool {
  if not (0 < at < @readings.size) { return true }
  (earlier, later) = (@readings[at - 1], @readings[at])
  earlier.flow is not none or later.flow is not none or later.day != earlier.day + 1
}

// The days between two breaks are in a long run just if there are more than 300 of them.
proof fn run_is_whole(all: Accepted, first: Int, end: Int) {
  require 0 <= first < end <= all.readings.size and all.is_break(first) and all.is_break(end)
  require every at in first + 1..end { not all.is_break(at) }
  claim every at in first..end {
    all.is_in_long_run(all.readings[at].day) == (end - first > 300)
  }

  (from, to) = (all.readings[first].day, all.readings[end - 1].day)
  if end - first > 300 {
    prove every day in from..=to {
      all.readings[first + day - from].day == day and all.readings[first + day - from].flow is none
    }
  } else {
    prove not all.is_missing_on(from - 1, from)
    prove not all.is_missing_on(to, to + 1)
  }
}

pub spec fn cell_of(flow: Volume?) -> [u8] {
  if flow is some(amount) { signed_decimal(amount) } else { [] }
}

pub spec fn date_of(day: Int) -> time.Date {
  time.date_of_epoch_day(time.epoch_day(first_date) + day)
}

// A line for each of the readings, from position `first` on.
pub spec fn lines_of(readings: [KeptDay], first: Int) -> [u8] {
  decreases readings.size - first

  if not (0 <= first < readings.size) { return [] }
  KeptDay { day, flow } = readings[first]
  time.date_text(date_of(day)) + "," + cell_of(flow) + "\n" + lines_of(readings, first + 1)
}

pub spec fn text_of(readings: [KeptDay]) -> [u8] { "date,flow\n".bytes + lines_of(readings, 0) }

pub fn Accepted.format(self) -> Text {
  claim result == text_of(@readings)

  var text = "date,flow\n"
  for at, KeptDay { day, flow } in @readings {
    invariant text + lines_of(@readings, at) == text_of(@readings)

    date = first_date.plus_days(day) else panic("every Day is in the calendar")
    if flow is some(amount) { text.add("{date},{amount}\n") } else { text.add("{date},\n") }
  }

  text
}

pub spec fn are_given(readings: [KeptDay], given: [Given]) -> Bool {
  readings.size == given.size and every at, reading in readings {
    reading.day == given[at].day and reading.flow == given[at].flow
  }
}

pub fn Accepted.parse(file: GaugeFile) -> Accepted {
  spec given = rules.given_by(first_date, [], file.text)
  claim succeeds
    == (rules.is_undamaged(first_date, [], file.text)
      and every at in 1..given.size { given[at - 1].day < given[at].day })
  claim if succeeds { are_given(result.readings, given) }

  var readings = List<KeptDay>()
  for row in gauge_files.parse_rows(first_date, file) {
    if readings.last() is some(last) and last.day >= row.day {
      fail gauge_files.bad_line(file, row.line, "it's out of order")
    }

    readings.push(KeptDay { day: row.day, flow: row.flow })
  }

  Accepted { readings }
}
