// Readings that have been accepted for a gauge, and the CSV table that they're kept in.
import time
import ./gauge_files { GaugeFile }
import ./gauge_rules as rules { Given }
import ./reservoir { Figures, Volume }
import ./river { River }

// These days are counted from the first date that there is, so they don't move with the start.
pub const first_date = time.Date { year: 0, month: 1, day: 1 }
pub type Day = Int where 0 <= it <= 3_652_424

pub fn day_of(date: time.Date) -> Day {
  claim date_of(result) == date

  time.days_between(first_date, date)
}

pub data Reading { day: Day, flow: Volume }

pub spec fn is_in_order(readings: [Reading]) -> Bool {
  every i in 0..readings.size {
    every j in 0..i { readings[j].day < readings[i].day }
  }
}

// The days before the river's start are kept, to be compared again if it moves back. So there's a
// gap wherever the start has skipped days that had no readings.
pub type Accepted { pub readonly readings: List<Reading> = [] }
  claim is_in_order(@readings)

pub fn Accepted.new() -> Accepted { Accepted {} }

// The flow of each day from `start` to the last reading, or none for a day that has no reading.
pub fn Accepted.since(self, start: time.Date) -> List<Volume?> {
  claim @gives(start, result)

  first = day_of(start)
  var flows = List<Volume?>()
  for Reading { day, flow } in @readings {
    if day < first { continue }
    flows.grow_to(day - first, none)
    flows.push(flow)
  }

  flows
}

pub spec fn Accepted.has_day(self, day: Int) -> Bool {
  any reading in @readings { reading.day == day }
}

pub spec fn Accepted.gives(self, start: time.Date, flows: [Volume?]) -> Bool {
  first = day_of(start)
  (every reading in @readings {
    reading.day < first
      or (reading.day - first < flows.size and flows[reading.day - first] == reading.flow)
  })
    and (every at, flow in flows { flow is none or @has_day(first + at) })
    and (flows.size == 0 or flows[flows.size - 1] is not none)
}

pub fn Accepted.before(self, start: time.Date) -> Accepted {
  claim result.readings == @readings.filter(reading => reading.day < day_of(start))

  first = day_of(start)
  Accepted { readings: @readings.filter(reading => reading.day < first) }
}

// Replaces the readings from the river's start on with a gauge's record.
pub fn Accepted.revised(self, valley: River, record: [Figures]) -> Accepted {
  claim result.revises(self, valley.start, record)

  first = day_of(valley.start)
  var readings = @before(valley.start).readings
  for day, figures in record {
    readings.push(Reading { day: first + day, flow: Int(figures.flow) })
  }

  Accepted { readings }
}

// It has all of the earlier readings before `start`, and then just the record's flows.
pub spec fn Accepted.revises(self, earlier: Accepted, start: time.Date, record: [Figures]) -> Bool {
  kept = earlier.readings.filter(reading => reading.day < day_of(start))
  @readings.size == kept.size + record.size
    and @readings[..kept.size] == kept
    and every at, figures in record {
      @readings[kept.size + at].day == day_of(start) + at
        and @readings[kept.size + at].flow == figures.flow
    }
}

// The withdrawn days once the first `count` days from the start are given. Those are left out, and
// any later days of the gauge's record are withdrawn too.
pub fn Accepted.withdrawn_after(
  self,
  start: time.Date,
  record: [Figures],
  count: Size,
) -> Accepted {
  claim result.remembers(self, start, record, count)

  first = day_of(start)
  gone = List.filled_by(max(record.size - count, 0), at => {
    Reading { day: first + count + at, flow: Int(record[count + at].flow) }
  })

  later = @readings.filter(reading => reading.day >= first + max(count, record.size))
  Accepted { readings: @before(start).readings + gone + later }
}

// It has the last flow of every day but the first `count` from the start, and nothing else.
pub spec fn Accepted.remembers(
  self,
  earlier: Accepted,
  start: time.Date,
  record: [Figures],
  count: Int,
) -> Bool {
  every reading: Reading {
    day = reading.day - day_of(start)
    @readings.has(reading)
      == if 0 <= day < count {
        false
      } else if 0 <= day < record.size {
        reading.flow == record[day].flow
      } else {
        earlier.readings.has(reading)
      }
  }
}

pub spec fn date_of(day: Int) -> time.Date {
  time.date_of_epoch_day(time.epoch_day(first_date) + day)
}

// A line for each of the readings, from position `first` on.
pub spec fn lines_of(readings: [Reading], first: Int) -> [u8] {
  decreases readings.size - first

  if not (0 <= first < readings.size) { return [] }
  Reading { day, flow } = readings[first]
  time.date_text(date_of(day)) + "," + signed_decimal(flow) + "\n" + lines_of(readings, first + 1)
}

pub spec fn text_of(readings: [Reading]) -> [u8] { "date,flow\n".bytes + lines_of(readings, 0) }

pub fn Accepted.format(self) -> Text {
  claim result == text_of(@readings)

  var text = "date,flow\n"
  for at, Reading { day, flow } in @readings {
    invariant text + lines_of(@readings, at) == text_of(@readings)

    date = first_date.plus_days(day) else panic("every Day is in the calendar")
    text.add("{date},{flow}\n")
  }

  text
}

pub spec fn are_given(readings: [Reading], given: [Given]) -> Bool {
  readings.size == given.size and every at, reading in readings {
    reading.day == given[at].day and reading.flow == given[at].flow
  }
}

pub fn Accepted.parse(file: GaugeFile) -> Accepted {
  spec given = rules.given_by(first_date, [], file.text)
  claim succeeds
    == (rules.is_undamaged(first_date, [], file.text)
      and every at in 1..given.size { given[at - 1].day < given[at].day })
  claim if succeeds { are_given(result.readings, given) }

  var readings = List<Reading>()
  for row in gauge_files.parse_rows(first_date, file) {
    if readings.last() is some(last) and last.day >= row.day {
      fail gauge_files.bad_line(file, row.line, "it's out of order")
    }

    if row.flow is some(flow) { readings.push(Reading { day: row.day, flow }) }
  }

  Accepted { readings }
}
