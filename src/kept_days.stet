// A gauge's days as they're kept in accepted/, each with its date, and the CSV table that has them.
// This is what the accepted days and the withdrawn ones have in common.
import time
import ./gauge_files { GaugeFile }
import ./gauge_rules as rules { Given }
import ./reservoir { Volume }

// These days are counted from the first date that there is, so they don't move with the start.
pub const first_date = time.Date { year: 0, month: 1, day: 1 }
pub type Day = Int where 0 <= it <= 3_652_424

pub fn day_of(date: time.Date) -> Day {
  claim date_of(result) == date

  time.days_between(first_date, date)
}

pub spec fn date_of(day: Int) -> time.Date {
  time.date_of_epoch_day(time.epoch_day(first_date) + day)
}

// The flow is none if the day is missing. Its estimate isn't kept, since river.txt can change that.
pub data KeptDay { day: Day, flow: Volume? }

pub spec fn is_in_order(days: [KeptDay]) -> Bool {
  every i in 0..days.size {
    every j in 0..i { days[j].day < days[i].day }
  }
}

pub spec fn has_day(days: [KeptDay], day: Int) -> Bool {
  any kept in days { kept.day == day }
}

// What's kept of one day. A day that's kept as missing is known to have had no reading, while
// nothing is known of one that isn't kept.
pub type DayState = reading(Volume) | missing | not_kept

pub spec fn DayState.is_kept_as(self, flow: Volume?) -> Bool {
  match self {
    :reading(amount) => flow == amount
    :missing => flow is none
    :not_kept => false
  }
}

// The state of each day from `start` to the last that's kept.
pub fn states_since(days: [KeptDay], start: time.Date) -> List<DayState> {
  proved require is_in_order(days)
  claim have_states(days, start, result)

  first = day_of(start)
  var states = List<DayState>()
  for KeptDay { day, flow } in days {
    if day < first { continue }
    states.grow_to(day - first, :not_kept)
    states.push(if flow is some(amount) { :reading(amount) } else { :missing })
  }

  states
}

pub spec fn have_states(days: [KeptDay], start: time.Date, states: [DayState]) -> Bool {
  first = day_of(start)
  (every kept in days {
    kept.day < first
      or (kept.day - first < states.size and states[kept.day - first].is_kept_as(kept.flow))
  })
    and (every at, state in states { state is :not_kept or has_day(days, first + at) })
    and (states.size == 0 or states[states.size - 1] is not :not_kept)
}

pub spec fn cell_of(flow: Volume?) -> [u8] {
  if flow is some(amount) { signed_decimal(amount) } else { [] }
}

// A line for each of the days, from position `first` on.
pub spec fn lines_of(days: [KeptDay], first: Int) -> [u8] {
  decreases days.size - first

  if not (0 <= first < days.size) { return [] }
  KeptDay { day, flow } = days[first]
  time.date_text(date_of(day)) + "," + cell_of(flow) + "\n" + lines_of(days, first + 1)
}

pub spec fn text_of(days: [KeptDay]) -> [u8] { "date,flow\n".bytes + lines_of(days, 0) }

pub fn format(days: [KeptDay]) -> Text {
  claim result == text_of(days)

  var text = "date,flow\n"
  for at, KeptDay { day, flow } in days {
    invariant text + lines_of(days, at) == text_of(days)

    date = first_date.plus_days(day) else panic("every Day is in the calendar")
    if flow is some(amount) { text.add("{date},{amount}\n") } else { text.add("{date},\n") }
  }

  text
}

pub spec fn are_given(days: [KeptDay], given: [Given]) -> Bool {
  days.size == given.size
    and every at, kept in days { kept.day == given[at].day and kept.flow == given[at].flow }
}

pub fn parse(file: GaugeFile) -> List<KeptDay> {
  spec given = rules.given_by(first_date, [], file.text)
  claim succeeds
    == (rules.is_undamaged(first_date, [], file.text)
      and every at in 1..given.size { given[at - 1].day < given[at].day })
  claim if succeeds { are_given(result, given) and is_in_order(result) }

  var days = List<KeptDay>()
  for row in gauge_files.parse_rows(first_date, file) {
    if days.last() is some(last) and last.day >= row.day {
      fail gauge_files.bad_line(file, row.line, "it's out of order")
    }

    days.push(KeptDay { day: row.day, flow: row.flow })
  }

  days
}
