// All that's kept of a gauge in accepted/. It's one file, so that a day is withdrawn and remembered
// in one step.
import time
import ./accepted { Accepted, KeptDay }
import ./estimates { Estimator, Leeway }
import ./gauge_files { BadReadings, GaugeFile }
import ./gauge_rules as rules

// `withdrawn` has the flow that each withdrawn day last had, until the day comes back.
pub data History { current: Accepted, withdrawn: Accepted }

pub fn History.new() -> History {
  History { current: Accepted.new(), withdrawn: Accepted.new() }
}

// The leeway has the estimator's codes, and knows just which days have had a reading.
pub spec fn History.grants(self, estimator: Estimator?, start: time.Date, leeway: Leeway) -> Bool {
  settings = estimator else return not leeway.allows_missing and leeway.codes.size == 0
  leeway.allows_missing and leeway.codes == settings.codes and every day: Size {
    (leeway.had_reading.get(day) == true)
      == any reading in @current.readings + @withdrawn.readings {
        reading.day == accepted.day_of(start) + day and reading.flow is not none
      }
  }
}

// What the gauge's files may leave out, if it has this estimator.
pub fn History.leeway(self, estimator: Estimator?, start: time.Date) -> Leeway {
  claim @grants(estimator, start, result)

  settings = estimator else return Leeway {}
  first = accepted.day_of(start)
  var had_reading = List<Bool>()
  for KeptDay { day, flow } in @current.readings + @withdrawn.readings {
    if day < first or flow is none { continue }
    had_reading.grow_to(day - first + 1, false)
    had_reading[day - first] = true
  }

  Leeway { allows_missing: true, codes: settings.codes, had_reading }
}

// Any withdrawn days are in a second table, below this line.
const divider = "# withdrawn\n"

pub spec fn text_of(current: [KeptDay], withdrawn: [KeptDay]) -> [u8] {
  if withdrawn.size == 0 { return accepted.text_of(current) }
  accepted.text_of(current) + divider.bytes + accepted.text_of(withdrawn)
}

pub fn History.format(self) -> Text {
  claim result == text_of(@current.readings, @withdrawn.readings)

  if @withdrawn.readings.is_empty() { return @current.format() }
  @current.format() + divider + @withdrawn.format()
}

// The table is undamaged, and gives just these readings.
spec fn is_table_of(text: [u8], readings: [KeptDay]) -> Bool {
  rules.is_undamaged(accepted.first_date, [], text)
    and accepted.are_given(readings, rules.given_by(accepted.first_date, [], text))
}

pub fn History.parse(file: GaugeFile) -> History {
  // No part of the file is damaged or passed over.
  spec tables = file.text.cut_text(divider)
  claim if succeeds {
    is_table_of(tables.0, result.current.readings) and match tables.1 {
      some(second) => is_table_of(second, result.withdrawn.readings)
      none => result.withdrawn.readings.size == 0
    }
  }

  (above, below) = file.text.cut_text(divider)
  current = Accepted.parse(GaugeFile { name: file.name, text: above })
  text = below else return History { current, withdrawn: Accepted.new() }
  withdrawn = Accepted.parse(GaugeFile { name: file.name, text }) catch e {
    fail BadReadings { message: "counting from its table of withdrawn days, {e}" }
  }

  History { current, withdrawn }
}
