// All that's kept of a gauge in accepted/. It's one file, so that a day is withdrawn and remembered
// in one step.
import time
import ./accepted { Accepted }
import ./estimates { Estimator, Leeway }
import ./gauge_files { BadReadings, GaugeFile }
import ./gauge_rules as rules
import ./kept_days { KeptDay }
import ./withdrawn { Withdrawn }

pub data History { accepted: Accepted, withdrawn: Withdrawn }

pub fn History.new() -> History {
  History { accepted: Accepted.new(), withdrawn: Withdrawn.new() }
}

// The leeway has the estimator's codes, and knows just which days have had a reading.
pub spec fn History.grants(self, estimator: Estimator?, start: time.Date, leeway: Leeway) -> Bool {
  settings = estimator else return not leeway.allows_missing and leeway.codes.size == 0
  leeway.allows_missing and leeway.codes == settings.codes and every day: Size {
    (leeway.had_reading.get(day) == true) == any kept in @accepted.days + @withdrawn.days {
      kept.day == kept_days.day_of(start) + day and kept.flow is not none
    }
  }
}

// What the gauge's files may leave out, if it has this estimator.
pub fn History.leeway(self, estimator: Estimator?, start: time.Date) -> Leeway {
  claim @grants(estimator, start, result)

  settings = estimator else return Leeway {}
  first = kept_days.day_of(start)
  var had_reading = List<Bool>()
  for KeptDay { day, flow } in @accepted.days + @withdrawn.days {
    if day < first or flow is none { continue }
    had_reading.grow_to(day - first + 1, false)
    had_reading[day - first] = true
  }

  Leeway { allows_missing: true, codes: settings.codes, had_reading }
}

// Any withdrawn days are in a second table, below this line.
const divider = "# withdrawn\n"

pub spec fn text_of(accepted: [KeptDay], withdrawn: [KeptDay]) -> [u8] {
  if withdrawn.size == 0 { return kept_days.text_of(accepted) }
  kept_days.text_of(accepted) + divider.bytes + kept_days.text_of(withdrawn)
}

pub fn History.format(self) -> Text {
  claim result == text_of(@accepted.days, @withdrawn.days)

  if @withdrawn.days.is_empty() { return kept_days.format(@accepted.days) }
  kept_days.format(@accepted.days) + divider + kept_days.format(@withdrawn.days)
}

// The table is undamaged, and gives just these days.
spec fn is_table_of(text: [u8], days: [KeptDay]) -> Bool {
  rules.is_undamaged(kept_days.first_date, [], text)
    and kept_days.are_given(days, rules.given_by(kept_days.first_date, [], text))
}

pub fn History.parse(file: GaugeFile) -> History {
  // No part of the file is damaged or passed over.
  spec tables = file.text.cut_text(divider)
  claim if succeeds {
    is_table_of(tables.0, result.accepted.days) and match tables.1 {
      some(second) => is_table_of(second, result.withdrawn.days)
      none => result.withdrawn.days.size == 0
    }
  }

  (above, below) = file.text.cut_text(divider)
  accepted = Accepted.parse(GaugeFile { name: file.name, text: above })
  text = below else return History { accepted, withdrawn: Withdrawn.new() }
  withdrawn = Withdrawn.parse(GaugeFile { name: file.name, text }) catch e {
    fail BadReadings { message: "counting from its table of withdrawn days, {e}" }
  }

  History { accepted, withdrawn }
}
