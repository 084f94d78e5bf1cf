// All that's kept of a gauge in accepted/. It's one file, so that a day is withdrawn and remembered
// in one step.
import ./accepted { Accepted, Reading }
import ./gauge_files { BadReadings, GaugeFile }

// `withdrawn` has the flow that each withdrawn day last had, until the day comes back.
pub data History { current: Accepted, withdrawn: Accepted }

pub fn History.new() -> History {
  History { current: Accepted.new(), withdrawn: Accepted.new() }
}

// Any withdrawn days are in a second table, below this line.
pub const divider = "# withdrawn\n"

pub spec fn text_of(current: [Reading], withdrawn: [Reading]) -> [u8] {
  if withdrawn.size == 0 { return accepted.text_of(current) }
  accepted.text_of(current) + divider.bytes + accepted.text_of(withdrawn)
}

pub fn History.format(self) -> Text {
  claim result == text_of(@current.readings, @withdrawn.readings)

  if @withdrawn.readings.is_empty() { return @current.format() }
  @current.format() + divider + @withdrawn.format()
}

pub fn History.parse(file: GaugeFile) -> History {
  (above, below) = file.text.cut_text(divider)
  current = Accepted.parse(GaugeFile { name: file.name, text: above })
  text = below else return History { current, withdrawn: Accepted.new() }
  withdrawn = Accepted.parse(GaugeFile { name: file.name, text }) catch e {
    fail BadReadings { message: "counting from its table of withdrawn days, {e}" }
  }

  History { current, withdrawn }
}
