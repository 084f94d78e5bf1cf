// Reads a gauge's CSV files, such as one for each year, into one unbroken list of daily readings.
import csv
import time
import ./reservoir { Volume }

pub data GaugeFile { name: Text, text: Text }

pub data BadReadings { message: LogLine }

BadReadings is Shown {
  fn text(self) -> LogLine { @message }
}

data Reading { day: Int, flow: Volume, file: Size, line: Size }

// Returns a reading for each day from `start` to the last day that has one. Files may overlap where
// they agree, and days before `start` are left out.
pub fn parse(start: time.Date, files: [GaugeFile]) -> List<Volume> {
  join(start, 0, files, sorted_readings(start, files))
}

// Flows for days in a row, which begin `first_day` days after the start.
pub data Series { first_day: Int = 0, flows: List<Volume> = [] }

// Like `parse`, but the readings may begin after `start`.
pub fn parse_series(start: time.Date, files: [GaugeFile]) -> Series {
  readings = sorted_readings(start, files)
  first_day = readings.first()?.day else 0
  Series { first_day, flows: join(start, first_day, files, readings) }
}

fn sorted_readings(start: time.Date, files: [GaugeFile]) -> List<Reading> {
  var readings = List<Reading>()
  for at, file in files {
    add_readings(edit readings, start, file, at) catch csv.ParseError(e) {
      fail bad_line(file, e.line, "it isn't valid CSV ({e.kind.message()})")
    }
  }

  readings.sort_by_int(reading => reading.day)
  readings
}

fn join(start: time.Date, first_day: Int, files: [GaugeFile], readings: [Reading]) -> List<Volume> {
  var flows = List<Volume>()
  for at, reading in readings {
    next_day = first_day + flows.size
    if reading.day == next_day {
      flows.push(reading.flow)
    } else if reading.day > next_day {
      missing = start.plus_days(next_day) else panic("it's before a date that was read")
      fail bad_line(files[reading.file], reading.line, "it follows a gap that begins on {missing}")
    } else if reading.flow != flows[reading.day - first_day] {
      other = readings[at - 1]
      fail bad_line(
        files[reading.file],
        reading.line,
        "line {other.line} of {files[other.file].name} has another flow for the same day",
      )
    }
  }

  flows
}

fn add_readings(edit readings: List<Reading>, start: time.Date, file: GaugeFile, position: Size) {
  // What's left of a line that broke off can look whole, as 2 does in place of 260.
  if not file.text.ends_with("\n") {
    fail BadReadings {
      message: "the file {file.name} may be cut short and must end with a line break",
    }
  }

  // `csv.named_reader` would refuse two columns with one name, even if neither is used.
  var rows = csv.reader(file.text, ',')
  header: List<Text> = if rows.next() { copy rows.row } else { [] }
  date_column = find_column(file, header, "date")
  flow_column = find_column(file, header, "flow")
  while rows.next() {
    if rows.row.size != header.size {
      fail csv.ParseError { line: rows.line, kind: :wrong_cell_count }
    }

    date_text = rows.row[date_column].trim()
    flow_text = rows.row[flow_column].trim()
    date = time.Date.parse(date_text)
      else fail bad_line(file, rows.line, "expected YYYY-MM-DD, and not {date_text}")
    if flow_text.is_empty() { continue }  // This year's file may list the days that are to come.
    flow = flow_text.parse_digits(10) else fail bad_line(
      file,
      rows.line,
      "the flow {flow_text} isn't a whole number from 0 to 2^63-1",
    )
    day = time.days_between(start, date)
    if day >= 0 {
      readings.push(Reading { day, flow, file: position, line: rows.line })
    }
  }
}

fn find_column(file: GaugeFile, names: [Text], wanted: Str) -> Size {
  columns = names.map(name => name.trim().lower_ascii())
  if columns.count(name => name == wanted) != 1 {
    fail bad_line(file, 1, "the header needs one column named {wanted}")
  }

  columns.find_where(name => name == wanted) else panic("it was counted")
}

fn bad_line(file: GaugeFile, line: Int, problem: LogLine) -> BadReadings {
  BadReadings { message: "line {line} of {file.name}: {problem}" }
}
