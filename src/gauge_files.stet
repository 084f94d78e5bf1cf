// Reads a gauge's CSV files, such as one for each year, into one unbroken list of daily readings.
import csv
import system
import time
import ./gauge_rules as rules { Given }
import ./reservoir { Volume }

pub data GaugeFile { name: Text, text: Text }

pub data BadReadings { message: LogLine }

BadReadings is Shown {
  fn text(self) -> LogLine { @message }
}

pub data Reading { day: Int, flow: Volume, file: Size, line: Size }

pub spec fn as_given(readings: [Reading]) -> [Given] {
  readings.map(reading => Given { day: reading.day, flow: reading.flow })
}

pub spec fn given_in(start: time.Date, files: [GaugeFile]) -> [Given] {
  files.flat_map(file => rules.given_by(start, file.text))
}

pub spec fn are_usable(start: time.Date, files: [GaugeFile]) -> Bool {
  (every file in files { rules.is_undamaged(start, file.text) })
    and not rules.has_gap(given_in(start, files))
    and not rules.has_contradiction(given_in(start, files))
}

// Returns a reading for each day from `start` to the last day that has one. Files may overlap where
// they agree, and days before `start` are left out.
pub fn parse(start: time.Date, files: [GaugeFile]) -> List<Volume> {
  claim succeeds == are_usable(start, files)
  claim if succeeds { rules.are_joined(given_in(start, files), result) }

  join(start, files, sorted_readings(start, files))
}

// The file's readings from `start` on, in the order that it has them.
pub fn parse_rows(start: time.Date, file: GaugeFile) -> List<Reading> {
  claim succeeds == rules.is_undamaged(start, file.text)
  claim if succeeds { as_given(result) == rules.given_by(start, file.text) }

  var readings = List<Reading>()
  add_readings(edit readings, start, file, 0) catch csv.ParseError(e) { fail bad_csv(file, e) }
  readings
}

spec fn is_in_order(readings: [Reading]) -> Bool {
  every i in 0..readings.size {
    readings[i].day >= 0 and every j in 0..i { readings[j].day <= readings[i].day }
  }
}

fn sorted_readings(start: time.Date, files: [GaugeFile]) -> List<Reading> {
  claim succeeds == every file in files { rules.is_undamaged(start, file.text) }
  claim if succeeds { is_in_order(result) }
  claim if succeeds {
    (every given in as_given(result) { given_in(start, files).has(given) })
      and every given in given_in(start, files) { as_given(result).has(given) }
  }

  var readings = List<Reading>()
  for at, file in files {
    invariant as_given(readings) == given_in(start, files[..at])

    add_readings(edit readings, start, file, at) catch csv.ParseError(e) { fail bad_csv(file, e) }
  }

  readings.sort_by_int(reading => reading.day)
  readings
}

fn join(start: time.Date, files: [GaugeFile], readings: [Reading]) -> List<Volume> {
  proved require is_in_order(readings)
  spec given = as_given(readings)
  claim fails == (rules.has_gap(given) or rules.has_contradiction(given))
  claim if succeeds { rules.are_joined(given, result) }

  var flows = List<Volume>()
  for at, reading in readings {
    invariant rules.are_joined(given[..at], flows)

    next_day = flows.size
    if reading.day == next_day {
      flows.push(reading.flow)
    } else if reading.day > next_day {
      missing = start.plus_days(next_day) else panic("it's before a date that was read")
      fail bad_line(files[reading.file], reading.line, "it follows a gap that begins on {missing}")
    } else if reading.flow != flows[reading.day] {
      other = readings[at - 1]
      fail bad_line(
        files[reading.file],
        reading.line,
        "line {other.line} of {files[other.file].name} has another flow for the same day",
      )
    }
  }

  flows
}

fn add_readings(edit readings: List<Reading>, start: time.Date, file: GaugeFile, position: Size) {
  claim succeeds == rules.is_undamaged(start, file.text)
  claim if succeeds {
    as_given(readings) == as_given(old readings) + rules.given_by(start, file.text)
  }

  // What's left of a line that broke off can look whole, as 2 does in place of 260.
  if not file.text.ends_with("\n") {
    fail BadReadings {
      message: "the file {file.name} may be cut short and must end with a line break",
    }
  }

  // `csv.named_reader` would refuse two columns with one name, even if neither is used.
  var rows = csv.reader(file.text, ',')
  header: List<Text> = if rows.next() { copy rows.row } else { [] }
  date_column = find_column(file, header, "date")
  flow_column = find_column(file, header, "flow")
  spec cells = rules.rows_of(file.text)
  spec var done = 1
  while rows.next() {
    invariant 1 <= done <= cells.size and cells[done..] == csv.table_of(rows.remaining(), ',')
    invariant rows.names.size == 0
      and rows.separator_byte() == ','
      and not rows.is_exact()
      and not rows.has_failed()
      and rows.max_cells == system.no_limit
    invariant csv.is_table(rows.remaining(), ',', system.no_limit)
      == csv.is_table(csv.without_bom(file.text, true), ',', system.no_limit)
    invariant every at in 1..done { rules.is_valid_row(start, cells[0], cells[at]) }
    invariant as_given(readings)
      == as_given(old readings)
        + cells[1..done].flat_map(row => rules.given_by_row(start, cells[0], row))

    prove done < cells.size and rows.row.map(cell => cell.bytes) == cells[done]
    spec done += 1
    if rows.row.size != header.size {
      fail csv.ParseError { line: rows.line, kind: :wrong_cell_count }
    }

    date_text = rows.row[date_column].trim()
    flow_text = rows.row[flow_column].trim()
    date = time.Date.parse(date_text)
      else fail bad_line(file, rows.line, "expected YYYY-MM-DD, and not {date_text}")
    day = time.days_between(start, date)
    if day < 0 { continue }               // Old records have codes such as -999 in place of a flow.
    if flow_text.is_empty() { continue }  // This year's file may list the days that are to come.
    flow = flow_text.parse_digits(10) else fail bad_line(
      file,
      rows.line,
      "the flow {flow_text} isn't a whole number from 0 to 2^63-1",
    )
    readings.push(Reading { day, flow, file: position, line: rows.line })
  }
}

fn find_column(file: GaugeFile, names: [Text], wanted: Str) -> Size {
  spec column = rules.column_of(names.map(name => name.bytes), wanted)
  claim if succeeds { column == result } else { column is none }

  columns = names.map(name => name.trim().lower_ascii())
  if columns.count(name => name == wanted) != 1 {
    fail bad_line(file, 1, "the header needs one column named {wanted}")
  }

  columns.find_where(name => name == wanted) else panic("it was counted")
}

fn bad_csv(file: GaugeFile, error: csv.ParseError) -> BadReadings {
  bad_line(file, error.line, "it isn't valid CSV ({error.kind.message()})")
}

pub fn bad_line(file: GaugeFile, line: Int, problem: LogLine) -> BadReadings {
  BadReadings { message: "line {line} of {file.name}: {problem}" }
}
