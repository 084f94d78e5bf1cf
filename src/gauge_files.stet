// Reads a gauge's CSV files, such as one for each year, into one list of daily readings.
import csv
import system
import time
import ./estimates { Leeway, Readings }
import ./gauge_rules as rules { Given }
import ./reservoir { Volume }

pub data GaugeFile { name: Text, text: Text }

pub data BadReadings { message: LogLine }

BadReadings is Shown {
  fn text(self) -> LogLine { @message }
}

// A row of a file. Its flow is none if it's blank.
pub data Reading { day: Int, flow: Volume?, file: Size, line: Size }

pub spec fn as_given(readings: [Reading]) -> [Given] {
  readings.map(reading => Given { day: reading.day, flow: reading.flow })
}

pub spec fn given_in(start: time.Date, codes: [Text], files: [GaugeFile]) -> [Given] {
  files.flat_map(file => rules.given_by(start, codes, file.text))
}

pub spec fn are_usable(start: time.Date, files: [GaugeFile], leeway: Leeway) -> Bool {
  (every file in files { rules.is_undamaged(start, leeway.codes, file.text) })
    and not rules.has_gap(given_in(start, leeway.codes, files), leeway)
    and not rules.has_contradiction(given_in(start, leeway.codes, files))
}

// Returns the days from `start` to the last one that has a reading. Files may overlap where they
// agree, and days before `start` are left out.
pub fn parse(start: time.Date, files: [GaugeFile], leeway: Leeway = Leeway {}) -> Readings {
  claim succeeds == are_usable(start, files, leeway)
  claim if succeeds {
    rules.are_joined(given_in(start, leeway.codes, files), result)
  }

  claim if succeeds { leeway.allows_missing or not result.has(none) }

  readings = sorted_readings(start, leeway.codes, files)
  proof rules.order_is_ignored(as_given(readings), given_in(start, leeway.codes, files), leeway)
  join(start, files, readings, leeway)
}

// The file's rows from `start` on, in the order that it has them.
pub fn parse_rows(start: time.Date, file: GaugeFile) -> List<Reading> {
  claim succeeds == rules.is_undamaged(start, [], file.text)
  claim if succeeds { as_given(result) == rules.given_by(start, [], file.text) }

  var readings = List<Reading>()
  add_readings(edit readings, start, [], file, 0) catch csv.ParseError(e) { fail bad_csv(file, e) }
  readings
}

spec fn is_in_order(readings: [Reading]) -> Bool {
  every i in 0..readings.size {
    readings[i].day >= 0 and every j in 0..i { readings[j].day <= readings[i].day }
  }
}

fn sorted_readings(start: time.Date, codes: [Text], files: [GaugeFile]) -> List<Reading> {
  claim succeeds == every file in files { rules.is_undamaged(start, codes, file.text) }
  claim if succeeds { is_in_order(result) }
  claim if succeeds {
    (every given in as_given(result) { given_in(start, codes, files).has(given) })
      and every given in given_in(start, codes, files) { as_given(result).has(given) }
  }

  var readings = List<Reading>()
  for at, file in files {
    invariant as_given(readings) == given_in(start, codes, files[..at])
    invariant every reading in readings { reading.day >= 0 }

    add_readings(edit readings, start, codes, file, at) catch csv.ParseError(e) {
      fail bad_csv(file, e)
    }
  }

  readings.sort_by_int(reading => reading.day)
  readings
}

fn join(start: time.Date, files: [GaugeFile], readings: [Reading], leeway: Leeway) -> Readings {
  proved require is_in_order(readings)
  spec given = as_given(readings)
  claim fails == (rules.has_gap(given, leeway) or rules.has_contradiction(given))
  claim if succeeds { rules.are_joined(given, result) }
  claim if succeeds { leeway.allows_missing or not result.has(none) }

  var flows: Readings = [], blank_days = Set<Int>()
  for at, reading in readings {
    invariant rules.are_joined(given[..at], flows)
    invariant every day: Int {
      blank_days.has(day) == any row in given[..at] { row.day == day and row.flow is none }
    }

    invariant every day in 0..flows.size { rules.is_accounted_for(given, leeway, day) }

    if reading.flow is none {
      blank_days.add(reading.day)
    } else if reading.day >= flows.size {
      if first_gap(flows.size, reading.day, blank_days, leeway) is some(day) {
        prove not rules.is_accounted_for(given, leeway, day) and given[at].day > day
        date = start.plus_days(day) else panic("it's before a date that was read")
        fail bad_line(files[reading.file], reading.line, "it follows a gap that begins on {date}")
      }

      flows.grow_to(reading.day, none)
      flows.push(reading.flow)
    } else if reading.flow != flows[reading.day] {
      other = readings[..at].last_where(row => row.flow is not none) else panic("it gave the day")
      fail bad_line(
        files[reading.file],
        reading.line,
        "line {other.line} of {files[other.file].name} has another flow for the same day",
      )
    }
  }

  flows
}

spec fn may_be_missing(day: Int, blank_days: Set<Int>, leeway: Leeway) -> Bool {
  leeway.allows_missing and (leeway.had_reading.get(day) != true or blank_days.has(day))
}

// Of these days, which have no reading, the first that can't count as missing. If a day that had a
// reading has no row, its file may be on its way.
fn first_gap(first: Int, end: Int, blank_days: Set<Int>, leeway: Leeway) -> Int? {
  claim if result is some(day) {
    first <= day < end and not may_be_missing(day, blank_days, leeway)
  } else {
    every day in first..end { may_be_missing(day, blank_days, leeway) }
  }

  for day in first..end {
    if not leeway.allows_missing { return day }
    if leeway.had_reading.get(day) == true and not blank_days.has(day) { return day }
  }

  none
}

fn add_readings(
  edit readings: List<Reading>,
  start: time.Date,
  codes: [Text],
  file: GaugeFile,
  position: Size,
) {
  claim succeeds == rules.is_undamaged(start, codes, file.text)
  claim if succeeds {
    as_given(readings) == as_given(old readings) + rules.given_by(start, codes, file.text)
  }

  claim if every reading in old readings { reading.day >= 0 } {
    every reading in readings { reading.day >= 0 }
  }

  // What's left of a line that broke off can look whole, as 2 does in place of 260.
  if not file.text.ends_with("\n") {
    fail BadReadings {
      message: "the file {file.name} may be cut short and must end with a line break",
    }
  }

  // `csv.named_reader` would refuse two columns with one name, even if neither is used.
  var rows = csv.reader(file.text, ',')
  header: List<Text> = if rows.next() { copy rows.row } else { [] }
  date_column = find_column(file, header, "date")
  flow_column = find_column(file, header, "flow")
  spec cells = rules.rows_of(file.text)
  spec var done = 1
  while rows.next() {
    invariant 1 <= done <= cells.size and cells[done..] == csv.table_of(rows.remaining(), ',')
    invariant rows.names.size == 0
      and rows.separator_byte() == ','
      and not rows.is_exact()
      and not rows.has_failed()
      and rows.max_cells == system.no_limit
    invariant csv.is_table(rows.remaining(), ',', system.no_limit)
      == csv.is_table(csv.without_bom(file.text, true), ',', system.no_limit)
    invariant every at in 1..done { rules.is_valid_row(start, codes, cells[0], cells[at]) }
    invariant as_given(readings)
      == as_given(old readings)
        + cells[1..done].flat_map(row => rules.given_by_row(start, codes, cells[0], row))

    prove done < cells.size and rows.row.map(cell => cell.bytes) == cells[done]
    spec done += 1
    if rows.row.size != header.size {
      fail csv.ParseError { line: rows.line, kind: :wrong_cell_count }
    }

    date_text = rows.row[date_column].trim()
    flow_text = rows.row[flow_column].trim()
    date = time.Date.parse(date_text)
      else fail bad_line(file, rows.line, "expected YYYY-MM-DD, and not {date_text}")
    day = time.days_between(start, date)
    if day < 0 { continue }  // Old records have codes such as -999 in place of a flow.
    flow = parse_flow(file, rows.line, flow_text, codes)
    readings.push(Reading { day, flow, file: position, line: rows.line })
  }
}

// A flow is blank on a day that wasn't measured, and this year's file may list those to come.
fn parse_flow(file: GaugeFile, line: Int, text: Str, codes: [Text]) -> Volume? {
  if text.is_empty() or codes.any(code => code == text) { return none }
  flow = text.parse_digits(10)
    else fail bad_line(file, line, "the flow {text} isn't a whole number from 0 to 2^63-1")
  flow
}

fn find_column(file: GaugeFile, names: [Text], wanted: Str) -> Size {
  spec column = rules.column_of(names.map(name => name.bytes), wanted)
  claim if succeeds { column == result } else { column is none }

  columns = names.map(name => name.trim().lower_ascii())
  if columns.count(name => name == wanted) != 1 {
    fail bad_line(file, 1, "the header needs one column named {wanted}")
  }

  columns.find_where(name => name == wanted) else panic("it was counted")
}

fn bad_csv(file: GaugeFile, error: csv.ParseError) -> BadReadings {
  bad_line(file, error.line, "it isn't valid CSV ({error.kind.message()})")
}

pub fn bad_line(file: GaugeFile, line: Int, problem: LogLine) -> BadReadings {
  BadReadings { message: "line {line} of {file.name}: {problem}" }
}
