// Reads a gauge's CSV files, such as one for each year, into one list of daily readings.
import csv
import system
import time
import ./estimates { Leeway, Readings }
import ./gauge_rules as rules { Given }
import ./reservoir { Volume }

pub data GaugeFile { name: Text, text: Text }

pub data BadReadings { message: LogLine }

BadReadings is Shown {
  fn text(self) -> LogLine { @message }
}

// A row of a file. Its flow is none if it's blank.
pub data Row { day: Int, flow: Volume?, file: Size, line: Size }

pub spec fn as_given(rows: [Row]) -> [Given] {
  rows.map(row => Given { day: row.day, flow: row.flow })
}

pub spec fn given_in(start: time.Date, codes: [Text], files: [GaugeFile]) -> [Given] {
  files.flat_map(file => rules.given_by(start, codes, file.text))
}

pub spec fn are_usable(start: time.Date, files: [GaugeFile], leeway: Leeway) -> Bool {
  (every file in files { rules.is_undamaged(start, leeway.codes, file.text) })
    and not rules.has_gap(given_in(start, leeway.codes, files), leeway)
    and not rules.has_contradiction(given_in(start, leeway.codes, files))
}

// Returns the days from `start` to the last one that has a reading. Files may overlap where they
// agree, and days before `start` are left out.
pub fn parse(start: time.Date, files: [GaugeFile], leeway: Leeway = Leeway {}) -> Readings {
  claim succeeds == are_usable(start, files, leeway)
  claim if succeeds {
    rules.are_joined(given_in(start, leeway.codes, files), result)
  }

  claim if succeeds { leeway.allows_missing or not result.has(none) }

  rows = sorted_rows(start, leeway.codes, files)
  proof rules.order_is_ignored(as_given(rows), given_in(start, leeway.codes, files), leeway)
  join(start, files, rows, leeway)
}

// The file's rows from `start` on, in the order that it has them.
pub fn parse_rows(start: time.Date, file: GaugeFile) -> List<Row> {
  claim succeeds == rules.is_undamaged(start, [], file.text)
  claim if succeeds { as_given(result) == rules.given_by(start, [], file.text) }

  var rows = List<Row>()
  add_rows(edit rows, start, [], file, 0) catch csv.ParseError(e) { fail bad_csv(file, e) }
  rows
}

spec fn is_in_order(rows: [Row]) -> Bool {
  every i in 0..rows.size {
    rows[i].day >= 0 and every j in 0..i { rows[j].day <= rows[i].day }
  }
}

fn sorted_rows(start: time.Date, codes: [Text], files: [GaugeFile]) -> List<Row> {
  claim succeeds == every file in files { rules.is_undamaged(start, codes, file.text) }
  claim if succeeds { is_in_order(result) }
  claim if succeeds {
    (every given in as_given(result) { given_in(start, codes, files).has(given) })
      and every given in given_in(start, codes, files) { as_given(result).has(given) }
  }

  var rows = List<Row>()
  for at, file in files {
    invariant as_given(rows) == given_in(start, codes, files[..at])
    invariant every row in rows { row.day >= 0 }

    add_rows(edit rows, start, codes, file, at) catch csv.ParseError(e) { fail bad_csv(file, e) }
  }

  rows.sort_by_int(row => row.day)
  rows
}

fn join(start: time.Date, files: [GaugeFile], rows: [Row], leeway: Leeway) -> Readings {
  proved require is_in_order(rows)
  spec given = as_given(rows)
  claim fails == (rules.has_gap(given, leeway) or rules.has_contradiction(given))
  claim if succeeds { rules.are_joined(given, result) }
  claim if succeeds { leeway.allows_missing or not result.has(none) }

  var readings: Readings = [], blank_days = Set<Int>()
  for at, row in rows {
    invariant rules.are_joined(given[..at], readings)
    invariant every day: Int {
      blank_days.has(day) == any blank in given[..at] { blank.day == day and blank.flow is none }
    }

    invariant every day in 0..readings.size { rules.is_accounted_for(given, leeway, day) }

    if row.flow is none {
      blank_days.add(row.day)
    } else if row.day >= readings.size {
      if first_gap(readings.size, row.day, blank_days, leeway) is some(day) {
        prove not rules.is_accounted_for(given, leeway, day) and given[at].day > day
        date = start.plus_days(day) else panic("it's before a date that was read")
        fail bad_line(files[row.file], row.line, "it follows a gap that begins on {date}")
      }

      readings.grow_to(row.day, none)
      readings.push(row.flow)
    } else if row.flow != readings[row.day] {
      other =
        rows[..at].last_where(earlier => earlier.flow is not none) else panic("it gave the day")
      fail bad_line(
        files[row.file],
        row.line,
        "line {other.line} of {files[other.file].name} has another flow for the same day",
      )
    }
  }

  readings
}

spec fn may_be_missing(day: Int, blank_days: Set<Int>, leeway: Leeway) -> Bool {
  leeway.allows_missing and (leeway.had_reading.get(day) != true or blank_days.has(day))
}

// Of these days, which have no reading, the first that can't count as missing. If a day that had a
// reading has no row, its file may be on its way.
fn first_gap(first: Int, end: Int, blank_days: Set<Int>, leeway: Leeway) -> Int? {
  claim if result is some(day) {
    first <= day < end and not may_be_missing(day, blank_days, leeway)
  } else {
    every day in first..end { may_be_missing(day, blank_days, leeway) }
  }

  for day in first..end {
    if not leeway.allows_missing { return day }
    if leeway.had_reading.get(day) == true and not blank_days.has(day) { return day }
  }

  none
}

fn add_rows(
  edit rows: List<Row>,
  start: time.Date,
  codes: [Text],
  file: GaugeFile,
  position: Size,
) {
  claim succeeds == rules.is_undamaged(start, codes, file.text)
  claim if succeeds {
    as_given(rows) == as_given(old rows) + rules.given_by(start, codes, file.text)
  }

  claim if every row in old rows { row.day >= 0 } {
    every row in rows { row.day >= 0 }
  }

  // What's left of a line that broke off can look whole, as 2 does in place of 260.
  if not file.text.ends_with("\n") {
    fail BadReadings {
      message: "the file {file.name} may be cut short and must end with a line break",
    }
  }

  // `csv.named_reader` would refuse two columns with one name, even if neither is used.
  var reader = csv.reader(file.text, ',')
  header: List<Text> = if reader.next() { copy reader.row } else { [] }
  date_column = find_column(file, header, "date")
  flow_column = find_column(file, header, "flow")
  spec cells = rules.rows_of(file.text)
  spec var done = 1
  while reader.next() {
    invariant 1 <= done <= cells.size and cells[done..] == csv.table_of(reader.remaining(), ',')
    invariant reader.names.size == 0
      and reader.separator_byte() == ','
      and not reader.is_exact()
      and not reader.has_failed()
      and reader.max_cells == system.no_limit
    invariant csv.is_table(reader.remaining(), ',', system.no_limit)
      == csv.is_table(csv.without_bom(file.text, true), ',', system.no_limit)
    invariant every at in 1..done { rules.is_valid_row(start, codes, cells[0], cells[at]) }
    invariant as_given(rows)
      == as_given(old rows)
        + cells[1..done].flat_map(line => rules.given_by_row(start, codes, cells[0], line))

    prove done < cells.size and reader.row.map(cell => cell.bytes) == cells[done]
    spec done += 1
    if reader.row.size != header.size {
      fail csv.ParseError { line: reader.line, kind: :wrong_cell_count }
    }

    date_text = reader.row[date_column].trim()
    flow_text = reader.row[flow_column].trim()
    date = time.Date.parse(date_text)
      else fail bad_line(file, reader.line, "expected YYYY-MM-DD, and not {date_text}")
    day = time.days_between(start, date)
    if day < 0 { continue }  // Old records have codes such as -999 in place of a flow.
    flow = parse_flow(file, reader.line, flow_text, codes)
    rows.push(Row { day, flow, file: position, line: reader.line })
  }
}

// A flow is blank on a day that wasn't measured, and this year's file may list those to come.
fn parse_flow(file: GaugeFile, line: Int, text: Str, codes: [Text]) -> Volume? {
  if text.is_empty() or codes.any(code => code == text) { return none }
  flow = text.parse_digits(10)
    else fail bad_line(file, line, "the flow {text} isn't a whole number from 0 to 2^63-1")
  flow
}

fn find_column(file: GaugeFile, names: [Text], wanted: Str) -> Size {
  spec column = rules.column_of(names.map(name => name.bytes), wanted)
  claim if succeeds { column == result } else { column is none }

  columns = names.map(name => name.trim().lower_ascii())
  if columns.count(name => name == wanted) != 1 {
    fail bad_line(file, 1, "the header needs one column named {wanted}")
  }

  columns.find_where(name => name == wanted) else panic("it was counted")
}

fn bad_csv(file: GaugeFile, error: csv.ParseError) -> BadReadings {
  bad_line(file, error.line, "it isn't valid CSV ({error.kind.message()})")
}

pub fn bad_line(file: GaugeFile, line: Int, problem: LogLine) -> BadReadings {
  BadReadings { message: "line {line} of {file.name}: {problem}" }
}
