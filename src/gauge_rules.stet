// What a gauge's files mean, for the claims on their reader. None of this is built.
import csv
import system
import time
import ./estimates { Leeway }
import ./reservoir { Volume }

// What a row gives for a day, which is counted from the start. The flow is none if it's blank.
pub spec data Given { day: Int, flow: Volume? }

// The cells of each row, beginning with the header.
pub spec fn rows_of(text: [u8]) -> List<List<List<u8>>> {
  csv.table_of(csv.without_bom(text, true), ',')
}

pub spec fn is_named(cell: [u8], name: [u8]) -> Bool { cell.trim().lower_ascii() == name }

pub spec fn column_of(header: [List<u8>], name: [u8]) -> Int? {
  if header.count(cell => is_named(cell, name)) != 1 { return none }
  header.find_where(cell => is_named(cell, name))
}

pub spec fn cell_in(header: [List<u8>], row: [List<u8>], name: [u8]) -> [u8] {
  column = column_of(header, name) else return []
  if 0 <= column < row.size { row[column].trim() } else { [] }
}

pub spec fn is_blank(codes: [Text], flow: [u8]) -> Bool {
  flow.size == 0 or any code in codes { code.bytes == flow }
}

// Before the start, a flow may say anything.
pub spec fn is_valid_row(
  start: time.Date,
  codes: [Text],
  header: [List<u8>],
  row: [List<u8>],
) -> Bool {
  date = time.parsed_date(cell_in(header, row, "date")) else return false
  flow = cell_in(header, row, "flow")
  row.size == header.size
    and (time.epoch_day(date) < time.epoch_day(start)
      or is_blank(codes, flow)
      or flow.parse_digits(10) is not none)
}

pub spec fn is_undamaged(start: time.Date, codes: [Text], text: [u8]) -> Bool {
  rows = rows_of(text)
  text.ends_with("\n")
    and csv.is_table(csv.without_bom(text, true), ',', system.no_limit)
    and rows.size > 0
    and column_of(rows[0], "date") is not none
    and column_of(rows[0], "flow") is not none
    and every at in 1..rows.size { is_valid_row(start, codes, rows[0], rows[at]) }
}

// A row gives nothing if its day is before the start.
pub spec fn given_by_row(
  start: time.Date,
  codes: [Text],
  header: [List<u8>],
  row: [List<u8>],
) -> [Given] {
  date = time.parsed_date(cell_in(header, row, "date")) else return []
  day = time.epoch_day(date) - time.epoch_day(start)
  if day < 0 { return [] }
  cell = cell_in(header, row, "flow")
  if is_blank(codes, cell) { return [Given { day, flow: none }] }
  flow = cell.parse_digits(10) else return []
  [Given { day, flow }]
}

pub spec fn given_by(start: time.Date, codes: [Text], text: [u8]) -> [Given] {
  rows = rows_of(text)
  if rows.size == 0 { return [] }
  rows[1..].flat_map(row => given_by_row(start, codes, rows[0], row))
}

pub spec fn has_reading(given: [Given], day: Int) -> Bool {
  any row in given { row.day == day and row.flow is not none }
}

// The day has a reading, or may be missing. One that had a reading needs a blank row for that.
pub spec fn is_accounted_for(given: [Given], leeway: Leeway, day: Int) -> Bool {
  has_reading(given, day)
    or (leeway.allows_missing
      and (leeway.had_reading.get(day) != true or any row in given { row.day == day }))
}

pub spec fn has_gap(given: [Given], leeway: Leeway) -> Bool {
  any row in given {
    row.flow is not none and any day in 0..row.day { not is_accounted_for(given, leeway, day) }
  }
}

pub spec fn has_contradiction(given: [Given]) -> Bool {
  any a in given {
    any b in given {
      a.day == b.day and a.flow is not none and b.flow is not none and a.flow != b.flow
    }
  }
}

// Each flow that was given is among the readings, on its own day, and each of the readings was
// given. They end with the last one.
pub spec fn are_joined(given: [Given], readings: [Volume?]) -> Bool {
  (every row in given {
    row.flow is none or (0 <= row.day < readings.size and readings[row.day] == row.flow)
  })
    and (every day in 0..readings.size { readings[day] is none or has_reading(given, day) })
    and (readings.size == 0 or readings[readings.size - 1] is not none)
}

pub proof fn order_is_ignored(a: [Given], b: [Given], leeway: Leeway) {
  require (every row in a { b.has(row) }) and every row in b { a.has(row) }
  claim has_gap(a, leeway) == has_gap(b, leeway)
}
