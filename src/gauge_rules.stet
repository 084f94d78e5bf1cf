// What a gauge's files mean, for the claims on their reader. None of this is built.
import csv
import system
import time
import ./reservoir { Volume }

// A flow that a file gives for a day, which is counted from the start.
pub spec data Given { day: Int, flow: Int }

// The cells of each row, beginning with the header.
pub spec fn rows_of(text: [u8]) -> List<List<List<u8>>> {
  csv.table_of(csv.without_bom(text, true), ',')
}

pub spec fn is_named(cell: [u8], name: [u8]) -> Bool { cell.trim().lower_ascii() == name }

pub spec fn column_of(header: [List<u8>], name: [u8]) -> Int? {
  if header.count(cell => is_named(cell, name)) != 1 { return none }
  header.find_where(cell => is_named(cell, name))
}

pub spec fn cell_in(header: [List<u8>], row: [List<u8>], name: [u8]) -> [u8] {
  column = column_of(header, name) else return []
  if 0 <= column < row.size { row[column].trim() } else { [] }
}

// Before the start, a flow may say anything.
pub spec fn is_valid_row(start: time.Date, header: [List<u8>], row: [List<u8>]) -> Bool {
  date = time.parsed_date(cell_in(header, row, "date")) else return false
  flow = cell_in(header, row, "flow")
  row.size == header.size
    and (time.epoch_day(date) < time.epoch_day(start)
      or flow.size == 0
      or flow.parse_digits(10) is not none)
}

pub spec fn is_undamaged(start: time.Date, text: [u8]) -> Bool {
  rows = rows_of(text)
  text.ends_with("\n")
    and csv.is_table(csv.without_bom(text, true), ',', system.no_limit)
    and rows.size > 0
    and column_of(rows[0], "date") is not none
    and column_of(rows[0], "flow") is not none
    and every at in 1..rows.size { is_valid_row(start, rows[0], rows[at]) }
}

// A row gives nothing if its flow is blank or its day is before the start.
pub spec fn given_by_row(start: time.Date, header: [List<u8>], row: [List<u8>]) -> [Given] {
  date = time.parsed_date(cell_in(header, row, "date")) else return []
  flow = cell_in(header, row, "flow").parse_digits(10) else return []
  day = time.epoch_day(date) - time.epoch_day(start)
  if day >= 0 { [Given { day, flow }] } else { [] }
}

pub spec fn given_by(start: time.Date, text: [u8]) -> [Given] {
  rows = rows_of(text)
  if rows.size == 0 { [] } else { rows[1..].flat_map(row => given_by_row(start, rows[0], row)) }
}

pub spec fn has_day(given: [Given], day: Int) -> Bool {
  any reading in given { reading.day == day }
}

pub spec fn has_gap(given: [Given]) -> Bool {
  any reading in given { reading.day > 0 and not has_day(given, reading.day - 1) }
}

pub spec fn has_contradiction(given: [Given]) -> Bool {
  any a in given {
    any b in given { a.day == b.day and a.flow != b.flow }
  }
}

// All that was given is among the flows, on its own day, and each of the flows was given.
pub spec fn are_joined(given: [Given], flows: [Volume]) -> Bool {
  (every reading in given {
    0 <= reading.day < flows.size and flows[reading.day] == reading.flow
  }) and every day in 0..flows.size { has_day(given, day) }
}
