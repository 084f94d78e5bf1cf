// The proof that a gauge's readings, as they're saved in accepted/, read back just as they were.
import csv
import system
import time
import ./accepted { Accepted, KeptDay, first_date }
import ./gauge_files { GaugeFile }
import ./gauge_rules as rules { Given }
import ./history { History }

spec fn is_saved(text: [u8], current: [KeptDay], withdrawn: [KeptDay]) -> Bool {
  accepted.is_in_order(current)
    and accepted.is_in_order(withdrawn)
    and text == history.text_of(current, withdrawn)
}

spec fn is_history(found: History, current: [KeptDay], withdrawn: [KeptDay]) -> Bool {
  found.current.readings == current and found.withdrawn.readings == withdrawn
}

// If these bytes are readings that were saved, those are what was found.
pub spec fn matches(found: History, saved: [u8]) -> Bool {
  every current: List<KeptDay> {
    every withdrawn: List<KeptDay> {
      if is_saved(saved, current, withdrawn) { is_history(found, current, withdrawn) }
    }
  }
}

// No readings are saved as these bytes.
pub spec fn is_foreign(text: [u8]) -> Bool {
  every current: List<KeptDay> {
    every withdrawn: List<KeptDay> { not is_saved(text, current, withdrawn) }
  }
}

// A file that was saved isn't refused, and reads back.
pub proof fn parses(saved: [u8], file: GaugeFile) {
  require file.text == saved.utf8_lossy()
  claim if History.parse(file) fails _ { is_foreign(saved) }
  claim if History.parse(file) returns found { matches(found, saved) }

  prove every current: List<KeptDay> {
    every withdrawn: List<KeptDay> {
      if is_saved(saved, current, withdrawn) {
        not (History.parse(file) fails _)
          and if History.parse(file) returns found { is_history(found, current, withdrawn) }
      }
    }
  } by {
    reads_back(saved, file, current, withdrawn)
  }
}

proof fn reads_back(saved: [u8], file: GaugeFile, current: [KeptDay], withdrawn: [KeptDay]) {
  require file.text == saved.utf8_lossy() and is_saved(saved, current, withdrawn)
  claim not (History.parse(file) fails _)
  claim if History.parse(file) returns found { is_history(found, current, withdrawn) }

  gives_readings(accepted.text_of(current), current)
  gives_readings(accepted.text_of(withdrawn), withdrawn)
}

spec fn cells_of(reading: KeptDay) -> List<List<u8>> {
  [time.date_text(accepted.date_of(reading.day)), accepted.cell_of(reading.flow)]
}

// The file is undamaged, and gives just the readings.
proof fn gives_readings(text: [u8], readings: [KeptDay]) {
  require text == accepted.text_of(readings)

  claim every c in text { c < 128 and c != '#' }
  claim rules.is_undamaged(first_date, [], text)
  claim accepted.are_given(readings, rules.given_by(first_date, [], text))

  reads_lines(readings, 0)
  reads_two_cells("date", "flow", accepted.lines_of(readings, 0))
  prove every c in text { c < 128 and c != '#' }
  prove csv.without_bom(text, true) == text
  rows = rules.rows_of(text)
  prove rows.size == readings.size + 1 and rows[0] == header()
  prove every at, reading in readings { rows[at + 1] == cells_of(reading) }
  reads_header()
  prove every at in 1..rows.size { rules.is_valid_row(first_date, [], header(), rows[at]) } by {
    reads_row(readings[at - 1])
  }

  reads_rows(rows[1..], readings)
}

proof fn reads_rows(rows: [List<List<u8>>], readings: [KeptDay]) {
  require rows.size == readings.size and every at, row in rows { row == cells_of(readings[at]) }
  decreases rows.size
  claim accepted.are_given(
    readings,
    rows.flat_map(row => rules.given_by_row(first_date, [], header(), row)),
  )

  if rows.size == 0 { return }
  reads_rows(rows[..rows.size - 1], readings[..rows.size - 1])
  reads_row(readings[rows.size - 1])
}

spec fn header() -> List<List<u8>> { ["date".bytes, "flow".bytes] }

proof fn reads_header() {
  claim rules.column_of(header(), "date") == 0 and rules.column_of(header(), "flow") == 1
}

proof fn reads_row(reading: KeptDay) {
  spec row = cells_of(reading)
  claim rules.is_valid_row(first_date, [], header(), row)
  claim rules.given_by_row(first_date, [], header(), row)
    == [Given { day: reading.day, flow: reading.flow }]

  date = accepted.date_of(reading.day)
  reads_header()
  time.date_round_trip_from_day(time.epoch_day(first_date) + reading.day)
  time.date_text_round_trip(date, [])
  number_reads_back(reading.flow else 0, 0)
  cells_are_plain(date, reading.flow else 0)
  prove row[0].trim() == row[0] and row[1].trim() == row[1]
}

proof fn reads_lines(readings: [KeptDay], first: Int) {
  require 0 <= first <= readings.size
  decreases readings.size - first

  spec text = accepted.lines_of(readings, first)
  claim text.size == 0 or text[text.size - 1] == '\n'
  claim every c in text { c < 128 and c != '#' }
  claim csv.is_table(text, ',', system.no_limit)
  claim csv.table_of(text, ',').size == readings.size - first
  claim every at, row in csv.table_of(text, ',') { row == cells_of(readings[first + at]) }

  if first == readings.size { return }
  reads_lines(readings, first + 1)
  date = accepted.date_of(readings[first].day)
  rest = accepted.lines_of(readings, first + 1)
  match readings[first].flow {
    some(flow) => reads_two_cells("{date}", "{flow}", rest)
    none => reads_two_cells("{date}", "", rest)
  }
}

proof fn cells_are_plain(date: time.Date, flow: Int) {
  require 0 <= flow <= Int.max_value()
  claim is_plain(time.date_text(date)) and is_plain(decimal(flow))
}

// The cell has no space, quote, comma or line break.
spec fn is_plain(cell: [u8]) -> Bool {
  every c in cell { '-' <= c <= 'z' }
}

proof fn reads_two_cells(a: Text, b: Text, rest: [u8]) {
  require a.size > 0 and is_plain(a) and is_plain(b)

  spec text = a.bytes + "," + b.bytes + "\n" + rest
  claim csv.table_of(text, ',') == [[a.bytes, b.bytes]] + csv.table_of(rest, ',')
  claim csv.is_table(text, ',', system.no_limit) == csv.is_table(rest, ',', system.no_limit)

  prove csv.format_cell(a, false, ',') == a
  prove csv.format_row([a, b], 2, ',') == a.bytes + "," + b.bytes

  csv.row_round_trip([a, b], ',', "\n", rest, false)
}
