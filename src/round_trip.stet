// The proof that a gauge's readings, as they're saved in accepted/, read back just as they were.
import csv
import system
import time
import ./gauge_files { GaugeFile, Series }
import ./gauge_rules as rules { Given }
import ./reservoir { Figures }
import ./station_file

// That's 9999-12-31.
const last_epoch_day = 2_932_896

// The record is one that a gauge can have, if its river starts on `saved_start`.
pub spec fn is_gauge_record(saved_start: time.Date, record: [Figures]) -> Bool {
  time.epoch_day(saved_start) + record.size <= last_epoch_day + 1
    and every figures in record { figures.flow <= Int.max_value() }
}

pub spec fn is_saved(text: [u8], saved_start: time.Date, record: [Figures]) -> Bool {
  is_gauge_record(saved_start, record) and text == station_file.text_of(saved_start, record, false)
}

// The series has each of the record's days that isn't before `start`, on the same date and with the
// same flow, and no others.
pub spec fn is_read_back(
  series: Series,
  start: time.Date,
  saved_start: time.Date,
  record: [Figures],
) -> Bool {
  shift = time.epoch_day(saved_start) - time.epoch_day(start)
  skipped = min(max(-shift, 0), record.size)
  series.first_day == (if record.size == 0 { 0 } else { max(shift, 0) })
    and series.flows.size == record.size - skipped
    and every at, flow in series.flows { flow == record[skipped + at].flow }
}

// If these bytes are a record that was saved, the series is that record.
pub spec fn matches(series: Series, start: time.Date, saved: [u8]) -> Bool {
  every saved_start: time.Date {
    every record: List<Figures> {
      if is_saved(saved, saved_start, record) { is_read_back(series, start, saved_start, record) }
    }
  }
}

// Wherever the start has moved to, a file that was saved isn't refused, and reads back.
pub proof fn parses(saved: [u8], file: GaugeFile, start: time.Date) {
  require file.text == saved.utf8_lossy()
  claim if gauge_files.parse_series(start, [file]) fails _ {
    every saved_start: time.Date {
      every record: List<Figures> { not is_saved(saved, saved_start, record) }
    }
  }

  claim if gauge_files.parse_series(start, [file]) returns series { matches(series, start, saved) }

  prove gauge_files.given_in(start, [file]) == rules.given_by(start, file.text)
  prove every saved_start: time.Date {
    every record: List<Figures> {
      if is_saved(saved, saved_start, record) {
        not (gauge_files.parse_series(start, [file]) fails _)
          and if gauge_files.parse_series(start, [file]) returns series {
            is_read_back(series, start, saved_start, record)
          }
      }
    }
  } by {
    is_usable(saved, start, saved_start, record)
    prove gauge_files.are_usable(
      start,
      [file],
      max(time.epoch_day(saved_start) - time.epoch_day(start), 0),
    )
    if gauge_files.parse_series(start, [file]) returns series {
      reads_back(series, saved, start, saved_start, record)
    }
  }
}

proof fn is_usable(text: [u8], start: time.Date, saved_start: time.Date, record: [Figures]) {
  require is_saved(text, saved_start, record)

  spec first_day = max(time.epoch_day(saved_start) - time.epoch_day(start), 0)
  spec given = rules.given_by(start, text)
  claim is_utf8(text) and rules.is_undamaged(text)
  claim not rules.has_gap(given, first_day) and not rules.has_contradiction(given)
  claim every reading in given { reading.day >= first_day }

  gives_record(text, start, saved_start, record)
}

proof fn reads_back(
  series: Series,
  text: [u8],
  start: time.Date,
  saved_start: time.Date,
  record: [Figures],
) {
  require is_saved(text, saved_start, record)
  require rules.are_joined(rules.given_by(start, text), series.first_day, series.flows)
  require series.first_day == 0 or not series.flows.is_empty()
  claim is_read_back(series, start, saved_start, record)

  gives_record(text, start, saved_start, record)
  shift = time.epoch_day(saved_start) - time.epoch_day(start)
  given = rules.given_by(start, text)
  if max(shift, 0) < shift + record.size {
    prove rules.has_day(given, max(shift, 0)) and rules.has_day(given, shift + record.size - 1)
  }

  if not series.flows.is_empty() {
    prove rules.has_day(given, series.first_day)
    prove rules.has_day(given, series.first_day + series.flows.size - 1)
    prove every at, flow in series.flows { flow == record[series.first_day + at - shift].flow } by {
      prove rules.has_day(given, series.first_day + at)
    }
  }
}

spec fn cells_of(saved_start: time.Date, record: [Figures], day: Int) -> List<List<u8>> {
  if not (0 <= day < record.size) { return [] }
  [
    time.date_text(time.date_of_epoch_day(time.epoch_day(saved_start) + day)),
    decimal(record[day].flow),
  ]
}

// The file is undamaged, and gives just the record's days.
proof fn gives_record(text: [u8], start: time.Date, saved_start: time.Date, record: [Figures]) {
  require is_saved(text, saved_start, record)

  spec shift = time.epoch_day(saved_start) - time.epoch_day(start)
  claim rules.is_undamaged(text) and every c in text { c < 128 }
  claim every reading in rules.given_by(start, text) {
    0 <= reading.day - shift < record.size
      and reading.day >= 0
      and reading.flow == record[reading.day - shift].flow
  }

  claim every day in max(shift, 0)..shift + record.size {
    rules.has_day(rules.given_by(start, text), day)
  } by {
    reads_row(start, saved_start, record, day - shift)
    prove rules.rows_of(text)[1..][day - shift] == cells_of(saved_start, record, day - shift)
    has_rows_day(start, rules.rows_of(text)[0], rules.rows_of(text)[1..], day - shift, day)
  }

  reads_lines(saved_start, record, 0)
  reads_two_cells("date", "flow", station_file.lines_of(saved_start, record, false, 0))
  prove csv.without_bom(text, true) == text
  rows = rules.rows_of(text)
  prove rows.size == record.size + 1 and rows[0] == header()
  prove every day in 0..record.size { rows[day + 1] == cells_of(saved_start, record, day) }
  reads_header()
  prove every at in 1..rows.size {
    rules.is_valid_row(header(), rows[at])
      and rules.given_by_row(start, header(), rows[at])
        == if at - 1 + shift >= 0 {
          [Given { day: at - 1 + shift, flow: record[at - 1].flow }]
        } else {
          []
        }
  } by {
    reads_row(start, saved_start, record, at - 1)
  }
}

proof fn has_rows_day(
  start: time.Date,
  names: [List<u8>],
  rows: [List<List<u8>>],
  at: Int,
  day: Int,
) {
  require 0 <= at < rows.size and rules.has_day(rules.given_by_row(start, names, rows[at]), day)
  decreases rows.size
  claim rules.has_day(rows.flat_map(row => rules.given_by_row(start, names, row)), day)

  if at < rows.size - 1 { has_rows_day(start, names, rows[..rows.size - 1], at, day) }
}

spec fn header() -> List<List<u8>> { ["date".bytes, "flow".bytes] }

proof fn reads_header() {
  claim rules.column_of(header(), "date") == 0 and rules.column_of(header(), "flow") == 1
}

proof fn reads_row(start: time.Date, saved_start: time.Date, record: [Figures], day: Int) {
  require is_gauge_record(saved_start, record) and 0 <= day < record.size

  spec row = cells_of(saved_start, record, day)
  spec moved = day + time.epoch_day(saved_start) - time.epoch_day(start)
  claim rules.is_valid_row(header(), row)
  claim rules.given_by_row(start, header(), row)
    == if moved >= 0 { [Given { day: moved, flow: record[day].flow }] } else { [] }

  date = time.date_of_epoch_day(time.epoch_day(saved_start) + day)
  reads_header()
  time.epoch_day_round_trip(saved_start)
  time.date_round_trip_from_day(time.epoch_day(saved_start) + day)
  time.date_text_round_trip(date, [])
  number_reads_back(record[day].flow, 0)
  cells_are_plain(date, record[day].flow)
  prove row[0].trim() == row[0] and row[1].trim() == row[1]
}

proof fn reads_lines(saved_start: time.Date, record: [Figures], first: Int) {
  require is_gauge_record(saved_start, record) and 0 <= first <= record.size
  decreases record.size - first

  spec text = station_file.lines_of(saved_start, record, false, first)
  claim text.size == 0 or text[text.size - 1] == '\n'
  claim every c in text { c < 128 }
  claim csv.is_table(text, ',', system.no_limit)
  claim csv.table_of(text, ',').size == record.size - first
  claim every at, row in csv.table_of(text, ',') {
    row == cells_of(saved_start, record, first + at)
  }

  if first == record.size { return }
  reads_lines(saved_start, record, first + 1)
  date = time.date_of_epoch_day(time.epoch_day(saved_start) + first)
  cells_are_plain(date, record[first].flow)
  reads_two_cells(
    "{date}",
    "{record[first].flow}",
    station_file.lines_of(saved_start, record, false, first + 1),
  )
}

proof fn cells_are_plain(date: time.Date, flow: Int) {
  require 0 <= flow <= Int.max_value()
  claim is_plain(time.date_text(date)) and is_plain(decimal(flow))
}

// The cell has no space, quote, comma or line break.
spec fn is_plain(cell: [u8]) -> Bool {
  cell.size > 0 and every c in cell { '-' <= c <= 'z' }
}

proof fn reads_two_cells(a: Text, b: Text, rest: [u8]) {
  require is_plain(a) and is_plain(b)

  spec text = a.bytes + "," + b.bytes + "\n" + rest
  claim csv.table_of(text, ',') == [[a.bytes, b.bytes]] + csv.table_of(rest, ',')
  claim csv.is_table(text, ',', system.no_limit) == csv.is_table(rest, ',', system.no_limit)

  prove csv.format_cell(a, false, ',') == a
  prove csv.format_row([a, b], 2, ',') == a.bytes + "," + b.bytes

  csv.row_round_trip([a, b], ',', "\n", rest, false)
  prove csv.is_next_row([a, b], text, ',', false)
  prove csv.after_records(text, ',', false, 1) == rest
}
