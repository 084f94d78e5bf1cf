// The proof that a gauge's days, as they're saved in accepted/, read back just as they were.
import csv
import system
import time
import ./gauge_files { GaugeFile }
import ./gauge_rules as rules { Given }
import ./history { History }
import ./kept_days { KeptDay, first_date }

spec fn is_saved(text: [u8], accepted: [KeptDay], withdrawn: [KeptDay]) -> Bool {
  kept_days.is_in_order(accepted)
    and kept_days.is_in_order(withdrawn)
    and text == history.text_of(accepted, withdrawn)
}

spec fn is_history(found: History, accepted: [KeptDay], withdrawn: [KeptDay]) -> Bool {
  found.accepted.days == accepted and found.withdrawn.days == withdrawn
}

// If these bytes are days that were saved, those are what was found.
pub spec fn matches(found: History, saved: [u8]) -> Bool {
  every accepted: List<KeptDay> {
    every withdrawn: List<KeptDay> {
      if is_saved(saved, accepted, withdrawn) { is_history(found, accepted, withdrawn) }
    }
  }
}

// No days are saved as these bytes.
pub spec fn is_foreign(text: [u8]) -> Bool {
  every accepted: List<KeptDay> {
    every withdrawn: List<KeptDay> { not is_saved(text, accepted, withdrawn) }
  }
}

// A file that was saved isn't refused, and reads back.
pub proof fn parses(saved: [u8], file: GaugeFile) {
  require file.text == saved.utf8_lossy()
  claim if History.parse(file) fails _ { is_foreign(saved) }
  claim if History.parse(file) returns found { matches(found, saved) }

  prove every accepted: List<KeptDay> {
    every withdrawn: List<KeptDay> {
      if is_saved(saved, accepted, withdrawn) {
        not (History.parse(file) fails _)
          and if History.parse(file) returns found { is_history(found, accepted, withdrawn) }
      }
    }
  } by {
    reads_back(saved, file, accepted, withdrawn)
  }
}

proof fn reads_back(saved: [u8], file: GaugeFile, accepted: [KeptDay], withdrawn: [KeptDay]) {
  require file.text == saved.utf8_lossy() and is_saved(saved, accepted, withdrawn)
  claim not (History.parse(file) fails _)
  claim if History.parse(file) returns found { is_history(found, accepted, withdrawn) }

  gives_days(kept_days.text_of(accepted), accepted)
  gives_days(kept_days.text_of(withdrawn), withdrawn)
}

spec fn cells_of(kept: KeptDay) -> List<List<u8>> {
  [time.date_text(kept_days.date_of(kept.day)), kept_days.cell_of(kept.flow)]
}

// The file is undamaged, and gives just the days.
proof fn gives_days(text: [u8], days: [KeptDay]) {
  require text == kept_days.text_of(days)

  claim every c in text { c < 128 and c != '#' }
  claim rules.is_undamaged(first_date, [], text)
  claim kept_days.are_given(days, rules.given_by(first_date, [], text))

  reads_lines(days, 0)
  reads_two_cells("date", "flow", kept_days.lines_of(days, 0))
  prove every c in text { c < 128 and c != '#' }
  prove csv.without_bom(text, true) == text
  rows = rules.rows_of(text)
  prove rows.size == days.size + 1 and rows[0] == header()
  prove every at, kept in days { rows[at + 1] == cells_of(kept) }
  reads_header()
  prove every at in 1..rows.size { rules.is_valid_row(first_date, [], header(), rows[at]) } by {
    reads_row(days[at - 1])
  }

  reads_rows(rows[1..], days)
}

proof fn reads_rows(rows: [List<List<u8>>], days: [KeptDay]) {
  require rows.size == days.size and every at, row in rows { row == cells_of(days[at]) }
  decreases rows.size
  claim kept_days.are_given(
    days,
    rows.flat_map(row => rules.given_by_row(first_date, [], header(), row)),
  )

  if rows.size == 0 { return }
  reads_rows(rows[..rows.size - 1], days[..rows.size - 1])
  reads_row(days[rows.size - 1])
}

spec fn header() -> List<List<u8>> { ["date".bytes, "flow".bytes] }

proof fn reads_header() {
  claim rules.column_of(header(), "date") == 0 and rules.column_of(header(), "flow") == 1
}

proof fn reads_row(kept: KeptDay) {
  spec row = cells_of(kept)
  claim rules.is_valid_row(first_date, [], header(), row)
  claim rules.given_by_row(first_date, [], header(), row)
    == [Given { day: kept.day, flow: kept.flow }]

  date = kept_days.date_of(kept.day)
  reads_header()
  time.date_round_trip_from_day(time.epoch_day(first_date) + kept.day)
  time.date_text_round_trip(date, [])
  number_reads_back(kept.flow else 0, 0)
  cells_are_plain(date, kept.flow else 0)
  prove row[0].trim() == row[0] and row[1].trim() == row[1]
}

proof fn reads_lines(days: [KeptDay], first: Int) {
  require 0 <= first <= days.size
  decreases days.size - first

  spec text = kept_days.lines_of(days, first)
  claim text.size == 0 or text[text.size - 1] == '\n'
  claim every c in text { c < 128 and c != '#' }
  claim csv.is_table(text, ',', system.no_limit)
  claim csv.table_of(text, ',').size == days.size - first
  claim every at, row in csv.table_of(text, ',') { row == cells_of(days[first + at]) }

  if first == days.size { return }
  reads_lines(days, first + 1)
  date = kept_days.date_of(days[first].day)
  rest = kept_days.lines_of(days, first + 1)
  match days[first].flow {
    some(flow) => reads_two_cells("{date}", "{flow}", rest)
    none => reads_two_cells("{date}", "", rest)
  }
}

proof fn cells_are_plain(date: time.Date, flow: Int) {
  require 0 <= flow <= Int.max_value()
  claim is_plain(time.date_text(date)) and is_plain(decimal(flow))
}

// The cell has no space, quote, comma or line break.
spec fn is_plain(cell: [u8]) -> Bool {
  every c in cell { '-' <= c <= 'z' }
}

proof fn reads_two_cells(a: Text, b: Text, rest: [u8]) {
  require a.size > 0 and is_plain(a) and is_plain(b)

  spec text = a.bytes + "," + b.bytes + "\n" + rest
  claim csv.table_of(text, ',') == [[a.bytes, b.bytes]] + csv.table_of(rest, ',')
  claim csv.is_table(text, ',', system.no_limit) == csv.is_table(rest, ',', system.no_limit)

  prove csv.format_cell(a, false, ',') == a
  prove csv.format_row([a, b], 2, ',') == a.bytes + "," + b.bytes

  csv.row_round_trip([a, b], ',', "\n", rest, false)
}
