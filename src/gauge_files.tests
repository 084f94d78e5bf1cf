const start = time.Date { year: 2023, month: 12, day: 30 }

// Returns the readings or the problem, for files that are named 1.csv, 2.csv and so on.
fn outcome(texts: [Str], leeway: Leeway = Leeway {}) -> Text {
  var files = List<GaugeFile>()
  for at, text in texts { files.push(GaugeFile { name: "{at + 1}.csv", text }) }
  readings = parse(start, files, leeway) catch e { return "{e}" }
  "[{readings.map(reading => reading.map(flow => "{flow}") else "missing").join(", ")}]"
}

test "a gauge's files are joined by date, whatever their order" {
  expect outcome(["date,flow\n2024-01-01,3\n", "date,flow\n2023-12-31,2\n2023-12-30,1\n"])
    == "[1, 2, 3]"
}

test "how a file is laid out doesn't change its values" {
  expect outcome(["\u{feff}Flow,grade, Date\r\n\" 007\",A,2023-12-30\r\n\r\n8,B, 2023-12-31\r\n"])
    == "[7, 8]"
}

test "columns that aren't used may share a name" {
  expect outcome(["date,level,symbol,flow,symbol\n2023-12-30,4,B,7,E\n"]) == "[7]"
}

test "a row with more or fewer cells than the header is refused" {
  expect outcome(["date,flow,symbol\n2023-12-30,1,B\n2023-12-31,{each("2", "1,200,B")}\n"])
    == "line 3 of 1.csv: it isn't valid CSV (a row has a different number of cells than the header)"
}

test "days before the start, and blank days at the end, are left out" {
  expect outcome(["date,flow\n1990-05-05,9\n2023-12-30,1\n2023-12-31,\n"]) == "[1]"
  expect outcome(["date,flow\n"]) == "[]"
}

test "files may overlap only where they agree" {
  first = "date,flow\n2023-12-30,1\n2023-12-31,2\n"
  expect outcome([first, "date,flow\n2023-12-31,2\n"]) == "[1, 2]"
  expect outcome([first, "date,flow\n2023-12-31,5\n"])
    == "line 2 of 2.csv: line 3 of 1.csv has another flow for the same day"
}

test "a gap is refused" {
  expect outcome(["date,flow\n2023-12-31,1\n"])
    == "line 2 of 1.csv: it follows a gap that begins on 2023-12-30"
  expect outcome(["date,flow\n2023-12-30,1\n2023-12-31,\n{each("2024-01-01", "9999-12-31")},1\n"])
    == "line 4 of 1.csv: it follows a gap that begins on 2023-12-31"
}

test "a flow has to be a whole number of units" {
  flow = each("-999", "1.5", "1e3", "ice", "9223372036854775808")
  expect outcome(["date,flow\n2023-12-30,{flow}\n"])
    == "line 2 of 1.csv: the flow {flow} isn't a whole number from 0 to 2^63-1"
}

test "a damaged file is refused" {
  expect outcome([each("\n", "2023-12-30,1\n", "date,Date,flow\n", "date,date,flow\n")])
    == "line 1 of 1.csv: the header needs one column named date"
  expect outcome(["date,flow\n2023-02-29,1\n"])
    == "line 2 of 1.csv: expected YYYY-MM-DD, and not 2023-02-29"
  expect outcome(["date,flow\n2023-12-30,1\n2023-1\n"])
    .starts_with("line 3 of 1.csv: it isn't valid CSV")
}

test "any file without a last line break is refused, whatever its last line has" {
  text = each("", "date,fl", "date,flow\n2023-12-30,1", "date,flow\n1990-05-05,9", "date,flow\n ")
  expect outcome(["date,flow\n2023-12-30,1\n", text])
    == "the file 2.csv may be cut short and must end with a line break"
}

test "no damage to a file makes the reader panic" (position: u8, new_byte: u8?) {
  var bytes = copy "date,flow\n2023-12-30,\"1\"\r\n2023-12-31,22\n2023-12-30,1\n".bytes
  at = Int(position) % bytes.size
  if new_byte is some(byte) { bytes[at] = byte } else { bytes.truncate(at) }
  _ = outcome([bytes.utf8_lossy()])
  _ = outcome([bytes.utf8_lossy() + "\n"])
}

// The ways in which agencies lay out a file.
table Layout | header: Str {
  flow_last  | "date,flow"
  flow_first | "flow,date"
  quoted     | "date,flow"
  remarks    | "date,flow,remarks"
}

fn Layout.row(self, date: time.Date, reading: Volume?) -> Text {
  flow = reading.map(amount => "{amount}") else ""
  match self {
    :flow_last => "{date},{flow}"
    :flow_first => "{flow},{date}"
    :quoted => "\"{date}\",\"{flow}\""
    :remarks => "{date},{flow},\"ice,\nthen rain\""
  }
}

type Flows = List<u16> where it.size <= 5

test "wherever a file is cut, it's refused or gives just its whole rows" (
  flows: Flows,
  layout: Layout,
  has_crlf: Bool,
) {
  line_break = if has_crlf { "\r\n" } else { "\n" }
  var text = layout.header + line_break
  var row_ends: List<Int> = [text.size]
  for day, flow in flows {
    text.add(layout.row(start.plus_days(day) else panic("it's in 2024"), flow) + line_break)
    row_ends.push(text.size)
  }

  for size in 0..=text.size {
    files = [GaugeFile { name: "1.csv", text: text[..size] }]
    if row_ends.find(size) is some(whole_rows) {
      expect parse(start, files) == flows[..whole_rows].map(flow => some(Volume(flow)))
    } else {
      expect parse(start, files) fails BadReadings { .. }
    }
  }
}

// A row that an agency sends. A day without a reading has a blank flow.
data SentRow { day: Int, flow: Volume? }

fn date_of(day: Int) -> time.Date { start.plus_days(day) else panic("it's in the calendar") }

// Where a row is put. Each file's rows are in the order of their ranks.
type FileNumber = Int where 0 <= it <= 2
data Place { file: FileNumber, rank: u8 }
data PlacedRow { row: SentRow, place: Place }

data Style { layout: Layout, has_crlf: Bool }
type Styles = [Style; 3]

fn spread(rows: [PlacedRow], styles: Styles) -> List<GaugeFile> {
  var files = List<GaugeFile>()
  for at, Style { layout, has_crlf } in styles {
    line_break = if has_crlf { "\r\n" } else { "\n" }
    var text = layout.header + line_break
    for PlacedRow { row, place } in rows.sorted_by(placed => placed.place.rank) {
      if place.file == at {
        text.add(layout.row(date_of(row.day), row.flow) + line_break)
      }
    }

    files.push(GaugeFile { name: "{at + 1}.csv", text })
  }

  files
}

// A day's reading, which may be sent more than once.
type Repeats = List<Place> where it.size <= 2
data SentDay { flow: Volume, place: Place, repeats: Repeats }
type SentDays = List<SentDay> where it.size <= 8

fn rows_of(days: [SentDay]) -> List<PlacedRow> {
  var rows = List<PlacedRow>()
  for day, sent in days {
    for place in [sent.place] + sent.repeats {
      rows.push(PlacedRow { row: SentRow { day, flow: sent.flow }, place })
    }
  }

  rows
}

test "readings come back as they were sent, however they're spread over files" (
  days: SentDays,
  styles: Styles,
  before_start: List<(u8, Volume, Place)>,
  blanks: List<(u8, Place)>,
) {
  var rows = rows_of(days)
  for (day, flow, place) in before_start {
    rows.push(PlacedRow { row: SentRow { day: -1 - Int(day), flow }, place })
  }

  for (day, place) in blanks {
    rows.push(PlacedRow { row: SentRow { day, flow: none }, place })
  }

  expect parse(start, spread(rows, styles)) == days.map(day => some(day.flow))
}

test "whatever a flow before the start says, the outcome is the same" (
  days: SentDays,
  styles: Styles,
  before_start: List<(u8, Text)>,
) {
  var old_record = "date,flow\n"
  for (day, flow) in before_start {
    old_record.add("{date_of(-1 - Int(day))},\"{flow.replace("\"", "\"\"")}\"\n")
  }

  files = spread(rows_of(days), styles) + [GaugeFile { name: "old.csv", text: old_record }]
  expect parse(start, files) == days.map(day => some(day.flow))
}

fn problem_with(files: [GaugeFile]) -> Text {
  _ = parse(start, files) catch e { return "{e}" }
  "none"
}

test "any day that's left out or blank before the last is refused as a gap" (
  days: SentDays,
  last: SentDay,
  styles: Styles,
  is_blank: Bool,
) {
  for gap in 0..days.size {
    var rows = rows_of(days + [last])
    for edit placed in rows {
      if placed.row.day == gap { placed.row.flow = none }
    }

    if not is_blank { rows.retain(placed => placed.row.day != gap) }
    expect problem_with(spread(rows, styles)).ends_with("a gap that begins on {date_of(gap)}")
  }
}

test "any day that's given two flows is refused" (
  days: SentDays,
  styles: Styles,
  other_flow: Volume,
  place: Place,
) {
  for day, sent in days {
    if sent.flow == other_flow { continue }
    rows = rows_of(days) + [PlacedRow { row: SentRow { day, flow: other_flow }, place }]
    expect problem_with(spread(rows, styles)).ends_with("has another flow for the same day")
  }
}

// What NOTES.md says that these rows mean, or none if they have to be refused.
fn meaning_of(rows: [SentRow], leeway: Leeway) -> Readings? {
  given = rows.filter(row => row.day >= 0 and row.flow is not none)
  var flows: Readings = []
  while given.any(row => row.day >= flows.size) {
    day = flows.size
    todays = given.filter(row => row.day == day).filter_map(row => row.flow)
    if todays.is_empty() {
      is_awaited = leeway.had_reading.get(day) == true and rows.all(row => row.day != day)
      if is_awaited or not leeway.allows_missing { return none }
    }

    if todays.any(other => other != todays[0]) { return none }
    flows.push(todays.first())
  }

  flows
}

test "every three rows, in one file or two, mean what the rules say" {
  var choices = List<SentRow>()
  for day in -1..=2 {
    for flow in [some(Volume(0)), some(1), none] { choices.push(SentRow { day, flow }) }
  }

  style = Style { layout: :flow_last, has_crlf: false }
  second_file_begins = each(1..=3)
  leeway = each(
    Leeway {},
    Leeway { allows_missing: true },
    Leeway { allows_missing: true, had_reading: [false, true] },
    Leeway { allows_missing: true, had_reading: [true, true, true] },
  )
  for a in choices {
    for b in choices {
      for c in choices {
        var rows = List<PlacedRow>()
        for rank, row in [a, b, c] {
          file: FileNumber = if rank < second_file_begins { 0 } else { 1 }
          rows.push(PlacedRow { row, place: Place { file, rank: u8(rank) } })
        }

        files = spread(rows, [style; 3])
        match meaning_of([a, b, c], leeway) {
          some(flows) => expect parse(start, files, leeway) == flows
          none => expect parse(start, files, leeway) fails BadReadings { .. }
        }
      }
    }
  }
}

test "a code is ignored on a day before the start" {
  expect outcome(["date,flow\n1990-05-05,-999\n2023-12-30,1\n"]) == "[1]"
}

test "a row before the start still has to be valid CSV and have a date" {
  row = each("1990-13-05,9", "1990-05-05,1,200", "1990-05-05", "1990-05-05,\"9")
  expect outcome(["date,flow\n2023-12-30,1\n{row}\n"]).starts_with("line 3 of 1.csv: ")
}

const icy = Leeway { allows_missing: true, codes: ["-999", "Ice", "9999"] }

test "with an estimator, a day that's blank, coded or left out is missing" {
  rows = "2023-12-31,\n2024-01-01, Ice \n2024-01-02,9999\n2024-01-03,09999\n2024-01-04,-999\n"
  expect outcome(["date,flow\n{rows}"], icy) == "[missing, missing, missing, missing, 9999]"
}

test "a code has to match exactly" {
  flow = each("ice", "Icey", "Ic", "-9999")
  expect outcome(["date,flow\n2023-12-30,{flow}\n"], icy)
    == "line 2 of 1.csv: the flow {flow} isn't a whole number from 0 to 2^63-1"
}

test "a reading outranks a code, and two readings still have to agree" {
  (coded, first) = ("date,flow\n2023-12-30,Ice\n", "date,flow\n2023-12-30,1\n")
  expect outcome([coded, first, coded], icy) == "[1]"
  expect outcome([first, coded, "date,flow\n2023-12-30,2\n"], icy)
    == "line 2 of 3.csv: line 2 of 1.csv has another flow for the same day"
}

test "a day that had a reading is a gap if it has no row" {
  leeway = Leeway { ..icy, had_reading: [false, true, true, true] }
  expect outcome(["date,flow\n2023-12-31,Ice\n2024-01-03,4\n"], leeway)
    == "line 3 of 1.csv: it follows a gap that begins on 2024-01-01"
}
