// The CSV file that a station's record is published in.
import time
import ./marks { Mark, mark_on }
import ./reservoir { Figures }
import ./river { River }

// The columns that follow the date and the flow.
pub data Columns { stored: Bool, supplied: Bool, estimated: Bool }

pub spec fn columns_of(valley: River, station: Int) -> Columns {
  Columns {
    stored: 0 <= station < valley.stations.size and valley.stations[station].kind is :reservoir(_),
    supplied: 0 <= station < valley.stations.size
      and valley.stations[station].kind is :reservoir(lake)
      and lake.supply is not none,
    estimated: valley.is_marked(station),
  }
}

pub spec fn word_of(mark: Mark) -> [u8] {
  if not mark.flow and not mark.stored {
    return if mark.supplied { "supplied" } else { "" }
  }

  first = if not mark.stored { "flow" } else if not mark.flow { "stored" } else { "both" }
  if mark.supplied { first.bytes + "+supplied" } else { first }
}

pub spec fn line_of(date: time.Date, figures: Figures, mark: Mark, columns: Columns) -> [u8] {
  stored: [u8] = if columns.stored { "," + signed_decimal(figures.stored) } else { [] }
  supplied: [u8] = if columns.supplied { "," + signed_decimal(figures.supplied) } else { [] }
  estimated: [u8] = if columns.estimated { ",".bytes + word_of(mark) } else { [] }
  time.date_text(date) + "," + signed_decimal(figures.flow) + stored + supplied + estimated + "\n"
}

// A line for each day of the record, from day `first` on.
pub spec fn lines_of(
  start: time.Date,
  record: [Figures],
  marks: [Mark],
  columns: Columns,
  first: Int,
) -> [u8] {
  decreases record.size - first

  if not (0 <= first < record.size) { return [] }
  date = time.date_of_epoch_day(time.epoch_day(start) + first)
  line_of(date, record[first], mark_on(marks, first), columns)
    + lines_of(start, record, marks, columns, first + 1)
}

pub spec fn text_of(start: time.Date, record: [Figures], marks: [Mark], columns: Columns) -> [u8] {
  stored = if columns.stored { ",stored" } else { "" }
  supplied = if columns.supplied { ",supplied" } else { "" }
  estimated = if columns.estimated { ",estimated" } else { "" }
  "date,flow".bytes
    + stored
    + supplied
    + estimated
    + "\n"
    + lines_of(start, record, marks, columns, 0)
}

table word(is_flow: Bool, is_stored: Bool, is_supplied: Bool) -> Str {
  false | false | false => ""
  true  | false | false => "flow"
  false | true  | false => "stored"
  true  | true  | false => "both"
  false | false | true  => "supplied"
  true  | false | true  => "flow+supplied"
  false | true  | true  => "stored+supplied"
  true  | true  | true  => "both+supplied"
}

pub fn format(valley: River, station: Size, record: [Figures], marks: [Mark]) -> Text {
  claim record.size <= valley.calendar_size()
  claim result == text_of(valley.start, record, marks, columns_of(valley, station))

  columns = Columns {
    stored: valley.stations[station].kind is :reservoir(_),
    supplied: valley.stations[station].kind.has_supply(),
    estimated: valley.has_marks(station),
  }

  var text = "date,flow"
  if columns.stored { text.add(",stored") }
  if columns.supplied { text.add(",supplied") }
  if columns.estimated { text.add(",estimated") }
  text.push('\n')
  for day, figures in record {
    invariant text + lines_of(valley.start, record, marks, columns, day)
      == text_of(valley.start, record, marks, columns)

    text.add("{valley.date(day)},{figures.flow}")
    if columns.stored { text.add(",{figures.stored}") }
    if columns.supplied { text.add(",{figures.supplied}") }
    if columns.estimated {
      mark = marks[day]
      text.add(",{word(mark.flow, mark.stored, mark.supplied)}")
    }

    text.push('\n')
  }

  text
}
