// The CSV file that a station's record is published in.
import time
import ./reservoir { Figures }
import ./river { River }

pub spec fn line_of(date: time.Date, figures: Figures, has_storage: Bool) -> [u8] {
  stored: [u8] = if has_storage { "," + signed_decimal(figures.stored) } else { [] }
  time.date_text(date) + "," + signed_decimal(figures.flow) + stored + "\n"
}

// A line for each day of the record, from day `first` on.
pub spec fn lines_of(start: time.Date, record: [Figures], has_storage: Bool, first: Int) -> [u8] {
  decreases record.size - first

  if not (0 <= first < record.size) { return [] }
  date = time.date_of_epoch_day(time.epoch_day(start) + first)
  line_of(date, record[first], has_storage) + lines_of(start, record, has_storage, first + 1)
}

pub spec fn text_of(start: time.Date, record: [Figures], has_storage: Bool) -> [u8] {
  header = if has_storage { "date,flow,stored\n" } else { "date,flow\n" }
  header.bytes + lines_of(start, record, has_storage, 0)
}

pub fn format(valley: River, station: Size, record: [Figures]) -> Text {
  claim record.size <= valley.calendar_size()
  claim result == text_of(valley.start, record, valley.stations[station].kind is :reservoir(_))

  has_storage = valley.stations[station].kind is :reservoir(_)
  var text = if has_storage { "date,flow,stored\n" } else { "date,flow\n" }
  for day, figures in record {
    invariant text + lines_of(valley.start, record, has_storage, day)
      == text_of(valley.start, record, has_storage)

    text.add("{valley.date(day)},{figures.flow}")
    if has_storage { text.add(",{figures.stored}") }
    text.push('\n')
  }

  text
}
