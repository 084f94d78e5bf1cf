// The CSV file that a station's record is published in.
import ./reservoir { Figures }
import ./river { River }

pub fn format(valley: River, station: Size, record: [Figures]) -> Text {
  has_storage = valley.stations[station].kind is :reservoir(_)
  var text = if has_storage { "date,flow,stored\n" } else { "date,flow\n" }
  for day, figures in record {
    text.add("{valley.date(day)},{figures.flow}")
    if has_storage { text.add(",{figures.stored}") }
    text.push('\n')
  }

  text
}
