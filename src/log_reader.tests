// Reads the log as a planner would, to see which figures it names. This knows nothing of how many
// reports an update has, or of their order.
import time
import ./estimates { Readings }
import ./model
import ./river { River }

// `kind` is "flow", "storage" or "supply". If `is_mark`, this stands for whether that's estimated.
pub data Figure { station: Text, kind: Text, is_mark: Bool, date: time.Date }

// The figures that a complete recalculation has for both sets of readings, and that differ.
pub fn differences(valley: River, was: [Readings], now: [Readings]) -> List<Figure> {
  (a, b) = (model.recalculate(valley, was), model.recalculate(valley, now))
  var found = List<Figure>()
  for at, station in valley.stations {
    for day in 0..min(a.records[at].size, b.records[at].size) {
      (had, has) = (a.records[at][day], b.records[at][day])
      (had_mark, has_mark) = (a.marks[at][day], b.marks[at][day])
      date = valley.start.plus_days(day) else panic("it's in the calendar")
      for (kind, is_mark, differs) in [
        ("flow", false, had.flow != has.flow),
        ("storage", false, had.stored != has.stored),
        ("supply", false, had.supplied != has.supplied),
        ("flow", true, had_mark.flow != has_mark.flow),
        ("storage", true, had_mark.stored != has_mark.stored),
        ("supply", true, had_mark.supplied != has_mark.supplied),
      ] {
        if differs {
          found.push(Figure { station: station.name, kind, is_mark, date })
        }
      }
    }
  }

  found
}

pub fn names(log: Str, figure: Figure) -> Bool {
  log.lines().any(line => {
    rest = line.strip_prefix("  {figure.station}: {figure.kind} ") else return false
    (verb, some(listed)) = rest.cut_text(" on ") else return false
    spans = listed.cut_text(" (").0.cut_text(", and ").0
    date = "{figure.date}"
    verb.ends_with("estimated") == figure.is_mark and spans.split_text(", ").any(span => {
      (first, last) = span.cut_text(" to ")
      first <= date and date <= (last else first)
    })
  })
}
