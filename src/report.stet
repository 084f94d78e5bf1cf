// Says in words where and when a correction mattered.
import ./basin { Impact }
import ./river { River }
import ./routing { Change, Revision }

// `impacts` is what `Basin.correct` returned, and begins with the gauge.
pub fn describe(valley: River, impacts: [Impact]) -> Text {
  require not impacts.is_empty()

  var text = "New readings at {valley.stations[impacts[0].station].name}\n"
  for impact in impacts {
    name = valley.stations[impact.station].name
    for finding in findings(valley, impact.revision) { text.add("  {name}: {finding}\n") }
  }

  if valley.stations[impacts[impacts.size - 1].station].outlet is some(reach) {
    text.add("  {valley.stations[reach.to].name} and below: not reached\n")
  }

  text
}

fn findings(valley: River, revision: Revision) -> List<Text> {
  if revision.is_empty() { return ["no change on the days that are known"] }

  var lines = List<Text>()
  flows = revision.changes.filter(change => change.alters_flow())
  if not flows.is_empty() {
    dates = spans_of(flows).map(span => span.dates(valley)).join(", ")
    net = flows.sum(change => change.now.flow - change.was.flow)
    lines.push("flow changed on {dates} ({flows.size.with_noun("day", "days")}, net {signed(net)})")
  }

  Revision { old_size, new_size, .. } = revision
  for span in spans_of(revision.changes.filter(change => change.alters_storage())) {
    ending = if span.end < min(old_size, new_size) {
      "rejoined on {valley.date(span.end)}"
    } else {
      last = revision.changes[revision.changes.size - 1]
      "hasn't rejoined ({signed(last.now.stored - last.was.stored)})"
    }

    lines.push("storage differed on {span.dates(valley)}, and {ending}")
  }

  if old_size != new_size {
    span = Span { first: min(old_size, new_size), end: max(old_size, new_size) }
    lines.push("{if new_size > old_size { "added" } else { "withdrew" }} {span.dates(valley)}")
  }

  lines
}

fn signed(amount: i128) -> Text {
  if amount > 0 { "+{amount}" } else { "{amount}" }
}

// Days in a row, from `first` up to the day before `end`.
data Span { first: Size, end: Size }

fn Span.dates(self, valley: River) -> Text {
  first = valley.date(@first)
  if @end == @first + 1 { "{first}" } else { "{first} to {valley.date(@end - 1)}" }
}

fn spans_of(changes: [Change]) -> List<Span> {
  var spans = List<Span>()
  for change in changes {
    if edit spans.last() is some(span) and span.end == change.day {
      span.end += 1
    } else {
      spans.push(Span { first: change.day, end: change.day + 1 })
    }
  }

  spans
}
