// Says in words where and when a correction mattered.
import ./marked_basin { Effects }
import ./marks { MarkChange }
import ./river { River }
import ./routing { Change, Revision }

// `effects` is what `MarkedBasin.correct` returned for the gauge. The report follows the river for
// as long as a changed flow arrives, or a station further down has other marks.
pub fn describe(valley: River, gauge: Size, effects: Effects) -> Text {
  Effects { impacts, remarked } = effects
  last = max(impacts.last()?.station else gauge, remarked.map(it => it.station).max() else gauge)
  var text = "New readings at {valley.stations[gauge].name}\n", station = gauge
  while station <= last {
    var lines = List<Text>()
    if impacts.first_where(impact => impact.station == station) is some(impact) {
      lines.append(findings(valley, impact.revision))
    }

    if remarked.first_where(it => it.station == station) is some(found) {
      lines.append(mark_findings(valley, found.changes))
    }

    if lines.is_empty() { lines.push("no change on the days that are known") }
    for line in lines { text.add("  {valley.stations[station].name}: {line}\n") }
    reach = valley.stations[station].outlet else return text
    station = reach.to
  }

  text + "  {valley.stations[station].name} and below: not reached\n"
}

fn findings(valley: River, revision: Revision) -> List<Text> {
  var lines = List<Text>()
  flows = revision.changes.filter(change => change.alters_flow())
  if not flows.is_empty() {
    net = flows.sum(change => change.now.flow - change.was.flow)
    lines.push("flow {changed_on(valley, flows, net)}")
  }

  Revision { old_size, new_size, .. } = revision
  volumes = revision.changes.filter(change => change.alters_storage())
  for span in spans_of(volumes.map(change => change.day)) {
    ending = if span.end < min(old_size, new_size) {
      "rejoined on {valley.date(span.end)}"
    } else {
      last = revision.changes[revision.changes.size - 1]
      "hasn't rejoined ({signed(last.now.stored - last.was.stored)})"
    }

    lines.push("storage differed on {span.dates(valley)}, and {ending}")
  }

  supplies = revision.changes.filter(change => change.alters_supply())
  if not supplies.is_empty() {
    net = supplies.sum(change => i128(change.now.supplied) - change.was.supplied)
    lines.push("supply {changed_on(valley, supplies, net)}")
  }

  if old_size != new_size {
    span = Span { first: min(old_size, new_size), end: max(old_size, new_size) }
    lines.push("{if new_size > old_size { "added" } else { "withdrew" }} {span.dates(valley)}")
  }

  lines
}

fn changed_on(valley: River, changes: [Change], net: i128) -> Text {
  dates = list_dates(valley, changes.map(change => change.day))
  "changed on {dates} ({changes.size.with_noun("day", "days")}, net {signed(net)})"
}

fn mark_findings(valley: River, changes: [MarkChange]) -> List<Text> {
  kinds = [
    ("flow is now", changes.filter(change => change.now.flow and not change.was.flow)),
    ("flow is no longer", changes.filter(change => change.was.flow and not change.now.flow)),
    ("storage is now", changes.filter(change => change.now.stored and not change.was.stored)),
    ("storage is no longer", changes.filter(change => change.was.stored and not change.now.stored)),
    ("supply is now", changes.filter(change => change.now.supplied and not change.was.supplied)),
    (
      "supply is no longer",
      changes.filter(change => change.was.supplied and not change.now.supplied),
    ),
  ]
  kinds.filter_map(((words, found)) => {
    if found.is_empty() { return none }
    "{words} estimated on {list_dates(valley, found.map(change => change.day))}"
  })
}

fn signed(amount: i128) -> Text {
  if amount > 0 { "+{amount}" } else { "{amount}" }
}

// Days in a row, from `first` up to the day before `end`.
data Span { first: Size, end: Size }

fn Span.dates(self, valley: River) -> Text {
  first = valley.date(@first)
  if @end == @first + 1 { "{first}" } else { "{first} to {valley.date(@end - 1)}" }
}

fn list_dates(valley: River, days: [Size]) -> Text {
  spans_of(days).map(span => span.dates(valley)).join(", ")
}

fn spans_of(days: [Size]) -> List<Span> {
  var spans = List<Span>()
  for day in days {
    if edit spans.last() is some(span) and span.end == day {
      span.end += 1
    } else {
      spans.push(Span { first: day, end: day + 1 })
    }
  }

  spans
}
