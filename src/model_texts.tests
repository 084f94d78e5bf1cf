// What a report and a station's file should say, worked out from the model's figures alone. This
// shares no code with the program's writers.
import ./model { Played }
import ./reservoir { Figures }
import ./river { River, Station }

fn date(valley: River, day: Int) -> Text {
  "{valley.start.plus_days(day) else panic("it's in the calendar")}"
}

fn is_below_usual(valley: River, station: Int) -> Bool {
  for at, above in valley.stations {
    if above.outlet?.to == station and is_below_usual(valley, at) { return true }
  }

  valley.stations[station].estimator is not none
}

fn supply_of(station: Station) -> Int? {
  if station.kind is :reservoir(lake) { lake.supply } else { none }
}

pub fn station_text(valley: River, station: Int, played: Played) -> Text {
  var rows: List<List<Text>> = [["date", "flow", "stored", "supplied", "estimated"]]
  for day, figures in played.records[station] {
    mark = played.marks[station][day]
    word = ["", "flow", "stored", "both"][Int(mark.flow) + 2 * Int(mark.stored)]
    words = [word, if mark.supplied { "supplied" } else { "" }].filter(it => it != "").join("+")
    Figures { flow, stored, supplied } = figures
    rows.push([date(valley, day), "{flow}", "{stored}", "{supplied}", words])
  }

  for edit row in rows {
    if not is_below_usual(valley, station) { row.remove(4) }
    if supply_of(valley.stations[station]) is none { row.remove(3) }
    if valley.stations[station].kind is not :reservoir(_) { row.remove(2) }
  }

  rows.map(row => row.join(",") + "\n").join("")
}

// The first and the last of each run of days before `end` that are picked.
fn runs(end: Int, is_picked: fn(Int) -> Bool) -> List<(Int, Int)> {
  var firsts = List<Int>(), lasts = List<Int>()
  for day in 0..end {
    if not is_picked(day) { continue }
    if day == 0 or not is_picked(day - 1) { firsts.push(day) }
    if day == end - 1 or not is_picked(day + 1) { lasts.push(day) }
  }

  List.filled_by(firsts.size, at => (firsts[at], lasts[at]))
}

fn dates(valley: River, first: Int, last: Int) -> Text {
  if first == last { date(valley, first) } else { "{date(valley, first)} to {date(valley, last)}" }
}

fn with_sign(amount: i128) -> Text { "{if amount > 0 { "+" } else { "" }}{amount}" }

// `was` and `now` have one kind of figure for each day.
fn amount_findings(valley: River, figure: Str, was: [i128], now: [i128]) -> List<Text> {
  known = min(was.size, now.size)
  changed = runs(known, day => was[day] != now[day])
  if changed.is_empty() { return [] }

  spans = changed.map(((first, last)) => dates(valley, first, last)).join(", ")
  count = changed.sum(((first, last)) => last - first + 1)
  net = now[..known].sum() - was[..known].sum()
  noun = if count == 1 { "day" } else { "days" }
  ["{figure} changed on {spans} ({count} {noun}, net {with_sign(net)})"]
}

fn findings(valley: River, was: [Figures], now: [Figures]) -> List<Text> {
  known = min(was.size, now.size)
  var lines =
    amount_findings(valley, "flow", was.map(day => i128(day.flow)), now.map(day => i128(day.flow)))

  for (first, last) in runs(known, day => was[day].stored != now[day].stored) {
    ending = if last == known - 1 {
      "hasn't rejoined ({with_sign(now[last].stored - was[last].stored)})"
    } else {
      "rejoined on {date(valley, last + 1)}"
    }

    lines.push("storage differed on {dates(valley, first, last)}, and {ending}")
  }

  (drew, draws) = (was.map(day => i128(day.supplied)), now.map(day => i128(day.supplied)))
  lines.append(amount_findings(valley, "supply", drew, draws))
  if now.size > known { lines.push("added {dates(valley, known, now.size - 1)}") }
  if was.size > known { lines.push("withdrew {dates(valley, known, was.size - 1)}") }
  lines
}

// `was` and `now` say whether one kind of figure is estimated on each day.
fn mark_findings(valley: River, figure: Str, was: [Bool], now: [Bool]) -> List<Text> {
  var lines = List<Text>()
  for (words, found) in [
    ("now", runs(now.size, day => now[day] and was.get(day) != true)),
    ("no longer", runs(now.size, day => not now[day] and was.get(day) == true)),
  ] {
    spans = found.map(((first, last)) => dates(valley, first, last)).join(", ")
    if not found.is_empty() { lines.push("{figure} is {words} estimated on {spans}") }
  }

  lines
}

fn all_findings(valley: River, was: Played, now: Played, at: Int) -> List<Text> {
  (before, after) = (was.marks[at], now.marks[at])
  lines = findings(valley, was.records[at], now.records[at])
    + mark_findings(valley, "flow", before.map(day => day.flow), after.map(day => day.flow))
    + mark_findings(valley, "storage", before.map(day => day.stored), after.map(day => day.stored))
    + mark_findings(valley, "supply", before.map(it => it.supplied), after.map(it => it.supplied))
  if lines.is_empty() { ["no change on the days that are known"] } else { lines }
}

// `was` and `now` are complete recalculations, from before and after a correction to the gauge.
pub fn report_text(valley: River, gauge: Int, was: Played, now: Played) -> Text {
  var text = "New readings at {valley.stations[gauge].name}\n"
  var station = gauge, named = List<Int>()
  loop {
    named.push(station)
    for finding in all_findings(valley, was, now, station) {
      text.add("  {valley.stations[station].name}: {finding}\n")
    }

    reach = valley.stations[station].outlet else break
    if was.records[station].map(day => day.flow) == now.records[station].map(day => day.flow)
        and was.marks[reach.to..] == now.marks[reach.to..] {
      text.add("  {valley.stations[reach.to].name} and below: not reached\n")
      break
    }

    station = reach.to
  }

  // A planner takes the other stations to be as they were.
  for other in 0..was.records.size {
    expect named.has(other)
      or (was.records[other] == now.records[other] and was.marks[other] == now.marks[other])
  }

  text
}

pub fn river_text(valley: River) -> Text {
  var text = "start {valley.start}\n"
  for station in valley.stations {
    text.add(match station.kind {
      :gauge => "gauge {station.name}"
      :junction => "junction {station.name}"
      :reservoir(lake) => "reservoir {station.name} capacity={lake.capacity} "
        + "release={lake.release} stored={lake.stored_at_start}"
    })

    if supply_of(station) is some(supply) { text.add(" supply={supply}") }
    if station.estimator is some(estimator) {
      text.add(" usual={estimator.usual.map(flow => "{flow}").join(",")} hold={estimator.hold}")
      text.add(" codes={estimator.codes.join(",")}")
    }

    if station.outlet is some(reach) {
      text.add(" to={valley.stations[reach.to].name} travel={reach.travel}")
    }

    text.push('\n')
  }

  text
}
