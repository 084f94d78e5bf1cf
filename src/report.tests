import ./estimates { Readings }
import ./marked_basin { MarkedBasin }
import ./model { Edit, Plan }
import ./model_texts
import ./reservoir { Volume }
import ./river { River }
import ./river_file

// The report for a correction to alder, above a lake that releases 5 a day.
fn report_for(was: Readings, now: Readings, birch_days: Size = 20) -> List<Text> {
  valley = river_file.parse("""
    start 2024-02-27
    gauge     alder to=lake  travel=1 usual=9
    gauge     birch to=lake  travel=0
    reservoir lake  to=mouth travel=2 capacity=20 release=5 stored=20
    junction  mouth
    """)
  birch = List.filled(birch_days, some(Volume(0)))
  var marked = MarkedBasin.calculate(valley, [was, birch, [], []])
  describe(valley, 0, marked.correct(0, now)).lines().map(line => copy line)
}

test "a report gives each station's days, and when a reservoir rejoined" {
  expect report_for([9, 9, 9, 9, 9, 9], [9, 2, 9, 9, 9, 12]) == [
    "New readings at alder",
    "  alder: flow changed on 2024-02-28, 2024-03-03 (2 days, net -4)",
    "  lake: flow changed on 2024-02-29 to 2024-03-01, 2024-03-04 (3 days, net -4)",
    "  lake: storage differed on 2024-02-29, and rejoined on 2024-03-01",
    "  mouth: flow changed on 2024-03-02 to 2024-03-03, 2024-03-06 (3 days, net -4)",
  ]
}

test "a report says how much a reservoir still holds of a change" {
  expect report_for([5, 5, 5], [5, 7, 5]) == [
    "New readings at alder",
    "  alder: flow changed on 2024-02-28 (1 day, net +2)",
    "  lake: storage differed on 2024-02-29 to 2024-03-01, and hasn't rejoined (+2)",
    "  mouth and below: not reached",
  ]
}

test "a report gives the days that were added or withdrawn" {
  expect report_for([5], [5, 5, 5])[1..] == [
    "  alder: added 2024-02-28 to 2024-02-29",
    "  lake: added 2024-02-29 to 2024-03-01",
    "  mouth: added 2024-03-02 to 2024-03-03",
  ]
  expect report_for([5, 5], [5])[1..] == [
    "  alder: withdrew 2024-02-28",
    "  lake: withdrew 2024-02-29",
    "  mouth: withdrew 2024-03-02",
  ]
}

test "a change that arrives after another tributary's last day doesn't matter yet" {
  expect report_for([5, 5, 5], [5, 5, 8], birch_days: 3)[2..]
    == ["  lake: no change on the days that are known", "  mouth and below: not reached"]
}

test "a report goes on to the last station whose marks changed" {
  expect report_for([9, 9, 30, 9, 9, 9], [9, none, 30, 9, 9, 9])[1..] == [
    "  alder: flow is now estimated on 2024-02-28",
    "  lake: flow is now estimated on 2024-02-29 to 2024-03-01",
    "  lake: storage is now estimated on 2024-02-29",
    "  mouth: flow is now estimated on 2024-03-02 to 2024-03-03",
  ]
}

test "withdrawn days aren't said to be no longer estimated" {
  expect report_for([9, none, 9], [9])[1..] == [
    "  alder: withdrew 2024-02-28 to 2024-02-29",
    "  lake: withdrew 2024-02-29 to 2024-03-01",
    "  mouth: withdrew 2024-03-02 to 2024-03-03",
  ]
}

// The report for a correction to alder, from the lake down. The lake starts empty.
fn town_report(supply: Volume, was: Readings, now: Readings) -> List<Text> {
  valley = river_file.parse("""
    start 2024-03-01
    gauge     alder to=lake  travel=0 usual=9
    reservoir lake  to=mouth travel=0 capacity=20 release=5 stored=0 supply={supply}
    junction  mouth
    """)
  var marked = MarkedBasin.calculate(valley, [was, [], []])
  lines = describe(valley, 0, marked.correct(0, now)).lines().map(line => copy line)
  lines.filter(line => not line.contains("alder"))
}

test "a report gives the days on which only the town's water changed" {
  expect town_report(10, [4, 4, 4, 4], [9, 4, 3, 2]) == [
    "  lake: supply changed on 2024-03-01, 2024-03-03 to 2024-03-04 (3 days, net +2)",
    "  mouth and below: not reached",
  ]
}

test "a report says how a change was shared between the river and the town" {
  expect town_report(10, [4, 4], [18, 4, 4]) == [
    "  lake: flow changed on 2024-03-01 (1 day, net +5)",
    "  lake: storage differed on 2024-03-01, and rejoined on 2024-03-02",
    "  lake: supply changed on 2024-03-01 to 2024-03-02 (2 days, net +9)",
    "  lake: added 2024-03-03",
    "  mouth: flow changed on 2024-03-01 (1 day, net +5)",
    "  mouth: added 2024-03-03",
  ]
}

test "the largest changes to a town's water are added up exactly" {
  most = Int.max_value()
  expect town_report(most, [most, most], [0, 0])[0]
    == "  lake: supply changed on 2024-03-01 to 2024-03-02 (2 days, net -18446744073709551614)"
}

// Corrects a gauge, and compares the report with what two complete recalculations show.
fn check_report(valley: River, readings: [Readings], gauge: Size, corrected: Readings) {
  if corrected == readings[gauge] { return }
  var marked = MarkedBasin.calculate(valley, readings), later = copy readings
  later[gauge] = corrected
  expect describe(valley, gauge, marked.correct(gauge, corrected)) == model_texts.report_text(
    valley,
    gauge,
    model.recalculate(valley, readings),
    model.recalculate(valley, later),
  )
}

test "on any river, a report says just how two recalculations differ" (
  plan: Plan,
  edits: List<Edit>,
  missing: model.Positions?,
) {
  valley = model.river_of(plan)
  for gauge, station in valley.stations {
    if station.kind is :gauge {
      flows = model.edited(model.readings_of(plan)[gauge], edits)
      corrected = model.without_days(station, flows, missing else plan[gauge].missing)
      check_report(valley, model.with_missing_days(valley, plan), gauge, corrected)
    }
  }
}

// A day's reading before and after a correction, which often leaves it alone.
data Day { was: model.Amount, now: model.Amount? }
type Season = [Day; 20]

// Drawn rivers are seldom known for long, so this one lets storage part and rejoin many times.
test "below two reservoirs, a report says just how two recalculations differ" (
  season: Season,
  withdrawn: model.Few,
  added: model.Few,
  missing: (model.Positions, model.Positions)?,
  supplies: (model.Few, model.Few)?,
) {
  upper = if supplies is some((supply, _)) { "supply={supply}" } else { "" }
  lower = if supplies is some((_, supply)) { "supply={supply}" } else { "" }
  valley = river_file.parse("""
    start 2024-02-20
    gauge     alder to=upper travel=1 usual=4 hold=1
    reservoir upper to=lower travel=0 capacity=6 release=4 stored=3 {upper}
    reservoir lower to=mouth travel=2 capacity=9 release=5 stored=9 {lower}
    junction  mouth
    """)
  was = season[..season.size - added].map(day => Volume(day.was))
  now = season[..season.size - withdrawn].map(day => Volume(day.now else day.was))
  before = model.without_days(valley.stations[0], was, missing?.0 else [])
  after = model.without_days(valley.stations[0], now, missing?.1 else [])
  check_report(valley, [before, [], [], []], 0, after)
}
