import ./model { Amount, Plan }
import ./river_file

const most = Int.max_value()

// A gauge that has these readings flows straight into the lake.
fn lake_marks(lake: Str, readings: Readings) -> List<Mark> {
  valley = river_file.parse("start 2024-01-01\ngauge a to=b travel=0 usual=5\nreservoir b {lake}")
  MarkedBasin.calculate(valley, [readings, []]).marks[1]
}

const certain = Mark {}
const flow_only = Mark { flow: true }
const stored_only = Mark { stored: true }
const both = Mark { flow: true, stored: true }

test "a volume stays estimated while the release is certain, until the lake must be full" {
  expect lake_marks("capacity=30 release=5 stored=20", [5, none, 5, 0, 40, 5])
    == [certain, both, stored_only, stored_only, flow_only, certain]
}

test "a missing day could have had the largest flow, and no more" {
  expect lake_marks("capacity=9 release={most - 1} stored=0", [none, 0]) == [both, flow_only]
  expect lake_marks("capacity=9 release={most} stored=0", [none, 0]) == [flow_only, certain]
  expect lake_marks("capacity={most} release=0 stored=0", [none, 0, 1])
    == [stored_only, stored_only, both]
}

test "what a town drew is marked by itself, whether or not the other figures are" {
  expect lake_marks("capacity=30 release=5 stored=20 supply=8", [none, 0, 8])
    == [both, Mark { ..both, supplied: true }, both]
  expect lake_marks("capacity=9 release=5 stored=0 supply={most}", [none, 3])
    == [Mark { supplied: true }, certain]
}

fn MarkedBasin.played(self) -> model.Played {
  var played = model.Played { records: @figures.records, marks: @marks }
  for at, edit marks in played.marks { marks.grow_to(played.records[at].size, Mark {}) }
  played
}

test "corrections match the model's figures and marks, and list the marks that they changed" (
  plan: Plan,
  corrections: List<(u8, List<model.Edit>, List<u8>)>,
) {
  valley = model.river_of(plan)
  var measured = model.readings_of(plan), readings = model.with_missing_days(valley, plan)
  var marked = MarkedBasin.calculate(valley, readings)
  expect marked.played() == model.recalculate(valley, readings)
  for (choice, edits, missing) in corrections {
    gauge = Int(choice) % plan.size
    if valley.stations[gauge].kind is not :gauge { continue }
    was = marked.played()
    measured[gauge] = model.edited(measured[gauge], edits)
    readings[gauge] = model.without_days(valley.stations[gauge], measured[gauge], missing)
    effects = marked.correct(gauge, readings[gauge])
    now = model.recalculate(valley, readings)
    expect marked.played() == now and marked.readings_of(gauge) == readings[gauge]
    expect effects.is_empty() == (now == was)

    for station, marks in now.marks {
      changes = List.filled_by(marks.size, day => {
        MarkChange { day, was: was.marks[station].get(day) else Mark {}, now: marks[day] }
      })

      expect effects.remarked.filter(it => it.station == station).flat_map(it => it.changes)
        == changes.filter(change => change.was != change.now)
    }
  }
}

// This tries the flows one by one, and so doesn't rely on the two extremes being enough.
test "a figure is marked just when other flows on the missing days change it" (
  flows: [Amount; 8],
  first: model.Few,
  later: model.Few,
  supplies: (model.Few, Amount)?,
) {
  upper = if supplies is some((supply, _)) { "supply={supply}" } else { "" }
  lower = if supplies is some((_, supply)) { "supply={supply}" } else { "" }
  valley = river_file.parse("""
    start 2024-01-01
    gauge     alder to=upper travel=1 usual=4
    reservoir upper to=lower travel=0 capacity=6 release=4 stored=3 {upper}
    reservoir lower capacity=9 release=5 stored=9 {lower}
    """)
  var tried = flows.map(flow => Volume(flow)), readings = flows.map(flow => some(Volume(flow)))
  for day in [first + 0, later + 3] { readings[day] = none }
  marked = MarkedBasin.calculate(valley, [readings, [], []])

  var changed = marked.marks.map(marks => marks.map(_ => Mark {}))
  largest = 25 + (supplies.map(((first_town, second_town)) => first_town + second_town) else 0)
  for a in 0..=largest {
    for b in 0..=largest {
      tried[first] = a
      tried[later + 3] = b
      for at, record in Basin.calculate(valley, [tried, [], []]).records {
        for day, figures in record {
          published = marked.figures.records[at][day]
          if figures.flow != published.flow { changed[at][day].flow = true }
          if figures.stored != published.stored { changed[at][day].stored = true }
          if figures.supplied != published.supplied { changed[at][day].supplied = true }
        }
      }
    }
  }

  expect marked.marks == changed
}
