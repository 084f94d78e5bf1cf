import ./model { Edit, Plan }
import ./river_file

fn valley_with(alder: List<Volume>, birch: List<Volume>) -> Basin {
  valley = river_file.parse("""
    start 2024-01-01
    gauge     alder to=forks travel=2
    gauge     birch to=forks travel=1
    junction  forks to=lake  travel=0
    reservoir lake  to=mouth travel=1 capacity=20 release=5 stored=10
    junction  mouth
    """)
  Basin.calculate(valley, [alder, birch, [], [], []])
}

fn Basin.flows(self, station: Size) -> List<i128> { @records[station].map(day => i128(day.flow)) }

test "water is delayed by each reach, added up at a junction and held in a reservoir" {
  basin = valley_with([10, 20, 30], [1, 2, 3, 4, 5, 6])
  expect basin.flows(2) == [0, 1, 12, 23, 34]
  expect basin.flows(3) == [5, 5, 5, 11, 34]
  expect basin.records[3].map(day => day.stored) == [5, 1, 8, 20, 20]
  expect basin.flows(4) == [0, 5, 5, 5, 11, 34]
}

test "what a town draws doesn't reach the station below" {
  valley = river_file.parse("""
    start 2024-01-01
    gauge     alder to=lake  travel=0
    reservoir lake  to=mouth travel=0 capacity=20 release=5 stored=10 supply=8
    junction  mouth
    """)
  basin = Basin.calculate(valley, [[1, 2, 40, 0], [], []])
  expect basin.records[1].map(day => day.supplied) == [8, 2, 8, 8]
  expect basin.records[1].map(day => day.stored) == [0, 0, 20, 7]
  expect basin.flows(2) == [3, 0, 12, 5]
}

test "the largest readings are added up exactly" {
  most = Int.max_value()
  expect valley_with([most], [most, most]).flows(2) == [0, i128(most), i128(most) * 2]
}

test "figures stop at the end of the calendar" {
  valley = river_file.parse("start 9999-12-29\ngauge a to=b travel=1000000000000\njunction b")
  expect Basin.calculate(valley, [[7], []]).flows(1) == [0, 0, 0]
}

test "a complete recalculation matches the model" (plan: Plan) {
  valley = model.river_of(plan)
  readings = model.readings_of(plan)
  expect Basin.calculate(valley, readings).records == model.play(valley, readings)
}

fn Impact.days(self) -> List<Int> { @revision.changes.map(change => Int(change.day)) }

// Returns 1,000 days of the same reading, apart from these days.
fn steady(flow: Volume, exceptions: [(Size, Volume)] = []) -> List<Volume> {
  var readings = List.filled(1000, flow)
  for (day, reading) in exceptions { readings[day] = reading }
  readings
}

test "only the days that a correction can reach are recomputed" {
  // The lake stays full, so it spills the extra water on the day that it arrives.
  var basin = valley_with(steady(6), steady(1))
  impacts = basin.correct(0, steady(6, [(100, 9), (500, 8)]))
  expect impacts.map(impact => Int(impact.station)) == [0, 2, 3, 4]
  expect impacts.map(impact => impact.days()) == [[100, 500], [102, 502], [102, 502], [103, 503]]
  expect impacts.map(impact => Int(impact.revision.days_recomputed)) == [0, 2, 2, 2]
}

test "a reservoir carries a change until its stored volume rejoins its earlier course" {
  // The lake falls by 4 on day 102. It then gains 2 a day, and is full again on day 104.
  var basin = valley_with(steady(6), steady(1))
  [_, _, lake, mouth] = basin.correct(0, steady(6, [(100, 0)])) else panic("it reaches the mouth")
  expect lake.revision.changes.map(change => Int(change.now.stored)) == [16, 18, 20]
  expect lake.days() == [102, 103, 104] and lake.revision.days_recomputed == 3
  expect mouth.days() == [103, 104, 105]
}

test "a change that a reservoir absorbs goes no further" {
  // The inflow equals the release, and the correction only moves some of it to a later day.
  var basin = valley_with(steady(4), steady(1))
  impacts = basin.correct(0, steady(4, [(100, 6), (110, 2)]))
  expect impacts.map(impact => Int(impact.station)) == [0, 2, 3]
  expect impacts[2].revision.days_recomputed == 11
}

test "the same readings reach nothing" {
  var basin = valley_with(steady(4), steady(1))
  expect basin.correct(0, steady(4)).is_empty()
}

test "corrections match the model, and list exactly what they changed" (
  plan: Plan,
  corrections: List<(u8, List<Edit>)>,
) {
  valley = model.river_of(plan)
  var readings = model.readings_of(plan), basin = Basin.calculate(valley, readings)
  for (choice, edits) in corrections {
    gauge = Int(choice) % plan.size
    if valley.stations[gauge].kind is not :gauge { continue }
    before = copy basin.records
    readings[gauge] = model.edited(readings[gauge], edits)
    impacts = basin.correct(gauge, readings[gauge])
    expect basin.records == model.play(valley, readings)

    for station, now in basin.records {
      was = before[station]
      var changes = List<routing.Change>()
      for day in 0..min(was.size, now.size) {
        if was[day] != now[day] {
          changes.push(routing.Change { day, was: was[day], now: now[day] })
        }
      }

      if impacts.first_where(impact => impact.station == station) is some(Impact { revision, .. }) {
        expect revision.changes == changes
        expect (revision.old_size, revision.new_size) == (was.size, now.size)
      } else {
        expect was == now
      }
    }
  }
}
