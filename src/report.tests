import ./basin { Basin }
import ./reservoir { Volume }
import ./river_file

// The report for a correction to alder, above a lake that releases 5 a day.
fn report_for(was: List<Volume>, now: List<Volume>, birch_days: Size = 20) -> List<Text> {
  valley = river_file.parse("""
    start 2024-02-27
    gauge     alder to=lake  travel=1
    gauge     birch to=lake  travel=0
    reservoir lake  to=mouth travel=2 capacity=20 release=5 stored=20
    junction  mouth
    """)
  var figures = Basin.calculate(valley, [was, List.filled(birch_days, Volume(0)), [], []])
  describe(valley, figures.correct(0, now)).lines().map(line => copy line)
}

test "a report gives each station's days, and when a reservoir rejoined" {
  expect report_for([9, 9, 9, 9, 9, 9], [9, 2, 9, 9, 9, 12]) == [
    "New readings at alder",
    "  alder: flow changed on 2024-02-28, 2024-03-03 (2 days, net -4)",
    "  lake: flow changed on 2024-02-29 to 2024-03-01, 2024-03-04 (3 days, net -4)",
    "  lake: storage differed on 2024-02-29, and rejoined on 2024-03-01",
    "  mouth: flow changed on 2024-03-02 to 2024-03-03, 2024-03-06 (3 days, net -4)",
  ]
}

test "a report says how much a reservoir still holds of a change" {
  expect report_for([5, 5, 5], [5, 7, 5]) == [
    "New readings at alder",
    "  alder: flow changed on 2024-02-28 (1 day, net +2)",
    "  lake: storage differed on 2024-02-29 to 2024-03-01, and hasn't rejoined (+2)",
    "  mouth and below: not reached",
  ]
}

test "a report gives the days that were added or withdrawn" {
  expect report_for([5], [5, 5, 5])[1..] == [
    "  alder: added 2024-02-28 to 2024-02-29",
    "  lake: added 2024-02-29 to 2024-03-01",
    "  mouth: added 2024-03-02 to 2024-03-03",
  ]
  expect report_for([5, 5], [5])[1..] == [
    "  alder: withdrew 2024-02-28",
    "  lake: withdrew 2024-02-29",
    "  mouth: withdrew 2024-03-02",
  ]
}

test "a change that arrives after another tributary's last day doesn't matter yet" {
  expect report_for([5, 5, 5], [5, 5, 8], birch_days: 3)[2..]
    == ["  lake: no change on the days that are known", "  mouth and below: not reached"]
}
