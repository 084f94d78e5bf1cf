import ./river { Source }

fn problem(text: Str) -> Text {
  _ = parse(text) catch e { return "{e}" }
  "accepted"
}

// The problem with a river whose stations begin on line 2.
fn station_problem(stations: Str) -> Text { problem("start 2024-01-01\n{stations}") }

test "a river is read with its comments, blank lines and settings in any order" {
  valley = parse("""
    # The valley
    start 2024-01-01

    gauge     alder travel=2 to=lake
    gauge     Rhône to=lake travel=0  # It joins at the dam.
    reservoir lake  capacity=50 release=12 stored=25
    """)
  lake = Reservoir { capacity: 50, release: 12, stored_at_start: 25 }
  expect "{valley.date(31)}" == "2024-02-01"
  expect valley.stations == [
    Station { name: "alder", kind: :gauge, outlet: Reach { to: 2, travel: 2 } },
    Station { name: "Rhône", kind: :gauge, outlet: Reach { to: 2, travel: 0 } },
    Station { name: "lake", kind: :reservoir(lake) },
  ]
  expect valley.sources(2) == [Source { station: 0, travel: 2 }, Source { station: 1, travel: 0 }]
}

test "a file from Windows is read" {
  expect problem("\u{feff}start 2024-01-01\r\ngauge a\r\n") == "accepted"
}

test "a river needs one start and a station" {
  expect problem("gauge a") == "there's no line such as: start 2024-01-01"
  expect problem("start 2023-02-29") == "line 1: expected YYYY-MM-DD, and not 2023-02-29"
  expect station_problem("start 2024-01-01") == "line 2: the start is given twice"
  expect station_problem("") == "there are no stations"
}

test "a station's line is checked" {
  expect station_problem("gauge") == "line 2: expected a start date, or a station's kind and name"
  expect station_problem("weir a") == "line 2: expected gauge, junction or reservoir, and not weir"
  expect station_problem("gauge ../a")
    == "line 2: the name ../a may only have letters, digits, - and _"
  expect station_problem("gauge a b") == "line 2: expected KEY=VALUE, and not b"
  expect station_problem("gauge a to=b to=c") == "line 2: the setting to is given twice"
  expect station_problem("gauge a to=b") == "line 2: the setting travel is missing"
  expect station_problem("gauge a travel=1") == "line 2: the setting travel doesn't belong here"
  expect station_problem("gauge a to=b travel={each("-1", "1.5", "", "9223372036854775808")}")
    == "line 2: the travel isn't a whole number from 0 to 2^63-1"
  expect station_problem("reservoir a capacity=1 release=1 stored=2")
    == "line 2: more is stored than the capacity"
}

test "the stations have to join up into a river" {
  expect station_problem("gauge a\ngauge a") == "line 3: the name a is used twice"
  expect station_problem("gauge a to=b travel=1") == "line 2: there's no station b"
  expect station_problem("gauge a to=b travel=1\ngauge b") == "line 2: nothing can flow to a gauge"
  expect station_problem("junction a") == "line 2: nothing that's listed before a flows to it"
  expect station_problem("gauge a to=b travel=1\njunction b to=b travel=1")
    == "line 3: list b after all that flows to it"
}
