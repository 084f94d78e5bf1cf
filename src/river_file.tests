import ./river { Source }

fn problem(text: Str) -> Text {
  _ = parse(text) catch e { return "{e}" }
  "accepted"
}

// The problem with a river whose stations begin on line 2.
fn station_problem(stations: Str) -> Text { problem("start 2024-01-01\n{stations}") }

test "a river is read with its comments, blank lines and settings in any order" {
  valley = parse("""
    # The valley
    start 2024-01-01

    gauge     alder travel=2 to=lake
    gauge     Rhône to=lake travel=0  # It joins at the dam.
    reservoir lake  capacity=50 release=12 stored=25
    """)
  lake = Reservoir { capacity: 50, release: 12, stored_at_start: 25 }
  expect "{valley.date(31)}" == "2024-02-01"
  expect valley.stations == [
    Station { name: "alder", kind: :gauge, outlet: Reach { to: 2, travel: 2 } },
    Station { name: "Rhône", kind: :gauge, outlet: Reach { to: 2, travel: 0 } },
    Station { name: "lake", kind: :reservoir(lake) },
  ]
  expect valley.sources(2) == [Source { station: 0, travel: 2 }, Source { station: 1, travel: 0 }]
}

test "a file from Windows is read" {
  expect problem("\u{feff}start 2024-01-01\r\ngauge a\r\n") == "accepted"
}

test "a river needs one start and a station" {
  expect problem("gauge a") == "there's no line such as: start 2024-01-01"
  expect problem("start 2023-02-29") == "line 1: expected YYYY-MM-DD, and not 2023-02-29"
  expect station_problem("start 2024-01-01") == "line 2: the start is given twice"
  expect station_problem("") == "there are no stations"
}

test "a station's line is checked" {
  expect station_problem("gauge") == "line 2: expected a start date, or a station's kind and name"
  expect station_problem("weir a") == "line 2: expected gauge, junction or reservoir, and not weir"
  expect station_problem("gauge ../a")
    == "line 2: the name ../a may only have letters, digits, - and _"
  expect station_problem("gauge a b") == "line 2: expected KEY=VALUE, and not b"
  expect station_problem("gauge a to=b to=c") == "line 2: the setting to is given twice"
  expect station_problem("gauge a to=b") == "line 2: the setting travel is missing"
  expect station_problem("gauge a travel=1") == "line 2: the setting travel doesn't belong here"
  expect station_problem("gauge a to=b travel={each("-1", "1.5", "", "9223372036854775808")}")
    == "line 2: the travel isn't a whole number from 0 to 2^63-1"
  expect station_problem("reservoir a capacity=1 release=1 stored=2")
    == "line 2: more is stored than the capacity"
}

test "the stations have to join up into a river" {
  expect station_problem("gauge a\ngauge a") == "line 3: the name a is used twice"
  expect station_problem("gauge a to=b travel=1") == "line 2: there's no station b"
  expect station_problem("gauge a to=b travel=1\ngauge b") == "line 2: nothing can flow to a gauge"
  expect station_problem("junction a") == "line 2: nothing that's listed before a flows to it"
  expect station_problem("gauge a to=b travel=1\njunction b to=b travel=1")
    == "line 3: list b after all that flows to it"
}

fn estimator_of(settings: Str) -> Estimator? {
  parse("start 2024-01-01\ngauge a {settings}").stations[0].estimator
}

test "a gauge may say how its missing days are estimated" {
  expect estimator_of("") is none
  expect estimator_of("usual=80") == Estimator { usual: [80; 12], hold: 0, codes: [] }
  expect estimator_of("codes=-999,Ice hold=2 usual=1,2,3,4,5,6,7,8,9,10,11,0")
    == Estimator { usual: [1, 2, 3, 4, 5, 6, 7, 8, 9, 10, 11, 0], hold: 2, codes: ["-999", "Ice"] }
}

test "the settings for missing days are checked" {
  expect station_problem("gauge a usual={each("", "-1", "1.5", "1,", "9223372036854775808")}")
    == "line 2: the usual isn't a whole number from 0 to 2^63-1"
  expect station_problem("gauge a usual=1{",1".repeat(each(1, 10, 12))}")
    == "line 2: the usual needs one flow or twelve"
}

test "hold and codes are checked, and need usual" {
  expect station_problem("gauge a {each("hold=0", "codes=Ice")}")
    == "line 2: the settings hold and codes need usual"
  expect station_problem("gauge a usual=1 hold={each("", "-1", "1,2")}")
    == "line 2: the hold isn't a whole number from 0 to 2^63-1"
  expect station_problem("gauge a usual=1 codes={each("", "a,", ",a", "a,,b")}")
    == "line 2: one of the codes is empty"
  expect station_problem("gauge a usual=1 codes=\u{fffd}") == "line 2: the codes aren't in UTF-8"
}

test "only a gauge has a usual flow" {
  expect station_problem("gauge a to=b travel=0\njunction b usual=1")
    == "line 3: the setting usual doesn't belong here"
}

const lake_line = "reservoir b capacity=5 release=1 stored=2"

test "a reservoir may supply a town" {
  supply = each(0, 25, Int.max_value())
  valley = parse("start 2024-01-01\ngauge a to=b travel=0\n{lake_line} supply={supply}")
  expect valley.stations[1].kind
    == :reservoir(Reservoir { capacity: 5, release: 1, stored_at_start: 2, supply })
}

test "a supply is a whole number" {
  supply = each("", "-25", "+25", "2.5", "1,2", "9223372036854775808")
  expect station_problem("{lake_line} supply={supply}")
    == "line 2: the supply isn't a whole number from 0 to 2^63-1"
}

test "only a reservoir has a supply" {
  expect station_problem("{each("gauge", "junction")} a supply={each(0, 25)}")
    == "line 2: the setting supply doesn't belong here"
}
