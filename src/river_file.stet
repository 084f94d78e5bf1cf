// Reads river.txt, which has a start date and then a line for each station, from the sources down:
//
//     start 2024-01-01
//     gauge     alder to=lake travel=2 usual=80 hold=2 codes=-999,Ice
//     reservoir lake  to=mouth travel=1 capacity=5000 release=120 stored=2500 supply=25
//     junction  mouth
import time
import ./estimates { Estimator }
import ./reservoir { Reservoir, Volume }
import ./river { Kind, Reach, River, Station }

pub data BadRiver { message: LogLine }

BadRiver is Shown {
  fn text(self) -> LogLine { @message }
}

// A station as its line gives it, before the name that it flows to has been looked up.
data Entry { line: Int, name: Text, kind: Kind, outlet: NamedReach?, estimator: Estimator? }
data NamedReach { to: Text, travel: Size }

spec fn have_own_names(stations: [Station]) -> Bool {
  every i in 0..stations.size {
    every j in 0..i { stations[i].name != stations[j].name }
  }
}

pub fn parse(text: Str) -> River {
  // So no station's file is written over by another's.
  claim if succeeds { have_own_names(result.stations) }

  var start: time.Date? = none, entries = List<Entry>()
  for index, whole_line in text.trim_prefix("\u{feff}").lines() {
    line = index + 1
    (content, _) = whole_line.cut('#')
    words = content.words().list()
    match words {
      [] => {}
      ["start", date] => {
        if start is not none { fail bad_line(line, "the start is given twice") }
        start =
          time.Date.parse(date) else fail bad_line(line, "expected YYYY-MM-DD, and not {date}")
      }
      [kind, name, ..] => entries.push(parse_station(line, kind, name, words[2..]))
      else => fail bad_line(line, "expected a start date, or a station's kind and name")
    }
  }

  first_day = start else fail BadRiver { message: "there's no line such as: start 2024-01-01" }
  if entries.is_empty() { fail BadRiver { message: "there are no stations" } }
  River { start: first_day, stations: connect(entries) }
}

fn bad_line(line: Int, problem: LogLine) -> BadRiver {
  BadRiver { message: "line {line}: {problem}" }
}

fn parse_station(line: Int, kind_name: Str, name: Str, words: [Str]) -> Entry {
  check_name(line, name)
  var settings = Settings.parse(line, words)
  kind: Kind = match kind_name {
    "gauge" => :gauge
    "junction" => :junction
    "reservoir" => :reservoir(settings.take_reservoir())
    else => fail bad_line(line, "expected gauge, junction or reservoir, and not {kind_name}")
  }

  outlet = settings.take_outlet()
  estimator = if kind is :gauge { settings.take_estimator() } else { none }
  if settings.values.keys().first() is some(key) {
    fail bad_line(line, "the setting {key} doesn't belong here")
  }

  Entry { line, name, kind, outlet, estimator }
}

// Linux allows 255 bytes in a file's name, and .csv takes four of them.
const max_name_bytes = 251

// A station's name is also the name of its file, and is printed in reports.
fn check_name(line: Int, name: Str) {
  // Bytes that aren't UTF-8 are read as this character, so that a comment may have them.
  if name.contains("\u{fffd}") { fail bad_line(line, "the name isn't in UTF-8") }
  if name.size > max_name_bytes {
    fail bad_line(line, "the name is over {max_name_bytes} bytes long")
  }

  if not name.chars.all(is_name_char) {
    fail bad_line(line, "the name {name} may only have letters, digits, - and _")
  }
}

fn is_name_char(c: Char) -> Bool {
  c is 'a'..='z' | 'A'..='Z' | '0'..='9' | '-' | '_'
    or (Int(c) > 127 and not c.is_space() and not c.is_unsafe_to_print())
}

// The KEY=VALUE words of a line that haven't been used yet.
type Settings { line: Int, values: Map<Text, Text> }

fn Settings.parse(line: Int, words: [Str]) -> Settings {
  var values = Map<Text, Text>()
  for word in words {
    (key, some(value)) =
      word.cut('=') else fail bad_line(line, "expected KEY=VALUE, and not {word}")
    if values.has(key) { fail bad_line(line, "the setting {key} is given twice") }
    values[key] = value
  }

  Settings { line, values }
}

fn Settings.take_number(edit self, key: Str) -> Volume {
  text = @values.swap_remove(key) else fail bad_line(@line, "the setting {key} is missing")
  parse_number(@line, key, text)
}

fn parse_number(line: Int, what: Str, text: Str) -> Volume {
  text.parse_digits(10) else fail bad_line(line, "the {what} isn't a whole number from 0 to 2^63-1")
}

fn Settings.take_reservoir(edit self) -> Reservoir {
  capacity = @take_number("capacity")
  release = @take_number("release")
  stored_at_start = @take_number("stored")
  if stored_at_start > capacity { fail bad_line(@line, "more is stored than the capacity") }
  supply = if @values.has("supply") { some(@take_number("supply")) } else { none }
  Reservoir { capacity, release, stored_at_start, supply }
}

fn Settings.take_estimator(edit self) -> Estimator? {
  text = @values.swap_remove("usual") else {
    if @values.has("hold") or @values.has("codes") {
      fail bad_line(@line, "the settings hold and codes need usual")
    }

    return none
  }

  flows = text.split(',').list().map(flow => parse_number(@line, "usual", flow))
  if flows.size is not 1 | 12 { fail bad_line(@line, "the usual needs one flow or twelve") }
  var usual = [flows[0]; 12]
  for month, flow in flows { usual[month] = flow }
  hold = if @values.has("hold") { @take_number("hold") } else { 0 }
  Estimator { usual, hold, codes: @take_codes() }
}

fn Settings.take_codes(edit self) -> List<Text> {
  text = @values.swap_remove("codes") else return []

  // Any bytes that aren't UTF-8 are read as this character, so it would match other codes too.
  if text.contains("\u{fffd}") { fail bad_line(@line, "the codes aren't in UTF-8") }
  codes = text.split(',').map(code => Text(code))
  if codes.has("") { fail bad_line(@line, "one of the codes is empty") }
  codes
}

fn Settings.take_outlet(edit self) -> NamedReach? {
  to = try @values.swap_remove("to")
  travel = Size.of(@take_number("travel")) else fail bad_line(@line, "the travel is too large")
  NamedReach { to, travel }
}

fn connect(entries: [Entry]) -> List<Station> {
  claim if succeeds { have_own_names(result) }

  var positions = Map<Text, Size>()
  for at, entry in entries {
    invariant every done in 0..at { positions.get(entries[done].name) == done }

    if positions.has(entry.name) {
      fail bad_line(entry.line, "the name {entry.name} is used twice")
    }

    positions[entry.name] = at
  }

  var stations = List<Station>(), fed = Set<Size>()
  for at, Entry { line, name, kind, outlet, estimator } in entries {
    invariant stations.size == at
      and every done in 0..at { stations[done].name == entries[done].name }

    var station = Station { name, kind, estimator }
    if outlet is some(reach) {
      to = positions.get(reach.to) else fail bad_line(line, "there's no station {reach.to}")
      if to <= at {
        fail bad_line(line, "list {reach.to} after all that flows to it")
      }

      if entries[to].kind is :gauge { fail bad_line(line, "nothing can flow to a gauge") }
      station.outlet = Reach { to, travel: reach.travel }
      fed.add(to)
    }

    if kind is not :gauge and not fed.has(at) {
      fail bad_line(line, "nothing that's listed before {name} flows to it")
    }

    stations.push(station)
  }

  stations
}
