// All the rules at once. Drawn rivers and deliveries go through the program and through the model
// in model_folder.tests, and the folder has to match after each update.
import system { FileTime }
import server/scenarios { read_file, run_command, write_file }
import ../main { with_machine }
import ../model
import ../model_folder { Cell, Days, ModelFolder }
import ../model_texts
import ../reservoir { Volume }
import ../river { River }
import ../river_file
import ./harness {
  FirstDay, date_of, gauge_file, log, once, start_watching, station, without_times, written_files,
}

// There are few names, so a station that's added often has one that was used before, perhaps by
// another kind of station.
const station_names: List<Text> = ["ash", "beech", "cedar", "elm", "fir", "hazel"]

// The days that have no reading, which count round the gauge's days.
type Hole = blank | code | no_row

// Runs the program, or waits for the watcher, and compares the folder with the model. Returns the
// river that's then in use.
fn check_update(
  edit expected: ModelFolder,
  take in_use: River,
  wanted: River,
  is_watching: Bool,
) -> River {
  is_taken = if is_watching {
    // What's delivered for the river in use may clear the way for the new one.
    expected.update(wanted) or (expected.update(in_use) and expected.update(wanted))
  } else {
    expected.update(wanted)
  }

  if not is_watching {
    expect run_command(once).exit_code
      == if not is_taken { 2 } else if expected.refuses_a_gauge(wanted) { 1 } else { 0 }
  }

  scenarios.wait(5s)
  expect without_times(log()) == expected.log
  for name in station_names { expect station(name) == expected.stations.get(name) }
  if is_taken { wanted } else { in_use }
}

// A gauge's readings are sent in two files, which overlap. Its last days may be left out for now.
data Upload {
  first_day: FirstDay,
  second_file_from: model.Few,
  is_cut: Bool,
  left_out: model.Few,
  holes: Holes = [],
}

type Holes = List<(u8, Hole)> where it.size <= 3

const whole_upload = Upload { first_day: -3, second_file_from: 2, is_cut: false, left_out: 0 }

// A position counts round the stations, or for `send`, `set_usual` and `freeze`, round the gauges.
type Action =
  | add(position: u8, model.StationPlan)
  | remove(position: u8)
  | move_start(FirstDay)
  | send(position: u8, List<model.Edit>, Upload?)
  | set_usual(position: u8, model.Estimates?)
  | freeze(position: u8, model.Estimates, Holes)

// These arrive together. If `is_late`, a new gauge has no files yet.
type Actions = List<Action> where it.size <= 3
data Round { actions: Actions, is_late: Bool }

// The people who write river.txt and the gauges' files.
data Senders {
  start: Int = 0,
  names: List<Text> = [],
  plan: List<model.StationPlan> = [],
  measured: Map<Text, List<Volume>> = Map(),  // from the earliest day that a start can be
}

fn Senders.river(self) -> River {
  var stations = model.river_of(@plan).stations
  for at, edit station in stations { station.name = @names[at] }
  River { start: date_of(@start), stations }
}

fn Senders.gauges(self) -> List<Text> {
  @river().stations.filter(station => station.kind is :gauge).map(station => station.name)
}

fn Senders.add(edit self, position: Int, planned: model.StationPlan) {
  name = station_names.first_where(name => not @names.has(name)) else return
  at = position % (@names.size + 1)
  @names.insert(at, name)
  @plan.insert(at, planned)
  @measured[name] = [Volume(3), 8, 1, 9, 0, 6] + planned.readings.map(flow => Volume(flow))
}

fn Senders.send(self, edit expected: ModelFolder, gauge: Str, upload: Upload) {
  Upload { first_day, second_file_from, is_cut, left_out, holes } = upload
  all = @measured[gauge].first_items(max(@measured[gauge].size - left_out, 0))
  var cells = all[min(first_day + 3, all.size)..].map(flow => Cell.flow(flow))
  for (position, hole) in holes {
    if cells.is_empty() { break }
    cells[Int(position) % cells.size] = match hole {
      :blank => :blank
      :code => :code
      :no_row => :no_row
    }
  }

  split = min(second_file_from, cells.size)
  second = gauge_file(cells[split..], from: first_day + split)
  write_file(
    "basin/gauges/{gauge}/a.csv",
    if is_cut { second[..second.size - 1] } else { second[..] },
  )
  write_file(
    "basin/gauges/{gauge}/b.csv",
    gauge_file(cells.first_items(split + 1), from: first_day),
  )
  expected.sent[gauge] = if is_cut { none } else { Days { first: date_of(first_day), cells } }
}

// Returns the gauge's name.
fn Senders.set_usual(edit self, position: Int, estimates: model.Estimates?) -> Text {
  gauges = @gauges()
  gauge = gauges[position % gauges.size]
  @plan[@names.find(gauge) else panic("it's a station")].estimates = estimates
  gauge
}

fn Senders.play(edit self, edit expected: ModelFolder, round: Round) {
  for action in round.actions {
    match action {
      :add(position, planned) => @add(position, planned)
      :remove(position) => if @names.size > 1 {
        at = Int(position) % @names.size
        @names.remove(at)
        @plan.remove(at)
      }
      :move_start(day) => @start = day
      :send(position, edits, upload) => {
        gauges = @gauges()
        gauge = gauges[Int(position) % gauges.size]
        @measured[gauge] = model.edited(@measured[gauge], edits)
        @send(edit expected, gauge, upload else whole_upload)
      }
      :set_usual(position, estimates) => _ = @set_usual(position, estimates)
      :freeze(position, estimates, holes) => {
        gauge = @set_usual(position, estimates)
        @send(edit expected, gauge, Upload { ..whole_upload, holes })
      }
    }
  }

  for gauge in @gauges() {
    if not round.is_late and not expected.sent.has(gauge) {
      @send(edit expected, gauge, whole_upload)
    }
  }

  // Saving it again would have the watcher recalculate everything.
  text = model_texts.river_text(@river())
  if read_file("basin/river.txt") != text { write_file("basin/river.txt", text) }
}

test "as any river and its readings change, the files and the log match a model" (
  first_stations: [model.StationPlan; 4],
  rounds: [Round; 16],
) with scenarios {
  is_watching = each(true, false)
  with_machine(() => {
    var senders = Senders {}, expected = ModelFolder {}
    for at, planned in first_stations { senders.add(at, planned) }
    var in_use = senders.river(), before = Map<Text, (Text?, FileTime)>()
    for at, round in [Round { actions: [], is_late: false }] + rounds[..] {
      senders.play(edit expected, round)
      if is_watching and at == 0 { _ = scenarios.start_command("basin") }
      in_use = check_update(edit expected, in_use, senders.river(), is_watching)

      // A file is only written if its text changes.
      after = written_files()
      for path, was in before { expect after[path] == was or after[path].0 != was.0 }
      before = after
    }
  })
}

// The flows are few and the files short, so a day often goes, returns or becomes missing, and its
// estimate is often the flow that it had.
type ShortCell = low | high | hole(Hole)
data ShortFile { cells: [ShortCell; 6], left_out: model.Few }

type WinterEvent =
  | ash(ShortFile)
  | beech(ShortFile)
  | both(ShortFile)
  | start(model.Few)
  | usual
  | supply(model.Amount?)

fn ShortFile.send(self, edit expected: ModelFolder, gauge: Str) {
  cells = @cells[..6 - @left_out].map(cell => match cell {
    :low => Cell.flow(2)
    :high => Cell.flow(9)
    :hole(:blank) => Cell.blank
    :hole(:code) => Cell.code
    :hole(:no_row) => Cell.no_row
  })

  write_file("basin/gauges/{gauge}/a.csv", gauge_file(cells, from: -2))
  expected.sent[gauge] = Days { first: date_of(-2), cells }
}

fn winter_river(start: Int, has_usual: Bool, supply: Int?) -> Text {
  town = if supply is some(volume) { "supply={volume}" } else { "" }
  """
    start {date_of(start - 2)}
    gauge     ash   to=cedar travel=1 {if has_usual { "usual=2 codes=Ice" } else { "" }}
    gauge     beech to=cedar travel=0 usual=2 hold=1 codes=Ice
    reservoir cedar to=elm   travel=1 capacity=9 release=6 stored=9 {town}
    junction  elm
    """
}

test "as days go missing and come back, the files and the log match a model" (
  events: [WinterEvent; 40],
) with scenarios {
  is_watching = each(true, false)
  with_machine(() => {
    var expected = ModelFolder {}, start = 0, has_usual = true, supply: Int? = none
    var in_use = river_file.parse(winter_river(start, has_usual, supply))
    write_file("basin/river.txt", winter_river(start, has_usual, supply))
    if is_watching { _ = start_watching() }
    for event in events {
      if event is :ash(file) | :both(file) { file.send(edit expected, "ash") }
      if event is :beech(file) | :both(file) { file.send(edit expected, "beech") }
      if event is :start(day) { start = day }
      if event is :usual { has_usual = not has_usual }
      if event is :supply(volume) { supply = volume }
      text = winter_river(start, has_usual, supply)
      if read_file("basin/river.txt") != text { write_file("basin/river.txt", text) }
      in_use = check_update(edit expected, in_use, river_file.parse(text), is_watching)
    }
  })
}

// Readings on these days have runs of missing days between them that are around the limit of 300.
table Landmark | day: Int {
  first        | 0
  second       | 1
  halfway      | 150
  at_limit     | 301
  over_limit   | 302
  further      | 303
  far          | 603
}

type Landmarks = List<Landmark> where it.size <= 3
type OutageEvent = send(Landmarks) | start(Landmark)

test "as long runs of missing days go and come back, the files and the log match a model" (
  events: [OutageEvent; 8],
  is_watching: Bool,
) with scenarios {
  with_machine(() => {
    var expected = ModelFolder {}, text = "start {date_of(0)}\ngauge ash usual=2"
    var in_use = river_file.parse(text)
    write_file("basin/river.txt", text)
    if is_watching { _ = start_watching() }
    for event in events {
      match event {
        :send(landmarks) => {
          days = landmarks.map(landmark => landmark.day)
          cells = List.filled_by((days.max() else -1) + 1, day => if days.has(day) {
            Cell.flow(9)
          } else {
            Cell.blank
          })

          write_file("basin/gauges/ash/a.csv", gauge_file(cells))
          expected.sent["ash"] = Days { first: date_of(0), cells }
        }
        :start(landmark) => {
          text = "start {date_of(landmark.day)}\ngauge ash usual=2"
          write_file("basin/river.txt", text)
        }
      }

      in_use = check_update(edit expected, in_use, river_file.parse(text), is_watching)
    }
  })
}
