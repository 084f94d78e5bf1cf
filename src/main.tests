// These tests run the real main on a simulated machine. So do those in scenes/, which has a file
// for each rule.
import system { FileTime }
import server/scenarios { CommandResult, check_concurrent, read_file, run_command, write_file }
import ./model
import ./model_folder { Cell, Days, ModelFolder }
import ./model_texts
import ./reservoir { Volume }
import ./river { River }
import ./river_file
import ./scenes/example {
  alder_settings, example_alder, example_birch, example_corrected, example_river, icy_alder,
  river_with, with_example, with_missing_days,
}
import ./scenes/harness {
  FirstDay, alder_accepted, alder_path, all_stations, birch_path, cells_of, date_of, deliver,
  gauge_file, log, no_readings, once, own_files, resend_alder, start_watching, station,
  watcher_or_none, without_times, written_files, wrote_all, wrote_below_alder,
}
import ./scenes/small_valley { with_valley }

// The scene begins with an empty disk, and the program not yet run.
pub fn with_machine(scene: fn()) { scenarios.run(main, autostart: false, scene) }

test "it can't start without a folder and a river" with scenarios {
  with_valley(() => {
    expect run_command("nowhere").exit_code == 2
    write_file("basin/river.txt", "start 2024-03-01\ngauge a to=b travel=1")
    expect run_command(once) == CommandResult {
      exit_code: 2,
      stderr: "downstream: in river.txt, line 2: there's no station b\n",
    }
  })
}

test "two runs at once act as if one ran after the other" with scenarios {
  with_valley(() => check_concurrent(once, once, busy: ["another copy is using"]))
}

test "the files at and below a gauge with a usual flow gain a column" with scenarios {
  with_example(() => {
    before = (all_stations(), log())
    write_file("basin/river.txt", river_with("usual=80"))
    expect run_command(once) == CommandResult { stdout: wrote_below_alder }
    expect station("birch") == gauge_file(example_birch)
    expect station("alder")
      == gauge_file(example_alder).replace("\n", ",\n").replace("flow,", "flow,estimated")
    expect station("lake")?.starts_with("date,flow,stored,estimated\n2024-03-01,100,350,\n") == true

    write_file("basin/river.txt", example_river(0))
    expect run_command(once) == CommandResult { stdout: wrote_below_alder }
    expect (all_stations(), log()) == before
  })
}

test "missing days are estimated, and what rests on them is marked" with scenarios {
  with_missing_days(() => {
    alder = "\n2024-03-03,68,\n2024-03-04,68,flow\n2024-03-05,68,flow\n2024-03-06,80,flow\n"
    lake = "\n2024-03-12,100,476,both\n2024-03-13,316,500,flow\n2024-03-14,265,500,\n"
    expect station("alder")?.contains(alder) == true and station("lake")?.contains(lake) == true
    expect station("birch") == gauge_file(example_birch)

    // However the files leave those days out, they say the same.
    writes = scenarios.count_writes_containing("")
    expect resend_alder(cells_of(icy_alder.replace(",,-999,_,", ",_,Ice,,")))
      == "No station file changed.\n"
    expect scenarios.count_writes_containing("") <= writes + 1  // That's the delivery itself.
  })
}

test "missing days are corrected, withdrawn, put back and filled" with scenarios {
  with_missing_days(() => {
    expect resend_alder(cells_of("70,72,98,Ice,_,,64,90,180,260,210,140,100,85")) == """
      New readings at alder
        alder: flow changed on 2024-03-03 to 2024-03-05 (3 days, net +90)
        forks: flow changed on 2024-03-05 to 2024-03-07 (3 days, net +90)
        lake: flow changed on 2024-03-12 to 2024-03-13 (2 days, net +90)
        lake: storage differed on 2024-03-06 to 2024-03-12, and rejoined on 2024-03-13
        mouth: flow changed on 2024-03-14 to 2024-03-15 (2 days, net +90)
      {wrote_below_alder}
      """

    write_file(alder_path, gauge_file(cells_of("70,72,98,Ice,_,,64,90,180,_,210,140,100,85")))
    expect run_command(once) == CommandResult {
      exit_code: 1,
      stdout: "No station file changed.\n",
      stderr: "gauge alder isn't updated: "
        + "line 10 of 2024.csv: it follows a gap that begins on 2024-03-10\n",
    }

    write_file(birch_path, gauge_file(example_birch[..7]))
    expect resend_alder(cells_of("70,72,98,Ice,_,")) == """
      New readings at alder
        alder: withdrew 2024-03-04 to 2024-03-14
        forks: withdrew 2024-03-06 to 2024-03-15
        lake: withdrew 2024-03-07 to 2024-03-16
        mouth: withdrew 2024-03-09 to 2024-03-18
      New readings at birch
        birch: withdrew 2024-03-08 to 2024-03-14
        forks: no change on the days that are known
        lake and below: not reached
      {wrote_all}
      """

    write_file(birch_path, gauge_file(example_birch))
    expect resend_alder(cells_of("70,72,98,65,61,,64,90,180,260,210,140,Ice,85")) == """
      New readings at alder
        alder: added 2024-03-04 to 2024-03-14
        alder: flow is now estimated on 2024-03-04 to 2024-03-06
        forks: added 2024-03-06 to 2024-03-08
        forks: flow is now estimated on 2024-03-06 to 2024-03-08
        lake: added 2024-03-07 to 2024-03-09
        lake: flow is now estimated on 2024-03-07 to 2024-03-09
        lake: storage is now estimated on 2024-03-07 to 2024-03-09
        mouth: added 2024-03-09 to 2024-03-11
        mouth: flow is now estimated on 2024-03-09 to 2024-03-11
      New readings at birch
        birch: added 2024-03-08 to 2024-03-14
        forks: added 2024-03-09 to 2024-03-15
        lake: added 2024-03-10 to 2024-03-16
        lake: flow is now estimated on 2024-03-10 to 2024-03-13
        lake: storage is now estimated on 2024-03-10 to 2024-03-12
        mouth: added 2024-03-12 to 2024-03-18
        mouth: flow is now estimated on 2024-03-12 to 2024-03-15
      New readings at alder
        alder: flow changed on 2024-03-04 to 2024-03-06, 2024-03-13 (4 days, net -49)
        alder: flow is now estimated on 2024-03-13
        alder: flow is no longer estimated on 2024-03-04 to 2024-03-05
        forks: flow changed on 2024-03-06 to 2024-03-08, 2024-03-15 (4 days, net -49)
        forks: flow is now estimated on 2024-03-15
        forks: flow is no longer estimated on 2024-03-06 to 2024-03-07
        lake: flow changed on 2024-03-12 to 2024-03-13, 2024-03-16 (3 days, net -49)
        lake: storage differed on 2024-03-07 to 2024-03-12, and rejoined on 2024-03-13
        lake: flow is now estimated on 2024-03-16
        lake: flow is no longer estimated on 2024-03-07 to 2024-03-08
        lake: storage is now estimated on 2024-03-16
        lake: storage is no longer estimated on 2024-03-07 to 2024-03-08
        mouth: flow changed on 2024-03-14 to 2024-03-15, 2024-03-18 (3 days, net -49)
        mouth: flow is now estimated on 2024-03-18
        mouth: flow is no longer estimated on 2024-03-09 to 2024-03-10
      {wrote_all}
      """

    before = own_files()
    write_file("basin/river.txt", example_river(0))
    expect run_command(each(once, "basin"))
      == CommandResult { exit_code: 2, stderr: "downstream: {needs_usual("2024-03-06")}" }
    expect own_files() == before

    monthly = "usual=220,300,50,45,40,30,20,15,15,30,80,150"
    write_file("basin/river.txt", river_with(alder_settings, monthly, start: -2))
    expect run_command(once) == CommandResult { stdout: wrote_all }
    expect log() == before.last()

    write_file(birch_path, gauge_file([300] + example_birch, from: -1))
    expect run_command(once).stdout == """
      New readings at birch
        birch: flow is no longer estimated on 2024-02-29
        forks: no change on the days that are known
        lake: flow is no longer estimated on 2024-03-13
        lake: storage is no longer estimated on 2024-03-12
        mouth: flow is no longer estimated on 2024-03-15
      Wrote birch, lake, mouth.

      """
  })
}

fn needs_usual(date: Str) -> Text {
  "river.txt needs usual for gauge alder, which has no reading for {date}\n"
}

test "the watcher drops a gauge's usual flow once its missing days have readings" with scenarios {
  with_missing_days(() => {
    process = start_watching()
    expect deliver(process, "basin/river.txt", example_river(0)) == ""
    expect process.stderr() == "the river stays as it was: {needs_usual("2024-03-04")}"
    expect deliver(process, alder_path, gauge_file(example_alder))
      .contains("  alder: flow is no longer estimated on 2024-03-04 to 2024-03-06\n")
    expect station("alder") == gauge_file(example_alder)
  })
}

test "estimates that change with the start, usual or hold aren't logged" with scenarios {
  with_missing_days(() => {
    logged = log()
    (river, expected) = each(
      (river_with("usual=7 hold=1 codes=-999"), "04,68,flow\n2024-03-05,7,flow\n"),
      (river_with(alder_settings, start: 3), "04,80,flow\n2024-03-05,80,flow\n"),
      (example_river(6), "date,flow\n2024-03-07,64\n"),
    )
    write_file("basin/river.txt", river)
    expect run_command(once).exit_code == 0
    expect station("alder")?.contains(expected) == true and log() == logged
  })
}

test "a new code makes a reading missing, which is a correction" with scenarios {
  with_missing_days(() => {
    write_file("basin/river.txt", river_with("{alder_settings},72"))
    expect run_command(once).stdout.contains("  alder: flow is now estimated on 2024-03-02\n")
  })
}

fn supplying(river: Str, supply: Int) -> Text {
  river.replace("stored=450", "stored=450 supply={supply}")
}

fn lake_has(rows: [Str]) -> Bool {
  station("lake") is some(text) and rows.all(row => text.lines().has(row))
}

// The scene begins with the example up to date, and a town that draws 25 a day from its lake.
fn with_town(scene: fn()) {
  with_machine(() => {
    write_file("basin/river.txt", supplying(example_river(0), 25))
    write_file(birch_path, gauge_file(example_birch))
    expect resend_alder(example_alder) == """
      New readings at alder
        alder: added 2024-03-01 to 2024-03-14
        forks: no change on the days that are known
        lake and below: not reached
      New readings at birch
        birch: added 2024-03-01 to 2024-03-14
        forks: added 2024-03-02 to 2024-03-15
        lake: added 2024-03-03 to 2024-03-16
        mouth: added 2024-03-05 to 2024-03-18
      {wrote_all}
      """
    scene()
  })
}

test "a reservoir's file says what its town drew" with scenarios {
  with_town(() => {
    expect lake_has([
      "date,flow,stored,supplied",
      "2024-03-01,100,325,25",
      "2024-03-07,96,0,25",
      "2024-03-14,180,500,25",
    ])
    expect station("mouth")?.starts_with(gauge_file([0, 0, 100, 100])) == true
  })
}

test "corrections pass through a reservoir that supplies a town" with scenarios {
  with_town(() => {
    expect resend_alder(example_corrected) == """
      New readings at alder
        alder: flow changed on 2024-03-03 (1 day, net +30)
        forks: flow changed on 2024-03-05 (1 day, net +30)
        lake: flow changed on 2024-03-07 to 2024-03-08 (2 days, net +30)
        lake: storage differed on 2024-03-06 to 2024-03-07, and rejoined on 2024-03-08
        mouth: flow changed on 2024-03-09 to 2024-03-10 (2 days, net +30)
      {wrote_below_alder}
      """
    expect resend_alder(example_corrected[..7] + [130] + example_corrected[8..]) == """
      New readings at alder
        alder: flow changed on 2024-03-08 (1 day, net +40)
        forks: flow changed on 2024-03-10 (1 day, net +40)
        lake: flow changed on 2024-03-14 (1 day, net +40)
        lake: storage differed on 2024-03-11 to 2024-03-13, and rejoined on 2024-03-14
        mouth: flow changed on 2024-03-16 (1 day, net +40)
      {wrote_below_alder}
      """
  })
}

test "the watcher publishes and logs a correction that only the town feels" with scenarios {
  with_example(() => {
    write_file("basin/river.txt", supplying(example_river(0), 1000))
    process = start_watching()
    expect deliver(process, alder_path, gauge_file(example_corrected))
      .ends_with("  mouth and below: not reached\nWrote alder, forks, lake.\n")
    expect log().contains("  lake: supply changed on 2024-03-06 (1 day, net +30)\n")
    expect lake_has(["2024-03-06,0,0,126"])
  })
}

test "adding, changing or removing a supply rewrites what differs, and isn't logged"
    with scenarios {
  with_example(() => {
    before = own_files()
    watcher = watcher_or_none()
    for (river, printed, first_row) in [
      (supplying(example_river(0), 25), "Wrote lake, mouth.\n", "2024-03-01,100,325,25"),
      (supplying(example_river(0), 0), "Wrote lake, mouth.\n", "2024-03-01,100,350,0"),
      (example_river(0), "Wrote lake.\n", "2024-03-01,100,350"),
    ] {
      if watcher is some(process) {
        expect deliver(process, "basin/river.txt", river) == printed
      } else {
        write_file("basin/river.txt", river)
        expect run_command(once) == CommandResult { stdout: printed }
      }

      expect lake_has([first_row])
    }

    expect own_files() == before
  })
}

test "a supply that's wrong or out of place makes river.txt unusable" with scenarios {
  with_town(() => {
    before = own_files()
    (river, problem) = each(
      (supplying(example_river(0), -25), "5: the supply isn't a whole number from 0 to 2^63-1"),
      (
        example_river(0).replace("forks to", "forks supply=25 to"),
        "4: the setting supply doesn't belong here",
      ),
    )
    write_file("basin/river.txt", river)
    expect run_command(once)
      == CommandResult { exit_code: 2, stderr: "downstream: in river.txt, line {problem}\n" }
    expect own_files() == before
  })
}

test "what a town drew comes before the marks" with scenarios {
  with_machine(() => {
    write_file("basin/river.txt", supplying(river_with("usual=80"), 25))
    write_file(birch_path, gauge_file(example_birch))
    expect resend_alder(cells_of("70,72,68,65,61,60,64,90,,260,210,140,100,85")) == """
      New readings at alder
        alder: added 2024-03-01 to 2024-03-14
        alder: flow is now estimated on 2024-03-09
        forks: no change on the days that are known
        lake and below: not reached
      New readings at birch
        birch: added 2024-03-01 to 2024-03-14
        forks: added 2024-03-02 to 2024-03-15
        forks: flow is now estimated on 2024-03-11
        lake: added 2024-03-03 to 2024-03-16
        lake: flow is now estimated on 2024-03-12 to 2024-03-16
        lake: storage is now estimated on 2024-03-12 to 2024-03-16
        mouth: added 2024-03-05 to 2024-03-18
        mouth: flow is now estimated on 2024-03-14 to 2024-03-18
      {wrote_all}
      """
    expect lake_has(["date,flow,stored,supplied,estimated", "2024-03-12,100,125,25,both"])
  })
}

test "a town's water is marked where it rests on a missing day, and until that's filled"
    with scenarios {
  with_machine(() => {
    // The dam holds even a flood back for a day, so the town takes all that gets to the lake.
    write_file(
      "basin/river.txt",
      """
        start 2024-03-01
        gauge     birch
        gauge     alder to=dam  travel=0 usual=4
        reservoir dam   to=lake travel=0 capacity={Int.max_value()} release=10 stored=0
        reservoir lake  capacity=50 release=5 stored=0 supply=25
        """,
    )
    write_file(birch_path, no_readings)
    expect resend_alder(cells_of(",10")).contains("  lake: supply is now estimated on 2024-03-01\n")
    expect lake_has(["2024-03-01,0,0,4,supplied", "2024-03-02,0,0,10,"])
    expect resend_alder(cells_of("4,10"))
      .ends_with("  lake: supply is no longer estimated on 2024-03-01\nWrote alder, dam, lake.\n")
    expect lake_has(["2024-03-01,0,0,4,"])
  })
}

// There are few names, so a station that's added often has one that was used before, perhaps by
// another kind of station.
const station_names: List<Text> = ["ash", "beech", "cedar", "elm", "fir", "hazel"]

// A gauge's readings are sent in two files, which overlap. Its last days may be left out for now.
data Upload {
  first_day: FirstDay,
  second_file_from: model.Few,
  is_cut: Bool,
  left_out: model.Few,
  holes: Holes = [],
}

// The days that have no reading, which count round the gauge's days.
type Hole = blank | code | no_row
type Holes = List<(u8, Hole)> where it.size <= 3

const whole_upload = Upload { first_day: -3, second_file_from: 2, is_cut: false, left_out: 0 }

// A position counts round the stations, or for `send`, `set_usual` and `freeze`, round the gauges.
type Action =
  | add(position: u8, model.StationPlan)
  | remove(position: u8)
  | move_start(FirstDay)
  | send(position: u8, List<model.Edit>, Upload?)
  | set_usual(position: u8, model.Estimates?)
  | freeze(position: u8, model.Estimates, Holes)

// These arrive together. If `is_late`, a new gauge has no files yet.
type Actions = List<Action> where it.size <= 3
data Round { actions: Actions, is_late: Bool }

// The people who write river.txt and the gauges' files.
data Senders {
  start: Int = 0,
  names: List<Text> = [],
  plan: List<model.StationPlan> = [],
  measured: Map<Text, List<Volume>> = Map(),  // from the earliest day that a start can be
}

fn Senders.river(self) -> River {
  var stations = model.river_of(@plan).stations
  for at, edit station in stations { station.name = @names[at] }
  River { start: date_of(@start), stations }
}

fn Senders.gauges(self) -> List<Text> {
  @river().stations.filter(station => station.kind is :gauge).map(station => station.name)
}

fn Senders.add(edit self, position: Int, planned: model.StationPlan) {
  name = station_names.first_where(name => not @names.has(name)) else return
  at = position % (@names.size + 1)
  @names.insert(at, name)
  @plan.insert(at, planned)
  @measured[name] = [Volume(3), 8, 1, 9, 0, 6] + planned.readings.map(flow => Volume(flow))
}

fn Senders.send(self, edit expected: ModelFolder, gauge: Str, upload: Upload) {
  Upload { first_day, second_file_from, is_cut, left_out, holes } = upload
  all = @measured[gauge].first_items(max(@measured[gauge].size - left_out, 0))
  var cells = all[min(first_day + 3, all.size)..].map(flow => Cell.flow(flow))
  for (position, hole) in holes {
    if cells.is_empty() { break }
    cells[Int(position) % cells.size] = match hole {
      :blank => :blank
      :code => :code
      :no_row => :no_row
    }
  }

  split = min(second_file_from, cells.size)
  second = gauge_file(cells[split..], from: first_day + split)
  write_file(
    "basin/gauges/{gauge}/a.csv",
    if is_cut { second[..second.size - 1] } else { second[..] },
  )
  write_file(
    "basin/gauges/{gauge}/b.csv",
    gauge_file(cells.first_items(split + 1), from: first_day),
  )
  expected.sent[gauge] = if is_cut { none } else { Days { first: date_of(first_day), cells } }
}

// Returns the gauge's name.
fn Senders.set_usual(edit self, position: Int, estimates: model.Estimates?) -> Text {
  gauges = @gauges()
  gauge = gauges[position % gauges.size]
  @plan[@names.find(gauge) else panic("it's a station")].estimates = estimates
  gauge
}

fn Senders.play(edit self, edit expected: ModelFolder, round: Round) {
  for action in round.actions {
    match action {
      :add(position, planned) => @add(position, planned)
      :remove(position) => if @names.size > 1 {
        at = Int(position) % @names.size
        @names.remove(at)
        @plan.remove(at)
      }
      :move_start(day) => @start = day
      :send(position, edits, upload) => {
        gauges = @gauges()
        gauge = gauges[Int(position) % gauges.size]
        @measured[gauge] = model.edited(@measured[gauge], edits)
        @send(edit expected, gauge, upload else whole_upload)
      }
      :set_usual(position, estimates) => _ = @set_usual(position, estimates)
      :freeze(position, estimates, holes) => {
        gauge = @set_usual(position, estimates)
        @send(edit expected, gauge, Upload { ..whole_upload, holes })
      }
    }
  }

  for gauge in @gauges() {
    if not round.is_late and not expected.sent.has(gauge) {
      @send(edit expected, gauge, whole_upload)
    }
  }

  // Saving it again would have the watcher recalculate everything.
  text = model_texts.river_text(@river())
  if read_file("basin/river.txt") != text { write_file("basin/river.txt", text) }
}

// Runs the program, or waits for the watcher, and compares the folder with the model. Returns the
// river that's then in use.
fn check_update(
  edit expected: ModelFolder,
  take in_use: River,
  wanted: River,
  is_watching: Bool,
) -> River {
  is_taken = if is_watching {
    // What's delivered for the river in use may clear the way for the new one.
    expected.update(wanted) or (expected.update(in_use) and expected.update(wanted))
  } else {
    expected.update(wanted)
  }

  if not is_watching {
    expect run_command(once).exit_code
      == if not is_taken { 2 } else if expected.refuses_a_gauge(wanted) { 1 } else { 0 }
  }

  scenarios.wait(5s)
  expect without_times(log()) == expected.log
  for name in station_names { expect station(name) == expected.stations.get(name) }
  if is_taken { wanted } else { in_use }
}

test "as any river and its readings change, the files and the log match a model" (
  first_stations: [model.StationPlan; 4],
  rounds: [Round; 16],
) with scenarios {
  is_watching = each(true, false)
  with_machine(() => {
    var senders = Senders {}, expected = ModelFolder {}
    for at, planned in first_stations { senders.add(at, planned) }
    var in_use = senders.river(), before = Map<Text, (Text?, FileTime)>()
    for at, round in [Round { actions: [], is_late: false }] + rounds[..] {
      senders.play(edit expected, round)
      if is_watching and at == 0 { _ = scenarios.start_command("basin") }
      in_use = check_update(edit expected, in_use, senders.river(), is_watching)

      // A file is only written if its text changes.
      after = written_files()
      for path, was in before { expect after[path] == was or after[path].0 != was.0 }
      before = after
    }
  })
}

// The flows are few and the files short, so a day often goes, returns or becomes missing, and its
// estimate is often the flow that it had.
type ShortCell = low | high | hole(Hole)
data ShortFile { cells: [ShortCell; 6], left_out: model.Few }

type WinterEvent =
  | ash(ShortFile)
  | beech(ShortFile)
  | both(ShortFile)
  | start(model.Few)
  | usual
  | supply(model.Amount?)

fn ShortFile.send(self, edit expected: ModelFolder, gauge: Str) {
  cells = @cells[..6 - @left_out].map(cell => match cell {
    :low => Cell.flow(2)
    :high => Cell.flow(9)
    :hole(:blank) => Cell.blank
    :hole(:code) => Cell.code
    :hole(:no_row) => Cell.no_row
  })

  write_file("basin/gauges/{gauge}/a.csv", gauge_file(cells, from: -2))
  expected.sent[gauge] = Days { first: date_of(-2), cells }
}

fn winter_river(start: Int, has_usual: Bool, supply: Int?) -> Text {
  town = if supply is some(volume) { "supply={volume}" } else { "" }
  """
    start {date_of(start - 2)}
    gauge     ash   to=cedar travel=1 {if has_usual { "usual=2 codes=Ice" } else { "" }}
    gauge     beech to=cedar travel=0 usual=2 hold=1 codes=Ice
    reservoir cedar to=elm   travel=1 capacity=9 release=6 stored=9 {town}
    junction  elm
    """
}

test "as days go missing and come back, the files and the log match a model" (
  events: [WinterEvent; 40],
) with scenarios {
  is_watching = each(true, false)
  with_machine(() => {
    var expected = ModelFolder {}, start = 0, has_usual = true, supply: Int? = none
    var in_use = river_file.parse(winter_river(start, has_usual, supply))
    write_file("basin/river.txt", winter_river(start, has_usual, supply))
    if is_watching { _ = start_watching() }
    for event in events {
      if event is :ash(file) | :both(file) { file.send(edit expected, "ash") }
      if event is :beech(file) | :both(file) { file.send(edit expected, "beech") }
      if event is :start(day) { start = day }
      if event is :usual { has_usual = not has_usual }
      if event is :supply(volume) { supply = volume }
      text = winter_river(start, has_usual, supply)
      if read_file("basin/river.txt") != text { write_file("basin/river.txt", text) }
      in_use = check_update(edit expected, in_use, river_file.parse(text), is_watching)
    }
  })
}

// Readings on these days have runs of missing days between them that are around the limit of 300.
table Landmark | day: Int {
  first        | 0
  second       | 1
  halfway      | 150
  at_limit     | 301
  over_limit   | 302
  further      | 303
  far          | 603
}

type Landmarks = List<Landmark> where it.size <= 3
type OutageEvent = send(Landmarks) | start(Landmark)

test "as long runs of missing days go and come back, the files and the log match a model" (
  events: [OutageEvent; 8],
  is_watching: Bool,
) with scenarios {
  with_machine(() => {
    var expected = ModelFolder {}, text = "start {date_of(0)}\ngauge ash usual=2"
    var in_use = river_file.parse(text)
    write_file("basin/river.txt", text)
    if is_watching { _ = start_watching() }
    for event in events {
      match event {
        :send(landmarks) => {
          days = landmarks.map(landmark => landmark.day)
          cells = List.filled_by((days.max() else -1) + 1, day => if days.has(day) {
            Cell.flow(9)
          } else {
            Cell.blank
          })

          write_file("basin/gauges/ash/a.csv", gauge_file(cells))
          expected.sent["ash"] = Days { first: date_of(0), cells }
        }
        :start(landmark) => {
          text = "start {date_of(landmark.day)}\ngauge ash usual=2"
          write_file("basin/river.txt", text)
        }
      }

      in_use = check_update(edit expected, in_use, river_file.parse(text), is_watching)
    }
  })
}

test "a town's supply is corrected and marked, until unlogged reports are damaged" with scenarios {
  with_machine(() => {
    write_file(
      "basin/river.txt",
      """
        start 2024-03-01
        gauge alder to=lake travel=0 usual=4
        reservoir lake to=mouth travel=1 capacity=20 release=5 stored=0 supply=10
        junction mouth

        """,
    )
    write_file(alder_accepted, gauge_file([4, 4, 4, 4, 4]))
    expect resend_alder(cells_of("9,4,4,,4")) == """
      New readings at alder
        alder: flow changed on 2024-03-01 (1 day, net +5)
        alder: flow is now estimated on 2024-03-04
        lake: supply changed on 2024-03-01 (1 day, net +5)
        lake: flow is now estimated on 2024-03-04 to 2024-03-05
        lake: storage is now estimated on 2024-03-04 to 2024-03-05
        lake: supply is now estimated on 2024-03-04 to 2024-03-05
        mouth: flow is now estimated on 2024-03-05 to 2024-03-06
      Wrote alder, lake, mouth.

      """

    write_file("basin/accepted/unlogged.json", "rubbish\n")
    write_file(alder_path, gauge_file([4, 4, 4, 4, 4]))
    before = written_files()
    run = run_command(once)
    expect run.exit_code == 2 and run.stdout == "" and run.stderr.contains("unlogged.json")
    expect written_files() == before
  })
}
