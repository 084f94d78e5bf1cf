// What the scenes use to write a basin's files, run the program and read what it wrote.
import io
import sim
import system { FileTime }
import time
import server/scenarios { HostProcess, read_file, run_command, write_file }

pub const once = "--once basin"
pub const alder_path = "basin/gauges/alder/2024.csv"
pub const birch_path = "basin/gauges/birch/2024.csv"
pub const alder_accepted = "basin/accepted/alder.csv"

// Day 0 is where the rivers in these tests usually start.
pub fn date_of(day: Int) -> time.Date {
  time.Date { year: 2024, month: 3, day: 1 }.plus_days(day) else panic("it's in the calendar")
}

pub const no_readings = "date,flow\n"

// A file with these cells for days in a row. A day that has `_` gets no row.
pub fn gauge_file<T: Shown>(cells: [T], from: Int = 0) -> Text {
  var text: Text = no_readings
  for at, cell in cells {
    if "{cell}" != "_" { text.add("{date_of(from + at)},{cell}\n") }
  }

  text
}

// This is a short way to list cells that aren't all numbers, as in "70,,Ice,_,61".
pub fn cells_of(listed: Str) -> List<Text> { listed.split(',').map(cell => Text(cell)) }

// Starts the watcher, and waits for its first update.
pub fn start_watching() -> HostProcess {
  process = scenarios.start_command("basin")
  scenarios.wait(5s)
  process
}

// Has the test run once with a watcher, and once without.
pub fn watcher_or_none() -> HostProcess? {
  if each(true, false) { start_watching() } else { none }
}

// Changes a file, and returns what the watcher then prints. With no watcher, it's what a run with
// `--once` prints, and that has to succeed.
pub fn deliver(watcher: HostProcess?, path: Str, text: Str) -> Text {
  process = watcher else {
    write_file(path, text)
    run = run_command(once)
    expect run.exit_code == 0
    return run.stdout
  }

  printed = process.stdout().size
  write_file(path, text)
  scenarios.wait(5s)
  process.stdout()[printed..]
}

// Most tests deliver alder's file to a run with `--once`.
pub fn resend_alder<T: Shown>(cells: [T]) -> Text { deliver(none, alder_path, gauge_file(cells)) }

// Lets the program run, and acts just before this file operation, counted from now. Returns false
// if the program didn't get that far.
pub fn interrupt_at(operation: Int, act: concurrent fn()) -> Bool {
  (_, acted) = sim.pause_at_file_operation(operation, 1m, () => scenarios.wait(5s), _ => act())
  acted is not none
}

// Has the test run once for each of the program's file operations, which are fewer than `limit`.
pub fn interrupt_anywhere(limit: Int, act: concurrent fn()) -> Bool {
  operation = each(1..=limit)
  has_acted = interrupt_at(operation, act)
  if operation == limit { expect not has_acted }  // So no operation was left out.
  has_acted
}

pub fn station(name: Str) -> Text? { read_file("basin/stations/{name}.csv") }

pub fn all_stations() -> List<Text?> { ["alder", "birch", "forks", "lake", "mouth"].map(station) }

pub fn log() -> Text { read_file("basin/corrections.log") else "" }

pub fn without_times(logged: Str) -> Text {
  logged.lines().map(line => "{line.cut_text("Z ").1 else line}\n").join("")
}

// What the reports say about alder itself.
pub fn alder_lines(printed: Str) -> List<Text> {
  printed.lines().filter_map(line => line.strip_prefix("  alder: ").map(rest => Text(rest)))
}

// The texts of the valley's or the example's stations, its accepted days and its log.
pub fn own_files() -> List<Text?> {
  all_stations() + ["accepted/alder.csv", "accepted/birch.csv", "corrections.log"].map(path => {
    read_file("basin/{path}")
  })
}

// Each of the program's own files, with its text and the time that it was last written.
pub fn written_files() -> Map<Text, (Text?, FileTime)> {
  var files = Map<Text, (Text?, FileTime)>()
  for entry in scenarios.main_host()
      .run_function(() => io.walk("basin", path => path != "gauges")) {
    if entry.stat.kind is :file and entry.name != "river.txt" {
      files[entry.name] = (read_file("basin/{entry.name}"), entry.stat.modified)
    }
  }

  files
}

pub const wrote_all = "Wrote alder, birch, forks, lake, mouth.\n"
pub const wrote_below_alder = "Wrote alder, forks, lake, mouth.\n"

// A byte that isn't UTF-8 by itself.
pub type HighByte = u8 where it >= 0x80

// The days that a drawn start or file may begin on.
pub type FirstDay = Int where -3 <= it <= 1
