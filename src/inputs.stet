// Reads the files that other people deliver to a basin's folder: river.txt and gauges/NAME/*.csv.
import io
import time
import ./estimates { Leeway, Readings }
import ./gauge_files { BadReadings, GaugeFile }
import ./gauge_rules
import ./river { River }
import ./river_file { BadRiver }

pub const river_path = "river.txt"
pub const gauges_path = "gauges"

// Why an input can't be used as it is now.
pub type Refusal = being_written(path: Text) | unusable(LogLine)

Refusal is Shown {
  fn text(self) -> LogLine {
    match self {
      :being_written(path) => "the file {path} is still being written"
      :unusable(reason) => reason
    }
  }
}

pub fn read_river(folder: io.Folder) -> River {
  river_file.parse(read_finished(folder, river_path)) catch e {
    fail match e {
      Refusal(refusal) => refusal
      BadRiver(bad) => Refusal.unusable("in river.txt, {bad}")
      io.Error(cause) => Refusal.unusable("can't read {cause}")
    }
  }
}

pub fn read_gauge(folder: io.Folder, name: Str, start: time.Date, leeway: Leeway) -> Readings {
  claim if succeeds {
    last read_gauge_files(_, path) returned files
      and path == "gauges/{name}"
      and gauge_files.are_usable(start, files, leeway)
      and gauge_rules.are_joined(gauge_files.given_in(start, leeway.codes, files), result)
  }

  claim if succeeds { leeway.allows_missing or not result.has(none) }

  gauge_files.parse(start, read_gauge_files(folder, "{gauges_path}/{name}"), leeway) catch e {
    fail match e {
      Refusal(refusal) => refusal
      BadReadings(bad) => Refusal.unusable(bad.message)
      io.Error(cause) => Refusal.unusable("can't read {cause}")
    }
  }
}

// Programs that deliver a file often hide it, or give it another ending, until it's complete.
pub fn is_gauge_file(name: Str) -> Bool {
  name.lower_ascii().ends_with(".csv") and not name.starts_with(".")
}

// The folders in gauges/, and any CSV files that were put beside them by mistake.
pub fn list_gauges(folder: io.Folder) -> List<Text> {
  // The river's own gauges are read by name, so each of them is still used or refused.
  entries = folder.list(gauges_path) catch e {
    if e.reason is not :missing { Log.line("can't list {e}") }
    return []
  }

  entries
    .filter(entry => entry.stat.kind is :folder or is_gauge_file(entry.name))
    .map(entry => entry.name)
    .filter(name => not name.starts_with("."))
}

fn read_gauge_files(folder: io.Folder, path: Str) -> List<GaugeFile> {
  names = folder.list_names(path).filter(is_gauge_file)
  if names.is_empty() { fail Refusal.unusable("there's no .csv file in {path}") }
  names.map(name => GaugeFile { name, text: read_finished(folder, "{path}/{name}") })
}

// The first part of a file is often valid by itself, so this asks the kernel whether anyone is
// still writing it. That comes after the read, to catch a writer who arrives meanwhile, and one who
// has already left again shows in the file's size or time.
fn read_finished(folder: io.Folder, path: Str) -> Text {
  before = folder.stat(path) else fail folder.error(path, :missing)
  if before.kind is not :file {
    fail Refusal.unusable("the name {path} isn't a regular file")
  }

  bytes = folder.read(path)
  if folder.is_open_for_writing(path) == true or folder.stat(path) != before {
    fail Refusal.being_written(path)
  }

  // The cells that matter are ASCII, and an agency's remarks may be in any encoding.
  bytes.utf8_lossy()
}
