// The files that this program keeps in a basin's folder.
import io
import json
import ./gauge_files { BadReadings, GaugeFile }
import ./history { History }
import ./inputs { Refusal }
import ./round_trip
import ./unlogged { Unlogged }

pub const stations_path = "stations"
pub const log_path = "corrections.log"

// This has each gauge's readings as they were after its last correction, and its withdrawn days.
pub const accepted_path = "accepted"
const unlogged_path = "accepted/unlogged.json"

// A run that failed may have renamed a file into place without syncing its folder. That file looks
// up to date, so it won't be saved again, and a power cut could still undo it.
pub fn sync_earlier_saves(folder: io.Folder) {
  for path in ["", stations_path, accepted_path] {
    if folder.exists(path) { folder.sync(path) }
  }
}

spec fn is_found(text: [u8]) -> Bool {
  any io.Folder.read returned saved { saved == text }
}

// Returns false, and writes nothing, if the file already has this text.
pub fn save_station(folder: io.Folder, name: Str, text: Str) -> Bool {
  claim never uses files except [files.read, io.Folder.make_folders, io.Folder.save]
  claim before io.Folder.read(_, path) { path == "stations/{name}.csv" }
  claim before io.Folder.save(_, path, bytes) {
    path == "stations/{name}.csv" and bytes == text.bytes and not is_found(text)
  }

  claim before io.Folder.make_folders(_, _) { not is_found(text) }
  claim before io.Folder.save(_, _, _) { io.Folder.read called }
  claim if succeeds {
    if result { io.Folder.save returned _ } else { is_found(text) }
  }

  path = "{stations_path}/{name}.csv"
  if read_if_present(folder, path) is some(saved) and saved == text.bytes { return false }
  folder.make_folders(stations_path)  // Someone may have removed it since the last save.
  folder.save(path, text)
  true
}

pub fn append_to_log(folder: io.Folder, reports: [Text]) {
  claim never uses files except [io.Folder.append_lines]
  claim before io.Folder.append_lines(_, path, _) { path == "corrections.log" }
  claim if succeeds { io.Folder.append_lines returned _ }

  now = Clock.now()
  folder.append_lines(log_path, reports.map(report => "{now} {report}").join(""))
}

pub fn save_accepted(folder: io.Folder, gauge: Str, kept: History) {
  claim never uses files except [io.Folder.make_folders, io.Folder.save]
  claim before io.Folder.save(_, path, bytes) {
    path == "accepted/{gauge}.csv"
      and bytes == history.text_of(kept.accepted.days, kept.withdrawn.days)
  }

  claim if succeeds { io.Folder.save returned _ }

  folder.make_folders(accepted_path)
  folder.save("{accepted_path}/{gauge}.csv", kept.format())
}

// A gauge that has no file here starts afresh. If its file can't be read, the failure names that.
pub fn read_accepted(folder: io.Folder, gauge: Str) -> History {
  claim before io.Folder.read(_, path) { path == "accepted/{gauge}.csv" }

  // Unless the file is missing, the readings come back just as they were saved.
  claim if succeeds {
    io.Folder.read failed io.Error { reason: :missing, .. }
      or (last io.Folder.read returned saved and round_trip.matches(result, saved))
  }

  // Nothing stands in for a file that's there and can't be read.
  claim if succeeds {
    io.Folder.read failed io.Error { reason: :missing, .. }
      or (last io.Folder.read returned saved
        and last History.parse(file) returned parsed
        and file.text == saved.utf8_lossy()
        and result == parsed)
  }

  // A file that's missing, or is as it was saved, is never called damaged.
  claim if fails {
    io.Folder.read failed _ or (last io.Folder.read returned saved and round_trip.is_foreign(saved))
  }

  claim if io.Folder.read failed io.Error { reason: :missing, .. } { succeeds }

  path = "{accepted_path}/{gauge}.csv"
  found = read_if_present(folder, path) catch e { fail BadReadings { message: "can't read {e}" } }

  saved = found else return History.new()
  file = GaugeFile { name: path, text: saved.utf8_lossy() }
  proof round_trip.parses(saved, file)
  History.parse(file)
}

pub fn save_unlogged(folder: io.Folder, reports: Unlogged) {
  claim never uses files except [io.Folder.make_folders, io.Folder.save]
  claim before io.Folder.save(_, path, bytes) {
    path == "accepted/unlogged.json" and json.try_decode<Unlogged>(bytes) == reports
  }

  claim if succeeds { io.Folder.save returned _ }

  folder.make_folders(accepted_path)
  folder.save(unlogged_path, json.encode(reports))
}

pub fn remove_unlogged(folder: io.Folder) {
  claim never uses files except [io.Folder.remove]
  claim before io.Folder.remove(_, path) { path == "accepted/unlogged.json" }

  folder.remove(unlogged_path)
}

// The reports of the corrections that an earlier run accepted, and may not have logged.
pub fn read_owed_reports(folder: io.Folder) -> List<Text> {
  saved = read_if_present(folder, unlogged_path) else return []
  var reports = json.decode_saved<Unlogged>(saved) catch e {
    fail Refusal.unusable("the file {unlogged_path} is damaged: {e}")
  }

  for entry in reports.pending {
    file = read_if_present(folder, "{accepted_path}/{entry.gauge}.csv") else continue
    if unlogged.checksum(file) == entry.checksum { reports.owed.push(entry.report) }
  }

  reports.owed
}

fn read_if_present(folder: io.Folder, path: Str) -> List<u8>? {
  folder.read(path) catch io.Error { reason: :missing, .. } { return none }
}
