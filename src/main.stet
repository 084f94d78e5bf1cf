// downstream [--once] BASIN
//
// Keeps the files in BASIN/stations up to date with the ones in BASIN/gauges.
import cli
import io
import sockets
import ./hold { Hold }
import ./inputs { Refusal }
import ./outputs
import ./update { Updater }
import ./watcher { FolderLost }

// Nothing is written in any other way, so the claims in update.stet, its parts and outputs.stet
// cover it all.
claim never uses files except [
  files.read,
  io.Folder.open_to_edit,
  io.Folder.lock,
  io.Folder.sync,
  outputs.save_station,
  outputs.append_to_log,
  outputs.save_accepted,
  outputs.save_unlogged,
  outputs.remove_unlogged,
]

claim never uses outputs.save_station except [Updater.apply]
claim never uses outputs.append_to_log except [Updater.apply]
claim never uses outputs.save_accepted except [Updater.apply]
claim never uses outputs.save_unlogged except [Updater.apply]
claim never uses outputs.remove_unlogged except [Updater.apply]

// Watches a river's gauge files, and carries their corrections down to its stations.
data Options {
  basin: cli.File,  // the folder that has river.txt and gauges/
  once: Bool,       // bring the stations up to date, and exit
}

Options is cli.Cli { basin as "BASIN" }

const gauge_refused: u8 = 1
const cannot_start: u8 = 2
const update_failed: u8 = 3

// How long an update has to finish after a signal. The next run completes one that's cut short.
const grace = 30s

fn update_once(folder: io.Folder) -> u8 {
  var updater = Updater.load(folder, inputs.read_river(folder))
  (deliveries, refused) = updater.read_gauges(folder, updater.all_gauges(folder))
  for gauge in refused { Log.line("{gauge}") }
  updater.apply(folder, deliveries)
  if refused.is_empty() { 0 } else { gauge_refused }
}

fn watch(path: Path, folder: io.Folder) -> u8 {
  (_, received) = sockets.until_signal([:int, :term, :hup], grace, () => watcher.run(path, folder))
  if received is some(signal) { Signals.exit_with_signal(signal) }
  0
}

fn run(options: Options) -> u8 {
  path = options.basin.path()
  folder = io.Folder.open_to_edit(path) catch e {
    return io.report(cannot_start, "downstream: {e}")
  }

  // The kernel releases the lock however this process ends, so it's never left stale.
  _lock = folder.lock(0s) catch io.Error { reason: :busy, .. } {
    return io.report(cannot_start, "downstream: another copy is using {options.basin}")
  }

  if options.once { update_once(folder) } else { watch(path, folder) }
}

fn main() -> u8 {
  options = cli.read<Options>("downstream") catch e { return cli.report(e) }
  run(options) catch e {
    match e {
      Refusal(reason) => io.report(cannot_start, "downstream: {reason}")
      Hold(reason) => io.report(cannot_start, "downstream: {reason}")
      FolderLost(reason) => io.report(update_failed, "downstream: {reason}")
      io.Error(cause) => io.report(update_failed, "downstream: {cause}")
    }
  }
}
