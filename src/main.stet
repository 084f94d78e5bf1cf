// downstream BASIN
//
// Brings the files in BASIN/stations up to date with the ones in BASIN/gauges.
import cli
import io
import ./inputs
import ./update { Updater }

// Carries corrections in a river's gauge files down to its stations.
data Options {
  basin: cli.File,  // the folder that has river.txt and gauges/
}

Options is cli.Cli { basin as "BASIN" }

const gauge_refused: u8 = 1
const cannot_start: u8 = 2
const update_failed: u8 = 3

fn run(options: Options) -> u8 {
  folder = io.Folder.open_to_edit(options.basin.path()) catch e {
    return io.report(cannot_start, "downstream: {e}")
  }

  // The kernel releases the lock however this process ends, so it's never left stale.
  _lock = folder.lock(0s) catch io.Error { reason: :busy, .. } {
    return io.report(cannot_start, "downstream: another copy is using {options.basin}")
  }

  valley = inputs.read_river(folder) catch e { return io.report(cannot_start, "downstream: {e}") }
  var updater = Updater.load(folder, valley)
  (deliveries, refused) = updater.read_gauges(folder, updater.all_gauges(folder))
  for gauge in refused { Log.line("{gauge}") }
  updater.apply(folder, deliveries)
  if refused.is_empty() { 0 } else { gauge_refused }
}

fn main() -> u8 {
  options = cli.read<Options>("downstream") catch e { return cli.report(e) }
  run(options) catch e { io.report(update_failed, "downstream: {e}") }
}
