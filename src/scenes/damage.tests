// A file in accepted/ that can't be read is named, and never changes a figure.
import file_details
import io
import server/scenarios { CommandResult, read_file, run_command, write_file }
import ./example {
  example_alder, example_birch, example_corrected, example_report, example_river, lower_peak,
  second_week_added, with_example,
}
import ./harness {
  HighByte, alder_accepted, alder_path, birch_path, deliver, gauge_file, once, own_files,
  resend_alder, start_watching, station, written_files, wrote_all, wrote_below_alder,
}
import ./small_valley { alder_corrected, with_valley }

const junk_found = "the accepted readings of alder can't be used: line 16 of accepted/alder.csv: "
  + "it isn't valid CSV (a row has a different number of cells than the header)\n"

test "unlogged reports that can't be read aren't thrown away" with scenarios {
  with_valley(() => {
    _ = run_command(once)
    expect read_file("basin/accepted/unlogged.json") is none
    write_file("basin/accepted/unlogged.json", "rubbish")
    write_file(alder_path, gauge_file(alder_corrected))
    before = own_files()
    run = run_command(once)
    expect run.exit_code == 2 and run.stderr.contains("accepted/unlogged.json is damaged")
    expect own_files() == before and read_file("basin/accepted/unlogged.json") == "rubbish"
  })
}

test "damaged accepted readings stop a run until they're restored" with scenarios {
  with_example(() => {
    write_file(alder_accepted, gauge_file(example_alder) + "junk\n")
    write_file(alder_path, if each(true, false) { gauge_file(example_corrected) } else { "dat" })
    before = own_files()
    expect run_command(once) == CommandResult { exit_code: 2, stderr: "downstream: {junk_found}" }
    expect own_files() == before

    write_file(alder_accepted, gauge_file(example_alder))
    write_file(alder_path, gauge_file(example_corrected))
    expect run_command(once) == CommandResult { stdout: example_report + wrote_below_alder }
  })
}

test "removing damaged accepted readings starts that gauge afresh" with scenarios {
  with_example(() => {
    _ = resend_alder(example_alder[..7])
    write_file(alder_accepted, "rubbish")
    expect run_command(once).exit_code == 2
    scenarios.remove_file(alder_accepted)
    printed = run_command(once).stdout
    expect printed.starts_with("New readings at alder\n  alder: added 2024-03-01 to 2024-03-07\n")
    expect printed.ends_with("No station file changed.\n")
    expect run_command(once) == CommandResult { stdout: "No station file changed.\n" }
    expect resend_alder(lower_peak) == second_week_added + wrote_below_alder
  })
}

test "the watcher keeps its river until damaged accepted readings are mended" with scenarios {
  with_example(() => {
    process = start_watching()
    write_file(alder_accepted, gauge_file(example_alder) + "junk\n")
    before = own_files()
    expect deliver(process, "basin/river.txt", example_river(1)) == ""
    expect own_files() == before
    expect deliver(process, birch_path, gauge_file(example_birch + [30]))
      .starts_with("New readings at birch\n  birch: added 2024-03-15\n")
    expect station("birch") == gauge_file(example_birch + [30])

    // A correction saves the readings that the watcher still has, which mends the file too.
    var flows = example_alder[..]
    match each("restored", "removed", "corrected") {
      "restored" => expect deliver(process, alder_accepted, gauge_file(flows)) == wrote_all
      "removed" => scenarios.remove_file(alder_accepted)
      else => {
        flows = example_corrected
        expect deliver(process, alder_path, gauge_file(flows)).starts_with(example_report)
      }
    }

    scenarios.wait(5s)
    expect station("alder") == gauge_file(flows[1..], from: 1)
    expect process.stderr() == "the river stays as it was: {junk_found}"
  })
}

test "the accepted readings of a gauge that has left the river aren't read" with scenarios {
  with_example(() => {
    write_file("basin/accepted/cedar.csv", "rubbish")
    expect run_command(once) == CommandResult { stdout: "No station file changed.\n" }
  })
}

// A position counts round the file's bytes or lines.
type Damage =
  | cut_in_line(position: u16)
  | stray_byte(position: u16, HighByte)
  | junk_line(position: u16)
  | repeated_line(position: u16)
  | emptied
  | made_a_folder
  | made_a_link

fn Damage.inflict(self, path: Str) {
  scenarios.main_host().run_function(() => {
    basin = io.Folder.open_to_edit("basin")
    var bytes = basin.read(path), lines = bytes.utf8_lossy().lines().map(line => "{line}\n")
    basin.rename(path, "aside")
    match self {
      :cut_in_line(position) => basin.save(path, bytes[..Int(position) % bytes.size].trim_end())
      :stray_byte(position, byte) => {
        bytes[Int(position) % bytes.size] = byte
        basin.save(path, bytes)
      }
      :junk_line(position) => {
        lines.insert(Int(position) % (lines.size + 1), "junk\n")
        basin.save(path, lines.join(""))
      }
      :repeated_line(position) => basin.save(path, bytes + lines[Int(position) % lines.size].bytes)
      :emptied => basin.save(path, "")
      :made_a_folder => basin.make_folders(path)
      :made_a_link => file_details.make_symlink_below(basin, path, "../aside")
    }
  })
}

type Finder = single_run | starting_watcher | running_watcher

test "however accepted readings are damaged, the file is named and nothing is written" (
  damage: Damage,
  is_birch: Bool,
  is_refused: Bool,
  has_withdrawn: Bool,
  finder: Finder,
) with scenarios {
  with_example(() => {
    if has_withdrawn { _ = resend_alder(example_alder[..7]) }
    path = if is_birch { "accepted/birch.csv" } else { "accepted/alder.csv" }
    running = if finder is :running_watcher { some(start_watching()) } else { none }
    damage.inflict(path)
    before = written_files()
    if is_refused {
      write_file(if is_birch { birch_path } else { alder_path }, "date,fl")
    }

    write_file("basin/river.txt", example_river(1))
    process =
      running else scenarios.start_command(if finder is :single_run { once } else { "basin" })
    scenarios.wait(5s)
    expect process.exit_code() == if finder is :running_watcher { none } else { some(2) }
    expect process.stderr().count(path) == 1
    expect written_files() == before
  })
}
