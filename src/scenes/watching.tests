// The watcher keeps up with its folder whatever is done to it, or else exits. What it shares with
// `--once` is tested with each rule.
import file_details
import io
import server/scenarios { read_file, write_file }
import ./harness {
  alder_path, all_stations, birch_path, deliver, gauge_file, interrupt_anywhere, log, station,
  wrote_below_alder,
}
import ./small_valley {
  alder_corrected, alder_report, valley, with_valley, with_watched_valley, write_valley,
}

test "the watcher doesn't start afresh for a correction" with scenarios {
  with_watched_valley(process => {
    // A recalculation would restore this file.
    write_file("basin/stations/birch.csv", "edited")
    expect deliver(process, alder_path, gauge_file(alder_corrected))
      == alder_report + wrote_below_alder
    expect deliver(process, "basin/river.txt", valley) == "Wrote birch.\n"
  })
}

test "two agencies deliver at any moment of another update" with scenarios {
  with_watched_valley(process => {
    write_file(alder_path, gauge_file(alder_corrected))
    was_delivered = interrupt_anywhere(150, () => {
      write_file(alder_path, gauge_file([10, 10, 10, 10, 12, 10]))
      write_file(birch_path, gauge_file([1, 1, 1, 1, 2, 1]))
    })

    if not was_delivered { return }

    scenarios.wait(5s)
    expect process.exit_code() is none
    expect station("forks") == gauge_file([1, 11, 11, 11, 12, 13])
    expect station("mouth") == gauge_file([0, 5, 5, 5, 9, 12, 13])
  })
}

test "the watcher outlasts a link or a file in place of any input" with scenarios {
  with_watched_valley(process => {
    before = (all_stations(), log())
    input = each("river.txt", "gauges", "gauges/alder", "gauges/alder/2024.csv")
    is_link = each(true, false)
    scenarios.main_host().run_function(() => {
      basin = io.Folder.open_to_edit("basin")
      basin.rename(input, "aside")
      if is_link {
        file_details.make_symlink_below(basin, input, "aside")
      } else {
        basin.save(input, "rubbish")
      }
    })

    scenarios.wait(5s)
    expect process.exit_code() is none and not process.stderr().is_empty()
    expect (all_stations(), log()) == before

    scenarios.main_host().run_function(() => {
      basin = io.Folder.open_to_edit("basin")
      basin.remove(input)
      basin.rename("aside", input)
    })

    expect deliver(process, alder_path, gauge_file(alder_corrected))
      .ends_with(alder_report + wrote_below_alder)
  })
}

// Things that are done to up/basin, to the folder above it, or to a link that leads to it.
type Upheaval = emptied | refilled | removed | moved | above_moved | unlinked | linked_to_copy
type Upheavals = List<(Upheaval, Pause)> where it.size <= 4

table Pause | length: Duration {
  brief     | 10ms
  medium    | 700ms
  long      | 10s
}

// What's moved goes to the name `aside`.
fn Upheaval.inflict(self, aside: Str) {
  if self is :refilled { return write_valley("up/basin") }
  scenarios.main_host().run_function(() => {
    top = io.Folder.open_to_edit(".")
    top.make_folders("up/basin")
    match self {
      :emptied => for name in top.list_names("up/basin") { top.remove_tree("up/basin/{name}") }
      :refilled => {}
      :removed => top.remove_tree("up/basin")
      :moved => top.rename("up/basin", aside)
      :above_moved => top.rename("up", aside)
      :unlinked => top.remove("link")
      :linked_to_copy => {
        top.remove("link")
        file_details.make_symlink_below(top, "link", "basin")
      }
    }
  })
}

test "whatever is done to its path, a watcher takes the corrections there or exits" (
  upheavals: Upheavals,
  is_linked: Bool,
) with scenarios {
  with_valley(() => {
    write_valley("up/basin")
    scenarios.main_host().run_function(() => file_details.make_symlink("up/basin", "link"))
    process = scenarios.start_command(if is_linked { "link" } else { "up/basin" })
    scenarios.wait(5s)

    var is_lost = false
    for at, (upheaval, pause) in upheavals {
      upheaval.inflict("aside{at}")
      if upheaval is :removed | :moved | :above_moved { is_lost = true }
      if upheaval is :unlinked | :linked_to_copy and is_linked { is_lost = true }
      scenarios.wait(pause.length)
    }

    write_valley("up/basin")
    write_file("up/{alder_path}", gauge_file(alder_corrected))
    scenarios.wait(4s)
    if is_lost {
      expect process.exit_code() == 3
      expect process.stderr().lines().last()?.starts_with("downstream: ") == true
    } else {
      expect process.exit_code() is none
      expect read_file("up/basin/stations/mouth.csv") == gauge_file([0, 5, 5, 5, 6, 11, 11])
    }
  })
}
