// A correction goes downstream, is reported, and rewrites only the files that it changes.
import server/scenarios { CommandResult, run_command, write_file }
import ./harness {
  alder_path, birch_path, deliver, gauge_file, log, once, station, wrote_below_alder,
}
import ./small_valley { alder_corrected, alder_report, with_valley, with_watched_valley }

test "a first run writes a file for each station" with scenarios {
  with_valley(() => {
    expect run_command(once).exit_code == 0
    expect station("alder") == gauge_file([10, 10, 10, 10, 10, 10])
    expect station("forks") == gauge_file([1, 11, 11, 11, 11, 11])
    expect station("mouth") == gauge_file([0, 5, 5, 5, 9, 11, 11])
    expect station("lake") == """
      date,flow,stored
      2024-03-01,5,6
      2024-03-02,5,12
      2024-03-03,5,18
      2024-03-04,9,20
      2024-03-05,11,20
      2024-03-06,11,20

      """
  })
}

test "a correction is carried downstream, printed and logged" with scenarios {
  with_valley(() => {
    _ = run_command(once)
    write_file(alder_path, gauge_file(alder_corrected))
    expect run_command(once) == CommandResult { stdout: alder_report + wrote_below_alder }
    expect station("mouth") == gauge_file([0, 5, 5, 5, 6, 11, 11])
    expect log().ends_with("Z {alder_report}")
  })
}

test "two corrections that cancel out are both reported, and rewrite nothing below" with scenarios {
  with_valley(() => {
    _ = run_command(once)
    write_file(alder_path, gauge_file(alder_corrected))
    write_file(birch_path, gauge_file([1, 1, 1, 4, 1, 1]))
    printed = run_command(once).stdout
    expect printed.starts_with("{alder_report}New readings at birch\n")
    expect printed.ends_with("net +3)\nWrote alder, birch.\n")
  })
}

test "the watcher rewrites a reservoir's file when only its storage changes" with scenarios {
  with_watched_valley(process => {
    expect deliver(process, alder_path, gauge_file([7, 13, 10, 10, 10, 10]))
      .ends_with("  mouth and below: not reached\nWrote alder, forks, lake.\n")
    expect station("lake")?.contains("\n2024-03-02,5,9\n") == true
  })
}

test "a file that's resent with the same values causes no writing" with scenarios {
  with_valley(() => {
    _ = run_command(once)
    write_file(birch_path, gauge_file([1, 1, 1, 1, 1, 1]).replace(",1\n", ",\"01\"\r\n"))
    writes = scenarios.count_writes_containing("")
    expect run_command(once) == CommandResult { stdout: "No station file changed.\n" }
    expect scenarios.count_writes_containing("") == writes
  })
}

test "the watcher applies a correction, and writes nothing when it's resent" with scenarios {
  with_watched_valley(process => {
    expect deliver(process, alder_path, gauge_file(alder_corrected))
      == alder_report + wrote_below_alder
    expect station("mouth") == gauge_file([0, 5, 5, 5, 6, 11, 11])

    writes = scenarios.count_writes_containing("")
    expect deliver(process, alder_path, gauge_file(alder_corrected)) == "No station file changed.\n"
    expect scenarios.count_writes_containing("") <= writes + 1  // That's the delivery itself.

    expect run_command(once).exit_code == 2
    process.signal(:term)
    expect process.wait_for_exit(1s) == 143
  })
}

test "a station file that was edited or removed is restored" with scenarios {
  with_valley(() => {
    _ = run_command(once)
    write_file("basin/stations/alder.csv", gauge_file([3]))
    scenarios.remove_file("basin/stations/forks.csv")
    expect run_command(once) == CommandResult { stdout: "Wrote alder, forks.\n" }
    expect station("forks") == gauge_file([1, 11, 11, 11, 11, 11])
  })
}
