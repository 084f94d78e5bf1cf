// A gauge's files that can't be used change nothing, and don't hold the other gauges up.
import server/scenarios { CommandResult, run_command, write_file }
import ./example {
  example_alder, example_birch, example_corrected, example_report, example_river, with_example,
}
import ./harness {
  alder_path, all_stations, birch_path, deliver, gauge_file, log, once, own_files, station,
  wrote_below_alder,
}
import ./small_valley { alder_corrected, alder_report, valley, with_valley, with_watched_valley }

const cut_short =
  "gauge alder isn't updated: the file 2024.csv may be cut short and must end with a line break\n"

test "a gauge that's refused keeps its readings, and the others carry on" with scenarios {
  with_valley(() => {
    _ = run_command(once)
    write_file(alder_path, gauge_file(alder_corrected))
    problem = if each(true, false) {
      write_file(birch_path, gauge_file([2, -999]))
      "line 3 of 2024.csv: the flow -999 isn't a whole number from 0 to 2^63-1"
    } else {
      scenarios.remove_file(birch_path)
      "there's no .csv file in gauges/birch"
    }

    expect run_command(once) == CommandResult {
      exit_code: 1,
      stdout: alder_report + wrote_below_alder,
      stderr: "gauge birch isn't updated: {problem}\n",
    }

    expect station("forks") == gauge_file([1, 11, 11, 8, 11, 11])
  })
}

test "the watcher outlasts a bad gauge file and a bad river" with scenarios {
  with_watched_valley(process => {
    expect deliver(process, alder_path, "date,flow\n2024-03-02,4\n") == ""
    expect deliver(process, "basin/river.txt", "gauge a") == ""
    expect process.stderr().lines() == [
      "gauge alder isn't updated: line 2 of 2024.csv: it follows a gap that begins on 2024-03-01",
      "the river stays as it was: in river.txt, there's no line such as: start 2024-01-01",
    ]
    expect deliver(process, alder_path, gauge_file(alder_corrected)).starts_with(alder_report)
    expect deliver(process, "basin/river.txt", valley.replace("capacity=20", "capacity=30"))
      == "Wrote lake, mouth.\n"
  })
}

test "a transfer that breaks off in a line is refused" with scenarios {
  with_example(() => {
    before = (all_stations(), log())
    last_line = each("2024-03-10,2", "2024-03-10,", "2024-03-10,260", "2024-03-10,260\r", "2024-0")
    write_file(alder_path, gauge_file(example_alder[..9]) + last_line)
    expect run_command(once)
      == CommandResult { exit_code: 1, stdout: "No station file changed.\n", stderr: cut_short }
    expect (all_stations(), log()) == before

    write_file(alder_path, gauge_file(example_alder))
    expect run_command(once) == CommandResult { stdout: "No station file changed.\n" }
  })
}

test "the watcher takes a file that broke off once it's whole" with scenarios {
  with_watched_valley(process => {
    whole = gauge_file(alder_corrected)
    expect deliver(process, alder_path, whole.trim_suffix("0\n")) == ""
    expect process.stderr() == cut_short
    expect deliver(process, alder_path, whole) == alder_report + wrote_below_alder
  })
}

test "a date that can't be read refuses its gauge, however old it looks" with scenarios {
  with_example(() => {
    write_file(birch_path, gauge_file(example_birch) + "1950-13-01,5\n")
    expect run_command(once) == CommandResult {
      exit_code: 1,
      stdout: "No station file changed.\n",
      stderr: "gauge birch isn't updated: "
        + "line 16 of 2024.csv: expected YYYY-MM-DD, and not 1950-13-01\n",
    }
  })
}

test "codes before the start are ignored, until it moves back over one" with scenarios {
  with_example(() => {
    codes = "1950-01-01,ICE\n2024-02-28,1.5\n2024-02-29,-999\n"
    write_file(alder_path, gauge_file(example_corrected) + codes)
    write_file(birch_path, gauge_file([32] + example_birch, from: -1))
    expect run_command(once) == CommandResult { stdout: example_report + wrote_below_alder }

    before = own_files()
    write_file("basin/river.txt", example_river(-1))
    expect run_command(once) == CommandResult {
      exit_code: 2,
      stderr: "downstream: river.txt can't start on 2024-02-29 with the files of gauge alder: "
        + "line 18 of 2024.csv: the flow -999 isn't a whole number from 0 to 2^63-1\n",
    }

    expect own_files() == before
  })
}

test "readings for a gauge that the river doesn't have are pointed out" with scenarios {
  with_valley(() => {
    write_file("basin/gauges/aldre/2024.csv", gauge_file([1]))
    write_file("basin/gauges/README", "Ask Ann.")
    run = run_command(once)
    expect run.exit_code == 1
    expect run.stderr == "gauge aldre isn't updated: there's no such gauge in river.txt\n"
  })
}

test "a CSV file that's put beside the gauges' folders is pointed out" with scenarios {
  with_valley(() => {
    write_file("basin/gauges/alder.csv", gauge_file([1]))
    run = run_command(once)
    expect run.exit_code == 1
    expect run.stderr == "gauge alder.csv isn't updated: there's no such gauge in river.txt\n"
  })
}

test "hidden and temporary files aren't readings" with scenarios {
  with_valley(() => {
    write_file("basin/gauges/alder/{each(".2024.csv", "2024.csv.part", "2024.csv~")}", "rubbish")
    expect run_command(once).exit_code == 0
  })
}
