// A missing day is estimated, and each figure that rests on it is marked.
import server/scenarios { CommandResult, run_command, write_file }
import ./example {
  alder_settings, example_alder, example_birch, example_river, icy_alder, river_with, with_example,
  with_missing_days,
}
import ./harness {
  alder_path, all_stations, birch_path, cells_of, deliver, gauge_file, log, once, own_files,
  resend_alder, start_watching, station, wrote_all, wrote_below_alder,
}

fn needs_usual(date: Str) -> Text {
  "river.txt needs usual for gauge alder, which has no reading for {date}\n"
}

test "the files at and below a gauge with a usual flow gain a column" with scenarios {
  with_example(() => {
    before = (all_stations(), log())
    write_file("basin/river.txt", river_with("usual=80"))
    expect run_command(once) == CommandResult { stdout: wrote_below_alder }
    expect station("birch") == gauge_file(example_birch)
    expect station("alder")
      == gauge_file(example_alder).replace("\n", ",\n").replace("flow,", "flow,estimated")
    expect station("lake")?.starts_with("date,flow,stored,estimated\n2024-03-01,100,350,\n") == true

    write_file("basin/river.txt", example_river(0))
    expect run_command(once) == CommandResult { stdout: wrote_below_alder }
    expect (all_stations(), log()) == before
  })
}

test "missing days are estimated, and what rests on them is marked" with scenarios {
  with_missing_days(() => {
    alder = "\n2024-03-03,68,\n2024-03-04,68,flow\n2024-03-05,68,flow\n2024-03-06,80,flow\n"
    lake = "\n2024-03-12,100,476,both\n2024-03-13,316,500,flow\n2024-03-14,265,500,\n"
    expect station("alder")?.contains(alder) == true and station("lake")?.contains(lake) == true
    expect station("birch") == gauge_file(example_birch)

    // However the files leave those days out, they say the same.
    writes = scenarios.count_writes_containing("")
    expect resend_alder(cells_of(icy_alder.replace(",,-999,_,", ",_,Ice,,")))
      == "No station file changed.\n"
    expect scenarios.count_writes_containing("") <= writes + 1  // That's the delivery itself.
  })
}

test "missing days are corrected, withdrawn, put back and filled" with scenarios {
  with_missing_days(() => {
    expect resend_alder(cells_of("70,72,98,Ice,_,,64,90,180,260,210,140,100,85")) == """
      New readings at alder
        alder: flow changed on 2024-03-03 to 2024-03-05 (3 days, net +90)
        forks: flow changed on 2024-03-05 to 2024-03-07 (3 days, net +90)
        lake: flow changed on 2024-03-12 to 2024-03-13 (2 days, net +90)
        lake: storage differed on 2024-03-06 to 2024-03-12, and rejoined on 2024-03-13
        mouth: flow changed on 2024-03-14 to 2024-03-15 (2 days, net +90)
      {wrote_below_alder}
      """

    write_file(alder_path, gauge_file(cells_of("70,72,98,Ice,_,,64,90,180,_,210,140,100,85")))
    expect run_command(once) == CommandResult {
      exit_code: 1,
      stdout: "No station file changed.\n",
      stderr: "gauge alder isn't updated: "
        + "line 10 of 2024.csv: it follows a gap that begins on 2024-03-10\n",
    }

    write_file(birch_path, gauge_file(example_birch[..7]))
    expect resend_alder(cells_of("70,72,98,Ice,_,")) == """
      New readings at alder
        alder: withdrew 2024-03-04 to 2024-03-14
        forks: withdrew 2024-03-06 to 2024-03-15
        lake: withdrew 2024-03-07 to 2024-03-16
        mouth: withdrew 2024-03-09 to 2024-03-18
      New readings at birch
        birch: withdrew 2024-03-08 to 2024-03-14
        forks: no change on the days that are known
        lake and below: not reached
      {wrote_all}
      """

    write_file(birch_path, gauge_file(example_birch))
    expect resend_alder(cells_of("70,72,98,65,61,,64,90,180,260,210,140,Ice,85")) == """
      New readings at alder
        alder: added 2024-03-04 to 2024-03-14
        alder: flow is now estimated on 2024-03-04 to 2024-03-06
        forks: added 2024-03-06 to 2024-03-08
        forks: flow is now estimated on 2024-03-06 to 2024-03-08
        lake: added 2024-03-07 to 2024-03-09
        lake: flow is now estimated on 2024-03-07 to 2024-03-09
        lake: storage is now estimated on 2024-03-07 to 2024-03-09
        mouth: added 2024-03-09 to 2024-03-11
        mouth: flow is now estimated on 2024-03-09 to 2024-03-11
      New readings at birch
        birch: added 2024-03-08 to 2024-03-14
        forks: added 2024-03-09 to 2024-03-15
        lake: added 2024-03-10 to 2024-03-16
        lake: flow is now estimated on 2024-03-10 to 2024-03-13
        lake: storage is now estimated on 2024-03-10 to 2024-03-12
        mouth: added 2024-03-12 to 2024-03-18
        mouth: flow is now estimated on 2024-03-12 to 2024-03-15
      New readings at alder
        alder: flow changed on 2024-03-04 to 2024-03-06, 2024-03-13 (4 days, net -49)
        alder: flow is now estimated on 2024-03-13
        alder: flow is no longer estimated on 2024-03-04 to 2024-03-05
        forks: flow changed on 2024-03-06 to 2024-03-08, 2024-03-15 (4 days, net -49)
        forks: flow is now estimated on 2024-03-15
        forks: flow is no longer estimated on 2024-03-06 to 2024-03-07
        lake: flow changed on 2024-03-12 to 2024-03-13, 2024-03-16 (3 days, net -49)
        lake: storage differed on 2024-03-07 to 2024-03-12, and rejoined on 2024-03-13
        lake: flow is now estimated on 2024-03-16
        lake: flow is no longer estimated on 2024-03-07 to 2024-03-08
        lake: storage is now estimated on 2024-03-16
        lake: storage is no longer estimated on 2024-03-07 to 2024-03-08
        mouth: flow changed on 2024-03-14 to 2024-03-15, 2024-03-18 (3 days, net -49)
        mouth: flow is now estimated on 2024-03-18
        mouth: flow is no longer estimated on 2024-03-09 to 2024-03-10
      {wrote_all}
      """

    before = own_files()
    write_file("basin/river.txt", example_river(0))
    expect run_command(each(once, "basin"))
      == CommandResult { exit_code: 2, stderr: "downstream: {needs_usual("2024-03-06")}" }
    expect own_files() == before

    monthly = "usual=220,300,50,45,40,30,20,15,15,30,80,150"
    write_file("basin/river.txt", river_with(alder_settings, monthly, start: -2))
    expect run_command(once) == CommandResult { stdout: wrote_all }
    expect log() == before.last()

    write_file(birch_path, gauge_file([300] + example_birch, from: -1))
    expect run_command(once).stdout == """
      New readings at birch
        birch: flow is no longer estimated on 2024-02-29
        forks: no change on the days that are known
        lake: flow is no longer estimated on 2024-03-13
        lake: storage is no longer estimated on 2024-03-12
        mouth: flow is no longer estimated on 2024-03-15
      Wrote birch, lake, mouth.

      """
  })
}

test "a new code makes a reading missing, which is a correction" with scenarios {
  with_missing_days(() => {
    write_file("basin/river.txt", river_with("{alder_settings},72"))
    expect run_command(once).stdout.contains("  alder: flow is now estimated on 2024-03-02\n")
  })
}

test "estimates that change with the start, usual or hold aren't logged" with scenarios {
  with_missing_days(() => {
    logged = log()
    (river, expected) = each(
      (river_with("usual=7 hold=1 codes=-999"), "04,68,flow\n2024-03-05,7,flow\n"),
      (river_with(alder_settings, start: 3), "04,80,flow\n2024-03-05,80,flow\n"),
      (example_river(6), "date,flow\n2024-03-07,64\n"),
    )
    write_file("basin/river.txt", river)
    expect run_command(once).exit_code == 0
    expect station("alder")?.contains(expected) == true and log() == logged
  })
}

test "the watcher drops a gauge's usual flow once its missing days have readings" with scenarios {
  with_missing_days(() => {
    process = start_watching()
    expect deliver(process, "basin/river.txt", example_river(0)) == ""
    expect process.stderr() == "the river stays as it was: {needs_usual("2024-03-04")}"
    expect deliver(process, alder_path, gauge_file(example_alder))
      .contains("  alder: flow is no longer estimated on 2024-03-04 to 2024-03-06\n")
    expect station("alder") == gauge_file(example_alder)
  })
}
