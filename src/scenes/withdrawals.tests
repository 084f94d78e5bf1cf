// A withdrawn day is remembered until it comes back, unless it's in a long run of missing ones.
import server/scenarios { CommandResult, run_command, write_file }
import ../main { with_machine }
import ./example {
  example_alder, example_birch, example_corrected, example_river, lower_peak, lower_peak_report,
  river_with, second_week_added, second_week_withdrawn, with_example, with_missing_days,
}
import ./harness {
  alder_accepted, alder_lines, alder_path, birch_path, cells_of, deliver, gauge_file, log,
  no_readings, once, resend_alder, start_watching, station, watcher_or_none, wrote_all,
  wrote_below_alder,
}

// A file in accepted/ with the first week's flows, and then these days withdrawn: some that were
// missing, and a reading.
fn accepted_file(flows: [Int], missing: Size, last_flow: Int) -> Text {
  "{gauge_file(flows[..7])}# withdrawn\n{gauge_file(cells_of("{",".repeat(missing)}{last_flow}"), from: 7)}"
}

test "a correction is named though its day was withdrawn first" with scenarios {
  with_example(() => {
    process = start_watching()
    expect deliver(process, alder_path, gauge_file(example_alder[..7]))
      == second_week_withdrawn + wrote_below_alder
    expect deliver(process, alder_path, gauge_file(lower_peak))
      == second_week_added + lower_peak_report + wrote_below_alder
    expect log().contains("Z {second_week_added}") and log().ends_with("Z {lower_peak_report}")

    // It's the report that there would have been with no withdrawal.
    _ = deliver(process, alder_path, gauge_file(example_alder))
    expect deliver(process, alder_path, gauge_file(lower_peak))
      == lower_peak_report + wrote_below_alder
  })
}

test "withdrawn days may come back a few at a time, and with other changes" with scenarios {
  with_example(() => {
    _ = resend_alder(example_alder[..7])
    expect resend_alder(example_alder[..9]) == """
      New readings at alder
        alder: added 2024-03-08 to 2024-03-09
        forks: added 2024-03-10 to 2024-03-11
        lake: added 2024-03-11 to 2024-03-12
        mouth: added 2024-03-13 to 2024-03-14
      {wrote_below_alder}
      """
    expect station("alder") == gauge_file(example_alder[..9])
    expect resend_alder(example_corrected[..9] + lower_peak[9..] + [80]) == """
      New readings at alder
        alder: added 2024-03-10 to 2024-03-15
        forks: added 2024-03-12 to 2024-03-15
        lake: added 2024-03-13 to 2024-03-16
        mouth: added 2024-03-15 to 2024-03-18
      New readings at alder
        alder: flow changed on 2024-03-03, 2024-03-10 (2 days, net -30)
        forks: flow changed on 2024-03-05, 2024-03-12 (2 days, net -30)
        lake: flow changed on 2024-03-13 (1 day, net -30)
        lake: storage differed on 2024-03-06 to 2024-03-12, and rejoined on 2024-03-13
        mouth: flow changed on 2024-03-15 (1 day, net -30)
      {wrote_below_alder}
      """
  })
}

test "a withdrawn day that an earlier start brings back is compared, and not added" with scenarios {
  with_example(() => {
    _ = resend_alder(example_alder[..7])
    write_file("basin/river.txt", example_river(11))
    expect resend_alder(lower_peak).contains("  alder: added 2024-03-12 to 2024-03-14\n")
    write_file("basin/river.txt", example_river(0))
    expect run_command(once) == CommandResult { stdout: lower_peak_report + wrote_all }
  })
}

test "a day that never had a flow takes the files' as later ones are put back" with scenarios {
  with_example(() => {
    _ = deliver(none, alder_path, no_readings)
    write_file("basin/river.txt", example_river(-1))
    write_file(alder_path, gauge_file([66] + lower_peak, from: -1))
    write_file(birch_path, gauge_file([32] + example_birch, from: -1))
    printed = run_command(once).stdout
    expect printed.starts_with("New readings at alder\n  alder: added 2024-02-29 to 2024-03-14\n")
    expect printed.ends_with(lower_peak_report + wrote_all)
  })
}

test "a withdrawn reading needs a blank row to become missing" with scenarios {
  with_missing_days(() => {
    _ = resend_alder(cells_of("70"))
    write_file(alder_path, gauge_file(cells_of("70,_,68")))
    expect run_command(once).stderr.ends_with("a gap that begins on 2024-03-02\n")
    expect alder_lines(resend_alder(cells_of("70,,68"))) == [
      "added 2024-03-02 to 2024-03-03",
      "flow changed on 2024-03-02 (1 day, net -2)",
      "flow is now estimated on 2024-03-02",
    ]
  })
}

test "a withdrawn missing day is put back as missing, unless usual has gone" with scenarios {
  with_missing_days(() => {
    _ = resend_alder(example_alder[..3])
    has_usual = each(true, false)
    if not has_usual { write_file("basin/river.txt", example_river(0)) }
    lines = alder_lines(resend_alder(example_alder[..4]))
    expect lines[0] == "added 2024-03-04"
    if has_usual {
      expect lines[1..] == [
        "flow is now estimated on 2024-03-04",
        "flow changed on 2024-03-04 (1 day, net -3)",
        "flow is no longer estimated on 2024-03-04",
      ]
    } else {
      expect lines.size == 1
    }
  })
}

test "a mistyped year that's mended leaves no trace on the days after it" with scenarios {
  with_example(() => {
    write_file("basin/river.txt", river_with("usual=80"))
    _ = resend_alder(example_alder[..7])
    watcher = watcher_or_none()
    expect deliver(watcher, alder_path, gauge_file(example_alder) + "2042-03-15,77\n") == """
      New readings at alder
        alder: added 2024-03-08 to 2042-03-15
        alder: flow is now estimated on 2024-03-15 to 2042-03-14
        forks: added 2024-03-10 to 2024-03-15
        lake: added 2024-03-11 to 2024-03-16
        mouth: added 2024-03-13 to 2024-03-18
      {wrote_below_alder}
      """
    expect deliver(watcher, alder_path, gauge_file(example_alder + [77])) == """
      New readings at alder
        alder: flow changed on 2024-03-15 (1 day, net -3)
        alder: flow is no longer estimated on 2024-03-15
        forks: no change on the days that are known
        lake and below: not reached
      New readings at alder
        alder: withdrew 2024-03-16 to 2042-03-15
        forks: no change on the days that are known
        lake and below: not reached
      Wrote alder.

      """
    expect deliver(watcher, alder_path, gauge_file(example_alder + [77, 5])) == """
      New readings at alder
        alder: added 2024-03-16
        forks: no change on the days that are known
        lake and below: not reached
      Wrote alder.

      """
  })
}

test "an existing folder's 300 withdrawn missing days are remembered, and 301 aren't"
    with scenarios {
  with_machine(() => {
    write_file(
      "basin/river.txt",
      """
        start 2024-03-01
        gauge alder to=forks travel=2 usual=80
        gauge birch to=forks travel=1 usual=30
        junction forks
        """,
    )
    write_file(alder_accepted, accepted_file(example_alder, 300, 77))
    write_file("basin/accepted/birch.csv", accepted_file(example_birch, 301, 35))
    write_file(birch_path, gauge_file(example_birch[..8]))
    expect resend_alder(example_alder[..8]) == """
      New readings at alder
        alder: added 2024-03-08
        alder: flow is now estimated on 2024-03-08
        forks: no change on the days that are known
      New readings at birch
        birch: added 2024-03-08
        forks: added 2024-03-09
      New readings at alder
        alder: flow changed on 2024-03-08 (1 day, net +10)
        alder: flow is no longer estimated on 2024-03-08
        forks: no change on the days that are known
      Wrote alder, birch, forks.

      """
  })
}
