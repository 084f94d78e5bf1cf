// A crash or a failing disk tears no file and loses no correction, and the next run finishes.
import server/scenarios { run_command, write_file }
import ../main { with_machine }
import ../model
import ./example {
  example_alder, example_birch, example_corrected, example_report, example_river, lower_peak,
  lower_peak_report, second_week_added, second_week_withdrawn, with_example, with_missing_days,
}
import ./harness {
  alder_path, all_stations, birch_path, cells_of, gauge_file, interrupt_anywhere, interrupt_at, log,
  no_readings, once, resend_alder, station, wrote_below_alder,
}
import ./small_valley { alder_corrected, alder_report, with_valley, with_watched_valley }

test "whatever fails, no station file is torn and the next run finishes" with scenarios {
  with_valley(() => {
    write_file(alder_path, gauge_file(alder_corrected))
    _ = run_command(once)
    corrected = all_stations()
    write_file(alder_path, gauge_file([10, 10, 10, 10, 10, 10]))
    _ = run_command(once)
    original = all_stations()

    write_file(alder_path, gauge_file(alder_corrected))
    run = simulate(() => run_command(once))
    for at, text in all_stations() {
      expect text == corrected[at] or (run.exit_code != 0 and text == original[at])
    }

    expect run_command(once).exit_code == 0
    scenarios.power_loss()
    expect all_stations() == corrected
    expect log().contains(alder_report)
  })
}

test "a correction that's withdrawn after a failed update leaves nothing behind" with scenarios {
  with_valley(() => {
    _ = run_command(once)
    original = all_stations()
    write_file(alder_path, gauge_file(alder_corrected))
    _ = simulate(() => run_command(once))
    was_seen = all_stations() != original or log().contains(alder_report)
    write_file(alder_path, gauge_file([10, 10, 10, 10, 10, 10]))
    expect run_command(once).exit_code == 0
    expect all_stations() == original
    if was_seen {
      expect log().contains(alder_report) and log().ends_with(alder_report.replace("-3", "+3"))
    }
  })
}

test "a file that's refused after a failed update doesn't undo the correction" with scenarios {
  with_valley(() => {
    _ = run_command(once)
    original = all_stations()
    write_file(alder_path, gauge_file(alder_corrected))
    _ = simulate(() => run_command(once))
    was_seen = all_stations() != original or log().contains(alder_report)
    write_file(alder_path, "date,fl")
    expect run_command(once).exit_code == 1
    if was_seen {
      expect station("mouth") == gauge_file([0, 5, 5, 5, 6, 11, 11])
        and log().ends_with(alder_report)
    }
  })
}

test "a full disk is reported, and the correction is made once there's room" with scenarios {
  with_valley(() => {
    _ = run_command(once)
    write_file(alder_path, gauge_file(alder_corrected))
    scenarios.set_disk_fault(:full)
    expect run_command(once).exit_code == 3
    scenarios.set_disk_fault(:ok)
    expect run_command(once).stdout == alder_report + wrote_below_alder
  })
}

test "a watcher that can't write exits, and the next run finishes" with scenarios {
  with_watched_valley(process => {
    write_file(alder_path, gauge_file(alder_corrected))
    scenarios.set_disk_fault(:full)
    expect process.wait_for_exit(5s) == 3
    scenarios.set_disk_fault(:ok)
    expect run_command(once).stdout == alder_report + wrote_below_alder
  })
}

test "wherever a signal or a power cut stops the watcher, no correction is lost" with scenarios {
  with_watched_valley(process => {
    original = all_stations()
    write_file(alder_path, gauge_file(alder_corrected))
    scenarios.wait(100ms)  // The watcher checks its path as it wakes, before the update is due.
    is_signal = each(true, false)
    was_stopped = interrupt_anywhere(150, () => {
      if is_signal { process.signal(:term) } else { scenarios.power_loss() }
    })

    if not was_stopped { return }

    left = all_stations()
    if is_signal {
      // The update that was under way is finished.
      expect process.exit_code() == 143
      expect station("mouth") == gauge_file([0, 5, 5, 5, 6, 11, 11])
        and log().ends_with(alder_report)
    }

    expect run_command(once).exit_code == 0
    expect station("mouth") == gauge_file([0, 5, 5, 5, 6, 11, 11]) and log().ends_with(alder_report)
    for at, text in all_stations() { expect left[at] == text or left[at] == original[at] }
  })
}

test "whatever fails as the start moves, no day and no correction is lost" with scenarios {
  with_example(() => {
    write_file("basin/river.txt", example_river(-1))
    write_file(alder_path, gauge_file([66] + example_corrected, from: -1))
    write_file(birch_path, gauge_file([32] + example_birch, from: -1))
    _ = simulate(() => run_command(once))
    is_published = station("birch") == gauge_file([32] + example_birch, from: -1)
    expect is_published or station("birch") == gauge_file(example_birch)

    write_file(birch_path, gauge_file([42] + example_birch, from: -1))
    expect run_command(once).exit_code == 0
    scenarios.power_loss()
    expect station("alder") == gauge_file([66] + example_corrected, from: -1)
    expect station("birch") == gauge_file([42] + example_birch, from: -1)
    expect log().contains("  alder: flow changed on 2024-03-03 (1 day, net +30)\n")
    if is_published {
      expect log().contains("  birch: flow changed on 2024-02-29 (1 day, net +10)")
    }
  })
}

test "whatever fails as days go or come back, their correction is logged" with scenarios {
  with_example(() => {
    failing = each(0, 1)
    for at, flows in [example_alder[..7], lower_peak[..]] {
      write_file(alder_path, gauge_file(flows))
      _ = if at == failing { simulate(() => run_command(once)) } else { run_command(once) }
    }

    expect run_command(once).exit_code == 0
    scenarios.power_loss()
    expect station("alder") == gauge_file(lower_peak) and log().ends_with(lower_peak_report)
    expect log().contains("withdrew") == log().contains(second_week_added)
  })
}

test "wherever a later gauge's return is cut short, two corrections name each change"
    with scenarios {
  with_machine(() => {
    // The first correction empties the lake, so the second leaves its storage as it is.
    write_file(
      "basin/river.txt",
      """
        start 2024-03-01
        gauge     alder to=lake travel=0
        gauge     birch to=lake travel=0
        reservoir lake  capacity=50 release=15 stored=0
        """,
    )
    write_file(alder_path, gauge_file([10, 10]))
    write_file(birch_path, gauge_file([10, 10]))
    _ = run_command(once)
    write_file(birch_path, gauge_file([10]))
    _ = run_command(once)

    write_file(alder_path, gauge_file([5, 10]))
    write_file(birch_path, gauge_file([5, 10]))
    _ = scenarios.start_command(once)
    _ = interrupt_anywhere(150, () => scenarios.power_loss())

    expect run_command(once).exit_code == 0
    expect station("lake") == "date,flow,stored\n2024-03-01,10,0\n2024-03-02,15,5\n"
    expect log().contains("  lake: flow changed on 2024-03-01 (1 day, net -5)\n")
    expect log().contains("  lake: storage differed on 2024-03-01 to 2024-03-02, and hasn't")
  })
}

test "wherever an update is cut short, one gauge's withdrawal hides no other's correction"
    with scenarios {
  with_example(() => {
    write_file(alder_path, gauge_file(example_corrected[..7]))
    write_file(birch_path, gauge_file([40] + example_birch[1..7]))
    _ = scenarios.start_command(once)
    _ = interrupt_anywhere(200, () => scenarios.power_loss())

    expect run_command(once).exit_code == 0
    expect log().contains(example_report)
    expect log().contains("  mouth: flow changed on 2024-03-15 (1 day, net +10)\n")
    expect log().contains(second_week_withdrawn) and log().contains("  birch: withdrew 2024-03-08")
    expect station("birch") == gauge_file([40] + example_birch[1..7])
  })
}

test "whatever fails as a day becomes missing with the same flow, that's logged" with scenarios {
  with_missing_days(() => {
    _ = resend_alder(cells_of("70,70,68,,,,64"))
    write_file(alder_path, gauge_file(cells_of("70,,68,,,,64")))
    _ = simulate(() => run_command(once))
    was_seen = station("alder")?.contains("2024-03-02,70,flow") == true

    // If it was published, it's remembered without the files.
    if was_seen { write_file(alder_path, "date,fl") }
    expect run_command(once).exit_code == Int(was_seen)
    scenarios.power_loss()
    expect station("alder")?.contains("2024-03-02,70,flow") == true
    expect log().contains("  alder: flow is now estimated on 2024-03-02\n")
    expect log().contains("  mouth: flow is now estimated on 2024-03-07\n")
  })
}

// No two pairs of these differ by the same amount, so a report's net says what it went from and to.
const telling_flows = [1, 2, 4, 8]

data Correction { from: Int, to: Int }

// The gauge's corrections in the log, apart from any line that was cut off.
fn logged_corrections(gauge: Str) -> List<Correction> {
  var corrections = List<Correction>()
  for line in log().lines() {
    for from in telling_flows {
      for to in telling_flows {
        net = "{if to > from { "+" } else { "" }}{to - from}"
        if line == "  {gauge}: flow changed on 2024-03-01 (1 day, net {net})" {
          corrections.push(Correction { from, to })
        }
      }
    }
  }

  corrections
}

fn is_logged_as_withdrawn(gauge: Str) -> Bool {
  (added, withdrew) = ("  {gauge}: added 2024-03-01", "  {gauge}: withdrew 2024-03-01")
  log().lines().last_where(line => line == added or line == withdrew) == withdrew
}

type Sent = flow(model.Few) | damaged | withdrawal

// A run has fewer than 256 file operations.
data Attempt { sent: [Sent; 2], stopped_at: u8, is_power_cut: Bool }

test "however often updates are cut short, the log accounts for all that was published" (
  attempts: [Attempt; 4],
) with scenarios {
  gauges = ["alder", "birch"]
  with_valley(() => {
    for gauge in gauges { write_file("basin/gauges/{gauge}/2024.csv", gauge_file([1])) }
    _ = run_command(once)
    var published = gauges.map(_ => List<Text?>())
    for Attempt { sent, stopped_at, is_power_cut } in attempts {
      for at, gauge in gauges {
        text = match sent[at] {
          :flow(flow) => gauge_file([telling_flows[flow]])
          :damaged => "date,fl"
          :withdrawal => no_readings
        }

        write_file("basin/gauges/{gauge}/2024.csv", text)
      }

      process = scenarios.start_command(once)
      _ = interrupt_at(Int(stopped_at) + 1, () => {
        if is_power_cut { scenarios.power_loss() } else { process.signal(:kill) }
      })

      for at, gauge in gauges { published[at].push(station(gauge)) }
    }

    expect run_command(once).exit_code <= 1
    for at, gauge in gauges {
      // Each report follows from the one before it, unless it's a repeat.
      corrections = logged_corrections(gauge)
      var told: List<Int> = [1]
      for done, correction in corrections {
        expect correction.from == told[done] or corrections[..done].has(correction)
        told.push(correction.to)
      }

      expect station(gauge)
        == gauge_file(told.last_items(if is_logged_as_withdrawn(gauge) { 0 } else { 1 }))
      for text in published[at] {
        expect told.any(flow => text == gauge_file([flow]))
          or (text == no_readings and log().contains("  {gauge}: withdrew 2024-03-01\n"))
      }
    }
  })
}
