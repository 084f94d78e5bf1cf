// Moving the start loses no day and hides no correction.
import server/scenarios { CommandResult, read_file, run_command, write_file }
import ../main { with_machine }
import ../model
import ../model_texts
import ../reservoir { Volume }
import ../river_file
import ./example {
  alder_settings, example_alder, example_birch, example_corrected, example_report, example_river,
  river_with, with_example, with_missing_days,
}
import ./harness {
  FirstDay, alder_lines, alder_path, all_stations, birch_path, cells_of, date_of, deliver,
  gauge_file, interrupt_anywhere, log, no_readings, once, own_files, resend_alder, start_watching,
  station, without_times, wrote_all, wrote_below_alder,
}

// Why the start can't be taken, when the gauge's file begins on 2024-03-01.
fn held_back(start: Str, gauge: Str) -> Text {
  "river.txt can't start on {start} with the files of gauge {gauge}: "
    + "line 2 of 2024.csv: it follows a gap that begins on {start}\n"
}

test "an earlier start is refused while a gauge has no readings for it" with scenarios {
  with_example(() => {
    before = own_files()
    write_file("basin/river.txt", example_river(-1))
    gauge = each("alder", "birch")
    if gauge == "birch" {
      write_file(alder_path, gauge_file([66] + example_alder, from: -1))
    }

    expect run_command(each(once, "basin"))
      == CommandResult { exit_code: 2, stderr: "downstream: {held_back("2024-02-29", gauge)}" }
    expect own_files() == before
  })
}

test "files that stop before the accepted readings begin hold the start back" with scenarios {
  with_example(() => {
    before = own_files()
    write_file("basin/river.txt", example_river(-2))
    days = each(0, 1)
    write_file(alder_path, gauge_file(List.filled(days, 64), from: -2))
    expect run_command(once) == CommandResult {
      exit_code: 2,
      stderr: "downstream: river.txt can't start on 2024-02-28 with the files of gauge alder: "
        + "they have no reading for {date_of(days - 2)}\n",
    }

    expect own_files() == before
  })
}

test "a gauge that has no accepted readings doesn't hold the start back" with scenarios {
  with_example(() => {
    write_file("basin/river.txt", "gauge cedar\n{example_river(-1)}")
    write_file("basin/gauges/cedar/2024.csv", gauge_file([5]))
    write_file(alder_path, gauge_file([66] + example_alder, from: -1))
    write_file(birch_path, gauge_file([32] + example_birch, from: -1))
    run = run_command(once)
    expect run.exit_code == 1 and run.stderr.starts_with("gauge cedar isn't updated")
    expect station("alder") == gauge_file([66] + example_alder, from: -1)
  })
}

test "an earlier start never leaves a record ending on a missing day" with scenarios {
  with_missing_days(() => {
    write_file("basin/river.txt", river_with(alder_settings, start: 6))
    _ = resend_alder(cells_of("70,72,68"))
    write_file("basin/river.txt", river_with(alder_settings))
    write_file(alder_path, "date,fl")
    before = own_files()
    expect run_command(once).exit_code == 2 and own_files() == before

    expect alder_lines(resend_alder(cells_of("70,72,68"))) == ["withdrew 2024-03-04 to 2024-03-06"]
    expect station("alder")?.ends_with("\n2024-03-03,68,\n") == true
  })
}

test "a correction that arrives with an earlier start is reported and logged" with scenarios {
  with_example(() => {
    write_file("basin/river.txt", example_river(-1))
    write_file(alder_path, gauge_file([66] + example_corrected, from: -1))
    write_file(birch_path, gauge_file([32] + example_birch, from: -1))
    expect run_command(once) == CommandResult { stdout: example_report + wrote_all }
    expect log().ends_with("Z {example_report}")
    expect station("alder") == gauge_file([66] + example_corrected, from: -1)
  })
}

test "the earlier days aren't a correction, but a later change to one is" with scenarios {
  with_example(() => {
    write_file(alder_path, gauge_file(example_corrected))
    _ = run_command(once)
    logged = log()
    write_file("basin/river.txt", example_river(-2))
    write_file(alder_path, gauge_file([64, 66] + example_corrected, from: -2))
    write_file(birch_path, gauge_file([33, 32] + example_birch, from: -2))
    expect run_command(once) == CommandResult { stdout: wrote_all }
    expect log() == logged

    write_file(birch_path, gauge_file([43, 32] + example_birch, from: -2))
    expect run_command(once) == CommandResult {
      stdout: """
        New readings at birch
          birch: flow changed on 2024-02-28 (1 day, net +10)
          forks: flow changed on 2024-02-29 (1 day, net +10)
          lake: flow changed on 2024-03-13 (1 day, net +10)
          lake: storage differed on 2024-03-01 to 2024-03-12, and rejoined on 2024-03-13
          mouth: flow changed on 2024-03-15 (1 day, net +10)
        Wrote birch, forks, lake, mouth.

        """,
    }
  })
}

test "a correction from while the start was later is reported when it moves back" with scenarios {
  with_example(() => {
    write_file("basin/river.txt", example_river(9))
    write_file(alder_path, gauge_file(example_corrected + [70]))
    expect run_command(once).stdout.contains("  alder: added 2024-03-15\n")

    write_file("basin/river.txt", example_river(0))
    expect run_command(once) == CommandResult { stdout: example_report + wrote_all }
    expect log().ends_with("Z {example_report}")
  })
}

test "a correction is reported when the start moves back over a gap that's filled" with scenarios {
  with_example(() => {
    write_file("basin/river.txt", example_river(16))
    write_file("basin/gauges/alder/later.csv", gauge_file([50, 40], from: 16))
    expect run_command(once).exit_code == 0

    write_file("basin/river.txt", example_river(0))
    before = own_files()
    expect run_command(once) == CommandResult {
      exit_code: 2,
      stderr: "downstream: river.txt can't start on 2024-03-01 with the files of gauge alder: "
        + "line 2 of later.csv: it follows a gap that begins on 2024-03-15\n",
    }

    expect own_files() == before
    write_file(alder_path, gauge_file(example_corrected + [70, 60]))
    expect run_command(once) == CommandResult { stdout: example_report + wrote_all }
    expect station("alder") == gauge_file(example_corrected + [70, 60, 50, 40])
  })
}

test "days that are withdrawn along with an earlier start are reported" with scenarios {
  with_example(() => {
    write_file("basin/river.txt", example_river(-1))
    write_file(alder_path, gauge_file([66], from: -1))
    write_file(birch_path, gauge_file([32] + example_birch, from: -1))
    expect run_command(once).exit_code == 0
    expect log().contains("  alder: withdrew 2024-03-01 to 2024-03-14\n")
  })
}

test "the watcher keeps its river until the earlier start can be used" with scenarios {
  with_example(() => {
    process = start_watching()
    before = own_files()
    expect deliver(process, "basin/river.txt", example_river(-1)) == ""
    expect own_files() == before
    expect deliver(process, alder_path, gauge_file([66] + example_corrected, from: -1))
      == example_report + wrote_below_alder
    expect station("alder") == gauge_file(example_corrected)

    expect deliver(process, birch_path, gauge_file([32] + example_birch, from: -1)) == wrote_all
    expect station("alder") == gauge_file([66] + example_corrected, from: -1)
    expect process.stderr()
      == ["alder", "birch"]
        .map(gauge => "the river stays as it was: {held_back("2024-02-29", gauge)}")
        .join("")
  })
}

test "the watcher takes the start once the gauge in its way has withdrawn all" with scenarios {
  with_example(() => {
    process = start_watching()
    write_file(alder_path, gauge_file([66] + example_alder, from: -1))
    _ = deliver(process, "basin/river.txt", example_river(-1))
    expect deliver(process, birch_path, no_readings)
      .contains("  birch: withdrew 2024-03-01 to 2024-03-14\n")
    expect station("alder") == gauge_file([66] + example_alder, from: -1)
  })
}

test "the watcher takes an earlier start once a reading follows its missing days" with scenarios {
  with_missing_days(() => {
    write_file("basin/river.txt", river_with(alder_settings, start: 6))
    _ = resend_alder(cells_of("70,junk"))
    process = start_watching()
    expect deliver(process, "basin/river.txt", river_with(alder_settings)) == ""

    // This file can be used from the old start, but not from the new one.
    _ = deliver(process, alder_path, gauge_file([64], from: 6))
    expect station("alder")?.ends_with("\n2024-03-06,80,flow\n2024-03-07,64,\n") == true
  })
}

test "the watcher takes no earlier days from a delivery that hasn't settled" with scenarios {
  with_example(() => {
    write_file(birch_path, gauge_file([32] + example_birch, from: -1))
    process = start_watching()
    write_file("basin/river.txt", example_river(-1))
    scenarios.wait(200ms)
    write_file(alder_path, gauge_file([1] + example_alder, from: -1))
    scenarios.wait(200ms)
    expect deliver(process, alder_path, gauge_file([66] + example_corrected, from: -1))
      == example_report + wrote_all
  })
}

test "readings for an earlier start arrive at any moment of the watcher's try" with scenarios {
  with_example(() => {
    process = start_watching()
    write_file("basin/river.txt", example_river(-1))
    was_delivered = interrupt_anywhere(40, () => {
      write_file(alder_path, gauge_file([66] + example_corrected, from: -1))
      write_file(birch_path, gauge_file([32] + example_birch, from: -1))
    })

    if not was_delivered { return }

    scenarios.wait(5s)
    expect process.stdout() == "No station file changed.\n{example_report}{wrote_all}"
    expect station("birch") == gauge_file([32] + example_birch, from: -1)
  })
}

// The start may pass all the days that were published, and a file may end before they do.
type NearDay = Int where 0 <= it <= 7
type FewFlows = List<model.Few> where it.size <= 6
data Move { start: NearDay, flows: FewFlows }

test "no flow that was ever published is changed or dropped without a report" (moves: [Move; 8])
    with scenarios {
  with_machine(() => {
    // `last_flows` also has the days that were withdrawn.
    var published = Map<Int, Int>(), last_flows = Map<Int, Int>()
    for Move { start, flows } in moves {
      write_file("basin/river.txt", "start {date_of(start)}\ngauge alder\ngauge birch")
      write_file(alder_path, gauge_file(flows.map(flow => Int(flow)), from: start))
      write_file(birch_path, no_readings)
      logged = log().size
      end = start + flows.size
      exit_code = run_command(once).exit_code
      report = log()[logged..]

      // The start is only held back by a day that neither the files nor an earlier run has.
      last = published.keys().max() else 0
      if List.filled_by(max(last - end, 0), at => end + at).any(day => not published.has(day)) {
        expect exit_code == 2 and report.is_empty()
        continue
      }

      expect exit_code == 0 and station("alder") == read_file(alder_path)
      changes = last_flows.filter_map((day, flow) => {
        now = try flows.get(day - start)
        if now == flow { none } else { now - flow }
      })

      expect report.count("flow changed") == min(changes.size, 1)
      if not changes.is_empty() {
        net = "{if changes.sum() > 0 { "+" } else { "" }}{changes.sum()}"
        expect report.contains("({changes.size.with_noun("day", "days")}, net {net})")
      }

      expect report.contains("withdrew") == published.any((day, _) => day >= end)

      published.retain((day, _) => day < start)
      for at, flow in flows {
        published[start + at] = flow
        last_flows[start + at] = flow
      }
    }
  })
}

// The days that a correction may be for.
type CorrectedDay = Int where -3 <= it <= 4

data Sending { first_day: FirstDay, corrected: CorrectedDay?, is_cut: Bool }

// Things that arrive together.
data Step { start: FirstDay?, alder: Sending?, birch: Sending? }
type Steps = List<Step> where it.size <= 6

// A gauge's flows, from `first_day` to the example's last day.
data Series { first_day: Int, flows: List<Int> }

fn Series.since(self, day: Int) -> Series {
  Series { first_day: day, flows: @flows[day - @first_day..] }
}

// What the owner expects of a gauge.
data ModelGauge { path: Text, measured: Series, sent: Series, is_cut: Bool, accepted: Series }

fn ModelGauge.new(path: Str, flows: [Int]) -> ModelGauge {
  sent = Series { first_day: 0, flows }
  measured = Series { first_day: -3, flows: [41, 42, 43] + flows }
  ModelGauge { path, measured, sent, is_cut: false, accepted: sent }
}

fn ModelGauge.send(edit self, sending: Sending) {
  if sending.corrected is some(day) { @measured.flows[day - @measured.first_day] += 7 }
  @sent = @measured.since(sending.first_day)
  @is_cut = sending.is_cut
  text = gauge_file(@sent.flows, from: @sent.first_day)
  write_file(@path, if @is_cut { text[..text.size - 2] } else { text[..] })
}

fn ModelGauge.is_usable(self, start: Int) -> Bool { not @is_cut and @sent.first_day <= start }

fn ModelGauge.readings(self, start: Int) -> List<Volume> {
  @accepted.since(start).flows.map(flow => Volume(flow))
}

// Accepts what has been sent, and returns the reports that are due.
fn accept(edit gauges: List<ModelGauge>, start: Int) -> Text {
  for edit gauge in gauges {
    if start < gauge.accepted.first_day {
      earlier = gauge.sent.since(start).flows[..gauge.accepted.first_day - start]
      gauge.accepted = Series { first_day: start, flows: earlier + gauge.accepted.flows }
    }
  }

  shape = river_file.parse(example_river(start))
  var readings = readings_of(gauges, start), reports = ""
  for at, edit gauge in gauges {
    if gauge.is_usable(start) and gauge.sent.since(start) != gauge.accepted.since(start) {
      gauge.accepted.flows.truncate(start - gauge.accepted.first_day)
      gauge.accepted.flows.extend(gauge.sent.since(start).flows)
      was = model.recalculate(shape, model.complete(readings))
      readings[at] = gauge.readings(start)
      now = model.recalculate(shape, model.complete(readings))
      reports.add(model_texts.report_text(shape, at, was, now))
    }
  }

  reports
}

fn readings_of(gauges: [ModelGauge], start: Int) -> List<List<Volume>> {
  [gauges[0].readings(start), gauges[1].readings(start), [], [], []]
}

fn recalculated(gauges: [ModelGauge], start: Int) -> List<Text?> {
  shape = river_file.parse(example_river(start))
  played = model.recalculate(shape, model.complete(readings_of(gauges, start)))
  List.filled_by(shape.stations.size, at => some(model_texts.station_text(shape, at, played)))
}

test "however the start moves, no day is lost and every correction is logged" (
  steps: Steps,
  is_watching: Bool,
) with scenarios {
  with_example(() => {
    var gauges: List<ModelGauge> = [
      ModelGauge(alder_path, example_alder),
      ModelGauge(birch_path, example_birch),
    ]
    var start = 0, wanted = 0, reports = without_times(log())
    if is_watching { _ = start_watching() }
    for step in steps {
      if step.start is some(day) {
        wanted = day
        write_file("basin/river.txt", example_river(day))
      }

      for at, sending in [step.alder, step.birch] {
        if sending is some(sent) { gauges[at].send(sent) }
      }

      can_move = gauges.all(gauge => gauge.accepted.first_day <= wanted or gauge.is_usable(wanted))
      if can_move { start = wanted }
      if can_move or is_watching { reports.add(accept(edit gauges, start)) }

      exit_code: Int? = if is_watching { none } else { run_command(once).exit_code }
      scenarios.wait(5s)
      expect all_stations() == recalculated(gauges, start)
      expect without_times(log()) == reports
      if exit_code is some(code) {
        is_refused = gauges.any(gauge => not gauge.is_usable(start))
        expect code == if not can_move { 2 } else if is_refused { 1 } else { 0 }
      }
    }
  })
}
