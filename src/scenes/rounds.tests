// A correction's report names every figure that it changes, whatever is added or withdrawn with it.
import io
import time
import server/scenarios { read_file, run_command, write_file }
import ../estimates { Readings }
import ../log_reader
import ../main { with_machine }
import ../model
import ../model_folder { Cell }
import ../model_texts
import ../reservoir { Volume }
import ../river { River, Station }
import ./example {
  example_alder, example_birch, example_corrected, example_report, example_river, lower_peak,
  lower_peak_report, second_week_added, second_week_withdrawn, with_example,
}
import ./harness {
  alder_path, birch_path, date_of, gauge_file, interrupt_at, log, once, resend_alder, station,
  watcher_or_none, without_times, wrote_all, wrote_below_alder,
}

// A report on a gauge's first 14 days, when they're all that the stations below were waiting for.
fn first_days_added(gauge: Str) -> Text {
  """
    New readings at {gauge}
      {gauge}: added 2024-03-01 to 2024-03-14
      forks: added 2024-03-02 to 2024-03-15
      lake: added 2024-03-03 to 2024-03-16
      mouth: added 2024-03-05 to 2024-03-18

    """
}

const both_second_weeks_added = """
  New readings at alder
    alder: added 2024-03-08 to 2024-03-14
    forks: no change on the days that are known
    lake and below: not reached
  New readings at birch
    birch: added 2024-03-08 to 2024-03-14
    forks: added 2024-03-09 to 2024-03-15
    lake: added 2024-03-10 to 2024-03-16
    mouth: added 2024-03-12 to 2024-03-18

  """

test "a correction that comes with new days is followed through them" with scenarios {
  with_machine(() => {
    write_file("basin/river.txt", example_river(0))
    write_file(birch_path, gauge_file(example_birch[..7]))
    _ = resend_alder(example_alder[..7])
    write_file(birch_path, gauge_file(example_birch))
    expect resend_alder(example_corrected) == both_second_weeks_added + example_report + wrote_all
  })
}

test "a correction that comes with a withdrawal is named on the days that go" with scenarios {
  with_example(() => {
    expect resend_alder(example_corrected[..7])
      == example_report + second_week_withdrawn + wrote_below_alder
    expect resend_alder(example_corrected) == second_week_added + wrote_below_alder
    expect station("mouth")?.contains("\n2024-03-15,316\n") == true
  })
}

test "when two gauges' days come back together, both are put back first" with scenarios {
  with_example(() => {
    write_file(birch_path, gauge_file(example_birch[..7]))
    _ = resend_alder(example_alder[..7])
    write_file(birch_path, gauge_file(example_birch))
    expect resend_alder(lower_peak) == both_second_weeks_added + lower_peak_report + wrote_all
  })
}

test "a correction is named in full though a later gauge is renamed, new or afresh" with scenarios {
  with_example(() => {
    watcher = watcher_or_none()
    gauge = each("beech", "cedar", "birch")
    var river = example_river(0), flows = copy example_birch
    match gauge {
      "beech" => {
        river = river.replace("birch", "beech")
        scenarios.main_host().run_function(() => io.remove_tree("basin/gauges/birch"))
      }
      "cedar" => {
        river = river.replace("junction forks", "gauge cedar to=forks travel=1\njunction forks")
        flows = List.filled(14, 0)
      }
      else => scenarios.remove_file("basin/accepted/birch.csv")
    }

    logged = log().size
    write_file("basin/river.txt", river)
    write_file("basin/gauges/{gauge}/2024.csv", gauge_file(flows))
    write_file(alder_path, gauge_file(example_corrected))
    if watcher is none { expect run_command(once).exit_code == 0 }
    scenarios.wait(5s)
    expect without_times(log()[logged..]) == first_days_added(gauge) + example_report
  })
}

// A gauge's files before and after an update. Each leaves out some of the last days.
data Resend {
  left_out_before: model.Few,
  left_out_after: model.Few,
  corrections: [(u8, model.Amount?); 2],
  starts_afresh: Bool,
}

fn Resend.readings(self, gauge: Station, planned: model.StationPlan) -> (Readings, Readings) {
  flows = [Volume(3), 8, 1, 9, 0, 6] + planned.readings.map(flow => Volume(flow))
  var before = model.without_days(gauge, flows, planned.missing), after = before
  for (position, flow) in @corrections {
    if flow is not none or gauge.estimator is not none { after[Int(position) % after.size] = flow }
  }

  before.truncate(flows.size - @left_out_before)
  after.truncate(flows.size - @left_out_after)
  while before.last() is some(none) { _ = before.pop() }
  while after.last() is some(none) { _ = after.pop() }
  (before, if @starts_afresh { before } else { after })
}

fn send_all(shape: River, readings: [Readings]) {
  first_day = time.days_between(date_of(0), shape.start)
  for at, gauge in shape.stations {
    if gauge.kind is not :gauge { continue }
    cells = readings[at].map(day => if day is some(flow) { Cell.flow(flow) } else { Cell.blank })
    write_file("basin/gauges/{gauge.name}/a.csv", gauge_file(cells, from: first_day))
  }
}

// The days of `days`, with what `values` has for those that both have.
fn overlaid(days: [Readings], values: [Readings]) -> List<Readings> {
  List.filled_by(days.size, at => {
    List.filled_by(days[at].size, day => values[at].get(day) else days[at][day])
  })
}

test "whatever comes with them, corrections name each published figure that they change" (
  plan: [model.StationPlan; 6],
  resends: [Resend; 6],
  power_cut_at: u8?,
) with scenarios {
  shape = model.river_of(copy plan[..])
  both = List.filled_by(plan.size, at => resends[at].readings(shape.stations[at], plan[at]))
  (before, after) = (both.map(it => it.0), both.map(it => it.1))
  with_machine(() => {
    write_file("basin/river.txt", model_texts.river_text(shape))
    send_all(shape, before)
    expect run_command(once).exit_code == 0

    logged = log().size
    send_all(shape, after)
    for at, gauge in shape.stations {
      path = "basin/accepted/{gauge.name}.csv"
      if resends[at].starts_afresh and read_file(path) is not none { scenarios.remove_file(path) }
    }

    if power_cut_at is some(operation) {
      _ = scenarios.start_command(once)
      _ = interrupt_at(Int(operation) + 1, () => scenarios.power_loss())
    }

    expect run_command(once).exit_code == 0
    reports = log()[logged..]
    changed = log_reader.differences(shape, before, overlaid(before, after))
      + log_reader.differences(shape, overlaid(after, before), after)
    expect changed.filter(figure => not log_reader.names(reports, figure)) == []
  })
}
