// Brings a basin's station files up to date with its gauge files.
import io
import time
import ./basin { Basin }
import ./inputs { Refusal }
import ./outputs
import ./report
import ./reservoir { Volume }
import ./river { River, Station }
import ./station_file

pub type Updater {
  figures: Basin,
  // The stations whose files may not match `figures`.
  stale: Set<Size>,
  // The gauges that gained days from an earlier start, which haven't been saved as accepted yet.
  extended: List<Size>,
}

// All that a gauge's files say now.
pub type Delivery { pub readonly name: Text, gauge: Size, pub readonly readings: List<Volume> }

// A gauge that's refused keeps its earlier readings.
pub data RefusedGauge { name: Text, reason: Refusal }

RefusedGauge is Shown {
  fn text(self) -> LogLine { "gauge {@name} isn't updated: {@reason}" }
}

// The start is before this gauge's accepted readings, and its files can't supply the days between.
pub data StartTooEarly { start: time.Date, gauge: Text, reason: Refusal }

StartTooEarly is Shown {
  fn text(self) -> LogLine {
    "river.txt can't start on {@start} with the files of gauge {@gauge}: {@reason}"
  }
}

// Starts from the readings that were last accepted. If the river starts before a gauge's do, the
// earlier days come from its files, so that they're part of the river and not a correction. No
// station file is trusted, since a crash or a change to the river may have left it behind.
pub fn Updater.load(folder: io.Folder, take valley: River) -> Updater {
  outputs.sync_earlier_saves(folder)
  var readings = valley.stations.map(_ => List<Volume>()), extended = List<Size>()
  for at, Station { name, kind, .. } in valley.stations {
    if kind is not :gauge { continue }
    accepted = outputs.read_accepted(folder, name, valley.start)
    if accepted.first_day > 0 {
      readings[at] = read_first_days(folder, name, valley.start, accepted.first_day) catch reason {
        fail StartTooEarly { start: valley.start, gauge: name, reason }
      }

      extended.push(at)
    }

    readings[at].extend(accepted.flows)
  }

  var stale = Set<Size>()
  for at in 0..valley.stations.size { stale.add(at) }
  Updater { figures: Basin.calculate(valley, readings), stale, extended }
}

fn read_first_days(folder: io.Folder, gauge: Str, start: time.Date, count: Int) -> List<Volume> {
  readings = inputs.read_gauge(folder, gauge, start)
  if readings.size < count {
    missing = start.plus_days(readings.size) else panic("it's before an accepted day")
    fail Refusal.unusable("they have no reading for {missing}")
  }

  readings[..count]
}

// The gauges whose files `load` took earlier days from.
pub fn Updater.extended_gauges(self) -> List<Text> { @extended.map(at => Text(@name(at))) }

// The river's gauges, and anything else in gauges/ that looks as if it was meant to be one.
pub fn Updater.all_gauges(self, folder: io.Folder) -> Set<Text> {
  var names = Set.of(inputs.list_gauges(folder))
  for station in @figures.river.stations {
    if station.kind is :gauge { names.add(station.name) }
  }

  names
}

// Reads these gauges' files. The deliveries are in the river's order.
pub fn Updater.read_gauges(
  self,
  folder: io.Folder,
  take names: Set<Text>,
) -> (List<Delivery>, List<RefusedGauge>) {
  var deliveries = List<Delivery>(), refused = List<RefusedGauge>()
  for at, Station { name, kind, .. } in @figures.river.stations {
    if kind is not :gauge or not names.swap_remove(name) { continue }
    readings = inputs.read_gauge(folder, name, @figures.river.start) catch reason {
      refused.push(RefusedGauge { name, reason })
      continue
    }

    deliveries.push(Delivery { name, gauge: at, readings })
  }

  for name in names {
    if inputs.list_gauges(folder).has(name) {
      refused.push(RefusedGauge { name, reason: :unusable("there's no such gauge in river.txt") })
    }
  }

  (deliveries, refused)
}

// Makes the corrections one after another, and then writes each station's file at most once. After
// a failure, load a new Updater.
pub fn Updater.apply(edit self, folder: io.Folder, deliveries: [Delivery]) {
  if deliveries.is_empty() and @stale.is_empty() { return }

  // These are saved before they're published, so that any change to them is found, even after a
  // crash.
  for at in @extended { outputs.save_accepted(folder, @name(at), @file_text(at)) }
  @extended.clear()

  var corrected = List<Size>(), reports = List<Text>()
  for delivery in deliveries {
    impacts = @figures.correct(delivery.gauge, delivery.readings)
    if impacts.is_empty() { continue }
    corrected.push(delivery.gauge)
    reports.push(report.describe(@figures.river, impacts))
    for impact in impacts {
      if not impact.revision.is_empty() { @stale.add(impact.station) }
    }
  }

  @publish(folder, corrected, reports)
}

// The readings are accepted last. Until then, a run that follows a crash finds the same corrections
// again, so one may be logged twice but is never left out.
fn Updater.publish(edit self, folder: io.Folder, corrected: [Size], reports: [Text]) {
  var written = List<Text>()
  for at in @stale.keys().sorted() {
    if outputs.save_station(folder, @name(at), @file_text(at)) { written.push(@name(at)) }
  }

  @stale.clear()
  if not reports.is_empty() { outputs.append_to_log(folder, reports) }
  for at in corrected { outputs.save_accepted(folder, @name(at), @file_text(at)) }
  Console.print(reports.join("") + summary(written))
}

fn Updater.name(self, station: Size) -> Str { @figures.river.stations[station].name }

fn Updater.file_text(self, station: Size) -> Text {
  station_file.format(@figures.river, station, @figures.records[station])
}

fn summary(written: [Text]) -> Text {
  if written.is_empty() { "No station file changed." } else { "Wrote {written.join(", ")}." }
}
