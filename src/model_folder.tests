// What a basin's folder should hold after each update, as README.md and NOTES.md describe it.
import time
import ./model
import ./model_texts
import ./reservoir { Volume }
import ./river { River }

// Readings for days in a row.
pub data Days { first: time.Date, flows: List<Volume> }

// The readings from `start` on, or none if they only begin later.
fn Days.since(self, start: time.Date) -> List<Volume>? {
  skipped = time.days_between(@first, start)
  if skipped >= @flows.size or @flows.is_empty() { return [] }
  if skipped < 0 { none } else { copy @flows[skipped..] }
}

pub data ModelFolder {
  // What each gauge's files say, which is none if they're damaged.
  sent: Map<Text, Days?> = Map(),
  // Each gauge's flow by date. A day only leaves this when it's reported as withdrawn.
  accepted: Map<Text, Map<time.Date, Volume>> = Map(),
  // The same, but no day ever leaves it.
  last_flows: Map<Text, Map<time.Date, Volume>> = Map(),
  stations: Map<Text, Text> = Map(),
  log: Text = "",
}

fn ModelFolder.delivered(self, gauge: Str, start: time.Date) -> List<Volume>? {
  files = try @sent.get(gauge)
  (try files).since(start)
}

fn ModelFolder.last_flow(self, gauge: Str, day: time.Date) -> Volume? {
  flows = try @last_flows.get(gauge)
  try flows.get(day)
}

fn date(valley: River, day: Int) -> time.Date {
  valley.start.plus_days(day) else panic("it's in the calendar")
}

// Each gauge's accepted readings, with the days that they lack. Its files have to give those, but
// one that was withdrawn has its last flow. It's none if a gauge holds the start back.
fn ModelFolder.starting_readings(self, valley: River) -> List<List<Volume>>? {
  var readings = valley.stations.map(_ => List<Volume>())
  for at, station in valley.stations {
    if station.kind is not :gauge { continue }
    accepted = @accepted.get(station.name) else continue
    last = accepted.keys().max() else continue
    delivered = @delivered(station.name, valley.start) else []
    for day in 0..=time.days_between(valley.start, last) {
      flow = try (accepted.get(date(valley, day)) else delivered.get(day))
      readings[at].push(@last_flow(station.name, date(valley, day)) else flow)
    }
  }

  readings
}

// Gives a gauge these readings, and logs the report if they differ.
fn ModelFolder.report(
  edit self,
  valley: River,
  edit readings: List<List<Volume>>,
  gauge: Int,
  next: List<Volume>,
) {
  if next == readings[gauge] { return }
  was = model.recalculate(valley, model.complete(readings))
  readings[gauge] = next
  now = model.recalculate(valley, model.complete(readings))
  @log.add(model_texts.report_text(valley, gauge, was, now))
}

// Returns false, and changes nothing, if the river's start is held back.
pub fn ModelFolder.update(edit self, valley: River) -> Bool {
  var readings = @starting_readings(valley) else return false
  for at, station in valley.stations {
    if station.kind is not :gauge { continue }
    flows = @delivered(station.name, valley.start) else continue
    var put_back = copy readings[at]
    for day in put_back.size..flows.size {
      last_flow = @last_flow(station.name, date(valley, day)) else continue
      put_back.extend(flows[put_back.size..day])
      put_back.push(last_flow)
    }

    @report(valley, edit readings, at, put_back)
  }

  for at, station in valley.stations {
    if station.kind is not :gauge { continue }
    if @delivered(station.name, valley.start) is some(flows) {
      @report(valley, edit readings, at, flows)
    }

    edit accepted = @accepted.get_or_insert(station.name, Map())
    accepted.retain((day, _) => day < valley.start)
    for day, flow in readings[at] {
      accepted[date(valley, day)] = flow
      @last_flows.get_or_insert(station.name, Map())[date(valley, day)] = flow
    }
  }

  for at, record in model.play(valley, readings) {
    @stations[valley.stations[at].name] = model_texts.station_text(valley, at, record)
  }

  true
}

pub fn ModelFolder.refuses_a_gauge(self, valley: River) -> Bool {
  gauges = valley.stations.filter(station => station.kind is :gauge).map(station => station.name)
  gauges.any(name => @delivered(name, valley.start) is none)
    or @sent.any((name, _) => not gauges.has(name))
}
