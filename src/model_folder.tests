// What a basin's folder should hold after each update, as README.md and NOTES.md describe it.
import time
import ./estimates { Readings }
import ./model
import ./model_texts
import ./reservoir { Volume }
import ./river { River, Station }

// What a gauge's files say about a day.
pub type Cell = flow(Volume) | blank | code | no_row

pub Cell is Shown {
  fn text(self) -> Text {
    match self {
      :flow(flow) => "{flow}"
      :blank => ""
      :code => "Ice"
      :no_row => "_"
    }
  }
}

// Cells for days in a row.
pub data Days { first: time.Date, cells: List<Cell> }

// A day that a gauge has had. Its flow is none if it was missing.
pub data Kept { flow: Volume? }

pub data ModelFolder {
  // What each gauge's files say, which is none if they're damaged.
  sent: Map<Text, Days?> = Map(),
  // Each gauge's days by date. A day only leaves this when it's reported as withdrawn.
  accepted: Map<Text, Map<time.Date, Kept>> = Map(),
  // The same, but a day only leaves this when it's forgotten.
  last_flows: Map<Text, Map<time.Date, Kept>> = Map(),
  stations: Map<Text, Text> = Map(),
  log: Text = "",
}

// Without a usual flow, a day that was missing never had a flow.
fn ModelFolder.last_flow(self, gauge: Station, day: time.Date) -> Kept? {
  flows = try @last_flows.get(gauge.name)
  kept = try flows.get(day)
  if kept.flow is none and gauge.estimator is none { none } else { kept }
}

fn date(valley: River, day: Int) -> time.Date {
  valley.start.plus_days(day) else panic("it's in the calendar")
}

// The gauge's readings from the start on, or none if its files are refused.
fn ModelFolder.delivered(self, valley: River, gauge: Station) -> Readings? {
  files = try @sent.get(gauge.name)
  Days { first, cells: all } = try files
  skipped = time.days_between(first, valley.start)
  var cells =
    List.filled_by(max(all.size - skipped, 0), day => { all.get(skipped + day) else Cell.no_row })

  if gauge.estimator is none and cells.has(:code) { return none }
  while cells.last() is some(:blank | :code | :no_row) { _ = cells.pop() }

  var readings: Readings = []
  for day, cell in cells {
    if cell is :flow(flow) {
      readings.push(flow)
      continue
    }

    had_reading = @last_flow(gauge, date(valley, day)) is some(kept) and kept.flow is not none
    if gauge.estimator is none or (cell is :no_row and had_reading) { return none }
    readings.push(none)
  }

  readings
}

// Each gauge's accepted readings, with the days that they lack. Its files have to give those, but
// one that was withdrawn has its last flow. It's none if a gauge holds the river back.
fn ModelFolder.starting_readings(self, valley: River) -> List<Readings>? {
  var readings = valley.stations.map(_ => List<Volume?>())
  for at, station in valley.stations {
    if station.kind is not :gauge { continue }
    accepted = @accepted.get(station.name) else continue
    last = accepted.keys().max() else continue
    delivered = @delivered(valley, station)
    for day in 0..=time.days_between(valley.start, last) {
      if accepted.get(date(valley, day)) is some(Kept { flow }) {
        if flow is none and station.estimator is none { return none }
        readings[at].push(flow)
      } else {
        given = try delivered
        if day >= given.size { return none }
        kept = @last_flow(station, date(valley, day)) else Kept { flow: given[day] }
        readings[at].push(kept.flow)
      }
    }

    if readings[at].last() is some(none) and delivered is none { return none }
  }

  readings
}

// Gives a gauge these readings, and logs the report if they differ.
fn ModelFolder.report(
  edit self,
  valley: River,
  edit readings: List<Readings>,
  gauge: Int,
  next: Readings,
) {
  if next == readings[gauge] { return }
  was = model.recalculate(valley, readings)
  readings[gauge] = next
  @log.add(model_texts.report_text(valley, gauge, was, model.recalculate(valley, readings)))
}

// Where more than 300 days in a row are both withdrawn and missing, they're all forgotten.
fn ModelFolder.forget(edit self, gauge: Str) {
  edit last_flows = @last_flows.get(gauge) else return
  days =
    last_flows.keys().filter(day => last_flows[day].flow is none and not @accepted[gauge].has(day))
  var runs = List<List<time.Date>>()
  for day in days.sorted() {
    if runs.last()?.last() != day.plus_days(-1) { runs.push([]) }
    runs[runs.size - 1].push(day)
  }

  for run in runs {
    if run.size > 300 {
      for day in run { last_flows.swap_remove(day) }
    }
  }
}

// Returns false, and changes nothing, if the river is held back.
pub fn ModelFolder.update(edit self, valley: River) -> Bool {
  var readings = @starting_readings(valley) else return false
  for at, station in valley.stations {
    if station.kind is not :gauge { continue }
    flows = @delivered(valley, station) else continue
    var added = copy readings[at]
    for day in added.size..flows.size {
      kept = @last_flow(station, date(valley, day)) else Kept { flow: flows[day] }
      added.push(kept.flow)
    }

    @report(valley, edit readings, at, added)
  }

  for at, station in valley.stations {
    if station.kind is not :gauge { continue }
    flows = @delivered(valley, station) else continue
    var corrected = copy readings[at]
    for day, flow in flows { corrected[day] = flow }
    @report(valley, edit readings, at, corrected)
  }

  for at, station in valley.stations {
    if station.kind is not :gauge { continue }
    if @delivered(valley, station) is some(flows) { @report(valley, edit readings, at, flows) }

    edit accepted = @accepted.get_or_insert(station.name, Map())
    accepted.retain((day, _) => day < valley.start)
    for day, flow in readings[at] {
      accepted[date(valley, day)] = Kept { flow }
      @last_flows.get_or_insert(station.name, Map())[date(valley, day)] = Kept { flow }
    }

    @forget(station.name)
  }

  played = model.recalculate(valley, readings)
  for at, station in valley.stations {
    @stations[station.name] = model_texts.station_text(valley, at, played)
  }

  true
}

pub fn ModelFolder.refuses_a_gauge(self, valley: River) -> Bool {
  gauges = valley.stations.filter(station => station.kind is :gauge)
  gauges.any(gauge => @delivered(valley, gauge) is none)
    or @sent.any((name, _) => gauges.all(gauge => gauge.name != name))
}
