// Works out one station's daily figures from those of the stations that flow into it.
import ./reservoir { Figures, Flow, Reservoir, Volume }
import ./river { Kind, River, Source }

// A station's figures for each day from the river's start, as far as they're known.
pub type Record = List<Figures>

// All that decides a station's figures, apart from the records of the stations above it.
pub data Route { sources: List<Source>, storage: Reservoir, calendar_size: Size }

// A junction behaves as a reservoir that has no room.
const no_storage = Reservoir { capacity: 0, release: 0, stored_at_start: 0 }

pub fn Route.of(valley: River, station: Size) -> Route {
  storage = match valley.stations[station].kind {
    :reservoir(lake) => lake
    :gauge | :junction => no_storage
  }

  Route { sources: valley.sources(station), storage, calendar_size: valley.calendar_size() }
}

// A day is known once the water from every source is known.
pub fn Route.known_days(self, above: [Record]) -> Size {
  var days = @calendar_size
  for source in @sources { days = min(days, above[source.station].size + source.travel) }
  days
}

// Reaches start empty, so nothing arrives from a source until its first day's water does.
fn Route.inflow(self, above: [Record], day: Size) -> Flow {
  var total: Flow = 0
  for source in @sources {
    if day >= source.travel { total += above[source.station][day - source.travel].flow }
  }

  total
}

fn Route.figures(self, above: [Record], record: [Figures], day: Size) -> Figures {
  stored = if day == 0 { @storage.stored_at_start } else { record[day - 1].stored }
  @storage.pass_day(stored, @inflow(above, day))
}

// Adds the days that are known and aren't in the record yet.
pub fn Route.extend(self, above: [Record], edit record: Record) {
  for day in record.size..@known_days(above) { record.push(@figures(above, record, day)) }
}

// A day whose figures a correction changed.
pub data Change { day: Size, was: Figures, now: Figures }

pub fn Change.alters_flow(self) -> Bool { @was.flow != @now.flow }
pub fn Change.alters_storage(self) -> Bool { @was.stored != @now.stored }

// What a correction did to one station's record.
pub data Revision {
  changes: List<Change> = [],  // in order, among the days that are known both before and after
  old_size: Size,
  new_size: Size,
  days_recomputed: Size = 0,
}

pub fn Revision.is_empty(self) -> Bool { @changes.is_empty() and @old_size == @new_size }

// The days on which the changed flows get to the end of a reach.
pub fn Revision.arrivals(self, travel: Size) -> List<Int> {
  @changes.filter(change => change.alters_flow()).map(change => change.day + travel)
}

// Makes a gauge's record agree with its readings.
pub fn revise_gauge(edit record: Record, readings: [Volume]) -> Revision {
  var revision = Revision { old_size: record.size, new_size: readings.size }
  record.truncate(readings.size)
  for day, flow in readings {
    now = Figures { flow }
    if day == record.size {
      record.push(now)
    } else if record[day] != now {
      revision.changes.push(Change { day, was: record[day], now })
      record[day] = now
    }
  }

  revision
}

// Brings a record up to date after its sources were revised. `arrivals` has the days on which its
// inflow may have changed, in order. Each is recomputed, and so are the days after it until the
// stored volume rejoins its earlier course.
pub fn Route.revise(self, above: [Record], edit record: Record, arrivals: [Int]) -> Revision {
  var revision = Revision { old_size: record.size, new_size: @known_days(above) }
  record.truncate(revision.new_size)

  var day = 0
  for arrival in arrivals {
    if arrival < day { continue }  // An earlier change was carried past this one.
    day = arrival
    var has_rejoined = false
    while day < record.size and not has_rejoined {
      change = Change { day, was: record[day], now: @figures(above, record, day) }
      if change.was != change.now { revision.changes.push(change) }
      record[day] = change.now
      revision.days_recomputed += 1
      has_rejoined = not change.alters_storage()
      day += 1
    }
  }

  @extend(above, edit record)
  revision
}
