// Works out one station's daily figures from those of the stations that flow into it.
import ./reservoir { Figures, Flow, Reservoir }
import ./river { Kind, River, Source }

// A station's figures for each day from the river's start, as far as they're known.
pub type Record = List<Figures>

// All that decides a station's figures, apart from the records of the stations above it.
pub data Route { sources: List<Source>, storage: Reservoir, calendar_size: Size }

// A junction behaves as a reservoir that has no room.
const no_storage = Reservoir { capacity: 0, release: 0, stored_at_start: 0 }

pub fn Route.of(valley: River, station: Size) -> Route {
  storage = match valley.stations[station].kind {
    :reservoir(lake) => lake
    :gauge | :junction => no_storage
  }

  Route { sources: valley.sources(station), storage, calendar_size: valley.calendar_size() }
}

// A day is known once the water from every source is known.
pub fn Route.known_days(self, above: [Record]) -> Size {
  var days = @calendar_size
  for source in @sources { days = min(days, above[source.station].size + source.travel) }
  days
}

// Reaches start empty, so nothing arrives from a source until its first day's water does.
fn Route.inflow(self, above: [Record], day: Size) -> Flow {
  var total: Flow = 0
  for source in @sources {
    if day >= source.travel { total += above[source.station][day - source.travel].flow }
  }

  total
}

fn Route.figures(self, above: [Record], record: [Figures], day: Size) -> Figures {
  stored = if day == 0 { @storage.stored_at_start } else { record[day - 1].stored }
  @storage.pass_day(stored, @inflow(above, day))
}

// Adds the days that are known and aren't in the record yet.
pub fn Route.extend(self, above: [Record], edit record: Record) {
  for day in record.size..@known_days(above) { record.push(@figures(above, record, day)) }
}
