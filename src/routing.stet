// Works out one station's daily figures from those of the stations that flow into it.
part routing_proofs

import ./reservoir { Figures, Flow, Reservoir, Volume }
import ./river { Kind, River, Source }

// A station's figures for each day from the river's start, as far as they're known.
pub type Record = List<Figures>

// All that decides a station's figures, apart from the records of the stations above it.
pub data Route { sources: List<Source>, storage: Reservoir, calendar_size: Size }

// A junction behaves as a reservoir that has no room.
const no_storage = Reservoir { capacity: 0, release: 0, stored_at_start: 0 }

pub spec fn Route.is_for(self, valley: River, station: Int) -> Bool {
  0 <= station < valley.stations.size
    and @sources == valley.sources_among(valley.stations.size, station)
    and @calendar_size == valley.calendar_size()
    and @storage
      == if valley.stations[station].kind is :reservoir(lake) { lake } else { no_storage }
}

pub fn Route.of(valley: River, station: Size) -> Route {
  claim result.is_for(valley, station)

  storage = match valley.stations[station].kind {
    :reservoir(lake) => lake
    :gauge | :junction => no_storage
  }

  Route { sources: valley.sources(station), storage, calendar_size: valley.calendar_size() }
}

// The water from a source that arrives on a day.
pub spec fn arriving(source: Source, above: [Record], day: Int) -> Int {
  left_on = day - source.travel
  if source.station < above.size and 0 <= left_on < above[source.station].size {
    above[source.station][left_on].flow
  } else {
    0
  }
}

// The day's water is accounted for. Any town draws first, and the station keeps what it can after
// its release.
pub spec fn Route.is_right_on(self, above: [Record], record: [Figures], day: Int) -> Bool {
  if not (0 <= day < record.size) { return false }
  held = if day == 0 { @storage.stored_at_start } else { record[day - 1].stored }
  total = held + @sources.sum(source => arriving(source, above, day))
  available = total - record[day].supplied
  record[day].supplied == min(total, @storage.supply else 0)
    and record[day].flow + record[day].stored == available
    and record[day].stored == min(max(available - @storage.release, 0), @storage.capacity)
}

// A record ends where the first of its sources' water does, or else with the calendar.
pub spec fn Route.ends_at(self, above: [Record], size: Int) -> Bool {
  size <= @calendar_size
    and every source in @sources {
      source.station < above.size and size <= above[source.station].size + source.travel
    }
    and (size == @calendar_size or any source in @sources {
      source.station < above.size and size == above[source.station].size + source.travel
    })
}

pub spec fn Route.is_right(self, above: [Record], record: [Figures]) -> Bool {
  @ends_at(above, record.size) and every day in 0..record.size { @is_right_on(above, record, day) }
}

// A day is known once the water from every source is known.
pub fn Route.known_days(self, above: [Record]) -> Size {
  claim @ends_at(above, result)

  var days = @calendar_size
  for source in @sources { days = min(days, above[source.station].size + source.travel) }
  days
}

// Reaches start empty, so nothing arrives from a source until its first day's water does.
fn Route.inflow(self, above: [Record], day: Size) -> Flow {
  claim result == @sources.sum(source => arriving(source, above, day))

  var total: Flow = 0
  for source in @sources {
    if day >= source.travel { total += above[source.station][day - source.travel].flow }
  }

  total
}

fn Route.figures(self, above: [Record], record: [Figures], day: Size) -> Figures {
  stored = if day == 0 { @storage.stored_at_start } else { record[day - 1].stored }
  @storage.pass_day(stored, @inflow(above, day))
}

// Adds the days that are known and aren't in the record yet.
pub fn Route.extend(self, above: [Record], edit record: Record) {
  proved require record.size <= @known_days(above)
  proved require every day in 0..record.size { @is_right_on(above, record, day) }
  claim @is_right(above, record)
  claim (old record).is_prefix_of(record)
  claim Route.figures.calls.size == record.size - (old record).size

  size = @known_days(above)
  record.reserve(size - record.size)  // Growing by steps would copy a long record many times.
  for day in record.size..size {
    invariant record.size == day and (old record).is_prefix_of(record)
    invariant every done in 0..day { @is_right_on(above, record, done) }

    record.push(@figures(above, record, day))
  }
}

// A day whose figures a correction changed.
pub data Change { day: Size, was: Figures, now: Figures }

pub fn Change.alters_flow(self) -> Bool { @was.flow != @now.flow }
pub fn Change.alters_storage(self) -> Bool { @was.stored != @now.stored }
pub fn Change.alters_supply(self) -> Bool { @was.supplied != @now.supplied }

// What a correction did to one station's record.
pub data Revision {
  changes: List<Change> = [],  // in order, among the days that are known both before and after
  old_size: Size,
  new_size: Size,
  days_recomputed: Size = 0,
}

// The changes are in order, and are exactly the days before `end` on which the records differ.
spec fn lists_differences(changes: [Change], was: [Figures], now: [Figures], end: Int) -> Bool {
  end <= was.size
    and end <= now.size
    and every i in 0..changes.size {
      every j in 0..i { changes[j].day < changes[i].day }
    }
    and every change in changes {
      change.day < end
        and change.was == was[change.day]
        and change.now == now[change.day]
        and change.was != change.now
    }
    and every day in 0..end {
      was[day] == now[day] or any change in changes { change.day == day }
    }
}

pub spec fn Revision.describes(self, was: [Figures], now: [Figures]) -> Bool {
  @old_size == was.size
    and @new_size == now.size
    and lists_differences(@changes, was, now, min(was.size, now.size))
}

pub spec fn has_readings(record: [Figures], readings: [Volume]) -> Bool {
  record.size == readings.size and every day in 0..record.size {
    record[day].flow == readings[day] and record[day].stored == 0 and record[day].supplied == 0
  }
}

// The number of days that were changed or added.
pub spec fn Revision.days_altered(self) -> Int { @changes.size + max(@new_size - @old_size, 0) }

pub fn Revision.is_empty(self) -> Bool { @changes.is_empty() and @old_size == @new_size }

// The days on which the changed flows get to the end of a reach.
pub fn Revision.arrivals(self, travel: Size) -> List<Int> {
  claim every change in @changes {
    change.was.flow == change.now.flow or result.has(change.day + travel)
  }

  claim every day in result {
    any change in @changes {
      change.was.flow != change.now.flow and day == change.day + travel
    }
  }

  claim result.size <= @changes.size
  claim if every i in 0..@changes.size {
    every j in 0..i { @changes[j].day < @changes[i].day }
  } {
    every i in 0..result.size {
      every j in 0..i { result[j] <= result[i] }
    }
  }

  @changes.filter(change => change.alters_flow()).map(change => change.day + travel)
}

// Makes a gauge's record agree with its readings.
pub fn revise_gauge(edit record: Record, readings: [Volume]) -> Revision {
  claim has_readings(record, readings)
  claim result.describes(old record, record)

  var revision = Revision { old_size: record.size, new_size: readings.size }
  record.truncate(readings.size)
  for day, flow in readings {
    invariant record.size == max(day, min(revision.old_size, readings.size))
    invariant every later in day..record.size { record[later] == (old record)[later] }

    now = Figures { flow }
    if day == record.size {
      record.push(now)
    } else if record[day] != now {
      revision.changes.push(Change { day, was: record[day], now })
      record[day] = now
    }
  }

  revision
}

// Brings a record up to date after its sources were revised. `arrivals` has the days on which its
// inflow may have changed, in order. Each is recomputed, and so are the days after it until the
// stored volume rejoins its earlier course.
pub fn Route.revise(self, above: [Record], edit record: Record, arrivals: [Int]) -> Revision {
  proved require every i in 0..arrivals.size {
    every j in 0..i { arrivals[j] <= arrivals[i] }
  }

  proved require every day in 0..min(record.size, @known_days(above)) {
    arrivals.has(day) or @is_right_on(above, record, day)
  }

  claim @is_right(above, record)
  claim result.describes(old record, record)

  // A day is only worked out if it's new, a change arrives on it, or the day before ended with
  // another volume than it used to.
  claim before Route.figures(_, _, now, day) {
    day >= (old record).size
      or arrivals.has(day)
      or (0 < day <= now.size and now[day - 1].stored != (old record)[day - 1].stored)
  }

  // So their number doesn't depend on how long the record is.
  claim never uses Route.inflow except [Route.figures]
  claim Route.figures.calls.size <= arrivals.size + result.days_altered()

  var revision = Revision { old_size: record.size, new_size: @known_days(above) }
  record.truncate(revision.new_size)

  var day = 0
  spec size = record.size
  for at, arrival in arrivals {
    invariant every i in 0..at { arrivals[i] < day or arrivals[i] >= size }
    invariant every done in 0..min(day, size) { @is_right_on(above, record, done) }
    invariant every later in day..size { record[later] == (old record)[later] }
    invariant if 0 < day < size { record[day - 1].stored == (old record)[day - 1].stored }
    invariant lists_differences(revision.changes, old record, record, min(day, size))
    invariant revision.days_recomputed <= at + revision.changes.size
    invariant Route.figures.calls.size == revision.days_recomputed

    if arrival < day { continue }  // An earlier change was carried past this one.
    day = arrival
    var has_rejoined = false
    while day < record.size and not has_rejoined {
      // The days before this one are right, and the rest are untouched.
      invariant every done in 0..min(day, size) { @is_right_on(above, record, done) }

      // So once the volume has rejoined, the next day starts just as it did before.
      invariant if has_rejoined {
        day > arrival and record[day - 1].stored == (old record)[day - 1].stored
      }

      invariant revision.days_recomputed <= at + revision.changes.size + Int(has_rejoined)

      change = Change { day, was: record[day], now: @figures(above, record, day) }
      if change.was != change.now { revision.changes.push(change) }
      record[day] = change.now
      revision.days_recomputed += 1
      has_rejoined = not change.alters_storage()
      day += 1
    }
  }

  @extend(above, edit record)
  revision
}
