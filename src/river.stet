// The shape of a river: its stations, and the reaches that join them.
import time
import ./estimates { Estimator }
import ./reservoir { Reservoir }

// A gauge's flow is measured. The other stations' flows are worked out from what reaches them.
pub type Kind = gauge | junction | reservoir(Reservoir)

pub fn Kind.has_supply(self) -> Bool { self is :reservoir(lake) and lake.supply is not none }

// Water that leaves a station gets to the station at position `to` after `travel` days.
pub data Reach { to: Size, travel: Size }

// Only a gauge has an estimator, and only one that has may have missing days.
pub data Station { name: Text, kind: Kind, outlet: Reach? = none, estimator: Estimator? = none }

// Days are numbered from `start`, which is day 0. Water only flows to a later station in the list,
// so a river has no loops.
pub data River { start: time.Date, stations: List<Station> }
  where every at, station in stations {
    if station.outlet is some(reach) {
      at < reach.to < stations.size and stations[reach.to].kind is not :gauge
    }
  }

// A station that flows straight into another one.
pub data Source { station: Size, travel: Size }

// Those of the first `count` stations that flow straight into `station`, each of them once.
pub spec fn River.sources_among(self, count: Int, station: Int) -> [Source] {
  claim every source in result {
    source.station < min(count, @stations.size)
      and @stations[source.station].outlet is some(reach)
      and reach.to == station
      and reach.travel == source.travel
  }

  if not (0 < count <= @stations.size) { return [] }
  earlier = @sources_among(count - 1, station)
  if @stations[count - 1].outlet is some(reach) and reach.to == station {
    earlier + [Source { station: count - 1, travel: reach.travel }]
  } else {
    earlier
  }
}

pub fn River.sources(self, station: Size) -> List<Source> {
  claim result == @sources_among(@stations.size, station)

  var sources = List<Source>()
  for at, above in @stations {
    if above.outlet is some(reach) and reach.to == station {
      sources.push(Source { station: at, travel: reach.travel })
    }
  }

  sources
}

// The days that water takes from one station to another, or none if it never gets there.
pub spec fn River.travel_time(self, from: Int, to: Int) -> Int? {
  decreases @stations.size - from

  if from == to { return 0 }
  if not (0 <= from < @stations.size) { return none }
  reach = @stations[from].outlet else return none
  rest = @travel_time(reach.to, to) else return none
  reach.travel + rest
}

// The station has an estimator, or is below one that has.
pub spec fn River.is_marked(self, station: Int) -> Bool {
  decreases station

  0 <= station < @stations.size
    and (@stations[station].estimator is not none
      or any above in 0..station { @stations[above].outlet?.to == station and @is_marked(above) })
}

// Whether the station's file says which of its figures are estimated.
pub fn River.has_marks(self, station: Size) -> Bool {
  require station < @stations.size
  claim result == @is_marked(station)

  var marked = @stations.map(each => each.estimator is not none)
  for at in 0..station {
    invariant marked.size == @stations.size and every other, is_below in marked {
      is_below
        == (@stations[other].estimator is not none
          or any above in 0..at { @stations[above].outlet?.to == other and @is_marked(above) })
    }

    if marked[at] and @stations[at].outlet is some(reach) { marked[reach.to] = true }
  }

  marked[station]
}

// The number of days from the start to the end of the year 9999, after which there are no dates.
pub fn River.calendar_size(self) -> Size {
  time.Date { year: 9999, month: 12, day: 31 }.day_number() - @start.day_number() + 1
}

pub fn River.date(self, day: Size) -> time.Date {
  @start.plus_days(day) else panic("no record runs past the end of the calendar")
}
