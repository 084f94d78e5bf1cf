// A river together with the figures of all its stations.
part basin_proofs

import time
import ./reservoir { Figures, Volume }
import ./river { Reach, River }
import ./routing { Record, Revision, Route }

pub type Basin {
  pub readonly river: River,
  routes: List<Route>,
  pub readonly records: List<Record>,
}
  claim @routes.size == @river.stations.size and @records.size == @river.stations.size
  claim every station, route in @routes { route.is_for(@river, station) }
  // Every figure follows from the figures above it and the day before it.
  claim every station in 0..@records.size { is_right_at(@river, @routes, @records, station) }
  claim every at, station in @river.stations {
    if station.kind is :gauge {
      every figures in @records[at] { figures.flow <= Int.max_value() }
    }
  }

spec fn is_right_at(valley: River, routes: [Route], records: [Record], station: Int) -> Bool {
  0 <= station < min(valley.stations.size, min(routes.size, records.size))
    and (valley.stations[station].kind is :gauge
      or routes[station].is_right(records[..station], records[station]))
}

// The complete recalculation. `readings` has a list for each station, of which only the gauges'
// are used.
pub fn Basin.calculate(take valley: River, readings: [List<Volume>]) -> Basin {
  require readings.size == valley.stations.size

  claim result.river == old valley
  claim every at, station in result.river.stations {
    if station.kind is :gauge { routing.has_readings(result.records[at], readings[at]) }
  }

  routes = List.filled_by(valley.stations.size, at => Route.of(valley, at))
  var records = List<Record>()
  for at, station in valley.stations {
    invariant records.size == at

    var record: Record = []
    if station.kind is :gauge {
      record = readings[at].map(flow => Figures { flow })
    } else {
      routes[at].extend(records, edit record)
    }

    records.push(record)
  }

  Basin { river: valley, routes, records }
}

// More water at the gauges never makes any figure smaller.
pub proof fn grows_with_gauges(a: Basin, b: Basin) {
  require a.river == b.river
  require every at, station in a.river.stations {
    if station.kind is :gauge { routing.is_at_most(a.records[at], b.records[at]) }
  }

  claim every at in 0..a.records.size { routing.is_at_most(a.records[at], b.records[at]) }

  grows_down_to(a, b, a.records.size)
}

// The gauges decide every other figure.
pub proof fn same_gauges_same_records(a: Basin, b: Basin) {
  require a.river == b.river
  require every at, station in a.river.stations {
    if station.kind is :gauge { a.records[at] == b.records[at] }
  }

  claim a.records == b.records

  grows_with_gauges(a, b)
  grows_with_gauges(b, a)
}

// Gauges that have estimators make no difference to a station that isn't below one.
pub proof fn same_apart_from_estimators(a: Basin, b: Basin, count: Int) {
  require a.river == b.river and 0 <= count <= a.records.size
  require every at, station in a.river.stations {
    if station.kind is :gauge and station.estimator is none { a.records[at] == b.records[at] }
  }

  decreases count
  claim every at in 0..count { a.river.is_marked(at) or a.records[at] == b.records[at] }

  if count == 0 { return }
  station = count - 1
  same_apart_from_estimators(a, b, station)
  if a.river.stations[station].kind is not :gauge and not a.river.is_marked(station) {
    agree_at(a, b, station, max(a.records[station].size, b.records[station].size))
  }
}

// The day after the last one that a station has figures for, counted from 1970.
spec fn end_of(basin: Basin, station: Int) -> Int {
  time.epoch_day(basin.river.start) + (basin.records.get(station)?.size else 0)
}

// An earlier start takes no day from a station, as long as it takes none from the gauges above it.
pub proof fn earlier_start_keeps_days(was: Basin, now: Basin, station: Int) {
  require was.river.stations == now.river.stations and 0 <= station < was.records.size
  require time.epoch_day(now.river.start) <= time.epoch_day(was.river.start)
  require every at, above in was.river.stations {
    if above.kind is :gauge and was.river.travel_time(at, station) is not none {
      end_of(now, at) >= end_of(was, at)
    }
  }

  claim end_of(now, station) >= end_of(was, station)

  keeps_days(was, now, station, station + 1)
}

// Every station has figures for all the days that it has in `other`.
pub spec fn Basin.covers(self, other: Basin) -> Bool {
  @records.size == other.records.size
    and every at, record in @records { record.size >= other.records[at].size }
}

// That's so as long as it's so of the gauges.
pub proof fn covers_with_gauges(longer: Basin, shorter: Basin) {
  require longer.river == shorter.river
  require every at, station in longer.river.stations {
    station.kind is not :gauge or longer.records[at].size >= shorter.records[at].size
  }

  claim longer.covers(shorter)

  prove every at in 0..longer.records.size { end_of(longer, at) >= end_of(shorter, at) } by {
    earlier_start_keeps_days(shorter, longer, at)
  }
}

// A station that a correction reached.
pub data Impact { station: Size, revision: Revision }

// The station is unchanged until the gauge's water of day `first` gets to it, if it ever does.
pub spec fn is_spared(was: Basin, now: Basin, gauge: Int, first: Int, station: Int) -> Bool {
  0 <= station < min(was.records.size, now.records.size)
    and match was.river.travel_time(gauge, station) {
      none => was.records[station] == now.records[station]
      some(days) => routing.agree_before(was.records[station], now.records[station], first + days)
    }
}

// Gives a gauge these readings, and carries the differences downstream for as long as they alter a
// flow. Returns the stations that they reached, from the gauge down, which is none of them if the
// readings are the same as before.
pub fn Basin.correct(edit self, gauge: Size, readings: [Volume]) -> List<Impact> {
  require gauge < @river.stations.size and @river.stations[gauge].kind is :gauge

  claim @river == old @river
  claim routing.has_readings(@records[gauge], readings)
  claim every other, station in @river.stations {
    if station.kind is :gauge and other != gauge { @records[other] == (old @records)[other] }
  }

  // Nothing changes off the gauge's way downstream, or before the first changed day's water
  // arrives.
  claim every first: Size {
    if routing.agree_before((old @records)[gauge], @records[gauge], first) {
      every other in 0..@records.size { is_spared(old self, self, gauge, first, other) }
    }
  } by {
    spares_stations(old self, self, gauge, first, @records.size)
  }

  // The same readings change nothing.
  claim result.is_empty() == routing.has_readings((old @records)[gauge], readings)
  claim if result.is_empty() { @records == old @records }

  // The result has every difference that was made, and no others.
  claim every impact in result {
    impact.station < @records.size
      and impact.revision.describes((old @records)[impact.station], @records[impact.station])
  }

  claim every other in 0..@records.size {
    @records[other] == (old @records)[other] or any impact in result { impact.station == other }
  }

  // It follows the river from the gauge, and leaves no station out on the way.
  claim if result.first() is some(impact) { impact.station == gauge }
  claim every at in 1..result.size {
    @river.stations[result[at - 1].station].outlet?.to == result[at].station
  }

  // A day is only worked out by `Route.revise`, which is asked once for each station that's
  // reached, about the days on which the changes from the one above it arrive.
  claim never uses Route.figures except [Route.revise]
  claim Route.revise.calls.size == max(result.size - 1, 0)
  claim before Route.revise(_, _, _, days) {
    last Revision.arrivals returned arriving and days == arriving
  }

  spec was = @records
  var impacts = List<Impact>()
  var station = gauge, revision = routing.revise_gauge(edit @records[gauge], readings)
  if revision.is_empty() {
    prove @records[gauge] == was[gauge]
    return impacts
  }

  loop {
    invariant revision.describes(was[station], @records[station])
    invariant is_revised_down_to(@river, was, @records, gauge, station)
    invariant every done in 0..=station { is_right_at(@river, @routes, @records, done) }
    invariant every impact in impacts {
      impact.station < station
        and impact.revision.describes(was[impact.station], @records[impact.station])
    }

    invariant if impacts.is_empty() {
      station == gauge
    } else {
      impacts[0].station == gauge
        and @river.stations[impacts[impacts.size - 1].station].outlet?.to == station
    }

    impacts.push(Impact { station, revision })
    prove every other in station + 1..was.size {
      if @river.stations[station].outlet?.to != other {
        is_right_at(@river, @routes, @records, other)
      }
    } by {
      not_reached(old self, @records, gauge, station, other)
    }

    reach = @river.stations[station].outlet else return impacts
    arrivals = revision.arrivals(reach.travel)
    if arrivals.is_empty() and revision.old_size == revision.new_size {
      proof not_reached(old self, @records, gauge, station, reach.to)
      return impacts
    }

    proof right_between_arrivals(old self, @records, gauge, station, reach, revision, arrivals)
    spec before = @records
    station = reach.to
    revision = @routes[station].revise(@records[..station], edit @records[station], arrivals)
    prove every done in 0..=station { @records[..done] == before[..done] }
  }
}
