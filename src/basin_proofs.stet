// The lemmas behind the claims in basin.stet.
part of basin

// Apart from `station`, only the gauge and stations below it have changed, and what they flow to
// has been revised already.
spec fn is_revised_down_to(
  valley: River,
  was: [Record],
  now: [Record],
  gauge: Int,
  station: Int,
) -> Bool {
  was.size == valley.stations.size
    and now.size == was.size
    and 0 <= station < was.size
    and (station == gauge or valley.stations[station].kind is not :gauge)
    and every other in 0..was.size {
      other == station
        or now[other] == was[other]
        or ((other == gauge or valley.stations[other].kind is not :gauge)
          and valley.stations[other].outlet is some(reach)
          and reach.to <= station)
    }
}

// A later station is still right, unless the latest revision changed a flow into it.
proof fn not_reached(was: Basin, now: [Record], gauge: Int, station: Int, other: Int) {
  require is_revised_down_to(was.river, was.records, now, gauge, station)
    and station < other < now.size
  claim if was.river.stations[station].outlet?.to != other
      or routing.has_same_flows(was.records[station], now[station]) {
    is_right_at(was.river, was.routes, now, other)
  } by {
    if was.river.stations[other].kind is not :gauge {
      routing.same_sources(was.routes[other], was.records[..other], now[..other], now[other])
    }
  }
}

// At the next station down, every day is still right except those on which a change arrives.
proof fn right_between_arrivals(
  was: Basin,
  now: [Record],
  gauge: Int,
  station: Int,
  reach: Reach,
  revision: Revision,
  arrivals: [Int],
) {
  require is_revised_down_to(was.river, was.records, now, gauge, station)
  require was.river.stations[station].outlet == reach
  require revision.describes(was.records[station], now[station])
  require every change in revision.changes {
    change.was.flow == change.now.flow or arrivals.has(change.day + reach.travel)
  }

  spec route = was.routes[reach.to]
  claim every day in 0..now[reach.to].size {
    if every source in route.sources { day < now[source.station].size + source.travel }
        and not arrivals.has(day) {
      route.is_right_on(now[..reach.to], now[reach.to], day)
    }
  } by {
    routing.same_inflow(route, was.records[..reach.to], now[..reach.to], now[reach.to], day)
  }
}

// A station's records in two basins agree until water from sources that differ has arrived.
proof fn agree_at(a: Basin, b: Basin, station: Int, end: Int) {
  require a.river == b.river and 0 <= station < a.records.size
  require a.river.stations[station].kind is not :gauge
  require every source in a.routes[station].sources {
    source.station < station
      and routing.agree_before(
        a.records[source.station],
        b.records[source.station],
        end - source.travel,
      )
  }

  claim routing.agree_before(a.records[station], b.records[station], end)

  routing.agree_until_arrival(
    a.routes[station],
    a.records[..station],
    b.records[..station],
    a.records[station],
    b.records[station],
    end,
  )
}

proof fn grows_down_to(a: Basin, b: Basin, count: Int) {
  require a.river == b.river and 0 <= count <= a.records.size
  require every at, station in a.river.stations {
    if station.kind is :gauge { routing.is_at_most(a.records[at], b.records[at]) }
  }

  decreases count
  claim every at in 0..count { routing.is_at_most(a.records[at], b.records[at]) }

  if count == 0 { return }
  station = count - 1
  grows_down_to(a, b, station)
  if a.river.stations[station].kind is not :gauge {
    routing.grows_with_sources(
      a.routes[station],
      a.records[..station],
      b.records[..station],
      a.records[station],
      b.records[station],
      a.records[station].size,
    )
  }
}

// Water that gets to a station goes on along its reach.
proof fn travels_on(valley: River, from: Int, station: Int, reach: Reach) {
  require 0 <= from < valley.stations.size and 0 <= station < valley.stations.size
  require valley.stations[station].outlet == reach
  decreases valley.stations.size - from
  claim if valley.travel_time(from, station) is some(days) {
    from <= station
      and valley.travel_time(from, reach.to) is some(total)
      and total == days + reach.travel
  }

  if valley.stations[from].outlet is some(next) { travels_on(valley, next.to, station, reach) }
}

// If two basins differ at just one gauge, they differ only where its water has got to.
pub proof fn spares_stations(was: Basin, now: Basin, gauge: Int, first: Int, count: Int) {
  require was.river == now.river
    and 0 <= gauge < was.records.size
    and 0 <= count <= was.records.size
  require every at, station in was.river.stations {
    if station.kind is :gauge and at != gauge { was.records[at] == now.records[at] }
  }

  require routing.agree_before(was.records[gauge], now.records[gauge], first)
  decreases count
  claim every station in 0..count { is_spared(was, now, gauge, first, station) }

  if count == 0 { return }
  station = count - 1
  spares_stations(was, now, gauge, first, station)
  if station != gauge and was.river.stations[station].kind is not :gauge {
    end = match was.river.travel_time(gauge, station) {
      none => max(was.records[station].size, now.records[station].size)
      some(days) => first + days
    }

    prove every source in was.routes[station].sources {
      source.station < station
        and routing.agree_before(
          was.records[source.station],
          now.records[source.station],
          end - source.travel,
        )
    } by {
      travels_on(was.river, gauge, source.station, Reach { to: station, travel: source.travel })
    }

    agree_at(was, now, station, end)
  }
}

// If no gauge above `below` ends earlier than it did, nor does any station on the way there.
proof fn keeps_days(was: Basin, now: Basin, below: Int, count: Int) {
  require was.river.stations == now.river.stations and 0 <= count <= was.records.size
  require time.epoch_day(now.river.start) <= time.epoch_day(was.river.start)
  require every at, above in was.river.stations {
    if above.kind is :gauge and was.river.travel_time(at, below) is not none {
      end_of(now, at) >= end_of(was, at)
    }
  }

  decreases count
  claim every station in 0..count {
    if was.river.travel_time(station, below) is not none {
      end_of(now, station) >= end_of(was, station)
    }
  }

  if count > 0 { keeps_days(was, now, below, count - 1) }
}
