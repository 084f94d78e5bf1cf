// The lemmas behind the claims in basin.stet.
part of basin

// Apart from `station`, only the gauge and stations below it have changed, and what they flow to
// has been revised already.
spec fn is_revised_down_to(
  valley: River,
  was: [Record],
  now: [Record],
  gauge: Int,
  station: Int,
) -> Bool {
  was.size == valley.stations.size
    and now.size == was.size
    and 0 <= station < was.size
    and (station == gauge or valley.stations[station].kind is not :gauge)
    and every other in 0..was.size {
      other == station
        or now[other] == was[other]
        or ((other == gauge or valley.stations[other].kind is not :gauge)
          and valley.stations[other].outlet is some(reach)
          and reach.to <= station)
    }
}

// A later station is still right, unless the latest revision changed a flow into it.
proof fn not_reached(was: Basin, now: [Record], gauge: Int, station: Int, other: Int) {
  require is_revised_down_to(was.river, was.records, now, gauge, station)
    and station < other < now.size
  claim if was.river.stations[station].outlet?.to != other
      or routing.has_same_flows(was.records[station], now[station]) {
    is_right_at(was.river, was.routes, now, other)
  } by {
    prove is_right_at(was.river, was.routes, was.records, other)
    prove was.routes[other].is_for(was.river, other)
    if was.river.stations[other].kind is not :gauge {
      routing.same_sources(was.routes[other], was.records[..other], now[..other], now[other])
    }
  }
}

// At the next station down, every day is still right except those on which a change arrives.
proof fn right_between_arrivals(
  was: Basin,
  now: [Record],
  gauge: Int,
  station: Int,
  reach: Reach,
  revision: Revision,
  arrivals: [Int],
) {
  require is_revised_down_to(was.river, was.records, now, gauge, station)
  require was.river.stations[station].outlet == reach
  require revision.describes(was.records[station], now[station])
  require every change in revision.changes {
    change.was.flow == change.now.flow or arrivals.has(change.day + reach.travel)
  }

  spec route = was.routes[reach.to]
  claim every day in 0..now[reach.to].size {
    if every source in route.sources { day < now[source.station].size + source.travel }
        and not arrivals.has(day) {
      route.is_right_on(now[..reach.to], now[reach.to], day)
    }
  } by {
    prove is_right_at(was.river, was.routes, was.records, reach.to)
    prove route.is_for(was.river, reach.to)
    routing.same_inflow(route, was.records[..reach.to], now[..reach.to], now[reach.to], day)
  }
}
