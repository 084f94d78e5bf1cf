// What follows from the claims in routing.stet, and the lemmas that basin.stet needs about routes.
part of routing

// Up to any day, a station has let out no more than it began with and received, less all that its
// town drew. The rest is still stored.
pub proof fn drawn_water_is_gone(route: Route, above: [Record], record: [Figures], end: Int) {
  require route.is_right(above, record) and 0 < end <= record.size
  decreases end
  claim record[..end].sum(figures => figures.flow) + record[end - 1].stored
    == route.storage.stored_at_start
      + route.received(above, end)
      - record[..end].sum(figures => figures.supplied)

  if end > 1 { drawn_water_is_gone(route, above, record, end - 1) }
}

// All the water that arrives before day `end`.
pub spec fn Route.received(self, above: [Record], end: Int) -> Int {
  if end <= 0 { return 0 }
  @received(above, end - 1) + @sources.sum(source => arriving(source, above, end - 1))
}

// A day stays right as long as the same water arrives on it.
pub proof fn same_inflow(route: Route, was: [Record], now: [Record], record: [Figures], day: Int) {
  require route.is_right_on(was, record, day)
  require every source in route.sources { arriving(source, was, day) == arriving(source, now, day) }
  claim route.is_right_on(now, record, day)
}

pub spec fn has_same_flows(was: [Figures], now: [Figures]) -> Bool {
  was.size == now.size and every day in 0..was.size { was[day].flow == now[day].flow }
}

// A record stays right as long as its sources' flows stay the same.
pub proof fn same_sources(route: Route, was: [Record], now: [Record], record: [Figures]) {
  require route.is_right(was, record) and was.size == now.size
  require every source in route.sources { has_same_flows(was[source.station], now[source.station]) }
  claim route.is_right(now, record)
}

// The records have the same days, with the same figures, before `end`.
pub spec fn agree_before(a: [Figures], b: [Figures], end: Int) -> Bool {
  min(a.size, end) == min(b.size, end) and every day in 0..min(a.size, end) { a[day] == b[day] }
}

// Two right records can't differ until water from sources that differ has arrived.
pub proof fn agree_until_arrival(
  route: Route,
  above_a: [Record],
  above_b: [Record],
  a: [Figures],
  b: [Figures],
  end: Int,
) {
  require route.is_right(above_a, a) and route.is_right(above_b, b)
  require every source in route.sources {
    agree_before(above_a[source.station], above_b[source.station], end - source.travel)
  }

  decreases end
  claim agree_before(a, b, end)

  if end <= 0 { return }
  agree_until_arrival(route, above_a, above_b, a, b, end - 1)
}

// The records have the same days, and none of `a`'s figures is larger than `b`'s.
pub spec fn is_at_most(a: [Figures], b: [Figures]) -> Bool {
  a.size == b.size and every day in 0..a.size {
    a[day].flow <= b[day].flow
      and a[day].stored <= b[day].stored
      and a[day].supplied <= b[day].supplied
  }
}

// More water from the sources never makes any figure smaller.
pub proof fn grows_with_sources(
  route: Route,
  above_a: [Record],
  above_b: [Record],
  a: [Figures],
  b: [Figures],
  end: Int,
) {
  require route.is_right(above_a, a) and route.is_right(above_b, b) and 0 <= end <= a.size
  require every source in route.sources {
    is_at_most(above_a[source.station], above_b[source.station])
  }

  decreases end
  claim a.size == b.size and is_at_most(a[..end], b[..end])

  if end == 0 { return }
  grows_with_sources(route, above_a, above_b, a, b, end - 1)
}
