// The lemmas behind the claims in marked_basin.stet.
part of marked_basin

proof fn lies_between(marked: MarkedBasin, bounds: Bounds, other: Basin) {
  require marked.bounds == bounds and marked.could_be(other)
  claim every at in 0..marked.marks.size {
    routing.is_at_most(bounds.least.records[at], other.records[at])
      and routing.is_at_most(other.records[at], bounds.most.records[at])
  }

  basin.grows_with_gauges(bounds.least, other)
  basin.grows_with_gauges(other, bounds.most)
}

proof fn same_readings_same_basin(a: MarkedBasin, b: MarkedBasin) {
  require a.figures.river == b.figures.river and a.readings == b.readings
  require (a.bounds is none) == (b.bounds is none)
  claim every at in 0..a.marks.size { a.is_same_at(b, at) }

  basin.same_gauges_same_records(a.figures, b.figures)
  if a.bounds is some(first) and b.bounds is some(second) {
    basin.same_gauges_same_records(first.least, second.least)
    basin.same_gauges_same_records(first.most, second.most)
  }
}

// If two basins differ in just one gauge's readings, they differ only where its water has got to.
proof fn spares_stations(was: MarkedBasin, now: MarkedBasin, gauge: Int, first: Size) {
  require was.figures.river == now.figures.river and 0 <= gauge < was.marks.size
  require was.figures.river.stations[gauge].kind is :gauge
  require every other in 0..was.marks.size {
    other == gauge or now.readings[other] == was.readings[other]
  }

  claim if was.readings[gauge].first_items(first) == now.readings[gauge].first_items(first) {
    every at in 0..was.marks.size { is_spared(was, now, gauge, first, at) }
  }

  if was.readings[gauge].first_items(first) != now.readings[gauge].first_items(first) { return }
  count = was.marks.size

  basin.spares_stations(was.figures, now.figures, gauge, first, count)
  if was.bounds is some(earlier) and now.bounds is some(later) {
    basin.spares_stations(earlier.least, later.least, gauge, first, count)
    basin.spares_stations(earlier.most, later.most, gauge, first, count)
  }
}

proof fn marks_match_figures(marked: MarkedBasin) {
  claim marked.bounds is none
    or every at, list in marked.marks { list.size == marked.figures.records[at].size }

  if marked.bounds is some(bounds) { lies_between(marked, bounds, marked.figures) }
}
