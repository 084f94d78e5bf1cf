// What each round has to do, for the claims on the rounds and on `apply`. None of this is built.
part of update

// The gauge has kept its readings, and gained the delivery's later days. One that was withdrawn is
// as it last was, and any other is as it's delivered.
spec fn has_gained(was: Updater, now: Updater, delivery: Delivery) -> Bool {
  River { start, stations } = was.marked.figures.river
  Delivery { gauge, readings, .. } = delivery
  if gauge >= min(stations.size, now.withdrawn.size) { return false }
  (had, has) = (was.marked.readings[gauge], now.marked.readings[gauge])
  has.size == max(had.size, readings.size)
    and (every day in 0..had.size { has[day] == had[day] })
    and (every kept in was.withdrawn[gauge].days {
      day = kept.day - day_of(start)
      if had.size <= day < readings.size and can_return(stations[gauge], kept) {
        has[day] == kept.flow
      }
    })
    and (every day in had.size..readings.size {
      has[day] == readings[day] or has_day(was.withdrawn[gauge].days, day_of(start) + day)
    })
    and now.withdrawn[gauge].omits_returned(was.withdrawn[gauge], start, readings.size)
}

// The gauge already has every day that the delivery gives.
spec fn has_its_days(marked: MarkedBasin, delivery: Delivery) -> Bool {
  delivery.gauge < marked.marks.size
    and delivery.readings.size <= marked.readings[delivery.gauge].size
}

// The gauge has the delivery's readings, and then any later days that it had.
spec fn is_corrected(was: MarkedBasin, now: MarkedBasin, delivery: Delivery) -> Bool {
  Delivery { gauge, readings, .. } = delivery
  if gauge >= min(was.marks.size, now.marks.size) { return false }
  (had, has) = (was.readings[gauge], now.readings[gauge])
  has.size == max(had.size, readings.size) and every day, flow in has {
    flow == if day < readings.size { readings[day] } else { had[day] }
  }
}

// If the gauge had days after the delivery's last, it has lost just those, and remembers them.
spec fn has_lost(was: Updater, now: Updater, delivery: Delivery) -> Bool {
  Delivery { gauge, readings, .. } = delivery
  if gauge >= min(was.withdrawn.size, now.withdrawn.size) { return false }
  had = was.marked.readings[gauge]
  now.marked.readings[gauge] == had.first_items(readings.size)
    and if had.size <= readings.size {
      now.withdrawn[gauge] == was.withdrawn[gauge]
    } else {
      remembers_the_rest(was, now, delivery)
    }
}

// The gauge remembers each day that the delivery doesn't give. If that withdraws any, the long runs
// of missing ones are then forgotten.
spec fn remembers_the_rest(was: Updater, now: Updater, delivery: Delivery) -> Bool {
  Delivery { gauge, readings, .. } = delivery
  if gauge >= min(was.withdrawn.size, now.withdrawn.size) { return false }
  (start, had) = (was.marked.figures.river.start, was.marked.readings[gauge])
  if had.size <= readings.size {
    return now.withdrawn[gauge].omits_returned(was.withdrawn[gauge], start, readings.size)
  }

  any all: Withdrawn {
    all.remembers_lost(was.withdrawn[gauge], start, had, readings.size)
      and now.withdrawn[gauge].forgets_long_runs(all)
  }
}

// The gauges that have none of the first `count` deliveries are as they were.
spec fn spares_others(was: Updater, now: Updater, deliveries: [Delivery], count: Int) -> Bool {
  now.marked.figures.river == was.marked.figures.river
    and count <= deliveries.size
    and (every i in 0..count { is_gauge(was.marked.figures.river, deliveries[i].gauge) })
    and every at in 0..was.marked.marks.size {
      if every i in 0..count { deliveries[i].gauge != at } {
        now.marked.readings[at] == was.marked.readings[at]
          and now.withdrawn[at] == was.withdrawn[at]
      }
    }
}

spec fn are_resent(marked: MarkedBasin, deliveries: [Delivery]) -> Bool {
  every delivery in deliveries {
    delivery.gauge < marked.marks.size and marked.readings[delivery.gauge] == delivery.readings
  }
}

// The other gauges are as they were. Whatever has changed is stale and has a report, and the same
// readings change nothing.
spec fn has_taken(
  was: Updater,
  now: Updater,
  gauge: Int,
  readings: [Volume?],
  reports: [Report],
) -> Bool {
  now.marked.figures.river == was.marked.figures.river
    and is_gauge(was.marked.figures.river, gauge)
    and (every made in reports { made.gauge == gauge })
    and (every at in was.stale { now.stale.has(at) })
    and (every at in 0..was.marked.marks.size {
      (now.marked.is_same_at(was.marked, at) or now.stale.has(at))
        and (now.marked.readings[at] == was.marked.readings[at]
          or (at == gauge and reports.size > 0))
        and (at == gauge or now.withdrawn[at] == was.withdrawn[at])
    })
    and if was.marked.readings[gauge] == readings {
      reports.size == 0 and identical(now.stale, was.stale)
    }
}

// Whatever has changed is marked for saving, and deliveries that are only resent change nothing.
spec fn has_reported(
  was: Updater,
  now: Updater,
  deliveries: [Delivery],
  reports: [Report],
) -> Bool {
  are_noted(was.marked, now.marked, now.stale, reports)
    and (every at in was.stale { now.stale.has(at) })
    and if are_resent(was.marked, deliveries) {
      reports.size == 0 and identical(now.stale, was.stale)
    }
}

// Whatever has changed is marked for saving.
spec fn are_noted(was: MarkedBasin, now: MarkedBasin, stale: Set<Size>, reports: [Report]) -> Bool {
  was.marks.size == now.marks.size
    and (every made in reports { is_gauge(was.figures.river, made.gauge) })
    and every at in 0..was.marks.size {
      (now.is_same_at(was, at) or stale.has(at))
        and (now.readings[at] == was.readings[at] or has_report_on(reports, at))
    }
}

spec fn has_report_on(reports: [Report], gauge: Int) -> Bool {
  any made in reports { made.gauge == gauge }
}

spec fn are_described(reports: [Report]) -> Bool {
  after MarkedBasin.correct returned effects {
    effects.is_empty() or any report.describe(_, _, described) returned text {
      described == effects and any made in reports { made.text == text }
    }
  }
}
