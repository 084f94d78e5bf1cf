// The three rounds in which an update takes its deliveries.
part of update

// A gauge has one of these for each round that changes it.
data Report { gauge: Size, text: Text }

spec fn has_report_on(reports: [Report], gauge: Int) -> Bool {
  any made in reports { made.gauge == gauge }
}

// Whatever has changed is marked for saving.
spec fn are_noted(was: MarkedBasin, now: MarkedBasin, stale: Set<Size>, reports: [Report]) -> Bool {
  was.marks.size == now.marks.size
    and (every made in reports { is_gauge(was.figures.river, made.gauge) })
    and every at in 0..was.marks.size {
      (now.is_same_at(was, at) or stale.has(at))
        and (now.readings[at] == was.readings[at] or has_report_on(reports, at))
    }
}

spec fn are_described(reports: [Report]) -> Bool {
  after MarkedBasin.correct returned effects {
    effects.is_empty() or any report.describe(_, _, described) returned text {
      described == effects and any made in reports { made.text == text }
    }
  }
}

// The gauge has kept its readings, and gained the delivery's later days. One that was withdrawn is
// as it last was, and any other is as it's delivered.
spec fn has_gained(was: Updater, now: Updater, delivery: Delivery) -> Bool {
  River { start, stations } = was.marked.figures.river
  Delivery { gauge, readings, .. } = delivery
  if gauge >= min(stations.size, now.withdrawn.size) { return false }
  (had, has) = (was.marked.readings[gauge], now.marked.readings[gauge])
  has.size == max(had.size, readings.size)
    and (every day in 0..had.size { has[day] == had[day] })
    and (every kept in was.withdrawn[gauge].days {
      day = kept.day - day_of(start)
      if had.size <= day < readings.size and can_return(stations[gauge], kept) {
        has[day] == kept.flow
      }
    })
    and (every day in had.size..readings.size {
      has[day] == readings[day] or has_day(was.withdrawn[gauge].days, day_of(start) + day)
    })
    and now.withdrawn[gauge].omits_returned(was.withdrawn[gauge], start, readings.size)
}

// The gauge has the delivery's readings, and then any later days that it had.
spec fn is_corrected(was: MarkedBasin, now: MarkedBasin, delivery: Delivery) -> Bool {
  Delivery { gauge, readings, .. } = delivery
  if gauge >= min(was.marks.size, now.marks.size) { return false }
  (had, has) = (was.readings[gauge], now.readings[gauge])
  has.size == max(had.size, readings.size) and every day, flow in has {
    flow == if day < readings.size { readings[day] } else { had[day] }
  }
}

// The first two rounds. Every gauge's later days are added first, so that a correction is named at
// the stations that were waiting for them.
fn Updater.correct(edit self, deliveries: [Delivery]) -> List<Report> {
  proved require are_in_order(deliveries)

  spec was = old self
  claim spares_others(was, self, deliveries, deliveries.size)
  claim every delivery in deliveries {
    is_corrected(was.marked, @marked, delivery)
      and @withdrawn[delivery.gauge].omits_returned(
        was.withdrawn[delivery.gauge],
        was.marked.figures.river.start,
        delivery.readings.size,
      )
  }

  claim has_reported(was, self, deliveries, result)
  claim are_described(result)

  // A day that had a flow is never added with another one.
  claim never uses MarkedBasin.correct except [Updater.add_all, Updater.compare_all]
  claim before Updater.compare_all(updater, _) {
    every delivery in deliveries { has_gained(was, updater, delivery) }
  }

  added = @add_all(deliveries)
  added + @compare_all(deliveries)
}

// Whatever has changed is marked for saving, and deliveries that are only resent change nothing.
spec fn has_reported(
  was: Updater,
  now: Updater,
  deliveries: [Delivery],
  reports: [Report],
) -> Bool {
  are_noted(was.marked, now.marked, now.stale, reports)
    and (every at in was.stale { now.stale.has(at) })
    and if are_resent(was.marked, deliveries) {
      reports.size == 0 and identical(now.stale, was.stale)
    }
}

fn Updater.add_all(edit self, deliveries: [Delivery]) -> List<Report> {
  proved require are_in_order(deliveries)

  claim spares_others(old self, self, deliveries, deliveries.size)
  claim every delivery in deliveries { has_gained(old self, self, delivery) }
  claim has_reported(old self, self, deliveries, result)
  claim are_described(result)

  var reports = List<Report>()
  for done, delivery in deliveries {
    invariant spares_others(old self, self, deliveries, done)
    invariant every i in 0..done { has_gained(old self, self, deliveries[i]) }
    invariant has_reported(old self, self, deliveries, reports)
    invariant are_described(reports)

    reports.append(@add_days(delivery))
  }

  reports
}

// The gauge already has every day that the delivery gives.
spec fn has_its_days(marked: MarkedBasin, delivery: Delivery) -> Bool {
  delivery.gauge < marked.marks.size
    and delivery.readings.size <= marked.readings[delivery.gauge].size
}

fn Updater.compare_all(edit self, deliveries: [Delivery]) -> List<Report> {
  proved require are_in_order(deliveries)
  proved require every delivery in deliveries { has_its_days(@marked, delivery) }

  claim spares_others(old self, self, deliveries, deliveries.size)
  claim every delivery in deliveries { is_corrected(old @marked, @marked, delivery) }
  claim has_reported(old self, self, deliveries, result)
  claim are_described(result)

  var reports = List<Report>()
  for delivery in deliveries { reports.append(@compare(delivery)) }
  reports
}

// The last round.
fn Updater.withdraw_all(edit self, deliveries: [Delivery]) -> List<Report> {
  proved require are_in_order(deliveries)

  claim spares_others(old self, self, deliveries, deliveries.size)
  claim every delivery in deliveries { has_lost(old self, self, delivery) }
  claim (old @marked.figures).covers(@marked.figures) by {
    basin.covers_with_gauges(old @marked.figures, @marked.figures)
  }

  claim has_reported(old self, self, deliveries, result)
  claim are_described(result)

  var reports = List<Report>()
  for delivery in deliveries { reports.append(@withdraw_days(delivery)) }
  reports
}

// The other gauges are as they were. Whatever has changed is stale and has a report, and the same
// readings change nothing.
spec fn has_taken(
  was: Updater,
  now: Updater,
  gauge: Int,
  readings: [Volume?],
  reports: [Report],
) -> Bool {
  now.marked.figures.river == was.marked.figures.river
    and is_gauge(was.marked.figures.river, gauge)
    and (every made in reports { made.gauge == gauge })
    and (every at in was.stale { now.stale.has(at) })
    and (every at in 0..was.marked.marks.size {
      (now.marked.is_same_at(was.marked, at) or now.stale.has(at))
        and (now.marked.readings[at] == was.marked.readings[at]
          or (at == gauge and reports.size > 0))
        and (at == gauge or now.withdrawn[at] == was.withdrawn[at])
    })
    and if was.marked.readings[gauge] == readings {
      reports.size == 0 and identical(now.stale, was.stale)
    }
}

// Gives a gauge the delivery's later days. Those that were withdrawn are put back as they were, so
// that any change to them is a correction. Returns one report, or none if there's no later day.
fn Updater.add_days(edit self, delivery: Delivery) -> List<Report> {
  claim has_taken(old self, self, delivery.gauge, delivery.readings, result)
  claim are_described(result)

  // Each day that comes back is added with the flow that it last had, in one step.
  claim has_gained(old self, self, delivery)
  claim never uses MarkedBasin.correct except [Updater.revise]
  claim Updater.revise.calls.size <= 1

  claim @marked.figures.covers(old @marked.figures) by {
    basin.covers_with_gauges(@marked.figures, old @marked.figures)
  }

  Delivery { gauge, readings, .. } = delivery
  River { start, stations } = @marked.figures.river
  current = @marked.readings_of(gauge)
  last_flows = @withdrawn[gauge].returnable(stations[gauge], start)
  @withdrawn[gauge] = @withdrawn[gauge].without_returned(start, readings.size)
  if readings.size <= current.size { return [] }
  longer = List.filled_by(readings.size, day => {
    if day < current.size { current[day] } else { returning_flow(last_flows, readings, day) }
  })

  @revise(gauge, longer)
}

// Corrects the days that the delivery gives, and leaves any that it withdraws in place.
fn Updater.compare(edit self, delivery: Delivery) -> List<Report> {
  proved require has_its_days(@marked, delivery)

  claim has_taken(old self, self, delivery.gauge, delivery.readings, result)
  claim are_described(result)
  claim is_corrected(old @marked, @marked, delivery)

  // No station gains or loses a day here. The first round only adds days and the last only takes
  // them away, so the report compares every figure that's published just before or just after the
  // update.
  spec was = old @marked.figures
  claim @marked.figures.covers(was) and was.covers(@marked.figures) by {
    basin.covers_with_gauges(@marked.figures, was)
    basin.covers_with_gauges(was, @marked.figures)
  }

  Delivery { gauge, readings, .. } = delivery
  current = @marked.readings_of(gauge)
  if readings == current[..readings.size] { return [] }
  @revise(gauge, readings + current[readings.size..])
}

// If the gauge had days after the delivery's last, it has lost just those, and remembers them.
spec fn has_lost(was: Updater, now: Updater, delivery: Delivery) -> Bool {
  Delivery { gauge, readings, .. } = delivery
  if gauge >= min(was.withdrawn.size, now.withdrawn.size) { return false }
  had = was.marked.readings[gauge]
  now.marked.readings[gauge] == had.first_items(readings.size)
    and if had.size <= readings.size {
      now.withdrawn[gauge] == was.withdrawn[gauge]
    } else {
      remembers_the_rest(was, now, delivery)
    }
}

fn Updater.withdraw_days(edit self, delivery: Delivery) -> List<Report> {
  claim has_taken(old self, self, delivery.gauge, delivery.readings, result)
  claim are_described(result)
  claim has_lost(old self, self, delivery)

  Delivery { gauge, readings, .. } = delivery
  current = @marked.readings_of(gauge)
  if current.size <= readings.size { return [] }
  start = @marked.figures.river.start
  @withdrawn[gauge] = @withdrawn[gauge].with_lost(start, current, readings.size).without_long_runs()
  @revise(gauge, current[..readings.size])
}

// Returns one report, or none if the readings are the same as before.
fn Updater.revise(edit self, gauge: Size, readings: [Volume?]) -> List<Report> {
  claim has_taken(old self, self, gauge, readings, result) and @marked.readings[gauge] == readings
  claim are_described(result)

  effects = @marked.correct(gauge, readings)
  if effects.is_empty() { return [] }
  mark_stale(edit @stale, effects)
  [Report { gauge, text: report.describe(@marked.figures.river, gauge, effects) }]
}

fn mark_stale(edit stale: Set<Size>, effects: Effects) {
  claim every at: Size { stale.has(at) == ((old stale).has(at) or effects.alters(at)) }

  for impact in effects.impacts {
    if not impact.revision.is_empty() { stale.add(impact.station) }
  }

  for remarked in effects.remarked { stale.add(remarked.station) }
}

// The flow that a day last had if it was withdrawn, and otherwise the one that's delivered.
fn returning_flow(withdrawn: [DayState], delivered: [Volume?], day: Size) -> Volume? {
  match withdrawn.get(day) {
    some(:reading(flow)) => flow
    some(:missing) => none
    some(:not_kept) | none => delivered[day]
  }
}
