// The three rounds in which an update takes its deliveries. They only change the Updater, and
// return their reports for it to save.
part of update

// A gauge has one of these for each round that changes it.
data Report { gauge: Size, text: Text }

// The first round gives every gauge its later days, so that a correction is named at the stations
// that were waiting for them.
fn Updater.add_round(edit self, deliveries: [Delivery]) -> List<Report> {
  proved require are_in_order(deliveries)

  claim spares_others(old self, self, deliveries, deliveries.size)
  claim every delivery in deliveries { has_gained(old self, self, delivery) }
  claim has_reported(old self, self, deliveries, result)
  claim are_described(result)

  var reports = List<Report>()
  for delivery in deliveries {
    invariant are_described(reports)

    reports.append(@add_days(delivery))
  }

  reports
}

// Days that were withdrawn are put back as they were, so that any change to them is a correction.
fn Updater.add_days(edit self, delivery: Delivery) -> List<Report> {
  claim has_taken(old self, self, delivery.gauge, delivery.readings, result)
  claim are_described(result)

  // Each day that comes back is added with the flow that it last had, in one step.
  claim has_gained(old self, self, delivery)
  claim never uses MarkedBasin.correct except [Updater.revise]
  claim Updater.revise.calls.size <= 1

  claim @marked.figures.covers(old @marked.figures) by {
    basin.covers_with_gauges(@marked.figures, old @marked.figures)
  }

  Delivery { gauge, readings, .. } = delivery
  River { start, stations } = @marked.figures.river
  current = @marked.readings_of(gauge)
  last_flows = @withdrawn[gauge].returnable(stations[gauge], start)
  @withdrawn[gauge] = @withdrawn[gauge].without_returned(start, readings.size)
  if readings.size <= current.size { return [] }
  longer = List.filled_by(readings.size, day => {
    if day < current.size { current[day] } else { returning_flow(last_flows, readings, day) }
  })

  @revise(gauge, longer)
}

// The flow that a day last had if it was withdrawn, and otherwise the one that's delivered.
fn returning_flow(withdrawn: [DayState], delivered: [Volume?], day: Size) -> Volume? {
  match withdrawn.get(day) {
    some(:reading(flow)) => flow
    some(:missing) => none
    some(:not_kept) | none => delivered[day]
  }
}

// The second round corrects the days that each delivery gives, and leaves any that it withdraws in
// place.
fn Updater.correct_round(edit self, deliveries: [Delivery]) -> List<Report> {
  proved require are_in_order(deliveries)
  proved require every delivery in deliveries { has_its_days(@marked, delivery) }

  claim spares_others(old self, self, deliveries, deliveries.size)
  claim every delivery in deliveries { is_corrected(old @marked, @marked, delivery) }
  claim has_reported(old self, self, deliveries, result)
  claim are_described(result)

  var reports = List<Report>()
  for delivery in deliveries { reports.append(@correct_days(delivery)) }
  reports
}

fn Updater.correct_days(edit self, delivery: Delivery) -> List<Report> {
  proved require has_its_days(@marked, delivery)

  claim has_taken(old self, self, delivery.gauge, delivery.readings, result)
  claim are_described(result)
  claim is_corrected(old @marked, @marked, delivery)

  // No station gains or loses a day here. The first round only adds days and the last only takes
  // them away, so the report compares every figure that's published just before or just after the
  // update.
  spec was = old @marked.figures
  claim @marked.figures.covers(was) and was.covers(@marked.figures) by {
    basin.covers_with_gauges(@marked.figures, was)
    basin.covers_with_gauges(was, @marked.figures)
  }

  Delivery { gauge, readings, .. } = delivery
  current = @marked.readings_of(gauge)
  if readings == current[..readings.size] { return [] }
  @revise(gauge, readings + current[readings.size..])
}

// The last round takes away each gauge's days after the last that it delivered.
fn Updater.withdraw_round(edit self, deliveries: [Delivery]) -> List<Report> {
  proved require are_in_order(deliveries)

  claim spares_others(old self, self, deliveries, deliveries.size)
  claim every delivery in deliveries { has_lost(old self, self, delivery) }
  claim (old @marked.figures).covers(@marked.figures) by {
    basin.covers_with_gauges(old @marked.figures, @marked.figures)
  }

  claim has_reported(old self, self, deliveries, result)
  claim are_described(result)

  var reports = List<Report>()
  for delivery in deliveries { reports.append(@withdraw_days(delivery)) }
  reports
}

fn Updater.withdraw_days(edit self, delivery: Delivery) -> List<Report> {
  claim has_taken(old self, self, delivery.gauge, delivery.readings, result)
  claim are_described(result)
  claim has_lost(old self, self, delivery)

  Delivery { gauge, readings, .. } = delivery
  current = @marked.readings_of(gauge)
  if current.size <= readings.size { return [] }
  start = @marked.figures.river.start
  @withdrawn[gauge] = @withdrawn[gauge].with_lost(start, current, readings.size).without_long_runs()
  @revise(gauge, current[..readings.size])
}

// Gives a gauge these readings. Returns one report, or none if they're the same as before.
fn Updater.revise(edit self, gauge: Size, readings: [Volume?]) -> List<Report> {
  claim has_taken(old self, self, gauge, readings, result) and @marked.readings[gauge] == readings
  claim are_described(result)

  effects = @marked.correct(gauge, readings)
  if effects.is_empty() { return [] }
  mark_stale(edit @stale, effects)
  [Report { gauge, text: report.describe(@marked.figures.river, gauge, effects) }]
}

fn mark_stale(edit stale: Set<Size>, effects: Effects) {
  claim every at: Size { stale.has(at) == ((old stale).has(at) or effects.alters(at)) }

  for impact in effects.impacts {
    if not impact.revision.is_empty() { stale.add(impact.station) }
  }

  for remarked in effects.remarked { stale.add(remarked.station) }
}
