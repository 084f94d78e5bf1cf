// Brings a basin's station files up to date with its gauge files.
part update/loading, update/reading

import io
import time
import ./accepted { Accepted }
import ./basin { Basin }
import ./estimates { Leeway, Readings }
import ./history { History }
import ./inputs { Refusal }
import ./kept_days { DayState, day_of, has_day }
import ./marked_basin { Effects, MarkedBasin }
import ./outputs
import ./report
import ./reservoir { Volume }
import ./river { River, Station }
import ./station_file
import ./unlogged { Pending, Unlogged }
import ./withdrawn { Withdrawn, can_return }

pub type Updater {
  marked: MarkedBasin,
  // For each gauge, the accepted readings from before the start.
  set_aside: List<Accepted>,
  // For each gauge, the flow that each of its withdrawn days last had.
  withdrawn: List<Withdrawn>,
  // The stations whose files may not match `marked`.
  stale: Set<Size>,
  // The gauges that gained days from an earlier start, which haven't been saved as accepted yet.
  extended: List<Size>,
  // The reports that have taken effect, in this run or one that was cut short, and aren't logged
  // yet.
  owed: List<Text>,
}
  claim @set_aside.size == @marked.marks.size and @withdrawn.size == @marked.marks.size
  claim every at in @extended { is_gauge(@marked.figures.river, at) }

spec fn is_gauge(valley: River, at: Int) -> Bool {
  0 <= at < valley.stations.size and valley.stations[at].kind is :gauge
}

// This is the station's name, and the text of its figures and their marks.
spec fn is_file_of(marked: MarkedBasin, at: Int, name: [u8], text: [u8]) -> Bool {
  0 <= at < marked.marks.size
    and name == marked.figures.river.stations[at].name
    and text == station_file.text_of(
      marked.figures.river.start,
      marked.figures.records[at],
      marked.marks[at],
      station_file.columns_of(marked.figures.river, at),
    )
}

// The station's file has been given these figures, or was found to have them.
spec fn is_published(marked: MarkedBasin, at: Int) -> Bool {
  any outputs.save_station(_, name, text) returned _ { is_file_of(marked, at, name, text) }
}

// This is the gauge's name, its readings together with those that were set aside, and its
// withdrawn days.
spec fn are_readings_of(
  marked: MarkedBasin,
  set_aside: [Accepted],
  withdrawn: [Withdrawn],
  at: Int,
  name: [u8],
  readings: History,
) -> Bool {
  0 <= at < min(marked.marks.size, min(set_aside.size, withdrawn.size))
    and name == marked.figures.river.stations[at].name
    and readings.accepted.revises(set_aside[at], marked.figures.river.start, marked.readings[at])
    and readings.withdrawn == withdrawn[at]
}

spec fn is_accepted(
  marked: MarkedBasin,
  set_aside: [Accepted],
  withdrawn: [Withdrawn],
  at: Int,
) -> Bool {
  any outputs.save_accepted(_, name, readings) returned _ {
    are_readings_of(marked, set_aside, withdrawn, at, name, readings)
  }
}

// The report is on disk, for the next run to log if this one can't.
spec fn is_kept(report: Text) -> Bool {
  last outputs.save_unlogged(_, reports) returned _ and reports.has(report)
}

spec fn is_logged(report: Text) -> Bool {
  any outputs.append_to_log(_, reports) returned _ { reports.has(report) }
}

// That's so of the reports that were owed, and of all that the rounds have made so far.
spec fn are_all_kept(owed: [Text]) -> Bool {
  (every text in owed { is_kept(text) })
    and (after Updater.correct returned made {
      every text in made.reports { is_kept(text) }
    })
    and after Updater.withdraw_all returned made {
      every text in made.reports { is_kept(text) }
    }
}

spec fn are_all_logged(owed: [Text]) -> Bool {
  (every text in owed { is_logged(text) })
    and (after Updater.correct returned made {
      every text in made.reports { is_logged(text) }
    })
    and after Updater.withdraw_all returned made {
      every text in made.reports { is_logged(text) }
    }
}

// The flow that a day last had if it was withdrawn, and otherwise the one that's delivered.
fn returning_flow(withdrawn: [DayState], delivered: [Volume?], day: Size) -> Volume? {
  match withdrawn.get(day) {
    some(:reading(flow)) => flow
    some(:missing) => none
    some(:not_kept) | none => delivered[day]
  }
}

// The gauges that have none of the first `count` deliveries are as they were.
spec fn spares_others(was: Updater, now: Updater, deliveries: [Delivery], count: Int) -> Bool {
  now.marked.figures.river == was.marked.figures.river
    and count <= deliveries.size
    and (every i in 0..count { is_gauge(was.marked.figures.river, deliveries[i].gauge) })
    and every at in 0..was.marked.marks.size {
      if every i in 0..count { deliveries[i].gauge != at } {
        now.marked.readings[at] == was.marked.readings[at]
          and now.withdrawn[at] == was.withdrawn[at]
      }
    }
}

// The gauge remembers each day that the delivery doesn't give. If that withdraws any, the long runs
// of missing ones are then forgotten.
spec fn remembers_the_rest(was: Updater, now: Updater, delivery: Delivery) -> Bool {
  Delivery { gauge, readings, .. } = delivery
  if gauge >= min(was.withdrawn.size, now.withdrawn.size) { return false }
  (start, had) = (was.marked.figures.river.start, was.marked.readings[gauge])
  if had.size <= readings.size {
    return now.withdrawn[gauge].omits_returned(was.withdrawn[gauge], start, readings.size)
  }

  any all: Withdrawn {
    all.remembers_lost(was.withdrawn[gauge], start, had, readings.size)
      and now.withdrawn[gauge].forgets_long_runs(all)
  }
}

spec fn are_resent(marked: MarkedBasin, deliveries: [Delivery]) -> Bool {
  every delivery in deliveries {
    delivery.gauge < marked.marks.size and marked.readings[delivery.gauge] == delivery.readings
  }
}

// Takes the deliveries in three rounds: their later days are added, the days that they give are
// corrected, and the rest are withdrawn. So a correction is followed through every day that's
// published before or after. Then each station's file is written at most once. After a failure,
// load a new Updater.
pub fn Updater.apply(edit self, folder: io.Folder, deliveries: [Delivery]) {
  proved require are_in_order(deliveries)

  claim never uses Basin.calculate
  claim never uses outputs.save_station except [Updater.publish]
  claim Updater.publish.calls.size <= 1

  claim @set_aside == old @set_aside
  claim if succeeds {
    spares_others(old self, self, deliveries, deliveries.size)
      and (every delivery in deliveries {
        @marked.readings[delivery.gauge] == delivery.readings
          and remembers_the_rest(old self, self, delivery)
      })
      and @stale.is_empty()
  }

  spec was = old @marked

  // An update only fails if one of its writes does.
  claim if fails {
    outputs.save_unlogged failed _
      or outputs.save_accepted failed _
      or outputs.save_station failed _
      or outputs.append_to_log failed _
      or outputs.remove_unlogged failed _
  }

  // No station file is left behind, and nor are a gauge's accepted readings.
  claim if succeeds {
    every at in 0..was.marks.size {
      if (old @stale).has(at) or not @marked.is_same_at(was, at) { is_published(@marked, at) }
    }
  }

  claim if succeeds {
    every at in 0..was.marks.size {
      if is_gauge(was.figures.river, at) and @marked.readings[at] != was.readings[at] {
        is_accepted(@marked, @set_aside, @withdrawn, at)
      }
    }
  }

  // Every correction is described, and every report is logged, even one from an earlier run.
  claim never uses MarkedBasin.correct except [Updater.correct, Updater.withdraw_all]
  claim if succeeds { are_all_logged(old @owed) }

  // No readings are accepted until every report so far is on disk, and those stay until they're
  // logged.
  claim before outputs.save_accepted(_, _, _) { are_all_kept(old @owed) }
  claim before outputs.remove_unlogged(_) { are_all_logged(old @owed) }

  // Nothing is shown that the next run could take back, if this one were cut short.
  claim never uses outputs.append_to_log except [Updater.publish]
  claim before Updater.publish(updater, _) {
    every at in 0..was.marks.size {
      if is_gauge(was.figures.river, at)
          and ((old @extended).has(at) or updater.marked.readings[at] != was.readings[at]) {
        is_accepted(updater.marked, updater.set_aside, updater.withdrawn, at)
      }
    }
  }

  // If the readings are the same as before, nothing is written but what was already owed.
  claim if are_resent(was, deliveries) and (old @owed).is_empty() {
    outputs.append_to_log never called
      and outputs.save_unlogged never called
      and outputs.remove_unlogged never called
  }

  claim if are_resent(was, deliveries) and (old @extended).is_empty() {
    outputs.save_accepted never called
  }

  claim if are_resent(was, deliveries) and (old @stale).is_empty() {
    outputs.save_station never called
  }

  if deliveries.is_empty() and @stale.is_empty() and @owed.is_empty() { return }
  corrections = @correct(deliveries)

  // These are accepted before any day is withdrawn. Otherwise a crash could leave a correction for
  // the next run to work out, with another gauge's days already gone.
  @commit(folder, corrections)
  spec corrected = self
  withdrawals = @withdraw_all(deliveries)

  // What was saved above is still right for a gauge that withdraws nothing.
  prove every at in 0..was.marks.size {
    withdrawals.gauges.has(at)
      or (@marked.readings[at] == corrected.marked.readings[at]
        and @withdrawn[at] == corrected.withdrawn[at])
  }

  @commit(folder, withdrawals)
  prove every at in 0..was.marks.size {
    @stale.has(at) or (not (old @stale).has(at) and @marked.is_same_at(was, at))
  }

  @publish(folder)
}

// The reports, and the gauge that each is about. A gauge has one for each round that changes it.
data Corrections { gauges: List<Size> = [], reports: List<Text> = [] }

fn Corrections.add(edit self, gauge: Size, reports: [Text]) {
  @gauges.grow_by(reports.size, gauge)
  @reports.extend(reports)
}

// Whatever has changed is marked for saving.
spec fn are_noted(
  was: MarkedBasin,
  now: MarkedBasin,
  stale: Set<Size>,
  corrections: Corrections,
) -> Bool {
  was.marks.size == now.marks.size
    and corrections.gauges.size == corrections.reports.size
    and (every at in corrections.gauges { is_gauge(was.figures.river, at) })
    and every at in 0..was.marks.size {
      (now.is_same_at(was, at) or stale.has(at))
        and (now.readings[at] == was.readings[at] or corrections.gauges.has(at))
    }
}

spec fn are_described(reports: [Text]) -> Bool {
  after MarkedBasin.correct returned effects {
    effects.is_empty() or any report.describe(_, _, described) returned text {
      described == effects and reports.has(text)
    }
  }
}

// The gauge has kept its readings, and gained the delivery's later days. One that was withdrawn is
// as it last was, and any other is as it's delivered.
spec fn has_gained(was: Updater, now: Updater, delivery: Delivery) -> Bool {
  River { start, stations } = was.marked.figures.river
  Delivery { gauge, readings, .. } = delivery
  if gauge >= min(stations.size, now.withdrawn.size) { return false }
  (had, has) = (was.marked.readings[gauge], now.marked.readings[gauge])
  has.size == max(had.size, readings.size)
    and (every day in 0..had.size { has[day] == had[day] })
    and (every kept in was.withdrawn[gauge].days {
      day = kept.day - day_of(start)
      if had.size <= day < readings.size and can_return(stations[gauge], kept) {
        has[day] == kept.flow
      }
    })
    and (every day in had.size..readings.size {
      has[day] == readings[day] or has_day(was.withdrawn[gauge].days, day_of(start) + day)
    })
    and now.withdrawn[gauge].omits_returned(was.withdrawn[gauge], start, readings.size)
}

// The gauge has the delivery's readings, and then any later days that it had.
spec fn is_corrected(was: MarkedBasin, now: MarkedBasin, delivery: Delivery) -> Bool {
  Delivery { gauge, readings, .. } = delivery
  if gauge >= min(was.marks.size, now.marks.size) { return false }
  (had, has) = (was.readings[gauge], now.readings[gauge])
  has.size == max(had.size, readings.size) and every day, flow in has {
    flow == if day < readings.size { readings[day] } else { had[day] }
  }
}

// The first two rounds. Every gauge's later days are added first, so that a correction is named at
// the stations that were waiting for them.
fn Updater.correct(edit self, deliveries: [Delivery]) -> Corrections {
  proved require are_in_order(deliveries)

  spec was = old self
  claim spares_others(was, self, deliveries, deliveries.size)
  claim every delivery in deliveries {
    is_corrected(was.marked, @marked, delivery)
      and @withdrawn[delivery.gauge].omits_returned(
        was.withdrawn[delivery.gauge],
        was.marked.figures.river.start,
        delivery.readings.size,
      )
  }

  claim has_reported(was, self, deliveries, result)
  claim are_described(result.reports)

  // A day that had a flow is never added with another one.
  claim never uses MarkedBasin.correct except [Updater.add_all, Updater.compare_all]
  claim before Updater.compare_all(updater, _) {
    every delivery in deliveries { has_gained(was, updater, delivery) }
  }

  added = @add_all(deliveries)
  changed = @compare_all(deliveries)
  Corrections { gauges: added.gauges + changed.gauges, reports: added.reports + changed.reports }
}

// Whatever has changed is marked for saving, and deliveries that are only resent change nothing.
spec fn has_reported(
  was: Updater,
  now: Updater,
  deliveries: [Delivery],
  made: Corrections,
) -> Bool {
  are_noted(was.marked, now.marked, now.stale, made)
    and (every at in was.stale { now.stale.has(at) })
    and if are_resent(was.marked, deliveries) {
      made.gauges.is_empty() and identical(now.stale, was.stale)
    }
}

fn Updater.add_all(edit self, deliveries: [Delivery]) -> Corrections {
  proved require are_in_order(deliveries)

  claim spares_others(old self, self, deliveries, deliveries.size)
  claim every delivery in deliveries { has_gained(old self, self, delivery) }
  claim has_reported(old self, self, deliveries, result)
  claim are_described(result.reports)

  var corrections = Corrections {}
  for done, delivery in deliveries {
    invariant spares_others(old self, self, deliveries, done)
    invariant every i in 0..done { has_gained(old self, self, deliveries[i]) }
    invariant has_reported(old self, self, deliveries, corrections)
    invariant are_described(corrections.reports)

    corrections.add(delivery.gauge, @add_days(delivery))
  }

  corrections
}

// The gauge already has every day that the delivery gives.
spec fn has_its_days(marked: MarkedBasin, delivery: Delivery) -> Bool {
  delivery.gauge < marked.marks.size
    and delivery.readings.size <= marked.readings[delivery.gauge].size
}

fn Updater.compare_all(edit self, deliveries: [Delivery]) -> Corrections {
  proved require are_in_order(deliveries)
  proved require every delivery in deliveries { has_its_days(@marked, delivery) }

  claim spares_others(old self, self, deliveries, deliveries.size)
  claim every delivery in deliveries { is_corrected(old @marked, @marked, delivery) }
  claim has_reported(old self, self, deliveries, result)
  claim are_described(result.reports)

  var corrections = Corrections {}
  for delivery in deliveries { corrections.add(delivery.gauge, @compare(delivery)) }
  corrections
}

// The last round.
fn Updater.withdraw_all(edit self, deliveries: [Delivery]) -> Corrections {
  proved require are_in_order(deliveries)

  claim spares_others(old self, self, deliveries, deliveries.size)
  claim every delivery in deliveries { has_lost(old self, self, delivery) }
  claim (old @marked.figures).covers(@marked.figures) by {
    basin.covers_with_gauges(old @marked.figures, @marked.figures)
  }

  claim has_reported(old self, self, deliveries, result)
  claim are_described(result.reports)

  var corrections = Corrections {}
  for delivery in deliveries { corrections.add(delivery.gauge, @withdraw_days(delivery)) }
  corrections
}

// The other gauges are as they were. Whatever has changed is stale and has a report, and the same
// readings change nothing.
spec fn has_taken(
  was: Updater,
  now: Updater,
  gauge: Int,
  readings: [Volume?],
  reports: [Text],
) -> Bool {
  now.marked.figures.river == was.marked.figures.river
    and is_gauge(was.marked.figures.river, gauge)
    and (every at in was.stale { now.stale.has(at) })
    and (every at in 0..was.marked.marks.size {
      (now.marked.is_same_at(was.marked, at) or now.stale.has(at))
        and (now.marked.readings[at] == was.marked.readings[at]
          or (at == gauge and reports.size > 0))
        and (at == gauge or now.withdrawn[at] == was.withdrawn[at])
    })
    and if was.marked.readings[gauge] == readings {
      reports.size == 0 and identical(now.stale, was.stale)
    }
}

// Gives a gauge the delivery's later days. Those that were withdrawn are put back as they were, so
// that any change to them is a correction. Returns one report, or none if there's no later day.
fn Updater.add_days(edit self, delivery: Delivery) -> List<Text> {
  claim has_taken(old self, self, delivery.gauge, delivery.readings, result)
  claim are_described(result)

  // Each day that comes back is added with the flow that it last had, in one step.
  claim has_gained(old self, self, delivery)
  claim never uses MarkedBasin.correct except [Updater.revise]
  claim Updater.revise.calls.size <= 1

  claim @marked.figures.covers(old @marked.figures) by {
    basin.covers_with_gauges(@marked.figures, old @marked.figures)
  }

  Delivery { gauge, readings, .. } = delivery
  River { start, stations } = @marked.figures.river
  current = @marked.readings_of(gauge)
  last_flows = @withdrawn[gauge].returnable(stations[gauge], start)
  @withdrawn[gauge] = @withdrawn[gauge].without_returned(start, readings.size)
  if readings.size <= current.size { return [] }
  longer = List.filled_by(readings.size, day => {
    if day < current.size { current[day] } else { returning_flow(last_flows, readings, day) }
  })

  @revise(gauge, longer)
}

// Corrects the days that the delivery gives, and leaves any that it withdraws in place.
fn Updater.compare(edit self, delivery: Delivery) -> List<Text> {
  proved require has_its_days(@marked, delivery)

  claim has_taken(old self, self, delivery.gauge, delivery.readings, result)
  claim are_described(result)
  claim is_corrected(old @marked, @marked, delivery)

  // No station gains or loses a day here. The first round only adds days and the last only takes
  // them away, so the report compares every figure that's published just before or just after the
  // update.
  spec was = old @marked.figures
  claim @marked.figures.covers(was) and was.covers(@marked.figures) by {
    basin.covers_with_gauges(@marked.figures, was)
    basin.covers_with_gauges(was, @marked.figures)
  }

  Delivery { gauge, readings, .. } = delivery
  current = @marked.readings_of(gauge)
  if readings == current[..readings.size] { return [] }
  @revise(gauge, readings + current[readings.size..])
}

// If the gauge had days after the delivery's last, it has lost just those, and remembers them.
spec fn has_lost(was: Updater, now: Updater, delivery: Delivery) -> Bool {
  Delivery { gauge, readings, .. } = delivery
  if gauge >= min(was.withdrawn.size, now.withdrawn.size) { return false }
  had = was.marked.readings[gauge]
  now.marked.readings[gauge] == had.first_items(readings.size)
    and if had.size <= readings.size {
      now.withdrawn[gauge] == was.withdrawn[gauge]
    } else {
      remembers_the_rest(was, now, delivery)
    }
}

fn Updater.withdraw_days(edit self, delivery: Delivery) -> List<Text> {
  claim has_taken(old self, self, delivery.gauge, delivery.readings, result)
  claim are_described(result)
  claim has_lost(old self, self, delivery)

  Delivery { gauge, readings, .. } = delivery
  current = @marked.readings_of(gauge)
  if current.size <= readings.size { return [] }
  start = @marked.figures.river.start
  @withdrawn[gauge] = @withdrawn[gauge].with_lost(start, current, readings.size).without_long_runs()
  @revise(gauge, current[..readings.size])
}

// Returns one report, or none if the readings are the same as before.
fn Updater.revise(edit self, gauge: Size, readings: [Volume?]) -> List<Text> {
  claim has_taken(old self, self, gauge, readings, result) and @marked.readings[gauge] == readings
  claim are_described(result)

  effects = @marked.correct(gauge, readings)
  if effects.is_empty() { return [] }
  mark_stale(edit @stale, effects)
  [report.describe(@marked.figures.river, gauge, effects)]
}

fn mark_stale(edit stale: Set<Size>, effects: Effects) {
  claim every at: Size { stale.has(at) == ((old stale).has(at) or effects.alters(at)) }

  for impact in effects.impacts {
    if not impact.revision.is_empty() { stale.add(impact.station) }
  }

  for remarked in effects.remarked { stale.add(remarked.station) }
}

// Makes the corrections take effect. From then on their reports are owed to the log.
fn Updater.commit(edit self, folder: io.Folder, corrections: Corrections) {
  proved require corrections.gauges.size == corrections.reports.size

  claim if succeeds {
    (every at in corrections.gauges { is_accepted(@marked, @set_aside, @withdrawn, at) })
      and every at in old @extended { is_accepted(@marked, @set_aside, @withdrawn, at) }
  }

  if corrections.gauges.is_empty() and @extended.is_empty() { return }
  reports = @owed + corrections.reports
  if not reports.is_empty() { outputs.save_unlogged(folder, @unlogged(corrections)) }
  @accept(folder, corrections.gauges.sorted())
  @extended.clear()
  @owed = reports
}

fn Updater.unlogged(self, corrections: Corrections) -> Unlogged {
  proved require corrections.gauges.size == corrections.reports.size
  claim every text in @owed + corrections.reports { result.has(text) }

  var pending = List<Pending>()
  for position, at in corrections.gauges {
    checksum = unlogged.checksum(@readings(at).format())
    pending.push(Pending { report: corrections.reports[position], gauge: @name(at), checksum })
  }

  Unlogged { owed: @owed, pending }
}

// Each gauge's files were compared on top of those before it in the river, so they have to take
// effect in that order. A gauge that has two reports is saved once.
fn Updater.accept(self, folder: io.Folder, corrected: [Size]) {
  claim before outputs.save_accepted(_, name, readings) {
    any at in corrected + @extended {
      are_readings_of(@marked, @set_aside, @withdrawn, at, name, readings)
    }
  }

  claim if succeeds {
    (every at in corrected { is_accepted(@marked, @set_aside, @withdrawn, at) })
      and every at in @extended { is_accepted(@marked, @set_aside, @withdrawn, at) }
  }

  for position, at in corrected {
    if not corrected[..position].has(at) { outputs.save_accepted(folder, @name(at), @readings(at)) }
  }

  for at in @extended {
    if not corrected.has(at) { outputs.save_accepted(folder, @name(at), @readings(at)) }
  }
}

// The reports are removed last, so after a crash one may be logged twice but is never left out.
fn Updater.publish(edit self, folder: io.Folder) {
  claim identical(self, Updater { ..old self, stale: @stale, owed: @owed })

  // Only the stale stations are saved, and each with its own figures.
  claim before outputs.save_station(_, name, text) {
    any at in old @stale { is_file_of(old @marked, at, name, text) }
  }

  claim before outputs.append_to_log(_, _) { not (old @owed).is_empty() }
  claim before outputs.remove_unlogged(_) {
    not (old @owed).is_empty() and every text in old @owed { is_logged(text) }
  }

  claim if succeeds {
    @stale.is_empty()
      and (every at in old @stale { is_published(@marked, at) })
      and every text in old @owed { is_logged(text) }
  }

  var written = List<Text>()
  for at in @stale.keys().sorted() {
    if outputs.save_station(folder, @name(at), @file_text(at)) { written.push(@name(at)) }
  }

  @stale.clear()
  reports = replace(edit @owed, [])
  if not reports.is_empty() {
    outputs.append_to_log(folder, reports)
    outputs.remove_unlogged(folder)
  }

  Console.print(reports.join("") + summary(written))
}

fn Updater.name(self, station: Size) -> Str { @marked.figures.river.stations[station].name }

fn Updater.file_text(self, station: Size) -> Text {
  claim is_file_of(@marked, station, @name(station), result)

  figures = @marked.figures
  station_file.format(figures.river, station, figures.records[station], @marked.marks[station])
}

fn Updater.readings(self, gauge: Size) -> History {
  claim are_readings_of(@marked, @set_aside, @withdrawn, gauge, @name(gauge), result)

  accepted = @set_aside[gauge].revised(@marked.figures.river.start, @marked.readings_of(gauge))
  History { accepted, withdrawn: @withdrawn[gauge] }
}

fn summary(written: [Text]) -> Text {
  if written.is_empty() { "No station file changed." } else { "Wrote {written.join(", ")}." }
}
