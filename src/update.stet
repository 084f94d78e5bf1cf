// Brings a basin's station files up to date with its gauge files. An update is `load` (once for
// each river), `read_gauges` and then `apply`, which runs the rounds and saves what they change.
part update/loading, update/reading, update/rounds, update/round_rules, update/saving

import io
import time
import ./accepted { Accepted }
import ./basin { Basin }
import ./estimates { Leeway, Readings }
import ./history { History }
import ./hold { Hold }
import ./inputs { Refusal }
import ./kept_days { DayState, day_of, has_day }
import ./marked_basin { Effects, MarkedBasin }
import ./outputs
import ./report
import ./reservoir { Volume }
import ./river { River, Station }
import ./station_file
import ./unlogged { Pending, Unlogged }
import ./withdrawn { Withdrawn, can_return }

pub type Updater {
  marked: MarkedBasin,
  // For each gauge, the accepted readings from before the start.
  set_aside: List<Accepted>,
  // For each gauge, the flow that each of its withdrawn days last had.
  withdrawn: List<Withdrawn>,
  // The stations whose files may not match `marked`.
  stale: Set<Size>,
  // The gauges that gained days from an earlier start, which haven't been saved as accepted yet.
  extended: List<Size>,
  // The reports that have taken effect, in this run or one that was cut short, and aren't logged
  // yet.
  owed: List<Text>,
}
  claim @set_aside.size == @marked.marks.size and @withdrawn.size == @marked.marks.size
  claim every at in @extended { is_gauge(@marked.figures.river, at) }

spec fn is_gauge(valley: River, at: Int) -> Bool {
  0 <= at < valley.stations.size and valley.stations[at].kind is :gauge
}

// Takes the deliveries in three rounds: their later days are added, the days that they give are
// corrected, and the rest are withdrawn. So a correction is followed through every day that's
// published before or after. Then each station's file is written at most once. After a failure,
// load a new Updater.
pub fn Updater.apply(edit self, folder: io.Folder, deliveries: [Delivery]) {
  proved require are_in_order(deliveries)

  claim never uses Basin.calculate
  claim never uses outputs.save_station except [Updater.publish]
  claim Updater.publish.calls.size <= 1

  claim @set_aside == old @set_aside
  claim if succeeds {
    spares_others(old self, self, deliveries, deliveries.size)
      and (every delivery in deliveries {
        @marked.readings[delivery.gauge] == delivery.readings
          and remembers_the_rest(old self, self, delivery)
      })
      and @stale.is_empty()
  }

  spec was = old @marked

  // A day that had a flow is never added with another one, and no day is withdrawn until every
  // correction has been made.
  claim before Updater.correct_round(updater, _) {
    every delivery in deliveries { has_gained(old self, updater, delivery) }
  }

  claim before Updater.withdraw_round(updater, _) {
    spares_others(old self, updater, deliveries, deliveries.size) and every delivery in deliveries {
      is_corrected(was, updater.marked, delivery)
        and updater.withdrawn[delivery.gauge].omits_returned(
          (old @withdrawn)[delivery.gauge],
          was.figures.river.start,
          delivery.readings.size,
        )
    }
  }

  // An update only fails if one of its writes does.
  claim if fails {
    outputs.save_unlogged failed _
      or outputs.save_accepted failed _
      or outputs.save_station failed _
      or outputs.append_to_log failed _
      or outputs.remove_unlogged failed _
  }

  // No station file is left behind, and nor are a gauge's accepted readings.
  claim if succeeds {
    every at in 0..was.marks.size {
      if (old @stale).has(at) or not @marked.is_same_at(was, at) { is_published(@marked, at) }
    }
  }

  claim if succeeds {
    every at in 0..was.marks.size {
      if is_gauge(was.figures.river, at) and @marked.readings[at] != was.readings[at] {
        is_accepted(@marked, @set_aside, @withdrawn, at)
      }
    }
  }

  // Every correction is described, and every report is logged, even one from an earlier run.
  claim never uses MarkedBasin.correct except [
    Updater.add_round,
    Updater.correct_round,
    Updater.withdraw_round,
  ]

  claim if succeeds { are_all_logged(old @owed) }

  // No readings are accepted until every report so far is on disk, and those stay until they're
  // logged.
  claim before outputs.save_accepted(_, _, _) { are_all_kept(old @owed) }
  claim before outputs.remove_unlogged(_) { are_all_logged(old @owed) }

  // Nothing is shown that the next run could take back, if this one were cut short.
  claim never uses outputs.append_to_log except [Updater.publish]
  claim before Updater.publish(updater, _) {
    every at in 0..was.marks.size {
      if is_gauge(was.figures.river, at)
          and ((old @extended).has(at) or updater.marked.readings[at] != was.readings[at]) {
        is_accepted(updater.marked, updater.set_aside, updater.withdrawn, at)
      }
    }
  }

  // If the readings are the same as before, nothing is written but what was already owed.
  claim if are_resent(was, deliveries) and (old @owed).is_empty() {
    outputs.append_to_log never called
      and outputs.save_unlogged never called
      and outputs.remove_unlogged never called
  }

  claim if are_resent(was, deliveries) and (old @extended).is_empty() {
    outputs.save_accepted never called
  }

  claim if are_resent(was, deliveries) and (old @stale).is_empty() {
    outputs.save_station never called
  }

  if deliveries.is_empty() and @stale.is_empty() and @owed.is_empty() { return }
  additions = @add_round(deliveries)
  reports = additions + @correct_round(deliveries)
  prove has_reported(old self, self, deliveries, reports)

  // These are accepted before any day is withdrawn. Otherwise a crash could leave a correction for
  // the next run to work out, with another gauge's days already gone.
  @commit(folder, reports)
  spec corrected = self
  withdrawals = @withdraw_round(deliveries)

  // What was saved above is still right for a gauge that withdraws nothing.
  prove every at in 0..was.marks.size {
    has_report_on(withdrawals, at)
      or (@marked.readings[at] == corrected.marked.readings[at]
        and @withdrawn[at] == corrected.withdrawn[at])
  }

  @commit(folder, withdrawals)
  prove every at in 0..was.marks.size {
    @stale.has(at) or (not (old @stale).has(at) and @marked.is_same_at(was, at))
  }

  prove every made in reports + withdrawals { @owed.has(made.text) }
  @publish(folder)
  prove every made in reports { is_logged(made.text) }
}

fn Updater.name(self, station: Size) -> Str { @marked.figures.river.stations[station].name }

fn Updater.history(self, gauge: Size) -> History {
  claim is_history_of(@marked, @set_aside, @withdrawn, gauge, @name(gauge), result)

  accepted = @set_aside[gauge].revised(@marked.figures.river.start, @marked.readings_of(gauge))
  History { accepted, withdrawn: @withdrawn[gauge] }
}
