// The days that a gauge has withdrawn. Each is remembered with the flow that it last had, so that
// coming back with another one is a correction.
part withdrawn_proofs

import time
import ./gauge_files { GaugeFile }
import ./kept_days { Day, DayState, KeptDay, day_of }
import ./reservoir { Volume }
import ./river { Station }

pub type Withdrawn { pub readonly days: List<KeptDay> = [] }
  claim kept_days.is_in_order(@days)

pub fn Withdrawn.new() -> Withdrawn { Withdrawn {} }

pub fn Withdrawn.parse(file: GaugeFile) -> Withdrawn { Withdrawn { days: kept_days.parse(file) } }

// Remembers the days that a gauge loses, when it keeps just the first `count` of its readings.
pub fn Withdrawn.with_lost(self, start: time.Date, readings: [Volume?], count: Size) -> Withdrawn {
  require count <= readings.size
  claim result.remembers_lost(self, start, readings, count)

  first = day_of(start)
  earlier = @days.filter(kept => kept.day < first)
  lost = List.filled_by(readings.size - count, at => {
    KeptDay { day: first + count + at, flow: readings[count + at] }
  })

  later = @days.filter(kept => kept.day >= first + readings.size)
  Withdrawn { days: earlier + lost + later }
}

// It has the last flow of every day but the first `count` from the start, and nothing else.
pub spec fn Withdrawn.remembers_lost(
  self,
  earlier: Withdrawn,
  start: time.Date,
  readings: [Volume?],
  count: Int,
) -> Bool {
  every kept: KeptDay {
    day = kept.day - day_of(start)
    @days.has(kept)
      == if 0 <= day < count {
        false
      } else if 0 <= day < readings.size {
        kept.flow == readings[day]
      } else {
        earlier.days.has(kept)
      }
  }
}

// What each day from the start would be put back as.
pub fn Withdrawn.returnable(self, gauge: Station, start: time.Date) -> List<DayState> {
  states = kept_days.states_since(@days, start)
  if gauge.estimator is not none { return states }
  states.map(state => if state is :missing { DayState.not_kept } else { state })
}

// Without an estimator, a withdrawn day that was missing counts as never having had a flow.
pub spec fn can_return(gauge: Station, kept: KeptDay) -> Bool {
  kept.flow is not none or gauge.estimator is not none
}

// The gauge now has the first `count` days from the start, so any of those that were withdrawn have
// come back.
pub fn Withdrawn.without_returned(self, start: time.Date, count: Size) -> Withdrawn {
  claim result.omits_returned(self, start, count)

  first = day_of(start)
  earlier = @days.filter(kept => kept.day < first)
  later = @days.filter(kept => kept.day >= first + count)
  Withdrawn { days: earlier + later }
}

// It has just those of the earlier days that aren't among the first `count` from the start.
pub spec fn Withdrawn.omits_returned(
  self,
  earlier: Withdrawn,
  start: time.Date,
  count: Int,
) -> Bool {
  every kept: KeptDay {
    @days.has(kept) == (earlier.days.has(kept) and not (0 <= kept.day - day_of(start) < count))
  }
}

// The most withdrawn missing days in a row that are remembered. A longer run is likely to come from
// a mistyped year, and would have each new day's reading logged as a correction until that year.
const longest_run = 300

pub fn Withdrawn.without_long_runs(self) -> Withdrawn {
  claim result.forgets_long_runs(self)

  var days = List<KeptDay>(), first = 0
  for at in 0..@days.size {
    invariant every kept in days { @days[..first].has(kept) and not @is_in_long_run(kept.day) }
    invariant every done in @days[..first] { days.has(done) or @is_in_long_run(done.day) }

    end = at + 1
    if not @is_break(end) { continue }
    proof run_is_whole(self, first, end)
    if end - first <= longest_run { days.extend(@days[first..end]) }
    first = end
  }

  Withdrawn { days }
}

// No run of missing days carries on into this position from the one before.
fn Withdrawn.is_break(self, at: Int) -> Bool {
  if not (0 < at < @days.size) { return true }
  (earlier, later) = (@days[at - 1], @days[at])
  earlier.flow is not none or later.flow is not none or later.day != earlier.day + 1
}

// It has just those of the days that aren't in a long run.
pub spec fn Withdrawn.forgets_long_runs(self, all: Withdrawn) -> Bool {
  every kept: KeptDay {
    @days.has(kept) == (all.days.has(kept) and not all.is_in_long_run(kept.day))
  }
}

// The day is one of more than 300 missing ones in a row.
pub spec fn Withdrawn.is_in_long_run(self, day: Int) -> Bool {
  any first: Day {
    any last: Day {
      first <= day <= last and last - first + 1 > 300 and @is_missing_on(first, last)
    }
  }
}

// Every day from `first` to `last` is kept, as missing.
spec fn Withdrawn.is_missing_on(self, first: Int, last: Int) -> Bool {
  every day in first..=last {
    any kept in @days { kept.day == day and kept.flow is none }
  }
}
