// The days that have been accepted for a gauge, which its next files are compared with.
import time
import ./gauge_files { GaugeFile }
import ./kept_days { KeptDay, day_of }
import ./reservoir { Volume }

// The days before the river's start are kept, to be compared again if it moves back. So there's a
// gap wherever the start has skipped days that had no readings.
pub type Accepted { pub readonly days: List<KeptDay> = [] }
  claim kept_days.is_in_order(@days)

pub fn Accepted.new() -> Accepted { Accepted {} }

pub fn Accepted.parse(file: GaugeFile) -> Accepted { Accepted { days: kept_days.parse(file) } }

pub fn Accepted.before(self, start: time.Date) -> Accepted {
  claim result.days == @days.filter(kept => kept.day < day_of(start))

  first = day_of(start)
  Accepted { days: @days.filter(kept => kept.day < first) }
}

// Replaces the days from the start on.
pub fn Accepted.revised(self, start: time.Date, readings: [Volume?]) -> Accepted {
  claim result.revises(self, start, readings)

  first = day_of(start)
  var days = @before(start).days
  for day, flow in readings { days.push(KeptDay { day: first + day, flow }) }
  Accepted { days }
}

// It has all of the earlier days before `start`, and then just these readings.
pub spec fn Accepted.revises(
  self,
  earlier: Accepted,
  start: time.Date,
  readings: [Volume?],
) -> Bool {
  aside = earlier.days.filter(kept => kept.day < day_of(start))
  @days.size == aside.size + readings.size
    and @days[..aside.size] == aside
    and every at, flow in readings {
      @days[aside.size + at].day == day_of(start) + at and @days[aside.size + at].flow == flow
    }
}
