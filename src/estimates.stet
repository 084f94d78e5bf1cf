// What stands in for a gauge's missing days.
import time
import ./reservoir { Volume }

// The flow that a gauge measured on each day from the start, or none for a day that's missing.
pub type Readings = List<Volume?>

// A gauge's settings in river.txt. `usual` has a flow for each month, January first.
pub data Estimator { usual: [Volume; 12], hold: Volume = 0, codes: List<Text> = [] }

// What a gauge's files may leave out. For a gauge without an estimator, that's nothing.
pub data Leeway {
  allows_missing: Bool = false,
  codes: List<Text> = [],
  // Whether each day from the start has an accepted or a withdrawn reading.
  had_reading: List<Bool> = [],
}

// The day's reading, or else the latest one in the `hold` days before it, or else the usual flow.
pub spec fn Estimator.flow_on(self, start: time.Date, readings: [Volume?], day: Int) -> Int {
  if 0 <= day < readings.size
      and readings[..day + 1].find_last_where(reading => reading is not none) is some(latest)
      and day - latest <= @hold
      and readings[latest] is some(flow) {
    return flow
  }

  @usual[time.date_of_epoch_day(time.epoch_day(start) + day).month - 1]
}

pub fn Estimator.flows(self, start: time.Date, readings: [Volume?]) -> List<Volume> {
  claim result.size == readings.size
  claim every day, flow in result { flow == @flow_on(start, readings, day) }

  // An estimate never stands in for a reading.
  claim every day, reading in readings { reading is none or reading == result[day] }

  var flows = List<Volume>(), latest: Size? = none
  for day, reading in readings {
    invariant latest == readings[..day].find_last_where(earlier => earlier is not none)
    invariant flows.size == day

    if reading is not none { latest = day }
    if latest is some(read_on) and day - read_on <= @hold {
      flows.push(readings[read_on] else panic("that day has a reading"))
    } else {
      date = start.plus_days(day) else panic("no record runs past the end of the calendar")
      flows.push(@usual[date.month - 1])
    }
  }

  flows
}
