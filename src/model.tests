// A slow and obvious model of a river, which shares no code with the program, and a way to
// generate small rivers.
import time
import ./estimates { Estimator, Readings }
import ./marks { Mark }
import ./reservoir { Figures, Reservoir, Volume }
import ./river { Kind, Reach, River, Station }

// The amounts are small so that reservoirs often fill up and run dry.
pub type Amount = Int where 0 <= it <= 9
pub type Few = Int where 0 <= it <= 3

pub data StationPlan {
  skips: Few,  // how many stations it passes over on the way to its outlet
  travel: Few,
  storage: (Amount, Amount, Amount)?,
  supply: Amount?,
  readings: List<Amount>,
  estimates: Estimates?,
  missing: Positions,
}

// The usual flow rises by one each month.
pub data Estimates { usual: Amount, hold: Few }

// These count round a gauge's days.
pub type Positions = List<u8> where it.size <= 4

pub type Plan = List<StationPlan> where 1 <= it.size <= 8

// A station is a gauge if nothing flows to it.
pub fn river_of(plan: Plan) -> River {
  var stations = List<Station>()
  for at, planned in plan {
    is_fed = stations.any(above => above.outlet?.to == at)
    kind: Kind = match planned.storage {
      _ if not is_fed => :gauge
      some((stored, room, release)) => :reservoir(Reservoir {
        capacity: stored + room,
        release,
        stored_at_start: stored,
        supply: planned.supply,
      })
      none => :junction
    }

    to = min(at + 1 + planned.skips, plan.size - 1)
    outlet: Reach? = if to > at { Reach { to, travel: planned.travel } } else { none }
    estimator = if is_fed { none } else { planned.estimates.map(estimator_of) }
    stations.push(Station { name: "s{at}", kind, outlet, estimator })
  }

  River { start: time.Date { year: 2024, month: 1, day: 29 }, stations }
}

fn estimator_of(estimates: Estimates) -> Estimator {
  var usual: [Volume; 12] = [0; 12]
  for month in 0..12 { usual[month] = estimates.usual + month }
  Estimator { usual, hold: estimates.hold, codes: ["Ice", "999"] }
}

pub fn readings_of(plan: Plan) -> List<List<Volume>> {
  plan.map(planned => planned.readings.map(amount => Volume(amount)))
}

// A gauge that has no estimator keeps every day.
pub fn without_days(gauge: Station, flows: [Volume], missing: [u8]) -> Readings {
  var readings = flows.map(flow => some(flow))
  if gauge.estimator is not none and not flows.is_empty() {
    for position in missing { readings[Int(position) % flows.size] = none }
  }

  readings
}

pub fn with_missing_days(valley: River, plan: Plan) -> List<Readings> {
  flows = readings_of(plan)
  List.filled_by(plan.size, at => without_days(valley.stations[at], flows[at], plan[at].missing))
}

pub type Edit = set(day: u8, flow: Amount) | add(Amount) | withdraw(Few)

pub fn edited(take readings: List<Volume>, edits: [Edit]) -> List<Volume> {
  for step in edits {
    match step {
      :set(day, flow) => if readings.size > 0 { readings[Int(day) % readings.size] = flow }
      :add(flow) => readings.push(flow)
      :withdraw(days) => readings.truncate(max(readings.size - days, 0))
    }
  }

  readings
}

// Plays the river a day at a time. Each reach is a queue of the water that's on its way, and a
// station stops for good when one of its queues has nothing for it.
pub fn play(valley: River, readings: [List<Volume>]) -> List<List<Figures>> {
  var reaches = valley.stations.map(station => List.filled(station.outlet?.travel else 0, 0))
  var records = valley.stations.map(_ => List<Figures>())
  last_day = readings.sum(list => list.size) + reaches.sum(queue => queue.size)
  for day in 0..=last_day {
    for at, station in valley.stations {
      var arriving = List<Int?>()
      if station.kind is :gauge { arriving.push(readings[at].get(day)) }
      for from, above in valley.stations {
        if above.outlet?.to == at { arriving.push(reaches[from].get(day)) }
      }

      if arriving.has(none) { continue }
      var flow = arriving.filter_map(amount => amount).sum(), stored = 0, supplied = 0
      if station.kind is :reservoir(lake) {
        stored = flow + (records[at].last()?.stored else lake.stored_at_start)
        flow = 0
        while stored > 0 and supplied < (lake.supply else 0) {
          stored -= 1
          supplied += 1
        }

        while stored > lake.capacity or (stored > 0 and flow < lake.release) {
          stored -= 1
          flow += 1
        }
      }

      reaches[at].push(flow)
      records[at].push(Figures { flow, stored, supplied })
    }
  }

  records
}

fn estimate(valley: River, gauge: Int, readings: [Volume?], day: Int) -> Volume {
  if readings[day] is some(flow) { return flow }
  Estimator { usual, hold, .. } = valley.stations[gauge].estimator else panic("it needs usual")
  for days_back in 1..=min(hold, day) {
    if readings[day - days_back] is some(flow) { return flow }
  }

  usual[(valley.start.plus_days(day) else panic("it's in the calendar")).month - 1]
}

// Readings that have no missing day.
pub fn complete(readings: [List<Volume>]) -> List<Readings> {
  readings.map(gauge => gauge.map(flow => some(flow)))
}

pub data Played { records: List<List<Figures>>, marks: List<List<Mark>> }

// A figure is marked if a drought or a flood on the missing days would change it. The flood is more
// than all the reservoirs could take in a day.
pub fn recalculate(valley: River, readings: [Readings]) -> Played {
  flows = List.filled_by(readings.size, at => {
    List.filled_by(readings[at].size, day => estimate(valley, at, readings[at], day))
  })

  records = play(valley, flows)
  var marks = records.map(record => record.map(_ => Mark {}))
  if not readings.any(gauge => gauge.has(none)) { return Played { records, marks } }

  var flood = 1
  for station in valley.stations {
    if station.kind is :reservoir(lake) {
      flood += lake.capacity + lake.release + (lake.supply else 0)
    }
  }

  for flow in [Volume(0), flood] {
    for at, record in play(valley, readings.map(gauge => gauge.map(reading => reading else flow))) {
      for day, other in record {
        if other.flow != records[at][day].flow { marks[at][day].flow = true }
        if other.stored != records[at][day].stored { marks[at][day].stored = true }
        if other.supplied != records[at][day].supplied { marks[at][day].supplied = true }
      }
    }
  }

  Played { records, marks }
}
