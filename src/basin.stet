// A river together with the figures of all its stations.
import ./reservoir { Figures, Volume }
import ./river { River }
import ./routing { Record, Revision, Route }

pub type Basin { pub readonly river: River, pub readonly records: List<Record> }

// The complete recalculation. `readings` has a list for each station, of which only the gauges'
// are used.
pub fn Basin.calculate(take valley: River, readings: [List<Volume>]) -> Basin {
  require readings.size == valley.stations.size

  var records = List<Record>()
  for at, station in valley.stations {
    var record: Record = []
    if station.kind is :gauge {
      record = readings[at].map(flow => Figures { flow })
    } else {
      Route.of(valley, at).extend(records, edit record)
    }

    records.push(record)
  }

  Basin { river: valley, records }
}

// A station that a correction reached.
pub data Impact { station: Size, revision: Revision }

// Gives a gauge these readings, and carries the differences downstream for as long as they alter a
// flow. Returns the stations that they reached, from the gauge down, which is none of them if the
// readings are the same as before.
pub fn Basin.correct(edit self, gauge: Size, readings: [Volume]) -> List<Impact> {
  require gauge < @river.stations.size and @river.stations[gauge].kind is :gauge

  var impacts = List<Impact>()
  var station = gauge, revision = routing.revise_gauge(edit @records[gauge], readings)
  if revision.is_empty() { return impacts }
  loop {
    impacts.push(Impact { station, revision })
    reach = @river.stations[station].outlet else return impacts
    arrivals = revision.arrivals(reach.travel)
    if arrivals.is_empty() and revision.old_size == revision.new_size { return impacts }

    station = reach.to
    route = Route.of(@river, station)
    revision = route.revise(@records[..station], edit @records[station], arrivals)
  }
}
