// A river together with the figures of all its stations.
import ./reservoir { Figures, Volume }
import ./river { River }
import ./routing { Record, Route }

pub type Basin { pub readonly river: River, pub readonly records: List<Record> }

// The complete recalculation. `readings` has a list for each station, of which only the gauges'
// are used.
pub fn Basin.calculate(take valley: River, readings: [List<Volume>]) -> Basin {
  require readings.size == valley.stations.size

  var records = List<Record>()
  for at, station in valley.stations {
    var record: Record = []
    if station.kind is :gauge {
      record = readings[at].map(flow => Figures { flow })
    } else {
      Route.of(valley, at).extend(records, edit record)
    }

    records.push(record)
  }

  Basin { river: valley, records }
}
