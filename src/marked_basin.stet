// A basin whose gauges may have missing days, with a mark on each figure that rests on one.
//
// More water at a gauge never makes any figure smaller. So the river is also worked out with no
// flow on the missing days, and with the largest, and a figure is marked where those two differ.
import ./basin { Basin, Impact }
import ./estimates { Readings }
import ./marks { Mark, MarkChange }
import ./reservoir { Figures, Volume }
import ./river { River }

data Bounds { least: Basin, most: Basin }

pub type MarkedBasin {
  pub readonly figures: Basin,
  // If no gauge has an estimator, each station's list is empty and there are no bounds to keep.
  pub readonly marks: List<List<Mark>>,
  bounds: Bounds?,
  // Each gauge's readings, which `readings_of` works out from its figures and marks.
  pub readonly readings: ProofOnly<List<Readings>>,
}

pub spec fn MarkedBasin.is_same_at(self, other: MarkedBasin, at: Int) -> Bool {
  0 <= at < min(@marks.size, other.marks.size)
    and @figures.records[at] == other.figures.records[at]
    and @marks[at] == other.marks[at]
}

// The flows, with an estimate for each missing day.
fn estimated(valley: River, gauge: Size, readings: [Volume?]) -> List<Volume> {
  match valley.stations[gauge].estimator {
    some(estimator) => estimator.flows(valley.start, readings)
    none => readings.map(reading => reading else panic("only an estimator allows a missing day"))
  }
}

fn filled(readings: [Volume?], flow: Volume) -> List<Volume> {
  readings.map(reading => reading else flow)
}

// The complete recalculation. `readings` has a list for each station, of which only the gauges'
// are used.
pub fn MarkedBasin.calculate(take valley: River, readings: [Readings]) -> MarkedBasin {
  require readings.size == valley.stations.size

  flows = List.filled_by(readings.size, at => estimated(valley, at, readings[at]))
  figures = Basin.calculate(valley, flows)
  if valley.stations.all(station => station.estimator is none) {
    no_marks = readings.map(_ => List<Mark>())
    return MarkedBasin { figures, marks: no_marks, bounds: none, readings: proof_only(readings) }
  }

  least = Basin.calculate(valley, readings.map(gauge => filled(gauge, 0)))
  most = Basin.calculate(valley, readings.map(gauge => filled(gauge, Int.max_value())))
  MarkedBasin {
    figures,
    marks: List.filled_by(readings.size, at => marks.between(least.records[at], most.records[at])),
    bounds: Bounds { least, most },
    readings: proof_only(readings),
  }
}

// A gauge's flow is marked on just its missing days.
pub fn MarkedBasin.readings_of(self, gauge: Size) -> Readings {
  record = @figures.records[gauge]
  List.filled_by(record.size, day => {
    if @bounds is not none and @marks[gauge][day].flow { none } else { some(Int(record[day].flow)) }
  })
}

// A station whose marks a correction changed.
pub data Remarked { station: Size, changes: List<MarkChange> }

// What a correction did to the figures, and to their marks.
pub data Effects { impacts: List<Impact>, remarked: List<Remarked> = [] }

pub fn Effects.is_empty(self) -> Bool { @impacts.is_empty() and @remarked.is_empty() }

pub spec fn Effects.alters(self, station: Int) -> Bool {
  (any impact in @impacts { impact.station == station and not impact.revision.is_empty() })
    or any found in @remarked { found.station == station }
}

// Gives a gauge these readings.
pub fn MarkedBasin.correct(edit self, gauge: Size, readings: [Volume?]) -> Effects {
  @readings = proof_only(@readings[..gauge] + [readings] + @readings[gauge + 1..])
  impacts = @figures.correct(gauge, estimated(@figures.river, gauge, readings))
  edit bounds = @bounds else return Effects { impacts }
  moved = bounds.least.correct(gauge, filled(readings, 0))
    + bounds.most.correct(gauge, filled(readings, Int.max_value()))
  Effects { impacts, remarked: remark(edit @marks, bounds, moved) }
}

// `moved` is what a correction did to both of the bounds.
fn remark(edit all: List<List<Mark>>, bounds: Bounds, moved: [Impact]) -> List<Remarked> {
  var remarked = List<Remarked>()
  for station in Set.of(moved.map(impact => impact.station)) {
    changes = marks.revise(
      edit all[station],
      bounds.least.records[station],
      bounds.most.records[station],
      changed_days(moved, station),
    )
    if not changes.is_empty() { remarked.push(Remarked { station, changes }) }
  }

  remarked
}

fn changed_days(impacts: [Impact], station: Size) -> List<Size> {
  var days = List<Size>()
  for impact in impacts {
    if impact.station == station {
      days.extend(impact.revision.changes.map(change => change.day))
    }
  }

  days.sort()
  days
}
