// A basin whose gauges may have missing days, with a mark on each figure that rests on one.
//
// More water at a gauge never makes any figure smaller. So the river is also worked out with no
// flow on the missing days, and with the largest, and a figure is marked where those two differ.
part marked_basin_proofs

import ./basin { Basin, Impact }
import ./estimates { Readings }
import ./marks { Mark, MarkChange, mark_on }
import ./reservoir { Figures, Volume }
import ./river { River }
import ./routing

data Bounds { least: Basin, most: Basin }

pub type MarkedBasin {
  pub readonly figures: Basin,
  // If no gauge has an estimator, each station's list is empty and there are no bounds to keep.
  pub readonly marks: List<List<Mark>>,
  bounds: Bounds?,
  // Each gauge's readings, which `readings_of` works out from its figures and marks.
  pub readonly readings: ProofOnly<List<Readings>>,
}
  claim @readings.size == @figures.records.size and @marks.size == @figures.records.size
  claim every at, station in @figures.river.stations {
    if station.kind is :gauge {
      has_estimates(@figures.river, at, @readings[at], @figures.records[at])
    }
  }
  claim (@bounds is none) == every station in @figures.river.stations { station.estimator is none }
  claim match @bounds {
    none => every list in @marks { list.size == 0 }
    some(bounds) => bounds.are_for(@figures.river, @readings) and bounds.give(@marks)
  }

// A day with a reading has that flow, and only an estimator gives one to any other.
spec fn has_estimates(valley: River, gauge: Int, readings: [Volume?], record: [Figures]) -> Bool {
  0 <= gauge < valley.stations.size
    and record.size == readings.size
    and every day, figures in record {
      figures.stored == 0 and figures.supplied == 0 and match readings[day] {
        some(flow) => figures.flow == flow
        none => valley.stations[gauge].estimator is some(estimator)
          and figures.flow == estimator.flow_on(valley.start, readings, day)
      }
    }
}

spec fn is_filled(record: [Figures], readings: [Volume?], flow: Volume) -> Bool {
  record.size == readings.size and every day, figures in record {
    figures.stored == 0 and figures.supplied == 0 and figures.flow == (readings[day] else flow)
  }
}

spec fn Bounds.are_for(self, valley: River, readings: [Readings]) -> Bool {
  @least.river == valley
    and @most.river == valley
    and readings.size == valley.stations.size
    and every at, station in valley.stations {
      if station.kind is :gauge {
        is_filled(@least.records[at], readings[at], 0)
          and is_filled(@most.records[at], readings[at], Int.max_value())
      }
    }
}

spec fn Bounds.give(self, all: [List<Mark>]) -> Bool {
  all.size == @least.records.size and all.size == @most.records.size and every at in 0..all.size {
    marks.are_between(all[at], @least.records[at], @most.records[at])
  }
}

pub spec fn MarkedBasin.is_same_at(self, other: MarkedBasin, at: Int) -> Bool {
  0 <= at < min(@marks.size, other.marks.size)
    and @figures.records[at] == other.figures.records[at]
    and @marks[at] == other.marks[at]
}

// The flows, with an estimate for each missing day.
fn estimated(valley: River, gauge: Size, readings: [Volume?]) -> List<Volume> {
  claim every record: List<Figures> {
    if routing.has_readings(record, result) { has_estimates(valley, gauge, readings, record) }
  }

  match valley.stations[gauge].estimator {
    some(estimator) => estimator.flows(valley.start, readings)
    none => readings.map(reading => reading else panic("only an estimator allows a missing day"))
  }
}

fn filled(readings: [Volume?], flow: Volume) -> List<Volume> {
  readings.map(reading => reading else flow)
}

// The complete recalculation. `readings` has a list for each station, of which only the gauges'
// are used.
pub fn MarkedBasin.calculate(take valley: River, readings: [Readings]) -> MarkedBasin {
  require readings.size == valley.stations.size

  claim result.figures.river == old valley and result.readings == readings

  flows = List.filled_by(readings.size, at => estimated(valley, at, readings[at]))
  figures = Basin.calculate(valley, flows)
  if valley.stations.all(station => station.estimator is none) {
    no_marks = readings.map(_ => List<Mark>())
    return MarkedBasin { figures, marks: no_marks, bounds: none, readings: proof_only(readings) }
  }

  least = Basin.calculate(valley, readings.map(gauge => filled(gauge, 0)))
  most = Basin.calculate(valley, readings.map(gauge => filled(gauge, Int.max_value())))
  proof basin.grows_with_gauges(least, most)
  MarkedBasin {
    figures,
    marks: List.filled_by(readings.size, at => marks.between(least.records[at], most.records[at])),
    bounds: Bounds { least, most },
    readings: proof_only(readings),
  }
}

// Whatever corrections a basin has had, its figures and marks equal a complete recalculation.
pub proof fn equals_recalculation(marked: MarkedBasin, readings: [Readings]) {
  require readings == marked.readings

  claim if MarkedBasin.calculate(marked.figures.river, readings) returns fresh {
    every at in 0..readings.size { marked.is_same_at(fresh, at) }
  }

  if MarkedBasin.calculate(marked.figures.river, readings) returns fresh {
    same_readings_same_basin(marked, fresh)
  }
}

// `other` is the same river with the same readings, and any flows at all on the missing days.
pub spec fn MarkedBasin.could_be(self, other: Basin) -> Bool {
  other.river == @figures.river and every at, station in other.river.stations {
    if station.kind is :gauge {
      other.records[at].size == @readings[at].size and every day, figures in other.records[at] {
        figures.stored == 0
          and figures.supplied == 0
          and (@readings[at][day] is not some(flow) or figures.flow == flow)
      }
    }
  }
}

// A figure that isn't marked would be the same whatever the missing days' flows were.
pub proof fn unmarked_is_certain(marked: MarkedBasin, other: Basin, at: Int) {
  require marked.could_be(other) and 0 <= at < marked.marks.size

  claim other.records[at].size == marked.figures.records[at].size
  claim every day, figures in marked.figures.records[at] {
    mark = mark_on(marked.marks[at], day)
    (mark.flow or other.records[at][day].flow == figures.flow)
      and (mark.stored or other.records[at][day].stored == figures.stored)
      and (mark.supplied or other.records[at][day].supplied == figures.supplied)
  }

  match marked.bounds {
    some(bounds) => {
      lies_between(marked, bounds, other)
      lies_between(marked, bounds, marked.figures)
    }
    none => {
      basin.grows_with_gauges(other, marked.figures)
      basin.grows_with_gauges(marked.figures, other)
    }
  }
}

// A figure is only marked if some other flows on the missing days would change it.
pub proof fn marked_is_uncertain(marked: MarkedBasin, at: Int, day: Int) {
  require 0 <= at < marked.marks.size and 0 <= day < marked.figures.records[at].size

  spec figures = marked.figures.records[at][day]
  claim if mark_on(marked.marks[at], day).flow {
    any other: Basin {
      marked.could_be(other)
        and other.records[at].get(day) is some(found)
        and found.flow != figures.flow
    }
  }

  claim if mark_on(marked.marks[at], day).stored {
    any other: Basin {
      marked.could_be(other)
        and other.records[at].get(day) is some(found)
        and found.stored != figures.stored
    }
  }

  claim if mark_on(marked.marks[at], day).supplied {
    any other: Basin {
      marked.could_be(other)
        and other.records[at].get(day) is some(found)
        and found.supplied != figures.supplied
    }
  }

  // The two bounds differ there, so one of them differs from the published figure.
  if marked.bounds is some(bounds) {
    prove marked.could_be(bounds.least) and marked.could_be(bounds.most)
  }
}

// A station whose file has no column for marks has none to show.
pub proof fn every_mark_is_shown(marked: MarkedBasin, at: Int) {
  require 0 <= at < marked.marks.size and not marked.figures.river.is_marked(at)

  claim every mark in marked.marks[at] { not mark.flow and not mark.stored and not mark.supplied }

  if marked.bounds is some(bounds) {
    basin.same_apart_from_estimators(bounds.least, bounds.most, marked.marks.size)
  }
}

// A station that has no supply never has one to show, mark or report.
pub proof fn only_towns_draw(marked: MarkedBasin, at: Int) {
  require 0 <= at < marked.marks.size and not marked.figures.river.stations[at].kind.has_supply()

  claim every figures in marked.figures.records[at] { figures.supplied == 0 }
  claim every mark in marked.marks[at] { not mark.supplied }
}

// A gauge's flow is marked on just its missing days.
pub fn MarkedBasin.readings_of(self, gauge: Size) -> Readings {
  require @figures.river.stations[gauge].kind is :gauge
  claim result == @readings[gauge]

  record = @figures.records[gauge]
  List.filled_by(record.size, day => {
    if @bounds is not none and @marks[gauge][day].flow { none } else { some(Int(record[day].flow)) }
  })
}

// A station whose marks a correction changed.
pub data Remarked { station: Size, changes: List<MarkChange> }

// What a correction did to the figures, and to their marks.
pub data Effects { impacts: List<Impact>, remarked: List<Remarked> = [] }

pub fn Effects.is_empty(self) -> Bool { @impacts.is_empty() and @remarked.is_empty() }

pub spec fn Effects.alters(self, station: Int) -> Bool {
  (any impact in @impacts { impact.station == station and not impact.revision.is_empty() })
    or any found in @remarked { found.station == station }
}

// Nothing has changed at the station until the gauge's water of day `first` gets to it, if it does.
spec fn is_spared(was: MarkedBasin, now: MarkedBasin, gauge: Int, first: Int, at: Int) -> Bool {
  basin.is_spared(was.figures, now.figures, gauge, first, at)
    and match was.figures.river.travel_time(gauge, at) {
      none => now.marks[at] == was.marks[at]
      some(days) => every day in 0..first + days {
        mark_on(now.marks[at], day) == mark_on(was.marks[at], day)
      }
    }
}

// The list has every change to the marks, and no others.
spec fn lists_changes(remarked: [Remarked], was: [List<Mark>], now: [List<Mark>]) -> Bool {
  was.size == now.size
    and (every found in remarked {
      found.station < now.size
        and found.changes.size > 0
        and marks.lists_differences(found.changes, was[found.station], now[found.station])
    })
    and every at in 0..now.size {
      marks.lists_differences([], was[at], now[at]) or any found in remarked { found.station == at }
    }
}

// Gives a gauge these readings.
pub fn MarkedBasin.correct(edit self, gauge: Size, readings: [Volume?]) -> Effects {
  require gauge < @marks.size and @figures.river.stations[gauge].kind is :gauge

  spec was = old self
  claim @figures.river == was.figures.river and @readings[gauge] == readings
  claim every other in 0..@readings.size {
    other == gauge or @readings[other] == was.readings[other]
  }

  // Nothing changes off the gauge's way downstream, or before the first changed day's water
  // arrives.
  claim every first: Size {
    if was.readings[gauge].first_items(first) == readings.first_items(first) {
      every at in 0..@marks.size { is_spared(was, self, gauge, first, at) }
    }
  } by {
    spares_stations(was, self, gauge, first)
  }

  // Any other readings have an effect, even if the flows are the same, and the same ones have none.
  claim result.is_empty() == (was.readings[gauge] == readings)
  claim every at in 0..@marks.size { @is_same_at(was, at) or result.alters(at) }

  // The result has every difference that was made to the figures and the marks, and no others.
  claim every impact in result.impacts {
    impact.station < @marks.size
      and impact.revision.describes(
        was.figures.records[impact.station],
        @figures.records[impact.station],
      )
  }

  claim every at in 0..@marks.size {
    @figures.records[at] == was.figures.records[at]
      or any impact in result.impacts { impact.station == at }
  }

  claim lists_changes(result.remarked, was.marks, @marks)

  // The impacts follow the river from the gauge, and leave no station out on the way.
  claim if result.impacts.first() is some(impact) { impact.station == gauge }
  claim every at in 1..result.impacts.size {
    @figures.river.stations[result.impacts[at - 1].station].outlet?.to == result.impacts[at].station
  }

  @readings = proof_only(@readings[..gauge] + [readings] + @readings[gauge + 1..])
  impacts = @figures.correct(gauge, estimated(@figures.river, gauge, readings))
  edit bounds = @bounds else return Effects { impacts }
  remarked = bounds.correct(edit @marks, gauge, readings)
  proof marks_match_figures(was)
  proof marks_match_figures(self)
  prove if was.readings[gauge] == readings { remarked.is_empty() and impacts.is_empty() } by {
    same_readings_same_basin(was, self)
  }

  Effects { impacts, remarked }
}

// Corrects both of the bounds, and the marks that they give.
fn Bounds.correct(
  edit self,
  edit all: List<List<Mark>>,
  gauge: Size,
  readings: [Volume?],
) -> List<Remarked> {
  proved require @give(all)
  proved require @least.river == @most.river and every at, station in @least.river.stations {
    if station.kind is :gauge { routing.is_at_most(@least.records[at], @most.records[at]) }
  }

  spec was = old self
  claim @give(all) and lists_changes(result, old all, all)
  claim @least.river == was.least.river and @most.river == was.most.river
  claim is_filled(@least.records[gauge], readings, 0)
    and is_filled(@most.records[gauge], readings, Int.max_value())
  claim every other, station in @least.river.stations {
    if station.kind is :gauge and other != gauge {
      @least.records[other] == was.least.records[other]
        and @most.records[other] == was.most.records[other]
    }
  }

  lows = @least.correct(gauge, filled(readings, 0))
  highs = @most.correct(gauge, filled(readings, Int.max_value()))
  proof basin.grows_with_gauges(@least, @most)
  remark(edit all, self, lows + highs, proof_only(was))
}

// The list has each day on which one of the bounds changed, and every station that changed at all.
spec fn has_moves(moved: [Impact], was: Bounds, now: Bounds, at: Int) -> Bool {
  0 <= at < min(was.least.records.size, was.most.records.size)
    and at < min(now.least.records.size, now.most.records.size)
    and (every impact in moved {
      impact.station != at
        or impact.revision.describes(was.least.records[at], now.least.records[at])
        or impact.revision.describes(was.most.records[at], now.most.records[at])
    })
    and is_listed(moved, at, was.least.records[at], now.least.records[at])
    and is_listed(moved, at, was.most.records[at], now.most.records[at])
}

spec fn is_listed(moved: [Impact], at: Int, was: [Figures], now: [Figures]) -> Bool {
  was == now or any impact in moved { impact.station == at and impact.revision.describes(was, now) }
}

// `moved` is what a correction did to both of the bounds.
fn remark(
  edit all: List<List<Mark>>,
  bounds: Bounds,
  moved: [Impact],
  was: ProofOnly<Bounds>,
) -> List<Remarked> {
  proved require was.give(all) and every at in 0..all.size { has_moves(moved, was, bounds, at) }
  proved require bounds.least.records.size == all.size and bounds.most.records.size == all.size
  proved require every at in 0..all.size {
    bounds.least.records[at].size == bounds.most.records[at].size
  }

  claim bounds.give(all) and lists_changes(result, old all, all)

  reached = Set.of(moved.map(impact => impact.station))
  var remarked = List<Remarked>()
  for station in 0..all.size {
    invariant every later in station..all.size { all[later] == (old all)[later] }

    invariant every found in remarked { found.station < station }

    if not reached.has(station) { continue }
    changes = marks.revise(
      edit all[station],
      bounds.least.records[station],
      bounds.most.records[station],
      changed_days(moved, station),
    )
    if not changes.is_empty() { remarked.push(Remarked { station, changes }) }
  }

  remarked
}

fn changed_days(impacts: [Impact], station: Size) -> List<Size> {
  claim every day: Size {
    result.has(day) == any impact in impacts {
      impact.station == station and any change in impact.revision.changes { change.day == day }
    }
  }

  var days = List<Size>()
  for impact in impacts {
    if impact.station == station {
      days.extend(impact.revision.changes.map(change => change.day))
    }
  }

  days.sort()
  days
}
