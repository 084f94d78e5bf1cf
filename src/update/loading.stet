// Takes up a river, from the days that were last accepted for its gauges.
part of update

// Starts from the readings that were last accepted. Any days that those lack, up to their last,
// are filled in, so that they're part of the river and not a correction. No station file is
// trusted, since a crash or a change to the river may have left it behind. Fails with a Hold on the
// first gauge that's in the way.
pub fn Updater.load(folder: io.Folder, take valley: River) -> Updater {
  // So a start that's held back changes nothing.
  claim never uses files except [files.read, io.Folder.sync]

  claim if succeeds { result.marked.figures.river == old valley }
  claim if succeeds {
    every at in 0..result.marked.marks.size { result.stale.has(at) }
  }

  claim if succeeds {
    last outputs.read_owed_reports returned owed and result.owed == owed
  }

  // Wherever the start is, no accepted or withdrawn day is lost, moved or replaced with what the
  // files say now.
  claim before inputs.read_gauge(_, _, start, _) { start == (old valley).start }
  claim if succeeds {
    every at, station in (old valley).stations {
      station.kind is not :gauge or any outputs.read_accepted(_, name) returned saved {
        name == station.name
          and keeps(
            saved.accepted,
            (old valley).start,
            result.set_aside[at],
            result.marked.readings[at],
          )
          and recalls(
            saved,
            station,
            (old valley).start,
            result.withdrawn[at],
            result.marked.readings[at],
          )
          and result.extended.has(at)
            == lacks_a_day(saved.accepted, (old valley).start, result.marked.readings[at].size)
      }
    }
  }

  // A gauge only needs `usual` for an accepted missing day from the start on.
  claim if fails Hold { gauge, cause: :needs_usual(_) } {
    last outputs.read_accepted(_, name) returned saved
      and name == gauge
      and (any station in (old valley).stations {
        station.name == name and station.estimator is none
      })
      and any kept in saved.accepted.days {
        kept.flow is none and kept.day >= day_of((old valley).start)
      }
  }

  // Only a gauge whose accepted readings lack a day, or end in one that's missing, can hold the
  // start back.
  claim if fails Hold { cause: :lacks_days(..) | :ends_missing(..), .. } { fill_in failed _ }
  claim before fill_in(_, gauge, start, _, known, _) {
    last outputs.read_accepted(_, name) returned saved
      and name == gauge
      and kept_days.have_states(saved.accepted.days, start, known)
  }

  outputs.sync_earlier_saves(folder)
  var readings = valley.stations.map(_ => List<Volume?>())
  var set_aside = valley.stations.map(_ => Accepted.new()), extended = List<Size>()
  var withdrawn = valley.stations.map(_ => Withdrawn.new())
  for at, station in valley.stations {
    invariant every done in extended { done < at and is_gauge(valley, done) }
    invariant every done in 0..at {
      valley.stations[done].kind is not :gauge
        or any outputs.read_accepted(_, gauge) returned earlier {
          gauge == valley.stations[done].name
            and keeps(earlier.accepted, valley.start, set_aside[done], readings[done])
            and recalls(
              earlier,
              valley.stations[done],
              valley.start,
              withdrawn[done],
              readings[done],
            )
            and extended.has(done)
              == lacks_a_day(earlier.accepted, valley.start, readings[done].size)
        }
    }

    Station { name, kind, estimator, .. } = station
    if kind is not :gauge { continue }
    saved = outputs.read_accepted(folder, name) catch damage {
      fail Hold { gauge: name, cause: :damaged(damage.message) }
    }

    set_aside[at] = saved.accepted.before(valley.start)
    known = kept_days.states_since(saved.accepted.days, valley.start)
    if estimator is none and known.find(:missing) is some(day) {
      fail Hold { gauge: name, cause: :needs_usual(valley.date(day)) }
    }

    remembered = saved.withdrawn.without_long_runs()
    withdrawn[at] = remembered.without_returned(valley.start, known.size)
    leeway = saved.leeway(estimator, valley.start)
    last_flows = remembered.returnable(station, valley.start)
    readings[at] = fill_in(folder, name, valley.start, leeway, known, last_flows) catch reason {
      if known.last() is some(:missing) {
        fail Hold { gauge: name, cause: :ends_missing(valley.start, reason) }
      }

      fail Hold { gauge: name, cause: :lacks_days(valley.start, reason) }
    }

    prove recalls(saved, station, valley.start, withdrawn[at], readings[at])
    if known.has(:not_kept) { extended.push(at) }
  }

  var stale = Set<Size>()
  for at in 0..valley.stations.size { stale.add(at) }
  owed = outputs.read_owed_reports(folder)
  Updater {
    marked: MarkedBasin.calculate(valley, readings),
    set_aside,
    withdrawn,
    stale,
    extended,
    owed,
  }
}

// Each of the saved readings is either set aside or among the flows, which end with the last one.
spec fn keeps(saved: Accepted, start: time.Date, set_aside: Accepted, flows: [Volume?]) -> Bool {
  first = day_of(start)
  set_aside.days == saved.days.filter(kept => kept.day < first)
    and (every kept in saved.days {
      kept.day < first or (kept.day - first < flows.size and flows[kept.day - first] == kept.flow)
    })
    and (flows.size == 0 or has_day(saved.days, first + flows.size - 1))
}

// Each withdrawn day is still remembered, or else is among the flows with the one that it last had,
// unless it's in a long run of missing ones. Those are forgotten.
spec fn recalls(
  saved: History,
  gauge: Station,
  start: time.Date,
  withdrawn: Withdrawn,
  flows: [Volume?],
) -> Bool {
  every kept in saved.withdrawn.days {
    day = kept.day - day_of(start)
    if saved.withdrawn.is_in_long_run(kept.day) {
      not withdrawn.days.has(kept)
    } else if 0 <= day < flows.size {
      has_day(saved.accepted.days, kept.day)
        or flows[day] == kept.flow
        or not can_return(gauge, kept)
    } else {
      withdrawn.days.has(kept)
    }
  }
}

// One of the first `count` days from the start has no saved reading.
spec fn lacks_a_day(saved: Accepted, start: time.Date, count: Int) -> Bool {
  any day in 0..count { not has_day(saved.days, day_of(start) + day) }
}

// The gauge's files have to give the days that aren't known. One that was withdrawn takes the flow
// that it last had, so that a difference is still a correction. The files also have to be usable if
// the last known day is missing, since only a delivery can end the record at a reading again.
fn fill_in(
  folder: io.Folder,
  gauge: Str,
  start: time.Date,
  leeway: Leeway,
  known: [DayState],
  withdrawn: [DayState],
) -> Readings {
  claim if succeeds { has_known(result, known) }
  claim succeeds
    == ((every day, state in known {
      state is not :not_kept or (last inputs.read_gauge returned all and day < all.size)
    }) and (known.last() is not some(:missing) or inputs.read_gauge returned _))

  claim if succeeds {
    every day, state in known {
      state is not :not_kept
        or (last inputs.read_gauge(_, name, _, _) returned all
          and name == gauge
          and day < all.size
          and if day < withdrawn.size and withdrawn[day] is not :not_kept {
            withdrawn[day].is_kept_as(result[day])
          } else {
            result[day] == all[day]
          })
    }
  }

  var delivered = List<Volume?>()
  if known.has(:not_kept) or known.last() is some(:missing) {
    delivered = inputs.read_gauge(folder, gauge, start, leeway)
  }

  if known.find_last_where(state => state is :not_kept) is some(day) and delivered.size <= day {
    missing = start.plus_days(delivered.size) else panic("it's before an accepted day")
    fail Refusal.unusable("they have no reading for {missing}")
  }

  List.filled_by(known.size, day => match known[day] {
    :reading(flow) => some(flow)
    :missing => none
    :not_kept => returning_flow(withdrawn, delivered, day)
  })
}

// Each flow that's known is on its own day.
spec fn has_known(flows: [Volume?], known: [DayState]) -> Bool {
  flows.size == known.size
    and every day, state in known { state is :not_kept or state.is_kept_as(flows[day]) }
}

// The gauges whose files `load` took earlier days from.
pub fn Updater.extended_gauges(self) -> List<Text> { @extended.map(at => Text(@name(at))) }
