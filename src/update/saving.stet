// Saves what the rounds have changed, and publishes it. The writes are ordered so that the next run
// can finish an update that's cut short at any point.
part of update

// Makes the reported changes take effect. From then on their reports are owed to the log.
fn Updater.commit(edit self, folder: io.Folder, reports: [Report]) {
  claim if succeeds {
    (every made in reports { is_accepted(@marked, @set_aside, @withdrawn, made.gauge) })
      and every at in old @extended { is_accepted(@marked, @set_aside, @withdrawn, at) }
  }

  if reports.is_empty() and @extended.is_empty() { return }
  owed = @owed + reports.map(made => made.text)
  if not owed.is_empty() { outputs.save_unlogged(folder, @unlogged(reports)) }
  @accept(folder, reports.map(made => made.gauge).sorted())
  @extended.clear()
  @owed = owed
}

fn Updater.unlogged(self, reports: [Report]) -> Unlogged {
  claim every text in @owed { result.has(text) }
  claim every made in reports { result.has(made.text) }

  pending = reports.map(made => Pending {
    report: made.text,
    gauge: @name(made.gauge),
    checksum: unlogged.checksum(@history(made.gauge).format()),
  })

  Unlogged { owed: @owed, pending }
}

// Each gauge's files were compared on top of those before it in the river, so they have to take
// effect in that order. A gauge that has two reports is saved once.
fn Updater.accept(self, folder: io.Folder, changed: [Size]) {
  claim before outputs.save_accepted(_, name, saved) {
    any at in changed + @extended {
      is_history_of(@marked, @set_aside, @withdrawn, at, name, saved)
    }
  }

  claim if succeeds {
    (every at in changed { is_accepted(@marked, @set_aside, @withdrawn, at) })
      and every at in @extended { is_accepted(@marked, @set_aside, @withdrawn, at) }
  }

  for position, at in changed {
    if not changed[..position].has(at) { outputs.save_accepted(folder, @name(at), @history(at)) }
  }

  for at in @extended {
    if not changed.has(at) { outputs.save_accepted(folder, @name(at), @history(at)) }
  }
}

// The reports are removed last, so after a crash one may be logged twice but is never left out.
fn Updater.publish(edit self, folder: io.Folder) {
  claim identical(self, Updater { ..old self, stale: @stale, owed: @owed })

  // Only the stale stations are saved, and each with its own figures.
  claim before outputs.save_station(_, name, text) {
    any at in old @stale { is_file_of(old @marked, at, name, text) }
  }

  claim before outputs.append_to_log(_, _) { not (old @owed).is_empty() }
  claim before outputs.remove_unlogged(_) {
    not (old @owed).is_empty() and every text in old @owed { is_logged(text) }
  }

  claim if succeeds {
    @stale.is_empty()
      and (every at in old @stale { is_published(@marked, at) })
      and every text in old @owed { is_logged(text) }
  }

  var written = List<Text>()
  for at in @stale.keys().sorted() {
    if outputs.save_station(folder, @name(at), @file_text(at)) { written.push(@name(at)) }
  }

  @stale.clear()
  reports = replace(edit @owed, [])
  if not reports.is_empty() {
    outputs.append_to_log(folder, reports)
    outputs.remove_unlogged(folder)
  }

  Console.print(reports.join("") + summary(written))
}

fn Updater.file_text(self, station: Size) -> Text {
  claim is_file_of(@marked, station, @name(station), result)

  figures = @marked.figures
  station_file.format(figures.river, station, figures.records[station], @marked.marks[station])
}

fn summary(written: [Text]) -> Text {
  if written.is_empty() { "No station file changed." } else { "Wrote {written.join(", ")}." }
}

// This is the station's name, and the text of its figures and their marks.
spec fn is_file_of(marked: MarkedBasin, at: Int, name: [u8], text: [u8]) -> Bool {
  0 <= at < marked.marks.size
    and name == marked.figures.river.stations[at].name
    and text == station_file.text_of(
      marked.figures.river.start,
      marked.figures.records[at],
      marked.marks[at],
      station_file.columns_of(marked.figures.river, at),
    )
}

// The station's file has been given these figures, or was found to have them.
spec fn is_published(marked: MarkedBasin, at: Int) -> Bool {
  any outputs.save_station(_, name, text) returned _ { is_file_of(marked, at, name, text) }
}

// This is the gauge's name, its readings together with those that were set aside, and its
// withdrawn days.
spec fn is_history_of(
  marked: MarkedBasin,
  set_aside: [Accepted],
  withdrawn: [Withdrawn],
  at: Int,
  name: [u8],
  saved: History,
) -> Bool {
  0 <= at < min(marked.marks.size, min(set_aside.size, withdrawn.size))
    and name == marked.figures.river.stations[at].name
    and saved.accepted.revises(set_aside[at], marked.figures.river.start, marked.readings[at])
    and saved.withdrawn == withdrawn[at]
}

spec fn is_accepted(
  marked: MarkedBasin,
  set_aside: [Accepted],
  withdrawn: [Withdrawn],
  at: Int,
) -> Bool {
  any outputs.save_accepted(_, name, saved) returned _ {
    is_history_of(marked, set_aside, withdrawn, at, name, saved)
  }
}

// The report is on disk, for the next run to log if this one can't.
spec fn is_kept(report: Text) -> Bool {
  last outputs.save_unlogged(_, reports) returned _ and reports.has(report)
}

spec fn is_logged(report: Text) -> Bool {
  any outputs.append_to_log(_, reports) returned _ { reports.has(report) }
}

// That's so of the reports that were owed, and of all that the rounds have made so far.
spec fn are_all_kept(owed: [Text]) -> Bool {
  (every text in owed { is_kept(text) })
    and (after Updater.add_round returned reports {
      every made in reports { is_kept(made.text) }
    })
    and (after Updater.correct_round returned reports {
      every made in reports { is_kept(made.text) }
    })
    and after Updater.withdraw_round returned reports {
      every made in reports { is_kept(made.text) }
    }
}

spec fn are_all_logged(owed: [Text]) -> Bool {
  (every text in owed { is_logged(text) })
    and (after Updater.add_round returned reports {
      every made in reports { is_logged(made.text) }
    })
    and (after Updater.correct_round returned reports {
      every made in reports { is_logged(made.text) }
    })
    and after Updater.withdraw_round returned reports {
      every made in reports { is_logged(made.text) }
    }
}
