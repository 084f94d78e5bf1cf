// Which of a station's figures rest on missing days.
import ./reservoir { Figures }

// Whether a day's flow, its stored volume and what its town drew are estimated.
pub data Mark { flow: Bool = false, stored: Bool = false, supplied: Bool = false }

// `least` and `most` are the lowest and the highest that the day's figures could be.
pub fn Mark.between(least: Figures, most: Figures) -> Mark {
  Mark {
    flow: least.flow != most.flow,
    stored: least.stored != most.stored,
    supplied: least.supplied != most.supplied,
  }
}

pub spec fn are_between(marks: [Mark], least: [Figures], most: [Figures]) -> Bool {
  marks.size == least.size
    and marks.size == most.size
    and every day, mark in marks { mark == Mark.between(least[day], most[day]) }
}

pub fn between(least: [Figures], most: [Figures]) -> List<Mark> {
  require least.size == most.size
  claim are_between(result, least, most)

  List.filled_by(least.size, day => Mark.between(least[day], most[day]))
}

// A day that isn't known has no mark.
pub spec fn mark_on(marks: [Mark], day: Int) -> Mark { marks.get(day) else Mark {} }

// A day whose mark a correction changed, or that it added with a mark.
pub data MarkChange { day: Size, was: Mark, now: Mark }

// The changes are exactly the days of `now` whose marks differ.
pub spec fn lists_differences(changes: [MarkChange], was: [Mark], now: [Mark]) -> Bool {
  (every change in changes {
    change.day < now.size
      and change.was == mark_on(was, change.day)
      and change.now == now[change.day]
      and change.was != change.now
  })
    and every day, mark in now {
      mark == mark_on(was, day) or any change in changes { change.day == day }
    }
}

// Brings a station's marks up to date. `days` has those on which `least` or `most` changed, in
// order. Only they and any new days are looked at.
pub fn revise(
  edit marks: List<Mark>,
  least: [Figures],
  most: [Figures],
  days: [Size],
) -> List<MarkChange> {
  proved require least.size == most.size
  proved require every day in days { day < min(marks.size, least.size) }
  proved require every day in 0..min(marks.size, least.size) {
    days.has(day) or marks[day] == Mark.between(least[day], most[day])
  }

  claim are_between(marks, least, most)
  claim lists_differences(result, old marks, marks)

  var changes = List<MarkChange>()
  marks.truncate(least.size)
  spec size = marks.size
  for at, day in days {
    invariant every other in 0..size {
      marks[other] == Mark.between(least[other], most[other])
        or (marks[other] == (old marks)[other] and days[at..].has(other))
    }

    now = Mark.between(least[day], most[day])
    if now != marks[day] { changes.push(MarkChange { day, was: marks[day], now }) }
    marks[day] = now
  }

  for day in marks.size..least.size {
    now = Mark.between(least[day], most[day])
    if now != Mark {} { changes.push(MarkChange { day, was: Mark {}, now }) }
    marks.push(now)
  }

  changes
}
