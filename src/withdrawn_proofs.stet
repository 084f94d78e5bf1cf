// The lemma behind the claims in withdrawn.stet.
part of withdrawn

// The days between two breaks are in a long run just if there are more than 300 of them.
proof fn run_is_whole(all: Withdrawn, first: Int, end: Int) {
  require 0 <= first < end <= all.days.size and all.is_break(first) and all.is_break(end)
  require every at in first + 1..end { not all.is_break(at) }
  claim every at in first..end { all.is_in_long_run(all.days[at].day) == (end - first > 300) }

  (from, to) = (all.days[first].day, all.days[end - 1].day)
  if end - first > 300 {
    prove every day in from..=to {
      all.days[first + day - from].day == day and all.days[first + day - from].flow is none
    }
  } else {
    prove not all.is_missing_on(from - 1, from)
    prove not all.is_missing_on(to, to + 1)
  }
}
