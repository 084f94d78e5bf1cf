const start = time.Date { year: 2024, month: 3, day: 1 }

fn tried_again_on(cause: Cause) -> List<News> { News.all.filter(news => may_end(cause, news)) }

test "river.txt is only tried again on news that could end its hold" {
  files = each(Refusal.being_written("2024.csv"), Refusal.unusable("there's a gap"))
  expect tried_again_on(:lacks_days(start, files)) == [:files_due, :withdrew_all]
  expect tried_again_on(:unsettled) == [:files_due, :withdrew_all]
  expect tried_again_on(:ends_missing(start, files)) == [:files_due, :delivered, :withdrew_all]
  expect tried_again_on(:needs_usual(start)) == [:delivered, :withdrew_all]
  expect tried_again_on(:damaged("it's empty")) == [:accepted_reads]
}
