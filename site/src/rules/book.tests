import ./sample

// The page wouldn't open a window on an empty batch, but she can empty it afterward.
pub fn opened(plans: [Plan], closes_at: Instant) -> Book {
  closing = TimeOfDay { hour: 4, minute: 0, second: 0, ms: 0 }
  Book { tally: Tally(plans), closing, night: Night { opened_at: 0, closes_at } }
}

test "a list that can't be saved changes nothing, even if a form sends it" {
  var book = Book(sample.plans, TimeOfDay { hour: 4, minute: 0, second: 0, ms: 0 })
  expect book.begin(Night { opened_at: 0, closes_at: 3600 }, book.closing)
  expect book.start(0, Moment.from_seconds(0))
  seen = book
  typed = each("web-01, 1, 1\nash, 1", "web-01, 1, 1\nWEB-01, 2, 2", "", "ash, 1, 1")
  expect not book.accept(:relist(typed), seen) and book == seen
}
