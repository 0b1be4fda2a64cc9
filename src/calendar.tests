import ./samples { day }

fn on(today: Str) -> Calendar {
  Calendar { today: day(today), holidays: Set.of([day("2027-01-18")]) }  // a Monday
}

fn in_time(date: Str) -> Timing { Timing { date: day(date), is_late: false } }
fn late(date: Str) -> Timing { Timing { date: day(date), is_late: true } }

test "a warning moves back over a weekend and a holiday" {
  expect on("2027-01-08").days_before(day("2027-02-02"), 14) == in_time("2027-01-19")
  expect on("2027-01-08").days_before(day("2027-02-02"), each(15..=18)) == in_time("2027-01-15")
}

test "a warning is late only once its deadline has passed" {
  expect on("2027-01-16").days_before(day("2027-02-01"), 14) == in_time("2027-01-16")
  expect on("2027-01-18").days_before(day("2027-02-01"), 14) == in_time("2027-01-18")
  expect on("2027-01-19").days_before(day("2027-02-01"), 14) == late("2027-01-19")
  expect on("2027-01-19").days_before(day("2027-02-01"), 1 << 50) == late("2027-01-19")
}

test "a follow-up moves forward over a weekend and a holiday" {
  expect on("2027-01-08").days_after(day("2027-01-14"), 1) == in_time("2027-01-15")
  expect on("2027-01-19").days_after(day("2027-01-15"), 1) == in_time("2027-01-19")
  expect on("2027-01-20").days_after(day("2027-01-15"), 1) == late("2027-01-20")
}

test "the calendar ends in 9999" {
  expect on("2027-01-08").days_after(day("9999-12-31"), 1) is none
  expect on("2027-01-08").days_before(day("9999-12-31"), 1) == in_time("9999-12-30")
}
