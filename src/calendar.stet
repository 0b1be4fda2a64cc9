// Chooses the day on which each notice goes out.
import time { Date }

pub data Calendar { today: Date, holidays: Set<Date> = Set() }

// A notice whose day has passed goes out today, and is late.
pub data Timing { date: Date, is_late: Bool }

fn Calendar.is_working_day(self, date: Date) -> Bool {
  date.weekday() <= 5 and not @holidays.has(date)
}

// Times a warning of an event. A weekend or a holiday moves it earlier, so it's never cut short.
pub fn Calendar.days_before(self, event: Date, days: Size) -> Timing {
  claim result.date.day_number() >= @today.day_number()
  claim result.is_late == (event.day_number() - result.date.day_number() < days)
  claim if result.is_late { result.date == @today }

  deadline = event.day_number() - days
  for day in reverse @today.day_number()..deadline + 1 {
    date = Date.from_day_number(day)
    if @is_working_day(date) { return Timing { date, is_late: false } }
  }

  Timing { date: @today, is_late: deadline < @today.day_number() }
}

// The day on which a letter that follows an event is due. A weekend or a holiday moves it later.
// Returns none if that would be after the year 9999.
pub fn Calendar.due_after(self, event: Date, days: Size) -> Date? {
  var due = try event.plus_days(days)
  while not @is_working_day(due) { due = try due.plus_days(1) }

  due
}

// Times a letter that follows an event. Returns none if it has no day to be due on.
pub fn Calendar.days_after(self, event: Date, days: Size) -> Timing? {
  claim if result is some(timing) { timing.date.day_number() >= @today.day_number() }
  claim if result is some(timing) { timing.date.day_number() >= event.day_number() + days }
  claim if result is some(timing) and timing.is_late { timing.date == @today }

  due = try @due_after(event, days)
  is_late = due.day_number() < @today.day_number()
  Timing { date: if is_late { @today } else { due }, is_late }
}
