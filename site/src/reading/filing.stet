// Whether a date that was read can be the day that its line is filed under.
import ../rules/days { BookDay }
import ./dates { Calendar, Dated }
import ./troubles { Trouble }

// A weekday that doesn't fit its date usually means that it's from another year.
pub fn fitting_day(date: Dated) -> BookDay {
  if date.weekday is some(said) and said != days.weekday(date.day) {
    fail Trouble.wrong_weekday(date.day, said)
  }

  date.day
}

// The day of a payment or a deposit. A booking app's export may run on into appointments that
// nobody has paid for yet.
pub fn past_day(found: Dated?, calendar: Calendar) -> BookDay {
  claim succeeds
    == (found is some(date)
      and date.day <= calendar.today
      and (date.weekday is none or date.weekday == days.days_since_monday(date.day)))
  claim if succeeds { found?.day == result }

  day = fitting_day(found else fail Trouble.no_date)
  if day > calendar.today { fail Trouble.in_future }
  day
}
