// Which day a line of notes belongs to. A shade such as 7/1, a rebooking and a client called June
// all look like dates, so a line's own date isn't always to be trusted.
import ../rules/days
import ./dates { Calendar, Dated }
import ./words { Word }

// The latest day that the notes gave. Once a line may have begun another, it's no longer current.
pub data Heading { date: Dated, is_current: Bool = true }

pub type OwnDay = unstated | sure(Dated) | doubtful

// "April 25" is a date only if it comes within this many days of the one before.
const longest_break = 14

// Removes a line's date from its words.
pub fn take_day(edit line: List<Word>, heading: Heading?, calendar: Calendar) -> OwnDay {
  may_be_client = dates.may_be_client(line)
  if not may_be_client and dates.take_leading(edit line, calendar) is some(date) {
    return :sure(under(heading, date))
  }

  date = dates.take_date(edit line, calendar) else return :unstated
  is_sure = if heading is some(above) {
    (date.day - above.date.day).abs() <= if may_be_client { longest_break } else { 0 }
  } else {
    // Otherwise the first word is no part of a date, though "June 12/15 25" has left "June 25".
    var rest = line[if may_be_client { 0 } else { 1 }..].list()
    dates.take_date(edit rest, calendar) is none
  }

  if is_sure { :sure(under(heading, date)) } else { :doubtful }
}

// Whether the rest of a line has only marks and its date's weekday, so that the line is a heading.
pub fn adds_nothing(rest: [Word], date: Dated) -> Bool {
  rest.all(word => {
    weekday = dates.read_weekday(word.text) else return words.is_mark(word.text)
    weekday == date.weekday
  })
}

// A line that repeats its heading's date has that heading's weekday.
fn under(heading: Heading?, date: Dated) -> Dated {
  above = heading else return date
  if above.date.day != date.day { return date }
  Dated { ..date, weekday: date.weekday else above.date.weekday }
}

// What's left of a heading after a line that isn't one itself.
pub fn Heading.after(self, line: [Word], own: OwnDay) -> Heading {
  match own {
    :sure(date) => Heading { date, is_current: @is_current and date.day == @date.day }
    :doubtful => @ended()
    :unstated => {
      weekday = dates.read_weekday(line.first_where(it => not words.is_mark(it.text))?.text else "")
      is_other_day = weekday is not none and weekday != days.weekday(@date.day)
      if is_other_day or dates.is_part_of_date(line) or dates.has_false_date(line) {
        @ended()
      } else {
        self
      }
    }
  }
}

pub fn Heading.ended(self) -> Heading { Heading { ..self, is_current: false } }

pub fn date_of(own: OwnDay, heading: Heading?) -> Dated? {
  if own is :sure(date) { return date }
  above = try heading
  if above.is_current { above.date } else { none }
}
