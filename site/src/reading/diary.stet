// Reads takings that have no column names, as she might keep them in her phone's notes.
import ../rules/days { BookDay, Minute }
import ../rules/records { Taking }
import ./dates { Calendar }
import ./figures
import ./filing
import ./headings { Heading }
import ./lines_above { LinesAbove, Paid }
import ./prices { Charge }
import ./refunds
import ./results { Pasted }
import ./splitting { Row }
import ./sums
import ./tenders
import ./times
import ./troubles { Trouble }
import ./unpaid
import ./words { Word }

// A line that has only a date is a heading, and gives its date to the lines under it.
pub fn read(rows: [Row], calendar: Calendar) -> Pasted<Taking> {
  var pasted = Pasted<Taking> {}, heading: Heading? = none, above = LinesAbove()
  var past_noon = Set<BookDay>()
  for row in rows {
    line = row.loose_words()
    var rest = copy line
    own = headings.take_day(edit rest, heading, calendar)
    is_late = headings.date_of(own, heading) is some(so_far) and past_noon.has(so_far.day)
    minute = take_time(line, edit rest, is_late)
    if minute is none and states_sum(rest) { continue }
    if own is :sure(date) { pasted.note_date(date) }
    if own is :sure(date) and minute is none and headings.adds_nothing(rest, date) {
      heading = Heading { date }
      above.add_heading()
      _ = filing.fitting_day(date) catch trouble { pasted.point_out(row, trouble) }
      continue
    }

    heading = heading.map(it => it.after(line, own))
    if not row.has_figures() { continue }
    if own == :doubtful {
      pasted.point_out(row, :unclear_date)
      continue
    }

    date = headings.date_of(own, heading)
    if date is some(found) and (minute else 0) >= times.noon { past_noon.add(found.day) }
    paid = {
      entry = read_entry(rest, filing.past_day(date, calendar), minute)
      if entry is some(found) { above.add(found) }
      entry
    } catch trouble {
      pasted.point_out(row, trouble)
      above.add_unread(date?.day, trouble, words.spelled(words.cells(rest).join(" ")).join(" "))
      may_be_heading = minute is none and (trouble == :no_amount or names_a_day(row))
      if may_be_heading { heading = heading.map(it => it.ended()) }
      continue
    }

    if paid is some(found) {
      pasted.items.append(found.parts)
    } else {
      pasted.skipped += 1
      if minute is none and names_a_day(row) { heading = heading.map(it => it.ended()) }
    }
  }

  pasted
}

// A line such as "Dec15" or "Tuesday 15" that pays nothing may be a heading, and then the lines
// under it mustn't be filed under the day before.
fn names_a_day(row: Row) -> Bool { words.spelled(row.text).any(dates.names_day_or_month) }

// A leading figure such as 9.30 is the time if the line has another amount.
fn take_time(line: [Word], edit rest: List<Word>, is_late: Bool) -> Minute? {
  if times.find_leading(line, rest) is some(at) {
    var timed = copy rest
    timed[at].text = rest[at].text.replace(".", ":")
    minute = times.take_time(edit timed, is_late: is_late)
    if prices.is_in(timed) {
      rest = timed
      return minute
    }
  }

  times.take_time(edit rest, is_late: is_late)
}

// With no figure left, as in "Today Dec 15", it was meant for a heading and mustn't go unnoticed.
fn states_sum(rest: [Word]) -> Bool {
  text = words.cells(rest).join(" ")
  sums.has_only_sum_words(text)
    and (text.bytes.any(it => it.is_digit()) or sums.is_surely_total(text))
}

// This is none if the visit was free.
fn read_entry(rest: [Word], day: BookDay, minute: Minute?) -> Paid? {
  whole_line = words.cells(rest).join(" ")

  // With a time it's an appointment, even for someone called Day, unless it's labeled a total.
  is_appointment = minute is not none and not sums.has_total_before_figures(whole_line)
  if sums.begins_with_total(whole_line)
      or (sums.reads_like_sum(whole_line) and not is_appointment) {
    fail Trouble.may_be_sum
  }

  charge = prices.read(rest)
  if charge.paid == 0 { return none }
  if charge.paid < 0 { refunds.check_sign(rest[charge.start], rest) }
  unpaid.check_note(whole_line)

  (names, stated) = names_and_method(rest, charge)
  method = with_cash_before(rest[..charge.start], stated)
  if tenders.is_split(method) { fail Trouble.split_tender }
  taking = Taking {
    day,
    minute,
    client: names.get(0) else "",
    service: names.get(1) else "",
    amount: refunds.signed(charge.paid, whole_line),
    tender: tenders.named_in(method) else :card,
  }

  Paid { parts: [taking], tips: charge.tip, has_method: not method.is_empty() }
}

// Adds to the way of paying any that comes before the price, as in "Ana venmo 65".
fn with_cash_before(before: [Word], method: Str) -> Text {
  for at, word in before {
    previous = words.lower_at(before, at - 1)
    is_surname = word.text == "Cash"
      and not words.is_mark(previous)
      and previous is not "paid" | "in" | "with" | "by"
    if is_surname or tenders.named_in(word.text) != some(:cash) { continue }
    if tenders.is_surely_cash(word.text) { return "{word.text} {method}" }
    if method.is_empty() { fail Trouble.unclear_method }
  }

  method
}

// A way of paying is left out of the names if it comes after the amount or has a cell to itself.
fn names_and_method(row: [Word], charge: Charge) -> (List<Text>, Text) {
  var names = List<Word>(), method = ""
  for at, word in row {
    if charge.used.has(at) { continue }
    has_own_cell = row.count(it => it.cell == word.cell) == 1
    if (at > charge.start or has_own_cell) and tenders.named_in(word.text) is not none {
      method.add(" {word.text}")
    } else if words.simplified(word.text) != "refund" {
      names.push(word)
    }
  }

  (words.cells(figures.without(names, [])), method)
}
