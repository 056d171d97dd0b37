// Her payments as a CSV file, for her own records or an accountant's.
import csv
import ./rules/days
import ./rules/fee { Rate, show_rate }
import ./rules/group { Group }
import ./rules/money
import ./rules/rates { Charge }
import ./rules/standing { Line, Place }

// An instant fee and a confirmed difference each get a row, so that the Fee column adds up to her
// fees, and the Net column to her income.
pub fn write(lines: [Line], groups: [Group]) -> Text {
  var out = csv.Writer.for_people(',')
  out.write_row([
    "Date", "Time", "Client", "Service", "Method", "Amount", "Fee", "Net", "Status", "Deposit date",
    "Rate",
  ])
  for line in lines { out.write_row(payment_row(line)) }
  for group in groups {
    if group.terms.instant is some(rate) { out.write_row(instant_row(group, rate)) }
    if group.deposit.is_confirmed() and group.verdict != :exact {
      out.write_row(difference_row(group))
    }
  }

  // Excel needs this mark to read accents.
  "\u{feff}{out.take_text()}"
}

fn payment_row(line: Line) -> List<Text> {
  taking = line.payment.taking
  [
    "{days.date_of(taking.day)}",
    taking.minute.map(it => days.show_time(it)) else "",
    taking.client,
    taking.service,
    taking.tender.label,
    money.plain(taking.amount),
    money.plain(line.fee),
    money.plain(line.net()),
    line.standing.place().label,
    line.standing.paid_on().map(it => "{days.date_of(it)}") else "",
    line.charge.map(it => rate_name(it)) else "",
  ]
}

table rate_name(charge: Charge) -> Text {
  :usual(_)       => "Usual rate"
  :other(name, _) => name
  :stated(_)      => "Stated fee"
}

fn instant_row(group: Group, rate: Rate) -> List<Text> {
  date = "{days.date_of(group.deposit.credit.day)}"
  (kept, net) = (money.plain(group.tally.instant_fee), money.plain(-group.tally.instant_fee))
  place = if group.deposit.is_confirmed() { Place.banked } else { :matched }
  [date, "", "", "Instant payout fee", "Card", "", kept, net, place.label, date, show_rate(rate)]
}

fn difference_row(group: Group) -> List<Text> {
  date = "{days.date_of(group.deposit.credit.day)}"
  net = money.plain(group.tally.difference())
  [date, "", "", "Unexplained difference", "Card", "", "", net, "Confirmed", date, ""]
}
