// Tells her own total of a day's card payments, cash or tips from a payment with no name.
import ../rules/days { BookDay }
import ../rules/money { Cents }
import ../rules/records { Taking, Tender }
import ./sums
import ./tenders
import ./tip_words
import ./troubles { Trouble }
import ./words

// What one line paid, how much of that was a tip, and whether it says how it was paid.
pub data Paid { parts: List<Taking>, tips: Cents, has_method: Bool } where parts.size > 0

// The named clients' lines so far, and the days on which one was pointed out.
pub type DayTotals { clients: Map<BookDay, List<Paid>> = Map(), unsettled: Set<BookDay> = Set() }

pub fn DayTotals.new() -> DayTotals { DayTotals {} }

// Takes in a line, and fails if it may be a total of that day's clients.
pub fn DayTotals.add(edit self, line: Paid) {
  Taking { day, minute, client, service, .. } = line.parts[0]
  names = "{client} {service}"
  if is_client(names) {
    @clients.get_or_insert(day, []).push(line)
  } else if minute is none and @may_be_total(line, day, names) {
    fail Trouble.bare_sum
  }
}

// Takes in a line that wasn't read, with any words on it that may name a client or a service.
pub fn DayTotals.add_unread(edit self, day: BookDay?, trouble: Trouble, names: Str) {
  if day is some(known) and sums.may_be_payment(trouble) and is_client(names) {
    @unsettled.add(known)
  }
}

fn DayTotals.may_be_total(self, line: Paid, day: BookDay, label: Str) -> Bool {
  above = @clients.get(day) else []
  paid = line.parts.sum(it => Int(it.amount))
  is_tips = words.mentions(label, tip_words.in_day_totals) or line.tips == paid
  labeled = tenders.named_in(label.lower_ascii().replace("cards", "card"))
  has_method = labeled is not none or line.has_method

  // A figure that doesn't say what it is may be any of the three.
  if not is_tips and not has_method {
    return tips_from(above) == paid or Tender.all.any(it => paid_by(above, it).has(paid))
  }

  line.parts.all(part => {
    tender = labeled else part.tender
    alike = above.filter(client => not has_method or client.parts.any(it => it.tender == tender))
    totals = if is_tips { [tips_from(above), tips_from(alike)] } else { paid_by(above, tender) }

    // Until she mends a client's line, the day's total is only known to be more than the rest.
    totals.any(it => it == part.amount or (it < part.amount and @unsettled.has(day)))
  })
}

// She may or may not have taken the refunds off.
fn paid_by(clients: [Paid], tender: Tender) -> [Cents; 2] {
  all = clients.flat_map(it => it.parts).filter(it => it.tender == tender).map(it => Int(it.amount))
  [all.sum(), all.sum(it => max(it, 0))]
}

fn tips_from(clients: [Paid]) -> Cents { clients.sum(it => it.tips) }

// "Tips" and "Card" are nobody's name, though a "Gift card" may be what was sold.
fn is_client(names: Str) -> Bool {
  names.words().list().any(word => {
    is_method = tenders.named_in(word) == some(:card) or tenders.is_surely_cash(word)
    not is_method
      and not words.is_mark(word)
      and not words.mentions(word, tip_words.in_day_totals + ["cards"])
  })
}
