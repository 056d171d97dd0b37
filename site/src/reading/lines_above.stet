// Tells her own sums from payments with no name, by what the lines above them add up to. A sum may
// be of a *run*, which is the named payments just above it, or of one day's card, cash or tips.
import ../rules/days { BookDay }
import ../rules/money { Cents }
import ../rules/records { Taking, Tender }
import ./tenders
import ./tip_words
import ./troubles { Trouble }
import ./words

// What one line paid, how much of that was a tip, and whether it says how it was paid.
pub data Paid { parts: List<Taking>, tips: Cents, has_method: Bool } where parts.size > 0

fn Paid.sum(self) -> Cents { @parts.sum(it => Int(it.amount)) }

// A day's named lines, and whether any other was pointed out.
data DaySoFar { clients: List<Paid> = [], has_unread: Bool = false }

// A line that was pointed out has no amount until she mends it, so it's none in the run.
pub type LinesAbove {
  run: List<Cents?> = [],
  is_under_heading: Bool = false,
  days: Map<BookDay, DaySoFar> = Map(),
}

pub fn LinesAbove.new() -> LinesAbove { LinesAbove {} }

// Takes in a line, and fails if it may only be a sum.
pub fn LinesAbove.add(edit self, line: Paid) {
  Taking { day, minute, client, service, .. } = line.parts[0]
  names = "{client} {service}"

  // The day comes first. A payment with no name ends the run, but a day's total mustn't, since a
  // sum of the whole run may still follow it.
  edit so_far = @days.get_or_insert(day, DaySoFar {})
  if is_named(names, :of_day) {
    so_far.clients.push(line)
  } else if minute is none and may_total_day(line, names, so_far) {
    fail Trouble.bare_sum
  }

  if is_named(names, :of_run) {
    @extend_run(line.sum())
  } else if minute is none and not @is_under_heading and may_total_run(line.sum(), @run) {
    fail Trouble.bare_sum
  } else {
    @run.clear()
  }
}

// Takes in a line that was pointed out, with any words on it that may name a client or a service.
// Unless it's a sum itself, it may turn out to be in her sums.
pub fn LinesAbove.add_unread(edit self, day: BookDay?, trouble: Trouble, names: Str) {
  if trouble is :may_be_sum | :bare_sum { return }
  if day is some(known) and is_named(names, :of_day) {
    @days.get_or_insert(known, DaySoFar {}).has_unread = true
  }

  if is_named(names, :of_run) { @extend_run(none) }
}

// A figure that's just under a heading adds up nothing. A later one may add up several days.
pub fn LinesAbove.add_heading(edit self) { @is_under_heading = true }

fn LinesAbove.extend_run(edit self, cents: Cents?) {
  @run.push(cents)
  @is_under_heading = false
}

type Sum = of_run | of_day

// Whether a line has a name, and so is in a sum and can't be one. "=" and "Card" are nobody's name.
// The two sums differ over two kinds of word:
// - A Tips line may be the day's total of tips. If it isn't, it's money that a run's sum has in it.
// - A Check line may be a run's sum. But it or a Gift card may be what was sold, so in a day's
//   total it's a client.
fn is_named(names: Str, sum: Sum) -> Bool {
  names.words().list().any(word => {
    if words.is_mark(word) or words.mentions(word, ["cards"]) { return false }
    match sum {
      :of_run => tenders.named_in(word) is none
      :of_day => {
        is_method = tenders.named_in(word) == some(:card) or tenders.is_surely_cash(word)
        not is_method and not words.mentions(word, tip_words.in_day_totals)
      }
    }
  })
}

fn may_total_run(cents: Cents, run: [Cents?]) -> Bool {
  var sum = 0, has_unread = false
  for at, amount in reverse run {
    if amount is some(known) { sum += known } else { has_unread = true }
    is_several = at < run.size - 1
    if is_several and (if has_unread { cents > sum } else { cents == sum }) { return true }
  }

  false
}

fn may_total_day(line: Paid, label: Str, so_far: DaySoFar) -> Bool {
  DaySoFar { clients, has_unread } = so_far
  is_tips = words.mentions(label, tip_words.in_day_totals) or line.tips == line.sum()
  labeled = tenders.named_in(label.lower_ascii().replace("cards", "card"))
  has_method = labeled is not none or line.has_method

  // A figure that doesn't say what it is may be any of the three.
  if not is_tips and not has_method {
    return tips_from(clients) == line.sum()
      or Tender.all.any(it => paid_by(clients, it).has(line.sum()))
  }

  line.parts.all(part => {
    tender = labeled else part.tender
    alike = clients.filter(client => not has_method or client.parts.any(it => it.tender == tender))
    totals = if is_tips { [tips_from(clients), tips_from(alike)] } else { paid_by(clients, tender) }

    // Until she mends a client's line, the day's total is only known to be more than the rest.
    totals.any(it => it == part.amount or (it < part.amount and has_unread))
  })
}

// She may or may not have taken the refunds off.
fn paid_by(clients: [Paid], tender: Tender) -> [Cents; 2] {
  all = clients.flat_map(it => it.parts).filter(it => it.tender == tender).map(it => Int(it.amount))
  [all.sum(), all.sum(it => max(it, 0))]
}

fn tips_from(clients: [Paid]) -> Cents { clients.sum(it => it.tips) }
