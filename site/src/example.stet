// Four made-up weeks, as the text that a stylist would paste. They end today, and have one of each
// thing that the page looks for.
import random
import ./rules/days { Day }
import ./rules/fee { Fee }
import ./rules/money { Cents }
import ./rules/records { Taking }
import ./rules/schedule { Schedule }

pub const card_fee = Fee { rate: 260, fixed: 15 }

// The page isn't told this, and has to find it.
const payouts = Schedule { cutoff: 17 * 60, delay: 2, rhythm: :with_monday }

const first_names: [Str] = [
  "Maya", "Priya", "Elena", "Grace", "Noor", "Tess", "Camille", "Jo", "Imani", "Sofia", "Hana",
  "Ruth", "Leo", "Dani", "Wren", "Alba", "Marcus", "Yuki", "Bea", "Farah", "Nina", "Omar", "Cleo",
]

const last_names: [Str] = ["Okafor", "Lind", "Reyes", "Chen", "Novak", "Haddad", "Price"]

table Service | label: Str       | price: Int {
  cut         | "Cut and finish" | 6_800
  trim        | "Trim"           | 3_500
  blowout     | "Blowout"        | 4_800
  roots       | "Root color"     | 9_200
  gloss       | "Gloss and cut"  | 11_500
  highlights  | "Highlights"     | 15_400
  balayage    | "Balayage"       | 21_000
}

// What really became of a payment, whatever her book says.
type Fate = ordinary | was_cash | held_for(business_days: Size) | tipped_more(Cents)

data Visit { taking: Taking, tip: Cents, fate: Fate = :ordinary }

pub data Example { takings: Text, statement: Text }

pub fn until(today: Day) -> Example {
  start = today - days.weekday(today) - 21
  visits = with_incidents(appointments(start, today), start)
  Example { takings: export(visits), statement: statement(visits, start, today) }
}

// She works from Tuesday to Saturday.
fn appointments(start: Day, today: Day) -> List<Visit> {
  var rng = random.new(11), visits = List<Visit>()
  for day in start..today {
    if days.weekday(day) is 0 | 6 { continue }
    var minute = 9 * 60 + 5 * rng.below(12)
    closing = if days.weekday(day) == 5 { 16 * 60 } else { 19 * 60 + 30 }
    while minute < closing {
      visits.push(visit(edit rng, day, minute, visits.size))
      minute += 70 + 5 * rng.below(16)
    }
  }

  visits
}

fn visit(edit rng: random.Rng, day: Day, minute: Int, number: Int) -> Visit {
  service = Service.all[rng.below(Service.all.size)]
  tip = service.price * (10 + rng.below(15)) / 10_000 * 100
  client = "{first_names[number * 5 % first_names.size]} {last_names[number % last_names.size]}"
  tender = if number % 9 == 4 { records.Tender.cash } else { :card }
  taking = Taking {
    day,
    minute,
    client,
    service: service.label,
    amount: service.price + tip,
    tender,
  }

  Visit { taking, tip }
}

fn with_incidents(take visits: List<Visit>, start: Day) -> List<Visit> {
  for (offset, fate) in [(2, Fate.held_for(7)), (8, :was_cash), (15, :tipped_more(1_000))] {
    edit chosen = visits.first_where(it => {
      it.taking.day == start + offset
        and (it.taking.minute else 0) >= 660
        and it.taking.tender == :card
    }) else panic("every working day has a card payment after eleven")

    chosen.fate = fate
  }

  refund = Taking {
    ..visits[1].taking,
    day: start + 10,
    minute: 13 * 60,
    service: "Refund",
    amount: -4_000,
  }

  visits.push(Visit { taking: refund, tip: 0 })
  visits.sorted_by(it => (it.taking.day, it.taking.minute else 0))
}

fn export(visits: [Visit]) -> Text {
  var text = "Date,Time,Client,Service,Price,Tip,Method\n"
  for Visit { taking, tip, .. } in visits {
    when = "{days.date_of(taking.day)},{days.show_time(taking.minute else 0)}"
    paid = "{money.plain(taking.amount - tip)},{money.plain(tip)},{taking.tender.label}"
    text.add("{when},{taking.client},{taking.service},{paid}\n")
  }

  text
}

fn statement(visits: [Visit], start: Day, today: Day) -> Text {
  var sums = Map<Day, Cents>()
  for Visit { taking, fate, .. } in visits {
    if taking.tender == :cash or fate == :was_cash { continue }
    wait = if fate is :held_for(count) { count } else { 0 }
    extra = if fate is :tipped_more(cents) { cents } else { 0 }
    day = after_holiday(days.plus_business_days(taking.due(payouts), wait))
    sums.get_or_insert(day, 0) += card_fee.net(taking.amount + extra)
  }

  var lines = sums.map((day, cents) => (day, "CARDPAY PAYOUT", cents))
  lines.push((start + 7, "CHAIR RENT", -32_500))
  lines.push((start + 14, "TRANSFER FROM SAVINGS", 25_000))
  rows = lines
    .filter(it => it.0 <= today)
    .sorted_by(it => it.0)
    .map(((day, memo, cents)) => { "{days.date_of(day)},{memo},{money.plain(cents)}\n" })
  "Date,Description,Amount\n{rows.join("")}"
}

fn after_holiday(day: Day) -> Day {
  is_holiday = days.show_date(day) is "Jan 1" | "Jul 4" | "Dec 25"
  if is_holiday { days.next_open(day + 1) } else { day }
}
