import ./fixtures { book_of, one_rate, credit, monday, sale }
import ./matcher
import ./records { Credit, Taking }

// Together these are due on Wednesday, and are worth $189.48.
const three = [sale("Ana", 0, 9, 6_500), sale("Bo", 0, 11, 8_000), sale("Cy", 0, 13, 5_000)]

fn describe(note: Note) -> Text {
  match note {
    :instant => "instant"
    :off_schedule(due) => "due {due - monday}"
    :joined(payment, due) => "{payment.taking.client} from {due - monday}"
    :elsewhere(payment, paid) => "{payment.taking.client} on {paid - monday}"
    :missing(payment, twins) => "no {([payment] + twins).map(it => it.taking.client).join(" or ")}"
    :misrecorded(cents) => "off by {cents}"
    :really_card(payment) => "{payment.taking.client} by card"
  }
}

fn notes_for(takings: [Taking], credits: [Credit]) -> List<Text> {
  draft = matcher.suggest(book_of(takings, credits), schedule.usual, one_rate)
  for_groups(draft, group.all_in(draft), schedule.usual, one_rate)
    .map((_, notes) => notes.map(describe).join(", "))
}

test "a batch that's on time needs no note, and a late one has one" {
  expect notes_for(three, [credit(2, 18_948)]) == [""]
  expect notes_for(three, [credit(3, 18_948)]) == ["due 2"]
}

test "a held-back payment is noted where it left and where it arrived" {
  expect notes_for(three, [credit(2, 11_171), credit(9, 7_777)]) == ["Bo on 9", "Bo from 2"]
}

test "a missing payment names any other of the same amount" {
  expect notes_for(three + [sale("Di", 0, 12, 8_000)], [credit(2, 18_948)]) == ["no Bo or Di"]
}

test "a difference is put down to a round sum only if one fits to the cent" {
  expect notes_for(three, [credit(2, 18_948 + 974)]) == ["off by 1000"]
  expect notes_for(three, [credit(2, 18_948 - 487)]) == ["off by -500"]
  expect notes_for(three, [credit(2, 18_948 + 970)]) == [""]
}

test "a difference may be a card payment that's marked as cash" {
  cash = Taking { ..sale("Di", 0, 12, 3_000), tender: :cash }
  expect notes_for(three + [cash], [credit(2, 18_948 + 2_907)]) == ["Di by card"]
}
