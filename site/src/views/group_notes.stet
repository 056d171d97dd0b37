// Says in words what's unusual about a group.
import ../analysis
import ../rules/days
import ../rules/group { Group }
import ../rules/notes { Note }
import ../rules/records { Payment }
import ../rules/standing
import ../store
import ./wording { whose }

pub view GroupNotes(group: Group, notes: [Note]) {
  for at, note in notes key at {
    <div class="note">
      <p>{sentence(note, group)}</p>
      match note {
        :missing(payment, twins) => {
          if payment.taking.amount > 0 { <CashButtons payments={[payment] + twins}/> }
        }
        :really_card(payment) => {
          <button class="small" on.click={store.set_card_and_reopen(payment, group.deposit.id)}>
            "{payment.taking.name()} paid by card"
          </button>
        }
        else => {}
      }
    </div>
  }
}

view CashButtons(payments: [Payment]) {
  for payment in payments {
    <button class="small" on.click={store.set_cash(payment)}>
      "{payment.taking.name()} paid cash"
    </button>
  }
}

fn sentence(note: Note, group: Group) -> Text {
  arrived = group.deposit.credit.day
  match note {
    :instant => "This is taken to be an instant payout, which has a fee of its own."
    :off_schedule(due) =>
      "Payments that were due on {days.show_day(due)} came {lateness(arrived - due)}."
    :joined(payment, due) => {
      "{whose(payment.taking)} was due on {days.show_day(due)}. It came here, {lateness(arrived - due)}."
    }
    :elsewhere(payment, paid) => {
      was_held = paid > standing.deadline(payment.taking.due(analysis.schedule))
      verb = if was_held { "was held back until" } else { "came in the deposit of" }
      "{whose(payment.taking)} {verb} {days.show_day(paid)}."
    }
    :missing(payment, twins) => missing_sentence(payment, twins)
    :misrecorded(cents) if cents > 0 => {
      "A tip of {store.show(cents)} that wasn't written down would explain the difference. Choose a client above to add it."
    }
    :misrecorded(cents) => {
      "A payment that was written down {store.show(-cents)} too high would explain the difference."
    }
    :really_card(payment) => {
      fact = "{whose(payment.taking)} is marked as cash, but would make this exact."
      if group.deposit.is_confirmed() {
        "{fact} Changing it here reopens this deposit."
      } else {
        fact
      }
    }
  }
}

fn missing_sentence(payment: Payment, twins: [Payment]) -> Text {
  fact = "{whose(payment.taking)} isn't in this or any other deposit."
  if payment.taking.amount < 0 { return "{fact} It may be taken later." }
  causes = "{fact} It may have been cash, or it may be held back."
  if twins.is_empty() { return causes }
  names = twins.map(it => Text(it.taking.name())).join(" or ")
  "{causes} The same amount from {names} could be the missing one instead."
}

fn lateness(late_by: Int) -> Text {
  if late_by == 0 { return "on time" }
  "{late_by.abs().with_noun("day", "days")} {if late_by > 0 { "late" } else { "early" }}"
}
