// Phrases that several screens use.
import ../analysis
import ../rules/days
import ../rules/group { Verdict }
import ../rules/rates { Charge, OtherRate }
import ../rules/records { Taking }
import ../rules/standing { Standing }
import ../store

pub fn verdict_text(verdict: Verdict) -> Text {
  match verdict {
    :exact => "Exact"
    :short(cents) => "{store.show(cents)} short"
    :over(cents) => "{store.show(cents)} over"
  }
}

pub fn standing_text(standing: Standing) -> Text {
  match standing {
    :cash => "Cash"
    :banked(day) => "In the deposit of {days.show_date(day)}"
    :matched(day) => "Matched to {days.show_date(day)}"
    :pending(due) => "Pending, due {days.show_date(due)}"
    :overdue(due) => "Overdue, was due {days.show_date(due)}"
  }
}

// As in "Mon Dec 14, 9:30 AM".
pub fn when_taken(taking: Taking) -> Text {
  minute = taking.minute else return days.show_day(taking.day)
  "{days.show_day(taking.day)}, {days.show_time(minute)}"
}

// As in "Ana's $65.00", or "Ana's $20.00 refund".
pub fn whose(taking: Taking) -> Text {
  "{taking.name()}'s {store.show(taking.amount.abs())}{if taking.amount < 0 { " refund" } else { "" }}"
}

// As in "Card on file, 3.5% + $0.15".
pub fn rate_text(rate: OtherRate) -> Text {
  "{rate.name}, {rate.fee(analysis.fee).show(store.currency)}"
}

// As in "Bo at Card on file". It's none for the usual fee.
pub fn unusual_fee(taking: Taking, charge: Charge) -> Text? {
  match charge {
    :usual(_) => none
    :other(name, _) => "{taking.name()} at {name}"
    :stated(_) => "{taking.name()}'s stated fee"
  }
}
