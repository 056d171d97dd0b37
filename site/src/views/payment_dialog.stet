// Corrects one payment's amount, how it was paid, its rate, or when it was taken.
import time
import widgets/dialog
import ../analysis
import ../reading/times
import ../rules/correction { Correction, Money, Refusal }
import ../rules/days
import ../rules/money { Amount }
import ../rules/rates { RateChoice }
import ../rules/records { Payment, PaymentId, Tender, When }
import ../store
import ./fee_fields { Hundredths }
import ./wording

type Typed = Hundredths where -1_000_000 <= it <= 1_000_000, "Enter an amount of up to a million."

var opened: PaymentId? = none

pub fn open(id: PaymentId) { @opened = id }

fn close() { @opened = none }

pub view PaymentDialog() {
  id = @opened else return
  payment = store.book.payments.get(id) else return

  <dialog.Dialog aria-label="Correct a payment" on.close={close()}>
    <PaymentForm payment={payment} key={id}/>
  </dialog.Dialog>
}

// What she can set a payment's rate to, or leave it at, each with its label.
fn rate_options(payment: Payment, amount: Amount) -> List<(RateChoice?, Text)> {
  stated = payment.taking.corrected(amount, :card, false).stated_fee
  var options: List<(RateChoice?, Text)> = [
    (none, stated.map(it => "Stated fee, {store.show(it)}") else "Not set"),
    (:usual, "Usual rate, {analysis.fee.show(store.currency)}"),
  ]
  for rate in analysis.rates.others { options.push((:other(rate.id), wording.rate_text(rate))) }

  // A confirmed group keeps a rate that she has removed.
  if not options.any(it => it.0 == payment.rate)
      and store.book.charge(payment, analysis.rates) is :other(name, _) {
    options.push((payment.rate, "{name}, which you removed"))
  }

  options
}

type Form = ready(Correction) | refused(Refusal)

// What she has changed in the form's fields since it was opened with `shown`.
fn read_form(shown: Payment, money: Money, date: time.Date?, clock: Str) -> Form {
  if money.amount == 0 { return :refused(:no_amount) }
  day = correction.checked_day(date?.day_number(), analysis.today) catch e { return :refused(e) }
  minute = times.read_alone(clock)
  if minute is none and not clock.is_blank() { return :refused(:no_time) }

  when = When { day, minute }
  entered = Correction {
    when: if when == shown.taking.when() { none } else { when },
    money: if money == Money.of(shown) { none } else { money },
  }

  paid = entered.passed_deposit(store.book, shown.id) else return :ready(entered)
  :refused(:after_deposit(paid))
}

table reason(refusal: Refusal) -> Text {
  :no_amount           => "Enter an amount of up to a million that isn't zero."
  :no_day              => "The day is missing, or isn't a real one."
  :too_old             => "The day can't be before {days.first_year}."
  :in_future           => "The day can't be after today."
  :no_time             => "That isn't a real time. Write it like 5:30 PM, or leave it blank."
  :after_deposit(paid) => "The day can't be after {days.show_date(paid)}, when its confirmed deposit came. To move it later, reopen that deposit first."
}

view PaymentForm(payment: Payment) {
  var shown = copy payment
  var typed: Typed? = Hundredths.units(payment.taking.amount)
  var tender = payment.taking.tender
  var rate = payment.rate
  var date: time.Date? = days.date_of(payment.taking.day)
  var clock: Text = payment.taking.minute.map(it => days.show_time(it)) else ""
  live amount: Amount = @typed?.units else 0
  live options = rate_options(payment, @amount)
  live money = Money { amount: @amount, tender: @tender, rate: @rate }
  live form: Form = read_form(@shown, @money, @date, @clock)

  fn save() {
    :ready(entered) = copy @form else return
    store.correct(payment.id, entered)

    // Another tab may have confirmed its group just now.
    if @form is :ready(_) { close() }
  }

  fn remove() {
    store.remove_payment(payment.id)
    close()
  }

  <form on.submit={save()}>
    <hgroup>
      <h2>{payment.taking.name()}</h2>
      <p>
        {wording.when_taken(payment.taking)}
        if not payment.taking.service.is_empty() { " · {payment.taking.service}" }
      </p>
    </hgroup>
    <div class="pair">
      <label>"Amount with tip"<input inputmode="decimal" value={edit @typed}/></label>
      <label>
        "Paid by"
        <select value={edit @tender}>
          for choice in Tender.all { <option value={choice.name}>{choice.label}</option> }
        </select>
      </label>
    </div>
    <small class="muted">
      "A refund has a minus sign. Cash covers anything that skips your card processor."
    </small>
    <div class="pair">
      <label>
        "Day"<input type="date" max="{days.date_of(analysis.today)}" value={edit @date}/>
      </label>
      <label>
        "Time"<input placeholder="e.g. 5:30 PM" autocomplete="off" value={edit @clock}/>
      </label>
    </div>
    <small class="muted">"This is when the client paid. The time can be left blank."</small>
    if @tender == :card {
      <label>
        "Rate"
        <select
          aria-label="Rate"
          value={@options.find_where(it => it.0 == @rate) else 0}
          on.change={@rate = @options[value].0}
        >
          for at, (_, label) in @options key at { <option value="{at}">{label}</option> }
        </select>
      </label>
    }
    if @form is :refused(found) {
      <p class="alert danger" role="alert">{reason(found)}</p>
    } else if payment.deposit is not none {
      <p class="alert warning">
        "This is in a group that you confirmed. Changing its amount, method or rate reopens that group."
      </p>
    }
    <footer>
      <button type="button" class="ghost danger apart" on.click={remove()}>"Delete payment"</button>
      <button type="button" on.click={close()}>"Cancel"</button>
      <button class="primary" disabled={@form is :refused(_)}>"Save"</button>
    </footer>
  </form>
}
