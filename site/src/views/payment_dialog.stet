// Corrects one payment's amount, how it was paid, or its rate.
import widgets/dialog
import ../analysis
import ../rules/money { Amount }
import ../rules/rates { RateChoice }
import ../rules/records { Payment, PaymentId, Tender }
import ../store
import ./fee_fields { Hundredths }
import ./wording

type Typed = Hundredths where -1_000_000 <= it <= 1_000_000, "Enter an amount of up to a million."

var opened: PaymentId? = none

pub fn open(id: PaymentId) { @opened = id }

fn close() { @opened = none }

pub view PaymentDialog() {
  id = @opened else return
  payment = store.book.payments.get(id) else return

  <dialog.Dialog aria-label="Correct a payment" on.close={close()}>
    <PaymentForm payment={payment} key={id}/>
  </dialog.Dialog>
}

// What she can set a payment's rate to, or leave it at, each with its label.
fn rate_options(payment: Payment, amount: Amount) -> List<(RateChoice?, Text)> {
  stated = payment.taking.corrected(amount, :card, false).stated_fee
  var options: List<(RateChoice?, Text)> = [
    (none, stated.map(it => "Stated fee, {store.show(it)}") else "Not set"),
    (:usual, "Usual rate, {analysis.fee.show(store.currency)}"),
  ]
  for rate in analysis.rates.others { options.push((:other(rate.id), wording.rate_text(rate))) }

  // A confirmed group keeps a rate that she has removed.
  if not options.any(it => it.0 == payment.rate)
      and store.book.charge(payment, analysis.rates) is :other(name, _) {
    options.push((payment.rate, "{name}, which you removed"))
  }

  options
}

view PaymentForm(payment: Payment) {
  var typed: Typed? = Hundredths.units(payment.taking.amount)
  var tender = payment.taking.tender
  var rate = payment.rate
  live amount: Amount = @typed?.units else 0
  live options = rate_options(payment, @amount)

  fn save() {
    store.correct(payment.id, @amount, @tender, @rate)
    close()
  }

  fn remove() {
    store.remove_payment(payment.id)
    close()
  }

  <form on.submit={save()}>
    <hgroup>
      <h2>{payment.taking.name()}</h2>
      <p>
        {wording.when_taken(payment.taking)}
        if not payment.taking.service.is_empty() { " · {payment.taking.service}" }
      </p>
    </hgroup>
    <div class="pair">
      <label>"Amount with tip"<input inputmode="decimal" value={edit @typed}/></label>
      <label>
        "Paid by"
        <select value={edit @tender}>
          for choice in Tender.all { <option value={choice.name}>{choice.label}</option> }
        </select>
      </label>
    </div>
    <small class="muted">
      "A refund has a minus sign. Cash covers anything that skips your card processor."
    </small>
    if @tender == :card {
      <label>
        "Rate"
        <select
          aria-label="Rate"
          value={@options.find_where(it => it.0 == @rate) else 0}
          on.change={@rate = @options[value].0}
        >
          for at, (_, label) in @options key at { <option value="{at}">{label}</option> }
        </select>
      </label>
    }
    if payment.deposit is not none {
      <p class="alert warning">
        "This is in a group that you confirmed. Changing it reopens that group."
      </p>
    }
    <footer>
      <button type="button" class="ghost danger apart" on.click={remove()}>"Delete payment"</button>
      <button type="button" on.click={close()}>"Cancel"</button>
      <button class="primary" disabled={@amount == 0}>"Save"</button>
    </footer>
  </form>
}
