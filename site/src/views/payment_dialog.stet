// Corrects one payment's amount, or how it was paid.
import widgets/dialog
import ../rules/money { Amount }
import ../rules/records { Payment, PaymentId, Tender }
import ../store
import ./fee_fields { Hundredths }
import ./wording

type Typed = Hundredths where -1_000_000 <= it <= 1_000_000, "Enter an amount of up to a million."

var opened: PaymentId? = none

pub fn open(id: PaymentId) { @opened = id }

fn close() { @opened = none }

pub view PaymentDialog() {
  id = @opened else return
  payment = store.book.payments.get(id) else return

  <dialog.Dialog aria-label="Correct a payment" on.close={close()}>
    <PaymentForm payment={payment} key={id}/>
  </dialog.Dialog>
}

view PaymentForm(payment: Payment) {
  var typed: Typed? = Hundredths.units(payment.taking.amount)
  var tender = payment.taking.tender
  live amount: Amount = @typed?.units else 0

  fn save() {
    store.correct(payment.id, @amount, @tender)
    close()
  }

  fn remove() {
    store.remove_payment(payment.id)
    close()
  }

  <form on.submit={save()}>
    <hgroup>
      <h2>{payment.taking.name()}</h2>
      <p>
        {wording.when_taken(payment.taking)}
        if not payment.taking.service.is_empty() { " · {payment.taking.service}" }
      </p>
    </hgroup>
    <div class="pair">
      <label>"Amount with tip"<input inputmode="decimal" value={edit @typed}/></label>
      <label>
        "Paid by"
        <select value={edit @tender}>
          for choice in Tender.all { <option value={choice.name}>{choice.label}</option> }
        </select>
      </label>
    </div>
    <small class="muted">
      "A refund has a minus sign. Cash covers anything that skips your card processor."
    </small>
    if payment.deposit is not none {
      <p class="alert warning">
        "This is in a group that you confirmed. Changing it reopens that group."
      </p>
    }
    <footer>
      <button type="button" class="ghost danger apart" on.click={remove()}>"Delete payment"</button>
      <button type="button" on.click={close()}>"Cancel"</button>
      <button class="primary" disabled={@amount == 0}>"Save"</button>
    </footer>
  </form>
}
