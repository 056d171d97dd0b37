// Changes the card fee, and the currency's sign.
import widgets/dialog
import ../rules/money { Currency }
import ../store
import ./fee_fields { FeeFields, Fixed, Hundredths, Percent, fee_from }

pub view FeeDialog(on.close) {
  var percent: Percent? = Hundredths.units(store.entered_rates.usual.rate)
  var fixed: Fixed? = Hundredths.units(store.entered_rates.usual.fixed)
  var currency = store.currency

  fn save() {
    store.set_fee(fee_from(@percent, @fixed), @currency)
    on.close()
  }

  <dialog.Dialog aria-label="Your card fee" on.close={on.close()}>
    <form on.submit={save()}>
      <hgroup>
        <h2>"Your card fee"</h2>
        <p>
          "Groups that you've confirmed keep the fee that they had. If your fees are billed separately, enter 0."
        </p>
      </hgroup>
      <FeeFields percent={edit @percent} fixed={edit @fixed}/>
      <label>
        "Currency"
        <select value={edit @currency}>
          for choice in Currency.all {
            <option value={choice.name}>"{choice.symbol} {choice.name}"</option>
          }
        </select>
      </label>
      <footer>
        <button type="button" on.click={on.close()}>"Cancel"</button>
        <button class="primary">"Save"</button>
      </footer>
    </form>
  </dialog.Dialog>
}
