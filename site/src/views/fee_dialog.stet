// Changes the card fee, her other rates and the currency's sign.
import icons { Icon }
import widgets/dialog
import ../rules/money { Currency }
import ../rules/rates { OtherRate, RateId, max_others }
import ../store { EnteredRate }
import ./fee_fields { FeeFields, Fixed, Hundredths, Percent, fee_from }

// What's in the fields for another rate.
data Typed {
  key row: Int,
  id: RateId? = none,
  name: Text = "",
  percent: Percent? = none,
  fixed: Fixed? = none,
}

fn Typed.of(row: Int, rate: OtherRate) -> Typed {
  (percent, fixed) = (Hundredths.units(rate.rate), Hundredths.units(rate.fixed))
  Typed { row, id: rate.id, name: rate.name, percent, fixed }
}

fn Typed.entered(self) -> EnteredRate {
  fee = fee_from(@percent, @fixed)
  EnteredRate { id: @id, name: @name.trim(), rate: fee.rate, fixed: fee.fixed }
}

pub view FeeDialog(on.close) {
  var percent: Percent? = Hundredths.units(store.entered_rates.usual.rate)
  var fixed: Fixed? = Hundredths.units(store.entered_rates.usual.fixed)
  var others = List.filled_by(store.entered_rates.others.size, at => {
    Typed.of(at, store.entered_rates.others[at])
  })

  var instant: Percent? = store.entered_rates.instant.map(it => Hundredths.units(it))
  var currency = store.currency

  fn save() {
    entered = @others.map(it => it.entered())
    store.set_rates(fee_from(@percent, @fixed), entered, @instant?.units, @currency)
    on.close()
  }

  <dialog.Dialog aria-label="Your card fee" on.close={on.close()}>
    <form on.submit={save()}>
      <hgroup>
        <h2>"Your card fee"</h2>
        <p>
          "Groups that you've confirmed keep the fees that they had. If your fees are billed separately, enter 0."
        </p>
      </hgroup>
      <FeeFields percent={edit @percent} fixed={edit @fixed}/>
      for at, other in @others {
        <OtherRateFields number={at + 1} typed={edit @others[at]} on.remove={@others.remove(at)}/>
      }
      if @others.size < max_others {
        <button
          type="button"
          class="add"
          on.click={@others.push(Typed { row: (@others.last()?.row else 0) + 1 })}
        >
          <Icon name={icons.plus}/>"Add another rate"
        </button>
      }
      <label>
        "Instant payout in percent"
        <input inputmode="decimal" placeholder="Blank if you take none" value={edit @instant}/>
      </label>
      <label>
        "Currency"
        <select value={edit @currency}>
          for choice in Currency.all {
            <option value={choice.name}>"{choice.symbol} {choice.name}"</option>
          }
        </select>
      </label>
      <footer>
        <button type="button" on.click={on.close()}>"Cancel"</button>
        <button class="primary" disabled={@others.any(it => it.name.is_blank())}>"Save"</button>
      </footer>
    </form>
  </dialog.Dialog>
}

view OtherRateFields(number: Int, edit typed: Typed, on.remove) {
  <fieldset class="rate" aria-label="Other rate {number}">
    <div class="named">
      <label>
        "Name"
        <input
          aria-label="Name of rate {number}"
          placeholder="e.g. Card on file"
          value={edit @typed.name}
        />
      </label>
      <button type="button" class="ghost" aria-label="Remove rate {number}" on.click={on.remove()}>
        "Remove"
      </button>
    </div>
    <div class="pair">
      <label>
        "Percent"
        <input
          aria-label="Percent of rate {number}"
          inputmode="decimal"
          placeholder="e.g. 3.5"
          value={edit @typed.percent}
        />
      </label>
      <label>
        "Fixed part"
        <input
          aria-label="Fixed part of rate {number}"
          inputmode="decimal"
          placeholder="e.g. 0.15"
          value={edit @typed.fixed}
        />
      </label>
    </div>
  </fieldset>
}
