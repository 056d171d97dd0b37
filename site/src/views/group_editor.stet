// Lets her tick the payments behind a deposit herself, with a running sum.
import widgets/dialog
import ../analysis
import ../rules/days
import ../rules/group { Group }
import ../rules/matcher
import ../rules/records { Deposit, PaymentId }
import ../rules/standing { Line }
import ../store
import ./wording

// The payments that the book would let join the deposit, latest first. An old one is offered only
// if it's still outstanding.
fn candidates(deposit: Deposit) -> List<Line> {
  analysis.lines.reversed().filter(line => {
    age = deposit.credit.day - line.payment.taking.day
    is_offered =
      line.is_outstanding() or (line.standing is :matched(_) and age <= matcher.longest_hold)
    age >= 0 and is_offered
  })
}

pub view GroupEditor(deposit: Deposit, on.close) {
  var ticked = Set.of(analysis.group_of(deposit.id)?.payments.map(it => it.id) else [])
  var is_instant = analysis.group_of(deposit.id)?.is_instant() else false
  live offered = candidates(deposit)
  live picked = @offered.map(it => it.payment).filter(it => @ticked.has(it.id))
  live first_suggested = @offered.first_where(it => it.payment.deposit == deposit.id)?.payment.id
  live terms = matcher.terms_for(@picked, deposit, analysis.schedule, analysis.rates, @is_instant)
  live unusual =
    @picked.reversed().filter_map(it => wording.unusual_fee(it.taking, @terms.charge(it)))
  live trial = Group.of(deposit, @picked, @terms)

  fn tick(id: PaymentId, is_ticked: Bool) {
    if is_ticked { @ticked.add(id) } else { @ticked.swap_remove(id) }
  }

  fn confirm() {
    store.confirm([@trial])
    on.close()
  }

  <dialog.Dialog aria-label="Pick the payments" on.close={on.close()}>
    <form on.submit={confirm()}>
      <hgroup>
        <h2>"What's behind {store.show(deposit.credit.amount)}?"</h2>
        <p>
          "These are the card payments up to {days.show_day(deposit.credit.day)} that are outstanding, or recent and not yet confirmed."
        </p>
      </hgroup>
      <div class="choices">
        if @offered.is_empty() { <p class="muted">"There are none."</p> }
        for line in @offered key line.payment.id {
          <Choice
            line={line}
            is_ticked={@ticked.has(line.payment.id)}
            is_own={line.payment.deposit == deposit.id}
            has_focus={line.payment.id == @first_suggested}
            on.tick={tick(line.payment.id, value)}
          />
        }
      </div>
      if analysis.rates.instant is not none {
        <label>
          <input type="checkbox" checked={edit @is_instant}/>"This was an instant payout"
        </label>
      }
      <p class="running" role="status">
        <span>"{@picked.size} ticked, worth {store.show(@trial.tally.net())} after fees"</span>
        <span
          class="badge"
          class.success={@trial.verdict == :exact}
          class.warning={@trial.verdict != :exact}
        >
          if @trial.verdict == :exact {
            "Exact"
          } else {
            "Deposit is {wording.verdict_text(@trial.verdict)}"
          }
        </span>
      </p>
      if not @unusual.is_empty() {
        <small class="muted unusual">"With {@unusual.join(", ")}."</small>
      }
      <footer>
        <button type="button" on.click={on.close()}>"Cancel"</button>
        <button class="primary" disabled={@picked.is_empty()}>
          if @trial.verdict == :exact { "Confirm these" } else { "Confirm these anyway" }
        </button>
      </footer>
    </form>
  </dialog.Dialog>
}

view Choice(line: Line, is_ticked: Bool, is_own: Bool, has_focus: Bool, on.tick: Bool) {
  taking = line.payment.taking

  <label class="choice">
    <input
      type="checkbox"
      aria-label={wording.whose(taking)}
      checked={is_ticked}
      autofocus={has_focus}
      on.change={on.tick(checked)}
    />
    <span class="who">
      {taking.name()}
      <small>
        {wording.when_taken(taking)}
        if not is_own { " · {wording.standing_text(line.standing)}" }
      </small>
    </span>
    <span>{store.show(taking.amount)}</span>
  </label>
}
