// The chosen deposit, with the payments behind it and the sum that leads from them to it.
import icons { Icon }
import ../analysis
import ../rules/days
import ../rules/fee { show_rate }
import ../rules/group { Group }
import ../rules/records { Deposit, DepositId }
import ../selection
import ../store
import ./double_counts { DoubleCounts }
import ./group_editor { GroupEditor }
import ./group_notes { GroupNotes }
import ./payment_dialog
import ./wording

pub view Receipt(deposit: Deposit) {
  live found = analysis.group_of(deposit.id)

  // Touching the receipt keeps it here, where the first that needs her would otherwise take over.
  <section
    class="sheet receipt"
    id="receipt"
    aria-label="The chosen deposit"
    tabindex="-1"
    on.focusin={selection.choose(deposit.id)}
    on.pointerdown={selection.choose(deposit.id)}
  >
    <header>
      <hgroup>
        <h2>{store.show(deposit.credit.amount)}</h2>
        <p>
          {days.show_day(deposit.credit.day)} if not deposit.credit.memo.is_empty() {
            " · {deposit.credit.memo}"
          }
        </p>
      </hgroup>
      if @found is some(group) { <Verdict group={group}/> }
    </header>
    if @found is some(group) {
      <Payments group={group}/>
      <Sum group={group}/>
      if group.terms.has_rival {
        <p class="rival">
          "Another choice of sales and rates fits too. If you know a sale's rate, choose that client above to set it."
        </p>
      }
      <DoubleCounts all={analysis.double_counts.filter(it => it.deposit.id == deposit.id)}/>
      <GroupNotes group={group} notes={analysis.notes_on(deposit.id)}/>
    } else {
      <p class="no-group">{why_no_group(deposit)}</p>
    }
    <Buttons deposit={deposit} found={@found}/>
  </section>
}

view Verdict(group: Group) {
  <span class="verdict">
    <span
      class="badge"
      class.success={group.verdict == :exact}
      class.warning={group.verdict != :exact}
    >
      {wording.verdict_text(group.verdict)}
    </span>
    if group.deposit.is_confirmed() {
      <span class="badge primary"><Icon name={icons.check}/>"Confirmed"</span>
    }
  </span>
}

view Payments(group: Group) {
  <ul class="payments">
    for payment in group.payments {
      taking = payment.taking
      <li>
        <button
          class="plain client"
          aria-label="Correct {wording.whose(taking)}"
          on.click={payment_dialog.open(payment.id)}
        >
          {taking.name()}<Icon name={icons.pencil}/>
        </button>
        <small>{wording.when_taken(taking)}</small>
        <span class="amount">{store.show(taking.amount)}</span>
      </li>
    }
  </ul>
}

view Sum(group: Group) {
  tally = group.tally
  at_usual = group.payments.filter(it => group.terms.charge(it) is :usual(_))

  <dl class="sum">
    <div><dt>"Card payments"</dt><dd>{store.show(tally.sales)}</dd></div>
    if tally.refunds != 0 {
      <div><dt>"Refunds"</dt><dd>{store.show(-tally.refunds)}</dd></div>
    }
    if not at_usual.is_empty() {
      <div>
        <dt>"Fees at {group.terms.usual_fee().show(store.currency)}"</dt>
        <dd>{store.show(-at_usual.sum(it => group.terms.on(it)))}</dd>
      </div>
    }
    for payment in group.payments {
      name = wording.unusual_fee(payment.taking, group.terms.charge(payment)) else continue
      <div><dt>{name}</dt><dd>{store.show(-group.terms.on(payment))}</dd></div>
    }
    if group.terms.instant is some(rate) {
      <div>
        <dt>"Instant payout at {show_rate(rate)}"</dt><dd>{store.show(-tally.instant_fee)}</dd>
      </div>
    }
    if group.verdict != :exact {
      <div class="gap"><dt>"Unexplained"</dt><dd>{store.show(tally.difference())}</dd></div>
    }
    <div class="total"><dt>"Deposited"</dt><dd>{store.show(tally.deposited)}</dd></div>
  </dl>
}

fn why_no_group(deposit: Deposit) -> Str {
  if deposit.status == :set_aside {
    return "This is set aside, and isn't counted in your income."
  }

  if not analysis.lines.any(it => it.payment.taking.day < deposit.credit.day) {
    return "This came before your takings begin. Paste earlier ones, or set it aside."
  }

  "No run of appointments makes this sum. If it didn't come from your card processor, set it aside."
}

view Buttons(deposit: Deposit, found: Group?) {
  var editing: DepositId? = none

  <footer>
    match deposit.status {
      :confirmed(_) => <button class="ghost" on.click={store.reopen(deposit.id)}>"Reopen"</button>
      :set_aside => {
        <button class="ghost" on.click={store.reopen(deposit.id)}>"Bring back"</button>
        <button class="ghost" on.click={store.remove_deposit(deposit.id)}>"Delete"</button>
      }
      else => {
        <button class="ghost" on.click={@editing = deposit.id}>"Pick by hand"</button>
        <button class="ghost" on.click={store.set_aside(deposit.id)}>"Set aside"</button>
        if @editing == deposit.id {
          <GroupEditor deposit={deposit} key={deposit.id} on.close={@editing = none}/>
        }
      }
    }

    // One button confirms and then moves on, so that the keyboard's focus can stay on it.
    is_waiting = deposit.status is :suggested(_)
    if is_waiting or selection.next is not none {
      <button class="end" class.primary={deposit.status != :open} on.click={go_on(found, event)}>
        if not is_waiting {
          "Next"<Icon name={icons.arrow_right}/>
        } else if found?.verdict == :exact {
          "Confirm"
        } else {
          "Confirm anyway"
        }
      </button>
    }
  </footer>
}

fn go_on(found: Group?, click: PointerEvent) {
  if found is some(group) and not group.deposit.is_confirmed() {
    // The second half of a double click on Next would confirm a group that she hasn't seen.
    if click.click_count > 1 { return }
    selection.choose(group.deposit.id)
    store.confirm([group])
  } else if selection.next is some(next) {
    selection.jump_to(next.id)
  }
}
