// Warns that a confirmed difference may be outstanding as well, and offers to reopen its deposit.
import widgets/toasts
import ../analysis
import ../rules/days
import ../rules/double_counts { DoubleCount }
import ../rules/records { Payment }
import ../selection
import ../store
import ./wording

pub view DoubleCounts(all: [DoubleCount]) {
  for found in all key found.deposit.id {
    <div class="alert warning double-count">
      <p>{sentence(found)}</p>
      <button class="small" on.click={reopen(found)}>
        "Reopen the deposit of {days.show_date(found.deposit.credit.day)}"
      </button>
    </div>
  }
}

fn sentence(found: DoubleCount) -> Text {
  credit = found.deposit.credit
  verb = if found.payments.size == 1 { "is" } else { "are" }
  fact = "{listed(found.payments, "and")} {verb} outstanding, but would make the confirmed {store.show(credit.amount)} deposit of {days.show_date(credit.day)} exact."
  warning = "{fact} That money may be counted twice."
  if found.twins.is_empty() { return warning }
  if found.twins.size > 3 {
    return "{warning} {found.twins.size} others are for the same amount."
  }

  "{warning} It could be {listed(found.twins, "or")} instead."
}

fn listed(payments: [Payment], conjunction: Str) -> Text {
  names = payments.map(it => "{wording.whose(it.taking)} of {days.show_date(it.taking.day)}")
  names.join(" {conjunction} ")
}

// The search starts afresh, and doesn't reach every group that she could pick by hand.
fn reopen(take found: DoubleCount) {
  id = found.deposit.id
  store.reopen(id)
  selection.jump_to(id)
  if analysis.group_of(id)?.verdict == :exact {
    toasts.show("That deposit is now exact, and waits for you to confirm it.")
  } else {
    toasts.show(
      "That deposit is reopened, but isn't exact yet. Choose Pick by hand on its receipt, and include {listed(found.payments, "and")}.",
      kind: :warning,
      duration: 15s,
    )
  }
}
