// The main screen, where she checks the group behind each deposit.
import ../analysis
import ../rules/days
import ../store

pub view Deposits() {
  <ul class="list">
    for group in analysis.groups key group.deposit.id {
      <li>
        "{days.show_day(group.deposit.credit.day)} {store.show(group.deposit.credit.amount)}: "
        {group.payments.map(it => it.taking.client).join(", ")}
      </li>
    }
  </ul>
}
