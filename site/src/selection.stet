// Which deposit she's looking at.
import ./analysis
import ./rules/records { Deposit, DepositId }

var chosen: DepositId? = none

// This goes up whenever the picture should scroll to the deposit.
pub var jumps = 0

pub live unchecked = analysis.deposits.filter(it => it.status is :open | :suggested(_))

// Until she picks one, it's the first that needs her.
pub live deposit: Deposit? = analysis.deposits.first_where(it => it.id == @chosen)
  else @unchecked.first()
  else analysis.deposits.last()

pub fn choose(id: DepositId) { @chosen = id }

pub fn jump_to(id: DepositId) {
  @chosen = id
  @jumps += 1
}

// The next deposit that needs her, going round to the start if need be.
pub live next: Deposit? = {
  at = analysis.deposits.find_where(it => it.id == @deposit?.id) else 0
  others =
    analysis.deposits.last_items(max(analysis.deposits.size - at - 1, 0)) + analysis.deposits[..at]
  others.first_where(it => it.status is :open | :suggested(_))
}
