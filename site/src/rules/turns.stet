// The whole order of the search: which deposit tries which tactic next, and which tactics give way
// to others.
import ./days { Day }
import ./records { Deposit, DepositId }
import ./tactics { Tactic }

// From the most convincing to the least. Every deposit gets its turn at one before any tries the
// next, so that a lucky sum can't take a payment from a deposit that plainly has it.
//
// An instant payout begins at the first payment that's unmatched, which any later match may change.
// So once whole batches have been found, it has another turn after each ordinary tactic.
const order: [Tactic] = [
  :on_time,
  :other_rates,
  :whole_batches, :instant,
  :late_rates,
  :rounded, :instant,
  :nearby_run, :instant,
  :one_change, :instant,
  :two_changes, :instant,
  :any_run, :instant,
  :close, :instant,
  :swap, :instant,
  :closest, :instant,
]

// Two tactics have an early turn, so that a group that's only close can't take their payments. But
// they have more ways to fit by luck than some that come later, so their groups may be passed over.
pub type GivesWay =
  | to_nothing      // It's an ordinary tactic.
  | to_own_group    // To an exact group that the ordinary tactics would find for the same deposit.
  | to_any_deposit  // To that, and to another deposit that needs one of its payments to be exact.

pub table gives_way(tactic: Tactic) -> GivesWay {
  :instant    => :to_own_group
  :late_rates => :to_any_deposit
  else        => :to_nothing
}

pub const ordinary: List<Tactic> = order.filter(it => gives_way(it) == :to_nothing)

// The turns that are still to come, with the next at the end.
pub type Turns { left: List<(Tactic, DepositId)> }

pub fn Turns.new(waiting: [Deposit], has_instant_rate: Bool) -> Turns {
  tried = order.filter(it => it != :instant or has_instant_rate)
  Turns { left: each_at(tried, waiting).reversed() }
}

pub fn Turns.next(edit self) -> (Tactic, DepositId)? { @left.pop() }

// What an instant payout leaves of its batches may be an ordinary deposit, up to the day that the
// last was due, or else another instant one on the same day. Those turns come before any others.
pub fn Turns.follow_instant(edit self, paid_on: Day, last_due: Day, waiting: [Deposit]) {
  affected = waiting.filter(it => paid_on <= it.credit.day <= last_due)
  same_day = affected.filter(it => it.credit.day == paid_on)
  extra = each_at([:on_time, :other_rates], affected) + each_at([:instant], same_day)
  @left.append(extra.reversed())
}

fn each_at(tried: [Tactic], deposits: [Deposit]) -> List<(Tactic, DepositId)> {
  tried.flat_map(tactic => deposits.map(it => (tactic, it.id)))
}

test "every tactic has a turn" { expect Tactic.all.all(it => order.has(it)) }
