// Ways to find the payments behind one deposit. Prices repeat so much in a salon that a free
// search would find sums by luck, so each tactic tries only what a processor might really do.
import ./days { Day }
import ./fee { Rate }
import ./money { Cents }
import ./rate_search
import ./records { PaymentId }
import ./terms { Guess }

// A card payment that no deposit has yet, and what each other rate would add to its fee.
pub data Loose { id: PaymentId, day: Day, batch: Day, due: Day, net: Cents, extras: List<Cents> }

pub data Found { payments: List<Loose>, guess: Guess = Guess {} }

// A tactic guesses at a fee only where that makes the amount.
pub fn Found.is_exact(self, amount: Cents) -> Bool {
  @guess.is_instant or not @guess.others.is_empty() or net_of(@payments) == amount
}

// turns.stet says when each is tried.
pub type Tactic =
  | on_time        // Just what the schedule says.
  | other_rates    // The same, with a few of its sales at other rates.
  | whole_batches  // Batches that came late, as after a bank holiday, or came together.
  | instant        // A run that she had paid out at once, less the fee for that.
  | late_rates     // Whole batches again, with a few of their sales at other rates.
  | rounded        // What the schedule says, but for a cent or so on each payment.
  | nearby_run     // A few payments at either end fell on the other side of the cutoff.
  | one_change     // One payment is missing, or an earlier one has been released.
  | two_changes    // The same for two.
  | any_run        // Any run of appointments in the last two weeks.
  | close          // What the schedule says, to within a forgotten tip.
  | swap           // One is missing and another has been released. This often fits by luck.
  | closest        // What the schedule says, to within a fifth.

const days_late = 7
const run_days = 14
const run_reach = 3
const max_stragglers = 20

// Looks among `pool`, which is in the order that the payments were taken, for a group.
pub fn Tactic.find(self, pool: [Loose], day: Day, amount: Cents, instant: Rate?) -> Found? {
  expected = scheduled(pool, day)
  payments = try match self {
    :on_time => within(expected, amount, _ => 0)
    :other_rates => return at_any_rates(expected, amount, none)
    :whole_batches =>
      whole_batches(pool.filter(it => it.due >= day - days_late), day, amount).first()
    :instant => return instant_run(pool, day, amount, try instant)
    :late_rates => return late_at_any_rates(pool, day, amount)
    :rounded => within(expected, amount, group => group.size)
    :nearby_run => nearby_run(pool, day, amount)
    :one_change => changed(expected + delayed(pool, day), pool, day, amount, change_one)
    :two_changes => changed(expected, pool, day, amount, change_two)
    :any_run => any_run(pool.filter(it => it.day >= day - run_days), amount)
    :close => within(expected, amount, _ => amount / 20)
    :swap => changed(expected, pool, day, amount, swap_one)
    :closest => within(expected, amount, _ => amount / 5)
  }

  Found { payments }
}

// The group that needs the fewest sales at other rates to make the amount, after any instant fee.
pub fn at_any_rates(groups: [List<Loose>], amount: Cents, instant: Rate?) -> Found? {
  (least, most) = fee.before_instant_fee(instant, amount)
  fits = groups.flat_map(group => {
    net = net_of(group)
    rate_search.ways(group.map(it => it.extras), net - most, net - least).map(it => (group, it))
  })

  (payments, way) = try fits.min_by(it => it.1.size)
  others = Map.of(way, it => (payments[it.sale].id, it.other))
  Found {
    payments,
    guess: Guess { others, is_instant: instant is not none, has_rival: fits.size > 1 },
  }
}

fn net_of(group: [Loose]) -> Cents { group.sum(it => it.net) }

// All that's due on a day, and then each of its batches alone.
fn scheduled(pool: [Loose], day: Day) -> List<List<Loose>> {
  due = pool.filter(it => it.due == day)
  batches = due.chunks_by(it => it.batch).map(it => it.list())
  if batches.size > 1 { [due].list() + batches } else { batches }
}

// What was due on each of the last few days, latest first, and last of all nothing.
fn delayed(pool: [Loose], day: Day) -> List<List<Loose>> {
  late = pool.filter(it => day - days_late <= it.due < day)
  late.chunks_by(it => it.due).map(it => it.list()).reversed() + [List<Loose>()]
}

// The group that comes nearest to the amount, if that's near enough.
fn within(groups: [List<Loose>], amount: Cents, slack: fn([Loose]) -> Cents) -> List<Loose>? {
  nearest = try groups.min_by(it => (net_of(it) - amount).abs())
  if (net_of(nearest) - amount).abs() <= slack(nearest) { nearest } else { none }
}

// The runs of batches that make the amount, give or take `slack`, with those due nearest first.
fn whole_batches(recent: [Loose], day: Day, amount: Cents, slack: Cents = 0) -> List<List<Loose>> {
  edges = positions(0, recent.size).filter(at => {
    at == 0 or at == recent.size or recent[at].batch != recent[at - 1].batch
  })

  runs = runs_between(recent, edges, edges, amount, slack: slack)
  runs.sorted_by(run => (run[run.size - 1].due - day).abs())
}

// This looks as far back as `any_run`, which finds such batches at the usual rate.
fn late_at_any_rates(pool: [Loose], day: Day, amount: Cents) -> Found? {
  recent = pool.filter(it => it.due >= day - run_days)
  slack = rate_search.slack(recent.flat_map(it => it.extras))
  if slack == 0 { return none }
  runs = whole_batches(recent, day, amount, slack: slack)
  found = try at_any_rates(runs.filter(it => is_late_or_together(it, recent, day)), amount, none)
  if found.guess.others.is_empty() { none } else { found }
}

fn is_late_or_together(run: [Loose], recent: [Loose], day: Day) -> Bool {
  (first, last) = (run[0], run[run.size - 1])
  if first.due == last.due { return first.due < day or first.batch != last.batch }

  // A run that splits a payout at each end is luck, which weekly payouts would often have.
  [first.due, last.due].any(
    due => run.count(it => it.due == due) == recent.count(it => it.due == due)
  )
}

fn instant_run(pool: [Loose], day: Day, amount: Cents, rate: Rate) -> Found? {
  starts = [pool.find_where(it => it.due == day), pool.find_where(it => it.due > day)]
  runs = starts.filter_map(it => it).flat_map(start => runs_near(pool[start..], amount, rate))
  at_any_rates(runs, amount, rate)
}

// The runs from the first payment that are near enough to an instant payout to try at other rates.
fn runs_near(payments: [Loose], amount: Cents, rate: Rate) -> List<List<Loose>> {
  (least, most) = fee.before_instant_fee(rate, amount)
  var runs = List<List<Loose>>(), net = 0, slack = 0
  for at, payment in payments {
    net += payment.net
    slack = max(slack, rate_search.slack(payment.extras))
    if least - slack <= net <= most + slack { runs.push(payments[..=at].list()) }
  }

  runs
}

fn nearby_run(pool: [Loose], day: Day, amount: Cents) -> List<Loose>? {
  recent = pool.filter(it => it.due >= day - days_late)
  start = try recent.find_where(it => it.due == day)
  end = (try recent.find_last_where(it => it.due == day)) + 1
  runs_between(recent, around(start, recent.size), around(end, recent.size), amount).first()
}

fn around(at: Int, size: Int) -> List<Int> {
  positions(max(at - run_reach, 0), min(at + run_reach, size))
}

fn positions(first: Int, last: Int) -> List<Int> {
  List.filled_by(last - first + 1, i => first + i)
}

fn any_run(recent: [Loose], amount: Cents) -> List<Loose>? {
  edges = positions(0, recent.size)
  runs_between(recent, edges, edges, amount).first()
}

// The runs that make the amount, earliest first, since a processor pays the oldest money first.
fn runs_between(
  pool: [Loose],
  starts: [Int],
  ends: [Int],
  amount: Cents,
  slack: Cents = 0,
) -> List<List<Loose>> {
  var totals: List<Cents> = [0]
  for at, payment in pool { totals.push(totals[at] + payment.net) }

  var runs = List<List<Loose>>()
  for start in starts {
    for end in ends {
      if start < end and (totals[end] - totals[start] - amount).abs() <= slack {
        runs.push(pool[start..end].list())
      }
    }
  }

  runs
}

// Tries a kind of change on each group. It may bring in stragglers, which are the payments that
// earlier deposits left behind.
fn changed(
  groups: [List<Loose>],
  pool: [Loose],
  day: Day,
  amount: Cents,
  change: fn([Loose], [Loose], Cents) -> List<Loose>?,
) -> List<Loose>? {
  for group in groups {
    before = group.first()?.due else day + 1
    stragglers = pool.filter(it => it.due < before).last_items(max_stragglers).reversed()
    if change(group, stragglers, amount - net_of(group)) is some(found) { return found }
  }

  none
}

fn change_one(group: [Loose], stragglers: [Loose], gap: Cents) -> List<Loose>? {
  if group.first_where(it => it.net == -gap) is some(missing) { return without(group, [missing]) }
  group.list() + [try stragglers.first_where(it => it.net == gap)]
}

fn change_two(group: [Loose], stragglers: [Loose], gap: Cents) -> List<Loose>? {
  if pair_making(group, -gap) is some(missing) { return without(group, missing) }
  group.list() + try pair_making(stragglers, gap)
}

fn swap_one(group: [Loose], stragglers: [Loose], gap: Cents) -> List<Loose>? {
  for missing in group {
    released = stragglers.first_where(it => it.net == gap + missing.net) else continue
    return without(group, [missing]) + [released]
  }

  none
}

fn pair_making(pool: [Loose], amount: Cents) -> List<Loose>? {
  for at, first in pool {
    second = pool[at + 1..].first_where(it => first.net + it.net == amount) else continue
    return [first, second].list()
  }

  none
}

fn without(group: [Loose], missing: [Loose]) -> List<Loose> {
  group.filter(it => not missing.has(it))
}
