// A difference that she confirms counts in her income, and so does an outstanding payment. Where
// the payment would explain the difference, that may be the same money twice.
import ./fee { is_instant_fee }
import ./group { Group }
import ./matcher
import ./money { Cents }
import ./rate_search
import ./rates { Rates }
import ./records { Deposit, Payment }
import ./schedule { Schedule }

// One or two payments that would make a confirmed deposit exact. Any of the twins, which have the
// same amount as one of them, could be it instead.
pub data DoubleCount { deposit: Deposit, payments: List<Payment>, twins: List<Payment> }

// Whether a group would be exact if its payments brought this much more.
spec fn is_exact_with(group: Group, more: Int) -> Bool {
  worth = group.payments.sum(it => it.taking.amount - group.terms.on(it)) + more
  is_instant_fee(group.terms.instant, worth, worth - group.deposit.credit.amount)
}

// Whether no one or two of these payments would make a group exact, with its own usual fee.
spec fn is_unexplained(group: Group, payments: [Payment], current: Rates) -> Bool {
  as_made = Rates { ..current, usual: group.terms.usual_fee() }
  every at, first in payments {
    not is_exact_with(group, as_made.net(first)) and every other in at + 1..payments.size {
      not is_exact_with(group, as_made.net(first) + as_made.net(payments[other]))
    }
  }
}

// `outstanding` is in the order that the payments were taken.
pub fn find(group: Group, outstanding: [Payment], by: Schedule, current: Rates) -> DoubleCount? {
  spec has_difference = group.deposit.is_confirmed() and group.verdict != :exact
  spec day = group.deposit.credit.day

  // A confirmed difference goes without a warning only if nothing up to its day would explain it.
  claim if has_difference and result is none {
    is_unexplained(group, outstanding.filter(it => it.taking.day <= day), current)
  }

  // A warning is about a confirmed difference, and names only payments that could join its deposit.
  claim if result is some(found) {
    has_difference
      and found.deposit == group.deposit
      and 1 <= found.payments.size <= 2
      and every payment in found.payments { outstanding.has(payment) and payment.taking.day <= day }
  }

  deposit = group.deposit
  if not deposit.is_confirmed() or group.verdict == :exact { return none }
  joinable = outstanding.filter(it => it.taking.day <= deposit.credit.day)
  payments = rest_of_batch(group, joinable, by, current) else try any_few(group, joinable, current)
  twins = joinable.filter(other => {
    payments.any(it => it.taking.amount == other.taking.amount) and not payments.has(other)
  })

  DoubleCount { deposit, payments, twins }
}

// The one or two that were due on its day are the likeliest, so the whole group is tried afresh
// with them, as if she had picked it by hand.
fn rest_of_batch(
  group: Group,
  joinable: [Payment],
  by: Schedule,
  current: Rates,
) -> List<Payment>? {
  claim if result is some(found) { 1 <= found.size <= 2 and found.all(it => joinable.has(it)) }

  due = joinable.filter(it => it.taking.due(by) == group.deposit.credit.day)
  if not 1 <= due.size <= 2 { return none }
  picked = group.payments + due
  terms = matcher.terms_for(picked, group.deposit, by, current, group.is_instant())
  if Group.of(group.deposit, picked, terms).verdict == :exact { due } else { none }
}

// The latest one or two that make up the difference, with the group's own fees as they are.
fn any_few(group: Group, joinable: [Payment], current: Rates) -> List<Payment>? {
  claim if result is some(found) { 1 <= found.size <= 2 and found.all(it => joinable.has(it)) }
  claim if result is none { is_unexplained(group, joinable, current) }

  as_made = Rates { ..current, usual: group.terms.usual_fee() }
  nets = joinable.map(it => possible_nets(it, as_made, current))
  worth = group.tally.net() + group.tally.instant_fee
  (least, most) = fee.before_instant_fee(group.terms.instant, group.tally.deposited)
  for wanted in least - worth..=most - worth {
    invariant every tried in least - worth..wanted { none_make(nets, tried) }

    if one_or_two_making(nets, wanted) is some(places) { return places.map(it => joinable[it]) }
  }

  prove every more: Int {
    is_exact_with(group, more) == (least <= worth + more <= most)
  }

  prove every at, first in joinable {
    every other in at + 1..joinable.size {
      sum = as_made.net(first) + as_made.net(joinable[other])
      not none_make(nets, sum)
    }
  }

  prove every first in joinable { not none_make(nets, as_made.net(first)) }
  none
}

// A payment may have paid the group's fee, today's, or another of her rates.
fn possible_nets(payment: Payment, as_made: Rates, current: Rates) -> List<Cents> {
  claim result.has(as_made.net(payment))

  net = current.net(payment)
  [as_made.net(payment), net].list() + rate_search.extras(payment, current).map(it => net - it)
}

spec fn none_make(nets: [List<Cents>], wanted: Int) -> Bool {
  every at, own in nets {
    every net in own {
      net != wanted and every other in at + 1..nets.size { not nets[other].has(wanted - net) }
    }
  }
}

fn one_or_two_making(nets: [List<Cents>], wanted: Cents) -> List<Int>? {
  claim if result is some(places) {
    1 <= places.size <= 2 and every at in places { 0 <= at < nets.size }
  }

  claim if result is none { none_make(nets, wanted) }

  if nets.find_last_where(it => it.has(wanted)) is some(at) { return [at].list() }

  // The second of a pair is looked up, since a book may have thousands that are outstanding.
  var later = Map<Cents, Int>(), at = nets.size
  while at > 0 {
    invariant 0 <= at <= nets.size and every _, other in later { 0 <= other < nets.size }
    invariant every done in at..nets.size {
      every net in nets[done] {
        later.has(net) and every other in done + 1..nets.size { not nets[other].has(wanted - net) }
      }
    }

    at -= 1
    if nets[at].first_where(it => later.has(wanted - it)) is some(net) {
      return [at, later[wanted - net]].list()
    }

    for net in nets[at] { later[net] = at }
  }

  none
}
