// Which few of a group's sales, at other rates, would explain why it brought less or more than it
// should. Each sale is given by its extras, which are what each other rate would add to its fee.
import ./money { Cents }
import ./rates { Rates }
import ./records { Payment }

// With any more than this, nearly every sum would fit by luck.
pub const max_switches = 3

// There are none for a payment whose rate the page may not choose.
pub fn extras(payment: Payment, current: Rates) -> List<Cents> {
  if not current.may_choose(payment) { return [] }
  amount = payment.taking.amount
  current.others.map(it => it.fee(current.usual).on(amount) - current.usual.on(amount))
}

// The most that a group's fees could move, if no sale in it had larger extras than these.
pub fn slack(largest: [Cents]) -> Cents {
  max_switches * (largest.map(it => it.abs()).max() else 0)
}

// The sale at one position, at the other rate at another.
pub data Switch { sale: Int, other: Int, extra: Cents }

// The best two ways to add from `least` to `most` to the fees. The best has the fewest sales, and
// then the earliest. None is tried if the fees need nothing added.
pub fn ways(sales: [List<Cents>], least: Cents, most: Cents) -> List<List<Switch>> {
  if least <= 0 <= most { return [[]] }
  if not is_in_reach(sales, least, most) { return [] }
  var all = List<Switch>()
  for sale, options in sales {
    for other, extra in options { all.push(Switch { sale, other, extra }) }
  }

  by_extra = all.group_by(it => it.extra)
  var found = List<List<Switch>>()
  for size in 1..=max_switches {
    if found.size > 1 { break }
    add_ways(edit found, [], all, by_extra, size, least, most)
  }

  found
}

// Tries each way to add `left` more switches to those that are `chosen`, and keeps the best two.
fn add_ways(
  edit found: List<List<Switch>>,
  chosen: [Switch],
  all: [Switch],
  by_extra: Map<Cents, List<Switch>>,
  left: Int,
  least: Cents,
  most: Cents,
) {
  if left > 1 {
    for next in after(chosen, all) {
      longer = chosen.list() + [next]

      // From here on, every way begins later than the two that are kept.
      if found.size > 1 and longer.map(it => it.sale) > found[1].map(it => it.sale) { break }
      (low, high) = (least - next.extra, most - next.extra)
      add_ways(edit found, longer, all, by_extra, left - 1, low, high)
    }

    return
  }

  // The last has to make up just what's left, so it's looked up.
  for extra in least..=most {
    for last in after(chosen, by_extra.get(extra) else continue).first_items(2) {
      found.push(chosen.list() + [last])
      found.sort_by(way => (way.size, way.map(it => it.sale), way.map(it => it.other)))
      found.truncate(2)
    }
  }
}

fn after(chosen: [Switch], switches: [Switch]) -> [Switch] {
  latest = chosen.last()?.sale else -1
  switches[switches.partition_point(it => it.sale <= latest)..]
}

// Whether there's any way. It stops at the first, and so suits a wide range.
pub fn has_way(sales: [List<Cents>], least: Cents, most: Cents) -> Bool {
  is_in_reach(sales, least, most) and can_add(sales, least, most, max_switches)
}

fn can_add(sales: [List<Cents>], least: Cents, most: Cents, left: Int) -> Bool {
  if least <= 0 <= most { return true }
  if left == 0 { return false }
  for at, options in sales {
    for extra in options {
      if can_add(sales[at + 1..], least - extra, most - extra, left - 1) { return true }
    }
  }

  false
}

// This rules out most groups without a search.
fn is_in_reach(sales: [List<Cents>], least: Cents, most: Cents) -> Bool {
  lowest = sales.map(it => min(it.min() else 0, 0)).sorted().first_items(max_switches).sum()
  highest = sales.map(it => max(it.max() else 0, 0)).sorted().last_items(max_switches).sum()
  lowest <= most and least <= highest
}
