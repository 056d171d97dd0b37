// The days that may be missing from the middle of her statement.
import ./days { Day }

// Even a weekly payout comes this often.
const longest_wait = 7

// The days of two successive deposits.
pub data Gap { start: Day, end: Day }

// The long gap between deposits in which a payment fell due, if it did.
pub fn around(due: Day, deposits: [Day]) -> Gap? {
  claim if result is some(gap) {
    deposits.has(gap.start)
      and deposits.has(gap.end)
      and gap.start < due < gap.end
      and gap.end - gap.start > 7
      and every day in deposits { day <= gap.start or day >= gap.end }
  }

  // With no warning, she has a deposit on that day, or one on each side within a week.
  claim if result is none
      and (any day in deposits { day < due })
      and (any day in deposits { day > due }) {
    deposits.has(due) or any before in deposits {
      any after in deposits { before < due < after and after - before <= 7 }
    }
  }

  start = try deposits.filter(it => it <= due).max()
  end = try deposits.filter(it => it >= due).min()
  if end - start > longest_wait { Gap { start, end } } else { none }
}

// Each such gap once, in order.
pub fn around_any(dues: [Day], deposits: [Day]) -> List<Gap> {
  found = Set.of(dues).keys().filter_map(due => around(due, deposits))
  Set.of(found).keys().sorted_by(it => it.start)
}

test "a gap is more than seven days, and doesn't include its deposits' own days" {
  expect around(each(10, 17, 25, 9, 26), [17, 25, 10]) is none and around(13, [17, 25, 10]) is none
  expect around_any([40, 18, 24, 13], [50, 17, 25, 10])
    == [Gap { start: 17, end: 25 }, Gap { start: 25, end: 50 }]
}
