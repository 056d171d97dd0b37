// When the processor pays out. It gathers each day's payments up to a cutoff into a batch, and
// sends that to the bank some days later.
import ./days { Day, Minute, minutes_per_day }

// A payment at the cutoff or after it joins the next day's batch.
pub type Cutoff = Int where 0 < it <= minutes_per_day

pub const max_delay = 5

pub type Delay = Int where 0 <= it <= max_delay

// The ways that processors count a delay. Where several fit equally well, the first is chosen.
pub table Rhythm | label: Str                             | payday: Int? {
  with_friday    | "Weekends are paid with Friday"        | none
  with_monday    | "Weekends are paid with Monday"        | none
  closed         | "Weekends count, but the bank is shut" | none
  every_day      | "Paid on weekends too"                 | none
  mondays        | "Paid weekly, on Mondays"              | 0
  tuesdays       | "Paid weekly, on Tuesdays"             | 1
  wednesdays     | "Paid weekly, on Wednesdays"           | 2
  thursdays      | "Paid weekly, on Thursdays"            | 3
  fridays        | "Paid weekly, on Fridays"              | 4
}

pub data Schedule { cutoff: Cutoff, delay: Delay, rhythm: Rhythm }

// What's assumed until the deposits show something else.
pub const usual = Schedule { cutoff: minutes_per_day, delay: 2, rhythm: :with_friday }

// The day whose batch a payment joins. One with no time stays with its own day.
pub fn batch_day(day: Day, minute: Minute?, cutoff: Cutoff) -> Day {
  claim result == if minute is some(at) and at >= cutoff { day + 1 } else { day }

  if (minute else 0) >= cutoff { day + 1 } else { day }
}

// What each rhythm means: whether a batch has waited long enough, and money moves on this day.
pub spec fn Schedule.can_pay(self, batch: Day, day: Day) -> Bool {
  is_open = day >= batch and days.is_business_day(day)
  has_waited = day >= batch + @delay
  match @rhythm {
    :with_friday => is_open and days.business_days(batch + 1, day + 1) >= @delay
    :with_monday => is_open and days.business_days(batch, day) >= @delay
    :closed => has_waited and is_open
    :every_day => has_waited
    :mondays => has_waited and days.days_since_monday(day) == 0
    :tuesdays => has_waited and days.days_since_monday(day) == 1
    :wednesdays => has_waited and days.days_since_monday(day) == 2
    :thursdays => has_waited and days.days_since_monday(day) == 3
    :fridays => has_waited and days.days_since_monday(day) == 4
  }
}

// The day on which a batch should reach the bank.
pub fn Schedule.payday(self, batch: Day) -> Day {
  // It's the first day on which the batch can be paid.
  claim @can_pay(batch, result)
  claim every day in batch..result { not @can_pay(batch, day) }

  // No money is expected before it was taken, or on a day when the bank is shut.
  claim batch + @delay <= result <= batch + @delay + 6
  claim @rhythm == :every_day or not days.is_weekend(result)

  ready = batch + @delay
  match @rhythm {
    :with_friday => days.plus_business_days(batch, @delay)
    :with_monday => days.plus_business_days(days.next_open(batch), @delay)
    :closed => days.next_open(ready)
    else => {
      weekday = @rhythm.payday else return ready
      ready + (weekday - days.weekday(ready)).floor_mod(7)
    }
  }
}

// As in "2 business days".
pub fn Schedule.show_delay(self) -> Text {
  if @rhythm.payday is not none { return "Weekly" }
  if @delay == 0 { return "Same day" }
  if @rhythm is :with_friday | :with_monday {
    @delay.with_noun("business day", "business days")
  } else {
    @delay.with_noun("day", "days")
  }
}

const friday = 20_805

test "a payment at the cutoff joins the next day's batch" {
  expect batch_day(friday, 1_019, 1_020) == friday
  expect batch_day(friday, 1_020, 1_020) == friday + 1
  expect batch_day(friday, none, 15) == friday
}

// Says when the batches from Thursday to Monday are paid, after two days' delay.
fn paydays(rhythm: Rhythm) -> Text {
  schedule = Schedule { ..usual, rhythm }
  [-1, 0, 1, 2, 3].map(offset => days.show_day(schedule.payday(friday + offset))).join(", ")
}

test "each rhythm has its own way round a weekend" {
  expect paydays(:with_friday) == "Mon Dec 21, Tue Dec 22, Tue Dec 22, Tue Dec 22, Wed Dec 23"
  expect paydays(:with_monday) == "Mon Dec 21, Tue Dec 22, Wed Dec 23, Wed Dec 23, Wed Dec 23"
  expect paydays(:closed) == "Mon Dec 21, Mon Dec 21, Mon Dec 21, Tue Dec 22, Wed Dec 23"
  expect paydays(:every_day) == "Sat Dec 19, Sun Dec 20, Mon Dec 21, Tue Dec 22, Wed Dec 23"
  expect paydays(:tuesdays) == "Tue Dec 22, Tue Dec 22, Tue Dec 22, Tue Dec 22, Tue Dec 29"
}
