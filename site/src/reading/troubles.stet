// Why a line is pointed out, and what she's told to do about it.
import ../rules/days { BookDay, Weekday }
import ./dates
import ./other_columns { OtherColumn }

pub type Trouble =
  | no_date
  | unclear_date
  | wrong_weekday(BookDay, Weekday)
  | in_future
  | no_time
  | no_amount
  | several_amounts
  | uncounted_figure
  | split_tender
  | unclear_method
  | may_be_sum
  | bare_sum
  | unplaced_money
  | doubtful(List<OtherColumn>)
  | not_an_amount(OtherColumn)
  | too_much_off
  | unclear_fee
  | fee_over_payment
  | several_sold
  | tip_in_percent
  | time_or_amount
  | unclear_tip
  | refunded
  | unclear_sign
  | may_be_unpaid
  | may_have_fee
  | extra_cells
  | above_names
  | may_be_bank_sum
  | not_arrived

pub table reason(trouble: Trouble) -> Text {
  :no_date                  => "has no date that can be read"
  :unclear_date             => "has something that may be a date, so begin it with its day, like “Mon Dec 14”"
  :wrong_weekday(day, said) => "is dated a {dates.weekdays[said]}, but {days.show_span(day, day)} is a {dates.weekdays[days.weekday(day)]}, so check its year"
  :in_future                => "is dated after today"
  :no_time                  => "has a time that can't be read"
  :no_amount                => "has no amount that can be read"
  :several_amounts          => "has several amounts, so it needs a row of column names above it"
  :uncounted_figure         => "has a figure that isn't counted, so add it like “65 + 20”, or take it out if it isn't money"
  :split_tender             => "was paid in two ways, so it needs a line for each"
  :unclear_method           => "may say how it was paid, so put that after the amount, like “65 card” or “65 check”"
  :may_be_sum               => "looks like a total, so if it's a payment, begin it with the client's full name"
  :bare_sum                 => "may be the sum of the lines above it, so if it's a payment, give it a name or a time"
  :unplaced_money           => "has amounts that don't add up to a payment, so fill in what was paid"
  :doubtful(columns)        => "has a figure under {quoted(columns)} that isn't counted, so choose above what to do with it"
  :not_an_amount(column)    => "has something other than one amount under {quoted([column])}, so write just the amount there"
  :too_much_off             => "has more to take off than was paid"
  :unclear_fee              => "has something other than one amount as its card fee, so write just the fee there, or leave it blank"
  :fee_over_payment         => "has a card fee that's more than its card payment"
  :several_sold             => "has a quantity over 1 and only a price, so add a Total column, or write the whole price with a quantity of 1"
  :tip_in_percent           => "gives its tip as a percentage, so it needs a Tip column with the amount"
  :time_or_amount           => "has a figure that could be a time or an amount, so write it like 9:30 or $9.30"
  :unclear_tip              => "doesn't make its tip clear, so write it like “65 + 10 tip” or “75 incl 10 tip”"
  :refunded                 => "was refunded, so it needs a line for the sale and a line for the refund"
  :unclear_sign             => "could be a sale or a refund, so write it like “65” or “refund 65”"
  :may_be_unpaid            => "may not have been paid, so if it was, take out what says otherwise"
  :may_have_fee             => "was called off but may have a fee, so if one was paid, make that its only amount, and clear its status"
  :extra_cells              => "has more cells than there are column names"
  :above_names              => "is above the column names, so paste it by itself"
  :may_be_bank_sum          => "looks like a total, so if it's a deposit, take out its first word"
  :not_arrived              => "is pending or didn't go through, so paste it again once it has reached your account"
}

fn quoted(columns: [OtherColumn]) -> Text {
  columns
    .map(it => if it.name.is_empty() { "a column with no name" } else { "“{it.name}”" })
    .join(" and ")
}
