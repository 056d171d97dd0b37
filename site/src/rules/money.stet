// Money is counted in whole cents, so that "to the cent" is plain equality.

pub type Cents = Int

// A million in any currency is far more than a haircut, and is more likely an account number.
pub const max_amount = 100_000_000

// What one line of a paste can hold. A refund is negative.
pub type Amount = Int where -max_amount <= it <= max_amount

pub table Currency | symbol: Str {
  dollar           | "$"
  pound            | "£"
  euro             | "€"
}

// Writes an amount as in "$1,204.50" or "−$65.00".
pub fn Currency.show(self, cents: Cents) -> Text {
  sign = if cents < 0 { "−" } else { "" }
  "{sign}{@symbol}{(cents.abs() / 100).with_commas()}.{(cents.abs() % 100).zero_pad(2)}"
}

// Writes an amount as a spreadsheet reads it, as in "1204.50" or "-65.00".
pub fn plain(cents: Cents) -> Text {
  sign = if cents < 0 { "-" } else { "" }
  "{sign}{cents.abs() / 100}.{(cents.abs() % 100).zero_pad(2)}"
}

expect Currency.dollar.show(120_450) == "$1,204.50"
expect Currency.pound.show(-5) == "−£0.05"
expect plain(-120_405) == "-1204.05"
