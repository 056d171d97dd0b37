// Which of the page's screens is showing.

pub table Screen | label: Str {
  deposits       | "Deposits"
  outstanding    | "Outstanding"
  income         | "Income"
  payments       | "Payments"
}

pub var current = Screen.deposits

pub fn show(screen: Screen) { @current = screen }
