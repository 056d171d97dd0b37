// What she has earned, what the fees came to, and where the money is.
import fields
import time
import extra/data_table
import ../analysis
import ../rules/days
import ../rules/money { Cents }
import ../rules/standing { Place }
import ../rules/totals { Totals }
import ../selection
import ../store
import ./double_counts { DoubleCounts }

pub view Income() {
  <hgroup class="lead">
    <h1>"You earned {store.show(analysis.totals.income())} after fees"</h1>
    <p>{scope()}</p>
  </hgroup>
  <DoubleCounts all={analysis.double_counts}/>
  <div class="halves">
    <Statement sums={analysis.totals}/>
    <Places sums={analysis.totals}/>
  </div>
  <section class="sheet"><h2>"Month by month"</h2><Months/></section>
}

fn scope() -> Text {
  first =
    analysis.lines.first()?.payment.taking.day else return "You haven't pasted any takings yet."
  span = days.show_span(first, analysis.lines.last()?.payment.taking.day else first)
  waiting = selection.unchecked.size
  if waiting == 0 { return "{span}." }
  "{span}. This may change, with {waiting.with_noun("deposit", "deposits")} left to check."
}

view Statement(sums: Totals) {
  live card_sales = analysis.lines
    .filter(it => it.standing != :cash)
    .sum(it => max(Int(it.payment.taking.amount), 0))

  <section class="sheet statement">
    <h2>"What you earned"</h2>
    <dl>
      <div><dt>"Card takings"</dt><dd>{store.show(@card_sales)}</dd></div>
      <div><dt>"Cash takings"</dt><dd>{store.show(sums.sales - @card_sales)}</dd></div>
      <div><dt>"Refunds"</dt><dd>{store.show(-sums.refunds)}</dd></div>
      <div><dt>"Card fees"</dt><dd>{store.show(-sums.fees)}</dd></div>
      if sums.instant_fees != 0 {
        <div><dt>"Instant payout fees"</dt><dd>{store.show(-sums.instant_fees)}</dd></div>
      }
      if sums.differences != 0 {
        <div><dt>"Differences that you confirmed"</dt><dd>{store.show(sums.differences)}</dd></div>
      }
      <div class="total"><dt>"Income"</dt><dd>{store.show(sums.income())}</dd></div>
    </dl>
    if @card_sales > 0 {
      percent = money.plain((sums.all_fees() * 10_000 + @card_sales / 2) / @card_sales)
      in_all = if sums.instant_fees == 0 { "" } else { "{store.show(sums.all_fees())} in all, or " }
      <p class="muted">
        "Fees come to {in_all}{percent}% of your card takings, counting those on payments that are still outstanding."
      </p>
    }
  </section>
}

table describe(place: Place) -> Str {
  :banked  => "In the bank, confirmed"
  :matched => "Matched, for you to confirm"
  else     => place.label
}

fn amount_in(place: Place, sums: Totals) -> Cents {
  match place {
    :banked => sums.banked
    :matched => sums.matched
    :pending => sums.pending
    :overdue => sums.overdue
    :cash => sums.cash
  }
}

view Places(sums: Totals) {
  <section class="sheet places">
    <h2>"Where it is"</h2>
    <div class="bar" aria-hidden="true">
      for place in Place.all {
        amount = amount_in(place, sums)
        if amount > 0 {
          <span data-place={place.name} style.flex-grow={amount}></span>
        }
      }
    </div>
    <dl>
      for place in Place.all {
        <div>
          <dt><span class="swatch" data-place={place.name}></span>{describe(place)}</dt>
          <dd>{store.show(amount_in(place, sums))}</dd>
        </div>
      }
      if sums.outstanding_refunds() > 0 {
        <div>
          <dt><span class="swatch"></span>"Refunds still to be taken"</dt>
          <dd>{store.show(-sums.outstanding_refunds())}</dd>
        </div>
      }
    </dl>
  </section>
}

pub data MonthRow {
  first_day: time.Date,
  takings: Cents,
  refunds: Cents,
  fees: Cents,
  instant_fees: Cents,
  all_fees: Cents,
  differences: Cents,
  income: Cents,
}

pub MonthRow is fields.Fields

view Months() {
  live rows = totals.by_month(analysis.lines, analysis.groups).map(it => MonthRow {
    first_day: it.month.first_day(),
    takings: it.totals.sales,
    refunds: -it.totals.refunds,
    fees: -it.totals.fees,
    instant_fees: -it.totals.instant_fees,
    all_fees: -it.totals.all_fees(),
    differences: it.totals.differences,
    income: it.totals.income(),
  })

  live has_no_instant = analysis.totals.instant_fees == 0
  live columns = [
    data_table.column("first_day", "Month"),
    data_table.column("takings", "Takings"),
    data_table.column("refunds", "Refunds"),
    data_table.column("fees", "Card fees"),
    data_table.column("instant_fees", "Instant fees", hidden: @has_no_instant),
    data_table.column("all_fees", "Fees in all", hidden: @has_no_instant),
    data_table.column("differences", "Differences"),
    data_table.column("income", "Income"),
  ]
  live table = data_table.table(@rows, row => "{row.first_day}", @columns, is_paged: false)

  <data_table.Table
    table={@table}
    label="Income by month"
    style.max-height="40rem"
    empty="There are no takings yet."
  >
    view cell(row, field) {
      match field {
        "first_day" => "{time.month_names[row.first_day.month - 1]} {row.first_day.year}"
        "takings" => "{store.show(row.takings)}"
        "refunds" => "{store.show(row.refunds)}"
        "fees" => "{store.show(row.fees)}"
        "instant_fees" => "{store.show(row.instant_fees)}"
        "all_fees" => "{store.show(row.all_fees)}"
        "differences" => "{store.show(row.differences)}"
        else => <strong>{store.show(row.income)}</strong>
      }
    }
  </data_table.Table>
}
