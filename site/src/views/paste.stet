// The form where she pastes her takings beside her deposits.
import locale
import widgets/toasts
import ../analysis
import ../reading/amounts
import ../reading/date_order { Order }
import ../reading/dates { Calendar }
import ../reading/statement
import ../reading/takings
import ../rules/days { Day }
import ../rules/money { Currency }
import ../rules/repeats
import ../store { Addition }
import ./fee_fields { FeeFields, Fixed, Percent, fee_from }
import ./paste_box { Paste, PasteBox }

// These outlive the form, so that closing it by mistake loses nothing.
var takings_box = Paste {}
var statement_box = Paste {}

// Her answer about the order of dates, and the order that was kept for a box that she's to mend.
var chosen_month_first: Bool? = none
var kept_month_first: Bool? = none

live takings_order = takings.order_in(@takings_box.text)
live statement_order = statement.order_in(@statement_box.text)
live is_order_unclear = @takings_order == :unclear or @statement_order == :unclear
live shown_month_first = @takings_order.is_month_first() else @statement_order.is_month_first()

live is_month_first =
  @chosen_month_first else @kept_month_first else @shown_month_first else locale.is_month_first()

// A paste that shows its own order is read that way, since her bank and her app may differ.
fn calendar_for(order: Order, year: Int?) -> Calendar {
  month_first = order.is_month_first() else @is_month_first
  Calendar { is_month_first: month_first, today: analysis.today, year }
}

live pasted_takings = takings.read(
  @takings_box.text,
  calendar_for(@takings_order, @takings_box.year),
  choices: @takings_box.choices,
  card_fees: @takings_box.card_fees,
)

live pasted_credits =
  statement.read(@statement_box.text, calendar_for(@statement_order, @statement_box.year))

live new_takings = repeats.new_takings(store.book, @pasted_takings.items)
live lookalikes = repeats.lookalikes(store.book, @pasted_takings.items)
live new_credits = repeats.new_credits(store.book, @pasted_credits.items)

live pasted_currency =
  amounts.currency_in(@statement_box.text) else amounts.currency_in(@takings_box.text)

live currency: Currency = if store.book.is_empty() {
  @pasted_currency else :dollar
} else {
  store.currency
}

const takings_sample = "Date,Time,Client,Amount,Method\n12/14,9:30 AM,Maya,75.00,Card\n12/14,11:00 AM,Priya,48.00,Cash\n\nor just your notes:\n\nMon Dec 14\n9:30 Maya 65 + 10 tip\n11:00 Priya 48 cash"
const statement_sample = "Date,Description,Amount\n12/16,CARD PAYOUT,466.92\n12/17,CARD PAYOUT,365.62\n\nor just:\n\nDec 16 466.92\nDec 17 365.62"

pub fn empty_boxes() {
  (@takings_box, @statement_box) = (Paste {}, Paste {})
  (@chosen_month_first, @kept_month_first) = (none, none)
}

// A box with lines that were left out stays for her to mend. It has to go on reading as it did,
// or its other lines would be added again, and the order of its dates may be from the other box.
fn empty_finished_boxes() {
  // Emptying one box may change how the other reads, so all this is noted first.
  are_takings_finished = @pasted_takings.problems.is_empty()
  is_statement_finished = @pasted_credits.problems.is_empty()
  was_month_first = @is_month_first

  if are_takings_finished { @takings_box = Paste {} }
  if is_statement_finished { @statement_box = Paste {} }
  @chosen_month_first = none
  @kept_month_first = if @is_order_unclear { was_month_first } else { @shown_month_first }
}

fn report_adding() {
  payments = @new_takings.size.with_noun("payment", "payments")
  added = "Added {payments} and {@new_credits.size.with_noun("deposit", "deposits")}."
  left_out = @pasted_takings.problems.size + @pasted_credits.problems.size
  if left_out == 0 {
    toasts.show(added)
  } else {
    lines = left_out.with_noun("line was", "lines were")
    toasts.show(
      "{added} {lines} left out, which you can mend under Paste more.",
      kind: :warning,
      duration: 15s,
    )
  }
}

// `children` is drawn beside the form's own button.
pub view PasteForm(children: view(), on.added) {
  var percent: Percent? = none
  var fixed: Fixed? = none
  live is_first = store.book.is_empty()

  fn submit() {
    addition = Addition {
      takings: @pasted_takings.items,
      credits: @pasted_credits.items,
      fee: if @is_first { fee_from(@percent, @fixed) } else { none },
      currency: @pasted_currency,
    }

    report_adding()
    store.add(addition)
    empty_finished_boxes()
    on.added()
  }

  <form class="paste" on.submit={submit()}>
    <div class="paste-boxes">
      <PasteBox
        title="Your takings"
        hint="From your booking app, a spreadsheet or your notes"
        placeholder={takings_sample}
        paste={edit @takings_box}
        lacks_year={@pasted_takings.lacks_year}
        doubts={@pasted_takings.doubts}
        fee_columns={@pasted_takings.fee_columns}
        problems={@pasted_takings.problems}
      >
        <TakingsRead/>
      </PasteBox>
      <PasteBox
        title="Your bank deposits"
        hint="From your statement. Money going out is ignored"
        placeholder={statement_sample}
        paste={edit @statement_box}
        lacks_year={@pasted_credits.lacks_year}
        problems={@pasted_credits.problems}
      >
        <CreditsRead/>
      </PasteBox>
    </div>
    if @is_order_unclear { <DateOrder/> }
    <div class="paste-end">
      if @is_first {
        <FeeFields percent={edit @percent} fixed={edit @fixed}/>
        <small class="muted">
          "Not sure of the fee? Leave it blank, and the page will look for it."
        </small>
      }
      <div class="row end">
        children()
        <button class="primary" disabled={@new_takings.is_empty() and @new_credits.is_empty()}>
          if @is_first { "Match them up" } else { "Add them" }
        </button>
      </div>
    </div>
  </form>
}

view DateOrder() {
  <div class="alert warning date-order">
    <span>"Some of these dates could be read two ways. What does 3/4 mean to you?"</span>
    <div class="segmented" role="group" aria-label="Order of dates">
      <button type="button" aria-pressed={@is_month_first} on.click={@chosen_month_first = true}>
        "March 4"
      </button>
      <button
        type="button"
        aria-pressed={not @is_month_first}
        on.click={@chosen_month_first = false}
      >
        "3 April"
      </button>
    </div>
  </div>
}

view TakingsRead() {
  live items = @pasted_takings.items
  live by_card = @items.filter(it => it.tender == :card).sum(it => Int(it.amount))
  live in_cash = @items.sum(it => Int(it.amount)) - @by_card

  <div class="understood" role="status">
    <strong>{count_and_span(@items.map(it => it.day), "payment", "payments")}</strong>
    if not @items.is_empty() {
      <span>"{@currency.show(@by_card)} by card and {@currency.show(@in_cash)} in cash."</span>
    }
    (summed, taken_off) = (@pasted_takings.summed, @pasted_takings.taken_off)
    if not summed.is_empty() and summed.size + taken_off.size > 1 {
      <span>"Each amount is {([summed.join(" + ")] + taken_off).join(" − ")}."</span>
    }
    <LeftOut
      known={@items.size - @new_takings.size}
      skipped={@pasted_takings.skipped}
      why="with no payment"
    />
  </div>
  if not @lookalikes.is_empty() { <Lookalikes/> }
}

view Lookalikes() {
  <div class="lookalikes" role="status">
    <strong>"You may have these already"</strong>
    <p>"They'll be added, so if one is the same payment, delete the saved one."</p>
    <ul tabindex="0" aria-label="Payments that you may have already">
      for at, (pasted, saved) in @lookalikes key at {
        <li>
          "{pasted.name()}, {days.show_date(pasted.day)}: "
          "{@currency.show(pasted.amount)} here, and {@currency.show(saved.amount)} saved"
          if saved.day != pasted.day { " on {days.show_date(saved.day)}" }
        </li>
      }
    </ul>
  </div>
}

view CreditsRead() {
  live items = @pasted_credits.items

  <div class="understood" role="status">
    <strong>{count_and_span(@items.map(it => it.day), "deposit", "deposits")}</strong>
    if not @items.is_empty() {
      <span>"{@currency.show(@items.sum(it => Int(it.amount)))} in all."</span>
    }
    <LeftOut
      known={@items.size - @new_credits.size}
      skipped={@pasted_credits.skipped}
      why="of money going out"
    />
  </div>
}

view LeftOut(known: Int, skipped: Int, why: Str) {
  if skipped > 0 {
    <span>"Skipped {skipped.with_noun("line", "lines")} {why}."</span>
  }
  if known > 0 {
    <span>"You have {known} of these already, which won't be added again."</span>
  }
}

// As in "12 payments, Dec 1 to Dec 14, 2026".
fn count_and_span(all: [Day], one: Str, many: Str) -> Text {
  first = all.min() else return "No {many} found yet"
  last = all.max() else first
  "{all.size.with_noun(one, many)}, {days.show_span(first, last)}"
}
