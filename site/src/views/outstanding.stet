// The card payments that are in no deposit, and those that reached the bank late.
import icons { Icon }
import widgets/toasts
import ../analysis
import ../rules/days { Day }
import ../rules/gaps
import ../rules/money { Cents }
import ../rules/standing { Line, grace_days }
import ../store
import ./double_counts { DoubleCounts }
import ./payment_dialog
import ./wording

fn due(line: Line) -> Day { line.payment.taking.due(analysis.schedule) }

live has_sales = analysis.outstanding.any(it => it.taking.amount > 0)

pub view Outstanding() {
  <hgroup class="lead">
    <h1>{headline()}</h1>
    <p>"Card payments that are in no deposit yet. Each amount is what's left after its fee."</p>
    if @has_sales and analysis.totals.outstanding_refunds() > 0 {
      <p class="refunds">"{refunds_text()}."</p>
    }
  </hgroup>
  <DoubleCounts all={analysis.double_counts}/>
  if analysis.is_schedule_a_guess {
    <p class="alert warning guess">
      "Your payout schedule is a guess, since too few deposits fit it. So what's pending, overdue or held back may be wrong. "
      "If you know how your processor pays, choose that under Deposits."
    </p>
  }
  <div class="lists">
    <section class="sheet overdue">
      <header><h2>"Overdue"</h2><strong>{store.show(analysis.totals.overdue)}</strong></header>
      <Refunds cents={analysis.totals.overdue_refunds}/>
      if analysis.overdue.is_empty() {
        <p class="muted">"Nothing is overdue."</p>
      } else {
        <p class="muted">
          "These are more than {grace_days} business days late. Any that was really cash can be marked so."
        </p>
        <OutsideStatement/>
        <GapsInStatement/>
        <UnmatchedDeposits/>
        <ul class="list">
          for line in analysis.overdue key line.payment.id {
            <Item
              line={line}
              detail="Was due {days.show_date(due(line))}, {analysis.today - due(line)} days ago"
            >
              <button
                class="small"
                aria-label="{wording.whose(line.payment.taking)} was cash"
                on.click={store.set_cash(line.payment)}
              >
                "It was cash"
              </button>
            </Item>
          }
        </ul>
        <button on.click={copy_question()}>
          <Icon name={icons.clipboard_copy}/>"Copy a note to my processor"
        </button>
      }
    </section>
    <section class="sheet pending">
      <header><h2>"Pending"</h2><strong>{store.show(analysis.totals.pending)}</strong></header>
      <Refunds cents={analysis.totals.pending_refunds}/>
      <p class="muted">
        if analysis.pending.is_empty() {
          "Nothing is on its way."
        } else {
          "These are too recent to worry about."
        }
      </p>
      <ul class="list">
        for line in analysis.pending key line.payment.id {
          <Item line={line} detail="Due {days.show_day(due(line))}"></Item>
        }
      </ul>
    </section>
    if not analysis.held_back.is_empty() { <HeldBack/> }
  </div>
}

fn headline() -> Text {
  if analysis.outstanding.is_empty() { return "Nothing is outstanding" }
  if not @has_sales { return refunds_text() }
  "{store.show(analysis.totals.outstanding())} is still to reach your bank"
}

fn refunds_text() -> Text {
  "{store.show(analysis.totals.outstanding_refunds())} is still to be taken for refunds"
}

view Refunds(cents: Cents) {
  if cents > 0 {
    <p class="refunds">"Refunds, counted apart: {store.show(cents)}"</p>
  }
}

view HeldBack() {
  <section class="sheet held">
    <header><h2>"Held back, then paid"</h2></header>
    <ul class="list">
      for line in analysis.held_back key line.payment.id {
        late_by = standing.days_held(line, analysis.schedule) else 0
        <Item
          line={line}
          detail="Paid {days.show_date(due(line) + late_by)}, {late_by} days late"
        ></Item>
      }
    </ul>
  </section>
}

view Item(line: Line, detail: Str, children: view()) {
  taking = line.payment.taking

  <li>
    <div>
      <button
        class="plain who"
        aria-label="Correct {wording.whose(taking)}"
        on.click={payment_dialog.open(line.payment.id)}
      >
        {wording.whose(taking)}
      </button>
      <small>"{wording.when_taken(taking)} · {detail}"</small>
    </div>
    children()
    <span class="net">{store.show(line.net())}</span>
  </li>
}

// A payment only looks overdue if its deposit is in a part of the statement that she didn't paste.
view OutsideStatement() {
  first = analysis.deposits.first()?.credit.day
  last = analysis.deposits.last()?.credit.day

  if first is some(start) and last is some(end) {
    outside = analysis.overdue.count(it => not start <= due(it) <= end)
    if outside > 0 {
      <p class="alert warning">
        "Your deposits cover {days.show_span(start, end)}, and {outside} of these fell due outside that. "
        "Paste more of your statement before you chase them."
      </p>
    }
  } else {
    <p class="alert warning">"You haven't pasted any deposits yet."</p>
  }
}

view GapsInStatement() {
  live spans = gaps.around_any(
    analysis.overdue.map(due),
    analysis.deposits.map(it => Int(it.credit.day)),
  ).map(it => "between {days.show_span(it.start, it.end, joined_by: "and")}")

  if not @spans.is_empty() {
    <p class="alert warning">
      "You have no deposits {@spans.join(", or ")}, when some of these fell due. "
      "Your statement may be missing those days, so check it before you chase them."
    </p>
  }
}

view UnmatchedDeposits() {
  earliest = analysis.overdue.first()?.payment.taking.day else return
  count = analysis.deposits.count(it => it.status == :open and it.credit.day >= earliest)

  if count > 0 {
    <p class="alert warning unmatched">
      "{count.with_noun("deposit has", "deposits have")} no match yet, and may hold some of this money."
    </p>
  }
}

action copy_question() {
  skip if running

  payments = analysis.overdue.map(line => {
    taking = line.payment.taking
    "- {wording.when_taken(taking)}: {store.show(taking.amount)}\n"
  })

  question = "I can't find these card payments in any deposit. Are they being held, and when will they be paid?"
  if await Clipboard.write("{question}\n\n{payments.join("")}") {
    toasts.show("Copied, without your clients' names.")
  } else {
    toasts.show("This browser wouldn't copy it.", kind: :error)
  }
}
