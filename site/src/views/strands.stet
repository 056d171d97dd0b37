// The picture: each payment is a dot in its day's row, with a strand to the deposit that it's in.
import icons { Icon }
import ../analysis
import ../rules/days
import ../rules/records { DepositId }
import ../selection
import ../store
import ../strand_layout { Bundle, Dot, Hours, Width }
import ./payment_dialog
import ./wording

live layout = strand_layout.arrange(analysis.lines, analysis.deposits)

// The cutoff's place, if one was found among her working hours.
live cutoff_x: Int? = {
  cutoff = analysis.schedule.cutoff
  if @layout.hours is some(hours) and hours.has(cutoff) { hours.x(cutoff) } else { none }
}

fn choose(id: DepositId) {
  selection.choose(id)

  // On a phone, the receipt is below the picture.
  if Window.matches_media("(max-width: 56rem)") { Window.scroll_into_view("receipt") }
}

pub view Strands() {
  task show_selected {
    restart on selection.jumps

    await next_draw()
    bundle = @layout.bundles.first_where(it => it.deposit.id == selection.deposit?.id) else return
    Window.scroll("strands", 0, max(bundle.y - 240, 0))
  }

  <section class="sheet picture" aria-label="Payments and their deposits">
    <div class="axis" aria-hidden="true">
      <div class="plot">
        if @layout.hours is some(hours) { <Axis hours={hours}/> }
      </div>
      <span class="bank">"Bank"</span>
    </div>
    <div class="scroller" id="strands">
      <div class="days" style.height="{@layout.height}px">
        for row in @layout.rows {
          <div
            class="day"
            class.weekend={days.is_weekend(row.day)}
            aria-hidden="true"
            style.top="{row.top}px"
            style.height="{row.height}px"
          >
            <span class="wide-only">"{days.weekday_names[days.weekday(row.day)]} "</span>
            {days.show_date(row.day)}
          </div>
        }
        <Plot/>
        for bundle in @layout.bundles key bundle.deposit.id { <Chip bundle={bundle}/> }
      </div>
    </div>
    <Legend/>
  </section>
}

view Axis(hours: Hours) {
  for width in Width.all {
    for minute in hours.marks(@cutoff_x, width) {
      <span class="if-{width.name}" style.left="{percent(hours.x(minute))}%">
        {days.show_short_time(minute)}
      </span>
    }
  }
  if @cutoff_x is some(x) {
    <strong style.left="{percent(x)}%">
      {days.show_short_time(analysis.schedule.cutoff)}<span class="wide-only">" cutoff"</span>
      if analysis.is_schedule_a_guess { <small>"a guess"</small> }
    </strong>
  }
}

fn percent(x: Int) -> F64 { F64(x) / 10.0 }

view Plot() {
  <div class="plot" aria-hidden="true">
    if @cutoff_x is some(x) { <div class="cutoff" style.left="{percent(x)}%"></div> }
    <svg viewBox="0 0 1000 {@layout.height}" preserveAspectRatio="none">
      for bundle in @layout.bundles key bundle.deposit.id {
        <path
          class="shade-{bundle.shade}"
          class.selected={bundle.deposit.id == selection.deposit?.id}
          d={bundle.strands()}
        />
      }
    </svg>
    for bundle in @layout.bundles key bundle.deposit.id {
      <div
        class="bundle shade-{bundle.shade}"
        class.selected={bundle.deposit.id == selection.deposit?.id}
        role="presentation"
        on.click={choose(bundle.deposit.id)}
      >
        for dot in bundle.dots key dot.line.payment.id { <PaymentDot dot={dot}/> }
      </div>
    }
    for dot in @layout.strays key dot.line.payment.id {
      <div role="presentation" on.click={payment_dialog.open(dot.line.payment.id)}>
        <PaymentDot dot={dot}/>
      </div>
    }
  </div>
}

view PaymentDot(dot: Dot) {
  taking = dot.line.payment.taking

  <span
    class="dot"
    class.refund={taking.amount < 0}
    class.cash={dot.line.standing == :cash}
    class.pending={dot.line.standing is :pending(_)}
    class.overdue={dot.line.standing is :overdue(_)}
    style.left="{percent(dot.x)}%"
    style.top="{dot.y}px"
    style.width="{dot.size}px"
    data-tip="{wording.whose(taking)} · {wording.when_taken(taking)} · {wording.standing_text(dot.line.standing)}"
  ></span>
}

view Chip(bundle: Bundle) {
  live deposit = bundle.deposit
  live verdict = analysis.group_of(@deposit.id)?.verdict
  live label = @verdict.map(it => wording.verdict_text(it))
    else if @deposit.status == :set_aside { "Set aside" } else { "No match" }
  live amount = store.show(@deposit.credit.amount)
  live state = if @deposit.is_confirmed() { ", confirmed" } else { "" }

  <button
    class="plain deposit shade-{bundle.shade}"
    class.confirmed={@deposit.is_confirmed()}
    class.unmatched={@verdict is none}
    class.inexact={@verdict is some(:short(_) | :over(_))}
    style.top="{bundle.y}px"
    aria-pressed={@deposit.id == selection.deposit?.id}
    aria-label="{days.show_date(@deposit.credit.day)}, {@amount}, {@label}{@state}"
    on.click={choose(@deposit.id)}
  >
    <strong>{@amount}</strong>
    <small class="wide-only">{@label}</small>
    if @deposit.is_confirmed() {
      <Icon name={icons.circle_check}/>
    } else if analysis.needs_a_look(@deposit) {
      <Icon name={icons.flag}/>
    }
  </button>
}

view Legend() {
  <ul class="legend">
    <li class="shade-0"><span class="dot"></span>"In a deposit"</li>
    <li class="shade-0"><span class="dot refund"></span>"Refund"</li>
    <li><span class="dot pending"></span>"Pending"</li>
    <li><span class="dot overdue"></span>"Overdue"</li>
    <li><span class="dot cash"></span>"Cash"</li>
    <li><Icon name={icons.flag}/>"Needs a look"</li>
  </ul>
}
