// What the page has found out about her card processor.
import icons { Icon }
import ../analysis
import ../rules/days { minutes_per_day }
import ../rules/discovery
import ../rules/fee { show_rate }
import ../screen
import ../store
import ./fee_dialog { FeeDialog }
import ./schedule_dialog { ScheduleDialog }
import ./wording

live is_known = store.chosen_schedule is not none or analysis.best is not none

pub view Findings() {
  var is_trying_schedules = false
  var is_editing_fee = false

  <div class="findings">
    <Finding
      name="Daily cutoff"
      value={cutoff_text()}
      detail={cutoff_detail()}
      on.open={@is_trying_schedules = true}
    />
    <Finding
      name="Reaches your bank"
      value={if @is_known { analysis.schedule.show_delay() } else { "Not found" }}
      detail={delay_detail()}
      on.open={@is_trying_schedules = true}
    />
    <Finding
      name="Card fee"
      value={analysis.fee.show(store.currency)}
      detail={([fee_detail()] + other_fees()).join(" · ")}
      on.open={@is_editing_fee = true}
    />
    <Finding
      name="Held back"
      value={held_text()}
      detail={held_detail()}
      on.open={screen.show(:outstanding)}
    />
  </div>
  <FeeHint/>
  if @is_trying_schedules { <ScheduleDialog on.close={@is_trying_schedules = false}/> }
  if @is_editing_fee { <FeeDialog on.close={@is_editing_fee = false}/> }
}

view Finding(name: Str, value: Str, detail: Str, on.open) {
  <button class="plain finding" aria-label="{name}: {value}. {detail}" on.click={on.open()}>
    <span class="name">{name}<Icon name={icons.chevron_right}/></span>
    <strong>{value}</strong>
    <small>{detail}</small>
  </button>
}

live has_times = analysis.lines.any(it => it.payment.taking.minute is not none)

fn cutoff_text() -> Text {
  if not @is_known or not @has_times { return "Not found" }
  cutoff = analysis.schedule.cutoff
  if cutoff == minutes_per_day { "End of day" } else { days.show_time(cutoff) }
}

fn cutoff_detail() -> Text {
  if not @has_times { return "Your takings have no times" }
  if store.chosen_schedule is not none { return "You chose this" }
  best = analysis.best else return "No schedule fits yet"
  if analysis.is_schedule_a_guess { return "A guess, until more deposits fit" }

  (earliest, latest) = discovery.cutoff_range(analysis.trials, best)
  if earliest == latest { return "Later payments wait a day" }
  "Or any from {days.show_time(earliest)} to {days.show_time(latest)}"
}

fn delay_detail() -> Text {
  if not @is_known {
    return "Assuming {analysis.schedule.show_delay()}, as a guess"
  }

  rhythm = analysis.schedule.rhythm.label
  if analysis.is_schedule_a_guess { "A guess · {rhythm}" } else { rhythm }
}

fn fee_detail() -> Text {
  fee = analysis.fee
  if fee.rate == 0 and fee.fixed == 0 { return "None entered" }
  has_refunds = analysis.groups.any(it => it.verdict == :exact and it.tally.refunds > 0)
  if has_refunds { return fee.refunding.label }
  if fee.rounding == :half_even { "Half a cent rounds to even" } else { "On each payment" }
}

fn other_fees() -> List<Text> {
  instant = [analysis.rates.instant].filter_map(it => "Instant, {show_rate(try it)}")
  analysis.rates.others.map(it => wording.rate_text(it)) + instant
}

fn held_text() -> Text {
  if analysis.held_back.is_empty() { return "None found" }
  store.show(analysis.held_back.sum(it => it.net()))
}

fn held_detail() -> Text {
  still = if analysis.overdue.is_empty() {
    "none overdue"
  } else {
    "{analysis.overdue.size} still overdue"
  }

  "{analysis.held_back.size} paid late, {still}"
}

view FeeHint() {
  hint = analysis.fee_hint else return

  <div class="banner" role="status">
    <span>
      "A fee of "<strong>{hint.fee.show(store.currency)}</strong>
      " would make at least {hint.exact} deposits add up to the cent."
    </span>
    <button class="small primary" on.click={store.set_fee(hint.fee)}>"Use that fee"</button>
  </div>
}
