// Shows how every cutoff and delay did, and lets her choose another.
import widgets/dialog
import ../analysis
import ../rules/days { minutes_per_day }
import ../rules/discovery { Trial, cutoff_step }
import ../rules/schedule { Cutoff, Delay, Rhythm, Schedule, max_delay }
import ../store

pub view ScheduleDialog(on.close) {
  var tried = analysis.schedule
  live fits = analysis.trials.first_where(it => it.schedule == @tried)?.fits else 0
  live is_in_use = @tried == analysis.schedule

  fn choose(chosen: Schedule?) {
    store.choose_schedule(chosen)
    on.close()
  }

  <dialog.Dialog class="schedules" aria-label="Schedules" on.close={on.close()}>
    <form on.submit={choose(@tried)}>
      <hgroup>
        <h2>"How your processor pays"</h2>
        <p>
          "The page tried {analysis.trials.size.with_commas()} schedules on your latest "
          "{analysis.evidence.size.with_noun("deposit", "deposits")}. "
          "The stronger the color, the more of them a cutoff and a delay explain."
        </p>
      </hgroup>
      <HeatMap tried={edit @tried}/>
      <ScheduleFields tried={edit @tried}/>
      <p class="fits" role="status">
        <strong>"This explains {@fits} of {analysis.evidence.size}"</strong>
        ", to within a cent a payment, before allowing for anything missing or held back."
        if @is_in_use and analysis.is_schedule_a_guess { " So it's a guess, unless you choose it." }
      </p>
      <footer>
        if store.chosen_schedule is not none {
          <button type="button" class="ghost apart" on.click={choose(none)}>
            "Go back to the best fit"
          </button>
        }
        <button type="button" on.click={on.close()}>"Close"</button>
        <button class="primary" disabled={@is_in_use and not analysis.is_schedule_a_guess}>
          "Use this schedule"
        </button>
      </footer>
    </form>
  </dialog.Dialog>
}

// This is a shortcut for the pointer. The fields below it do the same for the keyboard.
view HeatMap(edit tried: Schedule) {
  live first_cutoff = min(@tried.cutoff, 8 * 60)
  live shown = analysis.trials.filter(it => {
    it.schedule.rhythm == @tried.rhythm and it.schedule.cutoff >= @first_cutoff
  })

  <div class="heat" aria-hidden="true">
    for delay in 0..=max_delay {
      <small>{Int(delay).with_noun("day", "days")}</small>
      <div class="cells">
        for trial in @shown.filter(it => it.schedule.delay == delay) key trial.schedule.cutoff {
          <span
            role="presentation"
            class.tried={trial.schedule == @tried}
            style.background-color="color-mix(in srgb, var(--ring) {strength(trial)}%, var(--secondary))"
            data-tip="{days.show_time(trial.schedule.cutoff)} and {trial.schedule.show_delay()}: {trial.fits}"
            on.click={@tried = trial.schedule}
          ></span>
        }
      </div>
    }
    <span></span>
    <div class="hours">
      // A map that begins in the night has less room for each hour.
      step = if @first_cutoff < 7 * 60 { 6 } else { 3 }
      for hour in 9..=21 by step {
        span = minutes_per_day - @first_cutoff + cutoff_step
        <small style.left="{(hour * 60 - @first_cutoff + cutoff_step / 2) * 1_000 / span / 10}%">
          {days.show_short_time(hour * 60)}
        </small>
      }
    </div>
  </div>
}

// A percentage, where the schedule that explains the most has all of the color.
fn strength(trial: Trial) -> Int {
  min(100 * trial.fits / max(analysis.best?.fits else 0, 1), 100)
}

view ScheduleFields(edit tried: Schedule) {
  <div class="fields">
    <label>
      "Cutoff"
      <select value={edit @tried.cutoff}>
        for cutoff in cutoff_step..=minutes_per_day by cutoff_step {
          <option value="{cutoff}">{days.show_time(cutoff)}</option>
        }
      </select>
    </label>
    <label>
      "Delay"
      <select value={edit @tried.delay}>
        for delay in 0..=max_delay {
          <option value="{delay}">{Int(delay).with_noun("day", "days")}</option>
        }
      </select>
    </label>
    <label>
      "Rhythm"
      <select value={edit @tried.rhythm}>
        for rhythm in Rhythm.all { <option value={rhythm.name}>{rhythm.label}</option> }
      </select>
    </label>
  </div>
}
