// The main screen, where she checks the group behind each deposit.
import icons { Icon }
import ../analysis
import ../selection
import ../store
import ./findings { Findings }
import ./receipt { Receipt }
import ./strands { Strands }

live counted = analysis.deposits.count(it => it.status != :set_aside)
live exact = analysis.groups.count(it => it.verdict == :exact)

// The groups that are exact, on schedule and with nothing left out.
live plain = analysis.groups.filter(
  it => not it.deposit.is_confirmed() and not analysis.needs_a_look(it.deposit)
)

fn confirm_plain() {
  store.confirm(@plain)
  if selection.unchecked.first() is some(first) { selection.jump_to(first.id) }
}

pub view Deposits() {
  <Findings/>
  <header class="heading progress">
    <hgroup class="lead" role="status"><h1>{headline()}</h1><p>{what_is_left()}</p></hgroup>
    if @plain.size > 1 {
      <button on.click={confirm_plain()}>
        <Icon name={icons.check_check}/>"Confirm the {@plain.size} plain matches"
      </button>
    }
  </header>
  <div class="workspace">
    <Strands/>
    if selection.deposit is some(deposit) { <Receipt deposit={deposit}/> }
  </div>
}

fn headline() -> Text {
  if @counted == 0 { return "No deposits to match yet" }
  "{@exact} of {@counted.with_noun("deposit", "deposits")} {if @exact == 1 { "adds" } else { "add" }} up to the cent"
}

fn what_is_left() -> Text {
  if @counted == 0 { return "Paste some lines from your bank statement." }
  waiting = selection.unchecked.size
  if waiting == 0 { return "You've checked them all." }
  flagged = waiting - @plain.size
  if flagged == waiting { return "{waiting} left to look at." }
  if flagged == 0 { return "{waiting} left to confirm." }
  "{waiting} left to confirm, and {flagged} of those {if flagged == 1 { "needs" } else { "need" }} a look."
}
