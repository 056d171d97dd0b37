// The first screen, for an empty book.
import icons { Icon }
import ../analysis
import ../example
import ../reading/dates { Calendar }
import ../reading/statement
import ../reading/takings
import ../screen
import ../store { Addition }
import ./paste { PasteForm }

fn load_example() {
  texts = example.until(analysis.today)
  calendar = Calendar { is_month_first: true, today: analysis.today }
  store.add(Addition {
    takings: takings.read(texts.takings, calendar).items,
    credits: statement.read(texts.statement, calendar).items,
    fee: example.card_fee,
    currency: :dollar,
    is_example: true,
  })
}

pub view Welcome() {
  // Whatever she pastes next, she begins with its deposits.
  task rewind { screen.show(:deposits) }

  if store.is_unreadable {
    <p class="alert danger" role="alert">
      "What was saved in this browser couldn't be read, so the page has started afresh."
    </p>
  }
  <div class="hero">
    <div>
      <h1>"Which clients are behind that deposit?"</h1>
      <p>
        "Paste your takings beside your bank deposits. The page finds the appointments in each one, "
        "and with them your card processor's cutoff, its fees, and anything that it hasn't paid you."
      </p>
      <div class="row">
        <button on.click={load_example()}><Icon name={icons.sparkles}/>"See an example"</button>
        <small class="muted">
          <Icon name={icons.lock}/>" Nothing you paste leaves this browser."
        </small>
      </div>
    </div>
    <Illustration/>
  </div>
  <PasteForm on.added={Window.scroll_to("top")}></PasteForm>
}

const visits: [(Str, Str, Str)] = [
  ("9:30", "Maya", "$75"),
  ("11:15", "Priya", "$106"),
  ("1:00", "Elena", "$54"),
  ("3:45", "Grace", "$180"),
  ("5:30", "Noor", "$82"),
  ("6:45", "Tess", "$40"),
]

// Four appointments make one deposit, and the two after the cutoff make the next.
view Illustration() {
  <svg
    class="illustration"
    viewBox="0 0 470 236"
    role="img"
    aria-label="Six appointments gathered into two deposits"
  >
    for at, (clock, client, price) in visits key at {
      (y, end) = if at < 4 { (18 + at * 34, 70) } else { (46 + at * 34, 200) }
      <g class="shade-{if at < 4 { 0 } else { 1 }}">
        <text x="40" y={y + 5} text-anchor="end" class="faint">{clock}</text>
        <text x="54" y={y + 5}>{client}</text>
        <text x="150" y={y + 5} text-anchor="end">{price}</text>
        <path d="M168 {y} C260 {y} 260 {end} 350 {end}"/>
        <circle cx="168" cy={y} r="6"/>
      </g>
    }
    <line x1="0" x2="190" y1="151" y2="151"/>
    <text x="198" y="155" class="faint">"5 PM cutoff"</text>
    for shade, (y, day, sum) in [(70, "Wednesday", "$403.61"), (200, "Thursday", "$118.53")]
        key shade {
      <g class="shade-{shade}">
        <rect x="350" y={y - 29} width="118" height="58" rx="12"/>
        <text x="409" y={y - 8} text-anchor="middle" class="faint">{day}</text>
        <text x="409" y={y + 16} text-anchor="middle" class="sum">{sum}</text>
      </g>
    }
  </svg>
}
