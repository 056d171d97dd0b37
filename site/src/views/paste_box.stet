// A place to paste or drop some lines, which shows how they were understood.
import icons { Icon }
import uploads
import widgets/dialog
import ../analysis
import ../reading/questions { Choices, Column, Question, Use }
import ../reading/results { Problem }
import ../reading/troubles
import ../rules/days

// What's in a box, and what she has chosen for it.
pub data Paste {
  text: Text = "",
  year: Int? = none,
  choices: Choices = Map(),
  card_fees: Set<Column> = Set(),
}

pub view PasteBox(
  title: Str,
  hint: Str,
  placeholder: Str,
  edit paste: Paste,
  lacks_year: Bool,
  doubts: [Question] = [],
  fee_columns: [Question] = [],
  problems: [Problem],
  children: view(),
) {
  var is_file_refused = false

  action open(files: List<File>) {
    queue if running

    content = await Files.read_text(files.first() else return)
    @is_file_refused = content is none
    lines = content else return
    is_wanted = @paste.text.is_blank()
      or await dialog.confirm(
        "Replace what's in this box?",
        detail: "Those lines haven't been added yet.",
        accept: "Replace",
        decline: "Keep it",
      )

    if is_wanted { @paste = Paste { text: lines } }
  }

  fn set_text(text: Str) {
    @is_file_refused = false
    @paste = if text.is_blank() { Paste { text } } else { Paste { ..@paste, text } }
  }

  <uploads.DropZone class="paste-box" on.files={open(value)}>
    <header>
      <hgroup><h2>{title}</h2><p>{hint}</p></hgroup>
      <uploads.FileButton
        class="ghost small"
        accept=".csv,.tsv,.txt"
        multiple={false}
        aria-label="Open a file of {title.lower_ascii()}"
        on.files={open(value)}
      >
        <Icon name={icons.file_up}/>"Open a file"
      </uploads.FileButton>
    </header>
    <textarea
      aria-label={title}
      placeholder={placeholder}
      spellcheck="false"
      wrap="off"
      value={@paste.text}
      on.input={set_text(value)}
    ></textarea>
    if @is_file_refused {
      <p class="danger" role="alert">
        "That file isn't plain text. Open it, and copy its rows here."
      </p>
    }
    if lacks_year or @paste.year is not none { <YearChoice title={title} year={edit @paste.year}/> }
    if not fee_columns.is_empty() {
      <FeeChoices columns={fee_columns} card_fees={edit @paste.card_fees}/>
    }
    if not doubts.is_empty() {
      <ColumnChoices doubts={doubts} choices={edit @paste.choices}/>
    }
    if not @paste.text.is_blank() { children() }
    if not problems.is_empty() { <Problems problems={problems}/> }
  </uploads.DropZone>
}

view YearChoice(title: Str, edit year: Int?) {
  <label class="choice">
    "Year of the dates that have none"
    <select aria-label="Year of {title.lower_ascii()}" value={edit @year}>
      <option value="">"Most recent"</option>
      for year in reverse days.first_year..=Int(days.date_of(analysis.today).year) {
        <option value="{year}">"{year}"</option>
      }
    </select>
  </label>
}

view FeeChoices(columns: [Question], edit card_fees: Set<Column>) {
  fn choose(column: Column, is_card_fee: Bool) {
    if is_card_fee { @card_fees.add(column) } else { @card_fees.swap_remove(column) }
  }

  <fieldset class="fee-columns">
    <legend>"Does your sheet have the fee that your card processor kept?"</legend>
    for asked in columns key asked.column {
      <label>
        <input
          type="checkbox"
          checked={@card_fees.has(asked.column)}
          on.change={choose(asked.column, checked)}
        />
        <span>"{asked.label} is the card fee"</span>
      </label>
    }
  </fieldset>
}

view ColumnChoices(doubts: [Question], edit choices: Choices) {
  fn choose(column: Column, chosen: Use?) {
    if chosen is some(use) { @choices[column] = use } else { @choices.swap_remove(column) }
  }

  <fieldset class="doubts">
    <legend>"What should each of these columns do to a payment?"</legend>
    for doubt in doubts key doubt.column {
      <label class="choice">
        <span>{doubt.label}</span>
        <select value={@choices.get(doubt.column)} on.change={choose(doubt.column, value)}>
          <option value="">"Choose…"</option>
          for use in Use.all { <option value={use.name}>{use.label}</option> }
        </select>
      </label>
    }
  </fieldset>
}

view Problems(problems: [Problem]) {
  <div class="problems" role="status">
    <strong>"{problems.size.with_noun("line", "lines")} will be left out"</strong>
    <ul tabindex="0" aria-label="Lines that will be left out">
      for problem in problems key problem.line {
        <li>
          "Line {problem.line} {troubles.reason(problem.trouble)}: "
          <code>{problem.text.first_chars(60)}</code>
        </li>
      }
    </ul>
  </div>
}
