// A place to paste or drop some lines, which shows how they were understood.
import icons { Icon }
import uploads
import widgets/dialog
import ../reading/sheet { Problem }

pub view PasteBox(
  title: Str,
  hint: Str,
  placeholder: Str,
  edit text: Text,
  problems: [Problem],
  children: view(),
) {
  var is_file_refused = false

  action open(files: List<File>) {
    queue if running

    content = await Files.read_text(files.first() else return)
    @is_file_refused = content is none
    lines = content else return
    is_wanted = @text.is_blank()
      or await dialog.confirm(
        "Replace what's in this box?",
        detail: "Those lines haven't been added yet.",
        accept: "Replace",
        decline: "Keep it",
      )

    if is_wanted { @text = lines }
  }

  <uploads.DropZone class="paste-box" on.files={open(value)}>
    <header>
      <hgroup><h2>{title}</h2><p>{hint}</p></hgroup>
      <uploads.FileButton
        class="ghost small"
        accept=".csv,.tsv,.txt"
        multiple={false}
        aria-label="Open a file of {title.lower_ascii()}"
        on.files={open(value)}
      >
        <Icon name={icons.file_up}/>"Open a file"
      </uploads.FileButton>
    </header>
    <textarea
      aria-label={title}
      placeholder={placeholder}
      spellcheck="false"
      wrap="off"
      value={edit @text}
      on.input={@is_file_refused = false}
    ></textarea>
    if @is_file_refused {
      <p class="danger" role="alert">
        "That file isn't plain text. Open it, and copy its rows here."
      </p>
    }
    if not @text.is_blank() { children() }
    if not problems.is_empty() { <Problems problems={problems}/> }
  </uploads.DropZone>
}

view Problems(problems: [Problem]) {
  <div class="problems" role="status">
    <strong>"{problems.size.with_noun("line", "lines")} will be left out"</strong>
    <ul tabindex="0" aria-label="Lines that will be left out">
      for problem in problems key problem.line {
        <li>"Line {problem.line} {sheet.reason(problem.trouble)}: "<code>{problem.text.first_chars(60)}</code></li>
      }
    </ul>
  </div>
}
