// Every payment, to search, correct or download.
import browser
import fields
import icons { Icon }
import locale
import time
import extra/data_table { DataTable }
import widgets/dialog
import ../analysis
import ../rules/days
import ../rules/money { Cents }
import ../rules/records { PaymentId }
import ../rules/standing { Line, Place }
import ../spreadsheet
import ../store
import ./paste
import ./payment_dialog
import ./wording

pub data PaymentRow {
  id: Int,
  date: time.Date,
  clock: Text,
  client: Text,
  service: Text,
  amount: Cents,
  fee: Cents,
  status: Place,
  deposited: time.Date?,
  description: Text,
}

pub PaymentRow is fields.Fields

fn row_for(line: Line) -> PaymentRow {
  taking = line.payment.taking
  PaymentRow {
    id: Int(line.payment.id),
    date: days.date_of(taking.day),
    clock: taking.minute.map(it => days.show_time(it)) else "",
    client: taking.name(),
    service: taking.service,
    amount: taking.amount,
    fee: line.fee,
    status: line.standing.place(),
    deposited: line.standing.paid_on().map(days.date_of),
    description: wording.whose(taking),
  }
}

fn download() {
  text = spreadsheet.write(analysis.lines, analysis.groups)
  Files.download(File([text], "payments-{days.date_of(analysis.today)}.csv"))
}

action erase() {
  skip if running

  detail = "This removes every payment, deposit and confirmed group from this browser."
  if await dialog.confirm(
    "Erase everything?",
    detail: detail,
    accept: "Erase",
    is_destructive: true,
  ) {
    store.erase_with_copies()
    paste.empty_boxes()
  }
}

const statuses = Place.all.map(it => data_table.FilterOption { value: it.name, label: it.label })

pub view Payments() {
  live rows = analysis.lines.reversed().map(row_for)
  live columns = [
    data_table.column("client", "Client", also_shows: ["service"]),
    data_table.column("date", "Taken"),
    data_table.column("amount", "Amount", searchable: false),
    data_table.column("fee", "Fee", searchable: false),
    data_table.column("status", "Status", options: statuses),
    data_table.column("deposited", "Deposit"),
    data_table.actions_column("Correct"),
  ]
  live table = data_table.table(@rows, row => "{row.id}", @columns)

  <header class="heading">
    <hgroup class="lead">
      <h1>{@rows.size.with_noun("payment", "payments")}</h1>
      <p>"They're kept only in this browser, so download a copy for your records."</p>
    </hgroup>
    <div class="row">
      <button class="ghost danger" on.click={erase()}>"Erase everything"</button>
      <button on.click={download()}><Icon name={icons.download}/>"Download CSV"</button>
    </div>
  </header>
  <div class="sheet">
    <DataTable table={@table} label="Payments" empty="You haven't pasted any takings yet.">
      view cell(row, field) {
        match field {
          "client" => {
            <span>"{row.client} "<small class="muted">{row.service}</small></span>
          }
          "date" => {
            <span>"{locale.date(row.date)} "<small class="muted">{row.clock}</small></span>
          }
          "amount" => "{store.show(row.amount)}"
          "fee" => "{store.show(row.fee)}"
          "status" => <StatusBadge status={row.status}/>
          "actions" => {
            <button
              class="ghost icon small"
              aria-label="Correct {row.description}"
              on.click={payment_dialog.open(PaymentId(row.id))}
            >
              <Icon name={icons.pencil}/>
            </button>
          }
          else => if row.deposited is some(date) { "{locale.date(date)}" }
        }
      }
    </DataTable>
  </div>
}

view StatusBadge(status: Place) {
  <span
    class="badge"
    class.success={status == :banked}
    class.primary={status == :matched}
    class.warning={status == :pending}
    class.danger={status == :overdue}
  >
    {status.label}
  </span>
}
