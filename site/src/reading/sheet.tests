import ./pastes { Price, calendar, jotted, paid, pick }
import ./statement
import ./takings

test "a row with a line break in a cell isn't lost" {
  expect paid("Client,Service,Date,Amount\nAna,\"Cut\nColor\",12/15,65") == [(6_500, :card)]
}

test "a payment above the column names isn't lost" {
  pasted = takings.read("Dec 14 Ana 65\nDate,Client,Amount\n12/15,Bo,40", calendar)
  expect pasted.items.size == 1 and pasted.problems.map(it => it.line) == [1]
}

test "a second export is read by its own column names" {
  text = "Date,Client,Price,Tip\n12/14,Ana,65,10\nDate,Client,Phone,Price\n12/15,Bo,5551,40"
  expect paid(text) == [(7_500, :card), (4_000, :card)]
}

test "a column's name may have a digit in it" {
  text = "Date,Description 1,Debit,Credit\n12/16,Square,,72.90\n12/17,Rent,300.00,"
  expect statement.read(text, calendar).items.map(it => Int(it.amount)) == [7_290]
}

test "a deposit from a processor called Total isn't lost" {
  pasted = statement.read("Description,Date,Amount\nTOTAL MERCHANT SVC,12/16,72.90", calendar)
  expect pasted.items.size + pasted.problems.size == 1
}

// One export, with its columns in some order. Beside the money is a figure that isn't any.
data Export { amounts: List<Price>, order: u8, remark: u8, text: u8 }

// The paste, and the amount of each row in it.
fn pasted_together(exports: [Export], money: Str, other: Str) -> (Text, List<Int>) {
  var lines = List<Text>()
  for export in exports {
    layout = pick(export.order, ["1,2,3,4", "4,3,2,1", "3,1,4,2", "1,3,2,4"]).split(',').list()
    names: List<Text> = [
      "Date",
      money,
      other,
      pick(export.remark, ["Description", "Description 1"]),
    ]
    rows = export.amounts.map(amount => {
      text = pick(export.text, ["Cut", "\"Cut\nColor\"", "\"Cut, color\"", ""])
      ["12/15", jotted(amount), "5551", text].list()
    })

    for cells in [names] + rows {
      lines.push(layout.map(it => cells[Int(it[0] - '1')]).join(","))
    }
  }

  (lines.join("\n"), exports.flat_map(it => it.amounts.map(amount => Int(amount))))
}

test "exports that are pasted together give each row's money once" (exports: List<Export>) {
  (taken, amounts) = pasted_together(exports, "Price", "Phone")
  expect paid(taken).map(it => it.0) == amounts

  banked = statement.read(pasted_together(exports, "Credit", "Reference").0, calendar)
  expect banked.items.map(it => Int(it.amount)) == amounts and banked.problems == []
}

test "above the column names, money is pointed out and a title isn't" (price: Price, drawn: u8) {
  title =
    pick(drawn, ["Account 1234", "Report 12/1/2026 - 12/31/2026", "12/1 Opening balance 9.00"])
  for has_money in [true, false] {
    text =
      "{title}\n{if has_money { "12/14 Acme {jotted(price)}" } else { "" }}\nDate,Amount\n12/15,40"
    for problems in [
      takings.read(text, calendar).problems,
      statement.read(text, calendar).problems,
    ] {
      expect if has_money { problems.any(it => it.line == 2) } else { problems.is_empty() }
    }
  }
}

test "a remark among the rows isn't taken for column names" {
  expect paid("Date,Client,Amount\nday off,paid holiday,\n12/15,Ana,65") == [(6_500, :card)]
  expect paid("Dec 15\nDay cut, Ana paid 5") == [(500, :card)]
}
