import ./pastes { Price, Tip, answered, calendar, is_pointed_out, jotted, paid, pick, row_of }
import ./questions { Use }
import ./takings

fn asked(text: Str) -> List<Text> { takings.read(text, calendar).doubts.map(it => it.label) }

// Three of these can't come to more than a Price.
type Small = Int where 100 <= it <= 600

test "each figure is counted just as she chose, and its row waits until she has" (
  price: Price,
  tip: Tip?,
  extras: [(Small?, Use?); 3],
) {
  names = ["Retail", "Discount", "Auth"]
  var answers = List<(Str, Use)>(), due = price + (tip else 0)
  for at, (figure, answer) in extras {
    use = answer else continue
    answers.push((names[at], use))
    if use == :add { due += figure else 0 }
    if use == :take_off { due -= figure else 0 }
  }

  cells = ([tip.map(it => Int(it))] + extras.map(it => it.0.map(cents => Int(cents)))).map(
    it => it.map(jotted) else ""
  )
  text = row_of("Price,Tip,{names.join(",")}", "{jotted(price)},{cells.join(",")}")
  if extras.any(it => it.0 is not none and it.1 is none) {
    expect is_pointed_out(text, answers: answers)
  } else {
    expect paid(text, answers: answers) == [(due, :card)]
  }
}

test "a figure that the total has already is counted once, beside others that it hasn't" (
  price: Price,
  tip: Tip?,
  figures: (Small, Small),
  is_inside: (Bool, Bool),
) {
  // No tip is as large as this, and no other figure.
  (retail, voucher) = (figures.0 + 3_000, Int(figures.1))
  if voucher == tip { return }
  total = price
    + (tip else 0)
    + (if is_inside.0 { retail } else { 0 })
    - (if is_inside.1 { voucher } else { 0 })
  cells = [Int(price), retail, voucher, tip else 0, total].map(jotted).join(",")
  for title in ["Total", "Amount Paid"] {
    text = row_of("Price,Retail,Loyalty,Tip,{title}", cells)
    expect (text, paid(text, answers: [("Retail", :add), ("Loyalty", :take_off)]))
      == (text, [(price + (tip else 0) + retail - voucher, :card)])
  }
}

test "she's asked about a row that adds up both with its tip and without it" {
  text = row_of("Price,Retail,Loyalty,Tip,Total", "20,31,1.27,2.54,52.27")
  expect paid(text, answers: [("Retail", :add), ("Loyalty", :take_off)]) == [(5_227, :card)]
  expect paid(text, answers: [("Retail", :add), ("Loyalty", :add)]) == [(5_481, :card)]
}

test "a choice that one row needs doesn't double another's" {
  text = row_of("Price,Retail,Total", "65,20,85\n12/15,Bo,65,20,65")
  expect paid(text, answers: [("Retail", :add)]) == [(8_500, :card), (8_500, :card)]
}

test "nor is a figure counted twice beside one that needed no choice" {
  text = row_of("Price,Extra,Loyalty,Total", "100,20,-15,105\n12/15,Bo,100,,-15,100")
  expect paid(text, answers: [("Loyalty", :take_off)]) == [(10_500, :card), (8_500, :card)]
  expect paid(row_of("Price,Retail,Extra,Card,Cash", "65,20,5,90,"), answers: [("Extra", :add)])
    == [(9_000, :card)]
}

test "a figure that she adds is added even if it happens to equal the price" {
  text = row_of("Price,Venmo", "40,40\n12/15,Bo,65,20")
  expect paid(text, answers: [("Venmo", :add)]) == [(8_000, :card), (8_500, :card)]
}

const titles: [Str] = [
  "Price", "Tip", "Total", "Amount Paid", "Card", "Cash", "Retail", "Service", "Discount", "Notes",
  "Auth", "",
]

const contents: [Str] = ["", "", "20", "65", "85", "-20", "10%", "Cash $5", "Total"]

test "ignoring a column gives just what deleting it gives" (columns: [(u8, [u8; 3]); 4]) {
  var table: List<List<Text>> = [["Date", "Amount"], ["12/15", "65"], ["12/15", "20"], ["", ""]]
  for (title, cells) in columns {
    table[0].push(pick(title, titles))
    for at, cell in cells { table[at + 1].push(pick(cell, contents)) }
  }

  text = table.map(it => it.join(",")).join("\n")
  for doubt in takings.read(text, calendar).doubts {
    var shorter = copy table
    for edit row in shorter { row.remove(doubt.column.at) }
    deleted = takings.read(shorter.map(it => it.join(",")).join("\n"), calendar)
    ignored = takings.read(text, calendar, choices: Map.of([doubt], it => (it.column, Use.ignore)))
    expect (ignored.items, ignored.skipped, ignored.summed)
      == (deleted.items, deleted.skipped, deleted.summed)
    expect ignored.problems.map(it => (it.line, it.trouble))
      == deleted.problems.map(it => (it.line, it.trouble))
  }
}

test "a figure goes with the card part, or else with the only one" {
  (names, add, take_off) = ("Card,Cash,Extra", [("Extra", Use.add)], [("Extra", Use.take_off)])
  expect paid(row_of(names, "50,20,5"), answers: add) == [(5_500, :card), (2_000, :cash)]
  expect paid(row_of(names, "50,20,5"), answers: take_off) == [(4_500, :card), (2_000, :cash)]
  expect paid(row_of(names, ",20,5"), answers: add) == [(2_500, :cash)]
  expect paid(row_of("Price,Method,Extra", "20,Cash,5"), answers: add) == [(2_500, :cash)]
  expect paid(row_of("Price,Cash Tip,Extra", "50,20,5"), answers: add)
    == [(5_500, :card), (2_000, :cash)]
}

test "taking off makes a sale or a refund smaller, and never turns one into the other" {
  take_off = [("Discount", Use.take_off)]
  off = each("15", "-15", "($15.00)", "$15 off")
  expect paid(row_of("Price,Discount", "100,{off}"), answers: take_off) == [(8_500, :card)]
  expect paid(row_of("Price,Discount", "-100,{off}"), answers: take_off) == [(-8_500, :card)]
  expect paid(row_of("Price,Discount,Type", "100,{off},Refund"), answers: take_off)
    == [(-8_500, :card)]
  expect paid(row_of("Price,Discount", "15,{off}\n12/15,Bo,0,{off}"), answers: take_off) == []
  expect is_pointed_out(row_of("Price,Discount", "10,{off}"), answers: take_off)
}

test "a cell that isn't one amount is pointed out, unless she ignores its column" {
  (name, cell) = each(
    ("Discount", "10%"),
    ("Discount %", "10"),
    ("Discount", "SAVE10"),
    ("Retail", "2 gels at 20"),
    ("Notes", "-$5 coupon"),
  )

  text = row_of("Price,{name}", "100,{cell}")
  expect is_pointed_out(text, answers: [(name, each(Use.add, Use.take_off))])
  expect paid(text, answers: [(name, :ignore)]) == [(10_000, :card)]
}

test "once she counts a column, no figure in it goes unnoticed" {
  text = row_of("Price,Notes", "65,gel $20\n12/15,Bo,65,gel 20")
  pasted = answered(text, [("Notes", :add)])
  expect pasted.items.map(it => Int(it.amount)) == [8_500]
    and pasted.problems.map(it => it.line) == [3]
}

test "only the columns that hold up a row are asked about, each by a label of its own" {
  expect asked(row_of("Price,Retail,Booking ID,Add-on,Total", "65,20,7,,85")) == []
  expect asked(row_of("Price,Price,,Auth", "65,20,5,")) == ["Price (column 4)", "Column 5"]
  expect asked("{row_of("Price,Auth", "65,7")}\n".repeat(2)) == ["Auth"]
}

test "a choice for one export leaves another's column of that name alone" {
  text = "{row_of("Price,Card", "65,85")}\n{row_of("Card,Cash", "40,")}"
  expect paid(text, answers: [("Card, on line 1", :ignore)]) == [(6_500, :card), (4_000, :card)]
}

test "a column is asked about if its figure may be all of a payment, or the rest of it" (
  card: Price,
  other: Price,
  tip: Tip?,
) {
  (a, b, t) = (jotted(card), jotted(other), tip.map(it => jotted(it)) else "")
  (alone, both) = (other + (tip else 0), card + other + (tip else 0))
  for (names, cells, due) in [
    ("Price,Tip,Zed", ",{t},{b}", alone),
    ("Price,Tip,Zed,Tax,Fee", ",{t},{b},2,1", alone + 200),
    ("Card,Cash,Tip,Zed", ",,{t},{b}", alone),
    ("Price,Card,Cash,Tip,Zed", "{b},,,{t},{b}", alone),
    ("Card,Cash,Tip,Zed,Total", "{a},,{t},{b},{jotted(both)}", both),
  ] {
    text = row_of(names, cells)
    expect (text, asked(text), is_pointed_out(text)) == (text, ["Zed"], true)
    expect (text, paid(text, answers: [("Zed", :add)])) == (text, [(due, :card)])
  }
}

test "no choice stands in for a price or a total that wasn't paid" {
  (names, cells) = each(
    ("Price,Amount Paid,Zed", "30,,45"),
    ("Price,Card,Cash,Zed", "65,,,20"),
    ("Card,Cash,Zed,Total", "50,,20,80"),
  )

  expect is_pointed_out(row_of(names, cells), answers: [
    ("Zed", each(Use.add, Use.take_off, Use.ignore)),
  ])
}
