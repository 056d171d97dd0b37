// Where everything goes in the picture of payments and deposits. Each day is a row. `x` is in
// thousandths of the plot's width, and `y` is in pixels from its top.
import ./rules/days { Day }
import ./rules/records { Deposit, DepositId }
import ./rules/standing { Line }

pub const row_height = 36

// The hours take up this much of the plot, and the strands gather in the rest.
const first_x = 25
const last_x = 800

const shade_count = 5

pub data Row { key day: Day, top: Int, height: Int }
pub data Dot { line: Line, x: Int, y: Int, size: Int }
pub data Bundle { deposit: Deposit, y: Int, shade: Int, dots: List<Dot> }

pub data Layout {
  rows: List<Row>,
  bundles: List<Bundle>,
  // The payments that are in no deposit.
  strays: List<Dot>,
  // This is none if no payment has a time.
  hours: Hours?,
  height: Int,
}

pub data Hours { first: Int, last: Int }

pub fn Hours.x(self, minute: Int) -> Int {
  first_x + (minute - @first * 60) * (last_x - first_x) / ((@last - @first) * 60)
}

pub fn Hours.has(self, minute: Int) -> Bool { @first * 60 <= minute <= @last * 60 }

// How far apart two labels have to be, in a wide plot and in one as narrow as a phone's.
pub table Width | room: Int {
  wide          | 170
  narrow        | 370
}

// Some hours to label, each with room from the others and from the cutoff's label.
pub fn Hours.marks(self, cutoff_x: Int?, width: Width) -> List<Int> {
  step = (@last - @first).ceil_div(4)
  var taken = [cutoff_x].filter_map(it => it), found = List<Int>()
  for at in 0..=4 {
    minute = min(@first + at * step, @last) * 60
    if taken.any(it => (it - @x(minute)).abs() < width.room) { continue }
    taken.push(@x(minute))
    found.push(minute)
  }

  found
}

// The lines and the deposits have to be in order of day.
pub fn arrange(lines: [Line], deposits: [Deposit]) -> Layout {
  hours = hours_of(lines)
  taken = lines.group_by(it => Int(it.payment.taking.day))
  arrived = deposits.group_by(it => Int(it.credit.day))

  var rows = List<Row>(), bundles = Map<DepositId, Bundle>(), dots = List<Dot>(), top = 0
  for day in (taken.keys() + arrived.keys().filter(it => not taken.has(it))).sorted() {
    var height = 0
    for deposit in arrived.get(day) else [] {
      y = top + height + row_height / 2
      bundles[deposit.id] = Bundle { deposit, y, shade: bundles.size % shade_count, dots: [] }
      height += row_height
    }

    dots.append(place_day(taken.get(day) else [], hours, top + row_height / 2))
    rows.push(Row { day, top, height: max(height, row_height) })
    top += max(height, row_height)
  }

  var strays = List<Dot>()
  for dot in dots {
    if dot.line.payment.deposit is some(id) { bundles[id].dots.push(dot) } else { strays.push(dot) }
  }

  Layout { rows, bundles: bundles.values(), strays, hours, height: top }
}

fn hours_of(lines: [Line]) -> Hours? {
  minutes = lines.filter_map(it => it.payment.taking.minute)
  Hours { first: min((try minutes.min()) / 60, 9), last: max((try minutes.max()) / 60 + 1, 17) }
}

// Payments with no time are spread along their row, and one that would hide another is raised.
fn place_day(lines: [Line], hours: Hours?, middle: Int) -> List<Dot> {
  var dots = List<Dot>()
  for at, line in lines {
    taking = line.payment.taking
    x = if hours is some(scale) and taking.minute is some(minute) {
      scale.x(minute)
    } else {
      first_x + (last_x - first_x) * (2 * at + 1) / (2 * lines.size)
    }

    is_crowded = dots.last() is some(before) and before.y == middle and (x - before.x).abs() < 15
    size = 8 + min(taking.amount.abs() / 2_500, 9)
    dots.push(Dot { line, x, y: if is_crowded { middle - 9 } else { middle }, size })
  }

  dots
}

// An SVG path with a curve from each payment to the deposit, at the plot's right edge.
pub fn Bundle.strands(self) -> Text {
  curves = @dots.map(dot => {
    bend = dot.x + (1_000 - dot.x) * 2 / 5
    "M{dot.x} {dot.y}C{bend} {dot.y + (@y - dot.y) / 3} 870 {@y} 1000 {@y}"
  })

  curves.join("")
}
