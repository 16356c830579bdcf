// Plots a run's pressures along the route, in characters.
import ./axis { Axis }
import ./curves { Curve }
import ./pipeline { Bar }
import ./report
import ./route { Route }
import ./verdict { Run }
import ./water

const columns = 68
const max_rows = 20
const breach = '!'

// The rows go from the bottom up, and there's one for each of the axis's ticks.
type Canvas { pressures: Axis, rows: List<List<u8>> }

fn nearest(position: F64) -> Int { position.round().to_int() else panic("it's on the canvas") }

// Returns the row whose tick is nearest to a pressure.
fn row_of(pressures: Axis, bar: F64) -> Int? {
  (pressures.share(bar) * F64(pressures.steps())).round().to_int()
}

fn column_of(route: Route, point: Size) -> Int {
  nearest(route.places[point].distance / route.length() * F64(columns - 1))
}

// Returns what's drawn where a pressure belongs.
spec fn Canvas.at(self, column: Int, bar: F64) -> u8? {
  row = try @rows.get(try row_of(@pressures, bar))
  row.get(column)
}

// Each cell is as it was, or has this symbol or a breach, and no breach is drawn over.
spec fn only_adds(before: Canvas, after: Canvas, symbol: u8) -> Bool {
  identical(before.pressures, after.pressures)
    and before.rows.size == after.rows.size
    and every y, row in before.rows {
      after.rows[y].size == row.size and every x, was in row {
        after.rows[y][x] == was
          or after.rows[y][x] == breach
          or (after.rows[y][x] == symbol and was != breach)
      }
    }
}

fn Canvas.mark(edit self, column: Int, bar: F64, symbol: u8) {
  claim @at(column, bar) == symbol or @at(column, bar) == breach
  claim only_adds(old self, self, symbol)

  edit cell = @rows[row_of(@pressures, bar) else panic("it's on the canvas")][column]
  if cell != breach { cell = symbol }
}

// A point's cell has the curve's symbol or a breach, and a breach if the point is one.
spec fn Canvas.shows(self, curve: Curve, run: Run, point: Size, column: Int, bar: F64) -> Bool {
  @at(column, bar) == breach
    or (@at(column, bar) == curve.symbol and not curve.breaches(run, point))
}

// Marks every point, however many share a column, and fills any columns between two points.
fn Canvas.draw(edit self, curve: Curve, run: Run, point_columns: [Int], top_bar: Bar?) {
  require point_columns.size == run.points.size

  claim only_adds(old self, self, curve.symbol)
  claim every point, bar in curve.values(run) {
    curve.is_left_off(run, point, top_bar) or @shows(curve, run, point, point_columns[point], bar)
  }

  values = curve.values(run)
  for point, bar in values {
    invariant only_adds(old self, self, curve.symbol)  // So no earlier breach is drawn over.
    invariant every done in 0..point {
      curve.is_left_off(run, done, top_bar)
        or @shows(curve, run, done, point_columns[done], values[done])
    }

    // A limit only changes at a joint, whose two points share a column, so no gap is filled.
    if curve.is_left_off(run, point, top_bar) { continue }
    column = point_columns[point]
    @mark(column, bar, if curve.breaches(run, point) { breach } else { curve.symbol })

    next = point_columns.get(point + 1) else break
    for between in column + 1..next {
      share = F64(between - column) / F64(next - column)
      @mark(between, bar + share * (values[point + 1] - bar), curve.symbol)
    }
  }
}

fn paint(route: Route, run: Run, top_bar: Bar? = none) -> Canvas {
  require run.points.size == route.places.size

  // Every point's highest pressure is marked, with a breach if it's one.
  claim every point, had in run.points {
    result.at(column_of(route, point), water.to_float(had.highest)) is some(symbol)
      and (symbol == '!' or (symbol == '^' and not Curve.highest.breaches(run, point)))
  }

  // So is its lowest, though that may share its cell with a highest one.
  claim every point, had in run.points {
    result.at(column_of(route, point), water.to_float(had.lowest)) is some(symbol)
      and (symbol == '!' or (symbol is 'v' | '^' and not Curve.lowest.breaches(run, point)))
  }

  pressures = curves.pressure_axis(run, top_bar, max_rows - 1)
  blank = List.filled(columns, u8(' '))
  var canvas = Canvas { pressures, rows: List.filled(pressures.steps() + 1, blank) }
  point_columns = List.filled_by(route.places.size, point => column_of(route, point))
  for curve in Curve.all { canvas.draw(curve, run, point_columns, top_bar) }
  canvas
}

pub fn plot(route: Route, run: Run, top_bar: Bar? = none) -> Text {
  canvas = paint(route, run, top_bar)
  var text =
    "Pressure in bar, closing in {report.seconds(run.closing_time)}: {report.outcome(route, run)}\n"
  for index, row in reverse canvas.rows {
    label = canvas.pressures.label(canvas.pressures.first + index)
    text.add("{label.pad_start(6)} |{row.trim_end().utf8_lossy()}\n")
  }

  margin = " ".repeat(7)
  valve = "valve, {route.length().to_fixed(0)} m"
  keys = Curve.all.reversed().map(curve => "{Char(curve.symbol)} {curve.title}")
  text.add("{margin}+{"-".repeat(columns)}\n")
  text.add("{margin} {"tank".pad_end(columns / 2)}{valve.pad_start(columns / 2)}\n")
  text.add("{keys.join("  ")}  {Char(breach)} breach\n")
  if curves.left_off_notice(run, top_bar) is some(notice) { text.add("{notice}\n") }
  text
}
