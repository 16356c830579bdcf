// Plots a run's pressures along the route, in characters.
import ./axis { Axis }
import ./curves { Curve }
import ./report
import ./route { Route }
import ./verdict { Run }

const columns = 68
const max_rows = 20
const breach = '!'

// The rows go from the bottom up, and there's one for each of the axis's ticks.
type Canvas { pressures: Axis, rows: List<List<u8>> }

fn nearest(position: F64) -> Int { position.round().to_int() else panic("it's on the canvas") }

fn Canvas.mark(edit self, column: Int, bar: F64, symbol: u8) {
  edit cell = @rows[nearest(@pressures.share(bar) * F64(@pressures.steps()))][column]
  if cell != breach { cell = symbol }
}

// Marks every point, however many share a column, and fills any columns between two points.
fn Canvas.draw(edit self, curve: Curve, run: Run, point_columns: [Int]) {
  values = curve.values(run)
  for point, bar in values {
    column = point_columns[point]
    @mark(column, bar, if curve.breaches(run, point) { breach } else { curve.symbol })

    next = point_columns.get(point + 1) else break
    for between in column + 1..next {
      share = F64(between - column) / F64(next - column)
      @mark(between, bar + share * (values[point + 1] - bar), curve.symbol)
    }
  }
}

fn paint(route: Route, run: Run) -> Canvas {
  pressures = curves.pressure_axis(run, max_rows - 1)
  blank = List.filled(columns, u8(' '))
  var canvas = Canvas { pressures, rows: List.filled(pressures.steps() + 1, blank) }
  point_columns = route.places.map(place => {
    nearest(place.distance / curves.length(route) * F64(columns - 1))
  })

  for curve in Curve.all { canvas.draw(curve, run, point_columns) }
  canvas
}

pub fn plot(route: Route, run: Run) -> Text {
  canvas = paint(route, run)
  var text =
    "Pressure in bar, closing in {report.seconds(run.closing_time)}: {report.outcome(route, run)}\n"
  for index, row in reverse canvas.rows {
    label = canvas.pressures.label(canvas.pressures.first + index)
    text.add("{label.pad_start(6)} |{row.trim_end().utf8_lossy()}\n")
  }

  margin = " ".repeat(7)
  valve = "valve, {curves.length(route).to_fixed(0)} m"
  keys = Curve.all.reversed().map(curve => "{Char(curve.symbol)} {curve.title}")
  text.add("{margin}+{"-".repeat(columns)}\n")
  text.add("{margin} {"tank".pad_end(columns / 2)}{valve.pad_start(columns / 2)}\n")
  text.add("{keys.join("  ")}  {Char(breach)} breach\n")
  text
}
