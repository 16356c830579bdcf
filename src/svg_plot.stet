// Draws the route's heights, and below them each run's pressures, as an SVG picture.
import markup
import ./axis { Axis }
import ./curves { Curve }
import ./pipeline { Bar }
import ./report
import ./route { Route }
import ./study { Study }
import ./verdict { Run }

const width = 860
const left = 64
const right = 830
const legend_height = 44
const panel_height = 250
const plot_top = 34  // These two are measured from the top of a panel.
const plot_bottom = 210

const black = "#222222"
const green = "#1a7f37"
const red = "#cf222e"

data Pen { color: Str, dashes: Str = "none" }

table pen(curve: Curve) -> Pen {
  :highest => Pen { color: "#d9730d" }
  :lowest  => Pen { color: "#0969da" }
  :maximum => Pen { color: "#d9730d", dashes: "7 5" }
  :minimum => Pen { color: "#0969da", dashes: "7 5" }
  :vapor   => Pen { color: "#8250df", dashes: "2 4" }
}

// One chart, whose `scale` runs up the page, and whose distances run from the tank to the valve.
type Panel { route: read Route, top: Int, scale: Axis }

fn Panel.x(self, distance: F64) -> Text {
  (F64(left) + F64(right - left) * (distance / @route.length())).to_fixed(1)
}

fn Panel.y(self, value: F64) -> Text {
  (F64(@top + plot_bottom) - F64(plot_bottom - plot_top) * @scale.share(value)).to_fixed(1)
}

fn Panel.at(self, point: Size, value: F64) -> Text {
  "{@x(@route.places[point].distance)},{@y(value)}"
}

fn polyline(points: Str, pen: Pen) -> Html {
  """
    <polyline points="{points}" fill="none" stroke="{pen.color}" stroke-width="2" stroke-dasharray="{pen.dashes}"/>

    """
}

// Every point is drawn, so that no peak is lost between two samples.
fn Panel.line(self, values: [F64], pen: Pen) -> Html {
  polyline(List.filled_by(values.size, point => @at(point, values[point])).join(" "), pen)
}

// Returns a line for each stretch of a curve that isn't left off, so that none bridges a gap.
fn Panel.stretches(self, curve: Curve, run: Run, top_bar: Bar?) -> List<Html> {
  var lines = List<Html>(), corners = List<Text>()
  values = curve.values(run)
  for point, value in values {
    if curve.is_left_off(run, point, top_bar) { continue }
    corners.push(@at(point, value))
    if point + 1 == values.size or curve.is_left_off(run, point + 1, top_bar) {
      lines.push(polyline(corners.join(" "), pen(curve)))
      corners.clear()
    }
  }

  lines
}

// Returns a thick mark over the parts of a curve that are out of bounds.
fn Panel.breaches(self, curve: Curve, run: Run) -> Html {
  var path = ""
  for point, value in curve.values(run) {
    if not curve.breaches(run, point) { continue }
    is_joined = point > 0 and curve.breaches(run, point - 1)
    path.add(if is_joined { "L{@at(point, value)}" } else { "M{@at(point, value)}h0" })
  }

  if path.is_empty() { return "" }
  """
    <path d="{path}" fill="none" stroke="{red}" stroke-width="5" stroke-linecap="round"/>

    """
}

fn label(x: Str, y: Str, anchor: Str, words: Str, color: Str = black) -> Html {
  """
    <text x="{x}" y="{y}" dy="4" text-anchor="{anchor}" fill="{color}">{words}</text>

    """
}

fn rule(x1: Str, y1: Str, x2: Str, y2: Str) -> Html {
  """
    <line x1="{x1}" y1="{y1}" x2="{x2}" y2="{y2}" stroke="#e4e4e4"/>

    """
}

fn Panel.frame(self, title: Str, color: Str, unit: Str) -> List<Html> {
  var parts: List<Html> = [label("{left}", "{@top + plot_top - 16}", "start", title, color)]
  for tick in @scale.first..=@scale.last {
    y = @y(@scale.value(tick))
    parts.push(rule("{left}", y, "{right}", y))
    parts.push(label("{left - 6}", y, "end", "{@scale.label(tick)} {unit}"))
  }

  distances = axis.covering(0.0, @route.length(), 10)
  for tick in 0..=distances.last {
    if distances.value(tick) > @route.length() { break }
    x = @x(distances.value(tick))
    parts.push(rule(x, "{@top + plot_top}", x, "{@top + plot_bottom}"))
    parts.push(label(x, "{@top + plot_bottom + 14}", "middle", "{distances.label(tick)} m"))
  }

  parts
}

fn heights_panel(route: Route) -> List<Html> {
  heights = route.places.map(place => place.height)
  heads = route.steady_heads
  panel = Panel { route, top: legend_height, scale: curves.axis_for(heights + heads, 6) }
  var parts = panel.frame(
    "Height of the pipe, and of its steady head (dashed), from the tank to the valve",
    black,
    "m",
  )
  parts.push(panel.line(heads, Pen { color: "#777777", dashes: "7 5" }))
  parts.push(panel.line(heights, Pen { color: black }))
  for section, point in route.last_points {
    if route.vessels[section] is none { continue }
    (x, y) = (panel.x(route.places[point].distance), panel.y(heights[point]))
    parts.push("""
      <circle cx="{x}" cy="{y}" r="6" fill="white" stroke="{black}" stroke-width="2"/>
      <text x="{x}" y="{y}" dy="-12" text-anchor="middle">vessel</text>

      """)
  }

  parts
}

fn run_panel(study: Study, index: Size, top_bar: Bar?) -> List<Html> {
  run = study.runs[index]
  top = legend_height + (index + 1) * panel_height
  panel = Panel { route: study.route, top, scale: curves.pressure_axis(run, top_bar, 9) }
  note = if study.recommended == index { " (recommended)" } else { "" }
  title = "Closing in {report.seconds(run.closing_time)}: {report.outcome(study.route, run)}{note}"
  var parts = panel.frame(title, if run.passes() { green } else { red }, "bar")
  for curve in Curve.all {
    parts.append(panel.stretches(curve, run, top_bar))
    parts.push(panel.breaches(curve, run))
  }

  parts
}

fn legend() -> List<Html> {
  var parts = List<Html>()
  var keys = Curve.all.reversed().map(curve => (pen(curve), curve.title))
  keys.push((Pen { color: red }, "breach"))
  for index, (key, title) in keys {
    x = 24 + 142 * index
    parts.push(polyline("{x},24 {x + 26},24", key))
    parts.push(label("{x + 32}", "24", "start", title))
  }

  parts
}

pub fn plot(study: Study, top_bar: Bar? = none) -> Text {
  var parts = legend()

  // Every run has the same limits, so this is said just once, under the legend.
  if curves.left_off_notice(study.runs[0], top_bar) is some(notice) {
    parts.push(label("24", "42", "start", notice))
  }

  parts.append(heights_panel(study.route))
  for index in 0..study.runs.size { parts.append(run_panel(study, index, top_bar)) }
  height = legend_height + (study.runs.size + 1) * panel_height
  picture: Html = """
    <svg xmlns="http://www.w3.org/2000/svg" width="{width}" height="{height}" font-family="sans-serif" font-size="13">
    <rect width="{width}" height="{height}" fill="white"/>
    {parts}</svg>

    """
  picture.xml()
}
