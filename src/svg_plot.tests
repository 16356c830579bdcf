import ./pipeline { Bar, Pipeline, Section }
import ./samples { Shapes, generated, textbook }

test "each run has a panel, and only one that fails has a red mark" {
  picture = plot(Study(Route(Pipeline { ..textbook(), time_step_s: none })))
  expect picture.contains(">Closing in 0 s: too high at 0 m<")
  expect picture.contains(">Closing in 4 s: within limits (recommended)<")
  expect picture.contains(">Closing in 8 s: within limits<")
  expect picture.count("<path") == 1
}

test "a line goes through every point, from the left edge to the right" {
  route = Route(textbook())
  panel = Panel { route, top: 0, scale: axis.covering(0.0, 10.0, 10) }
  var values = List.filled(21, 0.0)
  values[10] = 10.0
  line = panel.line(values, pen(:highest)).into_text()
  expect line.count(",") == 21
  expect line.contains(`"64.0,210.0 `)
    and line.contains(" 447.0,34.0 ")
    and line.contains(` 830.0,210.0"`)
}

fn between(text: Str, start: Str, end: Str) -> Str {
  rest = text.cut_text(start).1 else panic("it has a start")
  rest.cut_text(end).0
}

fn number(text: Str) -> F64 { text.to_float() else panic("it's a number") }

// A label on a panel's pressure scale.
data Tick { y: F64, bar: F64 }

fn ticks_in(panel: Str) -> List<Tick> {
  labels = panel.lines().filter(line => line.ends_with(" bar</text>"))
  labels.map(line => Tick {
    y: number(between(line, ` y="`, `"`)),
    bar: number(between(line, ">", " ")),
  })
}

// Checks that a panel's labels read a solid line as these pressures, and that none is off the
// scale. It returns the line's corners.
fn read_line(panel: Str, color: Str, route: Route, pressures: [Bar]) -> List<Text> {
  ticks = ticks_in(panel)
  (bottom, top) = (ticks[0], ticks[ticks.size - 1])
  lines = panel.lines().filter(line => line.contains(color) and line.contains(`dasharray="none"`))
  expect lines.size == 1
  corners = between(lines[0], `points="`, `"`).split(' ').list()
  expect corners.size == pressures.size
  length = route.line.sections.sum(section => section.length_m)
  for point, corner in corners {
    (x, some(y)) = corner.cut(',') else panic("it's a pair")
    share = (F64(pressures[point].units) / 1e5 - bottom.bar) / (top.bar - bottom.bar)
    expect number(x).is_near(64.0 + 766.0 * route.places[point].distance / length, 0.051)
    expect number(y).is_near(bottom.y + share * (top.y - bottom.y), 0.051)
    expect top.y <= number(y) <= bottom.y
  }

  corners.map(corner => "{corner}")
}

// Returns the corners of a panel's red marks.
fn marks_in(panel: Str) -> List<Text> {
  paths = panel.lines().filter(line => line.starts_with("<path"))
  paths.flat_map(path => {
    corners = between(path, ` d="`, `"`).replace("h0", "").replace("M", " ").replace("L", " ")
    corners.words().map(corner => "{corner}")
  })
}

test "every run's peaks, dips and breaches can be read off its own panel" (shapes: Shapes) {
  var line = generated(shapes)
  line.sections[0] = Section { ..line.sections[0], min_pressure_bar: 12, max_pressure_bar: 16 }
  study = Study(Route(line))
  picture = plot(study)
  panels = picture.split_text(">Closing in ").list()
  expect panels.size == 1 + study.runs.size
  for index, run in study.runs {
    panel = panels[1 + index]
    expect panel.starts_with("{run.closing_time} s: ")
    peaks = read_line(panel, "#d9730d", study.route, run.points.map(point => point.highest))
    dips = read_line(panel, "#0969da", study.route, run.points.map(point => point.lowest))

    var breaches = List<Text>()
    for at, point in run.points {
      if point.highest > run.limits[at].max_allowed { breaches.push(peaks[at]) }
      if point.lowest < run.limits[at].min_allowed { breaches.push(dips[at]) }
    }

    expect marks_in(panel).sorted() == breaches.sorted()
  }
}
