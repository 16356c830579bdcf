import ./pipeline { Bar, Pipeline, Section }
import ./samples { Shapes, generated, textbook, village }

test "each run has a panel, and only one that fails has a red mark" {
  picture = plot(Study(Route(Pipeline { ..textbook(), time_step_s: none })))
  expect picture.contains(">Closing in 0 s: too high at 0 m<")
  expect picture.contains(">Closing in 4 s: within limits (recommended)<")
  expect picture.contains(">Closing in 8 s: within limits<")
  expect picture.count("<path") == 1
}

test "a line goes through every point, from the left edge to the right" {
  route = Route(textbook())
  panel = Panel { route, top: 0, scale: axis.covering(0.0, 10.0, 10) }
  var values = List.filled(21, 0.0)
  values[10] = 10.0
  line = panel.line(values, pen(:highest)).into_text()
  expect line.count(",") == 21
  expect line.contains(`"64.0,210.0 `)
    and line.contains(" 447.0,34.0 ")
    and line.contains(` 830.0,210.0"`)
}

fn between(text: Str, start: Str, end: Str) -> Str {
  rest = text.cut_text(start).1 else panic("it has a start")
  rest.cut_text(end).0
}

fn number(text: Str) -> F64 { text.to_float() else panic("it's a number") }

// A label on a panel's pressure scale.
data Tick { y: F64, bar: F64 }

fn ticks_in(panel: Str) -> List<Tick> {
  labels = panel.lines().filter(line => line.ends_with(" bar</text>"))
  labels.map(line => Tick {
    y: number(between(line, ` y="`, `"`)),
    bar: number(between(line, ">", " ")),
  })
}

// Checks that a panel's labels read a solid line as these pressures, and that none is off the
// scale. It returns the line's corners.
fn read_line(panel: Str, color: Str, route: Route, pressures: [Bar]) -> List<Text> {
  ticks = ticks_in(panel)
  (bottom, top) = (ticks[0], ticks[ticks.size - 1])
  lines = panel.lines().filter(line => line.contains(color) and line.contains(`dasharray="none"`))
  expect lines.size == 1
  corners = between(lines[0], `points="`, `"`).split(' ').list()
  expect corners.size == pressures.size
  length = route.line.sections.sum(section => section.length_m)
  for point, corner in corners {
    (x, some(y)) = corner.cut(',') else panic("it's a pair")
    share = (F64(pressures[point].units) / 1e5 - bottom.bar) / (top.bar - bottom.bar)
    expect number(x).is_near(64.0 + 766.0 * route.places[point].distance / length, 0.051)
    expect number(y).is_near(bottom.y + share * (top.y - bottom.y), 0.051)
    expect top.y <= number(y) <= bottom.y
  }

  corners.map(corner => "{corner}")
}

// Returns the corners of a panel's red marks.
fn marks_in(panel: Str) -> List<Text> {
  paths = panel.lines().filter(line => line.starts_with("<path"))
  paths.flat_map(path => {
    corners = between(path, ` d="`, `"`).replace("h0", "").replace("M", " ").replace("L", " ")
    corners.words().map(corner => "{corner}")
  })
}

test "every run's peaks, dips and breaches can be read off its own panel" (shapes: Shapes) {
  var line = generated(shapes)
  line.sections[0] = Section { ..line.sections[0], min_pressure_bar: 12, max_pressure_bar: 16 }
  study = Study(Route(line))
  picture = plot(study, each(none, 0.5, 15, 18, 300))
  panels = picture.split_text(">Closing in ").list()
  expect panels.size == 1 + study.runs.size
  for index, run in study.runs {
    panel = panels[1 + index]
    expect panel.starts_with("{run.closing_time} s: ")
    peaks = read_line(panel, "#d9730d", study.route, run.points.map(point => point.highest))
    dips = read_line(panel, "#0969da", study.route, run.points.map(point => point.lowest))

    var breaches = List<Text>()
    for at, point in run.points {
      if point.highest > run.limits[at].max_allowed { breaches.push(peaks[at]) }
      if point.lowest < run.limits[at].min_allowed { breaches.push(dips[at]) }
    }

    expect marks_in(panel).sorted() == breaches.sorted()
  }
}

// Reads each of a panel's dashed lines in this color, as the meters and bar at its two ends.
fn read_limits(panel: Str, color: Str) -> List<Text> {
  ticks = ticks_in(panel)
  (bottom, top) = (ticks[0], ticks[ticks.size - 1])
  lines = panel.lines().filter(line => line.contains(color) and line.contains(`dasharray="7 5"`))
  lines.map(line => {
    corners = between(line, `points="`, `"`).split(' ').map(corner => {
      (x, some(y)) = corner.cut(',') else panic("it's a pair")
      bar = bottom.bar + (top.bar - bottom.bar) * (number(y) - bottom.y) / (top.y - bottom.y)
      "{bar.to_fixed(1)} at {((number(x) - 64.0) / 766.0 * 2790.0).to_fixed(0)}"
    })

    "{corners[0]} to {corners[corners.size - 1]}"
  })
}

// The village's middle section is allowed 1 to 40 bar here, between ones of 10 and 11.
fn strong_in_the_middle() -> Study {
  var line = Pipeline { ..village(), closing_times_s: [15.0, 30.0], time_step_s: 0.1 }
  line.sections[0].min_pressure_bar = 0.2
  line.sections[1] = Section { ..line.sections[1], min_pressure_bar: 1, max_pressure_bar: 40 }
  line.sections[2].min_pressure_bar = 0.4
  Study(Route(line))
}

test "in every chart, a limit's line stops where it's left off" {
  (top, upper, lower): (Bar, List<Text>, List<Text>) = each(
    (40, ["10.0 at 0 to 11.0 at 2790"], ["0.2 at 0 to 0.4 at 2790"]),
    (11, ["10.0 at 0 to 10.0 at 900", "11.0 at 1550 to 11.0 at 2790"], ["0.2 at 0 to 0.4 at 2790"]),
    (10.99999, ["10.0 at 0 to 10.0 at 900"], ["0.2 at 0 to 0.4 at 2790"]),
    (0.4, [], ["0.2 at 0 to 0.2 at 900", "0.4 at 1550 to 0.4 at 2790"]),
  )
  picture = plot(strong_in_the_middle(), top)
  panel = picture.split_text(">Closing in ").list()[each(1, 2)]
  expect read_limits(panel, "#d9730d") == upper
  expect read_limits(panel, "#0969da") == lower
}

test "each chart's scale ends at the top, or at its own peak, rounded up to a tick" {
  // The peaks are about 10.3 and 8.9 bar.
  (top, ends): (Bar, List<F64>) = each((12, [12.0, 12.0]), (65, [70.0, 70.0]), (9, [12.0, 10.0]))
  picture = plot(strong_in_the_middle(), top)
  panels = picture.split_text(">Closing in ").list()
  expect panels[1..].map(panel => ticks_in(panel).last()?.bar else panic("it has ticks")) == ends
}

test "above its pressure charts, a picture only gains the notice, and only if it's due" {
  study = strong_in_the_middle()
  (plain, cut, whole) = (plot(study), plot(study, 12.6), plot(study, 40))
  notice = label("24", "42", "start", "Limits above 12.6 bar aren't shown.").into_text()
  expect cut.count(notice) == 1 and whole == plain
  expect cut.replace(notice, "").cut_text(">Closing in ").0 == plain.cut_text(">Closing in ").0
}
