import random
import ./pipeline { Bar, Pipeline }
import ./samples { drawn_main, textbook }
import ./verdict { Limits, Point }

// A run at a steady 5 bar, with far more points than the plot has columns.
fn calm_run(route: Route) -> Run {
  calm = Point { lowest: 5, highest: 5 }
  Run {
    closing_time: 3.0,
    vapor_pressure: -0.99,
    points: List.filled(route.places.size, calm),
    limits: Frozen.of(List.filled(route.places.size, Limits { min_allowed: 1, max_allowed: 10 })),
    vessels: [],
  }
}

test "a peak or a dip at a single point is drawn" (peak: u8, dip: u8) {
  route = Route(Pipeline { ..textbook(), time_step_s: 1.0 / 255.0 })
  var run = calm_run(route)
  run.points[peak].highest = 8
  run.points[dip].lowest = 3
  canvas = paint(route, run)
  expect canvas.rows[9].find('^') == nearest(F64(peak) * 67.0 / 255.0)
  expect canvas.rows[4].find('v') == nearest(F64(dip) * 67.0 / 255.0)
}

test "a breach is marked, however small" (point: u8) {
  route = Route(Pipeline { ..textbook(), time_step_s: 1.0 / 255.0 })
  var run = calm_run(route)
  for edit other in run.points { other.highest = 10 }
  expect not paint(route, run).rows.any(row => row.has('!'))
  run.points[point].highest = 10.00001
  expect paint(route, run).rows.any(row => row.has('!'))
}

// Reads a printed plot as a person would: what's in this column, beside the nearest label?
fn read_off(lines: [Str], column: Int, pressure: Bar) -> List<u8> {
  rows = lines.filter_map(line => {
    (label, cells) = line.cut('|')
    distance = ((try label.trim().to_float()) - F64(pressure.units) / 1e5).abs()
    (distance, (try cells).get(column) else ' ')
  })

  least = rows.map(row => row.0).min() else panic("a plot has rows")
  rows.filter(row => row.0 <= least + 1e-9).map(row => row.1)
}

test "each point's peak and dip can be read off the printed plot, at any scale" (seed: u64) {
  route = Route(Pipeline { ..drawn_main(seed), time_step_s: 0.05 })
  var rng = random.new(seed), run = calm_run(route)
  swing = (10.0).powi(rng.below(5) - 1)
  for edit point in run.points {
    if rng.below(10) > 0 { continue }
    point.highest += water.pressure_under(swing * rng.float()) else panic("it's small")
    point.lowest -= water.pressure_under(swing * rng.float()) else panic("it's small")
  }

  text = plot(route, run, each(none, 0.00001, 5, 5.3, 10, 5000))
  lines = text.lines()
  length = route.line.sections.sum(section => section.length_m)
  for index, point in run.points {
    column = nearest(route.places[index].distance / length * 67.0)
    (peak, dip) = (read_off(lines, column, point.highest), read_off(lines, column, point.lowest))
    expect peak.any(symbol => symbol == '!' or (symbol == '^' and point.highest <= 10))
    expect dip.any(symbol => symbol == '!' or (symbol is 'v' | '^' and point.lowest >= 1))
  }
}

test "a few points are joined up" {
  route = Route(Pipeline { ..textbook(), time_step_s: 0.5 })
  var run = calm_run(route)
  run.points[1].lowest = -1
  run.points[2].highest = 9
  expect plot(route, run) == """
    Pressure in bar, closing in 3 s: VAPORIZES at 500 m
        10 |====================================================================
         9 |                                                               ^^^^^
         8 |                                                       ^^^^^^^^
         7 |                                               ^^^^^^^^
         6 |                                       ^^^^^^^^
         5 |^^^^^^^^^^^^^^^^^^^^^^^^^^^^^^^^^^^^^^^                          vvv
         4 |   vvvvvv                                                  vvvvvv
         3 |         vvvvvv                                       vvvvv
         2 |               vvvvv                            vvvvvv
         1 |--------------------vvvvvv-----------------vvvvv--------------------
         0 |                          vvvvvv     vvvvvv
        -1 |~~~~~~~~~~~~~~~~~~~~~~~~~~~~~~~~vv!vv~~~~~~~~~~~~~~~~~~~~~~~~~~~~~~~
           +--------------------------------------------------------------------
            tank                                                   valve, 1000 m
    ^ highest  v lowest  = upper limit  - lower limit  ~ vapor pressure  ! breach

    """
}

test "a top under a peak still shows the peak, and its breach of a limit that's left off" {
  route = Route(Pipeline { ..textbook(), time_step_s: 0.5 })
  var run = calm_run(route)
  run.points[2].highest = 10.6
  expect plot(route, run, 6) == """
    Pressure in bar, closing in 3 s: too high at 1000 m
        11 |                                                                   !
        10 |                                                             ^^^^^^
         9 |                                                       ^^^^^^
         8 |                                                 ^^^^^^
         7 |                                           ^^^^^^
         6 |                                     ^^^^^^
         5 |^^^^^^^^^^^^^^^^^^^^^^^^^^^^^^^^^^^^^vvvvvvvvvvvvvvvvvvvvvvvvvvvvvvv
         4 |
         3 |
         2 |
         1 |--------------------------------------------------------------------
         0 |
        -1 |~~~~~~~~~~~~~~~~~~~~~~~~~~~~~~~~~~~~~~~~~~~~~~~~~~~~~~~~~~~~~~~~~~~~
           +--------------------------------------------------------------------
            tank                                                   valve, 1000 m
    ^ highest  v lowest  = upper limit  - lower limit  ~ vapor pressure  ! breach
    Limits above 6 bar aren't shown.

    """
}

test "either limit is drawn if it equals the top, and is left off a pascal above it" {
  route = Route(textbook())
  run = calm_run(route)
  (top, has_lower, has_upper): (Bar, Bool, Bool) =
    each((0.99999, false, false), (1, true, false), (9.99999, true, false), (10, true, true))
  rows = paint(route, run, top).rows
  expect rows.any(row => row.has('-')) == has_lower
  expect rows.any(row => row.has('=')) == has_upper
  expect plot(route, run, top).ends_with("! breach\n") == has_upper
}

test "a vapor pressure that's above the top and every peak is still drawn" {
  route = Route(textbook())
  run = Run { ..calm_run(route), vapor_pressure: each(5, 7) }
  rows = paint(route, run, 0.5).rows
  expect rows[rows.size - 1].has(if run.vapor_pressure == 5 { '!' } else { '~' })
}
