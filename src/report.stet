// The report's tables and sentences.
import unicode
import ./grid { Grid }
import ./pipeline { Bar, Pipeline }
import ./roundoff
import ./route { Route }
import ./study { Study }
import ./sudden
import ./verdict { Run }
import ./workload { Workload }

// Writes a number to a few significant digits, with no exponent.
fn rounded(number: F64, digits: Int, rounding: Round = :half_up) -> Text {
  (mantissa, exponent) = number.decimal_digits() else return "{number}"
  extra = max("{mantissa.abs()}".size - digits, 0)
  kept = mantissa.mul_div(1, 10.pow(extra), rounding) else panic("dividing can't overflow")
  F64.from_decimal(kept, exponent + extra).without_exponent()
}

fn adjustment_text(fraction: F64) -> Text {
  claim if fraction.abs() < 1e-12 { result == "none" } else { result.ends_with("%") }

  if fraction.abs() < roundoff.share { return "none" }
  "{if fraction > 0.0 { "+" } else { "" }}{rounded(100.0 * fraction, 3)}%"
}

fn right_aligned(rows: [List<Text>], columns: Size) -> Text {
  unicode.format_table(rows, List.filled(columns, unicode.Align.right))
}

fn cell_rows(line: Pipeline, grid: Grid) -> List<List<Text>> {
  require grid.reaches.size == line.sections.size

  // Below the heading, every section has a row with its own cells and its own adjustment.
  claim result.size == 1 + line.sections.size
  claim every index, reach in grid.reaches {
    result[1 + index] is [number, _, count, _, _, adjustment]
      and number == "{index + 1}"
      and count == "{reach.cells}"
      and adjustment == adjustment_text(reach.adjustment)
  }

  var rows: List<List<Text>> = [["Section", "Length", "Cells", "Wave speed", "Used", "Adjustment"]]
  for index, section in line.sections {
    reach = grid.reaches[index]
    rows.push([
      "{index + 1}",
      "{section.length_m} m",
      "{reach.cells}",
      "{section.wave_speed_m_s} m/s",
      "{reach.wave_speed.to_fixed(1)} m/s",
      adjustment_text(reach.adjustment),
    ])
  }

  rows
}

// This is rounded down, so that giving it as time_step_s still gets a recommendation.
fn chosen_step(grid: Grid) -> Text { rounded(grid.longest_fine_step, 4, :floor) }

pub fn cells(line: Pipeline, grid: Grid) -> Text {
  step = if line.time_step_s is none { chosen_step(grid) } else { rounded(grid.time_step, 4) }
  "{right_aligned(cell_rows(line, grid), 6)}The time step is {step} s.\n"
}

// Says where a real valve starts to throttle, or nothing if none is described.
pub fn throttling(route: Route) -> Text {
  tenth = route.valve_percent_for_flow(0.9)?.to_fixed(1) else return ""
  half = route.valve_percent_for_flow(0.5)?.to_fixed(1) else return ""
  "The valve cuts the flow by a tenth at {tenth}% open, and by half at {half}%.\n"
}

// Says that a job will be slow, or returns none if it won't.
pub fn slow_notice(line: Pipeline, grid: Grid) -> Text? {
  work = Workload(line, grid)
  if not work.is_slow() { return none }

  millions = rounded(work.steps / 1e6, 2)
  "this will take a while: about {millions} million steps of {grid.point_count()} points. "
    + "A time_step_s above {chosen_step(grid)} is quicker, but gives only a rough look."
}

pub fn seconds(time: F64) -> Text { "{time.abs().without_exponent()} s" }

// Pressures are rounded outward, so that one that's past a limit never looks as if it's within it.
fn bar(pressure: Bar, rounding: Round) -> Text {
  hundredths = Hundredths.from_decimal(pressure, rounding) else panic("fewer places always fit")
  "{hundredths} bar"
}

type Hundredths = Decimal(2)

fn distance(route: Route, point: Size) -> Text { "{route.places[point].distance.to_fixed(0)} m" }

// Says that a run passes, or where each of its faults is worst.
pub fn outcome(route: Route, run: Run) -> Text {
  claim (result == "within limits") == verdict.is_acceptable(run)
  claim result.starts_with("VAPORIZES") == verdict.vaporizes(run)

  if run.passes() { return "within limits" }
  faults = run.faults()
  var parts = List<Text>()
  if faults.vaporizes is some(point) {
    parts.push("VAPORIZES at {distance(route, point)}")
  } else if faults.too_low is some(point) {
    parts.push("too low at {distance(route, point)}")
  }

  if faults.too_high is some(point) { parts.push("too high at {distance(route, point)}") }
  if faults.empties is some(point) { parts.push("air vessel empties at {distance(route, point)}") }
  parts.join(", ")
}

fn run_rows(study: Study) -> List<List<Text>> {
  // Below the heading, every run has a row with its own time and its own outcome.
  claim result.size == 1 + study.runs.size
  claim every index, run in study.runs {
    result[1 + index] is [time, _, _, _, _, words]
      and time == seconds(run.closing_time)
      and words == outcome(study.route, run)
  }

  var rows: List<List<Text>> = [["Closing", "Highest", "at", "Lowest", "at", "Result"]]
  for run in study.runs {
    peak = run.points.find_max_by(point => point.highest) else panic("a route has points")
    dip = run.points.find_min_by(point => point.lowest) else panic("a route has points")
    rows.push([
      seconds(run.closing_time),
      bar(run.points[peak].highest, :ceiling),
      distance(study.route, peak),
      bar(run.points[dip].lowest, :floor),
      distance(study.route, dip),
      outcome(study.route, run),
    ])
  }

  rows
}

pub fn runs(study: Study) -> Text {
  claim if any run in study.runs { verdict.vaporizes(run) } {
    result.ends_with("may be far higher.\n")
  }

  var text = right_aligned(run_rows(study), 5)
  if study.runs.any(run => run.faults().vaporizes is not none) {
    text.add("Where water vaporizes, the real pressures differ, and the peaks may be far higher.\n")
  }

  text
}

const rough_look =
  "Rough look only: time_step_s is coarse, and may miss peaks. Leave it out for a recommendation.\n"

const sudden_caution = "Caution: a closing this sudden can make brief peaks that the cells miss.\n"

const margin_caution =
  "Caution: this time only just passes, and a later or briefer peak could break a limit.\n"

const friction_caution =
  "Caution: with no friction the waves never die down, so a higher peak may come later.\n"

// Says how the valve has to move in the recommended time.
fn manner(line: Pipeline) -> Text {
  valve = line.valve else return "with the valve's opening shrinking at an even rate"
  stage = valve.first_stage else return "for the valve's whole travel at one speed"
  "including {seconds(stage.time_s)} to reach {stage.to_open_percent.without_exponent()}% open"
}

pub fn recommendation(study: Study) -> Text {
  claim match study.recommended {
    some(chosen) =>
      result.starts_with("Recommended closing time: {seconds(study.runs[chosen].closing_time)},")
    none => study.route.grid.is_coarse or result.starts_with("No tried closing time")
  }

  // A coarse step gets this line and no advice, and no other step gets it.
  claim (result == rough_look) == study.route.grid.is_coarse

  // A closing that the cells can't follow is never recommended without saying so.
  claim if study.recommended is some(chosen)
      and sudden.needs_caution(study.route, study.runs[chosen].closing_time) {
    result.contains(sudden_caution)
  }

  // That includes every sudden one, unless a vessel at the valve smooths it.
  claim if study.recommended is some(chosen)
      and study.route.line.sections.last() is some(last)
      and last.air_vessel is none
      and sudden.is_sudden_by_definition(study.route, study.runs[chosen].closing_time) {
    result.contains(sudden_caution)
  }

  // Nor is a time that only just passes, anywhere, or any time for a pipe with no friction.
  claim if study.recommended is some(chosen) and verdict.has_thin_margin(study.runs[chosen]) {
    result.contains(margin_caution)
  }

  claim if study.recommended is some(chosen) and verdict.nearly_empties(study.runs[chosen]) {
    result.contains(margin_caution)
  }

  claim if study.recommended is not none
      and (every section in study.route.line.sections { section.friction_factor == 0.0 }) {
    result.ends_with(friction_caution)
  }

  if study.route.grid.is_coarse { return rough_look }
  chosen = study.recommended else return "No tried closing time keeps the pipe within its limits.\n"
  run = study.runs[chosen]
  time = seconds(run.closing_time)
  var text = "Recommended closing time: {time}, {manner(study.route.line)}.\n"

  failures = study.longer_failures().map(longer => seconds(longer))
  if not failures.is_empty() {
    text.add("Caution: slower isn't always safer here. These fail: {failures.join(", ")}.\n")
  }

  if sudden.needs_caution(study.route, run.closing_time) { text.add(sudden_caution) }
  if run.only_just_passes() { text.add(margin_caution) }
  if study.route.line.sections.all(section => section.friction_factor == 0.0) {
    text.add(friction_caution)
  }

  text
}
