// Divides a pipeline into cells that a wave crosses in exactly one time step.
import math { pi, tau }
import ./pipeline { Pipeline, Section }
import ./roundoff
import ./water { gravity }

// What a time step that we choose has to achieve.
const wanted_cells = 500.0
const wanted_adjustment = 0.01
const wanted_friction_per_step = 0.01
const wanted_steps_per_response = 2.0

// If friction takes a larger share of the flow than this in one step, the method is unstable.
const max_friction_per_step = 0.5

// A given step that changes a wave speed by more than this is coarse. It's above what we want,
// since printing a chosen step rounds it down by up to 0.1%.
const max_fine_adjustment = 0.012

pub type Cells = Size where it >= 1

// A section in cells. It has a point at each end of each cell, so a joint has one on either side.
pub data Reach {
  cells: Cells,
  wave_speed: F64,  // After it's been adjusted to suit the cells.
  adjustment: F64,  // As a fraction of the given wave speed.
  impedance: F64,   // The head that it takes to change the flow by 1 m³/s at once.
  resistance: F64,  // One cell's loss of head, divided by the square of the flow.
}

pub data Grid {
  time_step: F64,
  longest_fine_step: F64,  // The one that we'd choose, and its rounding error.
  is_coarse: Bool,         // A given step is longer than that, or changes a wave speed too much.
  slowest_swing: F64,      // In seconds.
  reaches: List<Reach>,
}

pub table Problem | message: LogLine {
  too_many_cells  | "the sections need more cells than can be counted"
  unstable_step   | "time_step_s is too long for the friction in this pipe"
}

Problem is Shown {
  fn text(self) -> LogLine { @message }
}

pub fn area(section: Section) -> F64 { pi / 4.0 * (section.diameter_mm / 1000.0).powi(2) }

// Returns the steady flow in m³/s.
pub fn flow(line: Pipeline) -> F64 { line.flow_l_s / 1000.0 }

fn travel_time(section: Section) -> F64 { section.length_m / section.wave_speed_m_s }

// Returns the largest share of the steady flow that friction takes in a second, in any section.
fn friction_rate(line: Pipeline) -> F64 {
  rates = line.sections.map(section => {
    section.friction_factor * flow(line) / area(section) / (2.0 * section.diameter_mm / 1000.0)
  })

  rates.max() else panic("a pipeline has a section")
}

fn impedance(section: Section, wave_speed: F64) -> F64 { wave_speed / (gravity * area(section)) }

// Returns the water that a section's vessel takes in for each meter that the head rises, near rest.
fn vessel_capacity(line: Pipeline, section: Section) -> F64? {
  vessel = try section.air_vessel
  pressure = line.tank.water_level_m - section.end_height_m + water.to_meters(line.air_pressure_bar)
  vessel.air_l / 1000.0 / (vessel.gas_exponent * pressure)
}

// Returns 1 over the time that the quickest air vessel takes to respond to a wave, or 0 if there's
// none.
fn response_rate(line: Pipeline) -> F64 {
  var fastest = 0.0
  for index, section in line.sections {
    capacity = vessel_capacity(line, section) else continue
    pipes = line.sections[index..].first_items(2)
    fastest = max(fastest, pipes.sum(pipe => 1.0 / impedance(pipe, pipe.wave_speed_m_s)) / capacity)
  }

  fastest
}

// Returns a time that's at least the period of the slowest small swing, by Dunkerley's rule: each
// place that can store water swings against the inertia of all the water between it and the tank.
fn slowest_swing(line: Pipeline, reaches: [Reach], time_step: F64) -> F64 {
  var inertia = 0.0, total = 0.0
  for index, reach in reaches {
    crossing = F64(reach.cells) * time_step
    own_inertia = crossing * reach.impedance
    total += crossing / reach.impedance * (inertia + own_inertia / 2.0)
    inertia += own_inertia
    if vessel_capacity(line, line.sections[index]) is some(capacity) { total += capacity * inertia }
  }

  tau * total.sqrt()
}

// The proofs about rounding need a range, and this is far wider than any real pipe's.
pub spec fn is_ordinary(number: F64) -> Bool { 1e-9 <= number <= 1e9 }

// At the reach's wave speed, a wave passes along the whole section in just one step for each cell,
// and the adjustment is how far that speed is from the given one.
pub spec fn fits(reach: Reach, section: Section, time_step: F64) -> Bool {
  if is_ordinary(section.length_m)
      and is_ordinary(section.wave_speed_m_s)
      and is_ordinary(time_step) {
    (F64(reach.cells) * time_step * reach.wave_speed - section.length_m).abs()
        <= 1e-14 * section.length_m
      and (section.wave_speed_m_s * (1.0 + reach.adjustment) - reach.wave_speed).abs()
        <= 1e-14 * (section.wave_speed_m_s + reach.wave_speed)
  }
}

// No wave speed is over 1.2% from the given one, by more than rounding.
pub spec fn keeps_wave_speeds(reaches: [Reach]) -> Bool {
  every reach in reaches { reach.adjustment.abs() <= 0.012 + 1e-12 }
}

fn divide(section: Section, time_step: F64) -> Reach {
  claim if succeeds { fits(result, section, time_step) }

  exact = travel_time(section) / time_step
  cells = max(exact.round(), 1.0).to_int(1, 1 << 40) else fail Problem.too_many_cells
  cell_length = section.length_m / F64(cells)
  wave_speed = cell_length / time_step
  diameter = section.diameter_mm / 1000.0
  Reach {
    cells,
    wave_speed,
    adjustment: wave_speed / section.wave_speed_m_s - 1.0,
    impedance: impedance(section, wave_speed),
    resistance: section.friction_factor * cell_length
      / (2.0 * gravity * diameter * area(section).powi(2)),
  }
}

// Gives the quickest section one more cell at a time, until the others fit too. They always do by
// the time that it has 51, as none is then rounded by as much as 1%.
fn choose_time_step(line: Pipeline) -> F64 {
  claim if succeeds { result >= 0.0 }
  claim if succeeds {
    every section in line.sections {
      divide(section, result) returns reach and reach.adjustment.abs() <= 0.01
    }
  }

  times = line.sections.map(section => travel_time(section))
  quickest = times.min() else panic("a pipeline has a section")
  steps_per_second = max(
    friction_rate(line) / wanted_friction_per_step,
    response_rate(line) * wanted_steps_per_response,
  )
  needed = max(wanted_cells * (quickest / times.sum()), quickest * steps_per_second)

  var cells = max(needed.ceil(), 1.0).to_int(1, 1 << 40) else fail Problem.too_many_cells
  loop {
    time_step = quickest / F64(cells)
    reaches = line.sections.map(section => divide(section, time_step))
    if reaches.all(reach => reach.adjustment.abs() <= wanted_adjustment) { return time_step }
    if cells > 51 { fail Problem.too_many_cells }  // The numbers are too extreme for a float.
    cells += 1
  }
}

pub fn Grid.new(line: Pipeline) -> Grid {
  claim if succeeds {
    result.reaches.size == line.sections.size and result.time_step >= 0.0
  }

  // Each section has a whole number of cells, and its reach has any change to its wave speed.
  claim if succeeds {
    every index, section in line.sections { fits(result.reaches[index], section, result.time_step) }
  }

  // A given time step is obeyed, and one that we choose changes no wave speed by over 1%.
  claim if succeeds {
    match line.time_step_s {
      some(given) => result.time_step == given
      none => every reach in result.reaches { reach.adjustment.abs() <= 0.01 }
    }
  }

  // A step is coarse just when it's given, and is longer than we'd choose by more than rounding or
  // changes some wave speed by over 1.2%.
  claim if succeeds {
    choose_time_step(line) returns ours
      and result.is_coarse
        == (line.time_step_s is some(given)
          and (given > ours * (1.0 + 1e-12) or not keeps_wave_speeds(result.reaches)))
  }

  chosen = choose_time_step(line)

  // Floats can make a chosen step of 0.00012 s a hair shorter, and giving 0.00012 isn't coarse.
  longest_fine_step = roundoff.just_over(chosen)
  time_step = line.time_step_s else chosen
  if time_step * friction_rate(line) > max_friction_per_step { fail Problem.unstable_step }
  reaches = line.sections.map(section => divide(section, time_step))
  is_true_to_speed =
    reaches.all(reach => reach.adjustment.abs() <= max_fine_adjustment + roundoff.share)
  Grid {
    time_step,
    longest_fine_step,
    is_coarse: time_step > longest_fine_step or not is_true_to_speed,
    slowest_swing: slowest_swing(line, reaches, time_step),
    reaches,
  }
}

pub fn Grid.point_count(self) -> Int { @reaches.sum(reach => reach.cells + 1) }
