// The independent model, which checks the physics. It does the whole calculation slowly, in the
// textbook's heads and flows. It shares no code with the program, and solves joints by bisection.
import math { pi }
import ./pipeline { GivenValve, Pipeline, Section }

const g = 9.80665

type Pipe {
  section: Section,
  b: F64,
  r: F64,
  heads: List<F64>,
  flows: List<F64>,
  heights: List<F64>,
}

fn Pipe.plus(self, from: Int) -> F64 {
  @heads[from] + @b * @flows[from] - @r * @flows[from] * @flows[from].abs()
}

fn Pipe.minus(self, from: Int) -> F64 {
  @heads[from] - @b * @flows[from] + @r * @flows[from] * @flows[from].abs()
}

fn Pipe.last(self) -> Int { @heads.size - 1 }

fn steady_pipes(line: Pipeline, dt: F64) -> List<Pipe> {
  var pipes = List<Pipe>(), head = line.tank.water_level_m, height = line.tank.outlet_height_m
  q = line.flow_l_s / 1000.0
  for section in line.sections {
    // At a tie, such as 7.5 cells, either way is right, and the order of these divisions decides.
    n = max((section.length_m / section.wave_speed_m_s / dt).round(), 1.0)
    d = section.diameter_mm / 1000.0
    area = pi * d * d / 4.0
    loss = section.friction_factor * section.length_m / d * (q / area).powi(2) / (2.0 * g)
    size = 1 + (n.to_int() else panic("a test's pipe is small"))
    pipes.push(Pipe {
      section,
      b: section.length_m / (n * dt) / (g * area),
      r: loss / n / (q * q),
      heads: List.filled_by(size, i => head - loss * F64(i) / n),
      flows: List.filled(size, q),
      heights: List.filled_by(size, i => height + (section.end_height_m - height) * F64(i) / n),
    })

    head -= loss
    height = section.end_height_m
  }

  pipes
}

// Finds where a rising function crosses zero.
fn bisect(from: F64, to: F64, f: fn(F64) -> F64) -> F64 {
  var low = from, high = to
  for _ in 0..56 {
    middle = (low + high) / 2.0
    if f(middle) < 0.0 { low = middle } else { high = middle }
  }

  low
}

fn kv(valve: GivenValve, percent: F64) -> F64 {
  var x = 0.0, y = 0.0
  for point in valve.curve {
    if percent <= point.open_percent {
      return y + (percent - x) * (point.kv_m3_h - y) / (point.open_percent - x)
    }

    (x, y) = (point.open_percent, point.kv_m3_h)
  }

  panic("a curve ends at 100%")
}

// Returns the pressure at the valve in bar, while a share of the described flow runs steadily.
fn steady_bar(line: Pipeline, share: F64) -> F64 {
  friction = line.sections.sum(section => {
    d = section.diameter_mm / 1000.0
    speed = share * line.flow_l_s / 1000.0 / (pi * d * d / 4.0)
    section.friction_factor * section.length_m / d * speed * speed / (2.0 * g)
  })

  drop = line.tank.water_level_m - line.sections[line.sections.size - 1].end_height_m
  (drop - friction) * g / 100.0
}

// Returns the share of the described flow that the valve and its outlet pass at a pressure.
fn passed(line: Pipeline, valve: GivenValve, percent: F64, bar: F64) -> F64 {
  if percent <= 0.0 or kv(valve, percent) <= 0.0 { return 0.0 }
  q = line.flow_l_s * 3.6
  outlet_bar = steady_bar(line, 1.0) - (q / kv(valve, 100.0)).powi(2)
  (bar / (outlet_bar + (q / kv(valve, percent)).powi(2))).sqrt()
}

// Returns the share of the described flow that's left once the valve has been held at a position.
pub fn settled_flow(line: Pipeline, percent: F64) -> F64 {
  valve = line.valve else panic("only a real valve has positions")
  bisect(0.0, 1.0, share => share - passed(line, valve, percent, steady_bar(line, share)))
}

pub fn opening(line: Pipeline, closing_time: F64, time: F64) -> F64 {
  if time >= closing_time { return 0.0 }
  valve = line.valve else return 1.0 - time / closing_time
  percent = match valve.first_stage {
    none => 100.0 - 100.0 * time / closing_time
    some(first) if time <= first.time_s =>
      100.0 - (100.0 - first.to_open_percent) * time / first.time_s
    some(first) => first.to_open_percent * (closing_time - time) / (closing_time - first.time_s)
  }

  passed(line, valve, percent, steady_bar(line, 1.0))
}

// Returns each point's lowest and highest pressure in bar. The line has to give its time step.
pub fn pressures(line: Pipeline, closing_time: F64, steps: Int) -> List<(F64, F64)> {
  dt = line.time_step_s else panic("the model doesn't choose a time step")
  steady = steady_pipes(line, dt)
  atmosphere = F64(line.air_pressure_bar.units) / (1000.0 * g)
  var pipes = copy steady
  var airs = line.sections.map(section => (section.air_vessel?.air_l else 0.0) / 1000.0)
  var extremes = steady.flat_map(pipe => pipe.heads.map(head => (head, head)))
  for step in 1..=steps {
    before = copy pipes
    flow = opening(line, closing_time, F64(step) * dt) * line.flow_l_s / 1000.0
    pipes[0].flows[0] = (pipes[0].heads[0] - before[0].minus(1)) / before[0].b
    for s, pipe in before {
      for i in 1..pipe.last() {
        pipes[s].heads[i] = (pipe.plus(i - 1) + pipe.minus(i + 1)) / 2.0
        pipes[s].flows[i] = (pipe.plus(i - 1) - pipe.minus(i + 1)) / (2.0 * pipe.b)
      }

      end = End { before, at: s, steady_head: steady[s].heads[pipe.last()], flow }

      var head = bisect(-1e4, 1e4, h => end.outflow(h) - end.inflow(h))
      if pipe.section.air_vessel is not none {
        air = airs[s]
        airs[s] = bisect(0.0, 4.0 * air, next => {
          h = end.air_head(air, next, atmosphere)
          next - air + dt * (end.inflow(h) - end.outflow(h))
        })

        head = end.air_head(air, airs[s], atmosphere)
      }

      pipes[s].heads[pipe.last()] = head
      pipes[s].flows[pipe.last()] = end.inflow(head)
      if s + 1 < pipes.size {
        pipes[s + 1].heads[0] = head
        pipes[s + 1].flows[0] = end.outflow(head)
      }
    }

    for i, head in pipes.flat_map(pipe => copy pipe.heads) {
      extremes[i] = (min(extremes[i].0, head), max(extremes[i].1, head))
    }
  }

  heights = steady.flat_map(pipe => copy pipe.heights)
  List.filled_by(heights.size, i => {
    ((extremes[i].0 - heights[i]) * g / 100.0, (extremes[i].1 - heights[i]) * g / 100.0)
  })
}

// The end of one pipe. `flow` is what the valve would now pass at the steady head.
type End { before: [Pipe], at: Int, steady_head: F64, flow: F64 }

fn End.height(self) -> F64 { @before[@at].section.end_height_m }

fn End.inflow(self, head: F64) -> F64 {
  pipe = @before[@at]
  (pipe.plus(pipe.last() - 1) - head) / pipe.b
}

fn End.outflow(self, head: F64) -> F64 {
  if @before.get(@at + 1) is some(next) { return (head - next.minus(1)) / next.b }
  @flow * (max(head - @height(), 0.0) / (@steady_head - @height())).sqrt()
}

// Returns the mean head while the air goes from one volume to another, by Simpson's rule.
fn End.air_head(self, from: F64, to: F64, atmosphere: F64) -> F64 {
  vessel = @before[@at].section.air_vessel else panic("there's a vessel here")
  squeeze =
    [from, (from + to) / 2.0, to].map(air => (vessel.air_l / 1000.0 / air).pow(vessel.gas_exponent))
  vacuum = @height() - atmosphere
  vacuum + (@steady_head - vacuum) * (squeeze[0] + 4.0 * squeeze[1] + squeeze[2]) / 6.0
}
