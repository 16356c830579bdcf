// Descriptions that several modules' tests share.
import random
import ./pipeline { AirVessel, Bar, CurvePoint, FirstStage, GivenValve, Pipeline, Section, Tank }

// A level pipe with no friction, whose answers can be worked out by hand. Water moves at 1 m/s
// under a head of 150 m, and a wave takes 1 s to pass along its 20 cells.
pub const textbook_json = """
  \{
    "tank": \{ "water_level_m": 150, "outlet_height_m": 0 },
    "sections": [
      \{ "length_m": 1000, "diameter_mm": 200, "end_height_m": 0,
        "wave_speed_m_s": 1000, "friction_factor": 0, "max_pressure_bar": 20 }
    ],
    "flow_l_s": 31.41592654,
    "closing_times_s": [8, 0, 4],
    "time_step_s": 0.05
  }
  """

pub fn textbook() -> Pipeline { pipeline.parse(textbook_json) }

// The textbook's own step is coarse, and gives only a rough look. This one gets a recommendation.
pub fn fine_textbook() -> Pipeline { Pipeline { ..textbook(), time_step_s: 0.002 } }

// Under this tank, shutting the textbook's pipe at once vaporizes its water.
pub const low_tank = Tank { water_level_m: 50.0, outlet_height_m: 0.0 }

pub const village_json: Str = embed "../examples/village.json"
pub const village_with_valve_json: Str = embed "../examples/village_with_valve.json"

pub fn village() -> Pipeline { pipeline.parse(village_json) }

// Takes an upper limit for each of the village's three sections.
pub fn village_with_limits(limits: [Bar]) -> Pipeline {
  var line = village()
  for index, limit in limits { line.sections[index].max_pressure_bar = limit }
  line
}

// Its water is at 80 °C, and its limits are so wide that only vapor fails a run.
pub fn hot_village() -> Pipeline {
  var line = Pipeline { ..village_with_limits([40, 40, 40]), water_temperature_c: 80.0 }
  for edit section in line.sections { section.min_pressure_bar = -1 }
  line
}

// This job is announced as slow, and is too long for a test to finish.
pub fn slow_village() -> Pipeline { Pipeline { ..village(), time_step_s: 0.0002 } }

// Its sections are too short for their heights, so it's refused.
pub fn village_in_kilometers() -> Pipeline {
  var line = village()
  for edit section in line.sections { section.length_m /= 1000.0 }
  line
}

// A section of ordinary pipe, for a test that lays a main of its own.
pub fn pipe(
  length_m: F64,
  end_height_m: F64 = 0.0,
  diameter_mm: F64 = 200.0,
  min_bar: Bar = 0,
  max_bar: Bar = 16,
) -> Section {
  Section {
    length_m,
    diameter_mm,
    end_height_m,
    wave_speed_m_s: 1000.0,
    friction_factor: 0.02,
    max_pressure_bar: max_bar,
    min_pressure_bar: min_bar,
  }
}

// Each point is a percent and its Kv.
pub fn with_curve(points: [(F64, F64)]) -> GivenValve {
  GivenValve {
    curve: points.map(((open_percent, kv_m3_h)) => CurvePoint { open_percent, kv_m3_h }),
  }
}

pub fn gate() -> GivenValve {
  with_curve([(10.0, 130.0), (25.0, 390.0), (50.0, 1100.0), (75.0, 3100.0), (100.0, 5000.0)])
}

pub fn gate_at_two_speeds() -> GivenValve {
  GivenValve { ..gate(), first_stage: FirstStage { time_s: 5.0, to_open_percent: 10.0 } }
}

// Its Kv is less at 75% open than at 50%, so it's refused.
pub fn gate_with_falling_curve() -> GivenValve {
  var valve = gate()
  valve.curve[3].kv_m3_h = 1000.0
  valve
}

// The makings of a generated valve, whose curve may have flat parts and cliffs anywhere.
pub data ValveShape { pieces: Pieces, stage: StageShape? }
pub data StageShape { time: u8, percent: u8 }
pub data Piece { width: u8, rise: u8? }
pub type Pieces = List<Piece> where 1 <= it.size <= 6

pub fn ValveShape.valve(self, closing_time: F64) -> GivenValve {
  whole = @pieces.sum(piece => 1 + Int(piece.width))
  var points = List<(F64, F64)>(), done = 0, kv = 0.0
  for piece in @pieces {
    done += 1 + Int(piece.width)
    kv += F64(piece.rise else 0).powi(2) / 8.0
    if done == whole { kv = max(kv, 30.0) }  // Less could be too small for a generated pipeline.
    points.push((F64(100 * done) / F64(whole), kv))
  }

  var valve = with_curve(points)
  if @stage is some(stage) and closing_time > 0.0 {
    valve.first_stage = FirstStage {
      time_s: closing_time * (1.0 + F64(stage.time)) / 257.0,
      to_open_percent: 100.0 * (1.0 + F64(stage.percent)) / 257.0,
    }
  }

  valve
}

pub fn ValveShape.fitted_to(self, line: Pipeline, closing_time: F64) -> Pipeline {
  Pipeline { ..line, closing_times_s: [closing_time], valve: @valve(closing_time) }
}

// The makings of a generated section, which may be level, rough or very short.
pub data Shape { length: u8, diameter: u8, height: u8, wave_speed: u8, friction: u8, air: u8? }

fn Shape.section(self) -> Section {
  Section {
    length_m: 20.0 + 7.0 * F64(@length),
    diameter_mm: 150.0 + F64(@diameter),
    end_height_m: F64(@height) / 4.0,
    wave_speed_m_s: 300.0 + 4.0 * F64(@wave_speed),
    friction_factor: F64(@friction) / 10_000.0,
    max_pressure_bar: 20,
    air_vessel: @air.map(air => AirVessel { volume_l: 900.0, air_l: 40.0 + F64(air) }),
  }
}

pub type Shapes = List<Shape> where 1 <= it.size <= 4

pub fn generated(shapes: Shapes) -> Pipeline {
  var sections = shapes.map(shape => shape.section()), height = 0.0
  for edit section in sections {
    // One that can't reach its height would be refused, so it's made upright.
    height = section.end_height_m.clamp(height - section.length_m, height + section.length_m)
    section.end_height_m = height
  }

  Pipeline { ..textbook(), sections, flow_l_s: 15.0 }
}

// Draws a main of up to 24 sections and about 500 cells, as a real job has. That's several tiles,
// most of which can be skipped. Half of these mains have a sudden change of diameter, and a third
// have a vessel.
pub fn drawn_main(seed: u64) -> Pipeline {
  var rng = random.new(seed)
  count = 1 + rng.below(24)
  roughness = if rng.below(4) == 0 { 0.0 } else { 0.02 }
  var sections = List.filled_by(count, _ => Section {
    length_m: (1000.0 + 8000.0 * rng.float()) / F64(count),
    diameter_mm: 350.0 + 100.0 * rng.float(),
    end_height_m: 40.0 * rng.float(),
    wave_speed_m_s: 900.0 + 300.0 * rng.float(),
    friction_factor: roughness * (0.5 + rng.float()),
    max_pressure_bar: 20,
  })

  if rng.below(2) == 0 {
    sections[rng.below(count)].diameter_mm = 200.0 + 700.0 * rng.float()
  }

  if rng.below(3) == 0 {
    air_l = 50.0 + 500.0 * rng.float()
    sections[rng.below(count)].air_vessel = AirVessel { volume_l: 3000.0, air_l }
  }

  Pipeline {
    ..textbook(),
    sections,
    flow_l_s: 5.0 + 35.0 * rng.float(),
    closing_times_s: [30.0 * rng.float().powi(2)],
    time_step_s: 0.01,
  }
}

// Draws a main of about 40 cells, whose sections may be as steep as a tower's riser. Each is a
// whole number of cells long, so dividing the time step changes no wave speed.
pub fn steep_main(seed: u64) -> Pipeline {
  var rng = random.new(seed), height = 100.0
  var sections = List<Section>()
  for cells in [1 + rng.below(3), 1 + rng.below(8), 20 + rng.below(20)] {
    length_m = 10.0 * F64(cells)
    height -= min(length_m, 30.0) * (1.2 * rng.float() - 0.2)
    sections.push(Section {
      length_m,
      diameter_mm: 180.0 + 40.0 * rng.float(),
      end_height_m: height,
      wave_speed_m_s: 1000.0,
      friction_factor: 0.03,
      max_pressure_bar: 20,
    })
  }

  Pipeline {
    tank: Tank { water_level_m: 150.0, outlet_height_m: 100.0 },
    sections,
    flow_l_s: 3.0 + 4.0 * rng.float(),
    closing_times_s: [0.0],
    time_step_s: 0.01,
  }
}
