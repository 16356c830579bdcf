// The installer's description of a pipeline, as it's written in a JSON file.
import json { Json }

// A pressure, exact to one pascal. It's above that of the outside air, unless a name says
// otherwise.
pub type Bar = Decimal(5)

pub type Positive = F64 where it > 0.0, "must be above 0"
pub type NotNegative = F64 where it >= 0.0, "can't be negative"
pub type PositiveBar = Bar where it > 0, "must be above 0"
pub type AirPressure = PositiveBar where it <= 2, "is in bar, and must be at most 2"
pub type Celsius = F64 where 0.0 <= it <= 100.0, "must be 0 to 100"
pub type GasExponent = F64 where 1.0 <= it <= 1.4, "must be 1 to 1.4"
pub type Sections = List<Section> where it.size > 0, "can't be empty"
pub type ClosingTimes = List<NotNegative> where it.size > 0, "can't be empty"

// Water flows from the tank, through the sections in order, and out of a valve into open air.
pub data Pipeline {
  tank: Tank,
  sections: Sections,
  flow_l_s: Positive,  // The steady flow, before the valve starts to close.
  closing_times_s: ClosingTimes,
  water_temperature_c: Celsius = 20.0,
  air_pressure_bar: AirPressure = 1.01325,
  time_step_s: Positive? = none,
  valve: GivenValve? = none,
}

pub data Tank { water_level_m: F64, outlet_height_m: F64 }
  where water_level_m >= outlet_height_m, "has its water level below its outlet"

// A straight run of one kind of pipe, which starts at the height where the one before it ends.
pub data Section {
  length_m: Positive,
  diameter_mm: Positive,
  end_height_m: F64,
  wave_speed_m_s: Positive,
  friction_factor: NotNegative,  // Darcy's, which is four times Fanning's.
  max_pressure_bar: Bar,
  min_pressure_bar: Bar = 0,
  air_vessel: AirVessel? = none,  // It stands at the section's end.
} where min_pressure_bar < max_pressure_bar, "needs a max_pressure_bar above its min_pressure_bar"

// `air_l` is how much of it is air while the flow is steady.
pub data AirVessel { volume_l: Positive, air_l: Positive, gas_exponent: GasExponent = 1.2 }
  where air_l < volume_l, "needs a volume_l above its air_l"

// valve.stet checks its numbers.
pub data GivenValve { curve: List<CurvePoint>, first_stage: FirstStage? = none }

// At Q m³/h, the valve loses (Q/Kv)² bar.
pub data CurvePoint { open_percent: F64, kv_m3_h: F64 }

// The valve moves evenly to here, and then evenly to 0% in what's left of the closing time.
pub data FirstStage { time_s: F64, to_open_percent: F64 }

pub Pipeline is Json
pub Tank is Json
pub Section is Json
pub AirVessel is Json
pub GivenValve is Json
pub CurvePoint is Json
pub FirstStage is Json

// An unknown name is refused, since a misspelled limit would otherwise take its default.
pub fn parse(source: [u8]) -> Pipeline {
  json.decode_strict<Pipeline>(source, accepts_non_finite: false)
}
