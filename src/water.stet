// The properties of water. A head is a height in meters, to which water would rise in an open tube.
import ./pipeline { Bar, Celsius }

pub const gravity = 9.80665
const density = 1000.0  // Warm water is lighter, so this errs toward a larger surge.
const meters_per_bar = 1e5 / (density * gravity)

pub fn to_bar(meters: F64) -> F64 { meters / meters_per_bar }

// Returns the pressure under a column of water, or none if that's too large a number.
pub fn pressure_under(meters: F64) -> Bar? { Bar.from_float(to_bar(meters), :half_even) }

pub fn to_float(pressure: Bar) -> F64 { F64(pressure.units) / 1e5 }

pub fn to_meters(pressure: Bar) -> F64 { to_float(pressure) * meters_per_bar }

// Returns the absolute pressure at which water boils, by Buck's formula.
pub fn vapor_pressure(celsius: Celsius) -> Bar {
  bar = 0.0061121 * ((18.678 - celsius / 234.5) * celsius / (257.14 + celsius)).exp()
  Bar.from_float(bar, :up) else panic("from 0 to 100 degrees, it's about 1 bar at most")
}

expect pressure_under(100.0) == 9.80665
expect pressure_under(F64.nan()) is none
expect vapor_pressure(20.0) == 0.02339  // The formula gives 2,338.3 Pa, and up is the safe side.

test "vapor pressures agree with the steam tables" {
  (celsius, bar) = each((0.0, 0.00611), (20.0, 0.02339), (60.0, 0.19946), (100.0, 1.01418))
  expect to_float(vapor_pressure(celsius)).is_near(bar, 0.002 * bar)
}
