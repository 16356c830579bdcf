import ./joints { Beyond }

fn vessel_with(air_l: F64) -> Vessel { Vessel(AirVessel { volume_l: 1e9, air_l }, 40.0, -10.0) }

// The energy of air that started at 50 m, and keeps PV^1.2 the same, is PV / 0.2.
fn energy(air: F64, air_l: F64) -> F64 { 50.0 * (air_l / 1000.0 / air).pow(1.2) * air / 0.2 }

test "the air gives up just the room that the water takes, and gains just the work that it does" (
  waves: List<i8>,
  size: u8,
  is_valve: Bool,
) {
  air_l = (10.0).powi(Int(size) % 9 - 3)  // From a bubble of 1 ml to a tank of 100 m³.
  var vessel = vessel_with(air_l)
  for wave in waves {
    beyond: Beyond = if is_valve { :valve(0.01, 0.0) } else { :pipe(40.0, 2000.0) }
    joint = Joint { wave: 3.0 * F64(wave), impedance: 900.0, beyond }
    before = copy vessel
    head = vessel.step(joint, 0.01)
    taken = 0.01 * joint.surplus(head)
    expect (before.air - vessel.air).is_near(taken, 1e-9)
    expect (energy(vessel.air, air_l) - energy(before.air, air_l)).is_near(
      (head + 10.0) * taken,
      1e-7,
    )
    expect vessel.most_air == max(before.most_air, vessel.air)
  }
}

test "the series give the search's answer, for any size of step" {
  given = AirVessel { volume_l: 1e9, air_l: each(0.1, 30.0, 2500.0), gas_exponent: each(1.0, 1.4) }
  beyond: Beyond = each(:pipe(40.0, 2000.0), :valve(0.0, 0.0), :valve(0.01, 0.0))
  for power in -40..16 {
    for sign in [-1.0, 1.0] {
      joint = Joint { wave: 40.0 + sign * (1.5).powi(power), impedance: 900.0, beyond }
      var quick = Vessel(given, 40.0, -10.0), searched = Vessel(given, 40.0, -10.0)
      expect quick.step(joint, 0.01).is_near(searched.step_by_search(joint, 0.01), 1e-9)
      expect (quick.air / searched.air).is_near(1.0, 1e-11)
      expect (quick.pressure / searched.pressure).is_near(1.0, 1e-11)
    }
  }
}

test "the air's pressure doesn't drift from its volume in a long run of small steps" {
  var vessel = vessel_with(100.0)
  for step in 0..100_000 {
    wave = 40.0 + 30.0 * (F64(step) / 900.0).sin()
    _ = vessel.step(Joint { wave, impedance: 900.0, beyond: :valve(0.0, 0.0) }, 0.01)
  }

  expect vessel.pressure.is_near(50.0 * (0.1 / vessel.air).pow(1.2), 1e-10)
}

test "a wave that isn't finite ends the search" {
  var vessel = vessel_with(10.0)
  wave = each(F64.nan(), F64.infinity(), -F64.infinity())
  expect not vessel.step(Joint { wave, impedance: 900.0, beyond: :valve(0.0, 0.0) }, 0.01)
    .is_finite()
}

expect Vessel(AirVessel { volume_l: 2.0, air_l: 1.0 }, 5.0, 5.0) fails InVacuum {}
