// What happens at the end of a section, where its forward wave meets whatever comes next.

// What's past the end of a section.
pub type Beyond =
  // The next section, whose backward wave is arriving.
  | pipe(wave: F64, impedance: F64)
  // The valve. It passes `coefficient` times the root of the head above `height`, and nothing back.
  | valve(coefficient: F64, height: F64)

// `wave` and `impedance` belong to the section that ends here.
pub data Joint { wave: F64, impedance: F64, beyond: Beyond }

// Returns the head at which as much water leaves the joint as arrives.
pub fn Joint.balanced_head(self) -> F64 {
  match @beyond {
    :pipe(wave, impedance) => (@wave * impedance + wave * @impedance) / (@impedance + impedance)
    :valve(coefficient, height) => {
      available = @wave - height
      if available <= 0.0 or coefficient == 0.0 { return @wave }

      // This form of the quadratic's root keeps its digits however wide the valve is.
      half = 0.5 * @impedance * coefficient
      root = available / (half + (half * half + available).sqrt())
      height + root * root
    }
  }
}

// Returns how much more water arrives than leaves at this head, in m³/s.
pub fn Joint.surplus(self, head: F64) -> F64 {
  leaving = match @beyond {
    :pipe(wave, impedance) => (head - wave) / impedance
    :valve(coefficient, height) => coefficient * max(head - height, 0.0).sqrt()
  }

  (@wave - head) / @impedance - leaving
}

// Returns how fast `surplus` changes with the head, which is always downward.
pub fn Joint.surplus_slope(self, head: F64) -> F64 {
  leaving = match @beyond {
    :pipe(_, impedance) => 1.0 / impedance
    :valve(coefficient, height) if head > height => 0.5 * coefficient / (head - height).sqrt()
    :valve(_, _) => 0.0
  }

  -1.0 / @impedance - leaving
}

// A `surplus` that's `inflow - conductance * head`.
pub data Linear { inflow: F64, conductance: F64 }

// Returns `surplus` as a straight line, which it is anywhere but at an open valve.
pub inline fn Joint.linear(self) -> Linear? {
  own = 1.0 / @impedance
  match @beyond {
    :pipe(wave, impedance) => {
      other = 1.0 / impedance
      Linear { inflow: @wave.mul_add(own, wave * other), conductance: own + other }
    }
    :valve(coefficient, _) if coefficient == 0.0 => Linear { inflow: @wave * own, conductance: own }
    :valve(_, _) => none
  }
}

test "no water is lost or made at a joint" (wave: i8, other: i8, size: u8, is_valve: Bool) {
  beyond: Beyond = if is_valve {
    :valve(F64(size) / 1000.0, F64(other))
  } else {
    :pipe(F64(other), 100.0 + 20.0 * F64(size))
  }

  joint = Joint { wave: F64(wave), impedance: 900.0, beyond }
  expect joint.surplus(joint.balanced_head()).is_near(0.0, 1e-10)
}
