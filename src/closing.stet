// The valve's opening at each step of one run.
import ./joints
import ./route { Route }
import ./valve { Valve }

// With no `valve`, the opening shrinks at an even rate.
pub type Closing { valve: Valve?, time_step: F64, closing_time: F64 }

pub fn Closing.new(route: Route, closing_time: F64) -> Closing {
  Closing { valve: route.valve, time_step: route.grid.time_step, closing_time }
}

// The flow is steady up to step 0.
pub inline fn Closing.opening(self, step: Int) -> F64 {
  if step <= 0 { return 1.0 }
  time = F64(step) * @time_step
  match @valve {
    some(real) => real.opening(time, @closing_time)
    none => joints.opening(time, @closing_time)
  }
}
