// The valve's opening at each step of one run.
import ./joints
import ./route { Route }
import ./valve { Valve }

// With no `valve`, the opening shrinks at an even rate.
pub type Closing { valve: Valve?, time_step: F64, closing_time: F64 }

pub fn Closing.new(route: Route, closing_time: F64) -> Closing {
  Closing { valve: route.valve, time_step: route.grid.time_step, closing_time }
}

// The flow is steady up to step 0.
pub inline fn Closing.opening(self, step: Int) -> F64 {
  if step <= 0 { return 1.0 }
  time = F64(step) * @time_step
  match @valve {
    some(real) => real.opening(time, @closing_time)
    none => joints.opening(time, @closing_time)
  }
}

// The opening never grows, so this can pass over any stretch in which it falls too little in all.
fn Closing.has_fall_between(self, share: F64, from: Int, to: Int) -> Bool {
  require 0 <= from < to

  if not @opening(from) - @opening(to) > share { return false }
  if to - from == 1 { return true }
  middle = from + (to - from) / 2
  @has_fall_between(share, from, middle) or @has_fall_between(share, middle, to)
}

// Whether the opening falls by more than `share` in any one step.
pub fn Closing.has_fall_over(self, share: F64) -> Bool {
  @has_fall_between(share, 0, Int.max_value())
}
