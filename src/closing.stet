// The valve's opening at each step of one run.
part proofs/closing

import ./route { Route }
import ./valve { Valve }

// `valve` is none for an ideal one.
pub type Closing { valve: Valve?, time_step: F64, closing_time: F64 }

// This is true of every time on a route's list.
pub spec fn Closing.is_possible(self) -> Bool {
  @time_step >= 0.0
    and @closing_time >= 0.0
    and if @valve is some(real) { real.has_time_for(@closing_time) }
}

pub fn Closing.new(route: Route, closing_time: F64) -> Closing {
  claim if any time in route.line.closing_times_s { closing_time == time } { result.is_possible() }

  Closing { valve: route.valve, time_step: route.grid.time_step, closing_time }
}

// The flow is steady up to step 0.
pub inline fn Closing.opening(self, step: Int) -> F64 {
  if step <= 0 { return 1.0 }
  time = F64(step) * @time_step
  match @valve {
    some(real) => real.opening(time, @closing_time)
    none => valve.ideal_opening(time, @closing_time)
  }
}

// In every run, the valve starts at the steady flow, never opens, and is shut by the closing time.
pub proof fn every_run_closes(route: Route, index: Size, earlier: Int, later: Int) {
  require index < route.line.closing_times_s.size, 0 <= earlier < later

  spec closing_time = route.line.closing_times_s[index]
  spec run = Closing(route, closing_time)
  claim run.opening(0) == 1.0
  claim 0.0 <= run.opening(later) <= run.opening(earlier)
  claim if F64(later) * route.grid.time_step >= closing_time { run.opening(later) == 0.0 }

  no_later_step_is_more_open(run, earlier, later)
  time = F64(later) * route.grid.time_step
  if route.valve is some(real) and time >= closing_time {
    valve.shuts_on_time(real, time, closing_time)
  }
}

pub fn Closing.fall(self, from: Int, to: Int) -> F64 { @opening(from) - @opening(to) }

// The opening never grows, so this can pass over any stretch in which it falls too little in all.
fn Closing.has_fall_between(self, share: F64, from: Int, to: Int) -> Bool {
  require 0 <= from < to

  claim if @is_possible() {
    result == any step in from..to { @fall(step, step + 1) > share }
  }

  prove every step in from..to {
    if @is_possible() { @fall(step, step + 1) <= @fall(from, to) }
  } by {
    no_step_outfalls_its_stretch(self, from, step, to)
  }

  if not @fall(from, to) > share { return false }
  if to - from == 1 { return true }
  middle = from + (to - from) / 2
  @has_fall_between(share, from, middle) or @has_fall_between(share, middle, to)
}

// Whether the opening falls by more than `share` in any one step.
pub fn Closing.has_fall_over(self, share: F64) -> Bool {
  claim if @is_possible() {
    result == any step in 0..Int.max_value() { @fall(step, step + 1) > share }
  }

  @has_fall_between(share, 0, Int.max_value())
}
