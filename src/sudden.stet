// What a sudden closing does between the points.
//
// A tank, a vessel or a joint echoes a wave, and near it the echo cancels some of that wave. So the
// wave is first felt in full at half its front's length from the section's end. If the valve shuts
// in under two steps, that spot is inside the end's cell, and on a slope it's worse off than either
// of the cell's points. `with_spots` makes up for that.
//
// A closing can be far slower than two steps, and still too sudden for the cells to follow. Nothing
// makes up for that, so `needs_caution` says when the user has to be told.
import ./closing { Closing }
import ./roundoff
import ./route { Route }
import ./surge { Surge }

// This is the owner's rule of thumb, as no step can catch every dip.
const steps_to_follow = 50.0

// A real valve may cut most of the flow in a moment of a long travel, so it's judged by how far its
// opening falls in one step. These match even closings of 50 steps, and of two.
const fall_to_follow = 0.02
const fall_at_once = 0.5

// A vessel smooths a front, so only the sections between the last one and the valve get it sharp.
fn first_sharp_section(route: Route) -> Size {
  claim every section in result..route.vessels.size { route.vessels[section] is none }
  claim result == 0 or route.vessels[result - 1] is not none

  last_vessel = route.vessels.find_last_where(vessel => vessel is not none) else return 0
  last_vessel + 1
}

// Returns how far that spot is from the end, in cells, or none if it's past the end's own cell.
fn spot_depth(route: Route, closing_time: F64) -> F64? {
  // A real valve is judged as a closing of 0 s is, just when it falls by over a half in some step.
  claim if route.line.valve is not none and Closing(route, closing_time).is_possible() {
    if falls_by_over(route, closing_time, 0.5) { result == 0.0 } else { result is none }
  }

  if route.line.valve is not none {
    return if Closing(route, closing_time).has_fall_over(fall_at_once) { 0.0 } else { none }
  }

  cells_in = closing_time / (2.0 * route.grid.time_step)
  if cells_in >= 1.0 { none } else { cells_in }
}

// Has each section's end answer for that spot too, which swings as far as the end's neighbor does.
pub fn with_spots(route: Route, closing_time: F64, followed: Surge) -> Surge {
  var widened = copy followed
  cells_in = spot_depth(route, closing_time) else return widened

  for section in first_sharp_section(route)..route.last_points.size {
    (first, last) = route.end_points(section)
    for (end, neighbor) in [(first, first + 1), (last, last - 1)] {
      // This turns the neighbor's head into one that gives the spot's pressure at the end's height.
      steady_gap = route.steady_pressure_head(end) - route.steady_pressure_head(neighbor)
      shift =
        (1.0 - cells_in) * steady_gap + route.places[end].height - route.places[neighbor].height
      widened.lowest[end] = min(widened.lowest[end], followed.lowest[neighbor] + shift)
      widened.highest[end] = max(widened.highest[end], followed.highest[neighbor] + shift)
    }
  }

  widened
}

// In some one step, the opening falls by more than this share of the steady flow.
spec fn falls_by_over(route: Route, closing_time: F64, share: F64) -> Bool {
  any step in 0..Int.max_value() { Closing(route, closing_time).fall(step, step + 1) > share }
}

// An ideal valve takes under 50 steps, by more than rounding, or a real one's opening falls by over
// a fiftieth in some step, however long its travel takes.
pub spec fn is_sudden_by_definition(route: Route, closing_time: F64) -> Bool {
  if route.line.valve is none {
    closing_time < 50.0 * (1.0 - 1e-12) * route.grid.time_step
  } else {
    falls_by_over(route, closing_time, 0.02)
  }
}

// Whether a closing is too quick for the cells to follow, even with its spots. A vessel echoes its
// front as spikes that are briefer than a step, and its spot may be between two inner points.
fn is_sudden(route: Route, closing_time: F64) -> Bool {
  claim if Closing(route, closing_time).is_possible() {
    result == is_sudden_by_definition(route, closing_time)
  }

  if route.line.valve is none {
    closing_time < roundoff.just_under(steps_to_follow) * route.grid.time_step
  } else {
    Closing(route, closing_time).has_fall_over(fall_to_follow)
  }
}

fn has_vessel_at_valve(route: Route) -> Bool { route.vessels[route.vessels.size - 1] is not none }

// A vessel at the valve smooths the front before it enters any section, so the cells can follow it.
pub fn needs_caution(route: Route, closing_time: F64) -> Bool {
  is_sudden(route, closing_time) and not has_vessel_at_valve(route)
}
