// Judges each run, and finds the shortest closing time that passes.
import ./pipeline { Bar }
import ./roundoff

// The pressures that one point had during a run.
pub data Point { lowest: Bar, highest: Bar }

// The pressures that one point is allowed.
pub data Limits { min_allowed: Bar, max_allowed: Bar }

// The most air that the vessel at a point held during a run, beside the room that it has.
pub data VesselUse { point: Size, most_air_l: F64, volume_l: F64 }

// The water vaporizes at or below `vapor_pressure`.
pub data Run {
  closing_time: F64,
  vapor_pressure: Bar,
  points: List<Point>,
  limits: Frozen<List<Limits>>,  // One for each point. The runs of a study all share them.
  vessels: List<VesselUse>,
} where limits.size == points.size

// Each field is the index of the point where that fault is worst, or none if no point has it.
pub data Faults {
  vaporizes: Size? = none,
  too_high: Size? = none,
  too_low: Size? = none,
  empties: Size? = none,
}

pub spec fn vaporizes(run: Run) -> Bool {
  any point in run.points { point.lowest <= run.vapor_pressure }
}

pub spec fn is_within_limits(run: Run) -> Bool {
  every at in 0..run.points.size {
    run.limits[at].min_allowed <= run.points[at].lowest
      and run.points[at].highest <= run.limits[at].max_allowed
  }
}

// A vessel that runs out of water lets its air into the pipe, and cushions nothing from then on.
pub spec fn keeps_its_air(run: Run) -> Bool {
  every vessel in run.vessels { vessel.most_air_l < vessel.volume_l }
}

pub spec fn is_acceptable(run: Run) -> Bool {
  is_within_limits(run) and not vaporizes(run) and keeps_its_air(run)
}

// Some point comes nearer than 5% of its own swing to either limit, or to the vapor pressure.
pub spec fn has_thin_margin(run: Run) -> Bool {
  any at, point in run.points {
    swing = point.highest.units - point.lowest.units
    100 * (run.limits[at].max_allowed.units - point.highest.units) < 5 * swing
      or 100 * (point.lowest.units - run.limits[at].min_allowed.units) < 5 * swing
      or 100 * (point.lowest.units - run.vapor_pressure.units) < 5 * swing
  }
}

// Some vessel's water falls below 5% of its volume, by more than rounding.
pub spec fn nearly_empties(run: Run) -> Bool {
  any vessel in run.vessels { 1.0 - vessel.most_air_l / vessel.volume_l < 0.05 - 1e-12 }
}

// This point's margin is the least, and no point nearer the tank has as little.
spec fn is_worst(worst: Int, count: Int, margin: fn(Int) -> Int) -> Bool {
  0 <= worst < count
    and (every at in 0..count { margin(worst) <= margin(at) })
    and (every at in 0..worst { margin(worst) < margin(at) })
}

// This vessel empties, and its most air is the largest share of its own volume among those that do.
// None that's nearer the tank ties with it.
spec fn is_emptiest(worst: Size, vessels: [VesselUse]) -> Bool {
  vessels.get(worst) is some(named)
    and not named.most_air_l < named.volume_l
    and every at, other in vessels {
      (share, named_share) = (other.most_air_l / other.volume_l, named.most_air_l / named.volume_l)
      other.most_air_l < other.volume_l
        or not (share > named_share or (share == named_share and at < worst))
    }
}

// Returns the index of the first point with the least margin, if that margin is negative.
inline fn worst_breach(count: Size, margin: fn(Int) -> i128) -> Size? {
  var worst: Size? = none, least: i128 = 0
  for at in 0..count {
    invariant (worst is none) == (least == 0) and least <= 0
    invariant (worst is none) == every earlier in 0..at { margin(earlier) >= 0 }
    invariant every earlier in 0..at { least <= margin(earlier) }
    invariant if worst is some(found) {
      found < at
        and least == margin(found)
        and every earlier in 0..found { least < margin(earlier) }
    }

    if margin(at) < least { (worst, least) = (at, margin(at)) }
  }

  worst
}

// Returns how far `a` is above `b`, in pascals.
fn difference(a: Bar, b: Bar) -> i128 { i128(a.units) - i128(b.units) }

pub fn Run.faults(self) -> Faults {
  claim (result.vaporizes is not none) == vaporizes(self)
  claim (result.too_high is none and result.too_low is none) == is_within_limits(self)
  claim (result.empties is none) == keeps_its_air(self)

  // Each fault is reported where it's worst.
  claim if result.vaporizes is some(worst) {
    is_worst(worst, @points.size, at => @points[at].lowest.units)
  }

  claim if result.too_high is some(worst) {
    is_worst(worst, @points.size, at => @limits[at].max_allowed.units - @points[at].highest.units)
  }

  claim if result.too_low is some(worst) {
    is_worst(worst, @points.size, at => @points[at].lowest.units - @limits[at].min_allowed.units)
  }

  claim if result.empties is some(point) {
    any worst, vessel in @vessels { vessel.point == point and is_emptiest(worst, @vessels) }
  }

  // A pressure may equal a limit, but water boils at the vapor pressure itself. So that margin is
  // measured from a pascal higher.
  one_pascal = 1
  emptied = @vessels.filter(vessel => not vessel.most_air_l < vessel.volume_l)
  Faults {
    vaporizes: worst_breach(
      @points.size,
      at => difference(@points[at].lowest, @vapor_pressure) - one_pascal,
    ),
    too_high: worst_breach(
      @points.size,
      at => difference(@limits[at].max_allowed, @points[at].highest),
    ),
    too_low: worst_breach(
      @points.size,
      at => difference(@points[at].lowest, @limits[at].min_allowed),
    ),
    empties: emptied.max_by(vessel => vessel.most_air_l / vessel.volume_l)?.point,
  }
}

pub fn Run.passes(self) -> Bool {
  claim result == is_acceptable(self)

  @faults() == Faults {}
}

// A rule of thumb for how much of a point's swing a run can miss. README.md has the figures.
const margin_percent = 5

// Another, for how much of a vessel should always be water.
const least_water_share = 0.05

// Whether a run that passes comes close to a limit, to the vapor pressure or to emptying a vessel.
pub fn Run.only_just_passes(self) -> Bool {
  claim result == (has_thin_margin(self) or nearly_empties(self))

  for at, point in @points {
    floor = max(@limits[at].min_allowed, @vapor_pressure)
    room = min(difference(@limits[at].max_allowed, point.highest), difference(point.lowest, floor))
    if 100 * room < margin_percent * difference(point.highest, point.lowest) { return true }
  }

  enough_water = least_water_share - roundoff.share
  @vessels.any(vessel => 1.0 - vessel.most_air_l / vessel.volume_l < enough_water)
}

// Returns the index of the shortest run that passes. The runs may be in any order.
pub fn shortest_passing(runs: [Run]) -> Size? {
  // The chosen run never bursts the pipe, falls below its limit, vaporizes the water or empties an
  // air vessel.
  claim if result is some(chosen) { chosen < runs.size and is_acceptable(runs[chosen]) }

  // No shorter time would have done, and none is chosen only if none would do.
  claim every run in runs {
    if is_acceptable(run) {
      result is some(chosen) and not run.closing_time < runs[chosen].closing_time
    }
  }

  var best: Size? = none
  for index, run in runs {
    if not run.passes() { continue }
    if best is some(chosen) and not run.closing_time < runs[chosen].closing_time { continue }
    best = index
  }

  best
}
