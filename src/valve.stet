// How far open a valve is at any time in its closing. closing.stet has that for each step of a run.
//
// An opening is the flow that would pass at the steady pressure, as a share of the steady flow. An
// ideal valve's shrinks at an even rate. A real valve travels evenly in each stage, and its opening
// follows from its curve and the fixed outlet just past it. Both of their losses go with the flow's
// square, so they act as one.
part proofs/valve

import ./pipeline { ClosingTimes, CurvePoint, FirstStage, GivenValve }
import ./roundoff

// Returns the share of an even movement that's still to be made at `time`.
fn share_left(time: F64, duration: F64) -> F64 {
  if time >= duration { 0.0 } else { 1.0 - time / duration }
}

pub proof fn share_left_never_grows(earlier: F64, later: F64, duration: F64) {
  require duration >= 0.0, 0.0 <= earlier <= later

  claim 0.0 <= share_left(later, duration) <= share_left(earlier, duration) <= 1.0
}

pub fn ideal_opening(time: F64, closing_time: F64) -> F64 { share_left(time, closing_time) }

// A real valve and its outlet.
pub type Valve {
  curve: List<CurvePoint>,  // It starts at 0%, whether or not that was listed.
  steady_kv: F64,           // That of the fully open valve and the outlet together.
  pub readonly first_stage: FirstStage?,
}
  claim is_whole_curve(@curve)
  claim @curve.last() is some(full) and 0.0 <= @steady_kv <= full.kv_m3_h
  claim if @first_stage is some(stage) {
    0.0 < stage.to_open_percent < 100.0 and 0.0 < stage.time_s < F64.infinity()
  }

pub spec fn is_whole_curve(curve: [CurvePoint]) -> Bool {
  curve.first() is some(shut)
    and shut.open_percent == 0.0
    and shut.kv_m3_h == 0.0
    and curve.last() is some(full)
    and full.open_percent == 100.0
    and 0.0 < full.kv_m3_h < F64.infinity()
    and every at in 1..curve.size {
      curve[at - 1].open_percent < curve[at].open_percent
        and curve[at - 1].kv_m3_h <= curve[at].kv_m3_h
    }
}

pub spec fn Valve.has_time_for(self, closing_time: F64) -> Bool {
  if @first_stage is some(stage) { stage.time_s < closing_time } else { closing_time >= 0.0 }
}

pub table Problem | message: LogLine {
  bad_percents    | "\"valve.curve\": open_percent must rise strictly, from 0 or more, to 100"
  bad_kvs         | "\"valve.curve\": kv_m3_h must be 0 at 0% open, never be negative or fall, and end above 0"
  stage_percent   | "\"valve.first_stage\": to_open_percent must be above 0 and below 100"
  stage_time      | "\"valve.first_stage\": time_s must be above 0 and below every closing time"
  too_small       | "the valve is too small to pass flow_l_s, even when it's fully open"
}

Problem is Shown {
  fn text(self) -> LogLine { @message }
}

fn whole_curve(listed: [CurvePoint]) -> List<CurvePoint> {
  claim if succeeds { is_whole_curve(result) }

  last = listed.last() else fail Problem.bad_percents
  var curve = copy listed
  if listed[0].open_percent != 0.0 {
    curve.insert(0, CurvePoint { open_percent: 0.0, kv_m3_h: 0.0 })
  }

  if last.open_percent != 100.0 { fail Problem.bad_percents }
  for at in 1..curve.size {
    if not curve[at - 1].open_percent < curve[at].open_percent { fail Problem.bad_percents }
    if not curve[at - 1].kv_m3_h <= curve[at].kv_m3_h { fail Problem.bad_kvs }
  }

  if curve[0].kv_m3_h != 0.0 or not 0.0 < last.kv_m3_h < F64.infinity() { fail Problem.bad_kvs }
  curve
}

fn check_stage(stage: FirstStage, closing_times: [F64]) {
  if not 0.0 < stage.to_open_percent < 100.0 { fail Problem.stage_percent }
  if not (stage.time_s > 0.0 and closing_times.all(time => stage.time_s < time)) {
    fail Problem.stage_time
  }
}

pub fn Valve.new(
  given: GivenValve,
  closing_times: ClosingTimes,
  flow_l_s: F64,
  steady_bar: F64,
) -> Valve {
  claim if succeeds {
    every time in closing_times { result.has_time_for(time) }
  }

  curve = whole_curve(given.curve)
  if given.first_stage is some(stage) { check_stage(stage, closing_times) }
  steady_kv = 3.6 * flow_l_s / steady_bar.sqrt()
  if not 0.0 <= steady_kv <= curve[curve.size - 1].kv_m3_h { fail Problem.too_small }
  Valve { curve, steady_kv, first_stage: given.first_stage }
}

// Goes a share of the way from `low` to `high`. Rounding mustn't make it miss `high`, or pass it.
fn between(low: F64, high: F64, share: F64) -> F64 {
  if share == 1.0 { high } else { min(low + (high - low) * share, high) }
}

fn share_of_way(low: F64, high: F64, value: F64) -> F64 { (value - low) / (high - low) }

fn Valve.full_kv(self) -> F64 { @curve[@curve.size - 1].kv_m3_h }

fn Valve.kv_at(self, percent: F64) -> F64 {
  next = 1 + @curve[1..].partition_point(point => point.open_percent <= percent)
  high = @curve.get(next) else return @full_kv()
  low = @curve[next - 1]
  between(low.kv_m3_h, high.kv_m3_h, share_of_way(low.open_percent, high.open_percent, percent))
}

// Returns what the valve alone would lose at the steady flow, as a share of the steady pressure.
fn Valve.loss(self, kv: F64) -> F64 {
  ratio = @steady_kv / kv
  ratio * ratio
}

fn Valve.opening_with(self, kv: F64) -> F64 {
  if kv == 0.0 { 0.0 } else { 1.0 / (1.0 + (@loss(kv) - @loss(@full_kv()))).sqrt() }
}

fn Valve.percent_at(self, time: F64, closing_time: F64) -> F64 {
  stage = @first_stage else return 100.0 * share_left(time, closing_time)
  if time < stage.time_s {
    between(stage.to_open_percent, 100.0, share_left(time, stage.time_s))
  } else {
    stage.to_open_percent * share_left(time - stage.time_s, closing_time - stage.time_s)
  }
}

pub fn Valve.opening(self, time: F64, closing_time: F64) -> F64 {
  claim never panics

  @opening_with(@kv_at(@percent_at(time, closing_time)))
}

pub proof fn starts_at_the_steady_flow(valve: Valve, closing_time: F64) {
  require closing_time > 0.0

  claim valve.opening(0.0, closing_time) == 1.0

  prove valve.percent_at(0.0, closing_time) == 100.0

  full_kv_passes_all(valve, valve.kv_at(valve.percent_at(0.0, closing_time)))
}

pub proof fn real_opening_never_grows(valve: Valve, earlier: F64, later: F64, closing_time: F64) {
  require valve.has_time_for(closing_time), 0.0 <= earlier <= later

  claim 0.0 <= valve.opening(later, closing_time) <= valve.opening(earlier, closing_time) <= 1.0

  less = valve.percent_at(later, closing_time)
  more = valve.percent_at(earlier, closing_time)
  percent_falls(valve, earlier, later, closing_time)
  kv_rises(valve, less, more)
  opening_rises(valve, valve.kv_at(less), valve.kv_at(more))
}

pub proof fn shuts_on_time(valve: Valve, time: F64, closing_time: F64) {
  require valve.has_time_for(closing_time), time >= closing_time

  claim valve.opening(time, closing_time) == 0.0

  prove valve.percent_at(time, closing_time) == 0.0

  kv_at_the_ends(valve, valve.percent_at(time, closing_time))
}

// Returns the most open position whose Kv is no more than this.
fn Valve.percent_with(self, kv: F64) -> F64 {
  next = @curve.partition_point(point => point.kv_m3_h <= kv)
  high = @curve.get(next) else return 100.0
  low = @curve[next - 1]
  between(low.open_percent, high.open_percent, share_of_way(low.kv_m3_h, high.kv_m3_h, kv))
}

// Returns where to hold the valve for the flow to settle at a share of the steady flow. `rise` is
// the pressure here with no flow, and so no friction, divided by the steady pressure.
pub fn Valve.percent_for_flow(self, share: F64, rise: F64) -> F64 {
  require 0.0 < share < 1.0

  loss = @loss(@full_kv()) + rise * (1.0 / (share * share) - 1.0)

  // A tie goes to the most open, however the floats were rounded.
  @percent_with(roundoff.just_over(@steady_kv / loss.sqrt()))
}
