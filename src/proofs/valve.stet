// The steps of the valve's claims. Rounding keeps numbers in order, so each formula does too.
part of valve

proof fn between_rises(low: F64, high: F64, less: F64, more: F64) {
  require 0.0 <= low <= high < F64.infinity(), 0.0 <= less <= more <= 1.0

  claim low <= between(low, high, less) <= between(low, high, more) <= high

  prove 0.0 <= high - low <= high
  prove 0.0 <= (high - low) * less <= (high - low) * more
}

proof fn share_rises(low: F64, high: F64, less: F64, more: F64) {
  require 0.0 <= low <= less <= more < high <= 100.0

  claim 0.0 <= share_of_way(low, high, less) <= share_of_way(low, high, more) <= 1.0

  prove 0.0 < high - low <= 100.0
  prove 0.0 <= less - low <= more - low <= high - low
}

proof fn percent_falls(valve: Valve, earlier: F64, later: F64, closing_time: F64) {
  require valve.has_time_for(closing_time), 0.0 <= earlier <= later

  claim 0.0
    <= valve.percent_at(later, closing_time)
    <= valve.percent_at(earlier, closing_time)
    <= 100.0

  if valve.first_stage is some(stage) {
    turn = stage.time_s
    if later < turn {
      share_left_never_grows(earlier, later, turn)
      between_rises(
        stage.to_open_percent,
        100.0,
        share_left(later, turn),
        share_left(earlier, turn),
      )
    } else if earlier < turn {
      share_left_never_grows(earlier, earlier, turn)
      between_rises(stage.to_open_percent, 100.0, share_left(earlier, turn), 1.0)
      share_left_never_grows(0.0, later - turn, closing_time - turn)
    } else {
      share_left_never_grows(earlier - turn, later - turn, closing_time - turn)
    }
  } else {
    share_left_never_grows(earlier, later, closing_time)
  }
}

proof fn curve_is_in_order(curve: [CurvePoint], count: Int) {
  require is_whole_curve(curve), 0 <= count <= curve.size

  claim every later in 0..count {
    every earlier in 0..=later {
      curve[earlier].open_percent <= curve[later].open_percent
        and curve[earlier].kv_m3_h <= curve[later].kv_m3_h
    }
  }

  if count > 0 { curve_is_in_order(curve, count - 1) }
}

proof fn kv_rises_on_a_line(low: CurvePoint, high: CurvePoint, less: F64, more: F64) {
  require 0.0 <= low.open_percent <= less <= more < high.open_percent <= 100.0
  require 0.0 <= low.kv_m3_h <= high.kv_m3_h < F64.infinity()

  spec near = share_of_way(low.open_percent, high.open_percent, less)
  spec far = share_of_way(low.open_percent, high.open_percent, more)
  claim low.kv_m3_h
    <= between(low.kv_m3_h, high.kv_m3_h, near)
    <= between(low.kv_m3_h, high.kv_m3_h, far)
    <= high.kv_m3_h

  share_rises(low.open_percent, high.open_percent, less, more)
  between_rises(low.kv_m3_h, high.kv_m3_h, near, far)
}

proof fn kv_rises(valve: Valve, less: F64, more: F64) {
  require 0.0 <= less <= more

  claim 0.0 <= valve.kv_at(less) <= valve.kv_at(more) <= valve.full_kv()

  curve = valve.curve
  curve_is_in_order(curve, curve.size)
  first = 1 + curve[1..].partition_point(point => point.open_percent <= less)
  second = 1 + curve[1..].partition_point(point => point.open_percent <= more)
  prove 1 <= first <= second
  if first < curve.size {
    kv_rises_on_a_line(
      curve[first - 1],
      curve[first],
      less,
      if first == second { more } else { less },
    )
  }

  if second < curve.size {
    kv_rises_on_a_line(curve[second - 1], curve[second], more, more)
  }
}

proof fn loss_falls(valve: Valve, less: F64, more: F64) {
  require 0.0 < less <= more <= valve.full_kv()

  claim 0.0 <= valve.loss(more) <= valve.loss(less)

  small = valve.steady_kv / more
  large = valve.steady_kv / less
  prove 0.0 <= small <= large
  if large < F64.infinity() { prove small * small <= small * large <= large * large }
}

proof fn opening_rises(valve: Valve, less: F64, more: F64) {
  require 0.0 <= less <= more <= valve.full_kv()

  claim 0.0 <= valve.opening_with(less) <= valve.opening_with(more) <= 1.0

  prove 0.0 <= valve.steady_kv / valve.full_kv() <= 1.0
  prove 0.0 <= valve.loss(valve.full_kv()) <= 1.0

  if more > 0.0 { loss_falls(valve, more, valve.full_kv()) }
  if less > 0.0 { loss_falls(valve, less, more) }
}

proof fn kv_at_the_ends(valve: Valve, percent: F64) {
  require percent == 0.0 or percent == 100.0

  claim valve.kv_at(percent) == if percent == 0.0 { 0.0 } else { valve.full_kv() }

  curve = valve.curve
  curve_is_in_order(curve, curve.size)
  if percent == 0.0 {
    prove curve[1].open_percent > 0.0
    prove 1 + curve[1..].partition_point(point => point.open_percent <= percent) == 1
    prove share_of_way(curve[0].open_percent, curve[1].open_percent, percent) == 0.0
  }
}

proof fn full_kv_passes_all(valve: Valve, kv: F64) {
  require kv == valve.full_kv()

  claim valve.opening_with(kv) == 1.0

  prove identical(kv, valve.full_kv())
  prove 0.0 <= valve.steady_kv / kv <= 1.0
  prove 0.0 <= valve.loss(kv) <= 1.0
  prove valve.loss(kv) - valve.loss(valve.full_kv()) == 0.0
  prove 1.0 + (valve.loss(kv) - valve.loss(valve.full_kv())) == 1.0
}
