// The steps of a closing's claims.
part of closing

proof fn no_later_step_is_more_open(run: Closing, earlier: Int, later: Int) {
  require run.is_possible(), 0 <= earlier <= later <= Int.max_value()

  claim 0.0 <= run.opening(later) <= run.opening(earlier) <= 1.0

  (from, to) = (F64(earlier) * run.time_step, F64(later) * run.time_step)
  if later > 0 {
    start = if earlier > 0 { from } else { to }
    prove 0.0 <= start <= to
    match run.valve {
      some(real) => valve.real_opening_never_grows(real, start, to, run.closing_time)
      none => valve.share_left_never_grows(start, to, run.closing_time)
    }
  }
}

proof fn no_step_outfalls_its_stretch(run: Closing, from: Int, step: Int, to: Int) {
  require run.is_possible(), 0 <= from <= step < to <= Int.max_value()

  claim run.fall(step, step + 1) <= run.fall(from, to)

  no_later_step_is_more_open(run, from, step)
  no_later_step_is_more_open(run, step + 1, to)
  inner_gap_is_less(run.opening(to), run.opening(step + 1), run.opening(step), run.opening(from))
}

proof fn inner_gap_is_less(a: F64, b: F64, c: F64, d: F64) {
  require 0.0 <= a <= b <= 1.0, 0.0 <= c <= d <= 1.0

  claim c - b <= d - a
}
