// Bounds the heads in a tile from the waves that enter it. For most of a run they're well within
// the extremes that have been recorded, and a tile is crossed in half the time if it records none.
import hint
import ./crossing { Block, Flow, Sums }
import ./tiling { Row, Tile, columns, lanes, middle, side }

// A range of numbers in each lane.
pub data Span { low: Row, high: Row }

pub fn Span.empty() -> Span {
  Span { low: [F64.infinity(); lanes], high: [-F64.infinity(); lanes] }
}

// Tests every lane at once, with no branch for each.
inline fn in_every_lane(holds: fn(Int) -> Bool) -> Bool {
  var found: u32 = 0
  for k in 0..lanes {
    found |= if holds(k) { u32(1) << k } else { 0 }
  }

  found == (1 << lanes) - 1
}

// It's false if either has a NaN.
pub inline fn Span.is_within(self, outer: Span) -> Bool {
  in_every_lane(k => (outer.low[k] <= @low[k]) & (@high[k] <= outer.high[k]))
}

// Unlike min and max, each of these is a single instruction, as it doesn't pass on a NaN.
inline fn lesser(a: F64, b: F64) -> F64 {
  if a < b { a } else { b }
}

inline fn greater(a: F64, b: F64) -> F64 {
  if a > b { a } else { b }
}

inline fn Span.widen(edit self, row: Row) {
  for k in 0..lanes {
    @low[k] = lesser(@low[k], row[k])
    @high[k] = greater(@high[k], row[k])
  }
}

inline fn Span.narrow(edit self, low: Row, high: Row) {
  for k in 0..lanes {
    @low[k] = greater(@low[k], low[k])
    @high[k] = lesser(@high[k], high[k])
  }
}

// Carries a span over any joints in a column, toward the middle. `gap` is the chosen flow's, there.
inline fn Span.carry(edit self, tile: Tile, column: Int, gap: Row) {
  if tile.joints[column] is some(joints) {
    hint.cold_path()
    for k in 0..lanes {
      shift = joints.inward_shift[k] * gap[k]
      @low[k] = @low[k].mul_add(joints.inward_ratio[k], shift)
      @high[k] = @high[k].mul_add(joints.inward_ratio[k], shift)
    }
  }
}

// Returns what the first waves to meet will differ by, just before the middle.
inline fn first_gap(block: Block, tile: Tile) -> Row {
  var gap = [0.0; lanes]
  if tile.joints[middle] is some(joints) {
    hint.cold_path()
    for k in 0..lanes {
      gap[k] = joints.before[k] * (block.forward[0][k] - joints.ratio[k] * block.backward[0][k])
    }
  } else {
    for k in 0..lanes { gap[k] = block.forward[0][k] - block.backward[0][k] }
  }

  gap
}

// `sums` has every sum that a crossing will make, on the scale of the tile's middle. The chosen
// flow's waves differ by at least `gap`, and the real ones differ from that by at most `spread`.
// Where there's no telling, `spread` is NaN.
pub data Forecast { sums: Span, gap: Row, spread: Row }

pub inline fn Forecast.flow(self) -> Flow {
  if in_every_lane(k => @gap[k] >= @spread[k]) { return :toward_valve }
  if in_every_lane(k => -@gap[k] >= @spread[k]) { :toward_tank } else { :unknown }
}

// The reasoning is at `Leeway.new`, and the chosen flow is that of the first waves to meet.
pub inline fn Forecast.new(block: Block, tile: Tile) -> Forecast {
  gap = first_gap(block, tile)
  var forward = Span { low: block.forward[middle], high: block.forward[middle] }
  var backward = Span { low: block.backward[middle], high: block.backward[middle] }
  for done in 0..middle {
    forward.carry(tile, done, gap)
    forward.widen(block.forward[middle - 1 - done])
    backward.carry(tile, columns - 1 - done, gap)
    backward.widen(block.backward[middle - 1 - done])
  }

  backward.carry(tile, middle, gap)
  var forecast = Forecast { sums: Span.empty(), gap, spread: gap }
  for k in 0..lanes {
    low = lesser(forward.low[k], backward.low[k] + gap[k])
    high = greater(forward.high[k], backward.high[k] + gap[k])
    by_friction = tile.leeways.by_friction[k] * gap[k] * gap[k]
    wanted = tile.leeways.by_joints[k].mul_add(high - low, by_friction)
    spread = if wanted <= tile.leeways.most[k] { wanted } else { F64.nan() }
    center = low + high - gap[k]
    forecast.sums.low[k] = center - spread
    forecast.sums.high[k] = center + spread
    forecast.gap[k] = gap[k] * tile.leeways.widest[k]
    forecast.spread[k] = spread
  }

  forecast
}

// Returns the sums that every one of a tile's nodes has already had, on the scale of its middle.
pub inline fn known(seen: Sums, tile: Tile) -> Span {
  no_gap = [0.0; lanes]
  var before = Span { low: seen.lowest[0], high: seen.highest[0] }
  var after = Span { low: [-F64.infinity(); lanes], high: [F64.infinity(); lanes] }
  for done in 0..middle {
    before.carry(tile, done, no_gap)
    before.narrow(seen.lowest[done + 1], seen.highest[done + 1])
    after.carry(tile, columns - 1 - done, no_gap)
    after.narrow(seen.lowest[columns - 1 - done], seen.highest[columns - 1 - done])
  }

  after.carry(tile, middle, no_gap)
  before.narrow(after.low, after.high)
  before
}
