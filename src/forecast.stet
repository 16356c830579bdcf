// Bounds the heads in a tile from the waves that enter it. For most of a run they're well within
// the extremes that have been recorded, and a tile is crossed in half the time if it records none.
import hint
import ./crossing { Block, Flow }
import ./span { Span, greater, in_every_lane, lesser }
import ./tiling { Row, Tile, columns, lanes, middle, side }

// Carries a span over any joints in a column, toward the middle. `gap` is the chosen flow's, there.
inline fn carry(edit span: Span, tile: Tile, column: Int, gap: Row) {
  if tile.joints[column] is some(joints) {
    hint.cold_path()
    for k in 0..lanes {
      shift = joints.inward_shift[k] * gap[k]
      span.low[k] = span.low[k].mul_add(joints.inward_ratio[k], shift)
      span.high[k] = span.high[k].mul_add(joints.inward_ratio[k], shift)
    }
  }
}

// Returns what the first waves to meet will differ by, just before the middle.
inline fn first_gap(block: Block, tile: Tile) -> Row {
  var gap = [0.0; lanes]
  if tile.joints[middle] is some(joints) {
    hint.cold_path()
    for k in 0..lanes {
      gap[k] = joints.before[k] * (block.forward[0][k] - joints.ratio[k] * block.backward[0][k])
    }
  } else {
    for k in 0..lanes { gap[k] = block.forward[0][k] - block.backward[0][k] }
  }

  gap
}

// `sums` has every sum that a crossing will make, on the scale of the tile's middle. The chosen
// flow's waves differ by at least `gap`, and the real ones differ from that by at most `spread`.
// Where there's no telling, `spread` is NaN.
pub data Forecast { sums: Span, gap: Row, spread: Row }

pub inline fn Forecast.flow(self) -> Flow {
  if in_every_lane(k => @gap[k] >= @spread[k]) { return :toward_valve }
  if in_every_lane(k => -@gap[k] >= @spread[k]) { :toward_tank } else { :unknown }
}

// The reasoning is in leeway.stet, and the chosen flow is that of the first waves to meet.
pub inline fn Forecast.new(block: Block, tile: Tile) -> Forecast {
  gap = first_gap(block, tile)
  var forward = Span { low: block.forward[middle], high: block.forward[middle] }
  var backward = Span { low: block.backward[middle], high: block.backward[middle] }
  for done in 0..middle {
    carry(edit forward, tile, done, gap)
    forward.widen(block.forward[middle - 1 - done])
    carry(edit backward, tile, columns - 1 - done, gap)
    backward.widen(block.backward[middle - 1 - done])
  }

  carry(edit backward, tile, middle, gap)
  var forecast = Forecast { sums: Span.empty(), gap, spread: gap }
  for k in 0..lanes {
    low = lesser(forward.low[k], backward.low[k] + gap[k])
    high = greater(forward.high[k], backward.high[k] + gap[k])
    spread = tile.leeways.lane(k).spread(high - low, gap[k])
    center = low + high - gap[k]
    forecast.sums.low[k] = center - spread
    forecast.sums.high[k] = center + spread
    forecast.gap[k] = gap[k] * tile.leeways.widest[k]
    forecast.spread[k] = spread
  }

  forecast
}

// Returns the sums that every one of a tile's nodes has already had, on the scale of its middle.
pub inline fn known(seen: [Span], tile: Tile) -> Span {
  require seen.size == columns

  no_gap = [0.0; lanes]
  var before = copy seen[0]
  var after = Span { low: [-F64.infinity(); lanes], high: [F64.infinity(); lanes] }
  for done in 0..middle {
    carry(edit before, tile, done, no_gap)
    before.narrow(seen[done + 1])
    carry(edit after, tile, columns - 1 - done, no_gap)
    after.narrow(seen[columns - 1 - done])
  }

  carry(edit after, tile, middle, no_gap)
  before.narrow(after)
  before
}
