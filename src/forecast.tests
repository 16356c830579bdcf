import random
import ./pipeline { Pipeline, Section }
import ./route { Route }
import ./samples { textbook }
import ./tiling { Tiling }

// Returns a route of at least 250 cells, whose sections have up to `longest` each.
fn random_route(edit rng: random.Rng, longest: Int) -> Route {
  var sections = List<Section>(), cells = 0
  while cells < 250 {
    own_cells = 1 + rng.below(longest)
    cells += own_cells
    sections.push(Section {
      ..textbook().sections[0],
      length_m: (40.0 + 9.0 * rng.float()) * F64(own_cells),
      wave_speed_m_s: 900.0,
      diameter_mm: 300.0 + 80.0 * rng.float(),
      friction_factor: if rng.below(5) == 0 { 0.0 } else { 0.05 * rng.float() },
    })
  }

  Route(Pipeline { ..textbook(), sections })
}

fn section_before(tiles: Tiling, node: Int) -> Size {
  tiles.section_before(node) else panic("the tile is inside the pipe")
}

// The water around a tile. Each wave is off by `noise`, one way or the other, which is the worst
// case. Behind the first two waves to meet, the flow is larger by `surge`.
data Water { head: F64, flow: F64, noise: F64, surge: F64 = 0.0 }

fn Water.wave(self, edit rng: random.Rng, tiles: Tiling, cell_end: Int, direction: F64) -> F64 {
  section = section_before(tiles, cell_end)
  impedance = tiles.route.grid.reaches[section].impedance
  error = if rng.below(2) == 0 { @noise } else { -@noise }
  tiles.scale(section) * (@head + direction * impedance * @flow + error)
}

fn Water.block(self, edit rng: random.Rng, tiles: Tiling, tile: Tile) -> Block {
  var block = Block { forward: [[0.0; lanes]; side], backward: [[0.0; lanes]; side] }
  for i in 0..side {
    water = if i == 0 { self } else { Water { ..self, flow: @flow + @surge } }
    for lane in 0..lanes {
      block.forward[i][lane] = water.wave(edit rng, tiles, tile.node(middle - i, lane), 1.0)
      block.backward[i][lane] = water.wave(edit rng, tiles, tile.node(middle + i, lane) + 1, -1.0)
    }
  }

  block
}

// Returns what a column's sum is multiplied by, to put it on the scale of the middle.
fn to_middle(tiles: Tiling, tile: Tile, column: Int, lane: Int) -> F64 {
  scales = [middle, column].map(at => tiles.scale(section_before(tiles, tile.node(at, lane))))
  scales[0] / scales[1]
}

// Works out the bound in leeway.stet afresh for one lane, in meters, from the pipes and the waves
// themselves. Real waves stay well inside it, so a crossing wouldn't show that a forecast is short.
fn expect_within_bound(tiles: Tiling, tile: Tile, block: Block, lane: Int) {
  sections = List.filled_by(columns + 1, column => section_before(tiles, tile.node(column, lane)))
  scales = sections.map(section => tiles.scale(section))
  impedances = sections.map(section => tiles.route.grid.reaches[section].impedance)
  given = Forecast(block, tile)
  spread = given.spread[lane] / scales[middle]
  if spread.is_nan() { return }

  forward = List.filled_by(side, i => block.forward[i][lane] / scales[middle - i])
  backward = List.filled_by(side, i => block.backward[i][lane] / scales[side + i])
  flow = (forward[0] - backward[0]) / (impedances[middle] + impedances[side])
  var low = F64.infinity(), high = -F64.infinity()
  for i in 0..side {
    for rest in [
      forward[i] - impedances[middle - i] * flow,
      backward[i] + impedances[side + i] * flow,
    ] {
      (low, high) = (min(low, rest), max(high, rest))
    }
  }

  reflected = List.filled_by(columns, i => {
    (impedances[i + 1] - impedances[i]).abs() / (impedances[i + 1] + impedances[i])
  })

  gaps = impedances.map(impedance => 2.0 * impedance * flow.abs()).sorted_by(gap => gap)
  scale = scales.max() else panic("there are pipes")
  by_friction = F64(side) * scale * (4.0 * gaps[columns].powi(2) + 9.0 * spread * spread)
  expect high - low + 2.0 * reflected.sum() * spread + by_friction <= spread + 1e-9
  expect given.sums.low[lane] / scales[middle] <= low + high - spread + 1e-9
  expect given.sums.high[lane] / scales[middle] >= low + high + spread - 1e-9
  expect given.gap[lane].abs() / scales[middle] <= gaps[0] + 1e-9
}

// Crosses a random tile, checks its forecast, and returns the width of that in meters of head.
fn check_forecast(seed: u64, longest: Int, water: Water) -> List<F64> {
  var rng = random.new(seed)
  route = random_route(edit rng, longest)
  tiles = Tiling(route)
  tile = tiles.sweeps[rng.below(2)][1]
  var block = water.block(edit rng, tiles, tile), seen = [Span.empty(); columns]
  for lane in 0..lanes { expect_within_bound(tiles, tile, block, lane) }
  expected = Forecast(block, tile)
  sums = expected.sums
  var by_flow = copy block
  crossing.cross(edit by_flow, tile, edit seen, expected.flow(), records: false)
  crossing.cross(edit block, tile, edit seen, :unknown, records: true)
  expect by_flow == block
  had = known(seen, tile)
  List.filled_by(lanes, lane => {
    section = section_before(tiles, tile.node(middle, lane))
    rounding = 1e-10 * tiles.scale(section)
    for column in 0..columns {
      low = seen[column].low[lane] * to_middle(tiles, tile, column, lane)
      high = seen[column].high[lane] * to_middle(tiles, tile, column, lane)
      expect low - rounding <= had.low[lane] and had.high[lane] <= high + rounding
      expect sums.high[lane].is_nan()
        or (sums.low[lane] - rounding <= low and high <= sums.high[lane] + rounding)
    }

    0.5 * (sums.high[lane] - sums.low[lane]) / tiles.scale(section)
  })
}

test "no sum is outside its forecast, whatever the joints, the friction and the waves" {
  water = Water {
    head: 20.0,
    flow: each(0.0, 0.001, -0.002, -0.1, 3.0),
    noise: each(0.0, 0.5, 300.0),
  }

  longest = each(6, 40)
  for seed in 0..25 { _ = check_forecast(u64(seed), longest, water) }
}

test "nor is one in a generated tile" (seed: u64, longest: u8, head: i8, flow: i8, noise: u8) {
  water = Water { head: F64(head), flow: F64(flow) / 300.0, noise: F64(noise) / 20.0 }
  _ = check_forecast(seed, 1 + Int(longest), water)
}

test "nor is one where the waves are as wild as a forecast allows" {
  (seed, longest) = (u64(each(0..6)), each(25, 300))
  (flow, noise, surge) =
    each((0.01, 0.0, 0.0), (0.0, 1.0, 0.0), (0.0, 0.0, 0.01), (-0.01, 0.3, 0.02), (0.01, 1.0, 0.0))
  counts = List.filled_by(36, power => {
    size = (1.2).powi(power)
    water = Water { head: 20.0, flow: size * flow, noise: size * noise, surge: size * surge }
    check_forecast(seed, longest, water).count(width => not width.is_nan())
  })

  expect counts[35] < counts[0]  // The waves grew until some lanes had no forecast.
}

test "a forecast for smooth waves is close, even across a joint" {
  widths = check_forecast(u64(each(0..10)), 60, Water { head: 20.0, flow: 0.01, noise: 0.1 })
  expect widths.all(width => width < 1.5)
}

test "a flow that's well above the noise has a known direction" {
  (flow, direction) =
    each((0.01, Flow.toward_valve), (-0.01, Flow.toward_tank), (0.0, Flow.unknown))
  var rng = random.new(1)
  route = random_route(edit rng, 60)
  tiles = Tiling(route)
  block = Water { head: 20.0, flow, noise: 0.1 }.block(edit rng, tiles, tiles.sweeps[0][1])
  expect Forecast(block, tiles.sweeps[0][1]).flow() == direction
}
