// The waves in the whole pipe during one run, which advance by a sweep of tiles at a time.
import cpu/simd512
import ./crossing { Block }
import ./devices { Devices }
import ./forecast { Forecast }
import ./grid
import ./span { Span }
import ./tiling { Row, Tile, Tiling, columns, lanes, middle, point_of, side }
import ./vessel { Vessel }

const still = [[0.0; lanes]; side]  // The waves outside the pipe.

// The waves as the last sweep left them, which is all that the next one needs.
type Front {
  blocks: List<Block>,
  devices: Devices,
  turn: Int where 0 <= it <= 1 = 0,  // Which of the tiling's sweeps is next.
  first_step: Int = 1 - side,        // That sweep's. The waves that enter the first are all steady.
}

// What's been recorded for a block's two tiles, one in each sweep, whose columns overlap.
data Seen {
  sums: [Span; columns + side] = [Span.empty(); columns + side],
  known: [Span; 2] = [Span.empty(); 2],  // Sums that would be no new extreme at any node of a tile.
}

// Its methods have to be given the tiling that it was made from.
pub type Waves { front: Front, seen: List<Seen> }

// The most and the least head that each point has had, and the state of each vessel.
pub data Record { highest: List<F64>, lowest: List<F64>, vessels: List<Vessel?> }

pub data NotFinite {}

// Returns the steady wave that reaches a node. `direction` is 1 for a forward one, or else -1.
fn steady_wave(tiling: Tiling, node: Int, direction: F64) -> F64 {
  section = tiling.section_before(if direction > 0.0 { node } else { node + 1 }) else return 0.0
  route = tiling.route
  head = route.steady_heads[point_of(node, section)] - route.line.tank.water_level_m
  tiling.scale(section)
    * (head + direction * route.grid.reaches[section].impedance * grid.flow(route.line))
}

// Returns the waves that leave a tile while the flow is steady.
fn steady_block(tiling: Tiling, tile: Tile) -> Block {
  var block = Block { forward: still, backward: still }
  for i in 0..side {
    for lane in 0..lanes {
      block.forward[i][lane] = steady_wave(tiling, tile.node(columns - i, lane), 1.0)
      block.backward[i][lane] = steady_wave(tiling, tile.node(i - 1, lane), -1.0)
    }
  }

  block
}

pub fn Waves.new(tiling: Tiling, closing_time: F64) -> Waves {
  blocks = tiling.sweeps[1].map(tile => steady_block(tiling, tile))
  Waves {
    front: Front { blocks, devices: Devices(tiling.route, closing_time) },
    seen: List.filled(blocks.size, Seen {}),
  }
}

// Moves each forward wave into the next diamond toward the valve.
inline fn shift_forward(edit own: [Row; side], behind: [Row; side]) {
  for i in 0..side {
    row = copy own[i]
    for k in 0..lanes {
      own[i][k] = if k < 2 { behind[i][k + lanes - 2] } else { row[k - 2] }
    }
  }
}

// Moves each backward wave into the next diamond toward the tank.
inline fn shift_backward(edit own: [Row; side], ahead: [Row; side]) {
  for i in 0..side {
    row = copy own[i]
    for k in 0..lanes {
      own[i][k] = if k < lanes - 2 { row[k + 2] } else { ahead[i][k + 2 - lanes] }
    }
  }
}

// Gives a block the waves that enter its tile in this sweep.
inline fn Front.shift(edit self, index: Int) {
  if @turn == 0 and index > 0 {
    shift_forward(edit @blocks[index].forward, @blocks[index - 1].forward)
  } else if @turn == 0 {
    shift_forward(edit @blocks[index].forward, still)
  } else if index + 1 < @blocks.size {
    shift_backward(edit @blocks[index].backward, @blocks[index + 1].backward)
  } else {
    shift_backward(edit @blocks[index].backward, still)
  }
}

// Has `cross` take each block's waves across its tile. Each sweep runs against the waves that it
// shifts, which are then read before they're replaced. It also starts where the last sweep ended,
// with the blocks that are still in the cache.
inline fn Front.sweep(edit self, cross: fn(Int, edit Block, edit Devices)) {
  for count in 0..@blocks.size {
    index = if @turn == 0 { @blocks.size - 1 - count } else { count }
    @shift(index)
    cross(index, edit @blocks[index], edit @devices)
  }

  @turn = 1 - @turn
  @first_step += side
}

// Crosses a tile with as little work as its forecast allows. Each call here is its own machine
// code.
inline fn cross_quickly(edit block: Block, tile: Tile, edit seen: [Span], edit known: Span) {
  require seen.size == columns

  expected = Forecast(block, tile)
  if not expected.sums.is_within(known) {
    crossing.cross(edit block, tile, edit seen, :unknown, records: true)
    known = forecast.known(seen, tile)
    return
  }

  match expected.flow() {
    :toward_valve => crossing.cross(edit block, tile, edit seen, :toward_valve, records: false)
    :toward_tank => crossing.cross(edit block, tile, edit seen, :toward_tank, records: false)
    :unknown => crossing.cross(edit block, tile, edit seen, :unknown, records: false)
  }
}

// Makes every sweep that ends by `last_step`.
pub simd fn Waves.advance(edit self, tiling: Tiling, last_step: Int) {
  simd512.enable()
  while @front.first_step + columns <= last_step {
    (turn, first_step) = (@front.turn, @front.first_step)
    tiles = tiling.sweeps[turn]
    edit seen = @seen
    @front.sweep((index, edit block, edit devices) => {
      tile = tiles[index]
      edit own = seen[index]
      edit sums = own.sums[turn * side..turn * side + columns]
      if tile.has_vessel or (tile.has_valve and devices.is_valve_open(first_step)) {
        crossing.cross_with_devices(edit block, tile, edit sums, edit devices, first_step)
      } else {
        cross_quickly(edit block, tile, edit sums, edit own.known[turn])
      }
    })
  }
}

fn Record.widen(edit self, point: Int, highest: F64, lowest: F64) {
  @highest[point] = max(@highest[point], highest)
  @lowest[point] = min(@lowest[point], lowest)
}

// The tank's own head never changes, so it's left out.
fn Record.add(edit self, tiling: Tiling, tile: Tile, seen: [Span]) {
  level = tiling.route.line.tank.water_level_m
  for column, sums in seen {
    for lane in 0..lanes by 2 {
      node = tile.node(column, lane)
      section = tiling.section_before(node) else continue
      unit = 0.5 / tiling.scale(section)
      highest = level + unit * max(sums.high[lane], sums.high[lane + 1])
      lowest = level + unit * min(sums.low[lane], sums.low[lane + 1])
      @widen(point_of(node, section), highest, lowest)
      if tiling.section_before(node + 1) is some(next) {
        @widen(point_of(node, next), highest, lowest)
      }
    }
  }
}

// A wave that's NaN isn't recorded, but it stays NaN for good.
fn Front.is_finite(self) -> Bool {
  @blocks.all(block => {
    [block.forward, block.backward].all(rows => rows.all(row => row.all(wave => wave.is_finite())))
  })
}

// Follows the waves up to a step, which can't be before one that was asked for already.
pub fn Waves.run_to(edit self, tiling: Tiling, last_step: Int) -> Record {
  @advance(tiling, last_step)
  steady = tiling.route.steady_heads
  var record = Record { highest: steady, lowest: steady, vessels: [] }
  for index, tile in tiling.sweeps[0] { record.add(tiling, tile, @seen[index].sums) }

  // The last few steps are in sweeps that go on past them, so they're taken on a copy.
  var front = copy @front
  while front.first_step <= last_step {
    (tiles, first_step) = (tiling.sweeps[front.turn][..], front.first_step)
    front.sweep((index, edit block, edit devices) => {
      seen = crossing.cross_until(edit block, tiles[index], edit devices, first_step, last_step)
      record.add(tiling, tiles[index], seen)
    })
  }

  is_finite =
    record.highest.all(head => head.is_finite()) and record.lowest.all(head => head.is_finite())
  if not (is_finite and front.is_finite()) { fail NotFinite {} }
  Record { ..record, vessels: front.devices.vessels }
}
