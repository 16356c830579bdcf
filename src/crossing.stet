// The inner loop, which advances every node of a tile from its two neighbors: the method of
// characteristics.
//
// The two waves at a node add up to twice its head. A crossing records that sum in `seen`, which
// has a span for each column. At a joint, the sum has the scale of the section before.
import hint
import cpu/simd512
import ./devices { Devices }
import ./span { Span }
import ./tiling { Joints, Row, Tile, columns, lanes, middle, side }

// The waves that enter a tile, and later those that leave it. Forward wave u meets backward wave v
// in column `middle - u + v`, at u + v steps after the tile's first.
pub data Block { forward: [Row; side], backward: [Row; side] }

// Which way the water is known to flow, at every node and step of a tile.
pub type Flow = toward_valve | toward_tank | unknown

// Returns `start + |gap| * factor`. A known flow saves one of a node's four instructions.
inline fn Flow.plus(self, start: F64, gap: F64, factor: F64) -> F64 {
  match self {
    :toward_valve => gap.mul_add(factor, start)
    :toward_tank => (-gap).mul_add(factor, start)
    :unknown => gap.abs().mul_add(factor, start)
  }
}

// Returns `start - |gap| * factor`.
inline fn Flow.minus(self, start: F64, gap: F64, factor: F64) -> F64 {
  match self {
    :toward_valve => (-gap).mul_add(factor, start)
    :toward_tank => gap.mul_add(factor, start)
    :unknown => (-gap.abs()).mul_add(factor, start)
  }
}

// Turns the waves that arrive at a column into those that leave it, and returns their sums.
inline fn meet_in_pipe(edit forward: Row, edit backward: Row, flow: Flow) -> Row {
  var sums = [0.0; lanes]
  for k in 0..lanes {
    (f, b) = (forward[k], backward[k])
    gap = f - b
    sums[k] = f + b
    forward[k] = flow.minus(f, gap, gap)
    backward[k] = flow.plus(b, gap, gap)
  }

  sums
}

// The same, for a column that has joints. It takes a vessel for a plain joint, and the valve as
// shut.
inline fn meet_joints(edit forward: Row, edit backward: Row, joints: Joints, flow: Flow) -> Row {
  var sums = [0.0; lanes]
  for k in 0..lanes {
    (f, b) = (forward[k], backward[k])
    gap = (-joints.ratio[k]).mul_add(b, f)
    sums[k] = (-joints.before[k]).mul_add(gap, f + f)
    forward[k] = flow.minus(joints.after[k], gap, joints.after_squared[k]).mul_add(gap, b)
    backward[k] = (-gap).mul_add(flow.minus(joints.before[k], gap, joints.before_squared[k]), f)
  }

  sums
}

// Passes `meet` each forward wave's index, each backward one's and their column, in order of time.
// The loops have constant bounds so that they're unrolled, and the waves can stay in registers.
inline fn each_meeting(meet: fn(Int, Int, Int)) {
  for late in 0..columns {
    for u in 0..side {
      v = late - u
      if 0 <= v < side { meet(u, v, middle - u + v) }
    }
  }
}

// Crosses a tile that has no device to follow, with all its waves in registers.
pub inline fn cross(edit block: Block, tile: Tile, edit seen: [Span], flow: Flow, records: Bool) {
  require seen.size == columns

  var forward = [[0.0; lanes]; side], backward = [[0.0; lanes]; side]
  for i in 0..side {
    for k in 0..lanes { forward[i][k] = block.forward[i][k] }
    for k in 0..lanes { backward[i][k] = block.backward[i][k] }
  }

  each_meeting((u, v, column) => {
    sums = if tile.joints[column] is some(joints) {
      hint.cold_path()
      meet_joints(edit forward[u], edit backward[v], joints.value, flow)
    } else {
      meet_in_pipe(edit forward[u], edit backward[v], flow)
    }

    if records { seen[column].widen(sums) }
  })

  for i in 0..side {
    for k in 0..lanes { block.forward[i][k] = forward[i][k] }
    for k in 0..lanes { block.backward[i][k] = backward[i][k] }
  }
}

// Does what `meet_joints` does, in a column that may have devices. Only `twins` of each pair of
// lanes are followed there, which is 1 if the run ends between the two.
simd fn meet_devices(
  edit forward: Row,
  edit backward: Row,
  joints: Joints,
  edit devices: Devices,
  step: Int,
  twins: Int,
) -> Row {
  hint.no_inline()
  simd512.enable()
  var sums = [0.0; lanes]
  for k in 0..lanes {
    gap = (-joints.ratio[k]).mul_add(backward[k], forward[k])
    sums[k] = (-joints.before[k]).mul_add(gap, forward[k] + forward[k])
  }

  for device in joints.devices {
    for twin in 0..twins {
      lane = device.lane + twin
      sum = devices.step(device, step + twin, forward[lane], backward[lane])

      // Storing to the one lane would stall the next load of the whole row.
      for k in 0..lanes {
        sums[k] = if k == lane { sum } else { sums[k] }
      }
    }
  }

  for k in 0..lanes {
    (f, b) = (forward[k], backward[k])
    gap_before = f + f - sums[k]
    gap_after = sums[k].mul_add(joints.onward[k], -(b + b))
    forward[k] = Flow.unknown.minus(b + gap_after, gap_after, gap_after)
    backward[k] = Flow.unknown.plus(f - gap_before, gap_before, gap_before)
  }

  sums
}

// Crosses a tile that has a vessel or an open valve, and records its sums.
pub simd fn cross_with_devices(
  edit block: Block,
  tile: Tile,
  edit seen: [Span],
  edit devices: Devices,
  first_step: Int,
) {
  require seen.size == columns

  hint.no_inline()
  simd512.enable()
  each_meeting((u, v, column) => {
    sums = if tile.joints[column] is some(joints) {
      hint.cold_path()
      if joints.devices.is_empty() {
        meet_joints(edit block.forward[u], edit block.backward[v], joints.value, :unknown)
      } else {
        meet_devices(
          edit block.forward[u],
          edit block.backward[v],
          joints.value,
          edit devices,
          first_step + u + v,
          2,
        )
      }
    } else {
      meet_in_pipe(edit block.forward[u], edit block.backward[v], :unknown)
    }

    seen[column].widen(sums)
  })
}

// Crosses any tile as far as `last_step`, and returns its sums. The waves are then of no use to a
// later sweep, except for its own steps up to `last_step`.
pub fn cross_until(
  edit block: Block,
  tile: Tile,
  edit devices: Devices,
  first_step: Int,
  last_step: Int,
) -> [Span; columns] {
  var seen = [Span.empty(); columns]
  for step in first_step..min(first_step + columns, last_step + 1) {
    twins = if step == last_step { 1 } else { 2 }
    late = step - first_step
    for u in max(late - middle, 0)..=min(late, middle) {
      v = late - u
      column = middle - u + v
      var sums = if tile.joints[column] is some(joints) {
        meet_devices(
          edit block.forward[u],
          edit block.backward[v],
          joints.value,
          edit devices,
          step,
          twins,
        )
      } else {
        meet_in_pipe(edit block.forward[u], edit block.backward[v], :unknown)
      }

      if twins == 1 {
        for k in 0..lanes by 2 { sums[k + 1] = sums[k] }
      }

      seen[column].widen(sums)
    }
  }

  seen
}
