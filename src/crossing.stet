// The inner loop, which advances every node of a tile from its two neighbors: the method of
// characteristics.
import hint
import cpu/simd512
import ./devices { Devices }
import ./tiling { Device, Joints, Row, Tile, columns, lanes, middle, side }

// The waves that enter a tile, and later those that leave it. Forward wave u meets backward wave v
// in column `middle - u + v`, at u + v steps after the tile's first.
pub data Block { forward: [Row; side], backward: [Row; side] }

// The most and the least that each node's two waves have added up to, which is twice its head. At a
// joint, it has the scale of the section before.
pub data Sums {
  highest: [Row; columns] = [[-F64.infinity(); lanes]; columns],
  lowest: [Row; columns] = [[F64.infinity(); lanes]; columns],
}

inline fn Sums.record(edit self, column: Int, sums: Row) {
  for k in 0..lanes {
    @highest[column][k] = if sums[k] > @highest[column][k] { sums[k] } else { @highest[column][k] }
    @lowest[column][k] = if sums[k] < @lowest[column][k] { sums[k] } else { @lowest[column][k] }
  }
}

// Which way the water is known to flow, at every node and step of a tile.
pub type Flow = toward_valve | toward_tank | unknown

// Returns `start + |gap| * factor`. A known flow saves one of a node's four instructions.
inline fn Flow.plus(self, start: F64, gap: F64, factor: F64) -> F64 {
  match self {
    :toward_valve => gap.mul_add(factor, start)
    :toward_tank => (-gap).mul_add(factor, start)
    :unknown => gap.abs().mul_add(factor, start)
  }
}

// Returns `start - |gap| * factor`.
inline fn Flow.minus(self, start: F64, gap: F64, factor: F64) -> F64 {
  match self {
    :toward_valve => (-gap).mul_add(factor, start)
    :toward_tank => gap.mul_add(factor, start)
    :unknown => (-gap.abs()).mul_add(factor, start)
  }
}

// Turns the waves that arrive at a column into those that leave it, and returns their sums.
inline fn meet(
  edit forward: Row,
  edit backward: Row,
  joints: read Box<Joints>?,
  flow: Flow = :unknown,
) -> Row {
  var sums = [0.0; lanes]
  if joints is some(joint) {
    hint.cold_path()
    for k in 0..lanes {
      (f, b) = (forward[k], backward[k])
      gap = (-joint.ratio[k]).mul_add(b, f)
      sums[k] = (-joint.before[k]).mul_add(gap, f + f)
      forward[k] = flow.minus(joint.after[k], gap, joint.after_squared[k]).mul_add(gap, b)
      backward[k] = (-gap).mul_add(flow.minus(joint.before[k], gap, joint.before_squared[k]), f)
    }
  } else {
    for k in 0..lanes {
      (f, b) = (forward[k], backward[k])
      gap = f - b
      sums[k] = f + b
      forward[k] = flow.minus(f, gap, gap)
      backward[k] = flow.plus(b, gap, gap)
    }
  }

  sums
}

// Crosses a tile that has no device to follow, with all its waves in registers.
pub inline fn cross(edit block: Block, tile: Tile, edit seen: Sums, flow: Flow, records: Bool) {
  var forward = [[0.0; lanes]; side], backward = [[0.0; lanes]; side]
  for i in 0..side {
    for k in 0..lanes { forward[i][k] = block.forward[i][k] }
    for k in 0..lanes { backward[i][k] = block.backward[i][k] }
  }

  for late in 0..columns {
    for u in 0..side {
      v = late - u
      if 0 <= v < side {
        column = middle - u + v
        sums = meet(edit forward[u], edit backward[v], tile.joints[column], flow)
        if records { seen.record(column, sums) }
      }
    }
  }

  for i in 0..side {
    for k in 0..lanes { block.forward[i][k] = forward[i][k] }
    for k in 0..lanes { block.backward[i][k] = backward[i][k] }
  }
}

// Does what `meet` does, for one lane at a device. It returns the forward wave, the backward one
// and the sum.
inline fn meet_device(
  edit devices: Devices,
  device: Device,
  step: Int,
  f: F64,
  b: F64,
) -> (F64, F64, F64) {
  (before, after) = (device.before.scale, device.after.scale)
  head = devices.step(device.section, step, f * (1.0 / before), b * (1.0 / after))
  gap_before = 2.0 * (-before).mul_add(head, f)
  gap_after = 2.0 * after.mul_add(head, -b)
  (
    (-gap_after).mul_add(gap_after.abs(), b + gap_after),
    gap_before.mul_add(gap_before.abs(), f - gap_before),
    2.0 * before * head,
  )
}

// Crosses any tile, a step at a time. After `last_step`, it records nothing and leaves the devices
// alone, so the waves that it makes from then on are of no use.
pub simd fn cross_by_steps(
  edit block: Block,
  tile: Tile,
  edit seen: Sums,
  edit devices: Devices,
  first_step: Int,
  last_step: Int,
) {
  simd512.enable()
  for late in 0..columns {
    step = first_step + late
    if step > last_step { return }
    twins = if step == last_step { 1 } else { 2 }
    for u in max(late - middle, 0)..=min(late, middle) {
      v = late - u
      column = middle - u + v
      if tile.joints[column] is some(joints) and not joints.devices.is_empty() or twins == 1 {
        hint.cold_path()
        (f, b) = (copy block.forward[u], copy block.backward[v])
        var sums = meet(edit block.forward[u], edit block.backward[v], tile.joints[column])
        if tile.joints[column] is some(joints) {
          for device in joints.devices {
            for twin in 0..twins {
              k = device.lane + twin
              (block.forward[u][k], block.backward[v][k], sums[k]) =
                meet_device(edit devices, device, step + twin, f[k], b[k])
            }
          }
        }

        if twins == 1 {
          for k in 0..lanes by 2 { sums[k + 1] = sums[k] }
        }

        seen.record(column, sums)
      } else {
        seen.record(
          column,
          meet(edit block.forward[u], edit block.backward[v], tile.joints[column]),
        )
      }
    }
  }
}
