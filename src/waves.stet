// The inner loop, which advances every point from its two neighbors: the method of characteristics.
//
// A point with head H and flow Q, in a pipe of impedance B, is kept as two waves. The forward one,
// H + BQ, moves one cell toward the valve in each step, and the backward one, H - BQ, moves one
// cell toward the tank. In that form a step does the same to each item of a few lists, and the
// waves are moved by sliding a window over them.
import cpu/simd512

// How many steps the windows can slide before their contents have to be copied back.
const slack = 256

// How a point starts out. `resistance` is one cell's loss of head, divided by the flow's square.
pub data Start { head: F64, flow: F64, impedance: F64, resistance: F64 }

pub type Waves {
  forward: List<F64>,
  backward: List<F64>,
  slid: Size = 0,
  friction: List<F64>,
  pub readonly highest: List<F64>,  // Each point's highest head so far.
  pub readonly lowest: List<F64>,
}

pub fn Waves.new(points: [Start]) -> Waves {
  room = List.filled(slack, 0.0)
  Waves {
    forward: room + points.map(point => point.head + point.impedance * point.flow),
    backward: points.map(point => point.head - point.impedance * point.flow) + room,
    friction: points.map(point => point.resistance / (2.0 * point.impedance).powi(2)),
    highest: points.map(point => point.head),
    lowest: points.map(point => point.head),
  }
}

// These are the waves that will meet at a point in the next step.
pub fn Waves.forward_at(self, point: Size) -> F64 { @forward[slack - @slid + point] }
pub fn Waves.backward_at(self, point: Size) -> F64 { @backward[@slid + point] }

// A section's first and last points have only one neighbor. Before each step, these make up the
// missing neighbor's wave so that the point gets the given head, and the loop has no special cases.
pub fn Waves.set_first(edit self, point: Size, head: F64) {
  @forward[slack - @slid + point] = 2.0 * head - @backward_at(point)
}

pub fn Waves.set_last(edit self, point: Size, head: F64) {
  @backward[@slid + point] = 2.0 * head - @forward_at(point)
}

// Takes one time step.
pub fn Waves.advance(edit self) {
  size = @friction.size
  meet(
    edit @forward[slack - @slid..slack - @slid + size],
    edit @backward[@slid..@slid + size],
    @friction,
    edit @highest,
    edit @lowest,
  )

  @slid += 1
  if @slid == slack {
    @forward.copy_items(0, slack, size)
    @backward.copy_items(slack, 0, size)
    @slid = 0
  }
}

// Turns the waves that arrive at each point into those that leave it, and records the point's head.
// A head that's NaN is recorded for good, so that a failed calculation can't pass for a calm one.
simd fn meet(
  edit forward: [F64],
  edit backward: [F64],
  friction: [F64],
  edit highest: [F64],
  edit lowest: [F64],
) {
  require backward.size == forward.size, friction.size == forward.size
  require highest.size == forward.size, lowest.size == forward.size

  simd512.enable()
  for i in 0..forward.size {
    head = 0.5 * (forward[i] + backward[i])
    scaled_flow = forward[i] - backward[i]  // This is 2BQ.
    loss = friction[i] * scaled_flow * scaled_flow.abs()
    forward[i] -= loss
    backward[i] += loss
    highest[i] = max(highest[i], head)
    lowest[i] = if head < lowest[i] { head } else { lowest[i] }
  }
}
