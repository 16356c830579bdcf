// Bounds how far a diamond's joints and friction can spread the waves that enter it.
//
// Choose any flow, and take its share BQ out of every wave. Say that what's left of the waves that
// enter spans W, and of all those in the diamond, S, on the scale of the middle. A joint that
// reflects a share r moves a wave by at most rS, and a node's friction by at most k(Q + 1.5S)²,
// where k is the largest scale and Q is the largest 2BQ. A wave passes a joint at most once, and
// `side` nodes in all. So with R as the sum of each r, any S will do that is at least
//
//     W + 2RS + side k (4Q² + 9S²).
//
// That much is only tested. `spread_is_enough` proves that the S which is used here is that large.
part proofs/leeway

import ./tiling { Medium, Row, middle, side }

// How much a diamond's pipes differ. All but the first are relative to the pipe in its middle.
pub data Contrast {
  reflected: F64,  // The sum of the shares that its joints reflect.
  scale: F64,      // The largest.
  impedance: F64,  // The largest.
  widest: F64,     // The least impedance.
}

// Takes the medium on each side of each of a diamond's nodes, in order.
pub fn Contrast.new(media: [Medium]) -> Contrast {
  require media.size > middle

  // No pipe is outside the contrast. A NaN passes, as it leaves no leeway.
  claim every medium in media {
    not medium.scale / media[middle].scale > result.scale
      and not medium.impedance / media[middle].impedance > result.impedance
      and not medium.impedance / media[middle].impedance < result.widest
  }

  center = media[middle]
  var reflected = 0.0, scale = 1.0, impedance = 1.0, widest = 1.0
  for index, medium in media {
    scale = max(scale, medium.scale / center.scale)
    impedance = max(impedance, medium.impedance / center.impedance)
    widest = min(widest, medium.impedance / center.impedance)
    if media.get(index + 1) is some(next) {
      reflected += (next.impedance - medium.impedance).abs() / (next.impedance + medium.impedance)
    }
  }

  Contrast { reflected, scale, impedance, widest }
}

// The default is no leeway at all.
pub data Leeway {
  by_joints: F64 = 0.0,
  by_friction: F64 = 0.0,
  most: F64 = -1.0,
  widest: F64 = 0.0,
}

// Up to `most`, the term in S² takes under an eighth of what 2RS leaves of S. So if the waves of
// the chosen flow differ by d in the middle, S can be `by_joints` W + `by_friction` d².
//
// In the widest pipe they differ by `widest` d. If that's more than S, the flow keeps its
// direction.
pub fn Leeway.new(contrast: Contrast) -> Leeway {
  Contrast { reflected, scale, impedance, widest } = contrast
  left = 1.0 - 2.0 * reflected
  if not left > 0.0 { return Leeway {} }
  by_joints = 8.0 / (7.0 * left)
  Leeway {
    by_joints,
    by_friction: by_joints * 4.0 * F64(side) * scale * impedance * impedance,
    most: left / (72.0 * F64(side) * scale),
    widest,
  }
}

// Returns S, given W and d, or NaN where there's no telling.
pub inline fn Leeway.spread(self, width: F64, gap: F64) -> F64 {
  wanted = @by_joints.mul_add(width, @by_friction * gap * gap)
  if wanted <= @most { wanted } else { F64.nan() }
}

// Returns the formula at the top of this file.
spec fn needed_spread(contrast: Contrast, width: F64, gap: F64, spread: F64) -> F64 {
  Contrast { reflected, scale, impedance, .. } = contrast
  (width + 4.0 * F64(side) * scale * impedance * impedance * gap * gap)
    + 2.0 * reflected * spread
    + 9.0 * F64(side) * scale * spread * spread
}

// This allows for rounding. In a pipe with friction, a pascal is about 1e-11 on a wave's scale.
spec fn is_about_at_most(a: F64, b: F64) -> Bool { a <= b * (1.0 + 1e-12) + 1e-30 }

// A pipe with no friction has a scale far outside these ranges, and is left to the tests.
pub proof fn spread_is_enough(contrast: Contrast, width: F64, gap: F64) {
  require 0.0 <= contrast.reflected <= 0.499, 1.0 <= contrast.scale <= 1e9
  require 1.0 <= contrast.impedance <= 10.0, 0.0 <= width <= 1.0, gap.abs() <= 1.0

  spec spread = Leeway(contrast).spread(width, gap)
  claim spread.is_nan() or is_about_at_most(needed_spread(contrast, width, gap, spread), spread)

  spec left = 1.0 - 2.0 * contrast.reflected
  spec (k, z) = (contrast.scale, contrast.impedance)
  if not spread.is_nan() {
    prove 0.001 <= left <= 1.0
    covers_what_enters(left, k, z, width, gap)
    leaves_room_for_its_square(left, k, spread)
    shares_add_up(
      contrast.reflected,
      spread,
      width + 4.0 * F64(side) * k * z * z * gap * gap,
      9.0 * F64(side) * k * spread * spread,
    )
  }
}

// A Leeway for each lane of a tile.
pub data Leeways { by_joints: Row, by_friction: Row, most: Row, widest: Row }

pub inline fn Leeways.lane(self, k: Int) -> Leeway {
  Leeway {
    by_joints: @by_joints[k],
    by_friction: @by_friction[k],
    most: @most[k],
    widest: @widest[k],
  }
}
