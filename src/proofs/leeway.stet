// The steps of `spread_is_enough`. What enters takes 7/8 of what the joints leave of the spread,
// and the term in its square takes the rest.
part of leeway

proof fn covers_what_enters(left: F64, k: F64, z: F64, width: F64, gap: F64) {
  require 0.001 <= left <= 1.0, 1.0 <= k <= 1e9, 1.0 <= z <= 10.0
  require 0.0 <= width <= 1.0, gap.abs() <= 1.0

  spec by_joints = 8.0 / (7.0 * left)
  spec spread = by_joints.mul_add(width, by_joints * 4.0 * F64(side) * k * z * z * gap * gap)
  spec entering = width + 4.0 * F64(side) * k * z * z * gap * gap
  claim entering <= 0.875 * left * spread * (1.0 + 1e-13) + 1e-35
  claim spread >= 0.0 and entering >= 0.0 by { cases gap >= 0.0 }
}

proof fn leaves_room_for_its_square(left: F64, k: F64, spread: F64) {
  require 0.001 <= left <= 1.0, 1.0 <= k <= 1e9, 0.0 <= spread <= left / (72.0 * F64(side) * k)

  claim spread <= 1.0
  claim 9.0 * F64(side) * k * spread * spread <= 0.125 * left * spread * (1.0 + 1e-13) + 1e-35
}

proof fn shares_add_up(reflected: F64, spread: F64, entering: F64, square: F64) {
  spec left = 1.0 - 2.0 * reflected

  require 0.0 <= reflected <= 0.499, 0.0 <= spread <= 1.0
  require 0.0 <= entering <= 0.875 * left * spread * (1.0 + 1e-13) + 1e-35
  require 0.0 <= square <= 0.125 * left * spread * (1.0 + 1e-13) + 1e-35

  claim is_about_at_most(entering + 2.0 * reflected * spread + square, spread)
}
