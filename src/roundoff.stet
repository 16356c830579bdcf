// A difference of under a part in a trillion comes from rounding floats, and decides nothing.
//
// The claims and spec functions write that number out for themselves, so that they'd catch a change
// to it here.

// A share, such as an adjustment, is already relative to its whole, so it takes this as it is.
pub const share = 1e-12

// These give a positive amount, such as a time or a Kv, the benefit of the doubt.
pub fn just_over(amount: F64) -> F64 { amount * (1.0 + share) }

pub fn just_under(amount: F64) -> F64 { amount * (1.0 - share) }
