// Rounding mustn't hide a contact, so each box is padded by more than all the rounding that its
// numbers will meet in F32.

import ./course { HalfSize }

// A gap between two boxes goes through about 25 roundings, each of up to 2^-24 of the distances
// that it's made from. This allows for 32. proofs/budget.stet proves that that's enough for the
// loop that times a touch. For the tests that pick which boxes to time, it's a count by hand.
pub const padding_per_meter: F32 = 1.0 / 524_288.0
pub const least_padding: F32 = 1e-6

// The shuttle's place is also a rounded sum of rounded legs, so each meter that it drives counts
// twice.
pub inline fn shuttle_padding(size: HalfSize, travel: F32) -> F32 {
  travel.mul_add(2.0 * padding_per_meter, (size.length + size.width) * padding_per_meter)
}

// A time in the braking simulation goes through about 7 roundings, by hand count. This allows
// for 16.
pub const time_rounding: F32 = 1.0 / 1_048_576.0
