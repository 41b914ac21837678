// Rows of sixteen numbers, which a `simd fn` keeps in vectors, and the work that they have in
// common.

import masks

pub const lanes = 16

pub type Lane = masks.Lane16
pub type Row = [F32; lanes]
pub type WideRow = [F64; lanes]

// Works out a value for each lane.
pub inline fn row<T: Plain>(value: fn(Lane) -> T) -> [T; lanes] {
  claim every k in 0..lanes { identical(result[k], value(k)) }

  var values = [value(0); lanes]
  for k in 0..lanes { values[k] = value(k) }
  values
}

pub inline fn has_lane(mask: u16, k: Lane) -> Bool { (u64(mask) >> k) & 1 == 1 }

pub inline fn first_lanes(count: Int) -> u16 {
  require 0 <= count <= lanes
  claim every k in 0..lanes { has_lane(result, k) == (k < count) }

  u16((1 << count) - 1)
}

// This gives some lane even if there's none, so that a miss can be written like a touch.
pub inline fn first_lane(mask: u16) -> Lane {
  claim (mask == 0 or has_lane(mask, result)) and every k in 0..result { not has_lane(mask, k) }

  (mask | 0x8000).trailing_zeros()
}

// So does this.
pub inline fn last_lane(mask: u16) -> Lane {
  claim (mask == 0 or has_lane(mask, result))
    and every k in result + 1..lanes { not has_lane(mask, k) }

  (mask | 1).bit_width() - 1
}

pub inline fn without_first_lane(mask: u16) -> u16 {
  require mask != 0
  claim result.count_ones() == mask.count_ones() - 1
  claim every k in 0..lanes {
    has_lane(result, k) == (has_lane(mask, k) and k != first_lane(mask))
  }

  mask & (mask - 1)
}

pub inline fn without_last_lane(mask: u16) -> u16 {
  require mask != 0
  claim result.count_ones() == mask.count_ones() - 1
  claim every k in 0..lanes {
    has_lane(result, k) == (has_lane(mask, k) and k != last_lane(mask))
  }

  mask & ((1 << last_lane(mask)) - 1)
}

pub inline fn both(a: u16, b: u16) -> u16 {
  claim every k in 0..lanes { has_lane(result, k) == (has_lane(a, k) and has_lane(b, k)) }

  a & b
}

// The built-in max and min also order NaNs and signed zeros, which takes extra instructions. These
// two return `b` if `a` is a NaN.
pub inline fn greater<T: Plain + Ordered>(a: T, b: T) -> T {
  if a > b { a } else { b }
}

pub inline fn lesser<T: Plain + Ordered>(a: T, b: T) -> T {
  if a < b { a } else { b }
}

// Moves each value up by some lanes, and puts `first` in the lanes that are left empty.
pub inline fn shifted<T: Plain>(values: [T; lanes], first: T, by: Lane = 1) -> [T; lanes] {
  rotated = row(k => values[(k + lanes - by) % lanes])
  row(k => if k >= by { rotated[k] } else { first })
}

// Each lane gets the total of itself and all the lanes before it.
pub inline fn running_totals<T: Plain>(
  values: [T; lanes],
  zero: T,
  add: fn(T, T) -> T,
) -> [T; lanes] {
  var totals = values
  for step in 0..4 {
    earlier = shifted(totals, zero, 1 << step)
    for k in 0..lanes { totals[k] = add(totals[k], earlier[k]) }
  }

  totals
}

// The greatest value in each of four rows. They're folded into one row, which saves most of the
// steps.
pub inline fn greatest_of_each(a: Row, b: Row, c: Row, d: Row) -> [F32; 4] {
  var best = fold_together(fold_together(a, c, 8), fold_together(b, d, 8), 4)
  for step in 0..2 {
    others = row(k => best[k ^ (1 << step)])
    for k in 0..lanes { best[k] = greater(best[k], others[k]) }
  }

  [best[0], best[4], best[8], best[12]]
}

// Takes the greater of each two lanes that are `apart`. The lower lane gets `a`'s, and the higher
// gets `b`'s.
inline fn fold_together(a: Row, b: Row, apart: Lane) -> Row {
  kept = row(k => if k & apart == 0 { a[k] } else { b[k] })
  swapped = row(k => if k & apart == 0 { b[k] } else { a[k] })
  others = row(k => swapped[k ^ apart])
  row(k => greater(kept[k], others[k]))
}

// Sixteen unit vectors.
pub data Facings { x: Row, y: Row }

// A quarter turn is the sum of these, to twice the precision of an F64.
const quarter_turn = 1.5707963267948966
const quarter_turn_remainder = 6.123233995736766e-17

// The unit vectors that point along some valid headings. Each part is within 2^-23 of the truth.
pub inline fn facings(headings: WideRow) -> Facings {
  claim every k in 0..lanes {
    identical(result.x[k], facing_of(headings[k]).0)
      and identical(result.y[k], facing_of(headings[k]).1)
  }

  // A heading is some quarter turns, and an angle that's small enough for a short polynomial.
  turns = row(k => (headings[k] * (1.0 / quarter_turn)).round_half_even())
  angle = row(k => {
    F32(turns[k].mul_add(-quarter_turn_remainder, turns[k].mul_add(-quarter_turn, headings[k])))
  })

  // This is -2, -1, 0, 1 or 2, so its cosine and sine are exact.
  quarters = row(k => F32((turns[k] * 0.25).round_half_even().mul_add(-4.0, turns[k])))
  turn_cos = row(k => 1.0 - quarters[k].abs())
  turn_sin = row(k => quarters[k].mul_add(turn_cos[k], quarters[k]))

  (cos, sin) = (row(k => small_cos(angle[k])), row(k => small_sin(angle[k])))
  Facings {
    x: row(k => cos[k].mul_add(turn_cos[k], -sin[k] * turn_sin[k])),
    y: row(k => sin[k].mul_add(turn_cos[k], cos[k] * turn_sin[k])),
  }
}

// The same for one heading, whatever is in the other lanes.
pub spec fn facing_of(heading: F64) -> (F32, F32) {
  opaque
  turns = (heading * (1.0 / quarter_turn)).round_half_even()
  angle = F32(turns.mul_add(-quarter_turn_remainder, turns.mul_add(-quarter_turn, heading)))
  quarters = F32((turns * 0.25).round_half_even().mul_add(-4.0, turns))
  turn_cos = 1.0 - quarters.abs()
  turn_sin = quarters.mul_add(turn_cos, quarters)
  (cos, sin) = (small_cos(angle), small_sin(angle))
  (cos.mul_add(turn_cos, -sin * turn_sin), sin.mul_add(turn_cos, cos * turn_sin))
}

// These two are for angles of up to an eighth of a turn, and have the Cephes library's
// coefficients.
inline fn small_sin(angle: F32) -> F32 {
  square = angle * angle
  series = square.mul_add(-1.9515296e-4, 8.332161e-3).mul_add(square, -1.6666655e-1)
  series.mul_add(square * angle, angle)
}

inline fn small_cos(angle: F32) -> F32 {
  square = angle * angle
  series = square.mul_add(2.4433157e-5, -1.3887316e-3).mul_add(square, 4.1666646e-2)
  series.mul_add(square, -0.5).mul_add(square, 1.0)
}
