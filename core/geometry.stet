// Points on the ground, and the range of the numbers that the package accepts.

import vectors { Vec2 }

pub type Vector = Vec2<F64>

pub fn unit_vector(heading: F64) -> Vector { Vector { x: heading.cos(), y: heading.sin() } }

// The vector loops work in F32. Below this limit, no speed over any Duration can overflow one.
const largest_number = 1e9

// These three are all false of a NaN.
pub fn is_number(x: F64) -> Bool { x.abs() <= largest_number }

pub fn is_amount(x: F64) -> Bool { 0.0 <= x <= largest_number }

pub fn is_vector(v: Vector) -> Bool { is_number(v.x) and is_number(v.y) }
