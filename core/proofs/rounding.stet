// How far each small piece of the F32 arithmetic can be from the truth, which is worked out in F64.
//
// Every length here is under a million meters, so that F64's own rounding fits in a `hair`.

part of sweep

// The most that one F32 rounding changes a number by, as a share of it.
pub const ulp = 1.0 / 16_777_216.0

const hair = 1e-8

spec fn is_small(x: F64) -> Bool { -1e6 <= x <= 1e6 }

spec fn is_off_by(x: F32, exact: F64, error: F64) -> Bool {
  is_small(F64(x)) and is_small(exact) and 0.0 <= error <= 1e3 and (F64(x) - exact).abs() <= error
}

// Whether (x, y) is a unit vector, to within some error in each part.
spec fn is_unit(x: F32, y: F32, exact: Vector, error: F64) -> Bool {
  exact.x.abs() <= 1.00001
    and exact.y.abs() <= 1.00001
    and x.abs() <= 1.0001
    and y.abs() <= 1.0001
    and 0.9999 <= exact.x.abs() + exact.y.abs() <= 1.415
    and (F64(x) - exact.x).abs() <= error
    and (F64(y) - exact.y).abs() <= error
}

proof fn parts_of_a_unit(x: F64, y: F64) {
  require 0.0 <= x <= 2.0, 0.0 <= y <= 2.0, (x * x + y * y - 1.0).abs() <= 1e-12
  claim 0.9999 <= x + y <= 1.415 and x <= 1.00001 and y <= 1.00001

  prove (x - 0.7071) * (x - 0.7071) >= 0.0 and (y - 0.7071) * (y - 0.7071) >= 0.0
}

proof fn product_error(x: F64, f: F64, exact: F64, part: F64, error: F64, part_error: F64) {
  require is_small(x),
    is_small(exact),
    0.0 <= error <= 1e3,
    (x - exact).abs() <= error,
    f.abs() <= 1.0001,
    part.abs() <= 1.00001
  require 0.0 <= part_error <= 1e-6, (f - part).abs() <= part_error
  claim (x * f - exact * part).abs()
    <= error * (part.abs() + 2e-6) + part_error * exact.abs() + 3e-9

  prove error * f.abs() <= error * (part.abs() + 2e-6) + 1e-12
}

// Two products whose errors are known, and their rounded sum.
proof fn sum_error(
  sum: F64,
  a: F64,
  b: F64,
  exact_a: F64,
  exact_b: F64,
  rounding: F64,
  a_error: F64,
  b_error: F64,
) {
  require sum.abs() <= 3e6,
    a.abs() <= 2e6,
    b.abs() <= 2e6,
    exact_a.abs() <= 2e6,
    exact_b.abs() <= 2e6
  require 0.0 <= rounding <= 1e4, 0.0 <= a_error <= 1e4, 0.0 <= b_error <= 1e4
  require (sum - (a + b)).abs() <= rounding,
    (a - exact_a).abs() <= a_error,
    (b - exact_b).abs() <= b_error
  claim (sum - (exact_a + exact_b)).abs() <= rounding + a_error + b_error + 5e-9
}

proof fn errors_add_up(a: F64, b: F64, c: F64, first: F64, second: F64, total: F64) {
  require a.abs() <= 3e6,
    b.abs() <= 3e6,
    c.abs() <= 3e6,
    0.0 <= first <= 1e4,
    0.0 <= second <= 1e4,
    total <= 1e5
  require (a - b).abs() <= first, (b - c).abs() <= second, first + second + 4e-9 <= total
  claim (a - c).abs() <= total
}

proof fn dot_error(
  sum: F32,
  x: F32,
  y: F32,
  a: F32,
  b: F32,
  exact: Vector,
  unit: Vector,
  error: F64,
  unit_error: F64,
) {
  spec rounding = 2.001 * ulp * (F64(x).abs() + F64(y).abs()) + 1e-20

  require sum.abs() <= 3e6, (F64(sum) - (F64(x) * F64(a) + F64(y) * F64(b))).abs() <= rounding
  require is_off_by(x, exact.x, error), is_off_by(y, exact.y, error)
  require 0.0 <= unit_error <= 1e-6, is_unit(a, b, unit, unit_error)

  spec most = 1.416 * error + (unit_error + 2.001 * ulp) * taxi(exact) + 2.0 * hair
  claim (F64(sum) - along(exact, unit)).abs() <= most

  spec x_part = error * (unit.x.abs() + 2e-6) + unit_error * exact.x.abs() + 3e-9
  spec y_part = error * (unit.y.abs() + 2e-6) + unit_error * exact.y.abs() + 3e-9
  prove rounding <= 2.001 * ulp * (taxi(exact) + 2.0 * error) + 1e-12
  prove error * (unit.x.abs() + 2e-6) + error * (unit.y.abs() + 2e-6) <= 1.4155 * error + 1e-12
  prove rounding + x_part + y_part + 5e-9 <= most
  product_error(F64(x), F64(a), exact.x, unit.x, error, unit_error)
  product_error(F64(y), F64(b), exact.y, unit.y, error, unit_error)
  sum_error(
    F64(sum),
    F64(x) * F64(a),
    F64(y) * F64(b),
    exact.x * unit.x,
    exact.y * unit.y,
    rounding,
    x_part,
    y_part,
  )
}

spec fn Local.is_off_by(self, exact: Vector, error: F64) -> Bool {
  (F64(@along) - exact.x).abs() <= error and (F64(@across) - exact.y).abs() <= error
}

proof fn local_error(
  x: F32,
  y: F32,
  a: F32,
  b: F32,
  exact: Vector,
  unit: Vector,
  error: F64,
  unit_error: F64,
) {
  require is_off_by(x, exact.x, error), is_off_by(y, exact.y, error)
  require error <= 100.0, 0.0 <= unit_error <= 1e-6, is_unit(a, b, unit, unit_error)

  spec most = 1.416 * error + (unit_error + 2.001 * ulp) * taxi(exact) + 3.0 * hair
  claim local(x, y, a, b).is_off_by(seen(exact, unit), most)

  spec turned = Vector { x: exact.y, y: -exact.x }
  dot_error(local(x, y, a, b).along, x, y, a, b, exact, unit, error, unit_error)
  dot_error(local(x, y, a, b).across, y, -x, a, b, turned, unit, error + 1e-9, unit_error)
  prove (along(turned, unit) - across(exact, unit)).abs() <= 2e-9
  spec first = 1.416 * (error + 1e-9) + (unit_error + 2.001 * ulp) * taxi(turned) + 2.0 * hair
  errors_add_up(
    F64(local(x, y, a, b).across),
    along(turned, unit),
    across(exact, unit),
    first,
    2e-9,
    most,
  )
}

// Padding on a turned box adds at least as much to its reach.
proof fn reach_error(
  base: F32,
  length: F32,
  width: F32,
  cos: F32,
  sin: F32,
  size: Vector,
  turn: Vector,
  padding: F64,
) {
  require 0.0 <= base <= 1e6,
    0.0 <= length <= 1e6,
    0.0 <= width <= 1e6,
    0.0 <= size.x <= 1e6,
    0.0 <= size.y <= 1e6,
    -hair <= padding <= 1e3
  require F64(length) >= size.x + padding, F64(width) >= size.y + padding
  require cos >= 0.0, sin >= 0.0, turn.x >= 0.0, turn.y >= 0.0, is_unit(cos, sin, turn, 10.0 * ulp)
  claim F64(length.mul_add(cos, width.mul_add(sin, base)))
    >= F64(base) * (1.0 - 2.01 * ulp)
      + size.x * turn.x
      + size.y * turn.y
      + 0.999 * padding
      - 12.1 * ulp * (size.x + size.y)
      - 1.5 * hair

  spec (c, s) = (F64(cos), F64(sin))
  prove F64(length.mul_add(cos, width.mul_add(sin, base)))
    >= (F64(base) + F64(length) * c + F64(width) * s) * (1.0 - 2.001 * ulp) - 1e-9
  prove F64(length) * c >= (size.x + padding) * c and F64(width) * s >= (size.y + padding) * s
  prove padding * c + padding * s >= 0.9998 * padding - 0.5 * hair by { cases padding > 0.0 }
  prove size.x * c >= size.x * turn.x - 10.0 * ulp * size.x - 1e-9
    and size.x * c <= 1.001 * size.x + 1e-9
  prove size.y * s >= size.y * turn.y - 10.0 * ulp * size.y - 1e-9
    and size.y * s <= 1.001 * size.y + 1e-9
}

proof fn quotient_is_below(n: F32, d: F32, fraction: F64) {
  require n.abs() <= 1e7, 0.0 <= d <= 1e7, not identical(d, -0.0), 0.0 <= fraction <= 1.0
  require F64(n) + 1e-9 <= fraction * F64(d) * (1.0 - 1.01 * ulp)
  claim not F64(n / d) > fraction
}

proof fn quotient_is_above(n: F32, d: F32, fraction: F64) {
  require n.abs() <= 1e7, -1e7 <= d < 0.0, 0.0 <= fraction <= 1.0
  require F64(n) + 1e-9 <= fraction * F64(d) * (1.0 + 1.01 * ulp)
  claim F64(n / d) >= fraction

  prove n < 0.0

  if n <= d { prove n / d >= 1.0 }
}

spec fn Span.has(self, fraction: F64) -> Bool { F64(@begins) <= fraction <= F64(@ends) }

proof fn span_error(offset: F32, shift: F32, reach: F32, growth: F32, fraction: F64) {
  require is_small(F64(offset)),
    is_small(F64(shift)),
    0.0 <= reach <= 1e6,
    0.0 <= growth <= 1e6,
    growth > 0.0,
    0.0 <= fraction <= 1.0
  require (F64(offset) + F64(shift) * fraction).abs()
      + 3.1 * ulp * (F64(growth) + F64(shift).abs()) * fraction
      + hair
    <= F64(reach) + F64(growth) * fraction
  claim span_on_axis(offset, shift, reach, growth).has(fraction)

  spec onward = if shift < 0.0 { -offset } else { offset }
  prove (F64(onward) + F64(shift.abs()) * fraction).abs()
      <= (F64(offset) + F64(shift) * fraction).abs() + 1e-9 by {
    cases shift < 0.0
  }

  onward_span_error(onward, shift.abs(), reach, growth, fraction)
}

proof fn onward_span_error(onward: F32, shift: F32, reach: F32, growth: F32, fraction: F64) {
  require is_small(F64(onward)),
    0.0 <= shift <= 1e6,
    0.0 <= reach <= 1e6,
    0.0 <= growth <= 1e6,
    growth > 0.0,
    0.0 <= fraction <= 1.0
  require (F64(onward) + F64(shift) * fraction).abs()
      + 3.1 * ulp * (F64(growth) + F64(shift)) * fraction
      + 0.7 * hair
    <= F64(reach) + F64(growth) * fraction
  claim not F64((-reach - onward) / (growth + shift)) > fraction
  claim if growth - shift < 0.0 {
    F64((onward - reach) / (growth - shift)) >= fraction
  } else {
    not F64((onward - reach) / (growth - shift)) > fraction
  }

  spec (g, s) = (F64(growth) * fraction, F64(shift) * fraction)
  prove -F64(reach) - F64(onward) + 4e-9 <= (g + s) * (1.0 - 3.1 * ulp)
  prove F64(onward) - F64(reach) + 4e-9 <= g - s - 3.1 * ulp * (g + s)
  prove F64(-reach - onward) + 3e-9 <= (g + s) * (1.0 - 2.05 * ulp) by {
    cases -reach - onward > 0.0
  }

  prove F64(onward - reach) + 3e-9 <= g - s - 2.05 * ulp * (g + s) by {
    cases onward - reach > 0.0, g > s
  }

  prove fraction * F64(growth + shift) >= (g + s) * (1.0 - 1.01 * ulp) - 1e-9
  prove (fraction * F64(growth - shift) - (g - s)).abs() <= 1.01 * ulp * (g + s) + 1e-9
  quotient_is_below(-reach - onward, growth + shift, fraction)
  if growth - shift < 0.0 {
    quotient_is_above(onward - reach, growth - shift, fraction)
  } else {
    quotient_is_below(onward - reach, growth - shift, fraction)
  }
}

proof fn a_facing_is_a_unit(x: F32, y: F32, exact: Vector) {
  require is_facing(x, y, exact)
  claim is_unit(x, y, exact, 2.0 * ulp)

  parts_of_a_unit(exact.x.abs(), exact.y.abs())
}

proof fn a_turn_is_a_unit(
  x: F32,
  y: F32,
  exact: Vector,
  other_x: F32,
  other_y: F32,
  other: Vector,
) {
  require is_facing(x, y, exact), is_facing(other_x, other_y, other)

  spec turn = local(x, y, other_x, other_y)
  claim is_unit(turn.along, turn.across, seen(exact, other), 9.5 * ulp)

  spec (cos, sin) = (along(exact, other), across(exact, other))
  a_facing_is_a_unit(x, y, exact)
  a_facing_is_a_unit(other_x, other_y, other)
  prove (cos * cos + sin * sin - 1.0).abs() <= 1e-13
  parts_of_a_unit(cos.abs(), sin.abs())
  local_error(x, y, other_x, other_y, exact, other, 2.0 * ulp, 2.0 * ulp)
}

// One part of the offset. `scale` is at least the size of the box's own part.
proof fn place_error(
  center: F64,
  velocity: F64,
  time: F64,
  x: F32,
  from: F64,
  travel: F64,
  scale: F64,
) {
  require center.abs() <= 1e5,
    velocity.abs() <= 1e3,
    0.0 <= time <= 100.0,
    from.abs() <= 1e5,
    0.0 <= travel <= 1e5
  require from.abs() <= 1.001 * travel, (F64(x) - from).abs() <= 24.0 * ulp * travel
  require 0.0 <= scale <= 1e6, center.abs() + velocity.abs() * time <= scale

  spec exact = center + velocity * time - from
  spec found = F32(velocity).mul_add(F32(time), F32(center) - x)
  claim is_off_by(found, exact, 3.1 * ulp * scale + 27.0 * ulp * travel + hair)
  claim exact.abs() <= 3.1e5
    and exact.abs() <= center.abs() + velocity.abs() * time + 1.001 * travel + 1e-9

  prove x.abs() <= 1.1e5
  prove (F64(found) - (center + velocity * time - F64(x))).abs()
    <= 3.01 * ulp * (center.abs() + velocity.abs() * time) + 2.01 * ulp * F64(x).abs() + 1e-9
}

proof fn size_error(
  half: F32,
  growth: F32,
  exact_half: F64,
  exact_growth: F64,
  time: F64,
  padding: F64,
  rate: F64,
) {
  require 0.0 <= half <= 1.1e5,
    0.0 <= growth <= 1.1e3,
    0.0 <= exact_half <= 1e5,
    0.0 <= exact_growth <= 1e3,
    0.0 <= time <= 100.0
  require 0.0 <= padding <= 10.0,
    -1e-19 <= rate <= 1.0,
    F64(half) >= exact_half + padding,
    F64(growth) >= exact_growth + rate

  spec size = growth.mul_add(F32(time), half)
  claim 0.0 <= size <= 2.3e5
  claim F64(size)
    >= (exact_half + exact_growth * time) * (1.0 - 2.01 * ulp)
      + 0.9999 * (padding + rate * time)
      - 1e-9
  claim 0.0 < growth.mul_add(F32(time), least_growth.along) <= 1.2e5
  claim F64(growth.mul_add(F32(time), least_growth.along))
    >= exact_growth * time * (1.0 - 2.01 * ulp) + 0.9999 * rate * time - 1e-9
}

spec fn rounded_shift(velocity: Vector, x: F32, y: F32, duration: F64, length: F64) -> Local {
  seen_velocity = local(F32(velocity.x), F32(velocity.y), x, y)
  Local {
    along: seen_velocity.along.mul_add(F32(duration), -F32(length)),
    across: seen_velocity.across * F32(duration),
  }
}

// The most that the shuttle and the box move in a slide.
spec fn moved(box: ExactBox, slide: ExactSlide) -> F64 {
  taxi(box.velocity) * slide.duration + slide.length.abs()
}

proof fn shift_error(box: ExactBox, slide: ExactSlide, x: F32, y: F32) {
  require box.is_ordinary(), slide.is_ordinary(), is_facing(x, y, slide.facing)

  spec found = rounded_shift(box.velocity, x, y, slide.duration, slide.length)
  spec exact = seen(shift_of(box, slide), slide.facing)
  claim is_off_by(found.along, exact.x, 7.1 * ulp * moved(box, slide) + hair)
  claim is_off_by(found.across, exact.y, 7.1 * ulp * moved(box, slide) + hair)
  claim taxi(exact) <= 1.416 * moved(box, slide) + hair
  claim exact.x.abs() <= moved(box, slide) + hair and exact.y.abs() <= moved(box, slide) + hair

  spec (v, unit, time) = (box.velocity, slide.facing, slide.duration)
  a_facing_is_a_unit(x, y, unit)
  spec speed = local(F32(v.x), F32(v.y), x, y)
  prove speed.is_off_by(seen(v, unit), 5.02 * ulp * taxi(v) + 1e-12)
  prove along(v, unit).abs() <= taxi(v) + 1e-12 and across(v, unit).abs() <= taxi(v) + 1e-12
  prove taxi(seen(v, unit)) <= 1.4151 * taxi(v) + 1e-11 by { turned_size(v, unit) }
  prove (exact.x - (along(v, unit) * time - slide.length)).abs() <= 2e-9
  prove (exact.y - across(v, unit) * time).abs() <= 2e-9
  scaled_error(speed.along, along(v, unit), taxi(v), time, slide.length)
  scaled_error(speed.across, across(v, unit), taxi(v), time, 0.0)
  prove (along(v, unit) * time).abs() + (across(v, unit) * time).abs()
    <= 1.4152 * taxi(v) * time + 2e-9
}

proof fn turned_size(v: Vector, unit: Vector) {
  require v.x.abs() <= 1e3,
    v.y.abs() <= 1e3,
    unit.x.abs() <= 1.0,
    unit.y.abs() <= 1.0,
    taxi(unit) <= 1.415
  claim taxi(seen(v, unit)) <= 1.4151 * taxi(v) + 1e-11
}

proof fn scaled_error(speed: F32, exact: F64, most: F64, time: F64, length: F64) {
  require 0.0 <= most <= 2e3,
    exact.abs() <= most + 1e-12,
    (F64(speed) - exact).abs() <= 5.02 * ulp * most + 1e-12
  require 0.0 <= time <= 100.0, length.abs() <= 1e5, speed.abs() <= 3e3, exact.abs() <= 3e3
  claim (F64(speed.mul_add(F32(time), -F32(length))) - (exact * time - length)).abs()
    <= 7.05 * ulp * (most * time + length.abs()) + 3e-9
  claim (F64(speed * F32(time)) - exact * time).abs() <= 7.05 * ulp * most * time + 3e-9
  claim (exact * time).abs() <= most * time + 1e-9

  prove (F64(speed) * time - exact * time).abs() <= 5.021 * ulp * most * time + 1e-9
  prove (exact * time).abs() <= most * time + 1e-9
  prove F64(speed).abs() <= 1.0001 * most + 5e-12
  prove F64(speed).abs() * time <= 1.0001 * most * time + 1e-9
  prove (F64(speed.mul_add(F32(time), -F32(length))) - (F64(speed) * time - length)).abs()
      <= 2.01 * ulp * (F64(speed).abs() * time + length.abs()) + 1e-9 by {
    cases speed > 0.0, length > 0.0
  }

  prove (F64(speed * F32(time)) - F64(speed) * time).abs()
    <= 2.01 * ulp * F64(speed).abs() * time + 1e-9
}

// Seeing something as the shuttle does, and then turning it, is seeing it as the box does.
proof fn turns_add_up(v: Vector, a: Vector, b: Vector) {
  require v.x.abs() <= 2e5,
    v.y.abs() <= 2e5,
    a.x.abs() <= 1.0,
    a.y.abs() <= 1.0,
    b.x.abs() <= 1.0,
    b.y.abs() <= 1.0
  require (a.x * a.x + a.y * a.y - 1.0).abs() <= 1e-15
  claim (along(seen(v, a), seen(b, a)) - along(v, b)).abs() <= hair
  claim (across(seen(v, a), seen(b, a)) - across(v, b)).abs() <= hair
}

// One axis is right if the reach has room for the offset's error, and the growth for the shift's.
// The reach can lend the growth some of its room, since a slide ends.
proof fn axis_error(
  offset: F32,
  shift: F32,
  reach: F32,
  growth: F32,
  exact_offset: F64,
  exact_shift: F64,
  exact_reach: F64,
  exact_growth: F64,
  fraction: F64,
  offset_error: F64,
  shift_error: F64,
  loan: F64,
) {
  require is_off_by(offset, exact_offset, offset_error), is_off_by(shift, exact_shift, shift_error)
  require 0.0 <= reach <= 1e6,
    0.0 <= growth <= 1e6,
    growth > 0.0,
    is_small(exact_reach),
    is_small(exact_growth)
  require 0.0 <= fraction <= 1.0, 0.0 <= loan <= 1e3
  require (exact_offset + exact_shift * fraction).abs() <= exact_reach + exact_growth * fraction
  require F64(reach) >= exact_reach + offset_error + loan + 2.0 * hair
  require F64(growth) * (1.0 - 3.1 * ulp) + loan
    >= exact_growth + shift_error + 3.1 * ulp * F64(shift).abs()
  claim span_on_axis(offset, shift, reach, growth).has(fraction)

  prove (F64(shift) * fraction - exact_shift * fraction).abs() <= shift_error * fraction + 1e-9
  prove (F64(offset) + F64(shift) * fraction).abs()
    <= exact_reach + exact_growth * fraction + offset_error + shift_error * fraction + 4e-9
  prove (F64(growth) * (1.0 - 3.1 * ulp) + loan) * fraction
    >= (exact_growth + shift_error + 3.1 * ulp * F64(shift).abs()) * fraction
  prove loan * fraction <= loan
  prove F64(growth) * fraction + loan + 2e-9
    >= exact_growth * fraction
      + shift_error * fraction
      + 3.1 * ulp * (F64(growth) + F64(shift).abs()) * fraction

  span_error(offset, shift, reach, growth, fraction)
}
