// How far each small piece of the F32 arithmetic can be from the truth, which is worked out in F64.
//
// Every length here is under a million meters, so that F64's own rounding fits in a `hair`.

part of sweep

// The most that one F32 rounding changes a number by, as a share of it.
pub const ulp = 1.0 / 16_777_216.0

const hair = 1e-8

spec fn is_small(x: F64) -> Bool { -1e6 <= x <= 1e6 }

spec fn is_off_by(x: F32, exact: F64, error: F64) -> Bool {
  is_small(F64(x)) and is_small(exact) and 0.0 <= error <= 1e3 and (F64(x) - exact).abs() <= error
}

// Whether (x, y) is a unit vector, to within some error in each part.
spec fn is_unit(x: F32, y: F32, exact: Vector, error: F64) -> Bool {
  exact.x.abs() <= 1.00001
    and exact.y.abs() <= 1.00001
    and x.abs() <= 1.0001
    and y.abs() <= 1.0001
    and 0.9999 <= exact.x.abs() + exact.y.abs() <= 1.415
    and (F64(x) - exact.x).abs() <= error
    and (F64(y) - exact.y).abs() <= error
}

proof fn parts_of_a_unit(x: F64, y: F64) {
  require 0.0 <= x <= 2.0, 0.0 <= y <= 2.0, (x * x + y * y - 1.0).abs() <= 1e-12
  claim 0.9999 <= x + y <= 1.415 and x <= 1.00001 and y <= 1.00001

  prove (x - 0.7071) * (x - 0.7071) >= 0.0 and (y - 0.7071) * (y - 0.7071) >= 0.0
}

proof fn product_error(x: F64, f: F64, exact: F64, part: F64, error: F64, part_error: F64) {
  require is_small(x),
    is_small(exact),
    0.0 <= error <= 1e3,
    (x - exact).abs() <= error,
    f.abs() <= 1.0001,
    part.abs() <= 1.00001
  require 0.0 <= part_error <= 1e-6, (f - part).abs() <= part_error
  claim (x * f - exact * part).abs()
    <= error * (part.abs() + 2e-6) + part_error * exact.abs() + 3e-9

  prove error * f.abs() <= error * (part.abs() + 2e-6) + 1e-12
}

// Two products whose errors are known, and their rounded sum.
proof fn sum_error(
  sum: F64,
  a: F64,
  b: F64,
  exact_a: F64,
  exact_b: F64,
  rounding: F64,
  a_error: F64,
  b_error: F64,
) {
  require sum.abs() <= 3e6,
    a.abs() <= 2e6,
    b.abs() <= 2e6,
    exact_a.abs() <= 2e6,
    exact_b.abs() <= 2e6
  require 0.0 <= rounding <= 1e4, 0.0 <= a_error <= 1e4, 0.0 <= b_error <= 1e4
  require (sum - (a + b)).abs() <= rounding,
    (a - exact_a).abs() <= a_error,
    (b - exact_b).abs() <= b_error
  claim (sum - (exact_a + exact_b)).abs() <= rounding + a_error + b_error + 5e-9
}

proof fn errors_add_up(a: F64, b: F64, c: F64, first: F64, second: F64, total: F64) {
  require a.abs() <= 3e6,
    b.abs() <= 3e6,
    c.abs() <= 3e6,
    0.0 <= first <= 1e4,
    0.0 <= second <= 1e4,
    total <= 1e5
  require (a - b).abs() <= first, (b - c).abs() <= second, first + second + 4e-9 <= total
  claim (a - c).abs() <= total
}

proof fn dot_error(
  sum: F32,
  x: F32,
  y: F32,
  a: F32,
  b: F32,
  exact: Vector,
  unit: Vector,
  error: F64,
  unit_error: F64,
) {
  spec rounding = 2.001 * ulp * (F64(x).abs() + F64(y).abs()) + 1e-20

  require sum.abs() <= 3e6, (F64(sum) - (F64(x) * F64(a) + F64(y) * F64(b))).abs() <= rounding
  require is_off_by(x, exact.x, error), is_off_by(y, exact.y, error)
  require 0.0 <= unit_error <= 1e-6, is_unit(a, b, unit, unit_error)

  spec most = 1.416 * error + (unit_error + 2.001 * ulp) * taxi(exact) + 2.0 * hair
  claim (F64(sum) - along(exact, unit)).abs() <= most

  spec x_part = error * (unit.x.abs() + 2e-6) + unit_error * exact.x.abs() + 3e-9
  spec y_part = error * (unit.y.abs() + 2e-6) + unit_error * exact.y.abs() + 3e-9
  prove rounding <= 2.001 * ulp * (taxi(exact) + 2.0 * error) + 1e-12
  prove error * (unit.x.abs() + 2e-6) + error * (unit.y.abs() + 2e-6) <= 1.4155 * error + 1e-12
  prove rounding + x_part + y_part + 5e-9 <= most
  product_error(F64(x), F64(a), exact.x, unit.x, error, unit_error)
  product_error(F64(y), F64(b), exact.y, unit.y, error, unit_error)
  sum_error(
    F64(sum),
    F64(x) * F64(a),
    F64(y) * F64(b),
    exact.x * unit.x,
    exact.y * unit.y,
    rounding,
    x_part,
    y_part,
  )
}

spec fn Local.is_off_by(self, exact: Vector, error: F64) -> Bool {
  (F64(@along) - exact.x).abs() <= error and (F64(@across) - exact.y).abs() <= error
}

proof fn local_error(
  x: F32,
  y: F32,
  a: F32,
  b: F32,
  exact: Vector,
  unit: Vector,
  error: F64,
  unit_error: F64,
) {
  require is_off_by(x, exact.x, error), is_off_by(y, exact.y, error)
  require error <= 100.0, 0.0 <= unit_error <= 1e-6, is_unit(a, b, unit, unit_error)

  spec most = 1.416 * error + (unit_error + 2.001 * ulp) * taxi(exact) + 3.0 * hair
  claim local(x, y, a, b).is_off_by(seen(exact, unit), most)

  spec turned = Vector { x: exact.y, y: -exact.x }
  dot_error(local(x, y, a, b).along, x, y, a, b, exact, unit, error, unit_error)
  dot_error(local(x, y, a, b).across, y, -x, a, b, turned, unit, error + 1e-9, unit_error)
  prove (along(turned, unit) - across(exact, unit)).abs() <= 2e-9
  spec first = 1.416 * (error + 1e-9) + (unit_error + 2.001 * ulp) * taxi(turned) + 2.0 * hair
  errors_add_up(
    F64(local(x, y, a, b).across),
    along(turned, unit),
    across(exact, unit),
    first,
    2e-9,
    most,
  )
}

// Padding on a turned box adds at least as much to its reach.
proof fn reach_error(
  base: F32,
  length: F32,
  width: F32,
  cos: F32,
  sin: F32,
  size: Vector,
  turn: Vector,
  padding: F64,
) {
  require 0.0 <= base <= 1e6,
    0.0 <= length <= 1e6,
    0.0 <= width <= 1e6,
    0.0 <= size.x <= 1e6,
    0.0 <= size.y <= 1e6,
    -hair <= padding <= 1e3
  require F64(length) >= size.x + padding, F64(width) >= size.y + padding
  require cos >= 0.0, sin >= 0.0, turn.x >= 0.0, turn.y >= 0.0, is_unit(cos, sin, turn, 10.0 * ulp)
  claim F64(length.mul_add(cos, width.mul_add(sin, base)))
    >= F64(base) * (1.0 - 2.01 * ulp)
      + size.x * turn.x
      + size.y * turn.y
      + 0.999 * padding
      - 12.1 * ulp * (size.x + size.y)
      - 1.5 * hair

  spec (c, s) = (F64(cos), F64(sin))
  prove F64(length.mul_add(cos, width.mul_add(sin, base)))
    >= (F64(base) + F64(length) * c + F64(width) * s) * (1.0 - 2.001 * ulp) - 1e-9
  prove F64(length) * c >= (size.x + padding) * c and F64(width) * s >= (size.y + padding) * s
  prove padding * c + padding * s >= 0.9998 * padding - 0.5 * hair by { cases padding > 0.0 }
  prove size.x * c >= size.x * turn.x - 10.0 * ulp * size.x - 1e-9
    and size.x * c <= 1.001 * size.x + 1e-9
  prove size.y * s >= size.y * turn.y - 10.0 * ulp * size.y - 1e-9
    and size.y * s <= 1.001 * size.y + 1e-9
}

proof fn quotient_is_below(n: F32, d: F32, fraction: F64) {
  require n.abs() <= 1e7, 0.0 <= d <= 1e7, not identical(d, -0.0), 0.0 <= fraction <= 1.0
  require F64(n) + 1e-9 <= fraction * F64(d) * (1.0 - 1.01 * ulp)
  claim not F64(n / d) > fraction
}

proof fn quotient_is_above(n: F32, d: F32, fraction: F64) {
  require n.abs() <= 1e7, -1e7 <= d < 0.0, 0.0 <= fraction <= 1.0
  require F64(n) + 1e-9 <= fraction * F64(d) * (1.0 + 1.01 * ulp)
  claim F64(n / d) >= fraction

  prove n < 0.0

  if n <= d { prove n / d >= 1.0 }
}

spec fn Span.has(self, fraction: F64) -> Bool { F64(@begins) <= fraction <= F64(@ends) }

proof fn span_error(offset: F32, shift: F32, reach: F32, growth: F32, fraction: F64) {
  require is_small(F64(offset)),
    is_small(F64(shift)),
    0.0 <= reach <= 1e6,
    0.0 <= growth <= 1e6,
    growth > 0.0,
    0.0 <= fraction <= 1.0
  require (F64(offset) + F64(shift) * fraction).abs()
      + 3.1 * ulp * (F64(growth) + F64(shift).abs()) * fraction
      + hair
    <= F64(reach) + F64(growth) * fraction
  claim span_on_axis(offset, shift, reach, growth).has(fraction)

  spec onward = if shift < 0.0 { -offset } else { offset }
  prove (F64(onward) + F64(shift.abs()) * fraction).abs()
      <= (F64(offset) + F64(shift) * fraction).abs() + 1e-9 by {
    cases shift < 0.0
  }

  onward_span_error(onward, shift.abs(), reach, growth, fraction)
}

proof fn onward_span_error(onward: F32, shift: F32, reach: F32, growth: F32, fraction: F64) {
  require is_small(F64(onward)),
    0.0 <= shift <= 1e6,
    0.0 <= reach <= 1e6,
    0.0 <= growth <= 1e6,
    growth > 0.0,
    0.0 <= fraction <= 1.0
  require (F64(onward) + F64(shift) * fraction).abs()
      + 3.1 * ulp * (F64(growth) + F64(shift)) * fraction
      + 0.7 * hair
    <= F64(reach) + F64(growth) * fraction
  claim not F64((-reach - onward) / (growth + shift)) > fraction
  claim if growth - shift < 0.0 {
    F64((onward - reach) / (growth - shift)) >= fraction
  } else {
    not F64((onward - reach) / (growth - shift)) > fraction
  }

  spec (g, s) = (F64(growth) * fraction, F64(shift) * fraction)
  prove -F64(reach) - F64(onward) + 4e-9 <= (g + s) * (1.0 - 3.1 * ulp)
  prove F64(onward) - F64(reach) + 4e-9 <= g - s - 3.1 * ulp * (g + s)
  prove F64(-reach - onward) + 3e-9 <= (g + s) * (1.0 - 2.05 * ulp) by {
    cases -reach - onward > 0.0
  }

  prove F64(onward - reach) + 3e-9 <= g - s - 2.05 * ulp * (g + s) by {
    cases onward - reach > 0.0, g > s
  }

  prove fraction * F64(growth + shift) >= (g + s) * (1.0 - 1.01 * ulp) - 1e-9
  prove (fraction * F64(growth - shift) - (g - s)).abs() <= 1.01 * ulp * (g + s) + 1e-9
  quotient_is_below(-reach - onward, growth + shift, fraction)
  if growth - shift < 0.0 {
    quotient_is_above(onward - reach, growth - shift, fraction)
  } else {
    quotient_is_below(onward - reach, growth - shift, fraction)
  }
}

proof fn a_facing_is_a_unit(x: F32, y: F32, exact: Vector) {
  require is_facing(x, y, exact)
  claim is_unit(x, y, exact, 2.0 * ulp)

  parts_of_a_unit(exact.x.abs(), exact.y.abs())
}

proof fn a_turn_is_a_unit(
  x: F32,
  y: F32,
  exact: Vector,
  other_x: F32,
  other_y: F32,
  other: Vector,
) {
  require is_facing(x, y, exact), is_facing(other_x, other_y, other)

  spec turn = local(x, y, other_x, other_y)
  claim is_unit(turn.along, turn.across, seen(exact, other), 9.5 * ulp)

  spec (cos, sin) = (along(exact, other), across(exact, other))
  a_facing_is_a_unit(x, y, exact)
  a_facing_is_a_unit(other_x, other_y, other)
  prove (cos * cos + sin * sin - 1.0).abs() <= 1e-13
  parts_of_a_unit(cos.abs(), sin.abs())
  local_error(x, y, other_x, other_y, exact, other, 2.0 * ulp, 2.0 * ulp)
}

// One part of the offset. `scale` is at least the size of the box's own part.
proof fn place_error(
  center: F64,
  velocity: F64,
  time: F64,
  x: F32,
  from: F64,
  travel: F64,
  scale: F64,
) {
  require center.abs() <= 1e5,
    velocity.abs() <= 1e3,
    0.0 <= time <= 100.0,
    from.abs() <= 1e5,
    0.0 <= travel <= 1e5
  require from.abs() <= 1.001 * travel, (F64(x) - from).abs() <= 24.0 * ulp * travel
  require 0.0 <= scale <= 1e6, center.abs() + velocity.abs() * time <= scale

  spec exact = center + velocity * time - from
  spec found = F32(velocity).mul_add(F32(time), F32(center) - x)
  claim is_off_by(found, exact, 3.1 * ulp * scale + 27.0 * ulp * travel + hair)
  claim exact.abs() <= 3.1e5
    and exact.abs() <= center.abs() + velocity.abs() * time + 1.001 * travel + 1e-9

  prove x.abs() <= 1.1e5
  prove (F64(found) - (center + velocity * time - F64(x))).abs()
    <= 3.01 * ulp * (center.abs() + velocity.abs() * time) + 2.01 * ulp * F64(x).abs() + 1e-9
}

proof fn size_error(
  half: F32,
  growth: F32,
  exact_half: F64,
  exact_growth: F64,
  time: F64,
  padding: F64,
  rate: F64,
) {
  require 0.0 <= half <= 1.1e5,
    0.0 <= growth <= 1.1e3,
    0.0 <= exact_half <= 1e5,
    0.0 <= exact_growth <= 1e3,
    0.0 <= time <= 100.0
  require 0.0 <= padding <= 10.0,
    -1e-19 <= rate <= 1.0,
    F64(half) >= exact_half + padding,
    F64(growth) >= exact_growth + rate

  spec size = growth.mul_add(F32(time), half)
  claim 0.0 <= size <= 2.3e5
  claim F64(size)
    >= (exact_half + exact_growth * time) * (1.0 - 2.01 * ulp)
      + 0.9999 * (padding + rate * time)
      - 1e-9
  claim 0.0 < growth.mul_add(F32(time), least_growth.along) <= 1.2e5
  claim F64(growth.mul_add(F32(time), least_growth.along))
    >= exact_growth * time * (1.0 - 2.01 * ulp) + 0.9999 * rate * time - 1e-9
}

spec fn rounded_shift(velocity: Vector, x: F32, y: F32, duration: F64, length: F64) -> Local {
  seen_velocity = local(F32(velocity.x), F32(velocity.y), x, y)
  Local {
    along: seen_velocity.along.mul_add(F32(duration), -F32(length)),
    across: seen_velocity.across * F32(duration),
  }
}

// The most that the shuttle and the box move in a slide.
spec fn moved(box: ExactBox, slide: ExactSlide) -> F64 {
  taxi(box.velocity) * slide.duration + slide.length.abs()
}

proof fn shift_error(box: ExactBox, slide: ExactSlide, x: F32, y: F32) {
  require box.is_ordinary(), slide.is_ordinary(), is_facing(x, y, slide.facing)

  spec found = rounded_shift(box.velocity, x, y, slide.duration, slide.length)
  spec exact = seen(shift_of(box, slide), slide.facing)
  claim is_off_by(found.along, exact.x, 7.1 * ulp * moved(box, slide) + hair)
  claim is_off_by(found.across, exact.y, 7.1 * ulp * moved(box, slide) + hair)
  claim taxi(exact) <= 1.416 * moved(box, slide) + hair
  claim exact.x.abs() <= moved(box, slide) + hair and exact.y.abs() <= moved(box, slide) + hair

  spec (v, unit, time) = (box.velocity, slide.facing, slide.duration)
  a_facing_is_a_unit(x, y, unit)
  spec speed = local(F32(v.x), F32(v.y), x, y)
  prove speed.is_off_by(seen(v, unit), 5.02 * ulp * taxi(v) + 1e-12)
  prove along(v, unit).abs() <= taxi(v) + 1e-12 and across(v, unit).abs() <= taxi(v) + 1e-12
  prove taxi(seen(v, unit)) <= 1.4151 * taxi(v) + 1e-11 by { turned_size(v, unit) }
  prove (exact.x - (along(v, unit) * time - slide.length)).abs() <= 2e-9
  prove (exact.y - across(v, unit) * time).abs() <= 2e-9
  scaled_error(speed.along, along(v, unit), taxi(v), time, slide.length)
  scaled_error(speed.across, across(v, unit), taxi(v), time, 0.0)
  prove (along(v, unit) * time).abs() + (across(v, unit) * time).abs()
    <= 1.4152 * taxi(v) * time + 2e-9
}

proof fn turned_size(v: Vector, unit: Vector) {
  require v.x.abs() <= 1e3,
    v.y.abs() <= 1e3,
    unit.x.abs() <= 1.0,
    unit.y.abs() <= 1.0,
    taxi(unit) <= 1.415
  claim taxi(seen(v, unit)) <= 1.4151 * taxi(v) + 1e-11
}

proof fn scaled_error(speed: F32, exact: F64, most: F64, time: F64, length: F64) {
  require 0.0 <= most <= 2e3,
    exact.abs() <= most + 1e-12,
    (F64(speed) - exact).abs() <= 5.02 * ulp * most + 1e-12
  require 0.0 <= time <= 100.0, length.abs() <= 1e5, speed.abs() <= 3e3, exact.abs() <= 3e3
  claim (F64(speed.mul_add(F32(time), -F32(length))) - (exact * time - length)).abs()
    <= 7.05 * ulp * (most * time + length.abs()) + 3e-9
  claim (F64(speed * F32(time)) - exact * time).abs() <= 7.05 * ulp * most * time + 3e-9
  claim (exact * time).abs() <= most * time + 1e-9

  prove (F64(speed) * time - exact * time).abs() <= 5.021 * ulp * most * time + 1e-9
  prove (exact * time).abs() <= most * time + 1e-9
  prove F64(speed).abs() <= 1.0001 * most + 5e-12
  prove F64(speed).abs() * time <= 1.0001 * most * time + 1e-9
  prove (F64(speed.mul_add(F32(time), -F32(length))) - (F64(speed) * time - length)).abs()
      <= 2.01 * ulp * (F64(speed).abs() * time + length.abs()) + 1e-9 by {
    cases speed > 0.0, length > 0.0
  }

  prove (F64(speed * F32(time)) - F64(speed) * time).abs()
    <= 2.01 * ulp * F64(speed).abs() * time + 1e-9
}

// Seeing something as the shuttle does, and then turning it, is seeing it as the box does.
proof fn turns_add_up(v: Vector, a: Vector, b: Vector) {
  require v.x.abs() <= 2e5,
    v.y.abs() <= 2e5,
    a.x.abs() <= 1.0,
    a.y.abs() <= 1.0,
    b.x.abs() <= 1.0,
    b.y.abs() <= 1.0
  require (a.x * a.x + a.y * a.y - 1.0).abs() <= 1e-15
  claim (along(seen(v, a), seen(b, a)) - along(v, b)).abs() <= hair
  claim (across(seen(v, a), seen(b, a)) - across(v, b)).abs() <= hair
}

// One axis is right if the reach has room for the offset's error, and the growth for the shift's.
// The reach can lend the growth some of its room, since a slide ends.
proof fn axis_error(
  offset: F32,
  shift: F32,
  reach: F32,
  growth: F32,
  exact_offset: F64,
  exact_shift: F64,
  exact_reach: F64,
  exact_growth: F64,
  fraction: F64,
  offset_error: F64,
  shift_error: F64,
  loan: F64,
) {
  require is_off_by(offset, exact_offset, offset_error), is_off_by(shift, exact_shift, shift_error)
  require 0.0 <= reach <= 1e6,
    0.0 <= growth <= 1e6,
    growth > 0.0,
    is_small(exact_reach),
    is_small(exact_growth)
  require 0.0 <= fraction <= 1.0, 0.0 <= loan <= 1e3
  require (exact_offset + exact_shift * fraction).abs() <= exact_reach + exact_growth * fraction
  require F64(reach) >= exact_reach + offset_error + loan + 2.0 * hair
  require F64(growth) * (1.0 - 3.1 * ulp) + loan
    >= exact_growth + shift_error + 3.1 * ulp * F64(shift).abs()
  claim span_on_axis(offset, shift, reach, growth).has(fraction)

  prove (F64(shift) * fraction - exact_shift * fraction).abs() <= shift_error * fraction + 1e-9
  prove (F64(offset) + F64(shift) * fraction).abs()
    <= exact_reach + exact_growth * fraction + offset_error + shift_error * fraction + 4e-9
  prove (F64(growth) * (1.0 - 3.1 * ulp) + loan) * fraction
    >= (exact_growth + shift_error + 3.1 * ulp * F64(shift).abs()) * fraction
  prove loan * fraction <= loan
  prove F64(growth) * fraction + loan + 2e-9
    >= exact_growth * fraction
      + shift_error * fraction
      + 3.1 * ulp * (F64(growth) + F64(shift).abs()) * fraction

  span_error(offset, shift, reach, growth, fraction)
}

// The roundings that the box's own size and motion cause, up to some time.
spec fn box_scale(box: ExactBox, time: F64) -> F64 {
  taxi(box.center) + taxi(box.velocity) * time + size_at(box, time).x + size_at(box, time).y
}

spec fn Local.pads(self, exact: Vector, padding: F64) -> Bool {
  0.0 <= @along <= 2.3e5
    and 0.0 <= @across <= 2.3e5
    and 0.0 <= exact.x <= 2.3e5
    and 0.0 <= exact.y <= 2.3e5
    and -hair <= padding <= 10.0
    and F64(@along) >= exact.x + padding
    and F64(@across) >= exact.y + padding
}

proof fn one_shadow_error(
  base: F32,
  size: Local,
  cos: F32,
  sin: F32,
  exact_base: F64,
  exact_size: Vector,
  exact_cos: F64,
  exact_sin: F64,
  base_padding: F64,
  padding: F64,
) {
  require 0.0 <= base <= 2.3e5,
    0.0 <= exact_base <= 2.3e5,
    -hair <= base_padding <= 10.0,
    F64(base) >= exact_base + base_padding
  require size.pads(exact_size, padding),
    is_unit(cos, sin, Vector { x: exact_cos, y: exact_sin }, 9.5 * ulp)

  spec found = size.along.mul_add(cos.abs(), size.across.mul_add(sin.abs(), base))
  spec exact = exact_base + exact_size.x * exact_cos.abs() + exact_size.y * exact_sin.abs()
  claim is_over(found, exact, shadow_room(exact_base, exact_size, base_padding, padding))
  claim exact <= exact_base + 1.0001 * (exact_size.x + exact_size.y) + 1e-9

  spec (c, s) = (exact_cos.abs(), exact_sin.abs())
  prove (F64(cos.abs()) - c).abs() <= 10.0 * ulp by { cases cos >= 0.0, exact_cos >= 0.0 }
  prove (F64(sin.abs()) - s).abs() <= 10.0 * ulp by { cases sin >= 0.0, exact_sin >= 0.0 }
  reach_error(
    base,
    size.along,
    size.across,
    cos.abs(),
    sin.abs(),
    exact_size,
    Vector { x: c, y: s },
    padding,
  )
  rooms_add_up(
    F64(found),
    F64(base),
    exact_base,
    exact_size.x * c,
    exact_size.y * s,
    exact_size,
    base_padding,
    padding,
  )
}

proof fn rooms_add_up(
  found: F64,
  base: F64,
  exact_base: F64,
  first: F64,
  second: F64,
  size: Vector,
  base_padding: F64,
  padding: F64,
) {
  require 0.0 <= found <= 1e6,
    0.0 <= base <= 3e5,
    0.0 <= exact_base <= 3e5,
    0.0 <= first <= 3e5,
    0.0 <= second <= 3e5,
    0.0 <= size.x <= 3e5,
    0.0 <= size.y <= 3e5
  require -hair <= base_padding <= 10.0, -hair <= padding <= 10.0, base >= exact_base + base_padding
  require found
    >= base * (1.0 - 2.01 * ulp)
      + first
      + second
      + 0.999 * padding
      - 12.1 * ulp * (size.x + size.y)
      - 1.5 * hair
  claim found >= exact_base + first + second + shadow_room(exact_base, size, base_padding, padding)
}

proof fn less_room_will_do(found: Local, exact: Vector, x_room: F64, y_room: F64, room: F64) {
  require is_over(found.along, exact.x, x_room),
    is_over(found.across, exact.y, y_room),
    -1.0 <= room <= x_room <= 100.0,
    room <= y_room <= 100.0
  claim found.is_over(exact, room)
}

spec fn is_over(x: F32, exact: F64, room: F64) -> Bool {
  0.0 <= x <= 7e5 and 0.0 <= exact <= 7e5 and F64(x) >= exact + room
}

spec fn shadow_room(base: F64, size: Vector, base_padding: F64, padding: F64) -> F64 {
  0.999 * (base_padding + padding) - 2.1 * ulp * base - 12.1 * ulp * (size.x + size.y) - 2.5 * hair
}

proof fn shadow_error(
  base: Local,
  size: Local,
  turn: Local,
  exact_base: Vector,
  exact_size: Vector,
  exact_turn: Vector,
  base_padding: F64,
  padding: F64,
) {
  require base.pads(exact_base, base_padding), size.pads(exact_size, padding)
  require is_unit(turn.along, turn.across, exact_turn, 9.5 * ulp)

  spec found = reach(base, size, turn)
  spec exact = shadow(exact_base, exact_size, exact_turn)
  claim is_over(found.along, exact.x, shadow_room(exact_base.x, exact_size, base_padding, padding))
  claim is_over(found.across, exact.y, shadow_room(exact_base.y, exact_size, base_padding, padding))
  claim exact.x <= exact_base.x + 1.0001 * (exact_size.x + exact_size.y) + 1e-9
  claim exact.y <= exact_base.y + 1.0001 * (exact_size.x + exact_size.y) + 1e-9

  one_shadow_error(
    base.along, size, turn.along, turn.across, exact_base.x, exact_size, exact_turn.x, exact_turn.y,
    base_padding, padding,
  )
  one_shadow_error(
    base.across, size, turn.across, turn.along, exact_base.y, exact_size, exact_turn.y,
    exact_turn.x, base_padding, padding,
  )
}

// The error in the offset, as either rectangle sees it.
spec fn offset_error(box: ExactBox, time: F64, travel: F64) -> F64 {
  8.5 * ulp * box_scale(box, time) + 47.0 * ulp * travel + 5.0 * hair
}

proof fn offsets_are_close(
  found: MovingBox,
  box: ExactBox,
  x: F32,
  y: F32,
  slide: ExactSlide,
  travel: F64,
  a: F32,
  b: F32,
  unit: Vector,
) {
  require found.pads(box),
    slide.is_ordinary(),
    is_place(x, y, slide.from, travel),
    is_facing(a, b, unit)

  spec dx = found.velocity_x.mul_add(F32(slide.starts), found.x - x)
  spec dy = found.velocity_y.mul_add(F32(slide.starts), found.y - y)
  spec exact = seen(offset_of(box, slide), unit)
  claim is_off_by(local(dx, dy, a, b).along, exact.x, offset_error(box, slide.starts, travel))
  claim is_off_by(local(dx, dy, a, b).across, exact.y, offset_error(box, slide.starts, travel))

  spec scale = box_scale(box, slide.starts) + 1e-9
  spec error = 3.1 * ulp * scale + 27.0 * ulp * travel + hair
  prove 0.0 <= scale <= 9e5
  place_error(box.center.x, box.velocity.x, slide.starts, x, slide.from.x, travel, scale)
  place_error(box.center.y, box.velocity.y, slide.starts, y, slide.from.y, travel, scale)
  a_facing_is_a_unit(a, b, unit)
  local_error(dx, dy, a, b, offset_of(box, slide), unit, error, 2.0 * ulp)
  prove taxi(offset_of(box, slide)) <= scale + 2.002 * travel + hair
  prove 1.416 * error + (2.0 * ulp + 2.001 * ulp) * taxi(offset_of(box, slide)) + 3.0 * hair
    <= offset_error(box, slide.starts, travel)
  prove exact.x.abs() <= 7e5
    and exact.y.abs() <= 7e5
    and 0.0 <= offset_error(box, slide.starts, travel) <= 1.0
}

spec fn size_padding(box: ExactBox, time: F64) -> F64 { 26.0 * ulp * box_scale(box, time) + 8.9e-7 }

spec fn growth_padding(box: ExactBox, time: F64) -> F64 {
  31.8 * ulp * taxi(box.velocity) * time
    + 26.0 * ulp * (growth_in(box, time).x + growth_in(box, time).y)
    - 2e-9
}

proof fn sizes_are_padded(found: MovingBox, box: ExactBox, time: F64) {
  require found.pads(box), 0.0 <= time <= 100.0

  spec growth = found.growth_in(F32(time))
  claim found.half_size_at(F32(time)).pads(size_at(box, time), size_padding(box, time))
  claim growth.pads(growth_in(box, time), growth_padding(box, time))

  spec padding = 29.0 * ulp * (taxi(box.center) + box.half_size.x + box.half_size.y) + 9e-7
  spec rate = 31.9 * ulp * taxi(box.velocity) + 29.0 * ulp * (box.growth.x + box.growth.y) - 1e-20
  size_error(
    found.half_length, found.length_growth, box.half_size.x, box.growth.x, time, padding, rate,
  )
  size_error(
    found.half_width, found.width_growth, box.half_size.y, box.growth.y, time, padding, rate,
  )
  prove rate * time
    >= 31.89 * ulp * taxi(box.velocity) * time
      + 28.99 * ulp * (box.growth.x * time + box.growth.y * time)
      - 1e-12
}

proof fn shift_size(box: ExactBox, slide: ExactSlide) {
  require box.is_ordinary(),
    slide.is_ordinary(),
    slide.facing.x.abs() <= 1.0,
    slide.facing.y.abs() <= 1.0,
    taxi(slide.facing) <= 1.415
  claim taxi(shift_of(box, slide)) <= 1.4155 * moved(box, slide) + 2e-9
}

proof fn seen_size(v: Vector, unit: Vector) {
  require v.x.abs() <= 3e5, v.y.abs() <= 3e5, unit.x.abs() <= 1.0, unit.y.abs() <= 1.0
  claim along(v, unit).abs() <= taxi(v) + 1e-9 and across(v, unit).abs() <= taxi(v) + 1e-9
}

proof fn box_shift_error(box: ExactBox, slide: ExactSlide, x: F32, y: F32, box_x: F32, box_y: F32) {
  require box.is_ordinary(),
    slide.is_ordinary(),
    is_facing(x, y, slide.facing),
    is_facing(box_x, box_y, box.facing)

  spec shift = rounded_shift(box.velocity, x, y, slide.duration, slide.length)
  spec turn = local(box_x, box_y, x, y)
  spec found = local(shift.along, shift.across, turn.along, turn.across)
  spec exact = seen(shift_of(box, slide), box.facing)
  spec error = 26.5 * ulp * moved(box, slide) + 7.0 * hair
  claim is_off_by(found.along, exact.x, error) and is_off_by(found.across, exact.y, error)
  claim exact.x.abs() <= 1.416 * moved(box, slide) + hair
    and exact.y.abs() <= 1.416 * moved(box, slide) + hair

  spec first = seen(shift_of(box, slide), slide.facing)
  spec second = seen(first, seen(box.facing, slide.facing))
  spec first_error = 7.1 * ulp * moved(box, slide) + hair
  spec second_error = 1.416 * first_error + (9.5 * ulp + 2.001 * ulp) * taxi(first) + 3.0 * hair
  shift_error(box, slide, x, y)
  a_turn_is_a_unit(box_x, box_y, box.facing, x, y, slide.facing)
  local_error(
    shift.along,
    shift.across,
    turn.along,
    turn.across,
    first,
    seen(box.facing, slide.facing),
    first_error,
    9.5 * ulp,
  )
  turns_add_up(shift_of(box, slide), slide.facing, box.facing)
  prove 0.0 <= moved(box, slide) <= 3.1e5
  errors_add_up(F64(found.along), second.x, exact.x, second_error, hair, error)
  errors_add_up(F64(found.across), second.y, exact.y, second_error, hair, error)
  prove exact.x.abs() <= 5e5 and exact.y.abs() <= 5e5
  a_facing_is_a_unit(x, y, slide.facing)
  shift_size(box, slide)
  seen_size(shift_of(box, slide), box.facing)
}

// Whether an offset and a reach meet the budget that all four axes do. `travel` is to the slide's
// start.
spec fn start_fits(
  offset: F32,
  reach: F32,
  exact_offset: F64,
  exact_reach: F64,
  scale: F64,
  travel: F64,
  length: F64,
) -> Bool {
  0.0 <= scale <= 9e5
    and 0.0 <= travel <= 1e5
    and 0.0 <= length <= 1e5
    and is_off_by(offset, exact_offset, 8.5 * ulp * scale + 47.0 * ulp * travel + 5.0 * hair)
    and is_over(reach, exact_reach, 13.0 * ulp * scale + 59.0 * ulp * (travel + length) + 8e-7)
}

// The same for a shift and a growth, where the box drifts and grows by some amounts.
spec fn change_fits(
  shift: F32,
  growth: F32,
  exact_shift: F64,
  exact_growth: F64,
  drift: F64,
  grown: F64,
  length: F64,
) -> Bool {
  0.0 <= drift <= 2.1e5
    and 0.0 <= grown <= 2.1e5
    and 0.0 <= length <= 1e5
    and is_off_by(shift, exact_shift, 26.5 * ulp * (drift + length) + 7.0 * hair)
    and exact_shift.abs() <= 1.416 * (drift + length) + hair
    and is_over(growth, exact_growth, 31.7 * ulp * drift + 13.0 * ulp * grown - 4.0 * hair)
    and growth > 0.0
    and exact_growth <= 1.001 * grown + hair
}

proof fn an_axis_fits(
  offset: F32,
  shift: F32,
  reach: F32,
  growth: F32,
  exact_offset: F64,
  exact_shift: F64,
  exact_reach: F64,
  exact_growth: F64,
  fraction: F64,
  scale: F64,
  travel: F64,
  length: F64,
  drift: F64,
  grown: F64,
) {
  require start_fits(offset, reach, exact_offset, exact_reach, scale, travel, length)
  require change_fits(shift, growth, exact_shift, exact_growth, drift, grown, length)
  require 0.0 <= fraction <= 1.0,
    (exact_offset + exact_shift * fraction).abs() <= exact_reach + exact_growth * fraction
  claim span_on_axis(offset, shift, reach, growth).has(fraction)

  spec offset_error = 8.5 * ulp * scale + 47.0 * ulp * travel + 5.0 * hair
  spec shift_error = 26.5 * ulp * (drift + length) + 7.0 * hair
  spec loan = 32.0 * ulp * length + 20.0 * hair
  prove F64(shift).abs() <= 1.42 * (drift + length) + 10.0 * hair
  axis_error(
    offset, shift, reach, growth, exact_offset, exact_shift, exact_reach, exact_growth, fraction,
    offset_error, shift_error, loan,
  )
}

// The reaches as a slide starts, along and across the shuttle and then the box.
proof fn reaches_fit(
  found: MovingBox,
  box: ExactBox,
  size: Local,
  slide: ExactSlide,
  a: F32,
  b: F32,
  travel: F64,
) {
  require found.pads(box), slide.is_ordinary(), is_facing(a, b, slide.facing), 0.0 <= travel <= 2e5
  require pads_shuttle(size.along, size.across, slide.half_size, travel)

  spec turn = local(found.facing_x, found.facing_y, a, b)
  spec exact_turn = seen(box.facing, slide.facing)
  spec box_size = found.half_size_at(F32(slide.starts))
  spec exact_size = size_at(box, slide.starts)
  spec scale = box_scale(box, slide.starts)
  spec room = 13.0 * ulp * scale + 59.0 * ulp * travel + 8e-7
  claim 0.0 <= scale <= 9e5
  claim reach(size, box_size, turn).is_over(shadow(slide.half_size, exact_size, exact_turn), room)
  claim reach(box_size, size, turn).is_over(shadow(exact_size, slide.half_size, exact_turn), room)

  spec padding = 28.0 * ulp * (slide.half_size.x + slide.half_size.y) + 60.0 * ulp * travel - 1e-9
  spec box_padding = size_padding(box, slide.starts)
  a_turn_is_a_unit(found.facing_x, found.facing_y, box.facing, a, b, slide.facing)
  sizes_are_padded(found, box, slide.starts)
  prove 0.0 <= scale <= 9e5 and exact_size.x + exact_size.y <= scale + 1e-9
  shadow_error(size, box_size, turn, slide.half_size, exact_size, exact_turn, padding, box_padding)
  shadow_error(box_size, size, turn, exact_size, slide.half_size, exact_turn, box_padding, padding)
  rooms_are_enough(slide.half_size, exact_size, scale, travel)
  less_room_will_do(
    reach(size, box_size, turn),
    shadow(slide.half_size, exact_size, exact_turn),
    shadow_room(slide.half_size.x, exact_size, padding, box_padding),
    shadow_room(slide.half_size.y, exact_size, padding, box_padding),
    room,
  )
  less_room_will_do(
    reach(box_size, size, turn),
    shadow(exact_size, slide.half_size, exact_turn),
    shadow_room(exact_size.x, slide.half_size, box_padding, padding),
    shadow_room(exact_size.y, slide.half_size, box_padding, padding),
    room,
  )
}

spec fn Local.is_over(self, exact: Vector, room: F64) -> Bool {
  is_over(@along, exact.x, room) and is_over(@across, exact.y, room)
}

proof fn rooms_are_enough(shuttle: Vector, size: Vector, scale: F64, travel: F64) {
  require 0.0 <= shuttle.x <= 1e5,
    0.0 <= shuttle.y <= 1e5,
    0.0 <= size.x <= 2.3e5,
    0.0 <= size.y <= 2.3e5
  require 0.0 <= scale <= 9e5, size.x + size.y <= scale + 1e-9, 0.0 <= travel <= 2e5

  spec padding = 28.0 * ulp * (shuttle.x + shuttle.y) + 60.0 * ulp * travel - 1e-9
  spec box_padding = 26.0 * ulp * scale + 8.9e-7
  spec room = 13.0 * ulp * scale + 59.0 * ulp * travel + 8e-7
  claim room <= shadow_room(shuttle.x, size, padding, box_padding)
    and room <= shadow_room(shuttle.y, size, padding, box_padding)
  claim room <= shadow_room(size.x, shuttle, box_padding, padding)
    and room <= shadow_room(size.y, shuttle, box_padding, padding)
}

// The growths during a slide, in the same order.
proof fn growths_fit(found: MovingBox, box: ExactBox, time: F64, a: F32, b: F32, facing: Vector) {
  require found.pads(box), 0.0 <= time <= 100.0, is_facing(a, b, facing)

  spec turn = local(found.facing_x, found.facing_y, a, b)
  spec growth = found.growth_in(F32(time))
  spec exact = growth_in(box, time)
  spec drift = taxi(box.velocity) * time
  spec grown = exact.x + exact.y
  claim 0.0 <= drift <= 2.1e5 and 0.0 <= grown <= 2.1e5
  claim growth.grows_by(exact, drift, grown)
  claim reach(least_growth, growth, turn)
    .grows_by(shadow(no_size, exact, seen(box.facing, facing)), drift, grown)

  spec padding = growth_padding(box, time)
  spec room = 31.7 * ulp * drift + 13.0 * ulp * grown - 4.0 * hair
  a_turn_is_a_unit(found.facing_x, found.facing_y, box.facing, a, b, facing)
  sizes_are_padded(found, box, time)
  shadow_error(least_growth, growth, turn, no_size, exact, seen(box.facing, facing), 0.0, padding)
  prove room <= padding and room <= shadow_room(0.0, exact, 0.0, padding)
  less_room_will_do(growth, exact, padding, padding, room)
  spec turned = reach(least_growth, growth, turn)
  spec turned_room = shadow_room(0.0, exact, 0.0, padding)
  less_room_will_do(
    turned,
    shadow(no_size, exact, seen(box.facing, facing)),
    turned_room,
    turned_room,
    room,
  )
  prove turned.along > 0.0 and turned.across > 0.0
  prove 1.0001 * grown + 2e-9 <= 1.001 * grown + hair
  prove shadow(no_size, exact, seen(box.facing, facing)).x <= 1.001 * grown + hair
  prove shadow(no_size, exact, seen(box.facing, facing)).y <= 1.001 * grown + hair
}

spec fn Local.grows_by(self, exact: Vector, drift: F64, grown: F64) -> Bool {
  @is_over(exact, 31.7 * ulp * drift + 13.0 * ulp * grown - 4.0 * hair)
    and @along > 0.0
    and @across > 0.0
    and exact.x <= 1.001 * grown + hair
    and exact.y <= 1.001 * grown + hair
}

proof fn two_axes_fit(
  offset: Local,
  shift: Local,
  reach: Local,
  growth: Local,
  exact_offset: Vector,
  exact_shift: Vector,
  exact_reach: Vector,
  exact_growth: Vector,
  fraction: F64,
  scale: F64,
  travel: F64,
  length: F64,
  drift: F64,
  grown: F64,
) {
  require 0.0 <= scale <= 9e5,
    0.0 <= travel <= 1e5,
    0.0 <= length <= 1e5,
    0.0 <= drift <= 2.1e5,
    0.0 <= grown <= 2.1e5

  spec offset_error = 8.5 * ulp * scale + 47.0 * ulp * travel + 5.0 * hair

  require is_off_by(offset.along, exact_offset.x, offset_error),
    is_off_by(offset.across, exact_offset.y, offset_error)
  require reach.is_over(exact_reach, 13.0 * ulp * scale + 59.0 * ulp * (travel + length) + 8e-7)
  require shift.shifts_by(exact_shift, drift + length), growth.grows_by(exact_growth, drift, grown)
  require 0.0 <= fraction <= 1.0,
    shadows_meet(exact_offset, exact_shift, exact_reach, exact_growth, fraction)

  claim span_on_axis(offset.along, shift.along, reach.along, growth.along).has(fraction)
  claim span_on_axis(offset.across, shift.across, reach.across, growth.across).has(fraction)

  an_axis_fits(
    offset.along, shift.along, reach.along, growth.along, exact_offset.x, exact_shift.x,
    exact_reach.x, exact_growth.x, fraction, scale, travel, length, drift, grown,
  )
  an_axis_fits(
    offset.across, shift.across, reach.across, growth.across, exact_offset.y, exact_shift.y,
    exact_reach.y, exact_growth.y, fraction, scale, travel, length, drift, grown,
  )
}

spec fn Local.shifts_by(self, exact: Vector, moved: F64) -> Bool {
  is_off_by(@along, exact.x, 26.5 * ulp * moved + 7.0 * hair)
    and is_off_by(@across, exact.y, 26.5 * ulp * moved + 7.0 * hair)
    and exact.x.abs() <= 1.416 * moved + hair
    and exact.y.abs() <= 1.416 * moved + hair
}

proof fn shift_fits(box: ExactBox, slide: ExactSlide, x: F32, y: F32) {
  require box.is_ordinary(), slide.is_ordinary(), is_facing(x, y, slide.facing)
  claim rounded_shift(box.velocity, x, y, slide.duration, slide.length)
    .shifts_by(seen(shift_of(box, slide), slide.facing), moved(box, slide))

  shift_error(box, slide, x, y)
  prove 0.0 <= moved(box, slide) <= 3.1e5
  prove 7.1 * ulp * moved(box, slide) + hair <= 26.5 * ulp * moved(box, slide) + 7.0 * hair
  prove moved(box, slide) + hair <= 1.416 * moved(box, slide) + hair
}

proof fn a_span_is_not_empty(span: Span, fraction: F64) {
  require span.has(fraction), 0.0 <= fraction <= 1.0, span.begins >= 0.0, span.ends <= 1.0
  claim span.begins <= span.ends
}

proof fn two_axes_meet(
  offset: Local,
  reach: Local,
  exact_offset: Vector,
  shift: Vector,
  exact_reach: Vector,
  growth: Vector,
  scale: F64,
) {
  spec error = 8.5 * ulp * scale + 47.0 * ulp * 0.0 + 5.0 * hair

  require 0.0 <= scale <= 9e5,
    is_off_by(offset.along, exact_offset.x, error),
    is_off_by(offset.across, exact_offset.y, error)
  require reach.is_over(exact_reach, 13.0 * ulp * scale + 59.0 * ulp * 0.0 + 8e-7)
  require is_small(shift.x),
    is_small(shift.y),
    is_small(growth.x),
    is_small(growth.y),
    shadows_meet(exact_offset, shift, exact_reach, growth, 0.0)

  claim offset.is_within(reach)

  prove F64(offset.along).abs() <= F64(reach.along)
    and F64(offset.across).abs() <= F64(reach.across)
}

// In no time, a box sweeps nothing.
proof fn meets_in_no_time(
  passing: Passing,
  box: MovingBox,
  a: F32,
  b: F32,
  own: Local,
  other: Local,
) {
  require passing.half_time == 0.0,
    a.abs() <= 2.0,
    b.abs() <= 2.0,
    box.velocity_x.abs() <= 2e3,
    box.velocity_y.abs() <= 2e3
  require 0.0 <= own.along <= 1e6,
    0.0 <= own.across <= 1e6,
    0.0 <= other.along <= 1e6,
    0.0 <= other.across <= 1e6
  require passing.turn.along.abs() <= 4.0, passing.turn.across.abs() <= 4.0
  require local(passing.x, passing.y, a, b).is_within(reach(own, other, passing.turn))
  claim passing.meets(box, a, b, own, other)

  spec velocity = local(box.velocity_x, box.velocity_y, a, b)
  prove velocity.along.abs().mul_add(passing.half_time, own.along) >= own.along
  prove velocity.across.abs().mul_add(passing.half_time, own.across) >= own.across
}
