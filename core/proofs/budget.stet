// Adds up the errors on each axis, and shows that the padding is more than all of them.
//
// This is the budget, in F32 roundings of each quantity. The padding is 32 of each, and 64 of the
// shuttle's travel.
//
//     The box's place and size   8.5 for the offset, 12.1 for the reach, and 6 for the size itself
//     The shuttle's size         12.1 for the reach, and 4 for the size itself
//     The shuttle's travel       47 for the offset, of which 34 are for where it's placed
//     The motion in a slide      26.5 for the shift, and 4.5 for the division

part of sweep

// How far away and how large a box can be by some time, which its roundings are in step with.
spec fn box_scale(box: ExactBox, time: F64) -> F64 {
  taxi(box.center) + taxi(box.velocity) * time + size_at(box, time).x + size_at(box, time).y
}

spec fn Local.pads(self, exact: Vector, padding: F64) -> Bool {
  0.0 <= @along <= 2.3e5
    and 0.0 <= @across <= 2.3e5
    and 0.0 <= exact.x <= 2.3e5
    and 0.0 <= exact.y <= 2.3e5
    and -hair <= padding <= 10.0
    and F64(@along) >= exact.x + padding
    and F64(@across) >= exact.y + padding
}

proof fn one_shadow_error(
  base: F32,
  size: Local,
  cos: F32,
  sin: F32,
  exact_base: F64,
  exact_size: Vector,
  exact_cos: F64,
  exact_sin: F64,
  base_padding: F64,
  padding: F64,
) {
  require 0.0 <= base <= 2.3e5,
    0.0 <= exact_base <= 2.3e5,
    -hair <= base_padding <= 10.0,
    F64(base) >= exact_base + base_padding
  require size.pads(exact_size, padding),
    is_unit(cos, sin, Vector { x: exact_cos, y: exact_sin }, 9.5 * ulp)

  spec found = size.along.mul_add(cos.abs(), size.across.mul_add(sin.abs(), base))
  spec exact = exact_base + exact_size.x * exact_cos.abs() + exact_size.y * exact_sin.abs()
  claim is_over(found, exact, shadow_room(exact_base, exact_size, base_padding, padding))
  claim exact <= exact_base + 1.0001 * (exact_size.x + exact_size.y) + 1e-9

  spec (c, s) = (exact_cos.abs(), exact_sin.abs())
  prove (F64(cos.abs()) - c).abs() <= 10.0 * ulp by { cases cos >= 0.0, exact_cos >= 0.0 }
  prove (F64(sin.abs()) - s).abs() <= 10.0 * ulp by { cases sin >= 0.0, exact_sin >= 0.0 }
  reach_error(
    base,
    size.along,
    size.across,
    cos.abs(),
    sin.abs(),
    exact_size,
    Vector { x: c, y: s },
    padding,
  )
  rooms_add_up(
    F64(found),
    F64(base),
    exact_base,
    exact_size.x * c,
    exact_size.y * s,
    exact_size,
    base_padding,
    padding,
  )
}

proof fn rooms_add_up(
  found: F64,
  base: F64,
  exact_base: F64,
  first: F64,
  second: F64,
  size: Vector,
  base_padding: F64,
  padding: F64,
) {
  require 0.0 <= found <= 1e6,
    0.0 <= base <= 3e5,
    0.0 <= exact_base <= 3e5,
    0.0 <= first <= 3e5,
    0.0 <= second <= 3e5,
    0.0 <= size.x <= 3e5,
    0.0 <= size.y <= 3e5
  require -hair <= base_padding <= 10.0, -hair <= padding <= 10.0, base >= exact_base + base_padding
  require found
    >= base * (1.0 - 2.01 * ulp)
      + first
      + second
      + 0.999 * padding
      - 12.1 * ulp * (size.x + size.y)
      - 1.5 * hair
  claim found >= exact_base + first + second + shadow_room(exact_base, size, base_padding, padding)
}

proof fn less_room_will_do(found: Local, exact: Vector, x_room: F64, y_room: F64, room: F64) {
  require is_over(found.along, exact.x, x_room),
    is_over(found.across, exact.y, y_room),
    -1.0 <= room <= x_room <= 100.0,
    room <= y_room <= 100.0
  claim found.is_over(exact, room)
}

spec fn is_over(x: F32, exact: F64, room: F64) -> Bool {
  0.0 <= x <= 7e5 and 0.0 <= exact <= 7e5 and F64(x) >= exact + room
}

spec fn shadow_room(base: F64, size: Vector, base_padding: F64, padding: F64) -> F64 {
  0.999 * (base_padding + padding) - 2.1 * ulp * base - 12.1 * ulp * (size.x + size.y) - 2.5 * hair
}

proof fn shadow_error(
  base: Local,
  size: Local,
  turn: Local,
  exact_base: Vector,
  exact_size: Vector,
  exact_turn: Vector,
  base_padding: F64,
  padding: F64,
) {
  require base.pads(exact_base, base_padding), size.pads(exact_size, padding)
  require is_unit(turn.along, turn.across, exact_turn, 9.5 * ulp)

  spec found = reach(base, size, turn)
  spec exact = shadow(exact_base, exact_size, exact_turn)
  claim is_over(found.along, exact.x, shadow_room(exact_base.x, exact_size, base_padding, padding))
  claim is_over(found.across, exact.y, shadow_room(exact_base.y, exact_size, base_padding, padding))
  claim exact.x <= exact_base.x + 1.0001 * (exact_size.x + exact_size.y) + 1e-9
  claim exact.y <= exact_base.y + 1.0001 * (exact_size.x + exact_size.y) + 1e-9

  one_shadow_error(
    base.along, size, turn.along, turn.across, exact_base.x, exact_size, exact_turn.x, exact_turn.y,
    base_padding, padding,
  )
  one_shadow_error(
    base.across, size, turn.across, turn.along, exact_base.y, exact_size, exact_turn.y,
    exact_turn.x, base_padding, padding,
  )
}

// The error in the offset, as either rectangle sees it.
spec fn offset_error(box: ExactBox, time: F64, travel: F64) -> F64 {
  8.5 * ulp * box_scale(box, time) + 47.0 * ulp * travel + 5.0 * hair
}

proof fn offsets_are_close(
  found: MovingBox,
  box: ExactBox,
  x: F32,
  y: F32,
  slide: ExactSlide,
  travel: F64,
  a: F32,
  b: F32,
  unit: Vector,
) {
  require found.pads(box),
    slide.is_ordinary(),
    is_place(x, y, slide.from, travel),
    is_facing(a, b, unit)

  spec dx = found.velocity_x.mul_add(F32(slide.starts), found.x - x)
  spec dy = found.velocity_y.mul_add(F32(slide.starts), found.y - y)
  spec exact = seen(offset_of(box, slide), unit)
  claim is_off_by(local(dx, dy, a, b).along, exact.x, offset_error(box, slide.starts, travel))
  claim is_off_by(local(dx, dy, a, b).across, exact.y, offset_error(box, slide.starts, travel))

  spec scale = box_scale(box, slide.starts) + 1e-9
  spec error = 3.1 * ulp * scale + 27.0 * ulp * travel + hair
  prove 0.0 <= scale <= 9e5
  place_error(box.center.x, box.velocity.x, slide.starts, x, slide.from.x, travel, scale)
  place_error(box.center.y, box.velocity.y, slide.starts, y, slide.from.y, travel, scale)
  a_facing_is_a_unit(a, b, unit)
  local_error(dx, dy, a, b, offset_of(box, slide), unit, error, 2.0 * ulp)
  prove taxi(offset_of(box, slide)) <= scale + 2.002 * travel + hair
  prove 1.416 * error + (2.0 * ulp + 2.001 * ulp) * taxi(offset_of(box, slide)) + 3.0 * hair
    <= offset_error(box, slide.starts, travel)
  prove exact.x.abs() <= 7e5
    and exact.y.abs() <= 7e5
    and 0.0 <= offset_error(box, slide.starts, travel) <= 1.0
}

spec fn size_padding(box: ExactBox, time: F64) -> F64 { 26.0 * ulp * box_scale(box, time) + 8.9e-7 }

spec fn growth_padding(box: ExactBox, time: F64) -> F64 {
  31.8 * ulp * taxi(box.velocity) * time
    + 26.0 * ulp * (growth_in(box, time).x + growth_in(box, time).y)
    - 2e-9
}

proof fn sizes_are_padded(found: MovingBox, box: ExactBox, time: F64) {
  require found.pads(box), 0.0 <= time <= 100.0

  spec growth = found.growth_in(F32(time))
  claim found.half_size_at(F32(time)).pads(size_at(box, time), size_padding(box, time))
  claim growth.pads(growth_in(box, time), growth_padding(box, time))

  spec padding = 29.0 * ulp * (taxi(box.center) + box.half_size.x + box.half_size.y) + 9e-7
  spec rate = 31.9 * ulp * taxi(box.velocity) + 29.0 * ulp * (box.growth.x + box.growth.y) - 1e-20
  size_error(
    found.half_length, found.length_growth, box.half_size.x, box.growth.x, time, padding, rate,
  )
  size_error(
    found.half_width, found.width_growth, box.half_size.y, box.growth.y, time, padding, rate,
  )
  prove rate * time
    >= 31.89 * ulp * taxi(box.velocity) * time
      + 28.99 * ulp * (box.growth.x * time + box.growth.y * time)
      - 1e-12
}

proof fn shift_size(box: ExactBox, slide: ExactSlide) {
  require box.is_ordinary(),
    slide.is_ordinary(),
    slide.facing.x.abs() <= 1.0,
    slide.facing.y.abs() <= 1.0,
    taxi(slide.facing) <= 1.415
  claim taxi(shift_of(box, slide)) <= 1.4155 * moved(box, slide) + 2e-9
}

proof fn seen_size(v: Vector, unit: Vector) {
  require v.x.abs() <= 3e5, v.y.abs() <= 3e5, unit.x.abs() <= 1.0, unit.y.abs() <= 1.0
  claim along(v, unit).abs() <= taxi(v) + 1e-9 and across(v, unit).abs() <= taxi(v) + 1e-9
}

proof fn box_shift_error(box: ExactBox, slide: ExactSlide, x: F32, y: F32, box_x: F32, box_y: F32) {
  require box.is_ordinary(),
    slide.is_ordinary(),
    is_facing(x, y, slide.facing),
    is_facing(box_x, box_y, box.facing)

  spec shift = rounded_shift(box.velocity, x, y, slide.duration, slide.length)
  spec turn = local(box_x, box_y, x, y)
  spec found = local(shift.along, shift.across, turn.along, turn.across)
  spec exact = seen(shift_of(box, slide), box.facing)
  spec error = 26.5 * ulp * moved(box, slide) + 7.0 * hair
  claim is_off_by(found.along, exact.x, error) and is_off_by(found.across, exact.y, error)
  claim exact.x.abs() <= 1.416 * moved(box, slide) + hair
    and exact.y.abs() <= 1.416 * moved(box, slide) + hair

  spec first = seen(shift_of(box, slide), slide.facing)
  spec second = seen(first, seen(box.facing, slide.facing))
  spec first_error = 7.1 * ulp * moved(box, slide) + hair
  spec second_error = 1.416 * first_error + (9.5 * ulp + 2.001 * ulp) * taxi(first) + 3.0 * hair
  shift_error(box, slide, x, y)
  a_turn_is_a_unit(box_x, box_y, box.facing, x, y, slide.facing)
  local_error(
    shift.along,
    shift.across,
    turn.along,
    turn.across,
    first,
    seen(box.facing, slide.facing),
    first_error,
    9.5 * ulp,
  )
  turns_add_up(shift_of(box, slide), slide.facing, box.facing)
  prove 0.0 <= moved(box, slide) <= 3.1e5
  errors_add_up(F64(found.along), second.x, exact.x, second_error, hair, error)
  errors_add_up(F64(found.across), second.y, exact.y, second_error, hair, error)
  prove exact.x.abs() <= 5e5 and exact.y.abs() <= 5e5
  a_facing_is_a_unit(x, y, slide.facing)
  shift_size(box, slide)
  seen_size(shift_of(box, slide), box.facing)
}

// Whether an offset and a reach meet the budget that all four axes do. `travel` is to the slide's
// start.
spec fn start_fits(
  offset: F32,
  reach: F32,
  exact_offset: F64,
  exact_reach: F64,
  scale: F64,
  travel: F64,
  length: F64,
) -> Bool {
  0.0 <= scale <= 9e5
    and 0.0 <= travel <= 1e5
    and 0.0 <= length <= 1e5
    and is_off_by(offset, exact_offset, 8.5 * ulp * scale + 47.0 * ulp * travel + 5.0 * hair)
    and is_over(reach, exact_reach, 13.0 * ulp * scale + 59.0 * ulp * (travel + length) + 8e-7)
}

// The same for a shift and a growth, where the box drifts and grows by some amounts.
spec fn change_fits(
  shift: F32,
  growth: F32,
  exact_shift: F64,
  exact_growth: F64,
  drift: F64,
  grown: F64,
  length: F64,
) -> Bool {
  0.0 <= drift <= 2.1e5
    and 0.0 <= grown <= 2.1e5
    and 0.0 <= length <= 1e5
    and is_off_by(shift, exact_shift, 26.5 * ulp * (drift + length) + 7.0 * hair)
    and exact_shift.abs() <= 1.416 * (drift + length) + hair
    and is_over(growth, exact_growth, 31.7 * ulp * drift + 13.0 * ulp * grown - 4.0 * hair)
    and growth > 0.0
    and exact_growth <= 1.001 * grown + hair
}

proof fn an_axis_fits(
  offset: F32,
  shift: F32,
  reach: F32,
  growth: F32,
  exact_offset: F64,
  exact_shift: F64,
  exact_reach: F64,
  exact_growth: F64,
  fraction: F64,
  scale: F64,
  travel: F64,
  length: F64,
  drift: F64,
  grown: F64,
) {
  require start_fits(offset, reach, exact_offset, exact_reach, scale, travel, length)
  require change_fits(shift, growth, exact_shift, exact_growth, drift, grown, length)
  require 0.0 <= fraction <= 1.0,
    (exact_offset + exact_shift * fraction).abs() <= exact_reach + exact_growth * fraction
  claim span_on_axis(offset, shift, reach, growth).has(fraction)

  spec offset_error = 8.5 * ulp * scale + 47.0 * ulp * travel + 5.0 * hair
  spec shift_error = 26.5 * ulp * (drift + length) + 7.0 * hair
  spec loan = 32.0 * ulp * length + 20.0 * hair
  prove F64(shift).abs() <= 1.42 * (drift + length) + 10.0 * hair
  axis_error(
    offset, shift, reach, growth, exact_offset, exact_shift, exact_reach, exact_growth, fraction,
    offset_error, shift_error, loan,
  )
}

// The reaches as a slide starts, along and across the shuttle and then the box.
proof fn reaches_fit(
  found: MovingBox,
  box: ExactBox,
  size: Local,
  slide: ExactSlide,
  a: F32,
  b: F32,
  travel: F64,
) {
  require found.pads(box), slide.is_ordinary(), is_facing(a, b, slide.facing), 0.0 <= travel <= 2e5
  require pads_shuttle(size.along, size.across, slide.half_size, travel)

  spec turn = local(found.facing_x, found.facing_y, a, b)
  spec exact_turn = seen(box.facing, slide.facing)
  spec box_size = found.half_size_at(F32(slide.starts))
  spec exact_size = size_at(box, slide.starts)
  spec scale = box_scale(box, slide.starts)
  spec room = 13.0 * ulp * scale + 59.0 * ulp * travel + 8e-7
  claim 0.0 <= scale <= 9e5
  claim reach(size, box_size, turn).is_over(shadow(slide.half_size, exact_size, exact_turn), room)
  claim reach(box_size, size, turn).is_over(shadow(exact_size, slide.half_size, exact_turn), room)

  spec padding = 28.0 * ulp * (slide.half_size.x + slide.half_size.y) + 60.0 * ulp * travel - 1e-9
  spec box_padding = size_padding(box, slide.starts)
  a_turn_is_a_unit(found.facing_x, found.facing_y, box.facing, a, b, slide.facing)
  sizes_are_padded(found, box, slide.starts)
  prove 0.0 <= scale <= 9e5 and exact_size.x + exact_size.y <= scale + 1e-9
  shadow_error(size, box_size, turn, slide.half_size, exact_size, exact_turn, padding, box_padding)
  shadow_error(box_size, size, turn, exact_size, slide.half_size, exact_turn, box_padding, padding)
  rooms_are_enough(slide.half_size, exact_size, scale, travel)
  less_room_will_do(
    reach(size, box_size, turn),
    shadow(slide.half_size, exact_size, exact_turn),
    shadow_room(slide.half_size.x, exact_size, padding, box_padding),
    shadow_room(slide.half_size.y, exact_size, padding, box_padding),
    room,
  )
  less_room_will_do(
    reach(box_size, size, turn),
    shadow(exact_size, slide.half_size, exact_turn),
    shadow_room(exact_size.x, slide.half_size, box_padding, padding),
    shadow_room(exact_size.y, slide.half_size, box_padding, padding),
    room,
  )
}

spec fn Local.is_over(self, exact: Vector, room: F64) -> Bool {
  is_over(@along, exact.x, room) and is_over(@across, exact.y, room)
}

proof fn rooms_are_enough(shuttle: Vector, size: Vector, scale: F64, travel: F64) {
  require 0.0 <= shuttle.x <= 1e5,
    0.0 <= shuttle.y <= 1e5,
    0.0 <= size.x <= 2.3e5,
    0.0 <= size.y <= 2.3e5
  require 0.0 <= scale <= 9e5, size.x + size.y <= scale + 1e-9, 0.0 <= travel <= 2e5

  spec padding = 28.0 * ulp * (shuttle.x + shuttle.y) + 60.0 * ulp * travel - 1e-9
  spec box_padding = 26.0 * ulp * scale + 8.9e-7
  spec room = 13.0 * ulp * scale + 59.0 * ulp * travel + 8e-7
  claim room <= shadow_room(shuttle.x, size, padding, box_padding)
    and room <= shadow_room(shuttle.y, size, padding, box_padding)
  claim room <= shadow_room(size.x, shuttle, box_padding, padding)
    and room <= shadow_room(size.y, shuttle, box_padding, padding)
}

// The growths during a slide, in the same order.
proof fn growths_fit(found: MovingBox, box: ExactBox, time: F64, a: F32, b: F32, facing: Vector) {
  require found.pads(box), 0.0 <= time <= 100.0, is_facing(a, b, facing)

  spec turn = local(found.facing_x, found.facing_y, a, b)
  spec growth = found.growth_in(F32(time))
  spec exact = growth_in(box, time)
  spec drift = taxi(box.velocity) * time
  spec grown = exact.x + exact.y
  claim 0.0 <= drift <= 2.1e5 and 0.0 <= grown <= 2.1e5
  claim growth.grows_by(exact, drift, grown)
  claim reach(least_growth, growth, turn)
    .grows_by(shadow(no_size, exact, seen(box.facing, facing)), drift, grown)

  spec padding = growth_padding(box, time)
  spec room = 31.7 * ulp * drift + 13.0 * ulp * grown - 4.0 * hair
  a_turn_is_a_unit(found.facing_x, found.facing_y, box.facing, a, b, facing)
  sizes_are_padded(found, box, time)
  shadow_error(least_growth, growth, turn, no_size, exact, seen(box.facing, facing), 0.0, padding)
  prove room <= padding and room <= shadow_room(0.0, exact, 0.0, padding)
  less_room_will_do(growth, exact, padding, padding, room)
  spec turned = reach(least_growth, growth, turn)
  spec turned_room = shadow_room(0.0, exact, 0.0, padding)
  less_room_will_do(
    turned,
    shadow(no_size, exact, seen(box.facing, facing)),
    turned_room,
    turned_room,
    room,
  )
  prove turned.along > 0.0 and turned.across > 0.0
  prove 1.0001 * grown + 2e-9 <= 1.001 * grown + hair
  prove shadow(no_size, exact, seen(box.facing, facing)).x <= 1.001 * grown + hair
  prove shadow(no_size, exact, seen(box.facing, facing)).y <= 1.001 * grown + hair
}

spec fn Local.grows_by(self, exact: Vector, drift: F64, grown: F64) -> Bool {
  @is_over(exact, 31.7 * ulp * drift + 13.0 * ulp * grown - 4.0 * hair)
    and @along > 0.0
    and @across > 0.0
    and exact.x <= 1.001 * grown + hair
    and exact.y <= 1.001 * grown + hair
}

proof fn two_axes_fit(
  offset: Local,
  shift: Local,
  reach: Local,
  growth: Local,
  exact_offset: Vector,
  exact_shift: Vector,
  exact_reach: Vector,
  exact_growth: Vector,
  fraction: F64,
  scale: F64,
  travel: F64,
  length: F64,
  drift: F64,
  grown: F64,
) {
  require 0.0 <= scale <= 9e5,
    0.0 <= travel <= 1e5,
    0.0 <= length <= 1e5,
    0.0 <= drift <= 2.1e5,
    0.0 <= grown <= 2.1e5

  spec offset_error = 8.5 * ulp * scale + 47.0 * ulp * travel + 5.0 * hair

  require is_off_by(offset.along, exact_offset.x, offset_error),
    is_off_by(offset.across, exact_offset.y, offset_error)
  require reach.is_over(exact_reach, 13.0 * ulp * scale + 59.0 * ulp * (travel + length) + 8e-7)
  require shift.shifts_by(exact_shift, drift + length), growth.grows_by(exact_growth, drift, grown)
  require 0.0 <= fraction <= 1.0,
    shadows_meet(exact_offset, exact_shift, exact_reach, exact_growth, fraction)

  claim span_on_axis(offset.along, shift.along, reach.along, growth.along).has(fraction)
  claim span_on_axis(offset.across, shift.across, reach.across, growth.across).has(fraction)

  an_axis_fits(
    offset.along, shift.along, reach.along, growth.along, exact_offset.x, exact_shift.x,
    exact_reach.x, exact_growth.x, fraction, scale, travel, length, drift, grown,
  )
  an_axis_fits(
    offset.across, shift.across, reach.across, growth.across, exact_offset.y, exact_shift.y,
    exact_reach.y, exact_growth.y, fraction, scale, travel, length, drift, grown,
  )
}

spec fn Local.shifts_by(self, exact: Vector, moved: F64) -> Bool {
  is_off_by(@along, exact.x, 26.5 * ulp * moved + 7.0 * hair)
    and is_off_by(@across, exact.y, 26.5 * ulp * moved + 7.0 * hair)
    and exact.x.abs() <= 1.416 * moved + hair
    and exact.y.abs() <= 1.416 * moved + hair
}

proof fn shift_fits(box: ExactBox, slide: ExactSlide, x: F32, y: F32) {
  require box.is_ordinary(), slide.is_ordinary(), is_facing(x, y, slide.facing)
  claim rounded_shift(box.velocity, x, y, slide.duration, slide.length)
    .shifts_by(seen(shift_of(box, slide), slide.facing), moved(box, slide))

  shift_error(box, slide, x, y)
  prove 0.0 <= moved(box, slide) <= 3.1e5
  prove 7.1 * ulp * moved(box, slide) + hair <= 26.5 * ulp * moved(box, slide) + 7.0 * hair
  prove moved(box, slide) + hair <= 1.416 * moved(box, slide) + hair
}

proof fn a_span_is_not_empty(span: Span, fraction: F64) {
  require span.has(fraction), 0.0 <= fraction <= 1.0, span.begins >= 0.0, span.ends <= 1.0
  claim span.begins <= span.ends
}

proof fn two_axes_meet(
  offset: Local,
  reach: Local,
  exact_offset: Vector,
  shift: Vector,
  exact_reach: Vector,
  growth: Vector,
  scale: F64,
) {
  spec error = 8.5 * ulp * scale + 47.0 * ulp * 0.0 + 5.0 * hair

  require 0.0 <= scale <= 9e5,
    is_off_by(offset.along, exact_offset.x, error),
    is_off_by(offset.across, exact_offset.y, error)
  require reach.is_over(exact_reach, 13.0 * ulp * scale + 59.0 * ulp * 0.0 + 8e-7)
  require is_small(shift.x),
    is_small(shift.y),
    is_small(growth.x),
    is_small(growth.y),
    shadows_meet(exact_offset, shift, exact_reach, growth, 0.0)

  claim offset.is_within(reach)

  prove F64(offset.along).abs() <= F64(reach.along)
    and F64(offset.across).abs() <= F64(reach.across)
}

// In no time, a box sweeps nothing.
proof fn meets_in_no_time(
  passing: Passing,
  box: MovingBox,
  a: F32,
  b: F32,
  own: Local,
  other: Local,
) {
  require passing.half_time == 0.0,
    a.abs() <= 2.0,
    b.abs() <= 2.0,
    box.velocity_x.abs() <= 2e3,
    box.velocity_y.abs() <= 2e3
  require 0.0 <= own.along <= 1e6,
    0.0 <= own.across <= 1e6,
    0.0 <= other.along <= 1e6,
    0.0 <= other.across <= 1e6
  require passing.turn.along.abs() <= 4.0, passing.turn.across.abs() <= 4.0
  require local(passing.x, passing.y, a, b).is_within(reach(own, other, passing.turn))
  claim passing.meets(box, a, b, own, other)

  spec velocity = local(box.velocity_x, box.velocity_y, a, b)
  prove velocity.along.abs().mul_add(passing.half_time, own.along) >= own.along
  prove velocity.across.abs().mul_add(passing.half_time, own.across) >= own.across
}
