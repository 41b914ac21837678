// The true geometry, in F64, and the proof that the padding covers the vector loops' rounding.

part of sweep

pub spec data ExactBox {
  center: Vector,
  facing: Vector,
  velocity: Vector,
  half_size: Vector,
  growth: Vector,
}

pub spec data ExactSlide {
  from: Vector,
  facing: Vector,
  length: F64,
  starts: F64,
  duration: F64,
  half_size: Vector,
}

spec fn along(v: Vector, facing: Vector) -> F64 { v.x * facing.x + v.y * facing.y }

spec fn across(v: Vector, facing: Vector) -> F64 { v.y * facing.x - v.x * facing.y }

spec fn seen(v: Vector, facing: Vector) -> Vector {
  Vector { x: along(v, facing), y: across(v, facing) }
}

pub spec fn taxi(v: Vector) -> F64 { v.x.abs() + v.y.abs() }

// Where the box is from the shuttle as a slide starts, and how far that changes by its end.
spec fn offset_of(box: ExactBox, slide: ExactSlide) -> Vector {
  Vector {
    x: box.center.x + box.velocity.x * slide.starts - slide.from.x,
    y: box.center.y + box.velocity.y * slide.starts - slide.from.y,
  }
}

spec fn shift_of(box: ExactBox, slide: ExactSlide) -> Vector {
  Vector {
    x: box.velocity.x * slide.duration - slide.facing.x * slide.length,
    y: box.velocity.y * slide.duration - slide.facing.y * slide.length,
  }
}

spec fn size_at(box: ExactBox, time: F64) -> Vector {
  Vector { x: box.half_size.x + box.growth.x * time, y: box.half_size.y + box.growth.y * time }
}

spec fn growth_in(box: ExactBox, time: F64) -> Vector {
  Vector { x: box.growth.x * time, y: box.growth.y * time }
}

// How far a rectangle that's turned by `turn` reaches along and across another, on top of `base`.
spec fn shadow(base: Vector, size: Vector, turn: Vector) -> Vector {
  Vector {
    x: base.x + size.x * turn.x.abs() + size.y * turn.y.abs(),
    y: base.y + size.x * turn.y.abs() + size.y * turn.x.abs(),
  }
}

spec fn shadows_meet(
  offset: Vector,
  shift: Vector,
  reach: Vector,
  growth: Vector,
  fraction: F64,
) -> Bool {
  (offset.x + shift.x * fraction).abs() <= reach.x + growth.x * fraction
    and (offset.y + shift.y * fraction).abs() <= reach.y + growth.y * fraction
}

const no_size = Vector { x: 0.0, y: 0.0 }

// Whether the two rectangles touch, some fraction of the way through a slide. They do if their
// shadows meet along and across each of them.
pub spec fn really_touch(box: ExactBox, slide: ExactSlide, fraction: F64) -> Bool {
  opaque
  (offset, shift, turn) =
    (offset_of(box, slide), shift_of(box, slide), seen(box.facing, slide.facing))
  (size, growth) = (size_at(box, slide.starts), growth_in(box, slide.duration))
  0.0 <= fraction <= 1.0
    and shadows_meet(
      seen(offset, slide.facing),
      seen(shift, slide.facing),
      shadow(slide.half_size, size, turn),
      shadow(no_size, growth, turn),
      fraction,
    )
    and shadows_meet(
      seen(offset, box.facing),
      seen(shift, box.facing),
      shadow(size, slide.half_size, turn),
      growth,
      fraction,
    )
}

// The proof covers lengths of up to 100 km, speeds of up to 1 km/s and times of up to 100 s.
pub spec fn ExactBox.is_ordinary(self) -> Bool {
  @center.x.abs() <= 1e5
    and @center.y.abs() <= 1e5
    and @velocity.x.abs() <= 1e3
    and @velocity.y.abs() <= 1e3
    and 0.0 <= @half_size.x <= 1e5
    and 0.0 <= @half_size.y <= 1e5
    and 0.0 <= @growth.x <= 1e3
    and 0.0 <= @growth.y <= 1e3
}

pub spec fn ExactSlide.is_ordinary(self) -> Bool {
  @from.x.abs() <= 1e5
    and @from.y.abs() <= 1e5
    and @length.abs() <= 1e5
    and 0.0 <= @starts <= 100.0
    and 0.0 <= @duration <= 100.0
    and 0.0 <= @half_size.x <= 1e5
    and 0.0 <= @half_size.y <= 1e5
}

// Whether (x, y) is within 2^-23 of a unit vector, in each part.
pub spec fn is_facing(x: F32, y: F32, exact: Vector) -> Bool {
  exact.x.abs() <= 1.0
    and exact.y.abs() <= 1.0
    and (exact.x * exact.x + exact.y * exact.y - 1.0).abs() <= 1e-15
    and (F64(x) - exact.x).abs() <= 2.0 * ulp
    and (F64(y) - exact.y).abs() <= 2.0 * ulp
}

// Whether it's the true box in F32, with the padding that the proof needs.
pub spec fn MovingBox.pads(self, box: ExactBox) -> Bool {
  padding = 29.0 * ulp * (taxi(box.center) + box.half_size.x + box.half_size.y) + 9e-7
  growth = 31.9 * ulp * taxi(box.velocity) + 29.0 * ulp * (box.growth.x + box.growth.y) - 1e-20
  box.is_ordinary()
    and is_facing(@facing_x, @facing_y, box.facing)
    and identical(@x, F32(box.center.x))
    and identical(@y, F32(box.center.y))
    and identical(@velocity_x, F32(box.velocity.x))
    and identical(@velocity_y, F32(box.velocity.y))
    and F64(@half_length) >= box.half_size.x + padding
    and F64(@half_width) >= box.half_size.y + padding
    and F64(@length_growth) >= box.growth.x + growth
    and F64(@width_growth) >= box.growth.y + growth
    and 0.0 <= @half_length <= 1.1e5
    and 0.0 <= @half_width <= 1.1e5
    and 0.0 <= @length_growth <= 1.1e3
    and 0.0 <= @width_growth <= 1.1e3
}

// Whether a place is right to within 24 roundings of the distance that was driven to it.
pub spec fn is_place(x: F32, y: F32, exact: Vector, travel: F64) -> Bool {
  0.0 <= travel <= 1e5
    and exact.x.abs() <= 1.001 * travel
    and exact.y.abs() <= 1.001 * travel
    and (F64(x) - exact.x).abs() <= 24.0 * ulp * travel
    and (F64(y) - exact.y).abs() <= 24.0 * ulp * travel
}

pub spec fn pads_shuttle(
  half_length: F32,
  half_width: F32,
  half_size: Vector,
  travel: F64,
) -> Bool {
  padding = 28.0 * ulp * (half_size.x + half_size.y) + 60.0 * ulp * travel - 1e-9
  F64(half_length) >= half_size.x + padding
    and F64(half_width) >= half_size.y + padding
    and 0.0 <= half_length <= 1.1e5
    and 0.0 <= half_width <= 1.1e5
}

pub spec fn Slides.pads(self, k: Lane, slide: ExactSlide, travel: F64) -> Bool {
  slide.is_ordinary()
    and is_facing(@facing_x[k], @facing_y[k], slide.facing)
    and is_place(@x[k], @y[k], slide.from, travel)
    and identical(@length[k], F32(slide.length))
    and identical(@starts[k], F32(slide.starts))
    and identical(@duration[k], F32(slide.duration))
    and pads_shuttle(@half_length[k], @half_width[k], slide.half_size, travel + slide.length.abs())
}

// Rounding never hides a touch from the loop that times it, or cuts one short.
pub proof fn overlaps_finds_every_touch(
  found: MovingBox,
  box: ExactBox,
  slides: Slides,
  k: Lane,
  slide: ExactSlide,
  travel: F64,
  fraction: F64,
) {
  require found.pads(box), slides.pads(k, slide, travel), really_touch(box, slide, fraction)
  claim has_lane(overlaps(found, slides).touching, k)
  claim F64(overlaps(found, slides).begins[k]) <= fraction <= F64(overlaps(found, slides).ends[k])

  spec (a, b, x, y) = (slides.facing_x[k], slides.facing_y[k], slides.x[k], slides.y[k])
  spec dx = found.velocity_x.mul_add(F32(slide.starts), found.x - x)
  spec dy = found.velocity_y.mul_add(F32(slide.starts), found.y - y)
  spec turn = local(found.facing_x, found.facing_y, a, b)
  spec size = Local { along: slides.half_length[k], across: slides.half_width[k] }
  spec box_size = found.half_size_at(F32(slide.starts))
  spec shift = rounded_shift(box.velocity, a, b, slide.duration, slide.length)
  spec growth = found.growth_in(F32(slide.duration))
  spec (exact_offset, exact_shift, exact_turn) =
    (offset_of(box, slide), shift_of(box, slide), seen(box.facing, slide.facing))
  spec (exact_size, exact_growth) = (size_at(box, slide.starts), growth_in(box, slide.duration))
  spec (scale, length) = (box_scale(box, slide.starts), slide.length.abs())
  spec (drift, grown) = (taxi(box.velocity) * slide.duration, exact_growth.x + exact_growth.y)

  unfold really_touch(box, slide, fraction)
  reaches_fit(found, box, size, slide, a, b, travel + length)
  growths_fit(found, box, slide.duration, a, b, slide.facing)
  offsets_are_close(found, box, x, y, slide, travel, a, b, slide.facing)
  shift_fits(box, slide, a, b)
  two_axes_fit(
    local(dx, dy, a, b),
    shift,
    reach(size, box_size, turn),
    reach(least_growth, growth, turn),
    seen(exact_offset, slide.facing),
    seen(exact_shift, slide.facing),
    shadow(slide.half_size, exact_size, exact_turn),
    shadow(no_size, exact_growth, exact_turn),
    fraction,
    scale,
    travel,
    length,
    drift,
    grown,
  )

  offsets_are_close(found, box, x, y, slide, travel, found.facing_x, found.facing_y, box.facing)
  box_shift_error(box, slide, a, b, found.facing_x, found.facing_y)
  two_axes_fit(
    local(dx, dy, found.facing_x, found.facing_y),
    local(shift.along, shift.across, turn.along, turn.across),
    reach(box_size, size, turn),
    growth,
    seen(exact_offset, box.facing),
    seen(exact_shift, box.facing),
    shadow(exact_size, slide.half_size, exact_turn),
    exact_growth,
    fraction,
    scale,
    travel,
    length,
    drift,
    grown,
  )
  prove overlap(found, slides, k).has(fraction)
  a_span_is_not_empty(overlap(found, slides, k), fraction)
}

pub spec fn standing_still(facing: Vector, half_size: Vector) -> ExactSlide {
  ExactSlide { from: no_size, facing, length: 0.0, starts: 0.0, duration: 0.0, half_size }
}

// Nor does it hide an overlap now.
pub proof fn may_touch_finds_every_overlap(
  found: MovingBox,
  box: ExactBox,
  area: Area,
  facing: Vector,
  half_size: Vector,
) {
  spec slide = standing_still(facing, half_size)

  require found.pads(box), slide.is_ordinary(), really_touch(box, slide, 0.0)
  require identical(area.x, 0.0),
    identical(area.y, 0.0),
    is_facing(area.facing_x, area.facing_y, facing)
  require pads_shuttle(area.half_length, area.half_width, half_size, 0.0)

  claim may_touch(found, area, 0.0, 0.0)

  spec (a, b, size) = (area.facing_x, area.facing_y, size_of(area))
  spec passing = Passing(found, area, 0.0, 0.0)
  spec (offset, turn) = (offset_of(box, slide), seen(box.facing, facing))
  unfold really_touch(box, slide, 0.0)
  reaches_fit(found, box, size, slide, a, b, 0.0)
  sizes_are_padded(found, box, 0.0)
  a_facing_is_a_unit(a, b, facing)
  a_facing_is_a_unit(found.facing_x, found.facing_y, box.facing)

  offsets_are_close(found, box, 0.0, 0.0, slide, 0.0, a, b, facing)
  shift_error(box, slide, a, b)
  growths_fit(found, box, 0.0, a, b, facing)
  two_axes_meet(
    local(passing.x, passing.y, a, b),
    reach(size, passing.box_size, passing.turn),
    seen(offset, facing),
    seen(shift_of(box, slide), facing),
    shadow(half_size, size_at(box, 0.0), turn),
    shadow(no_size, growth_in(box, 0.0), turn),
    box_scale(box, 0.0),
  )
  meets_in_no_time(passing, found, a, b, size, passing.box_size)

  offsets_are_close(found, box, 0.0, 0.0, slide, 0.0, found.facing_x, found.facing_y, box.facing)
  box_shift_error(box, slide, a, b, found.facing_x, found.facing_y)
  two_axes_meet(
    local(passing.x, passing.y, found.facing_x, found.facing_y),
    reach(passing.box_size, size, passing.turn),
    seen(offset, box.facing),
    seen(shift_of(box, slide), box.facing),
    shadow(size_at(box, 0.0), half_size, turn),
    growth_in(box, 0.0),
    box_scale(box, 0.0),
  )
  meets_in_no_time(passing, found, found.facing_x, found.facing_y, passing.box_size, size)
}
