// The vector loops, which find when one box overlaps the shuttle on each of sixteen slides at once.
//
// Two rectangles are apart exactly when their shadows are apart on one of four axes: along and
// across each of them. During a slide nothing turns, so the gap between two shadows changes at a
// steady rate, and a division says when it closes or opens.

part proofs/budget, proofs/exact, proofs/rounding

import masks
import ./course { Area }
import ./geometry { Vector }
import ./rows { Lane, Row, greater, has_lane, lanes, lesser }

// An enlarged box as it is now. Its sides move outward at the two rates of growth.
pub data MovingBox {
  x: F32,
  y: F32,
  facing_x: F32,
  facing_y: F32,
  velocity_x: F32,
  velocity_y: F32,
  half_length: F32,
  half_width: F32,
  length_growth: F32,
  width_growth: F32,
}

// In each lane, the shuttle starts at (x, y), and slides by `length` at a steady speed.
pub data Slides {
  x: Row,
  y: Row,
  facing_x: Row,
  facing_y: Row,
  length: Row,
  starts: Row,
  duration: Row,
  half_length: Row,
  half_width: Row,
}

// A direction, or an offset, as it's seen along and across some facing.
data Local { along: F32, across: F32 }

inline fn local(x: F32, y: F32, facing_x: F32, facing_y: F32) -> Local {
  Local { along: x.mul_add(facing_x, y * facing_y), across: y.mul_add(facing_x, -(x * facing_y)) }
}

inline fn Local.is_within(self, limit: Local) -> Bool {
  (@along.abs() <= limit.along) & (@across.abs() <= limit.across)
}

// How far a box that's turned by `turn` reaches along and across another, on top of `base`.
inline fn reach(base: Local, half_size: Local, turn: Local) -> Local {
  (cos, sin) = (turn.along.abs(), turn.across.abs())
  Local {
    along: half_size.along.mul_add(cos, half_size.across.mul_add(sin, base.along)),
    across: half_size.along.mul_add(sin, half_size.across.mul_add(cos, base.across)),
  }
}

inline fn MovingBox.half_size_at(self, time: F32) -> Local {
  Local {
    along: @length_growth.mul_add(time, @half_length),
    across: @width_growth.mul_add(time, @half_width),
  }
}

// A growth of -0 would turn a division's sign around, so every growth starts from this.
const least_growth = Local { along: 1e-30, across: 1e-30 }

inline fn MovingBox.growth_in(self, time: F32) -> Local {
  Local {
    along: @length_growth.mul_add(time, least_growth.along),
    across: @width_growth.mul_add(time, least_growth.across),
  }
}

// The fractions of a slide at which an overlap begins and ends. They cross if there's none.
//
// Both count from the slide's start, so that their rounding grows with time, as the padding does.
data Span { begins: F32, ends: F32 }

inline fn Span.shared_with(self, other: Span) -> Span {
  Span { begins: greater(@begins, other.begins), ends: lesser(@ends, other.ends) }
}

// Two shadows overlap while `offset.abs() <= reach`. In a slide, those change by `shift`, and by
// `growth`, which is above zero.
inline fn span_on_axis(offset: F32, shift: F32, reach: F32, growth: F32) -> Span {
  onward = if shift < 0.0 { -offset } else { offset }

  // A gap that doesn't change is divided by +0 or a tiny number. That puts the answer far out on
  // the right side, or else gives a NaN that's ignored.
  arrives = greater((-reach - onward) / (growth + shift.abs()), 0.0)
  gains = growth - shift.abs()
  passes = (onward - reach) / gains

  // A shadow that grows faster than it moves never leaves, and its trailing edge can arrive too.
  Span {
    begins: if gains < 0.0 { arrives } else { greater(passes, arrives) },
    ends: if gains < 0.0 { passes } else { 1.0 },
  }
}

inline fn overlap(box: MovingBox, slides: Slides, k: Lane) -> Span {
  (facing_x, facing_y) = (slides.facing_x[k], slides.facing_y[k])
  (starts, duration) = (slides.starts[k], slides.duration[k])
  turn = local(box.facing_x, box.facing_y, facing_x, facing_y)
  dx = box.velocity_x.mul_add(starts, box.x - slides.x[k])
  dy = box.velocity_y.mul_add(starts, box.y - slides.y[k])
  shuttle_size = Local { along: slides.half_length[k], across: slides.half_width[k] }
  box_size = box.half_size_at(starts)
  box_growth = box.growth_in(duration)

  // First as the shuttle sees it.
  offset = local(dx, dy, facing_x, facing_y)
  velocity = local(box.velocity_x, box.velocity_y, facing_x, facing_y)
  shift = Local {
    along: velocity.along.mul_add(duration, -slides.length[k]),
    across: velocity.across * duration,
  }

  shuttle_reach = reach(shuttle_size, box_size, turn)
  growth = reach(least_growth, box_growth, turn)

  // Then as the box does.
  box_offset = local(dx, dy, box.facing_x, box.facing_y)
  box_shift = local(shift.along, shift.across, turn.along, turn.across)
  box_reach = reach(box_size, shuttle_size, turn)

  on_shuttle = span_on_axis(offset.along, shift.along, shuttle_reach.along, growth.along)
    .shared_with(span_on_axis(offset.across, shift.across, shuttle_reach.across, growth.across))
  on_box = span_on_axis(box_offset.along, box_shift.along, box_reach.along, box_growth.along)
    .shared_with(
      span_on_axis(box_offset.across, box_shift.across, box_reach.across, box_growth.across)
    )
  both = on_shuttle.shared_with(on_box)
  Span { begins: both.begins, ends: lesser(both.ends, 1.0) }
}

// `touching` has a bit for each slide on which the box touches. The other lanes mean nothing.
pub data Overlaps { touching: u16, begins: Row, ends: Row }

pub inline fn overlaps(box: MovingBox, slides: Slides) -> Overlaps {
  claim every k in 0..lanes {
    identical(result.begins[k], overlap(box, slides, k).begins)
      and identical(result.ends[k], overlap(box, slides, k).ends)
      and has_lane(result.touching, k) == (result.begins[k] <= result.ends[k])
      and result.begins[k] >= 0.0
      and result.ends[k] <= 1.0
  }

  var begins = [F32(0); lanes], ends = [F32(0); lanes]
  for k in 0..lanes {
    // The prover finds this by itself, but only after a long search.
    invariant every j in 0..k {
      identical(begins[j], overlap(box, slides, j).begins)
        and identical(ends[j], overlap(box, slides, j).ends)
        and begins[j] >= 0.0
        and ends[j] <= 1.0
    }

    span = overlap(box, slides, k)
    (begins[k], ends[k]) = (span.begins, span.ends)
  }

  Overlaps { touching: masks.bitmask_x16(k => begins[k] <= ends[k]), begins, ends }
}

// How a box and an area lie, all through a span of time.
data Passing { x: F32, y: F32, half_time: F32, box_size: Local, turn: Local }

inline fn Passing.new(box: MovingBox, area: Area, starts: F32, ends: F32) -> Passing {
  middle = (starts + ends) * 0.5
  Passing {
    x: box.velocity_x.mul_add(middle, box.x - area.x),
    y: box.velocity_y.mul_add(middle, box.y - area.y),
    half_time: (ends - starts).abs() * 0.5,
    box_size: box.half_size_at(ends),
    turn: local(box.facing_x, box.facing_y, area.facing_x, area.facing_y),
  }
}

// Whether the shadows meet at some time on each of the two axes of a rectangle, which is `own`.
inline fn Passing.meets(
  self,
  box: MovingBox,
  facing_x: F32,
  facing_y: F32,
  own: Local,
  other: Local,
) -> Bool {
  velocity = local(box.velocity_x, box.velocity_y, facing_x, facing_y)
  swept = Local {
    along: velocity.along.abs().mul_add(@half_time, own.along),
    across: velocity.across.abs().mul_add(@half_time, own.across),
  }

  local(@x, @y, facing_x, facing_y).is_within(reach(swept, other, @turn))
}

inline fn size_of(area: Area) -> Local {
  Local { along: area.half_length, across: area.half_width }
}

// These two are false only if the box stays out of the area from `starts` to `ends`. They're much
// cheaper than an exact answer, since they don't divide. The first tries just the area's two axes.
pub inline fn may_enter(box: MovingBox, area: Area, starts: F32, ends: F32) -> Bool {
  passing = Passing(box, area, starts, ends)
  passing.meets(box, area.facing_x, area.facing_y, size_of(area), passing.box_size)
}

pub inline fn may_touch(box: MovingBox, area: Area, starts: F32, ends: F32) -> Bool {
  passing = Passing(box, area, starts, ends)
  passing.meets(box, area.facing_x, area.facing_y, size_of(area), passing.box_size)
    & passing.meets(box, box.facing_x, box.facing_y, passing.box_size, size_of(area))
}

// How far something reaches in each of four directions, which are those of some facing.
pub data Bounds { front: F32, back: F32, left: F32, right: F32 }

pub inline fn Bounds.meets(self, other: Bounds) -> Bool {
  (@back >= -other.front)
    & (@front >= -other.back)
    & (@right >= -other.left)
    & (@left >= -other.right)
}

// Everywhere that a box gets to, from now until `ends`.
pub inline fn MovingBox.bounds(self, facing_x: F32, facing_y: F32, ends: F32) -> Bounds {
  turn = local(@facing_x, @facing_y, facing_x, facing_y)
  half_size = reach(Local { along: 0.0, across: 0.0 }, @half_size_at(ends), turn)
  first = local(@x, @y, facing_x, facing_y)
  last = local(@velocity_x.mul_add(ends, @x), @velocity_y.mul_add(ends, @y), facing_x, facing_y)
  Bounds {
    front: half_size.along + greater(first.along, last.along),
    back: half_size.along - lesser(first.along, last.along),
    left: half_size.across + greater(first.across, last.across),
    right: half_size.across - lesser(first.across, last.across),
  }
}

pub inline fn bounds_of(area: Area, facing_x: F32, facing_y: F32) -> Bounds {
  turn = local(area.facing_x, area.facing_y, facing_x, facing_y)
  size = Local { along: area.half_length, across: area.half_width }
  half_size = reach(Local { along: 0.0, across: 0.0 }, size, turn)
  center = local(area.x, area.y, facing_x, facing_y)
  Bounds {
    front: half_size.along + center.along,
    back: half_size.along - center.along,
    left: half_size.across + center.across,
    right: half_size.across - center.across,
  }
}
