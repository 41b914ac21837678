// The vector loops, which find when the shuttle overlaps each of sixteen hazards at once.
//
// Two rectangles are apart exactly when their shadows are apart on one of four axes: along and
// across each of them. During a slide nothing turns, so the gap between two shadows changes at a
// steady rate, and its values at the two ends say when it closes and when it opens again.

import masks
import ./lanes { Block, Row, Slide, lanes }

// The built-in max also orders NaNs and signed zeros, which takes extra instructions.
inline fn greater(a: F32, b: F32) -> F32 {
  if a > b { a } else { b }
}

// Two shadows on one axis. They overlap if `offset.abs() <= reach`.
data Shadows { offset: F32, reach: F32 }

data Axes { along_shuttle: Shadows, across_shuttle: Shadows, along: Shadows, across: Shadows }

// The shadows of hazard k at some time, and of the shuttle when it's at (x, y).
inline fn axes_at(block: Block, k: masks.Lane16, slide: Slide, x: F32, y: F32, time: F32) -> Axes {
  (ux, uy) = (block.facing_x[k], block.facing_y[k])
  cos = (ux * slide.facing_x + uy * slide.facing_y).abs()
  sin = (ux * slide.facing_y - uy * slide.facing_x).abs()
  dx = block.x[k] + block.velocity_x[k] * time - x
  dy = block.y[k] + block.velocity_y[k] * time - y
  half_length = block.half_length[k] + block.length_growth[k] * time
  half_width = block.half_width[k] + block.width_growth[k] * time
  Axes {
    along_shuttle: Shadows {
      offset: dx * slide.facing_x + dy * slide.facing_y,
      reach: slide.half_length + half_length * cos + half_width * sin,
    },
    across_shuttle: Shadows {
      offset: dy * slide.facing_x - dx * slide.facing_y,
      reach: slide.half_width + half_length * sin + half_width * cos,
    },
    along: Shadows {
      offset: dx * ux + dy * uy,
      reach: half_length + slide.half_length * cos + slide.half_width * sin,
    },
    across: Shadows {
      offset: dy * ux - dx * uy,
      reach: half_width + slide.half_length * sin + slide.half_width * cos,
    },
  }
}

// The offset at `last`, which is negative if the shadows have changed sides since `first`.
inline fn offset_left(first: Shadows, last: Shadows) -> F32 {
  if first.offset < 0.0 { -last.offset } else { last.offset }
}

// The fraction of the way from `first` to `last` at which two shadows start to overlap. It's over
// 1 if they never do, and not above 0 if they already do.
inline fn axis_closes(first: Shadows, last: Shadows) -> F32 {
  gap = first.offset.abs() - first.reach
  gap_left = offset_left(first, last) - last.reach
  fraction = gap / (gap - gap_left)
  if gap <= 0.0 { 0.0 } else if gap_left > 0.0 { 2.0 } else { fraction }
}

// The boxes can't overlap until the last of their four gaps has closed.
inline fn all_close(first: Axes, last: Axes) -> F32 {
  greater(
    greater(
      axis_closes(first.along_shuttle, last.along_shuttle),
      axis_closes(first.across_shuttle, last.across_shuttle),
    ),
    greater(axis_closes(first.along, last.along), axis_closes(first.across, last.across)),
  )
}

// The fractions of a slide that pass before an overlap, and that are left after it.
data Overlap { before: F32, after: F32 }

inline fn overlap(block: Block, k: masks.Lane16, slide: Slide) -> Overlap {
  first = axes_at(block, k, slide, slide.from_x, slide.from_y, slide.starts)
  last = axes_at(block, k, slide, slide.to_x, slide.to_y, slide.ends)

  // An overlap ceases where it would begin if time ran backward.
  Overlap { before: all_close(first, last), after: all_close(last, first) }
}

inline fn Overlap.exists(self) -> Bool { @before + @after <= 1.0 }

inline fn axis_stays_open(first: Shadows, last: Shadows) -> Bool {
  (first.offset.abs() > first.reach) & (offset_left(first, last) > last.reach)
}

// Whether every hazard stays ahead of the shuttle, behind it or to one side, all through a slide.
// That's the usual case, and it needs only two of the four axes, and no division.
inline fn all_keep_away(block: Block, slide: Slide) -> Bool {
  away = masks.bitmask_x16(k => {
    first = axes_at(block, k, slide, slide.from_x, slide.from_y, slide.starts)
    last = axes_at(block, k, slide, slide.to_x, slide.to_y, slide.ends)
    axis_stays_open(first.along_shuttle, last.along_shuttle)
      | axis_stays_open(first.across_shuttle, last.across_shuttle)
  })

  away == 0xffff
}

// Where each hazard in a block first and last touches the shuttle. A place is a slide's number and
// a fraction of that slide, and not an F32 time, so that zero and the horizon come out exactly.
pub data Touches {
  lanes: u16,  // This has a bit for each hazard that touches. The other lanes mean nothing.
  first_slide: [u32; lanes],
  before: Row,
  last_slide: [u32; lanes],
  after: Row,
}

const no_slide: u32 = 0xffff_ffff

pub simd fn touches(block: Block, slides: [Slide]) -> Touches {
  require slides.size < no_slide

  var first_slide = [no_slide; lanes], last_slide = [no_slide; lanes]
  var before = [F32(0); lanes], after = [F32(0); lanes]
  for n, slide in slides {
    if all_keep_away(block, slide) { continue }

    for k in 0..lanes {
      found = overlap(block, k, slide)
      is_first = found.exists() & (first_slide[k] == no_slide)
      first_slide[k] = if is_first { u32(n) } else { first_slide[k] }
      before[k] = if is_first { found.before } else { before[k] }
      last_slide[k] = if found.exists() { u32(n) } else { last_slide[k] }
      after[k] = if found.exists() { found.after } else { after[k] }
    }
  }

  touching = masks.bitmask_x16(k => first_slide[k] != no_slide)
  Touches { lanes: touching, first_slide, before, last_slide, after }
}

pub simd fn any_touches(block: Block, slides: [Slide]) -> Bool {
  for slide in slides {
    if all_keep_away(block, slide) { continue }
    if masks.bitmask_x16(k => overlap(block, k, slide).exists()) != 0 { return true }
  }

  false
}

// Returns a bit for each hazard that touches during one slide.
pub simd fn touching_lanes(block: Block, slide: Slide) -> u16 {
  masks.bitmask_x16(k => overlap(block, k, slide).exists())
}
