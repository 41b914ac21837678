// The vector loops, which find when the shuttle overlaps each of sixteen hazards at once.
//
// Two rectangles are apart exactly when their shadows are apart on one of four axes: along and
// across each of them. During a slide nothing turns, so the gap between two shadows changes at a
// steady rate, and its values at the two ends say when it closes and when it opens again.

import masks
import ./blocks { Block, Slide }

// The built-in max and min also order NaNs and signed zeros, which takes extra instructions.
inline fn greater(a: F32, b: F32) -> F32 {
  if a > b { a } else { b }
}

inline fn lesser(a: F32, b: F32) -> F32 {
  if a < b { a } else { b }
}

// Two shadows on one axis. They overlap if `offset.abs() <= reach`.
data Shadows { offset: F32, reach: F32 }

data Axes { along_shuttle: Shadows, across_shuttle: Shadows, along: Shadows, across: Shadows }

// The shadows of hazard k at some time, and of the shuttle when it's at (x, y).
inline fn axes_at(block: Block, k: masks.Lane16, slide: Slide, x: F32, y: F32, time: F32) -> Axes {
  (ux, uy) = (block.facing_x[k], block.facing_y[k])
  cos = (ux * slide.facing_x + uy * slide.facing_y).abs()
  sin = (ux * slide.facing_y - uy * slide.facing_x).abs()
  dx = block.x[k] + block.velocity_x[k] * time - x
  dy = block.y[k] + block.velocity_y[k] * time - y
  half_length = block.half_length[k] + block.length_growth[k] * time
  half_width = block.half_width[k] + block.width_growth[k] * time
  Axes {
    along_shuttle: Shadows {
      offset: dx * slide.facing_x + dy * slide.facing_y,
      reach: slide.half_length + half_length * cos + half_width * sin,
    },
    across_shuttle: Shadows {
      offset: dy * slide.facing_x - dx * slide.facing_y,
      reach: slide.half_width + half_length * sin + half_width * cos,
    },
    along: Shadows {
      offset: dx * ux + dy * uy,
      reach: half_length + slide.half_length * cos + slide.half_width * sin,
    },
    across: Shadows {
      offset: dy * ux - dx * uy,
      reach: half_width + slide.half_length * sin + slide.half_width * cos,
    },
  }
}

inline fn Shadows.gap(self) -> F32 { @offset.abs() - @reach }

// The gap on the side where `other` has its own. It's negative if the shadows have changed sides.
inline fn Shadows.gap_beside(self, other: Shadows) -> F32 {
  (if other.offset < 0.0 { -@offset } else { @offset }) - @reach
}

// The fractions of a slide at which an overlap begins and ends. They cross if there's none.
//
// Both count from the slide's start, so that their rounding grows with time, as the padding does.
data Overlap { begins: F32, ends: F32 }

inline fn Overlap.exists(self) -> Bool { @begins <= @ends }

inline fn Overlap.shared_with(self, other: Overlap) -> Overlap {
  Overlap { begins: greater(@begins, other.begins), ends: lesser(@ends, other.ends) }
}

// The fraction of the way from one gap to another at which it's zero.
inline fn crossing(from: F32, to: F32) -> F32 { from / (from - to) }

inline fn axis_stays_open(first: Shadows, last: Shadows) -> Bool {
  (first.gap() > 0.0) & (last.gap_beside(first) > 0.0)
}

inline fn axis_overlap(first: Shadows, last: Shadows) -> Overlap {
  closes = crossing(first.gap(), last.gap_beside(first))
  opens = crossing(first.gap_beside(last), last.gap())
  begins = if first.gap() > 0.0 { closes } else { 0.0 }
  ends = if last.gap() > 0.0 { opens } else { 1.0 }

  // A gap that stays open has no real crossing, and what was worked out for it may be anything.
  if axis_stays_open(first, last) {
    Overlap { begins: 1.0, ends: 0.0 }
  } else {
    Overlap { begins, ends }
  }
}

// The boxes overlap only while their shadows do on all four axes.
inline fn overlap(block: Block, k: masks.Lane16, slide: Slide) -> Overlap {
  first = axes_at(block, k, slide, slide.from_x, slide.from_y, slide.starts)
  last = axes_at(block, k, slide, slide.to_x, slide.to_y, slide.ends)
  axis_overlap(first.along_shuttle, last.along_shuttle)
    .shared_with(axis_overlap(first.across_shuttle, last.across_shuttle))
    .shared_with(axis_overlap(first.along, last.along))
    .shared_with(axis_overlap(first.across, last.across))
}

// Whether every hazard stays ahead of the shuttle, behind it or to one side, all through a slide.
// That's the usual case, and it needs only two of the four axes, and no division.
inline fn all_keep_away(block: Block, slide: Slide) -> Bool {
  away = masks.bitmask_x16(k => {
    first = axes_at(block, k, slide, slide.from_x, slide.from_y, slide.starts)
    last = axes_at(block, k, slide, slide.to_x, slide.to_y, slide.ends)
    axis_stays_open(first.along_shuttle, last.along_shuttle)
      | axis_stays_open(first.across_shuttle, last.across_shuttle)
  })

  away == 0xffff
}

pub simd fn any_touches(block: Block, slides: [Slide]) -> Bool {
  for slide in slides {
    if all_keep_away(block, slide) { continue }
    if masks.bitmask_x16(k => overlap(block, k, slide).exists()) != 0 { return true }
  }

  false
}

// Returns a bit for each hazard that touches during one slide.
pub simd fn touching_lanes(block: Block, slide: Slide) -> u16 {
  masks.bitmask_x16(k => overlap(block, k, slide).exists())
}
