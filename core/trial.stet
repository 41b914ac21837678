// Tries a braking plan on a path, to see what it touches.

import hint
import masks
import ./braking { Cap, Drive, Steps, Timing, rough_slides }
import ./course { Area, HalfSize, Stretch }
import ./nearby { Surroundings, quarter_of }
import ./padding { time_rounding }
import ./rows { Lane, lanes }
import ./sweep { MovingBox, overlaps, touches_at }

// Returns a track that touches the shuttle as it brakes, if any does. `suspect` is tried first,
// since what's in the way of one plan is usually in the way of the next. `timings` is scratch
// space.
pub simd fn find_blocker(
  around: Surroundings,
  course: [Stretch],
  size: HalfSize,
  plan: braking.BrakingPlan,
  until: Duration,
  suspect: Size?,
  edit timings: List<Timing>,
) -> Size? {
  cap = braking.cap_on(course, plan) else panic("the brakes come on before the horizon")
  horizon = F32(until.micros()) * (1e-6 + 1e-6 * time_rounding)
  var drive = Drive(cap, horizon)
  timings.clear()
  for stretch in course {
    timing = drive.through(stretch)
    if suspect is some(track) and touches_on_entry(around.box(track), stretch, timing, size) {
      return track
    }

    timings.push(timing)
    if drive.is_over() { break }
  }

  for n, timing in reverse timings {
    stretch = course[n]
    rough = rough_slides(stretch, timing, cap, size, horizon)
    (starts, ends) = (timing.starts[0], timing.ends[lanes - 1])
    blocker = around.find_near(quarter_of(n), stretch.area, starts, ends, track => {
      var touching = overlaps(around.box(track), rough.slides).touching & timing.reached
      if touching & rough.exact != 0 { return true }

      while touching != 0 {
        if touches_in_steps(around, track, stretch, timing, touching.trailing_zeros(), cap, size) {
          return true
        }

        touching &= touching - 1
      }

      false
    })

    if blocker is not none { return blocker }
  }

  none
}

// Whether the box touches the shuttle just as it gets to some leg, where it needs no slack.
inline fn touches_on_entry(
  box: MovingBox,
  stretch: Stretch,
  timing: Timing,
  size: HalfSize,
) -> Bool {
  touching = masks.bitmask_x16(k => {
    shuttle = Area {
      x: stretch.x[k],
      y: stretch.y[k],
      facing_x: stretch.facing_x[k],
      facing_y: stretch.facing_y[k],
      half_length: size.length,
      half_width: size.width,
    }

    touches_at(box, shuttle, timing.starts[k])
  })

  touching & timing.reached != 0
}

simd fn touches_in_steps(
  around: Surroundings,
  track: Size,
  stretch: Stretch,
  timing: Timing,
  leg: Lane,
  cap: Cap,
  size: HalfSize,
) -> Bool {
  hint.no_inline()
  steps = Steps(stretch, timing, leg, cap)
  for first in 0..steps.count() by lanes {
    if overlaps(around.box(track), steps.slides(stretch, first, size)).touching != 0 { return true }
  }

  false
}
