// Simulates the shuttle as it brakes along a path.
//
// Braking doesn't change the legs, but only when the shuttle gets to each. It goes through phases,
// in which it either drives as planned or is held back by the cap. Within a phase there's a formula
// for those times, so a whole stretch is timed at once.

import masks
import ./course { HalfSize, Stretch, seconds }
import ./geometry { is_amount }
import ./padding { shuttle_padding, time_rounding }
import ./rows { Lane, Row, greater, lanes, lesser, row, running_totals, shifted }
import ./sweep { Slides }

// After `delay`, the shuttle's speed is capped at what it was then, and the cap falls by
// `deceleration` each second until the shuttle stands still. It keeps to its path, and goes slower
// than the cap wherever the path does.
pub data BrakingPlan { deceleration: F64, delay: Duration }

pub fn BrakingPlan.is_valid(self) -> Bool { is_amount(@deceleration) and @delay >= 0s }

// The limit on the shuttle's speed, which is `speed` at `onset`, in microseconds.
pub data Cap { onset: Int, speed: F64, deceleration: F64 }

// This is none if the path reaches the horizon before the brakes come on.
pub inline fn cap_on(course: [Stretch], plan: BrakingPlan) -> Cap? {
  onset = plan.delay.micros()
  for stretch in course {
    later = masks.bitmask_x16(k => stretch.ends[k] > onset)
    if later != 0 {
      return Cap {
        onset,
        speed: stretch.speed[later.trailing_zeros()].abs(),
        deceleration: plan.deceleration,
      }
    }
  }

  none
}

// This goes on falling below zero.
inline fn Cap.at(self, time: F64) -> F64 {
  (time - seconds(@onset)).mul_add(-@deceleration, @speed)
}

// This is infinite if the cap never gets that low.
inline fn Cap.falls_to(self, speed: F64) -> F64 {
  if speed >= @speed { seconds(@onset) } else { seconds(@onset) + (@speed - speed) / @deceleration }
}

// When the shuttle is on each leg of a stretch, up to the horizon.
pub data Timing {
  starts: Row = [0.0; lanes],
  ends: Row = [0.0; lanes],
  reached: u16 = 0,  // A bit for each leg that it gets to.
}

// A simulation that's under way.
pub type Drive {
  cap: Cap,
  horizon: F32,
  now: F32 = 0.0,
  is_held_back: Bool = false,
  lateness: F64 = 0.0,  // While it drives as planned, how far behind the planned times it is.
  // While it's held back: since when, its speed then, and how far it has got.
  since: F64 = 0.0,
  first_speed: F64 = 0.0,
  distance: F64 = 0.0,
}

pub inline fn Drive.new(cap: Cap, horizon: F32) -> Drive { Drive { cap, horizon } }

pub inline fn Drive.is_over(self) -> Bool { @now >= @horizon }

// A shuttle that's slower than this is standing, and dividing by its speed could overflow.
const standing_speed = 1e-150

inline fn lanes_from(first: Int) -> u16 { u16.wrap(0xffff << first) }

// Drives through the next stretch.
pub inline fn Drive.through(edit self, stretch: Stretch) -> Timing {
  var ends = [F32(0); lanes], at = 0
  planned = shifted(stretch.ends, stretch.begins)
  var lengths = row(k => stretch.speed[k].abs() * seconds(stretch.ends[k] - planned[k]))
  loop {
    var may_be_free = stretch.used
    if not @is_held_back {
      due = row(k => seconds(stretch.ends[k]) + @lateness)
      for k in 0..lanes {
        ends[k] = if k >= at { F32(due[k]) } else { ends[k] }
      }

      too_fast = masks.bitmask_x16(k => {
        (stretch.ends[k] > @cap.onset)
          & ((stretch.speed[k].abs() >= @cap.speed) | (stretch.speed[k].abs() > @cap.at(due[k])))
      })

      held = too_fast & stretch.used & lanes_from(at)
      if held == 0 { break }

      at = held.trailing_zeros()
      speed = stretch.speed[at].abs()
      @since = greater(seconds(stretch.starts(at)) + @lateness, @cap.falls_to(speed))
      @first_speed = lesser(speed, @cap.at(@since))
      @distance = 0.0
      @is_held_back = true
      to_go = speed * greater(seconds(stretch.ends[at]) + @lateness - @since, 0.0)
      for k in 0..lanes {
        lengths[k] = if k > at { lengths[k] } else if k == at { to_go } else { 0.0 }
      }

      may_be_free &= lanes_from(at + 1)
      if @first_speed < standing_speed {
        for k in 0..lanes {
          ends[k] = if k >= at { F32.infinity() } else { ends[k] }
        }

        break
      }
    }

    // The square of the speed falls in step with the distance. `left` is the share of it that's
    // left after each leg, which has to be an F64, since it may be all but zero.
    per_speed = 1.0 / @first_speed
    loss_per_meter = 2.0 * @cap.deceleration * per_speed * per_speed
    totals = running_totals(lengths, 0.0, (a, b) => a + b)
    distance = row(k => @distance + totals[k])
    left = row(k => distance[k].mul_add(-loss_per_meter, 1.0))
    twice_least_time = row(k => F32(distance[k] * (2.0 * per_speed)))
    narrow_left = row(k => F32(left[k]))
    for k in 0..lanes {
      leaves = F32(@since) + twice_least_time[k] / (1.0 + narrow_left[k].sqrt())
      ends[k] = if k < at {
        ends[k]
      } else if narrow_left[k] > 0.0 {
        leaves
      } else {
        F32.infinity()
      }
    }

    // It's free again on the first leg that's slower than the cap.
    left_before = shifted(left, @distance.mul_add(-loss_per_meter, 1.0))
    freed = may_be_free & masks.bitmask_x16(k => {
      (stretch.speed[k].abs() * per_speed) * (stretch.speed[k].abs() * per_speed) < left_before[k]
    })

    if freed == 0 {
      @distance = distance[lanes - 1]
      break
    }

    at = freed.trailing_zeros()
    driven = if at == 0 { @distance } else { distance[at - 1] }
    enters = @since + 2.0 * driven * per_speed / (1.0 + left_before[at].sqrt())
    @lateness = enters - seconds(stretch.starts(at))
    @is_held_back = false
  }

  starts = shifted(ends, @now)
  reached = stretch.used & masks.bitmask_x16(k => starts[k] < @horizon)
  @now = ends[lanes - 1]
  Timing { starts, ends: row(k => lesser(ends[k], @horizon)), reached }
}

// A slide has a steady speed, so a shuttle that's braking gets a little ahead of it midway. Its box
// is made longer by that much, and a touch only counts where that's under this many meters.
const wanted_slack: F32 = 0.005

// One slide for each leg. A touch on any but the `exact` ones needs a closer look, by `Steps`.
pub data RoughSlides { slides: Slides, exact: u16 }

pub inline fn rough_slides(
  stretch: Stretch,
  timing: Timing,
  cap: Cap,
  size: HalfSize,
  horizon: F32,
) -> RoughSlides {
  duration = row(k => greater(timing.ends[k] - timing.starts[k], 0.0))

  // On its last leg, the shuttle may be anywhere, so it's put in the middle.
  half_last = row(k => if timing.ends[k] >= horizon { stretch.length[k] * 0.5 } else { 0.0 })
  slack = row(k => {
    longest = timing.ends[k].mul_add(time_rounding, duration[k])
    ahead = lesser(longest * longest * F32(cap.deceleration / 8.0), stretch.length[k].abs())
    braking = if timing.ends[k] >= horizon { half_last[k].abs() } else { ahead }
    if stretch.ends[k] > cap.onset { braking } else { 0.0 }
  })

  padding = row(k => shuttle_padding(size, stretch.travel[k] + stretch.length[k].abs()))
  slides = Slides {
    x: row(k => half_last[k].mul_add(stretch.facing_x[k], stretch.x[k])),
    y: row(k => half_last[k].mul_add(stretch.facing_y[k], stretch.y[k])),
    facing_x: stretch.facing_x,
    facing_y: stretch.facing_y,
    length: row(k => half_last[k].mul_add(-2.0, stretch.length[k])),
    starts: timing.starts,
    duration,
    half_length: row(k => size.length + padding[k] + slack[k]),
    half_width: row(k => size.width + padding[k]),
  }

  RoughSlides { slides, exact: masks.bitmask_x16(k => slack[k] <= wanted_slack) }
}

// Only a move that brakes for kilometers needs this many. It then gets more slack, and stays safe.
const most_steps = 1000

// One leg in detail. The shuttle drives as planned for one step, slows down for `slowing` steps,
// and stands for one more, since something can still run into it. Any of them may take no time.
pub type Steps {
  leg: Lane,
  slowing: Size,
  starts: F32,
  held_at: F32,
  ends: F32,
  free_distance: F32,
  speed: F32,
  deceleration: F32,
  step: F32,
  drift: F32,  // How far it may be from where the leg's rounded times put it.
}

pub inline fn Steps.new(stretch: Stretch, timing: Timing, leg: Lane, cap: Cap) -> Steps {
  (starts, ends) = (F64(timing.starts[leg]), F64(greater(timing.ends[leg], timing.starts[leg])))
  planned_speed = lesser(stretch.speed[leg].abs(), cap.speed)
  held_at = lesser(greater(starts, cap.falls_to(planned_speed)), ends)
  speed = lesser(planned_speed, greater(cap.at(held_at), 0.0))
  duration = lesser(speed / cap.deceleration, if speed == 0.0 { 0.0 } else { ends - held_at })
  needed = duration * (cap.deceleration / (8.0 * F64(wanted_slack))).sqrt()
  slowing = needed.ceil().to_int_clamped(1, most_steps)
  Steps {
    leg,
    slowing,
    starts: F32(starts),
    held_at: F32(held_at),
    ends: F32(ends),
    free_distance: F32(planned_speed * (held_at - starts)),
    speed: F32(speed),
    deceleration: F32(cap.deceleration),
    step: F32(duration / F64(slowing)),
    drift: F32(planned_speed * (held_at + duration)) * time_rounding,
  }
}

pub inline fn Steps.count(self) -> Size { @slowing + 2 }

data Knot { time: F32, distance: F32 }

// Where and when a step starts.
inline fn Steps.before(self, step: F32) -> Knot {
  braked_for = lesser(step - 1.0, F32(@slowing)) * @step
  distance = braked_for.mul_add(braked_for.mul_add(-0.5 * @deceleration, @speed), @free_distance)
  time = if step > F32(@slowing + 1) { @ends } else { @held_at + braked_for }
  if step == 0.0 { Knot { time: @starts, distance: 0.0 } } else { Knot { time, distance } }
}

const lane_numbers: Row = [
  0.0, 1.0, 2.0, 3.0, 4.0, 5.0, 6.0, 7.0, 8.0, 9.0, 10.0, 11.0, 12.0, 13.0, 14.0, 15.0,
]

// The slides for sixteen steps, from `first` on. Those after the last step just repeat its end.
pub inline fn Steps.slides(self, stretch: Stretch, first: Size, size: HalfSize) -> Slides {
  (facing_x, facing_y) = (stretch.facing_x[@leg], stretch.facing_y[@leg])
  direction: F32 = if stretch.length[@leg] < 0.0 { -1.0 } else { 1.0 }
  steps = row(k => F32(first) + lane_numbers[k])
  (from, to) = (row(k => @before(steps[k]).distance), row(k => @before(steps[k] + 1.0).distance))
  starts = row(k => @before(steps[k]).time)
  padding = row(k => shuttle_padding(size, stretch.travel[@leg] + to[k]))
  ahead = @deceleration * @step * @step / 8.0
  slack =
    row(k => if (steps[k] > 0.0) & (steps[k] <= F32(@slowing)) { @drift + ahead } else { @drift })
  Slides {
    x: row(k => from[k].mul_add(direction * facing_x, stretch.x[@leg])),
    y: row(k => from[k].mul_add(direction * facing_y, stretch.y[@leg])),
    facing_x: [facing_x; lanes],
    facing_y: [facing_y; lanes],
    length: row(k => (to[k] - from[k]) * direction),
    starts,
    duration: row(k => greater(@before(steps[k] + 1.0).time - starts[k], 0.0)),
    half_length: row(k => size.length + padding[k] + slack[k]),
    half_width: row(k => size.width + padding[k]),
  }
}
