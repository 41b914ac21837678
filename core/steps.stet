// Follows the shuttle through one leg as it brakes, in steps that each have a steady speed.

import ./cap { Cap }
import ./course { HalfSize, Stretch, seconds }
import ./padding { shuttle_padding, time_rounding }
import ./rows { Lane, Row, greater, lanes, lesser, row }
import ./sweep { Slides }

// The real shuttle gets a little ahead of a step midway, so its box is made longer. Steps are short
// enough to keep that under this many meters.
const wanted_slack = 0.005

// Only a move that brakes for kilometers needs this many. It then gets more slack, and stays safe.
const most_steps = 1000

// One leg in detail. The shuttle drives as planned for one step, slows down for `slowing` steps,
// and stands for one more, since something can still run into it. Any of them may take no time.
pub type Steps {
  leg: Lane,
  slowing: Size,
  pub readonly starts: F32,
  held_at: F32,
  ends: F32,
  free_distance: F32,
  speed: F32,
  deceleration: F32,
  step: F32,
  drift: F32,  // How far it may be from where the leg's rounded times put it.
}

pub inline fn Steps.new(stretch: Stretch, leg: Lane, enters: F32, leaves: F32, cap: Cap) -> Steps {
  // A timetable has no time before the onset, so the leg that it's in starts as planned.
  starts = if stretch.starts(leg) < cap.onset { seconds(stretch.starts(leg)) } else { F64(enters) }
  ends = greater(F64(leaves), starts)
  planned_speed = lesser(stretch.speed[leg].abs(), cap.speed)
  onset = seconds(cap.onset)
  held_at = lesser(greater(starts, onset + cap.time_to(planned_speed)), ends)
  speed = lesser(planned_speed, cap.after_for_steps(held_at - onset))
  duration = lesser(speed / cap.deceleration, if speed == 0.0 { 0.0 } else { ends - held_at })
  needed = duration * (cap.deceleration / (8.0 * wanted_slack)).sqrt()
  slowing = needed.ceil().to_int_clamped(1, most_steps)
  Steps {
    leg,
    slowing,
    starts: F32(starts),
    held_at: F32(held_at),
    ends: F32(ends),
    free_distance: F32(planned_speed * (held_at - starts)),
    speed: F32(speed),
    deceleration: F32(cap.deceleration),
    step: F32(duration / F64(slowing)),
    drift: F32(planned_speed * (held_at + duration)) * time_rounding,
  }
}

pub inline fn Steps.count(self) -> Size { @slowing + 2 }

data Knot { time: F32, distance: F32 }

// Where and when a step starts.
inline fn Steps.before(self, step: F32) -> Knot {
  braked_for = lesser(step - 1.0, F32(@slowing)) * @step
  distance = braked_for.mul_add(braked_for.mul_add(-0.5 * @deceleration, @speed), @free_distance)
  time = if step > F32(@slowing + 1) { @ends } else { @held_at + braked_for }
  if step == 0.0 { Knot { time: @starts, distance: 0.0 } } else { Knot { time, distance } }
}

const lane_numbers: Row = [
  0.0, 1.0, 2.0, 3.0, 4.0, 5.0, 6.0, 7.0, 8.0, 9.0, 10.0, 11.0, 12.0, 13.0, 14.0, 15.0,
]

// The slides for sixteen steps, from `first` on. Those after the last step just repeat its end.
pub inline fn Steps.slides(self, stretch: Stretch, first: Size, size: HalfSize) -> Slides {
  (facing_x, facing_y) = (stretch.facing_x[@leg], stretch.facing_y[@leg])
  direction: F32 = if stretch.length[@leg] < 0.0 { -1.0 } else { 1.0 }
  steps = row(k => F32(first) + lane_numbers[k])
  (from, to) = (row(k => @before(steps[k]).distance), row(k => @before(steps[k] + 1.0).distance))
  starts = row(k => @before(steps[k]).time)
  padding = row(k => shuttle_padding(size, stretch.travel[@leg] + to[k]))
  ahead = @deceleration * @step * @step / 8.0
  slack =
    row(k => if (steps[k] > 0.0) & (steps[k] <= F32(@slowing)) { @drift + ahead } else { @drift })
  Slides {
    x: row(k => from[k].mul_add(direction * facing_x, stretch.x[@leg])),
    y: row(k => from[k].mul_add(direction * facing_y, stretch.y[@leg])),
    facing_x: [facing_x; lanes],
    facing_y: [facing_y; lanes],
    length: row(k => (to[k] - from[k]) * direction),
    starts,
    duration: row(k => greater(@before(steps[k] + 1.0).time - starts[k], 0.0)),
    half_length: row(k => size.length + padding[k] + slack[k]),
    half_width: row(k => size.width + padding[k]),
  }
}
