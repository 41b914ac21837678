// The limit that a braking plan puts on the shuttle's speed, and how it falls.

import ./course { Micros }
import ./rows { greater }
import ./ties { least_share }

// It's `speed` at `onset`, when the brakes come on.
pub data Cap { onset: Micros, speed: F64, deceleration: F64 }

// How many seconds after the onset it's down to some speed. That's infinite if it never is.
pub inline fn Cap.time_to(self, speed: F64) -> F64 {
  if speed >= @speed { 0.0 } else { (@speed - speed) / @deceleration }
}

// What it is some seconds after the onset, or none if it has run out. A strike speed goes by this.
pub inline fn Cap.after(self, braked_for: F64) -> F64? {
  left = @speed - @deceleration * braked_for
  if left <= @speed * least_share { none } else { left }
}

// The same for `Steps`, with one rounding and no tolerance. The two can't be joined without
// changing answers, since the last bit can decide how many steps a leg gets, and so a hit's time.
pub inline fn Cap.after_for_steps(self, braked_for: F64) -> F64 {
  greater(braked_for.mul_add(-@deceleration, @speed), 0.0)
}
