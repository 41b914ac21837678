// The limit that a braking plan puts on the shuttle's speed.

import ./course { Micros, seconds }

// The limit on the shuttle's speed, which is `speed` at `onset`.
pub data Cap { onset: Micros, speed: F64, deceleration: F64 }

// This goes on falling below zero.
pub inline fn Cap.at(self, time: F64) -> F64 {
  (time - seconds(@onset)).mul_add(-@deceleration, @speed)
}

// This is infinite if the cap never gets that low.
pub inline fn Cap.falls_to(self, speed: F64) -> F64 {
  if speed >= @speed { seconds(@onset) } else { seconds(@onset) + (@speed - speed) / @deceleration }
}
