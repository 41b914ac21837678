// Turns a track into the enlarged box that the shuttle has to stay out of.

import ./geometry { Vector, is_amount }
import ./tracks { Track }

pub data Settings {
  horizon: Duration,   // How far ahead to look.
  margin: F64,         // The meters that are added to every side of every box.
  margin_growth: F64,  // The meters that are added to that for each second of a track's age.
}

pub fn Settings.is_valid(self) -> Bool {
  @horizon >= 0s and is_amount(@margin) and is_amount(@margin_growth)
}

pub spec fn are_valid_settings(settings: Settings) -> Bool {
  settings.horizon >= 0s and 0.0 <= settings.margin <= 1e9 and 0.0 <= settings.margin_growth <= 1e9
}

// An enlarged box as it is now. It moves at `velocity`, and each side moves outward at `growth`.
// In `half_size` and `growth`, x is along its heading, and y is across it.
pub data Hazard {
  center: Vector,
  heading: F64,
  velocity: Vector,
  half_size: Vector,
  growth: Vector,
}

// The hazard's center is measured from `origin`.
pub inline fn enlarge(track: Track, settings: Settings, origin: Vector) -> Hazard {
  age = track.age.float_seconds()
  margin = settings.margin + settings.margin_growth * age
  growth = Vector { x: track.speed_error, y: track.error_across() }
  body = Vector { x: track.length / 2.0 + margin, y: track.width / 2.0 + margin }
  Hazard {
    center: track.center - origin + track.velocity.scale(age),
    heading: track.heading,
    velocity: track.velocity,
    half_size: body + growth.scale(age),
    growth,
  }
}
