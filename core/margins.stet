// Turns a track into the enlarged box that the shuttle has to stay out of.

import ./geometry { Vector, is_amount }
import ./rows { greater }
import ./tracks { Track, is_valid, screen }

pub data Settings {
  horizon: Duration,   // How far ahead to look.
  margin: F64,         // The meters that are added to every side of every box.
  margin_growth: F64,  // The meters that are added to that for each second of a track's age.
  // How far in the future a track may be stamped, since a sensor's clock can run ahead. At most 1s.
  clock_allowance: Duration = 0s,
}

pub fn Settings.is_valid(self) -> Bool {
  @horizon >= 0s
    and is_amount(@margin)
    and is_amount(@margin_growth)
    and 0s <= @clock_allowance <= 1s
}

pub spec fn are_valid_settings(settings: Settings) -> Bool {
  settings.horizon >= 0s
    and 0.0 <= settings.margin <= 1e9
    and 0.0 <= settings.margin_growth <= 1e9
    and 0s <= settings.clock_allowance <= 1s
}

// An enlarged box as it is now. It moves at `velocity`, and each side moves outward at `growth`.
// In `half_size` and `growth`, x is along its heading, and y is across it.
pub data Hazard {
  center: Vector,
  heading: F64,
  velocity: Vector,
  half_size: Vector,
  growth: Vector,
}

// The hazard's center is measured from `origin`.
pub inline fn enlarge(track: Track, settings: Settings, origin: Vector) -> Hazard {
  age = track.age.float_seconds()

  // A negative age moves a box back, but mustn't shrink it. That would eat into the fixed margin,
  // and the less certain a track was, the smaller its box would be.
  aged = greater(age, 0.0)
  margin = settings.margin + settings.margin_growth * aged
  growth = Vector { x: track.speed_error, y: track.error_across() }
  body = Vector { x: track.length / 2.0 + margin, y: track.width / 2.0 + margin }
  Hazard {
    center: track.center - origin + track.velocity.scale(age),
    heading: track.heading,
    velocity: track.velocity,
    half_size: body + growth.scale(aged),
    growth,
  }
}

// If no age is negative, the clock allowance changes neither which tracks are valid, nor their
// faults, nor their boxes.
pub proof fn the_allowance_only_matters_to_negative_ages(
  tracks: [Track],
  settings: Settings,
  origin: Vector,
) {
  require are_valid_settings(settings), every track in tracks { track.age >= 0s }

  spec (given, strict) = (screen(tracks, settings.clock_allowance), screen(tracks, 0s))
  claim identical(given.valid.map(at => tracks[at]), strict.valid.map(at => tracks[at]))
  claim given.invalid.map(track => track.id) == strict.invalid.map(track => track.id)
  claim given.invalid.map(track => track.fault) == strict.invalid.map(track => track.fault)
  claim every track in tracks {
    identical(
      enlarge(track, settings, origin),
      enlarge(track, Settings { ..settings, clock_allowance: 0s }, origin),
    )
  }
}

// A track that's older or less certain never gets a smaller box, or one that grows more slowly.
pub proof fn worse_tracks_get_larger_boxes(
  track: Track,
  worse: Track,
  settings: Settings,
  origin: Vector,
) {
  require is_valid(track, settings.clock_allowance), is_valid(worse, settings.clock_allowance)
  require are_valid_settings(settings)
  require worse.length >= track.length, worse.width >= track.width, worse.age >= track.age
  require worse.speed_error >= track.speed_error
  require (worse.sideways_error else worse.speed_error)
    >= (track.sideways_error else track.speed_error)

  spec small = enlarge(track, settings, origin)
  spec large = enlarge(worse, settings, origin)
  claim large.half_size.x >= small.half_size.x and large.half_size.y >= small.half_size.y
  claim large.growth.x >= small.growth.x and large.growth.y >= small.growth.y

  // Nor is any box smaller than the track with the fixed margin, or slower to grow than its error.
  claim small.half_size.x >= track.length / 2.0 + settings.margin
  claim small.half_size.y >= track.width / 2.0 + settings.margin
  claim small.growth.x >= track.speed_error
    and small.growth.y >= (track.sideways_error else track.speed_error)

  spec age = greater(track.age.float_seconds(), 0.0)
  spec older = greater(worse.age.float_seconds(), 0.0)
  sides_keep_order(
    track.length, worse.length, track.speed_error, worse.speed_error, age, older, settings,
  )
  sides_keep_order(
    track.width,
    worse.width,
    track.error_across(),
    worse.error_across(),
    age,
    older,
    settings,
  )
}

proof fn sides_keep_order(
  size: F64,
  larger: F64,
  error: F64,
  worse: F64,
  age: F64,
  older: F64,
  settings: Settings,
) {
  require 0.0 <= size <= larger <= 1e9, 0.0 <= error <= worse <= 1e9, 0.0 <= age <= older <= 2e12
  require are_valid_settings(settings)

  spec small = size / 2.0 + (settings.margin + settings.margin_growth * age) + error * age
  claim size / 2.0 + settings.margin <= small
  claim small <= larger / 2.0 + (settings.margin + settings.margin_growth * older) + worse * older

  prove 0.0 <= settings.margin_growth * age <= settings.margin_growth * older
  prove 0.0 <= error * age <= worse * older
  prove settings.margin <= settings.margin + settings.margin_growth * age
  prove size / 2.0 + settings.margin
    <= size / 2.0 + (settings.margin + settings.margin_growth * age)
}
