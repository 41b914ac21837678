// What perception reports, and which of those reports can be used.

import ./geometry { Vector, is_amount, is_number, is_vector }

// An object as it was last seen, `age` ago. That's negative if it's stamped in the future.
pub data Track {
  id: u64,
  center: Vector,
  heading: F64,
  length: F64,  // This is measured along the heading.
  width: F64,
  velocity: Vector,  // It needn't point along the heading.
  speed_error: F64,  // How far the true velocity may be from `velocity`, in any direction.
  age: Duration,
  // Replaces speed_error across the heading, for an object such as a car that keeps to its lane.
  sideways_error: F64? = none,
}

// The part of a track that's not a number, too large, or more negative than it can be.
pub type Fault = center | heading | size | velocity | speed_error | age

pub data InvalidTrack { id: u64, fault: Fault }

pub fn Track.error_across(self) -> F64 { @sideways_error else @speed_error }

pub fn Track.fault(self, clock_allowance: Duration = 0s) -> Fault? {
  claim (result is none) == is_valid(self, clock_allowance)
  claim if result is some(fault) { fault == first_fault(self, clock_allowance) }

  // A track within the allowance is never invalid for its age, and one beyond it is always invalid.
  claim if @age >= -clock_allowance { result != :age } else { result is not none }

  if not is_vector(@center) { return :center }
  if not is_number(@heading) { return :heading }
  if not (is_amount(@length) and is_amount(@width)) { return :size }
  if not is_vector(@velocity) { return :velocity }
  if not is_amount(@speed_error) { return :speed_error }
  if @age.micros() < -clock_allowance.micros() { return :age }
  if not is_amount(@error_across()) { return :speed_error }
  none
}

// README.md's rule, which shares no helper or limit with the code that it judges.
pub spec fn is_valid(track: Track, clock_allowance: Duration) -> Bool {
  -1e9 <= track.center.x <= 1e9
    and -1e9 <= track.center.y <= 1e9
    and -1e9 <= track.heading <= 1e9
    and 0.0 <= track.length <= 1e9
    and 0.0 <= track.width <= 1e9
    and -1e9 <= track.velocity.x <= 1e9
    and -1e9 <= track.velocity.y <= 1e9
    and 0.0 <= track.speed_error <= 1e9
    and 0.0 <= (track.sideways_error else 0.0) <= 1e9
    and track.age.micros() + clock_allowance.micros() >= 0
}

// The fault of an invalid track's earliest field. There's a line for each field, in Track's order.
spec fn first_fault(track: Track, clock_allowance: Duration) -> Fault {
  if not (-1e9 <= track.center.x <= 1e9 and -1e9 <= track.center.y <= 1e9) { return :center }
  if not -1e9 <= track.heading <= 1e9 { return :heading }
  if not 0.0 <= track.length <= 1e9 { return :size }
  if not 0.0 <= track.width <= 1e9 { return :size }
  if not (-1e9 <= track.velocity.x <= 1e9 and -1e9 <= track.velocity.y <= 1e9) { return :velocity }
  if not 0.0 <= track.speed_error <= 1e9 { return :speed_error }
  if track.age.micros() + clock_allowance.micros() < 0 { return :age }
  :speed_error  // Only the sideways error is left.
}

pub spec fn valid_tracks(tracks: [Track], clock_allowance: Duration) -> [Track] {
  tracks.filter(track => is_valid(track, clock_allowance))
}

spec fn faults(tracks: [Track], clock_allowance: Duration) -> [Fault] {
  tracks
    .filter(track => not is_valid(track, clock_allowance))
    .map(track => first_fault(track, clock_allowance))
}

pub spec fn invalid_ids(tracks: [Track], clock_allowance: Duration) -> [u64] {
  tracks.filter(track => not is_valid(track, clock_allowance)).map(track => track.id)
}

// Whether they're just the invalid tracks, in order, each with its identifier and its first fault.
pub spec fn are_invalid_tracks_of(
  invalid: [InvalidTrack],
  tracks: [Track],
  clock_allowance: Duration,
) -> Bool {
  invalid.map(track => track.id) == invalid_ids(tracks, clock_allowance)
    and invalid.map(track => track.fault) == faults(tracks, clock_allowance)
}

// `valid` has positions in the caller's list.
pub data Screened { valid: List<Size>, invalid: List<InvalidTrack> }

// Puts each track in exactly one of two lists, and keeps their order.
pub fn screen(tracks: [Track], clock_allowance: Duration) -> Screened {
  claim every at in result.valid { at < tracks.size }
  claim identical(result.valid.map(at => tracks[at]), valid_tracks(tracks, clock_allowance))
  claim are_invalid_tracks_of(result.invalid, tracks, clock_allowance)

  var valid = List<Size>(), invalid = List<InvalidTrack>()
  valid.reserve_exact(tracks.size)
  for at, track in tracks {
    match track.fault(clock_allowance) {
      some(fault) => invalid.push(InvalidTrack { id: track.id, fault })
      none => valid.push(at)
    }
  }

  Screened { valid, invalid }
}
