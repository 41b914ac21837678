// The plain version, which the tests compare the package with. It works from the boxes' corners, in
// F64, on one object and one move at a time, and calls nothing of the package's.

import contact { BrakingPlan, Move, Path, Settings, Shuttle, Track, Vector }

pub type Corners = [Vector; 4]

pub fn direction(heading: F64) -> Vector { Vector { x: heading.cos(), y: heading.sin() } }

// The corners go counterclockwise.
pub fn corners(center: Vector, heading: F64, length: F64, width: F64) -> Corners {
  ahead = direction(heading).scale(length / 2.0)
  left = direction(heading).perpendicular().scale(width / 2.0)
  [center + ahead + left, center - ahead + left, center - ahead - left, center + ahead - left]
}

// A track's enlarged box, `time` seconds from now.
pub fn enlarged(track: Track, settings: Settings, time: F64) -> Corners {
  since_stamp = track.age.float_seconds() + time

  // A track that's stamped ahead is enlarged as a fresh one is.
  age = if track.age < 0s { 0.0 } else { track.age.float_seconds() }
  unseen = age + time
  margin = settings.margin + settings.margin_growth * age
  length = track.length + 2.0 * (margin + track.speed_error * unseen)
  width = track.width + 2.0 * (margin + (track.sideways_error else track.speed_error) * unseen)
  corners(track.center + track.velocity.scale(since_stamp), track.heading, length, width)
}

// The directions that the sides of two boxes face.
fn normals(a: F64, b: F64) -> [Vector; 8] {
  (u, v) = (direction(a), direction(b))
  [u, -u, u.perpendicular(), -u.perpendicular(), v, -v, v.perpendicular(), -v.perpendicular()]
}

// How far all of `b` is beyond all of `a`, in one direction.
fn gap(a: Corners, b: Corners, normal: Vector) -> F64 {
  var a_ends = -F64.infinity(), b_starts = F64.infinity()
  for corner in a { a_ends = max(a_ends, corner.dot(normal)) }
  for corner in b { b_starts = min(b_starts, corner.dot(normal)) }
  b_starts - a_ends
}

fn body(shuttle: Shuttle) -> Corners {
  corners(shuttle.center, shuttle.heading, shuttle.length, shuttle.width)
}

// The widest gap between the shuttle and a track's enlarged box. It's not above zero if they touch.
pub fn clearance(shuttle: Shuttle, track: Track, settings: Settings, time: F64) -> F64 {
  (ours, theirs) = (body(shuttle), enlarged(track, settings, time))
  var widest = -F64.infinity()
  for normal in normals(shuttle.heading, track.heading) {
    widest = max(widest, gap(ours, theirs, normal))
  }

  widest
}

// In seconds from now.
pub data Times { begins: F64, ends: F64 }

// The part of `span` in which the track overlaps a shuttle that goes straight from `from` to `to`.
pub fn overlap(
  from: Shuttle,
  to: Shuttle,
  span: Times,
  track: Track,
  settings: Settings,
) -> Times? {
  (shuttle_first, shuttle_last) = (body(from), body(to))
  (first, last) = (enlarged(track, settings, span.begins), enlarged(track, settings, span.ends))
  var begins = span.begins, ends = span.ends
  for normal in normals(from.heading, track.heading) {
    (before, after) = (gap(shuttle_first, first, normal), gap(shuttle_last, last, normal))
    if before > 0.0 and after > 0.0 { return none }

    crossing = span.begins + (span.ends - span.begins) * before / (before - after)
    if before > 0.0 { begins = max(begins, crossing) }
    if after > 0.0 { ends = min(ends, crossing) }
  }

  if begins <= ends { Times { begins, ends } } else { none }
}

// When a track first and last touches the shuttle on a path.
pub fn contact_times(shuttle: Shuttle, path: Path, track: Track, settings: Settings) -> Times? {
  var found = overlap(shuttle, shuttle, Times { begins: 0.0, ends: 0.0 }, track, settings)
  var center = shuttle.center, now = 0s
  for move in path.moves {
    if now >= settings.horizon { break }

    duration = min(move.duration, settings.horizon - now)
    from = Shuttle { ..shuttle, center, heading: move.heading }
    center = center + direction(move.heading).scale(move.speed * duration.float_seconds())
    span = Times { begins: now.float_seconds(), ends: (now + duration).float_seconds() }
    if overlap(from, Shuttle { ..from, center }, span, track, settings) is some(times) {
      found = Times { begins: found?.begins else times.begins, ends: times.ends }
    }

    now += duration
  }

  found
}

pub data Snapshot { time: F64, shuttle: Shuttle }

// Drives a path with the brakes on, in ticks of a millisecond, and returns the shuttle after each.
// The plan's delay and the horizon have to be whole milliseconds, and the path has to be longer.
pub fn drive(shuttle: Shuttle, path: Path, plan: BrakingPlan, horizon: Duration) -> List<Snapshot> {
  var snapshots: List<Snapshot> = [Snapshot { time: 0.0, shuttle }], now = shuttle
  var at = 0, done = 0.0  // The current move, and how many of its planned seconds are done.
  at_onset = move_at(path, min(plan.delay, horizon))
  first_cap = at_onset.speed.abs()
  for tick in 0..horizon.ms() {
    braked_for = (tick * 1ms + 500us - plan.delay).float_seconds()
    cap = if braked_for < 0.0 { F64.infinity() } else { first_cap - plan.deceleration * braked_for }
    var left = 0.001
    while left > 0.0 and cap > 0.0 {
      move = path.moves[at]
      now.heading = move.heading
      pace = min(1.0, cap / move.speed.abs())
      progress = min(left * pace, move.duration.float_seconds() - done)
      now.center = now.center + direction(move.heading).scale(move.speed * progress)
      if progress == left * pace {
        (done, left) = (done + progress, 0.0)
      } else {
        (at, done, left) = (at + 1, 0.0, left - progress / pace)
      }
    }

    // Brakes that come on during a wait hold the shuttle there, facing as the wait has it.
    if first_cap == 0.0 and braked_for > 0.0 { now.heading = at_onset.heading }
    snapshots.push(Snapshot { time: F64(tick + 1) / 1000.0, shuttle: now })
  }

  snapshots
}

fn move_at(path: Path, time: Duration) -> Move {
  var ends = 0s
  for move in path.moves {
    ends += move.duration
    if ends > time { return move }
  }

  panic("the path goes past the horizon")
}
