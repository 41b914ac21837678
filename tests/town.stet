// Makes the frames of a drive through a busy town center, in map coordinates.
//
// Each frame is drawn afresh, along and across the street, from the middle of the shuttle's lane.
// On the right are a bike lane, parked cars and a sidewalk. On the left are the oncoming lane, and
// then the same again.

import contact { BrakingPlan, Move, Path, Settings, Shuttle, Track, Vector }
import math { pi }
import random { Rng }
import ./plain { direction }
import ./scenarios { between }

pub const settings = Settings { horizon: 5s, margin: 0.2, margin_growth: 0.3 }

pub const plans: List<BrakingPlan> = [
  BrakingPlan { deceleration: 0.5, delay: 300ms },
  BrakingPlan { deceleration: 1.0, delay: 300ms },
  BrakingPlan { deceleration: 1.5, delay: 300ms },
  BrakingPlan { deceleration: 2.0, delay: 250ms },
  BrakingPlan { deceleration: 2.5, delay: 250ms },
  BrakingPlan { deceleration: 3.5, delay: 200ms },
  BrakingPlan { deceleration: 4.5, delay: 150ms },
  BrakingPlan { deceleration: 6.0, delay: 100ms },
]

pub data Frame { shuttle: Shuttle, tracks: List<Track>, paths: List<Path> }

// Frames are a tenth of a second apart, on a street that bends slowly.
pub fn frame(edit rng: Rng, number: Int, track_count: Size = 300, path_count: Size = 200) -> Frame {
  time = F64(number) / 10.0
  speed = 6.0 + 3.5 * (time / 7.0).sin()
  street = 0.7 + time / 100.0
  center = Vector { x: 452_300.0, y: 5_411_800.0 } - direction(street).perpendicular().scale(600.0)
  heading = street + between(edit rng, -0.03, 0.03)
  tracks = List.filled_by(track_count, id => {
    seen = any_track(edit rng, u64(id), speed)
    Track {
      ..seen,
      center: center + seen.center.rotate(direction(street)),
      heading: street + seen.heading,
      velocity: seen.velocity.rotate(direction(street)),
    }
  })

  Frame {
    shuttle: Shuttle { center, heading, length: 4.8, width: 2.1 },
    tracks,
    paths: List.filled_by(path_count, _ => any_path(edit rng, heading, speed)),
  }
}

// Each path eases toward a speed of its own. Most swerve and straighten out, and some turn off.
fn any_path(edit rng: Rng, first_heading: F64, first_speed: F64) -> Path {
  wanted_speed = between(edit rng, 0.0, 10.0)
  change = between(edit rng, 0.05, 0.2)
  turns_off = rng.chance(0.2)
  curvature = between(edit rng, -1.0, 1.0) * (if turns_off { 0.04 } else { 0.015 })
  swerve = between(edit rng, 10.0, 18.0)
  var moves = List<Move>(), heading = first_heading, speed = first_speed, distance = 0.0
  moves.reserve(50)
  for _ in 0..50 {
    speed += (wanted_speed - speed).clamp(-change, change)
    bend = if turns_off or distance < swerve {
      curvature
    } else if distance < 2.0 * swerve {
      -curvature
    } else {
      0.0
    }

    heading += bend * speed / 10.0
    distance += speed / 10.0
    moves.push(Move { heading, speed, duration: 100ms })
  }

  Path { moves }
}

table Kind | length: F64 | width: F64 | speed_error: F64 | sideways_error: F64? {
  on_curb  | 0.6         | 0.6        | 0.25             | none
  crossing | 0.6         | 0.6        | 0.3              | none
  cyclist  | 1.8         | 0.6        | 0.5              | 0.08
  parked   | 4.5         | 1.8        | 0.05             | 0.02
  oncoming | 4.5         | 1.8        | 0.6              | 0.05
  same_way | 4.5         | 1.8        | 0.5              | 0.05
}

fn any_kind(edit rng: Rng) -> Kind {
  match rng.below(100) {
    0..=63 => :on_curb
    64..=66 => :crossing
    67..=73 => :cyclist
    74..=93 => :parked
    94..=97 => :oncoming
    else => :same_way
  }
}

fn any_track(edit rng: Rng, id: u64, shuttle_speed: F64) -> Track {
  kind = any_kind(edit rng)
  is_left = rng.chance(0.5)
  (side, onward) = if is_left { (1.0, pi) } else { (-1.0, 0.0) }
  x = between(edit rng, -78.0, 78.0)
  (place, heading, speed) = match kind {
    :on_curb => {
      is_walking = rng.chance(0.6)
      heading = if is_walking { F64(rng.below(2)) * pi } else { between(edit rng, -pi, pi) }
      y = 1.75 + side * between(edit rng, 7.5, 13.0)
      (Vector { x, y }, heading, if is_walking { between(edit rng, 0.8, 1.7) } else { 0.0 })
    }
    :crossing => {
      y = between(edit rng, -6.0, 9.5)
      (Vector { x: x + 10.0.copysign(x) * (1.0 - x.abs() / 78.0), y }, side * pi / 2.0, 1.4)
    }
    :cyclist => (Vector { x, y: 1.75 + side * 4.4 }, onward, between(edit rng, 3.0, 7.0))
    :parked => (Vector { x, y: 1.75 + side * 6.2 }, onward, 0.0)
    :oncoming => (Vector { x, y: 3.5 }, pi, between(edit rng, 5.0, 11.0))

    // Traffic keeps its distance, and is slower behind the shuttle, where it has seen the brakes.
    :same_way => {
      ahead = between(edit rng, 14.0, 78.0) * side
      pace = between(edit rng, 0.3, if ahead > 0.0 { 1.2 } else { 0.8 })
      (Vector { x: ahead, y: 0.0 }, 0.0, pace * shuttle_speed)
    }
  }

  age = rng.below(if rng.chance(0.04) { 2000 } else { 300 }) * 1ms
  askew = heading + between(edit rng, -0.015, 0.015)
  velocity = direction(askew).scale(speed)
  Track {
    id,
    center: place - velocity.scale(age.float_seconds()),
    heading: askew,
    length: if rng.chance(0.0003) { F64.nan() } else { kind.length },
    width: kind.width,
    velocity,
    speed_error: kind.speed_error,
    age,
    sideways_error: kind.sideways_error,
  }
}
