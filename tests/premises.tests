// Checks what the proof of the padding takes as given, and that its idea of a touch is the plain
// version's.

import contact { Move, Shuttle, Vector }
import random
import ../core/contacts { is_leg }
import ../core/course { Batch }
import ../core/rows { facing_of }
import ../core/scene { half_size_of, really_overlaps, true_box }
import ../core/sweep { ExactSlide, is_facing, really_touch }
import ./plain { clearance, direction }
import ./plain_braking { Leg, lay_out }
import ./scenarios { Scenario, any_scenario, between }

spec fn slide_of(leg: Leg, duration: F64, shuttle: Shuttle) -> ExactSlide {
  ExactSlide {
    from: leg.from,
    facing: leg.facing,
    length: leg.speed * duration,
    starts: leg.starts,
    duration,
    half_size: Vector { x: shuttle.length / 2.0, y: shuttle.width / 2.0 },
  }
}

// Hundreds of moves that keep to one way, so that their roundings can add up.
fn lengthen(edit scenario: Scenario, edit rng: random.Rng) {
  (heading, speed) = (between(edit rng, -7.0, 7.0), between(edit rng, 0.0, 900.0))
  scenario.settings.horizon = 99s
  scenario.path.moves = List.filled_by(400, _ => Move {
    heading: heading + between(edit rng, 0.0, 0.01),
    speed,
    duration: 250ms + rng.below(1000) * 1us,
  })
}

test "each leg is laid out as closely as the proof needs" (seed: u64, is_long: Bool) {
  var rng = random.new(seed)
  var scenario = any_scenario(edit rng, 0)
  if is_long { lengthen(edit scenario, edit rng) }
  (size, horizon) = (half_size_of(scenario.shuttle), scenario.settings.horizon)
  var batch = Batch(size, horizon), next = 1
  batch.lay_out([scenario.path])
  legs = lay_out(scenario.path, 0.0, horizon)
  for stretch in batch.course(0) {
    for k in 0..stretch.count {
      (starts, duration) =
        (F64(stretch.starts(k)) * 1e-6, F64(stretch.ends[k] - stretch.starts(k)) * 1e-6)
      claim is_leg(
        stretch,
        k,
        size,
        slide_of(Leg { ..legs[next], starts }, duration, scenario.shuttle),
      )
      next += 1
    }
  }

  expect next == legs.size
}

test "any valid heading's facing is as close as the proof needs" (seed: u64) {
  var rng = random.new(seed)
  for limit in [1e-9, 1.0, 7.0, 1e4, 1e9] {
    heading = between(edit rng, -limit, limit)
    exact = direction(heading)
    claim is_facing(facing_of(heading).0, facing_of(heading).1, exact)
    claim is_facing(F32(exact.x), F32(exact.y), exact)
  }
}

test "the claim about an overlap now covers each one that the plain version finds" (seed: u64) {
  var rng = random.new(seed)
  var scenario = any_scenario(edit rng, 20)
  scenario.settings.margin = between(edit rng, 0.0, 30.0)
  for track in scenario.tracks {
    gap = clearance(scenario.shuttle, track, scenario.settings, 0.0)
    claim gap.abs() < 1e-6
      or really_overlaps(track, scenario.shuttle, scenario.settings) == (gap < 0.0)
  }
}

test "the proof's touches are the plain version's, at any moment of a leg" (seed: u64) {
  var rng = random.new(seed)
  var scenario = any_scenario(edit rng, 4)
  (shuttle, fraction) = (scenario.shuttle, rng.float())
  scenario.settings.margin = between(edit rng, 0.0, 30.0)
  for leg in lay_out(scenario.path, shuttle.heading, scenario.settings.horizon) {
    duration = leg.ends - leg.starts
    time = leg.starts + fraction * duration
    heading = leg.facing.y.atan2(leg.facing.x)
    moved = Shuttle { ..shuttle, center: shuttle.center + leg.place_at(time), heading }
    for track in scenario.tracks {
      gap = clearance(moved, track, scenario.settings, time)
      claim gap.abs() < 1e-6
        or really_touch(
          true_box(track, shuttle, scenario.settings),
          slide_of(leg, duration, shuttle),
          fraction,
        ) == (gap < 0.0)
    }
  }
}
