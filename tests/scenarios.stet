// Makes awkward scenarios from a seed: boxes at any angle, with some that are points, lines or
// exactly aligned, and paths that turn sharply, wait and reverse.

import contact {
  AdviceReport, Braking, BrakingPlan, Contact, Move, Path, PathAdvice, Report, Settings, Shuttle,
  Track, Vector, advise, assess,
}
import math { pi }
import random { Rng }
import ./fixtures { bare, point, shuttle }
import ./plain { direction }

// All that a call on one path is given, apart from the plans.
pub data Scenario { shuttle: Shuttle, tracks: List<Track>, path: Path, settings: Settings }

pub fn Scenario.assessed(self, plans: [BrakingPlan]) -> Report {
  assess(@shuttle, @tracks, [@path], plans, @settings)
}

pub fn Scenario.advised(self, plans: [BrakingPlan]) -> AdviceReport {
  advise(@shuttle, @tracks, [@path], plans, @settings)
}

pub fn Scenario.contacts(self) -> List<Contact> { @assessed([]).paths[0].contacts }

pub fn Scenario.braking(self, plans: [BrakingPlan]) -> Braking { @assessed(plans).paths[0].braking }

pub fn Scenario.path_advice(self, plans: [BrakingPlan]) -> PathAdvice { @advised(plans).paths[0] }

pub fn Scenario.with_margin(self, margin: F64) -> Scenario {
  Scenario { ..self, settings: Settings { ..@settings, margin } }
}

pub fn between(edit rng: Rng, low: F64, high: F64) -> F64 { low + (high - low) * rng.float() }

// Zero is a special case almost everywhere, so it comes up often.
pub fn up_to(edit rng: Rng, high: F64) -> F64 {
  if rng.chance(0.2) { 0.0 } else { between(edit rng, 0.0, high) }
}

pub fn time_up_to(edit rng: Rng, high: Duration) -> Duration {
  if rng.chance(0.2) { 0s } else { rng.below(high.micros()) * 1us }
}

fn any_heading(edit rng: Rng) -> F64 {
  if rng.chance(0.3) { F64(rng.below(4)) * pi / 2.0 } else { between(edit rng, -7.0, 7.0) }
}

fn vector_within(edit rng: Rng, limit: F64) -> Vector {
  Vector { x: between(edit rng, -limit, limit), y: between(edit rng, -limit, limit) }
}

fn any_track(edit rng: Rng, id: u64, near: Vector) -> Track {
  Track {
    id,
    center: near + vector_within(edit rng, 30.0),
    heading: any_heading(edit rng),
    length: up_to(edit rng, 8.0),
    width: up_to(edit rng, 3.0),
    velocity: vector_within(edit rng, up_to(edit rng, 12.0)),
    speed_error: up_to(edit rng, 1.0),
    age: time_up_to(edit rng, 1s),
    sideways_error: if rng.chance(0.5) { up_to(edit rng, 0.5) } else { none },
  }
}

fn any_path(edit rng: Rng, first_heading: F64, horizon: Duration) -> Path {
  longest = if rng.chance(0.5) { 400ms } else { 2s }
  var moves = List<Move>(), heading = first_heading, total = 0s
  while total <= horizon {
    heading = if rng.chance(0.1) { any_heading(edit rng) } else { heading + up_to(edit rng, 0.2) }
    speed = if rng.chance(0.1) { -up_to(edit rng, 5.0) } else { up_to(edit rng, 14.0) }
    duration = time_up_to(edit rng, longest)
    moves.push(Move { heading, speed, duration })
    total += duration
  }

  Path { moves }
}

// A track's identifier is its position in the list.
pub fn any_scenario(edit rng: Rng, track_count: Size) -> Scenario {
  // Half of the scenarios are in map coordinates, where an F32 is only good to half a meter.
  center = vector_within(edit rng, if rng.chance(0.5) { 5e6 } else { 10.0 })
  heading = any_heading(edit rng)
  horizon = if rng.chance(0.05) { 0s } else { rng.between(1000, 5000) * 1ms }
  Scenario {
    shuttle: Shuttle { center, heading, length: up_to(edit rng, 6.0), width: up_to(edit rng, 2.5) },
    tracks: List.filled_by(track_count, id => any_track(edit rng, u64(id), center)),
    path: any_path(edit rng, heading, horizon),
    settings: Settings {
      horizon,
      margin: up_to(edit rng, 0.5),
      margin_growth: up_to(edit rng, 1.0),
    },
  }
}

// The shuttle stops and starts on a road that bends a little, and every track comes up from behind.
pub fn overtaking_scenario(edit rng: Rng, track_count: Size) -> Scenario {
  var scenario = any_scenario(edit rng, track_count)
  (heading, ahead) = (scenario.shuttle.heading, direction(scenario.shuttle.heading))
  for edit move in scenario.path.moves { move.heading = heading + up_to(edit rng, 0.1) }
  for edit track in scenario.tracks {
    aside = ahead.perpendicular().scale(between(edit rng, -1.5, 1.5))
    track.center = scenario.shuttle.center - ahead.scale(between(edit rng, 2.0, 12.0)) + aside
    track.velocity = ahead.scale(between(edit rng, 1.0, 12.0))
    (track.speed_error, track.age) = (up_to(edit rng, 3.0), 0s)
  }

  scenario
}

// Gives a scenario a clock allowance, and stamps about half its tracks ahead by up to all of it.
pub fn stamp_ahead(edit rng: Rng, edit scenario: Scenario) {
  allowance = if rng.chance(0.2) { 1s } else { 1us + time_up_to(edit rng, 1s) }
  scenario.settings.clock_allowance = allowance
  for edit track in scenario.tracks {
    if rng.chance(0.5) { track.age = time_up_to(edit rng, allowance) - allowance }
  }
}

pub fn any_plan(edit rng: Rng) -> BrakingPlan {
  BrakingPlan {
    deceleration: up_to(edit rng, 8.0),
    delay: time_up_to(edit rng, 2s).round_down(1ms),
  }
}

pub fn any_plans(edit rng: Rng, count: Size) -> List<BrakingPlan> {
  List.filled_by(count, _ => any_plan(edit rng))
}

fn one_of(edit rng: Rng, values: [F64]) -> F64 { values[rng.below(values.size)] }

// Round numbers often stop the shuttle just as a move ends, or bring it to one at the horizon. Each
// move turns, and the tracks are posts that are close enough for that to matter.
pub fn round_scenario(edit rng: Rng, track_count: Size) -> Scenario {
  horizon = rng.between(1, 8) * 500ms
  var moves = List<Move>(), total = 0s
  while total <= horizon {
    heading = F64(rng.below(4)) * pi / 2.0
    speed = one_of(edit rng, [0.0, 0.0, 1.0, 2.0, 2.0, -2.0, 4.0])
    duration = rng.below(5) * 250ms
    moves.push(Move { heading, speed, duration })
    total += duration
  }

  Scenario {
    shuttle: Shuttle { ..shuttle, width: 1.0 },
    tracks: List.filled_by(track_count, id => Track {
      ..point(vector_within(edit rng, 3.0)),
      id: u64(id),
    }),
    path: Path { moves },
    settings: Settings { ..bare, horizon },
  }
}

pub fn round_plan(edit rng: Rng) -> BrakingPlan {
  BrakingPlan {
    deceleration: one_of(edit rng, [0.0, 1.0, 2.0, 4.0, 8.0]),
    delay: rng.below(4) * 250ms,
  }
}
