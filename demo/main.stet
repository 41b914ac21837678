// A shuttle comes up to a crossing at 8 m/s, and weighs three paths. Then it has no clear plan, and
// takes advice.

import contact {
  Advice, BrakingPlan, Hit, Move, Path, PathReport, Settings, Shuttle, Track, advise, assess,
}
import vectors { vec2 }

const shuttle = Shuttle { center: vec2(0.0, 0.0), heading: 0.0, length: 4.8, width: 2.1 }
const settings = Settings { horizon: 5s, margin: 0.2, margin_growth: 0.5 }

const plans: [BrakingPlan] = [
  BrakingPlan { deceleration: 0.5, delay: 200ms },
  BrakingPlan { deceleration: 2.0, delay: 200ms },
  BrakingPlan { deceleration: 4.0, delay: 200ms },
]

// Someone who's about to cross from the right.
const walker = Track {
  id: 1,
  center: vec2(28.0, -6.0),
  heading: 0.0,
  length: 0.6,
  width: 0.6,
  velocity: vec2(0.0, 1.4),
  speed_error: 0.3,
  age: 100ms,
}

// A car in the lane to the left, which is coming this way.
const car = Track {
  id: 2,
  center: vec2(70.0, 3.5),
  heading: 0.0,
  length: 4.5,
  width: 1.8,
  velocity: vec2(-10.0, 0.0),
  speed_error: 1.0,
  sideways_error: 0.05,
  age: 50ms,
}

// A car in the shuttle's own lane, which is two seconds behind it.
const follower = Track { ..car, id: 3, center: vec2(-21.0, 0.0), velocity: vec2(8.0, 0.0) }

fn main() {
  show("A walker and an oncoming car", [walker, car])
  show("The walker hasn't been seen for a while", [Track { ..walker, age: 2s }, car])
  show("The car's track is corrupt", [walker, Track { ..car, length: F64.nan() }])
  show_advice("The walker, and a car close behind", [walker, follower])
  show_advice("The walker is too close to stop for", [Track { ..walker, center: vec2(10.0, -2.0) }])
}

fn show(title: Str, tracks: [Track]) {
  Console.print(title)
  for line in describe(tracks) { Console.print("  {line}") }
}

fn describe(tracks: [Track]) -> List<Text> {
  names = ["straight on", "pull out", "turn right"]
  paths = [
    Path { moves: [drive(0.0, 5s)] },
    Path { moves: [drive(0.0, 1s), drive(0.22, 2s), drive(0.0, 2s)] },
    Path { moves: [drive(0.0, 500ms), drive(-0.5, 500ms), drive(-1.0, 500ms), drive(-1.57, 3.5s)] },
  ]

  report = assess(shuttle, tracks, paths, plans, settings)
  var lines = report.invalid.map(track => "track {track.id} has an invalid {track.fault.name}")
  for p, path in report.paths {
    lines.push("{names[p].pad_end(12)} {threat_text(path).pad_end(18)} {braking_text(path)}")
  }

  lines
}

fn drive(heading: F64, duration: Duration) -> Move { Move { heading, speed: 8.0, duration } }

fn threat_text(path: PathReport) -> Text {
  threat = path.threat() else return "no threat"
  "track {threat.id} in {threat.begins.float_seconds().to_fixed(2)} s"
}

fn braking_text(path: PathReport) -> Text {
  match path.braking {
    :clear(at) => "clear at {plans[at].deceleration} m/s²"
    :clear_of_valid_tracks(at) => "clear at {plans[at].deceleration} m/s², of valid tracks only"
    :none_clear => "no plan is clear"
  }
}

fn show_advice(title: Str, tracks: [Track]) {
  Console.print(title)
  for line in describe_advice(tracks) { Console.print("  {line}") }
}

// Says what each plan would hit if the shuttle goes straight on.
fn describe_advice(tracks: [Track]) -> List<Text> {
  path = advise(shuttle, tracks, [Path { moves: [drive(0.0, 5s)] }], plans, settings).paths[0]
  var lines = List<Text>()
  for at, outcome in path.outcomes {
    hits = outcome.hits.map(hit => hit_text(hit)).join("; ")
    lines.push("{plan_text(at).pad_end(9)} {if hits.is_empty() { "no hits" } else { hits }}")
  }

  lines + [advice_text(path.advice)]
}

fn plan_text(at: Int) -> Text { "{plans[at].deceleration} m/s²" }

fn hit_text(hit: Hit) -> Text {
  side = if hit.is_from_behind { " from behind" } else { "" }
  time = hit.time.float_seconds().to_fixed(2)
  "track {hit.id}{side} in {time} s, strike speed {hit.strike_speed.to_fixed(1)} m/s"
}

fn advice_text(advice: Advice) -> Text {
  match advice {
    :clear(at) => "brake at {plan_text(at)}, which is clear"
    :struck(at) => "brake at {plan_text(at)}, which is struck but strikes nothing"
    :strikes(at) => "brake at {plan_text(at)}, which strikes at the lowest speed"
    :clear_of_valid_tracks(at) | :struck_among_valid_tracks(at) | :strikes_among_valid_tracks(at) =>
      "brake at {plan_text(at)}, going by the valid tracks only"
    :no_plans => "no plans were listed"
  }
}
