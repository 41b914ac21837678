// A shuttle comes up to a crossing at 8 m/s, and weighs three paths.

import contact { BrakingPlan, Move, Path, PathReport, Settings, Shuttle, Track, assess }
import vectors { vec2 }

const shuttle = Shuttle { center: vec2(0.0, 0.0), heading: 0.0, length: 4.8, width: 2.1 }
const settings = Settings { horizon: 5s, margin: 0.2, margin_growth: 0.5 }

const plans: [BrakingPlan] = [
  BrakingPlan { deceleration: 0.5, delay: 200ms },
  BrakingPlan { deceleration: 2.0, delay: 200ms },
  BrakingPlan { deceleration: 4.0, delay: 200ms },
]

// Someone who's about to cross from the right.
const walker = Track {
  id: 1,
  center: vec2(28.0, -6.0),
  heading: 0.0,
  length: 0.6,
  width: 0.6,
  velocity: vec2(0.0, 1.4),
  speed_error: 0.3,
  age: 100ms,
}

// A car in the lane to the left, which is coming this way.
const car = Track {
  id: 2,
  center: vec2(70.0, 3.5),
  heading: 0.0,
  length: 4.5,
  width: 1.8,
  velocity: vec2(-10.0, 0.0),
  speed_error: 1.0,
  sideways_error: 0.05,
  age: 50ms,
}

fn main() {
  show("A walker and an oncoming car", [walker, car])
  show("The walker hasn't been seen for a while", [Track { ..walker, age: 2s }, car])
  show("The car's track is corrupt", [walker, Track { ..car, length: F64.nan() }])
}

fn show(title: Str, tracks: [Track]) {
  Console.print(title)
  for line in describe(tracks) { Console.print("  {line}") }
}

fn describe(tracks: [Track]) -> List<Text> {
  names = ["straight on", "pull out", "turn right"]
  paths = [
    Path { moves: [drive(0.0, 5s)] },
    Path { moves: [drive(0.0, 1s), drive(0.22, 2s), drive(0.0, 2s)] },
    Path { moves: [drive(0.0, 500ms), drive(-0.5, 500ms), drive(-1.0, 500ms), drive(-1.57, 3.5s)] },
  ]

  report = assess(shuttle, tracks, paths, plans, settings)
  var lines = report.invalid.map(track => "track {track.id} has an invalid {track.fault.name}")
  for p, path in report.paths {
    lines.push("{names[p].pad_end(12)} {threat_text(path).pad_end(18)} {braking_text(path)}")
  }

  lines
}

fn drive(heading: F64, duration: Duration) -> Move { Move { heading, speed: 8.0, duration } }

fn threat_text(path: PathReport) -> Text {
  threat = path.threat() else return "no threat"
  "track {threat.id} in {threat.begins.float_seconds().to_fixed(2)} s"
}

fn braking_text(path: PathReport) -> Text {
  match path.braking {
    :clear(at) => "clear at {plans[at].deceleration} m/s²"
    :clear_of_valid_tracks(at) => "clear at {plans[at].deceleration} m/s², of valid tracks only"
    :none_clear => "no plan is clear"
  }
}
