import vectors { vec2 }

const settings = Settings { horizon: 5s, margin: 0.25, margin_growth: 0.5 }

const car = Track {
  id: 1,
  center: vec2(120.0, 50.0),
  heading: 0.0,
  length: 4.0,
  width: 2.0,
  velocity: vec2(-3.0, 1.0),
  speed_error: 1.0,
  age: 0s,
}

test "a fresh track gets just the fixed margin" {
  hazard = enlarge(car, settings, vec2(100.0, 50.0))
  expect hazard.center == vec2(20.0, 0.0)
  expect hazard.half_size == vec2(2.25, 1.25) and hazard.growth == vec2(1.0, 1.0)
}

test "an old track has moved on, and has grown by its age and its speed error" {
  hazard = enlarge(Track { ..car, age: 2s, sideways_error: 0.25 }, settings, vec2(100.0, 50.0))
  expect hazard.center == vec2(14.0, 2.0)
  expect hazard.half_size == vec2(5.25, 2.75) and hazard.growth == vec2(1.0, 0.25)
}

test "a track that's stamped ahead is short of its center, and as large as a fresh one" {
  hazard = enlarge(Track { ..car, age: -500ms, sideways_error: 0.25 }, settings, vec2(100.0, 50.0))
  expect hazard.center == vec2(21.5, -0.5)
  expect hazard.half_size == vec2(2.25, 1.25) and hazard.growth == vec2(1.0, 0.25)
}

test "a track that's older or less certain never gets a smaller box" (
  age: u32,
  older_by: u32,
  error: u16,
  worse_by: u16,
  is_ahead: Bool,
) {
  stamp = if is_ahead { -(age * 1us % 1s) } else { age * 1us }
  track = Track { ..car, age: stamp, speed_error: F64(error) / 100.0 }
  worse = Track {
    ..track,
    age: track.age + older_by * 1us,
    speed_error: track.speed_error + F64(worse_by) / 100.0,
  }

  small = enlarge(track, settings, car.center)
  large = enlarge(worse, settings, car.center)
  expect large.half_size.max(small.half_size) == large.half_size
  expect large.growth.max(small.growth) == large.growth
}
