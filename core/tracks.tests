import vectors { vec2 }

const walker = Track {
  id: 7,
  center: vec2(10.0, -2.0),
  heading: 1.5,
  length: 0.5,
  width: 0.5,
  velocity: vec2(0.0, 1.4),
  speed_error: 0.3,
  age: 100ms,
}

test "a number that's missing or huge is a fault of its field" {
  bad = each(F64.nan(), F64.infinity(), -F64.infinity(), 1.1e9, -1.1e9)
  expect Track { ..walker, center: vec2(bad, 0.0) }.fault() == :center
  expect Track { ..walker, center: vec2(0.0, bad) }.fault() == :center
  expect Track { ..walker, heading: bad }.fault() == :heading
  expect Track { ..walker, length: bad }.fault() == :size
  expect Track { ..walker, width: bad }.fault() == :size
  expect Track { ..walker, velocity: vec2(bad, 0.0) }.fault() == :velocity
  expect Track { ..walker, velocity: vec2(0.0, bad) }.fault() == :velocity
  expect Track { ..walker, speed_error: bad }.fault() == :speed_error
  expect Track { ..walker, sideways_error: bad }.fault() == :speed_error
}

test "sizes, errors and ages may be zero, but not negative" {
  expect Track { ..walker, length: 0.0, width: 0.0, speed_error: 0.0, age: 0s }.fault() is none
  expect Track { ..walker, width: -0.1 }.fault() == :size
  expect Track { ..walker, speed_error: -0.1, sideways_error: 0.1 }.fault() == :speed_error
  expect Track { ..walker, sideways_error: -0.1 }.fault() == :speed_error
  expect Track { ..walker, age: -1us }.fault() == :age
}

test "an age may be negative by as much as the clock allowance, and no more" {
  allowance = each(0s, 1us, 50ms, 1s)
  expect Track { ..walker, age: -allowance }.fault(allowance) is none
  expect Track { ..walker, age: -allowance - 1us }.fault(allowance) == :age
  expect Track { ..walker, age: -(1 << 60) * 1us }.fault(allowance) == :age
}

test "tracks that share an identifier are each kept or returned" {
  broken = Track { ..walker, heading: F64.nan(), age: -1s }
  screened = screen([walker, broken, walker, broken], 0s)
  expect screened.valid == [0, 2]
  expect screened.invalid == List.filled(2, InvalidTrack { id: 7, fault: :heading })
}
