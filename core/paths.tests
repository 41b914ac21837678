import math { pi }
import vectors { vec2 }

const dogleg = Path {
  moves: [
    Move { heading: 0.0, speed: 4.0, duration: 1s },
    Move { heading: 0.0, speed: 0.0, duration: 500ms },
    Move { heading: pi / 2.0, speed: -2.0, duration: 2s },
    Move { heading: 0.0, speed: 9.0, duration: 1s },
  ],
}

test "each leg starts where the last one ended, and the horizon cuts the path short" {
  legs = lay_out(dogleg, 0.0, 3s)
  expect legs.map(leg => (leg.starts, leg.ends)) == [(0.0, 0.0), (0.0, 1.0), (1.0, 1.5), (1.5, 3.0)]
  expect legs[3].from == vec2(4.0, 0.0)
  expect (legs[3].to() - vec2(4.0, -3.0)).length() < 1e-12
}

test "the first leg is the shuttle as it stands, even with no time to move" {
  legs = lay_out(dogleg, 1.0, 0s)
  expect legs.size == 1
  expect legs[0].facing == facing(1.0) and legs[0].to() == vec2(0.0, 0.0)
}

test "many short moves add up exactly" {
  path = Path { moves: List.filled(50, Move { heading: 0.0, speed: 1.0, duration: 100ms }) }
  expect path.duration() == 5s
  expect lay_out(path, 0.0, 5s)[50].ends == 5.0
}

test "the envelope of a straight path is just what the shuttle sweeps" {
  path = Path { moves: [Move { heading: 1.0, speed: 4.0, duration: 5s }] }
  around = envelope(lay_out(path, 1.0, 5s), vec2(2.0, 1.0))
  expect (around.half_size - vec2(12.0, 1.0)).length() < 1e-12
  expect (around.leg.from - facing(1.0).scale(10.0)).length() < 1e-12
  expect around.leg.ends == 5.0
}
