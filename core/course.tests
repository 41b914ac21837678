import contact { Vector }
import math { pi }
import random
import ../tests/plain { corners, direction }
import ../tests/scenarios { any_scenario }

const car = HalfSize { length: 2.0, width: 1.0 }

fn course_of(moves: [Move], horizon: Duration, size: HalfSize = car) -> List<Stretch> {
  // The batch has been used before, and has another path in front.
  other = Path {
    moves: List.filled(40, Move { heading: 2.0, speed: 3.0, duration: horizon / 40 + 1us }),
  }

  var batch = Batch(size, horizon)
  batch.lay_out([other, other, other])
  batch.lay_out([other, Path { moves }])
  batch.course(1)
}

const dogleg: [Move] = [
  Move { heading: 0.0, speed: 4.0, duration: 1s },
  Move { heading: 0.0, speed: 0.0, duration: 500ms },
  Move { heading: pi / 2.0, speed: -2.0, duration: 2s },
  Move { heading: 0.0, speed: 9.0, duration: 1s },
]

test "each leg starts where the last one ended, and the horizon cuts the path short" {
  course = course_of(dogleg, 3s)
  expect course.size == 1 and course[0].used() == 0b111
  expect [0, 1, 2].map(leg => course[0].starts(leg)) == [0, 1_000_000, 1_500_000]
  expect course[0].ends[..3] == [1_000_000, 1_500_000, 3_000_000]
  expect (course[0].x[2], course[0].y[2], course[0].length[2]) == (4.0, 0.0, -3.0)
  expect course[0].facing_x[2].is_near(0.0, 1e-12) and course[0].facing_y[2] == 1.0
}

test "with no time to move, there are no legs" {
  expect course_of(dogleg, 0s).is_empty() and course_of([], 0s).is_empty()
}

test "many short moves add up exactly" {
  course = course_of(List.filled(50, Move { heading: 0.0, speed: 1.0, duration: 100ms }), 5s)
  expect course.map(stretch => stretch.used()) == [0x1fff, 0x1fff, 0x1fff, 0x7ff]
  expect course[3].ends[10] == 5_000_000
}

test "the area of a straight stretch is just what the shuttle sweeps" {
  area = course_of([Move { heading: 1.0, speed: 4.0, duration: 5s }], 5s)[0].area
  expect area.half_length.is_near(12.0, 2e-4) and area.half_width.is_near(1.0, 2e-4)
  expect (Vector { x: area.x, y: area.y } - direction(1.0).scale(10.0)).length() < 1e-5
}

test "rounding doesn't build up along a path of many moves" {
  course = course_of(List.filled(20_000, Move { heading: 0.3, speed: 7.0, duration: 1ms }), 20s)
  last = course[course.size - 1]
  error = Vector { x: last.x[15], y: last.y[15] } - direction(0.3).scale(7.0 * 19.999)
  expect error.length() < F64(shuttle_padding(car, last.travel[15])) / 8.0
}

test "each stretch's area holds the shuttle at both ends of each leg" (seed: u64) {
  var rng = random.new(seed)
  scenario = any_scenario(edit rng, 0)
  (length, width, horizon) =
    (scenario.shuttle.length, scenario.shuttle.width, scenario.settings.horizon)
  size = HalfSize { length: F32(length / 2.0), width: F32(width / 2.0) }
  course = course_of(scenario.path.moves, horizon, size)

  areas = course.flat_map(stretch => List.filled(stretch.count, stretch.area))
  var from = Vector.zero(), now = 0s
  for n, move in scenario.path.moves {
    if now >= horizon { break }

    duration = min(move.duration, horizon - now)
    to = from + direction(move.heading).scale(move.speed * duration.float_seconds())
    area = areas[n]
    back = Vector { x: area.facing_x, y: -area.facing_y }
    for center in [from, to] {
      for corner in corners(center, move.heading, length, width) {
        offset = (corner - Vector { x: area.x, y: area.y }).rotate(back).abs()
        expect offset.x <= area.half_length and offset.y <= area.half_width
      }
    }

    (from, now) = (to, now + duration)
  }
}
