// Places a path in space and time, sixteen legs at once. A leg is the part of a move that's within
// the horizon.
//
// Places are measured from where the shuttle stands now, so that map coordinates cost no precision.

import masks
import ./geometry { Vector }
import ./padding { shuttle_padding }
import ./paths { Move }
import ./rows {
  Lane, Row, WideRow, facings, greater, greatest, lanes, row, running_totals, shifted,
}

// A rectangle that stands still.
pub data Area {
  x: F32 = 0.0,
  y: F32 = 0.0,
  facing_x: F32 = 1.0,
  facing_y: F32 = 0.0,
  half_length: F32 = 0.0,
  half_width: F32 = 0.0,
}

// Up to sixteen legs in a row, one in each lane.
pub data Stretch {
  // Where each leg starts, and the way that the shuttle faces on it.
  x: Row = [0.0; lanes],
  y: Row = [0.0; lanes],
  facing_x: Row = [0.0; lanes],
  facing_y: Row = [0.0; lanes],
  length: Row = [0.0; lanes],  // This is negative in reverse.
  travel: Row = [0.0; lanes],  // How far the shuttle has driven before the leg.
  // The planned times are in microseconds, so that they add up exactly.
  starts: [Int; lanes] = [0; lanes],
  ends: [Int; lanes] = [0; lanes],
  speed: WideRow = [0.0; lanes],  // This is never negative.
  used: u16 = 0,                  // A bit for each lane that has a leg. The others take no time.
  area: Area = Area {},           // It holds the shuttle on all of these legs, however it brakes.
}

// Half of the shuttle's length and width.
pub data HalfSize { length: F32, width: F32 }

pub inline fn seconds(micros: Int) -> F64 { F64(micros) * 1e-6 }

// Replaces `course` with the stretches of some valid moves, which have to last until the horizon.
pub simd fn lay_out(edit course: List<Stretch>, moves: [Move], size: HalfSize, horizon: Duration) {
  var count = 0, at = 0, elapsed = 0, from = Vector.zero(), travel = 0.0
  until = horizon.micros()
  while elapsed < until {
    if count == course.size { course.push(Stretch {}) }
    edit stretch = course[count]
    next = if at + lanes <= moves.size {
      full = moves[at..at + lanes]
      read_moves(k => full[k])
    } else {
      read_moves(k => moves[min(at + k, moves.size - 1)])
    }

    totals = running_totals(next.duration, 0, (a, b) => min(a + b, until))
    ends = row(k => min(elapsed + totals[k], until))
    starts = shifted(ends, elapsed)
    facing = facings(next.heading)
    length = row(k => F32(next.speed[k] * seconds(ends[k] - starts[k])))
    xs = running_totals(row(k => length[k] * facing.x[k]), 0.0, (a, b) => a + b)
    ys = running_totals(row(k => length[k] * facing.y[k]), 0.0, (a, b) => a + b)
    driven = running_totals(row(k => length[k].abs()), 0.0, (a, b) => a + b)

    stretch.x = counted_from(from.x, xs)
    stretch.y = counted_from(from.y, ys)
    stretch.facing_x = facing.x
    stretch.facing_y = facing.y
    stretch.length = length
    stretch.travel = counted_from(travel, driven)
    stretch.starts = starts
    stretch.ends = ends
    stretch.speed = row(k => next.speed[k].abs())
    stretch.used = masks.bitmask_x16(k => starts[k] < until)

    // These are F64s, so that rounding doesn't build up from one stretch to the next.
    from = from + Vector { x: F64(xs[lanes - 1]), y: F64(ys[lanes - 1]) }
    travel += F64(driven[lanes - 1])
    stretch.area = stretch.enclose(size, F32(travel), until)
    (count, at, elapsed) = (count + 1, at + lanes, ends[lanes - 1])
  }

  course.truncate(count)
}

data Moves { heading: WideRow, speed: WideRow, duration: [Int; lanes] }

inline fn read_moves(move: fn(Lane) -> Move) -> Moves {
  Moves {
    heading: row(k => move(k).heading),
    speed: row(k => move(k).speed),
    duration: row(k => move(k).duration.micros()),
  }
}

// Turns the totals after each leg into those before it.
inline fn counted_from(start: F64, totals: Row) -> Row {
  before = shifted(totals, 0.0)
  row(k => F32(start) + before[k])
}

// Any direction would do for the area, but most stretches fit tightly along their middle leg.
inline fn Stretch.enclose(self, size: HalfSize, travel: F32, until: Int) -> Area {
  middle = Int(@used.count_ones() / 2) % lanes
  (ux, uy) = (@facing_x[middle], @facing_y[middle])
  var ahead = [F32(0); lanes]
  var behind = [F32(0); lanes]
  var left = [F32(0); lanes]
  var right = [F32(0); lanes]
  for k in 0..lanes {
    cos = @facing_x[k].mul_add(ux, @facing_y[k] * uy)
    sin = @facing_y[k].mul_add(ux, -@facing_x[k] * uy)
    half = @length[k] * 0.5
    along = half.mul_add(cos, @x[k].mul_add(ux, @y[k] * uy))
    across = half.mul_add(sin, @y[k].mul_add(ux, -@x[k] * uy))

    // A lane with no leg is left out by a reach that's hugely negative.
    swept = size.length + half.abs()
    unused: F32 = if @starts[k] < until { 0.0 } else { F32.min_value() }
    reach_along = swept.mul_add(cos.abs(), size.width.mul_add(sin.abs(), unused))
    reach_across = swept.mul_add(sin.abs(), size.width.mul_add(cos.abs(), unused))
    (ahead[k], behind[k]) = (reach_along + along, reach_along - along)
    (left[k], right[k]) = (reach_across + across, reach_across - across)
  }

  (front, back) = (greatest(ahead), greatest(behind))
  (port, starboard) = (greatest(left), greatest(right))
  (center_along, center_across) = ((front - back) * 0.5, (port - starboard) * 0.5)
  padding = 2.0 * shuttle_padding(size, travel)
  Area {
    x: center_along * ux - center_across * uy,
    y: center_along * uy + center_across * ux,
    facing_x: ux,
    facing_y: uy,
    half_length: (front + back) * 0.5 + padding,
    half_width: (port + starboard) * 0.5 + padding,
  }
}
