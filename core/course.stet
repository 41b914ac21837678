// Places a path in space and time, sixteen legs at once. A leg is the part of a move that's within
// the horizon.
//
// Places are measured from where the shuttle stands now, so that map coordinates cost no precision.

part proofs/course

import masks
import ./geometry { is_number }
import ./padding { shuttle_padding }
import ./paths { Move, Path, is_usable, is_valid_move, time_of }
import ./rows {
  Lane, Row, WideRow, facings, first_lanes, greatest_of_each, lanes, row, running_totals, shifted,
}
import ./sizes { even_share }

// A rectangle that stands still.
pub data Area {
  x: F32 = 0.0,
  y: F32 = 0.0,
  facing_x: F32 = 1.0,
  facing_y: F32 = 0.0,
  half_length: F32 = 0.0,
  half_width: F32 = 0.0,
}

// A time from now, which is in microseconds so that times add up exactly.
pub type Micros = Int where 0 <= it <= 1 << 60

pub inline fn seconds(micros: Int) -> F64 { F64(micros) * 1e-6 }

pub type LegCount = Int where 1 <= it <= lanes

// Where the shuttle has got to, and how far it has driven.
pub data Progress { x: F64 = 0.0, y: F64 = 0.0, travel: F64 = 0.0 }

// Up to sixteen legs in a row, one in each lane. The other lanes take no time.
pub data Stretch {
  // What the moves say.
  heading: WideRow = [0.0; lanes],
  speed: WideRow = [0.0; lanes],
  ends: [Micros; lanes] = [0; lanes],
  // Where each leg starts, and the way that the shuttle faces on it.
  x: Row = [0.0; lanes],
  y: Row = [0.0; lanes],
  facing_x: Row = [0.0; lanes],
  facing_y: Row = [0.0; lanes],
  length: Row = [0.0; lanes],  // This is negative in reverse.
  travel: Row = [0.0; lanes],  // How far the shuttle has driven before the leg.
  // When each leg starts and how long it takes, in seconds, if it's driven as planned.
  start_time: Row = [0.0; lanes],
  duration: Row = [0.0; lanes],
  begins: Micros = 0,
  area: Area = Area {},  // It holds the shuttle on all of these legs, however it brakes.
  count: LegCount = 1,
  number: Size = 0,  // Its position in its path.
  // The position of its first move, and where the shuttle is by then.
  first_move: ProofOnly<Size> = proof_only(0),
  before: ProofOnly<Progress> = proof_only(Progress {}),
}

// Whether some stretches are a path's moves, in order, from now until the horizon. It takes the
// arithmetic of `measure`, `place` and `enclose` as it is, and that's only tested.
pub spec fn is_course_of(course: [Stretch], path: Path, size: HalfSize, horizon: Int) -> Bool {
  opaque
  reads(course, 0, course.size, path.moves, horizon) and are_placed(course, size)
}

// Whether time never goes back, from one lane or stretch to the next.
pub spec fn runs_forward(course: [Stretch]) -> Bool {
  opaque
  every n, stretch in course {
    (every k in 0..lanes {
      stretch.begins <= stretch.starts(k) <= stretch.ends[k] <= stretch.ends[lanes - 1]
    })
      and (every k in 0..lanes {
        every j in 0..k { stretch.ends[j] <= stretch.starts(k) }
      })
      and every m in 0..n { course[m].ends[lanes - 1] <= stretch.begins }
  }
}

// A bit for each lane that has a leg.
pub inline fn Stretch.used(self) -> u16 { first_lanes(@count) }

pub inline fn Stretch.starts(self, leg: Lane) -> Micros {
  earlier = @ends[(leg + lanes - 1) % lanes]
  if leg == 0 { @begins } else { earlier }
}

// Half of the shuttle's length and width.
pub data HalfSize { length: F32, width: F32 }

// A few paths, whose stretches are in one list.
//
// One stretch's work is a long chain of steps that each wait for the last. So the work is cut into
// short passes over a whole batch, in which the processor can overlap one stretch with the next.
pub type Batch {
  pub readonly size: HalfSize,
  pub readonly horizon: Micros,
  stretches: List<Stretch> = [],  // Those after the last path's are spare.
  ends: List<Size> = [],          // Where each path's stretches end.
}
  claim every p in 0..@ends.size {
    @ends[p] <= @stretches.size and every q in 0..p { @ends[q] <= @ends[p] }
  }

pub fn Batch.new(size: HalfSize, horizon: Duration) -> Batch {
  Batch { size, horizon: horizon.micros() }
}

pub inline fn Batch.path_count(self) -> Size { @ends.size }

pub inline fn Batch.all(self) -> [Stretch] { @stretches[..@ends.last() else 0] }

pub inline fn Batch.first_of(self, path: Size) -> Size {
  if path == 0 { 0 } else { @ends[path - 1] }
}

pub inline fn Batch.course(self, path: Size) -> [Stretch] {
  @stretches[@first_of(path)..@ends[path]]
}

// This many stretches fit in the fastest cache, with what's needed to search them.
const batch_stretches = 32

// Some path has a move that isn't valid, or ends before the horizon.
pub data BadPath {}

// Replaces the batch with the first few of some paths. It checks them on the way, which costs far
// less than a pass of its own would.
pub fn Batch.lay_out(edit self, paths: [Path]) fails BadPath {
  claim if succeeds { min(paths.size, 1) <= @path_count() <= paths.size }
  claim if succeeds {
    every p in 0..@path_count() {
      is_usable(paths[p], @horizon) and is_course_of(@course(p), paths[p], @size, @horizon)
    }
  }

  claim if fails {
    any path in paths { not is_usable(path, @horizon) }
  }

  @ends.clear()
  var count = 0
  for p, path in paths.first_items(batch_stretches) {
    invariant @ends.size == p and (p > 0 or count == 0) and 0 <= count <= @stretches.size
    invariant (every n in 0..count { @stretches[n].is_in_range() })
      == every q in 0..p { is_usable(paths[q], @horizon) }

    invariant count == (@ends.last() else 0)
    invariant every q in 0..p {
      @ends[q] <= count and every r in 0..q { @ends[r] <= @ends[q] }
    }

    if count >= batch_stretches { break }
    if paths.get(p + 2) is some(later) { prefetch(later.moves) }
    count = read_path(edit @stretches, count, path, @horizon)

    @ends.push(count)
  }

  spec unplaced = @stretches
  place_legs(edit @stretches[..count], @size)
  prove every p in 0..@ends.size {
    is_course_of(@stretches[start_of(@ends, p)..@ends[p]], paths[p], @size, @horizon)
  } by {
    reads_the_same(unplaced, @stretches, start_of(@ends, p), @ends[p], paths[p].moves, @horizon)
    cut_course(@stretches, count, start_of(@ends, p), @ends[p], paths[p], @size, @horizon)
  }
}

// Adds a path's stretches after the first few of a list, and returns where they end. Their headings
// and speeds are left for a vector loop to check.
inline fn read_path(edit stretches: List<Stretch>, first: Size, path: Path, horizon: Micros) -> Size
    fails BadPath {
  require first <= stretches.size
  claim if fails { not is_usable(path, horizon) }
  claim stretches.size >= old stretches.size
  claim if succeeds { reads(stretches, first, result, path.moves, horizon) }
  claim if succeeds {
    first <= result <= stretches.size
      and (every n in 0..first { identical(stretches[n], (old stretches)[n]) })
      and is_usable(path, horizon) == every n in first..result { stretches[n].is_in_range() }
  }

  // Stretches of even length have smaller areas than full ones and a remainder would.
  moves = path.moves[..]
  legs = even_share(moves.size, lanes)
  var at = 0, count = first, elapsed: Micros = 0
  while elapsed < horizon {
    decreases moves.size - at
    invariant elapsed == min(time_of(moves, at), horizon)
      and at == moves_before(stretches, first, count)

    invariant (every m in 0..at { is_valid_move(moves[m]) })
      == every n in first..count { stretches[n].is_in_range() }

    if at >= moves.size { fail BadPath {} }
    if count == stretches.size { add_spare(edit stretches) }
    edit stretch = stretches[count]
    stretch.number = count - first
    elapsed = stretch.read(moves, at, min(legs, moves.size - at), elapsed, horizon)
    (count, at) = (count + 1, at + stretch.count)
  }

  if not moves[at..].all(move => move.is_valid()) { fail BadPath {} }
  count
}

inline fn prefetch(moves: [Move]) {
  for at in 0..min(moves.size, 64) by 2 { moves.prefetch(at) }
}

fn add_spare(edit stretches: List<Stretch>) {
  if stretches.is_empty() { stretches.reserve_exact(batch_stretches) }
  stretches.push(Stretch {})
}

simd fn place_legs(edit stretches: [Stretch], size: HalfSize) fails BadPath {
  claim succeeds == every stretch in old stretches { stretch.is_in_range() }
  claim if succeeds { are_placed(stretches, size) }
  claim if succeeds {
    every n, stretch in stretches { stretch.has_same_legs((old stretches)[n]) }
  }

  for n, edit stretch in stretches {
    invariant every m in 0..n {
      (old stretches)[m].is_in_range()
        and stretches[m].has_same_legs((old stretches)[m])
        and stretches[m].is_trimmed()
        and stretches[m].is_measured()
    }

    stretch.trim()
    in_range = masks.bitmask_x16(k => is_number(stretch.heading[k]) & is_number(stretch.speed[k]))
    if in_range != 0xffff { fail BadPath {} }
    stretch.measure()
  }

  // These are F64s, so that rounding doesn't build up from one stretch to the next.
  var so_far = Progress {}
  for n, edit stretch in stretches {
    invariant every m in 0..stretches.size {
      stretches[m].has_same_legs((old stretches)[m])
        and stretches[m].is_trimmed()
        and stretches[m].is_measured()
    }

    invariant identical(so_far, if n == 0 { Progress {} } else { stretches[n - 1].after() })
    invariant every m in 0..n {
      stretches[m].is_in_place()
        and identical(
          stretches[m].before,
          if m == 0 or stretches[m].number == 0 { Progress {} } else { stretches[m - 1].after() },
        )
    }

    if stretch.number == 0 { so_far = Progress {} }
    stretch.place(edit so_far)
  }

  spec placed = stretches
  for n, edit stretch in stretches {
    invariant every m in 0..n {
      identical(stretches[m], Stretch { ..placed[m], area: placed[m].enclose(size) })
    }

    stretch.area = stretch.enclose(size)
  }
}

// Takes up to `most` moves from `first` on, until the horizon, and returns when the last one ends.
inline fn Stretch.read(
  edit self,
  moves: [Move],
  first: Size,
  most: LegCount,
  begins: Micros,
  horizon: Micros,
) -> Micros fails BadPath {
  require first + most <= moves.size
  proved require begins == time_of(moves, first), begins < horizon
  claim if fails {
    any move in moves { move.duration < 0s }
  }

  claim if succeeds { @first_move == first and @has_moves(moves, horizon) }

  claim if succeeds {
    @count <= most
      and result == min(time_of(moves, first + @count), horizon)
      and @is_in_range() == every m in first..first + @count { is_valid_move(moves[m]) }
  }

  (@first_move, @begins, @count) = (proof_only(first), begins, most)
  var elapsed = begins
  for k, move in moves[first..first + most] {
    invariant elapsed == time_of(moves, first + k) and elapsed < horizon and @count == most
    invariant every j in 0..k {
      identical(@heading[j], moves[first + j].heading)
        and identical(@speed[j], moves[first + j].speed)
        and moves[first + j].duration >= 0s
        and time_of(moves, first + j) <= @ends[j] < horizon
        and @ends[j] == time_of(moves, first + j + 1)
    }

    (@heading[k], @speed[k]) = (move.heading, move.speed)
    if move.duration < 0s { fail BadPath {} }
    ends = elapsed + move.duration.micros()
    if ends >= horizon {
      (@ends[k], @count) = (horizon, k + 1)
      return horizon
    }

    (@ends[k], elapsed) = (ends, ends)
  }

  elapsed
}

// Clears what an earlier path left in the spare lanes.
inline fn Stretch.trim(edit self) {
  claim @is_trimmed() and @has_same_legs(old self)

  (count, last) = (@count, @ends[@count - 1])
  @heading = row(k => if k < count { @heading[k] } else { 0.0 })
  @speed = row(k => if k < count { @speed[k] } else { 0.0 })
  @ends = row(k => if k < count { @ends[k] } else { last })
}

inline fn Stretch.measure(edit self) {
  (starts, ends) = (shifted(@ends, @begins), @ends)
  facing = facings(@heading)
  (@facing_x, @facing_y) = (facing.x, facing.y)
  duration = row(k => seconds(ends[k] - starts[k]))
  @length = row(k => F32(@speed[k] * duration[k]))
  @duration = row(k => F32(duration[k]))
  @start_time = row(k => F32(seconds(starts[k])))
}

inline fn Stretch.place(edit self, edit so_far: Progress) {
  @before = proof_only(so_far)
  x = add_up(row(k => @length[k] * @facing_x[k]), edit so_far.x)
  y = add_up(row(k => @length[k] * @facing_y[k]), edit so_far.y)
  travel = add_up(row(k => @length[k].abs()), edit so_far.travel)
  (@x, @y, @travel) = (x, y, travel)
}

// Adds each leg's amount to `total`, and returns what that was before each.
inline fn add_up(amounts: Row, edit total: F64) -> Row {
  (start, after) = (F32(total), running_totals(amounts, 0.0, (a, b) => a + b))
  before = shifted(after, 0.0)
  total += F64(after[lanes - 1])
  row(k => start + before[k])
}

// Any direction would do for the area, but most stretches fit tightly along their middle leg.
inline fn Stretch.enclose(self, size: HalfSize) -> Area {
  middle = @count / 2
  (ux, uy) = (@facing_x[middle], @facing_y[middle])
  var ahead = [F32(0); lanes]
  var behind = [F32(0); lanes]
  var left = [F32(0); lanes]
  var right = [F32(0); lanes]
  for k in 0..lanes {
    cos = @facing_x[k].mul_add(ux, @facing_y[k] * uy)
    sin = @facing_y[k].mul_add(ux, -@facing_x[k] * uy)
    half = @length[k] * 0.5
    along = half.mul_add(cos, @x[k].mul_add(ux, @y[k] * uy))
    across = half.mul_add(sin, @y[k].mul_add(ux, -@x[k] * uy))

    // A lane with no leg is left out by a reach that's hugely negative.
    swept = size.length + half.abs()
    unused: F32 = if u32(k) < u32(@count) { 0.0 } else { F32.min_value() }
    reach_along = swept.mul_add(cos.abs(), size.width.mul_add(sin.abs(), unused))
    reach_across = swept.mul_add(sin.abs(), size.width.mul_add(cos.abs(), unused))
    (ahead[k], behind[k]) = (reach_along + along, reach_along - along)
    (left[k], right[k]) = (reach_across + across, reach_across - across)
  }

  [front, back, port, starboard] = greatest_of_each(ahead, behind, left, right)
  (center_along, center_across) = ((front - back) * 0.5, (port - starboard) * 0.5)
  padding = 2.0 * shuttle_padding(size, @travel[lanes - 1] + @length[lanes - 1].abs())
  Area {
    x: center_along * ux - center_across * uy,
    y: center_along * uy + center_across * ux,
    facing_x: ux,
    facing_y: uy,
    half_length: (front + back) * 0.5 + padding,
    half_width: (port + starboard) * 0.5 + padding,
  }
}
