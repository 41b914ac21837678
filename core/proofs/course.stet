// What it means for a path to be laid out, and the lemmas that show that it is.

part of course

// Whether the stretches in a range have some moves' headings, speeds and times, up to the horizon.
spec fn reads(stretches: [Stretch], from: Int, to: Int, moves: [Move], horizon: Int) -> Bool {
  opaque
  0 <= from <= to <= stretches.size
    and (every n in from..to {
      stretches[n].number == n - from
        and stretches[n].first_move == moves_before(stretches, from, n)
        and stretches[n].has_moves(moves, horizon)
    })
    and moves_before(stretches, from, to) <= moves.size
    and time_of(moves, moves_before(stretches, from, to)) >= horizon
}

spec fn moves_before(stretches: [Stretch], from: Int, n: Int) -> Int {
  require 0 <= from <= n <= stretches.size

  if n == from { 0 } else { stretches[n - 1].first_move + stretches[n - 1].count }
}

spec fn Stretch.has_moves(self, moves: [Move], horizon: Int) -> Bool {
  opaque
  @first_move + @count <= moves.size
    and @begins == time_of(moves, @first_move)
    and every k in 0..@count {
      identical(@heading[k], moves[@first_move + k].heading)
        and identical(@speed[k], moves[@first_move + k].speed)
        and time_of(moves, @first_move + k) < horizon
        and @ends[k] == min(time_of(moves, @first_move + k + 1), horizon)
    }
}

// Each stretch starts where the last one ended, and has just what's worked out from its own legs.
spec fn are_placed(stretches: [Stretch], size: HalfSize) -> Bool {
  every n, stretch in stretches {
    stretch.is_placed(size)
      and identical(
        stretch.before,
        if n == 0 or stretch.number == 0 { Progress {} } else { stretches[n - 1].after() },
      )
  }
}

spec fn Stretch.is_placed(self, size: HalfSize) -> Bool {
  opaque
  @is_trimmed() and @is_measured() and @is_in_place() and identical(@area, @enclose(size))
}

pub spec fn Stretch.is_trimmed(self) -> Bool {
  every k in @count..lanes {
    identical(@heading[k], 0.0) and identical(@speed[k], 0.0) and @ends[k] == @ends[@count - 1]
  }
}

spec fn Stretch.is_measured(self) -> Bool {
  var again = self
  again.measure()
  identical(again, self)
}

spec fn Stretch.is_in_place(self) -> Bool {
  var again = self, so_far: Progress = @before
  again.place(edit so_far)
  identical(again, self)
}

spec fn Stretch.after(self) -> Progress {
  var again = self, so_far: Progress = @before
  again.place(edit so_far)
  so_far
}

spec fn Stretch.has_same_legs(self, other: Stretch) -> Bool {
  @number == other.number
    and @first_move == other.first_move
    and @count == other.count
    and @begins == other.begins
    and every k in 0..@count {
      identical(@heading[k], other.heading[k])
        and identical(@speed[k], other.speed[k])
        and @ends[k] == other.ends[k]
    }
}

spec fn Stretch.is_in_range(self) -> Bool {
  every k in 0..@count { -1e9 <= @heading[k] <= 1e9 and -1e9 <= @speed[k] <= 1e9 }
}

spec fn start_of(ends: [Size], path: Int) -> Int {
  require 0 <= path <= ends.size

  if path == 0 { 0 } else { ends[path - 1] }
}

proof fn reads_the_same(
  before: [Stretch],
  after: [Stretch],
  from: Int,
  to: Int,
  moves: [Move],
  horizon: Int,
) {
  require reads(before, from, to, moves, horizon), 0 <= from <= to <= before.size, to <= after.size
  require every n in from..to { after[n].has_same_legs(before[n]) }
  claim reads(after, from, to, moves, horizon)
}

proof fn cut_course(
  stretches: [Stretch],
  count: Int,
  from: Int,
  to: Int,
  path: Path,
  size: HalfSize,
  horizon: Int,
) {
  require 0 <= from <= to <= count <= stretches.size
  require reads(stretches, from, to, path.moves, horizon), are_placed(stretches[..count], size)
  claim is_course_of(stretches[from..to], path, size, horizon)
}

pub proof fn a_course_runs_forward(course: [Stretch], path: Path, size: HalfSize, horizon: Int) {
  require is_course_of(course, path, size, horizon), is_usable(path, horizon)
  claim runs_forward(course)

  spec moves = path.moves
  prove reads(course, 0, course.size, moves, horizon) and are_placed(course, size)
  prove every stretch in course { stretch.has_moves(moves, horizon) and stretch.is_trimmed() }
  prove every stretch in course {
    stretch.ends[lanes - 1] <= time_of(moves, stretch.first_move + stretch.count)
      and (every k in 0..lanes {
        stretch.begins <= stretch.starts(k) <= stretch.ends[k] <= stretch.ends[lanes - 1]
      })
      and (every k in 0..lanes {
        every j in 0..k { stretch.ends[j] <= stretch.starts(k) }
      })
  } by {
    a_stretch_runs_forward(stretch, moves, horizon)
  }

  prove every n in 0..course.size {
    every m in 0..n { course[m].ends[lanes - 1] <= course[n].begins }
  }
}

proof fn a_stretch_runs_forward(stretch: Stretch, moves: [Move], horizon: Int) {
  require stretch.has_moves(moves, horizon),
    stretch.is_trimmed(),
    every move in moves { is_valid_move(move) }
  claim stretch.ends[lanes - 1] <= time_of(moves, stretch.first_move + stretch.count)
  claim every k in 0..lanes {
    stretch.begins <= stretch.starts(k) <= stretch.ends[k] <= stretch.ends[lanes - 1]
  }

  claim every k in 0..lanes {
    every j in 0..k { stretch.ends[j] <= stretch.starts(k) }
  }

  prove every k in 0..lanes { stretch.starts(k) <= stretch.ends[k] }
}
