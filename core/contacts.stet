// Finds when each object first and last touches the shuttle, if it drives a path as planned.

import ./course { HalfSize, Stretch, lay_out, seconds }
import ./nearby { Surroundings, quarter_of }
import ./padding { shuttle_padding }
import ./paths { Move }
import ./rows { lanes, row }
import ./sweep { Slides, overlaps }
import ./tracks { Track }

// When an object's enlarged box first and last touches the shuttle, counted from now. `ends` is
// the horizon if they still touch then.
pub data Contact { id: u64, begins: Duration, ends: Duration }

// The same, with the track's position in the caller's list, and times in microseconds.
pub data Touch { track: Size, begins: Int, ends: Int }

// This keeps its lists from one path to the next.
pub type Finder {
  overlapping: List<Touch>,  // What touches the shuttle as it stands now.
  touches: List<Touch>,      // What touches it on the latest path.
  // Where each track's touch is, if it has one. The other entries are left over from earlier paths.
  places: List<Size>,
}

pub fn Finder.new(
  edit around: Surroundings,
  track_count: Size,
  size: HalfSize,
  heading: F64,
) -> Finder {
  var finder = Finder { overlapping: [], touches: [], places: List.filled(track_count, 0) }

  // An overlap now has to be found even if a path's first move turns away from it.
  var standing = List<Stretch>()
  lay_out(edit standing, [Move { heading, speed: 0.0, duration: 1us }], size, 1us)
  standing[0].starts.fill(0)
  standing[0].ends.fill(0)
  finder.search(edit around, standing, size)
  finder.overlapping = finder.touches.take()
  finder
}

// Finds the touches on a path, and covers each of its stretches in `around`.
pub simd fn Finder.search(edit self, edit around: Surroundings, course: [Stretch], size: HalfSize) {
  @touches.clear()
  for touch in @overlapping {
    @places[touch.track] = @touches.size
    @touches.push(touch)
  }

  for n, stretch in course {
    quarter = quarter_of(n, course.size)
    around.cover(quarter, stretch.area)
    slides = as_planned(stretch, size)
    (starts, ends) = (F32(seconds(stretch.starts[0])), F32(seconds(stretch.ends[lanes - 1])))
    _ = around.find_near(quarter, stretch.area, starts, ends, track => {
      found = overlaps(around.box(track), slides)
      touching = found.touching & stretch.used
      if touching != 0 {
        (first, last) = (touching.trailing_zeros(), touching.bit_width() - 1)
        @add(Touch {
          track,
          begins: time_in(stretch, first, found.begins[first]),
          ends: time_in(stretch, last, found.ends[last]),
        })
      }

      false
    })
  }
}

// A track's touches have to be added in order of time.
inline fn Finder.add(edit self, touch: Touch) {
  place = @places[touch.track]
  if place < @touches.size and @touches[place].track == touch.track {
    @touches[place].ends = touch.ends
  } else {
    @places[touch.track] = @touches.size
    @touches.push(touch)
  }
}

// The latest path's contacts. The earliest is first, and a tie goes to the earlier track.
pub fn Finder.contacts(edit self, tracks: [Track]) -> List<Contact> {
  @touches.sort_by(touch => (touch.begins, touch.track))
  @touches.map(touch => Contact {
    id: tracks[touch.track].id,
    begins: touch.begins * 1us,
    ends: touch.ends * 1us,
  })
}

pub fn Finder.threat(self) -> Touch? { @touches.first() }

pub fn Finder.overlaps_now(self) -> Bool { not @overlapping.is_empty() }

inline fn as_planned(stretch: Stretch, size: HalfSize) -> Slides {
  padding = row(k => shuttle_padding(size, stretch.travel[k] + stretch.length[k].abs()))
  Slides {
    x: stretch.x,
    y: stretch.y,
    facing_x: stretch.facing_x,
    facing_y: stretch.facing_y,
    length: stretch.length,
    starts: row(k => F32(stretch.starts[k]) * 1e-6),
    duration: row(k => F32(stretch.ends[k] - stretch.starts[k]) * 1e-6),
    half_length: row(k => size.length + padding[k]),
    half_width: row(k => size.width + padding[k]),
  }
}

// A time is made from a leg and a fraction of it, and not from an F32 time, so that zero and the
// horizon come out exactly.
inline fn time_in(stretch: Stretch, leg: Int, fraction: F32) -> Int {
  duration = stretch.ends[leg] - stretch.starts[leg]
  part = (F64(fraction) * F64(duration) + 0.5).to_int() else panic("a fraction is from 0 to 1")
  stretch.starts[leg] + if fraction == 1.0 { duration } else { part }
}
