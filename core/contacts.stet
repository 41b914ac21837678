// Finds when each object first and last touches the shuttle, if it drives a path as planned.

import ./course { Batch, HalfSize, Micros, Stretch }
import ./nearby { Nearby, Pairs }
import ./padding { shuttle_padding }
import ./rows { Lane, first_lane, lanes, last_lane, row }
import ./scene { Scene }
import ./sizes { make_room }
import ./sweep { Slides, overlaps }

// When an object's enlarged box first and last touches the shuttle, counted from now. `ends` is
// the horizon if they still touch then.
pub data Contact { id: u64, begins: Duration, ends: Duration }

// The same, with the track's number in the scene, and the stretch of the batch where it begins.
pub data Touch { track: Size = 0, begins: Micros = 0, ends: Micros = 0, stretch: Size = 0 }

// A touch within one stretch, from a fraction of the way along one leg to a fraction of another.
data Hit { stretch: Size = 0, track: Size = 0, legs: u16 = 0, begins: F32 = 0.0, ends: F32 = 0.0 }

// This keeps its lists from one batch to the next, and only the first part of each is in use.
pub type Finder {
  pairs: Pairs = Pairs(),
  hits: List<Hit> = [],
  hit_count: Size = 0,
  next_hit: Size = 0,
  touches: List<Touch> = [],
  // Where each track's touch is, if it has one. The other entries are left over from earlier paths.
  places: List<Size>,
}

pub fn Finder.new(scene: Scene) -> Finder { Finder { places: List.filled(scene.ids.size, 0) } }

// Searches each path in a batch, whose stretches have to be covered.
pub simd fn Finder.search(edit self, scene: Scene, nearby: Nearby, batch: Batch) {
  proved require nearby.is_ready(scene, batch.all())

  stretches = batch.all()
  @pairs.clear()
  for n, stretch in stretches {
    invariant @pairs.is_from(nearby)

    ends = stretch.start_time[lanes - 1] + stretch.duration[lanes - 1]
    @pairs.add(scene, nearby, stretch, n, stretch.start_time[0], ends)
  }

  // Whether a pair touches can't be predicted, so each is written, and only a hit is counted.
  make_room(edit @hits, @pairs.size, Hit {})
  edit hits = @hits[..]
  var count = 0
  size = batch.size
  while @pairs.size > 0 {
    decreases @pairs.size
    invariant @pairs.is_from(nearby)

    pair = @pairs.next(scene, nearby)
    stretch = stretches[pair.stretch]
    found = overlaps(pair.box, as_planned(stretch, size))
    legs = found.touching & stretch.used()
    hits[count] = Hit {
      stretch: pair.stretch,
      track: pair.track,
      legs,
      begins: found.begins[first_lane(legs)],
      ends: found.ends[last_lane(legs)],
    }

    count += Int(legs != 0)
  }

  (@hit_count, @next_hit) = (count, 0)
}

// Returns the touches on each path in turn, in no order.
pub inline fn Finder.next_path(edit self, scene: Scene, batch: Batch, path: Size) -> edit [Touch] {
  (stretches, end) = (batch.all(), batch.first_of(path + 1))
  make_room(edit @touches, scene.overlapping.size + @hit_count + 1, Touch {})
  edit touches = @touches[..]
  edit places = @places[..]
  var count = 0, at = @next_hit
  for track in scene.overlapping {
    (places[track], touches[count]) = (count, Touch { track })
    count += 1
  }

  hits = @hits[..@hit_count]
  while at < hits.size and hits[at].stretch < end {
    hit = hits[at]
    stretch = stretches[hit.stretch]
    at += 1
    if not scene.is_near(hit.track, stretch) { continue }

    // A track's hits are in order of time, so the first has its beginning and the last has its end.
    // Each is written as a new touch, which is only counted if the track has none yet.
    touches[count] = Touch {
      track: hit.track,
      stretch: hit.stretch,
      begins: time_in(stretch, first_lane(hit.legs), hit.begins),
    }

    earlier = min(places[hit.track], count)
    place = if touches[earlier].track == hit.track { earlier } else { count }
    places[hit.track] = place
    touches[place].ends = time_in(stretch, last_lane(hit.legs), hit.ends)
    count += Int(place == count)
  }

  @next_hit = at
  @touches[..count]
}

pub inline fn Touch.contact(self, scene: Scene) -> Contact {
  Contact { id: scene.ids[@track], begins: @begins * 1us, ends: @ends * 1us }
}

inline fn as_planned(stretch: Stretch, size: HalfSize) -> Slides {
  padding = row(k => shuttle_padding(size, stretch.travel[k] + stretch.length[k].abs()))
  Slides {
    x: stretch.x,
    y: stretch.y,
    facing_x: stretch.facing_x,
    facing_y: stretch.facing_y,
    length: stretch.length,
    starts: stretch.start_time,
    duration: stretch.duration,
    half_length: row(k => size.length + padding[k]),
    half_width: row(k => size.width + padding[k]),
  }
}

// A time is made from a leg and a fraction of it, and not from an F32 time, so that zero and the
// horizon come out exactly.
inline fn time_in(stretch: Stretch, leg: Lane, fraction: F32) -> Micros {
  duration = stretch.ends[leg] - stretch.starts(leg)
  part = F64(fraction).mul_add(F64(duration), 0.5).to_int() else panic("a fraction is from 0 to 1")
  stretch.starts(leg) + if fraction == 1.0 { duration } else { part }
}
