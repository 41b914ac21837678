// Finds when each object first and last touches the shuttle, if it drives a path as planned.

part proofs/contacts

import ./course { Batch, HalfSize, Micros, Stretch, runs_forward }
import ./nearby { Nearby, Pairs }
import ./padding { shuttle_padding }
import ./rows { Lane, both, first_lane, has_lane, lanes, last_lane, row }
import ./scene { Scene, the_shuttle_is_padded }
import ./sizes { make_room }
import ./sweep {
  ExactBox, ExactSlide, MovingBox, Slides, is_facing, is_place, may_enter, overlaps,
  overlaps_finds_every_touch, really_touch,
}

// When an object's enlarged box first and last touches the shuttle, counted from now. `ends` is
// the horizon if they still touch then.
pub data Contact { id: u64, begins: Duration, ends: Duration }

// The same, with the track's number in the scene, and the stretch of the batch where it begins.
pub data Touch { track: Size = 0, begins: Micros = 0, ends: Micros = 0, stretch: Size = 0 }

// A touch within one stretch, from a fraction of the way along one leg to a fraction of another.
data Hit { stretch: Size = 0, track: Size = 0, legs: u16 = 0, begins: F32 = 0.0, ends: F32 = 0.0 }

// Whether the vector loops find a touch between one box and the shuttle on one stretch.
pub spec fn meets(scene: Scene, track: Size, stretch: Stretch) -> Bool {
  opaque
  track < scene.ids.size and scene.is_near(track, stretch) and is_hit(scene, track, stretch)
}

pub spec fn first_meeting(scene: Scene, track: Size, stretch: Stretch) -> Int {
  opaque

  require track < scene.ids.size

  hit = Hit(0, track, scene.box(track), stretch, scene.size)
  time_at(stretch, first_lane(hit.legs), hit.begins)
}

pub spec fn last_meeting(scene: Scene, track: Size, stretch: Stretch) -> Int {
  opaque

  require track < scene.ids.size

  hit = Hit(0, track, scene.box(track), stretch, scene.size)
  time_at(stretch, last_lane(hit.legs), hit.ends)
}

// A track has a contact if it overlaps now, or meets the shuttle on any stretch of the path.
pub spec fn has_contact(scene: Scene, track: Size, course: [Stretch]) -> Bool {
  opaque
  scene.overlapping.has(track) or any stretch in course { meets(scene, track, stretch) }
}

// It begins at exactly zero if it overlaps now, and otherwise at its first meeting.
pub spec fn contact_begins(scene: Scene, track: Size, course: [Stretch]) -> Int {
  opaque

  require track < scene.ids.size

  if scene.overlapping.has(track) { return 0 }
  n = course.find_where(stretch => meets(scene, track, stretch)) else return 0
  first_meeting(scene, track, course[n])
}

pub spec fn contact_ends(scene: Scene, track: Size, course: [Stretch]) -> Int {
  opaque

  require track < scene.ids.size

  n = course.find_last_where(stretch => meets(scene, track, stretch)) else return 0
  last_meeting(scene, track, course[n])
}

// Whether there's one contact for each track that has one, and no other. The earliest is first, and
// a tie goes to the earlier track.
pub spec fn are_contacts_on(contacts: [Contact], scene: Scene, course: [Stretch]) -> Bool {
  opaque
  any tracks: List<Size> { are_contacts_of(contacts, tracks, scene, course) }
}

pub spec fn are_contacts_of(
  contacts: [Contact],
  tracks: [Size],
  scene: Scene,
  course: [Stretch],
) -> Bool {
  tracks.size == contacts.size
    and (every track in 0..scene.ids.size {
      if has_contact(scene, track, course) { tracks.has(track) }
    })
    and every n, track in tracks {
      track < scene.ids.size
        and has_contact(scene, track, course)
        and contacts[n].id == scene.ids[track]
        and contacts[n].begins.micros() == contact_begins(scene, track, course)
        and contacts[n].ends.micros() == contact_ends(scene, track, course)
        and every m in 0..n {
          contacts[m].begins < contacts[n].begins
            or (contacts[m].begins == contacts[n].begins and tracks[m] < track)
        }
    }
}

// Whether a track has the earliest contact. A tie goes to the earlier track.
pub spec fn is_earliest(scene: Scene, track: Size, course: [Stretch]) -> Bool {
  track < scene.ids.size
    and has_contact(scene, track, course)
    and every other in 0..scene.ids.size {
      if has_contact(scene, other, course) {
        (contact_begins(scene, track, course), track)
          <= (contact_begins(scene, other, course), other)
      }
    }
}

// Whether the nth stretch is the first on which a track meets the shuttle.
pub spec fn first_meets_on(scene: Scene, track: Size, course: [Stretch], n: Int) -> Bool {
  opaque
  course.find_where(stretch => meets(scene, track, stretch)) is some(first) and first == n
}

// Whether it's the earliest touch on a course, whose position in its batch is `first`.
pub spec fn is_threat_on(threat: Touch?, scene: Scene, course: [Stretch], first: Int) -> Bool {
  touch = threat
    else return every track in 0..scene.ids.size { not has_contact(scene, track, course) }
  touch.is_on(scene, course, first) and is_earliest(scene, touch.track, course)
}

pub spec fn Touch.is_on(self, scene: Scene, course: [Stretch], first: Int) -> Bool {
  @track < scene.ids.size
    and has_contact(scene, @track, course)
    and @begins == contact_begins(scene, @track, course)
    and (@begins == 0
      or (first <= @stretch < first + course.size
        and first_meets_on(scene, @track, course, @stretch - first)))
}

// This keeps its lists from one batch to the next, and only the first part of each is in use.
pub type Finder {
  pairs: Pairs = Pairs(),
  hits: List<Hit> = [],
  hit_count: Size = 0,
  next_hit: Size = 0,
  touches: List<Touch> = [],
  touch_count: Size = 0,
  // Where each track's touch is, if it has one. The other entries are left over from earlier paths.
  places: List<Size>,
}

pub fn Finder.new(scene: Scene) -> Finder { Finder { places: List.filled(scene.ids.size, 0) } }

pub spec fn Finder.is_for(self, scene: Scene) -> Bool { @places.size == scene.ids.size }

// Whether it has all the hits in a batch, and has used up just those before some stretch.
pub spec fn Finder.is_at(self, scene: Scene, stretches: [Stretch], position: Int) -> Bool {
  opaque
  @next_hit <= @hit_count <= @hits.size
    and are_hits_on(@hits[..@hit_count], scene, stretches)
    and every at in 0..@hit_count { (at < @next_hit) == (@hits[at].stretch < position) }
}

// Searches each path in a batch.
pub simd fn Finder.search(edit self, scene: Scene, nearby: Nearby, batch: Batch) {
  proved require nearby.is_ready(scene, batch.all())
  claim @is_at(scene, batch.all(), 0)

  stretches = batch.all()
  queue_pairs(edit @pairs, scene, nearby, stretches)

  // Whether a pair touches can't be predicted, so each is written, and only a hit is counted.
  make_room(edit @hits, @pairs.size, Hit {})
  edit hits = @hits[..]
  var count = 0
  size = scene.size
  while @pairs.size > 0 {
    decreases @pairs.size
    invariant are_waiting(@pairs, scene, nearby, stretches)
    invariant every at in 0..count {
      hits[at].is_on(scene, stretches)
        and every before in 0..at { hits[before].stretch <= hits[at].stretch }
    }

    invariant count == 0 or every n in 0..hits[count - 1].stretch {
      every track in 0..scene.ids.size { not @pairs.has(nearby, n, track) }
    }

    invariant every n in 0..stretches.size {
      every track in 0..scene.ids.size {
        if meets(scene, track, stretches[n]) {
          @pairs.has(nearby, n, track)
            or any at in 0..count { hits[at].stretch == n and hits[at].track == track }
        }
      }
    }

    pair = @pairs.next(scene, nearby)
    hit = Hit(pair.stretch, pair.track, pair.box, stretches[pair.stretch], size)
    hits[count] = hit
    count += Int(hit.legs != 0)
  }

  proof @pairs.has_none(nearby)
  (@hit_count, @next_hit) = (count, 0)
}

inline fn queue_pairs(edit pairs: Pairs, scene: Scene, nearby: Nearby, stretches: [Stretch]) {
  proved require nearby.is_ready(scene, stretches)
  claim are_waiting(pairs, scene, nearby, stretches)
  claim every n in 0..stretches.size {
    every track in 0..scene.ids.size {
      if meets(scene, track, stretches[n]) { pairs.has(nearby, n, track) }
    }
  }

  pairs.clear()
  for done, stretch in stretches {
    invariant pairs.is_from(nearby) and pairs.is_in_order(done)

    invariant every n in 0..done {
      every track in 0..scene.ids.size {
        if meets(scene, track, stretches[n]) { pairs.has(nearby, n, track) }
      }
    }

    pairs.add(scene, nearby, stretch, done, stretch.start_time[0], end_time(stretch))
  }
}

inline fn end_time(stretch: Stretch) -> F32 {
  stretch.start_time[lanes - 1] + stretch.duration[lanes - 1]
}

// It has no legs if the box misses.
inline fn Hit.new(
  position: Size,
  track: Size,
  box: MovingBox,
  stretch: Stretch,
  size: HalfSize,
) -> Hit {
  claim result.legs == 0 or (0.0 <= result.begins <= 1.0 and 0.0 <= result.ends <= 1.0)

  found = overlaps(box, as_planned(stretch, size))
  legs = both(found.touching, stretch.used())
  Hit {
    stretch: position,
    track,
    legs,
    begins: found.begins[first_lane(legs)],
    ends: found.ends[last_lane(legs)],
  }
}

// Adds the contacts on each path in turn to a list, and returns the earliest.
pub inline fn Finder.next_path(
  edit self,
  scene: Scene,
  batch: Batch,
  path: Size,
  edit contacts: List<Contact>,
) -> Touch? {
  require path < batch.path_count()
  proved require @is_for(scene),
    @is_at(scene, batch.all(), batch.first_of(path)),
    runs_forward(batch.course(path))
  claim @is_for(scene)
  claim @is_at(scene, batch.all(), batch.first_of(path + 1))
  claim (old contacts).is_prefix_of(contacts)
  claim are_contacts_on(contacts[old contacts.size..], scene, batch.course(path))
  claim is_threat_on(result, scene, batch.course(path), batch.first_of(path))
  claim @has_touches_on(scene, batch.course(path), batch.first_of(path))

  (first, end) = (batch.first_of(path), batch.first_of(path + 1))
  make_room(edit @touches, scene.overlapping.size + @hit_count + 1, Touch {})
  (count, at) = gather(
    edit @touches,
    edit @places,
    @hits[..@hit_count],
    @next_hit,
    scene,
    batch.all(),
    first,
    end,
  )
  (@next_hit, @touch_count) = (at, count)
  add_in_order(edit contacts, edit @touches[..count], scene, batch.course(path), first)
}

// The touches behind the latest path's contacts.
pub inline fn Finder.latest_touches(self) -> [Touch] { @touches[..@touch_count] }

pub spec fn Finder.has_touches_on(self, scene: Scene, course: [Stretch], first: Int) -> Bool {
  @touch_count <= @touches.size and are_listed(@touches[..@touch_count], scene, course, first)
}

// Whether there's one touch for each contact, and the first is the threat.
pub spec fn are_listed(touches: [Touch], scene: Scene, course: [Stretch], first: Int) -> Bool {
  are_touches_on(touches, scene, course, first)
    and is_threat_on(touches.first(), scene, course, first)
}

// Returns the earliest touch. The course and its position are just for the proof.
inline fn add_in_order(
  edit contacts: List<Contact>,
  edit touches: [Touch],
  scene: Scene,
  _course: [Stretch],
  _first: Size,
) -> Touch? {
  proved require are_touches_on(touches, scene, _course, _first)
  claim (old contacts).is_prefix_of(contacts)
  claim are_contacts_on(contacts[old contacts.size..], scene, _course)
  claim is_threat_on(result, scene, _course, _first)
  claim are_listed(touches, scene, _course, _first)

  touches.sort_by(touch => (touch.begins, touch.track))
  for n, touch in touches {
    invariant contacts.size == old contacts.size + n and (old contacts).is_prefix_of(contacts)

    contacts.push(touch.contact(scene))
  }

  proof touches_make_contacts(contacts[old contacts.size..], touches, scene, _course, _first)
  touches.first()
}

// Turns the hits on the stretches from `first` to `end` into touches. Returns how many there are,
// and where the next path's hits start.
inline fn gather(
  edit touches: [Touch],
  edit places: [Size],
  hits: [Hit],
  first_hit: Size,
  scene: Scene,
  stretches: [Stretch],
  first: Size,
  end: Size,
) -> (Size, Size) {
  proved require first <= end <= stretches.size,
    first_hit <= hits.size,
    are_hits_on(hits, scene, stretches)
  proved require scene.overlapping.size + hits.size < touches.size
  proved require places.size == scene.ids.size, runs_forward(stretches[first..end])
  proved require every at in 0..hits.size { (at < first_hit) == (hits[at].stretch < first) }
  claim result.1 <= hits.size
    and every at in 0..hits.size { (at < result.1) == (hits[at].stretch < end) }
  claim result.0 <= touches.size
    and are_touches_on(touches[..result.0], scene, stretches[first..end], first)

  spec course = stretches[first..end]
  for n, track in scene.overlapping {
    invariant every m in 0..n {
      touches[m] == Touch { track: scene.overlapping[m] }
        and scene.overlapping[m] < places.size
        and places[scene.overlapping[m]] == m
    }

    (places[track], touches[n]) = (n, Touch { track })
  }

  var count = scene.overlapping.size, at = first_hit
  while at < hits.size and hits[at].stretch < end {
    decreases hits.size - at
    invariant first_hit <= at <= hits.size and count <= scene.overlapping.size + at
    invariant every done in 0..at { hits[done].stretch < end }
    invariant every n in 0..count {
      touches[n].is_on(scene, course, first)
        and touches[n].track < places.size
        and places[touches[n].track] == n
    }

    invariant every n in 0..count {
      touches[n].ends == contact_ends(scene, touches[n].track, course)
        or is_to_come(hits, at, end, touches[n].track, scene, stretches)
    }

    invariant every track in scene.overlapping { has_touch(touches, places, count, track) }
    invariant every done in first_hit..at {
      if meets(scene, hits[done].track, stretches[hits[done].stretch]) {
        has_touch(touches, places, count, hits[done].track)
      }
    }

    hit = hits[at]
    stretch = stretches[hit.stretch]
    proof hit_is_meeting(hits, at, scene, stretches, first, end)
    at += 1
    if not scene.is_near(hit.track, stretch) { continue }

    // A track's hits are in order of time, so the first has its beginning and the last has its end.
    // Each is written as a new touch, which is only counted if the track has none yet.
    touches[count] = Touch {
      track: hit.track,
      stretch: hit.stretch,
      begins: time_in(stretch, first_lane(hit.legs), hit.begins),
    }

    earlier = min(places[hit.track], count)
    place = if touches[earlier].track == hit.track { earlier } else { count }
    places[hit.track] = place
    touches[place].ends = time_in(stretch, last_lane(hit.legs), hit.ends)
    count += Int(place == count)
  }

  (count, at)
}

inline fn Touch.contact(self, scene: Scene) -> Contact {
  Contact { id: scene.ids[@track], begins: @begins * 1us, ends: @ends * 1us }
}

inline fn as_planned(stretch: Stretch, size: HalfSize) -> Slides {
  padding = row(k => shuttle_padding(size, stretch.travel[k] + stretch.length[k].abs()))
  Slides {
    x: stretch.x,
    y: stretch.y,
    facing_x: stretch.facing_x,
    facing_y: stretch.facing_y,
    length: stretch.length,
    starts: stretch.start_time,
    duration: stretch.duration,
    half_length: row(k => size.length + padding[k]),
    half_width: row(k => size.width + padding[k]),
  }
}

// A time is made from a leg and a fraction of it, and not from an F32 time, so that zero and the
// horizon come out exactly.
inline fn time_in(stretch: Stretch, leg: Lane, fraction: F32) -> Micros {
  proved require 0.0 <= fraction <= 1.0, stretch.starts(leg) <= stretch.ends[leg]
  claim result == time_at(stretch, leg, fraction)

  proof a_part_is_within(fraction, stretch.ends[leg] - stretch.starts(leg))
  duration = stretch.ends[leg] - stretch.starts(leg)
  part = F64(fraction).mul_add(F64(duration), 0.5).to_int() else panic("a fraction is from 0 to 1")
  stretch.starts(leg) + if fraction == 1.0 { duration } else { part }
}
