// Finds when each object first and last touches the shuttle, if it drives a path as planned.

part proofs/contacts

import ./course { Batch, HalfSize, Micros, Stretch, runs_forward }
import ./nearby { Nearby, Pairs }
import ./padding { shuttle_padding }
import ./rows { Lane, both, first_lane, has_lane, lanes, last_lane, row }
import ./scene { Scene, the_shuttle_is_padded }
import ./sizes { make_room }
import ./sweep {
  ExactBox, ExactSlide, MovingBox, Slides, is_facing, is_place, may_enter, overlaps,
  overlaps_finds_every_touch, really_touch,
}

// When an object's enlarged box first and last touches the shuttle, counted from now. `ends` is
// the horizon if they still touch then.
pub data Contact { id: u64, begins: Duration, ends: Duration }

// The same, with the track's number in the scene, and the stretch of the batch where it begins.
pub data FoundContact { track: Size = 0, begins: Micros = 0, ends: Micros = 0, stretch: Size = 0 }

// A box's touches on one stretch, from a fraction of the way along one leg to a fraction of
// another.
data Meeting {
  stretch: Size = 0,
  track: Size = 0,
  legs: u16 = 0,
  begins: F32 = 0.0,
  ends: F32 = 0.0,
}

// Whether the vector loops find a touch between one box and the shuttle on one stretch.
pub spec fn meets(scene: Scene, track: Size, stretch: Stretch) -> Bool {
  opaque
  track < scene.ids.size and scene.is_near(track, stretch) and sweep_finds(scene, track, stretch)
}

pub spec fn first_meeting(scene: Scene, track: Size, stretch: Stretch) -> Int {
  opaque

  require track < scene.ids.size

  meeting = Meeting(0, track, scene.box(track), stretch, scene.size)
  time_at(stretch, first_lane(meeting.legs), meeting.begins)
}

pub spec fn last_meeting(scene: Scene, track: Size, stretch: Stretch) -> Int {
  opaque

  require track < scene.ids.size

  meeting = Meeting(0, track, scene.box(track), stretch, scene.size)
  time_at(stretch, last_lane(meeting.legs), meeting.ends)
}

// A track has a contact if it overlaps now, or meets the shuttle on any stretch of the path.
pub spec fn has_contact(scene: Scene, track: Size, course: [Stretch]) -> Bool {
  opaque
  scene.overlapping.has(track) or any stretch in course { meets(scene, track, stretch) }
}

// It begins at exactly zero if it overlaps now, and otherwise at its first meeting.
pub spec fn contact_begins(scene: Scene, track: Size, course: [Stretch]) -> Int {
  opaque

  require track < scene.ids.size

  if scene.overlapping.has(track) { return 0 }
  n = course.find_where(stretch => meets(scene, track, stretch)) else return 0
  first_meeting(scene, track, course[n])
}

pub spec fn contact_ends(scene: Scene, track: Size, course: [Stretch]) -> Int {
  opaque

  require track < scene.ids.size

  n = course.find_last_where(stretch => meets(scene, track, stretch)) else return 0
  last_meeting(scene, track, course[n])
}

// Whether there's one contact for each track that has one, and no other. The earliest is first, and
// a tie goes to the earlier track.
pub spec fn are_contacts_on(contacts: [Contact], scene: Scene, course: [Stretch]) -> Bool {
  opaque
  any tracks: List<Size> { are_contacts_of(contacts, tracks, scene, course) }
}

pub spec fn are_contacts_of(
  contacts: [Contact],
  tracks: [Size],
  scene: Scene,
  course: [Stretch],
) -> Bool {
  tracks.size == contacts.size
    and (every track in 0..scene.ids.size {
      if has_contact(scene, track, course) { tracks.has(track) }
    })
    and every n, track in tracks {
      track < scene.ids.size
        and has_contact(scene, track, course)
        and contacts[n].id == scene.ids[track]
        and contacts[n].begins.micros() == contact_begins(scene, track, course)
        and contacts[n].ends.micros() == contact_ends(scene, track, course)
        and every m in 0..n {
          contacts[m].begins < contacts[n].begins
            or (contacts[m].begins == contacts[n].begins and tracks[m] < track)
        }
    }
}

// Whether a track has the earliest contact. A tie goes to the earlier track.
pub spec fn is_earliest(scene: Scene, track: Size, course: [Stretch]) -> Bool {
  track < scene.ids.size
    and has_contact(scene, track, course)
    and every other in 0..scene.ids.size {
      if has_contact(scene, other, course) {
        (contact_begins(scene, track, course), track)
          <= (contact_begins(scene, other, course), other)
      }
    }
}

// Whether the nth stretch is the first on which a track meets the shuttle.
pub spec fn first_meets_on(scene: Scene, track: Size, course: [Stretch], n: Int) -> Bool {
  opaque
  course.find_where(stretch => meets(scene, track, stretch)) is some(first) and first == n
}

// Whether it's the earliest contact on a course, whose position in its batch is `first`.
pub spec fn is_threat_on(
  threat: FoundContact?,
  scene: Scene,
  course: [Stretch],
  first: Int,
) -> Bool {
  found = threat
    else return every track in 0..scene.ids.size { not has_contact(scene, track, course) }
  found.is_on(scene, course, first) and is_earliest(scene, found.track, course)
}

pub spec fn FoundContact.is_on(self, scene: Scene, course: [Stretch], first: Int) -> Bool {
  @track < scene.ids.size
    and has_contact(scene, @track, course)
    and @begins == contact_begins(scene, @track, course)
    and (@begins == 0
      or (first <= @stretch < first + course.size
        and first_meets_on(scene, @track, course, @stretch - first)))
}

// This keeps its lists from one batch to the next, and only the first part of each is in use.
pub type ContactFinder {
  pairs: Pairs = Pairs(),
  meetings: List<Meeting> = [],
  meeting_count: Size = 0,
  next_meeting: Size = 0,
  found: List<FoundContact> = [],
  found_count: Size = 0,
  // Where each track's contact is, if it has one. The other entries are left over from earlier
  // paths.
  places: List<Size>,
}

pub fn ContactFinder.new(scene: Scene) -> ContactFinder {
  ContactFinder { places: List.filled(scene.ids.size, 0) }
}

pub spec fn ContactFinder.is_for(self, scene: Scene) -> Bool { @places.size == scene.ids.size }

// Whether it has all the meetings in a batch, and has used up just those before some stretch.
pub spec fn ContactFinder.is_at(self, scene: Scene, stretches: [Stretch], position: Int) -> Bool {
  opaque
  @next_meeting <= @meeting_count <= @meetings.size
    and are_meetings_on(@meetings[..@meeting_count], scene, stretches)
    and every at in 0..@meeting_count { (at < @next_meeting) == (@meetings[at].stretch < position) }
}

// Searches each path in a batch.
pub simd fn ContactFinder.search(edit self, scene: Scene, nearby: Nearby, batch: Batch) {
  proved require nearby.is_ready(scene, batch.all())
  claim @is_at(scene, batch.all(), 0)

  stretches = batch.all()
  queue_pairs(edit @pairs, scene, nearby, stretches)

  // Whether a pair touches can't be predicted, so each is written, and only a meeting is counted.
  make_room(edit @meetings, @pairs.size, Meeting {})
  edit meetings = @meetings[..]
  var count = 0
  size = scene.size
  while @pairs.size > 0 {
    decreases @pairs.size
    invariant are_waiting(@pairs, scene, nearby, stretches)
    invariant every at in 0..count {
      meetings[at].is_on(scene, stretches)
        and every before in 0..at { meetings[before].stretch <= meetings[at].stretch }
    }

    invariant count == 0 or every n in 0..meetings[count - 1].stretch {
      every track in 0..scene.ids.size { not @pairs.has(nearby, n, track) }
    }

    invariant every n in 0..stretches.size {
      every track in 0..scene.ids.size {
        if meets(scene, track, stretches[n]) {
          @pairs.has(nearby, n, track)
            or any at in 0..count { meetings[at].stretch == n and meetings[at].track == track }
        }
      }
    }

    pair = @pairs.next(scene, nearby)
    meeting = Meeting(pair.stretch, pair.track, pair.box, stretches[pair.stretch], size)
    meetings[count] = meeting
    count += Int(meeting.legs != 0)
  }

  proof @pairs.has_none(nearby)
  (@meeting_count, @next_meeting) = (count, 0)
}

inline fn queue_pairs(edit pairs: Pairs, scene: Scene, nearby: Nearby, stretches: [Stretch]) {
  proved require nearby.is_ready(scene, stretches)
  claim are_waiting(pairs, scene, nearby, stretches)
  claim every n in 0..stretches.size {
    every track in 0..scene.ids.size {
      if meets(scene, track, stretches[n]) { pairs.has(nearby, n, track) }
    }
  }

  pairs.clear()
  for done, stretch in stretches {
    invariant pairs.is_from(nearby) and pairs.is_in_order(done)

    invariant every n in 0..done {
      every track in 0..scene.ids.size {
        if meets(scene, track, stretches[n]) { pairs.has(nearby, n, track) }
      }
    }

    pairs.add(scene, nearby, stretch, done, stretch.start_time[0], end_time(stretch))
  }
}

inline fn end_time(stretch: Stretch) -> F32 {
  stretch.start_time[lanes - 1] + stretch.duration[lanes - 1]
}

// It has no legs if the box misses.
inline fn Meeting.new(
  position: Size,
  track: Size,
  box: MovingBox,
  stretch: Stretch,
  size: HalfSize,
) -> Meeting {
  claim result.legs == 0 or (0.0 <= result.begins <= 1.0 and 0.0 <= result.ends <= 1.0)

  found = overlaps(box, as_planned(stretch, size))
  legs = both(found.touching, stretch.used())
  Meeting {
    stretch: position,
    track,
    legs,
    begins: found.begins[first_lane(legs)],
    ends: found.ends[last_lane(legs)],
  }
}

// Adds the contacts on each path in turn to a list, and returns the earliest.
pub inline fn ContactFinder.next_path(
  edit self,
  scene: Scene,
  batch: Batch,
  path: Size,
  edit contacts: List<Contact>,
) -> FoundContact? {
  require path < batch.path_count()
  proved require @is_for(scene),
    @is_at(scene, batch.all(), batch.first_of(path)),
    runs_forward(batch.course(path))
  claim @is_for(scene)
  claim @is_at(scene, batch.all(), batch.first_of(path + 1))
  claim (old contacts).is_prefix_of(contacts)
  claim are_contacts_on(contacts[old contacts.size..], scene, batch.course(path))
  claim is_threat_on(result, scene, batch.course(path), batch.first_of(path))
  claim @has_found_on(scene, batch.course(path), batch.first_of(path))

  (first, end) = (batch.first_of(path), batch.first_of(path + 1))
  make_room(edit @found, scene.overlapping.size + @meeting_count + 1, FoundContact {})
  (count, at) = gather(
    edit @found,
    edit @places,
    @meetings[..@meeting_count],
    @next_meeting,
    scene,
    batch.all(),
    first,
    end,
  )
  (@next_meeting, @found_count) = (at, count)
  add_in_order(edit contacts, edit @found[..count], scene, batch.course(path), first)
}

// The latest path's contacts, as they were found.
pub inline fn ContactFinder.latest_found(self) -> [FoundContact] { @found[..@found_count] }

pub spec fn ContactFinder.has_found_on(self, scene: Scene, course: [Stretch], first: Int) -> Bool {
  @found_count <= @found.size and are_listed(@found[..@found_count], scene, course, first)
}

// Whether each contact is there once, and the first is the threat.
pub spec fn are_listed(found: [FoundContact], scene: Scene, course: [Stretch], first: Int) -> Bool {
  are_found_on(found, scene, course, first) and is_threat_on(found.first(), scene, course, first)
}

// Returns the earliest contact. The course and its position are just for the proof.
inline fn add_in_order(
  edit contacts: List<Contact>,
  edit found: [FoundContact],
  scene: Scene,
  _course: [Stretch],
  _first: Size,
) -> FoundContact? {
  proved require are_found_on(found, scene, _course, _first)
  claim (old contacts).is_prefix_of(contacts)
  claim are_contacts_on(contacts[old contacts.size..], scene, _course)
  claim is_threat_on(result, scene, _course, _first)
  claim are_listed(found, scene, _course, _first)

  found.sort_by(one => (one.begins, one.track))
  for n, one in found {
    invariant contacts.size == old contacts.size + n and (old contacts).is_prefix_of(contacts)

    contacts.push(one.contact(scene))
  }

  proof what_is_found_makes_the_contacts(
    contacts[old contacts.size..],
    found,
    scene,
    _course,
    _first,
  )
  found.first()
}

// Turns the meetings on the stretches from `first` to `end` into contacts. Returns how many there
// are, and where the next path's meetings start.
inline fn gather(
  edit found: [FoundContact],
  edit places: [Size],
  meetings: [Meeting],
  from: Size,
  scene: Scene,
  stretches: [Stretch],
  first: Size,
  end: Size,
) -> (Size, Size) {
  proved require first <= end <= stretches.size,
    from <= meetings.size,
    are_meetings_on(meetings, scene, stretches)
  proved require scene.overlapping.size + meetings.size < found.size
  proved require places.size == scene.ids.size, runs_forward(stretches[first..end])
  proved require every at in 0..meetings.size { (at < from) == (meetings[at].stretch < first) }
  claim result.1 <= meetings.size
    and every at in 0..meetings.size { (at < result.1) == (meetings[at].stretch < end) }
  claim result.0 <= found.size
    and are_found_on(found[..result.0], scene, stretches[first..end], first)

  spec course = stretches[first..end]
  for n, track in scene.overlapping {
    invariant every m in 0..n {
      found[m] == FoundContact { track: scene.overlapping[m] }
        and scene.overlapping[m] < places.size
        and places[scene.overlapping[m]] == m
    }

    (places[track], found[n]) = (n, FoundContact { track })
  }

  var count = scene.overlapping.size, at = from
  while at < meetings.size and meetings[at].stretch < end {
    decreases meetings.size - at
    invariant from <= at <= meetings.size and count <= scene.overlapping.size + at
    invariant every done in 0..at { meetings[done].stretch < end }
    invariant every n in 0..count {
      found[n].is_on(scene, course, first)
        and found[n].track < places.size
        and places[found[n].track] == n
    }

    invariant every n in 0..count {
      found[n].ends == contact_ends(scene, found[n].track, course)
        or is_to_come(meetings, at, end, found[n].track, scene, stretches)
    }

    invariant every track in scene.overlapping { has_found(found, places, count, track) }
    invariant every done in from..at {
      if meets(scene, meetings[done].track, stretches[meetings[done].stretch]) {
        has_found(found, places, count, meetings[done].track)
      }
    }

    meeting = meetings[at]
    stretch = stretches[meeting.stretch]
    proof a_meeting_bounds_its_contact(meetings, at, scene, stretches, first, end)
    at += 1
    if not scene.is_near(meeting.track, stretch) { continue }

    // A track's meetings are in order of time, so the first has its beginning and the last has its
    // end. Each is written as a new contact, which is only counted if the track has none yet.
    found[count] = FoundContact {
      track: meeting.track,
      stretch: meeting.stretch,
      begins: time_in(stretch, first_lane(meeting.legs), meeting.begins),
    }

    earlier = min(places[meeting.track], count)
    place = if found[earlier].track == meeting.track { earlier } else { count }
    places[meeting.track] = place
    found[place].ends = time_in(stretch, last_lane(meeting.legs), meeting.ends)
    count += Int(place == count)
  }

  (count, at)
}

inline fn FoundContact.contact(self, scene: Scene) -> Contact {
  Contact { id: scene.ids[@track], begins: @begins * 1us, ends: @ends * 1us }
}

inline fn as_planned(stretch: Stretch, size: HalfSize) -> Slides {
  padding = row(k => shuttle_padding(size, stretch.travel[k] + stretch.length[k].abs()))
  Slides {
    x: stretch.x,
    y: stretch.y,
    facing_x: stretch.facing_x,
    facing_y: stretch.facing_y,
    length: stretch.length,
    starts: stretch.start_time,
    duration: stretch.duration,
    half_length: row(k => size.length + padding[k]),
    half_width: row(k => size.width + padding[k]),
  }
}

// A time is made from a leg and a fraction of it, and not from an F32 time, so that zero and the
// horizon come out exactly.
inline fn time_in(stretch: Stretch, leg: Lane, fraction: F32) -> Micros {
  proved require 0.0 <= fraction <= 1.0, stretch.starts(leg) <= stretch.ends[leg]
  claim result == time_at(stretch, leg, fraction)

  proof a_part_is_within(fraction, stretch.ends[leg] - stretch.starts(leg))
  duration = stretch.ends[leg] - stretch.starts(leg)
  part = F64(fraction).mul_add(F64(duration), 0.5).to_int() else panic("a fraction is from 0 to 1")
  stretch.starts(leg) + if fraction == 1.0 { duration } else { part }
}
