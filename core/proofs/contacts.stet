// What the finder knows as it goes, and the lemmas that turn its meetings into contacts.

part of contacts

spec fn may_meet(scene: Scene, track: Size, stretch: Stretch) -> Bool {
  track < scene.ids.size
    and may_enter(scene.box(track), stretch.area, stretch.start_time[0], end_time(stretch))
}

spec fn sweep_finds(scene: Scene, track: Size, stretch: Stretch) -> Bool {
  may_meet(scene, track, stretch)
    and Meeting(0, track, scene.box(track), stretch, scene.size).legs != 0
}

spec fn are_waiting(pairs: Pairs, scene: Scene, nearby: Nearby, stretches: [Stretch]) -> Bool {
  pairs.is_from(nearby) and pairs.is_in_order(stretches.size) and every n: Size {
    every track in 0..scene.ids.size {
      if pairs.has(nearby, n, track) { n < stretches.size and may_meet(scene, track, stretches[n]) }
    }
  }
}

spec fn Meeting.is_on(self, scene: Scene, stretches: [Stretch]) -> Bool {
  opaque
  @stretch < stretches.size
    and @track < scene.ids.size
    and sweep_finds(scene, @track, stretches[@stretch])
    and identical(
      self,
      Meeting(@stretch, @track, scene.box(@track), stretches[@stretch], scene.size),
    )
}

// Whether they're all real, and in order, and none is missing.
spec fn are_meetings_on(meetings: [Meeting], scene: Scene, stretches: [Stretch]) -> Bool {
  (every at, meeting in meetings {
    meeting.is_on(scene, stretches)
      and every before in 0..at { meetings[before].stretch <= meeting.stretch }
  })
    and every n in 0..stretches.size {
      every track in 0..scene.ids.size {
        if meets(scene, track, stretches[n]) {
          any meeting in meetings { meeting.stretch == n and meeting.track == track }
        }
      }
    }
}

spec fn has_found(found: [FoundContact], places: [Size], count: Int, track: Size) -> Bool {
  track < places.size
    and places[track] < count <= found.size
    and found[places[track]].track == track
}

spec fn is_to_come(
  meetings: [Meeting],
  from: Int,
  end: Int,
  track: Size,
  scene: Scene,
  stretches: [Stretch],
) -> Bool {
  any at in max(from, 0)..meetings.size {
    meetings[at].track == track
      and meetings[at].stretch < min(end, stretches.size)
      and meets(scene, track, stretches[meetings[at].stretch])
  }
}

// A track's first meeting on a path has its contact's beginning, and its last has the end.
proof fn a_meeting_bounds_its_contact(
  meetings: [Meeting],
  at: Int,
  scene: Scene,
  stretches: [Stretch],
  first: Int,
  end: Int,
) {
  require are_meetings_on(meetings, scene, stretches), 0 <= at < meetings.size
  require 0 <= first <= meetings[at].stretch < end <= stretches.size

  spec (meeting, course) = (meetings[at], stretches[first..end])
  spec stretch = stretches[meeting.stretch]
  claim meeting.track < scene.ids.size
    and meets(scene, meeting.track, stretch) == scene.is_near(meeting.track, stretch)
  claim if meets(scene, meeting.track, stretch) { has_contact(scene, meeting.track, course) }
  claim if meets(scene, meeting.track, stretch) {
    (contact_begins(scene, meeting.track, course)
          == time_at(stretch, first_lane(meeting.legs), meeting.begins)
        and first_meets_on(scene, meeting.track, course, meeting.stretch - first))
      or scene.overlapping.has(meeting.track)
      or any done in 0..at {
        meetings[done].track == meeting.track
          and first <= meetings[done].stretch < end
          and meets(scene, meeting.track, stretches[meetings[done].stretch])
      }
  }

  claim if meets(scene, meeting.track, stretch) {
    contact_ends(scene, meeting.track, course)
        == time_at(stretch, last_lane(meeting.legs), meeting.ends)
      or is_to_come(meetings, at + 1, end, meeting.track, scene, stretches)
  }

  prove meeting.is_on(scene, stretches)
  prove identical(course[meeting.stretch - first], stretch)
}

// Whether there's one for each track that has a contact, and no other.
spec fn are_found_on(found: [FoundContact], scene: Scene, course: [Stretch], first: Int) -> Bool {
  (every n, one in found {
    one.is_on(scene, course, first)
      and one.ends == contact_ends(scene, one.track, course)
      and every m in 0..n { found[m].track != one.track }
  })
    and every track in 0..scene.ids.size {
      if has_contact(scene, track, course) {
        any one in found { one.track == track }
      }
    }
}

proof fn what_is_found_makes_the_contacts(
  contacts: [Contact],
  found: [FoundContact],
  scene: Scene,
  course: [Stretch],
  first: Int,
) {
  require are_found_on(found, scene, course, first), contacts.size == found.size
  require every n, one in found {
    contacts[n].id == scene.ids[one.track]
      and contacts[n].begins.micros() == one.begins
      and contacts[n].ends.micros() == one.ends
      and every m in 0..n { (found[m].begins, found[m].track) <= (one.begins, one.track) }
  }

  claim are_contacts_on(contacts, scene, course)

  spec tracks = found.map(one => one.track)
  prove every n, one in found { tracks[n] == one.track and tracks.has(one.track) }
  prove are_contacts_of(contacts, tracks, scene, course)
}

spec fn time_at(stretch: Stretch, leg: Lane, fraction: F32) -> Int {
  opaque
  duration = stretch.ends[leg] - stretch.starts(leg)
  part = F64(fraction).mul_add(F64(duration), 0.5).to_int() else 0
  stretch.starts(leg) + if fraction == 1.0 { duration } else { part }
}

proof fn a_part_is_within(fraction: F32, duration: Micros) {
  require 0.0 <= fraction <= 1.0
  claim F64(fraction).mul_add(F64(duration), 0.5).to_int() is some(part)
    and 0 <= part
    and (fraction == 1.0 or part <= duration)
}

proof fn a_meeting_is_on_its_stretch(scene: Scene, track: Size, course: [Stretch], n: Int) {
  require track < scene.ids.size,
    0 <= n < course.size,
    runs_forward(course),
    meets(scene, track, course[n])
  claim course[n].begins <= first_meeting(scene, track, course[n]) <= course[n].ends[lanes - 1]
  claim course[n].begins <= last_meeting(scene, track, course[n]) <= course[n].ends[lanes - 1]

  spec stretch = course[n]
  spec meeting = Meeting(0, track, scene.box(track), stretch, scene.size)
  spec (first, last) = (first_lane(meeting.legs), last_lane(meeting.legs))
  a_part_is_within(meeting.begins, stretch.ends[first] - stretch.starts(first))
  a_part_is_within(meeting.ends, stretch.ends[last] - stretch.starts(last))
}

// A contact takes in every meeting on its path, so none is earlier than the threat.
pub proof fn a_contact_spans_its_meetings(scene: Scene, track: Size, course: [Stretch], n: Int) {
  require track < scene.ids.size,
    0 <= n < course.size,
    runs_forward(course),
    meets(scene, track, course[n])
  claim has_contact(scene, track, course)
  claim contact_begins(scene, track, course) <= first_meeting(scene, track, course[n])
  claim contact_ends(scene, track, course) >= last_meeting(scene, track, course[n])

  prove every m in 0..course.size {
    if meets(scene, track, course[m]) {
      course[m].begins <= first_meeting(scene, track, course[m]) <= course[m].ends[lanes - 1]
        and course[m].begins <= last_meeting(scene, track, course[m]) <= course[m].ends[lanes - 1]
    }
  } by {
    a_meeting_is_on_its_stretch(scene, track, course, m)
  }
}

// Whether a leg is the true one, as closely as the padding needs. tests/premises.tests checks that.
pub spec fn is_leg(stretch: Stretch, k: Lane, size: HalfSize, slide: ExactSlide) -> Bool {
  k < stretch.count
    and slide.is_ordinary()
    and is_facing(stretch.facing_x[k], stretch.facing_y[k], slide.facing)
    and is_place(stretch.x[k], stretch.y[k], slide.from, F64(stretch.travel[k]))
    and identical(stretch.length[k], F32(slide.length))
    and identical(stretch.start_time[k], F32(slide.starts))
    and identical(stretch.duration[k], F32(slide.duration))
    and identical(size.length, F32(slide.half_size.x))
    and identical(size.width, F32(slide.half_size.y))
}

// A box that really touches the shuttle on a leg is a meeting there, whose times take in that
// moment.
pub proof fn a_touch_is_a_meeting(
  found: MovingBox,
  box: ExactBox,
  stretch: Stretch,
  k: Lane,
  size: HalfSize,
  slide: ExactSlide,
  fraction: F64,
) {
  require found.pads(box), is_leg(stretch, k, size, slide), really_touch(box, slide, fraction)

  spec meeting = Meeting(0, 0, found, stretch, size)
  claim meeting.legs != 0
  claim first_lane(meeting.legs) < k
    or (first_lane(meeting.legs) == k and F64(meeting.begins) <= fraction)
  claim k < last_lane(meeting.legs)
    or (last_lane(meeting.legs) == k and fraction <= F64(meeting.ends))

  spec travel = F64(stretch.travel[k])
  travel_adds_up(stretch.travel[k], slide.length)
  the_shuttle_is_padded(
    size,
    slide.half_size,
    stretch.travel[k] + stretch.length[k].abs(),
    travel + slide.length.abs(),
  )
  overlaps_finds_every_touch(found, box, as_planned(stretch, size), k, slide, travel, fraction)
  prove has_lane(meeting.legs, k)
}

proof fn travel_adds_up(travel: F32, length: F64) {
  require 0.0 <= F64(travel) <= 1e5, length.abs() <= 1e5
  claim F64(travel + F32(length).abs()) >= 0.999 * (F64(travel) + length.abs()) - 1e-20

  cases length >= 0.0
}
