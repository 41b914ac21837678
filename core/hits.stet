// Finds what each braking plan would hit on a path.

part proofs/hits

import ./cap { Cap }
import ./choice { cap_of, is_blocked }
import ./contacts {
  FoundContact, are_listed, contact_begins, first_meets_on, has_contact, is_earliest, is_threat_on,
}
import ./course { Batch, Micros, Stretch }
import ./journey { Journey }
import ./margins { Hazard, Settings, enlarge }
import ./nearby { Nearby }
import ./paths { Shuttle }
import ./plans { BrakingPlan, has_plan, is_valid_plan, plan_lanes }
import ./rows { greater }
import ./scene { Scene }
import ./search { Search }
import ./setup { Setup }
import ./sightings { Sighting, Sightings, TimedSighting }
import ./simulation { Simulation, simulated_horizon }
import ./strikes { comes_from_behind, speed_toward }
import ./threat { RunIns, is_run_into }
import ./tracks { Track }
import ./trial { Attempt, Trial, is_touched_within }

// An object whose enlarged box touches the shuttle as it follows a plan.
pub data Hit {
  id: u64,
  time: Duration,  // When it first contacts, counted from now.
  // Whether the box is then wholly behind the shuttle's center, and at least as fast as the
  // shuttle.
  is_from_behind: Bool,
  // The shuttle's greatest speed from then to the horizon. From behind, forward speed only counts
  // while the shuttle is faster than the track, and the box is no longer wholly behind its center.
  strike_speed: F64,
}

// A plan's hits. The earliest is first, and those that tie are in the order of their tracks.
pub data Outcome { hits: List<Hit> }

// The greatest among its hits, or zero.
pub fn Outcome.strike_speed(self) -> F64 {
  claim never panics
  claim result >= 0.0 and every hit in @hits { not hit.strike_speed > result }
  claim result == 0.0 or any hit in @hits { hit.strike_speed == result }

  var speed = 0.0
  for hit in @hits { speed = greater(hit.strike_speed, speed) }
  speed
}

// Whether a track's contact, on the path as it's planned, begins by the time the brakes come on.
spec fn is_early(scene: Scene, track: Size, course: [Stretch], cap: Cap) -> Bool {
  track < scene.ids.size
    and has_contact(scene, track, course)
    and contact_begins(scene, track, course) <= cap.onset
}

// Whether a track blocks a plan, in any of the three ways that `is_blocked` has.
spec fn blocks(scene: Scene, track: Size, course: [Stretch], cap: Cap, horizon: F32) -> Bool {
  opaque
  is_early(scene, track, course, cap)
    or is_touched_within(scene, track, course, cap, horizon, course.size)
    or (is_earliest(scene, track, course) and any n in 0..course.size {
      first_meets_on(scene, track, course, n) and is_run_into(scene, track, course, cap, horizon, n)
    })
}

// Whether there's one hit for each track that blocks a plan, and no other.
pub spec fn is_outcome_of(
  outcome: Outcome,
  plan: BrakingPlan,
  setup: Setup,
  course: [Stretch],
) -> Bool {
  opaque
  (cap, horizon) = (cap_of(plan, course), simulated_horizon(setup.horizon))
  any tracks: List<Size> {
    are_hits_of(outcome.hits, tracks, setup.scene, course, cap, horizon)
  }
}

// The earliest is first, and a tie goes to the earlier track. An early contact keeps its time.
spec fn are_hits_of(
  hits: [Hit],
  tracks: [Size],
  scene: Scene,
  course: [Stretch],
  cap: Cap,
  horizon: F32,
) -> Bool {
  tracks.size == hits.size
    and (every track in 0..scene.ids.size {
      if blocks(scene, track, course, cap, horizon) { tracks.has(track) }
    })
    and every n, track in tracks {
      track < scene.ids.size
        and blocks(scene, track, course, cap, horizon)
        and hits[n].id == scene.ids[track]
        and (not is_early(scene, track, course, cap)
          or hits[n].time.micros() == contact_begins(scene, track, course))
        and every m in 0..n {
          tracks[m] != track
            and (hits[m].time < hits[n].time
              or (hits[m].time == hits[n].time and tracks[m] < track))
        }
    }
}

// What a hit's direction and speed need of the scene, in F64 and with no padding: the shuttle's own
// heading, and each valid track's enlarged box.
pub data ExactScene { heading: F64, hazards: List<Hazard> }

// `valid` has the positions of the valid tracks.
pub fn ExactScene.new(
  shuttle: Shuttle,
  tracks: [Track],
  valid: [Size],
  settings: Settings,
) -> ExactScene {
  proved require every at in valid { at < tracks.size }
  claim result.hazards.size == valid.size

  var hazards = List<Hazard>()
  hazards.reserve_exact(valid.size)
  for at in valid { hazards.push(enlarge(tracks[at], settings, shuttle.center)) }
  ExactScene { heading: shuttle.heading, hazards }
}

// This keeps its lists from one path to the next.
pub type HitFinder {
  hazards: [Hazard],
  simulation: Simulation,
  journey: Journey,
  trial: Trial = Trial(),
  sightings: Sightings = Sightings(),
  timed: List<TimedSighting> = [],
}

pub spec fn HitFinder.is_for(self, setup: Setup) -> Bool {
  @hazards.size == setup.scene.ids.size
    and identical(@simulation.horizon, simulated_horizon(setup.horizon))
}

pub fn HitFinder.new(setup: Setup, exact: ExactScene) -> HitFinder {
  proved require exact.hazards.size == setup.scene.ids.size
  claim result.is_for(setup)

  HitFinder {
    hazards: exact.hazards,
    simulation: Simulation(setup.horizon),
    journey: Journey(exact.heading, setup.horizon.micros()),
  }
}

// Returns each plan's outcome on the search's latest path, in the caller's order.
pub fn HitFinder.outcomes(edit self, setup: Setup, search: Search, path: Size) -> List<Outcome> {
  proved require @is_for(setup), search.is_ready(setup), search.has_found_on(setup, path)

  spec course = search.batch.course(path)
  claim @is_for(setup) and result.size == setup.plans.size
  claim every at, outcome in result { is_outcome_of(outcome, setup.plans[at], setup, course) }

  scene = setup.scene
  nearby = search.nearby
  batch = search.batch
  contacts = search.latest_found()
  var outcomes = List.filled_by(setup.plans.size, _ => Outcome { hits: [] })
  var is_laid_out = false
  for g, group in setup.groups {
    invariant @is_for(setup) and are_outcomes_so_far(outcomes, g * plan_lanes, setup, course)

    @simulation.run(batch, [path], group)
    run_ins = test_threat(contacts.first(), scene, batch, @simulation, path)
    for plan, at in setup.order[g * plan_lanes..].first_items(plan_lanes) {
      invariant @is_for(setup)
        and are_outcomes_so_far(outcomes, g * plan_lanes + plan, setup, course)

      attempt = Attempt(batch, @simulation, path, plan)
      sight(edit @sightings, edit @trial, scene, nearby, attempt, contacts, run_ins)
      if not @sightings.list.is_empty() {
        if not is_laid_out { @journey.lay_out(attempt.course) }
        is_laid_out = true
        @journey.brake(attempt.cap)
      }

      hits = hits_of(@sightings, edit @timed, @journey, scene, @hazards)
      proof sightings_make_hits(
        Outcome { hits },
        @timed,
        @sightings,
        setup.plans[at],
        setup,
        course,
      )
      outcomes[at] = Outcome { hits }
    }
  }

  outcomes
}

// This is just so that the test uses the widest vectors.
simd fn test_threat(
  threat: FoundContact?,
  scene: Scene,
  batch: Batch,
  simulation: Simulation,
  path: Size,
) -> RunIns {
  proved require simulation.has_timed(batch, path),
    is_threat_on(threat, scene, batch.course(path), batch.first_of(path))

  RunIns(threat, scene, batch, simulation, path)
}

// There's a step here for each of the three ways in which a plan can be blocked.
inline fn sight(
  edit sightings: Sightings,
  edit trial: Trial,
  scene: Scene,
  nearby: Nearby,
  attempt: Attempt,
  contacts: [FoundContact],
  run_ins: RunIns,
) {
  proved require attempt.is_ready(scene, nearby)

  spec course = attempt.course
  spec cap = attempt.cap
  proved require any first: Size {
    are_listed(contacts, scene, course, first)
      and run_ins.are_of(contacts.first(), scene, course, first, attempt.plan, cap, attempt.horizon)
  }

  claim are_sightings_of(sightings, scene, course, cap, attempt.horizon)

  sightings.reset(scene.ids.size)
  for done, contact in contacts {
    invariant sightings.track_count() == scene.ids.size
      and keeps_early_times(sightings, scene, course, cap)
    invariant every track in 0..scene.ids.size {
      sightings.has(track)
        == (is_early(scene, track, course, cap) and any n in 0..done { contacts[n].track == track })
    }

    if contact.begins <= attempt.cap.onset {
      sightings.add(contact.track, :as_planned(contact.begins))
    }
  }

  trial.sight_touches(scene, nearby, attempt, edit sightings)

  // At a graze, rounding can let the quick test of the threat find a touch that the trial doesn't.
  threat = contacts.first() else return
  if has_plan(run_ins.plans, attempt.plan) and not sightings.has(threat.track) {
    sightings.add(threat.track, run_ins.time_under(attempt.plan))
  }
}

inline fn hits_of(
  sightings: Sightings,
  edit timed: List<TimedSighting>,
  journey: Journey,
  scene: Scene,
  hazards: [Hazard],
) -> List<Hit> {
  proved require sightings.track_count() == scene.ids.size == hazards.size
  claim are_timed(timed, sightings) and are_made_from(result, timed, scene)

  timed.clear()
  for done, found in sightings.list {
    invariant timed.size == done
      and every n in 0..done { is_timed_from(timed[n], sightings.list[n]) }

    timed.push(TimedSighting { time: journey.time_of(found.when), track: found.track })
  }

  timed.sort_by(hit => (hit.time, hit.track))
  timed.map(hit => Hit(scene.ids[hit.track], hit.time, hazards[hit.track], journey))
}

fn Hit.new(id: u64, time: Micros, hazard: Hazard, journey: Journey) -> Hit {
  shuttle = journey.at(time)
  is_from_behind = comes_from_behind(hazard, shuttle)
  forward = if is_from_behind { speed_toward(hazard, journey, time) } else { shuttle.top.forward }
  Hit { id, time: time * 1us, is_from_behind, strike_speed: max(forward, shuttle.top.reverse) }
}
