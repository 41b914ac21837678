// Finds what each braking plan would hit on a path.

part proofs/hits

import ./cap { Cap }
import ./choice { cap_of, is_blocked }
import ./contacts {
  FoundContact, are_listed, contact_begins, first_meets_on, has_contact, is_earliest,
}
import ./course { Batch, Micros, Stretch, runs_forward }
import ./journey { Journey }
import ./margins { Hazard }
import ./nearby { Nearby }
import ./plans { BrakingPlan, Group, PlanLane, is_valid_plan, plan_lanes }
import ./rows { greater }
import ./scene { Scene }
import ./sightings { Sighting, Sightings, TimedSighting }
import ./simulation { Simulation, lane_cap, simulated_horizon }
import ./strikes { comes_from_behind, speed_toward }
import ./trial { Trial, core_touch, is_run_into, is_touched_within }

// An object whose enlarged box touches the shuttle as it follows a plan.
pub data Hit {
  id: u64,
  time: Duration,  // When it first contacts, counted from now.
  // Whether the box is then wholly behind the shuttle's center, and at least as fast as the
  // shuttle.
  is_from_behind: Bool,
  // The shuttle's greatest speed from then to the horizon. From behind, forward speed only counts
  // while the shuttle is faster than the track, and the box is no longer wholly behind its center.
  strike_speed: F64,
}

// A plan's hits. The earliest is first, and those that tie are in the order of their tracks.
pub data Outcome { hits: List<Hit> }

// The greatest among its hits, or zero.
pub fn Outcome.strike_speed(self) -> F64 {
  claim never panics
  claim result >= 0.0 and every hit in @hits { not hit.strike_speed > result }
  claim result == 0.0 or any hit in @hits { hit.strike_speed == result }

  var speed = 0.0
  for hit in @hits { speed = greater(hit.strike_speed, speed) }
  speed
}

// Whether a track's contact, on the path as it's planned, begins by the time the brakes come on.
spec fn is_early(scene: Scene, track: Size, course: [Stretch], cap: Cap) -> Bool {
  track < scene.ids.size
    and has_contact(scene, track, course)
    and contact_begins(scene, track, course) <= cap.onset
}

// Whether a track blocks a plan, in any of the three ways that `is_blocked` has.
spec fn blocks(scene: Scene, track: Size, course: [Stretch], cap: Cap, horizon: F32) -> Bool {
  opaque
  is_early(scene, track, course, cap)
    or is_touched_within(scene, track, course, cap, horizon, course.size)
    or (is_earliest(scene, track, course) and any n in 0..course.size {
      first_meets_on(scene, track, course, n) and is_run_into(scene, track, course, cap, horizon, n)
    })
}

// Whether there's one hit for each track that blocks a plan, and no other.
pub spec fn is_outcome_of(
  outcome: Outcome,
  plan: BrakingPlan,
  scene: Scene,
  course: [Stretch],
  horizon: Duration,
) -> Bool {
  opaque
  any tracks: List<Size> {
    are_hits_of(
      outcome.hits,
      tracks,
      scene,
      course,
      cap_of(plan, course),
      simulated_horizon(horizon),
    )
  }
}

// The earliest is first, and a tie goes to the earlier track. An early contact keeps its time.
spec fn are_hits_of(
  hits: [Hit],
  tracks: [Size],
  scene: Scene,
  course: [Stretch],
  cap: Cap,
  horizon: F32,
) -> Bool {
  tracks.size == hits.size
    and (every track in 0..scene.ids.size {
      if blocks(scene, track, course, cap, horizon) { tracks.has(track) }
    })
    and every n, track in tracks {
      track < scene.ids.size
        and blocks(scene, track, course, cap, horizon)
        and hits[n].id == scene.ids[track]
        and (not is_early(scene, track, course, cap)
          or hits[n].time.micros() == contact_begins(scene, track, course))
        and every m in 0..n {
          tracks[m] != track
            and (hits[m].time < hits[n].time
              or (hits[m].time == hits[n].time and tracks[m] < track))
        }
    }
}

// This keeps its lists from one path to the next.
pub type HitFinder {
  groups: List<Group>,  // The plans as they're listed, eight at a time.
  plan_count: Size,
  simulation: Simulation,
  journey: Journey,
  trial: Trial = Trial(),
  sightings: Sightings = Sightings(),
  timed: List<TimedSighting> = [],
}

pub spec fn HitFinder.is_for(self, plans: [BrakingPlan], horizon: Duration) -> Bool {
  @plan_count == plans.size
    and identical(@simulation.horizon, simulated_horizon(horizon))
    and are_groups_of(@groups, plans)
}

pub fn HitFinder.new(plans: [BrakingPlan], heading: F64, horizon: Duration) -> HitFinder {
  proved require horizon >= 0s, every plan in plans { is_valid_plan(plan) }
  claim result.is_for(plans, horizon)

  positions = List.filled_by(plans.size, at => at)
  var groups = List<Group>()
  for g in 0..plans.size.ceil_div(plan_lanes) {
    invariant groups.size == g and every at in 0..min(g * plan_lanes, plans.size) {
      groups[at / plan_lanes].has(at % plan_lanes, plans[at])
    }

    groups.push(Group(plans, positions[g * plan_lanes..].first_items(plan_lanes)))
  }

  HitFinder {
    groups,
    plan_count: plans.size,
    simulation: Simulation(horizon),
    journey: Journey(heading, horizon.micros()),
  }
}

// Returns each plan's outcome on one of a batch's paths. `contacts` are those of the path as it's
// planned, earliest first, and `hazards` are the scene's boxes before they were rounded and padded.
// The plans and the horizon are those that it was made with, and are just for the proof.
pub fn HitFinder.outcomes(
  edit self,
  scene: Scene,
  hazards: [Hazard],
  nearby: Nearby,
  batch: Batch,
  path: Size,
  contacts: [FoundContact],
  _plans: [BrakingPlan],
  _horizon: Duration,
) -> List<Outcome> {
  proved require @is_for(_plans, _horizon),
    nearby.is_ready(scene, batch.all()),
    hazards.size == scene.ids.size
  proved require path < batch.path_count(),
    runs_forward(batch.course(path)),
    are_listed(contacts, scene, batch.course(path), batch.first_of(path))
  claim @is_for(_plans, _horizon) and result.size == _plans.size
  claim every at, outcome in result {
    is_outcome_of(outcome, _plans[at], scene, batch.course(path), _horizon)
  }

  spec course = batch.course(path)
  var outcomes = List<Outcome>()
  outcomes.reserve_exact(@plan_count)
  @journey.lay_out(batch.course(path))
  for at in 0..@plan_count {
    invariant @is_for(_plans, _horizon) and outcomes.size == at
    invariant at % plan_lanes == 0
      or (@simulation.has_timed(batch, path)
        and identical(@simulation.group, @groups[at / plan_lanes]))

    plan = at % plan_lanes
    if plan == 0 { @simulation.run(batch, [path], @groups[at / plan_lanes]) }

    sight(edit @sightings, edit @trial, scene, nearby, batch, @simulation, path, plan, contacts)
    if not @sightings.list.is_empty() { @journey.brake(@simulation.cap(path, plan)) }
    hits = hits_of(@sightings, edit @timed, @journey, scene, hazards)
    proof sightings_make_hits(
      Outcome { hits },
      @timed,
      @sightings,
      _plans[at],
      scene,
      course,
      _horizon,
    )
    outcomes.push(Outcome { hits })
  }

  outcomes
}

// There's a step here for each of the three ways in which a plan can be blocked.
inline fn sight(
  edit sightings: Sightings,
  edit trial: Trial,
  scene: Scene,
  nearby: Nearby,
  batch: Batch,
  simulation: Simulation,
  path: Size,
  plan: PlanLane,
  contacts: [FoundContact],
) {
  proved require nearby.is_ready(scene, batch.all()), simulation.has_timed(batch, path)
  proved require are_listed(contacts, scene, batch.course(path), batch.first_of(path))

  spec course = batch.course(path)
  spec cap = lane_cap(course, simulation.group, plan)
  claim are_sightings_of(sightings, scene, course, cap, simulation.horizon)

  sightings.reset(scene.ids.size)
  for done, contact in contacts {
    invariant sightings.track_count() == scene.ids.size
      and keeps_early_times(sightings, scene, course, cap)
    invariant every track in 0..scene.ids.size {
      sightings.has(track)
        == (is_early(scene, track, course, cap) and any n in 0..done { contacts[n].track == track })
    }

    if contact.begins <= simulation.group.onset[plan] {
      sightings.add(contact.track, :as_planned(contact.begins))
    }
  }

  trial.sight_touches(scene, nearby, batch, simulation, path, plan, edit sightings)

  // At a graze, rounding can let the quick test of the threat find a touch that the trial doesn't.
  threat = contacts.first() else return
  if sightings.has(threat.track) { return }
  when = core_touch(scene, batch, simulation, path, plan, threat.track, threat.stretch) else return
  sightings.add(threat.track, when)
}

inline fn hits_of(
  sightings: Sightings,
  edit timed: List<TimedSighting>,
  journey: Journey,
  scene: Scene,
  hazards: [Hazard],
) -> List<Hit> {
  proved require sightings.track_count() == scene.ids.size == hazards.size
  claim are_timed(timed, sightings) and are_made_from(result, timed, scene)

  timed.clear()
  for done, found in sightings.list {
    invariant timed.size == done
      and every n in 0..done { is_timed_from(timed[n], sightings.list[n]) }

    timed.push(TimedSighting { time: journey.time_of(found.when), track: found.track })
  }

  timed.sort_by(hit => (hit.time, hit.track))
  timed.map(hit => Hit(scene.ids[hit.track], hit.time, hazards[hit.track], journey))
}

fn Hit.new(id: u64, time: Micros, hazard: Hazard, journey: Journey) -> Hit {
  shuttle = journey.at(time)
  is_from_behind = comes_from_behind(hazard, shuttle)
  forward = if is_from_behind { speed_toward(hazard, journey, time) } else { shuttle.top.forward }
  Hit { id, time: time * 1us, is_from_behind, strike_speed: max(forward, shuttle.top.reverse) }
}
