// What the hit finder knows as it goes, and the lemmas that tie its hits to the choice of a plan.

part of hits

// Whether the first few plans in the order have their outcomes.
spec fn are_outcomes_so_far(
  outcomes: [Outcome],
  count: Int,
  setup: Setup,
  course: [Stretch],
) -> Bool {
  outcomes.size == setup.plans.size and every n in 0..min(count, setup.order.size) {
    is_outcome_of(outcomes[setup.order[n]], setup.plans[setup.order[n]], setup, course)
  }
}

spec fn keeps_early_times(sightings: Sightings, scene: Scene, course: [Stretch], cap: Cap) -> Bool {
  every found in sightings.list {
    if is_early(scene, found.track, course, cap) {
      found.when is :as_planned(time) and time == contact_begins(scene, found.track, course)
    }
  }
}

spec fn are_sightings_of(
  sightings: Sightings,
  scene: Scene,
  course: [Stretch],
  cap: Cap,
  horizon: F32,
) -> Bool {
  sightings.track_count() == scene.ids.size
    and keeps_early_times(sightings, scene, course, cap)
    and every track in 0..scene.ids.size {
      sightings.has(track) == blocks(scene, track, course, cap, horizon)
    }
}

spec fn is_timed_from(timed: TimedSighting, found: Sighting) -> Bool {
  timed.track == found.track
    and if found.when is :as_planned(time) { timed.time == time } else { true }
}

// Whether there's one for each sighting, and they're in order.
spec fn are_timed(timed: [TimedSighting], sightings: Sightings) -> Bool {
  (every found in sightings.list {
    any one in timed { one.track == found.track }
  })
    and every n, one in timed {
      (any found in sightings.list { is_timed_from(one, found) }) and every m in 0..n {
        timed[m].track != one.track and (timed[m].time, timed[m].track) <= (one.time, one.track)
      }
    }
}

spec fn are_made_from(hits: [Hit], timed: [TimedSighting], scene: Scene) -> Bool {
  hits.size == timed.size and every n, one in timed {
    one.track < scene.ids.size
      and hits[n].id == scene.ids[one.track]
      and hits[n].time.micros() == one.time
  }
}

proof fn sightings_make_hits(
  outcome: Outcome,
  timed: [TimedSighting],
  sightings: Sightings,
  plan: BrakingPlan,
  setup: Setup,
  course: [Stretch],
) {
  spec cap = cap_of(plan, course)

  require are_sightings_of(sightings, setup.scene, course, cap, simulated_horizon(setup.horizon))
  require are_timed(timed, sightings), are_made_from(outcome.hits, timed, setup.scene)

  claim is_outcome_of(outcome, plan, setup, course)

  spec tracks = timed.map(one => one.track)
  prove every n, one in timed { tracks[n] == one.track and tracks.has(one.track) }
  prove are_hits_of(
    outcome.hits,
    tracks,
    setup.scene,
    course,
    cap,
    simulated_horizon(setup.horizon),
  )
}

// A plan has no hits exactly when the simulation finds it clear.
pub proof fn a_hit_blocks(outcome: Outcome, plan: BrakingPlan, setup: Setup, course: [Stretch]) {
  require is_valid_plan(plan), is_outcome_of(outcome, plan, setup, course)
  claim (outcome.hits.size > 0) == is_blocked(plan, setup, course)

  spec cap = cap_of(plan, course)
  prove is_blocked(plan, setup, course) == any track in 0..setup.scene.ids.size {
    blocks(setup.scene, track, course, cap, simulated_horizon(setup.horizon))
  }
}

pub proof fn an_overlap_is_a_hit(
  outcome: Outcome,
  plan: BrakingPlan,
  setup: Setup,
  course: [Stretch],
  track: Size,
) {
  require is_outcome_of(outcome, plan, setup, course), setup.scene.overlapping.has(track)
  claim any hit in outcome.hits { hit.id == setup.scene.ids[track] and hit.time == 0s }
}
