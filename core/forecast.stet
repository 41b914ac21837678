// Takes the paths through the stages that find each plan's hits, and advise one.

import parallel
import ./advice { Advice, advice_on, gentlest_clear, is_advice_on }
import ./choice { is_blocked, is_choice, verdict }
import ./contacts { Contact, ContactFinder, are_contacts_on }
import ./course { BadPath, Batch, Stretch, a_course_runs_forward, is_course_of }
import ./hits { HitFinder, Outcome, a_hit_blocks, an_overlap_is_a_hit, is_outcome_of }
import ./margins { Hazard }
import ./nearby { Nearby }
import ./paths { Path, is_usable }
import ./plans { BrakingPlan, gentlest_first, is_order_of, is_valid_plan }
import ./scene { Scene }
import ./sizes { even_cuts }
import ./survey { PathReport, is_report_on, most_paths_in_part }

pub data PathAdvice {
  report: PathReport,       // What `assess` says of the path.
  outcomes: List<Outcome>,  // One for each plan, in their order.
  advice: Advice,
}

// Whether it has a path's report, each plan's hits, and the advice that follows from those.
pub spec fn is_forecast_of(
  advised: PathAdvice,
  has_invalid_tracks: Bool,
  scene: Scene,
  path: Path,
  plans: [BrakingPlan],
  horizon: Duration,
) -> Bool {
  is_report_on(advised.report, has_invalid_tracks, scene, path, plans, horizon)
    and are_outcomes_on(advised.outcomes, advised.report.contacts, scene, path, plans, horizon)
    and is_advice_on(advised.advice, plans, advised.outcomes, has_invalid_tracks)
    and match advised.report.braking {
      :clear(at) => advised.advice == :clear(at)
      :clear_of_valid_tracks(at) => advised.advice == :clear_of_valid_tracks(at)
      :none_clear => every outcome in advised.outcomes { outcome.hits.size > 0 }
    }
}

// The outcomes are those of the same course as the contacts.
spec fn are_outcomes_on(
  outcomes: [Outcome],
  contacts: [Contact],
  scene: Scene,
  path: Path,
  plans: [BrakingPlan],
  horizon: Duration,
) -> Bool {
  opaque
  any course: List<Stretch> {
    is_course_of(course, path, scene.size, horizon.micros())
      and are_contacts_on(contacts, scene, course)
      and are_outcomes_of(outcomes, plans, scene, course, horizon)
  }
}

// A plan has no hits exactly when the simulation finds it clear.
spec fn are_outcomes_of(
  outcomes: [Outcome],
  plans: [BrakingPlan],
  scene: Scene,
  course: [Stretch],
  horizon: Duration,
) -> Bool {
  outcomes.size == plans.size and every at, outcome in outcomes {
    is_outcome_of(outcome, plans[at], scene, course, horizon)
      and (outcome.hits.size > 0) == is_blocked(plans[at], scene, course, horizon)
  }
}

// `order` has the plans' positions, gentlest first. The last four are just for the proof.
fn PathAdvice.new(
  take contacts: List<Contact>,
  take outcomes: List<Outcome>,
  plans: [BrakingPlan],
  order: [Int],
  has_invalid_tracks: Bool,
  _scene: Scene,
  _path: Path,
  _course: [Stretch],
  _horizon: Duration,
) -> PathAdvice {
  proved require is_order_of(order, plans),
    is_course_of(_course, _path, _scene.size, _horizon.micros())
  proved require are_contacts_on(contacts, _scene, _course),
    are_outcomes_of(outcomes, plans, _scene, _course, _horizon)
  claim is_forecast_of(result, has_invalid_tracks, _scene, _path, plans, _horizon)

  clear = gentlest_clear(plans, outcomes, order)
  prove is_choice(clear, plans, _scene, _course, _horizon)
  braking = verdict(clear, has_invalid_tracks)
  advice = advice_on(plans, outcomes, order, has_invalid_tracks)
  PathAdvice { report: PathReport { contacts, braking }, outcomes, advice }
}

// `hazards` are the scene's boxes in F64, and `heading` is the shuttle's own.
pub fn advise_paths(
  scene: Scene,
  hazards: [Hazard],
  heading: F64,
  paths: [Path],
  plans: [BrakingPlan],
  horizon: Duration,
  has_invalid_tracks: Bool,
) -> List<PathAdvice> fails BadPath {
  proved require horizon >= 0s,
    hazards.size == scene.ids.size,
    every plan in plans { is_valid_plan(plan) }
  claim succeeds == every path in paths { is_usable(path, horizon.micros()) }
  claim if succeeds { result.size == paths.size }
  claim if succeeds {
    every p, advised in result {
      is_forecast_of(advised, has_invalid_tracks, scene, paths[p], plans, horizon)
    }
  }

  cuts = even_cuts(paths.size, most_paths_in_part)
  parts = parallel.filled_by(cuts.size - 1, n => {
    own = paths[cuts[n]..cuts[n + 1]]
    advise_part(scene, hazards, heading, own, plans, horizon, has_invalid_tracks)
  })

  var advised = List<PathAdvice>()
  advised.reserve_exact(paths.size)
  for n, part in take parts {
    invariant advised.size == cuts[n]
    invariant every p, one in advised {
      is_forecast_of(one, has_invalid_tracks, scene, paths[p], plans, horizon)
    }

    advised.append(part else fail BadPath {})
  }

  advised
}

// This runs on one thread, a batch at a time. It returns none if some path is bad.
fn advise_part(
  scene: Scene,
  hazards: [Hazard],
  heading: F64,
  paths: [Path],
  plans: [BrakingPlan],
  horizon: Duration,
  has_invalid_tracks: Bool,
) -> List<PathAdvice>? {
  proved require horizon >= 0s,
    hazards.size == scene.ids.size,
    every plan in plans { is_valid_plan(plan) }
  claim (result is not none) == every path in paths { is_usable(path, horizon.micros()) }
  claim if result is some(found) {
    found.size == paths.size and every p, one in found {
      is_forecast_of(one, has_invalid_tracks, scene, paths[p], plans, horizon)
    }
  }

  var batch = Batch(scene.size, horizon), nearby = Nearby(scene), finder = ContactFinder(scene)
  var hit_finder = HitFinder(plans, heading, horizon), advised = List<PathAdvice>()
  order = gentlest_first(plans)
  advised.reserve_exact(paths.size)
  while advised.size < paths.size {
    decreases paths.size - advised.size
    invariant finder.is_for(scene) and nearby.is_for(scene) and hit_finder.is_for(plans, horizon)
    invariant advised.size <= paths.size and every p, one in advised {
      is_usable(paths[p], horizon.micros())
        and is_forecast_of(one, has_invalid_tracks, scene, paths[p], plans, horizon)
    }

    first = advised.size
    batch.lay_out(paths[first..]) catch _ { return none }
    nearby.cover(scene, batch.all())
    finder.search(scene, nearby, batch)
    for path in 0..batch.path_count() {
      (own, course) = (paths[first + path], batch.course(path))
      proof a_course_runs_forward(course, own, scene.size, horizon.micros())
      var contacts = List<Contact>()
      _ = finder.next_path(scene, batch, path, edit contacts)
      outcomes = hit_finder.outcomes(
        scene,
        hazards,
        nearby,
        batch,
        path,
        finder.latest_found(),
        plans,
        horizon,
      )
      prove every at, outcome in outcomes {
        (outcome.hits.size > 0) == is_blocked(plans[at], scene, course, horizon)
      } by {
        a_hit_blocks(outcome, plans[at], scene, course, horizon)
      }

      advised.push(
        PathAdvice(
          contacts, outcomes, plans, order, has_invalid_tracks, scene, own, course, horizon,
        )
      )
    }
  }

  advised
}

// Whether every plan has a hit at exactly zero with some identifier.
pub spec fn PathAdvice.has_overlap(self, id: u64) -> Bool {
  every outcome in @outcomes {
    any hit in outcome.hits { hit.id == id and hit.time == 0s }
  }
}

pub proof fn an_overlap_is_always_hit(
  advised: PathAdvice,
  has_invalid_tracks: Bool,
  scene: Scene,
  path: Path,
  plans: [BrakingPlan],
  horizon: Duration,
  track: Size,
) {
  require is_forecast_of(advised, has_invalid_tracks, scene, path, plans, horizon),
    scene.overlapping.has(track)
  claim advised.has_overlap(scene.ids[track])

  prove every course: List<Stretch> {
    every at, outcome in advised.outcomes {
      if is_outcome_of(outcome, plans[at], scene, course, horizon) {
        any hit in outcome.hits { hit.id == scene.ids[track] and hit.time == 0s }
      }
    }
  } by {
    an_overlap_is_a_hit(outcome, plans[at], scene, course, horizon, track)
  }
}
