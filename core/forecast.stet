// The job of `advise`: finding each path's contacts and each plan's hits, and advising a plan.

import ./advice { Advice, advice_on, braking_under, is_advice_on }
import ./choice { is_blocked, is_choice }
import ./contacts { Contact, are_contacts_on }
import ./course { Stretch, is_course_of }
import ./hits { ExactScene, HitFinder, Outcome, a_hit_blocks, an_overlap_is_a_hit, is_outcome_of }
import ./parts { Job }
import ./paths { Path, is_usable }
import ./search { Search }
import ./setup { Setup }
import ./survey { PathReport, is_answer, is_report_on }

pub data PathAdvice {
  report: PathReport,       // What `assess` says of the path.
  outcomes: List<Outcome>,  // One for each plan, in their order.
  advice: Advice,
}

fn PathAdvice.new(
  take contacts: List<Contact>,
  take outcomes: List<Outcome>,
  setup: Setup,
) -> PathAdvice {
  proved require outcomes.size == setup.plans.size
  claim identical(result.report.contacts, contacts) and identical(result.outcomes, outcomes)
  claim result.follows_from_outcomes(setup)

  advice = advice_on(outcomes, setup)
  PathAdvice { report: PathReport { contacts, braking: braking_under(advice) }, outcomes, advice }
}

// Whether it has a path's report, each plan's hits, and the advice that follows from those.
pub spec fn is_forecast_of(advised: PathAdvice, setup: Setup, path: Path) -> Bool {
  is_report_on(advised.report, setup, path)
    and are_outcomes_on(advised.outcomes, advised.report.contacts, setup, path)
    and advised.follows_from_outcomes(setup)
}

spec fn PathAdvice.follows_from_outcomes(self, setup: Setup) -> Bool {
  is_advice_on(@advice, setup.plans, @outcomes, setup.has_invalid_tracks)
    and match @report.braking {
      :clear(at) => @advice == :clear(at)
      :clear_of_valid_tracks(at) => @advice == :clear_of_valid_tracks(at)
      :none_clear => every outcome in @outcomes { outcome.hits.size > 0 }
    }
}

// The outcomes are those of the same course as the contacts.
spec fn are_outcomes_on(
  outcomes: [Outcome],
  contacts: [Contact],
  setup: Setup,
  path: Path,
) -> Bool {
  opaque
  any course: List<Stretch> {
    is_course_of(course, path, setup.scene.size, setup.horizon.micros())
      and are_contacts_on(contacts, setup.scene, course)
      and are_outcomes_of(outcomes, setup, course)
  }
}

// A plan has no hits exactly when the simulation finds it clear.
spec fn are_outcomes_of(outcomes: [Outcome], setup: Setup, course: [Stretch]) -> Bool {
  outcomes.size == setup.plans.size and every at, outcome in outcomes {
    is_outcome_of(outcome, setup.plans[at], setup, course)
      and (outcome.hits.size > 0) == is_blocked(setup.plans[at], setup, course)
  }
}

// The job that `advise` gives to `answers_for`.
pub type Forecaster { pub readonly setup: read Setup, exact: ExactScene }
  claim @exact.hazards.size == @setup.scene.ids.size

pub fn Forecaster.new(setup: Setup, take exact: ExactScene) -> Forecaster {
  proved require exact.hazards.size == setup.scene.ids.size
  claim identical(result.setup, setup)

  Forecaster { setup, exact }
}

pub Forecaster is Job {
  fn work_on(self, paths: [Path]) -> List<PathAdvice>? { forecast(@setup, @exact, paths) }

  fn collect(self, take part: List<PathAdvice>, edit advised: List<PathAdvice>) {
    advised.append(part)
  }

  spec fn accepts(self, path: Path) -> Bool { is_usable(path, @setup.horizon.micros()) }

  spec fn is_answer(self, advised: PathAdvice, path: Path) -> Bool {
    is_forecast_of(advised, @setup, path)
  }
}

// This runs on one thread, a batch at a time. It returns none if some path is bad. Unlike `survey`,
// it follows every plan, on one path at a time.
fn forecast(setup: Setup, exact: ExactScene, paths: [Path]) -> List<PathAdvice>? {
  proved require exact.hazards.size == setup.scene.ids.size
  claim (result is not none) == every path in paths { is_usable(path, setup.horizon.micros()) }
  claim if result is some(found) {
    found.size == paths.size and every p, one in found { is_forecast_of(one, setup, paths[p]) }
  }

  var search = Search(setup), hit_finder = HitFinder(setup, exact), advised = List<PathAdvice>()
  advised.reserve_exact(paths.size)
  while advised.size < paths.size {
    decreases paths.size - advised.size
    invariant advised.size <= paths.size and every p, one in advised {
      is_usable(paths[p], setup.horizon.micros()) and is_forecast_of(one, setup, paths[p])
    }

    first = advised.size
    search.next_batch(setup, paths[first..]) catch _ { return none }
    spec batch = search.batch
    for path in 0..search.batch.path_count() {
      invariant search.is_at(setup, path) and identical(search.batch, batch)

      var contacts = List<Contact>()
      _ = search.next_path(setup, path, edit contacts)
      one = PathAdvice(contacts, hit_finder.outcomes(setup, search, path), setup)
      proof outcomes_make_a_forecast(one, setup, paths[first + path], batch.course(path))
      advised.push(one)
    }
  }

  advised
}

// The plan that the hits show to be the gentlest clear one is the one that `assess` would choose.
proof fn outcomes_make_a_forecast(
  advised: PathAdvice,
  setup: Setup,
  path: Path,
  course: [Stretch],
) {
  require is_course_of(course, path, setup.scene.size, setup.horizon.micros())
  require are_contacts_on(advised.report.contacts, setup.scene, course)
  require advised.follows_from_outcomes(setup)
  require every at, outcome in advised.outcomes {
    is_outcome_of(outcome, setup.plans[at], setup, course)
  }

  claim is_forecast_of(advised, setup, path)

  prove every at, outcome in advised.outcomes {
    (outcome.hits.size > 0) == is_blocked(setup.plans[at], setup, course)
  } by {
    a_hit_blocks(outcome, setup.plans[at], setup, course)
  }

  // Whether or not a plan is clear, the report's verdict is the one that the chooser would reach.
  if advised.report.braking is :clear(at) | :clear_of_valid_tracks(at) {
    prove is_choice(at, setup, course)
  } else {
    prove is_choice(none, setup, course)
  }
}

// Whether every plan has a hit at exactly zero with some identifier.
pub spec fn PathAdvice.has_overlap(self, id: u64) -> Bool {
  every outcome in @outcomes {
    any hit in outcome.hits { hit.id == id and hit.time == 0s }
  }
}

pub proof fn an_overlap_is_always_hit(advised: PathAdvice, setup: Setup, path: Path, track: Size) {
  require is_forecast_of(advised, setup, path), setup.scene.overlapping.has(track)
  claim advised.has_overlap(setup.scene.ids[track])

  prove every course: List<Stretch> {
    every at, outcome in advised.outcomes {
      if is_outcome_of(outcome, setup.plans[at], setup, course) {
        any hit in outcome.hits { hit.id == setup.scene.ids[track] and hit.time == 0s }
      }
    }
  } by {
    an_overlap_is_a_hit(outcome, setup.plans[at], setup, course, track)
  }
}
