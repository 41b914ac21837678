// Takes the paths through every stage: laying them out, finding their contacts and choosing a plan.

import parallel
import ./choice { Braking, Chooser, is_choice, verdict }
import ./contacts {
  Contact, ContactFinder, FoundContact, are_contacts_on, contact_begins, has_contact, is_threat_on,
}
import ./course { BadPath, Batch, Stretch, a_course_runs_forward, is_course_of, runs_forward }
import ./nearby { Nearby }
import ./paths { Path, is_usable }
import ./plans { BrakingPlan, is_valid_plan }
import ./scene { Scene }
import ./sizes { even_cuts }

pub data PathReport {
  // One for each object that touches the shuttle if it drives the path as planned. The earliest is
  // first, and those that begin together are in the order of their tracks.
  contacts: List<Contact>,
  // This is worked out even for a path with no threat, where braking could cause one from behind.
  braking: Braking,
}

// The earliest contact on the path, if there's any.
pub fn PathReport.threat(self) -> Contact? { @contacts.first() }

// Where one path's contacts are, and the position of its gentlest clear plan.
data Finding { from: Size, to: Size, plan: Int? = none }

// Whether a report has a path's contacts and its gentlest clear plan.
pub spec fn is_report_on(
  report: PathReport,
  has_invalid_tracks: Bool,
  scene: Scene,
  path: Path,
  plans: [BrakingPlan],
  horizon: Duration,
) -> Bool {
  match report.braking {
    :clear(at) =>
      not has_invalid_tracks and is_answer(report.contacts, at, scene, path, plans, horizon)
    :clear_of_valid_tracks(at) =>
      has_invalid_tracks and is_answer(report.contacts, at, scene, path, plans, horizon)
    :none_clear => is_answer(report.contacts, none, scene, path, plans, horizon)
  }
}

pub spec fn is_answer(
  contacts: [Contact],
  plan: Int?,
  scene: Scene,
  path: Path,
  plans: [BrakingPlan],
  horizon: Duration,
) -> Bool {
  opaque
  any course: List<Stretch> {
    is_course_of(course, path, scene.size, horizon.micros())
      and are_contacts_on(contacts, scene, course)
      and is_choice(plan, plans, scene, course, horizon)
  }
}

// The contacts are all in one list, for the caller's thread to copy. Small lists that one thread
// makes and another frees would leave megabytes in the allocator's caches.
data Survey { paths: List<Finding> = [], contacts: List<Contact> = [] }

// Whether its first few findings are the answers for as many paths.
spec fn Survey.answers(
  self,
  count: Int,
  scene: Scene,
  paths: [Path],
  plans: [BrakingPlan],
  horizon: Duration,
) -> Bool {
  count <= min(@paths.size, paths.size) and every p in 0..count {
    @paths[p].from <= @paths[p].to <= @contacts.size
      and is_answer(
        @contacts[@paths[p].from..@paths[p].to],
        @paths[p].plan,
        scene,
        paths[p],
        plans,
        horizon,
      )
  }
}

// The paths are shared among the cores in parts. Each part has to find its own way around the
// scene, so a much smaller one wouldn't be worth waking a thread for.
pub const most_paths_in_part = 64

pub fn path_reports(
  scene: Scene,
  paths: [Path],
  plans: [BrakingPlan],
  horizon: Duration,
  has_invalid_tracks: Bool,
) -> List<PathReport> fails BadPath {
  proved require horizon >= 0s, every plan in plans { is_valid_plan(plan) }
  claim succeeds == every path in paths { is_usable(path, horizon.micros()) }
  claim if succeeds { result.size == paths.size }
  claim if succeeds {
    every p, report in result {
      is_report_on(report, has_invalid_tracks, scene, paths[p], plans, horizon)
    }
  }

  claim if succeeds and has_invalid_tracks {
    every path in result { path.braking is not :clear(_) }
  }

  cuts = even_cuts(paths.size, most_paths_in_part)
  surveys = parallel.filled_by(
    cuts.size - 1,
    n => survey(scene, paths[cuts[n]..cuts[n + 1]], plans, horizon),
  )

  // Each part is freed as soon as it's copied.
  var reports = List<PathReport>()
  reports.reserve_exact(paths.size)
  for n, found in take surveys {
    invariant reports.size == cuts[n]
    invariant every p, report in reports {
      is_report_on(report, has_invalid_tracks, scene, paths[p], plans, horizon)
    }

    spec own = paths[cuts[n]..cuts[n + 1]]
    part = found else fail BadPath {}
    prove part.answers(part.paths.size, scene, own, plans, horizon)
    for p, finding in part.paths {
      invariant reports.size == cuts[n] + p

      reports.push(PathReport {
        contacts: part.contacts[finding.from..finding.to],
        braking: verdict(finding.plan, has_invalid_tracks),
      })
    }
  }

  reports
}

// Room is made for this many on each path at first.
const usual_contacts = 8

// This runs on one thread, a batch at a time. It returns none if some path is bad.
fn survey(scene: Scene, paths: [Path], plans: [BrakingPlan], horizon: Duration) -> Survey? {
  proved require horizon >= 0s, every plan in plans { is_valid_plan(plan) }
  claim (result is not none) == every path in paths { is_usable(path, horizon.micros()) }
  claim if result is some(found) {
    found.paths.size == paths.size and found.answers(paths.size, scene, paths, plans, horizon)
  }

  var batch = Batch(scene.size, horizon), nearby = Nearby(scene), finder = ContactFinder(scene)
  var chooser = Chooser(plans, horizon), threats = List<FoundContact?>(), found = Survey {}
  found.paths.reserve_exact(paths.size)
  found.contacts.reserve_exact(usual_contacts * paths.size)
  while found.paths.size < paths.size {
    decreases paths.size - found.paths.size
    invariant finder.is_for(scene) and nearby.is_for(scene) and chooser.is_for(plans, horizon)

    first = found.paths.size
    batch.lay_out(paths[first..]) catch _ { return none }
    nearby.cover(scene, batch.all())
    prove every p in 0..batch.path_count() { runs_forward(batch.course(p)) } by {
      a_course_runs_forward(batch.course(p), paths[first + p], scene.size, horizon.micros())
    }

    finder.search(scene, nearby, batch)
    found.add_contacts(edit finder, scene, batch, edit threats)
    chooser.choose(scene, nearby, batch, threats, plans, horizon)
    found.set_plans(first, chooser.chosen)
  }

  found
}

// Adds a finding for each path in a batch that has been searched, and lists their threats.
inline fn Survey.add_contacts(
  edit self,
  edit finder: ContactFinder,
  scene: Scene,
  batch: Batch,
  edit threats: List<FoundContact?>,
) {
  proved require finder.is_for(scene), finder.is_at(scene, batch.all(), 0)
  proved require every p in 0..batch.path_count() { runs_forward(batch.course(p)) }
  claim finder.is_for(scene)

  spec first = old @paths.size
  claim @paths.size == first + batch.path_count() and threats.size == batch.path_count()
  claim (old @paths).is_prefix_of(@paths) and (old @contacts).is_prefix_of(@contacts)
  claim every p in 0..batch.path_count() { @has_contacts(first + p, scene, batch.course(p)) }

  claim every p, threat in threats {
    is_threat_on(threat, scene, batch.course(p), batch.first_of(p))
  }

  threats.clear()
  for path in 0..batch.path_count() {
    invariant @paths.size == first + path and threats.size == path

    from = @contacts.size
    threats.push(finder.next_path(scene, batch, path, edit @contacts))
    @paths.push(Finding { from, to: @contacts.size })
  }
}

spec fn Survey.has_contacts(self, p: Int, scene: Scene, course: [Stretch]) -> Bool {
  0 <= p < @paths.size
    and @paths[p].from <= @paths[p].to <= @contacts.size
    and are_contacts_on(@contacts[@paths[p].from..@paths[p].to], scene, course)
}

inline fn Survey.set_plans(edit self, first: Size, chosen: [Int?]) {
  proved require first + chosen.size <= @paths.size
  claim @paths.size == old @paths.size
  claim every p, finding in @paths {
    finding
      == if first <= p < first + chosen.size {
        Finding { ..(old @paths)[p], plan: chosen[p - first] }
      } else {
        (old @paths)[p]
      }
  }

  for path, plan in chosen { @paths[first + path].plan = plan }
}

pub proof fn earliest_is_first(
  report: PathReport,
  has_invalid_tracks: Bool,
  scene: Scene,
  path: Path,
  plans: [BrakingPlan],
  horizon: Duration,
) {
  require is_report_on(report, has_invalid_tracks, scene, path, plans, horizon)
  claim every contact in report.contacts { report.contacts[0].begins <= contact.begins }
}

// Whether a report has a contact at exactly zero with some identifier, and so no clear plan.
pub spec fn PathReport.has_overlap(self, id: u64) -> Bool {
  @braking == :none_clear and any contact in @contacts { contact.id == id and contact.begins == 0s }
}

pub proof fn an_overlap_is_reported(
  report: PathReport,
  has_invalid_tracks: Bool,
  scene: Scene,
  path: Path,
  plans: [BrakingPlan],
  horizon: Duration,
  track: Size,
) {
  require is_report_on(report, has_invalid_tracks, scene, path, plans, horizon)
  require scene.overlapping.has(track), every plan in plans { is_valid_plan(plan) }
  claim report.has_overlap(scene.ids[track])

  prove every course: List<Stretch> {
    has_contact(scene, track, course) and contact_begins(scene, track, course) == 0
  }
}
