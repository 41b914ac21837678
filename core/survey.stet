// The job of `assess`: finding each path's contacts, and choosing a plan.

import ./choice { Braking, Chooser, are_threats, is_choice, verdict }
import ./contacts { Contact, FoundContact, are_contacts_on, contact_begins, has_contact }
import ./course { Stretch, is_course_of }
import ./parts { Job }
import ./paths { Path, is_usable }
import ./scene { Scene }
import ./search { Search }
import ./setup { Setup }

pub data PathReport {
  // One for each object that touches the shuttle if it drives the path as planned. The earliest is
  // first, and those that begin together are in the order of their tracks.
  contacts: List<Contact>,
  // This is worked out even for a path with no threat, where braking could cause one from behind.
  braking: Braking,
}

// The earliest contact on the path, if there's any.
pub fn PathReport.threat(self) -> Contact? { @contacts.first() }

// Where one path's contacts are, and the position of its gentlest clear plan.
data Finding { from: Size, to: Size, plan: Int? = none }

// Whether a report has a path's contacts and its gentlest clear plan.
pub spec fn is_report_on(report: PathReport, setup: Setup, path: Path) -> Bool {
  match report.braking {
    :clear(at) => not setup.has_invalid_tracks and is_answer(report.contacts, at, setup, path)
    :clear_of_valid_tracks(at) =>
      setup.has_invalid_tracks and is_answer(report.contacts, at, setup, path)
    :none_clear => is_answer(report.contacts, none, setup, path)
  }
}

pub spec fn is_answer(contacts: [Contact], plan: Int?, setup: Setup, path: Path) -> Bool {
  opaque
  any course: List<Stretch> {
    is_course_of(course, path, setup.scene.size, setup.horizon.micros())
      and are_contacts_on(contacts, setup.scene, course)
      and is_choice(plan, setup, course)
  }
}

// The contacts are all in one list, for the caller's thread to copy. Small lists that one thread
// makes and another frees would leave megabytes in the allocator's caches.
pub type Survey { paths: List<Finding> = [], contacts: List<Contact> = [] }
  claim every finding in @paths { finding.from <= finding.to <= @contacts.size }

// Whether its first few findings are the answers for as many paths.
spec fn Survey.answers(self, count: Int, setup: Setup, paths: [Path]) -> Bool {
  count <= min(@paths.size, paths.size) and every p in 0..count {
    is_answer(@contacts[@paths[p].from..@paths[p].to], @paths[p].plan, setup, paths[p])
  }
}

// The job that `assess` gives to `answers_for`.
pub data Surveyor { setup: read Setup }

pub Surveyor is Job {
  Answer = PathReport

  fn work_on(self, paths: [Path]) -> Survey? { survey(@setup, paths) }

  fn collect(self, take found: Survey, edit reports: List<PathReport>) {
    found.add_reports(@setup, edit reports)
  }

  spec fn accepts(self, path: Path) -> Bool { is_usable(path, @setup.horizon.micros()) }

  spec fn is_answer(self, report: PathReport, path: Path) -> Bool {
    is_report_on(report, @setup, path)
  }
}

inline fn Survey.add_reports(self, setup: Setup, edit reports: List<PathReport>) {
  claim reports.size == old reports.size + @paths.size and (old reports).is_prefix_of(reports)
  claim every p, finding in @paths {
    reports[old reports.size + p].contacts == @contacts[finding.from..finding.to]
      and reports[old reports.size + p].braking == verdict(finding.plan, setup.has_invalid_tracks)
  }

  for finding in @paths {
    reports.push(PathReport {
      contacts: @contacts[finding.from..finding.to],
      braking: verdict(finding.plan, setup.has_invalid_tracks),
    })
  }
}

// Room is made for this many on each path at first.
const usual_contacts = 8

// This runs on one thread, a batch at a time. It returns none if some path is bad.
//
// `forecast` has a loop like this one. They stay apart because this tries the plans on a whole
// batch at once and stops at the first clear one, which is much faster than finding every plan's
// hits.
fn survey(setup: Setup, paths: [Path]) -> Survey? {
  claim (result is not none) == every path in paths { is_usable(path, setup.horizon.micros()) }
  claim if result is some(found) {
    found.paths.size == paths.size and found.answers(paths.size, setup, paths)
  }

  var search = Search(setup)
  var chooser = Chooser(setup)
  var threats = List<FoundContact?>()
  var found = Survey {}
  found.paths.reserve_exact(paths.size)
  found.contacts.reserve_exact(usual_contacts * paths.size)
  while found.paths.size < paths.size {
    decreases paths.size - found.paths.size

    first = found.paths.size
    search.next_batch(setup, paths[first..]) catch _ { return none }
    found.add_contacts(setup, edit search, edit threats)
    chooser.choose(setup, search, threats)
    found.set_plans(first, chooser.chosen)
  }

  found
}

// Adds a finding for each path in a batch that has been searched, and lists their threats.
inline fn Survey.add_contacts(
  edit self,
  setup: Setup,
  edit search: Search,
  edit threats: List<FoundContact?>,
) {
  proved require search.is_at(setup, 0)

  spec first = old @paths.size
  spec batch = old search.batch
  claim search.is_ready(setup) and identical(search.batch, batch)
  claim @paths.size == first + batch.path_count() and are_threats(threats, setup.scene, batch)
  claim (old @paths).is_prefix_of(@paths) and (old @contacts).is_prefix_of(@contacts)
  claim every p in 0..batch.path_count() { @has_contacts(first + p, setup.scene, batch.course(p)) }

  threats.clear()
  for path in 0..search.batch.path_count() {
    invariant @paths.size == first + path and threats.size == path
    invariant search.is_at(setup, path) and identical(search.batch, batch)

    from = @contacts.size
    threats.push(search.next_path(setup, path, edit @contacts))
    @paths.push(Finding { from, to: @contacts.size })
  }
}

spec fn Survey.has_contacts(self, p: Int, scene: Scene, course: [Stretch]) -> Bool {
  0 <= p < @paths.size
    and @paths[p].from <= @paths[p].to <= @contacts.size
    and are_contacts_on(@contacts[@paths[p].from..@paths[p].to], scene, course)
}

inline fn Survey.set_plans(edit self, first: Size, chosen: [Int?]) {
  proved require first + chosen.size <= @paths.size
  claim @paths.size == old @paths.size
  claim every p, finding in @paths {
    finding
      == if first <= p < first + chosen.size {
        Finding { ..(old @paths)[p], plan: chosen[p - first] }
      } else {
        (old @paths)[p]
      }
  }

  for path, plan in chosen { @paths[first + path].plan = plan }
}

pub proof fn earliest_is_first(report: PathReport, setup: Setup, path: Path) {
  require is_report_on(report, setup, path)
  claim every contact in report.contacts { report.contacts[0].begins <= contact.begins }
}

// Whether a report has a contact at exactly zero with some identifier, and so no clear plan.
pub spec fn PathReport.has_overlap(self, id: u64) -> Bool {
  @braking == :none_clear and any contact in @contacts { contact.id == id and contact.begins == 0s }
}

pub proof fn an_overlap_is_reported(report: PathReport, setup: Setup, path: Path, track: Size) {
  require is_report_on(report, setup, path), setup.scene.overlapping.has(track)
  claim report.has_overlap(setup.scene.ids[track])

  prove every course: List<Stretch> {
    has_contact(setup.scene, track, course) and contact_begins(setup.scene, track, course) == 0
  }
}
