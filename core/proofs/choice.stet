// What the search knows as it goes, and the lemmas that turn a lane into a choice.

part of choice

// Whether a lane has no plan, or one that doesn't brake before a contact.
spec fn is_hopeless(group: Group, p: PlanLane, scene: Scene, course: [Stretch]) -> Bool {
  has_plan(group.spare, p) or any track in 0..scene.ids.size {
    has_contact(scene, track, course) and contact_begins(scene, track, course) <= group.onset[p]
  }
}

spec fn is_out(group: Group, p: PlanLane, scene: Scene, course: [Stretch], horizon: F32) -> Bool {
  is_hopeless(group, p, scene, course)
    or runs_into_threat(scene, course, lane_cap(course, group, p), horizon)
    or not touches_nothing(scene, course, lane_cap(course, group, p), horizon)
}

// Whether each hopeless lane has a bit, and each lane that has one is out.
spec fn are_ruled_out(
  ruled_out: u8,
  group: Group,
  scene: Scene,
  course: [Stretch],
  horizon: F32,
) -> Bool {
  every p in 0..plan_lanes {
    if has_plan(ruled_out, p) {
      is_out(group, p, scene, course, horizon)
    } else {
      not is_hopeless(group, p, scene, course)
    }
  }
}

// Whether each lane that runs into the threat has a bit.
spec fn rules_out_threat(
  ruled_out: u8,
  group: Group,
  scene: Scene,
  course: [Stretch],
  horizon: F32,
) -> Bool {
  every p in 0..plan_lanes {
    has_plan(ruled_out, p)
      or not runs_into_threat(scene, course, lane_cap(course, group, p), horizon)
  }
}

spec fn is_first_clear(
  lane: PlanLane?,
  group: Group,
  scene: Scene,
  course: [Stretch],
  horizon: F32,
) -> Bool {
  (every p in 0..(lane else plan_lanes) { is_out(group, p, scene, course, horizon) })
    and if lane is some(p) { not is_out(group, p, scene, course, horizon) } else { true }
}

// Whether a plan is chosen, or else those in the first few groups are all blocked.
spec fn is_choice_so_far(chosen: Int?, groups: Int, setup: Setup, course: [Stretch]) -> Bool {
  if chosen is not none { return is_choice(chosen, setup, course) }
  every n in 0..min(groups * plan_lanes, setup.order.size) {
    0 <= setup.order[n] < setup.plans.size
      and is_blocked(setup.plans[setup.order[n]], setup, course)
  }
}

proof fn one_group_on(lane: PlanLane?, g: Int, setup: Setup, course: [Stretch]) {
  require 0 <= g < setup.groups.size, is_choice_so_far(none, g, setup, course)

  spec (group, order, plans, first) = (setup.groups[g], setup.order, setup.plans, g * plan_lanes)

  require is_first_clear(lane, group, setup.scene, course, simulated_horizon(setup.horizon))

  claim if lane is some(p) {
    first + p < order.size and is_choice(order[first + p], setup, course)
  } else {
    is_choice_so_far(none, g + 1, setup, course)
  }

  prove every n in first..min(first + plan_lanes, order.size) {
    identical(lane_cap(course, group, n - first), cap_of(plans[order[n]], course))
      and is_hopeless(group, n - first, setup.scene, course)
        == is_too_late(plans[order[n]], setup.scene, course)
  }
}
