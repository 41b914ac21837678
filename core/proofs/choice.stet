// What the search knows as it goes, and the lemmas that turn a lane into a choice.

part of choice

spec fn is_group_of(group: Group, g: Int, order: [Int], plans: [BrakingPlan]) -> Bool {
  opaque
  0 <= g and every p in 0..plan_lanes {
    if order.get(g * plan_lanes + p) is some(at) {
      not has_plan(group.spare, p) and 0 <= at < plans.size and group.has(p, plans[at])
    } else {
      has_plan(group.spare, p)
    }
  }
}

// Whether a lane has no plan, or one that doesn't brake before a contact.
spec fn is_hopeless(group: Group, p: PlanLane, scene: Scene, course: [Stretch]) -> Bool {
  has_plan(group.spare, p) or any track in 0..scene.ids.size {
    has_contact(scene, track, course) and contact_begins(scene, track, course) <= group.onset[p]
  }
}

spec fn is_out(group: Group, p: PlanLane, scene: Scene, course: [Stretch], horizon: F32) -> Bool {
  is_hopeless(group, p, scene, course)
    or runs_into_threat(scene, course, lane_cap(course, group, p), horizon)
    or not touches_nothing(scene, course, lane_cap(course, group, p), horizon)
}

// Whether each hopeless lane has a bit, and each lane that has one is out.
spec fn are_ruled_out(
  ruled_out: u8,
  group: Group,
  scene: Scene,
  course: [Stretch],
  horizon: F32,
) -> Bool {
  every p in 0..plan_lanes {
    if has_plan(ruled_out, p) {
      is_out(group, p, scene, course, horizon)
    } else {
      not is_hopeless(group, p, scene, course)
    }
  }
}

// Whether each lane that runs into the threat has a bit.
spec fn rules_out_threat(
  ruled_out: u8,
  group: Group,
  scene: Scene,
  course: [Stretch],
  horizon: F32,
) -> Bool {
  every p in 0..plan_lanes {
    has_plan(ruled_out, p)
      or not runs_into_threat(scene, course, lane_cap(course, group, p), horizon)
  }
}

spec fn is_first_clear(
  lane: PlanLane?,
  group: Group,
  scene: Scene,
  course: [Stretch],
  horizon: F32,
) -> Bool {
  (every p in 0..(lane else plan_lanes) { is_out(group, p, scene, course, horizon) })
    and if lane is some(p) { not is_out(group, p, scene, course, horizon) } else { true }
}

// Whether a plan is chosen, or else the first few in the order are all blocked.
spec fn is_choice_so_far(
  chosen: Int?,
  tried: Int,
  order: [Int],
  plans: [BrakingPlan],
  scene: Scene,
  course: [Stretch],
  horizon: Duration,
) -> Bool {
  if chosen is not none { return is_choice(chosen, plans, scene, course, horizon) }
  every n in 0..min(tried, order.size) {
    0 <= order[n] < plans.size and is_blocked(plans[order[n]], scene, course, horizon)
  }
}

proof fn one_group_on(
  lane: PlanLane?,
  group: Group,
  g: Int,
  order: [Int],
  plans: [BrakingPlan],
  scene: Scene,
  course: [Stretch],
  horizon: Duration,
) {
  require is_order_of(order, plans), is_group_of(group, g, order, plans), 0 <= g
  require is_choice_so_far(none, g * plan_lanes, order, plans, scene, course, horizon)
  require is_first_clear(lane, group, scene, course, simulated_horizon(horizon))
  claim if lane is some(p) {
    g * plan_lanes + p < order.size
      and is_choice(order[g * plan_lanes + p], plans, scene, course, horizon)
  } else {
    is_choice_so_far(none, (g + 1) * plan_lanes, order, plans, scene, course, horizon)
  }

  spec first = g * plan_lanes
  prove every n in first..min(first + plan_lanes, order.size) {
    identical(lane_cap(course, group, n - first), cap_of(plans[order[n]], course))
      and is_hopeless(group, n - first, scene, course)
        == is_too_late(plans[order[n]], scene, course)
  }

  prove every n in 0..min(first + (lane else plan_lanes), order.size) {
    is_blocked(plans[order[n]], scene, course, horizon)
  }
}
