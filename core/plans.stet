// The caller's braking plans: which are valid, which is gentler, and how they're put in lanes.

import masks
import ./course { Micros }
import ./geometry { is_amount }

// After `delay`, the shuttle's speed is capped at what it was then, and the cap falls by
// `deceleration` each second until the shuttle stands still. It keeps to its path, and goes slower
// than the cap wherever the path does.
pub data BrakingPlan { deceleration: F64, delay: Duration }

pub fn BrakingPlan.is_valid(self) -> Bool { is_amount(@deceleration) and @delay >= 0s }

pub spec fn is_valid_plan(plan: BrakingPlan) -> Bool {
  0.0 <= plan.deceleration <= 1e9 and plan.delay >= 0s
}

spec fn is_gentler(a: BrakingPlan, b: BrakingPlan) -> Bool {
  a.deceleration < b.deceleration or (a.deceleration == b.deceleration and a.delay > b.delay)
}

// Of two plans that are equally gentle, the first listed is preferred.
pub spec fn is_preferred(plans: [BrakingPlan], a: Int, b: Int) -> Bool {
  require 0 <= a < plans.size, 0 <= b < plans.size

  is_gentler(plans[a], plans[b]) or (not is_gentler(plans[b], plans[a]) and a < b)
}

pub spec fn is_order_of(order: [Int], plans: [BrakingPlan]) -> Bool {
  order.size == plans.size
    and (every at in order { 0 <= at < plans.size and is_valid_plan(plans[at]) })
    and (every at in 0..plans.size { order.has(at) })
    and every later in 0..order.size {
      every earlier in 0..later { is_preferred(plans, order[earlier], order[later]) }
    }
}

// Returns the plans' positions, gentlest first: by the least deceleration, then by the longest
// delay, and then as they were listed.
pub fn gentlest_first(plans: [BrakingPlan]) -> List<Int> {
  claim result.size == plans.size
  claim every at in result { 0 <= at < plans.size }
  claim every at in 0..plans.size { result.has(at) }
  claim every later in 0..result.size {
    every earlier in 0..later { not is_gentler(plans[result[later]], plans[result[earlier]]) }
  }

  claim if every plan in plans { is_valid_plan(plan) } { is_order_of(result, plans) }

  var order = List.filled_by(plans.size, at => at)
  order.sort_by(at => (plans[at].deceleration, -plans[at].delay))
  order
}

pub const plan_lanes = 8

pub type PlanLane = Int where 0 <= it < plan_lanes

// Up to eight plans, side by side. The lanes after the last plan repeat it.
pub data Group {
  onset: [Micros; plan_lanes] = [0; plan_lanes],
  deceleration: [F64; plan_lanes] = [0.0; plan_lanes],
  spare: u8 = 0,  // A bit for each of those lanes.
}

pub inline fn has_plan(mask: u8, plan: PlanLane) -> Bool { (mask >> plan) & 1 == 1 }

pub inline fn with_plans(mask: u8, more: u8) -> u8 {
  claim every p in 0..plan_lanes {
    has_plan(result, p) == (has_plan(mask, p) or has_plan(more, p))
  }

  mask | more
}

pub spec fn Group.has(self, lane: PlanLane, plan: BrakingPlan) -> Bool {
  @onset[lane] == plan.delay.micros() and identical(@deceleration[lane], plan.deceleration.abs())
}

fn Group.new(plans: [BrakingPlan], positions: [Int]) -> Group {
  require 1 <= positions.size <= plan_lanes
  proved require every at in positions { 0 <= at < plans.size }
  claim every p in 0..plan_lanes {
    has_plan(result.spare, p) == (p >= positions.size)
      and (p >= positions.size or result.has(p, plans[positions[p]]))
  }

  var group = Group { spare: u8.wrap(0xff << positions.size) }
  for p in 0..plan_lanes {
    plan = plans[positions[min(p, positions.size - 1)]]

    // A deceleration of -0 is valid, but dividing by it would put the stop in the endless past.
    (group.onset[p], group.deceleration[p]) = (plan.delay.micros(), plan.deceleration.abs())
  }

  group
}

pub spec fn is_group_of(group: Group, g: Int, order: [Int], plans: [BrakingPlan]) -> Bool {
  opaque
  0 <= g and every p in 0..plan_lanes {
    if order.get(g * plan_lanes + p) is some(at) {
      not has_plan(group.spare, p) and 0 <= at < plans.size and group.has(p, plans[at])
    } else {
      has_plan(group.spare, p)
    }
  }
}

pub spec fn are_groups_of(groups: [Group], order: [Int], plans: [BrakingPlan]) -> Bool {
  groups.size == (order.size + plan_lanes - 1) / plan_lanes
    and every g, group in groups { is_group_of(group, g, order, plans) }
}

// Puts the plans in lanes, in some order.
pub fn groups_of(plans: [BrakingPlan], order: [Int]) -> List<Group> {
  proved require every at in order { 0 <= at < plans.size }
  claim are_groups_of(result, order, plans)

  var groups = List<Group>()
  for g in 0..order.size.ceil_div(plan_lanes) {
    invariant groups.size == g and every h, group in groups { is_group_of(group, h, order, plans) }

    groups.push(Group(plans, order[g * plan_lanes..].first_items(plan_lanes)))
  }

  groups
}

// Returns a bit for each lane that's spare, or whose plan doesn't brake before a contact begins.
pub inline fn Group.hopeless(self, contact_begins: Int) -> u8 {
  claim every p in 0..plan_lanes {
    has_plan(result, p) == (has_plan(@spare, p) or contact_begins <= @onset[p])
  }

  @spare | u8.wrap(masks.bitmask_x16(p => contact_begins <= @onset[p % plan_lanes]))
}
