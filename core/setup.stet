// What every path in one call is tried against. It's made once, and all the threads read it.

import ./margins { Settings }
import ./paths { Shuttle }
import ./plans {
  BrakingPlan, Group, are_groups_of, gentlest_first, groups_of, is_order_of, is_valid_plan,
}
import ./scene { Scene, is_scene_of }
import ./tracks { Track, invalid_ids, valid_tracks }

pub type Setup {
  pub readonly scene: Scene,
  pub readonly has_invalid_tracks: Bool,
  pub readonly horizon: Duration,
  pub readonly plans: [BrakingPlan],
  pub readonly order: List<Int>,     // The plans' positions, gentlest first.
  pub readonly groups: List<Group>,  // The plans in that order, eight at a time.
}
  claim @horizon >= 0s and every plan in @plans { is_valid_plan(plan) }
  claim is_order_of(@order, @plans) and are_groups_of(@groups, @order, @plans)

pub fn Setup.new(
  take scene: Scene,
  has_invalid_tracks: Bool,
  horizon: Duration,
  plans: [BrakingPlan],
) -> Setup {
  proved require horizon >= 0s, every plan in plans { is_valid_plan(plan) }
  claim identical(result.scene, scene) and result.has_invalid_tracks == has_invalid_tracks
  claim result.horizon == horizon and identical(result.plans, plans)

  order = gentlest_first(plans)
  groups = groups_of(plans, order)
  Setup { scene, has_invalid_tracks, horizon, plans, order, groups }
}

// Whether it has the caller's shuttle, plans and horizon, and just the valid tracks.
pub spec fn Setup.is_of(
  self,
  shuttle: Shuttle,
  tracks: [Track],
  plans: [BrakingPlan],
  settings: Settings,
) -> Bool {
  is_scene_of(@scene, shuttle, valid_tracks(tracks, settings.clock_allowance), settings)
    and @has_invalid_tracks == (invalid_ids(tracks, settings.clock_allowance).size > 0)
    and @horizon == settings.horizon
    and identical(@plans, plans)
}
