// The lemmas that show that each box gets the padding that the vector loops need.

part of scene

spec fn Block.is_finished(self, before: Block, headings: WideRow) -> Bool {
  every k in 0..lanes {
    identical(
      @box(k),
      padded(MovingBox {
        ..before.box(k),
        facing_x: facing_of(headings[k]).0,
        facing_y: facing_of(headings[k]).1,
      }),
    )
  }
}

pub spec fn exact_box(hazard: Hazard, facing: Vector) -> ExactBox {
  ExactBox {
    center: hazard.center,
    facing,
    velocity: hazard.velocity,
    half_size: hazard.half_size,
    growth: hazard.growth,
  }
}

pub proof fn a_box_is_padded(hazard: Hazard, facing: Vector) {
  require exact_box(hazard, facing).is_ordinary()
  require is_facing(facing_of(hazard.heading).0, facing_of(hazard.heading).1, facing)
  claim box_of(hazard).pads(exact_box(hazard, facing))

  sizes_are_padded(hazard.center, hazard.half_size)
  growths_are_padded(hazard.velocity, hazard.growth)
}

proof fn sizes_are_padded(center: Vector, size: Vector) {
  require center.x.abs() <= 1e5, center.y.abs() <= 1e5, 0.0 <= size.x <= 1e5, 0.0 <= size.y <= 1e5

  spec padding = (F32(center.x).abs() + F32(center.y).abs() + F32(size.x) + F32(size.y)).mul_add(
    padding_per_meter, least_padding,
  )
  spec needed = 29.0 * ulp * (taxi(center) + size.x + size.y) + 9e-7
  claim F64(F32(size.x) + padding) >= size.x + needed
    and F64(F32(size.y) + padding) >= size.y + needed
  claim 0.0 <= F32(size.x) + padding <= 1.1e5 and 0.0 <= F32(size.y) + padding <= 1.1e5

  sum_is_close(center, size)
}

proof fn growths_are_padded(velocity: Vector, growth: Vector) {
  require velocity.x.abs() <= 1e3,
    velocity.y.abs() <= 1e3,
    0.0 <= growth.x <= 1e3,
    0.0 <= growth.y <= 1e3

  spec padding = (F32(velocity.x).abs() + F32(velocity.y).abs() + F32(growth.x) + F32(growth.y))
    * padding_per_meter
  spec needed = 31.9 * ulp * taxi(velocity) + 29.0 * ulp * (growth.x + growth.y) - 1e-20
  claim F64(F32(growth.x) + padding) >= growth.x + needed
    and F64(F32(growth.y) + padding) >= growth.y + needed
  claim 0.0 <= F32(growth.x) + padding <= 1.1e3 and 0.0 <= F32(growth.y) + padding <= 1.1e3

  sum_is_close(velocity, growth)
}

pub proof fn the_shuttle_is_padded(size: HalfSize, exact: Vector, travel: F32, exact_travel: F64) {
  require 0.0 <= exact.x <= 1e5,
    0.0 <= exact.y <= 1e5,
    0.0 <= exact_travel <= 2e5,
    0.0 <= travel <= 3e5
  require identical(size.length, F32(exact.x)),
    identical(size.width, F32(exact.y)),
    F64(travel) >= 0.999 * exact_travel - 1e-20

  spec padding = shuttle_padding(size, travel)
  claim pads_shuttle(size.length + padding, size.width + padding, exact, exact_travel)
}

proof fn sum_is_close(a: Vector, b: Vector) {
  require a.x.abs() <= 1e5, a.y.abs() <= 1e5, 0.0 <= b.x <= 1e5, 0.0 <= b.y <= 1e5
  claim F64(F32(a.x).abs() + F32(a.y).abs() + F32(b.x) + F32(b.y))
    >= 0.99999 * (taxi(a) + b.x + b.y) - 1e-35

  prove F64(F32(a.x).abs()) >= 0.9999999 * a.x.abs() - 1e-40
  prove F64(F32(a.y).abs()) >= 0.9999999 * a.y.abs() - 1e-40
}

pub spec fn direction(heading: F64) -> Vector { Vector { x: heading.cos(), y: heading.sin() } }

pub spec fn true_box(track: Track, shuttle: Shuttle, settings: Settings) -> ExactBox {
  exact_box(enlarge(track, settings, shuttle.center), direction(track.heading))
}

// Whether a track's enlarged box overlaps the shuttle now, in F64, and the proof covers it: the
// sizes are ordinary, and the two F32 facings are as accurate as the tests find them to be.
pub spec fn really_overlaps(track: Track, shuttle: Shuttle, settings: Settings) -> Bool {
  opaque
  (box, facing) = (true_box(track, shuttle, settings), direction(shuttle.heading))
  now = standing_still(facing, Vector { x: shuttle.length / 2.0, y: shuttle.width / 2.0 })
  really_touch(box, now, 0.0)
    and box.is_ordinary()
    and now.is_ordinary()
    and is_facing(facing_of(track.heading).0, facing_of(track.heading).1, box.facing)
    and is_facing(F32(facing.x), F32(facing.y), facing)
}

pub proof fn an_overlap_is_listed(
  scene: Scene,
  shuttle: Shuttle,
  tracks: [Track],
  settings: Settings,
  n: Size,
) {
  require is_scene_of(scene, shuttle, tracks, settings),
    n < tracks.size,
    really_overlaps(tracks[n], shuttle, settings)
  claim scene.overlapping.has(n) and scene.ids[n] == tracks[n].id

  spec half_size = Vector { x: shuttle.length / 2.0, y: shuttle.width / 2.0 }
  spec hazard = enlarge(tracks[n], settings, shuttle.center)
  a_box_is_padded(hazard, direction(tracks[n].heading))
  the_shuttle_is_padded(scene.size, half_size, 0.0, 0.0)
  may_touch_finds_every_overlap(
    box_of(hazard),
    true_box(tracks[n], shuttle, settings),
    standing(scene.size, scene.facing_x, scene.facing_y),
    direction(shuttle.heading),
    half_size,
  )
}
