// The shuttle and all the valid tracks, ready to be tried against any number of paths.

import masks
import ./geometry { Vector }
import ./blocks { Block, pack, slide_along }
import ./rows { lanes }
import ./margins { Settings, enlarge }
import ./paths { Leg, Shuttle, drift, envelope }
import ./block_sweep as sweep
import ./tracks { Track }

// `half_size` is the shuttle's, and `ids` has the identifier of each lane that's in use.
pub type Scene { half_size: Vector, ids: List<u64>, pub readonly blocks: List<Block> }

// The tracks have to be valid.
pub fn Scene.new(shuttle: Shuttle, tracks: [Track], settings: Settings) -> Scene {
  hazards = tracks.map(track => enlarge(track, settings, shuttle.center))
  half_size = Vector { x: shuttle.length / 2.0, y: shuttle.width / 2.0 }
  Scene { half_size, ids: tracks.map(track => track.id), blocks: pack(hazards) }
}

// Keeps just the objects that could touch the shuttle somewhere on a path, whenever it got there.
// They're packed together again, since a block costs the same however few lanes it uses. The
// shuttle grows by the path's drift.
pub fn Scene.near(self, legs: [Leg]) -> Scene {
  padding = drift(legs)
  half_size = @half_size + Vector { x: padding, y: padding }
  around = envelope(legs, half_size)
  slide = slide_along(around.leg, around.half_size)
  var ids = List<u64>(), blocks = List<Block>()
  for b, block in @blocks {
    var left = u64(sweep.touching_lanes(block, slide))
    while left != 0 {
      k = masks.first_set_bit(left)
      left = masks.clear_first_set_bit(left)
      if ids.size % lanes == 0 { blocks.push(Block {}) }
      blocks[ids.size / lanes].copy_lane(ids.size % lanes, block, k)
      ids.push(@ids[b * lanes + k])
    }
  }

  Scene { half_size, ids, blocks }
}

// Whether nothing touches the shuttle.
pub fn Scene.is_clear(self, legs: [Leg]) -> Bool {
  slides = legs.map(leg => slide_along(leg, @half_size))
  not @blocks.any(block => sweep.any_touches(block, slides))
}
