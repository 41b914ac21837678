// Packs hazards and legs into the F32 form that the vector loops read.
//
// Rounding mustn't hide a contact, so each box is padded here by more than all the rounding that
// its numbers will meet, both in being packed and in sweep.stet.

import ./geometry { Vector }
import ./margins { Hazard }
import ./rows { Lane, Row, lanes }
import ./sweep { MovingBox }

// A gap between two boxes goes through about 14 roundings, each of up to 2^-24 of the distances
// that it's made from. This allows for 32.
const padding_per_meter = 1.0 / 524_288.0
const least_padding = 1e-6

// No box can reach this far, so that's where a block keeps the lanes that it doesn't use.
const nowhere: F32 = 1e30

// Sixteen hazards, side by side.
pub data Block {
  x: Row = [nowhere; lanes],
  y: Row = [0.0; lanes],
  facing_x: Row = [1.0; lanes],
  facing_y: Row = [0.0; lanes],
  velocity_x: Row = [0.0; lanes],
  velocity_y: Row = [0.0; lanes],
  half_length: Row = [0.0; lanes],
  half_width: Row = [0.0; lanes],
  length_growth: Row = [0.0; lanes],
  width_growth: Row = [0.0; lanes],
}

fn extent(v: Vector) -> F64 { v.x.abs() + v.y.abs() }

// Hazard number n goes in lane `n % lanes` of block `n / lanes`.
pub fn pack(hazards: [Hazard]) -> List<Block> {
  var blocks = List.filled(hazards.size.ceil_div(lanes), Block {})
  for n, hazard in hazards {
    padding = least_padding + padding_per_meter * (extent(hazard.center) + extent(hazard.half_size))
    padding_growth = padding_per_meter * (extent(hazard.velocity) + extent(hazard.growth))

    edit block = blocks[n / lanes]
    k = n % lanes
    block.x[k] = F32(hazard.center.x)
    block.y[k] = F32(hazard.center.y)
    block.facing_x[k] = F32(hazard.facing.x)
    block.facing_y[k] = F32(hazard.facing.y)
    block.velocity_x[k] = F32(hazard.velocity.x)
    block.velocity_y[k] = F32(hazard.velocity.y)
    block.half_length[k] = F32(hazard.half_size.x + padding)
    block.half_width[k] = F32(hazard.half_size.y + padding)
    block.length_growth[k] = F32(hazard.growth.x + padding_growth)
    block.width_growth[k] = F32(hazard.growth.y + padding_growth)
  }

  blocks
}

pub inline fn Block.box(self, k: Lane) -> MovingBox {
  MovingBox {
    x: @x[k],
    y: @y[k],
    facing_x: @facing_x[k],
    facing_y: @facing_y[k],
    velocity_x: @velocity_x[k],
    velocity_y: @velocity_y[k],
    half_length: @half_length[k],
    half_width: @half_width[k],
    length_growth: @length_growth[k],
    width_growth: @width_growth[k],
  }
}

pub inline fn Block.copy_lane(edit self, to: Size, other: Block, from: Size) {
  require to < lanes, from < lanes

  @x[to] = other.x[from]
  @y[to] = other.y[from]
  @facing_x[to] = other.facing_x[from]
  @facing_y[to] = other.facing_y[from]
  @velocity_x[to] = other.velocity_x[from]
  @velocity_y[to] = other.velocity_y[from]
  @half_length[to] = other.half_length[from]
  @half_width[to] = other.half_width[from]
  @length_growth[to] = other.length_growth[from]
  @width_growth[to] = other.width_growth[from]
}
