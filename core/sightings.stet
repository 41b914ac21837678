// Collects the first touch of each track under one plan.

import ./journey { Sighting }

pub data Sighted { track: Size, sighting: Sighting }

pub type Sightings { pub readonly list: List<Sighted> = [], is_sighted: List<Bool> = [] }

pub fn Sightings.new() -> Sightings { Sightings {} }

pub inline fn Sightings.reset(edit self, track_count: Size) {
  @list.clear()
  @is_sighted.clear()
  @is_sighted.grow_to(track_count, false)
}

pub inline fn Sightings.has(self, track: Size) -> Bool { @is_sighted[track] }

pub inline fn Sightings.add(edit self, track: Size, sighting: Sighting) {
  @is_sighted[track] = true
  @list.push(Sighted { track, sighting })
}
