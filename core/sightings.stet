// Collects the first touch of each track under one plan.

import ./course { Micros }

// When the vector loops find a touch. A leg is known by its planned start.
pub type RoughTime =
  | as_planned(Micros)
  | on_entering(Micros)  // The box is there as the shuttle gets to this leg.
  | on_leg(Micros, F64)  // It's later on this leg, at this many seconds from now.

// A track's first touch under one plan, which will become a hit. `track` is its number in the
// scene.
pub data Sighting { track: Size, when: RoughTime }

// The same, once the journey has given it a time in microseconds.
pub data TimedSighting { time: Micros, track: Size }

pub type Sightings { pub readonly list: List<Sighting> = [], is_sighted: List<Bool> = [] }
  claim every n, found in @list {
    found.track < @is_sighted.size
      and @is_sighted[found.track]
      and every m in 0..n { @list[m].track != found.track }
  }
  claim every track, is_sighted in @is_sighted {
    if is_sighted {
      any found in @list { found.track == track }
    }
  }

pub spec fn Sightings.track_count(self) -> Int { @is_sighted.size }

pub fn Sightings.new() -> Sightings { Sightings {} }

pub inline fn Sightings.reset(edit self, track_count: Size) {
  claim @track_count() == track_count and @list.is_empty()
  claim every track in 0..track_count { not @has(track) }

  @list.clear()
  @is_sighted.clear()
  @is_sighted.grow_to(track_count, false)
}

pub inline fn Sightings.has(self, track: Size) -> Bool {
  proved require track < @track_count()

  @is_sighted[track]
}

pub inline fn Sightings.add(edit self, track: Size, when: RoughTime) {
  proved require track < @track_count(), not @has(track)
  claim @track_count() == (old self).track_count() and @list.size == old @list.size + 1
  claim (old @list).is_prefix_of(@list)
    and identical(@list[old @list.size], Sighting { track, when })
  claim every other in 0..@track_count() {
    @has(other) == (other == track or (old self).has(other))
  }

  @is_sighted[track] = true
  @list.push(Sighting { track, when })
}
