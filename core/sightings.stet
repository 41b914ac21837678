// Collects the first touch of each track under one plan.

import ./journey { Sighting }

pub data Sighted { track: Size, sighting: Sighting }

pub type Sightings { pub readonly list: List<Sighted> = [], is_sighted: List<Bool> = [] }
  claim every n, found in @list {
    found.track < @is_sighted.size
      and @is_sighted[found.track]
      and every m in 0..n { @list[m].track != found.track }
  }
  claim every track, is_sighted in @is_sighted {
    if is_sighted {
      any found in @list { found.track == track }
    }
  }

pub spec fn Sightings.track_count(self) -> Int { @is_sighted.size }

pub fn Sightings.new() -> Sightings { Sightings {} }

pub inline fn Sightings.reset(edit self, track_count: Size) {
  claim @track_count() == track_count and @list.is_empty()
  claim every track in 0..track_count { not @has(track) }

  @list.clear()
  @is_sighted.clear()
  @is_sighted.grow_to(track_count, false)
}

pub inline fn Sightings.has(self, track: Size) -> Bool {
  proved require track < @track_count()

  @is_sighted[track]
}

pub inline fn Sightings.add(edit self, track: Size, sighting: Sighting) {
  proved require track < @track_count(), not @has(track)
  claim @track_count() == (old self).track_count() and @list.size == old @list.size + 1
  claim (old @list).is_prefix_of(@list)
    and identical(@list[old @list.size], Sighted { track, sighting })
  claim every other in 0..@track_count() {
    @has(other) == (other == track or (old self).has(other))
  }

  @is_sighted[track] = true
  @list.push(Sighted { track, sighting })
}
