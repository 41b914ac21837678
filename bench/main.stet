// Times the package on a street, beside the plain version. Time an optimized build.

import contact { assess }
import random
import extra/timing
import ../tests/plain { contact_times }
import ../tests/street { plans, settings, shuttle }

fn main() {
  for (track_count, path_count) in [(32, 16), (256, 64), (2048, 64)] {
    var rng = random.new(1)
    paths = street.paths(edit rng, path_count)
    frames = timing.inputs(List.filled_by(4, _ => street.tracks(edit rng, track_count)))
    report = timing.run(timing.Options { rounds: 10 }, (edit bench) => {
      if track_count <= 256 {
        bench.time("plain contacts", frames, tracks => paths.map(path => {
          tracks.filter_map(track => contact_times(shuttle, path, track, settings))
        }))
      }

      bench.time("contacts", frames, tracks => assess(shuttle, tracks, paths, [], settings))
      bench.time("with braking", frames, tracks => assess(shuttle, tracks, paths, plans, settings))
    })

    Console.print("{track_count} tracks, {path_count} paths of 50 moves, {plans.size} plans")
    Console.print(report.text())
  }
}
