// Times the package on a drive through a busy town center, with one call for each frame.
// Time an optimized build. Its arguments are the numbers of frames, tracks and paths.

import contact { Report, assess }
import random
import ../tests/town { frame, plans, settings }

// What the answers were, so that two builds can be compared.
data Tally {
  contacts: Int = 0,
  contact_time: Duration = 0s,
  free_paths: Int = 0,
  invalid_tracks: Int = 0,
  chosen: List<Int>,  // How often each plan was chosen.
  none_clear: Int = 0,
}

fn Tally.add(edit self, report: Report) {
  @invalid_tracks += report.invalid.size
  for path in report.paths {
    @contacts += path.contacts.size
    for found in path.contacts { @contact_time += found.ends - found.begins }
    @free_paths += Int(path.threat() is none)
    match path.braking {
      :clear(at) | :clear_of_valid_tracks(at) => @chosen[at] += 1
      :none_clear => @none_clear += 1
    }
  }
}

fn argument(at: Int, usual: Int) -> Int { Env.args().get(at)?.to_int() else usual }

fn main() {
  (frames, track_count, path_count) = (argument(0, 10_000), argument(1, 300), argument(2, 200))
  var rng = random.new(1), tally = Tally { chosen: List.filled(plans.size, 0) }
  var times = List<Duration>()
  for number in 0..frames {
    now = frame(edit rng, number, track_count, path_count)
    start = Clock.monotonic()
    report = assess(now.shuttle, now.tracks, now.paths, plans, settings)
    times.push(Clock.monotonic() - start)
    tally.add(report)
  }

  Console.print("{tally}")
  times.sort()
  mean = F64(times.sum(time => time.micros())) / F64(frames)
  (median, slow) = (times[frames / 2].micros(), times[frames * 99 / 100].micros())
  Log.line("a call takes {mean.to_fixed(1)} us (median {median}, 99th percentile {slow})")
}
