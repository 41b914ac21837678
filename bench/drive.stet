// Times the package on a drive through a busy town center, with one call for each frame.
// Time an optimized build. Its arguments are the numbers of frames, tracks and paths, and then
// `advise` to time that call instead of `assess`.

import contact { AdviceReport, Report, advise, assess }
import random
import ../tests/town { frame, plans, settings }

// What the answers were, so that two builds can be compared.
data Tally {
  contacts: Int = 0,
  contact_time: Duration = 0s,
  free_paths: Int = 0,
  invalid_tracks: Int = 0,
  chosen: List<Int>,  // How often each plan was chosen.
  none_clear: Int = 0,
}

fn Tally.add(edit self, report: Report) {
  @invalid_tracks += report.invalid.size
  for path in report.paths {
    @contacts += path.contacts.size
    for found in path.contacts { @contact_time += found.ends - found.begins }
    @free_paths += Int(path.threat() is none)
    match path.braking {
      :clear(at) | :clear_of_valid_tracks(at) => @chosen[at] += 1
      :none_clear => @none_clear += 1
    }
  }
}

// The same for what `advise` adds.
data AdviceTally {
  hits: Int = 0,
  hit_time: Duration = 0s,
  from_behind: Int = 0,
  strike_speed: F64 = 0.0,
  advised: List<Int>,  // How often each plan was advised.
}

fn AdviceTally.add(edit self, report: AdviceReport) {
  for path in report.paths {
    if path.advice.plan() is some(at) { @advised[at] += 1 }
    for outcome in path.outcomes {
      @hits += outcome.hits.size
      for hit in outcome.hits {
        @hit_time += hit.time
        @from_behind += Int(hit.is_from_behind)
        @strike_speed += hit.strike_speed
      }
    }
  }
}

fn argument(at: Int, usual: Int) -> Int { Env.args().get(at)?.to_int() else usual }

fn main() {
  (frames, track_count, path_count) = (argument(0, 10_000), argument(1, 300), argument(2, 200))
  var rng = random.new(1), tally = Tally { chosen: List.filled(plans.size, 0) }
  var advice_tally = AdviceTally { advised: List.filled(plans.size, 0) }, times = List<Duration>()
  wants_advice = Env.args().get(3) is some(call) and call == "advise"
  for number in 0..frames {
    now = frame(edit rng, number, track_count, path_count)
    start = Clock.monotonic()
    if wants_advice {
      report = advise(now.shuttle, now.tracks, now.paths, plans, settings)
      times.push(Clock.monotonic() - start)
      tally.add(Report { paths: report.paths.map(path => path.report), invalid: report.invalid })
      advice_tally.add(report)
    } else {
      report = assess(now.shuttle, now.tracks, now.paths, plans, settings)
      times.push(Clock.monotonic() - start)
      tally.add(report)
    }
  }

  Console.print("{tally}")
  if wants_advice { Console.print("{advice_tally}") }
  times.sort()
  mean = F64(times.sum(time => time.micros())) / F64(frames)
  (median, slow) = (times[frames / 2].micros(), times[frames * 99 / 100].micros())
  Log.line("a call takes {mean.to_fixed(1)} us (median {median}, 99th percentile {slow})")
}
