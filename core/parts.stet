// Shares a call's paths among the cores in parts, and puts their answers back in order.

import parallel
import ./course { BadPath }
import ./paths { Path }
import ./sizes { even_cuts }
import ./survey { is_answer }

// What one of the two calls does with its paths.
pub trait Job {
  type Answer: Owned  // What it says of one path.
  type Part: Owned    // What it has found for several.

  // This runs on any thread. It returns none if some path is bad.
  work_on(self, paths: [Path]) -> Self.Part? uses nothing

  // This runs on the caller's thread, and adds a part's answers to the list.
  collect(self, take part: Self.Part, edit answers: List<Self.Answer>) uses nothing

  spec accepts(self, path: Path) -> Bool
  spec is_answer(self, answer: Self.Answer, path: Path) -> Bool
}

// Each part has to find its own way around the scene, so a much smaller one wouldn't be worth
// waking a thread for.
const most_paths_in_part = 64

pub fn answers_for<J: Job>(job: J, paths: [Path]) -> List<J.Answer> fails BadPath {
  claim succeeds == every path in paths { job.accepts(path) }
  claim if succeeds { result.size == paths.size }
  claim if succeeds {
    every p, answer in result { job.is_answer(answer, paths[p]) }
  }

  cuts = even_cuts(paths.size, most_paths_in_part)
  parts = parallel.filled_by(cuts.size - 1, n => job.work_on(paths[cuts[n]..cuts[n + 1]]))

  // Each part is freed as soon as it's collected.
  var answers = List<J.Answer>()
  answers.reserve_exact(paths.size)
  for n, part in take parts {
    invariant answers.size == cuts[n]
    invariant every p, answer in answers {
      job.accepts(paths[p]) and job.is_answer(answer, paths[p])
    }

    job.collect(part else fail BadPath {}, edit answers)
  }

  answers
}
