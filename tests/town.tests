import contact { advise, assess }
import random
import ./compare { contacts_match, hits_match, plan_matches }
import ./scenarios { Scenario }

test "a frame in town matches the plain version on every path" {
  var rng = random.new(1)
  now = frame(edit rng, each(0, 110, 330), path_count: 6)
  report = assess(now.shuttle, now.tracks, now.paths, plans, settings)
  expect report.invalid.is_empty()
  for p, path in now.paths {
    scenario = Scenario { shuttle: now.shuttle, tracks: now.tracks, path, settings }
    expect contacts_match(scenario, report.paths[p].contacts)
  }
}

test "the town has free paths, paths that need a firm plan, and paths with no clear plan" {
  var rng = random.new(1)
  reports = List
    .filled_by(12, n => frame(edit rng, 40 * n, path_count: 10))
    .flat_map(now => assess(now.shuttle, now.tracks, now.paths, plans, settings).paths)

  expect reports.any(path => path.threat() is none)
  expect reports.any(path => path.braking is :clear(at) and plans[at].deceleration > 3.0)
  expect reports.any(path => path.braking is :none_clear)
}

test "in town, the chosen plan is clear in the plain version, and the gentler ones aren't" {
  var rng = random.new(2)
  now = frame(edit rng, each(0, 60, 110, 330), path_count: 5)
  report = assess(now.shuttle, now.tracks, now.paths, plans, settings)
  for p, path in now.paths {
    scenario = Scenario { shuttle: now.shuttle, tracks: now.tracks, path, settings }
    for at, plan in plans {
      is_chosen = report.paths[p].braking == :clear(at)
      expect plan_matches(scenario, plan, is_chosen)
      if is_chosen { break }
    }
  }
}

test "a path's answer doesn't depend on the other paths" {
  var rng = random.new(3)
  now = frame(edit rng, each(0, 110), path_count: 40)
  report = assess(now.shuttle, now.tracks, now.paths, plans, settings)
  for p, path in now.paths {
    expect assess(now.shuttle, now.tracks, [path], plans, settings).paths == [report.paths[p]]
  }
}

test "paths that are shared among threads come back in order" {
  var rng = random.new(4)
  now = frame(edit rng, 0, track_count: 60, path_count: each(64, 65, 131))
  report = assess(now.shuttle, now.tracks, now.paths, plans, settings)
  expect report.paths
    == now.paths.flat_map(path => assess(now.shuttle, now.tracks, [path], plans, settings).paths)
}

test "in town, each plan's hits match the plain version" {
  var rng = random.new(5)
  now = frame(edit rng, each(0, 110, 330), track_count: 150, path_count: 2)
  advised = advise(now.shuttle, now.tracks, now.paths, plans, settings)
  for p, path in now.paths {
    scenario = Scenario { shuttle: now.shuttle, tracks: now.tracks, path, settings }
    for at, plan in plans {
      expect hits_match(scenario, plan, advised.paths[p].outcomes[at].hits)
    }
  }
}

test "advise returns all that assess does, and each path's advice is the same alone" {
  var rng = random.new(6)
  now = frame(edit rng, each(0, 110), track_count: 60, path_count: each(40, 131))
  advised = advise(now.shuttle, now.tracks, now.paths, plans, settings).paths
  expect advised.map(path => path.report)
    == assess(now.shuttle, now.tracks, now.paths, plans, settings).paths
  expect advised
    == now.paths.flat_map(path => advise(now.shuttle, now.tracks, [path], plans, settings).paths)
}
