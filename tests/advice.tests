// Cases of hits and advice that were worked out by hand.

import contact { BrakingPlan, Hit, Move, Path, Settings, Track, advise }
import math { pi }
import ./answers { advice_for, expect_contact, expect_hits, from_behind, hit }
import ./fixtures { ahead, bare, brake, follower, shuttle, square, walker }

test "only the gentlest plan hits a walker far ahead" {
  path = advice_for([walker])
  expect_hits(path, [[hit(1, 3.53s, 4.47)], [], []])
  expect path.report.braking == :clear(1) and path.advice == :clear(1)
}

test "a car that follows runs into each plan that stops for the walker" {
  path = advice_for([walker, follower])
  expect_hits(path, [[hit(1, 3.53s, 4.47)], [from_behind(2, 4.25s)], [from_behind(2, 3.25s)]])
  expect path.report.braking == :none_clear and path.advice == :struck(1)
}

test "every plan strikes a walker who's too close, forward or in reverse" {
  way = each(1.0, -1.0)
  path = advice_for([square(way * 8.5)], moves: [ahead(way * 8.0)])
  hits = [hit(1, 0.79s, 7.21), hit(1, 0.84s, 6.32), hit(1, 1s, 4.0)].map(one => Hit {
    ..one,
    is_from_behind: way < 0.0,
  })

  expect_hits(path, [[hits[0]], [hits[1]], [hits[2]]])
  expect path.advice == :strikes(2)
}

test "a contact that begins by the time the brakes come on is a hit at that same time" {
  path = advice_for([square(6.5)], [brake(1.0, 1s), brake(4.0, 1s), brake(2.0, 1s)])
  begins = path.report.contacts[0].begins
  expect (begins - 500ms).abs() < 1ms
  expect path.outcomes.all(outcome => outcome.hits == [hit(1, begins, 8.0)])
  expect path.advice == :strikes(1)
}

test "a shuttle that's touched as it waits strikes only if it then drives on" {
  crossing = square(2.25, -3.0, drift: 3.0)
  path = advice_for([crossing], [brake(1.0, 3s), brake(2.0)], [ahead(0.0, 2s), ahead(2.0, 3s)])
  expect_hits(path, [[hit(1, 500ms, 2.0)], [hit(1, 500ms, 0.0)]])
  expect path.advice == :struck(1)
}

test "an overlap is a hit at exactly zero, and from behind only if it keeps up" {
  keeps_up = advice_for([square(-2.0, speed: each(8.0, 9.0))])
  expect keeps_up.outcomes.map(outcome => outcome.hits[0]) == List.filled(3, from_behind(1, 0s))
  expect keeps_up.advice == :struck(0)

  left_behind = advice_for([square(-2.0, speed: each(0.0, 7.99))])
  expect left_behind.outcomes.map(outcome => outcome.hits[0]) == List.filled(3, hit(1, 0s, 8.0))
  expect left_behind.advice == :strikes(2)
}

// With this margin, the post overlaps now, so every plan strikes it at full speed.
const roomy = Settings { ..bare, margin: 0.2 }
const near_post = square(0.0, 1.65, id: 3)
const prompt_and_hard: [BrakingPlan] = [brake(4.0), brake(5.0, 1s)]

test "a hit that no plan can avoid doesn't hide a walker" {
  post_hit = hit(3, 0s, 8.0)
  far = advice_for([square(12.5), near_post], prompt_and_hard, settings: roomy)
  expect_hits(far, [[post_hit], [post_hit, hit(1, 1.24s, 6.78)]])
  expect far.advice == :strikes(0)

  close = advice_for([square(8.5), near_post], prompt_and_hard, settings: roomy)
  expect_hits(close, [[post_hit, hit(1, 0.95s, 4.2)], [post_hit, hit(1, 0.725s, 8.0)]])
  expect close.advice == :strikes(0)
}

test "the third greatest strike speed decides between plans that tie on two" {
  posts: List<Track> = [near_post, square(-1.0, -1.65, id: 4)]
  (plans, on_posts) = ([brake(5.0, 1s), brake(4.0)], [hit(3, 0s, 8.0), hit(4, 0s, 8.0)])
  path = advice_for(posts + [square(12.5)], plans, settings: roomy)
  expect_hits(path, [[on_posts[0], on_posts[1], hit(1, 1.24s, 6.78)], on_posts])
  expect path.advice == :strikes(1)
  expect advice_for(posts, plans, settings: roomy).advice == :strikes(0)
}

test "the hardest braking wins if all strike speeds tie, and being struck counts as no hit" {
  expect advice_for([near_post], prompt_and_hard, settings: roomy).advice == :strikes(1)

  path = advice_for([near_post, follower], [brake(1.0), brake(4.0)], settings: roomy)
  expect_hits(path, [[hit(3, 0s, 8.0)], [hit(3, 0s, 8.0), from_behind(2, 3.23s)]])
  expect path.advice == :strikes(1)
}

test "a tie between strikes goes to the shortest delay, and then the first listed" {
  overlap = square(2.0)
  plans = [brake(1.0), brake(4.0, 2s), brake(4.0, 1s), brake(4.0, 1s), brake(4.0, 3s)]
  expect advice_for([overlap], plans).advice == :strikes(2)
  expect advice_for([overlap], [brake(0.0), brake(-0.0)]).advice == :strikes(0)
  expect advice_for([overlap], [brake(-0.0), brake(0.0)]).advice == :strikes(0)
}

test "a tie between plans that are struck goes to the longest delay, and then the first listed" {
  plans = [brake(4.0, 3s), brake(1.0), brake(1.0, 1s), brake(1.0, 1s), brake(1.0, 500ms)]
  expect advice_for([square(-2.0, speed: 9.0)], plans).advice == :struck(2)
}

test "a clear plan comes before a gentler one that's only struck" {
  // It crosses behind the gentle plan's stop, and well ahead of the firm one's.
  crossing = square(16.0, -15.0, drift: 3.0)
  path = advice_for([crossing], [brake(2.0), brake(4.0)])
  expect_hits(path, [[hit(1, 4.5s, 0.0)], []])
  expect path.advice == :clear(1)
}

test "the lowest strike speed is advised, even if it isn't the hardest braking" {
  path = advice_for([square(8.5)], [brake(9.0, 700ms), brake(4.0), brake(1.0)])
  expect path.advice == :strikes(1) and path.advice.plan() == 1
}

test "a plan's strike speed is that of its worst hit, which needn't be its first" {
  path = advice_for([walker, square(-2.0, speed: 9.0, id: 2)], [brake(1.0), brake(2.0)])
  expect_hits(path, [[from_behind(2, 0s), hit(1, 3.53s, 4.47)], [from_behind(2, 0s)]])
  expect path.outcomes[0].strike_speed() == path.outcomes[0].hits[1].strike_speed
  expect path.advice == :struck(1)
}

test "hits that tie are in the order of their tracks, even with the same identifier" {
  tracks = [square(8.5, id: 5), square(7.5, id: 9), square(8.5, id: 4), square(8.5, id: 5)]
  for outcome in advice_for(tracks).outcomes {
    expect outcome.hits.map(one => one.id) == [9, 5, 4, 5]
  }
}

test "a plan that runs into a cyclist who has brushed past from behind isn't just struck" {
  cyclist = square(-3.0, 1.4, speed: 4.0)
  moves = [ahead(8.0, 250ms), ahead(1.0, 2750ms), ahead(8.0, 2s)]
  path = advice_for([cyclist], [brake(0.5), brake(4.0)], moves)
  expect_hits(path, [[from_behind(1, 0.75s, 6.5)], [from_behind(1, 0.74s)]])
  expect path.advice == :struck(1)
}

test "a shuttle that's touched from behind as it waits strikes if the box gets level first" {
  (track, late) = (square(-3.0, speed: 1.0), [brake(1.0, 5s)])
  prompt = advice_for([track], late, [ahead(0.0, 1s), ahead(4.0, 4s)])
  expect_hits(prompt, [[from_behind(1, 0.5s)]])
  expect prompt.advice == :struck(0)

  // The box is just level with the shuttle's center after 2.5 s.
  slow = advice_for([track], late, [ahead(0.0, each(2.5s, 3s)), ahead(4.0, 4s)])
  expect_hits(slow, [[from_behind(1, 0.5s, 4.0)]])
  expect slow.advice == :strikes(0)
}

test "a shuttle doesn't strike a car that passes through from behind, and stays faster" {
  path = advice_for([square(-6.5, speed: 10.0)])
  expect path.outcomes.map(outcome => outcome.hits.map(one => one.strike_speed))
    == [[0.0], [0.0], [0.0]]
  expect path.advice == :struck(0)
}

// It touches the shuttle's tail now, and goes at 1 m/s, but its front gains ground at 3 m/s.
const growing = Track { ..square(-2.5, speed: 1.0), speed_error: 2.0 }

test "forward speed counts from when a growing box draws level, if the shuttle is still faster" {
  plans = [brake(1.0, 2s), brake(1.0, 500ms), brake(2.0, 500ms)]
  path = advice_for([growing], plans, [ahead(1.0, 500ms), ahead(2.0)])
  expect_hits(path, [[from_behind(1, 0s, 2.0)], [from_behind(1, 0s, 1.27)], [from_behind(1, 0s)]])
  expect path.outcomes[0].strike_speed() == 2.0 and path.advice == :struck(2)
}

test "a box that draws level just as a move ends meets the next one's speed, unless it's the last" {
  (next, horizon, speed) =
    each((1.5, 5s, 1.5), (1.0, 5s, 0.0), (1.0, 1.5s, 2.0), (1.0, 1.499s, 0.0))
  count = each(1, 10, 1000)
  moves = [ahead(1.0, 500ms)] + List.filled(count, ahead(2.0, 1s / count)) + [ahead(next)]
  path = advice_for([growing], [brake(1.0, 5s)], moves, Settings { ..bare, horizon })
  expect path.outcomes[0].hits == [from_behind(1, 0s, speed)]
}

test "one brief move counts among many, once reversing or the box's growth has brought it level" {
  // The box stands at the shuttle's tail, and its front gets to the shuttle's center after 2 s.
  (speed, speed_error) = each((-1.0, 0.0), (0.0, 1.0))
  (track, before) = (Track { ..square(-2.5), speed_error }, each(199, 201))
  moves = List.filled(before, ahead(speed, 10ms)) + [ahead(3.0, 1ms), ahead(0.0)]
  path = advice_for([track], [brake(1.0, 5s)], moves)
  expect path.outcomes[0].hits == [from_behind(1, 0s, if before > 200 { 3.0 } else { -speed })]
}

test "a moment between two moves belongs to the later one" {
  // The shuttle turns left in place and drives off, which swings its tail into a box.
  box = square(0.0, -2.0)
  off = Move { heading: pi / 2.0, speed: 3.0, duration: 5s }
  late = [brake(1.0, 4s)]
  expect advice_for([box], late, [ahead(0.0, 1s), off]).outcomes[0].hits == [hit(1, 1s, 3.0)]

  // If it waits there first, the box keeps up with it, and is behind it only by its new heading.
  pause = Move { ..off, speed: 0.0, duration: 1s }
  expect advice_for([box], late, [ahead(0.0, 1s), pause, off]).outcomes[0].hits
    == [from_behind(1, 1s)]

  // Time zero belongs to the first move that takes any time.
  expect advice_for([square(-2.0, speed: 9.0)], late, [ahead(99.0, 0s), ahead(8.0)]).advice
    == :struck(0)
  expect advice_for([square(-2.0, speed: 9.0)], late, [off]).outcomes[0].hits == [hit(1, 0s, 3.0)]
}

test "a move that takes no time can cause a hit, but gives it no speed" {
  moves = [ahead(8.0, 1s), Move { heading: pi / 2.0, speed: 99.0, duration: 0s }, ahead(8.0, 4s)]
  path = advice_for([square(8.0, 2.2)], [brake(1.0, 2s), brake(4.0)], moves)
  expect_contact(path, 1, 1s, 1s)
  expect_hits(path, [[hit(1, 1s, 8.0)], []])
  expect path.report.braking == :clear(1) and path.advice == :clear(1)
}

test "each plan has its own outcome, however many are listed" {
  plans = List.filled_by(each(7, 8, 9, 17), n => brake(F64(20 - n) / 4.0))
  outcomes = advice_for([square(8.5), follower], plans).outcomes
  expect outcomes == plans.flat_map(plan => advice_for([square(8.5), follower], [plan]).outcomes)
}

test "with a horizon of zero, no move counts" {
  settings = Settings { ..bare, horizon: 0s }
  path = Path { moves: [ahead(8.0)] }
  advised = advise(shuttle, [square(2.0), square(-2.0, id: 2)], [path], [brake(1.0)], settings)
  expect advised.paths[0].outcomes[0].hits == [hit(1, 0s, 0.0), from_behind(2, 0s)]
}
