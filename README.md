# Time Until Contact

A Stet package that calculates when each tracked object would touch a shuttle along its candidate paths, allowing for size, heading and uncertain speed. For each path, it returns every contact, the earliest threat, and the gentlest of your braking plans that stays clear in simulation. A second call also says what each plan would hit, and which to follow when none is clear.

## Use it
Add the package to your project, where `DIR` is this folder:

    stet add DIR shuttle/contact

Then call `assess` once for each frame. Units are meters, seconds and radians, in any frame that's fixed to the ground, and map coordinates will do.

```stet
import shuttle/contact { BrakingPlan, Move, Path, Settings, Shuttle, Track, assess }
import vectors { vec2 }

fn main() {
  shuttle = Shuttle { center: vec2(0.0, 0.0), heading: 0.0, length: 4.8, width: 2.1 }
  walker = Track {
    id: 7,
    center: vec2(28.0, -6.0),
    heading: 0.0,
    length: 0.6,
    width: 0.6,
    velocity: vec2(0.0, 1.4),
    speed_error: 0.3,
    age: 100ms,
  }

  ahead = Path { moves: [Move { heading: 0.0, speed: 8.0, duration: 5s }] }
  plans = [0.5, 2.0, 4.0].map(deceleration => BrakingPlan { deceleration, delay: 200ms })
  settings = Settings { horizon: 5s, margin: 0.2, margin_growth: 0.5 }

  report = assess(shuttle, [walker], [ahead], plans, settings)
  if report.paths[0].threat() is some(threat) {
    Console.print("track {threat.id} in {threat.begins.ms()} ms")  // track 7 in 3014 ms
  }

  if report.paths[0].braking is :clear(at) {
    Console.print("brake at {plans[at].deceleration} m/s²")  // brake at 2 m/s²
  }
}
```

The demo weighs three paths at a crossing, and then again with an old track and with a corrupt one:

    $ stet build demo/main.stet -o tmp/demo && tmp/demo
    A walker and an oncoming car
      straight on  track 1 in 3.01 s  clear at 2 m/s²
      pull out     track 2 in 3.42 s  clear at 4 m/s²
      turn right   no threat          clear at 0.5 m/s²
    …

### When no plan is clear
A shuttle that stops for a walker can be run into by the car behind, and it must still brake. `advise` takes the same input as `assess`, and refuses the same mistakes. For each path, it returns the same `report`, each plan's hits in `outcomes`, and one piece of `advice`.

```stet
path = advise(shuttle, [walker, follower], [ahead], plans, settings).paths[0]
match path.advice {
  :clear(at) => Console.print("plan {at} touches nothing")
  :struck(at) => Console.print("plan {at} is struck by track {path.outcomes[at].hits[0].id}")
  :strikes(at) => Console.print("plan {at} strikes at {path.outcomes[at].strike_speed()} m/s")
  :clear_of_valid_tracks(at) | :struck_among_valid_tracks(at) | :strikes_among_valid_tracks(at) =>
    Console.print("plan {at} is best, but some track couldn't be assessed")
  :no_plans => Console.print("no plans were listed")
}
```

`path.advice.plan()` is the plan's position, whatever the kind of advice. The demo ends with two such scenes:

    The walker, and a car close behind
      0.5 m/s²  track 1 in 3.30 s, strike speed 6.4 m/s
      2 m/s²    track 3 from behind in 3.66 s, strike speed 0.0 m/s
      4 m/s²    track 3 from behind in 2.81 s, strike speed 0.0 m/s
      brake at 2 m/s², which is struck but strikes nothing
    …

**The advice has limits.** It weighs only the shuttle's own speed, so being struck counts as zero however fast the other object is. It knows nothing of mass, or of which track is a person. It sees nothing past the horizon.

### When a sensor's clock runs ahead
Its freshest tracks then arrive with a negative age, which makes them invalid unless you give a `clock_allowance`. That's zero by default, and can be up to 1 s.

```stet
settings = Settings { horizon: 5s, margin: 0.2, margin_growth: 0.5, clock_allowance: 50ms }
```

Both calls then assess a track whose age is -50 ms or more, and one that's stamped further ahead is still invalid for its age. A track gets to its reported center only when its stamp comes due, so at 10 m/s with an age of -50 ms, it's now 0.5 m short of there. All times are still counted from now.

**A negative age never shrinks a box.** It's enlarged as for an age of zero, so its speed error counts from now. Nothing is added for the time until its stamp, or for the clock's own error, so your margin has to cover those.

## What the answers mean
- **Enlarged boxes.** At `t` seconds from now, a track's box has moved by `velocity × (age + t)`, and each side has moved outward by `margin + margin_growth × age + speed_error × (age + t)`. In that second formula, a negative age counts as zero. A track's `sideways_error`, if it has one, replaces `speed_error` across its heading.
- **Contacts** run from an object's first touch to its last, within the horizon. An object that already overlaps begins at exactly zero.
- **Braking** is `:clear(i)` for the gentlest plan that touches nothing: the one with the least deceleration, then the longest delay, then the first listed. It's `:clear_of_valid_tracks(i)` instead while any track is invalid, and otherwise `:none_clear`. A shuttle that has stopped can still be hit.
- **Hits.** A plan has one for each valid track whose enlarged box touches the shuttle within the horizon as it follows that plan. The earliest is first, and a tie goes to the earlier track. A plan has none exactly when the simulation finds it clear. Beside the track's `id`, each has:
  - `time`, of the first touch. It's never more than 1 µs late, and may be early by the room that the braking simulation keeps (see Tolerance). A contact that begins by the time the brakes come on is a hit at that same time.
  - `is_from_behind`, if at that time the enlarged box lies wholly behind the shuttle's center, and the track's velocity is at least the shuttle's, both along the shuttle's heading. A box that's level with the center isn't wholly behind it, and a moment between two moves belongs to the later one.
  - `strike_speed`, the greatest speed that the shuttle has, forward or in reverse, from that time to the horizon. So a shuttle that's touched as it waits, and then drives on, strikes. A shuttle that has stopped for good has exactly zero. A plan's `strike_speed()` is the greatest among its hits, or zero.

    For a hit from behind, speed in reverse always counts. Forward speed counts at just those moments when the shuttle is faster than the track and the enlarged box isn't wholly behind the shuttle's center, both along its heading at that moment. The two needn't be touching then. So a shuttle that speeds up after a cyclist has brushed past it strikes, though the hit keeps its time and is still from behind.
- **Advice** is the first of these that applies. While any track is invalid, the first three are `:clear_of_valid_tracks(i)`, `:struck_among_valid_tracks(i)` and `:strikes_among_valid_tracks(i)` instead, for the same plan.
  1. `:clear(i)`, for the plan that `assess` chooses.
  2. `:struck(i)`, for the gentlest plan whose strike speed is zero.
  3. `:strikes(i)`, for the plan with the lowest strike speed, compared as reported. Plans that tie are compared by their hits' strike speeds from the greatest down: the second greatest, then the third, and so on. The first difference decides, the lower wins, and a plan that has run out of hits counts zero. If all are equal, it's the greatest deceleration, then the shortest delay, then the first listed.
  4. `:no_plans`, if none was listed.
- **Invalid tracks** come back in `report.invalid`, each with its identifier and its fault. A track is valid if all its lengths, speeds and angles are numbers within ±10⁹, its sizes and errors aren't negative, and its age isn't negative by more than the clock allowance.
- **Your own mistakes** make the call fail with a `Problem`: a shuttle, move, plan or setting that's out of range in the same way, a clock allowance below zero or above 1 s, or a path that ends before the horizon.
- **Tolerance.** The vector loops use F32, and pad each box so that rounding errs toward contact. To within 1 µs, each contact covers the plain F64 version's, and is covered by the one that it gives with 2 mm more margin. That's for scenes of about 100 m and 5 s. The padding grows by a few micrometers for each meter of distance or travel. The braking simulation keeps up to 1 cm more room, or more on a move that brakes for kilometers or comes many minutes from now.

**A shuttle that stops at the very end of a move keeps that move's heading.** So that rounding can't decide this, it also stays on a move that it would overshoot by up to 10⁻¹² of its stopping distance, which is `speed² / (2 × deceleration)` as the brakes come on. That holds however a wait is cut into moves. Rounding can only outgrow that limit over a hundred thousand or so moves on which the brakes hold the shuttle back.

**A turn sweeps no area.** The heading changes at once between two moves, and the sliver that a corner would cross isn't tested, so your margin has to cover it. On a 4 m by 2 m shuttle, that's up to 2 cm for each degree. In a right-angle turn, its corner would pass 58 cm outside both of its positions. A post there gets no contact and no hit, and a plan can be called clear of it.

[NOTES.md](NOTES.md) has the finer rules.

## Speed
These are the mean times for one call of `assess`, on an AMD EPYC with AVX-512, with 50 moves in each path. With AVX2 they're about 1.5 times as long. Allow about 3% more on a street and 8% more in town, as the code has changed since it was timed on that machine.

| Scene | Tracks | Paths | Plans | One core | Four cores |
|-|-|-|-|-|-|
| A street | 32 | 16 | 6 | 0.013 ms | the same |
| A street | 256 | 64 | 6 | 0.07 ms | the same |
| A street | 2,048 | 64 | 6 | 0.26 ms | the same |
| A busy town center | 300 | 200 | 8 | 0.28 ms | 0.17 ms |

`advise` follows every plan to the horizon, so it takes longer. These are both calls' mean times in town, with 300 tracks and 8 plans, on a slower machine, an Intel Xeon with AVX-512. One call of `advise` in a hundred takes twice as long.

| Call | Paths | One core | Four cores |
|-|-|-|-|
| `advise` | 1 | 0.023 ms | the same |
| `advise` | 200 | 1.8 ms | 0.57 ms |
| `assess` | 1 | 0.012 ms | the same |
| `assess` | 200 | 0.44 ms | 0.17 ms |

To time your own machine, build bench/main.stet for the streets, or bench/drive.stet for the town, as in `stet build bench/drive.stet -o tmp/drive && tmp/drive`. For `advise`, give the numbers of frames, tracks and paths too, as in `tmp/drive 4000 300 200 advise`.

**Threads.** A call with more than 64 paths shares them among the cores, and the answers are the same on any number. That pays when calls come close together, as they do above. With 5 ms between the town's frames, the threads are slow to wake, so a call takes about a fifth longer than on one core, and the slowest calls take twice as long. Set `STET_CORES=1` to keep a program on one thread. The town's benchmark then peaks at 2.7 MB instead of 3.9 MB, or with `advise` at 3.5 MB instead of 7 MB.

**Memory** has no limit. Time and scratch memory grow with a path's moves times the tracks that touch it. With 2,048 tracks that all touch it the whole way, a call on one path of 5,000 moves peaks at 24 MB, and one of 50,000 at 205 MB. `advise` also keeps every hit, and 20 million of them take 530 MB. It follows each hit from behind along the rest of the path, but passes over the moves where the box surely stays behind or keeps up.

**How it works.** The vector loops have a leg of a path in each of 16 lanes, or a braking plan in each of 8. core/survey.stet takes a batch of paths through these stages:
1. core/course.stet lays them out, in stretches of up to 16 legs.
2. core/nearby.stet picks the few boxes that come near each stretch.
3. core/contacts.stet finds when those touch, by the loops in core/sweep.stet.
4. core/braking.stet works out when each plan gets to each leg.
5. core/choice.stet rules out the plans that surely hit the threat, and core/trial.stet tries the rest, gentlest first.

For `advise`, core/forecast.stet runs the first four in the same way. Then core/hits.stet finds every box that each plan touches, core/journey.stet works out the shuttle's place and speeds in F64, core/strikes.stet says which of those speeds count, and core/advice.stet picks the plan.

## What's proved, and what's only tested
**It's tested, and not proved, that a clear plan really touches no enlarged box, and that no contact or hit after time zero is missed.** The package searches for touches on each path as it's planned, and simulates each braking plan. Most of the proofs say that the answers follow from what those two find, and not that they find the truth.

The claims are at the top of `assess` and `advise`, and the lemmas are in core/proofs/ and core/margins.stet. No rule relies on a check at run time.

**Proved of both calls, for every input:**
- A call never panics or runs forever, unless memory runs out.
- It fails exactly when your own input is wrong, and the `Problem` names something that really is. No track can make it fail.
- `report.invalid` has exactly the invalid tracks, in order, each with its identifier and the fault of its earliest field. No plan is called `:clear` while there's one.
- A track within the clock allowance never comes back as invalid for its age, and one beyond it always comes back as invalid.
- If no age is negative, the allowance doesn't change which tracks are valid, their faults or their enlarged boxes.
- There's one report for each path, worked out from that path's own moves and all the valid tracks.
- A path has one contact for each track that the search finds to touch, and no other. It has that track's identifier, and runs from the first touch found to the last. The threat is the earliest, and a tie goes to the earlier track.
- The simulation judges each plan by itself. The chosen plan is the gentlest that it finds clear, and a tie goes to the first listed. `:none_clear` means that it finds none clear.
- An older or less certain track never gets a smaller enlarged box, before the padding for rounding is added. Nor is any box smaller than its track with the fixed margin, even if its age is negative.

**Also proved of `advise`, for every input:**
- A plan has one hit for each valid track that the simulation finds to touch, and no other. It has that track's identifier. The earliest is first, and a tie goes to the earlier track.
- A contact that begins by the time the brakes come on is a hit at that same time.
- A plan has no hits exactly when the simulation finds it clear, and one with a hit is never advised as clear.
- The advice follows from the reported hits, by the rules above. Whenever a plan is listed, one is advised, and no listed plan has lower reported strike speeds, compared from the greatest down.
- Advice that names a plan says that it covers only the valid tracks if some track is invalid, and never otherwise.

**Proved about rounding,** for sizes and distances from the shuttle of up to 100 km, speeds of up to 1 km/s and times of up to 100 s:
- A valid track whose enlarged box overlaps the shuttle now, in F64, has a contact at exactly zero on every path, and no plan is clear. It's a hit at exactly zero under every plan.
- When the search times a box against a move as it's planned, it finds every moment at which they touch in F64. This doesn't cover a shuttle that's braking.

Both take it as given that a heading's F32 cosine and sine are within 2⁻²³. The second also takes it that a move's length and times are rounded just once, and that its place is off by no more than 24 roundings of the distance driven. Those are only tested, in tests/premises.tests.

**Only tested:**
- the formula for an enlarged box, and where each move is placed
- that the quick checks which pick the boxes to time never drop one that touches
- where the simulation puts a braking shuttle, the way that it faces once it has stopped, and that it allows enough for rounding
- that a plan which stays well clear is never ruled out
- each hit's direction and strike speed, which the advice depends on, and its time if that's after the brakes come on
- that a hit's direction doesn't depend on brakes that come on after it
- that a plan which drives into a slower track ahead never has a strike speed of zero
- that no time is earlier or later than the tolerance allows, and all rounding outside the ranges above
- that a path's answer doesn't depend on the other paths, or on the number of cores
- that `advise` and `assess` give equal reports
- that the whole answer is the same with any clock allowance, if no age is negative

The tests use cases worked out by hand, and plans that only just graze something. Some build exact ties, for a stop at the end of a move and for a box that's level with the shuttle's center. Others compare random scenes, the town, the faintest touches and the edges of the valid range with independent plain versions, tests/plain.stet, tests/plain_braking.stet and tests/plain_hits.stet.
