# Time Until Contact

This Stet package tells a shuttle which of the people and vehicles around it matter. You give it the tracked objects, the paths that the shuttle might drive, and some braking plans. It allows for each object's size, heading and uncertain speed, and gives an older track a wider margin.

- `assess` is the main call. For each path, it says when each object would touch the shuttle, which is the earliest threat, and which is the gentlest plan that stays clear in simulation.
- `advise` does the same, and also says what each plan would hit, and which to follow when none is clear.

Read [what's proved](#whats-proved-and-whats-only-tested) and [the limits](#limits) before you rely on either.

## Try it
From this folder, the demo weighs three paths at a crossing, and then shows four more scenes:

    $ stet run demo/main.stet
    A walker and an oncoming car
      straight on  track 1 in 3.01 s  clear at 2 m/s²
      pull out     track 2 in 3.42 s  clear at 4 m/s²
      turn right   no threat          clear at 0.5 m/s²
    …

## Use it
Add the package to your own project, where `DIR` is this folder:

    stet add DIR shuttle/contact

Then call `assess` once for each frame. Units are meters, seconds and radians. Any coordinates that are fixed to the ground will do, including a map's.

- A **track** is a box with a velocity, as it was last seen. The package enlarges it by your margin, and by more for its age and its speed error.
- A **path** is a list of short straight moves. It has to last until the **horizon**, which is how far ahead to look.
- A **braking plan** has a delay and a deceleration. After the delay, it caps the shuttle's speed at what that was then, and the cap falls steadily to zero. The shuttle keeps to its path, and goes at the lower of the cap and the planned speed.

In this program, a walker is about to cross in front of the shuttle. Save it as src/main.stet, and run it with `stet run src/main.stet`.

```stet
import shuttle/contact { BrakingPlan, Move, Path, Settings, Shuttle, Track, assess }
import vectors { vec2 }

fn main() {
  shuttle = Shuttle { center: vec2(0.0, 0.0), heading: 0.0, length: 4.8, width: 2.1 }
  walker = Track {
    id: 7,
    center: vec2(28.0, -6.0),
    heading: 0.0,
    length: 0.6,
    width: 0.6,
    velocity: vec2(0.0, 1.4),
    speed_error: 0.3,
    age: 100ms,
  }

  ahead = Path { moves: [Move { heading: 0.0, speed: 8.0, duration: 5s }] }
  plans = [0.5, 2.0, 4.0].map(deceleration => BrakingPlan { deceleration, delay: 200ms })
  settings = Settings { horizon: 5s, margin: 0.2, margin_growth: 0.5 }

  report = assess(shuttle, [walker], [ahead], plans, settings)
  for track in report.invalid { Console.print("track {track.id} couldn't be assessed") }

  path = report.paths[0]
  if path.threat() is some(threat) {
    Console.print("track {threat.id} in {threat.begins.ms()} ms")
  }

  match path.braking {
    :clear(at) => Console.print("brake at {plans[at].deceleration} m/s²")
    :clear_of_valid_tracks(at) => Console.print("plan {at} is clear of the valid tracks only")
    :none_clear => Console.print("no plan is clear")
  }
}
```

It prints:

```text
track 7 in 3014 ms
brake at 2 m/s²
```

A bad track never makes the call fail. It comes back in `report.invalid`, and the others are still assessed. A mistake in your own input, such as a path that ends before the horizon, makes the call fail with a `Problem` that names it.

### When no plan is clear
A shuttle that stops for a walker can be run into by the car behind, and it must still brake. `advise` takes the same input as `assess`. For each path, it returns the same `report`, each plan's hits in `outcomes`, and one piece of `advice`. It prefers a plan that's clear, then one under which the shuttle is only struck, and then the one that strikes at the lowest speed.

```stet
import shuttle/contact { BrakingPlan, Move, Path, Settings, Shuttle, Track, advise }
import vectors { vec2 }

fn main() {
  shuttle = Shuttle { center: vec2(0.0, 0.0), heading: 0.0, length: 4.8, width: 2.1 }
  walker = Track {
    id: 7,
    center: vec2(28.0, -6.0),
    heading: 0.0,
    length: 0.6,
    width: 0.6,
    velocity: vec2(0.0, 1.4),
    speed_error: 0.3,
    age: 100ms,
  }

  follower = Track {
    ..walker,
    id: 8,
    center: vec2(-21.0, 0.0),
    length: 4.5,
    width: 1.8,
    velocity: vec2(8.0, 0.0),
  }

  ahead = Path { moves: [Move { heading: 0.0, speed: 8.0, duration: 5s }] }
  plans = [0.5, 2.0, 4.0].map(deceleration => BrakingPlan { deceleration, delay: 200ms })
  settings = Settings { horizon: 5s, margin: 0.2, margin_growth: 0.5 }

  path = advise(shuttle, [walker, follower], [ahead], plans, settings).paths[0]
  match path.advice {
    :clear(at) => Console.print("plan {at} touches nothing")
    :struck(at) => Console.print("plan {at} is struck by track {path.outcomes[at].hits[0].id}")
    :strikes(at) => Console.print("plan {at} strikes at {path.outcomes[at].strike_speed()} m/s")
    :clear_of_valid_tracks(at) | :struck_among_valid_tracks(at) | :strikes_among_valid_tracks(at) =>
      Console.print("plan {at} is best, but some track couldn't be assessed")
    :no_plans => Console.print("no plans were listed")
  }
}
```

It prints:

```text
plan 1 is struck by track 8
```

Plans are counted from 0, and `path.advice.plan()` gives the position whatever the kind of advice.

## What's proved, and what's only tested
**It's tested, and not proved, that a clear plan really touches no enlarged box, and that no contact or hit after time zero is missed.** The package searches for touches on each path as it's planned, and simulates each braking plan. Most of the proofs say that the answers follow from what those two find, and not that they find the truth.

The claims are at the top of `assess` and `advise`, in contact.stet. No rule relies on a check at run time. To check everything yourself, run `stet prove --thorough`, and then `stet test --thorough --scripts`.

**These are proved of both calls, for every input:**
- A call never panics or runs forever, unless memory runs out.
- It fails exactly when your own input is wrong, and the `Problem` names something that really is. No track can make it fail.
- `report.invalid` has exactly the invalid tracks, in order, each with its identifier and the fault of its earliest field. No plan is called `:clear` while there's one.
- A track within the clock allowance never comes back as invalid for its age, and one beyond it always comes back as invalid.
- If no age is negative, the allowance doesn't change which tracks are valid, their faults or their enlarged boxes.
- There's one report for each path, worked out from that path's own moves and all the valid tracks.
- A path has one contact for each track that the search finds to touch, and no other. It has that track's identifier, and runs from the first touch found to the last. The threat is the earliest, and a tie goes to the earlier track.
- The simulation judges each plan by itself. The chosen plan is the gentlest that it finds clear, and a tie goes to the first listed. `:none_clear` means that it finds none clear.
- An older or less certain track never gets a smaller enlarged box, before the padding for rounding is added. Nor is any box smaller than its track with the fixed margin, even if its age is negative.

**These are also proved of `advise`, for every input:**
- A plan has one hit for each valid track that the simulation finds to touch, and no other. It has that track's identifier. The earliest is first, and a tie goes to the earlier track.
- A contact that begins by the time the brakes come on is a hit at that same time.
- A plan has no hits exactly when the simulation finds it clear, and one with a hit is never advised as clear.
- The advice follows from the reported hits, by the rules below. Whenever a plan is listed, one is advised, and no listed plan has lower reported strike speeds, compared from the greatest down.
- Advice that names a plan says that it covers only the valid tracks if some track is invalid, and never otherwise.

**These are proved about rounding,** for sizes and distances from the shuttle of up to 100 km, speeds of up to 1 km/s and times of up to 100 s:
- A valid track whose enlarged box overlaps the shuttle now, in F64, has a contact at exactly zero on every path, and no plan is clear. It's a hit at exactly zero under every plan.
- When the search times a box against a move as it's planned, it finds every moment at which they touch in F64. This doesn't cover a shuttle that's braking.

Both take it as given that a heading's F32 cosine and sine are within 2⁻²³. The second also takes it that a move's length and times are rounded just once, and that its place is off by no more than 24 roundings of the distance driven. Those are only tested, in tests/premises.tests.

**These are only tested:**
- the formula for an enlarged box, and where each move is placed
- that the quick checks which pick the boxes to time never drop one that touches
- where the simulation puts a braking shuttle, the way that it faces once it has stopped, and that it allows enough for rounding
- that a plan which stays well clear is never ruled out
- each hit's direction and strike speed, which the advice depends on, and its time if that's after the brakes come on
- that a hit's direction doesn't depend on brakes that come on after it
- that a plan which drives into a slower track ahead never has a strike speed of zero
- that no time is earlier or later than the tolerance allows, and all rounding outside the ranges above
- that a path's answer doesn't depend on the other paths, or on the number of cores
- that `advise` and `assess` give equal reports
- that the whole answer is the same with any clock allowance, if no age is negative

The tests use cases that were worked out by hand, plans that only just graze something, and exact ties. Others compare random scenes, a busy town and the edges of the valid range with independent plain versions, which are tests/plain.stet, tests/plain_braking.stet and tests/plain_hits.stet. A script runs this page's two programs.

## Limits
**These apply to both calls.**
- **Nothing past the horizon is seen,** so a clear plan can leave no room to stop after it. The shuttle may then be 10 cm from a post, and still going at 5.5 m/s. Choose a horizon that covers the stop.
- **A turn sweeps no area.** The heading changes at once between two moves, and the sliver that a corner would cross isn't tested, so your margin has to cover it. On a 4 m by 2 m shuttle, that's up to 2 cm for each degree. In a right-angle turn, its corner would pass 58 cm outside both of its positions. A post there gets no contact and no hit, and a plan can be called clear of it.
- **A track that's stamped in the future gets no extra room.** Nothing is added for the time until its stamp, or for the clock's own error, so your margin has to cover those.
- **Times are approximate, and err toward contact.** Each box is padded for rounding. To within 1 µs, each contact covers the plain F64 version's, and is covered by the one that it gives with 2 mm more margin. That's for scenes of about 100 m and 5 s, and the padding grows by a few micrometers for each meter of distance or travel. The braking simulation keeps up to 1 cm more room, or more on a move that brakes for kilometers or comes many minutes from now.
- **A very long move within a very long horizon gives false contacts,** since it's padded for its whole length from its start. With a move and a horizon of an hour, at 8 m/s, a post that the shuttle passes by 10 cm is a contact. Shorter moves avoid that.
- **Rounding can decide which way a stopped shuttle faces, in extreme cases.** A shuttle stays on a move that it would overshoot by up to 10⁻¹² of its stopping distance, which is `speed² / (2 × deceleration)` as the brakes come on. Rounding can outgrow that over a hundred thousand or so moves on which the brakes hold it back. It can also decide whether the cap lasts exactly to the end of a wait, if the wait starts with the cap below a thousandth of its first speed.
- **Memory has no limit.** Time and scratch memory grow with a path's moves times the tracks that touch it. With 2,048 tracks that all touch it the whole way, a call on one path of 5,000 moves peaks at 25 MB, and one of 50,000 at 220 MB. `advise` also keeps every hit, and 20 million of them take 640 MB.

**These apply to the advice.**
- **It weighs only the shuttle's own speed,** so being struck counts as zero however fast the other object is. It knows nothing of mass, or of which track is a person.
- **Turning has no speed,** so a shuttle that pivots into someone is "struck".
- **"Behind" goes by the shuttle's heading, even in reverse.** A car that catches up with a reversing shuttle isn't from behind, so the advice can be to brake hardest in its way.
- **"Behind" ignores a track's speed error in comparing speeds.** A follower at 7.9 m/s that overlaps a shuttle at 8 m/s isn't from behind, whatever its error.
- **After a turn, a track that hit from behind can give a strike speed though it's never met again.** The rule looks only along the shuttle's new heading.
- **Just as the brakes come on, a gentler plan can be advised.** That's when an obstacle is within a window of a millimeter or two, where the simulation's room makes the gentler plan's strike speed seem a hair lower.

## Speed
These are the mean times for one call, with 50 moves in each path. They were all measured with today's code on one machine, an AMD EPYC with four cores and AVX-512.

| Scene | Tracks | Paths | Plans | Call | One core | Four cores |
|-|-|-|-|-|-|-|
| A street | 32 | 16 | 6 | `assess` | 0.011 ms | |
| A street | 256 | 64 | 6 | `assess` | 0.057 ms | |
| A street | 2,048 | 64 | 6 | `assess` | 0.21 ms | |
| A busy town center | 300 | 1 | 8 | `assess` | 0.007 ms | |
| A busy town center | 300 | 200 | 8 | `assess` | 0.23 ms | 0.10 ms |
| A busy town center | 300 | 1 | 8 | `advise` | 0.013 ms | |
| A busy town center | 300 | 200 | 8 | `advise` | 1.1 ms | 0.35 ms |

`advise` takes longer because it follows every plan to the horizon, and one of its calls in a hundred takes twice the mean. In a build without AVX-512, the town's 200 paths take 0.36 ms to assess on one core, and 1.3 ms to advise on.

Only a call with more than 64 paths shares them among the cores, and the answers are the same on any number. That pays when calls come close together, as they do above. With 5 ms between frames, the threads are slow to wake, so they gain little, and the slowest calls can take several times as long. Set `STET_CORES=1` to keep a program on one thread.

To time your own machine, run these. The numbers are the frames, the tracks and the paths.

    stet build bench/main.stet -o tmp/street && tmp/street
    stet build bench/drive.stet -o tmp/drive
    tmp/drive 4000 300 200
    tmp/drive 4000 300 200 advise

## The answers in detail
### Enlarged boxes
At `t` seconds from now, a track's box has moved by `velocity × (age + t)`, and each side has moved outward by `margin + margin_growth × age + speed_error × (age + t)`. A track's `sideways_error`, if it has one, replaces `speed_error` across its heading.

When a sensor's clock runs ahead, its freshest tracks arrive with a negative age. That makes them invalid, unless you add an allowance such as `clock_allowance: 50ms` to the settings. It's zero by default, and can be up to 1 s. Both calls then assess a track whose age is -50 ms or more. Such a track gets to its reported center only when its stamp comes due, so at 10 m/s with an age of -50 ms, it's now 0.5 m short of there. Its box is enlarged as for an age of zero, and all times are still counted from now.

### Contacts and braking
A contact runs from an object's first touch to its last, within the horizon, if the shuttle drives the path as planned. An object that already overlaps begins at exactly zero. The earliest contact is the threat.

Braking is `:clear(i)` for the gentlest plan that touches nothing. That's the one with the least deceleration, then the longest delay, and then the first listed. It's `:clear_of_valid_tracks(i)` instead while any track is invalid, and `:none_clear` if no plan is clear. A shuttle that has stopped can still be hit.

### Hits
A plan has one hit for each valid track whose enlarged box touches the shuttle within the horizon as it follows that plan. The earliest is first, and a tie goes to the earlier track. Beside the track's `id`, each hit has these fields:
- `time` is that of the first touch. It's never more than 1 µs late, and may be early by the room that the braking simulation keeps. A contact that begins by the time the brakes come on is a hit at that same time.
- `is_from_behind` is true if at that time the enlarged box lies wholly behind the shuttle's center, and the track's velocity is at least the shuttle's, both along the shuttle's heading. A box that's level with the center isn't wholly behind it, and a moment between two moves belongs to the later one.
- `strike_speed` is the greatest speed that the shuttle has, forward or in reverse, from that time to the horizon. So a shuttle that's touched as it waits, and then drives on, strikes. A shuttle that has stopped for good has exactly zero. A plan's `strike_speed()` is the greatest among its hits, or zero.

For a hit from behind, speed in reverse always counts. Forward speed counts at just those moments when the shuttle is faster than the track and the enlarged box isn't wholly behind the shuttle's center, both along its heading at that moment. The two needn't be touching then. So a shuttle that speeds up after a cyclist has brushed past it strikes, though the hit keeps its time and is still from behind.

### Advice
The advice is the first of these that applies:
1. It's `:clear(i)` for the plan that `assess` chooses.
2. It's `:struck(i)` for the gentlest plan whose strike speed is zero.
3. It's `:strikes(i)` for the plan with the lowest strike speed, compared as reported. Plans that tie are compared by their hits' strike speeds from the greatest down: the second greatest, then the third, and so on. The first difference decides, the lower wins, and a plan that has run out of hits counts zero. If all are equal, it's the greatest deceleration, then the shortest delay, then the first listed.
4. It's `:no_plans` if none was listed.

While any track is invalid, the first three are `:clear_of_valid_tracks(i)`, `:struck_among_valid_tracks(i)` and `:strikes_among_valid_tracks(i)` instead, for the same plan.

### Invalid input
A track is valid if all its lengths, speeds and angles are numbers within ±10⁹, its sizes and errors aren't negative, and its age isn't negative by more than the clock allowance. Each invalid one comes back with its identifier, and the fault of its earliest field.

A call fails with a `Problem` if the shuttle, a move, a plan or a setting is out of range in the same way, if the clock allowance is below zero or above 1 s, or if a path ends before the horizon.

[NOTES.md](NOTES.md) has the finest rules, and [core/README.md](core/README.md) explains the code to its programmers.
