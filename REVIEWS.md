# Reviews

## 2027-01-09, of 3c601cb
One small bug was found. No contact or hit was missed, and no plan was wrongly called clear.

Unless a case says otherwise, the shuttle is 4 m by 2 m, at the origin with heading 0. The path goes straight on at 8 m/s for 5 s, and the horizon is 5 s. There are no margins, errors or ages, and the track is a 1 m square with heading 0.

### What was tried
Everything went through an optimized build of a separate program that had added the package.
- 20,000 scenes, with 2.8 million hits, against a new model that solves the braking exactly. They had waits, reversing, moves that take no time, brakes that come on within 1 µs of a turn, negative ages, map coordinates, up to 140 paths and 18 plans, and boxes moved out until they only just touch. The only differences were at ties, or within the rounding that NOTES.md allows.
- 5,000 more, at up to a million times the size and ten million times as slow, and 3,000 with a horizon of an hour, a day or the longest Duration.
- The answers were equal for `assess` and `advise`, for a path alone and among others, with and without AVX-512 and threads, and with and without an allowance when no age was negative.
- 100,000 tracks, tied tracks, moves, plans or paths. No call took over 0.12 s, and times grew in step with the input.
- Each kind of fault in a track, empty lists, a short path, a bad move past the horizon, README.md's first two examples and the demo.

### Bugs
**1. A plan whose delay is "forever" can get a hit's direction wrong, and so its strike speed and the advice.** It's minor, since the box has to end within about 1 mm of the shuttle's center at 8 m/s.
- **Input:** a track at (-0.4995, 1.65), with velocity (8, -1). The one plan never brakes: it has 1 m/s², and a delay of `Duration.from_seconds(Int.max_value())`.
- **Right answer:** a hit at 0.150 s that's not from behind, with a strike speed of 8, and `:strikes(0)`. The box reaches 0.5 mm ahead of the shuttle's center all the while, so it isn't wholly behind it. NOTES.md says that a direction uses no padding, and this is on the axes and no tie. The program gives this answer for a delay of 5 s, which also never brakes within the horizon.
- **What it did:** the hit is from behind, with a strike speed of 0, which makes the advice `:struck(0)`.
- It errs the other way too. A track at (-0.5005, 2) should be from behind, with 0 and `:struck(0)`, as it is with a delay of 5 s or a year. It gets 8 and `:strikes(0)`.

### For the owner to decide
These follow the rules as they're written, but could hurt a user. The first matters most.

1. **The advice can be to drive into a cyclist, and call that "struck".** A track has one hit, and if that's from behind, no later forward speed counts, even once the track has got in front.
   - The path goes at 8 m/s for 0.25 s, 1 m/s for 2.75 s, and 8 m/s for 2 s. A cyclist is at (-3, 1.4), with velocity (4, 0). The plans are 0.5 and 4 m/s², with no delay.
   - Under both plans, the cyclist's box brushes the shuttle from behind at 0.75 s, and passes it. Under the first, the shuttle then speeds up, and runs into the cyclist at 3.76 s, at 6.1 m/s. Under the second, it has stopped by 2 s.
   - Both get a strike speed of 0, so the advice is `:struck(0)`, the plan that runs into the cyclist. README.md's limits of the advice don't mention this. Should forward speed count once the box is no longer wholly behind?
2. **A clear plan can leave no room to stop.** With a track at (36.35, 0) and the same two plans, both calls say `:clear(0)`. At the horizon, that plan has the shuttle 10 cm from the track, at 5.5 m/s. README.md gives this limit only for the advice. Should it warn of it for `assess` too?
3. **A track that's stamped ahead is taken to have no error now.** A track at (2.52, 0) has a speed error of 0.5 and an age of -50 ms, and the shuttle reverses at 8 m/s. There's no contact, and a plan is clear, though 50 ms of that error is 2.5 cm, and the gap is 2 cm. The open question in NOTES.md asks whether such a box should shrink. Should it grow instead?
4. **A very long move gives false contacts.** Its padding is that of its whole length, from its start. With a horizon and a move of an hour, a track at (20, 1.6) is a contact at 2.17 s, though the shuttle passes it by 10 cm. With the longest Duration for both, a track 1.4 km away is a contact at zero, and no plan is clear. Should the horizon have a limit?

Three gaps that the owner has already settled are as described. A post at (1.5, 1.5) is missed by a right-angle turn on the spot. With a horizon of zero, an overlap dead ahead is advised as struck, with the gentlest plan. And memory has no limit.

## 2027-01-09, of 218eecf
Two small bugs were found, both at exact ties that NOTES.md settles. The first can call a plan clear that isn't. The code hasn't changed since the review above, so its bug and questions still stand, and the cases here have the same defaults. Unless a case says otherwise, a plan has no delay.

### What was tried
This review looked at ties, at whether the advice is sensible, and at one scene written in several ways. It used an optimized build of a separate program that had added the package.
- 77,000 paths built in exact fractions, so that the shuttle stops at the very end of a move. 1,201 went wrong (bug 1). Also 84 boxes that reach just to the shuttle's center, of which 35 went wrong (bug 2).
- 3,600 random scenes, each changed in nine ways: turned and moved onto a map, mirrored, with its moves cut up, with up to a million whole turns added to them, with its boxes described sideways, with its ages and margins worked in by hand, shuffled among invalid and distant tracks, with its paths ending at the horizon, and with twice the horizon. The contacts agreed. The hits differed only within the simulation's room, which changed the advice once (question 3).
- An obstacle moved in steps of 0.1 mm past the place where the brakes come on, at 0.2 to 8 m/s.
- Calls from several threads and tasks at once, with refused ones among them. The answers were those of one call at a time.
- Times with subnormal speeds and headings, near misses along 50,000 moves, 80,000 tracks or plans in reverse order, ten minutes of braking, and 5,000 tracks with 1,000 paths and 64 plans. No call took over 0.8 s. Both benchmarks run, and the town's times are near README.md's.

### Bugs
**1. A shuttle that stops at the very end of a move can take the next move's heading, and so a plan can be wrongly called clear.** NOTES.md allows that only "after tens of thousands of moves", but it happens after a few hundred, or even three. It's minor, since it takes an exact tie.
- **Input:** the path goes at 8 m/s for 195 ms, waits for 280 moves of 10 ms, and goes at 8 m/s for 125 ms, all with heading 0. Then it goes at 8 m/s for 2 s with heading π/2. The one plan is 2 m/s². A walker is at (4.7, -6), with velocity (0, 1).
- **Right answer:** `:none_clear`, a hit at 4.5 s, and `:struck(0)`. The cap is 7.6 m/s as the wait starts, and 2 m/s as it ends. So the shuttle stops in exactly 1 m, which is the length of the 125 ms move. It stands at (2.56, 0) with heading 0, and the walker walks into its nose. tests/plain_braking.stet has it standing there too. The program gives this answer if the same wait is 1, 28 or 140 moves.
- **What it did:** both calls say `:clear(0)`, and there's no hit.
- **With three moves:** the path goes at 10 m/s for 9,990 µs, waits for 4.98 s, and goes at 10 m/s for 10 µs. Then it goes at 10 m/s for 2 s with heading π/2. The plan is the same, the horizon is 6 s, and a post is at (0.1, 2.2). The shuttle stops at the end of the third move, 70 cm from the post, so the plan is clear. The program has a hit at 5 s, and says `:none_clear`.

**2. A box that reaches just to the shuttle's center can be taken as wholly behind it, even on the axes.** NOTES.md says that it isn't wholly behind, and lets rounding decide only off the axes. It's minor for the same reason. Unlike the last review's bug, it needs no long delay.
- **Input:** a track at (-0.5, 2), with velocity (8, -1). The plans are 1 and 4 m/s², each with a delay of 1 s.
- **Right answer:** under each plan, a hit at 0.5 s that's not from behind, with a strike speed of 8, and `:strikes(1)`. Every heading is 0, and the box's front is exactly level with the shuttle's center until the brakes come on. The program gives this answer for delays of 2 s.
- **What it did:** both hits are from behind, with a strike speed of 0, so the advice is `:struck(0)`, the gentler plan.

### For the owner to decide
These follow the rules as they're written, but could hurt a user. The first matters most.

1. **One hit that no plan can avoid hides the others, so the advice can be to run into a walker.** A plan is judged only by its greatest strike speed.
   - The margin is 0.2 m, and a walker is at (12.5, 0). The plans are 4 m/s² with no delay, and 5 m/s² with a delay of 1 s. The first stops short, and is advised as clear.
   - Add a post at (0, 1.65), which is 15 cm from the shuttle's side and so within the margin. Both plans now strike at 8 m/s at time zero, and the tie goes to the greater deceleration. So the advice is `:strikes(1)`, which hits the walker at 6.8 m/s. Should a tie go to the plan whose other hits are slower?
2. **The advice can be to brake hardest in front of a follower.** The plans here are 1, 2 and 4 m/s².
   - With a margin of 0.2 m, a track at (-2.6, 0) with velocity (8, 0) gives `:struck(0)`. With velocity (7.99, 0), it's not from behind, and gives `:strikes(2)`, though the shuttle is leaving it. Should a track's speed error count in that comparison? It's ignored now.
   - A track at (-6.5, 0) with velocity (10, 0) gives `:struck(0)`. Its mirror image, with the shuttle reversing at 8 m/s, gives `:strikes(2)`. That matters to a shuttle that drives both ways.
3. **Just before a strike at full speed, the advice can be the gentlest plan.** The path is 50 moves of 100 ms, and the plans are 0.5, 2 and 4 m/s², with delays of 200 ms. A track at (4.100, 0) or (4.102, 0) gives `:strikes(2)`, but one at (4.101, 0) gives `:strikes(0)`. Its reported strike speeds are 7.99998, 8 and 8, though harder braking really strikes slower. The window is about 1 mm wide, or 2 mm at 1 m/s. Should speeds that are within the simulation's room of each other count as a tie?
4. **A shuttle that pivots into someone is "struck".** The path waits for 1 s, and then for 4 s with heading π/2. A walker stands at (0, 2.2), and the plan is 1 m/s² with a delay of 2 s. The turn causes the hit, but its strike speed is 0, and the advice is `:struck(0)`. Should README.md's limits of the advice say that turning has no speed?
