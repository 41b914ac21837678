# Reviews

## 2027-01-09, of 3c601cb
One small bug was found. No contact or hit was missed, and no plan was wrongly called clear.

Unless a case says otherwise, the shuttle is 4 m by 2 m, at the origin with heading 0. The path goes straight on at 8 m/s for 5 s, and the horizon is 5 s. There are no margins, errors or ages, and the track is a 1 m square with heading 0.

### What was tried
Everything went through an optimized build of a separate program that had added the package.
- 20,000 scenes, with 2.8 million hits, against a new model that solves the braking exactly. They had waits, reversing, moves that take no time, brakes that come on within 1 µs of a turn, negative ages, map coordinates, up to 140 paths and 18 plans, and boxes moved out until they only just touch. The only differences were at ties, or within the rounding that NOTES.md allows.
- 5,000 more, at up to a million times the size and ten million times as slow, and 3,000 with a horizon of an hour, a day or the longest Duration.
- The answers were equal for `assess` and `advise`, for a path alone and among others, with and without AVX-512 and threads, and with and without an allowance when no age was negative.
- 100,000 tracks, tied tracks, moves, plans or paths. No call took over 0.12 s, and times grew in step with the input.
- Each kind of fault in a track, empty lists, a short path, a bad move past the horizon, README.md's first two examples and the demo.

### Bugs
**1. A plan whose delay is "forever" can get a hit's direction wrong, and so its strike speed and the advice.** It's minor, since the box has to end within about 1 mm of the shuttle's center at 8 m/s.
- **Input:** a track at (-0.4995, 1.65), with velocity (8, -1). The one plan never brakes: it has 1 m/s², and a delay of `Duration.from_seconds(Int.max_value())`.
- **Right answer:** a hit at 0.150 s that's not from behind, with a strike speed of 8, and `:strikes(0)`. The box reaches 0.5 mm ahead of the shuttle's center all the while, so it isn't wholly behind it. NOTES.md says that a direction uses no padding, and this is on the axes and no tie. The program gives this answer for a delay of 5 s, which also never brakes within the horizon.
- **What it did:** the hit is from behind, with a strike speed of 0, which makes the advice `:struck(0)`.
- It errs the other way too. A track at (-0.5005, 2) should be from behind, with 0 and `:struck(0)`, as it is with a delay of 5 s or a year. It gets 8 and `:strikes(0)`.

### For the owner to decide
These follow the rules as they're written, but could hurt a user. The first matters most.

1. **The advice can be to drive into a cyclist, and call that "struck".** A track has one hit, and if that's from behind, no later forward speed counts, even once the track has got in front.
   - The path goes at 8 m/s for 0.25 s, 1 m/s for 2.75 s, and 8 m/s for 2 s. A cyclist is at (-3, 1.4), with velocity (4, 0). The plans are 0.5 and 4 m/s², with no delay.
   - Under both plans, the cyclist's box brushes the shuttle from behind at 0.75 s, and passes it. Under the first, the shuttle then speeds up, and runs into the cyclist at 3.76 s, at 6.1 m/s. Under the second, it has stopped by 2 s.
   - Both get a strike speed of 0, so the advice is `:struck(0)`, the plan that runs into the cyclist. README.md's limits of the advice don't mention this. Should forward speed count once the box is no longer wholly behind?
2. **A clear plan can leave no room to stop.** With a track at (36.35, 0) and the same two plans, both calls say `:clear(0)`. At the horizon, that plan has the shuttle 10 cm from the track, at 5.5 m/s. README.md gives this limit only for the advice. Should it warn of it for `assess` too?
3. **A track that's stamped ahead is taken to have no error now.** A track at (2.52, 0) has a speed error of 0.5 and an age of -50 ms, and the shuttle reverses at 8 m/s. There's no contact, and a plan is clear, though 50 ms of that error is 2.5 cm, and the gap is 2 cm. The open question in NOTES.md asks whether such a box should shrink. Should it grow instead?
4. **A very long move gives false contacts.** Its padding is that of its whole length, from its start. With a horizon and a move of an hour, a track at (20, 1.6) is a contact at 2.17 s, though the shuttle passes it by 10 cm. With the longest Duration for both, a track 1.4 km away is a contact at zero, and no plan is clear. Should the horizon have a limit?

Three gaps that the owner has already settled are as described. A post at (1.5, 1.5) is missed by a right-angle turn on the spot. With a horizon of zero, an overlap dead ahead is advised as struck, with the gentlest plan. And memory has no limit.
