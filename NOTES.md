# Notes

## Open questions about the spec
None.

## Rules that must always hold
1. A plan is called clear only if no enlarged box touches the shuttle within the horizon. Every box that does is among the plan's hits, and a plan with a hit is never advised as clear.
2. An object that already overlaps the shuttle reports exactly zero time, both as a contact and as a hit under every plan.
3. Every invalid track comes back by its identifier, and none is silently dropped. A track is invalid for its age only if it's beyond the clock allowance, and one that's beyond it is always invalid.
4. Times match the plain version within tolerance, and rounding never hides a contact.
5. The threat on a path is its earliest contact, and the plan is the gentlest listed one that's clear.
6. A track that's older or less certain never gets a smaller box, and no box is smaller than its track with the fixed margin.
7. Whenever a plan is listed, one is advised, and no listed plan has lower strike speeds, compared from the greatest down.
8. A hit's direction doesn't depend on brakes that come on after it.
9. A plan that drives into a slower track ahead never has a strike speed of zero.

## Other rules
- Boxes that only touch count as overlapping, and so does a touch exactly at the horizon.
- "Already overlapping" is judged once a track's box has been moved for its age and enlarged.
- A number that's -0 means the same as 0.
- Tracks that share an identifier are each assessed, and each reported.
- A bad sideways error is reported as a speed error, but a bad age is reported before it.
- A shuttle takes the next move's heading only if it gets past the end of its move. It has to be still moving to get past the end of a drive, so one that stops at the very end keeps that move's heading, and never pivots afterward. A wait only takes time, so a shuttle gets past its end if the cap lasts that long. If the cap runs out just as a wait ends, the shuttle therefore takes the next move's heading, with no speed. Both hold however the moves are cut up, within README.md's limits on rounding.
- Brakes that come on during a wait hold the shuttle there, even if their deceleration is zero. Any speed but zero counts as moving, however small it is.
- A move that a braking shuttle gets to at the horizon, or up to about a millionth of it later, still counts, so that rounding errs toward contact. One that's planned to start at the horizon or later never does.
- With a horizon of zero no move counts, so the shuttle is taken to stand still with its own heading, and an overlap is advised as struck.
- A box that only comes within the braking simulation's room can be a hit, just as it can block a plan.
- A hit's direction and strike speed are those of its reported time, and use the enlarged box with no padding. A box counts as level with the shuttle's center if it falls short by up to 10⁻¹¹ of the distances involved. Two speeds along the shuttle's heading count as equal within the same share.
- For a hit, time zero belongs to the first move that takes any time. A move that takes none can cause a hit, but gives it no heading or speed.
- A cap that's down to 10⁻¹⁰ of its first speed counts as zero, so that rounding never gives a stopped shuttle a strike speed.
