# Notes

## Open questions about the spec
- **Can a plan be clear while some track is invalid?** An invalid track has no box to test, but it may be a real person. So the best answer is then `:clear_of_valid_tracks`, and never `:clear`.
- **Where is the shuttle after a path's last move?** Assuming that it stops dead, or that it drives on, could each hide a collision. So a path that ends before the horizon is refused.
- **Does the shuttle sweep an area as it turns between two moves?** The spec has only straight moves, so the heading changes at once. The sliver that a corner would cross (up to 2 cm for each degree, on a 4 m by 2 m shuttle) isn't tested, and the margin has to cover it. In a right-angle turn, that shuttle's corner would pass 58 cm outside both of its positions, and a post there gets no contact. The alternative is to test the swept area too, or to refuse sharp turns.
- **What does a braking plan do on a path whose speed varies?** It caps the speed, and the cap falls steadily to zero. The shuttle keeps to the path, and goes at the lower of the cap and the planned speed.

## Rules that must always hold
1. A plan is called clear only if no enlarged box touches the shuttle within the horizon.
2. An object that already overlaps the shuttle reports exactly zero time.
3. Every invalid track comes back by its identifier, and none is silently dropped.
4. Times match the plain version within tolerance, and rounding never hides a contact.
5. The threat on a path is its earliest contact, and the plan is the gentlest listed one that's clear.
6. A track that's older or less certain never gets a smaller box.

## Other rules
- Boxes that only touch count as overlapping, and so does a touch exactly at the horizon.
- A track's box is first moved on by its velocity for its age. "Already overlapping" is judged there, after it's enlarged.
- A number that's -0 means the same as 0.
- Tracks that share an identifier are each assessed, and each reported.
- If a track has several faults, the one that's reported is that of its earliest field.
- A braking shuttle that stops at the very end of a move keeps that move's heading, though after tens of thousands of moves, rounding can decide that. If the cap gets to zero just as a wait ends, it takes the next move's.
- Brakes that come on during a wait hold the shuttle there, even if their deceleration is zero. Any speed but zero counts as moving, however small it is.
- A move that a braking shuttle gets to at the horizon, or up to about a millionth of it later, still counts, so that rounding errs toward contact. One that's planned to start at the horizon or later never does.
- A path's answer doesn't depend on the other paths in the call, or on the number of cores. Whether a plan is clear doesn't depend on the other plans.
