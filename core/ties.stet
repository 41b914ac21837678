// The tolerances that keep rounding from deciding an exact tie, which round numbers often give.
//
// Each is a share of something, and an F64 rounds by a share of about 1e-16. Each has to be above
// the rounding that it meets, and far below any difference that a caller could mean. The F32 loops
// don't decide ties, but err toward contact, by the amounts in padding.stet.

// A shuttle stays on a leg that it would overshoot by no more than this share of its stopping
// distance. That share is the square of the cap's pace as the leg ends.
//
// Each leg on which the cap holds the shuttle back rounds that square again. The roundings mostly
// cancel, so this covers about 100,000 such legs. README.md gives callers this number.
pub const least_overshoot = 1e-12

// The cap's pace is taken to be this much higher, so that a wait runs to its end if the cap gets to
// zero just then.
//
// An error in the square of a pace is divided by twice that pace. So this covers an error of 2e-14,
// which is usual after thousands of legs, if the wait starts at a pace of a thousandth or more.
// It's far less than a cap loses in a microsecond, which is 1e-7 in a stop that takes 10 s.
pub const cap_nudge = 1e-11

// A shuttle gets to a leg this share of its braking time early, so that an arrival at a whole
// microsecond isn't rounded up to the next.
//
// The time is worked out from the cap's fall, so it has to cover any error that `cap_nudge`
// forgives. It makes a hit early by less than a microsecond in 13 hours of braking.
pub const time_nudge = 2e-11

// A cap that's down to this share of its first speed counts as zero, so that a shuttle which has
// stopped has no strike speed.
//
// The two nudges can each leave their share of the cap unspent, so it has to exceed their sum. It
// has to stay below the pace of the slowest shuttle that gets past the end of a drive.
pub const least_share = 1e-10

// Two places, or two speeds, are equal for a hit's direction if they differ by just this share.
//
// The place where the shuttle stops has the rounding that `least_overshoot` covers, so this has to
// exceed that. Over 100 m, it's a nanometer.
pub const tie = 1e-11

expect cap_nudge < time_nudge
expect cap_nudge + time_nudge < least_share < least_overshoot.sqrt()
expect least_overshoot < tie
