# Inside the package

This page is for the package's programmers. Its users need only [../README.md](../README.md).

## How a call goes
A *leg* is the part of a move that's within the horizon. A *stretch* is up to 16 legs, a *course* is a path's stretches, and a *batch* is a few courses. The vector loops have a leg in each of 16 lanes, or a *group* of braking plans in 8.

Both calls start in the same way:
1. tracks.stet sets the invalid tracks aside, margins.stet enlarges the rest, and scene.stet packs their boxes into lanes. setup.stet keeps that scene with the plans, which plans.stet orders and groups.
2. parts.stet shares the paths among the cores, and gives each part to the call's `Job`.
3. search.stet takes a batch at a time. course.stet lays it out, nearby.stet picks the few boxes that come near each stretch, and contacts.stet finds when those touch, by the loops in sweep.stet.

Then their jobs differ:
- For `assess`, survey.stet has choice.stet try the plans, gentlest first, until one is clear.
- For `advise`, forecast.stet has hits.stet find all that each plan touches. journey.stet gives the shuttle's place and speeds in F64, strikes.stet says which of those speeds count, and advice.stet picks the plan.

Both try a plan by the same modules:
- cap.stet has its limit on the speed, and motion.stet follows that from leg to leg. simulation.stet does so for a group at once, and writes the timetables.
- threat.stet quickly finds the plans that still run into the threat.
- trial.stet tests one plan against every nearby box, and steps.stet cuts each leg up for that.

padding.stet has the allowances for rounding in F32, and ties.stet has the tolerances in F64. A file in proofs/ has the lemmas of the module with its name, and budget, exact and rounding belong to sweep.stet.

## The words for a touch
A *touch* is any moment at which an enlarged box overlaps the shuttle. It's a plain word, and no type has that name. The types below each record some touches, and each is made from the one above it.

On a path as it's planned, in contacts.stet:

| Type | What it is |
|-|-|
| `Meeting` | One box's touches on one stretch, as the vector loop finds them. It only counts if the box is also near that stretch, and then the box `meets` the shuttle there. |
| `FoundContact` | One box's touches on a whole path, from its first meeting to its last. It has the track's number in the scene. |
| `Contact` | The same for the caller, with the track's identifier. The earliest on a path is its *threat*. |

On a path under one braking plan, in sightings.stet and hits.stet:

| Type | What it is |
|-|-|
| `Sighting` | One box's first touch, with the `RoughTime` that the vector loops give it. |
| `TimedSighting` | The same with a time in microseconds, by which they're sorted. |
| `Hit` | The same for the caller, with its direction and strike speed. Only `advise` has hits. |

## The tests
A module's own tests are beside it, and those of the two calls are in ../contact.tests and ../tests, by subject. They share these files in ../tests:
- fixtures.stet has the usual shuttle, and makes simple tracks, moves and plans. answers.tests checks the answer to a case that's made of those.
- scenarios.stet makes random input, and halving.stet searches for a graze.
- compare.stet judges an answer by the plain versions. Those and the spec functions must stay apart from the code that they check.
