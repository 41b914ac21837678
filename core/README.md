# Inside the package

This page is for the package's programmers. Its users need only [../README.md](../README.md).

## The words for a touch
A *touch* is any moment at which an enlarged box overlaps the shuttle. It's a plain word, and no type has that name. The types below each record some touches, and each is made from the one above it.

On a path as it's planned, in contacts.stet:

| Type | What it is |
|-|-|
| `Meeting` | One box's touches on one stretch, as the vector loop finds them. It only counts if the box is also near that stretch, and then the box `meets` the shuttle there. |
| `FoundContact` | One box's touches on a whole path, from its first meeting to its last. It has the track's number in the scene. |
| `Contact` | The same for the caller, with the track's identifier. The earliest on a path is its *threat*. |

On a path under one braking plan, in sightings.stet and hits.stet:

| Type | What it is |
|-|-|
| `Sighting` | One box's first touch, with the `RoughTime` that the vector loops give it. |
| `TimedSighting` | The same with a time in microseconds, by which they're sorted. |
| `Hit` | The same for the caller, with its direction and strike speed. Only `advise` has hits. |
