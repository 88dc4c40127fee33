# Notes

## Open questions
- **Does comparing every shape with every shape mean finishing every sum?** Every pair gets a weighted dot product, but a Tracker stops one after a sample of the points if the rest couldn't make that pair a link. The tracks are the same either way.
- **Are shapes real or complex?** The spec speaks of movements that can be flipped, so they're real. A solver that models gyroscopic effects or damping gives complex ones, which the caller has to make real first.
- **What are the weights?** One for each entry of a shape, such as its mass or inertia, and the same at every speed. A full mass matrix isn't accepted.
- **How good is good enough?** A similarity of 0.8, unless the caller gives another.
- **Should modes that share a frequency be followed as a group?** A planetary stage has such pairs, and a solver may mix their shapes differently at each speed. Each shape is followed by itself, so their tracks may break.

## Rules that must always hold
1. Each mode that I supply is in exactly one track.
2. Flipping or rescaling a shape never changes which track it's in.
3. A track never goes on through a poor match, and never ends while a good enough match is free.
4. Every similarity is within 1e-10 of what the plain formula gives. Past 100,000 points that means its exact value, since a plain loop can drift further.
5. No crossing along a track is missed, counted twice or made up.
6. Bad data is refused with a reason, and leaves my tracks as they were.

## Other rules
- Between equally similar pairs, the nearer in frequency is linked, and then the one whose modes come first in their lists.
- A match that's exactly on the threshold is good enough. A threshold of 0 links every mode that it can.
- A track that has ended never resumes, so a mode that's missing at one speed comes back as a new track.
- A track that meets an excitation at a supplied speed has one crossing there, even if it only touches. One that runs along the line has a crossing at each of those speeds.
- Crossings at one speed are in order of track, and then of excitation.
- An excitation is refused unless its order is above 0, and its frequency at the latest speed is finite.
- Speeds and frequencies may be 0, so a 0 Hz mode at a standstill crosses every excitation there.
- A shape is refused if it doesn't move at any point that has weight, or if any of its movements isn't finite, even at a point with no weight.
