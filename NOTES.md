# Notes

## Open questions
- **Should a crossing be reported where a track breaks?** Nothing is searched between one track's end and another's start, so a resonance there is left out with no warning. The spec asks only for the crossings of tracks. `crossings` could also return the breaks that an excitation passes through.
- **Should modes that share a frequency be followed as a group?** A planetary stage has such pairs, and a solver may mix their shapes differently at each speed. Each shape is followed by itself, so their tracks may break. A 20 Hz pair that was mixed at random at each rpm from 6 to 16 lost its crossing with a 99-tooth mesh in 374 of 1,000 sweeps.
- **Are six decimal places right for links?** Shapes that differ by less are told apart by frequency. With weights [1e8, 1], the shapes [1, 1] and [1, -1] aren't followed as they trade places. Rule 2 also has an exception where the sixth place steps: [1, 0] isn't linked to [1, 0.5000005968218214], but is to 15 times that. More places would shrink the first gap and make the second likelier.
- **How near is on an excitation's line?** One part in 1e12, which covers rounding. It doesn't cover a solver's error, or frequencies that were printed to a few digits.
- **Does comparing every shape with every shape mean finishing every sum?** Every pair gets a weighted dot product, but a Tracker stops one after a sample of the points if the rest couldn't make that pair a link. The tracks are the same either way.
- **Are shapes real or complex?** The spec speaks of movements that can be flipped, so they're real. A solver that models gyroscopic effects or damping gives complex ones, which the caller has to make real first.
- **What are the weights?** One for each entry of a shape, such as its mass or inertia, and the same at every speed. A full mass matrix isn't accepted.
- **How good is good enough?** A similarity of 0.8, unless the caller gives another.

## Rules that must always hold
1. Each mode that I supply is in exactly one track.
2. Flipping or rescaling a shape never changes which track it's in.
3. A track never goes on through a poor match, and never ends while a good enough match is free.
4. Every similarity is within 1e-10 of what the plain formula gives. Past 100,000 points that means its exact value, since a plain loop can drift further.
5. No crossing along a track is missed, counted twice or made up.
6. Bad data is refused with a reason, and leaves my tracks as they were.

## Other rules
- Between equally similar pairs, the nearer in frequency is linked, and then the one whose modes come first in their lists.
- A match that's exactly on the threshold is good enough. A threshold of 0 links every mode that it can.
- A track that has ended never resumes, so a mode that's missing at one speed comes back as a new track.
- A track that meets an excitation at a supplied speed has one crossing there, even if it only touches. One that runs along the line has a crossing at each of those speeds.
- Crossings at one speed are in order of track, and then of excitation.
- An excitation is refused unless its order is above 0, and its frequency at the latest speed is finite.
- Speeds and frequencies may be 0, so a 0 Hz mode at a standstill crosses every excitation there.
- A shape is refused if it doesn't move at any point that has weight, or if any of its movements isn't finite, even at a point with no weight.
