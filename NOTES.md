# Notes

## Open questions
None.

## Rules that must always hold
1. Each mode that I supply is in exactly one track.
2. Flipping or rescaling a shape never changes which track it's in, except where a similarity is within rounding of a step in its sixth decimal place. For example, [1, 0] isn't linked to [1, 0.5000005968218214], but is to 15 times that.
3. A track never goes on through a poor match, and never ends while a good enough match is free.
4. Every similarity is within 1e-10 of what the plain formula gives. Past 100,000 points that means its exact value, since a plain loop can drift further.
5. No crossing along a track is missed, counted twice or made up.
6. Bad data is refused with a reason, and leaves my tracks as they were.
7. Every break that an excitation passes through is reported as a possible crossing exactly once, and nothing else is.
8. Take two neighboring speeds with equally many modes, none of them on an excitation's line. If the number below the line changes by n, I get at least n crossings and possible crossings there in all.

## Other rules
- Shapes are real. If a solver gives complex ones, the caller has to make them real first.
- Each shape is followed by itself, also where modes share a frequency.
- Nearness in frequency is the difference of the numbers as they're stored, for links and breaks alike. So 0.3 Hz is nearer to 0.2 than 0.1 is.
- Between equally similar pairs, the nearer in frequency is linked, and then the one whose modes come first in their lists.
- A match that's exactly on the threshold is good enough. A threshold of 0 links every mode that it can.
- A track that has ended never resumes, so a mode that's missing at one speed comes back as a new track.
- A track that meets an excitation at a supplied speed has one crossing there, even if it only touches. One that runs along the line has a crossing at each of those speeds.
- Crossings at one speed are in order of track, and then of excitation.
- An excitation is refused unless its order is above 0, and its frequency at the latest speed is finite.
- Speeds and frequencies may be 0, so a 0 Hz mode at a standstill crosses every excitation there.
- A shape is refused if it doesn't move at any point that has weight, or if any of its movements isn't finite, even at a point with no weight.
