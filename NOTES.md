# Notes

## Open questions
None.

## Rules that must always hold
1. Each mode that I supply is in exactly one track.
2. Flipping or rescaling a shape never changes which track it's in, except within rounding of a cutoff: a step in the sixth decimal place of a similarity or a share, or the 0.9999 above which a shape is left out of a span. For example, [1, 0] isn't linked to [1, 0.5000005968218214], but is to 15 times that.
3. A track never goes on through a poor match, and never ends while a good enough match is free. A match is good enough if its similarity reaches the threshold or, with a spread, if its share does and neither of its modes has a look-alike that's linked already to a member of the other mode's group. A mode's look-alike is a mode at the same speed, in another group, whose similarity to it reaches the threshold, to six decimal places.
4. A spread only adds links. Every link that I get without one, I get with one, with the same similarity.
5. At a threshold of 0.01 or more, however my solver mixes a group's shapes, none of its tracks ends if the next speed has a group of the same size and span, with no shape left out, in which no other mode of either speed has any share, except where a group's shapes are nearly mixes of each other.
6. Every similarity and every share is within 1e-10 of its true value. For a similarity, that's what the plain formula gives, or its exact value past 100,000 points, since a plain loop can drift further. For a share it's the exact value, and the rule doesn't cover a group whose shapes are nearly mixes of each other.
7. Every place where an excitation meets a track is reported exactly once, as a crossing, and so is every place where it passes through a break, as a possible crossing. Nothing else is reported. A break's places are those, strictly between its two speeds, where an unbroken track through its two points would have a crossing.
8. Take two neighboring speeds with equally many modes, none of them on an excitation's line. If the number below the line changes by n, I get at least n crossings and possible crossings there in all.
9. Every crossing and possible crossing has its excitation's frequency at its speed, and that's never negative.
10. Bad data is refused with a reason, and leaves my tracks as they were.
11. A program that uses any of the package's calls can be released, with no further steps.

## Other rules
- Shapes are real. If a solver gives complex ones, the caller has to make them real first.
- A shape is refused if it doesn't move at any point that has weight, or if any of its movements isn't finite, even at a point with no weight.
- An excitation is refused unless its order is above 0, and its offset and its frequency at the latest speed are finite.
- Speeds and frequencies may be 0, so a 0 Hz mode at a standstill crosses every excitation that has no offset there.
- Nearness in frequency is the difference of the numbers as they're stored, for links, breaks and groups alike. So 0.3 Hz is nearer to 0.2 than 0.1 is, and a spread of 0.3 just fails to group 0.7 Hz with 1.
- Between equally similar pairs, the nearer in frequency is linked, and then the one whose modes come first in their lists.
- A threshold of 0 links every mode that it can.
- A track that has ended never resumes, so a mode that's missing at one speed comes back as a new track.
- Crossings at one speed are in order of track, and then of excitation.
- `hertz_at` keeps its sign if the offset is 0, which only shows at a negative speed or order.
