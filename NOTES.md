# Notes

## Open questions
None.

## Rules that must always hold
1. Each mode that I supply is in exactly one track.
2. Flipping or rescaling a shape never changes which track it's in, except within rounding of a cutoff: a step in the sixth decimal place of a similarity or a share, or the 0.9999 above which a shape is left out of a span. For example, [1, 0] isn't linked to [1, 0.5000005968218214], but is to 15 times that.
3. A track never goes on through a poor match, and never ends while a good enough match is free. A match is good enough if its similarity reaches the threshold or, with a spread, if its share does and neither of its modes has a look-alike that's linked already to a member of the other mode's group. A mode's look-alike is a mode at the same speed, in another group, whose similarity to it reaches the threshold, to six decimal places.
4. Every similarity is within 1e-10 of what the plain formula gives. Past 100,000 points that means its exact value, since a plain loop can drift further.
5. No crossing along a track is missed, counted twice or made up.
6. Bad data is refused with a reason, and leaves my tracks as they were.
7. Every place where an excitation passes through a break is reported as a possible crossing exactly once, and nothing else is. Those are the places, strictly between the break's two speeds, where an unbroken track through its two points would have a crossing.
8. Take two neighboring speeds with equally many modes, none of them on an excitation's line. If the number below the line changes by n, I get at least n crossings and possible crossings there in all.
9. A spread only adds links. Every link that I get without one, I get with one, with the same similarity.
10. At a threshold of 0.01 or more, however my solver mixes a group's shapes, none of its tracks ends if the next speed has a group of the same size and span, with no shape left out, in which no other mode of either speed has any share, except where a group's shapes are nearly mixes of each other.
11. Every share is within 1e-10 of its exact value, except where a group's shapes are nearly mixes of each other.
12. On given tracks, an excitation with no offset, or an offset of 0, has exactly the crossings and possible crossings that it did before there were offsets.
13. Every crossing and possible crossing has its excitation's frequency at its speed, and that's never negative.
14. A program that uses any of the package's calls can be released, with no further steps.

## Other rules
- Shapes are real. If a solver gives complex ones, the caller has to make them real first.
- Without a spread, each shape is followed by itself, also where modes share a frequency. With one, even of 0, the modes that this leaves free are then linked by their shares in each other's groups.
- Nearness in frequency is the difference of the numbers as they're stored, for links, breaks and groups alike. So 0.3 Hz is nearer to 0.2 than 0.1 is, and a spread of 0.3 just fails to group 0.7 Hz with 1.
- Between equally similar pairs, the nearer in frequency is linked, and then the one whose modes come first in their lists.
- A match that's exactly on the threshold is good enough. A threshold of 0 links every mode that it can.
- A track that has ended never resumes, so a mode that's missing at one speed comes back as a new track.
- A track that meets an excitation at a supplied speed has one crossing there, even if it only touches. One that runs along the line has a crossing at each of those speeds.
- Crossings at one speed are in order of track, and then of excitation.
- An excitation's frequency is its order times the rpm over 60, plus its offset, with the sign dropped. By rule 12, `hertz_at` keeps the sign if the offset is 0, which only shows at a negative speed or order.
- A shaft ratio loses its sign before any offset is added, since a negative one can mean a shaft that turns the other way. So a slip is the generator's frequency less the grid's, and a ratio of -250 that's offset by 50 Hz is their sum.
- With an offset, a point is on a line if it's within 1e-12 times the line's frequency plus 1e-12 times the offset's size.
- A track can cross a line twice between two speeds, once as the line falls and once as it rises. A track at 0 Hz has one crossing, where the line turns.
- A break with a point on a line still has a possible crossing if the line turns and passes through it at another speed.
- An excitation is refused unless its order is above 0, and its offset and its frequency at the latest speed are finite.
- Speeds and frequencies may be 0, so a 0 Hz mode at a standstill crosses every excitation that has no offset there.
- A shape is refused if it doesn't move at any point that has weight, or if any of its movements isn't finite, even at a point with no weight.
