# campbell
A Stet package that follows a wind turbine drivetrain's vibration modes across running speeds, and finds the speeds at which rotation or gear meshing could excite them. That's the data of a Campbell diagram. Frequencies can trade places as the speed rises, so modes are recognized by their shapes.

Add it with `stet add PATH_TO_THIS_FOLDER wind/campbell`. Your program's first `stet release` proves the parts of the package that it uses, which takes up to two minutes on four cores.

```stet
import wind/campbell { Excitation, Mode, Tracker }

fn main() {
  // One weight for each point, such as its mass or inertia.
  var tracker = Tracker.new([1.0, 2.0])

  // The modes at 6 rpm and at 18 rpm, where they've traded places and been rescaled.
  tracker.add(6.0, [
    Mode { hertz: 14.0, shape: [1.0, 1.0] },
    Mode { hertz: 25.0, shape: [2.0, -1.0] },
  ])
  tracker.add(18.0, [
    Mode { hertz: 15.0, shape: [-4.0, 2.0] },
    Mode { hertz: 18.0, shape: [0.5, 0.5] },
  ])

  for track in tracker.tracks() { Console.print("{track.points.map(point => point.hertz)}") }

  excitations = [Excitation.gear_mesh("ring gear", teeth: 100)]
  for crossing in tracker.crossings(excitations) {
    Console.print("track {crossing.track} at {crossing.rpm} rpm and {crossing.hertz} Hz")
  }

  // A resonance can also fall where one track ends and another begins, though none does here.
  for possible in tracker.possible_crossings(excitations) {
    Console.print("possibly at {possible.rpm} rpm and {possible.hertz} Hz")
  }
}
```
```text
[14, 18]
[25, 15]
track 0 at 9 rpm and 15 Hz
track 1 at 12 rpm and 20 Hz
```
demo/main.stet is a fuller program to start from, which also follows a mixed pair: `stet build demo/main.stet -o tmp/demo && tmp/demo`.

## Calls
| Call | What it does |
|-|-|
| `Tracker.new(weights, min_similarity = 0.8, spread = none)` | Starts a sweep. A weight of 0 leaves its point out. A `spread`, from 0 to 1, has modes that share a frequency followed as a group. |
| `tracker.add(rpm, modes)` | Adds the next higher speed, with any number of modes in any order. |
| `tracker.tracks()` | The tracks. Each point has `step`, `mode`, `rpm`, `hertz` and its `similarity` to the point before. One that was linked by its share in a group also has that `share`. |
| `tracker.track_numbers()` | Item `[step][mode]` is that mode's track. Everything is numbered from 0. |
| `tracker.groups()` | The groups of two or more modes, by speed and then by frequency. Each has `step`, `rpm` and its `tracks`, in rising order. There are none without a spread. |
| `tracker.crossings(excitations)` | Each crossing's `track`, `excitation`, `rpm` and `hertz`, slowest first. |
| `tracker.possible_crossings(excitations)` | Where an excitation passes through a break between tracks, slowest first. Each has `ended_track`, `began_track`, `excitation`, the supplied speeds `lower_rpm` and `higher_rpm`, and `rpm` and `hertz`. It refuses the excitations that `crossings` does. |
| `Excitation.rotation(name, shaft_ratio = 1.0)` | A shaft that turns `shaft_ratio` times as fast as the sweep's rpm. |
| `Excitation.gear_mesh(name, teeth, shaft_ratio = 1.0)` | A gear on such a shaft. For a planetary stage with a fixed ring, give the ring's teeth and the carrier's ratio. |
| `excitation.offset_by(hertz)` | The same excitation, with its name, and with `hertz` added to its `offset`. That may be negative. |
| `excitation.harmonic(n)` | Its nth multiple, which has n times its order and n times its offset. |
| `excitation.hertz_at(rpm)` | Its frequency at a speed: its order times the rpm over 60, plus its offset, without the sum's sign. |
| `similarities(before, after, weights)` | Just the matrix of similarities between two lists of modes. It ignores their frequencies. If it refuses a mode, that mode may be in either list. |

If a point moves in several directions, give each direction its own entry and weight. Bad input fails with a `Problem` that says what's wrong.

## How modes are followed
The similarity of shapes a and b is the weighted modal assurance criterion, `sum(w*a*b)^2 / (sum(w*a*a) * sum(w*b*b))`. It runs from 0 to 1, and ignores sign and scale. **It's within 1e-10 (`tolerance`) of a plain loop's answer,** for up to 100,000 points. With more, a plain loop's own rounding can pass that. In the worst case that's tested, of a million points, the loop is 2e-10 from the exact answer, and the package is within 1e-12.

Every mode is compared with every mode at the next speed. The most similar pair is linked first, then the best pair that's still free, and so on down to `min_similarity`. A mode that's left over ends its track or starts a new one, unless a spread links it by its share. Links compare similarities to six decimal places, so the rounding that comes with rescaling a shape doesn't decide a tie. Rescaling can still change a link if a similarity is within a millionth of a rival's or of the threshold, and also within rounding error of where the sixth place steps.

Crossings are interpolated along straight lines between a track's points. A point is on an excitation's line if their frequencies agree to one part in 1e12, so rounding doesn't lose or double a crossing that's right at one of your speeds.

## Sidebands and slip
An offset gives an excitation that isn't in proportion to the speed.

```stet
// The grid's sidebands, 50 Hz either side of a mesh.
mesh = Excitation.gear_mesh("ring gear", teeth: 100)
(lower, upper) = (mesh.offset_by(-50.0), mesh.offset_by(50.0))

// A doubly fed generator's slip: two pole pairs, a gearbox of 125 to 1, and a 50 Hz grid.
slip = Excitation.rotation("slip", shaft_ratio: 2.0 * 125.0).offset_by(-50.0)
ripple = slip.harmonic(6)  // 150 Hz at 6 rpm, 0 at 12 rpm, and 75 Hz at 15 rpm

found = tracker.crossings([lower, mesh, upper, ripple])
```

**A shaft ratio loses its sign before any offset is added,** since a negative one can mean a shaft that turns the other way. So write a slip as the generator less the grid. The grid less the generator is accepted too, but gives another line:

```stet
wrong = Excitation.rotation("slip", shaft_ratio: -250.0).offset_by(50.0)  // 75 Hz at 6 rpm
right = Excitation.rotation("slip", shaft_ratio: 250.0).offset_by(-50.0)  // 25 Hz at 6 rpm
```

A harmonic multiplies the offset, so for a sideband of a harmonic, take the harmonic first.

With a negative offset, the line is a V: one leg falls to 0 Hz, and the other rises from there. Both are searched, so you needn't solve at the speed where it turns, and a track can have two crossings between two of your speeds. A track at 0 Hz has one, at the turn. Near there the offset cancels the rest of the frequency but not its rounding, so a point may be a further 1e-12 times the offset from the line, and still be on it.

## Modes that share a frequency
A planetary stage has modes that share a frequency, and a solver mixes their shapes anew at each speed. Without a spread each shape is followed by itself, so their tracks come back in pieces. `Tracker.new(weights, spread: 0.001)` follows them as a group.

- **Groups.** Put one speed's modes in order of frequency. Two neighbors are in one group if they differ by at most the spread times the higher, so groups can chain. Any other mode is a group of one.
- **Span.** A group's span is every mix of its shapes, which needn't be at right angles or of one size. They're taken in the order supplied, and one is left out if its share in those already kept is above 0.9999. Its mode stays in the group.
- **Share.** A shape's share in a group is its highest similarity to anything in that span. Two modes at neighboring speeds each have a share in the other's group, and the greater is the pair's.
- **Links.** The links above are made first, so a spread only adds to them. Then the pairs that are still free are taken in the same order, by the similarity of their own shapes. Each is linked if its share reaches `min_similarity`, to six decimal places. The two groups may differ in size, so a mode can join a group or split from it.
- **Look-alikes.** A mode's look-alike is a mode at the same speed, in another group, whose similarity to it reaches `min_similarity`, to six decimal places. When a pair's turn comes, it isn't linked by its share if either of its modes has a look-alike that's linked already, by similarity or by share, to a member of the other mode's group. Both modes stay free for later pairs.

A point that's linked this way has a `share`, and its `similarity` is under the threshold. Its link counts like any other for crossings and breaks, so a pair that crosses a line has a crossing on each track.

**Choosing a spread.** Take modes that you know should share a frequency, and see how far apart your solver puts them, as a fraction of the higher. Choose a few times that, but well under the gaps between unrelated modes. 0.001 is a fair start, and 0 groups only equal frequencies. Then check that `groups()` lists what you expect.

It has four limits:
- **Too wide a spread can link unrelated modes.** The more shapes a group has, the more lies in its span. At 1, all of a speed's modes are one group.
- **With too few points, even a narrow spread can link unrelated modes.** Their shapes can't be told apart, so one may lie in a group's span at any frequency. The rule on look-alikes stops some of those links, but it's still a guess.
- **Which track takes which mode is a guess** as a group splits, and within it. It goes by the similarity of shapes that the solver mixed as it liked, so a track can leave a group as another mode than it entered.
- **Shares lose accuracy where a group's shapes are nearly mixes of each other.** Elsewhere a share is within 1e-10 of its exact value. A shape that's only just kept magnifies errors, your solver's too, up to a hundred times, and a chain of such shapes multiplies that. A chain of eight at both speeds can end a track at a threshold of 1, and one of ten at 0.8. Flipping or rescaling can decide whether a shape is kept, if its share is within rounding of 0.9999.

## Breaks between tracks
`crossings` only searches along tracks, so **an empty list from it doesn't mean that a speed is safe.** Call `possible_crossings` too, which searches where one track ends and another begins.

For each two neighboring speeds, it takes the tracks that end at the lower and those that begin at the higher. It pairs the end and the beginning that are nearest in frequency, then the nearest two that are still free, until either kind runs out. A tie goes to the ending mode that's first in its list, and then to the beginning mode that's first in its. Each pair is a break, however far apart its frequencies are.

A possible crossing is a place, strictly between a break's two speeds, where an unbroken track through its two points would have a crossing. Its `rpm` and `hertz` are where a straight line between them meets the excitation. A point that's on the line already has its crossing, so there's no possible one there. They come in order of `rpm`, then `ended_track`, then `excitation`.

A line that turns between a break's two speeds can pass through it without a change of side, so each leg is taken by itself. A point that's on one leg doesn't hide the other. If both pass through, the break has two possible crossings, or one if it's at 0 Hz, where they join.

The search has two limits:
- **Pairing by frequency is a guess.** The two tracks may be different modes, so the resonance may be at another speed, or not there at all. A wrong guess can also hide one, as when two modes trade sides of a line just where both tracks break.
- **An end or a beginning that's left over gives no warning,** as when a mode is missing at one speed.

If tracks break near an excitation, solve more speeds there. That won't help two modes that share a frequency, as a planetary stage's do, if your solver mixes their shapes differently at each speed. Give the tracker a spread, or their resonances will often show only as possible crossings.

## Speed
The dot products use SIMD (AVX2 or AVX-512 on x86-64) on all cores. A Tracker sums each pair over a sample of the points first, which puts a ceiling on its similarity. It leaves the sum there only if one of the two modes has a match that's above the ceilings of all its rivals. Every other pair is summed over all points, in 64 bits, so the links are those of summing every pair in full. `similarities` finishes every sum.

These are bench/main.stet's times for one speed, on four cores of an AMD EPYC with AVX-512:

| Modes | Points | Four cores | One core | Plain loop |
|-:|-:|-:|-:|-:|
| 30 | 6,000 | 0.06 ms | 0.11 ms | 1.9 ms |
| 100 | 10,000 | 0.24 ms | 0.78 ms | 25 ms |
| 300 | 30,000 | 2.3 ms | 8.9 ms | 690 ms |

Most of that is spent reading the shapes, so AVX2 is about as fast. If no match stands out, as when all the shapes are alike, every sum is finished, and 100 modes take about nine times as long.

bench/study.stet is a design study of 20 sweeps, each of 100 speeds with about 100 modes of 15,000 points. The package's share of it is 0.9 s and 16 MB. A Tracker holds one copy of the latest speed's shapes, which is 12 MB there.

A spread only costs time at or just after a speed that has a group. There `add` holds a second copy of the earlier speed's shapes until it returns. bench/groups.stet adds 100 modes of 15,000 points, two thirds of them in mixed pairs. That takes 1 to 1.7 times as long as `similarities` if they're mixed at random, and twice as long if every pair needs its shares. If no mode matches any other, so that every track breaks, it's 2.9 to 3.1 times. A group's time grows with the square of its size, on one core: with all those modes in one group, a speed takes 0.13 s. Look-alikes are only sought where modes join a group or split from it. bench/splits.stet has them all do so at every speed, and there that search is at most about a fifth of the time.

Breaks are only worked out when you call `possible_crossings`, which sorts every pair of an end and a beginning at each speed. If every track breaks, that takes about 5 ms a speed for 300 modes, and 0.5 s and 350 MB for 2,000. bench/crossings.stet times both searches.

## What's proved
These hold for every input to the package's calls, as long as memory doesn't run out. The main claims are in campbell.stet and proved.stet.

- **Tracks.** Every mode of a speed that was accepted is in exactly one track, with its speed and frequency, and stays there as more speeds are added. No track is empty, skips a speed or has two modes at one.
- **A track never goes on through a poor match.** Each link's `similarity` reaches the threshold, to six decimal places, or else the tracker has a spread and the link's `share` does. That `similarity` is exactly what `similarities` gives for the two modes.
- **No pair that's similar enough is passed over,** unless one of its modes has a link that's at least as good, to six decimal places. The proof supposes that the shortcut under "Speed", which is taken from 256 points up, never underrates a pair. That's only tested, and so is how ties are broken.
- **A spread only adds links.** Every link that a sweep has without one, it has with one, with the same similarity and no share. Without a spread there are no groups. It's only tested that a spread finds the right groups and shares, and adds every link that it should.
- **Look-alikes.** Neither mode of a link by share has a look-alike that's linked to a member of the other mode's group. That's proved of the step that makes those links. That it's given the right groups is only tested.
- **Similarities.** Item `[i][j]` is the formula for those two modes, added up in the same order on any number of cores. That it's within `tolerance` of a plain loop's answer is only tested. So are two steps on the way: totaling a SIMD vector, and rescaling a huge or tiny shape.
- **Crossings.** A track has exactly one for each of its points that's on an excitation's line, and one for each time that it passes through the line between two points. That includes both legs of a V that dips under it, which count once for a track at 0 Hz. There are no others, and they come slowest first.
- **Possible crossings.** Ends and beginnings are paired as described above, ties included. Each break has exactly one for each place where an excitation passes through it, so it has two if both legs of a V do. There are no others, and they come in the stated order, with their break's two speeds.
- **Their speeds.** A crossing at a point has that point's speed. Any other crossing or possible crossing is between its two points' speeds, and is interpolated from how far each is from the line. Interpolating errs by at most about 1e-14 times the higher speed, for speeds from 1e-9 to 1e9 rpm and distances from 1e-18 to 1e9 Hz. That leaves out the rounding of the distances themselves, so a track that runs almost along a line is placed less accurately.
- **Their frequencies.** Every crossing and possible crossing has its excitation's frequency at its speed, and that's never negative.
- **A change of sides is reported.** Take two neighboring speeds with equally many modes, none of them on an excitation's line. If the number below the line changes by n, there are at least n crossings and possible crossings there in all.
- **Refusals.** Good input is accepted. A refused speed changes nothing, and its `Problem` names a fault that it has. A Tracker always refuses bad weights, thresholds, spreads, speeds, frequencies, sizes and excitations. That a shape is always refused if it isn't finite or doesn't move is only tested.
- **Panics.** No index, size or count can cause one. That a similarity is a number from 0 to 1 is checked on every call, and `add` or `similarities` would panic if it weren't. Shapes are rescaled so that this can't happen, but that's only tested.

## What's only tested
Most of this rests on how long sums round, which the prover can't follow.

- Similarities agree with the plain version in tests/plain.stet, also for shapes and weights scaled by 1e-300 or 1e300, and with another extreme unit at each point.
- Flipping and rescaling change no track, and the tracks are those of a plain model, on generated sweeps that are full of ties.
- With a spread, the groups, the links by share and their shares are those of a plain model, and flipping and rescaling still change no track.
- Copies of one shape at different frequencies carry on just one of a group's tracks, unless their own similarities link more.
- No track of a group ends while its span stays the same and no other mode has a share in it. That's tested on groups of up to seven, also with shapes that are only just kept, at thresholds of 0.01, 0.8 and 1.
- A ceiling is above its similarity, also for extreme weights, faint shapes and sketches of 300,000 points. Cutting sums short changes no link, on sweeps with twins, near twins and local movements.
- Finite shapes of any size cause no panic. A movement that isn't finite is refused at any point, and so is a shape that doesn't move.
- The crossings and possible crossings are those of exact arithmetic, for speeds, shaft ratios, offsets and frequencies that are given as decimals.
- A track that's broken at every speed has the same resonances, as crossings and possible ones, as it has unbroken.
- With an offset of 0, their speeds and frequencies are exactly those of a search that knows nothing of offsets.
- Both resonances of a planetary pair are reported, as crossings or possible ones, when its shapes are mixed at random at each speed.
- An `Excitation` has the frequency of its shaft, teeth, offsets and harmonic.
- The order of the tracks, and of crossings that are at one speed.
- The words of an excitation's refusal are true of it.
- A new program that adds the package can be released, and prints what its ordinary build does. test/release.sh tries one that asks for a similarity. The scripts in slow/ try the example above, each call by itself and all of them together. They take several minutes and the gate doesn't run them, so run them from this folder after any change to the code or its proofs.
