# campbell
This Stet package finds the running speeds at which a wind turbine's drivetrain could resonate.

A drivetrain has many natural ways of vibrating, called *modes*. Each has a frequency and a *shape*, which is how far each point of your model moves. Turning shafts and meshing gears shake the drivetrain at frequencies that depend on the speed, and each such source is an *excitation*. A resonance can happen wherever an excitation's frequency meets a mode's.

You supply the modes that your solver found at a series of rising speeds, called a *sweep*. Their frequencies can trade places as the speed rises, so the package recognizes each mode by its shape, and follows it from speed to speed as a *track*. It then finds where the tracks meet the excitations. That's the data of a Campbell diagram.

## A first program
Add the package with `stet add PATH_TO_THIS_FOLDER wind/campbell`. Your program's first `stet release` proves the parts of the package that it uses, which takes about two minutes on four cores.

```stet
import wind/campbell { Excitation, Mode, Tracker }

fn main() {
  // One weight for each point, such as its mass or inertia.
  var tracker = Tracker.new([1.0, 2.0])

  // The modes at 6 rpm and at 18 rpm, where they've traded places and been rescaled.
  tracker.add(6.0, [
    Mode { hertz: 14.0, shape: [1.0, 1.0] },
    Mode { hertz: 25.0, shape: [2.0, -1.0] },
  ])
  tracker.add(18.0, [
    Mode { hertz: 15.0, shape: [-4.0, 2.0] },
    Mode { hertz: 18.0, shape: [0.5, 0.5] },
  ])

  for track in tracker.tracks() { Console.print("{track.points.map(point => point.hertz)}") }

  excitations = [Excitation.gear_mesh("ring gear", teeth: 100)]
  for crossing in tracker.crossings(excitations) {
    Console.print("track {crossing.track} at {crossing.rpm} rpm and {crossing.hertz} Hz")
  }

  // A resonance can also fall where one track ends and another begins, though none does here.
  for possible in tracker.possible_crossings(excitations) {
    Console.print("possibly at {possible.rpm} rpm and {possible.hertz} Hz")
  }
}
```
```text
[14, 18]
[25, 15]
track 0 at 9 rpm and 15 Hz
track 1 at 12 rpm and 20 Hz
```
demo/main.stet is a fuller program to start from. Run it from this folder with `stet build demo/main.stet -o tmp/demo && tmp/demo`.

## Following a sweep
Start with `Tracker.new(weights)`. A point's *weight*, such as its mass or inertia, says how much it counts, and a weight of 0 leaves it out. If a point moves in several directions, give each direction its own entry and weight. Then call `tracker.add(rpm, modes)` for each speed, from the slowest up, with any number of modes in any order. Bad input fails with a `Problem` that says what's wrong, and changes nothing.

The *similarity* of two shapes runs from 0, for unrelated ones, to 1, for the same pattern in any scale and with either sign. For shapes a and b with weights w, it's `sum(w*a*b)^2 / (sum(w*a*a) * sum(w*b*b))`, which is known as the weighted modal assurance criterion.

The tracker compares every mode with every mode at the next speed. It *links* the most similar pair, which puts them in one track. Then it links the best pair whose modes are both still free, and so on down to a *threshold*. That's 0.8, unless you give `Tracker.new` another `min_similarity`. A mode that's left over ends its track or begins a new one.

You can read the results at any time. Everything is numbered from 0, and a speed's number is its *step*.
- `tracker.tracks()` returns the tracks. A track has `points` of its own, one for each of its speeds, with the `step`, `mode`, `rpm` and `hertz` there and the `similarity` to the point before.
- `tracker.track_numbers()[step][mode]` is the number of that mode's track.

If you only want to compare two lists of modes, `similarities(before, after, weights)` returns the whole matrix. It ignores their frequencies. If it refuses a mode, that mode may be in either list.

## Finding its resonances
First describe the excitations.
- `Excitation.rotation(name, shaft_ratio = 1.0)` is a shaft that turns `shaft_ratio` times as fast as the sweep's rpm.
- `Excitation.gear_mesh(name, teeth, shaft_ratio = 1.0)` is a gear on such a shaft. For a planetary stage with a fixed ring, give the ring's teeth and the carrier's ratio.
- `excitation.harmonic(n)` is an excitation's nth multiple.

An excitation's *line* is its frequency at each speed, which `excitation.hertz_at(rpm)` returns. **Make both of these searches,** since an empty list from the first doesn't mean that a speed is safe. Each lists the slowest first.

1. `tracker.crossings(excitations)` finds each *crossing*, where a line meets a track. It has the numbers of the `track` and the `excitation`, and the `rpm` and `hertz`. A track is taken to run straight between your speeds, and isn't extended past its ends.
2. `tracker.possible_crossings(excitations)` searches the *breaks*, where one track ends and another begins at the next speed. A *possible crossing* is a place, strictly between those two speeds, where an unbroken track would have a crossing. It has the `ended_track` and its `lower_rpm`, the `began_track` and its `higher_rpm`, and the `excitation`, `rpm` and `hertz`.

To find the breaks between two speeds, the search pairs the end and the beginning that are nearest in frequency, however far apart that is. Then it pairs the nearest two that are left, until either kind runs out.

## Modes that share a frequency
A planetary stage has modes that share a frequency, and a solver mixes their shapes anew at each speed. If each shape is followed by itself, their tracks come back in pieces, and their resonances often show only as possible crossings. Solving more speeds won't help. Give the tracker a *spread* instead, as in `Tracker.new(weights, spread: 0.001)`.

A spread is a fraction from 0 to 1. Two modes that are neighbors in frequency are in one *group* if they differ by at most that fraction of the higher, so groups can chain. Any other mode is a group of one. `tracker.groups()` lists the groups of two or more, by speed and then by frequency. Each has its `step`, its `rpm` and its `tracks`, in rising order.

A group's *span* is every mix of its shapes, and a shape's *share* in a group is its highest similarity to anything in that span. The tracker makes its ordinary links first. Then it takes the pairs that are still free, the most similar first, and links each if either mode's share in the other's group reaches the threshold. So a mode can also join a group or split from it. The new point has the greater of the two shares as its `share`, and the link counts like any other in both searches.

There's one exception. A mode's *look-alike* is a mode at the same speed, in another group, whose similarity to it reaches the threshold. A pair isn't linked by share if either of its modes has a look-alike that's linked already to a member of the other mode's group. Both modes stay free for later pairs.

To choose a spread, see how far apart your solver puts modes that should share a frequency. Choose a few times that, but well under the gaps between unrelated modes. A fair start is 0.001, and 0 groups only equal frequencies. Then check that `groups()` lists what you expect, and keep these limits in mind:
- **Too wide a spread can link unrelated modes,** since more lies in a larger group's span. At 1, all of a speed's modes are one group.
- **With too few points, even a narrow spread can link unrelated modes,** since their shapes can't be told apart. The rule on look-alikes stops only some of those links.
- **Which track takes which mode is a guess** within a group and as it splits. A track can leave a group as another mode than it entered.
- **If a group's shapes are noisy, give them at right angles,** so that their similarities to each other are 0. Shapes that are nearly mixes of each other magnify the noise, which can end a track.
- **Give rigid-body modes, in which nothing flexes, exactly 0 Hz.** A solver returns their frequencies as noise near 0, which a narrow spread won't group. If the noise is negative, the whole speed is refused.
- **A spread that chains hundreds of modes into one group can make a sweep take minutes.**

## Sidebands and slip
Some excitations aren't in proportion to the speed. `excitation.offset_by(hertz)` adds a fixed frequency, called an *offset*, which may be negative. The line is then the excitation's `order`, which is how often it shakes in each turn, times the rpm over 60, plus its `offset`, without that sum's sign.

```stet
// The grid's sidebands, 50 Hz either side of a mesh.
mesh = Excitation.gear_mesh("ring gear", teeth: 100)
(lower, upper) = (mesh.offset_by(-50.0), mesh.offset_by(50.0))

// A doubly fed generator's slip: two pole pairs, a gearbox of 125 to 1, and a 50 Hz grid.
slip = Excitation.rotation("slip", shaft_ratio: 2.0 * 125.0).offset_by(-50.0)
ripple = slip.harmonic(6)  // 150 Hz at 6 rpm, 0 at 12 rpm, and 75 Hz at 15 rpm

found = tracker.crossings([lower, mesh, upper, ripple])
```

A harmonic multiplies the offset too, so for a sideband of a harmonic, take the harmonic first.

With a negative offset, the line is a V: one *leg* falls to 0 Hz, and the other rises from there. Both legs are searched, so you needn't solve at the speed where it turns, and a track or a break can be crossed twice between two of your speeds. One at 0 Hz is crossed once, at the turn.

**A shaft ratio loses its sign before any offset is added,** since a negative one can mean a shaft that turns the other way. So write a slip as the generator less the grid. The grid less the generator is accepted too, but gives another line:

```stet
wrong = Excitation.rotation("slip", shaft_ratio: -250.0).offset_by(50.0)  // 75 Hz at 6 rpm
right = Excitation.rotation("slip", shaft_ratio: 250.0).offset_by(-50.0)  // 25 Hz at 6 rpm
```

## When a resonance can be missed
Both searches can come back empty although there's a resonance.
- **Pairing ends with beginnings is a guess.** The two tracks may be different modes, so a resonance may be at another speed, or not there at all. A wrong guess can also hide one, as when two modes trade sides of a line just where both tracks break.
- **An end or a beginning that's left over gives no warning,** as when a mode is missing at one speed.
- **A wrong link can hide a crossing.** Links compare similarities to six decimal places. Where weights differ greatly, that may not tell two shapes apart, as with [1, 1] and [1, -1] under weights of [1e8, 1]. A spread can make wrong links too, as its limits above say.
- **A slip that's written the wrong way round is another line,** so its own resonances aren't searched for.

If tracks break near an excitation, solve more speeds there, or give a spread if those modes share a frequency.

## What's proved
Stet's prover has checked that these statements hold for every input, as long as memory doesn't run out. **The proofs assume that some unproved library code works as its authors say,** as a release's report also notes. The main claims are in campbell.stet and proved.stet.

- Every mode of a speed that was accepted is in exactly one track, with its speed and frequency, and stays there. No track is empty, skips a speed or has two modes at one.
- A track never goes on through a poor match. Each link's `similarity` reaches the threshold, to six decimal places, or else the tracker has a spread and the link's `share` does. That `similarity` is exactly what `similarities` gives.
- No pair that's similar enough is passed over, unless one of its modes has a link that's at least as good, to six decimal places. For shapes of 256 points or more, the tracker first rules pairs out from a sample of the points. The proof supposes that this shortcut never underrates a pair.
- A spread only adds links. Every link that a sweep has without one, it has with one, with the same similarity and no share. Without a spread there are no groups.
- The step that links by share keeps the rule on look-alikes, for the groups that it's given.
- Each similarity is the formula for its two modes, added up in the same order on any number of cores.
- A track has exactly one crossing for each of its points that's on a line, and one for each time that it passes through the line between two points. There are no others, and they come slowest first.
- Ends and beginnings are paired as this page describes, ties included. A break has exactly one possible crossing for each place where a line passes through it. There are no others, and they come in order, with their break's two speeds.
- A crossing at a point has that point's speed. Any other crossing or possible crossing is interpolated between its two points' speeds, as accurately as the fine print says. Each has its excitation's frequency at its speed, and that's never negative.
- A change of sides is reported. Take two neighboring speeds with equally many modes, none of them on a line. If the number below that line changes by n, there are at least n crossings and possible crossings there in all.
- Good input is accepted. A tracker always refuses bad weights, thresholds, spreads, speeds, frequencies, sizes and excitations. A refused speed changes nothing, and its `Problem` names a fault that it has.
- No index, size or count can cause a panic.

That a similarity is a number from 0 to 1 is checked on every call, and `add` or `similarities` would panic if it weren't.

## What's only tested
Most of this rests on how long sums round, which the prover can't follow. The *plain version* is a slow and simple one, in tests/plain.stet.

- Similarities agree with the plain version, even for huge or tiny shapes and weights. Rescaling those shapes, and totaling the sums that the processor keeps side by side, are outside the proof of the formula.
- Tracks are those of the plain version, ties included. Flipping or rescaling a shape changes no track.
- The shortcut never underrates a pair, and changes no link.
- A spread finds the plain version's groups, shares and links. Copies of one shape at different frequencies carry on just one of a group's tracks, unless their own similarities link more.
- No track of a group ends while its span stays the same and no other mode has a share in it. That's tested on groups of up to seven.
- Finite shapes of any size cause no panic. A shape is refused if it isn't finite or doesn't move.
- Both searches agree with exact arithmetic on numbers that are given as decimals. A track that's broken at every speed keeps its resonances, and so does a planetary pair that's mixed at random. An offset of 0 changes no answer.
- An `Excitation` has the frequency of its shaft, teeth, offsets and harmonic, and the words of its refusal are true of it.
- Tracks come in the order that they began, and crossings at one speed come in a fixed order.
- A program that adds the package can be released, and prints what its ordinary build does. test/release.sh tries one, and the scripts in slow/ try the first program above and every call.

## Fine print
**Similarities** are within 1e-10 (`tolerance`) of the plain version's, for up to 100,000 points. With more, the plain version's own rounding can pass that. In the worst case that's tested, of a million points, it's 2e-10 from the exact answer, and the package is within 1e-12.

**Links** compare similarities and shares to six decimal places, and so does the rule on look-alikes. That keeps the rounding of a rescaled shape from deciding a tie. Rescaling can still change a link if a value is within a millionth of another pair's or of the threshold, and also within rounding of where the sixth place steps.

**A span** takes its group's shapes in the order supplied, at any size. It leaves one out if its share in those already kept is above 0.9999, though that mode stays in the group. Within rounding of 0.9999, flipping or rescaling can decide that.

**Shares** are within 1e-10 of their exact values, except where a group's shapes are nearly mixes of each other. A shape that's only just kept magnifies errors up to a hundred times, and a chain of such shapes multiplies that. A chain of eight at both speeds can end a track at a threshold of 1, and one of ten at 0.8.

**A point is on a line** if their frequencies differ by at most 1e-12 times the line's, plus 1e-12 times the size of its offset. So rounding doesn't lose or double a crossing that's right at one of your speeds. A break has no possible crossing at such a point, but still has one if the line turns and passes through it elsewhere.

**Interpolating** errs by at most about 1e-14 times the higher speed, for speeds from 1e-9 to 1e9 rpm and points that are from 1e-18 to 1e9 Hz off the line. That leaves out the rounding of those distances themselves, so a track that runs almost along a line is placed less accurately.

**A tie between breaks** goes to the ending mode that's first in its list, and then to the beginning mode that's first in its. Possible crossings at one speed are in order of `ended_track`, and then of `excitation`.

**Adding a speed** of 100 modes with 10,000 points usually takes under a millisecond without a spread. The sums use SIMD on all cores, and between calls a tracker holds only the latest speed's shapes. [bench/README.md](bench/README.md) has the timings.
