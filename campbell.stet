// Follows a drivetrain's vibration modes across running speeds by comparing their shapes, and finds
// the speeds at which rotation or gear meshing could excite them.

pub module

// A panic would end the caller's program, where bad data should only be refused.
must only panic explicitly

import ./src/breaks
import ./src/crossings
import ./src/group_links
import ./src/groups { Grouping }
import ./src/linking { Criterion, Score, score, score_of }
import ./src/matching { Match, Matcher }
import ./src/own_links { are_drawn_from, is_settled }
import ./src/problem
import ./src/shapes { Weights }
import ./src/speeds { Speed }
import ./src/storage { StoredShape, shapes_of }
import ./src/tracks { Origin, Tracks }

part src/rules

pub type Crossing = crossings.Crossing
pub type Excitation = crossings.Excitation
pub type Group = groups.Group
pub type Mode = shapes.Mode
pub type PossibleCrossing = crossings.PossibleCrossing
pub type Problem = problem.Problem
pub type Track = tracks.Track
pub type TrackPoint = tracks.Point

// The most that a similarity differs from what its formula gives.
pub const tolerance = 1e-10

// Builds tracks from one speed at a time. It keeps only the latest speed's shapes, so a sweep
// doesn't have to fit in memory.
pub type Tracker {
  min_score: Score,
  spread: F64?,
  history: Tracks,
  found_groups: List<Group>,

  // These are the latest speed's, and the Matcher has its shapes. At first there are no modes.
  rpm: F64?,
  frequencies: List<F64>,
  grouping: Grouping,
  matcher: Matcher,
}
  claim @frequencies.size == @history.last_mode_count()
  claim @grouping.numbers.size == @frequencies.size
  claim @matcher.count() == @history.last_mode_count()
  claim if @rpm is some(latest) {
    shapes.is_quantity(latest) and tracks.stop_by(@history.all, latest)
  } else {
    @history.all.is_empty() and @frequencies.is_empty()
  }

  // Without a spread, nothing is grouped.
  claim if @spread is none { @found_groups.is_empty() and not @grouping.joins_any() }

// Takes a weight for each point, as `similarities` does. A track ends where its best free match is
// less similar than `min_similarity`.
//
// With a `spread`, from 0 to 1, modes that are neighbors in frequency are in one group if they
// differ by at most that fraction of the higher. Two modes that are left free are then linked too,
// if either one is similar enough to some mix of the shapes in the other's group.
pub fn Tracker.new(weights: [F64], min_similarity: F64 = 0.8, spread: F64? = none) -> Tracker
    fails Problem {
  claim never panics
  claim succeeds
    == (0.0 <= min_similarity <= 1.0
      and is_good_spread(spread)
      and shapes.are_good_weights(weights))
  claim if succeeds {
    result.track_numbers().is_empty() and result.is_set_to(weights, min_similarity, spread)
  }

  if not (0.0 <= min_similarity <= 1.0) { fail :bad_threshold }
  if spread is some(fraction) and not (0.0 <= fraction <= 1.0) { fail :bad_spread }
  Tracker {
    min_score: score(min_similarity),
    spread,
    history: Tracks.new(),
    found_groups: [],
    rpm: none,
    frequencies: [],
    grouping: Grouping.apart(0),
    matcher: Matcher.new(Weights.new(weights)),
  }
}

// Adds the modes at a speed, which has to be higher than the last. They may come in any order, and
// there may be more or fewer than before.
pub fn Tracker.add(edit self, rpm: F64, modes: [Mode]) fails Problem {
  claim never panics except [shapes.not_a_number]
  claim if fails { identical(self, old self) }

  // Every new mode gets a track, and the earlier ones keep theirs.
  spec earlier = (old self).track_numbers()
  claim if succeeds {
    @track_numbers().size == earlier.size + 1
      and @track_numbers()[earlier.size].size == modes.size
      and @track_numbers()[..earlier.size] == earlier
  }

  claim if succeeds {
    tracks.has_grown(@tracks(), (old self).tracks()) and @ends_with(rpm, modes)
  }

  claim @min_score == old @min_score
    and identical(@spread, old @spread)
    and identical(@matcher.weight_list(), (old @matcher).weight_list())

  // A track never goes on through a poor match, and never ends while a good enough one is free.
  claim if succeeds {
    @has_only_good_links(old self, modes) and @has_the_best_links(old self, modes)
  }

  // The links that have no share don't depend on the spread.
  claim if succeeds { identical(@frequencies, frequencies_of(modes)) }
  claim if succeeds and (old self).first_round(modes) returns (matcher, own) {
    identical(@matcher, matcher) and @has_own_links(own)
  }

  // Nothing is refused without a fault, which the problem names.
  claim if fails problem { (old self).is_fault_of(problem, rpm, modes) }
  claim if succeeds { (old self).can_follow(rpm, modes) }

  if not rpm.is_finite() or rpm < 0.0 { fail :bad_speed }
  if @rpm is some(previous) and rpm <= previous { fail :speed_not_rising(rpm, previous) }
  if modes.find_where(mode => not mode.hertz.is_finite() or mode.hertz < 0.0) is some(index) {
    fail :bad_frequency(index)
  }

  frequencies = frequencies_of(modes)
  grouping = grouping_of(frequencies, @spread)

  // Where neither speed has a group, every share is just a similarity, and can't add a link.
  has_groups = grouping.joins_any() or @grouping.joins_any()
  snapshot: List<StoredShape>? = if has_groups { @matcher.snapshot() } else { none }

  matches = @matcher.advance(modes, @min_score)
  var origins = own_links.find(@frequencies, frequencies, matches, @min_score)

  spec first = origins
  if snapshot is some(copied) {
    before = Speed { frequencies: @frequencies, grouping: @grouping, shapes: shapes_of(copied) }
    after = Speed { frequencies, grouping, shapes: @matcher.shapes() }
    criterion = Criterion { weights: @matcher.weights, min_score: @min_score }
    origins = group_links.add(origins, before, after, criterion)
  }

  number = @history.owners.size
  @history.add_step(rpm, frequencies, origins)
  @found_groups.append(grouping.list(number, rpm, @history.owners[number]))
  @rpm = rpm
  @frequencies = frequencies
  @grouping = grouping

  // The tracks now have the links in `origins`, and no others.
  prove @follows(origins)
  proof the_best_links_are_made(old self, self, modes, matches, first, origins)
}

// The tracks so far, in order of the speed and then the mode that each began with.
pub fn Tracker.tracks(self) -> [Track] { @history.all }

// Item [step][mode] is the place in `tracks` of that mode's track. Steps count the speeds that
// were added, from 0.
pub fn Tracker.track_numbers(self) -> [List<Size>] { @history.owners }

// The groups of two or more modes, by speed and then by frequency. There are none without a spread.
pub fn Tracker.groups(self) -> [Group] { @found_groups }

// Finds where the tracks so far meet the excitations, slowest first. A track's frequency is taken
// to change in a straight line from one speed to the next, and isn't extended past its ends.
pub fn Tracker.crossings(self, excitations: [Excitation]) -> List<Crossing> fails Problem {
  claim never panics

  spec top_rpm = @rpm else 0.0
  claim succeeds == every source in excitations { crossings.is_searchable(source, top_rpm) }
  claim if fails problem { crossings.is_fault_of(problem, excitations, top_rpm) }
  claim if succeeds { crossings.are_the_crossings(result, @tracks(), excitations) }

  crossings.find(@tracks(), excitations, top_rpm: @rpm else 0.0)
}

// Finds where an excitation passes between the end of one track and the beginning of another at
// the next speed, which `crossings` doesn't search. Ends and beginnings are paired by frequency,
// nearest first. That's a guess, and one that's left over gives no warning.
pub fn Tracker.possible_crossings(self, excitations: [Excitation]) -> List<PossibleCrossing>
    fails Problem {
  claim never panics

  spec top_rpm = @rpm else 0.0
  claim succeeds == every source in excitations { crossings.is_searchable(source, top_rpm) }
  claim if fails problem { crossings.is_fault_of(problem, excitations, top_rpm) }
  claim if succeeds {
    crossings.are_the_possible_crossings(result, breaks.find(@history), @tracks(), excitations)
  }

  crossings.find_possible(@history, excitations, top_rpm: @rpm else 0.0)
}

// Compares every shape with every shape. Item [i][j] is the weighted modal assurance criterion of
// before[i] and after[j], which is 1 for the same pattern and 0 for unrelated ones:
//
//     sum(w * a * b)^2 / (sum(w * a * a) * sum(w * b * b))
//
// There's a weight for each point, such as its mass, and a weight of 0 leaves its point out.
pub fn similarities(before: [Mode], after: [Mode], weights: [F64]) -> List<List<F64>>
    fails Problem {
  claim never panics except [shapes.not_a_number]
  claim if succeeds {
    shapes.are_good_weights(weights) and shapes.is_matrix(result, before, after, weights)
  }

  claim if fails problem and shapes.are_good_weights(weights) {
    shapes.is_fault_of(problem, before, weights) or shapes.is_fault_of(problem, after, weights)
  }

  checked = Weights.new(weights)
  (left, right) = (shapes.check_all(before, checked), shapes.check_all(after, checked))
  shapes.similarities(shapes.of(before, left), shapes.of(after, right), checked)
}

fn frequencies_of(modes: [Mode]) -> List<F64> { modes.map(mode => mode.hertz) }

fn grouping_of(frequencies: [F64], spread: F64?) -> Grouping {
  claim result.numbers.size == frequencies.size
  claim if spread is none { not result.joins_any() }

  fraction = spread else return Grouping.apart(frequencies.size)
  Grouping.new(frequencies, fraction)
}
