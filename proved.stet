// This file is only here for its proofs, which put the rules in a caller's terms.

import ./campbell { Excitation, Mode, Problem, Track, Tracker, similarities }
import ./src/breaks
import ./src/crossings
import ./src/linking { score_of }

pub proof fn each_mode_is_in_exactly_one_track(tracker: Tracker, step: Size, mode: Size) {
  require step < tracker.track_numbers().size, mode < tracker.track_numbers()[step].size

  spec own = tracker.track_numbers()[step][mode]
  claim own < tracker.tracks().size
  claim every number, track in tracker.tracks() { has_mode(track, step, mode) == (number == own) }
}

spec fn has_mode(track: Track, step: Int, mode: Int) -> Bool {
  any point in track.points { point.step == step and point.mode == mode }
}

// A Tracker cuts sums short, but links any two speeds as the full matrix of `similarities` says.
pub fn links_follow_the_full_matrix(
  take tracker: Tracker,
  weights: [F64],
  min_similarity: F64,
  spread: F64?,
  rpms: (F64, F64),
  before: [Mode],
  after: [Mode],
) -> ProofOnly<Bool> fails Problem {
  proved require tracker.is_set_to(weights, min_similarity, spread)
  claim if succeeds { result }

  matrix = similarities(before, after, weights)
  tracker.add(rpms.0, before)
  spec earlier = tracker
  tracker.add(rpms.1, after)

  proof_only(
    every from,
    row in matrix {
      every to, similarity in row {
        is_good = score_of(similarity) >= score_of(min_similarity)
        (if tracker.links(from, to) {
          identical(tracker.latest_point(to)?.similarity, some(similarity))
            and if tracker.latest_point(to)?.share is some(share) {
              spread is not none and score_of(share) >= score_of(min_similarity)
            } else {
              is_good
            }
        })
          and if is_good and earlier.is_under_ceiling(from, after[to]) {
            is_settled(tracker, matrix, from, to)
          }
      }
    },
  )
}

// Whether one of a pair's modes has a link that's at least as good as the pair.
spec fn is_settled(tracker: Tracker, matrix: [List<F64>], from: Int, to: Int) -> Bool {
  require 0 <= from < matrix.size, 0 <= to < matrix[from].size

  any i, row in matrix {
    any j, similarity in row {
      tracker.links(i, j)
        and (i == from or j == to)
        and score_of(similarity) >= score_of(matrix[from][to])
    }
  }
}

// Two Trackers that differ only in their spreads start in step. The next function shows that they
// stay so, which covers a whole sweep.
pub fn trackers_start_in_step(weights: [F64], min_similarity: F64, spread: F64) -> ProofOnly<Bool>
    fails Problem {
  claim if succeeds { result }

  without = Tracker.new(weights, min_similarity)
  tracker = Tracker.new(weights, min_similarity, spread)
  proof_only(tracker.is_in_step_with(without) and not without.has_spread())
}

pub fn a_spread_only_adds_links(
  take tracker: Tracker,
  take without: Tracker,
  rpm: F64,
  modes: [Mode],
) -> ProofOnly<Bool> fails Problem {
  proved require tracker.is_in_step_with(without), not without.has_spread()
  claim if succeeds { result }

  // Each `add` begins with the same steps as this.
  _ = without.first_round(modes)
  without.add(rpm, modes)
  tracker.add(rpm, modes)
  spec has_every_link = every from: Size {
    every to in 0..modes.size {
      if without.links(from, to) {
        tracker.links(from, to)
          and identical(tracker.latest_point(to)?.similarity, without.latest_point(to)?.similarity)
          and tracker.latest_point(to)?.share is none
      }
    }
  }

  proof_only(has_every_link and tracker.is_in_step_with(without) and not without.has_spread())
}

// Every crossing has its excitation's frequency at its speed, and that's never negative.
pub proof fn crossings_have_their_frequencies(tracker: Tracker, excitations: [Excitation]) {
  claim if tracker.crossings(excitations) returns found {
    every each in found {
      is_frequency(each.hertz, excitations[each.excitation], each.rpm)
    }
  }
}

pub proof fn possible_crossings_have_their_frequencies(
  tracker: Tracker,
  excitations: [Excitation],
) {
  claim if tracker.possible_crossings(excitations) returns found {
    every each in found {
      is_frequency(each.hertz, excitations[each.excitation], each.rpm)
    }
  }

  if tracker.possible_crossings(excitations) returns found {
    prove every each in found { each.rpm >= 0.0 and each.rpm <= tracker.top_rpm() }
    prove every each in found { each.hertz >= 0.0 } by {
      crossings.slower_speeds_are_searchable(
        excitations[each.excitation],
        each.rpm,
        tracker.top_rpm(),
      )
    }
  }
}

spec fn is_frequency(hertz: F64, source: Excitation, rpm: F64) -> Bool {
  hertz >= 0.0
    and hertz == source.hertz_at(rpm)
    and hertz == (source.order * rpm / 60.0 + source.offset).abs()
}

// Take two neighboring speeds with equally many modes, none of them on an excitation's line. If the
// number below the line changes by n, there are at least n crossings and possible crossings there.
pub proof fn changes_of_side_are_reported(
  tracker: Tracker,
  excitations: [Excitation],
  excitation: Size,
  step: Size,
  rpms: (F64, F64),
) {
  require step + 1 < tracker.track_numbers().size, excitation < excitations.size

  spec (before, after) = (tracker.track_numbers()[step], tracker.track_numbers()[step + 1])
  spec (all, source) = (tracker.tracks(), excitations[excitation])

  require before.size == after.size
  require crossings.is_clear(all, before, step, rpms.0, source)
  require crossings.is_clear(all, after, step + 1, rpms.1, source)

  spec below_before = crossings.tracks_on(:below, all, before, step, source).size
  spec below_after = crossings.tracks_on(:below, all, after, step + 1, source).size

  // `possible_crossings` makes the third call itself.
  spec history = tracker.track_history()
  claim if tracker.crossings(excitations) returns certain
      and tracker.possible_crossings(excitations) returns possible
      and breaks.find(history) returns _ {
    crossings.reported_tracks(certain, possible, excitation, rpms).size
      >= (below_after - below_before).abs()
  }

  if tracker.crossings(excitations) returns certain
      and tracker.possible_crossings(excitations) returns possible
      and breaks.find(history) returns pairs {
    crossings.a_side_only_loses_what_is_reported(
      history,
      pairs,
      certain,
      possible,
      excitations,
      excitation,
      step,
      rpms,
      tracker.top_rpm(),
      :below,
    )
    crossings.a_side_only_loses_what_is_reported(
      history,
      pairs,
      certain,
      possible,
      excitations,
      excitation,
      step,
      rpms,
      tracker.top_rpm(),
      :above,
    )
    prove below_before + crossings.tracks_on(:above, all, before, step, source).size == before.size
    prove below_after + crossings.tracks_on(:above, all, after, step + 1, source).size == after.size
  }
}
