// This file is only here for its proofs, which put the rules in a caller's terms.

import ./campbell { Mode, Problem, Track, Tracker, similarities }
import ./src/linking { score_of }

pub proof fn each_mode_is_in_exactly_one_track(tracker: Tracker, step: Size, mode: Size) {
  require step < tracker.track_numbers().size, mode < tracker.track_numbers()[step].size

  spec own = tracker.track_numbers()[step][mode]
  claim own < tracker.tracks().size
  claim every number, track in tracker.tracks() { has_mode(track, step, mode) == (number == own) }
}

spec fn has_mode(track: Track, step: Int, mode: Int) -> Bool {
  any point in track.points { point.step == step and point.mode == mode }
}

// A Tracker cuts sums short, but links any two speeds as the full matrix of `similarities` says.
pub fn links_follow_the_full_matrix(
  take tracker: Tracker,
  weights: [F64],
  min_similarity: F64,
  rpms: (F64, F64),
  before: [Mode],
  after: [Mode],
) -> ProofOnly<Bool> fails Problem {
  proved require tracker.is_set_to(weights, min_similarity)
  claim if succeeds { result }

  matrix = similarities(before, after, weights)
  tracker.add(rpms.0, before)
  spec earlier = tracker
  tracker.add(rpms.1, after)

  proof_only(
    every from,
    row in matrix {
      every to, similarity in row {
        is_good = score_of(similarity) >= score_of(min_similarity)
        (if tracker.links(from, to) {
          is_good and identical(tracker.latest_point(to)?.similarity, some(similarity))
        })
          and if is_good and earlier.is_under_ceiling(from, after[to]) {
            is_settled(tracker, matrix, from, to)
          }
      }
    },
  )
}

// Whether one of a pair's modes has a link that's at least as good as the pair.
spec fn is_settled(tracker: Tracker, matrix: [List<F64>], from: Int, to: Int) -> Bool {
  require 0 <= from < matrix.size, 0 <= to < matrix[from].size

  any i, row in matrix {
    any j, similarity in row {
      tracker.links(i, j)
        and (i == from or j == to)
        and score_of(similarity) >= score_of(matrix[from][to])
    }
  }
}
