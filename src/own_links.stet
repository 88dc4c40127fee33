// The first round of links, which every Tracker has. Modes are linked by the similarity of their
// own shapes, the most similar first. The second round is in group_links.stet.

import ./linking { Score, score, score_of }
import ./matching { Match }
import ./tracks { Origin }

// Says which of the previous step's modes, if any, each of the next step's carries on from.
pub fn find(
  hertz_before: [F64],
  hertz_after: [F64],
  matches: [Match],
  min_score: Score,
) -> List<Origin?> {
  proved require matching.are_in_range(matches, hertz_before.size, hertz_after.size)
  claim result.size == hertz_after.size
  claim tracks.are_distinct_modes(result, hertz_before.size)
  claim are_drawn_from(result, matches)
  claim every pair in matches {
    if score(pair.similarity) >= min_score {
      is_settled(result, pair.from, pair.to, score(pair.similarity))
    }
  }

  pairs = linking.scored_pairs(matches, hertz_before, hertz_after)
  links = linking.choose(pairs, min_score)

  var origins = List<Origin?>.filled(hertz_after.size, none)
  for at, link in links {
    invariant every to, found in origins {
      if found is some(origin) {
        any each in links {
          each.from == origin.mode
            and each.to == to
            and identical(each.similarity, origin.similarity)
        }
      }
    }

    invariant every i in 0..at {
      origins[links[i].to] is some(origin)
        and origin.mode == links[i].from
        and identical(origin.similarity, links[i].similarity)
    }

    origins[link.to] = Origin { mode: link.from, similarity: link.similarity }
  }

  prove every at, pair in matches { pairs[at].score == score(pair.similarity) }
  origins
}

// Whether each link is one of the matches, and has no share.
pub spec fn are_drawn_from(origins: [Origin?], matches: [Match]) -> Bool {
  every to, found in origins {
    if found is some(origin) {
      origin.share is none and any pair in matches {
        pair.from == origin.mode and pair.to == to and identical(pair.similarity, origin.similarity)
      }
    }
  }
}

// Whether one of a pair's modes has a link with at least this score.
pub spec fn is_settled(origins: [Origin?], from: Int, to: Int, least_score: Int) -> Bool {
  any other, found in origins {
    found is some(origin)
      and (origin.mode == from or other == to)
      and score_of(origin.similarity) >= least_score
  }
}
