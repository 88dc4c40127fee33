// Decides which mode at one speed becomes which mode at the next.

import ./matching { Match }
import ./shapes { Similarity, Weights }

// A similarity in whole millionths. Rescaling a shape moves its similarities by a few roundings,
// which mustn't break a tie or tip a match under the threshold, so links are decided on scores.
pub type Score = Int where 0 <= it <= 1_000_000

// Scores have to step somewhere. Plain rounding would step exactly at similarities that symmetric
// models give, such as 121/128. The golden section is far from every simple fraction.
const step_offset = 0.381966011250105

pub fn score(similarity: Similarity) -> Score {
  claim never panics
  claim F64(result) - 1.0 < similarity * 1e6 < F64(result) + 1.0

  steps = (similarity * 1e6 + step_offset).floor().to_int() else never
  steps
}

// A number that's no similarity has a score below them all.
pub spec fn score_of(similarity: F64) -> Int {
  if 0.0 <= similarity <= 1.0 { score(similarity) } else { -1 }
}

// How shapes are compared, and the score that makes two of them alike enough.
pub data Criterion { weights: read Weights, min_score: Score }

// A mode at one speed, a mode at the next, and how alike they are.
pub data Pair { from: Size, to: Size, similarity: Similarity, score: Score, hertz_apart: F64 }

// Adds what links are decided on to each match, given the frequencies at the two speeds.
pub fn scored_pairs(matches: [Match], hertz_before: [F64], hertz_after: [F64]) -> List<Pair> {
  proved require matching.are_in_range(matches, hertz_before.size, hertz_after.size)
  claim result.size == matches.size
  claim every at, pair in result {
    identical(Match { from: pair.from, to: pair.to, similarity: pair.similarity }, matches[at])
      and pair.score == score(pair.similarity)
  }

  matches.map((Match { from, to, similarity }) => {
    hertz_apart = (hertz_after[to] - hertz_before[from]).abs()
    Pair { from, to, similarity, score: score(similarity), hertz_apart }
  })
}

// The good enough pairs, the most alike first. A tie goes to the pair that's nearer in frequency,
// and then to the earlier.
pub fn rank(pairs: [Pair], min_score: Score) -> List<Pair> {
  claim every each in result {
    pairs.any(pair => identical(pair, each)) and each.score >= min_score
  }

  claim every pair in pairs {
    if pair.score >= min_score { result.any(each => identical(each, pair)) }
  }

  claim every i in 0..result.size {
    every j in 0..i { result[j].score >= result[i].score }
  }

  // Sorts are stable, so the first one settles the second one's ties.
  var ranked = pairs.filter(pair => pair.score >= min_score)
  ranked.sort_by(pair => pair.hertz_apart)
  ranked.sort_by(pair => -pair.score)
  ranked
}

// Chooses the pairs to link: the first in rank, and then the first of those whose modes are both
// still free.
pub fn choose(pairs: [Pair], min_score: Score) -> List<Pair> {
  // Every link is good enough, and no mode has two.
  claim every link in result {
    pairs.any(pair => identical(pair, link)) and link.score >= min_score
  }

  claim are_disjoint(result)

  // A good enough pair is only passed over if one of its modes has a link that's at least as good.
  // So a pair that outscores all the others of its two modes is always linked.
  claim every pair in pairs {
    if pair.score >= min_score { is_settled(pair, result) }
  }

  ranked = rank(pairs, min_score)
  var links = List<Pair>(), linked_from = Set<Size>(), linked_to = Set<Size>()
  for at, pair in ranked {
    invariant are_disjoint(links)
    invariant every link in links {
      any i in 0..at { identical(ranked[i], link) }
    }

    invariant every i in 0..at { is_settled(ranked[i], links) }
    invariant every mode: Size {
      linked_from.has(mode) == any link in links { link.from == mode }
    }

    invariant every mode: Size {
      linked_to.has(mode) == any link in links { link.to == mode }
    }

    if linked_from.has(pair.from) or linked_to.has(pair.to) { continue }
    links.push(pair)
    linked_from.add(pair.from)
    linked_to.add(pair.to)
  }

  links
}

spec fn share_a_mode(a: Pair, b: Pair) -> Bool { a.from == b.from or a.to == b.to }

pub spec fn are_disjoint(links: [Pair]) -> Bool {
  every i in 0..links.size {
    every j in 0..i { not share_a_mode(links[i], links[j]) }
  }
}

spec fn is_settled(pair: Pair, links: [Pair]) -> Bool {
  any link in links { share_a_mode(link, pair) and link.score >= pair.score }
}
