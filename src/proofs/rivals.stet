// What each stage of `Matcher.advance` establishes, and why the pairs that it leaves out can't be
// links. Comparisons are written as `not (a > b)` so that they also hold of a NaN.

part of matching

spec fn have_arrived(arrivals: [Arrival], modes: [Mode], weights: Weights) -> Bool {
  arrivals.size == modes.size and every to, mode in modes {
    shapes.is_shape_of(arrivals[to].checked.shape(mode), mode, weights)
  }
}

spec fn Matcher.has_examined(self, arrival: Arrival, mode: Mode) -> Bool {
  arrival.sketch.is_of(arrival.checked.shape(mode), @probes)
    and is_ranked(arrival, @kept.size)
    and every from, ceiling in arrival.ceilings { identical(ceiling, @ceiling(from, mode)) }
}

spec fn is_ranked(arrival: Arrival, kept_count: Int) -> Bool {
  arrival.ceilings.size == kept_count
    and if arrival.leader is some(found) { leads(found, arrival.ceilings) }
}

spec fn leads(leader: Leader, ceilings: [F32]) -> Bool {
  leader.at < ceilings.size
    and not leader.runner_up.is_nan()
    and every at, ceiling in ceilings { at == leader.at or not (ceiling > leader.runner_up) }
}

spec fn is_above(arrival: Arrival, from: Int, level: F32) -> Bool {
  0 <= from < arrival.ceilings.size and arrival.ceilings[from] > level
}

// Of a kept shape's ceilings with the first `count` arrivals, none is above `highest`, and no two
// are above `second`.
spec fn are_top_two(highest: F32, second: F32, arrivals: [Arrival], count: Int, from: Int) -> Bool {
  count <= arrivals.size
    and not highest.is_nan()
    and not second.is_nan()
    and (every i in 0..count { not is_above(arrivals[i], from, highest) })
    and every i in 0..count {
      every j in 0..i {
        not (is_above(arrivals[i], from, second) and is_above(arrivals[j], from, second))
      }
    }
}

spec fn is_raised(
  highest: F32,
  second: F32,
  old_highest: F32,
  old_second: F32,
  ceiling: F32,
) -> Bool {
  if not old_highest.is_nan() and not old_second.is_nan() {
    highest >= old_highest
      and not (ceiling > highest)
      and second >= old_second
      and (second >= old_highest or second >= ceiling)
  }
}

spec fn are_favorites(favorites: [Favorite?], arrivals: [Arrival]) -> Bool {
  every from, found in favorites {
    if found is some(favorite) { is_favorite(from, favorite, arrivals) }
  }
}

// Its own ceiling is above `rival_ceiling`, and no rival's is.
spec fn is_favorite(from: Int, favorite: Favorite, arrivals: [Arrival]) -> Bool {
  Favorite { to, rival_ceiling } = favorite
  to < arrivals.size
    and is_above(arrivals[to], from, rival_ceiling)
    and (every other, arrival in arrivals {
      other == to or not is_above(arrival, from, rival_ceiling)
    })
    and every other, ceiling in arrivals[to].ceilings {
      other == from or not (ceiling > rival_ceiling)
    }
}

spec fn is_clear(
  pair: Match,
  kept: [StoredShape],
  favorites: [Favorite?],
  modes: [Mode],
  weights: Weights,
) -> Bool {
  is_match(pair, kept, modes, weights)
    and pair.from < favorites.size
    and favorites[pair.from] is some(favorite)
    and favorite.to == pair.to
    and pair.similarity > favorite.rival_ceiling
}

spec fn is_free(clear: [Match], from: Int, to: Int) -> Bool {
  every pair in clear { pair.from != from and pair.to != to }
}

// Whether these are the good enough pairs of shapes that are in no clear one.
spec fn is_rest(
  rest: [Match],
  kept: [StoredShape],
  clear: [Match],
  modes: [Mode],
  weights: Weights,
  min_score: Score,
) -> Bool {
  (every pair in rest {
    is_match(pair, kept, modes, weights)
      and score(pair.similarity) >= min_score
      and is_free(clear, pair.from, pair.to)
  })
    and every from, each in kept {
      every to, mode in modes {
        if is_free(clear, from, to) and score_of(similarity_to(each, mode, weights)) >= min_score {
          has_pair(rest, from, to)
        }
      }
    }
}

spec fn is_good_pair(
  pair: Match,
  before: [Shape],
  after: [Shape],
  weights: Weights,
  min_score: Score,
) -> Bool {
  pair.from < before.size
    and pair.to < after.size
    and score(pair.similarity) >= min_score
    and identical(
      pair.similarity,
      shapes.formula(before[pair.from].movements, after[pair.to].movements, weights.values),
    )
}

spec fn is_listed_if_good(
  pairs: [Match],
  from: Int,
  to: Int,
  before: [Shape],
  after: [Shape],
  weights: Weights,
  min_score: Score,
) -> Bool {
  0 <= from < before.size
    and 0 <= to < after.size
    and (score_of(shapes.formula(before[from].movements, after[to].movements, weights.values))
        < min_score
      or has_pair(pairs, from, to))
}

proof fn a_clear_pair_outscores_a_rival(
  similarity: Similarity,
  rival_ceiling: F32,
  rival: Similarity,
  ceiling: F32,
) {
  require similarity > rival_ceiling, not (ceiling > rival_ceiling), rival + 1e-5 < ceiling
  claim score(similarity) > score(rival)
}

proof fn nothing_good_is_left_out(
  matcher: Matcher,
  modes: [Mode],
  arrivals: [Arrival],
  favorites: [Favorite?],
  clear: [Match],
  rest: [Match],
  min_score: Score,
) {
  require not matcher.probes.is_empty(),
    arrivals.size == modes.size,
    are_favorites(favorites, arrivals)
  require every to, arrival in arrivals { matcher.has_examined(arrival, modes[to]) }
  require every pair in clear {
    is_clear(pair, matcher.kept, favorites, modes, matcher.weights)
  }

  require is_rest(rest, matcher.kept, clear, modes, matcher.weights, min_score)

  spec found = clear.filter(pair => score(pair.similarity) >= min_score) + rest
  claim matcher.are_matches(found, modes, min_score)

  // Two favorites would each have to be above the other to share a shape.
  prove every a in clear {
    every b in clear { (a.from == b.from) == (a.to == b.to) }
  }

  prove every pair in clear { is_alone(pair, found) }
  prove every pair in clear {
    if score(pair.similarity) >= min_score {
      any each in found { identical(each, pair) }
    }
  }

  prove every from in 0..matcher.kept.size {
    every to, mode in modes {
      if score_of(matcher.similarity(from, mode)) >= min_score
          and matcher.is_under_ceiling(from, mode) {
        has_pair(found, from, to)
          or is_beaten(found, from, to, score_of(matcher.similarity(from, mode)))
      }
    }
  } by {
    if clear.first_where(pair => pair.from == from or pair.to == to) is some(best) {
      if (best.from != from or best.to != to) and favorites[best.from] is some(favorite) {
        a_clear_pair_outscores_a_rival(
          best.similarity,
          favorite.rival_ceiling,
          matcher.similarity(from, mode),
          arrivals[to].ceilings[from],
        )
      }
    } else {
      prove is_free(clear, from, to)
    }
  }
}
