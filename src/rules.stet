// The words that a Tracker's claims are written in, and the last steps of their proofs.

part of campbell

pub spec fn Tracker.is_set_to(self, weights: [F64], min_similarity: F64, spread: F64?) -> Bool {
  identical(@matcher.weight_list(), weights)
    and @min_score == score_of(min_similarity)
    and identical(@spread, spread)
}

pub spec fn is_good_spread(spread: F64?) -> Bool {
  if spread is some(fraction) { 0.0 <= fraction <= 1.0 }
}

// Whether these are the latest speed and its modes, with each frequency at the end of its track.
pub spec fn Tracker.ends_with(self, rpm: F64, modes: [Mode]) -> Bool {
  @matcher.holds(modes)
    and @rpm is some(latest)
    and identical(latest, rpm)
    and every to, mode in modes {
      @latest_point(to) is some(point)
        and identical(point.rpm, rpm)
        and identical(point.hertz, mode.hertz)
    }
}

// Whether two Trackers have the same weights, threshold and latest speed, whatever their spreads.
internal spec fn Tracker.is_in_step_with(self, other: Tracker) -> Bool {
  identical(@matcher, other.matcher)
    and @min_score == other.min_score
    and identical(@frequencies, other.frequencies)
}

// The Matcher and the links that adding these modes would give, before any link by share. It
// doesn't read the spread. It's only here for claims, which can't make an edit themselves.
internal fn Tracker.first_round(self, modes: [Mode]) -> (Matcher, List<Origin?>) fails Problem {
  first_round_of(@matcher, @frequencies, modes, @min_score)
}

fn first_round_of(
  take matcher: Matcher,
  hertz_before: [F64],
  modes: [Mode],
  min_score: Score,
) -> (Matcher, List<Origin?>) fails Problem {
  proved require hertz_before.size == matcher.count()

  matches = matcher.advance(modes, min_score)
  (matcher, own_links.find(hertz_before, frequencies_of(modes), matches, min_score))
}

// Whether the latest speed's links that have no share are just these.
spec fn Tracker.has_own_links(self, origins: [Origin?]) -> Bool {
  origins.size == @matcher.count() and every to, found in origins {
    every from: Size {
      (@links(from, to) and @latest_point(to)?.share is none) == (found?.mode == from)
    }
  }
}

internal spec fn Tracker.has_spread(self) -> Bool { @spread is not none }

internal spec fn Tracker.top_rpm(self) -> F64 { @rpm else 0.0 }

internal spec fn Tracker.track_history(self) -> Tracks { @history }

pub spec fn Tracker.latest_point(self, mode: Int) -> TrackPoint? {
  number = try (try @history.owners.last()).get(mode)
  (try @history.all.get(number)).points.last()
}

// Whether mode `from` of the speed before and mode `to` of the latest are in the same track.
pub spec fn Tracker.links(self, from: Int, to: Int) -> Bool {
  steps = @history.owners.size
  steps >= 2
    and 0 <= from < @history.owners[steps - 2].size
    and 0 <= to < @history.owners[steps - 1].size
    and @history.owners[steps - 2][from] == @history.owners[steps - 1][to]
}

// Whether a pair's ceiling is above its similarity. That's only tested, and is all that
// `has_the_best_links` supposes.
pub spec fn Tracker.is_under_ceiling(self, from: Int, mode: Mode) -> Bool {
  @matcher.is_under_ceiling(from, mode)
}

spec fn Tracker.score(self, from: Int, mode: Mode) -> Int {
  score_of(@matcher.similarity(from, mode))
}

// Each link is good enough, and its point reports the similarity of its own two shapes.
spec fn Tracker.has_only_good_links(self, before: Tracker, modes: [Mode]) -> Bool {
  every from in 0..before.matcher.count() {
    every to, mode in modes {
      if @links(from, to) {
        before.is_good_link(from, mode, @latest_point(to)?.share)
          and @latest_point(to)?.similarity is some(reported)
          and identical(reported, before.matcher.similarity(from, mode))
      }
    }
  }
}

// A link is good enough by its own similarity or, with a spread, by the share that it reports.
spec fn Tracker.is_good_link(self, from: Int, mode: Mode, share: F64?) -> Bool {
  if share is some(reported) {
    @spread is not none and score_of(reported) >= @min_score
  } else {
    @score(from, mode) >= @min_score
  }
}

// Each good enough pair is linked, unless one of its modes has a link that's at least as good.
spec fn Tracker.has_the_best_links(self, before: Tracker, modes: [Mode]) -> Bool {
  every from in 0..before.matcher.count() {
    every to, mode in modes {
      if before.score(from, mode) >= before.min_score and before.is_under_ceiling(from, mode) {
        @has_link_as_good(before, modes, from, to, before.score(from, mode))
      }
    }
  }
}

spec fn Tracker.has_link_as_good(
  self,
  before: Tracker,
  modes: [Mode],
  from: Int,
  to: Int,
  least_score: Int,
) -> Bool {
  any i in 0..before.matcher.count() {
    any j, mode in modes {
      @links(i, j) and (i == from or j == to) and before.score(i, mode) >= least_score
    }
  }
}

spec fn Tracker.can_follow(self, rpm: F64, modes: [Mode]) -> Bool {
  shapes.is_quantity(rpm) and (if @rpm is some(latest) { rpm > latest }) and every mode in modes {
    shapes.is_quantity(mode.hertz) and mode.shape.size == @matcher.weight_list().size
  }
}

spec fn Tracker.is_fault_of(self, problem: Problem, rpm: F64, modes: [Mode]) -> Bool {
  match problem {
    :bad_speed => not shapes.is_quantity(rpm)
    :speed_not_rising(given, previous) =>
      @rpm is some(latest) and given == rpm and previous == latest and rpm <= previous
    :bad_frequency(at) => at < modes.size and not shapes.is_quantity(modes[at].hertz)
    else => shapes.is_fault_of(problem, modes, @matcher.weight_list())
  }
}

spec fn Tracker.follows(self, origins: [Origin?]) -> Bool {
  every to, found in origins {
    identical(@latest_point(to)?.similarity, found?.similarity)
      and identical(@latest_point(to)?.share, found?.share)
      and (if found is some(origin) { @links(origin.mode, to) })
      and every from: Size {
        if @links(from, to) { found?.mode == from }
      }
  }
}

// Whether `all` has the links in `first`, and no others but ones with good enough shares.
spec fn Tracker.only_adds(self, all: [Origin?], first: [Origin?], modes: [Mode]) -> Bool {
  all.size == first.size and all.size == modes.size and every to, found in all {
    identical(found, first[to])
      or (first[to] is none
        and found is some(origin)
        and origin.share is not none
        and @is_good_link(origin.mode, modes[to], origin.share)
        and identical(origin.similarity, @matcher.similarity(origin.mode, modes[to])))
  }
}

proof fn the_best_links_are_made(
  before: Tracker,
  after: Tracker,
  modes: [Mode],
  matches: [Match],
  origins: [Origin?],
  all: [Origin?],
) {
  require origins.size == modes.size, before.only_adds(all, origins, modes), after.follows(all)
  require before.matcher.are_matches(matches, modes, before.min_score),
    are_drawn_from(origins, matches)
  require every pair in matches {
    is_settled(origins, pair.from, pair.to, score(pair.similarity))
  }

  claim after.has_only_good_links(before, modes)
  claim after.has_the_best_links(before, modes)

  prove every to, found in origins {
    if found is some(origin) {
      origin.mode < before.matcher.count()
        and identical(origin.similarity, before.matcher.similarity(origin.mode, modes[to]))
    }
  }

  prove every from in 0..before.matcher.count() {
    every to, mode in modes {
      if before.score(from, mode) >= before.min_score and before.is_under_ceiling(from, mode) {
        is_settled(origins, from, to, before.score(from, mode))
      }
    }
  }
}
