// The second round of links, which only a Tracker with a spread has. Modes that their own shapes
// left free are linked by their shares in each other's groups.

import ./linking { Criterion, Score, score, score_of }
import ./look_alikes { Bars, is_barred }
import ./matching { Match }
import ./own_links { is_settled }
import ./shapes { Shape }
import ./shares { Likeness, Member }
import ./speeds { Speed }
import ./tracks { Origin }

// The links so far, which alone say what's free. origins[to] is the link of a mode at the later
// speed, and is_free_from[from] is whether one at the earlier speed has none.
type Links { origins: List<Origin?>, is_free_from: List<Bool> }
  claim tracks.are_distinct_modes(@origins, @is_free_from.size)
  claim every mode, is_free in @is_free_from { is_free == is_unlinked(mode, @origins) }

// rows[i][j] compares mode froms[i] of the earlier speed with mode tos[j] of the later.
type Table { froms: List<Size>, tos: List<Size>, rows: List<List<Likeness>> }
  claim @rows.size == @froms.size and every row in @rows { row.size == @tos.size }

// Takes the first round's links, and returns those of both rounds.
pub fn add(
  take first: List<Origin?>,
  before: Speed,
  after: Speed,
  criterion: Criterion,
) -> List<Origin?> {
  proved require before.is_ready(criterion.weights), after.is_ready(criterion.weights)
  proved require first.size == after.count(), tracks.are_distinct_modes(first, before.count())
  claim result.size == after.count() and tracks.are_distinct_modes(result, before.count())

  // No link is lost or changed, and each new one has a good enough share.
  claim every to, found in result {
    identical(found, (old first)[to])
      or ((old first)[to] is none
        and found is some(origin)
        and is_good(origin, before.shapes, after.shapes[to], criterion))
  }

  // Neither mode of a new link has a look-alike that's linked to the other mode's group.
  claim adds_no_barred_link(result, old first, before, after, criterion)

  var links = Links.new(first, before.count())

  // A mode that's linked already still counts toward its group's span.
  froms = before.grouping.grouped_with(links.is_free_from)
  tos = after.grouping.grouped_with(links.origins.map(found => found is none))
  if froms.is_empty() or tos.is_empty() { return links.origins }

  rows = shares.compare(members(before, froms), members(after, tos), criterion.weights)
  choose(edit links, Table { froms, tos, rows }, before, after, criterion)
  links.origins
}

// Gives each pair with a good enough share its turn, the most similar first.
fn choose(edit links: Links, table: Table, before: Speed, after: Speed, criterion: Criterion) {
  proved require before.is_ready(criterion.weights), after.is_ready(criterion.weights)
  proved require before.has_all(table.froms), after.has_all(table.tos)
  proved require links.are_between(before, after)
  claim links.are_between(before, after)
  claim only_adds(links, old links, table, criterion.min_score)
  claim adds_no_barred_link(links.origins, (old links).origins, before, after, criterion)

  // A pair is only passed over if one of its modes has a link that's at least as similar, or if
  // it's barred.
  claim every i, from in table.froms {
    every j, to in table.tos {
      if can_link(old links, table, i, j, criterion.min_score) {
        is_settled(links.origins, from, to, score(table.rows[i][j].similarity))
          or is_barred(before, after, criterion, from, to, links.origins)
      }
    }
  }

  pairs = linking.scored_pairs(
    candidates(links, table, criterion.min_score),
    table.froms.map(from => before.frequencies[from]),
    table.tos.map(to => after.frequencies[to]),
  )

  // Their shares are good enough, so their similarities only put them in order.
  ranked = linking.rank(pairs, min_score: 0)
  var bars = Bars.new(before, after, criterion, links.origins)
  for at, pair in ranked {
    invariant bars.are_between(before, after, criterion) and bars.are_from(links.origins)

    // The first three claims hold after every turn.
    invariant links.are_between(before, after)
    invariant only_adds(links, old links, table, criterion.min_score)
    invariant adds_no_barred_link(links.origins, (old links).origins, before, after, criterion)

    // Each new link is at least as similar as the pairs that are still waiting.
    invariant every to, found in links.origins {
      if (old links).origins[to] is none and found is some(origin) {
        every i in at..ranked.size { score_of(origin.similarity) >= ranked[i].score }
      }
    }

    invariant every i in 0..at {
      (from, to) = (table.froms[ranked[i].from], table.tos[ranked[i].to])
      is_settled(links.origins, from, to, ranked[i].score)
        or is_barred(before, after, criterion, from, to, links.origins)
    }

    (from, to) = (table.froms[pair.from], table.tos[pair.to])
    if not links.are_free(from, to) or bars.forbid(from, to) { continue }

    Likeness { similarity, share } = table.rows[pair.from][pair.to]
    spec earlier = links.origins
    links.add(Origin { mode: from, similarity, share }, to)
    bars.add_link(from, to)

    // The prover can find this by itself, but only just, and users' releases have to find it too.
    proof look_alikes.bars_are_mutual(before, after, criterion, earlier, links.origins, from, to)
  }
}

// The pairs that can be linked, by their rows and columns in the table.
fn candidates(links: Links, table: Table, min_score: Score) -> List<Match> {
  proved require links.cover(table)
  claim every pair in result {
    pair.from < table.froms.size
      and pair.to < table.tos.size
      and can_link(links, table, pair.from, pair.to, min_score)
      and identical(pair.similarity, table.rows[pair.from][pair.to].similarity)
  }

  claim every i in 0..table.froms.size {
    every j in 0..table.tos.size {
      if can_link(links, table, i, j, min_score) { matching.has_pair(result, i, j) }
    }
  }

  var found = List<Match>()
  for i, row in table.rows {
    for j, pair in row {
      if can_link(links, table, i, j, min_score) {
        found.push(Match { from: i, to: j, similarity: pair.similarity })
      }
    }
  }

  found
}

inline fn can_link(links: Links, table: Table, i: Size, j: Size, min_score: Score) -> Bool {
  proved require links.cover(table), i < table.froms.size, j < table.tos.size

  links.are_free(table.froms[i], table.tos[j]) and score(table.rows[i][j].share) >= min_score
}

fn Links.new(take origins: List<Origin?>, from_count: Size) -> Links {
  proved require tracks.are_distinct_modes(origins, from_count)
  claim identical(result.origins, old origins) and result.is_free_from.size == from_count

  var is_free_from = List.filled(from_count, true)
  for found in origins {
    if found is some(origin) { is_free_from[origin.mode] = false }
  }

  Links { origins, is_free_from }
}

inline fn Links.are_free(self, from: Size, to: Size) -> Bool {
  proved require from < @is_free_from.size, to < @origins.size
  claim result == (is_unlinked(from, @origins) and @origins[to] is none)

  @is_free_from[from] and @origins[to] is none
}

fn Links.add(edit self, origin: Origin, to: Size) {
  proved require origin.mode < @is_free_from.size, to < @origins.size, @are_free(origin.mode, to)

  @origins[to] = origin
  @is_free_from[origin.mode] = false
}

fn members(speed: Speed, modes: [Size]) -> List<Member> {
  proved require every mode in modes {
    mode < speed.shapes.size and mode < speed.grouping.numbers.size
  }

  modes.map(mode => Member { group: speed.grouping.numbers[mode], shape: speed.shapes[mode] })
}

// Whether a link has a good enough share, and the similarity of its own two shapes.
pub spec fn is_good(origin: Origin, before: [Shape], shape: Shape, criterion: Criterion) -> Bool {
  origin.mode < before.size
    and origin.share is some(share)
    and score_of(share) >= criterion.min_score
    and identical(
      origin.similarity,
      shapes.formula(before[origin.mode].movements, shape.movements, criterion.weights.values),
    )
}

pub spec fn adds_no_barred_link(
  all: [Origin?],
  first: [Origin?],
  before: Speed,
  after: Speed,
  criterion: Criterion,
) -> Bool {
  all.size == first.size and every to, found in all {
    if first[to] is none and found is some(origin) {
      not is_barred(before, after, criterion, origin.mode, to, all)
    }
  }
}

// Whether `all` has the links in `first`, and no others but pairs of the table that can be linked.
spec fn only_adds(all: Links, first: Links, table: Table, min_score: Score) -> Bool {
  require first.cover(table)

  all.origins.size == first.origins.size and every to, found in all.origins {
    identical(found, first.origins[to])
      or (first.origins[to] is none and found is some(origin) and any i, row in table.rows {
        any j, pair in row {
          table.froms[i] == origin.mode
            and table.tos[j] == to
            and can_link(first, table, i, j, min_score)
            and identical(origin.similarity, pair.similarity)
            and identical(origin.share, some(F64(pair.share)))
        }
      })
  }
}

spec fn Links.are_between(self, before: Speed, after: Speed) -> Bool {
  @is_free_from.size == before.count() and @origins.size == after.count()
}

// Whether there's a place for the link of each of the table's modes.
spec fn Links.cover(self, table: Table) -> Bool {
  (every from in table.froms { from < @is_free_from.size })
    and every to in table.tos { to < @origins.size }
}

spec fn is_unlinked(mode: Int, origins: [Origin?]) -> Bool {
  every found in origins {
    if found is some(origin) { origin.mode != mode }
  }
}
