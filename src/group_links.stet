// The second round of links, which only a Tracker with a spread has. Modes that their own shapes
// left free are linked by their shares in each other's groups.

import ./linking { Criterion, Score, score, score_of }
import ./look_alikes { Bars, is_barred }
import ./matching { Match }
import ./own_links { is_settled }
import ./shapes { Shape }
import ./shares { Likeness, Member }
import ./speeds { Speed }
import ./tracks { Origin }

// The mode that a row or a column of a table of shares is for.
data Heading { mode: Size, hertz: F64, is_free: Bool }

// Adds to the links in `origins`.
pub fn add(edit origins: [Origin?], before: Speed, after: Speed, criterion: Criterion) {
  proved require before.is_ready(criterion.weights), after.is_ready(criterion.weights)
  proved require origins.size == after.shapes.size
  proved require tracks.are_distinct_modes(origins, before.shapes.size)
  claim tracks.are_distinct_modes(origins, before.shapes.size)

  // No link is lost or changed, and each new one has a good enough share.
  claim every to, found in origins {
    identical(found, (old origins)[to])
      or ((old origins)[to] is none
        and found is some(origin)
        and is_good(origin, before.shapes, after.shapes[to], criterion))
  }

  // Neither mode of a new link has a look-alike that's linked to the other mode's group.
  claim adds_no_barred_link(origins, old origins, before, after, criterion)

  is_free_from = free_modes(origins, before.shapes.size)
  is_free_to = origins.map(found => found is none)

  // A mode that's linked already still counts toward its group's span.
  froms = before.grouping.grouped_with(is_free_from)
  tos = after.grouping.grouped_with(is_free_to)
  if froms.is_empty() or tos.is_empty() { return }

  table = shares.compare(members(before, froms), members(after, tos), criterion.weights)
  (rows, columns) = (headings(before, froms, is_free_from), headings(after, tos, is_free_to))
  choose(edit origins, table, rows, columns, before, after, criterion)
}

// Says which of the earlier speed's modes have no link.
fn free_modes(origins: [Origin?], mode_count: Size) -> List<Bool> {
  proved require tracks.are_distinct_modes(origins, mode_count)
  claim result.size == mode_count
  claim every mode, is_free in result { is_free == is_unlinked(mode, origins) }

  var is_free = List.filled(mode_count, true)
  for found in origins {
    if found is some(origin) { is_free[origin.mode] = false }
  }

  is_free
}

// Gives each pair with a good enough share its turn, the most similar first.
fn choose(
  edit origins: [Origin?],
  table: [List<Likeness>],
  rows: [Heading],
  columns: [Heading],
  before: Speed,
  after: Speed,
  criterion: Criterion,
) {
  proved require table.size == rows.size, every row in table { row.size == columns.size }
  proved require before.is_ready(criterion.weights),
    after.is_ready(criterion.weights),
    origins.size == after.count()
  proved require every row in rows {
    row.mode < before.count() and row.is_free == is_unlinked(row.mode, origins)
  }

  proved require every column in columns {
    column.mode < origins.size and column.is_free == (origins[column.mode] is none)
  }

  proved require tracks.are_distinct_modes(origins, before.count())
  claim tracks.are_distinct_modes(origins, before.count())
  claim only_adds(origins, old origins, table, rows, columns, criterion.min_score)
  claim adds_no_barred_link(origins, old origins, before, after, criterion)

  // A pair is only passed over if one of its modes has a link that's at least as similar, or if
  // it's barred.
  claim every from, row in table {
    every to, pair in row {
      if can_link(rows[from], columns[to], pair, criterion.min_score) {
        is_settled(origins, rows[from].mode, columns[to].mode, score(pair.similarity))
          or is_barred(before, after, criterion, rows[from].mode, columns[to].mode, origins)
      }
    }
  }

  matches = candidates(table, rows, columns, criterion.min_score)
  pairs =
    linking.scored_pairs(matches, rows.map(row => row.hertz), columns.map(column => column.hertz))

  // Their shares are good enough, so their similarities only put them in order.
  ranked = linking.rank(pairs, min_score: 0)
  var is_free = free_modes(origins, before.count())
  var bars = Bars.new(before, after, criterion, origins)
  for at, pair in ranked {
    invariant bars.are_between(before, after, criterion) and bars.are_from(origins)
    invariant is_free.size == before.count()
      and every mode, each in is_free { each == is_unlinked(mode, origins) }

    // The first three claims hold after every turn.
    invariant tracks.are_distinct_modes(origins, before.count())
    invariant only_adds(origins, old origins, table, rows, columns, criterion.min_score)
    invariant adds_no_barred_link(origins, old origins, before, after, criterion)

    // Each new link is at least as similar as the pairs that are still waiting.
    invariant every to, found in origins {
      if (old origins)[to] is none and found is some(origin) {
        every i in at..ranked.size { score_of(origin.similarity) >= ranked[i].score }
      }
    }

    invariant every i in 0..at {
      (from, to) = (rows[ranked[i].from].mode, columns[ranked[i].to].mode)
      is_settled(origins, from, to, ranked[i].score)
        or is_barred(before, after, criterion, from, to, origins)
    }

    (from, to) = (rows[pair.from].mode, columns[pair.to].mode)
    if not is_free[from] or origins[to] is not none or bars.forbid(from, to) { continue }

    Likeness { similarity, share } = table[pair.from][pair.to]
    spec earlier = origins
    origins[to] = Origin { mode: from, similarity, share }
    is_free[from] = false
    bars.add_link(from, to)

    // The prover can find this by itself, but only just, and users' releases have to find it too.
    proof look_alikes.bars_are_mutual(before, after, criterion, earlier, origins, from, to)
  }
}

fn candidates(
  table: [List<Likeness>],
  rows: [Heading],
  columns: [Heading],
  min_score: Score,
) -> List<Match> {
  proved require table.size == rows.size, every row in table { row.size == columns.size }
  claim every pair in result {
    pair.from < rows.size
      and pair.to < columns.size
      and can_link(rows[pair.from], columns[pair.to], table[pair.from][pair.to], min_score)
      and identical(pair.similarity, table[pair.from][pair.to].similarity)
  }

  claim every from, row in table {
    every to, pair in row {
      if can_link(rows[from], columns[to], pair, min_score) { matching.has_pair(result, from, to) }
    }
  }

  var found = List<Match>()
  for from, row in table {
    for to, pair in row {
      if can_link(rows[from], columns[to], pair, min_score) {
        found.push(Match { from, to, similarity: pair.similarity })
      }
    }
  }

  found
}

fn can_link(from: Heading, to: Heading, pair: Likeness, min_score: Score) -> Bool {
  from.is_free and to.is_free and score(pair.share) >= min_score
}

fn members(speed: Speed, modes: [Size]) -> List<Member> {
  proved require every mode in modes {
    mode < speed.shapes.size and mode < speed.grouping.numbers.size
  }

  modes.map(mode => Member { group: speed.grouping.numbers[mode], shape: speed.shapes[mode] })
}

fn headings(speed: Speed, modes: [Size], is_free: [Bool]) -> List<Heading> {
  proved require every mode in modes { mode < speed.frequencies.size and mode < is_free.size }

  modes.map(mode => Heading { mode, hertz: speed.frequencies[mode], is_free: is_free[mode] })
}

// Whether a link has a good enough share, and the similarity of its own two shapes.
pub spec fn is_good(origin: Origin, before: [Shape], shape: Shape, criterion: Criterion) -> Bool {
  origin.mode < before.size
    and origin.share is some(share)
    and score_of(share) >= criterion.min_score
    and identical(
      origin.similarity,
      shapes.formula(before[origin.mode].movements, shape.movements, criterion.weights.values),
    )
}

pub spec fn adds_no_barred_link(
  all: [Origin?],
  first: [Origin?],
  before: Speed,
  after: Speed,
  criterion: Criterion,
) -> Bool {
  all.size == first.size and every to, found in all {
    if first[to] is none and found is some(origin) {
      not is_barred(before, after, criterion, origin.mode, to, all)
    }
  }
}

// Whether `all` has the links in `first`, and no others but pairs of the table that can be linked.
spec fn only_adds(
  all: [Origin?],
  first: [Origin?],
  table: [List<Likeness>],
  rows: [Heading],
  columns: [Heading],
  min_score: Score,
) -> Bool {
  require table.size == rows.size, every row in table { row.size == columns.size }

  all.size == first.size and every to, found in all {
    identical(found, first[to])
      or (first[to] is none and found is some(origin) and any i, row in table {
        any j, pair in row {
          rows[i].mode == origin.mode
            and columns[j].mode == to
            and can_link(rows[i], columns[j], pair, min_score)
            and identical(origin.similarity, pair.similarity)
            and identical(origin.share, some(F64(pair.share)))
        }
      })
  }
}

spec fn is_unlinked(mode: Int, origins: [Origin?]) -> Bool {
  every found in origins {
    if found is some(origin) { origin.mode != mode }
  }
}
