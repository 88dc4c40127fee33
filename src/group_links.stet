// The second round of links, which only a Tracker with a spread has. Modes that their own shapes
// left free are linked by their shares in each other's groups.

import ./groups { Grouping }
import ./linking { Pair, Score, score, score_of }
import ./matching { Match }
import ./shapes { Shape, Weights }
import ./shares { Likeness, Member }
import ./tracks { Origin }

// The modes at one of two neighboring speeds.
pub data Side { frequencies: [F64], grouping: read Grouping, shapes: List<Shape> }

// The mode that a row or a column of a table of shares is for.
data Heading { hertz: F64, is_free: Bool }

// Adds to the links in `origins`.
pub fn add(edit origins: [Origin?], before: Side, after: Side, weights: Weights, min_score: Score) {
  proved require before.is_ready(weights), after.is_ready(weights)
  proved require origins.size == after.shapes.size
  proved require tracks.are_distinct_modes(origins, before.shapes.size)
  claim tracks.are_distinct_modes(origins, before.shapes.size)

  // No link is lost or changed, and each new one has a good enough share.
  claim every to, found in origins {
    identical(found, (old origins)[to])
      or ((old origins)[to] is none
        and found is some(origin)
        and is_good(origin, before.shapes, after.shapes[to], weights, min_score))
  }

  // Neither mode of a new link has a look-alike that's linked to the other mode's group.
  claim every to, found in origins {
    if (old origins)[to] is none and found is some(origin) {
      not is_barred(origin.mode, to, origins, before, after, weights, min_score)
    }
  }

  is_free_from = free_modes(origins, before.shapes.size)
  is_free_to = origins.map(found => found is none)

  // A mode that's linked already still counts toward its group's span.
  froms = before.grouping.grouped_with(is_free_from)
  tos = after.grouping.grouped_with(is_free_to)
  if froms.is_empty() or tos.is_empty() { return }

  table = shares.compare(before.members(froms), after.members(tos), weights)
  links =
    choose(table, before.headings(froms, is_free_from), after.headings(tos, is_free_to), min_score)
  for at, link in links {
    invariant every to, found in origins {
      identical(found, (old origins)[to]) or any i in 0..at {
        to == tos[links[i].to]
          and found is some(origin)
          and origin.mode == froms[links[i].from]
          and is_good(origin, before.shapes, after.shapes[to], weights, min_score)
      }
    }

    Likeness { similarity, share } = table[link.from][link.to]
    origins[tos[link.to]] = Origin { mode: froms[link.from], similarity, share }
  }
}

// Says which of the earlier speed's modes have no link.
fn free_modes(origins: [Origin?], mode_count: Size) -> List<Bool> {
  proved require tracks.are_distinct_modes(origins, mode_count)
  claim result.size == mode_count
  claim every mode, is_free in result {
    is_free == every found in origins { found?.mode != mode }
  }

  var is_free = List.filled(mode_count, true)
  for found in origins {
    if found is some(origin) { is_free[origin.mode] = false }
  }

  is_free
}

// Chooses the pairs to link, by their rows and columns in the table.
fn choose(
  table: [List<Likeness>],
  rows: [Heading],
  columns: [Heading],
  min_score: Score,
) -> List<Pair> {
  proved require table.size == rows.size, every row in table { row.size == columns.size }
  claim linking.are_disjoint(result)
  claim every link in result {
    link.from < rows.size
      and link.to < columns.size
      and can_link(rows[link.from], columns[link.to], table[link.from][link.to], min_score)
  }

  // A pair is only passed over if one of its modes has a link that's at least as similar.
  claim every from, row in table {
    every to, pair in row {
      if can_link(rows[from], columns[to], pair, min_score) {
        any link in result {
          (link.from == from or link.to == to)
            and score(table[link.from][link.to].similarity) >= score(pair.similarity)
        }
      }
    }
  }

  matches = candidates(table, rows, columns, min_score)
  pairs =
    linking.scored_pairs(matches, rows.map(row => row.hertz), columns.map(column => column.hertz))

  // Their shares are good enough, so their similarities only put them in order.
  linking.choose(pairs, min_score: 0)
}

fn candidates(
  table: [List<Likeness>],
  rows: [Heading],
  columns: [Heading],
  min_score: Score,
) -> List<Match> {
  proved require table.size == rows.size, every row in table { row.size == columns.size }
  claim every pair in result {
    pair.from < rows.size
      and pair.to < columns.size
      and can_link(rows[pair.from], columns[pair.to], table[pair.from][pair.to], min_score)
      and identical(pair.similarity, table[pair.from][pair.to].similarity)
  }

  claim every from, row in table {
    every to, pair in row {
      if can_link(rows[from], columns[to], pair, min_score) { matching.has_pair(result, from, to) }
    }
  }

  var found = List<Match>()
  for from, row in table {
    for to, pair in row {
      if can_link(rows[from], columns[to], pair, min_score) {
        found.push(Match { from, to, similarity: pair.similarity })
      }
    }
  }

  found
}

fn can_link(from: Heading, to: Heading, pair: Likeness, min_score: Score) -> Bool {
  from.is_free and to.is_free and score(pair.share) >= min_score
}

fn Side.members(self, modes: [Size]) -> List<Member> {
  proved require every mode in modes { mode < @shapes.size and mode < @grouping.numbers.size }

  modes.map(mode => Member { group: @grouping.numbers[mode], shape: @shapes[mode] })
}

fn Side.headings(self, modes: [Size], is_free: [Bool]) -> List<Heading> {
  proved require every mode in modes { mode < @frequencies.size and mode < is_free.size }

  modes.map(mode => Heading { hertz: @frequencies[mode], is_free: is_free[mode] })
}

pub spec fn Side.is_ready(self, weights: Weights) -> Bool {
  @frequencies.size == @shapes.size
    and @grouping.numbers.size == @shapes.size
    and every shape in @shapes { shapes.is_ready(shape, weights) }
}

// Whether a link has a good enough share, and the similarity of its own two shapes.
pub spec fn is_good(
  origin: Origin,
  before: [Shape],
  shape: Shape,
  weights: Weights,
  min_score: Score,
) -> Bool {
  origin.mode < before.size
    and origin.share is some(share)
    and score_of(share) >= min_score
    and identical(
      origin.similarity,
      shapes.formula(before[origin.mode].movements, shape.movements, weights.values),
    )
}

// Whether either of a pair's modes has a look-alike that's linked to a member of the other's group.
pub spec fn is_barred(
  from: Int,
  to: Int,
  origins: [Origin?],
  before: Side,
  after: Side,
  weights: Weights,
  min_score: Score,
) -> Bool {
  any other, found in origins {
    found is some(origin)
      and ((before.are_grouped(from, origin.mode)
          and after.are_look_alikes(to, other, weights, min_score))
        or (after.are_grouped(to, other)
          and before.are_look_alikes(from, origin.mode, weights, min_score)))
  }
}

spec fn Side.are_grouped(self, a: Int, b: Int) -> Bool {
  @grouping.numbers.get(a) == @grouping.numbers.get(b)
}

// The two shapes are taken in the order supplied, so rounding can't make this one-sided.
pub spec fn Side.are_look_alikes(self, a: Int, b: Int, weights: Weights, min_score: Score) -> Bool {
  first = @shapes.get(min(a, b)) else return false
  second = @shapes.get(max(a, b)) else return false
  not @are_grouped(a, b)
    and score_of(shapes.formula(first.movements, second.movements, weights.values)) >= min_score
}
