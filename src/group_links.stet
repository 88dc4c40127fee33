// The second round of links, which only a Tracker with a spread has. Modes that their own shapes
// left free are linked by their shares in each other's groups.

import ./groups { Grouping }
import ./linking { Score, score }
import ./matching { Match }
import ./shapes { Shape, Weights }
import ./shares { Likeness, Member }
import ./tracks { Origin }

// The modes at one of two neighboring speeds.
pub data Side { frequencies: [F64], grouping: read Grouping, shapes: List<Shape> }

// Adds to the links in `origins`.
pub fn add(edit origins: [Origin?], before: Side, after: Side, weights: Weights, min_score: Score) {
  var is_free_from = List.filled(before.shapes.size, true)
  for found in origins {
    if found is some(origin) { is_free_from[origin.mode] = false }
  }

  is_free_to = origins.map(found => found is none)

  // A mode that's linked already still counts toward its group's span.
  (froms, tos) =
    (before.grouping.grouped_with(is_free_from), after.grouping.grouped_with(is_free_to))
  if froms.is_empty() or tos.is_empty() { return }

  table = shares.compare(before.members(froms), after.members(tos), weights)

  // These are numbered by their places in the table.
  var matches = List<Match>()
  for i, row in table {
    for j, Likeness { similarity, share } in row {
      if is_free_from[froms[i]] and is_free_to[tos[j]] and score(share) >= min_score {
        matches.push(Match { from: i, to: j, similarity })
      }
    }
  }

  // Their shares are good enough, so their similarities only put them in order.
  pairs = linking.scored_pairs(matches, before.frequencies_of(froms), after.frequencies_of(tos))
  for link in linking.choose(pairs, min_score: 0) {
    Likeness { similarity, share } = table[link.from][link.to]
    origins[tos[link.to]] = Origin { mode: froms[link.from], similarity, share }
  }
}

fn Side.members(self, modes: [Size]) -> List<Member> {
  modes.map(mode => Member { group: @grouping.numbers[mode], shape: @shapes[mode] })
}

fn Side.frequencies_of(self, modes: [Size]) -> List<F64> { modes.map(mode => @frequencies[mode]) }
