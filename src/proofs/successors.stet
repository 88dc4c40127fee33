// Why no end is left over between two speeds that have equally many modes.

part of breaks

// The track that carries this one on among the next speed's: itself, or the one across its break.
pub spec fn successor(track: Size, next: [Size], pairs: [Break]) -> Size {
  if next.has(track) { return track }
  pairs.first_where(pair => pair.ended == track)?.began else track
}

spec fn predecessor(track: Size, previous: [Size], pairs: [Break]) -> Size {
  if previous.has(track) { return track }
  pairs.first_where(pair => pair.began == track)?.ended else track
}

// Whether breaks join what leaves `before` to what arrives in `after`, until either runs out.
spec fn are_joined(before: [Size], after: [Size], pairs: [Break]) -> Bool {
  are_disjoint(pairs)
    and (every pair in pairs {
      is_only_in(before, after, pair.ended) == is_only_in(after, before, pair.began)
    })
    and every ended in before {
      every began in after {
        if not after.has(ended) and not before.has(began) {
          any pair in pairs { pair.ended == ended or pair.began == began }
        }
      }
    }
}

spec fn is_only_in(row: [Size], other: [Size], track: Size) -> Bool {
  row.has(track) and not other.has(track)
}

pub spec fn are_one_to_one(before: [Size], after: [Size], pairs: [Break]) -> Bool {
  before.all_distinct(track => successor(track, after, pairs)) and every track in before {
    next = successor(track, after, pairs)
    after.has(track)
      or (is_only_in(after, before, next) and pairs.has(Break { ended: track, began: next }))
  }
}

pub proof fn each_mode_has_its_own_successor(history: Tracks, pairs: [Break], step: Size) {
  require step + 1 < history.owners.size, are_the_breaks(pairs, history.all, 1, history.owners.size)

  spec (before, after) = (history.owners[step], history.owners[step + 1])

  require before.size == after.size

  claim are_one_to_one(before, after, pairs)

  tracks.a_row_lists_the_tracks_at_its_step(history, step)
  tracks.a_row_lists_the_tracks_at_its_step(history, step + 1)
  equal_rows_are_one_to_one(before, after, pairs)
}

proof fn equal_rows_are_one_to_one(before: [Size], after: [Size], pairs: [Break]) {
  require before.size == after.size, are_joined(before, after, pairs)
  require before.all_distinct(track => track), after.all_distinct(track => track)
  claim are_one_to_one(before, after, pairs)

  // If an end were left over, every beginning would have a predecessor, and those would use up
  // all of `before`.
  if any track in before {
    not after.has(track) and every pair in pairs { pair.ended != track }
  } {
    pigeonhole(after, track => predecessor(track, before, pairs), before)
  }
}
