// Guesses which track takes over from one that ends. Their shapes didn't match, so it goes by
// frequency.

import ./tracks { Track, Tracks, first_point, last_point }

// A track that ends at one speed and a track that begins at the next, by their numbers.
pub data Break { ended: Size, began: Size }

// Returns the breaks between every two neighboring speeds.
pub fn find(history: Tracks) -> List<Break> {
  var found = List<Break>()
  for step in 1..history.owners.size {
    found.append(choose(candidates(history, step), history.all))
  }

  found
}

// Pairs each track that ends just before this step with each that begins at it.
fn candidates(history: Tracks, step: Size) -> List<Break> {
  ends = history.owners[step - 1].filter(track => last_point(history.all[track]).step == step - 1)
  beginnings = history.owners[step].filter(track => first_point(history.all[track]).step == step)
  ends.flat_map(ended => beginnings.map(began => Break { ended, began }))
}

// Chooses the pair that ranks first, and then the first of those whose end and beginning are both
// still free.
fn choose(take pairs: List<Break>, tracks: [Track]) -> List<Break> {
  pairs.sort_by(pair => rank(tracks[pair.ended], tracks[pair.began]))

  var chosen = List<Break>(), taken_ends = Set<Size>(), taken_beginnings = Set<Size>()
  for pair in pairs {
    if taken_ends.has(pair.ended) or taken_beginnings.has(pair.began) { continue }
    chosen.push(pair)
    taken_ends.add(pair.ended)
    taken_beginnings.add(pair.began)
  }

  chosen
}

// The nearer in frequency comes first. A tie goes by the modes' places in their lists.
fn rank(ended: Track, began: Track) -> (F64, Size, Size) {
  (end, beginning) = (last_point(ended), first_point(began))
  ((beginning.hertz - end.hertz).abs(), end.mode, beginning.mode)
}
