// Guesses which track takes over from one that ends. Their shapes didn't match, so it goes by
// frequency.

import ./tracks { Point, Track, Tracks, first_point, is_curve, last_point }

part proofs/successors

// A track that ends at one speed and a track that begins at the next, by their numbers.
pub data Break { ended: Size, began: Size }

// Returns the breaks between every two neighboring speeds.
pub fn find(history: Tracks) -> List<Break> {
  claim are_the_breaks(result, history.all, 1, history.owners.size)

  var found = List<Break>()
  for step in 1..history.owners.size {
    invariant are_the_breaks(found, history.all, 1, step)

    found.append(choose(candidates(history, step), history.all))
  }

  found
}

// Pairs each track that ends just before this step with each that begins at it.
fn candidates(history: Tracks, step: Size) -> List<Break> {
  proved require 1 <= step < history.owners.size
  claim are_the_candidates(result, history.all, step)

  all_pairs(ends_at(history, step - 1), beginnings_at(history, step))
}

fn ends_at(history: Tracks, step: Size) -> List<Size> {
  proved require step < history.owners.size
  claim every track in result { end_of(history.all, track)?.step == step }
  claim every track in 0..history.all.size {
    if end_of(history.all, track)?.step == step { result.has(track) }
  }

  row = history.owners[step]
  found = row.filter(track => last_point(history.all[track]).step == step)
  prove every track in row {
    if last_point(history.all[track]).step == step { found.has(track) }
  }

  found
}

fn beginnings_at(history: Tracks, step: Size) -> List<Size> {
  proved require step < history.owners.size
  claim every track in result { beginning_of(history.all, track)?.step == step }
  claim every track in 0..history.all.size {
    if beginning_of(history.all, track)?.step == step { result.has(track) }
  }

  row = history.owners[step]
  found = row.filter(track => first_point(history.all[track]).step == step)
  prove every track in row {
    if first_point(history.all[track]).step == step { found.has(track) }
  }

  found
}

fn all_pairs(ends: [Size], beginnings: [Size]) -> List<Break> {
  claim every pair in result { ends.has(pair.ended) and beginnings.has(pair.began) }
  claim every ended in ends {
    every began in beginnings { result.has(Break { ended, began }) }
  }

  ends.flat_map(ended => beginnings.map(began => Break { ended, began }))
}

// Chooses the pair that ranks first, and then the first of those whose end and beginning are both
// still free.
fn choose(take pairs: List<Break>, tracks: [Track]) -> List<Break> {
  proved require every track in tracks { is_curve(track.points) }
  proved require every pair in pairs { pair.ended < tracks.size and pair.began < tracks.size }
  claim every pair in result { (old pairs).has(pair) }
  claim are_disjoint(result)
  claim every pair in old pairs { is_settled(pair.ended, pair.began, result, tracks) }

  pairs.sort_by(pair => rank(tracks[pair.ended], tracks[pair.began]))
  prove every pair in pairs { not rank(tracks[pair.ended], tracks[pair.began]).0.is_nan() }
  prove every i, pair in pairs {
    every j in 0..=i { not beats(pair.ended, pair.began, pairs[j], tracks) }
  }

  var chosen = List<Break>(), taken_ends = Set<Size>(), taken_beginnings = Set<Size>()
  for at, pair in pairs {
    invariant are_disjoint(chosen)
    invariant every each in chosen {
      any i in 0..at { pairs[i] == each }
    }

    invariant every i in 0..at { is_settled(pairs[i].ended, pairs[i].began, chosen, tracks) }
    invariant every track: Size {
      taken_ends.has(track) == any each in chosen { each.ended == track }
    }

    invariant every track: Size {
      taken_beginnings.has(track) == any each in chosen { each.began == track }
    }

    if taken_ends.has(pair.ended) or taken_beginnings.has(pair.began) { continue }
    chosen.push(pair)
    taken_ends.add(pair.ended)
    taken_beginnings.add(pair.began)
  }

  chosen
}

// The nearer in frequency comes first. A tie goes by the modes' places in their lists.
fn rank(ended: Track, began: Track) -> (F64, Size, Size) {
  proved require ended.points.size > 0, began.points.size > 0

  (end, beginning) = (last_point(ended), first_point(began))
  ((beginning.hertz - end.hertz).abs(), end.mode, beginning.mode)
}

// Whether these are the breaks that begin in a range of steps. Only one set of pairs fits this.
pub spec fn are_the_breaks(found: [Break], tracks: [Track], from_step: Int, to_step: Int) -> Bool {
  (every pair in found { can_pair(pair.ended, pair.began, tracks, from_step, to_step) })
    and are_disjoint(found)
    and every ended in 0..tracks.size {
      every began in 0..tracks.size {
        if can_pair(ended, began, tracks, from_step, to_step) {
          is_settled(ended, began, found, tracks)
        }
      }
    }
}

// Whether one track begins in a range of steps, and the other ended at the step before.
spec fn can_pair(ended: Int, began: Int, tracks: [Track], from_step: Int, to_step: Int) -> Bool {
  end_of(tracks, ended) is some(end)
    and beginning_of(tracks, began) is some(beginning)
    and beginning.step == end.step + 1
    and from_step <= beginning.step < to_step
}

spec fn are_the_candidates(pairs: [Break], tracks: [Track], step: Int) -> Bool {
  (every pair in pairs { can_pair(pair.ended, pair.began, tracks, step, step + 1) })
    and every ended in 0..tracks.size {
      every began in 0..tracks.size {
        if can_pair(ended, began, tracks, step, step + 1) {
          any pair in pairs { pair.ended == ended and pair.began == began }
        }
      }
    }
}

pub spec fn are_disjoint(found: [Break]) -> Bool {
  every i in 0..found.size {
    every j in 0..i {
      found[i].ended != found[j].ended and found[i].began != found[j].began
    }
  }
}

// Whether these two are a break, or else one of them is in a break that they don't beat.
spec fn is_settled(ended: Int, began: Int, found: [Break], tracks: [Track]) -> Bool {
  any pair in found {
    (pair.ended == ended or pair.began == began) and not beats(ended, began, pair, tracks)
  }
}

// Whether these two are nearer in frequency than the rival's, or as near and first in their lists.
spec fn beats(ended: Int, began: Int, rival: Break, tracks: [Track]) -> Bool {
  opaque
  a = end_of(tracks, ended) else return false
  b = beginning_of(tracks, began) else return false
  rival_a = end_of(tracks, rival.ended) else return false
  rival_b = beginning_of(tracks, rival.began) else return false
  (apart, rival_apart) = ((b.hertz - a.hertz).abs(), (rival_b.hertz - rival_a.hertz).abs())
  if apart != rival_apart { return apart < rival_apart }
  if a.mode != rival_a.mode { a.mode < rival_a.mode } else { b.mode < rival_b.mode }
}

pub spec fn end_of(tracks: [Track], track: Int) -> Point? { (try tracks.get(track)).points.last() }

pub spec fn beginning_of(tracks: [Track], track: Int) -> Point? {
  (try tracks.get(track)).points.first()
}
