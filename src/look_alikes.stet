// Keeps one shape of a group from carrying on two of its tracks.
//
// A mode's *look-alike* is a mode at the same speed, in another group, whose similarity to it
// reaches the threshold. A pair is *barred* from a link by share if either of its modes has a
// look-alike that's linked to a member of the other mode's group.

import parallel
import ./linking { Criterion, score, score_of }
import ./shapes { Similarity }
import ./speeds { Speed }
import ./tracks { Origin }

// Says which pairs the links so far have barred.
pub type Bars { earlier: Partners, later: Partners }
  claim identical(@earlier.criterion, @later.criterion)
  claim @earlier.modes.size == @later.speed.grouping.count
  claim @later.modes.size == @earlier.speed.grouping.count

// One speed's linked modes. modes[group] lists those that are linked to that group of the other
// speed. Comparing every two modes of a speed would take as long as linking them does, so a mode is
// only compared with those in a list that it might join, and with none of them twice.
type Partners {
  speed: read Speed,
  criterion: Criterion,
  modes: List<List<Size>>,
  searches: Map<Query, Search>,
}
  claim @speed.is_ready(@criterion.weights) and every list in @modes { @speed.has_all(list) }
  claim every query, search in @searches {
    query.group < @modes.size
      and search.count <= @modes[query.group].size
      and search.is_found
        == has_look_alike_in(@speed, @criterion, query.mode, @modes[query.group], search.count)
  }

data Query { mode: Size, group: Size }

// Whether a mode has a look-alike among the first `count` of a group's partners.
data Search { count: Size = 0, is_found: Bool = false }

pub fn Bars.new(before: Speed, after: Speed, criterion: Criterion, origins: [Origin?]) -> Bars {
  proved require before.is_ready(criterion.weights), after.is_ready(criterion.weights)
  proved require origins.size == after.count()
  proved require tracks.are_distinct_modes(origins, before.count())
  claim result.are_between(before, after, criterion) and result.are_from(origins)

  var bars = Bars {
    earlier: Partners.new(before, criterion, after.grouping.count),
    later: Partners.new(after, criterion, before.grouping.count),
  }

  for to, found in origins {
    invariant bars.are_between(before, after, criterion) and bars.are_from(origins[..to])

    if found is some(origin) { bars.add_link(origin.mode, to) }
  }

  bars
}

pub fn Bars.add_link(edit self, from: Size, to: Size) {
  proved require @is_in_range(from, to)
  claim @are_between(old @earlier.speed, old @later.speed, old @earlier.criterion)
  claim every a in 0..@earlier.speed.count() {
    every b in 0..@later.speed.count() {
      @has(a, b)
        == ((old self).has(a, b)
          or clash(@earlier.speed, @later.speed, @earlier.criterion, a, b, from, to))
    }
  }

  @earlier.add(from, @later.speed.group_of(to))
  @later.add(to, @earlier.speed.group_of(from))
}

pub fn Bars.forbid(edit self, from: Size, to: Size) -> Bool {
  proved require @is_in_range(from, to)
  claim result == (old self).has(from, to)
  claim @are_between(old @earlier.speed, old @later.speed, old @earlier.criterion)
  claim identical(@earlier.modes, old @earlier.modes) and identical(@later.modes, old @later.modes)

  @earlier.search(Query { mode: from, group: @later.speed.group_of(to) })
    or @later.search(Query { mode: to, group: @earlier.speed.group_of(from) })
}

fn Partners.new(speed: Speed, criterion: Criterion, group_count: Size) -> Partners {
  proved require speed.is_ready(criterion.weights)

  Partners { speed, criterion, modes: List.filled(group_count, List<Size>()), searches: Map() }
}

fn Partners.add(edit self, mode: Size, group: Size) {
  proved require mode < @speed.count(), group < @modes.size
  claim identical(@speed, old @speed) and identical(@criterion, old @criterion)
  claim @modes.size == old @modes.size
  claim every other in 0..@speed.count() {
    every each in 0..@modes.size {
      @has_look_alike(other, each)
        == ((old self).has_look_alike(other, each)
          or (each == group and are_look_alikes(@speed, @criterion, other, mode)))
    }
  }

  @modes[group].push(mode)
}

fn Partners.search(edit self, query: Query) -> Bool {
  proved require query.mode < @speed.count(), query.group < @modes.size
  claim identical(@speed, old @speed) and identical(@criterion, old @criterion)
  claim identical(@modes, old @modes)
  claim result == @has_look_alike(query.mode, query.group)

  last = @searches.get(query) else Search {}
  unseen = @modes[query.group][last.count..]
  if last.is_found or unseen.is_empty() { return last.is_found }

  is_found = looks_like_any(@speed, @criterion, query.mode, unseen)
  @searches[query] = Search { count: @modes[query.group].size, is_found }
  is_found
}

fn looks_like_any(speed: Speed, criterion: Criterion, mode: Size, others: [Size]) -> Bool {
  proved require speed.is_ready(criterion.weights), mode < speed.count(), speed.has_all(others)
  claim result == has_look_alike_in(speed, criterion, mode, others, others.size)

  outsiders = others.filter(other => speed.group_of(other) != speed.group_of(mode))
  found = similarities(speed, criterion, mode, outsiders)
  found.any(each => score(each else shapes.not_a_number()) >= criterion.min_score)
}

// `never panics` can't allow a panic beside a parallel loop, so that's left to the caller.
fn similarities(
  speed: Speed,
  criterion: Criterion,
  mode: Size,
  others: [Size],
) -> List<Similarity?> {
  proved require speed.is_ready(criterion.weights), mode < speed.count(), speed.has_all(others)

  if shapes.is_worth_sharing(others.size, criterion.weights) {
    parallel.filled_by(others.size, at => similarity(speed, criterion, mode, others[at]))
  } else {
    List.filled_by(others.size, at => similarity(speed, criterion, mode, others[at]))
  }
}

// The two shapes are taken in the order supplied, so rounding can't make a look-alike one-sided.
fn similarity(speed: Speed, criterion: Criterion, a: Size, b: Size) -> Similarity? {
  proved require speed.is_ready(criterion.weights), a < speed.count(), b < speed.count()
  claim if result is some(value) {
    (score(value) >= criterion.min_score) == are_similar(speed, criterion, min(a, b), max(a, b))
  }

  shapes.similarity(speed.shapes[min(a, b)], speed.shapes[max(a, b)], criterion.weights)
}

// Whether either of a pair's modes has a look-alike that's linked to a member of the other's group.
pub spec fn is_barred(
  before: Speed,
  after: Speed,
  criterion: Criterion,
  from: Int,
  to: Int,
  origins: [Origin?],
) -> Bool {
  any other, found in origins {
    found is some(origin) and clash(before, after, criterion, from, to, origin.mode, other)
  }
}

// Whether two pairs' modes are in one group at one speed, and are look-alikes at the other.
spec fn clash(
  before: Speed,
  after: Speed,
  criterion: Criterion,
  from: Int,
  to: Int,
  other_from: Int,
  other_to: Int,
) -> Bool {
  (before.are_grouped(from, other_from) and are_look_alikes(after, criterion, to, other_to))
    or (after.are_grouped(to, other_to) and are_look_alikes(before, criterion, from, other_from))
}

// A link that isn't barred doesn't bar itself, or any link that was made before it.
pub proof fn bars_are_mutual(
  before: Speed,
  after: Speed,
  criterion: Criterion,
  earlier: [Origin?],
  all: [Origin?],
  from: Size,
  to: Size,
) {
  require all.size == earlier.size, to < all.size, earlier[to] is none, all[to]?.mode == from
  require every other, found in all { other == to or identical(found, earlier[other]) }
  require not is_barred(before, after, criterion, from, to, earlier)
  claim not is_barred(before, after, criterion, from, to, all)
  claim every other, found in earlier {
    if found is some(origin) and is_barred(before, after, criterion, origin.mode, other, all) {
      is_barred(before, after, criterion, origin.mode, other, earlier)
    }
  }
}

spec fn are_look_alikes(speed: Speed, criterion: Criterion, a: Int, b: Int) -> Bool {
  not speed.are_grouped(a, b) and are_similar(speed, criterion, min(a, b), max(a, b))
}

spec fn are_similar(speed: Speed, criterion: Criterion, a: Int, b: Int) -> Bool {
  opaque
  first = speed.shapes.get(a) else return false
  second = speed.shapes.get(b) else return false
  score_of(shapes.formula(first.movements, second.movements, criterion.weights.values))
    >= criterion.min_score
}

spec fn has_look_alike_in(
  speed: Speed,
  criterion: Criterion,
  mode: Int,
  others: [Size],
  count: Int,
) -> Bool {
  any at, other in others {
    at < count and are_look_alikes(speed, criterion, mode, other)
  }
}

spec fn Partners.has_look_alike(self, mode: Int, group: Int) -> Bool {
  0 <= group < @modes.size
    and has_look_alike_in(@speed, @criterion, mode, @modes[group], @modes[group].size)
}

pub spec fn Bars.are_between(self, before: Speed, after: Speed, criterion: Criterion) -> Bool {
  identical(@earlier.speed, before)
    and identical(@later.speed, after)
    and identical(@earlier.criterion, criterion)
}

// Whether the barred pairs are just those that these links bar.
pub spec fn Bars.are_from(self, origins: [Origin?]) -> Bool {
  every from in 0..@earlier.speed.count() {
    every to in 0..@later.speed.count() {
      @has(from, to)
        == is_barred(@earlier.speed, @later.speed, @earlier.criterion, from, to, origins)
    }
  }
}

spec fn Bars.is_in_range(self, from: Int, to: Int) -> Bool {
  0 <= from < @earlier.speed.count() and 0 <= to < @later.speed.count()
}

spec fn Bars.has(self, from: Int, to: Int) -> Bool {
  from_group = @earlier.speed.grouping.numbers.get(from) else return false
  to_group = @later.speed.grouping.numbers.get(to) else return false
  @earlier.has_look_alike(from, to_group) or @later.has_look_alike(to, from_group)
}
