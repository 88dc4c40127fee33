// The excitations that both searches refuse, and the reason that they give.

import campbell { Excitation }
import ./helpers { a, b, follow, mesh, meshes, one_track, possible, refusal, slip }

test "an excitation with no usable frequency is refused" {
  tracker = one_track([(0.0, 1.0), (60.0, 1.0)])
  bad = Excitation { name: "bad", order: each(0.0, -1.0, F64.nan(), F64.infinity(), 1e308) }
  expect tracker.crossings([Excitation.rotation("rotor"), bad]) fails :bad_excitation(1)
}

test "a tracker with no speeds has none, and still refuses a bad excitation" {
  expect possible(follow([]), meshes([100])) == []
  expect possible(follow([]), meshes([100, 0])) fails :bad_excitation(1)
}

test "the first unusable excitation is refused, as it is for crossings" {
  tracker = follow([(6.0, [a(20.0)]), (18.0, [b(20.0)]), (1000.0, [])])
  bad = Excitation { name: "bad", order: each(0.0, -1.0, F64.nan(), F64.infinity(), 1e306) }
  excitations = [Excitation.rotation("rotor"), bad, bad]
  expect tracker.crossings(excitations) fails :bad_excitation(1)
  expect tracker.possible_crossings(excitations) fails :bad_excitation(1)
}

test "an offset has to be finite, and doesn't make up for a bad order" {
  bad = each(
    mesh().offset_by(F64.infinity()),
    mesh().offset_by(-F64.infinity()),
    mesh().offset_by(F64.nan()),
    Excitation.rotation("still", shaft_ratio: 0.0).offset_by(100.0),
    slip().harmonic(-1),
  )

  for tracker in [follow([]), follow([(6.0, [a(20.0)]), (18.0, [b(20.0)])])] {
    expect tracker.crossings([mesh(), bad]) fails :bad_excitation(1)
    expect tracker.possible_crossings([mesh(), bad]) fails :bad_excitation(1)
  }
}

test "an offset that takes the frequency past the largest float is refused" {
  (tracker, bad) = (follow([(1e305, [a(20.0)])]), mesh().offset_by(F64.max_value()))
  expect tracker.crossings([mesh(), bad]) fails :bad_excitation(1)
  expect tracker.possible_crossings([mesh(), bad]) fails :bad_excitation(1)
}

test "a refusal gives a reason that's true" {
  bad = each(Excitation.rotation("steady", 0.0).offset_by(100.0), mesh().offset_by(F64.infinity()))
  tracker = follow([(6.0, [a(20.0)]), (18.0, [b(20.0)])])
  reason =
    "excitation 0 has an order that isn't above 0, or an offset or frequency that isn't finite"
  expect refusal(() => tracker.crossings([bad])) == reason
  expect refusal(() => tracker.possible_crossings([bad])) == reason
}

test "an excitation is refused just when the reason that's given is true of it" {
  odd_values = [0.0, -1.0, 100.0, F64.max_value(), F64.infinity(), -F64.infinity(), F64.nan()]
  (rpm, number) = (each(0.0, 18.0, 1e305), each(0, 2))
  tracker = one_track([(rpm, 20.0)])
  for order in odd_values {
    for offset in odd_values {
      var sources = List.filled(number, Excitation.rotation("rotor"))
      sources.push(Excitation { name: "gear", order, offset })

      is_good = order > 0.0 and offset.is_finite() and (order * rpm / 60.0 + offset).is_finite()
      reason = "has an order that isn't above 0, or an offset or frequency that isn't finite"
      expected: Text? = if is_good { none } else { "excitation {number} {reason}" }
      expect refusal(() => tracker.crossings(sources)) == expected
      expect refusal(() => tracker.possible_crossings(sources)) == expected
    }
  }
}
