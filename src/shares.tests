import random
import ./shapes { Mode }
import ../tests/plain
import ../tests/samples { disturbed, mixed, mode, random_modes, random_weights, scaled }

// The share of a mode that's by itself, with the first of a group. It's the same either way round.
fn share(single: Mode, group: [Mode], values: [F64]) -> F64 {
  (weights, modes) = (Weights.new(values), [single] + group)
  checked = shapes.check_all(modes, weights)
  members = shapes.of(modes, checked).map(shape => Member { group: 0, shape })
  found = compare(members[..1], members[1..], weights)[0][0].share
  expect compare(members[1..], members[..1], weights)[0][0].share.is_near(found, 1e-14)
  found
}

test "a share is the plain one, whatever the sizes of the shapes" (seed: u64) {
  var rng = random.new(seed)
  weights = random_weights(edit rng, rng.between(40, 1200))
  group = random_modes(edit rng, rng.between(1, 5), weights.size)
  single = disturbed(edit rng, mixed(edit rng, group), rng.float())

  rescaled = ([single] + group).map(each => {
    scaled(each, (rng.float() - 0.5).ldexp(rng.between(-300, 300) * rng.between(0, 3)))
  })

  expected = plain.share(single.shape, group.map(each => each.shape), weights)
  expect share(rescaled[0], rescaled[1..], weights).is_near(expected, 1e-10)
}

test "a shape is left out of a span if its share in those before it is above 0.9999" {
  sideways = each(0.0, 0.01, 0.010001)
  group = [mode(1.0, [1.0, 0.0, 0.0]), mode(1.0, [0.0, 2.0, 0.0]), mode(1.0, [0.6, 0.8, sideways])]
  found = share(mode(1.0, [0.0, 0.0, 1.0]), group, [1.0, 1.0, 1.0])
  expect found == if sideways > 0.01 { 1.0 } else { 0.0 }
}

test "a shape that's left out doesn't count against a later one" {
  group = [mode(1.0, [1.0, 0.0]), mode(1.0, [1.0, 0.008]), mode(1.0, [1.0, 0.016])]
  expect share(mode(1.0, [0.0, 1.0]), group, [1.0, 1.0]) == 1.0
}

test "a point with no weight is ignored, however far it moves" {
  far = F64.max_value()
  group = [mode(1.0, [1.0, 0.0, 0.0, far]), mode(1.0, [9.0, 1.0, 0.0, -far])]
  expect share(mode(1.0, [0.0, 1.0, 1.0, far]), group, [1.0, 1.0, 1.0, 0.0]) == 0.5
}
