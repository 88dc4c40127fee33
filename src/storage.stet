// Keeps copies of shapes. It reuses their memory, since allocating that afresh takes as long as
// filling it.

import ./shapes { Shape }
import ./vectors

// Shapes with fewer points take less time to copy than to share among cores.
const min_parallel_points = 256

// A shape that owns its movements.
pub data StoredShape { movements: List<F64>, squared_length: F64 }

// Where a shape is stored now, and the place that it's wanted in.
pub data Move { from: Size, to: Size }

pub fn StoredShape.new(original: Shape) -> StoredShape {
  StoredShape { movements: original.movements, squared_length: original.squared_length }
}

pub fn StoredShape.shape(self) -> Shape {
  Shape { movements: @movements, squared_length: @squared_length }
}

// Copies another shape into this one's memory.
pub inline fn StoredShape.overwrite(edit self, original: Shape) {
  claim identical(@shape(), original)

  @movements.truncate(original.movements.size)
  @movements.grow_to(original.movements.size, 0.0)
  vectors.overwrite(edit @movements, original.movements)
  @squared_length = original.squared_length
}

pub fn shapes_of(stored: [StoredShape]) -> List<Shape> {
  claim are_copies(stored, result)

  stored.map(each => each.shape())
}

// Replaces the stored shapes with copies of `originals`, in the same memory while that lasts.
pub fn store(edit stored: List<StoredShape>, originals: [Shape]) {
  claim are_copies(stored, originals)

  stored.truncate(originals.size)
  for original in originals[stored.size..] { stored.push(room_for(original)) }

  if originals.any(original => original.movements.size >= min_parallel_points) {
    stored.parallel_each((at, edit each) => each.overwrite(originals[at]))
  } else {
    for at, edit each in stored { each.overwrite(originals[at]) }
  }
}

// The same, where `moves` lists originals that are stored already, and so needn't be copied.
pub fn store_rest(edit stored: List<StoredShape>, originals: [Shape], moves: [Move]) {
  proved require every move in moves {
    move.from < stored.size
      and move.to < originals.size
      and identical(stored[move.from].shape(), originals[move.to])
  }

  claim are_copies(stored, originals)

  var spare = replace(edit stored, List.filled(originals.size, StoredShape.empty()))
  for move in moves {
    invariant every each in moves { spare[each.from].is_empty_or(originals[each.to]) }
    invariant every to, original in originals { stored[to].is_empty_or(original) }

    stored[move.to] = replace(edit spare[move.from], StoredShape.empty())
  }

  var rest = List<Size>()
  for to, each in stored {
    if each.is_empty() { rest.push(to) }
  }

  if rest.is_empty() { return }

  spare.retain(each => not each.is_empty())
  store(edit spare, rest.map(to => originals[to]))
  for at, each in take spare {
    invariant every to, original in originals {
      identical(stored[to].shape(), original) or any i in at..rest.size { rest[i] == to }
    }

    stored[rest[at]] = each
  }
}

// This marks a place whose shape has moved away, or hasn't come yet.
fn StoredShape.empty() -> StoredShape { StoredShape { movements: [], squared_length: 0.0 } }

fn StoredShape.is_empty(self) -> Bool { @movements.is_empty() }

// New memory is reserved on the caller's thread, so that the caller can use it again afterward.
fn room_for(original: Shape) -> StoredShape {
  var room = StoredShape.empty()
  room.movements.reserve_exact(original.movements.size)
  room
}

pub spec fn are_copies(stored: [StoredShape], originals: [Shape]) -> Bool {
  stored.size == originals.size
    and every at, shape in originals { identical(stored[at].shape(), shape) }
}

spec fn StoredShape.is_empty_or(self, original: Shape) -> Bool {
  @is_empty() or identical(@shape(), original)
}
