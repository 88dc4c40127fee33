// One speed's modes, as the second round of links reads them.

import ./groups { Grouping }
import ./shapes { Shape, Weights }

// Each field has an item for each mode. The Tracker and its Matcher own what's borrowed here.
pub data Speed { frequencies: [F64], grouping: read Grouping, shapes: List<Shape> }

pub fn Speed.count(self) -> Size { @shapes.size }

pub inline fn Speed.group_of(self, mode: Size) -> Size {
  require mode < @grouping.numbers.size

  @grouping.numbers[mode]
}

pub spec fn Speed.is_ready(self, weights: Weights) -> Bool {
  @frequencies.size == @shapes.size
    and @grouping.numbers.size == @shapes.size
    and every shape in @shapes { shapes.is_ready(shape, weights) }
}

pub spec fn Speed.has_all(self, modes: [Size]) -> Bool {
  every mode in modes { mode < @count() }
}

pub spec fn Speed.are_grouped(self, a: Int, b: Int) -> Bool {
  @grouping.numbers.get(a) == @grouping.numbers.get(b)
}
