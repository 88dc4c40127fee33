// Finds the modes of one speed that share a frequency.

// Two or more modes that share a frequency at one speed, by their tracks in rising order.
pub data Group { step: Size, rpm: F64, tracks: List<Size> }

// numbers[mode] is that mode's group. A mode that's by itself is a group of one.
pub type Grouping { pub readonly numbers: List<Size>, pub readonly count: Size }
  claim every number in @numbers { number < @count }

// Numbers the groups in order of frequency.
pub fn Grouping.new(frequencies: [F64], spread: F64) -> Grouping {
  claim result.numbers.size == frequencies.size

  if frequencies.is_empty() { return Grouping.apart(0) }

  starts = after_gaps(frequencies.sorted(), spread)
  numbers = frequencies.map(hertz => Size(starts.count(start => start <= hertz)))
  Grouping { numbers, count: starts.size + 1 }
}

// Leaves every mode by itself.
pub fn Grouping.apart(mode_count: Size) -> Grouping {
  Grouping { numbers: List<Size>.filled_by(mode_count, mode => mode), count: mode_count }
}

// Whether any group has two or more modes.
pub fn Grouping.joins_any(self) -> Bool { @count < @numbers.size }

// The modes of every group that has a chosen one, in order.
pub fn Grouping.grouped_with(self, is_chosen: [Bool]) -> List<Size> {
  proved require is_chosen.size == @numbers.size
  claim are_rising_below(result, @numbers.size)
  claim every mode, number in @numbers {
    result.has(mode) == any other, each in @numbers { each == number and is_chosen[other] }
  }

  var has_chosen = List.filled(@count, false)
  for mode, number in @numbers {
    invariant every group, is_marked in has_chosen {
      is_marked == any other in 0..mode { @numbers[other] == group and is_chosen[other] }
    }

    if is_chosen[mode] { has_chosen[number] = true }
  }

  var found = List<Size>()
  for mode, number in @numbers {
    if has_chosen[number] { found.push(mode) }
  }

  found
}

// Lists the groups of two or more, given each mode's track.
pub fn Grouping.list(self, step: Size, rpm: F64, owners: [Size]) -> List<Group> {
  proved require owners.size == @numbers.size
  claim @joins_any() or result.is_empty()

  if not @joins_any() { return [] }

  var members = List.filled(@count, List<Size>())
  for mode, number in @numbers { members[number].push(owners[mode]) }
  members.retain(tracks => tracks.size >= 2)
  members.map(tracks => Group { step, rpm, tracks: tracks.sorted() })
}

pub spec fn are_rising_below(modes: [Size], count: Int) -> Bool {
  every i, mode in modes {
    mode < count and every j in 0..i { modes[j] < mode }
  }
}

// The lowest frequency of each group but the first.
fn after_gaps(rising: [F64], spread: F64) -> List<F64> {
  var starts = List<F64>()
  for at in 1..rising.size {
    if rising[at] - rising[at - 1] > spread * rising[at] { starts.push(rising[at]) }
  }

  starts
}
