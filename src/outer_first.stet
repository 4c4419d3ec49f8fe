// Shares some room among the wanted parts of a string or an array, when they don't all fit.

// What a value gets beyond its note if it's to be worth showing: enough for an id or a timestamp.
pub const glimpse_size = 48

// The bytes that a part takes when it's whole, and the fewest in which it's worth showing. Both
// include the note between it and the nearer end.
pub data Cost { whole: Size, least: Size }

pub fn is_in_front_half(index: Int, count: Int) -> Bool { index < count / 2 }

// Returns the bytes that each part may take, which is 0 for most. The first and the last share the
// room, and the last has it all if there isn't enough for both. The others then follow from the
// outside in, until one can't be whole.
pub fn share(costs: [Cost], room: Size) -> List<Size> {
  claim result.size == costs.size and result.sum() <= room
  claim every index, cost in costs { result[index] <= cost.whole }

  // No part gets anything unless the first and the last are whole.
  claim every index in 1..costs.size - 1 {
    if result[index] > 0 {
      result[0] == costs[0].whole and result[costs.size - 1] == costs[costs.size - 1].whole
    }
  }

  // The last part is only left out if there's no room at all.
  claim if costs.last() is some(last) and last.least > 0 and last.whole > 0 and room > 0 {
    result[costs.size - 1] > 0
  }

  var shares = List.filled(costs.size, Size(0))
  last = costs.last() else return shares
  for_first = if costs.size > 1 { first_share(costs[0], last, room) } else { 0 }
  for_last = min(last.whole, room - for_first)
  shares[0] = for_first
  shares[costs.size - 1] = for_last
  if for_first < costs[0].whole or for_last < last.whole { return shares }

  var left = room - for_first - for_last, front = 1, back = costs.size - 2
  while front <= back {
    is_front = front < costs.size - 1 - back
    index = if is_front { front } else { back }
    if left < costs[index].least { break }

    shares[index] = min(costs[index].whole, left)
    left -= shares[index]
    if is_front { front += 1 } else { back -= 1 }
  }

  shares
}

fn first_share(first: Cost, last: Cost, room: Size) -> Size {
  even = min(first.whole, max(room / 2, room - last.whole))
  if even >= first.least and room - even >= last.least { even } else { 0 }
}

fn shares_of(sizes: [Size], room: Size) -> List<Size> {
  share(sizes.map(whole => Cost { whole, least: min(whole, 10) }), room)
}

test shares_of {
  [20, 20, 20, 20, 20], 89 => [20, 20, 0, 20, 20]
  [20, 20, 20, 20, 20], 75 => [20, 15, 0, 20, 20]
  [20, 20, 20, 20, 20], 69 => [20, 0, 0, 20, 20]
  [20, 1, 900], 100        => [20, 0, 80]
  [900, 1, 20], 100        => [80, 0, 20]
  [900, 1, 900], 100       => [50, 0, 50]
  [15, 1, 15], 19          => [0, 0, 15]
  [900], 5                 => [5]
  [], 5                    => []
}
