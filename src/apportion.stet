// Divides whole people in proportion to weights.

// Rounds the running total, and not each share, so that the rounding errors don't build up.
pub fn apportion(people: Size, weights: [Size]) -> List<Int> {
  require weights.sum() > 0
  claim result.size == weights.size and result.sum() == people
  claim every share in result { share >= 0 }

  // Each share is less than one person from its exact proportion, so a weight of 0 gets nobody.
  claim every at, share in result {
    -weights.sum() < share * weights.sum() - people * weights[at] < weights.sum()
  }

  whole = weights.sum()
  var shares = List<Int>(), carry = whole / 2
  for at, weight in weights {
    invariant 0 <= carry < whole
    invariant shares.sum() * whole + carry == people * weights[..at].sum() + whole / 2

    due = people * weight + carry
    shares.push(due / whole)
    carry = due % whole
  }

  shares
}

expect apportion(10, [1, 1, 1]) == [3, 4, 3]
expect apportion(1, [1, 1, 1, 1, 1]) == [0, 0, 1, 0, 0]
expect apportion(7, [0, 5, 0, 2]) == [0, 5, 0, 2]
expect apportion(0, [3, 4]) == [0, 0]
