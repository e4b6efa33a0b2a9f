// Splits a whole number in proportion to `parts`, and loses nothing to rounding.
pub fn apportion(amount: Int, parts: [Int]) -> List<Int> {
  require parts.all(part => part >= 0) and parts.sum() > 0
  claim result.size == parts.size and result.sum() == amount

  // Each share is less than 1 from the exact one.
  claim every i, share in result {
    (share - 1) * parts.sum() < amount * parts[i] < (share + 1) * parts.sum()
  }

  // The running total is rounded, and not each share, so that the errors don't add up.
  whole = parts.sum()
  var shares = List<Int>(), parts_done = 0, given = 0
  for at, part in parts {
    invariant parts_done == parts[..at].sum() and shares.size == at and shares.sum() == given
    invariant given * whole <= amount * parts_done < (given + 1) * whole

    parts_done += part
    due = amount.mul_div(parts_done, whole, :floor) else panic("a share is within the amount")
    shares.push(due - given)
    given = due
  }

  shares
}

test apportion {
  10, [1, 1, 1]                         => [3, 3, 4]
  -10, [1, 0, 1]                        => [-5, 0, -5]
  25_900, [9_000, 17_000, 0]            => [8_965, 16_935, 0]
  4_000_000_000, [4_000_000_000_000, 0] => [4_000_000_000, 0]
}
