// Compares two lists without regard to their order.

// Returns the items that are left over once each of `others` has canceled one that's equal to it.
pub fn surplus<K: Key + Copy + Owned>(items: [K], others: [K]) -> List<K> {
  claim every item: K {
    result.count_of(item) == max(items.count_of(item) - others.count_of(item), 0)
  }

  var unmatched = Map<K, Int>()
  for at, other in others {
    invariant every item: K { (unmatched.get(item) else 0) == others[..at].count_of(item) }

    unmatched.increment(other)
  }

  var left_over = List<K>()
  for at, next in items {
    invariant every item: K {
      (unmatched.get(item) else 0) == max(others.count_of(item) - items[..at].count_of(item), 0)
        and left_over.count_of(item) == max(items[..at].count_of(item) - others.count_of(item), 0)
    }

    count = unmatched.get(next) else 0
    if count > 0 { unmatched[next] = count - 1 } else { left_over.push(next) }
  }

  left_over
}
