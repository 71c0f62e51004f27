// A pin and an apart pair are each a number that's on two things, one in each of two icons.

// How many times each item is listed. A number that isn't listed twice has lost one of its ends.
pub fn tally<T: Key + Copy>(items: [T]) -> Map<T, Int> {
  claim every it: T { (result.get(it) else 0) == items.count_of(it) }

  var counts = Map<T, Int>()
  for at, item in items {
    invariant every it: T { (counts.get(it) else 0) == items[..at].count_of(it) }

    counts.get_or_insert(item, 0) += 1
  }

  counts
}

// The lowest number, from 1 up, that isn't in use.
pub fn lowest_unused(used: Set<Int>) -> Int {
  var number = 1
  while used.has(number) { number += 1 }
  number
}

expect tally([7, 3, 7]) == Map.of_pairs([(7, 2), (3, 1)])
expect lowest_unused(Set.of([4, 1, 2])) == 3
