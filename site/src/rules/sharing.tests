fn ids(numbers: [Int]) -> List<CopyId> { numbers.map(number => CopyId(number)) }

fn numbers(shares: [CopyId?]) -> List<Int> { shares.map(share => Int(share else CopyId(0))) }

expect numbers(spread([ids([1, 2]), ids([1]), ids([2, 3])])) == [2, 1, 3]
expect numbers(spread([ids([1]), ids([1]), ids([])])) == [1, 0, 0]

// Tries every way of serving the households.
pub fn most_served(wishes: [List<CopyId>], taken: List<CopyId>) -> Int {
  wanted = wishes.first() else return 0
  var best = most_served(wishes[1..], taken)
  for id in wanted {
    if not taken.has(id) { best = max(best, 1 + most_served(wishes[1..], taken + [id])) }
  }

  best
}

test "spreading serves as many as the best of all ways does" (wanted: [[Bool; 5]; 5]) {
  wishes = wanted.map(row => ids([1, 2, 3, 4, 5]).filter(id => row[Int(id) - 1]))
  shares = spread(wishes)
  given = shares.filter_map(share => share)
  expect given.size == most_served(wishes, []) and Set.of(given).size == given.size
  for i, share in shares {
    if share is some(id) { expect wishes[i].has(id) }
  }
}
