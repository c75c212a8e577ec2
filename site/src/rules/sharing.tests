fn ids(numbers: [Int]) -> List<CopyId> { numbers.map(number => CopyId(number)) }

// Each row has the wishes of one reader, and this many rows make a household. Copies 1 and 2 are of
// one title, as are 3 and 4, and so on.
fn wishes_in(rows: [List<CopyId>], per_household: Int = 1) -> List<Pick> {
  var wishes = List<Pick>()
  for i, row in rows {
    (reader, household) = (ReaderId(i), HouseholdId(i / per_household))
    wishes.extend(row.map(item => Pick {
      item,
      book: BookId((Int(item) + 1) / 2),
      reader,
      household,
    }))
  }

  wishes
}

// Returns the copy that each of these households gets, or 0 for none.
fn shared(rows: [List<CopyId>]) -> List<Int> {
  picks = among_households(wishes_in(rows))
  List.filled_by(
    rows.size,
    i => Int(picks.first_where(it => Int(it.household) == i)?.item else CopyId(0)),
  )
}

expect shared([ids([1, 2]), ids([1]), ids([2, 3])]) == [2, 1, 3]
expect shared([ids([1]), ids([1]), ids([])]) == [1, 0, 0]

// The third could be served by moving one of the others or both. The two searches differ in this.
test "households and readers are moved each in their own way" {
  rows = [ids([1, 3]), ids([3, 5]), ids([1, 3])]
  expect shared(rows) == [3, 5, 1]
  expect among_readers(wishes_in(rows), []).map(it => Int(it.item)) == [1, 5, 3]
}

// Tries every way of serving the households.
pub fn most_served(wishes: [List<CopyId>], taken: List<CopyId>) -> Int {
  wanted = wishes.first() else return 0
  var best = most_served(wishes[1..], taken)
  for id in wanted {
    if not taken.has(id) { best = max(best, 1 + most_served(wishes[1..], taken + [id])) }
  }

  best
}

test "sharing serves as many households as the best of all ways does" (wanted: [[Bool; 5]; 5]) {
  wishes = wanted.map(row => ids([1, 2, 3, 4, 5]).filter(id => row[Int(id) - 1]))
  shares = shared(wishes)
  given = shares.filter(id => id != 0)
  expect given.size == most_served(wishes, []) and Set.of(given).size == given.size
  for i, id in shares { expect id == 0 or wishes[i].has(CopyId(id)) }
}

test "serving more readers leaves none without, and no bag with a title twice" (
  titles: [[Bool; 3]; 6],
) {
  rows = titles.map(row => ids([1, 2, 3, 4, 5]).filter(id => row[(Int(id) - 1) / 2]))
  wishes = wishes_in(rows, per_household: 2)
  given = among_households(wishes)
  picks = among_readers(wishes, given)
  expect given.all(was => picks.any(it => it.reader == was.reader))
  expect Set.of(picks.map(it => it.reader)).size == picks.size
  expect Set.of(picks.map(it => (it.household, it.book))).size == picks.size
}
