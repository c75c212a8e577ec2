// Two ways to share out copies. Each takes a list of wishes for each household, with the first
// choice first, and gives each household at most one copy.
import ./ids { CopyId }

// Each household in line takes the first of its wishes that nobody ahead of it has taken.
pub fn deal(wishes: [List<CopyId>]) -> List<CopyId?> {
  claim result.size == wishes.size
  claim every i in 0..result.size { is_fair_share(wishes[i], result[i], result[..i]) }

  var dealt = List<CopyId?>()
  for wanted in wishes { dealt.push(wanted.first_where(id => not dealt.has(id))) }
  dealt
}

// A household goes without only if all that it wanted went to those ahead of it.
spec fn is_fair_share(wanted: [CopyId], share: CopyId?, ahead: [CopyId?]) -> Bool {
  match share {
    some(id) => wanted.has(id) and not ahead.has(id)
    none => every id in wanted { ahead.has(id) }
  }
}

// Serves as many households as can be served. Unlike in `deal`, one may be moved to a later wish to
// free the only copy that another can read. Those that are first in line never go without for it.
pub fn spread(wishes: [List<CopyId>]) -> List<CopyId?> {
  var takers = Map<CopyId, Int>()
  for i in 0..wishes.size {
    var tried = Set<CopyId>()
    _ = find_share(wishes, i, edit takers, edit tried)
  }

  var shares = List<CopyId?>.filled(wishes.size, none)
  for id, taker in takers { shares[taker] = id }
  shares
}

// Finds a free copy for `taker`, or else one whose holder can be found another.
fn find_share(
  wishes: [List<CopyId>],
  taker: Int,
  edit takers: Map<CopyId, Int>,
  edit tried: Set<CopyId>,
) -> Bool {
  if wishes[taker].first_where(id => not takers.has(id)) is some(free) {
    takers[free] = taker
    return true
  }

  for id in wishes[taker] {
    if tried.has(id) { continue }
    tried.add(id)
    if find_share(wishes, takers[id], edit takers, edit tried) {
      takers[id] = taker
      return true
    }
  }

  false
}
