// Raises some children's grants, when there isn't room to raise them all.
part of shares

// Raising a child's grant to `size` takes at most `cost` more bytes. It may take fewer, since a
// note gets shorter or goes away when there's less for it to count.
type Offer { index: Int, rank: Rank, size: Int, cost: Int }

// Room that's set aside for something further down, which gets it when its own branch is divided.
type Reserve { rank: Rank, size: Int }

fn offer(branch: Branch, grants: Grants, index: Int, size: Int) -> Offer {
  cost = match grants[index] {
    some(granted) => size - granted
    none => branch.children[index].label.size + size + 1
  }

  Offer { index, rank: branch.children[index].best_rank(), size, cost }
}

// Accepts the offers that the allowance covers: best rank first, and within a rank, cheapest first.
// Before each, it sets aside the reserves of better ranks in the same way.
fn accept(
  branch: Branch,
  edit grants: Grants,
  take offers: List<Offer>,
  allowance: Int,
  take reserves: List<Reserve> = [],
) {
  claim drops_none(old grants, grants)

  offers.sort_by(each => (each.rank, each.cost))
  reserves.sort_by(each => (each.rank, each.size))
  var left = allowance - branch.note_growth(), next = 0
  for each in offers {
    while reserves.get(next) is some(reserve) and reserve.rank < each.rank {
      if reserve.size <= left { left -= reserve.size }
      next += 1
    }

    if each.cost > left { continue }
    grants[each.index] = each.size
    left -= each.cost
  }
}
