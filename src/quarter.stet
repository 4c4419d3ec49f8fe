// The parts of a rank that's being cut would use any amount of room and still be cut, so they give
// up to a quarter of it to short fields below them. That keeps a record's level and time beside a
// huge stack trace, and an array's first and last elements.
part of shares

// What's left of a record's one quarter. The outermost branch works it out, and each branch takes
// from it before those inside it do.
pub type Quarter { left: Int? = none }

pub fn Quarter.new() -> Quarter { Quarter {} }

// Returns the grants for the ranks that stay whole, and for the short fields that get the quarter.
fn grants_with_quarter(
  branch: Branch,
  cut_rank: Rank,
  budget: Int,
  limit: Int,
  edit quarter: Quarter,
) -> Grants {
  claim keeps_rank(branch, result, ranking.protected_rank)

  var grants = grants_for_lone_holder(branch, cut_rank, min(budget, limit))
    else least_grants(branch, previous_rank(cut_rank))
  grant_glimpses(branch, edit grants, cut_rank, budget, edit quarter)
  grants
}

// If just one child holds the cut rank, short fields give way to what it must keep. Returns the
// grants for that and the better ranks, or none if there's no such child or none of that fits.
fn grants_for_lone_holder(branch: Branch, cut_rank: Rank, room: Int) -> Grants? {
  claim if result is some(grants) { keeps_rank(branch, grants, cut_rank) }

  (index, size) = try room_needed.vital_grant(branch, cut_rank, room)
  var grants = least_grants(branch, cut_rank)
  grants[index] = size
  grants
}

fn grant_glimpses(
  branch: Branch,
  edit grants: Grants,
  cut_rank: Rank,
  budget: Int,
  edit quarter: Quarter,
) {
  claim drops_none(old grants, grants)

  room = room_needed.room_for_rank(branch, cut_rank, budget)
  own_quarter = room.size / 4
  left = quarter.left else own_quarter

  spare_before = spare(branch, grants, budget)
  allowance = min(min(left, own_quarter), min(spare_before, room.can_give))

  offers = glimpse_offers(branch, grants, cut_rank)
  could_be_outranked = offers.any(each => each.rank > branch.next_possible_rank(cut_rank))
  reserves = if could_be_outranked { reserves_further_down(branch, cut_rank) } else { [] }
  accept(branch, edit grants, offers, allowance, reserves)
  quarter.left = left - (spare_before - spare(branch, grants, budget))
}

fn glimpse_offers(branch: Branch, grants: Grants, cut_rank: Rank) -> List<Offer> {
  var offers = List<Offer>()
  for index, child in branch.children {
    is_middle_element = not branch.is_object and 0 < child.position < branch.total - 1
    if is_middle_element or child.holds(cut_rank) { continue }

    size = min(child.value.size(), (grants[index] else child.value.least_size()) + glimpse_size)
    offers.push(offer(branch, grants, index, size))
  }

  offers
}

// Sets aside the cost of each offer that will be made further down, so that a better-ranked field
// there doesn't find the quarter gone. It only looks in the first and last holders, since the
// others may not stay.
fn reserves_further_down(branch: Branch, cut_rank: Rank) -> List<Reserve> {
  var reserves = List<Reserve>()
  for index in branch.outer_holders(cut_rank) {
    Child { value: :branch(inner), is_row: false, .. } = branch.children[index] else continue
    for each in glimpse_offers(inner, least_grants(inner, previous_rank(cut_rank)), cut_rank) {
      reserves.push(Reserve { rank: each.rank, size: each.cost })
    }

    reserves.append(reserves_further_down(inner, cut_rank))
  }

  reserves
}
