// The parts of a rank that's being cut would use any amount of room and still be cut, so they give
// up to a quarter of it to short fields below them. That keeps a record's level and time beside a
// huge stack trace, and an array's first and last elements.
part of shares

// What's left of a record's one quarter. The outermost branch works it out, and each branch takes
// from it before those inside it do.
pub type Quarter { left: Int? = none }

pub fn Quarter.new() -> Quarter { Quarter {} }

fn reserve_glimpses(
  branch: Branch,
  edit grants: Grants,
  cut_rank: Rank,
  budget: Int,
  edit quarter: Quarter,
) {
  claim drops_none(old grants, grants)

  room = room_needed.room_for_rank(branch, cut_rank, budget)
  own_quarter = room.size / 4
  left = quarter.left else own_quarter

  spare_before = spare(branch, grants, budget)
  allowance = min(min(left, own_quarter), min(spare_before, room.can_give))

  var offers = glimpse_offers(branch, grants, cut_rank)
  if offers.any(each => each.rank > branch.next_possible_rank(cut_rank)) {
    offers.append(offers_further_down(branch, cut_rank))
  }

  accept(branch, edit grants, offers, allowance)
  quarter.left = left - (spare_before - spare(branch, grants, budget))
}

fn glimpse_offers(branch: Branch, grants: Grants, cut_rank: Rank) -> List<Offer> {
  var offers = List<Offer>()
  for index, child in branch.children {
    is_middle_element = not branch.is_object and 0 < child.position < branch.total - 1
    if is_middle_element or child.holds(cut_rank) { continue }

    size = min(child.value.size(), (grants[index] else child.value.least_size()) + glimpse_size)
    offers.push(offer(branch, grants, index, size))
  }

  offers
}

// Returns the offers that will be made further down, so that a better-ranked field there doesn't
// find the quarter gone. It only looks in the first and last holders, since the others may not
// stay.
fn offers_further_down(branch: Branch, cut_rank: Rank) -> List<Offer> {
  var offers = List<Offer>()
  for index in branch.outer_holders(cut_rank) {
    Child { value: :branch(inner), is_row: false, .. } = branch.children[index] else continue

    for each in glimpse_offers(inner, least_grants(inner, previous_rank(cut_rank)), cut_rank) {
      offers.push(Offer { ..each, index: none })
    }

    offers.append(offers_further_down(inner, cut_rank))
  }

  offers
}
