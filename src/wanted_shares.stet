// Divides a branch's bytes among the wanted parts of one rank, when they don't all fit.
part of shares

fn admit_wanted(branch: Branch, edit grants: Grants, rank: Rank, budget: Int) {
  claim drops_none(old grants, grants)

  var holders = List<Int>()
  for index, child in branch.children {
    if child.holds(rank) { holders.push(index) }
  }

  if branch.is_object {
    admit_wanted_fields(branch, edit grants, holders, rank, budget)
  } else {
    admit_wanted_elements(branch, edit grants, holders, rank, budget)
  }
}

// Keeps as many fields as can each show something. Those with a match come first, since a row may
// have lost its own while the record was being read.
fn admit_wanted_fields(
  object: Branch,
  edit grants: Grants,
  holders: [Int],
  rank: Rank,
  budget: Int,
) {
  claim drops_none(old grants, grants)

  for has_match in [true, false] {
    room = spare(object, grants, budget)
    var with_all = copy grants, offers = List<Offer>()
    for index in holders {
      field = object.children[index]
      if field.value.has_passages() != has_match { continue }

      most = room - object.note_growth() - offer(object, grants, index, 0).cost
      size = max(least_worth_keeping(field, rank, most), grants[index] else 0)
      with_all[index] = size
      offers.push(offer(object, grants, index, size))
    }

    if spare(object, with_all, budget) >= 0 {
      grants = with_all
    } else {
      accept(object, edit grants, offers, room)
    }
  }
}

// Keeps the first and last elements that have a wanted part, and then those between.
fn admit_wanted_elements(
  array: Branch,
  edit grants: Grants,
  holders: [Int],
  rank: Rank,
  budget: Int,
) {
  claim drops_none(old grants, grants)

  room = spare(array, grants, budget)
  var costs = List<Cost>()
  for at, index in holders {
    element = array.children[index]
    note_size = array.gap_size(outer_gap(array, grants, holders, at))
    overhead = offer(array, grants, index, 0).cost + note_size
    costs.push(Cost {
      whole: max(element.need(rank) + overhead, 0),
      least: max(least_worth_keeping(element, rank, room - overhead) + overhead, 0),
    })
  }

  for at, share in outer_first.share(costs, room) {
    element = array.children[holders[at]]
    size = element.need(rank) - (costs[at].whole - share)
    if share > 0 and size >= element.need(previous_rank(rank)) { grants[holders[at]] = size }
  }
}

// Returns how many elements a new note would count if this one of the holders were kept, along with
// all those between it and the array's nearer end.
fn outer_gap(array: Branch, grants: Grants, holders: [Int], at: Int) -> Int {
  if grants[holders[at]] is not none { return 0 }

  step = if outer_first.is_in_front_half(at, holders.size) { -1 } else { 1 }
  var index = holders[at] + step
  while 0 <= index < grants.size and grants[index] is none and index != holders.get(at + step) {
    index += step
  }

  end = if step < 0 { -1 } else { array.total }
  neighbor = array.children.get(index)?.position else end
  (neighbor - array.children[holders[at]].position).abs() - 1
}
