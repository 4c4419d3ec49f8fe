// Divides a branch's bytes among its children.
part offers, quarter, wanted_shares

import ./outer_first { Cost, glimpse_size }
import ./ranking { Rank, previous_rank }
import ./room_needed { least_worth_keeping }
import ./value { Branch, Child }

// How many bytes each child's value may take, or none if the child is dropped.
pub type Grants = List<Int?>

spec fn drops_none(before: [Int?], after: [Int?]) -> Bool {
  after.size == before.size and every index in 0..before.size {
    if before[index] is not none { after[index] is not none }
  }
}

// Says whether there's a grant for each child that has anything of this rank or better.
spec fn keeps_rank(branch: Branch, grants: [Int?], rank: Rank) -> Bool {
  grants.size == branch.children.size and every index, child in branch.children {
    if child.best_rank() <= rank { grants[index] is not none }
  }
}

// Returns the most that anyone can have, if those who want less than that get all they want.
fn fair_share(wants: [Size], available: Size) -> Size {
  // No more is handed out than there is, and a byte more each would be too much.
  claim wants.sum(want => min(want, result)) <= available
  claim result == available or wants.sum(want => min(want, result + 1)) > available

  var low = 0, high = Int(available)
  while low < high {
    invariant wants.sum(want => min(want, low)) <= available
    invariant high == available or wants.sum(want => min(want, high + 1)) > available

    middle = high - (high - low) / 2
    if wants.sum(want => min(want, middle)) <= available { low = middle } else { high = middle - 1 }
  }

  low
}

// The best ranks are kept whole for as long as they fit. The rest then share what's left, one rank
// after another. The branch must be too large for the budget.
//
// While a record is still being read, the budget may be above the record's limit. A rank that's
// over the limit will be cut in the end, so it mustn't crowd out the others in the meantime.
pub fn divide(branch: Branch, budget: Int, limit: Int, edit quarter: Quarter) -> Grants {
  require branch.need(ranking.protected_rank) <= budget < branch.size()

  // A child that holds a protected field is never dropped.
  claim result.size == branch.children.size
  claim every index, child in branch.children {
    if child.value.has_protected() { result[index] is not none }
  }

  cut_rank = first_cut_rank(branch, min(budget, limit))
  var grants = if has_anything_below(branch, cut_rank) {
    grants_with_quarter(branch, cut_rank, budget, limit, edit quarter)
  } else {
    least_grants(branch, previous_rank(cut_rank))
  }

  var rank = cut_rank
  while rank <= branch.worst_rank() {
    if ranking.is_wanted(rank) {
      admit_wanted(branch, edit grants, rank, budget)
    } else if branch.is_object {
      admit_fields(branch, edit grants, rank, budget)
    } else {
      admit_ends(branch, edit grants, rank, budget)
    }

    top_up(branch, edit grants, rank, budget)
    rank = branch.next_possible_rank(rank)
  }

  grants
}

// Returns the best rank that can't stay whole in this much room.
fn first_cut_rank(branch: Branch, room: Int) -> Rank {
  var rank = branch.next_possible_rank(ranking.protected_rank)
  while branch.need(rank) <= room { rank = branch.next_possible_rank(rank) }
  rank
}

// A wanted part always has the rest of its own rank below it.
fn has_anything_below(branch: Branch, rank: Rank) -> Bool {
  rank < branch.worst_rank() or ranking.is_wanted(rank)
}

// Returns the grants that keep all of this rank or better in `branch.need(rank)` bytes.
fn least_grants(branch: Branch, rank: Rank) -> Grants {
  claim keeps_rank(branch, result, rank)

  var grants = branch.children.map(child => child.need_if_kept(rank))
  for run in branch.short_runs(rank) {
    for index in run.from..run.to { grants[index] = branch.children[index].need(rank) }
  }

  grants
}

pub fn spare(branch: Branch, grants: Grants, budget: Int) -> Int {
  budget - branch.size_with(index => grants[index])
}

// Keeps all the fields of this rank if there's room for their names and notes. If there isn't,
// it's more use to keep fewer, and show something of each.
fn admit_fields(object: Branch, edit grants: Grants, rank: Rank, budget: Int) {
  claim drops_none(old grants, grants)

  var with_all = copy grants, offers = List<Offer>()
  for index, child in object.children {
    if grants[index] is not none { continue }

    need = child.need_if_kept(rank) else continue
    least = least_worth_keeping(child, rank, budget)
    with_all[index] = least
    offers.push(offer(object, grants, index, min(need, least + glimpse_size)))
  }

  if spare(object, with_all, budget) >= 0 {
    grants = with_all
  } else {
    accept(object, edit grants, offers, spare(object, grants, budget))
  }
}

// One end of an array, as it grows toward the middle.
type End { index: Int, position: Int, step: Int, spent: Int = 0, is_open: Bool = true }

// Keeps the elements of this rank from both ends, with about as many bytes at each, and passes
// over lower-ranked ones. An element comes in whole unless it would take over a quarter of the
// room.
fn admit_ends(array: Branch, edit grants: Grants, rank: Rank, budget: Int) {
  claim drops_none(old grants, grants)

  var left = spare(array, grants, budget)
  portion = left / 4 - 1
  var front = End { index: 0, position: 0, step: 1 }
  var back = End { index: array.children.size - 1, position: array.total - 1, step: -1 }
  while front.index <= back.index and (front.is_open or back.is_open) {
    is_front = front.is_open and (front.spent <= back.spent or not back.is_open)
    edit end = if is_front { front } else { back }
    child = array.children[end.index]
    if grants[end.index] is none {
      need = child.need_if_kept(rank) else {
        end.index += end.step
        continue
      }

      size = min(need, max(portion, least_worth_keeping(child, rank, left) + glimpse_size))
      gap = (child.position - end.position).abs()
      cost = offer(array, grants, end.index, size).cost + array.gap_size(gap)

      // Going past a gap takes another note, which is only worth it for a better-ranked field. An
      // element with a wanted part has had its turn, and mustn't come in before the first of them.
      is_passed_over = array.has_wanted and ranking.is_wanted(child.best_rank())
      if (gap > 0 and child.rank() <= rank) or is_passed_over or cost > left {
        end.is_open = false
        continue
      }

      grants[end.index] = size
      left -= cost
      end.spent += cost
    }

    end.index += end.step
    end.position = child.position + end.step
  }
}

// Shares the spare bytes evenly among the kept children, so the bulkiest are the ones left short.
fn top_up(branch: Branch, edit grants: Grants, rank: Rank, budget: Int) {
  claim drops_none(old grants, grants)

  var wanting = List<(Int, Size)>()
  for index, child in branch.children {
    want = child.need(rank) - (grants[index] else continue)
    if want > 0 { wanting.push((index, want)) }
  }

  if wanting.is_empty() { return }

  share = fair_share(wanting.map(((_, want)) => want), spare(branch, grants, budget))
  for (index, want) in wanting {
    if edit grants[index] is some(granted) { granted += min(want, share) }
  }
}

expect fair_share([10, 500, 900], 210) == 100
expect fair_share([10, 20], 5) == 2
