// Says how much room a part needs when its rank can't be kept whole. `Child.need` is the room for
// all of the rank. Below that, there's one question for each step in dividing a branch:
//
// 1. `vital_grant`: what must the rank's only holder get, before short fields get anything?
// 2. `room_for_rank`: how much room does the rank have, and how much of that can it give away?
// 3. `least_worth_keeping`: below what size is it better to drop a child, and show others instead?
//
// Each size includes all that the part has of better ranks.
import ./excerpt { Excerpt }
import ./outer_first { glimpse_size }
import ./ranking { Rank, is_wanted, previous_rank }
import ./value { Branch, Child }

// Returns the index of the only child that holds this rank, and the bytes for what it must keep.
// It's none if there are more holders, or if the branch can't keep any of that in `room`.
pub fn vital_grant(branch: Branch, rank: Rank, room: Int) -> (Int, Int)? {
  lone = try lone_holder(branch, rank)
  (lone.index, try vital_size(branch.children[lone.index], rank, room - lone.size_around))
}

// `size` is what the better ranks leave, less the names and notes on the way to the rank. Giving
// away more than `can_give` would cost it the one part that it could show.
pub data RankRoom { size: Int, can_give: Int }

pub fn room_for_rank(branch: Branch, rank: Rank, budget: Int) -> RankRoom {
  Reach { way, bare, .. } = reach_in(branch, rank)
  taken = if way is some(size) and size <= budget { size } else { branch.need(previous_rank(rank)) }
  RankRoom { size: budget - taken, can_give: if bare <= budget { budget - bare } else { budget } }
}

// Returns the fewest bytes in which a child is worth keeping for the sake of this rank. It can't be
// given more than `room`.
pub fn least_worth_keeping(child: Child, rank: Rank, room: Int) -> Int {
  if not is_wanted(rank) {
    // If the bytes didn't reach a rank that's further down, all of them would go to lower ones.
    is_further_down = child.best_rank() == rank and child.rank() > rank
    return if is_further_down { reach_of(child, rank).bare } else { child.value.least_size() }
  }

  // If its match can't fit, it asks for all the room, so that it only stays if no other part does.
  Reach { bare, glimpse, .. } = reach_of(child, rank)
  if bare > room { return max(glimpse, room) }
  if glimpse <= room { max(glimpse, bare) } else { bare }
}

// A branch's only holder of some rank, and the fewest bytes that the rest of the branch takes.
type LoneHolder { index: Int, size_around: Int }

fn lone_holder(branch: Branch, rank: Rank) -> LoneHolder? {
  [index] = branch.outer_holders(rank) else return none
  LoneHolder { index, size_around: branch.need(rank) - branch.children[index].need(rank) }
}

// For a wanted rank, what's vital is all of it, or else what's inside a row that's too large, or
// else some of its matches. For any other, it's the name and summary of one part. It's none if not
// even the least of those fits.
fn vital_size(child: Child, rank: Rank, room: Int) -> Int? {
  if not is_wanted(rank) { return if_within(reach_of(child, rank).bare, room) }
  if child.need(rank) <= room { return child.need(rank) }

  match child.value {
    :block(_) => none
    :text(_, excerpt) => size_with_most_matches(excerpt, room)
    :branch(branch) if branch.need(rank) <= room => branch.need(rank)
    :branch(branch) if lone_holder(branch, rank) is some(lone) =>
      lone.size_around + try vital_size(branch.children[lone.index], rank, room - lone.size_around)
    :branch(_) => if_within(reach_of(child, rank).bare, room)
  }
}

fn size_with_most_matches(excerpt: Excerpt, room: Int) -> Int? {
  var sizes: List<Int> = [excerpt.wanted_size(), excerpt.last_match_size()]
  if excerpt.first_and_last_size() is some(size) { sizes.push(size) }
  sizes.filter(size => size <= room).max()
}

fn if_within(size: Int, room: Int) -> Int? {
  if size <= room { size } else { none }
}

// How far a value's bytes have to reach to show one part of some rank. It's the part that's
// likeliest to stay: an array's last, or the cheaper of an object's first and last. One walk down
// finds all three sizes.
type Reach {
  way: Int? = none,  // As far as the branch that holds the part. None if it's the part itself.
  bare: Int,         // With the part's name and summary, or if it's wanted, its last match.
  glimpse: Int,      // With enough of the part to be of use, even if its match is short.
}

fn Reach.of_summary(size: Int) -> Reach { Reach { bare: size, glimpse: size + glimpse_size } }

fn reach_of(child: Child, rank: Rank) -> Reach {
  summary = Reach.of_summary(child.need(previous_rank(rank)))
  reach = match child.value {
    :text(_, excerpt) if is_wanted(rank) => Reach { ..summary, bare: excerpt.last_match_size() }
    :text(..) | :block(_) => summary
    :branch(branch) if child.is_row => {
      inner = reach_in(branch, rank)
      Reach { bare: inner.bare, glimpse: max(inner.glimpse, summary.glimpse) }
    }
    :branch(branch) => reach_in(branch, rank)
  }

  need = child.need(rank)
  Reach { ..reach, bare: min(reach.bare, need), glimpse: min(reach.glimpse, need) }
}

fn reach_in(branch: Branch, rank: Rank) -> Reach {
  better = previous_rank(rank)
  holders = if branch.rank == rank { [] } else { branch.outer_holders(rank) }
  reaches = holders.last_items(if branch.is_object { 2 } else { 1 })
    .map(index => { (index, reach_of(branch.children[index], rank)) })

  cheapest = reaches.min_by(((index, reach)) => branch.children[index].label.size + reach.bare)
  (holder, inner) = cheapest else return Reach.of_summary(branch.need(better))
  around = branch.size_with(index => {
    if index == holder { 0 } else { branch.children[index].need_if_kept(better) }
  })

  Reach {
    way: inner.way.map(way => around + way) else branch.need(better),
    bare: around + inner.bare,
    glimpse: around + inner.glimpse,
  }
}
