// Works out how many bytes a value takes to show some of a rank that it can't keep whole.
part of shares

// Returns the indexes of the first and last holders, or of the only one. Each branch of a deep
// record looks all the way down, so it would be slow to look into them all.
fn outer_holders(branch: Branch, rank: Rank) -> List<Int> {
  first = branch.children.find_where(child => child.holds(rank)) else return []
  last = branch.children[first + 1..].find_last_where(child => child.holds(rank))
  if last is some(after_first) { [first, first + 1 + after_first] } else { [first] }
}

// A branch's only holder of some rank, and the fewest bytes that the rest of the branch takes.
type LoneHolder { index: Int, size_around: Int }

fn lone_holder(branch: Branch, rank: Rank) -> LoneHolder? {
  [index] = outer_holders(branch, rank) else return none
  LoneHolder { index, size_around: branch.need(rank) - branch.children[index].need(rank) }
}

// Returns the bytes in which a value keeps whole as much as it must, given this much room. For a
// wanted rank, that's all of it, or else what's inside a row that's too large, or else some of its
// matches. For any other, it's just the frame. It's none if not even the least of those fits.
fn vital_size(child: Child, rank: Rank, room: Int) -> Int? {
  if not ranking.is_wanted(rank) { return if_within(reach_of(child, rank).frame, room) }
  if child.need(rank) <= room { return child.need(rank) }

  match child.value {
    :block(_) => none
    :text(_, excerpt) => excerpt.vital_size(room)
    :branch(branch) if branch.need(rank) <= room => branch.need(rank)
    :branch(branch) if lone_holder(branch, rank) is some(lone) => {
      holder = branch.children[lone.index]
      lone.size_around + try vital_size(holder, rank, room - lone.size_around)
    }
    :branch(_) => if_within(reach_of(child, rank).last_match, room)
  }
}

fn if_within(size: Int, room: Int) -> Int? {
  if size <= room { size } else { none }
}

// The bytes in which a value shows one part of some rank, along with all the better ranks. It's the
// part that's likeliest to stay: an array's last, or the cheaper of an object's first and last.
type Reach {
  way: Int? = none,  // It gets to the branch that holds the part. None if it's the part itself.
  frame: Int,        // It has the part's name and summary too.
  last_match: Int,   // The part's last match is whole, if it's wanted.
  glimpse: Int,      // It shows something of use, even if the match is short.
}

fn Reach.of_summary(size: Int) -> Reach {
  Reach { frame: size, last_match: size, glimpse: size + glimpse_size }
}

fn reach_of(child: Child, rank: Rank) -> Reach {
  summary = Reach.of_summary(child.need(previous_rank(rank)))
  reach = match child.value {
    :text(_, excerpt) if ranking.is_wanted(rank) => Reach {
      ..summary,
      last_match: excerpt.last_match_size(),
    }
    :text(..) | :block(_) => summary
    :branch(branch) if child.is_row => {
      inner = reach_in(branch, rank)
      Reach { ..inner, way: none, glimpse: max(inner.glimpse, summary.glimpse) }
    }
    :branch(branch) => reach_in(branch, rank)
  }

  need = child.need(rank)
  Reach {
    ..reach,
    frame: min(reach.frame, need),
    last_match: min(reach.last_match, need),
    glimpse: min(reach.glimpse, need),
  }
}

fn reach_in(branch: Branch, rank: Rank) -> Reach {
  holders = if branch.rank == rank { [] } else { outer_holders(branch, rank) }
  reaches = holders.last_items(if branch.is_object { 2 } else { 1 })
    .map(index => { (index, reach_of(branch.children[index], rank)) })

  cheapest =
    reaches.min_by(((index, reach)) => branch.children[index].label.size + reach.last_match)
  (holder, inner) = cheapest else return Reach.of_summary(branch.need(previous_rank(rank)))
  around = branch.size_with(index => {
    if index == holder { 0 } else { branch.children[index].need_if_kept(previous_rank(rank)) }
  })

  Reach {
    way: inner.way.map(way => around + way) else branch.need(previous_rank(rank)),
    frame: around + inner.frame,
    last_match: around + inner.last_match,
    glimpse: around + inner.glimpse,
  }
}

// Returns the fewest bytes in which it's worth showing, if it can't have more than `room`. If its
// match can't fit, that's all the room, so that it only stays if no other part does.
fn Reach.least_within(self, room: Int) -> Int {
  if @last_match > room { return max(@glimpse, room) }
  if @glimpse <= room { max(@glimpse, @last_match) } else { @last_match }
}

// Returns the fewest bytes in which a value is worth keeping for the sake of this rank. If the rank
// is further down, then with any fewer, all of them would go to lower ones.
fn frame_size(child: Child, rank: Rank) -> Int {
  is_further_down = child.best_rank() == rank and child.rank() > rank
  if is_further_down { reach_of(child, rank).frame } else { child.value.least_size() }
}
