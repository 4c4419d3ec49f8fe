// Works out how many bytes a value takes to show some of a rank that it can't keep whole.
part of shares

// Returns the indexes of the children that have something of just this rank, unless it takes them
// no more bytes to keep that than the better ranks alone.
fn holders_of(branch: Branch, level: Rank) -> List<Int> {
  var holders = List<Int>()
  for index, child in branch.children {
    if child.value.need_if_kept(level) != child.value.need_if_kept(level - 1) {
      holders.push(index)
    }
  }

  holders
}

// One of a branch's holders, and the bytes that the branch takes apart from that child's value.
type Holder { index: Int, size_around: Int }

// Returns none if there's more than one. There's no way to make its `size_around` smaller.
fn lone_holder(branch: Branch, level: Rank) -> Holder? {
  [index] = holders_of(branch, level) else return none
  Holder { index, size_around: branch.need(level) - branch.children[index].value.need(level) }
}

// Its `size_around` leaves out the other holders. It's none if the branch has this rank itself.
fn last_holder(branch: Branch, level: Rank) -> Holder? {
  if branch.rank == level { return none }

  index = try holders_of(branch, level).last()
  size_around = branch.size_with(at => {
    if at == index { 0 } else { branch.children[at].value.need_if_kept(level - 1) }
  })

  Holder { index, size_around }
}

// Returns the bytes in which a value keeps whole as much as it must, given this much room. For a
// wanted rank, that's all of it, or else what's inside a row that's too large, or else some of its
// matches. For any other, it's just the frame. It's none if not even the least of those fits.
fn vital_size(value: Value, level: Rank, room: Int) -> Int? {
  if not ranking.is_wanted(level) { return if_within(reach_of(value, level).frame, room) }
  if value.need(level) <= room { return value.need(level) }

  match value {
    :block(_) => none
    :text(_, excerpt) => excerpt.vital_size(room)
    :branch(branch) if branch.need(level) <= room => branch.need(level)
    :branch(branch) if lone_holder(branch, level) is some(lone) => {
      holder = branch.children[lone.index].value
      lone.size_around + try vital_size(holder, level, room - lone.size_around)
    }
    :branch(_) => if_within(reach_of(value, level).last_match, room)
  }
}

fn if_within(size: Int, room: Int) -> Int? {
  if size <= room { size } else { none }
}

// The bytes in which a value shows its last part of some rank, along with all the better ranks.
type Reach {
  frame: Int,       // It has the names, brackets and notes that lead to that part, and its summary.
  last_match: Int,  // That part's last match is whole, if it has one.
  glimpse: Int,     // It shows something of use, even if the match is short, or too long to fit.
}

fn Reach.of_summary(size: Int) -> Reach {
  Reach { frame: size, last_match: size, glimpse: size + glimpse_size }
}

fn reach_of(value: Value, level: Rank) -> Reach {
  summary = Reach.of_summary(value.need(level - 1))
  reach = match value {
    :block(_) => summary
    :text(_, excerpt) => Reach { ..summary, last_match: excerpt.last_match_size() }
    :branch(branch) => {
      inner = reach_in(branch, level)
      if branch.is_row {
        Reach { ..inner, glimpse: max(inner.glimpse, summary.glimpse) }
      } else {
        inner
      }
    }
  }

  need = value.need(level)
  Reach {
    frame: min(reach.frame, need),
    last_match: min(reach.last_match, need),
    glimpse: min(reach.glimpse, need),
  }
}

fn reach_in(branch: Branch, level: Rank) -> Reach {
  last = last_holder(branch, level) else return Reach.of_summary(branch.need(level - 1))
  inner = reach_of(branch.children[last.index].value, level)
  Reach {
    frame: last.size_around + inner.frame,
    last_match: last.size_around + inner.last_match,
    glimpse: last.size_around + inner.glimpse,
  }
}

// Returns the fewest bytes in which it's worth showing, if it can't have more than `room`.
fn Reach.least_within(self, room: Int) -> Int {
  if @last_match <= room { max(@last_match, min(@glimpse, room)) } else { @glimpse }
}

// Returns the fewest bytes in which a value is worth keeping for the sake of this rank. If the rank
// is further down, then with any fewer, all of them would go to lower ones.
fn frame_size(value: Value, level: Rank) -> Int {
  is_further_down = value.best_rank() == level and value.rank() > level
  if is_further_down { reach_of(value, level).frame } else { value.least_size() }
}
