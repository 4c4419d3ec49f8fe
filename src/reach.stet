// Works out how many bytes a value takes to show some of a rank that it can't keep whole.
part of shares

// Returns the indexes of the children that have something of just this rank, unless it takes them
// no more bytes to keep that than the better ranks alone.
fn holders_of(branch: Branch, level: Rank) -> List<Int> {
  var holders = List<Int>()
  for index, child in branch.children {
    if child.value.need_if_kept(level) != child.value.need_if_kept(level - 1) {
      holders.push(index)
    }
  }

  holders
}

// A branch's only holder of some rank, and the fewest bytes that the rest of the branch takes.
type LoneHolder { index: Int, size_around: Int }

fn lone_holder(branch: Branch, level: Rank) -> LoneHolder? {
  [index] = holders_of(branch, level) else return none
  LoneHolder { index, size_around: branch.need(level) - branch.children[index].value.need(level) }
}

// Returns the bytes in which a value keeps whole as much as it must, given this much room: all of
// a wanted rank, or else what's inside a row that's too large, or else some of its matches. It's
// none if not even its last match fits.
fn vital_size(value: Value, level: Rank, room: Int) -> Int? {
  if value.need(level) <= room { return value.need(level) }

  match value {
    :block(_) => none
    :text(_, excerpt) => excerpt.vital_size(room)
    :branch(branch) if branch.need(level) <= room => branch.need(level)
    :branch(branch) if lone_holder(branch, level) is some(lone) => {
      holder = branch.children[lone.index].value
      lone.size_around + try vital_size(holder, level, room - lone.size_around)
    }
    :branch(_) => {
      size = reach_of(value, level).last_match
      if size <= room { size } else { none }
    }
  }
}

// The bytes in which a value shows its last wanted part of some rank.
type Reach {
  last_match: Int,  // That part's last match is whole.
  glimpse: Int,     // It shows something of use, even if the match is short, or too long to fit.
}

fn reach_of(value: Value, level: Rank) -> Reach {
  bare = value.need(level - 1)
  var reach = Reach { last_match: bare, glimpse: bare + glimpse_size }
  if value is :text(_, excerpt) { reach.last_match = excerpt.last_match_size() }
  if value is :branch(branch) and holders_of(branch, level).last() is some(last) {
    inner = reach_of(branch.children[last].value, level)
    around = branch.size_with(index => {
      if index == last { 0 } else { branch.children[index].value.need_if_kept(level - 1) }
    })

    reach.last_match = around + inner.last_match
    reach.glimpse = max(around + inner.glimpse, if branch.is_row { reach.glimpse } else { 0 })
  }

  need = value.need(level)
  Reach { last_match: min(reach.last_match, need), glimpse: min(reach.glimpse, need) }
}

// Returns the fewest bytes in which it's worth showing, if it can't have more than `room`.
fn Reach.least_within(self, room: Int) -> Int {
  if @last_match <= room { max(@last_match, min(@glimpse, room)) } else { @glimpse }
}
