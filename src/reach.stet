// Works out how many bytes a value takes to show some of a rank that it can't keep whole.
part of shares

// Returns the indexes of the children that have something of just this rank, unless it takes them
// no more bytes to keep that than the better ranks alone.
fn holders_of(branch: Branch, level: Rank) -> List<Int> {
  var holders = List<Int>()
  for index, child in branch.children {
    if child.value.need_if_kept(level) != child.value.need_if_kept(level - 1) {
      holders.push(index)
    }
  }

  holders
}

// A branch's only holder of some rank, and the fewest bytes that the rest of the branch takes.
type LoneHolder { index: Int, size_around: Int }

fn lone_holder(branch: Branch, level: Rank) -> LoneHolder? {
  [index] = holders_of(branch, level) else return none
  LoneHolder { index, size_around: branch.need(level) - branch.children[index].value.need(level) }
}

// Returns the bytes in which a value keeps whole as much as it must, given this much room: all of
// a wanted rank, or else what's inside a row that's too large. It's none if neither fits.
fn vital_size(value: Value, level: Rank, room: Int) -> Int? {
  if value.need(level) <= room { return value.need(level) }

  match value {
    :block(_) => none
    :text(_, excerpt) => if excerpt.wanted_size() <= room { excerpt.wanted_size() } else { none }
    :branch(branch) if branch.need(level) <= room => branch.need(level)
    :branch(branch) => {
      lone = try lone_holder(branch, level)
      holder = branch.children[lone.index].value
      lone.size_around + try vital_size(holder, level, room - lone.size_around)
    }
  }
}

// Returns the fewest bytes in which a value shows something of use of its last wanted part.
fn glimpse_of_wanted(value: Value, level: Rank) -> Int {
  var size = value.need(level - 1) + glimpse_size
  if value is :branch(branch) and holders_of(branch, level).last() is some(last) {
    to_last = branch.size_with(index => {
      inner = branch.children[index].value
      if index == last { glimpse_of_wanted(inner, level) } else { inner.need_if_kept(level - 1) }
    })

    size = if branch.is_row { max(size, to_last) } else { to_last }
  }

  min(size, value.need(level))
}
