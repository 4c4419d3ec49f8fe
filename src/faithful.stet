// The terms that Builder's claims use, to compare what it holds with what it has read.
part of builder

// Says whether all that it holds agrees with what it has read. That's so until `add` fails.
pub spec fn Builder.is_faithful(self) -> Bool {
  (every branch in @branches { branch.is_faithful() })
    and if @leaf is some(:name(name)) { is_whole_or_gone(name.label, name.whole_label) }
}

// All that it has read, including what it has trimmed away.
pub spec fn Builder.reading(self) -> Reading {
  Reading {
    branches: @branches.map(branch => branch.opened()),
    leaf: if @leaf is some(leaf) { leaf.original() } else { none },
    root: if @root is some(root) { root.original() } else { none },
  }
}

spec fn OpenBranch.opened(self) -> Opened {
  Opened { is_object: @is_object, members: @members, label: @whole_label }
}

spec fn OpenLeaf.original(self) -> Leaf {
  match self {
    :name(name) => :name(name.whole_label)
    :text(_, excerpt) => :text(excerpt.whole)
    :block(block) => :block(block.original)
  }
}

// The rank of the value that this token begins.
pub spec fn Builder.rank_of(self, token: Token, ranking: Ranking) -> Rank {
  parent = @branches.last() else return ranking.last_rank
  is_deep = @branches.size == max_nesting and token is :begin(:object | :array)
  if is_deep { ranking.best_rank_within(parent.child_place) } else { parent.child_place.rank }
}

spec fn OpenBranch.is_faithful(self) -> Bool {
  @total == @members.size
    and are_left_of(@children, @members)
    and is_whole_or_gone(@child_label, @whole_label)
}

spec fn is_whole_or_gone(kept: List<u8>?, whole: [u8]) -> Bool {
  if kept is some(bytes) { bytes == whole }
}

// What this one of the open branches would be if the record ended here.
spec fn closed(open: [OpenBranch], index: Int) -> Original {
  require 0 <= index < open.size
  decreases open.size - index

  open[index].closed_around(if index + 1 < open.size { closed(open, index + 1) } else { none })
}

spec fn unfinished_in(open: [OpenBranch], index: Int) -> Original? {
  if 0 <= index + 1 < open.size { closed(open, index + 1) } else { none }
}

spec fn OpenBranch.closed_around(self, unfinished: Original?) -> Original {
  value = unfinished else return :branch(@is_object, @members)
  :branch(@is_object, @members + [Member { label: @whole_label, value }])
}

spec fn OpenBranch.is_emptied(self, before: OpenBranch) -> Bool {
  identical(self, OpenBranch { ..before, children: [], held_size: @held_size })
}

// A branch may only be gone if it had nothing protected.
spec fn is_left_of(trimmed: Branch?, original: Original) -> Bool {
  if trimmed is some(branch) { branch.original() == original } else { not original.has_protected() }
}
