// Trims the record so far and opens it again, so that the memory that a Builder takes depends on
// the limit and not on the record.
part of builder

// Any open branch may yet turn out to hold a protected, ranked or wanted part, and then the
// record's smallest form needs the short values before it. So those stay, whatever trimming makes
// of them. They're left out of `held_size`, or a deep record could be trimmed in vain after each
// value.
fn Builder.make_room(edit self, policy: Policy) {
  proved require @is_faithful()
  claim if succeeds { @is_faithful() }
  claim if succeeds { @reading() == (old self).reading() }

  var best_rank = policy.ranking.best_rank_within(@branches[0].place)
  if not policy.needles.is_empty() { best_rank = wanted(best_rank) }
  short_values = @branches.map(branch => branch.last_short_run(best_rank, policy))
  @trim_so_far(policy)
  for index, edit branch in @branches { branch.put_back(short_values[index]) }
}

// Trims the record as if it ended here, and then opens its branches again. Trimming each open
// branch by itself would let every level of a deep record hold as much as the whole should.
fn Builder.trim_so_far(edit self, policy: Policy) {
  proved require @is_faithful()
  claim if succeeds { @is_faithful() }
  claim if succeeds { @reading() == (old self).reading() }

  spec open = @branches
  var root = (@branches.last() else panic("a branch is open")).take_branch()
  for index in reverse 0..@branches.size - 1 {
    invariant @branches.size == open.size and root.original() == closed(open, index)
    invariant every at in index..open.size { @branches[at].is_emptied(open[at]) }

    root = @branches[index].close_around(root)
  }

  least_size = root.need(protected_rank)
  if root.best_rank == protected_rank and least_size > policy.limit { fail ProtectedTooLarge {} }

  budget = max(policy.low_water(), least_size)
  var quarter = Quarter.new()
  var rest: Branch? = trim.trim_branch(root, budget, policy.limit, edit quarter)
  var held_size = 0
  for index, edit branch in @branches {
    // The branches that are open again have all their protected children back.
    invariant every at in 0..index {
      @branches[at].is_faithful() and @branches[at].opened() == open[at].opened()
    }

    invariant if index < open.size { is_left_of(rest, closed(open, index)) }
    invariant every at in index..open.size { @branches[at].is_emptied(open[at]) }

    rest = branch.reopen(rest, proof_only(unfinished_in(open, index)))
    held_size += branch.children.sum(child => child.size())
    branch.held_size = held_size
  }
}

// Like `take_branch`, but with the unfinished child as its last.
fn OpenBranch.close_around(edit self, take unfinished: Branch) -> Branch {
  proved require @is_faithful()
  claim if succeeds {
    result.original() == (old self).closed_around((old unfinished).original())
      and @is_emptied(old self)
  }

  spec members = @members + [Member { label: @whole_label, value: unfinished.original() }]
  @add(:branch(unfinished), copy @child_label, is_row: false)
  Branch.new(@is_object, @place.rank, @total + 1, replace(edit @children, []), proof_only(members))
}

// Takes back what's left of its children, and returns what's left of the unfinished one. If that
// was dropped, it goes on from nothing, and its total still counts all that it had.
fn OpenBranch.reopen(
  edit self,
  take trimmed: Branch?,
  unfinished: ProofOnly<Original?>,
) -> Branch? {
  proved require @children.is_empty()
    and @total == @members.size
    and is_left_of(trimmed, @closed_around(unfinished))
  claim identical(self, OpenBranch { ..old self, children: @children })
  claim are_left_of(@children, @members)
  claim if unfinished is some(original) { is_left_of(result, original) }

  @children = (try take trimmed).into_children()
  if @children.last()?.position != @total { return none }

  :branch(rest) = take (try @children.pop()).value else panic("only a branch is left open")
  rest
}

// Returns the longest short run that the next child could end or join. `best_rank` is the best that
// anything in the record could have.
fn OpenBranch.last_short_run(self, best_rank: Rank, policy: Policy) -> List<Child> {
  claim every child in result { @children.has(child) }

  // Later fields may take the note's name, but no record within the limit has this many.
  variant = policy.limit
  var rank = best_rank
  while rank < policy.ranking.last_rank {
    runs = short_runs.find(@is_object, @children, @total, rank, variant)
    if runs.last() is some(run) and run.to == @children.size {
      return @children[run.from..].filter(child => child.best_rank() > rank)
    }

    rank = @next_child_rank(rank, policy.ranking)
  }

  []
}

// Returns the next rank that any of its children has, or else the last.
fn OpenBranch.next_child_rank(self, rank: Rank, ranking: Ranking) -> Rank {
  var next = ranking.last_rank
  for child in @children {
    if child.best_rank() > rank { next = min(next, child.best_rank()) }
  }

  next
}

// Takes back those of its earlier children that it no longer has.
fn OpenBranch.put_back(edit self, earlier: [Child]) {
  proved require @is_faithful() and every child in earlier { child.is_from(@members) }
  claim @is_faithful() and @opened() == (old self).opened()

  for child in earlier {
    at = @children.partition_point(each => each.position < child.position)
    if @children.get(at)?.position != child.position { @children.insert(at, child) }
  }
}
