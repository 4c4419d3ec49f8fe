// Cuts a value down to a number of bytes, by passing shares of them down through its branches.
import ./shares { Quarter }
import ./value { Branch, Child, Value }

// `limit` is the size that the whole record will have to fit in the end, and `quarter` is shared by
// all of its branches.
pub fn trim(take value: Value, budget: Int, limit: Int, edit quarter: Quarter) -> Value {
  require value.least_size() <= budget
  claim result.original() == (old value).original()
  claim (result is :branch(_)) == (old value is :branch(_))

  if value.size() <= budget { return value }
  match take value {
    :block(block) => :block(block.summarized())
    :text(rank, excerpt) => {
      var shorter = excerpt
      shorter.cut(budget)
      :text(rank, shorter)
    }
    :branch(branch) => :branch(trim_branch(branch, budget, limit, edit quarter))
  }
}

pub fn trim_branch(take branch: Branch, budget: Int, limit: Int, edit quarter: Quarter) -> Branch {
  claim result.original() == (old branch).original()

  if branch.size() <= budget { return branch }

  grants = shares.divide(branch, budget, limit, edit quarter)
  var unused = shares.spare(branch, grants, budget)
  (is_object, rank, total) = (branch.is_object, branch.rank, branch.total)
  (note_growth, members) = (branch.note_growth(), branch.members)
  spec children = branch.children

  var kept = List<Child>(), too_large = List<(Child, Int)>(), dropped = List<Child>()
  for index, child in take branch.into_children() {
    invariant every each in too_large { each.0.is_from(members) }
    invariant every each in dropped { each.is_from(members) }

    // No child goes to two of the lists, and none that holds a protected field is dropped.
    invariant every position: Int {
      copies(kept, position)
          + too_large.count(each => each.0.position == position)
          + copies(dropped, position)
        <= copies(children[..index], position)
    }

    invariant every at in 0..index {
      if children[at].value.has_protected() {
        copies(kept, children[at].position)
            + too_large.count(each => each.0.position == children[at].position)
          > 0
      }
    }

    match grants[index] {
      some(grant) if child.value.size() <= grant => kept.push(child)
      some(grant) => too_large.push((child, grant))
      none => if is_object { dropped.push(child) }
    }
  }

  // What one child can't use goes to the next. Strings can use any amount, so they come last.
  too_large.sort_by(((child, _)) => (child.value is :text(..), child.best_rank()))
  spec (whole, to_cut) = (kept, too_large)
  for done, (child, grant) in take too_large {
    invariant every each in kept { each.is_from(members) }
    invariant every position: Int {
      copies(kept, position)
        == copies(whole, position) + to_cut[..done].count(each => each.0.position == position)
    }

    Child { position, label, value: uncut, is_row } = take child
    value = trim(uncut, grant + unused, limit, edit quarter)
    unused += grant - value.size()
    kept.push(Child { position, label, value, is_row })
  }

  kept.append(fields_within(dropped, unused - note_growth))
  kept.sort_by_int(child => child.position)
  prove every each in kept { each.is_from(members) }
  prove every position: Int { copies(children, position) <= 1 }
  prove every child in children {
    if child.value.has_protected() { copies(kept, child.position) > 0 }
  }

  proof positions_differ(kept)
  Branch.new(is_object, rank, total, kept, members)
}

spec fn copies(children: [Child], position: Int) -> Int {
  children.count(child => child.position == position)
}

proof fn positions_differ(children: [Child]) {
  require every position: Int { copies(children, position) <= 1 }
  claim every later in 0..children.size {
    every earlier in 0..later { children[earlier].position != children[later].position }
  } by {
    prove copies(children, children[later].position) <= 1
  }
}

// Returns the fields that fit whole in `room`: best rank first, and within a rank, smallest first.
fn fields_within(take fields: List<Child>, room: Int) -> List<Child> {
  claim every field in result { (old fields).has(field) }
  claim every position: Int { copies(result, position) <= copies(old fields, position) }

  fields.retain(field => field.size() <= room)
  fields.sort_by(field => (field.best_rank(), field.size()))

  var chosen = List<Child>(), left = room
  spec sorted = fields
  for done, field in take fields {
    invariant every position: Int { copies(chosen, position) <= copies(sorted[..done], position) }

    if field.size() > left { continue }
    left -= field.size()
    chosen.push(field)
  }

  chosen
}
