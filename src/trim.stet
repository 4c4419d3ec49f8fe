// Cuts a value down to a number of bytes, by passing shares of them down through its branches.
import ./shares
import ./value { Branch, Child, Value }

// `limit` is the size that the whole record will have to fit in the end.
pub fn trim(take value: Value, budget: Int, limit: Int) -> Value {
  require value.least_size() <= budget

  if value.size() <= budget { return value }
  match take value {
    :block(block) => :block(block.summarized())
    :text(rank, excerpt) => {
      var shorter = excerpt
      shorter.cut(budget)
      :text(rank, shorter)
    }
    :branch(branch) => :branch(trim_branch(branch, budget, limit))
  }
}

pub fn trim_branch(take branch: Branch, budget: Int, limit: Int) -> Branch {
  if branch.size() <= budget { return branch }

  grants = shares.divide(branch, budget, limit)
  var unused = shares.spare(branch, grants, budget)
  (is_object, rank, total) = (branch.is_object, branch.rank, branch.total)
  note_growth = branch.note_growth()

  var kept = List<Child>(), too_large = List<(Child, Int)>(), dropped = List<Child>()
  for index, child in take branch.into_children() {
    match grants[index] {
      some(grant) if child.value.size() <= grant => kept.push(child)
      some(grant) => too_large.push((child, grant))
      none => if is_object { dropped.push(child) }
    }
  }

  // What one child can't use goes to the next. Strings can use any amount, so they come last.
  too_large.sort_by(((child, _)) => (child.value is :text(..), child.value.best_rank()))
  for (child, grant) in take too_large {
    value = trim(take child.value, grant + unused, limit)
    unused += grant - value.size()
    kept.push(Child { position: child.position, label: take child.label, value })
  }

  kept.append(fields_within(dropped, unused - note_growth))
  kept.sort_by_int(child => child.position)
  Branch.new(is_object, rank, total, kept)
}

// Returns the fields that fit whole in `room`: best rank first, and within a rank, smallest first.
fn fields_within(take fields: List<Child>, room: Int) -> List<Child> {
  fields.retain(field => field.size() <= room)
  fields.sort_by(field => (field.value.best_rank(), field.size()))

  var chosen = List<Child>(), left = room
  for field in take fields {
    if field.size() > left { continue }
    left -= field.size()
    chosen.push(field)
  }

  chosen
}
