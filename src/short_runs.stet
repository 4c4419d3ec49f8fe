// Finds the children that could be left out, but take less room than their note would.
//
// One note stands for a run of children: all of an object's that are ranked below some rank, or
// those of an array that are next to each other. It never pays to keep just a part of a run, since
// a child takes at least two bytes and shortens the note by at most one.
import ./notes
import ./ranking { Rank }
import ./value { Child }

// `from..to` has the indexes of its children. In an object, the better-ranked fields are among
// them.
pub data ShortRun { from: Int, to: Int, saving: Int }

// `total` is how many children the original had, and `variant` chooses the name of an object's
// note.
pub fn find(
  is_object: Bool,
  children: [Child],
  total: Int,
  rank: Rank,
  variant: Int,
) -> List<ShortRun> {
  if is_object {
    in_object(children, total, rank, variant)
  } else {
    in_array(children, total, rank)
  }
}

fn in_object(fields: [Child], total: Int, rank: Rank, variant: Int) -> List<ShortRun> {
  if fields.size < total { return [] }  // It has its note already.

  var size = 0, count = 0
  for field in fields {
    if field.best_rank() <= rank { continue }
    size += field.least_size()
    count += 1
  }

  saving = notes.fields_size(count, variant) + 1 - size
  if count > 0 and saving > 0 { [ShortRun { from: 0, to: fields.size, saving }] } else { [] }
}

fn in_array(elements: [Child], total: Int, rank: Rank) -> List<ShortRun> {
  var runs = List<ShortRun>(), from = 0, start = 0
  for to in 0..=elements.size {
    if to < elements.size and elements[to].best_rank() > rank { continue }

    end = elements.get(to)?.position else total
    is_all_there = to - from == end - start
    if from < to and is_all_there {
      saving = saving_of(elements[from..to], notes.elements_size(to - from))
      if saving > 0 { runs.push(ShortRun { from, to, saving }) }
    }

    from = to + 1
    start = end + 1
  }

  runs
}

// Returns how much shorter these children can be than a note of this size, or 0 if they can't.
pub fn saving_of(children: [Child], note_size: Int) -> Int {
  var saving = note_size + 1
  for child in children {
    saving -= child.least_size()
    if saving <= 0 { return 0 }
  }

  saving
}
