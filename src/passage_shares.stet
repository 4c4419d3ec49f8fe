// Shares a string's room among its passages when they don't all fit, and so decides which of them
// stay whole, which are cut and which go.
part of excerpt

// Returns what stays of the passages.
fn Excerpt.outer_passages(self, budget: Int) -> List<Stretch> {
  note_size = notes.characters_size(@total)  // No note is longer.
  costs = List.filled_by(@passages.size, index => @cost_of(index, note_size))
  shares = outer_first.share(costs, budget - quotes_size - note_size)
  if shares[0] == 0 and @last_passage_within(budget) is some(last) { return [last] }

  @cut_passages(@selection_for(costs, shares, note_size), budget)
}

inline fn Excerpt.cost_of(self, index: Int, note_size: Int) -> Cost {
  (passage, outside) = (@passages[index], @outer_side(index))
  whole = @size_left(passage.stretch) + min(outside.size(), outside.note_size())
  Cost { whole, least: min(whole, note_size + max(glimpse_size, passage.last.size())) }
}

// Returns the last passage, if it fits whole by itself. It may even if its share is less than its
// cost, since the shares allow for the longest notes.
fn Excerpt.last_passage_within(self, budget: Int) -> Stretch? {
  last = @passages[@passages.size - 1].stretch
  if @size_keeping([last]) <= budget { last } else { none }
}

fn Excerpt.selection_for(self, costs: [Cost], shares: [Size], note_size: Int) -> Selection {
  var whole = List<Stretch>(), cuts = List<Cut>()
  for index, passage in reverse @passages {
    if shares[index] == costs[index].whole {
      whole.push(passage.stretch)
    } else if shares[index] > 0 or @may_keep_bare_match(index) {
      side = nearer_end(index, @passages.size)
      cuts.push(Cut { passage, share: shares[index] - note_size, side })
    }
  }

  Selection { whole, cuts }
}

// A match that's shorter than this takes about as much room for its note as for itself.
const long_match_size = 24

// Says whether a passage that has no share still keeps its match, if that turns out to fit. The
// last always does. The first's takes the room of the last one's text, so it has to be a long one.
fn Excerpt.may_keep_bare_match(self, index: Int) -> Bool {
  index == @passages.size - 1 or (index == 0 and @passages[0].last.size() >= long_match_size)
}

fn nearer_end(index: Int, count: Int) -> Side {
  if 2 * index + 1 == count { return :both }
  if outer_first.is_in_front_half(index, count) { :before } else { :after }
}

// Returns the size of what's left of a stretch, with the notes for its gaps.
fn Excerpt.size_left(self, stretch: Stretch) -> Int {
  stretch.size() - @sections_in(stretch).sum(section => {
    gap = section.gap
    min(gap.to.offset, stretch.to.offset)
      - max(gap.from.offset, stretch.from.offset)
      - gap.note_size()
  })
}

// Returns what lies between a passage and the next one on its way to the string's nearer end.
fn Excerpt.outer_side(self, index: Int) -> Stretch {
  passage = @passages[index].stretch
  if outer_first.is_in_front_half(index, @passages.size) {
    Stretch { from: @passages.get(index - 1)?.stretch.to else Mark {}, to: passage.from }
  } else {
    Stretch { from: passage.to, to: @passages.get(index + 1)?.stretch.from else @end() }
  }
}
