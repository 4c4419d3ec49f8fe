// Chooses what stays of the passages that are too large for their room. Their last matches come
// first, then their first ones, and then the text beside those.
part of excerpt

// How much stays of the start of a match that can't fit whole. With any less, it no longer counts
// as a match when the string is cut again.
const scrap_size = 48

// The most that a piece shows on its other side, so that its match doesn't stand against a note.
const side_margin = 24

// The side of a piece or a passage that gets the room first.
type Side = before | after | both

// A part of a passage that stays. It has no gap in it.
type Piece { stretch: Stretch, side: Side }

// `share` is about how many of the passage's bytes there's room for. `side` faces the string's
// nearer end, and the middle passage has two of those.
type Cut { passage: Passage, share: Int, side: Side, pieces: List<Piece> = [] }

// What stays of all the string's passages. The cuts come in the order that they get the room.
type Selection { whole: List<Stretch>, cuts: List<Cut> }

fn Selection.stretches(self) -> List<Stretch> {
  var all = @whole + @cuts.flat_map(cut => cut.pieces.map(piece => piece.stretch))
  all.sort_by_int(each => each.from.offset)
  all
}

// The ways to keep a passage's matches, in the order that they're tried.
type Form = last | start_of_last | first_and_last | core

fn Excerpt.cut_passages(self, take selection: Selection, budget: Int) -> List<Stretch> {
  for form in Form.all {
    for at in 0..selection.cuts.size {
      pieces = @pieces_of(selection.cuts[at], form) else continue
      before = replace(edit selection.cuts[at].pieces, pieces)
      if @spare(selection, budget) < 0 { selection.cuts[at].pieces = before }
    }
  }

  // The cuts share the rest evenly, and then take what the others couldn't use.
  count = selection.cuts.size
  for at in 0..count {
    for_later_ones = @spare(selection, budget) * (count - 1 - at) / (count - at)
    @widen_cut(edit selection, at, budget - for_later_ones)
  }

  for at in 0..count { @widen_cut(edit selection, at, budget) }
  selection.stretches()
}

// Spends the spare bytes on the pieces of one cut, starting from its side.
fn Excerpt.widen_cut(self, edit selection: Selection, at: Int, budget: Int) {
  (side, count) = (selection.cuts[at].side, selection.cuts[at].pieces.size)
  for done in 0..count {
    index = if side == :before { done } else { count - 1 - done }
    extra = @spare(selection, budget) / if side == :both { count - done } else { 1 }
    edit cut = selection.cuts[at]
    cut.pieces[index].stretch = @widened(cut.pieces[index], cut.passage.stretch, extra)
  }
}

fn Excerpt.spare(self, selection: Selection, budget: Int) -> Int {
  budget - @size_keeping(selection.stretches())
}

// Returns none if the form doesn't suit the passage.
fn Excerpt.pieces_of(self, cut: Cut, form: Form) -> List<Piece>? {
  Passage { first, last, .. } = cut.passage
  match form {
    :last => [Piece { stretch: last, side: :both }]
    :start_of_last => {
      if not cut.pieces.is_empty() or cut.passage != @passages.last() { return none }

      start = characters.run_within(@text_in(last), scrap_size)
      [Piece { stretch: Stretch { from: last.from, to: last.from.after(start) }, side: :after }]
    }
    :first_and_last if first == last => none
    :first_and_last => [
      Piece { stretch: first, side: :before },
      Piece { stretch: last, side: :after },
    ]
    :core => {
      core = cut.passage.core()
      if core.size() > cut.share or not @sections_in(core).is_empty() { return none }

      // Of several lines, the first and the last stay before those between.
      if characters.decode(@text_in(core)).has('\n') { return none }
      [Piece { stretch: core, side: :both }]
    }
  }
}

// The stretch mustn't have a gap in it.
fn Excerpt.text_in(self, stretch: Stretch) -> [u8] {
  @text_from(stretch.from.offset)[..stretch.size()]
}

// Adds up to `extra` bytes of the passage to a piece, without crossing a gap. That makes the string
// no more than `extra` bytes larger, since no note gets longer.
fn Excerpt.widened(self, piece: Piece, passage: Stretch, extra: Size) -> Stretch {
  Stretch { from, to } = piece.stretch
  floor = max(passage.from.offset, start_after(@sections, @gaps_before(from.offset)).offset)
  following = @text_from(to.offset).first_items(passage.to.offset - to.offset)

  // The other side still gets a margin, unless that would keep this one from reaching its end.
  margin = min(extra / 2, side_margin)
  wish = match piece.side {
    :before => if from.offset - floor <= extra { extra } else { extra - margin }
    :after => if following.size <= extra { 0 } else { margin }
    :both => extra / 2
  }

  start = @mark_at(max(from.offset - max(wish, extra - following.size), floor), passage.from)
  left = extra - (from.offset - start.offset)
  Stretch { from: start, to: to.after(characters.run_within(following, left)) }
}
