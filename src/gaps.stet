// Chooses what a string loses when it's cut. The passages come first, and then its two ends.
part of excerpt

// Returns the gaps that leave it within the budget, which it must be too large for now.
fn Excerpt.choose_gaps(self, budget: Int) -> List<Span> {
  claim if not @has_passages() {
    result is [span]
      and quotes_size + span.from + notes.characters_size(@total) + @whole.bytes.size - span.to
        <= budget
  }

  if not @has_passages() {
    everything = Stretch { from: Mark {}, to: @end() }
    return @narrowed([everything], budget - quotes_size - everything.note_size())
  }

  var gaps = @gaps_around(@passages.map(passage => passage.stretch))
  if @size_with(gaps) > budget { gaps = @gaps_around(@outer_passages(budget)) }
  @narrowed(gaps, budget - @size_with(gaps))
}

// Returns the stretches around these, apart from any that are no longer than their notes. A gap is
// always longer than its note, so these cover all that the string has lost already.
fn Excerpt.gaps_around(self, kept: [Stretch]) -> List<Stretch> {
  var gaps = List<Stretch>(), from = Mark {}
  for index in 0..=kept.size {
    gap = Stretch { from, to: kept.get(index)?.from else @end() }
    if gap.saving() > 0 { gaps.push(gap) }
    from = kept.get(index)?.to else break
  }

  gaps
}

// Returns the size of the whole string with just these gaps.
fn Excerpt.size_with(self, gaps: [Stretch]) -> Int {
  quotes_size + @end().offset - gaps.sum(gap => gap.saving())
}

// Spends the spare bytes on the string's start and end, which grow through any gap that they can
// close. A count isn't known until its cut is made, so this takes it that no note gets shorter.
fn Excerpt.narrowed(self, gaps: [Stretch], spare: Size) -> List<Span> {
  (head, tail_start) = (@text_from(0), @rest_start().offset)
  var first = 0, last = gaps.size - 1, left = spare - spare / 2
  while first < last and gaps[first].to.offset <= head.size and gaps[first].saving() <= left {
    left -= gaps[first].saving()
    first += 1
  }

  shown = characters.run_within(head[gaps[first].from.offset..], left).size
  left += spare / 2 - shown
  while first < last and gaps[last].from.offset >= tail_start and gaps[last].saving() <= left {
    left -= gaps[last].saving()
    last -= 1
  }

  var spans = gaps[first..last + 1].map(gap => Span { from: gap.from.offset, to: gap.to.offset })
  spans[0].from += shown
  spans[last - first].to = max(gaps[last].to.offset - left, tail_start)
  spans
}

// Returns what stays of the passages when they don't all fit.
fn Excerpt.outer_passages(self, budget: Int) -> List<Stretch> {
  note_size = notes.characters_size(@total)  // No note is longer.
  costs = List.filled_by(@passages.size, index => {
    outside = @outer_side(index)
    whole = @passages[index].stretch.size() + min(outside.size(), outside.note_size())
    Cost { whole, least: min(whole, note_size + glimpse_size) }
  })

  var kept = List<Stretch>()
  for index, share in outer_first.share(costs, budget - quotes_size - note_size) {
    passage = @passages[index]
    if share == costs[index].whole {
      kept.push(passage.stretch)
    } else if share - note_size >= min(passage.core.size(), glimpse_size) {
      kept.append(@around_matches(index, share - note_size))
    }
  }

  kept.filter(each => each.size() > 0)
}

// Returns what lies between a passage and the next one on its way to the string's nearer end.
fn Excerpt.outer_side(self, index: Int) -> Stretch {
  passage = @passages[index].stretch
  if outer_first.is_in_front_half(index, @passages.size) {
    Stretch { from: @passages.get(index - 1)?.stretch.to else Mark {}, to: passage.from }
  } else {
    Stretch { from: passage.to, to: @passages.get(index + 1)?.stretch.from else @end() }
  }
}

// Returns what stays of a passage that's cut to this size. If its matches are far apart, that's
// the side that faces the string's nearer end. The middle passage has two of those.
fn Excerpt.around_matches(self, index: Int, size: Int) -> List<Stretch> {
  passage = @passages[index]
  if passage.core.size() <= glimpse_size {
    return [@part_of(passage.stretch, passage.core.from - (size - passage.core.size()) / 2, size)]
  }

  half = (size - notes.characters_size(@total)) / 2
  if 2 * index + 1 == @passages.size and half >= glimpse_size {
    (front, back) = (@front_of(passage, half), @back_of(passage, half))
    if front.to.offset < back.from.offset { return [front, back] }
  }

  is_front = outer_first.is_in_front_half(index, @passages.size)
  [if is_front { @front_of(passage, size) } else { @back_of(passage, size) }]
}

// These two stay as near to the passage's edge as they can, and still show its outermost match.
fn Excerpt.front_of(self, passage: Passage, size: Int) -> Stretch {
  @part_of(passage.stretch, passage.core.from + glimpse_size / 2 - size, size)
}

fn Excerpt.back_of(self, passage: Passage, size: Int) -> Stretch {
  @part_of(passage.stretch, passage.core.to - glimpse_size / 2, size)
}

// Returns up to `size` bytes of a longer stretch, from as near to this offset as they can start.
fn Excerpt.part_of(self, stretch: Stretch, offset: Int, size: Int) -> Stretch {
  from = @mark_at(offset.clamp(stretch.from.offset, stretch.to.offset - size), stretch.from)
  text = @text_from(from.offset)[..stretch.to.offset - from.offset]
  Stretch { from, to: from.after(characters.run_within(text, size)) }
}

// Takes the last `count` bytes out of the gaps. They have to begin with a whole character.
fn Excerpt.spare_last(self, edit gaps: List<Span>, count: Int) {
  limit = @end().offset - count
  gaps.retain(gap => gap.from < limit)
  last = gaps.last() else return
  if last.to <= limit { return }

  from = @mark_at(last.from, Mark {})
  gaps[gaps.size - 1].to = limit
  if Stretch { from, to: @mark_at(limit, from) }.saving() <= 0 { gaps.truncate(gaps.size - 1) }
}

// Returns what the gaps have left of the passages.
fn Excerpt.surviving_passages(self) -> List<Passage> {
  var parts = List<Passage>()
  for passage in @passages {
    var from = passage.stretch.from
    for section in @sections[@gaps_before(from.offset)..] {
      if section.gap.from.offset >= passage.stretch.to.offset { break }
      if passage.part(from, section.gap.from) is some(part) { parts.push(part) }
      from = section.gap.to
    }

    if passage.part(from, passage.stretch.to) is some(part) { parts.push(part) }
  }

  parts
}
