// Chooses what a string loses when it's cut. The passages come first, and then its two ends.
part of excerpt

// Returns the gaps that leave it within the budget, which it must be too large for now.
fn Excerpt.choose_gaps(self, budget: Int) -> List<Span> {
  claim if not @has_passages() {
    result is [span]
      and quotes_size + span.from + notes.characters_size(@total) + @whole.bytes.size - span.to
        <= budget
  }

  if not @has_passages() {
    everything = Stretch { from: Mark {}, to: @end() }
    return @narrowed([everything], budget - quotes_size - everything.note_size())
  }

  var gaps = @gaps_around(@passages.map(passage => passage.stretch))
  if @size_with(gaps) > budget { gaps = @gaps_around(@outer_passages(budget)) }
  @narrowed(gaps, budget - @size_with(gaps))
}

// Returns the stretches around what's left of these, apart from any that are no longer than their
// notes. A gap is always longer than its note, so they cover all that the string has lost already.
// `kept` has to be in order of their starts, but they may overlap.
fn Excerpt.gaps_around(self, kept: [Stretch]) -> List<Stretch> {
  var gaps = List<Stretch>(), from = Mark {}
  for part in @parts_left(kept) {
    gap = Stretch { from, to: part.from }
    if gap.saving() > 0 { gaps.push(gap) }
    if part.to.offset > from.offset { from = part.to }
  }

  tail = Stretch { from, to: @end() }
  if tail.saving() > 0 { gaps.push(tail) }
  gaps
}

// Splits the stretches at the gaps that they have already.
fn Excerpt.parts_left(self, stretches: [Stretch]) -> List<Stretch> {
  var parts = List<Stretch>()
  for stretch in stretches {
    var from = stretch.from
    for section in @sections_in(stretch) {
      parts.push(Stretch { from, to: section.gap.from })
      from = section.gap.to
    }

    parts.push(Stretch { from, to: stretch.to })
  }

  parts.retain(part => part.size() > 0)
  parts
}

// Returns the size of the whole string with no more than it needs to show these.
fn Excerpt.size_keeping(self, kept: [Stretch]) -> Int { @size_with(@gaps_around(kept)) }

// Returns the size of the whole string with just these gaps.
fn Excerpt.size_with(self, gaps: [Stretch]) -> Int {
  quotes_size + @end().offset - gaps.sum(gap => gap.saving())
}

// Spends the spare bytes on the string's start and end, which grow through any gap that they can
// close. A count isn't known until its cut is made, so this takes it that no note gets shorter.
fn Excerpt.narrowed(self, gaps: [Stretch], spare: Size) -> List<Span> {
  (head, tail_start) = (@text_from(0), @rest_start().offset)
  var first = 0, last = gaps.size - 1, left = spare - spare / 2
  while first < last and gaps[first].to.offset <= head.size and gaps[first].saving() <= left {
    left -= gaps[first].saving()
    first += 1
  }

  shown = characters.run_within(head[gaps[first].from.offset..], left).size
  left += spare / 2 - shown
  while first < last and gaps[last].from.offset >= tail_start and gaps[last].saving() <= left {
    left -= gaps[last].saving()
    last -= 1
  }

  var spans = gaps[first..last + 1].map(gap => Span { from: gap.from.offset, to: gap.to.offset })
  spans[0].from += shown
  spans[last - first].to = max(gaps[last].to.offset - left, tail_start)
  spans
}

// Takes the last `count` bytes out of the gaps. They have to begin with a whole character.
fn Excerpt.keep_last(self, edit gaps: List<Span>, count: Int) {
  limit = @end().offset - count
  gaps.retain(gap => gap.from < limit)
  last = gaps.last() else return
  if last.to <= limit { return }

  from = @mark_at(last.from, Mark {})
  gaps[gaps.size - 1].to = limit
  if Stretch { from, to: @mark_at(limit, from) }.saving() <= 0 { gaps.truncate(gaps.size - 1) }
}

// Returns the passages that still show their last match, or a scrap of it. A passage that's been
// cut stays as one, so that the next cut knows which matches are its first and last.
fn Excerpt.surviving_passages(self) -> List<Passage> {
  @passages.filter_map(passage => {
    var last = passage.last
    if @sections_in(last).first() is some(section) { last.to = section.gap.from }
    if last.size() < min(passage.last.size(), scrap_size) { return none }

    has_first = passage.first != passage.last and @sections_in(passage.first).is_empty()
    first = if has_first { passage.first } else { last }
    Passage { stretch: passage.stretch, first, last }
  })
}
