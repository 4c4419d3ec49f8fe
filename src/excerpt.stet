// A JSON string that may have gaps in it. It can be cut again and again, and can grow between cuts,
// so a string of any length can be read in a fixed space.
part cut_passages, gaps, passage_shares

import ./characters { Run, count_between }
import ./notes
import ./outer_first { Cost, glimpse_size }
import ./passages { Passage }
import ./stretch { Mark, Span, Stretch }

// A whole string as it was written, for proofs. It's counted right if each piece of it came with
// its true count, and none began in the middle of a character.
pub spec data Spelling { bytes: List<u8> = [], is_counted_right: Bool = true }

pub spec fn Spelling.followed_by(self, piece: [u8], count: Int) -> Spelling {
  bytes = @bytes + piece
  is_counted_right = @is_counted_right
    and count_between(bytes, 0, @bytes.size) is not none
    and count_between(bytes, @bytes.size, bytes.size) == count
  Spelling { bytes, is_counted_right }
}

// Says whether the mark is between two of the text's characters, and counts those before it.
spec fn is_mark(text: [u8], mark: Mark) -> Bool {
  count_between(text, 0, mark.offset) == mark.position
    and count_between(text, mark.offset, text.size) is not none
}

// Text that's kept as it was written, escapes and all, and the gap that follows it.
type Section { text: List<u8>, gap: Stretch } where gap.count() > 0

// Returns where the text after the first `count` sections begins.
fn start_after(sections: [Section], count: Int) -> Mark {
  if count == 0 { Mark {} } else { sections[count - 1].gap.to }
}

// Says whether the sections are the start of the whole string, with nothing left out but their
// gaps.
spec fn are_sections_of(sections: [Section], whole: [u8]) -> Bool {
  every index, section in sections {
    whole.slice(start_after(sections, index).offset, section.gap.from.offset) == section.text
      and section.gap.from.offset <= section.gap.to.offset <= whole.size
  }
}

// Says whether the gap has no part of a character, and its count is exact.
spec fn is_exact(gap: Stretch, whole: [u8]) -> Bool {
  is_mark(whole, gap.from)
    and is_mark(whole, gap.to)
    and count_between(whole, gap.from.offset, gap.to.offset) == gap.count()
}

pub type Excerpt {
  sections: List<Section> = [],
  rest: List<u8> = [],           // What follows the last gap. Until a cut, that's everything.
  passages: List<Passage> = [],  // In order. Their first and last matches have no gap in them.
  pub readonly total: Int = 0,   // How many characters the whole string has.
  pub readonly whole: ProofOnly<Spelling> = proof_only(Spelling {}),
}
  // What's kept is the string's own text, from its start to its end, apart from the gaps.
  claim are_sections_of(@sections, @whole.bytes)
  claim @whole.bytes.slice(start_after(@sections, @sections.size).offset, @whole.bytes.size)
    == @rest

  // Each note counts exactly the characters that it stands for.
  claim if @whole.is_counted_right {
    count_between(@whole.bytes, 0, @whole.bytes.size) == @total
      and every section in @sections { is_exact(section.gap, @whole.bytes) }
  }

const quotes_size = 2

pub fn Excerpt.new() -> Excerpt { Excerpt {} }

// Appends `count` whole characters.
pub fn Excerpt.add(edit self, text: [u8], count: Int) {
  claim @whole == (old @whole).followed_by(text, count)

  proof if @whole.followed_by(text, count).is_counted_right {
    spec longer = @whole.bytes + text
    characters.counts_alike_in_part(longer, 0, @whole.bytes.size, 0, @whole.bytes.size)
    characters.counts_add_up(longer, 0, @whole.bytes.size, longer.size)
    prove every section in @sections { is_exact(section.gap, longer) } by {
      still_marks(@whole.bytes, text, section.gap.from)
      counts_between_marks(longer, section.gap.from, section.gap.to)
    }
  }

  @rest.extend(text)
  @whole = proof_only(@whole.followed_by(text, count))
  @total += count
}

fn Excerpt.rest_start(self) -> Mark { start_after(@sections, @sections.size) }

fn Excerpt.end(self) -> Mark {
  Mark { offset: @rest_start().offset + @rest.size, position: @total }
}

pub fn Excerpt.size(self) -> Int {
  claim if @whole.is_counted_right { result == @written().size }

  if @sections.is_empty() { return quotes_size + @rest.size }
  quotes_size + @sections.sum(section => section.text.size + section.gap.note_size()) + @rest.size
}

// Returns the smallest budget that it can be cut to.
pub inline fn Excerpt.least_size(self) -> Int {
  min(@size(), quotes_size + notes.characters_size(@total))
}

// Notes passages that a Finder has found in the text that was added last.
pub fn Excerpt.want(edit self, found: [Passage]) {
  claim @whole == old @whole

  for passage in found { passages.push_joined(edit @passages, passage) }
}

pub fn Excerpt.has_passages(self) -> Bool { not @passages.is_empty() }

// Returns the smallest budget that it can be cut to with all its passages whole.
pub fn Excerpt.wanted_size(self) -> Int { @size_keeping(@passages.map(passage => passage.stretch)) }

// Returns the smallest budget that it can be cut to with its last match whole.
pub fn Excerpt.last_match_size(self) -> Int {
  @size_keeping(@passages.last_items(1).map(passage => passage.last))
}

// Returns the smallest budget that it can be cut to with its first and last matches whole, if it
// has just one passage.
pub fn Excerpt.first_and_last_size(self) -> Int? {
  [only] = @passages else return none
  @size_keeping([only.first, only.last])
}

// While the string is still arriving, its last `undecided_size` bytes may yet turn out to be in a
// passage. They stay, even if that takes it over the budget.
pub fn Excerpt.cut(edit self, budget: Int, undecided_size: Size = 0) {
  require budget >= @least_size()
  claim @whole == old @whole
  claim if @whole.is_counted_right and undecided_size == 0 { @written().size <= budget }

  if @size() <= budget { return }

  var gaps = @choose_gaps(budget)
  if undecided_size > 0 { @keep_last(edit gaps, undecided_size) }
  @omit(gaps)
  if not @has_passages() { return }

  @passages = @surviving_passages()
  if undecided_size == 0 and @size() > budget { panic("the passages were chosen to fit") }
}

// Returns how many gaps end at or before this offset.
inline fn Excerpt.gaps_before(self, offset: Int) -> Int {
  @sections.partition_point(section => section.gap.to.offset <= offset)
}

// Returns the sections whose gaps overlap a stretch.
fn Excerpt.sections_in(self, stretch: Stretch) -> [Section] {
  later = @sections[@gaps_before(stretch.from.offset)..]
  later[..later.find_where(section => section.gap.from.offset >= stretch.to.offset) else later.size]
}

// Returns the text from an offset that isn't inside a gap, as far as the next gap.
inline fn Excerpt.text_from(self, offset: Int) -> [u8] {
  claim @whole.bytes.slice(offset, offset + result.size) == result
  claim if @whole.is_counted_right {
    count_between(@whole.bytes, 0, offset + result.size) is not none
  }

  index = @gaps_before(offset)
  text = if index < @sections.size { @sections[index].text[..] } else { @rest[..] }
  text[offset - start_after(@sections, index).offset..]
}

// Returns the first mark at or after an offset that isn't inside a gap. It only has to count from
// `earlier`, or from the last gap if that's nearer.
inline fn Excerpt.mark_at(self, offset: Int, earlier: Mark) -> Mark {
  claim earlier.offset <= result.offset <= @whole.bytes.size
  claim if @whole.is_counted_right and is_mark(@whole.bytes, earlier) {
    is_mark(@whole.bytes, result) and result.offset >= offset
  }

  after_gap = start_after(@sections, @gaps_before(offset))
  start = if earlier.offset > after_gap.offset { earlier } else { after_gap }
  text = @text_from(start.offset)
  run = characters.run_before(text, max(offset - start.offset, 0))
  proof if @whole.is_counted_right and is_mark(@whole.bytes, earlier) {
    run_ends_at_mark(@whole.bytes, start, text, run)
  }

  start.after(run)
}

// Leaves out each character that has a byte in one of the spans. They have to be in order, and to
// cover the gaps that it has already.
fn Excerpt.omit(edit self, spans: [Span]) {
  claim @whole == old @whole and @total == old @total and @passages == old @passages
  claim if @whole.is_counted_right and spans is [span] {
    @size() <= quotes_size + span.from + notes.characters_size(@total) + @whole.bytes.size - span.to
  }

  var sections = List<Section>(), start = Mark {}
  for done, span in spans {
    invariant sections.size == done and start == start_after(sections, done)
    invariant are_sections_of(sections, @whole.bytes)
    invariant if @whole.is_counted_right {
      is_mark(@whole.bytes, start)
        and every section in sections { is_exact(section.gap, @whole.bytes) }
    }

    invariant if @whole.is_counted_right and done == 1 {
      sections[0].text.size <= spans[0].from and start.offset >= spans[0].to
    }

    text = @text_from(start.offset)
    kept = characters.run_within(text, span.from - start.offset)
    proof if @whole.is_counted_right { run_ends_at_mark(@whole.bytes, start, text, kept) }
    from = start.after(kept)
    start = @mark_at(span.to, from)
    proof if @whole.is_counted_right { counts_between_marks(@whole.bytes, from, start) }
    sections.push(Section { text: text[..kept.size], gap: Stretch { from, to: start } })
  }

  proof if @whole.is_counted_right and sections is [section] {
    characters.counts_add_up(@whole.bytes, 0, start.offset, @whole.bytes.size)
    notes.smaller_counts_are_no_longer(section.gap.count(), @total)
  }

  // Unlike truncating, copying gives the memory back.
  rest = copy @text_from(start.offset)[..@end().offset - start.offset]
  @sections = sections
  @rest = rest
}

pub spec fn Excerpt.written(self) -> [u8] { "\"" + written_sections(@sections) + @rest + "\"" }

spec fn written_sections(sections: [Section]) -> [u8] {
  last = sections.last() else return []
  written_sections(sections[..sections.size - 1])
    + last.text
    + notes.about_characters(last.gap.count())
}

pub fn Excerpt.write(self, edit out: List<u8>) {
  claim out == old out + @written()

  out.push('"')
  for section in @sections {
    out.extend(section.text)
    out.extend(notes.characters(section.gap.count()))
  }

  out.extend(@rest)
  out.push('"')
}

proof fn counts_between_marks(text: [u8], from: Mark, to: Mark) {
  require is_mark(text, from), is_mark(text, to), from.offset <= to.offset
  claim count_between(text, from.offset, to.offset) == to.position - from.position

  characters.counts_add_up(text, 0, from.offset, to.offset)
}

// A run at the start of a part of a text is one in the text too, and what's left of it is valid.
proof fn run_ends_at_mark(text: [u8], start: Mark, part: [u8], run: Run) {
  require is_mark(text, start), text.slice(start.offset, start.offset + part.size) == part
  require count_between(text, 0, start.offset + part.size) is not none
  require 0 <= run.size <= part.size, count_between(part, 0, run.size) == run.count
  claim count_between(text, 0, start.offset + run.size) == start.position + run.count
  claim count_between(text, start.offset + run.size, text.size) is not none
  claim count_between(part, run.size, part.size) is not none

  spec (from, at, to) = (start.offset, start.offset + run.size, start.offset + part.size)
  characters.counts_add_up(text, 0, from, to)
  characters.counts_alike_in_part(text, from, to, from, at)
  characters.counts_alike_in_part(text, from, to, from, to)
  characters.counts_add_up(part, 0, run.size, part.size)
  characters.counts_add_up(text, 0, from, at)
  characters.counts_add_up(text, from, at, text.size)
}

// A mark is still one when more characters follow.
proof fn still_marks(text: [u8], piece: [u8], mark: Mark) {
  require is_mark(text, mark), 0 <= mark.offset <= text.size
  require count_between(text + piece, 0, text.size) is not none
  require count_between(text + piece, text.size, text.size + piece.size) is not none
  claim is_mark(text + piece, mark)

  spec longer = text + piece
  characters.counts_alike_in_part(longer, 0, text.size, 0, mark.offset)
  characters.counts_add_up(longer, 0, mark.offset, text.size)
  characters.counts_add_up(longer, mark.offset, text.size, longer.size)
}
