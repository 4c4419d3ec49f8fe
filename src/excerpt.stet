// A JSON string that may have lost its middle. It can be cut again and again, and can grow between
// cuts, so a string of any length can be read in a fixed space.
import ./characters { count_between }
import ./notes

// A whole string as it was written, for proofs. It's counted right if each piece of it came with
// its true count, and none began in the middle of a character.
pub spec data Spelling { bytes: List<u8> = [], is_counted_right: Bool = true }

pub spec fn Spelling.followed_by(self, piece: [u8], count: Int) -> Spelling {
  bytes = @bytes + piece
  is_counted_right = @is_counted_right
    and count_between(bytes, 0, @bytes.size) is not none
    and count_between(bytes, @bytes.size, bytes.size) == count
  Spelling { bytes, is_counted_right }
}

spec fn has_ends(text: [u8], head: [u8], tail: [u8]) -> Bool {
  head.size + tail.size <= text.size
    and head == text[..head.size]
    and tail == text[text.size - tail.size..]
}

// Says whether the text has `total` characters, and `omitted` of them are between the two offsets.
spec fn are_counts_exact(text: [u8], from: Int, to: Int, omitted: Int, total: Int) -> Bool {
  count_between(text, 0, from) is not none
    and count_between(text, from, to) == omitted
    and count_between(text, to, text.size) is not none
    and count_between(text, 0, text.size) == total
}

// The ends are kept as they were written, escapes and all. Until a cut, `head` has everything.
pub type Excerpt {
  head: List<u8> = [],
  tail: List<u8> = [],
  pub readonly total: Int = 0,    // How many characters the whole string has.
  pub readonly omitted: Int = 0,  // How many of them are missing between `head` and `tail`.
  pub readonly whole: ProofOnly<Spelling> = proof_only(Spelling {}),
} where omitted > 0 or tail.is_empty()
  // What's kept is the string's own start and its own end. Neither has part of a character, and
  // the note counts exactly the characters between them.
  claim if @whole.is_counted_right {
    has_ends(@whole.bytes, @head, @tail)
      and are_counts_exact(
        @whole.bytes,
        @head.size,
        @whole.bytes.size - @tail.size,
        @omitted,
        @total,
      )
  }

const quotes_size = 2

pub fn Excerpt.new() -> Excerpt { Excerpt {} }

// Appends `count` whole characters.
pub fn Excerpt.add(edit self, text: [u8], count: Int) {
  claim @whole == (old @whole).followed_by(text, count)

  proof if @whole.followed_by(text, count).is_counted_right {
    counts_after_adding(
      @whole.bytes,
      text,
      @head.size,
      @whole.bytes.size - @tail.size,
      @omitted,
      @total,
      count,
    )
  }

  if @omitted == 0 { @head.extend(text) } else { @tail.extend(text) }
  @whole = proof_only(@whole.followed_by(text, count))
  @total += count
}

pub fn Excerpt.size(self) -> Int {
  claim if @whole.is_counted_right { result == @written().size }

  note_size = if @omitted == 0 { 0 } else { notes.characters_size(@omitted) }
  quotes_size + @head.size + note_size + @tail.size
}

// Returns the smallest budget that it can be cut to.
pub fn Excerpt.least_size(self) -> Int { min(@size(), quotes_size + notes.characters_size(@total)) }

pub fn Excerpt.cut(edit self, budget: Int) {
  require budget >= @least_size()

  // What's kept is the string's own start and its own end.
  claim (old @head).starts_with(@head)
  claim if old @size() > budget { (old @head + old @tail).ends_with(@tail) }
  claim @whole == old @whole
  claim if @whole.is_counted_right { @written().size <= budget }

  if @size() <= budget { return }

  // The count isn't known until the cut is made, so this leaves room for the longest possible note.
  room = budget - quotes_size - notes.characters_size(@total)
  start = characters.run_within(@head, room - room / 2)
  ending = if @omitted == 0 { @head[start.size..] } else { @tail[..] }
  skipped = characters.run_before(ending, max(ending.size - (room - start.size), 0))
  tail = copy ending[skipped.size..]
  tail_run = characters.run_before(tail, tail.size)

  // In the whole string, the new head ends and the new tail begins between two characters.
  proof if @whole.is_counted_right {
    spec text = @whole.bytes
    spec from = text.size - ending.size
    spec to = text.size - tail.size
    cut_between(text, 0, @head.size, start.size)
    characters.counts_add_up(text, 0, start.size, text.size)
    characters.counts_add_up(text, start.size, @head.size, text.size - @tail.size)
    cut_between(text, from, text.size, to)
    characters.counts_add_up(text, start.size, from, to)
    characters.counts_add_up(text, start.size, to, text.size)
    characters.counts_alike_in_part(text, to, text.size, to, text.size)
    characters.counts_add_up(tail, 0, tail_run.size, tail.size)
    characters.counts_alike_in_part(text, from, text.size, from, text.size)
    characters.counts_add_up(ending, 0, skipped.size, ending.size)
    notes.smaller_counts_are_no_longer(@total - start.count - tail_run.count, @total)
  }

  @omitted = @total - start.count - tail_run.count
  @head = copy @head[..start.size]  // Unlike truncating, this gives the memory back.
  @tail = tail
}

pub spec fn Excerpt.written(self) -> [u8] {
  note = if @omitted > 0 { notes.about_characters(@omitted) } else { [] }
  "\"" + @head + note + @tail + "\""
}

pub fn Excerpt.write(self, edit out: List<u8>) {
  claim out == old out + @written()

  out.push('"')
  out.extend(@head)
  if @omitted > 0 { out.extend(notes.characters(@omitted)) }
  out.extend(@tail)
  out.push('"')
}

// A run at the start of a valid part of a text is one in the text too, and what's left is valid.
proof fn cut_between(text: [u8], from: Int, to: Int, at: Int) {
  require 0 <= from <= at <= to <= text.size, count_between(text, from, to) is not none
  require count_between(text[from..to], 0, at - from) is not none
  claim count_between(text, from, at) == count_between(text[from..to], 0, at - from)
  claim count_between(text, at, to) is not none

  characters.counts_alike_in_part(text, from, to, from, at)
  characters.counts_add_up(text, from, at, to)
}

proof fn counts_after_adding(
  text: [u8],
  piece: [u8],
  from: Int,
  to: Int,
  omitted: Int,
  total: Int,
  count: Int,
) {
  require 0 <= from <= to <= text.size, are_counts_exact(text, from, to, omitted, total)
  require Spelling { bytes: text }.followed_by(piece, count).is_counted_right
  claim are_counts_exact(text + piece, from, to, omitted, total + count)
  claim are_counts_exact(
    text + piece,
    text.size + piece.size,
    text.size + piece.size,
    0,
    total + count,
  )

  spec longer = text + piece
  cut_between(longer, 0, text.size, from)
  characters.counts_alike_in_part(longer, 0, text.size, from, to)
  characters.counts_add_up(longer, from, to, text.size)
  characters.counts_alike_in_part(longer, 0, text.size, 0, text.size)
  characters.counts_add_up(longer, to, text.size, longer.size)
  characters.counts_add_up(longer, 0, text.size, longer.size)
}
