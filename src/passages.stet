// Finds the passages of a string: the matches of some texts, with what stands on each side of them.
import ./characters
import ./stretch { Mark, Span, Stretch }

// A passage has at most this many characters on each side of a match.
const context_count = 200

// What the user looks for. A passage ends at a line feed, so no match can have one inside it.
pub type Needle = Text where not it.is_empty() and not it.has('\n')

// `first` is the match that starts first and `last` is the one that ends last, or the longest such.
pub data Passage { stretch: Stretch, first: Stretch, last: Stretch }

// Returns the part from the start of its first match to the end of its last.
pub fn Passage.core(self) -> Stretch { Stretch { from: @first.from, to: @last.to } }

// Adds a passage that ends after all those in the list, and joins it with any that it touches.
pub fn push_joined(edit passages: List<Passage>, take passage: Passage) {
  var joined = passage
  while passages.last() is some(earlier)
      and earlier.stretch.to.offset >= joined.stretch.from.offset {
    if earlier.stretch.from.offset < joined.stretch.from.offset {
      joined.stretch.from = earlier.stretch.from
    }

    if starts_first(earlier.first.span(), joined.first.span()) { joined.first = earlier.first }
    if ends_last(earlier.last.span(), joined.last.span()) { joined.last = earlier.last }
    passages.truncate(passages.size - 1)
  }

  passages.push(joined)
}

fn starts_first(one: Span, other: Span) -> Bool { (one.from, other.to) < (other.from, one.to) }
fn ends_last(one: Span, other: Span) -> Bool { (one.to, other.from) > (other.to, one.from) }

// Searches one string as it arrives.
pub type Finder {
  // The end of the string so far, as it was written. It's long enough to hold the start of any
  // passage that's still to come, and the last match of one that may go on.
  pub readonly recent: List<u8> = [],
  recent_start: Mark = Mark {},
}

pub fn Finder.new() -> Finder { Finder {} }

// Takes whole characters, and returns the passages that reach into them. The first may overlap some
// that were returned before.
pub fn Finder.add(edit self, piece: [u8], needles: [Needle]) -> List<Passage> {
  piece_start = @recent_start.offset + @recent.size
  @recent.extend(piece)
  decoded = characters.decode(@recent, lone_surrogate: no_character)

  var passages = List<Passage>(), cursor = Cursor { written: @recent, start: @recent_start }
  for found in find_all(decoded, needles) {
    from = cursor.advance(found.span.from)
    first_from = cursor.advance(found.first.from)

    var ahead = copy cursor  // The last match may overlap the first, or be the same one.
    first = Stretch { from: first_from, to: ahead.advance(found.first.to) }
    last = Stretch { from: cursor.advance(found.last.from), to: cursor.advance(found.last.to) }
    to = cursor.advance(found.span.to)
    if to.offset > piece_start {
      passages.push(Passage { stretch: Stretch { from, to }, first, last })
    }
  }

  longest = needles.map(needle => needle.size).max() else 0
  old_part = characters.run_decoding_to(@recent, start_of_last(decoded, context_count + longest))
  @recent.remove_range(0, old_part.size)
  @recent_start = @recent_start.after(old_part)
  passages
}

// These bytes are in no UTF-8, so they match nothing.
const no_character: [u8; 3] = [0xED, 0xA0, 0x80]

// Turns offsets in the decoded text, which have to come in order, into marks in the string.
type Cursor { written: [u8], start: Mark, decoded_offset: Int = 0 }

fn Cursor.advance(edit self, decoded_offset: Int) -> Mark {
  run = characters.run_decoding_to(@written, decoded_offset - @decoded_offset)
  @written = @written[run.size..]
  @start = @start.after(run)
  @decoded_offset = decoded_offset
  @start
}

// A passage in decoded text.
type Found { span: Span, first: Span, last: Span }

// The text between two matches is read at most twice, so a million matches cost little more than
// finding them.
fn find_all(text: [u8], needles: [Needle]) -> List<Found> {
  var passages = List<Found>()
  for hit in find_matches(text, needles) {
    var floor = 0
    if edit passages.last() is some(latest) {
      latest.span.to = context_end(text, latest.last.to, hit.from)
      if context_start(text, hit.from, latest.span.to) <= latest.span.to {
        if starts_first(hit, latest.first) { latest.first = hit }
        if ends_last(hit, latest.last) { latest.last = hit }
        continue
      }

      floor = latest.span.to
    }

    span = Span { from: context_start(text, hit.from, floor), to: hit.to }
    passages.push(Found { span, first: hit, last: hit })
  }

  if edit passages.last() is some(latest) {
    latest.span.to = context_end(text, latest.last.to, text.size)
  }

  passages
}

// Returns them in order, including those that overlap.
fn find_matches(text: [u8], needles: [Needle]) -> List<Span> {
  var matches = List<Span>()
  for needle in needles {
    var from = 0
    while text[from..].find_bytes(needle) is some(at) {
      matches.push(Span { from: from + at, to: from + at + needle.size })
      from += at + 1
    }
  }

  if needles.size > 1 { matches.sort_by_int(each => each.from) }
  matches
}

// Returns where the context that follows `from` ends. It looks no further than `ceiling`.
fn context_end(text: [u8], from: Int, ceiling: Int) -> Int {
  var at = from, count = 0
  while at < ceiling and count < context_count {
    if text[at] == '\n' { return at + 1 }
    at += 1
    while at < ceiling and not characters.starts_character(text[at]) { at += 1 }
    count += 1
  }

  at
}

// Returns where the context that leads up to `to` starts. It looks no further back than `floor`.
fn context_start(text: [u8], to: Int, floor: Int) -> Int {
  var at = to, count = 0
  while at > floor and count < context_count {
    at -= 1
    if text[at] == '\n' { break }
    if characters.starts_character(text[at]) { count += 1 }
  }

  at
}

// Returns where the last `count` characters start, or 0 if there aren't that many.
fn start_of_last(text: [u8], count: Int) -> Int {
  if text.size <= count { return 0 }

  var left = count
  for at in reverse 0..text.size {
    if characters.starts_character(text[at]) { left -= 1 }
    if left == 0 { return at }
  }

  0
}
