// A JSON string that may have lost its middle. It can be cut again and again, and can grow between
// cuts, so a string of any length can be read in a fixed space.
import ./characters
import ./notes

// The ends are kept as they were written, escapes and all. Until a cut, `head` has everything.
pub type Excerpt {
  head: List<u8> = [],
  tail: List<u8> = [],
  pub readonly total: Int = 0,    // How many characters the whole string has.
  pub readonly omitted: Int = 0,  // How many of them are missing between `head` and `tail`.
} where omitted > 0 or tail.is_empty()

const quotes_size = 2

pub fn Excerpt.new() -> Excerpt { Excerpt {} }

// Appends `count` whole characters.
pub fn Excerpt.add(edit self, text: [u8], count: Int) {
  if @omitted == 0 { @head.extend(text) } else { @tail.extend(text) }
  @total += count
}

pub fn Excerpt.size(self) -> Int {
  note_size = if @omitted == 0 { 0 } else { notes.characters_size(@omitted) }
  quotes_size + @head.size + note_size + @tail.size
}

// Returns the smallest budget that it can be cut to.
pub fn Excerpt.least_size(self) -> Int { min(@size(), quotes_size + notes.characters_size(@total)) }

pub fn Excerpt.cut(edit self, budget: Int) {
  require budget >= @least_size()

  // What's kept is the string's own start and its own end.
  claim (old @head).starts_with(@head)
  claim if old @size() > budget { (old @head + old @tail).ends_with(@tail) }

  if @size() <= budget { return }

  // The count isn't known until the cut is made, so this leaves room for the longest possible note.
  room = budget - quotes_size - notes.characters_size(@total)
  start = characters.run_within(@head, room - room / 2)
  ending = if @omitted == 0 { @head[start.size..] } else { @tail[..] }
  skipped = characters.run_before(ending, max(ending.size - (room - start.size), 0))
  tail = copy ending[skipped.size..]
  @omitted = @total - start.count - characters.run_before(tail, tail.size).count
  @head = copy @head[..start.size]  // Unlike truncating, this gives the memory back.
  @tail = tail
}

pub fn Excerpt.write(self, edit out: List<u8>) {
  out.push('"')
  out.extend(@head)
  if @omitted > 0 { out.extend(notes.characters(@omitted)) }
  out.extend(@tail)
  out.push('"')
}
