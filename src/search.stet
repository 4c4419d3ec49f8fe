// Follows a record's tokens, and tells the builder which parts `--keep` makes wanted. It only gives
// advice, so no mistake here can spoil a note or a protected field.
import ./lexer { Kind, Token }
import ./passages { Finder, Needle, Passage }
import ./value { max_nesting }

// The most bytes that an array's element can have and be a row, not counting whitespace.
const max_row_size = 1000

// A name or a value whose end hasn't come yet.
type Open { kind: Kind, is_element: Bool, start: Int, has_match: Bool = false }

pub type Search {
  offset: Int = 0,        // How many bytes the tokens have had.
  depth: Int = 0,         // How many names and values are open.
  open: List<Open> = [],  // Those of them that aren't inside a very deep branch.
  finder: Finder = Finder.new(),
  pub readonly found: List<Passage> = [],    // The passages that reach into the latest token.
  pub readonly has_ended_row: Bool = false,  // Whether that token ended a wanted row.
}

pub fn Search.new() -> Search { Search {} }

pub fn Search.add(edit self, token: Token, bytes: [u8], needles: [Needle]) {
  @found.clear()
  @has_ended_row = false
  @offset += bytes.size
  match token {
    :begin(kind) => {
      is_element = @open.last()?.kind == :array
      if @depth <= max_nesting {
        @open.push(Open { kind, is_element, start: @offset - bytes.size })
      }

      @depth += 1
    }
    :content(_) => if edit @open.last() is some(value) and value.kind == :text {
      @found = @finder.add(bytes, needles)
      if not @found.is_empty() { value.has_match = true }
    }
    :end => {
      @depth -= 1
      if @depth <= max_nesting { @close() }
    }
    :separator => {}
  }
}

fn Search.close(edit self) {
  value = @open.pop() else panic("the lexer matches brackets")
  if value.kind == :text { @finder = Finder.new() }
  if not value.has_match { return }

  @has_ended_row = @could_be_row(value)
  if edit @open.last() is some(parent) { parent.has_match = true }
}

fn Search.could_be_row(self, value: Open) -> Bool {
  value.is_element and @offset - value.start <= max_row_size
}

// Says whether an open element is still small enough to turn out to be a wanted row.
pub fn Search.could_be_in_row(self) -> Bool { @open.any(value => @could_be_row(value)) }

// Returns how many bytes at the end of the open string could still turn out to be in a passage.
pub fn Search.undecided_size(self) -> Size { @finder.recent.size }
