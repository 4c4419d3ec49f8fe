// Follows a record's tokens, and tells the builder which parts `--keep` makes wanted. It only gives
// advice, so no mistake here can spoil a note or a protected field.
import ./builder { max_levels }
import ./lexer { Kind, Token }
import ./passages { Finder, Needle, Passage }

pub type Search {
  depth: Int = 0,         // How many names and values have begun and not ended.
  open: List<Kind> = [],  // Those of them that aren't inside a very deep branch.
  finder: Finder = Finder.new(),
  pub readonly found: List<Passage> = [],  // The passages that reach into the latest token.
}

pub fn Search.new() -> Search { Search {} }

pub fn Search.add(edit self, token: Token, bytes: [u8], needles: [Needle]) {
  @found.clear()
  match token {
    :begin(kind) => {
      if @depth <= max_levels { @open.push(kind) }
      @depth += 1
    }
    :content(_) => if @open.last() == :text { @found = @finder.add(bytes, needles) }
    :end => {
      @depth -= 1
      if @depth <= max_levels { @close() }
    }
    :separator => {}
  }
}

fn Search.close(edit self) {
  if @open.pop() == :text { @finder = Finder.new() }
}

// Returns how many bytes at the end of the open string could still turn out to be in a passage.
pub fn Search.undecided_size(self) -> Size { @finder.recent.size }
