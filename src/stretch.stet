// Parts of a JSON string, as it's written between its quotes.
import ./characters { Run }
import ./notes

// A place between two characters. `offset` counts the bytes before it, and `position` the
// characters.
pub data Mark { offset: Int = 0, position: Int = 0 }

pub fn Mark.after(self, run: Run) -> Mark {
  Mark { offset: @offset + run.size, position: @position + run.count }
}

// The whole characters between two marks.
pub data Stretch { from: Mark, to: Mark }

pub fn Stretch.size(self) -> Int { @to.offset - @from.offset }
pub fn Stretch.count(self) -> Int { @to.position - @from.position }
pub fn Stretch.span(self) -> Span { Span { from: @from.offset, to: @to.offset } }
pub fn Stretch.note_size(self) -> Int { notes.characters_size(@count()) }

// Returns how many more bytes it takes than its note would.
pub fn Stretch.saving(self) -> Int { @size() - @note_size() }

// The bytes between two offsets, either of which may be inside a character.
pub data Span { from: Int, to: Int }
