// What a trimmed value has to look like, for claims. Its names, its blocks and the counts of its
// fields and elements all come from the original, and not from what the code has kept or counted.
part of value

// Says whether the record is what was logged, with an exact note in place of each part that's gone.
pub spec fn shows(record: [u8], original: Original) -> Bool {
  any kept: Value { kept.original() == original and record == kept.written() }
}

pub spec fn Value.written(self) -> [u8] {
  match self {
    :block(block) => if block.json is none {
      summary_of(block.original)
    } else {
      block.original.json
    }
    :text(_, excerpt) => excerpt.written()
    :branch(branch) => branch.written()
  }
}

spec fn summary_of(original: Verbatim) -> [u8] {
  count = own_count(original.tokens)
  match original.kind {
    :object => "\{" + notes.about_fields(count, 1) + "}"
    :array => "[" + notes.about_elements(count) + "]"
    :name | :text | :scalar => "\"" + notes.about_characters(count) + "\""
  }
}

spec fn Branch.written(self) -> [u8] {
  items = @written_items()
  inside = items[..max(items.size - 1, 0)]
  if @is_object { "\{" + inside + "}" } else { "[" + inside + "]" }
}

// The children and the notes, each with a comma after it.
spec fn Branch.written_items(self) -> [u8] {
  missing = @members.size - @children.size
  note = if @is_object and missing > 0 {
    notes.about_fields(missing, @note_variant) + ","
  } else {
    []
  }

  @written_children(@children.size)
    + @written_gap(@members.size - @position_after(@children.size))
    + note
}

// The first `count` children, each after the note for any elements that went just before it.
spec fn Branch.written_children(self, count: Int) -> [u8] {
  if not 0 < count <= @children.size { return [] }

  child = @children[count - 1]
  @written_children(count - 1)
    + @written_gap(child.position - @position_after(count - 1))
    + (@members.get(child.position)?.label else [])
    + child.value.written()
    + ","
}

spec fn Branch.position_after(self, count: Int) -> Int {
  if 0 < count <= @children.size { @children[count - 1].position + 1 } else { 0 }
}

spec fn Branch.written_gap(self, missing: Int) -> [u8] {
  if not @is_object and missing > 0 { notes.about_elements(missing) + "," } else { [] }
}
