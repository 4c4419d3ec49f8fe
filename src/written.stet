// What a trimmed value has to look like, for claims. Its names, its blocks and the counts of its
// fields and elements all come from the original, and not from what the code has kept or counted.
part of value

// Says whether the record is what was logged, with an exact note in place of each part that's gone.
pub spec fn shows(record: [u8], original: Original) -> Bool {
  any kept: Value { kept.original() == original and record == kept.written() }
}

// Says whether the record has each of the original's protected fields, byte for byte.
pub spec fn keeps_protected(record: [u8], original: Original) -> Bool {
  every field: List<u8> {
    if original.protects([], field) { record.contains(field) }
  }
}

pub spec fn Value.written(self) -> [u8] {
  match self {
    :block(block) => if block.json is none {
      summary_of(block.original)
    } else {
      block.original.json
    }
    :text(_, excerpt) => excerpt.written()
    :branch(branch) => branch.written()
  }
}

spec fn summary_of(original: Verbatim) -> [u8] {
  count = own_count(original.tokens)
  match original.kind {
    :object => "\{" + notes.about_fields(count, 1) + "}"
    :array => "[" + notes.about_elements(count) + "]"
    :name | :text | :scalar => "\"" + notes.about_characters(count) + "\""
  }
}

spec fn Branch.written(self) -> [u8] {
  items = @written_items()
  inside = items[..max(items.size - 1, 0)]
  if @is_object { "\{" + inside + "}" } else { "[" + inside + "]" }
}

// The children and the notes, each with a comma after it.
spec fn Branch.written_items(self) -> [u8] {
  missing = @members.size - @children.size
  note = if @is_object and missing > 0 {
    notes.about_fields(missing, @note_variant) + ","
  } else {
    []
  }

  @written_children(@children.size)
    + @written_gap(@members.size - @position_after(@children.size))
    + note
}

// The first `count` children, each after the note for any elements that went just before it.
spec fn Branch.written_children(self, count: Int) -> [u8] {
  if not 0 < count <= @children.size { return [] }

  child = @children[count - 1]
  @written_children(count - 1)
    + @written_gap(child.position - @position_after(count - 1))
    + (@members.get(child.position)?.label else [])
    + child.value.written()
    + ","
}

spec fn Branch.position_after(self, count: Int) -> Int {
  if 0 < count <= @children.size { @children[count - 1].position + 1 } else { 0 }
}

spec fn Branch.written_gap(self, missing: Int) -> [u8] {
  if not @is_object and missing > 0 { notes.about_elements(missing) + "," } else { [] }
}

// Each protected field is written out whole, with its name.
pub proof fn writes_protected(value: Value, label: [u8], field: [u8]) {
  require value.original().protects(label, field)
  claim (label + value.written()).contains(field)

  if value is :branch(branch) {
    prove every index, child in branch.children {
      if child.value.original().protects(child.label, field) { branch.written().contains(field) }
    } by {
      writes_protected(child.value, child.label, field)
      writes_child(branch, index, branch.children.size, field)
    }
  }
}

proof fn writes_child(branch: Branch, index: Int, count: Int, field: [u8]) {
  require 0 <= index < count <= branch.children.size
  require (branch.children[index].label + branch.children[index].value.written()).contains(field)
  decreases count

  spec children = branch.written_children(count)
  claim children.size > 0 and children[..children.size - 1].contains(field)

  spec earlier = branch.written_children(count - 1)
  spec child = branch.children[count - 1]
  spec gap = branch.written_gap(child.position - branch.position_after(count - 1))
  spec item = child.label + child.value.written()
  if index == count - 1 {
    still_contains(earlier + gap, item, [], field)
  } else {
    writes_child(branch, index, count - 1, field)
  }
}

proof fn still_contains(before: [u8], text: [u8], after: [u8], part: [u8]) {
  require text.contains(part)
  claim (before + text + after).contains(part)
}
