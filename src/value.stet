// What's left of a JSON value, with exact counts of all that has been removed from it.
part written

import ./characters
import ./excerpt { Excerpt }
import ./notes
import ./original { Member, Original, Verbatim, own_count }
import ./ranking { Rank, previous_rank, protected_rank }
import ./short_runs { ShortRun }

// A branch inside this many others is read as a block. That bounds the recursion.
pub const max_nesting = 32

pub type Value = block(Block) | text(Rank, Excerpt) | branch(Branch)

// What the value was before anything was removed. The claims on Block, Excerpt and Branch say how
// each has to agree with that.
pub spec fn Value.original(self) -> Original {
  match self {
    :block(block) => :block(block.original)
    :text(_, excerpt) => :text(excerpt.whole)
    :branch(branch) => branch.original()
  }
}

// Compact JSON that's kept whole or not at all: a number, a literal, a protected value or a very
// deep branch. Once `json` is gone, the summary is written in its place.
pub type Block {
  pub readonly rank: Rank,
  pub readonly json: List<u8>?,
  pub readonly summary: Summary,
  pub readonly original: ProofOnly<Verbatim>,
}
  // It's either just as it was logged, or else it isn't protected and its summary is exact.
  claim @rank == @original.rank
  claim if @json is some(json) { json == @original.json } else { @rank != protected_rank }
  claim @summary.describes(@original)

pub type Summary = characters(Int) | elements(Int) | fields(Int)

pub spec fn Summary.describes(self, original: Verbatim) -> Bool {
  match self {
    :characters(count) =>
      original.kind is not (:array | :object) and count == own_count(original.tokens)
    :elements(count) => original.kind == :array and count == own_count(original.tokens)
    :fields(count) => original.kind == :object and count == own_count(original.tokens)
  }
}

pub fn Block.new(
  rank: Rank,
  take json: List<u8>?,
  summary: Summary,
  original: ProofOnly<Verbatim>,
) -> Block {
  proved require rank == original.rank and summary.describes(original)
  proved require if json is some(kept) { kept == original.json } else { rank != protected_rank }

  Block { rank, json, summary, original }
}

pub fn Block.summarized(self) -> Block {
  proved require @rank != protected_rank

  Block { ..self, json: none }
}

// A field or an element. `label` is a field's quoted name and its colon, and is empty for an
// element. `position` is its index in the original.
//
// All of a row is wanted, but only as its parent sees it, so a parent asks the Child about ranks
// and not its value. The value's own ranks stay as they were, and it's cut like any other.
pub data Child { position: Int, label: List<u8>, value: Value, is_row: Bool = false }

// These count its label and the comma after it.
pub fn Child.size(self) -> Int { @label.size + @value.size() + 1 }
pub fn Child.least_size(self) -> Int { @label.size + @value.least_size() + 1 }

fn Child.as_parent_sees(self, rank: Rank) -> Rank {
  if @is_row { ranking.wanted(rank) } else { rank }
}

// Returns its own rank, whatever the ranks of the fields or passages inside it.
pub fn Child.rank(self) -> Rank {
  @as_parent_sees(match @value {
    :block(block) => block.rank
    :text(rank, _) => rank
    :branch(branch) => branch.rank
  })
}

pub fn Child.best_rank(self) -> Rank { @as_parent_sees(@value.best_rank()) }

// For a branch, this is the worst of its own ranks, even if it's a row.
fn Child.worst_rank(self) -> Rank {
  if @value is :branch(branch) { branch.worst_rank() } else { @rank() }
}

fn Child.has_wanted(self) -> Bool {
  :branch(branch) = @value else return ranking.is_wanted(@best_rank())
  @is_row or branch.has_wanted
}

// Returns the fewest bytes in which its value can keep all that it has of this rank or better.
pub fn Child.need(self, rank: Rank) -> Int {
  @value.need(if @is_row { ranking.unwanted(rank) } else { rank })
}

// Returns none if it has nothing of this rank or better, and so could be left out.
pub fn Child.need_if_kept(self, rank: Rank) -> Int? {
  if @best_rank() <= rank { @need(rank) } else { none }
}

// A child holds a rank if it has something of just that rank, unless it takes no more bytes to keep
// that than the better ranks alone.
pub fn Child.holds(self, rank: Rank) -> Bool {
  best = @best_rank()
  best == rank or (best < rank and @need(rank) != @need(previous_rank(rank)))
}

// An object or an array. Its notes are worked out from `total` and the children's positions, so
// dropping a child can't leave a count wrong.
pub type Branch {
  pub readonly is_object: Bool,
  pub readonly rank: Rank,
  pub readonly total: Int,  // How many children the original had.
  pub readonly children: List<Child>,
  pub readonly best_rank: Rank,
  pub readonly has_wanted: Bool,  // Whether anything in it has a wanted rank.
  note_variant: Int,
  needs: List<Int>,  // What `Value.need` returns for each rank, as far as the worst one inside.
  pub readonly members: ProofOnly<List<Member>>,  // All the children that the original had.
}
  claim @total == @members.size and are_left_of(@children, @members)
  claim if @original().has_protected() { @best_rank == protected_rank }

pub spec fn Branch.original(self) -> Original { :branch(@is_object, @members) }

// Says whether the child is what's left of the member at its position, under the same name.
pub spec fn Child.is_from(self, members: [Member]) -> Bool {
  0 <= @position < members.size
    and @label == members[@position].label
    and @value.original() == members[@position].value
}

// Says whether the children are some of the members, in order, and include each that holds a
// protected field.
pub spec fn are_left_of(children: [Child], members: [Member]) -> Bool {
  (every child in children { child.is_from(members) })
    and (every later in 0..children.size {
      every earlier in 0..later { children[earlier].position < children[later].position }
    })
    and every position, member in members {
      if member.value.has_protected() {
        any child in children { child.position == position }
      }
    }
}

pub fn Branch.new(
  is_object: Bool,
  rank: Rank,
  total: Int,
  take children: List<Child>,
  members: ProofOnly<List<Member>>,
) -> Branch {
  proved require total == members.size and are_left_of(children, members)
  claim result.is_object == is_object
    and result.members == members
    and result.children == old children

  var best_child_rank = u32.max_value(), worst_rank = rank, has_wanted = false
  for done, child in children {
    invariant every each in children[..done] { best_child_rank <= each.best_rank() }

    child_rank = child.best_rank()
    best_child_rank = min(best_child_rank, child_rank)
    worst_rank = max(worst_rank, child.worst_rank())
    if child.has_wanted() { has_wanted = true }
  }

  best_rank = min(rank, best_child_rank)
  note_variant = if is_object { free_variant(children, _ => true) } else { 1 }
  var branch = Branch {
    is_object,
    rank,
    total,
    children,
    note_variant,
    best_rank,
    has_wanted,
    needs: [],
    members,
  }

  var needs = List.filled(worst_rank + 1, branch.measure_bare_need())
  for each_rank in best_child_rank..worst_rank {
    // Most branches have only a few of the ranks.
    is_absent = each_rank > best_child_rank and not branch.has_holder(each_rank)
    needs[each_rank] = if is_absent {
      needs[previous_rank(each_rank)]
    } else {
      branch.measure_need(each_rank)
    }
  }

  needs[worst_rank] = branch.size_with(index => branch.children[index].value.size())
  branch.needs = needs
  branch
}

fn Branch.has_holder(self, rank: Rank) -> Bool {
  (@has_wanted or not ranking.is_wanted(rank)) and @children.any(child => child.holds(rank))
}

// Returns the indexes of the first and last children that hold this rank, or of the only one. Each
// branch of a deep record looks all the way down, so it would be slow to look into them all.
pub fn Branch.outer_holders(self, rank: Rank) -> List<Int> {
  first = @children.find_where(child => child.holds(rank)) else return []
  last = @children[first + 1..].find_last_where(child => child.holds(rank))
  if last is some(after_first) { [first, first + 1 + after_first] } else { [first] }
}

// A quicker `measure_need` for the ranks that no child has, where all the children are one run.
fn Branch.measure_bare_need(self) -> Int {
  summary_size = @size_with(_ => none)
  if @children.is_empty() or @children.size < @total { return summary_size }

  summary_size - short_runs.saving_of(@children, summary_size - "[]".size)
}

fn Branch.measure_need(self, rank: Rank) -> Int {
  @size_with(index => @children[index].need_if_kept(rank))
    - @short_runs(rank).sum(run => run.saving)
}

// Returns the runs of children below this rank that it takes fewer bytes to keep than to omit.
pub fn Branch.short_runs(self, rank: Rank) -> List<ShortRun> {
  variant = @variant_with(index => @children[index].best_rank() <= rank)
  short_runs.find(@is_object, @children, @total, rank, variant)
}

fn Branch.variant_with(self, is_kept: fn(Int) -> Bool) -> Int {
  if @note_variant == 1 { 1 } else { free_variant(@children, is_kept) }
}

// Chooses the name of an object's note, given which of its fields are kept.
fn free_variant(fields: [Child], is_kept: fn(Int) -> Bool) -> Int {
  var names = Set<List<u8>>()
  for index, field in fields {
    if is_kept(index) and (field.label.contains(notes.field_prefix) or field.label.has('\\')) {
      names.add(characters.decode(field.label[1..field.label.size - 2]))
    }
  }

  notes.free_variant(names)
}

// Returns the most that its note can grow by when more fields are kept. It's 0 unless one of them
// has the note's name.
pub fn Branch.note_growth(self) -> Int { notes.suffix_size(@note_variant) }

// Returns the next rank that anything in it could have, whether or not something does.
pub fn Branch.next_possible_rank(self, rank: Rank) -> Rank { ranking.next_rank(rank, @has_wanted) }

pub fn Branch.worst_rank(self) -> Rank { u32(@needs.size - 1) }
pub fn Branch.need(self, rank: Rank) -> Int { @needs[min(rank, @worst_rank())] }
pub fn Branch.size(self) -> Int { @need(@worst_rank()) }

pub fn Branch.into_children(take self) -> List<Child> { take @children }

// Returns the size that the branch would have if each child's value had the size that `size_of`
// gives for its index. A child is left out if that's none. It asks just once about each, since
// `size_of` may recurse, and asking twice would then double the time at each level of nesting.
pub fn Branch.size_with(self, size_of: fn(Int) -> Int?) -> Int {
  // Each child and note is counted with the comma or bracket that follows it.
  var size = 1, kept = 0, next_position = 0
  var is_kept = List<Bool>()  // This only matters if a field has the note's name.
  for index, child in @children {
    child_size = size_of(index)
    if @note_variant != 1 { is_kept.push(child_size is not none) }

    value_size = child_size else continue
    size += @gap_size(child.position - next_position) + child.label.size + value_size + 1
    kept += 1
    next_position = child.position + 1
  }

  size += @gap_size(@total - next_position)
  if @is_object and kept < @total {
    size += notes.fields_size(@total - kept, @variant_with(at => is_kept[at])) + 1
  }

  if @total == 0 { size + 1 } else { size }
}

pub fn Branch.gap_size(self, missing: Int) -> Int {
  if @is_object or missing == 0 { 0 } else { notes.elements_size(missing) + 1 }
}

fn Branch.write(self, edit out: List<u8>) {
  claim out == old out + @written()

  out.push(if @is_object { '{' } else { '[' })
  var next_position = 0
  spec start = out
  for done, child in @children {
    invariant out == start + @written_children(done) and next_position == @position_after(done)

    @write_gap(child.position - next_position, edit out)
    out.extend(child.label)
    child.value.write(edit out)
    out.push(',')
    next_position = child.position + 1
  }

  @write_gap(@total - next_position, edit out)
  if @is_object and @children.size < @total {
    out.extend("{notes.fields(@total - @children.size, @note_variant)},")
  }

  if @total > 0 { out.truncate(out.size - 1) }  // The last item has no comma.
  out.push(if @is_object { '}' } else { ']' })
}

fn Branch.write_gap(self, missing: Int, edit out: List<u8>) {
  claim out == old out + @written_gap(missing)

  if not @is_object and missing > 0 { out.extend("{notes.elements(missing)},") }
}

fn Summary.json(self) -> Text {
  match self {
    :characters(count) => "\"{notes.characters(count)}\""
    :elements(count) => "[{notes.elements(count)}]"
    :fields(count) => "\{{notes.fields(count, 1)}}"
  }
}

fn Summary.size(self) -> Int {
  2 + match self {
    :characters(count) => notes.characters_size(count)
    :elements(count) => notes.elements_size(count)
    :fields(count) => notes.fields_size(count, 1)
  }
}

pub fn Value.best_rank(self) -> Rank {
  match self {
    :block(block) => block.rank
    :text(rank, excerpt) => if excerpt.has_passages() { ranking.wanted(rank) } else { rank }
    :branch(branch) => branch.best_rank
  }
}

// Says whether it has a match that isn't protected.
pub fn Value.has_passages(self) -> Bool {
  match self {
    :block(_) => false
    :text(_, excerpt) => excerpt.has_passages()
    :branch(branch) =>
      branch.has_wanted and branch.children.any(child => child.value.has_passages())
  }
}

// Returns the fewest bytes in which the value can keep all that it has of this rank or better.
pub fn Value.need(self, rank: Rank) -> Int {
  match self {
    :block(block) => {
      json = block.json else return block.summary.size()
      if block.rank <= rank { json.size } else { min(json.size, block.summary.size()) }
    }
    :text(own_rank, excerpt) if own_rank <= rank => excerpt.size()
    :text(_, excerpt) if @best_rank() <= rank => excerpt.wanted_size()
    :text(_, excerpt) => excerpt.least_size()
    :branch(branch) => branch.need(rank)
  }
}

pub fn Value.size(self) -> Int {
  match self {
    :block(block) => block.json?.size else block.summary.size()
    :text(_, excerpt) => excerpt.size()
    :branch(branch) => branch.size()
  }
}

pub fn Value.least_size(self) -> Int { @need(protected_rank) }

pub fn Value.has_protected(self) -> Bool {
  claim if @original().has_protected() { result }

  @best_rank() == protected_rank
}

pub fn Value.write(self, edit out: List<u8>) {
  claim out == old out + @written()

  match self {
    :block(block) => if block.json is some(json) {
      out.extend(json)
    } else {
      out.extend(block.summary.json())
    }
    :text(_, excerpt) => excerpt.write(edit out)
    :branch(branch) => branch.write(edit out)
  }
}

pub fn Value.json(self) -> List<u8> {
  claim result == @written()
  claim keeps_protected(result, @original())

  prove every field: List<u8> {
    if @original().protects([], field) { @written().contains(field) }
  } by {
    writes_protected(self, [], field)
  }

  var out = List<u8>()
  @write(edit out)
  out
}
