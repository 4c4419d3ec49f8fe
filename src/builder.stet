// Builds a Value from a record's tokens, and trims it on the way, so that the memory it takes
// depends on the limit and not on the record.
import ./excerpt { Excerpt }
import ./lexer { Kind, Token }
import ./original { Verbatim, nesting, own_count }
import ./ranking { NameMatcher, Place, Rank, Ranking, protected_rank }
import ./trim
import ./value { Block, Branch, Child, Summary, Value }

pub type Limit = Size where it >= 1
pub data Policy { limit: Limit, ranking: Ranking }

// An open string, or the record so far, is trimmed whenever it grows past this size.
fn Policy.high_water(self) -> Int { 3 * @limit }

// It's trimmed to well over the limit, so that what was cut still counts as too large when the
// final shares are worked out, and there's enough left to fill them.
fn Policy.low_water(self) -> Int { 2 * @limit }

// The record's protected fields can't fit in the limit.
pub data ProtectedTooLarge {}

// A branch inside this many others is read as a block. That bounds the recursion.
const max_levels = 32

// An object or an array whose end hasn't come yet.
type OpenBranch {
  is_object: Bool,
  place: Place,
  child_place: Place,           // The place of the child that's being read.
  child_label: List<u8>? = [],  // Its label, or none if that alone is over the limit.
  total: Int = 0,
  children: List<Child> = [],
  held_size: Int,  // The size of its children, and those of the open branches around it.
}

type OpenName { label: List<u8>?, matcher: NameMatcher }

type OpenBlock {
  kind: Kind,
  rank: Rank,
  json: List<u8>?,
  depth: Int = 1,
  count: Int = 0,
  original: ProofOnly<Verbatim>,
}
  claim @kind == @original.kind and @rank == @original.rank
  claim if @json is some(json) { json == @original.json }
  claim @depth == 1 + nesting(@original.tokens) and @count == own_count(@original.tokens)

fn OpenBlock.new(kind: Kind, rank: Rank, bytes: [u8]) -> OpenBlock {
  OpenBlock {
    kind,
    rank,
    json: copy bytes,
    original: proof_only(Verbatim { kind, rank, json: bytes }),
  }
}

type OpenLeaf = name(OpenName) | text(Rank, Excerpt) | block(OpenBlock)

pub type Builder { branches: List<OpenBranch> = [], leaf: OpenLeaf? = none, root: Value? = none }

pub fn Builder.new() -> Builder { Builder {} }

// Returns none if there were no tokens.
pub fn Builder.finish(take self) -> Value? { take @root }

pub fn Builder.add(edit self, token: Token, bytes: [u8], policy: Policy) {
  if edit @leaf is some(leaf) {
    if leaf.add(token, bytes, policy) { @end_leaf(policy) }
    return
  }

  match token {
    :begin(kind) => @begin(kind, bytes, policy)
    :end => {
      var branch = @branches.pop() else panic("the lexer matches brackets")
      @add_value(:branch(branch.take_branch()), policy)
    }
    :separator => {}
    :content(_) => panic("content only comes inside a leaf")
  }
}

fn Builder.begin(edit self, kind: Kind, bytes: [u8], policy: Policy) {
  if kind == :name {
    object = @branches.last() else panic("a name is inside an object")
    @leaf = :name(OpenName { label: copy bytes, matcher: NameMatcher.new(object.place) })
    return
  }

  place = if @branches.last() is some(parent) {
    copy parent.child_place
  } else {
    policy.ranking.root()
  }

  if place.rank == protected_rank or kind == :scalar {
    @leaf = :block(OpenBlock.new(kind, place.rank, bytes))
  } else if kind == :text {
    @leaf = :text(place.rank, Excerpt.new())
  } else if @branches.size == max_levels {
    // Paths aren't followed any deeper, so assume that those that could still match do.
    @leaf = :block(OpenBlock.new(kind, policy.ranking.best_rank_within(place), bytes))
  } else {
    child_place = if kind == :array { policy.ranking.elements_of(place) } else { copy place }
    held_size = @branches.last()?.held_size else 0
    @branches.push(OpenBranch { is_object: kind == :object, place, child_place, held_size })
  }
}

// Returns true if the token is the leaf's last.
fn OpenLeaf.add(edit self, token: Token, bytes: [u8], policy: Policy) -> Bool {
  match edit self {
    :name(name) => {
      extend_within(edit name.label, bytes, policy.limit)
      if token is :content(_) { name.matcher.add(bytes, policy.ranking) }
      token is :end
    }
    :text(_, excerpt) => {
      if token is :content(count) { excerpt.add(bytes, count) }
      if excerpt.size() > policy.high_water() {
        excerpt.cut(max(policy.low_water(), excerpt.least_size()))
      }

      token is :end
    }
    :block(block) => {
      block.add(token, bytes, policy.limit)
      block.depth == 0
    }
  }
}

// What's over the limit can never be written, so it's dropped as soon as it gets there.
fn extend_within(edit kept: List<u8>?, bytes: [u8], limit: Limit) {
  edit list = kept else return
  if list.size + bytes.size <= limit { list.extend(bytes) } else { kept = none }
}

// Counts the block's own characters or children, and not those of anything inside it.
fn OpenBlock.add(edit self, token: Token, bytes: [u8], limit: Limit) {
  extend_within(edit @json, bytes, limit)
  @original = proof_only(@original.followed_by(token, bytes))
  match token {
    :begin(kind) => {
      if @depth == 1 and kind != :name { @count += 1 }
      @depth += 1
    }
    :content(characters) => if @depth == 1 { @count += characters }
    :end => @depth -= 1
    :separator => {}
  }
}

fn Builder.end_leaf(edit self, policy: Policy) {
  match take (@leaf.take() else panic("a leaf is open")) {
    :name(name) => {
      edit object = @branches.last() else panic("a name is inside an object")
      object.child_place = name.matcher.finish(policy.ranking)
      object.child_label = take name.label
      extend_within(edit object.child_label, ":", policy.limit)
    }
    :text(rank, excerpt) => @add_value(:text(rank, excerpt), policy)
    :block(block) => {
      if block.rank == protected_rank and block.json is none { fail ProtectedTooLarge {} }
      summary: Summary = match block.kind {
        :object => :fields(block.count)
        :array => :elements(block.count)
        :name | :text | :scalar => :characters(block.count)
      }

      @add_value(:block(Block.new(block.rank, take block.json, summary, block.original)), policy)
    }
  }
}

fn Builder.add_value(edit self, take value: Value, policy: Policy) {
  edit parent = @branches.last() else {
    @root = value
    return
  }

  parent.add(value, replace(edit parent.child_label, []))
  parent.total += 1
  if parent.held_size > policy.high_water() { @make_room(policy) }
}

// Trims the record as if it ended here, and then opens its branches again. Trimming each open
// branch by itself would let every level of a deep record hold as much as the whole should.
fn Builder.make_room(edit self, policy: Policy) {
  var root = (@branches.last() else panic("a branch is open")).take_branch()
  for index in reverse 0..@branches.size - 1 { root = @branches[index].close_around(root) }

  least_size = root.need(protected_rank)
  if root.best_rank == protected_rank and least_size > policy.limit { fail ProtectedTooLarge {} }

  var rest: Branch? = trim.trim_branch(root, max(policy.low_water(), least_size), policy.limit)
  var held_size = 0
  for edit branch in @branches {
    rest = branch.reopen(rest)
    held_size += branch.children.sum(child => child.size())
    branch.held_size = held_size
  }
}

// Adds the child that's being read. It's left out if it has no label.
fn OpenBranch.add(edit self, take value: Value, take label: List<u8>?) {
  if label is none and value.has_protected() { fail ProtectedTooLarge {} }

  child = Child { position: @total, label: take label else return, value }
  @held_size += child.size()
  @children.push(child)
}

// Returns the children so far as a Branch, and leaves none behind. `unfinished` counts as one more.
fn OpenBranch.take_branch(edit self, unfinished: Int = 0) -> Branch {
  Branch.new(@is_object, @place.rank, @total + unfinished, replace(edit @children, []))
}

fn OpenBranch.close_around(edit self, take unfinished_child: Branch) -> Branch {
  @add(:branch(unfinished_child), copy @child_label)
  @take_branch(unfinished: 1)
}

// Takes back what's left of its children, and returns what's left of the unfinished one. If that
// was dropped, it goes on from nothing, and its total still counts all that it had.
fn OpenBranch.reopen(edit self, take trimmed: Branch?) -> Branch? {
  @children = (try take trimmed).into_children()
  if @children.last()?.position != @total { return none }

  :branch(unfinished) = take (try @children.pop()).value else panic("only a branch is left open")
  unfinished
}
