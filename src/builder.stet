// Builds a Value from a record's tokens. Whenever that grows too large, make_room.stet trims it.
part faithful, make_room

import ./excerpt { Excerpt }
import ./lexer { Kind, Token }
import ./original { Member, Original, Verbatim, nesting, own_count }
import ./passages { Needle }
import ./ranking { NameMatcher, Place, Rank, Ranking, protected_rank, wanted }
import ./reading { Leaf, Opened, Reading }
import ./search { Search }
import ./shares { Quarter }
import ./short_runs
import ./trim
import ./value { Block, Branch, Child, Summary, Value, are_left_of, max_nesting }

pub type Limit = Size where it >= 1
pub data Policy { limit: Limit, ranking: Ranking, needles: List<Needle> }

// An open string, or the record so far, is trimmed whenever it grows past this size.
fn Policy.high_water(self) -> Int { 3 * @limit }

// It's trimmed to well over the limit, so that what was cut still counts as too large when the
// final shares are worked out, and there's enough left to fill them.
fn Policy.low_water(self) -> Int { 2 * @limit }

// The record's protected fields can't fit in the limit.
pub data ProtectedTooLarge {}

// An object or an array whose end hasn't come yet.
type OpenBranch {
  is_object: Bool,
  place: Place,
  child_place: Place,           // The place of the child that's being read.
  child_label: List<u8>? = [],  // Its label, or none if that alone is over the limit.
  total: Int = 0,
  children: List<Child> = [],
  held_size: Int,  // The size of its children, and those of the open branches around it.
  members: ProofOnly<List<Member>> = proof_only([]),  // All the children that have been read.
  whole_label: ProofOnly<List<u8>> = proof_only([]),
}

type OpenName { label: List<u8>?, matcher: NameMatcher, whole_label: ProofOnly<List<u8>> }

type OpenBlock {
  kind: Kind,
  rank: Rank,
  json: List<u8>?,
  depth: Int = 1,
  count: Int = 0,
  original: ProofOnly<Verbatim>,
}
  claim @kind == @original.kind and @rank == @original.rank
  claim is_whole_or_gone(@json, @original.json)
  claim @depth == 1 + nesting(@original.tokens) and @count == own_count(@original.tokens)

fn OpenBlock.new(kind: Kind, rank: Rank, bytes: [u8]) -> OpenBlock {
  OpenBlock {
    kind,
    rank,
    json: copy bytes,
    original: proof_only(Verbatim { kind, rank, json: bytes }),
  }
}

type OpenLeaf = name(OpenName) | text(Rank, Excerpt) | block(OpenBlock)

pub type Builder {
  branches: List<OpenBranch> = [],
  leaf: OpenLeaf? = none,
  root: Value? = none,
  search: Search = Search.new(),
}

pub fn Builder.new() -> Builder {
  claim result.is_faithful() and result.reading() == Reading {}

  Builder {}
}

// Returns none if there were no tokens.
pub fn Builder.finish(take self) -> Value? {
  claim (old self).reading().root == if result is some(root) { root.original() } else { none }

  take @root
}

pub fn Builder.add(edit self, token: Token, bytes: [u8], policy: Policy) {
  proved require @is_faithful()
  claim if succeeds { @is_faithful() }

  // However much it trims, what's left stands for all the tokens that it was given.
  claim if succeeds {
    @reading()
      == (old self).reading().after(token, bytes, (old self).rank_of(token, policy.ranking))
  }

  if not policy.needles.is_empty() { @search.add(token, bytes, policy.needles) }
  if edit @leaf is some(leaf) {
    if leaf.add(token, bytes, @search, policy) { @end_leaf(policy) }
    return
  }

  match token {
    :begin(kind) => @begin(kind, bytes, policy)
    :end => {
      var branch = @branches.pop() else panic("the lexer matches brackets")
      @add_value(:branch(branch.take_branch()), policy)
    }
    :separator => {}
    :content(_) => panic("content only comes inside a leaf")
  }
}

fn Builder.begin(edit self, kind: Kind, bytes: [u8], policy: Policy) {
  if kind == :name {
    object = @branches.last() else panic("a name is inside an object")
    @leaf = :name(OpenName {
      label: copy bytes,
      matcher: NameMatcher.new(object.place),
      whole_label: proof_only(bytes),
    })

    return
  }

  place = if @branches.last() is some(parent) {
    copy parent.child_place
  } else {
    policy.ranking.root()
  }

  if place.rank == protected_rank or kind == :scalar {
    @leaf = :block(OpenBlock.new(kind, place.rank, bytes))
  } else if kind == :text {
    @leaf = :text(place.rank, Excerpt.new())
  } else if @branches.size == max_nesting {
    // Paths aren't followed any deeper, so assume that those that could still match do.
    @leaf = :block(OpenBlock.new(kind, policy.ranking.best_rank_within(place), bytes))
  } else {
    child_place = if kind == :array { policy.ranking.elements_of(place) } else { copy place }
    held_size = @branches.last()?.held_size else 0
    @branches.push(OpenBranch { is_object: kind == :object, place, child_place, held_size })
  }
}

// Returns true if the token is the leaf's last.
inline fn OpenLeaf.add(
  edit self,
  token: Token,
  bytes: [u8],
  search: Search,
  policy: Policy,
) -> Bool {
  match edit self {
    :name(name) => {
      extend_within(edit name.label, bytes, policy.limit)
      name.whole_label = proof_only(name.whole_label + bytes)
      if token is :content(_) { name.matcher.add(bytes, policy.ranking) }
      token is :end
    }
    :text(_, excerpt) => {
      if token is :content(count) { excerpt.add(bytes, count) }
      if not search.found.is_empty() { excerpt.want(search.found) }
      if excerpt.size() > policy.high_water() {
        excerpt.cut(max(policy.low_water(), excerpt.least_size()), search.undecided_size())
      }

      token is :end
    }
    :block(block) => {
      block.add(token, bytes, policy.limit)
      block.depth == 0
    }
  }
}

// What's over the limit can never be written, so it's dropped as soon as it gets there.
fn extend_within(edit kept: List<u8>?, bytes: [u8], limit: Limit) {
  edit list = kept else return
  if list.size + bytes.size <= limit { list.extend(bytes) } else { kept = none }
}

// Counts the block's own characters or children, and not those of anything inside it.
fn OpenBlock.add(edit self, token: Token, bytes: [u8], limit: Limit) {
  extend_within(edit @json, bytes, limit)
  @original = proof_only(@original.followed_by(token, bytes))
  match token {
    :begin(kind) => {
      if @depth == 1 and kind != :name { @count += 1 }
      @depth += 1
    }
    :content(characters) => if @depth == 1 { @count += characters }
    :end => @depth -= 1
    :separator => {}
  }
}

fn Builder.end_leaf(edit self, policy: Policy) {
  proved require @is_faithful()
  claim if succeeds { @is_faithful() }
  claim if succeeds and old @leaf is some(leaf) {
    @reading() == (old self).reading().with_leaf(leaf.original(), true)
  }

  match take (@leaf.take() else panic("a leaf is open")) {
    :name(name) => {
      edit object = @branches.last() else panic("a name is inside an object")
      object.child_place = name.matcher.finish(object.place, policy.ranking)
      object.whole_label = proof_only(name.whole_label + ":")
      object.child_label = take name.label
      extend_within(edit object.child_label, ":", policy.limit)
    }
    :text(rank, excerpt) => @add_value(:text(rank, excerpt), policy)
    :block(block) => {
      if block.rank == protected_rank and block.json is none { fail ProtectedTooLarge {} }
      summary: Summary = match block.kind {
        :object => :fields(block.count)
        :array => :elements(block.count)
        :name | :text | :scalar => :characters(block.count)
      }

      @add_value(:block(Block.new(block.rank, take block.json, summary, block.original)), policy)
    }
  }
}

fn Builder.add_value(edit self, take value: Value, policy: Policy) {
  proved require @is_faithful()
  claim if succeeds { @is_faithful() }
  claim if succeeds {
    @reading() == (old self).reading().with_value((old value).original())
  }

  edit parent = @branches.last() else {
    @root = value
    return
  }

  parent.end_child(value, is_row: @search.has_ended_row)

  // What a row needs isn't known until it ends, which is soon.
  if parent.held_size > policy.high_water() and not @search.could_be_in_row() { @make_room(policy) }
}

fn OpenBranch.end_child(edit self, take value: Value, is_row: Bool) {
  proved require @is_faithful()
  claim if succeeds { @is_faithful() }

  spec member = Member { label: @whole_label, value: value.original() }
  @add(value, replace(edit @child_label, []), is_row)
  @total += 1
  @members = proof_only(@members + [member])
  @whole_label = proof_only([])
}

// Adds the child that's being read. It's left out if it has no label.
fn OpenBranch.add(edit self, take value: Value, take label: List<u8>?, is_row: Bool) {
  proved require @total == @members.size
    and are_left_of(@children, @members)
    and is_whole_or_gone(label, @whole_label)
  claim identical(self, OpenBranch { ..old self, children: @children, held_size: @held_size })
  claim if succeeds {
    are_left_of(
      @children,
      @members + [Member { label: @whole_label, value: (old value).original() }],
    )
  }

  if label is none and value.has_protected() { fail ProtectedTooLarge {} }

  child = Child { position: @total, label: take label else return, value, is_row }
  @held_size += child.size()
  @children.push(child)
}

// Returns the children so far as a Branch, and leaves none behind.
fn OpenBranch.take_branch(edit self) -> Branch {
  proved require @is_faithful()
  claim result.original() == (old self).closed_around(none) and @is_emptied(old self)

  Branch.new(@is_object, @place.rank, @total, replace(edit @children, []), @members)
}
